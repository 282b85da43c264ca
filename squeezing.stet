// Decides how much each level of a header gives up, when together they're over its limit.
import ./outline { max_extent }
import ./tree { Limit }

// Takes each unit that's over the limit from whichever size is then largest, the first on a tie.
pub fn shrink_largest(sizes: [Int], limit: Limit) -> List<Int> {
  proved require limit < sizes.sum() <= max_extent and every size in sizes { size >= 0 }
  claim result.size == sizes.size and result.sum() == limit
  claim every i, size in result { 0 <= size <= sizes[i] }

  // None is left larger than one that gave something up, except a later one by a single unit.
  claim every i, size in result {
    size == sizes[i] or every j, other in result { other <= size + Int(j > i) }
  }

  // That comes to capping them all, and then taking one more unit from the first few at the cap.
  cap = lowest_cap_over(sizes, limit)
  var shrunk = List<Int>(), excess = capped_sum(sizes, cap) - limit
  for size in sizes {
    odd_unit = Int(size >= cap and excess > 0)
    shrunk.push(min(size, cap) - odd_unit)
    excess -= odd_unit
  }

  shrunk
}

// The lowest cap that still leaves the sizes over the limit.
fn lowest_cap_over(sizes: [Int], limit: Limit) -> Int {
  proved require limit < sizes.sum() <= max_extent and every size in sizes { size >= 0 }
  claim result > 0 and capped_sum(sizes, result - 1) <= limit < capped_sum(sizes, result)

  var within = 0, over = limit + 1
  while over - within > 1 {
    decreases over - within

    middle = (within + over) / 2
    if capped_sum(sizes, middle) > limit { over = middle } else { within = middle }
  }

  over
}

fn capped_sum(sizes: [Int], cap: Int) -> Int {
  proved require cap >= 0 and sizes.sum() <= max_extent and every size in sizes { size >= 0 }

  sizes.sum(size => min(size, cap))
}
