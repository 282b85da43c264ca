// Decides how much each level of a header gives up, when together they're over its limit.
import ./outline { max_extent }
import ./tree { Limit }

// Takes each unit that's over the limit from whichever size is then largest, the first on a tie.
pub fn shrink_largest(sizes: [Int], limit: Limit) -> List<Int> {
  proved require limit < sizes.sum() <= max_extent and every size in sizes { size >= 0 }
  claim result.size == sizes.size and result.sum() == limit
  claim every i, size in result { 0 <= size <= sizes[i] }

  // None is left larger than one that gave something up, except a later one by a single unit.
  claim every i, size in result {
    size == sizes[i] or every j, other in result { other <= size + Int(j > i) }
  }

  // That comes to capping them all, and then taking one more unit from the first few at the cap.
  cap = lowest_cap_over(sizes, limit)
  var shrunk = List<Int>(), excess = add_capped(sizes, cap) - limit
  for at, size in sizes {
    // Enough of the remaining sizes reach the cap for the excess to be taken from them.
    invariant shrunk.size == at and shrunk.sum() + capped_sum(sizes[at..], cap) - excess == limit
    invariant 0 <= excess <= capped_sum(sizes[at..], cap) - capped_sum(sizes[at..], cap - 1)
    invariant every i, each in shrunk { min(sizes[i], cap - 1) <= each <= min(sizes[i], cap) }
    invariant every i, each in shrunk {
      each < cap or (excess == 0 and every j in i..at { shrunk[j] == min(sizes[j], cap) })
    }

    odd_unit = Int(size >= cap and excess > 0)
    shrunk.push(min(size, cap) - odd_unit)
    excess -= odd_unit
  }

  shrunk
}

// The lowest cap that still leaves the sizes over the limit.
fn lowest_cap_over(sizes: [Int], limit: Limit) -> Int {
  proved require limit < sizes.sum() <= max_extent and every size in sizes { size >= 0 }
  claim result > 0 and capped_sum(sizes, result - 1) <= limit < capped_sum(sizes, result)

  var within = 0, over = limit + 1
  while over - within > 1 {
    // The answer is above `within`, and no higher than `over`.
    invariant capped_sum(sizes, within) <= limit < capped_sum(sizes, over)
    invariant 0 <= within < over <= limit + 1
    decreases over - within

    middle = (within + over) / 2
    if add_capped(sizes, middle) > limit { over = middle } else { within = middle }
  }

  over
}

spec fn capped_sum(sizes: [Int], cap: Int) -> Int { sizes.sum(size => min(size, cap)) }

fn add_capped(sizes: [Int], cap: Int) -> Int {
  proved require cap >= 0 and sizes.sum() <= max_extent and every size in sizes { size >= 0 }
  claim result == capped_sum(sizes, cap)

  proof capped_sum_is_bounded(sizes, cap)
  sizes.sum(size => min(size, cap))
}

proof fn capped_sum_is_bounded(sizes: [Int], cap: Int) {
  require cap >= 0 and every size in sizes { size >= 0 }
  claim min(sizes.sum(), cap) <= capped_sum(sizes, cap) <= sizes.sum()

  if sizes.size > 0 { capped_sum_is_bounded(sizes[1..], cap) }
}
