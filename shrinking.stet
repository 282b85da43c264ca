// The arithmetic of a squeeze: how much each level gives up, when together they're over the limit.
import ./outline { max_extent }
import ./tree { Limit }

// How much of the header a level has, and its need: the least thickness that has room for some form
// of each of its labels.
pub data Allowance { size: Int, need: Int } where 0 <= need <= size

// Takes each unit that's over the limit from whichever level is then thickest, the first on a tie.
// One that's down to its need is passed over, until they all are.
pub fn shrink(levels: [Allowance], limit: Limit) -> List<Int> {
  proved require limit < total_size(levels) <= max_extent
  claim result.size == levels.size and result.sum() == limit
  claim every i, size in result { 0 <= size <= levels[i].size }
  claim if total_need(levels) <= limit {
    every i, size in result { size >= levels[i].need }
  }

  if add_needs(levels) <= limit { return shrink_to_needs(levels, limit) }

  // The needs don't fit either. So each level goes down to its need, and shrinks on from there with
  // nothing to protect it.
  unprotected = levels.map(level => Allowance { size: level.need, need: 0 })
  shrink_to_needs(unprotected, limit)
}

pub spec fn total_size(levels: [Allowance]) -> Int { levels.sum(level => level.size) }

pub spec fn total_need(levels: [Allowance]) -> Int { levels.sum(level => level.need) }

// Does that for levels whose needs are within the limit.
fn shrink_to_needs(levels: [Allowance], limit: Limit) -> List<Int> {
  proved require total_need(levels) <= limit < total_size(levels) <= max_extent
  claim result.size == levels.size and result.sum() == limit
  claim every i, size in result { levels[i].need <= size <= levels[i].size }

  // None is left above its need and larger than one that gave something up, except a later one by a
  // single unit.
  claim every i, size in result {
    size == levels[i].size
      or every j, other in result { other == levels[j].need or other <= size + Int(j > i) }
  }

  // That comes to capping them all, and then taking one more unit from the first few at the cap.
  cap = lowest_cap_over(levels, limit)
  var shrunk = List<Int>(), excess = add_capped(levels, cap) - limit
  for at, level in levels {
    // Enough of the remaining levels reach the cap for the excess to be taken from them.
    invariant shrunk.size == at and shrunk.sum() + capped_sum(levels[at..], cap) - excess == limit
    invariant 0 <= excess <= capped_sum(levels[at..], cap) - capped_sum(levels[at..], cap - 1)
    invariant every i, each in shrunk {
      each == levels[i].capped(cap - 1)
        or (excess == 0 and every j in i..at { shrunk[j] == levels[j].capped(cap) })
    }

    odd_unit = Int(level.need < cap <= level.size and excess > 0)
    shrunk.push(level.capped(cap) - odd_unit)
    excess -= odd_unit
  }

  shrunk
}

// The lowest cap that still leaves the levels over the limit.
fn lowest_cap_over(levels: [Allowance], limit: Limit) -> Int {
  proved require total_need(levels) <= limit < total_size(levels) <= max_extent
  claim result > 0 and capped_sum(levels, result - 1) <= limit < capped_sum(levels, result)

  var within = 0, over = limit + 1
  while over - within > 1 {
    // The answer is above `within`, and no higher than `over`.
    invariant capped_sum(levels, within) <= limit < capped_sum(levels, over)
    invariant 0 <= within < over <= limit + 1
    decreases over - within

    middle = (within + over) / 2
    if add_capped(levels, middle) > limit { over = middle } else { within = middle }
  }

  over
}

// A cap never takes a level below its need.
fn Allowance.capped(self, cap: Int) -> Int { max(@need, min(@size, cap)) }

spec fn capped_sum(levels: [Allowance], cap: Int) -> Int { levels.sum(level => level.capped(cap)) }

fn add_needs(levels: [Allowance]) -> Int {
  proved require total_size(levels) <= max_extent
  claim result == total_need(levels)

  // A cap of 0 leaves each level just its need.
  add_capped(levels, 0)
}

fn add_capped(levels: [Allowance], cap: Int) -> Int {
  proved require cap >= 0 and total_size(levels) <= max_extent
  claim result == capped_sum(levels, cap)

  proof capped_sum_is_bounded(levels, cap)
  levels.sum(level => level.capped(cap))
}

proof fn capped_sum_is_bounded(levels: [Allowance], cap: Int) {
  require cap >= 0
  claim min(total_size(levels), cap) <= capped_sum(levels, cap) <= total_size(levels)
  claim capped_sum(levels, 0) == total_need(levels)

  if levels.size > 0 { capped_sum_is_bounded(levels[1..], cap) }
}
