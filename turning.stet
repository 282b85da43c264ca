// Decides which headings to turn sideways.
//
// Turning is decided for a level at a time, since one turned label thickens the level for them all.
// Then the longest column labels are set upright again where there's room.
import ./fitting { Fit }
import ./geometry { Direction }
import ./levels { Levels }
import ./lowering { lower_header }
import ./outline { Node, Outline, max_extent }
import ./placement { Placement, can_all_turn }

// Whether a heading is a candidate for turning, given what its body cells need along its axis.
pub fn is_narrow(label: Fit, body_size: Int, direction: Direction) -> Bool {
  proved require 0 <= body_size <= max_extent

  // A label that has no height would have no width once turned, and its cell could vanish.
  0 < label.height < label.width and match direction {
    // Turning it makes the header taller and harder to read, which a slight gain isn't worth.
    :columns => label.width > 2 * body_size
    // Turning it mustn't make its rows taller.
    :rows => label.width <= body_size
  }
}

// Whether a column label could turn within the header limit, if the other levels stayed upright.
pub fn has_room_to_turn(node: Node, upright: Levels, limit: Int) -> Bool {
  proved require upright.has_level_of(node)

  node.fit.width + upright.thickness() - upright.band(node).size() <= limit
}

// The area of the table that has these two axes, headers included.
pub fn table_area(axis: Placement, other: Placement) -> i128 {
  i128(axis.length() + other.thickness()) * i128(axis.thickness() + other.length())
}

// How far the levels pass the limit, by their labels as they stand, without stretched headings.
pub fn excess_of(axis: Placement, outline: Outline, direction: Direction, limit: Int) -> Int {
  proved require axis.suits(outline, direction) and limit >= 0

  if axis.thickness() <= limit { return 0 }
  last_start = axis.levels.edges[axis.levels.last_level()]
  max(last_start + axis.last_level_own(outline, direction) - limit, 0)
}

// The area that a change saves or, if that's the same, how much less the levels pass the limit.
pub fn saving_of(
  before: Placement,
  after: Placement,
  outline: Outline,
  direction: Direction,
  other: Placement,
  limit: Int,
) -> i128 {
  proved require before.suits(outline, direction) and after.suits(outline, direction) and limit >= 0

  area = table_area(before, other) - table_area(after, other)
  if area != 0 { return area }
  excess_of(before, outline, direction, limit) - excess_of(after, outline, direction, limit)
}

// Returns a placement that turns some of the candidates, if it finds one with a saving over
// `upright`. A row header may be thicker than `limit`, but a column header never is.
pub fn find_better(
  outline: Outline,
  direction: Direction,
  is_candidate: [Bool],
  upright: Placement,
  other: Placement,
  limit: Int,
) -> Placement? {
  proved require upright.suits(outline, direction) and can_all_turn(outline, is_candidate)
  proved require limit >= 0
  claim if result is some(found) {
    found.suits(outline, direction)
      and (direction is :rows or max(found.thickness(), upright.thickness()) <= limit)
      and saving_of(upright, found, outline, direction, other, limit) > 0
  }

  // Turning never lowers a column header, so it can't bring one within its limit.
  thickest = if direction is :columns { limit } else { max_extent }
  if upright.thickness() > thickest { return none }

  var levels = List<Size>()
  for index, node in outline.nodes {
    if is_candidate[index] and levels.last() != node.level { levels.push(node.level) }
  }

  if levels.is_empty() { return none }

  // Turning a long child gains nothing unless its long parent turns too, so all are tried together.
  var turned = Set.of(levels)
  var best = place_turning(outline, direction, is_candidate, turned)
  if best.thickness() > thickest
      or saving_of(upright, best, outline, direction, other, limit) <= 0 {
    turned = Set()
    best = copy upright
  }

  // Then each level is tried the other way. Upright wins a tie.
  for level in reverse levels {
    var changed = copy turned
    was_turned = changed.swap_remove(level)
    if not was_turned { changed.add(level) }
    trial = place_turning(outline, direction, is_candidate, changed)
    if trial.thickness() > thickest { continue }
    saving = saving_of(best, trial, outline, direction, other, limit)
    if saving > 0 or (saving == 0 and was_turned) { (best, turned) = (trial, changed) }
  }

  if direction is :columns { best = lower_header(outline, best) }
  if saving_of(upright, best, outline, direction, other, limit) > 0 { best } else { none }
}

fn place_turning(
  outline: Outline,
  direction: Direction,
  is_candidate: [Bool],
  levels: Set<Size>,
) -> Placement {
  proved require can_all_turn(outline, is_candidate)

  nodes = outline.nodes
  may_turn = List.filled_by(nodes.size, i => is_candidate[i] and levels.has(nodes[i].level))
  Placement(outline, direction, may_turn)
}
