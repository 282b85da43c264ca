// Decides which headings to turn sideways.
//
// Turning is decided for a level at a time, since one turned label thickens the level for them all.
// Then the longest column labels are set upright again where there's room.
import ./fitting { Fit }
import ./geometry { Direction }
import ./levels { Levels }
import ./lowering { lower_header }
import ./outline { Node, Outline, max_extent }
import ./placement { Placement, can_all_turn }

// Whether a heading is a candidate for turning, given what its body cells need along its axis.
pub fn is_narrow(label: Fit, body_size: Int, direction: Direction) -> Bool {
  proved require 0 <= body_size <= max_extent

  // A label that has no height would have no width once turned, and its cell could vanish.
  0 < label.height < label.width and match direction {
    // Turning it makes the header taller and harder to read, which a slight gain isn't worth.
    :columns => label.width > 2 * body_size
    // Turning it mustn't make its rows taller.
    :rows => label.width <= body_size
  }
}

// Whether a column label could turn within the header limit, if the other levels stayed upright.
pub fn has_room_to_turn(node: Node, upright: Levels, limit: Int) -> Bool {
  proved require upright.has_level_of(node)

  node.label.width + upright.thickness() - upright.band(node).size() <= limit
}

// The area of the table that has these two axes, headers included.
pub fn table_area(axis: Placement, other: Placement) -> i128 {
  i128(axis.length() + other.thickness()) * i128(axis.thickness() + other.length())
}

// Returns a placement that turns some of the candidates, if it finds one that makes the table
// smaller than `upright` does, and whose header is no thicker than `limit`.
pub fn find_smaller(
  outline: Outline,
  direction: Direction,
  is_candidate: [Bool],
  upright: Placement,
  other: Placement,
  limit: Int,
) -> Placement? {
  proved require upright.suits(outline, direction) and can_all_turn(outline, is_candidate)
  claim if result is some(found) {
    found.suits(outline, direction) and found.thickness() <= limit
  }

  claim if result is some(found) { table_area(found, other) < table_area(upright, other) }

  // Turning never lowers a column header, so it can't bring one within its limit.
  if upright.thickness() > limit { return none }

  var levels = List<Size>()
  for index, node in outline.nodes {
    if is_candidate[index] and levels.last() != node.level { levels.push(node.level) }
  }

  if levels.is_empty() { return none }

  // Turning a long child gains nothing unless its long parent turns too, so all are tried together.
  upright_area = table_area(upright, other)
  var turned = Set.of(levels)
  var best = place_turning(outline, direction, is_candidate, turned)
  if best.thickness() > limit or table_area(best, other) >= upright_area {
    turned = Set()
    best = copy upright
  }

  // Then each level is tried the other way. Upright wins a tie.
  for level in reverse levels {
    invariant best.thickness() <= limit

    var changed = copy turned
    was_turned = changed.swap_remove(level)
    if not was_turned { changed.add(level) }
    trial = place_turning(outline, direction, is_candidate, changed)
    if trial.thickness() > limit { continue }
    saving = table_area(best, other) - table_area(trial, other)
    if saving > 0 or (saving == 0 and was_turned) { (best, turned) = (trial, changed) }
  }

  if direction is :columns { best = lower_header(outline, best) }
  if table_area(best, other) < upright_area { best } else { none }
}

fn place_turning(
  outline: Outline,
  direction: Direction,
  is_candidate: [Bool],
  levels: Set<Size>,
) -> Placement {
  proved require can_all_turn(outline, is_candidate)

  nodes = outline.nodes
  may_turn = List.filled_by(nodes.size, i => is_candidate[i] and levels.has(nodes[i].level))
  Placement(outline, direction, may_turn)
}
