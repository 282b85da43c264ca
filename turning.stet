// Decides which headings to turn sideways.
//
// Turning is decided for a level at a time, since one turned label thickens the level for them all.
// Then the longest column labels are set upright again where there's room.
import ./fitting { Fit }
import ./geometry { Direction }
import ./lowering { lower_header }
import ./outline { Node, Outline, max_extent }
import ./placement { Placement, can_all_turn }
import ./tree { Length, Limit }

// What the header limit means for turning.
pub type LimitRole = unlimited | ceiling(Limit) | tie_break(Limit)

pub fn role_of(header_limit: Limit?, direction: Direction) -> LimitRole {
  limit = header_limit else return :unlimited
  match direction {
    // Turning makes a column header taller, and may not take it past its limit.
    :columns => :ceiling(limit)
    // Turning makes a row header thinner, which is worth it if that leaves less to squeeze.
    :rows => :tie_break(limit)
  }
}

pub fn LimitRole.allows(self, thickness: Int) -> Bool {
  if self is :ceiling(limit) { thickness <= limit } else { true }
}

// The choice that one axis has to make.
pub data Turning {
  outline: read Outline,
  direction: Direction,
  upright: read Placement,  // This axis, with nothing turned.
  other: read Placement,    // The table's other axis.
  turn_up_to: Length,
  limit: LimitRole,
}

// Returns a placement that turns some headings, if it finds one that's better than upright.
pub fn Turning.find_better(self) -> Placement? {
  proved require @suits(@upright) and @turn_up_to == @outline.tree.turn_up_to
  claim if result is some(found) {
    @suits(found)
      and @limit.allows(max(found.thickness(), @upright.thickness()))
      and @is_better(found, @upright)
  }

  // Turning never lowers a column header, so it can't bring one beneath its ceiling.
  if not @limit.allows(@upright.thickness()) { return none }

  is_candidate = List.filled_by(@outline.nodes.size, index => @is_candidate(index))
  var levels = List<Size>()
  for index, node in @outline.nodes {
    if is_candidate[index] and levels.last() != node.level { levels.push(node.level) }
  }

  if levels.is_empty() { return none }

  // Turning a long child gains nothing unless its long parent turns too, so all are tried together.
  var turned = Set.of(levels)
  var best = @place(is_candidate, turned)
  if not (@limit.allows(best.thickness()) and @is_better(best, @upright)) {
    turned = Set()
    best = copy @upright
  }

  // Then each level is tried the other way. Upright wins a tie.
  for level in reverse levels {
    var changed = copy turned
    was_turned = changed.swap_remove(level)
    if not was_turned { changed.add(level) }
    trial = @place(is_candidate, changed)
    if not @limit.allows(trial.thickness()) { continue }
    wins = if was_turned { not @is_better(best, trial) } else { @is_better(trial, best) }
    if wins { (best, turned) = (trial, changed) }
  }

  if @direction is :columns { best = lower_header(@outline, best) }
  if @is_better(best, @upright) { best } else { none }
}

fn Turning.is_candidate(self, index: Size) -> Bool {
  proved require @suits(@upright) and index < @outline.nodes.size

  node = @outline.nodes[index]
  node.fit.width <= @turn_up_to
    and is_narrow(node.fit, @outline.body_sizes[index], @direction)
    and @has_room_to_turn(node)
}

// `body_size` is the sum of the cell sizes that the caller asked for beneath the heading.
fn is_narrow(fit: Fit, body_size: Int, direction: Direction) -> Bool {
  proved require 0 <= body_size <= max_extent

  // A label that has no height would have no width once turned, and its cell could vanish.
  0 < fit.height < fit.width and match direction {
    // Turning it makes the header taller and harder to read, which a slight gain isn't worth.
    :columns => fit.width > 2 * body_size
    // Once turned, it has to fit beside its rows as they are.
    :rows => fit.width <= body_size
  }
}

// Whether a label could turn beneath any ceiling, if the other levels stayed upright.
fn Turning.has_room_to_turn(self, node: Node) -> Bool {
  proved require @upright.levels.has_level_of(node)

  :ceiling(limit) = @limit else return true
  node.fit.width + @upright.thickness() - @upright.levels.band(node).size() <= limit
}

// Places the axis with the candidates in these levels free to turn.
fn Turning.place(self, is_candidate: [Bool], levels: Set<Size>) -> Placement {
  proved require can_all_turn(@outline, is_candidate)

  nodes = @outline.nodes
  may_turn = List.filled_by(nodes.size, i => is_candidate[i] and levels.has(nodes[i].level))
  Placement(@outline, @direction, may_turn)
}

// Whether `a` makes a smaller table than `b`, or else one as large and wins the tie-break.
pub fn Turning.is_better(self, a: Placement, b: Placement) -> Bool {
  proved require @suits(a) and @suits(b)

  (area_a, area_b) = (table_area(a, @other), table_area(b, @other))
  if area_a != area_b { return area_a < area_b }
  :tie_break(limit) = @limit else return false
  excess_of(a, @outline, @direction, limit) < excess_of(b, @outline, @direction, limit)
}

// The area of the table that has these two axes, headers included.
fn table_area(axis: Placement, other: Placement) -> i128 {
  i128(axis.length() + other.thickness()) * i128(axis.thickness() + other.length())
}

// How far the levels pass the limit, by their labels as they stand, without stretched headings.
pub fn excess_of(axis: Placement, outline: Outline, direction: Direction, limit: Limit) -> Int {
  proved require axis.suits(outline, direction)

  if axis.thickness() <= limit { return 0 }
  last_start = axis.levels.edges[axis.levels.last_level()]
  max(last_start + axis.last_level_own(outline, direction) - limit, 0)
}

pub spec fn Turning.suits(self, placement: Placement) -> Bool {
  placement.suits(@outline, @direction)
}
