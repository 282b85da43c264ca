// Gives each heading of one axis a cell that holds its label.
import ./geometry { Direction, Span }
import ./levels { Levels }
import ./outline { Node, Outline, max_extent, root }
import ./spans { are_nested, assign_spans }
import ./tree { Length, Tree }

pub type Placement {
  pub readonly spans: List<Span>,
  pub readonly levels: Levels,
  pub readonly is_sideways: List<Bool>,
}
  claim @spans.size > 0 and 0 <= @spans[root].end <= max_extent

// Parents span their children, and each cell holds its label, which is turned only if it has to be.
pub spec fn Placement.suits(self, outline: Outline, direction: Direction) -> Bool {
  are_nested(outline.nodes, @spans)
    and @is_sideways.size == outline.nodes.size
    and every index, node in outline.nodes {
      @holds_label(index, node, direction)
        and (not @is_sideways[index] or can_be_sideways(node, outline.tree, direction, @levels))
        and (node.kind is :open or @spans[index].end - @spans[index].start >= node.cell_size)
    }
}

// Each chosen label has some height, is wider than that, and is within the tree's limit.
pub spec fn can_all_turn(outline: Outline, is_chosen: [Bool]) -> Bool {
  is_chosen.size == outline.nodes.size and every index, node in outline.nodes {
    not is_chosen[index] or 0 < node.fit.height < node.fit.width <= outline.tree.turn_up_to
  }
}

// That stays true of a turned label, unless a squeeze leaves its cell no room at all.
pub spec fn can_be_sideways(node: Node, tree: Tree, direction: Direction, levels: Levels) -> Bool {
  node.fit.height < node.fit.width <= tree.turn_up_to
    and (node.fit.height > 0 or (direction is :rows and not levels.has_room(node, 1)))
}

pub spec fn Placement.holds_label(self, index: Int, node: Node, direction: Direction) -> Bool {
  if not (0 <= index < @spans.size == @is_sideways.size) { return false }
  length = @spans[index].end - @spans[index].start
  width = node.fit.shown_width(@is_sideways[index])
  height = node.fit.shown_height(@is_sideways[index])
  match direction {
    :rows => @levels.has_room(node, width)
      and length >= height
      and @is_sideways[index] != @levels.has_room(node, node.fit.width)
    :columns => @levels.has_room(node, height)
      and length >= width
      and @is_sideways[index] != (length >= node.fit.width)
  }
}

// A node that may turn asks only for the width that its label takes sideways. Widths are settled
// first, so that a label can stay upright if its cell comes out wide enough anyway.
pub fn Placement.new(outline: Outline, direction: Direction, may_turn: [Bool]) -> Placement {
  proved require can_all_turn(outline, may_turn)
  claim result.suits(outline, direction)
  claim every i, is_turned in result.is_sideways { may_turn[i] or not is_turned }

  nodes = outline.nodes
  widths = List.filled_by(nodes.size, i => nodes[i].fit.shown_width(may_turn[i]))
  match direction {
    :rows => {
      levels = Levels(outline, widths)
      is_sideways = nodes.map(node => node.fit.width > levels.band(node).size())
      Placement { spans: assign_spans(outline, heights(outline, is_sideways)), levels, is_sideways }
    }
    :columns => {
      spans = assign_spans(outline, widths)
      is_sideways = List.filled_by(nodes.size, i => nodes[i].fit.width > spans[i].size())
      Placement { spans, levels: Levels(outline, heights(outline, is_sideways)), is_sideways }
    }
  }
}

// The room that the last level's own labels take across it, as they stand.
pub fn Placement.last_level_own(self, outline: Outline, direction: Direction) -> Length {
  proved require @is_sideways.size == outline.nodes.size
  claim every i, node in outline.nodes {
    node.level != @levels.last_level() or node.fit.thickness(direction, @is_sideways[i]) <= result
  }

  var own: Length = 0
  for index, node in outline.nodes {
    if node.level == @levels.last_level() {
      own = max(own, node.fit.thickness(direction, @is_sideways[index]))
    }
  }

  own
}

// The label fits across its cell. It's only sideways in a row header, and if it has to be.
pub spec fn is_fitted_to(
  levels: Levels,
  node: Node,
  tree: Tree,
  direction: Direction,
  is_sideways: Bool,
) -> Bool {
  levels.has_room(node, node.fit.thickness(direction, is_sideways))
    and (not is_sideways
      or (direction is :rows
        and not levels.has_room(node, node.fit.width)
        and can_be_sideways(node, tree, direction, levels)))
}

// Sizes the rows or the columns for labels that have been fitted to these levels.
pub fn Placement.in_levels(
  outline: Outline,
  direction: Direction,
  take levels: Levels,
  take is_sideways: List<Bool>,
) -> Placement {
  proved require is_sideways.size == outline.nodes.size
  proved require every i, node in outline.nodes {
    is_fitted_to(levels, node, outline.tree, direction, is_sideways[i])
  }

  claim result.suits(outline, direction)

  nodes = outline.nodes
  lengths = List.filled_by(nodes.size, i => nodes[i].fit.length(direction, is_sideways[i]))
  Placement { spans: assign_spans(outline, lengths), levels, is_sideways }
}

fn heights(outline: Outline, is_sideways: [Bool]) -> List<Length> {
  proved require is_sideways.size == outline.nodes.size

  List.filled_by(outline.nodes.size, i => outline.nodes[i].fit.shown_height(is_sideways[i]))
}

pub fn Placement.length(self) -> Int { @spans[root].end }

pub fn Placement.thickness(self) -> Int { @levels.thickness() }
