// Gives each heading of one axis a cell that holds its label.
import ./geometry { Direction, Span }
import ./levels { Levels }
import ./outline { Outline, root }
import ./spans { assign_spans }

pub type Placement {
  pub readonly spans: List<Span>,
  pub readonly levels: Levels,
  pub readonly is_sideways: List<Bool>,
}

// A node that may turn asks only for the width that its label takes sideways. Widths are settled
// first, so that a label can stay upright if its cell comes out wide enough anyway.
pub fn Placement.new(outline: Outline, direction: Direction, may_turn: [Bool]) -> Placement {
  nodes = outline.nodes
  widths = List.filled_by(nodes.size, i => nodes[i].label.shown_width(may_turn[i]))
  match direction {
    :rows => {
      levels = Levels(outline, widths)
      is_sideways = nodes.map(node => node.label.width > levels.band(node).size())
      Placement { spans: assign_spans(outline, heights(outline, is_sideways)), levels, is_sideways }
    }
    :columns => {
      spans = assign_spans(outline, widths)
      is_sideways = List.filled_by(nodes.size, i => nodes[i].label.width > spans[i].size())
      Placement { spans, levels: Levels(outline, heights(outline, is_sideways)), is_sideways }
    }
  }
}

fn heights(outline: Outline, is_sideways: [Bool]) -> List<Int> {
  List.filled_by(outline.nodes.size, i => outline.nodes[i].label.shown_height(is_sideways[i]))
}

pub fn Placement.length(self) -> Int { @spans[root].end }

pub fn Placement.thickness(self) -> Int { @levels.thickness() }
