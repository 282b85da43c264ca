// Gives each heading of one axis a cell that holds its label.
import ./geometry { Direction, Span }
import ./levels { Levels }
import ./outline { Outline, root }
import ./spans { assign_spans }

pub type Placement { pub readonly spans: List<Span>, pub readonly levels: Levels }

pub fn Placement.new(outline: Outline, direction: Direction) -> Placement {
  widths = outline.nodes.map(node => Int(node.label.width))
  heights = outline.nodes.map(node => Int(node.label.height))
  match direction {
    :rows => Placement { spans: assign_spans(outline, heights), levels: Levels(outline, widths) }
    :columns => Placement { spans: assign_spans(outline, widths), levels: Levels(outline, heights) }
  }
}

pub fn Placement.length(self) -> Int { @spans[root].end }
