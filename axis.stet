// The rows or the columns of a table once they're laid out, and the part of them that a window
// shows.
import ./geometry { Direction, Rect, Span }
import ./outline { Outline, root }
import ./placement { Placement }
import ./tree { HeadingPath }

pub data Axis { direction: Direction, outline: Outline, placement: Placement }

pub fn Axis.length(self) -> Int { @placement.length() }

pub fn Axis.thickness(self) -> Int { @placement.levels.thickness() }

pub fn Axis.slot_count(self) -> Size { @outline.nodes[root].slot_count }

// A window as one axis sees it.
pub data Frame {
  along: Span,  // The part of the window that the other axis's header leaves free.
  across: Span,
  scroll: Int,  // The position on the axis that's shown at along.start.
}

fn Frame.to_window(self, span: Span) -> Span {
  Span { start: span.start - @scroll + @along.start, end: span.end - @scroll + @along.start }
}

pub data HeadingCell {
  area: Rect,   // The part that's visible, which is never empty.
  whole: Rect,  // The cell before it was clipped.
  text: Text,
  path: HeadingPath,
}

// A row or a column of body cells.
pub data Slot {
  index: Size,  // Among all the table's rows or columns, from 0.
  span: Span,   // The part that's visible, which is never empty.
  whole: Span,  // The slot before it was clipped.
  path: HeadingPath,
}

// Returns the heading cells that the frame shows, each group before its children.
pub fn Axis.heading_cells(self, frame: Frame) -> List<HeadingCell> {
  var cells = List<HeadingCell>()
  for index in @nodes_in(frame) {
    node = @outline.nodes[index]
    span = frame.to_window(@placement.spans[index])
    band = @placement.levels.band(node)
    if band.clip(frame.across).is_empty() { continue }
    cells.push(HeadingCell {
      area: @direction.rect(span.clip(frame.along), band.clip(frame.across)),
      whole: @direction.rect(span, band),
      text: node.label.text,
      path: @outline.path(index),
    })
  }

  cells
}

// Returns the slots that the frame shows, in order.
pub fn Axis.slots(self, frame: Frame) -> List<Slot> {
  var slots = List<Slot>()
  for index in @nodes_in(frame) {
    node = @outline.nodes[index]
    if node.kind is :open { continue }
    whole = frame.to_window(@placement.spans[index])
    span = whole.clip(frame.along)
    slots.push(Slot { index: node.first_slot, span, whole, path: @outline.path(index) })
  }

  slots
}

// Returns the nodes whose spans the frame shows some of, depth first.
fn Axis.nodes_in(self, frame: Frame) -> List<Size> {
  var found = List<Size>()

  // This comes first, since the scroll position may be too large to add to.
  if frame.scroll >= @length() { return found }
  range = Span { start: frame.scroll, end: frame.scroll + frame.along.size() }
  @collect(root, range, edit found)
  found
}

fn Axis.collect(self, index: Size, range: Span, edit found: List<Size>) {
  if @placement.spans[index].clip(range).is_empty() { return }
  found.push(index)

  node = @outline.nodes[index]
  children = @placement.spans[node.first_child..node.children_end]
  passed = children.partition_point(span => span.end <= range.start)
  for child in node.first_child + passed..node.children_end {
    if @placement.spans[child].start >= range.end { break }
    @collect(child, range, edit found)
  }
}
