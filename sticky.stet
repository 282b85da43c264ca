// Keeps a label in sight while its cell scrolls away.
import ./geometry { Span }
import ./tree { Align }

// Places a label in its cell, in one dimension. It moves from its usual place as little as it can
// to be wholly visible or, if it's too large for that, to fill the part that is.
pub fn place_label(size: Int, align: Align, cell: Span, visible: Span) -> Span {
  claim result.end - result.start == size
  claim if size <= visible.end - visible.start {
    visible.holds(result)
  } else {
    result.holds(visible)
  }

  // Following the window never pushes a label into the next cell.
  claim if size <= cell.end - cell.start and cell.holds(visible) and visible.start <= visible.end {
    cell.holds(result)
  }

  usual = match align {
    :start => cell.start
    :center => cell.start + (cell.size() - size) / 2
    :end => cell.end - size
  }

  // The label starts at these when it touches one end of the visible part or the other.
  (at_start, at_end) = (visible.start, visible.end - size)
  start = usual.clamp(min(at_start, at_end), max(at_start, at_end))
  Span { start, end: start + size }
}
