// Keeps a tree's total in sight while the rest of its axis scrolls.
part of axis

// Cuts a frame in two, one after the other. A pinned total that has to leave its own place gets one
// of them to itself, scrolled to show it. Otherwise the first is the whole frame.
pub fn Axis.split(self, frame: Frame) -> (Frame, Frame) {
  (start, end) = (frame.along.start, frame.along.end)
  match @pinned_side {
    some(:before) if frame.scroll > 0 => {
      size = min(@total_size(:before), end - start)

      // Nothing lies past the axis's end, and a position out there may be too large to add to.
      frame.cut_at(start + size, 0, min(frame.scroll, @length()) + size)
    }
    some(:after) if frame.scroll < @length() - (end - start) => {
      size = min(@total_size(:after), end - start)
      frame.cut_at(end - size, frame.scroll, @length() - size)
    }
    else => frame.cut_at(end, frame.scroll, frame.scroll)
  }
}

fn Frame.cut_at(self, position: Int, first_scroll: Int, second_scroll: Int) -> (Frame, Frame) {
  proved require @along.start <= position <= @along.end

  (
    Frame { ..self, along: Span { start: @along.start, end: position }, scroll: first_scroll },
    Frame { ..self, along: Span { start: position, end: @along.end }, scroll: second_scroll },
  )
}

fn Axis.total_size(self, side: Side) -> Int {
  top = @outline.nodes[root]
  @placement.spans[if side is :before { top.first_child } else { top.children_end - 1 }].size()
}
