// A window as one axis sees it.
import ./geometry { Span }
import ./outline { max_extent }

pub data Frame {
  along: Span,  // The part of the window that the other axis's header leaves free.
  across: Span,
  scroll: Int,  // The position on the axis that's shown at along.start.
} where 0 <= along.start <= along.end <= 1 << 56 and 0 <= across.start <= across.end <= 1 << 56

pub fn Frame.to_window(self, span: Span) -> Span {
  // Some of the span is in the frame, so the scroll position is too near it to overflow.
  proved require 0 <= span.start <= span.end <= max_extent
  proved require @scroll < span.end and span.start < @to_axis(@along.end)

  Span { start: span.start - @scroll + @along.start, end: span.end - @scroll + @along.start }
}

// Cuts the frame in two at a position in the window, and gives each piece its own scroll position.
pub fn Frame.cut_at(self, position: Int, first_scroll: Int, second_scroll: Int) -> (Frame, Frame) {
  proved require @along.start <= position <= @along.end

  (
    Frame { ..self, along: Span { start: @along.start, end: position }, scroll: first_scroll },
    Frame { ..self, along: Span { start: position, end: @along.end }, scroll: second_scroll },
  )
}

// The rest are terms for claims.

// Whether the frame shows some of an axis of this length at a position in the window.
pub spec fn Frame.shows(self, along: Int, length: Int) -> Bool {
  @along.start <= along < @along.end and 0 <= @to_axis(along) < length
}

pub spec fn Frame.shift(self) -> Int { @along.start - @scroll }

pub spec fn Frame.to_axis(self, along: Int) -> Int { along - @along.start + @scroll }

// Part of a window along an axis, and how far what it shows has moved from its place on the axis.
pub spec data Pane { start: Int, end: Int, shift: Int }

pub spec fn Frame.pane(self) -> Pane {
  Pane { start: @along.start, end: @along.end, shift: @shift() }
}
