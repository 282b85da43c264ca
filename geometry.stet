// Spans and rectangles.

// The positions from start up to, but not including, end.
pub data Span { start: Int, end: Int }

pub fn Span.size(self) -> Int { @end - @start }
