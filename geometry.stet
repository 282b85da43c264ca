// Spans and rectangles.

// The positions from start up to, but not including, end.
pub data Span { start: Int, end: Int }

pub fn Span.size(self) -> Int { @end - @start }

pub fn Span.has(self, position: Int) -> Bool { @start <= position < @end }

pub fn Span.is_empty(self) -> Bool { @end <= @start }

pub spec fn Span.holds(self, inner: Span) -> Bool { @start <= inner.start and inner.end <= @end }

// The parts follow each other from one end of the span to the other, with no gap and no overlap.
pub spec fn Span.is_tiled_by(self, parts: [Span]) -> Bool {
  if parts.size == 0 { return @start == @end }
  parts[0].start == @start
    and parts[parts.size - 1].end == @end
    and (every i in 1..parts.size { parts[i].start == parts[i - 1].end })
    and every part in parts { @start <= part.start <= part.end <= @end }
}

// The part that's also in `other`, which may be empty.
pub fn Span.clip(self, other: Span) -> Span {
  Span { start: max(@start, other.start), end: min(@end, other.end) }
}

pub data Rect { x: Int, y: Int, width: Int, height: Int }

pub fn Rect.of(x: Span, y: Span) -> Rect {
  Rect { x: x.start, y: y.start, width: x.size(), height: y.size() }
}

pub fn Rect.x_span(self) -> Span { Span { start: @x, end: @x + @width } }

pub fn Rect.y_span(self) -> Span { Span { start: @y, end: @y + @height } }

pub spec fn Rect.covers(self, x: Int, y: Int) -> Bool {
  @x <= x < @x + @width and @y <= y < @y + @height
}

pub fn Rect.has(self, x: Int, y: Int) -> Bool { @x <= x < @x + @width and @y <= y < @y + @height }

// Which of a table's two axes is meant. Columns follow each other along x, and rows along y.
pub type Direction = rows | columns

pub spec fn Direction.is_in(self, area: Rect, along: Int, across: Int) -> Bool {
  (x, y) = if self is :rows { (across, along) } else { (along, across) }
  area.covers(x, y)
}

pub fn Direction.rect(self, along: Span, across: Span) -> Rect {
  match self {
    :rows => Rect.of(across, along)
    :columns => Rect.of(along, across)
  }
}
