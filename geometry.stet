// Spans and rectangles.

// The positions from start up to, but not including, end.
pub data Span { start: Int, end: Int }

// Whether its size fits in an Int, as that of every span in a view does.
pub fn Span.is_measurable(self) -> Bool { @end.checked_sub(@start) is not none }

pub fn Span.size(self) -> Int {
  require @is_measurable()

  @end - @start
}

pub fn Span.has(self, position: Int) -> Bool { @start <= position < @end }

pub fn Span.is_empty(self) -> Bool { @end <= @start }

pub spec fn Span.holds(self, inner: Span) -> Bool { @start <= inner.start and inner.end <= @end }

// The parts follow each other from one end of the span to the other, with no gap and no overlap.
pub spec fn Span.is_tiled_by(self, parts: [Span]) -> Bool {
  if parts.size == 0 { return @start == @end }
  parts[0].start == @start
    and parts[parts.size - 1].end == @end
    and (every i in 1..parts.size { parts[i].start == parts[i - 1].end })
    and every part in parts { @start <= part.start <= part.end <= @end }
}

// The part that's also in `other`, which has size 0 if they don't meet.
pub fn Span.clip(self, other: Span) -> Span {
  claim every position: Int {
    result.has(position) == (@has(position) and other.has(position))
  }

  claim result.start <= result.end

  start = max(@start, other.start)
  Span { start, end: max(start, min(@end, other.end)) }
}

pub data Rect { x: Int, y: Int, width: Int, height: Int }

pub fn Rect.of(x: Span, y: Span) -> Rect {
  require x.is_measurable() and y.is_measurable()

  Rect { x: x.start, y: y.start, width: x.size(), height: y.size() }
}

pub spec fn Rect.has_spans(self, x: Span, y: Span) -> Bool {
  @x == x.start and @x + @width == x.end and @y == y.start and @y + @height == y.end
}

pub fn Rect.x_span(self) -> Span {
  require @x.checked_add(@width) is not none

  Span { start: @x, end: @x + @width }
}

pub fn Rect.y_span(self) -> Span {
  require @y.checked_add(@height) is not none

  Span { start: @y, end: @y + @height }
}

pub spec fn Rect.covers(self, x: Int, y: Int) -> Bool {
  @x <= x < @x + @width and @y <= y < @y + @height
}

pub fn Rect.has(self, x: Int, y: Int) -> Bool {
  claim result == @covers(x, y)

  @x <= x and i128(x) - @x < @width and @y <= y and i128(y) - @y < @height
}

// Which of a table's two axes is meant. Columns follow each other along x, and rows along y.
pub type Direction = rows | columns

pub spec fn Direction.is_in(self, area: Rect, along: Int, across: Int) -> Bool {
  (x, y) = if self is :rows { (across, along) } else { (along, across) }
  area.covers(x, y)
}

pub fn Direction.rect(self, along: Span, across: Span) -> Rect {
  proved require along.is_measurable() and across.is_measurable()

  match self {
    :rows => Rect.of(across, along)
    :columns => Rect.of(along, across)
  }
}
