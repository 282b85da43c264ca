// The heading cells, rows and columns that a view gives its caller.
import ./entries { Entry }
import ./geometry { Rect, Span }
import ./sticky { is_aligned }
import ./tree { HeadingPath, Tree, max_length }

pub data HeadingCell {
  area: Rect,  // The part that's visible, which is never empty.
  whole: Rect,  // The cell before it was clipped.
  label_area: Rect,  // Inside `area` if it fits there. It's not clipped, so clip to `area` to draw.
  is_sideways: Bool,  // If so, label_area has the label's width as its height.
  text: Text,  // That of the chosen form, in full even if it's cut.
  form: Size = 0,  // 0 for the label itself, 1 for the first of its other forms, and so on.
  is_cut: Bool = false,  // If so, label_area is smaller than that form.
  path: HeadingPath,
}

// A row or a column of body cells.
pub data Slot {
  index: Size,  // Among all the table's rows or columns, from 0.
  span: Span,   // The part that's visible, which is never empty.
  whole: Span,  // The slot before it was clipped.
  path: HeadingPath,
} where span.is_measurable() and whole.is_measurable()

// The rest are terms for claims.

// The label is wholly visible if there's room for that. Each dimension counts by itself.
pub spec fn HeadingCell.keeps_label_in_sight(self) -> Bool {
  (label, area) = (@label_area, @area)
  (label.width > area.width or area.x <= label.x <= area.x + area.width - label.width)
    and (label.height > area.height or area.y <= label.y <= area.y + area.height - label.height)
}

// The label is inside the unclipped cell, and is only turned if the cell is too narrow for it.
pub spec fn HeadingCell.holds_label(self) -> Bool {
  (label, whole) = (@label_area, @whole)
  whole.x <= label.x <= whole.x + whole.width - label.width
    and whole.y <= label.y <= whole.y + whole.height - label.height
    and (not @is_sideways or label.height > whole.width)
}

// The label is aligned as the tree asks, is within its label limit, and is only turned if the tree
// allows that.
pub spec fn HeadingCell.obeys(self, tree: Tree) -> Bool {
  (label, whole, area) = (@label_area, @whole, @area)
  is_aligned(tree.align_x, (label.x, label.width), (whole.x, whole.width), (area.x, area.width))
    and is_aligned(
      tree.align_y,
      (label.y, label.height),
      (whole.y, whole.height),
      (area.y, area.height),
    )
    and (not @is_sideways or 0 < label.width < label.height <= tree.turn_up_to)
    and @label_width() <= (tree.label_limit else max_length)
}

// The label's size as it reads.
pub spec fn HeadingCell.label_width(self) -> Int {
  if @is_sideways { @label_area.height } else { @label_area.width }
}

pub spec fn HeadingCell.label_height(self) -> Int {
  if @is_sideways { @label_area.width } else { @label_area.height }
}

// The cell has this heading's path, and the text of the form that it names. Its label has the size
// that the caller measured for that form, or is smaller and says that it's cut.
pub spec fn HeadingCell.shows(self, entry: Entry) -> Bool {
  form = entry.label.forms().get(@form) else return false
  entry.has_path(@path)
    and @text == form.text
    and @label_width() <= form.width
    and @label_height() <= form.height
    and @is_cut == (@label_width() != form.width or @label_height() != form.height)
}

// An upright label isn't cut while one of its forms would fit.
pub spec fn HeadingCell.is_cut_only_at_need(self, entry: Entry, tree: Tree) -> Bool {
  widest = min(@whole.width, tree.label_limit else max_length)
  not @is_cut
    or @is_sideways
    or every form in entry.label.forms() { form.width > widest or form.height > @whole.height }
}

// The visible area is all of the cell that's inside these edges, and isn't empty.
pub spec fn HeadingCell.is_clipped_to(self, left: Int, top: Int, right: Int, bottom: Int) -> Bool {
  max(@whole.x, left) == @area.x < @area.x + @area.width == min(@whole.x + @whole.width, right)
    and max(@whole.y, top)
      == @area.y
      < @area.y + @area.height
      == min(@whole.y + @whole.height, bottom)
}

// The visible span is all of the slot that's in start..end, and isn't empty.
pub spec fn Slot.is_clipped_to(self, start: Int, end: Int) -> Bool {
  max(@whole.start, start) == @span.start < @span.end == min(@whole.end, end)
}

pub spec fn Slot.is_whole_total(self) -> Bool { @path.is_total() and @span == @whole }

// A slot is exactly as long as its own heading, lies within each group on its path, and is clear of
// every other heading.
pub spec fn Slot.lines_up_with(self, heading: HeadingPath, start: Int, length: Int) -> Bool {
  span_lines_up(@whole, @path, heading, start, start + length)
}

// The same goes for its visible part, and that of the heading.
pub spec fn Slot.visibly_lines_up_with(
  self,
  heading: HeadingPath,
  start: Int,
  length: Int,
) -> Bool {
  span_lines_up(@span, @path, heading, start, start + length)
}

spec fn span_lines_up(
  span: Span,
  path: HeadingPath,
  heading: HeadingPath,
  start: Int,
  end: Int,
) -> Bool {
  if heading == path {
    span.start == start and span.end == end
  } else if heading.leads_to(path) {
    start <= span.start and span.end <= end
  } else {
    span.end <= start or end <= span.start
  }
}
