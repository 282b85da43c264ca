// Draws a view as ASCII text. Each cell has its own right and bottom borders.
import crosstab { BodyCell, Form, HeadingCell, Label, Rect, View }

// A label has a space on each side and room for the borders.
const padding_x = 3
const padding_y = 1

pub fn measure(text: Str, others: [Str] = []) -> Label {
  form = measure_form(text)
  Label { text, width: form.width, height: form.height, other_forms: others.map(measure_form) }
}

fn measure_form(text: Str) -> Form {
  lines = text.lines()
  longest = lines.map(line => line.size).max() else 0
  Form { text, width: longest + padding_x, height: lines.size + padding_y }
}

// The lines of a label that its area has room for, with dots wherever text was cut away.
fn lines_to_draw(cell: HeadingCell) -> List<Text> {
  var lines: List<Text> = cell.text.lines().map(line => copy line)
  if not cell.is_cut { return lines }

  area = cell.label_area
  (width, height) = if cell.is_sideways {
    (area.height, area.width)
  } else {
    (area.width, area.height)
  }

  (letter_count, line_count) = (width - padding_x, height - padding_y)
  if letter_count <= 0 or line_count <= 0 { return [] }
  if lines.size > line_count {
    lines.truncate(line_count)
    lines[line_count - 1] += "..."
  }

  dots = "...".first_bytes(letter_count)
  for edit line in lines {
    if line.size > letter_count { line = line.first_bytes(letter_count - dots.size) + dots }
  }

  lines
}

type Canvas { lines: List<List<u8>> }

pub fn draw(view: View, width: Size, height: Size, value: fn(BodyCell) -> Text) -> Text {
  var canvas = Canvas { lines: List.filled(height, List.filled(width, u8(' '))) }
  canvas.draw_borders(view.corner, view.corner)
  for cell in view.row_headings + view.column_headings { canvas.draw_heading(cell) }
  for cell in view.body() {
    text = value(cell)
    start = cell.whole.x + cell.whole.width - 2 - text.size
    for i, letter in text.bytes { canvas.put(start + i, cell.whole.y, letter, cell.area) }
    canvas.draw_borders(cell.whole, cell.area)
  }

  canvas.lines.map(line => line.utf8_lossy().trim_end() + "\n").join("")
}

fn Canvas.draw_heading(edit self, cell: HeadingCell) {
  (x, y) = (cell.label_area.x, cell.label_area.y)
  for number, line in lines_to_draw(cell) {
    for i, letter in line.bytes {
      if cell.is_sideways {
        @put(x + number, y + 1 + i, letter, cell.area)
      } else {
        @put(x + 1 + i, y + number, letter, cell.area)
      }
    }
  }

  @draw_borders(cell.whole, cell.area)
}

fn Canvas.draw_borders(edit self, whole: Rect, clip: Rect) {
  (right, bottom) = (whole.x + whole.width - 1, whole.y + whole.height - 1)
  for x in clip.x..clip.x + clip.width { @put(x, bottom, '-', clip) }
  for y in clip.y..clip.y + clip.height { @put(right, y, '|', clip) }
  @put(right, bottom, '+', clip)
}

fn Canvas.put(edit self, x: Int, y: Int, letter: u8, clip: Rect) {
  if clip.has(x, y) { @lines[y][x] = letter }
}
