// Draws a view as ASCII text. Each cell has its own right and bottom borders.
import crosstab { BodyCell, HeadingCell, Label, Rect, View }

// A label has a space on each side and room for the borders.
pub fn measure(text: Str) -> Label { Label { text, width: text.size + 3, height: 2 } }

type Canvas { lines: List<List<u8>> }

pub fn draw(view: View, width: Size, height: Size, value: fn(BodyCell) -> Text) -> Text {
  var canvas = Canvas { lines: List.filled(height, List.filled(width, u8(' '))) }
  canvas.draw_borders(view.corner, view.corner)
  for cell in view.row_headings + view.column_headings { canvas.draw_heading(cell) }
  for cell in view.body() {
    text = value(cell)
    start = cell.whole.x + cell.whole.width - 2 - text.size
    for i, letter in text.bytes { canvas.put(start + i, cell.whole.y, letter, cell.area) }
    canvas.draw_borders(cell.whole, cell.area)
  }

  canvas.lines.map(line => line.utf8_lossy().trim_end() + "\n").join("")
}

fn Canvas.draw_heading(edit self, cell: HeadingCell) {
  (x, y) = (cell.label_area.x, cell.label_area.y)
  for i, letter in cell.text.bytes {
    if cell.is_sideways {
      @put(x, y + 1 + i, letter, cell.area)
    } else {
      @put(x + 1 + i, y, letter, cell.area)
    }
  }

  @draw_borders(cell.whole, cell.area)
}

fn Canvas.draw_borders(edit self, whole: Rect, clip: Rect) {
  (right, bottom) = (whole.x + whole.width - 1, whole.y + whole.height - 1)
  for x in clip.x..clip.x + clip.width { @put(x, bottom, '-', clip) }
  for y in clip.y..clip.y + clip.height { @put(right, y, '|', clip) }
  @put(right, bottom, '+', clip)
}

fn Canvas.put(edit self, x: Int, y: Int, letter: u8, clip: Rect) {
  if clip.has(x, y) { @lines[y][x] = letter }
}
