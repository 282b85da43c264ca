// Tables in the sizes of a screen. A label is 16 high, unless it's given a height.
import crosstab { Form, Heading, Label, Tree }

// The other forms of "a" have the texts "a1", "a2" and so on.
pub fn label(text: Str, width: Int, height: Int = 16, others: [(Int, Int)] = []) -> Label {
  other_forms = List.filled_by(others.size, i => {
    Form { text: "{text}{i + 1}", width: others[i].0, height: others[i].1 }
  })

  Label { text, width, height, other_forms }
}

pub fn leaves(count: Size, width: Int) -> List<Heading> {
  List.filled(count, Heading { label: label("a", width) })
}

// Their header is 120 wide.
pub fn many_rows() -> Tree { Tree { headings: leaves(1600, 120), cell_size: 20 } }

// Its header is 16 high.
pub fn one_column() -> Tree { Tree { headings: leaves(1, 40), cell_size: 60 } }
