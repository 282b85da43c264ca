// Trees for the tests, measured as in a terminal: a unit for each letter, and one line high.
import ./tree { Heading, Label, Side, Subtotal, Tree }

pub fn label(text: Str) -> Label { Label { text, width: text.size, height: 1 } }

pub fn leaf(text: Str) -> Heading { Heading { label: label(text) } }

pub fn group(text: Str, children: [Str]) -> Heading {
  Heading { label: label(text), children: children.map(child => leaf(child)) }
}

pub fn subtotal(text: Str, side: Side = :after) -> Subtotal {
  Subtotal { label: label(text), side }
}

// North has a subtotal, Online is a shallow branch, and South is collapsed.
pub fn regions() -> Tree {
  Tree {
    headings: [
      Heading { ..group("North", ["Leeds", "York"]), subtotal: subtotal("Sum") },
      leaf("Online"),
      Heading { ..group("South", ["Bath", "Hove"]), subtotal: subtotal("Sum"), is_collapsed: true },
    ],
    cell_size: 1,
    total: subtotal("Total"),
  }
}

// Each quarter is 4 wide, so each year is 16.
pub fn years() -> Tree {
  quarters = ["Q1", "Q2", "Q3", "Q4"]
  Tree { headings: [group("2025", quarters), group("2026", quarters)], cell_size: 4 }
}
