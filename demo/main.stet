// Prints sales by region and city against year and quarter: whole, scrolled, with its total pinned,
// and with a group collapsed by a click. Then it prints a survey, whose headings turn sideways, and
// a table whose long names give way to limits.
import crosstab { BodyCell, Heading, Layout, Subtotal, Tree, Window }
import ./canvas { draw, measure }

fn leaves(texts: [Str]) -> List<Heading> { texts.map(text => Heading { label: measure(text) }) }

fn group(text: Str, children: [Str]) -> Heading {
  Heading {
    label: measure(text),
    children: leaves(children),
    subtotal: Subtotal { label: measure("Sum") },
  }
}

type Sale { place: List<Text>, time: List<Text>, amount: Int }

fn made_up_sales() -> List<Sale> {
  places: List<List<Text>> = [
    ["North", "Leeds"],
    ["North", "York"],
    ["South", "Bath"],
    ["South", "Hove"],
    ["Online"],
  ]
  var sales = List<Sale>()
  for place in places {
    for quarter in 0..8 {
      time: List<Text> = ["{2025 + quarter / 4}", "Q{quarter % 4 + 1}"]
      sales.push(Sale { place, time, amount: 5 + sales.size * 7 % 31 })
    }
  }

  sales
}

// A cell adds up the sales under its two paths, which works for subtotals and collapsed groups too.
fn amount(sales: [Sale], cell: BodyCell) -> Int {
  (place, time) = (cell.row.path.texts, cell.column.path.texts)
  sales
    .filter(
      sale => sale.place.first_items(place.size) == place
        and sale.time.first_items(time.size) == time
    )
    .sum(sale => sale.amount)
}

fn show(title: Str, layout: Layout, window: Window, value: fn(BodyCell) -> Int) {
  picture = draw(layout.view(window), window.width, window.height, cell => "{value(cell)}")
  Console.print("{title}\n{picture}")
}

fn whole(layout: Layout) -> Window { Window { width: layout.width(), height: layout.height() } }

fn show_sales() {
  sales = made_up_sales()
  rows = Tree {
    headings: [group("North", ["Leeds", "York"]), group("South", ["Bath", "Hove"])]
      + leaves(["Online"]),
    cell_size: 2,
    total: Subtotal { label: measure("Total") },
  }

  quarters = ["Q1", "Q2", "Q3", "Q4"]
  var columns = Tree {
    headings: [group("2025", quarters), group("2026", quarters)],
    cell_size: 6,
    align_x: :center,
  }

  layout = crosstab.lay_out(rows, columns)
  show("Sales", layout, whole(layout), cell => amount(sales, cell))

  window = Window { width: 46, height: 12, scroll_x: 18, scroll_y: 2 }
  show("Scrolled, with the labels still in sight", layout, window, cell => amount(sales, cell))

  pinned = crosstab.lay_out(Tree { ..rows, is_total_pinned: true }, columns)
  show("The same, with the total pinned", pinned, window, cell => amount(sales, cell))

  for cell in layout.view(window).column_headings {
    is_group = cell.path.kind is :open | :collapsed
    if is_group and cell.area.has(20, 0) { _ = columns.toggle(cell.path.positions) }
  }

  collapsed = crosstab.lay_out(rows, columns)
  show("After a click on 2025", collapsed, whole(collapsed), cell => amount(sales, cell))
}

fn made_up_count(cell: BodyCell) -> Int { (cell.row.index * 3 + cell.column.index * 7) % 10 }

fn show_survey() {
  teams = leaves(["Design", "Legal", "Sales", "Support", "Finance", "Stores"])
  answers = Heading {
    label: measure("Works from home"),
    children: leaves(["Never", "Rarely", "Often", "Always"]),
  }

  layout = crosstab.lay_out(
    Tree { headings: teams, cell_size: 2 },
    Tree { headings: [answers], cell_size: 3, align_x: :center, align_y: :end },
  )
  show("A survey", layout, whole(layout), made_up_count)
}

fn show_limits() {
  region = Heading {
    label: measure("Yorkshire and the Humber", ["Yorkshire and\nthe Humber", "Yorkshire"]),
    children: [
      Heading { label: measure("Kingston upon Hull", ["Kingston\nupon Hull", "Hull"]) },
      Heading { label: measure("Sutton-under-Whitestonecliffe") },
    ],
  }

  var rows = Tree { headings: [region], cell_size: 2 }
  kettles = Heading { label: measure("Cordless electric kettles", ["Kettles"]) }
  var columns = Tree { headings: [kettles] + leaves(["Coffee grinders", "Mugs"]), cell_size: 6 }
  window = Window { width: 56, height: 7 }
  show("Long names in a narrow window", crosstab.lay_out(rows, columns), window, made_up_count)

  rows.header_limit = 26
  columns.label_limit = 12
  show("The same, within limits", crosstab.lay_out(rows, columns), window, made_up_count)
}

fn main() {
  show_sales()
  show_survey()
  show_limits()
}
