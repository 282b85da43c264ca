// The model: a slow, plain version of the whole package, which follows README.md and NOTES.md and
// shares no code with it. The other random tests check that an answer is allowed, and this one that
// it's exactly the right one.
import crosstab {
  Align, Form, Heading, HeadingCell, Label, Rect, Slot, Span, Subtotal, Tree, Window, lay_out,
}
import random { Rng }
import ./example_tables { group, label, whole_window }
import ./plain_walk { Shown, depth_first, level_of, shown_in }
import ./random_tables { change_labels, random_pinned_trees, random_trees, random_window }

// These are keyed by a label's text, which is unique in a random tree.
type Sizes = Map<Text, Int>
type Spans = Map<Text, Span>
type Choices = Map<Text, Choice>

// One of a label's forms, at its size after cutting.
data Choice { number: Int, text: Text, width: Int, height: Int, is_cut: Bool = false }

const no_limit = 1_000_000

fn Choice.cut_to(self, width: Int, height: Int) -> Choice {
  if @width <= width and @height <= height { return self }
  Choice { ..self, width: min(@width, width), height: min(@height, height), is_cut: true }
}

fn choices_of(label: Label) -> List<Choice> {
  var all: List<Choice> = []
  for form in [Form { text: label.text, width: label.width, height: label.height }]
      + label.other_forms {
    all.push(Choice { number: all.size, text: form.text, width: form.width, height: form.height })
  }

  all
}

fn choose(label: Label, width: Int, height: Int) -> Choice {
  all = choices_of(label)
  cut = all.map(choice => choice.cut_to(width, height))
  if cut.first_where(choice => not choice.is_cut) is some(whole) { return whole }
  losses =
    List.filled_by(all.size, i => all[i].width * all[i].height - cut[i].width * cut[i].height)
  cut[losses.find_last_where(loss => losses.min() == loss) else panic("no forms")]
}

// Gives each label its size within the label limit, and leaves its text.
fn within_label_limit(tree: Tree) -> Tree {
  change_labels(tree, label => {
    choice = choose(label, tree.label_limit else no_limit, no_limit)
    Label { text: label.text, width: choice.width, height: choice.height }
  })
}

fn slots_of(shown: Shown) -> List<Shown> {
  depth_first([shown]).filter(each => each.children.is_empty())
}

fn least_length(shown: Shown, sizes: Sizes) -> Int {
  beneath = shown.children.sum(child => least_length(child, sizes))
  max(sizes[shown.label.text], if shown.children.is_empty() { shown.cell_size } else { beneath })
}

// Deals out the spare room a unit at a time, from the last slot to the first and around again.
fn place_siblings(siblings: [Shown], start: Int, end: Int, sizes: Sizes, edit spans: Spans) {
  owners = siblings.flat_map(shown => slots_of(shown).map(_ => shown.label.text)).reversed()
  var lengths = Map.of(siblings, shown => (shown.label.text, least_length(shown, sizes)))
  for unit in 0..end - start - lengths.values().sum() { lengths[owners[unit % owners.size]] += 1 }

  var at = start
  for shown in siblings {
    next = at + lengths[shown.label.text]
    spans[shown.label.text] = Span { start: at, end: next }
    if not shown.children.is_empty() { place_siblings(shown.children, at, next, sizes, edit spans) }
    at = next
  }
}

fn place_along(top: [Shown], sizes: Sizes) -> Spans {
  var spans = Map<Text, Span>()
  place_siblings(top, 0, top.sum(shown => least_length(shown, sizes)), sizes, edit spans)
  spans
}

// Each level before this one is as thick as its thickest open group.
fn level_start(all: [Shown], sizes: Sizes, level: Int) -> Int {
  var thickest = List.filled(level, 0)
  for shown in all {
    if shown.path.kind is not :open or level_of(shown) >= level { continue }
    thickest[level_of(shown)] = max(thickest[level_of(shown)], sizes[shown.label.text])
  }

  thickest.sum()
}

fn place_across(all: [Shown], sizes: Sizes) -> Spans {
  deepest = all.map(shown => level_of(shown)).max() else 0
  starts = List.filled_by(deepest + 1, level => level_start(all, sizes, level))
  thickness = all.map(shown => starts[level_of(shown)] + sizes[shown.label.text]).max() else 0
  Map.of(all, shown => {
    end = if shown.path.kind is :open { starts[level_of(shown) + 1] } else { thickness }
    (shown.label.text, Span { start: starts[level_of(shown)], end })
  })
}

fn is_candidate(shown: Shown, tree: Tree, is_rows: Bool) -> Bool {
  (width, height) = (shown.label.width, shown.label.height)
  if height == 0 or width <= height or width > tree.turn_up_to { return false }
  body = slots_of(shown).sum(slot => slot.cell_size)
  if is_rows { body >= width } else { width > 2 * body }
}

type Header { is_rows: Bool, along: Spans, across: Spans, sideways: Set<Text> }

fn Header.length(self) -> Int { @along.values().map(span => span.end).max() else 0 }

fn Header.thickness(self) -> Int { @across.values().map(span => span.end).max() else 0 }

fn Header.area_with(self, other: Header) -> Int {
  (@length() + other.thickness()) * (@thickness() + other.length())
}

fn candidates_in(tree: Tree, is_rows: Bool) -> List<Shown> {
  narrow = depth_first(shown_in(tree)).filter(shown => is_candidate(shown, tree, is_rows))
  if is_rows { return narrow }
  limit = tree.header_limit else return narrow
  upright = place(tree, is_rows, [])
  narrow.filter(shown => {
    band = upright.across[shown.label.text]
    (above, below) = (band.start, upright.thickness() - band.end)
    above + shown.label.width + below <= limit
  })
}

// Lays out a tree whose narrow headings may turn in these levels.
fn Header.new(tree: Tree, is_rows: Bool, levels: [Int]) -> Header {
  place(tree, is_rows, candidates_in(tree, is_rows).filter(shown => levels.has(level_of(shown))))
}

// Lays out a tree in which the chosen headings may turn.
fn place(tree: Tree, is_rows: Bool, chosen: [Shown]) -> Header {
  top = shown_in(tree)
  all = depth_first(top)
  texts = Set.of(chosen.map(shown => shown.label.text))
  widths: Sizes = Map.of(all, shown => {
    may_turn = texts.has(shown.label.text)
    (shown.label.text, Int(if may_turn { shown.label.height } else { shown.label.width }))
  })

  xs = if is_rows { place_across(all, widths) } else { place_along(top, widths) }
  var sideways = Set<Text>(), heights = Map<Text, Int>()
  for shown in all {
    label = shown.label
    if label.width > xs[label.text].end - xs[label.text].start { sideways.add(label.text) }
    heights[label.text] = if sideways.has(label.text) { label.width } else { label.height }
  }

  if is_rows {
    Header { is_rows, along: place_along(top, heights), across: xs, sideways }
  } else {
    Header { is_rows, along: xs, across: place_across(all, heights), sideways }
  }
}

// Tries all the levels together, and then each one the other way, starting beside the body.
fn turn(tree: Tree, is_rows: Bool, other: Header) -> Header {
  candidates = candidates_in(tree, is_rows)
  levels = Set.of(candidates.map(shown => level_of(shown))).keys().sorted()
  var best = better(tree, is_rows, other, [], levels)
  for level in reverse levels {
    changed = if best.has(level) { best.filter(each => each != level) } else { best + [level] }
    best = better(tree, is_rows, other, best, changed)
  }

  Header(tree, is_rows, better(tree, is_rows, other, [], best))
}

// The open groups of a level are one tier, and all the other headings are another.
fn tier_of(shown: Shown) -> Int {
  if shown.path.kind is :open { level_of(shown) } else { 0 }
}

fn Header.reach_of(self, shown: Shown) -> Int {
  @across[shown.label.text].start + shown.label.width
}

// Goes through the column header's tiers, for as long as that lowers it. In each, it sets upright
// as many of the furthest-reaching labels as there's room for, and keeps that if it's then lower.
fn lower(tree: Tree, take header: Header) -> Header {
  all = depth_first(shown_in(tree)).sorted_by(shown => level_of(shown))
  tiers = Set.of(all.filter(shown => header.sideways.has(shown.label.text)).map(tier_of))
  loop {
    thickness = header.thickness()
    for tier in tiers {
      sideways = all.filter(shown => header.sideways.has(shown.label.text))
      in_tier = sideways.filter(shown => tier_of(shown) == tier)
      for cutoff in in_tier.map(shown => header.reach_of(shown)).sorted() {
        rest = sideways.filter(shown => tier_of(shown) != tier or header.reach_of(shown) < cutoff)
        trial = place(tree, false, rest)
        if trial.length() > header.length() { continue }
        if trial.thickness() < header.thickness() { header = trial }
        break
      }
    }

    if header.thickness() == thickness { return header }
  }
}

// How far the rows' levels pass their limit, by their labels as they stand and none that's
// stretched.
fn Header.excess(self, tree: Tree) -> Int {
  if not @is_rows { return 0 }
  limit = tree.header_limit else return 0
  all = depth_first(shown_in(tree))
  last = all.map(shown => level_of(shown)).max() else 0
  var sizes = List.filled(last + 1, 0)
  for shown in all {
    if shown.path.kind is not :open and level_of(shown) < last { continue }
    sizes[level_of(shown)] = max(sizes[level_of(shown)], @thickness_of(shown.label))
  }

  max(sizes.sum() - limit, 0)
}

// Returns the levels that make the smaller table or, in a tie, those with less excess, and then the
// fewer. It skips `b` if that would pass the columns' header limit.
fn better(tree: Tree, is_rows: Bool, other: Header, a: [Int], b: [Int]) -> List<Int> {
  if not is_rows
      and tree.header_limit is some(limit)
      and Header(tree, is_rows, b).thickness() > limit {
    return copy a
  }

  (with_a, with_b) = (Header(tree, is_rows, a), Header(tree, is_rows, b))
  cost_of_a = (with_a.area_with(other), with_a.excess(tree), a.size)
  cost_of_b = (with_b.area_with(other), with_b.excess(tree), b.size)
  if cost_of_a <= cost_of_b { copy a } else { copy b }
}

// The room that a label takes across the header, as it stands.
fn Header.thickness_of(self, label: Label) -> Int {
  if @is_rows == @sideways.has(label.text) { label.height } else { label.width }
}

// The greatest need among each level's labels, leaving out stretched headings.
fn Header.needs(self, tree: Tree) -> List<Int> {
  (all, sized) = (depth_first(shown_in(tree)), depth_first(shown_in(within_label_limit(tree))))
  last = all.map(shown => level_of(shown)).max() else 0
  var needs = List.filled(last + 1, 0)
  for at, shown in all {
    if shown.path.kind is not :open and level_of(shown) < last { continue }
    least = choices_of(shown.label)
      .filter(choice => choice.width <= (tree.label_limit else no_limit))
      .map(choice => if @is_rows { choice.width } else { choice.height })
      .min()
    own = @thickness_of(sized[at].label)
    need = if @sideways.has(shown.label.text) { own } else { least else own }
    needs[level_of(shown)] = max(needs[level_of(shown)], need)
  }

  needs
}

// Takes a unit at a time from the levels, until they're within the limit.
fn Header.squeeze(edit self, all: [Shown], needs: [Int], limit: Int) {
  last = all.map(shown => level_of(shown)).max() else 0
  var sizes = List.filled(last + 1, 0), own = 0
  for shown in all {
    (label, level) = (shown.label, level_of(shown))
    if shown.path.kind is :open or level == last { sizes[level] = @across[label.text].size() }
    if level == last { own = max(own, @thickness_of(label)) }
  }

  for _ in limit..@thickness() {
    spare = List.filled_by(sizes.size, i => if sizes[i] > needs[i] { sizes[i] } else { 0 })
    among = if spare.sum() > 0 { spare } else { copy sizes }
    thickest = among.find_where(size => among.max() == size) else panic("no levels")
    giver = if sizes[last] > own { last } else { thickest }
    sizes[giver] -= 1
  }

  for shown in all {
    start = sizes[..level_of(shown)].sum()
    end = if shown.path.kind is :open { start + sizes[level_of(shown)] } else { limit }
    @across[shown.label.text] = Span { start, end }
  }
}

// Squeezes the header if it's over its limit, chooses its labels, and sizes its slots for them.
fn Header.give_way(edit self, tree: Tree) -> Choices {
  (limit, widest) = (Int(tree.header_limit else no_limit), Int(tree.label_limit else no_limit))
  is_squeezed = @thickness() > limit
  if is_squeezed {
    @squeeze(depth_first(shown_in(within_label_limit(tree))), @needs(tree), limit)
  }

  var choices = Map<Text, Choice>(), lengths = Map<Text, Int>()
  for shown in depth_first(shown_in(tree)) {
    label = shown.label
    (is_sideways, thickness) = (@sideways.has(label.text), @across[label.text].size())
    reads_across = @is_rows != is_sideways
    var choice = choose(label, widest, no_limit)
    if is_squeezed {
      (width, height) = if reads_across {
        (min(widest, thickness), no_limit)
      } else {
        (widest, thickness)
      }

      choice = if is_sideways { choice.cut_to(width, height) } else { choose(label, width, height) }
    }

    lengths[label.text] = if reads_across { choice.height } else { choice.width }
    choices[label.text] = choice
  }

  if is_squeezed { @along = place_along(shown_in(tree), lengths) }
  choices
}

// Slides a label from its usual place, a unit at a time, while that shows more of it.
fn slide(size: Int, align: Align, cell: Span, visible: Span) -> Span {
  spare = cell.end - cell.start - size
  var start = cell.start + match align {
    :start => 0
    :center => spare / 2
    :end => spare
  }

  while start < visible.start and start + size < visible.end { start += 1 }
  while start > visible.start and start + size > visible.end { start -= 1 }
  Span { start, end: start + size }
}

fn rect(x: Span, y: Span) -> Rect {
  Rect { x: x.start, y: y.start, width: x.end - x.start, height: y.end - y.start }
}

fn moved(span: Span, shift: Int) -> Span {
  Span { start: span.start + shift, end: span.end + shift }
}

// Where a pinned total is shown. It steps back from its own place until it's within its edge.
fn Header.pinned_total(self, tree: Tree, shift: Int, body: Span) -> Span? {
  if not tree.is_total_pinned { return none }
  total = try tree.total
  var span = moved(@along[total.label.text], shift)
  if 2 * span.size() > body.size() { return none }
  while total.side is :after and span.end > body.end { span = moved(span, -1) }
  while total.side is :before and span.start < body.start { span = moved(span, 1) }
  span
}

// What a window shows of a header whose body cells start at `body_start`.
fn Header.view(
  self,
  tree: Tree,
  choices: Choices,
  body_start: Int,
  window: Window,
) -> (List<HeadingCell>, List<Slot>) {
  (length, thickness, scroll) = if @is_rows {
    (window.height, window.width, window.scroll_y)
  } else {
    (window.width, window.height, window.scroll_x)
  }

  pinned = @pinned_total(tree, body_start - scroll, Span { start: body_start, end: length })
  var cells = List<HeadingCell>(), slots = List<Slot>()
  for shown in depth_first(shown_in(tree)) {
    (label, path, shift) = (shown.label, shown.path, body_start - scroll)
    own = moved(@along[label.text], shift)
    is_total = path.positions.is_empty()
    whole = if is_total { pinned else own } else { own }
    var span = Span { start: max(whole.start, body_start), end: min(whole.end, length) }
    if not is_total and pinned is some(cover) {
      while not span.is_empty() and cover.has(span.start) { span.start += 1 }
      while not span.is_empty() and cover.has(span.end - 1) { span.end -= 1 }
    }

    if path.kind is not :open { slots.push(Slot { index: slots.size, span, whole, path }) }

    band = @across[label.text]
    visible_band = Span { start: band.start, end: min(band.end, thickness) }
    if span.end <= span.start or visible_band.end <= visible_band.start { continue }
    (x, y) = if @is_rows { (visible_band, span) } else { (span, visible_band) }
    (whole_x, whole_y) = if @is_rows { (band, whole) } else { (whole, band) }
    is_sideways = @sideways.has(label.text)
    choice = choices[label.text]
    (width, height) = if is_sideways {
      (choice.height, choice.width)
    } else {
      (choice.width, choice.height)
    }

    cells.push(HeadingCell {
      area: rect(x, y),
      whole: rect(whole_x, whole_y),
      label_area: rect(
        slide(width, tree.align_x, whole_x, x),
        slide(height, tree.align_y, whole_y, y),
      ),
      is_sideways,
      text: choice.text,
      form: choice.number,
      is_cut: choice.is_cut,
      path,
    })
  }

  (cells, slots.filter(slot => slot.span.start < slot.span.end))
}

// Compares the whole table, and two random windows, with the model's.
fn check_table(edit rng: Rng, row_tree: Tree, column_tree: Tree) {
  (sized_rows, sized_columns) = (within_label_limit(row_tree), within_label_limit(column_tree))
  var rows = turn(sized_rows, true, Header(sized_columns, false, []))
  var columns = lower(sized_columns, turn(sized_columns, false, rows))
  (row_choices, column_choices) = (rows.give_way(row_tree), columns.give_way(column_tree))
  (left, top) = (rows.thickness(), columns.thickness())

  layout = lay_out(row_tree, column_tree)
  expect (layout.header_width(), layout.header_height()) == (left, top)
  expect (layout.width(), layout.height()) == (left + columns.length(), top + rows.length())

  windows = [whole_window(layout), random_window(edit rng, layout), random_window(edit rng, layout)]
  for window in windows {
    view = layout.view(window)
    expect view.corner
      == Rect { x: 0, y: 0, width: min(left, window.width), height: min(top, window.height) }
    expect (view.row_headings, view.rows) == rows.view(row_tree, row_choices, top, window)
    expect (view.column_headings, view.columns)
      == columns.view(column_tree, column_choices, left, window)

    body = view.body()
    expect body.size == view.rows.size * view.columns.size
    for at, cell in body {
      (row, column) = (view.rows[at / view.columns.size], view.columns[at % view.columns.size])
      expect cell.row == row and cell.column == column
      expect cell.area == rect(column.span, row.span)
        and cell.whole == rect(column.whole, row.whole)
    }
  }
}

fn check_tables(seed: u32, has_limits: Bool = false, has_pins: Bool = false) {
  var rng = random.new(seed)
  for _ in 0..3 {
    (rows, columns) = if has_pins {
      random_pinned_trees(edit rng, has_limits)
    } else {
      random_trees(edit rng, has_limits)
    }

    check_table(edit rng, rows, columns)
  }
}

test "every view is exactly the one that a plain layout gives" (seed: u32) { check_tables(seed) }

test "with limits too, every view is exactly the one that a plain layout gives" (seed: u32) {
  check_tables(seed, has_limits: true)
}

test "with pinned totals too, every view is exactly the one that a plain layout gives" (seed: u32) {
  check_tables(seed, has_limits: each(false, true), has_pins: true)
}

// That tie seldom changes where the search ends, so random tables would miss it. Here it does.
test "upright wins a tie with turning all the levels together" {
  rows: List<Heading> = [
    Heading { label: label("a", 8, 2), cell_size: 4 },
    Heading {
      label: label("b", 11, 0),
      children: [group(label("c", 0, 0), [label("d", 3, 1), label("e", 10, 1), label("f", 12, 1)])],
      subtotal: Subtotal { label: label("g", 0, 1) },
    },
    Heading { label: label("h", 1, 2) },
    Heading { ..group(label("i", 1, 0), [label("j", 5, 0)]), is_collapsed: true, cell_size: 5 },
  ]

  var first = group(label("B", 8, 2), [label("C", 2, 2), label("D", 7, 2), label("E", 7, 2)])
  first.children[0].cell_size = 4
  first.children[2].cell_size = 5
  first.subtotal = Subtotal { label: label("F", 8, 2) }
  second = group(label("H", 9, 1), [label("I", 10, 2)])
  var third = group(label("J", 7, 0), [label("K", 0, 2), label("L", 9, 1)])
  third.children[0].cell_size = 1
  columns: List<Heading> = [
    Heading { label: label("A", 1, 2), children: [first] },
    Heading { label: label("G", 0, 0), children: [second, third] },
    Heading { label: label("M", 11, 2), cell_size: 5 },
    Heading { label: label("N", 4, 2) },
  ]

  row_tree = Tree { headings: rows, cell_size: 3, align_x: :center, align_y: :center }
  column_tree = Tree { headings: columns, cell_size: 2, align_y: :end }
  expect lay_out(row_tree, column_tree).header_height() == 6

  var rng = random.new(1)
  check_table(edit rng, row_tree, column_tree)
}
