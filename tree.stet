// The trees of measured headings that a caller passes in, and the paths that lead through them.

// Lengths are whole numbers, in any unit, so that cells meet exactly. With 32 bits each, two
// billion of them can be added up in an Int.
pub const max_length = 0xffff_ffff

pub type Length = Int where 0 <= it <= max_length

// The width of a column's body cells, or the height of a row's.
pub type CellSize = Int where 1 <= it <= max_length

// The most that a header or a label may take.
pub type Limit = Int where 1 <= it <= max_length

// A heading's text, and the room that it takes when it's upright, including any padding.
pub data Label {
  text: Text,
  width: Length,
  height: Length,
  other_forms: List<Form> = [],  // What to show if a limit leaves too little room, best first.
}

// One way to show a label, such as wrapped or abbreviated. It's measured as a label is.
pub data Form { text: Text, width: Length, height: Length }

// The label itself is form 0.
pub spec fn Label.forms(self) -> [Form] {
  [Form { text: @text, width: @width, height: @height }] + @other_forms
}

internal fn Label.form(self, number: Size) -> Form {
  proved require number <= @other_forms.size
  claim result == @forms()[number]

  if number > 0 { return @other_forms[number - 1] }
  Form { text: @text, width: @width, height: @height }
}

// Whether a subtotal comes before or after the headings that it adds up.
pub type Side = before | after

pub data Subtotal {
  label: Label,
  side: Side = :after,
  cell_size: CellSize? = none,  // Replaces the tree's cell_size for this slot.
}

// A heading that has children is a group. Any other ignores is_collapsed and subtotal.
pub data Heading {
  label: Label,
  children: List<Heading> = [],
  is_collapsed: Bool = false,
  subtotal: Subtotal? = none,
  cell_size: CellSize? = none,  // Replaces the tree's cell_size, if this is a leaf or is collapsed.
}

// Where a label sits in a cell that has room to spare.
pub type Align = start | center | end

// All the headings of the rows, or all those of the columns.
pub data Tree {
  headings: List<Heading>,
  cell_size: CellSize,  // The least that a body cell needs. A label can make it larger.
  total: Subtotal? = none,
  align_x: Align = :start,
  align_y: Align = :start,
  turn_up_to: Length = max_length,  // A wider label is never turned sideways, so 0 turns none.
  header_limit: Limit? = none,  // The greatest width of a row header, or height of a column header.
  label_limit: Limit? = none,  // The greatest width of any label, as it reads.
  // Keeps any total in sight, in a window where it takes at most half the room beyond the header.
  is_total_pinned: Bool = false,
}

// The caller asks for a total to be pinned, in the windows that have room.
pub spec fn Tree.pins_a_total(self) -> Bool { @is_total_pinned and @total is not none }

// The side that the total is on, if there is one and the caller asks to pin it. A window that has
// too little room still leaves it unpinned.
internal fn Tree.side_to_pin(self) -> Side? {
  if @is_total_pinned { @total?.side } else { none }
}

// What a layout keeps of a tree, besides its visible headings.
internal data Settings {
  align_x: Align,
  align_y: Align,
  turn_up_to: Length,
  header_limit: Limit?,
  label_limit: Limit?,
  side_to_pin: Side?,
}

internal fn Tree.settings(self) -> Settings {
  Settings {
    align_x: @align_x,
    align_y: @align_y,
    turn_up_to: @turn_up_to,
    header_limit: @header_limit,
    label_limit: @label_limit,
    side_to_pin: @side_to_pin(),
  }
}

internal fn Tree.has_limits(self) -> Bool { @header_limit is not none or @label_limit is not none }

// An open group stands over other headings. Each other kind has a slot: a row or a column of cells.
pub type Kind = open | leaf | collapsed | subtotal

// Leads from the top of a tree to a heading. A subtotal has the positions and texts of its group,
// so the tree's total has none.
pub data HeadingPath {
  positions: List<Size>,  // Indexes into `headings`, and then into each `children`.
  texts: List<Text>,      // The labels of those headings.
  kind: Kind,
}

pub spec fn HeadingPath.is_total(self) -> Bool { @kind is :subtotal and @positions.size == 0 }

// Whether the other path is this one, or goes on through the open group that this one ends at.
pub spec fn HeadingPath.leads_to(self, other: HeadingPath) -> Bool {
  if @kind is not :open { return self == other }
  @positions.is_prefix_of(other.positions) and @texts.is_prefix_of(other.texts)
}

internal fn Heading.kind(self) -> Kind {
  if @children.is_empty() { :leaf } else if @is_collapsed { :collapsed } else { :open }
}

// Collapses the group at these positions if it's open, and opens it if it's collapsed. Returns
// false, and changes nothing, if there's no group there.
pub fn Tree.toggle(edit self, positions: [Size]) -> Bool {
  claim result == has_group_at(old @headings, positions)
  claim self == Tree { ..old self, headings: @headings }
  claim if result { is_toggled(@headings, old @headings, positions) } else { self == old self }

  toggle_among(edit @headings, positions)
}

pub spec fn has_group_at(headings: [Heading], positions: [Size]) -> Bool {
  position = positions.first() else return false
  heading = headings.get(position) else return false
  if positions.size == 1 {
    heading.children.size > 0
  } else {
    has_group_at(heading.children, positions[1..])
  }
}

// The two differ in whether the group at these positions is collapsed, and in nothing else.
pub spec fn is_toggled(after: [Heading], before: [Heading], positions: [Size]) -> Bool {
  position = positions.first() else return false
  if not (position < before.size == after.size) { return false }
  (now, was) = (after[position], before[position])
  after == before.with_item_at(position, now)
    and if positions.size == 1 {
      now == Heading { ..was, is_collapsed: not was.is_collapsed }
    } else {
      now == Heading { ..was, children: now.children }
        and is_toggled(now.children, was.children, positions[1..])
    }
}

fn toggle_among(edit headings: List<Heading>, positions: [Size]) -> Bool {
  claim result == has_group_at(old headings, positions)
  claim if result {
    is_toggled(headings, old headings, positions)
  } else {
    headings == old headings
  }

  [position, ..] = positions else return false
  edit heading = headings.get(position) else return false
  if positions.size > 1 { return toggle_among(edit heading.children, positions[1..]) }
  if heading.children.is_empty() { return false }
  heading.is_collapsed = not heading.is_collapsed
  true
}
