// Chooses which of a label's forms to show in the room that it has, and cuts it if it must.
import ./geometry { Direction }
import ./tree { Form, Label, Length, Limit, max_length }

// The most that a label may take, as it reads.
pub data Room { width: Length, height: Length }

// The room for each of a tree's labels, unless its header is squeezed.
pub fn usual_room(label_limit: Limit?) -> Room {
  Room { width: label_limit else max_length, height: max_length }
}

// What's left of the room in a cell of this thickness.
pub fn Room.in_cell(self, thickness: Int, direction: Direction, is_sideways: Bool) -> Room {
  proved require thickness >= 0

  if (direction is :rows) != is_sideways {
    Room { ..self, width: min(@width, thickness) }
  } else {
    Room { ..self, height: min(@height, thickness) }
  }
}

// The number of one of a label's forms, and its size as it reads, after any cutting.
pub data Fit { form: Size, width: Length, height: Length }

// The label itself, uncut.
pub fn Fit.whole(label: Label) -> Fit { Fit { form: 0, width: label.width, height: label.height } }

pub fn Fit.shown_width(self, is_sideways: Bool) -> Length {
  if is_sideways { @height } else { @width }
}

pub fn Fit.shown_height(self, is_sideways: Bool) -> Length {
  if is_sideways { @width } else { @height }
}

// The room that it takes across its header.
pub fn Fit.thickness(self, direction: Direction, is_sideways: Bool) -> Length {
  if direction is :rows { @shown_width(is_sideways) } else { @shown_height(is_sideways) }
}

// The room that it takes along its axis.
pub fn Fit.length(self, direction: Direction, is_sideways: Bool) -> Length {
  if direction is :rows { @shown_height(is_sideways) } else { @shown_width(is_sideways) }
}

pub fn Fit.cut_to(self, room: Room) -> Fit {
  Fit { form: @form, width: min(@width, room.width), height: min(@height, room.height) }
}

// It's the label's first form that's within this size. If none is, it's the one that loses the
// least area by being cut to it, the last on a tie.
pub spec fn Fit.is_best_within(self, label: Label, width: Int, height: Int) -> Bool {
  forms = label.forms()
  chosen = forms.get(@form) else return false
  if chosen.width <= width and chosen.height <= height {
    return every i in 0..@form { forms[i].width > width or forms[i].height > height }
  }

  every i, form in forms {
    (form.width > width or form.height > height)
      and area_beyond(form, width, height) >= area_beyond(chosen, width, height) + Int(i > @form)
  }
}

// The part of a form that's past this width, and what's below this height of the rest.
pub spec fn area_beyond(form: Form, width: Int, height: Int) -> Int {
  opaque
  max(form.width - width, 0) * form.height + min(form.width, width) * max(form.height - height, 0)
}

// It has lost just the part of its form that's beyond this size.
pub spec fn Fit.is_cut_to(self, label: Label, width: Int, height: Int) -> Bool {
  chosen = label.forms().get(@form) else return false
  @width == min(chosen.width, width) and @height == min(chosen.height, height)
}

// An upright label takes its best form for both the label limit and this thickness, and a sideways
// one its best for the label limit. Either is then cut to fit both.
pub spec fn Fit.gives_way(
  self,
  label: Label,
  label_limit: Limit?,
  thickness: Int,
  direction: Direction,
  is_sideways: Bool,
) -> Bool {
  widest = Int(label_limit else max_length)
  reads_across = (direction is :rows) != is_sideways
  width = if reads_across { min(widest, thickness) } else { widest }
  height = if reads_across { max_length } else { thickness }
  @is_cut_to(label, width, height)
    and if is_sideways {
      @is_best_within(label, widest, max_length)
    } else {
      @is_best_within(label, width, height)
    }
}

pub spec fn Fit.is_cut_from(self, label: Label) -> Bool {
  chosen = label.forms().get(@form) else return true
  @width != chosen.width or @height != chosen.height
}

// The label fits in this thickness as it stands, or is upright and has a form that fits both that
// and the label limit.
pub spec fn Fit.could_fit(
  self,
  label: Label,
  label_limit: Limit?,
  thickness: Int,
  direction: Direction,
  is_sideways: Bool,
) -> Bool {
  @thickness(direction, is_sideways) <= thickness
    or (not is_sideways and any form in label.forms() {
      form.width <= (label_limit else max_length)
        and (if direction is :rows { form.width } else { form.height }) <= thickness
    })
}

pub fn best_fit(label: Label, room: Room) -> Fit {
  claim result.is_best_within(label, room.width, room.height)
  claim result.is_cut_to(label, room.width, room.height)

  var best = Fit.whole(label)
  if best.is_within(room) { return best }
  for index, other in label.other_forms {
    invariant best.width == label.forms()[best.form].width
    invariant best.height == label.forms()[best.form].height

    // No form so far fits, and `best` is the last of those that lose least.
    invariant every i in 0..=index {
      (label.forms()[i].width > room.width or label.forms()[i].height > room.height)
        and area_beyond(label.forms()[i], room.width, room.height)
          >= area_beyond(label.forms()[best.form], room.width, room.height) + Int(i > best.form)
    }

    fit = Fit { form: index + 1, width: other.width, height: other.height }
    if fit.is_within(room) { return fit }
    if fit.loss_in(room) <= best.loss_in(room) { best = fit }
  }

  best.cut_to(room)
}

fn Fit.is_within(self, room: Room) -> Bool { @width <= room.width and @height <= room.height }

// The area that it loses by being cut to the room, which may not fit in an Int.
fn Fit.loss_in(self, room: Room) -> i128 {
  claim every form: Form {
    if form.width == @width and form.height == @height {
      result == area_beyond(form, room.width, room.height)
    }
  }

  cut = @cut_to(room)
  i128(@width) * @height - i128(cut.width) * cut.height
}
