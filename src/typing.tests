// What the tests type, by name.
pub const enter = "\r"
pub const tab = "\t"
pub const shift_tab = "\x1b[Z"
pub const escape = "\x1b"
pub const backspace = "\x7f"
pub const up = "\x1b[A"
pub const down = "\x1b[B"
pub const right = "\x1b[C"
pub const left = "\x1b[D"
pub const home = "\x1b[H"
pub const end = "\x1b[F"
pub const page_up = "\x1b[5~"
pub const page_down = "\x1b[6~"
pub const ctrl_c = "\x03"

// In a form, Ctrl-U clears the field, and Ctrl-S saves from any field.
pub const clear = "\x15"
pub const save = "\x13"

// Presses and releases the mouse's left button. Columns and rows count from 0.
pub fn click(column: Size, row: Size) -> Text {
  place = "0;{column + 1};{row + 1}"
  "\x1b[<{place}M\x1b[<{place}m"
}

// Each of these fills in a form that has just opened. It replaces the text of the fields that are
// given, and stops in the last of them without saving.
pub fn area_form(
  name: Str? = none,
  walk_there: Str? = none,
  search: Str? = none,
  walk_back: Str? = none,
  spot: Str? = none,
) -> Text {
  fill([name, walk_there, search, walk_back, spot])
}

pub fn leader_form(name: Str? = none, estimates: [Int] = []) -> Text {
  fill([name]) + next_estimates(estimates)
}

pub fn party_form(
  name: Str? = none,
  back_before: Str? = none,
  free_from: Str? = none,
  time_taken: Str? = none,
) -> Text {
  fill([name, back_before, free_from, time_taken])
}

pub fn search_form(spot: Str? = none, searched_by: Str? = none) -> Text {
  fill([spot, searched_by])
}

// This is the form of a party that hasn't reported.
pub fn return_form(spot: Str? = none, free_from: Str? = none) -> Text { fill([spot, free_from]) }

// Goes on to the estimates that end a new area's form, or a leader's.
pub fn next_estimates(estimates: [Int]) -> Text {
  estimates.map(estimate => "{enter}{clear}{estimate}").join("")
}

fn fill(fields: [Str?]) -> Text {
  last = fields.find_last_where(field => field is not none) else return ""
  fields[..last + 1].map(field => field.map(text => clear + text) else "").join(enter)
}

// These are for an empty sheet. Ridge takes three hours in all, and Alpha has until 17:00.
pub const add_ridge = "1a" + area_form("Ridge", "60", "60", "60", "50") + enter
pub const add_alpha = "3a" + party_form("Alpha", back_before: "17:00") + save
