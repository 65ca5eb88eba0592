// What the tests type, by name.
pub const enter = "\r"
pub const tab = "\t"
pub const shift_tab = "\x1b[Z"
pub const escape = "\x1b"
pub const backspace = "\x7f"
pub const up = "\x1b[A"
pub const down = "\x1b[B"
pub const right = "\x1b[C"
pub const left = "\x1b[D"
pub const home = "\x1b[H"
pub const end = "\x1b[F"
pub const page_up = "\x1b[5~"
pub const page_down = "\x1b[6~"
pub const ctrl_c = "\x03"

// In a form, Ctrl-U clears the field, and Ctrl-S saves from any field.
pub const clear = "\x15"
pub const save = "\x13"

// On page 1 of a sheet with no leaders, this adds an area that takes three hours in all.
pub const add_ridge = "aRidge\r60\r60\r60\r50\r"
