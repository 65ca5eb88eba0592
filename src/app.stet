// The state of the interface, and what the coordinator can do to it. This module knows nothing
// about the screen.
import ./sheet { Sheet }

pub type App { pub readonly sheet: Sheet, pub selected_place: Size = 0 }

pub fn App.new(take sheet: Sheet) -> App { App { sheet } }
