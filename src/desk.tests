// Runs the view with no terminal, for the tests of what it shows.
import zone { Zone }
import extra/term_ui as ui
import extra/tui { Frame }
import ./app { App, Page }
import ./folder
import ./samples
import ./sheet { Sheet }
import ./typing { down, enter, home, right }
import ./view

pub data Desk { app: App, session: ui.Session, now: Moment }

// The screen is 80 by 24.
pub fn Desk.open(take sheet: Sheet, take local: Zone, now: Moment) -> Desk {
  Desk { app: App.new(sheet, local, now), session: ui.Session.new((80, 24)), now }
}

// This starts at 09:00 in UTC.
pub fn Desk.new(take sheet: Sheet) -> Desk { Desk.open(sheet, Zone.new_utc(), samples.at(9, 0)) }

pub fn Desk.in_nepal(take sheet: Sheet) -> Desk {
  Desk.open(sheet, samples.nepal(), samples.npt(9, 0))
}

// Quits, and opens the saved sheet again at the same time.
pub fn Desk.reopen(edit self) {
  self = Desk.open(samples.from_json(folder.to_json(@app.outlook.sheet)), @app.zone, @now)
}

pub fn Desk.frame_after(edit self, keys: Str) -> Frame {
  @session.send_keys(keys, uses_alt: false)
  @session.render((edit provider) => with ui.View = edit provider {
    _ = view.show(edit @app, @now)
  })
}

// Returns the screen after these keys, with each line's runs of spaces reduced to one.
pub fn Desk.press(edit self, keys: Str) -> Text {
  screen = @frame_after(keys).text()
  screen.lines().map(line => line.words().list().join(" ")).join("\n")
}

// Goes to a page and selects a row, counting from 0. On the leaders' page it's a column.
pub fn Desk.select(edit self, page: Page, row: Size) -> Text {
  if page is not :leaders { return @press("{page.key}{home}{down.repeat(row)}") }
  steps = (row - @app.selected_leader).floor_mod(@app.outlook.sheet.leaders.size)
  @press("{page.key}{right.repeat(steps)}")
}

// These three select a row by name, and then press the keys.
pub fn Desk.on_area(edit self, area: Str, keys: Str) -> Text {
  row = @app.outlook.sheet.areas.find_where(it => it.name == area) else panic("no {area}")
  _ = @select(:areas, row)
  @press(keys)
}

pub fn Desk.on_party(edit self, party: Str, keys: Str) -> Text {
  row = @app.outlook.sheet.parties.find_where(it => it.name == party) else panic("no {party}")
  _ = @select(:parties, row)
  @press(keys)
}

pub fn Desk.on_assignment(edit self, party: Str, area: Str, keys: Str) -> Text {
  _ = @press("5")  // If the clock has moved, this brings the ranking up to date.
  current = @app.outlook.sheet
  row = @app.outlook.ranked.find_where(it => {
    current.parties[it.party].name == party and current.areas[it.area].name == area
  }) else panic("{party} isn't ranked for {area}")

  _ = @select(:next, row)
  @press(keys)
}

// The position of the open form's field that has the cursor.
pub fn Desk.focused_field(self) -> Size {
  @session.focused_name()?.trim_prefix("field ").to_int() else panic("no field has the focus")
}

// Presses Enter until the cursor is in this field, for a form whose labels come from the sheet.
pub fn Desk.go_to(edit self, label: Str) -> Text {
  open = @app.entry else panic("no form is open")
  at = open.fields.find_where(field => field.label == label) else panic("there's no {label}")
  @press(enter.repeat(at - @focused_field()))
}
