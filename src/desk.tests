// Runs the view with no terminal, for the tests of what it shows.
import zone { Zone }
import extra/term_ui as ui
import extra/tui { Frame }
import ./app { App }
import ./samples
import ./sheet { Sheet }
import ./view

pub data Desk { app: App, session: ui.Session, now: Moment }

// It starts at 09:00, on a screen of 80 by 24.
pub fn Desk.new(take sheet: Sheet) -> Desk {
  now: Moment = samples.at(9, 0)
  Desk { app: App.new(sheet, Zone.new_utc(), now), session: ui.Session.new((80, 24)), now }
}

// The same, at 09:00 in Nepal.
pub fn Desk.in_nepal(take sheet: Sheet) -> Desk {
  now: Moment = samples.npt(9, 0)
  Desk { app: App.new(sheet, samples.nepal(), now), session: ui.Session.new((80, 24)), now }
}

pub fn Desk.frame_after(edit self, keys: Str) -> Frame {
  @session.send_keys(keys, uses_alt: false)
  @session.render((edit provider) => with ui.View = edit provider {
    _ = view.show(edit @app, @now)
  })
}

// Returns the screen after these keys, with each line's runs of spaces reduced to one.
pub fn Desk.press(edit self, keys: Str) -> Text {
  screen = @frame_after(keys).text()
  screen.lines().map(line => line.words().list().join(" ")).join("\n")
}
