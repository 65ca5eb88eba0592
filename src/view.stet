// What surrounds each page of the screen, and the keys that work on all of them.
import extra/term_ui as ui
import extra/tui { Style }
import ./app { App }
import ./pages

// This runs again after every key or timer, so change the state only inside a handler.
pub fn show(edit app: App, now: Moment) {
  // The timer's only job is to make the view run again.
  _ = ui.every("clock", 1s)
  app.set_time(now)

  ui.column(padding: (1, 0), () => {
    ui.row(() => {
      ui.label("Search sheet", style: Style { bold: true }, width: :fill)
      ui.label(app.zone.format("%a %-d %b %H:%M", now), style: Style { bold: true })
    })

    ui.separator()
    pages.areas_page(edit app)
    ui.separator()
    ui.key_help()
  })

  if ui.is_pressed(:char('q'), help: "quit") { ui.quit() }
}
