// What surrounds each page of the screen, and the keys that work on all of them.
import extra/term_ui as ui
import extra/tui { Style }
import ./app { App, Page }
import ./briefing { timetable_text }
import ./entry { Entry }
import ./outing { Warning }
import ./pages { alarm }
import ./ranking { Task }
import ./sheet { Item }

// This runs again after every key or timer, so change the state only inside a handler.
// Returns true if the coordinator asked for the briefing to be printed.
pub fn show(edit app: App, now: Moment) -> Bool {
  // The timer's only job is to make the view run again.
  _ = ui.every("clock", 1s)
  app.set_time(now)

  var wants_print = false
  ui.with_size((_, rows) => wants_print = show_screen(edit app, now, rows))
  wants_print
}

fn show_screen(edit app: App, now: Moment, screen_rows: Size) -> Bool {
  ui.row(() => {
    for page in Page.all { page_tab(edit app, page) }
    ui.spacer()
    pattern = if app.has_exercise_clock { "Exercise %H:%M " } else { "%a %-d %b %H:%M " }
    ui.label(app.zone.format(pattern, now), style: Style { bold: true })
  })

  ui.column(padding: (1, 0), () => {
    ui.separator()
    pages.show(edit app)
    ui.separator()
    if app.save_problem is some(problem) { ui.text(problem, style: alarm) }
    ui.text(app.notice, style: Style { color: :cyan })
    ui.key_help()
  })

  // This keeps the warning's rows free. It's drawn again at the end, so that no dialog hides it.
  var warning_rows: Size = 0
  ui.with_size(height: :fit, (_, rows) => {
    warning_rows = rows
    late_warning(app)
  })

  wants_print = ui.is_pressed(:char('p'), help: "print briefing")
  if ui.is_pressed(:char('q'), help: "quit") { ui.quit() }
  if app.entry is not none { entry_dialog(edit app, form_rows(screen_rows, warning_rows)) }
  if app.removal is some(item) { removal_dialog(edit app, item) }
  if app.sending is some(task) { sending_dialog(edit app, task) }
  ui.overlay(:bottom_left, width: :fill, () => late_warning(app))
  wants_print
}

// A form is centered, and may only lose its bottom border to the warning.
fn form_rows(screen_rows: Size, warning_rows: Size) -> Size {
  max(screen_rows - 2 * max(warning_rows - 1, 0), 0)
}

fn late_warning(app: App) {
  parties = app.outlook.sheet.parties
  warning = Warning.of(parties, app.outlook.sheet.areas, app.outlook.minute) else return
  ui.text(" {warning.text(parties)}", style: Style { ..alarm, reverse: true })
}

fn page_tab(edit app: App, page: Page) {
  ui.row(width: :fit, () => {
    ui.label(" {page.key} {page.title} ", style: Style { reverse: page == app.page })
    if ui.is_pressed(:char(page.key)) or ui.is_clicked() { app.page = page }
  })
}

fn removal_dialog(edit app: App, item: Item) {
  ui.dialog("removal", "Delete", () => {
    ui.text("Delete {app.describe(item)}? This can't be undone.")
    if ui.is_pressed(:char('y'), help: "delete") { app.confirm_removal() }
    if ui.is_pressed(:escape, help: "keep") or ui.is_pressed(:char('n')) { app.cancel_removal() }
    ui.key_help()
  })
}

// The timetable follows the clock, so what's shown is what the party is sent with.
fn sending_dialog(edit app: App, task: Task) {
  ui.dialog("sending", "Send", width: :fixed(78), () => {
    current = app.outlook.sheet
    ui.text("Send {current.parties[task.party].name} to {current.areas[task.area].name}?")
    ui.text(timetable_text(app.trip_for(task), app.zone, app.outlook.minute)) catch refusal {
      ui.text(app.refusal_text(task, refusal), style: alarm)
    }

    if ui.is_pressed(:char('y'), help: "send") { app.confirm_sending() }
    if ui.is_pressed(:escape, help: "cancel") or ui.is_pressed(:char('n')) { app.cancel_sending() }
    ui.key_help()
  })
}

// What a key did in a form. The first two are positions of fields.
data FormInput {
  typed_in: Size? = none,
  entered: Size? = none,
  wants_save: Bool = false,
  wants_cancel: Bool = false,
}

fn entry_dialog(edit app: App, max_rows: Size) {
  edit open = app.entry else return
  input = draw_form(edit open, max_rows)
  if input.typed_in is some(at) { open.update_note(at, app.outlook.sheet) }

  var wants_save = input.wants_save
  if input.entered is some(at) {
    open.mistake = none
    if at + 1 < open.fields.size { ui.focus(field_name(at + 1)) } else { wants_save = true }
  }

  if input.wants_cancel { app.entry = none }
  if wants_save { save_form(edit app) }
}

// If the form is refused, the cursor goes to its mistake.
fn save_form(edit app: App) {
  app.submit()
  if app.entry?.mistake is some(mistake) { ui.focus(field_name(mistake.field)) }
}

// All that this changes in the form is the text that's typed.
fn draw_form(edit open: Entry, max_rows: Size) -> FormInput {
  var input = FormInput {}
  ui.dialog("entry", copy open.title, width: :fixed(78), height: :at_most(max_rows), () => {
    if open.preface is some(preface) {
      ui.text(preface)
      ui.separator()
    }

    for at in 0..open.fields.size {
      before = copy open.fields[at].text
      if field_row(edit open, at) { input.entered = at }
      if open.fields[at].text != before { input.typed_in = at }
    }

    keep_cursor_in_view(open.fields.size, max_rows)
    ui.separator()
    ui.label("Enter next field, then save   Ctrl-S save   Esc cancel", style: Style { dim: true })
    input.wants_save = ui.is_pressed(:char('s'), mods: :ctrl)
    input.wants_cancel = ui.is_pressed(:escape)
  })

  input
}

// A form's room changes with the terminal's size, and with the warning's. Either may take the row
// of the field that's in use, and focusing that field again scrolls to it.
fn keep_cursor_in_view(field_count: Size, max_rows: Size) {
  if not ui.has_changed("rows", "{max_rows}") { return }
  for at in 0..field_count {
    if ui.has_focus(field_name(at)) { ui.focus(field_name(at)) }
  }
}

// Returns true at Enter. A mistake is shown beside its field, where it can't be scrolled away.
fn field_row(edit open: Entry, at: Size) -> Bool {
  edit field = open.fields[at]
  var is_entered = false
  ui.row(gap: 1, () => {
    style = Style { bold: true, color: if ui.has_focus(field_name(at)) { :cyan } else { :usual } }
    ui.text(field.label, style: style, align: :right, width: :fixed(18))
    is_entered = ui.text_input(field_name(at), edit field.text, width: :fixed(21))
    ui.column(width: :fill, () => {
      if field.note_or_description() is some(note) { ui.text(note) }
      if open.mistake is some(mistake) and mistake.field == at {
        ui.text(mistake.message, style: alarm)
      } else {
        ui.label(field.hint, style: Style { dim: true })
      }
    })
  })

  is_entered
}

fn field_name(at: Size) -> Text { "field {at}" }
