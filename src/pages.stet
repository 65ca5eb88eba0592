// The screen's pages. Most are a table, with keys that act on its selected row.
import unicode
import zone { Zone }
import extra/term_ui as ui
import extra/tui { Style }
import ./app { App }
import ./briefing { assignment_cells, briefing, wait_note }
import ./entry { Entry }
import ./notation { minutes_text }
import ./odds { leader_shares }
import ./outing { Alert }
import ./outlook { Outlook }
import ./shares { Shares }
import ./sheet { Area, Leader, Outing, is_too_far_ahead }

data Row { cells: List<Text>, style: Style = Style {} }

const total_style = Style { bold: true }
const hint_style = Style { color: :yellow }
const out_style = Style { color: :cyan }
pub const alarm = Style { color: :red, bold: true }
const bar_width = 12

// On the leaders' page, this is kept for the areas' names and the consensus.
const reserved_width = 24

// A leader's column is at least wide enough for any figure.
const min_leader_width = 10
const max_leader_width = 40

const area_columns = [
  names("Area"),
  figures("There"),
  figures("Search"),
  figures("Back"),
  figures("Spot"),
  figures("Swept"),
  figures("Start"),
  figures("Now"),
  ui.TableColumn { title: "", width: :fixed(bar_width) },
]

const party_columns = [
  names("Party"),
  figures("Takes"),
  figures("Free from"),
  figures("Back before"),
  ui.TableColumn { title: "Next", width: :fixed(26) },
]

const search_columns = [
  ui.TableColumn { title: "Recorded", width: :fixed(16) },
  names("Area"),
  names("Searched by"),
  figures("Spot"),
]

const assignment_columns = [
  figures(""),
  names("Party", share: 2),
  names("Area", share: 3),
  figures("Per hour"),
  figures("Success"),
  figures("Takes"),
  figures("Back at"),
  figures("Spare"),
]

// Figures get the room that they need. Names share the rest, and wrap.
fn figures(title: Str) -> ui.TableColumn { ui.TableColumn { title, width: :fit, align: :right } }

fn names(title: Str, share: u16 = 1) -> ui.TableColumn {
  ui.TableColumn { title, width: :weighted(share) }
}

// Returns the row that's selected now.
fn show_table(
  name: Str,
  columns: [ui.TableColumn],
  count: Size,
  selected: Size,
  row_at: fn(Size) -> Row,
) -> Size {
  ui.table_list(name, columns, count, selected, (index, column) => {
    row = row_at(index)
    if columns[column].align is :right {
      ui.label(row.cells[column], style: row.style, align: :right)
    } else {
      ui.text(row.cells[column], style: row.style)
    }
  })
}

// A line below a table that says what to do next, or what's missing from it.
fn hint(text: Str) { ui.label(text, style: hint_style) }

// A line below a table that says how to read it.
fn footnote(text: Str) { ui.label(text, style: Style { dim: true }) }

fn is_edit_pressed() -> Bool {
  ui.is_pressed(:char('e'), help: "edit") or ui.is_pressed(:enter)
}

fn is_delete_pressed() -> Bool { ui.is_pressed(:char('d'), help: "delete") }

fn is_record_pressed() -> Bool { ui.is_pressed(:char('r'), help: "record empty search") }

pub fn show(edit app: App) {
  match app.page {
    :areas => areas_page(edit app)
    :leaders => leaders_page(edit app)
    :parties => parties_page(edit app)
    :searches => searches_page(edit app)
    :next => next_page(edit app)
    :briefing => briefing_page(app)
  }
}

fn areas_page(edit app: App) {
  row_count = app.outlook.sheet.place_count() + 1
  app.selected_place = show_table("areas", area_columns, row_count, app.selected_place, place => {
    area_row(app.outlook.value, place)
  })

  if app.outlook.sheet.areas.is_empty() {
    hint("Divide the valley into areas. Press a to add the first.")
  } else if app.outlook.sheet.leaders.is_empty() {
    hint("Every place counts equally until a leader estimates. Press 2.")
  }

  if ui.is_pressed(:char('a'), help: "add") { app.entry = Entry.for_area(app.outlook.sheet, none) }
  place = app.selected_place
  if place >= app.outlook.sheet.areas.size { return }
  if is_edit_pressed() { app.entry = Entry.for_area(app.outlook.sheet, place) }
  if is_delete_pressed() { app.ask_to_remove(:area(place)) }
  if is_record_pressed() {
    app.entry = Entry.for_new_search(app.outlook.sheet, place, none)
  }
}

// The row after the last place has the totals.
fn area_row(outlook: Outlook, place: Size) -> Row {
  (start, now) = (outlook.odds.start, outlook.odds.now)
  if place == outlook.sheet.place_count() {
    cells: List<Text> = ["Total", "", "", "", "", "", start.total_text(), now.total_text(), ""]
    return Row { cells, style: total_style }
  }

  var cells: List<Text> = [outlook.sheet.place_name(place)]
  if outlook.sheet.searcher(place) is not none { cells[0] += "\n(being searched)" }
  if outlook.sheet.areas.get(place) is some(area) {
    cells += area_details(area, outlook.sheet.search_count(place))
  } else {
    cells.grow_by(5, "")
  }

  largest = now.parts.max() else panic("there's always a place")
  cells += [start.text(place), now.text(place), bar(now.parts[place], largest)]
  Row { cells, style: Style { dim: now.parts[place] == 0 } }
}

fn area_details(area: Area, search_count: Size) -> List<Text> {
  [
    minutes_text(area.walk_there),
    minutes_text(area.search_time),
    minutes_text(area.walk_back),
    "{area.expected_detection}%",
    if search_count == 0 { "" } else { "{search_count}×" },
  ]
}

// This rounds up, so that an area that's still possible always has a sliver.
fn bar(value: Size, largest: Size) -> Text {
  eighths = (value * bar_width * 8).ceil_div(largest)
  "█".repeat(eighths / 8) + ["", "▏", "▎", "▍", "▌", "▋", "▊", "▉"][eighths % 8]
}

// Leaders are columns here, so Left and Right choose one.
fn leaders_page(edit app: App) {
  ui.with_size((width, _) => {
    app.selected_place =
      leaders_table(app.outlook.value, app.selected_leader, app.selected_place, width)
  })

  count = app.outlook.sheet.leaders.size
  if count == 0 { hint("Press a to enter the first leader's estimates.") }
  if ui.is_pressed(:char('a'), help: "add") {
    app.entry = Entry.for_leader(app.outlook.sheet, none)
  }

  if count == 0 { return }

  at = app.selected_leader
  ui.text("Leader {at + 1} of {count}: {app.outlook.sheet.leaders[at].name}", style: Style {
    dim: true,
  })

  if is_edit_pressed() { app.entry = Entry.for_leader(app.outlook.sheet, at) }
  if is_delete_pressed() { app.ask_to_remove(:leader(at)) }
  if ui.is_pressed(:left, help: "previous") { app.selected_leader = (at + count - 1) % count }
  if ui.is_pressed(:right, help: "next") { app.selected_leader = (at + 1) % count }
}

// Shows as many leaders as fit, including the chosen one, and then the consensus.
fn leaders_table(outlook: Outlook, chosen: Size, selected_place: Size, width: Size) -> Size {
  widest = outlook.sheet.leaders.map(leader_width).max() else min_leader_width
  room = max((width - reserved_width) / (widest + 2), 1)
  first = chosen - chosen % room
  var columns: List<ui.TableColumn> = [names("Area")], shown = List<Shares>()
  for leader in outlook.sheet.leaders[first..].first_items(room) {
    columns.push(ui.TableColumn { ..figures(leader.name), width: :fixed(leader_width(leader)) })
    shown.push(leader_shares(leader))
  }

  columns.push(figures("Consensus"))
  shown.push(outlook.odds.start)

  total_row = outlook.sheet.place_count()
  ui.table_list("leaders", columns, total_row + 1, selected_place, (place, column) => {
    is_total = place == total_row
    if column == 0 {
      name: Text = if is_total { "Total" } else { outlook.sheet.place_name(place) }
      return ui.text(name, style: Style { bold: is_total })
    }

    is_chosen = column < shown.size and first + column - 1 == chosen
    style = Style { bold: is_total or is_chosen, color: if is_chosen { :cyan } else { :usual } }
    figure = if is_total { shown[column - 1].total_text() } else { shown[column - 1].text(place) }
    ui.label(figure, style: style, align: :right)
  })
}

fn leader_width(leader: Leader) -> Size {
  unicode.display_width(leader.name).clamp(min_leader_width, max_leader_width)
}

fn parties_page(edit app: App) {
  count = app.outlook.sheet.parties.size
  app.selected_party =
    show_table("parties", party_columns, count, app.selected_party, at => party_row(app, at))

  if count == 0 { hint("Press a to add a search party and its cutoff.") }
  if ui.is_pressed(:char('a'), help: "add") { open_party(edit app, none) }
  if count == 0 { return }
  if is_edit_pressed() { open_party(edit app, app.selected_party) }
  if is_delete_pressed() { app.ask_to_remove(:party(app.selected_party)) }
  if ui.is_pressed(:char('r'), help: "report") { app.ask_for_report(app.selected_party) }
  if ui.is_pressed(:char('b'), help: "back") { app.ask_about_return(app.selected_party) }
}

fn open_party(edit app: App, at: Size?) {
  app.entry = Entry.for_party(app.outlook.sheet, at, app.zone, app.outlook.minute)
}

fn party_row(app: App, at: Size) -> Row {
  party = app.outlook.sheet.parties[at]
  free: Text = if party.outing is not none {
    "out"
  } else if party.busy_until(app.outlook.minute) is some(time) {
    app.time_text(time)
  } else {
    "now"
  }

  cells: List<Text> = [party.name, "{party.pace}%", free, app.time_text(party.cutoff)]
  (next, style) = if party.outing is some(outing) {
    (outing_text(app, outing), out_style)
  } else if app.outlook.planned_for(at) is some(assignment) {
    (app.outlook.sheet.areas[assignment.area].name, Style {})
  } else {
    (app.outlook.idle_reason(at), hint_style)
  }

  var alarms = ""
  if Alert.of(party, app.outlook.sheet.areas, app.outlook.minute) is some(alert) {
    alarms += "{alert.text()}\n"
  }

  if is_too_far_ahead(party.cutoff, app.outlook.minute) { alarms += "CHECK CUTOFF\n" }
  Row { cells: cells + [alarms + next], style: if alarms.is_empty() { style } else { alarm } }
}

fn outing_text(app: App, outing: Outing) -> Text {
  area = app.outlook.sheet.areas[outing.area]
  reported = if outing.has_reported { ", reported" } else { "" }
  "out in {area.name}\ndue {app.time_text(outing.trip.back)}{reported}"
}

fn searches_page(edit app: App) {
  count = app.outlook.sheet.searches.size
  app.selected_search = show_table("searches", search_columns, count, app.selected_search, at => {
    search = app.outlook.sheet.searches[at]
    area = app.outlook.sheet.areas[search.area]
    Row {
      cells: [
        app.time_text(search.recorded),
        area.name,
        search.searched_by else "",
        "{search.detection}%",
      ],
    }
  })

  if count == 0 {
    return hint("To record an empty search, select its area on page 1 and press r.")
  }

  if is_edit_pressed() {
    app.entry = Entry.for_search(app.outlook.sheet, app.selected_search)
  }

  if is_delete_pressed() { app.ask_to_remove(:search(app.selected_search)) }
}

fn next_page(edit app: App) {
  count = app.outlook.ranked.size
  app.selected_assignment = show_table(
    "next",
    assignment_columns,
    count,
    app.selected_assignment,
    at => assignment_row(app, at),
  )

  explain_ranking(app.outlook.value, app.zone)
  chosen = app.chosen_assignment() else return
  if ui.is_pressed(:char('s'), help: "send") { app.ask_to_send(chosen.task()) }
  if is_record_pressed() {
    party = app.outlook.sheet.parties[chosen.party]
    app.entry = Entry.for_new_search(app.outlook.sheet, chosen.area, party.name)
  }
}

fn explain_ranking(outlook: Outlook, local: Zone) {
  if missing_assignments_hint(outlook) is some(text) { hint(text) }
  if wait_note(outlook, local) is some(note) { footnote(note) }
  if not outlook.ranked.is_empty() {
    footnote("* The plan: one area for each party, with the most chance per hour in all.")
  }
}

fn missing_assignments_hint(outlook: Outlook) -> Text? {
  late = outlook.too_late_count()
  if late > 0 {
    count = late.with_noun("assignment", "assignments")
    "{count} left out, as the party wouldn't be back before its cutoff."
  } else if not outlook.ranked.is_empty() {
    none
  } else if outlook.sheet.has_party_out() {
    "An assignment needs a party at the base, and an area that's open to search."
  } else {
    "An assignment needs a party (page 3) and an area that isn't ruled out."
  }
}

fn assignment_row(app: App, at: Size) -> Row {
  assignment = app.outlook.ranked[at]
  is_planned = app.outlook.plan.has(assignment)
  rank: Text = if is_planned { "* {at + 1}" } else { "{at + 1}" }
  cutoff = app.outlook.sheet.parties[assignment.party].cutoff
  spare = minutes_text((cutoff - assignment.trip.back) / 1m)
  Row {
    cells: [rank] + assignment_cells(app.outlook.value, assignment, app.zone) + [spare],
    style: if is_planned { Style { color: :green, bold: true } } else { Style {} },
  }
}

fn briefing_page(app: App) {
  text = briefing(app.outlook.value, app.zone)
  lines = text.lines()
  ui.scroll_list("briefing", lines.size, at => ui.text(lines[at]))
}
