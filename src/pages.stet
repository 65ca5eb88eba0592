// The screen's pages. Each is a table, with keys that act on its selected row.
import extra/term_ui as ui
import extra/tui { Style }
import ./app { App }
import ./entry { Entry }
import ./notation { minutes_text }
import ./outlook { Outlook }
import ./sheet { Area }

data Row { cells: List<Text>, style: Style = Style {} }

const total_style = Style { bold: true }
const bar_width = 12

const area_columns = [
  ui.TableColumn { title: "Area" },
  figures("There", 5),
  figures("Search", 6),
  figures("Back", 5),
  figures("Spot", 4),
  figures("Swept", 5),
  figures("Start", 7),
  figures("Now", 7),
  ui.TableColumn { title: "", width: :fixed(bar_width) },
]

fn figures(title: Str, width: Size) -> ui.TableColumn {
  ui.TableColumn { title, width: :fixed(width), align: :right }
}

// Returns the row that's selected now.
fn show_table(
  name: Str,
  columns: [ui.TableColumn],
  count: Size,
  selected: Size,
  row_at: fn(Size) -> Row,
) -> Size {
  ui.table_list(name, columns, count, selected, (index, column) => {
    row = row_at(index)
    ui.label(row.cells[column], style: row.style, align: columns[column].align)
  })
}

fn is_edit_pressed() -> Bool {
  ui.is_pressed(:char('e'), help: "edit") or ui.is_pressed(:enter)
}

pub fn areas_page(edit app: App) {
  row_count = app.outlook.sheet.place_count() + 1
  app.selected_place = show_table("areas", area_columns, row_count, app.selected_place, place => {
    area_row(app.outlook.value, place)
  })

  if ui.is_pressed(:char('a'), help: "add") { app.entry = Entry.for_area(app.outlook.sheet, none) }
  place = app.selected_place
  if place >= app.outlook.sheet.areas.size { return }
  if is_edit_pressed() { app.entry = Entry.for_area(app.outlook.sheet, place) }
}

// The row after the last place has the totals.
fn area_row(outlook: Outlook, place: Size) -> Row {
  (start, now) = (outlook.odds.start, outlook.odds.now)
  if place == outlook.sheet.place_count() {
    cells: List<Text> = ["Total", "", "", "", "", "", start.total_text(), now.total_text(), ""]
    return Row { cells, style: total_style }
  }

  var cells: List<Text> = [outlook.sheet.place_name(place)]
  if outlook.sheet.areas.get(place) is some(area) {
    cells += area_details(area, outlook.sheet.search_count(place))
  } else {
    cells.grow_by(5, "")
  }

  largest = now.parts.max() else panic("there's always a place")
  cells += [start.text(place), now.text(place), bar(now.parts[place], largest)]
  Row { cells, style: Style { dim: now.parts[place] == 0 } }
}

fn area_details(area: Area, search_count: Size) -> List<Text> {
  [
    minutes_text(area.walk_there),
    minutes_text(area.search_time),
    minutes_text(area.walk_back),
    "{area.expected_detection}%",
    if search_count == 0 { "" } else { "{search_count}×" },
  ]
}

// This rounds up, so that an area that's still possible always has a sliver.
fn bar(value: Size, largest: Size) -> Text {
  eighths = (value * bar_width * 8).ceil_div(largest)
  "█".repeat(eighths / 8) + ["", "▏", "▎", "▍", "▌", "▋", "▊", "▉"][eighths % 8]
}
