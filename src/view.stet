// What the screen shows, and what each key does.
import extra/term_ui as ui
import ./app { App }

const area_columns = [
  ui.TableColumn { title: "Area" },
  ui.TableColumn { title: "There", width: :fixed(6), align: :right },
  ui.TableColumn { title: "Search", width: :fixed(6), align: :right },
  ui.TableColumn { title: "Back", width: :fixed(6), align: :right },
]

// This runs again after every key or timer, so change the state only inside a handler.
pub fn show(edit app: App) {
  app.selected_place = ui.table_list(
    "areas",
    area_columns,
    app.sheet.place_count(),
    app.selected_place,
    (place, column) => {
      ui.label(area_cells(app, place).get(column) else "", align: area_columns[column].align)
    },
  )
  if ui.is_pressed(:char('q'), help: "quit") { ui.quit() }
  ui.key_help()
}

fn area_cells(app: App, place: Size) -> List<Text> {
  area = app.sheet.areas.get(place) else return [app.sheet.place_name(place)]
  [area.name, "{area.walk_there}", "{area.search_time}", "{area.walk_back}"]
}
