import ./samples

test "the areas are listed, and then everywhere off the map" {
  var app = App.new(samples.valley()), session = ui.Session.new((80, 24))
  frame = session.render((edit provider) => with ui.View = edit provider { show(edit app) })
  screen = frame.text()
  rows = screen.lines().map(line => line.words().list().join(" "))
  expect rows[1] == "Ridge 150 60 90" and rows[4] == "Off the map"
}
