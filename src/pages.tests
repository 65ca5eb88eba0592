import ./desk { Desk }
import ./samples

test "the areas are listed with their chances, then off the map and the totals" {
  var valley = samples.valley()
  valley.add_search(samples.search(0, 50))
  var desk = Desk.new(valley)
  expect desk.press("").contains("""
    Area There Search Back Spot Swept Start Now
    Ridge 2h30 1h00 1h30 80% 1× 40.0% 25.0% ████████
    Forest 30m 1h00 30m 50% 30.0% 37.5% ████████████
    Gorge 1h00 1h00 1h00 50% 20.0% 25.0% ████████
    Off the map 10.0% 12.5% ████
    Total 100.0% 100.0%
    """)
}
