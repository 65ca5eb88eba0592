import ./samples

test "off the map is always the last place" {
  expect Sheet.new().place_count() == 1 and Sheet.new().place_name(0) == "Off the map"
  valley = samples.valley()
  expect valley.place_count() == 4
  expect valley.place_name(2) == "Gorge" and valley.place_name(3) == "Off the map"
}

test "a name is one line of text, in any script" {
  expect is_name("Kyanjin Ri") and is_name("क्यान्जिन री")
  expect not is_name(each("", "  ", "two\nlines", "\x1b[2J"))
}

test "a new area's estimates go before those for off the map" {
  var valley = samples.valley()
  valley.add_area(samples.area("Lake"), [7, 8])
  expect valley.leaders[0].estimates == [50, 20, 20, 7, 10]
  expect valley.leaders[1].estimates == [3, 4, 2, 8, 1]
}
