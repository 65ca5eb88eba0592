// Forms are tested by typing into them. Ctrl-U (\x15) clears a field, and Ctrl-S (\x13) saves.
import ./desk { Desk }
import ./samples { MinuteOfDay }

test "a new area asks for each leader's estimate" {
  var desk = Desk.new(samples.valley())
  expect desk.press("a").contains("Sita estimate before any search")
  screen = desk.press("ताल\r45\r2h\r1:10\r65%\r100\r10\r")
  expect desk.app.entry is none and screen.contains("45m 2h00 1h10 65% 50.0% 50.0%")
  expect desk.app.outlook.sheet.areas[3].name == "ताल" and desk.app.selected_place == 3
}

test "an area is changed in place, and may keep its name" {
  var desk = Desk.new(samples.valley())
  expect desk.press("\x1b[Be\r\x1540\x13").contains("Forest 40m 1h00 30m 50% 30.0%")
}

test "a mistake keeps the form open, at that field" {
  var desk = Desk.new(samples.bare_valley())
  expect desk.press("aLake\r10\r0\r10\r50\r").contains("1m to a week")
  expect desk.app.outlook.sheet.areas.size == 3
  expect desk.press("\x1525\x13").contains("Lake 10m 25m 10m 50%")
}

test "a name can't be blank or taken" {
  var desk = Desk.new(samples.valley())
  expect desk.press("a \x13").contains("Type a name")
  expect desk.press("{each("ridge ", "OFF THE MAP")}\x13").contains("That name is taken")
}

test "a leader or a party can't take another's name, whether it's new or changed" {
  var desk = Desk.new(samples.valley_with_parties())
  keys = each("2aSITA", "2e\x15sita", "3aBRAVO", "3e\x15bravo")
  expect desk.press(keys + "\x13").contains("That name is taken")
}

test "Escape drops a form, and q is just a letter in one" {
  var desk = Desk.new(samples.valley())
  _ = desk.press("equarry\x1b")
  expect desk.app.entry is none and not desk.session.has_quit()
  expect desk.app.outlook.sheet == samples.valley()
}

test "a leader's estimates are entered, and can be changed" {
  var desk = Desk.new(samples.bare_valley())
  expect desk.press("2aPemba\r5\r2\r2\r0\r").contains("number, 1 to 100")
  expect desk.press("\x151\r").contains("Ridge 50.0% 50.0%")
  expect desk.press("aSita\r1\r1\r1\r1\r").contains("Ridge 50.0% 25.0% 37.5%")
  expect desk.press("e\r\x157\x13").contains("Ridge 50.0% 70.0% 60.0%")
  expect desk.press("1").contains("80% 60.0% 60.0%")
}

test "an empty search is recorded for the selected area, and can be corrected" {
  var desk = Desk.new(samples.valley())
  expect desk.press("\x1b[Br\x13").contains("number, 0 to 100")
  expect desk.press("50\rAlpha\r").contains("Nobody found in Forest. It was 30.0%, and is 17.6%.")
  expect desk.press("4").contains("09:00 Forest Alpha 50%")

  desk.now += 1h
  screen = desk.press("e\x15100\x13")
  expect screen.contains("09:00 Forest Alpha 100%")
  expect screen.contains("A perfect search rules out Forest. It was 17.6%, and is 0.0%.")
}

test "off the map can't be searched" {
  var desk = Desk.new(samples.valley())
  _ = desk.press("\x1b[B".repeat(each(3, 4)) + "r")
  expect desk.app.entry is none
}

test "a party is entered with its cutoff, and can be changed" {
  var desk = Desk.new(samples.valley())
  expect desk.press("3aAlpha\r5pm\x13").contains("Type 17:30 or")
  expect desk.press("\x1517:00\r2:00\x13").contains("That's past")
  expect desk.press("\x1514:00\r\r").contains("Alpha 100% 14:00 17:00 Forest")
  expect desk.press("e\r\r\r\x15150\r").contains("Alpha 150% 14:00 17:00 no open area fits in time")

  // The next morning, saving the form as it is doesn't move the cutoff to that day.
  desk.now += 24h
  screen = desk.press("e\x13")
  expect screen.contains("Alpha 150% now 7 Jan 17:00 its cutoff has passed")
  expect screen.contains("its cutoff has already passed")
}

test "a mistake is in view in a form that's taller than the screen" {
  var valley = samples.valley()
  for n in 0..60 { valley.add_area(samples.area("Gully {n}"), [1, 1]) }
  var desk = Desk.new(valley)
  _ = desk.press("2e" + "\r".repeat(10) + "x" + "\r".repeat(40))
  expect desk.press("\x13").contains("Gully 6 1x Type a whole number, 1 to 100.")
}

test "a cutoff that's typed before midnight and saved after it doesn't slip a day" {
  var desk = Desk.new(samples.valley())
  desk.now = samples.at(23, 59)
  _ = desk.press("3aAlpha\rtomorrow 04:00\r")
  desk.now += 2m
  _ = desk.press("\x13")
  expect desk.app.outlook.sheet.parties[0].cutoff == samples.at(24 + 4, 0)
}

test "areas whose names start alike can be told apart in a leader's form" {
  var valley = Sheet.new()
  valley.add_area(samples.area("Kyanjin Ri trail, north"), [])
  valley.add_area(samples.area("Kyanjin Ri trail, south"), [])
  var desk = Desk.new(valley)
  (_, form) = desk.press("2a").cut_text("New leader")
  expect form is some(shown) and shown.contains(each("north", "south"))
}

test "a \"free from\" that's typed before midnight and saved after it doesn't slip a day" {
  var desk = Desk.new(samples.valley())
  desk.now = samples.at(23, 59)
  _ = desk.press("3aAlpha\rtomorrow 09:00\rtomorrow 04:00")
  desk.now += 2m
  expect desk.press("\x13").contains("Alpha 100% 04:00 09:00 Forest")
}

// A time as it's typed: on this day, or with "tomorrow".
data Typed { is_tomorrow: Bool, minute: MinuteOfDay }

fn Typed.keys(self) -> Text {
  "{if @is_tomorrow { "tomorrow " } else { "" }}{@minute / 60}:{(@minute % 60).zero_pad(2)}"
}

fn Typed.meant(self) -> Time {
  samples.at(if @is_tomorrow { 24 } else { 0 }, @minute)
}

test "a form's times count from the day it was opened, however long it's open" (
  before_midnight: MinuteOfDay,
  wait: MinuteOfDay,
  cutoff: Typed,
  free: Typed,
) {
  var desk = Desk.new(samples.valley())
  desk.now = samples.at(23, 59 - before_midnight)
  _ = desk.press("3aAlpha\r{cutoff.keys()}\r{free.keys()}")
  desk.now += 1m * wait
  screen = desk.press("\x13")
  if free.meant() < desk.now {
    expect screen.contains("That's past") and desk.app.outlook.sheet.parties.is_empty()
  } else {
    expect desk.app.outlook.sheet.parties
      == [Party { name: "Alpha", cutoff: cutoff.meant(), free_from: free.meant(), pace: 100 }]
  }
}
