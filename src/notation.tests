import ./samples { at, london, nepal, zone_of }

test "a number may have a percent sign, or Devanagari digits" {
  expect parse_number(each("45", " 45% ", "४५")) == 45
  expect parse_number(each("", "%", "-5", "4.5", "4 5", "99999999999999999999")) is none
}

test "sweeps are numbers from 0 to 100, joined by +" {
  expect parse_sweeps(each("60+50", " 60 + 50 ", "60%+ 50%", "६०+५०")) == [60, 50]
  expect parse_sweeps("60") == [60] and parse_sweeps("0+100+7") == [0, 100, 7]
  typed = each("", "+", "60+", "+60", "60++50", "60+ +50", "60+101", "60 50", "60+-5", "60+4.5")
  expect parse_sweeps(typed) is none
}

test "a length of time is in minutes, or hours and minutes" {
  expect parse_minutes(each("90", "90m", "1h30", "1H 30m", "1:30", "१:३०")) == 90
  expect parse_minutes("2h") == 120 and parse_minutes("0") == 0
  expect parse_minutes(each("", "h", "1.5h", "1h60", "-1", "169h", "4294967295h")) is none
}

test "a length of time reads back as it's shown" (minutes: Minutes) {
  expect parse_minutes(minutes_text(minutes)) == minutes
}

test "a time is local, and today's unless it says otherwise" {
  now = at(6, 15)  // This is noon in Nepal.
  expect parse_time("17:45", nepal(), now, :earlier) == at(12, 0)
  expect parse_time("6:00", nepal(), now, :earlier) == at(0, 15)
  expect parse_time(each("Tomorrow 02:00", "2027-01-08 02:00"), nepal(), now, :earlier)
    == at(20, 15)
  expect parse_time("17:45", nepal(), at(20, 15), :earlier) == at(24 + 12, 0)

  typed = each("", "17", "24:00", "17:60", "17:5", "5:30 pm", "2027-02-30 10:00", "tomorrow")
  expect parse_time(typed, nepal(), now, :earlier) is none
}

test "a time that couldn't be saved is refused" {
  expect parse_time("9999-12-31 23:59", zone_of("EST5"), at(0, 0), :earlier) is none
}

test "where clocks change, a skipped time is refused and a repeated one leans as it's told" {
  expect parse_time("2027-03-28 01:30", london(), at(0, 0), :earlier) is none
  first = parse_time("2027-10-31 01:30", london(), at(0, 0), :earlier) else panic("it occurs")
  expect parse_time("2027-10-31 01:30", london(), at(0, 0), :later) == Time.of(first + 1h)
}

test "a time on another day is shown with its date" {
  expect time_text(at(12, 0), nepal(), at(6, 15)) == "17:45"
  expect time_text(at(20, 15), nepal(), at(6, 15)) == "8 Jan 02:00"
  expect time_text(at(-24 * 7, 0), nepal(), at(6, 15)) == "2026-12-31 05:45"
}
