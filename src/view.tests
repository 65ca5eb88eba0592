import ./desk { Desk }
import ./samples

test "the clock follows the time" {
  var desk = Desk.new(samples.valley())
  expect desk.press("").contains("Thu 7 Jan 09:00")
  desk.now += 90s
  expect desk.press("").contains("Thu 7 Jan 09:01") and desk.app.outlook.minute == samples.at(9, 1)
}
