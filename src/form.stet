// A form's fields as they were typed, and the checks that turn them into values.
import unicode
import zone { Zone }
import ./notation { Leaning }
import ./sheet { Minutes, Name, Percent, Time, is_too_far_ahead, max_hours_ahead }
import ./sweeps { combined }

// A note is shown above the hint, and stays when there's a mistake.
pub data Field { label: Text, hint: Text = "", text: Text = "", note: Text? = none }

// The message takes the place of the hint, so keep each line of both within 33 columns.
pub data Mistake { field: Size, message: Text }

const time_help = "Type 17:30 or tomorrow 02:00."

// Takes a form's fields in order.
pub type Reader { fields: [Field], next: Size = 0 }

pub fn Reader.new(fields: [Field]) -> Reader { Reader { fields } }

fn Reader.text(edit self) -> Text {
  @next += 1
  unicode.trim(@fields[@next - 1].text)
}

// A mistake in the field that was read last.
fn Reader.mistake(self, message: Str) -> Mistake { Mistake { field: @next - 1, message } }

pub fn Reader.name(edit self, taken: [Text]) -> Name {
  name = Name.of(@text()) else fail @mistake("Type a name, on one line.")
  key = unicode.name_key(name)
  if taken.any(other => unicode.name_key(other) == key) { fail @mistake("That name is taken.") }
  name
}

pub fn Reader.optional_name(edit self) -> Name? {
  text = @text()
  if text.is_empty() { return none }
  Name.of(text) else fail @mistake("Type a name, or leave it blank.")
}

pub fn Reader.number(edit self, low: Int, high: Int) -> Int {
  claim if succeeds { low <= result <= high }

  if notation.parse_number(@text()) is some(number) and low <= number <= high { return number }
  fail @mistake("Type a whole number, {low} to {high}.")
}

// The chance of spotting someone in one sweep, or in several together.
pub fn Reader.detection(edit self) -> Percent {
  if notation.parse_sweeps(@text()) is some(sweeps) { return combined(sweeps) }
  fail @mistake("Type a whole number, 0 to 100.\nJoin sweeps with +, as in 60+50.")
}

pub fn Reader.minutes(edit self, least: Int) -> Minutes {
  claim if succeeds { result >= least }

  if notation.parse_minutes(@text()) is some(minutes) and minutes >= least { return minutes }
  fail @mistake("Type 45 or 1h30, {least}m to a week.")
}

// Reads `text`, which is from the field that was read last.
fn Reader.time(
  self,
  text: Str,
  local: Zone,
  today: Moment,
  minute: Time,
  leaning: Leaning,
) -> Time {
  time = notation.parse_time(text, local, today, leaning) else fail @mistake(time_help)
  if is_too_far_ahead(time, minute) {
    fail @mistake("At most {max_hours_ahead} hours ahead.\nDates are Gregorian.")
  }

  time
}

pub fn Reader.deadline(edit self, local: Zone, today: Moment, minute: Time) -> Time {
  text = @text()
  @time(text, local, today, minute, :earlier)
}

// A time that has passed is refused. It's likely a slip for the afternoon or for tomorrow, and
// would free a party too soon.
pub fn Reader.optional_start(edit self, local: Zone, today: Moment, minute: Time) -> Time? {
  text = @text()
  if text.is_empty() { return none }
  start = @time(text, local, today, minute, :later)
  if start < minute { fail @mistake("That's past. Blank means now.") }

  start
}
