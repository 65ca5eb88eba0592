// A form's fields as they were typed, and the checks that turn them into values.
import unicode
import zone { Zone }
import ./notation { Leaning }
import ./sheet { Estimate, Minutes, Name, Percent, Time, is_too_far_ahead, max_hours_ahead }
import ./sweeps { combined }

// What a field works out from its text as it's typed: what several sweeps come to, or a new area's
// share of one leader's estimates.
pub type Preview = sweeps | share(leader: Size)

pub data Field {
  label: Text,
  text: Text = "",
  hint: Text = "",
  // This is shown above the hint, and stays when there's a mistake.
  description: Text? = none,
  preview: Preview? = none,
  // What the preview has worked out, which takes the place of the description.
  note: Text? = none,
}

pub fn Field.note_or_description(self) -> Text? { @note else @description }

// The chance of spotting someone in one sweep, or in several together, if the text is valid.
pub fn Field.detection(self) -> Percent? { combined(try notation.parse_sweeps(@text)) }

pub fn Field.estimate(self) -> Estimate? { Estimate.of(try notation.parse_number(@text)) }

// The message takes the place of the hint, so keep each line of both within 33 columns.
pub data Mistake { field: Size, message: Text }

// When a form was opened, and the minute in which it's saved.
pub data FormClock { local: read Zone, opened: Time, minute: Time }

// The day of a time that has no date. If midnight passed while the form was open, the earlier day
// is the safer one for a cutoff. Every time counts from it, so that "tomorrow" means one day.
fn FormClock.today(self) -> Moment { min(@opened, @minute) }

const time_help = "Type 17:30 or tomorrow 02:00."

// Takes a form's fields in order.
pub type Reader { fields: [Field], next: Size = 0 }

pub fn Reader.new(fields: [Field]) -> Reader { Reader { fields } }

fn Reader.field(edit self) -> read Field {
  @next += 1
  @fields[@next - 1]
}

fn Reader.text(edit self) -> Text { unicode.trim(@field().text) }

// A mistake in the field that was read last.
fn Reader.mistake(self, message: Str) -> Mistake { Mistake { field: @next - 1, message } }

pub fn Reader.name(edit self, taken: [Text]) -> Name {
  name = Name.of(@text()) else fail @mistake("Type a name, on one line.")
  key = unicode.name_key(name)
  if taken.any(other => unicode.name_key(other) == key) { fail @mistake("That name is taken.") }
  name
}

pub fn Reader.optional_name(edit self) -> Name? {
  text = @text()
  if text.is_empty() { return none }
  Name.of(text) else fail @mistake("Type a name, or leave it blank.")
}

pub fn Reader.number(edit self, low: Int, high: Int) -> Int {
  claim if succeeds { low <= result <= high }

  if notation.parse_number(@text()) is some(number) and low <= number <= high { return number }
  fail @mistake("Type a whole number, {low} to {high}.")
}

pub fn Reader.estimate(edit self) -> Estimate {
  @field().estimate() else fail @mistake("Type a whole number, 1 to 100.")
}

pub fn Reader.detection(edit self) -> Percent {
  @field().detection()
    else fail @mistake("Type a whole number, 0 to 100.\nJoin sweeps with +, as in 60+50.")
}

pub fn Reader.minutes(edit self, least: Int) -> Minutes {
  claim if succeeds { result >= least }

  if notation.parse_minutes(@text()) is some(minutes) and minutes >= least { return minutes }
  fail @mistake("Type 45 or 1h30, {least}m to a week.")
}

// Reads `text`, which is from the field that was read last.
fn Reader.time(self, text: Str, clock: FormClock, leaning: Leaning) -> Time {
  time =
    notation.parse_time(text, clock.local, clock.today(), leaning) else fail @mistake(time_help)
  if is_too_far_ahead(time, clock.minute) {
    fail @mistake("At most {max_hours_ahead} hours ahead.\nDates are Gregorian.")
  }

  time
}

pub fn Reader.deadline(edit self, clock: FormClock) -> Time {
  text = @text()
  @time(text, clock, :earlier)
}

// A time that has passed is refused. It's likely a slip for the afternoon or for tomorrow, and
// would free a party too soon.
pub fn Reader.optional_start(edit self, clock: FormClock) -> Time? {
  text = @text()
  if text.is_empty() { return none }
  start = @time(text, clock, :later)
  if start < clock.minute { fail @mistake("That's past. Blank means now.") }

  start
}
