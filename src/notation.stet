// How numbers, lengths of time and times of day are typed and shown.
import time
import unicode
import zone { LocalTime, Zone }
import ./sheet { Minutes, Percent, Time }

// Which moment to take for a time that occurs twice, because the clocks go back.
pub type Leaning = earlier | later

// A Nepali keyboard types Devanagari digits, such as ४५.
fn plain(typed: Str) -> Text {
  var text = ""
  for char in unicode.trim(typed).chars {
    if unicode.digit_value(char) is some(digit) {
      text.add_int(digit)
    } else {
      text.push_char(char)
    }
  }

  text.lower_ascii()
}

fn digits(text: Str) -> u32? { u32.of(try text.trim().parse_digits(10)) }

// Reads "60" or "60%".
pub fn parse_number(typed: Str) -> Int? { Int(try digits(plain(typed).trim_suffix("%"))) }

// Reads "60", "60+50" or "60% + 50%".
pub fn parse_sweeps(typed: Str) -> List<Percent>? {
  var sweeps = List<Percent>()
  for figure in typed.split('+') { sweeps.push(try Percent.of(try parse_number(figure))) }
  sweeps
}

// Reads "90", "90m", "1h30", "1:30" or "2h".
pub fn parse_minutes(typed: Str) -> Minutes? {
  text = plain(typed).trim_suffix("m").replace(":", "h")
  (first, rest) = text.cut('h')
  count = Int(try digits(first))
  after_hours = rest else return Minutes.of(count)
  minutes = if after_hours.is_empty() { 0 } else { Int(try digits(after_hours)) }
  if minutes >= 60 { none } else { Minutes.of(count * 60 + minutes) }
}

pub fn minutes_text(minutes: Size) -> Text {
  if minutes < 60 { "{minutes}m" } else { "{minutes / 60}h{(minutes % 60).zero_pad(2)}" }
}

// Reads "17:30", "tomorrow 02:00" or "2027-01-08 02:00". A bare time is on the day of `now` even if
// it has passed, since guessing tomorrow would turn a missed cutoff into a distant one.
pub fn parse_time(typed: Str, local: Zone, now: Moment, leaning: Leaning) -> Time? {
  text = plain(typed)
  today = local.to_local(now).date
  (date, clock) = match text.words().list() {
    [only] => (today, only)
    ["tomorrow", last] => (try today.plus_days(1), last)
    [first, last] => (try time.Date.parse(first), last)
    else => return none
  }

  (hour, some(minute)) = clock.cut(':') else return none
  if minute.size != 2 { return none }
  time_of_day = try time.TimeOfDay.of(try digits(hour), try digits(minute), 0)
  match local.to_moment(LocalTime { date, time: time_of_day }) {
    :unique(moment) => Time.of(moment)
    :ambiguous(a, b) => Time.of(if leaning is :earlier { min(a, b) } else { max(a, b) })
    :skipped(_, _) => none
  }
}

pub fn full_time_text(moment: Moment, local: Zone) -> Text {
  local.format("%Y-%m-%d %H:%M", moment)
}

// Leaves out the date if it's that of `now`, and the year if it's the same.
pub fn time_text(moment: Moment, local: Zone, now: Moment) -> Text {
  (date, today) = (local.to_local(moment).date, local.to_local(now).date)
  if date.year != today.year { return full_time_text(moment, local) }
  local.format(if date == today { "%H:%M" } else { "%-d %b %H:%M" }, moment)
}

// The same, for a time that someone has to act on. If the clocks show it twice, this says which.
pub fn order_time_text(moment: Moment, local: Zone, now: Moment) -> Text {
  text = time_text(moment, local, now)
  is_repeated = local.to_moment(local.to_local(moment)) is :ambiguous(_, _)
  if is_repeated { "{text} {local.format("%Z", moment)}" } else { text }
}
