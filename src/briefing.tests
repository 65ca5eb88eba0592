import ./model
import ./samples { Drawn, MinuteOfDay, at, london, nepal, npt, on_clock_change }
import ./sheet { Sheet }

test "a briefing has each party's orders, the chances, the alternatives and the searches" {
  var valley = samples.valley_with_parties()
  valley.add_party(samples.party("Charlie", at(10, 0)))
  valley.add_search(samples.search(0, 50))
  expect briefing(Outlook.of(valley, at(9, 15)), nepal()) == """
    SEARCH BRIEFING, Thursday 7 January 2027, 15:00 (UTC+05:45)

    ASSIGNMENTS
    Bravo: search Forest
      Leave 15:00, arrive 15:30, start back 16:30, at base 17:00.
      CUTOFF 17:15. Only set out before 15:15.
      Start back before 16:45, finished or not.
      Chance of success 18.75%, or 9.38% per hour.
      Afterward, report the chance that you'd have spotted someone: ____%

    Alpha: search Gorge
      Leave 15:00, arrive 16:00, start back 17:00, at base 18:00.
      CUTOFF 22:45. Only set out before 19:45.
      Start back before 21:45, finished or not.
      Chance of success 12.50%, or 4.17% per hour.
      Afterward, report the chance that you'd have spotted someone: ____%

    Charlie: no assignment, as no open area fits in time.

    WHERE THE WALKER MAY BE
    Area          Start     Now
    Ridge         40.0%   25.0%
    Forest        30.0%   37.5%
    Gorge         20.0%   25.0%
    Off the map   10.0%   12.5%
    Total        100.0%  100.0%
    Estimated by Pemba, Sita.

    NEXT BEST
    Party  Area    Per hour  Success  Takes  Back at
    Alpha  Forest     9.38%   18.75%   2h00    17:00
    Alpha  Ridge      4.00%   20.00%   5h00    20:00

    EMPTY SEARCHES
    Recorded  Area   Spot  Searched by
    13:45     Ridge   50%

    """
}

test "an empty sheet's briefing says what's missing" {
  text = briefing(Outlook.of(Sheet.new(), at(9, 0)), Zone.new_utc())
  expect text.contains(each("There are no parties.", "No leader has estimated", "None so far."))
}

test "the printed percentages total exactly 100, and are the exact ones rounded" (drawn: Drawn) {
  valley = drawn.sheet()
  text = chances(Outlook.of(valley, at(9, 0)))
  rows = text.lines().filter(line => line.ends_with("%") and not line.starts_with("Total"))
  expect rows.size == valley.areas.size + 1
  expect model.is_column_of(model.column(text, valley, from_end: 2), model.consensus(valley))
  expect model.is_column_of(model.column(text, valley, from_end: 1), model.posterior(valley))
}

// Reads the time that follows `label`, as someone in Nepal would at `now`, in January 2027.
fn time_after(label: Str, block: Str, now: Moment) -> Moment {
  (_, some(rest)) = block.cut_text(label) else panic("no {label} in {block}")
  words = rest.words().list()
  midnight = at(-5, -45)
  (days, clock) = if words[1] == "Jan" {
    (number(words[0]) - 7, words[2])
  } else {
    ((now - midnight) / 24h, words[0])
  }

  midnight + 24h * days + 1h * number(clock[..2]) + 1m * number(clock[3..5])
}

fn number(digits: Str) -> Int { digits.to_int() else panic("{digits} isn't a number") }

test "a party that obeys the printed times is back before its cutoff" (
  drawn: Drawn,
  minute: MinuteOfDay,
) {
  (valley, now) = (drawn.sheet(), at(0, minute))
  outlook = Outlook.of(valley, now)
  blocks = briefing(outlook, nepal()).replace("ASSIGNMENTS\n", "").split_text("\n\n").list()
  expect blocks.count(block => block.contains(": search ")) == outlook.plan.size

  for assignment in outlook.plan {
    (party, area) = (valley.parties[assignment.party], valley.areas[assignment.area])
    heading = "{party.name}: search {area.name}\n"
    block = blocks.first_where(it => it.starts_with(heading)) else panic("no {heading}")
    [there, search, back] = model.legs(party, area)
    leave: Moment = max(now, party.free_from else now)
    expect time_after("Leave ", block, now) == leave
    expect time_after("arrive ", block, now) == leave + there
    expect time_after("start back ", block, now) == leave + there + search
    expect time_after("at base ", block, now) == leave + there + search + back
    expect time_after("CUTOFF ", block, now) == party.cutoff
    expect time_after("Only set out before ", block, now) + there + search + back == party.cutoff
    expect time_after("Start back before ", block, now) + back == party.cutoff
    expect leave + there + search + back < party.cutoff
  }
}

test "where clocks go back, an order says which of two like times it means" {
  var valley = samples.valley()
  valley.add_party(samples.party("Alpha", on_clock_change(2, 10)))
  expect briefing(Outlook.of(valley, on_clock_change(-1, 0)), london()).contains("""
    Alpha: search Forest
      Leave 00:00, arrive 00:30, start back 01:30 BST, at base 01:00 GMT.
      CUTOFF 02:10. Only set out before 01:10 BST.
      Start back before 01:40 GMT, finished or not.
    """)
}

test "the next best are the model's first five that aren't in the plan" (drawn: Drawn) {
  valley = drawn.sheet()
  outlook = Outlook.of(valley, at(9, 0))
  rows = alternatives(outlook, nepal())
    .lines()
    .filter(line => line.contains("%"))
    .map(line => line.words().list().join(" "))
  unplanned = model.ranking(valley, at(9, 0))
    .filter(choice => outlook.planned_for(choice.party)?.area != choice.area)
  expect rows.size == min(unplanned.size, 5)
  for row_at, choice in unplanned.first_items(5) {
    expect rows[row_at].starts_with(
      "Party {choice.party} Area {choice.area} {choice.figures(valley)} "
    )
  }
}

test "the briefing begins with the parties that are out, and the earliest due is first" {
  expect briefing(Outlook.of(samples.both_sent(), npt(9, 0)), nepal()).starts_with("""
    SEARCH BRIEFING, Thursday 7 January 2027, 09:00 (UTC+05:45)

    PARTIES OUT
    Gaida: out in Birch forest
      Left 09:00, arrive 09:25, start back 11:55.
      Due at base 12:20. CUTOFF 13:00.
      Start back before 12:35, finished or not.
      It hasn't reported yet.

    Danphe: out in Kyanjin Ri trail
      Left 09:00, arrive 10:30, start back 12:30.
      Due at base 13:20. CUTOFF 17:00.
      Start back before 16:10, finished or not.
      It hasn't reported yet.

    ASSIGNMENTS
    Himal: search Yak pastures
      Leave 10:00, arrive 10:57, start back 12:12, at base 13:02.
      CUTOFF 16:30. Only set out before 13:28.
      Start back before 15:40, finished or not.
      Chance of success 4.93%, or 1.63% per hour.
      Afterward, report the chance that you'd have spotted someone: ____%

    WHERE THE WALKER MAY BE
    """)
}

test "parties that are due together are in page 3's order, whichever was sent first" {
  var valley = samples.valley()
  for name in ["Zulu", "Alpha"] { valley.add_party(samples.party(name, at(17, 0))) }
  samples.send(edit valley, 1, 2, at(9, 0))
  samples.send(edit valley, 0, 1, at(10, 0))
  text = briefing(Outlook.of(valley, at(10, 0)), Zone.new_utc())
  expect text.contains("PARTIES OUT\nZulu: out in Forest") and text.count("Due at base 12:00") == 2
  expect text.contains("ASSIGNMENTS\nEvery party is out.")
  expect text.contains("NEXT BEST\nNo other open area fits a party at the base")
}

test "a party that's out has its cutoff flagged, if the clock is set back by days" {
  text = briefing(Outlook.of(samples.both_sent(), npt(13 - 72, 0)), nepal())
  expect text.contains("Danphe: out in Kyanjin Ri trail\n  CHECK CUTOFF")
  expect text.contains("Gaida: out in Birch forest\n  Left")
}

test "the parties that are out fit in 80 columns when every time has a date" {
  text = briefing(Outlook.of(samples.both_sent(), npt(24 * each(1, 400), 0)), nepal())
  expect text.lines().all(line => line.size <= 80)
}
