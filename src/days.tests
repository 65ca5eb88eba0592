// Whole days are typed in at random, and followed in a plain log of who is out. The log is written
// from the rules in README.md and NOTES.md, and calls none of the code that it checks.
import random { Rng }
import ./app { Page }
import ./briefing { briefing }
import ./desk { Desk }
import ./model
import ./samples { Drawn }
import ./sheet { Name, Party, Sheet }
import ./typing { area_form, enter, party_form, save }

data Away { area: Name, due: Moment, walk_back: Duration, has_reported: Bool = false }

// `away` has an item for each party.
data Day { desk: Desk, away: List<Away?>, search_count: Int }

fn Day.sheet(self) -> Sheet { @desk.app.outlook.sheet }

fn Day.on_row(edit self, page: Page, row: Size, keys: Str) {
  _ = @desk.select(page, row)
  _ = @desk.press(keys)
}

fn Day.typed(self, moment: Moment) -> Text { @desk.app.zone.format("%Y-%m-%d %H:%M", moment) }

// The clock may move on between asking and confirming.
fn Day.send(edit self, edit rng: Rng) {
  ranked = model.ranking(@sheet(), @desk.now)
  if ranked.is_empty() { return }
  at = rng.below(ranked.size)
  (party, area) = (@sheet().parties[ranked[at].party], @sheet().areas[ranked[at].area])
  was_free = model.departure(party, @desk.now) == @desk.now
  @on_row(:next, at, "s")
  @desk.now += 1m * rng.below(20)
  _ = @desk.press("y")

  [there, search, walk_back] = model.legs(party, area)
  due = @desk.now + there + search + walk_back
  if was_free and due < party.cutoff {
    @away[ranked[at].party] = Away { area: area.name, due, walk_back }
  }
}

// `key` is r to report, or b to come back. Its other keys do nothing if it's refused.
fn Day.call_in(edit self, at: Size, key: Str, detection: Int) {
  is_asked = @away[at]?.has_reported == false
  @on_row(:parties, at, key + (if is_asked { "{detection}" } else { "" }) + save)
  if is_asked and detection > 0 { @search_count += 1 }
  if key == "b" { @away[at] = none }
  if edit @away[at] is some(away) { away.has_reported = true }
}

fn Day.step(edit self, edit rng: Rng) {
  before = @sheet()
  if before.parties.is_empty() or before.areas.is_empty() { return }
  (party, area) = (rng.below(before.parties.size), rng.below(before.areas.size))
  match rng.below(16) {
    0..=3 => @send(edit rng)
    4 | 5 => @call_in(party, "r", 50 * rng.below(3))
    6 => @call_in(party, "b", 50 * rng.below(3))
    7 | 8 => @desk.now += 1m * rng.below(180)
    9 => {
      // The moments that matter most are around when a party is due, and around its cutoff.
      edge: Moment = if rng.chance(0.5) {
        @away[party]?.due else @desk.now
      } else {
        before.parties[party].cutoff
      }

      @desk.now = max(@desk.now, edge + 1m * rng.between(-1, 1))
    }
    10 => {
      cutoff = @typed((@away[party]?.due else @desk.now + 9h) + 1m * rng.between(-2, 2))
      changes = party_form(back_before: cutoff, time_taken: "{rng.between(50, 200)}")
      @on_row(:parties, party, "e" + changes + enter)
    }
    11 => @on_row(:areas, area, "e" + area_form(walk_back: "{rng.below(200)}") + save)
    12 => {
      @on_row(:areas, area, "r30{save}")
      @search_count += 1
    }
    13 => {
      _ = @desk.press("4dy")
      if not before.searches.is_empty() { @search_count -= 1 }
    }
    14 => if rng.chance(0.7) {
      @on_row(:areas, area, "dy")
    } else {
      @on_row(:parties, party, "dy")
      if @away[party] is none { _ = @away.remove(party) }
    }
    else => @desk.reopen()
  }
}

// This allows for the longer of the walk back as sent and the walk back as it's now known.
fn Day.deadline(self, party: Party, away: Away) -> Moment {
  area = @sheet().areas.first_where(it => it.name == away.area) else panic("no {away.area}")
  party.cutoff - max(away.walk_back, model.legs(party, area)[2])
}

fn Day.alert(self, party: Party, away: Away) -> Text {
  now = @desk.now
  late = (now - away.due) / 1m
  if now >= party.cutoff { return "PAST CUTOFF" }
  if late >= 60 { return "OVERDUE by {late / 60}h{(late % 60).zero_pad(2)}" }
  if late >= 1 {
    return "OVERDUE by {late} minute{if late == 1 { "" } else { "s" }}"
  }

  if away.due - away.walk_back >= @deadline(party, away) { "RECALL" } else { "" }
}

// Each party that's out, by name, and the time before which it has to start back.
fn Day.deadlines(self) -> Map<Text, Moment> {
  var deadlines = Map<Text, Moment>()
  for at, party in @sheet().parties {
    if @away[at] is some(away) { deadlines[party.name] = @deadline(party, away) }
  }

  deadlines
}

// Whatever the step was, the page asks for a call to just the parties whose times it made earlier.
fn Day.check_radio(edit self, before: Map<Text, Moment>) {
  screen = @desk.press("").replace("\n", " ")
  var count = 0
  for at, party in @sheet().parties {
    away = @away[at] else continue
    deadline = @deadline(party, away)
    if deadline >= (before.get(party.name) else continue) { continue }
    when = if deadline <= @desk.now { "now, as its new time is" } else { "before" }
    recall = if @alert(party, away) == "RECALL" { " (RECALL)" } else { "" }
    time = @desk.app.time_text(deadline)
    expect screen.contains("Radio {party.name} to start back {when} {time}{recall}.")
    count += 1
  }

  expect screen.count("Radio") == count
}

fn Day.check(edit self) {
  screen = @desk.press("5")
  (current, now, outlook) = (@sheet(), @desk.now, @desk.app.outlook.value)
  expect current.searches.size == @search_count
  expect current.parties.map(party => {
    party.outing.map(it => (copy current.areas[it.area].name, it.has_reported))
  }) == @away.map(away => away.map(it => (copy it.area, it.has_reported)))

  // Nobody who's out is offered anything, and nothing that's being searched is offered.
  for offer in outlook.ranked {
    expect @away[offer.party] is none
    name = current.areas[offer.area].name
    expect not @away.any(away => away is some(it) and it.area == name and not it.has_reported)
  }

  expected = model.ranking(current, now).map(choice => (choice.party, choice.area))
  expect outlook.ranked.map(offer => (offer.party, offer.area)) == expected
  expect outlook.too_late_count() == model.pairs(current, now).size - expected.size

  var out = List<(Party, Away)>()
  for at, party in current.parties {
    if @away[at] is some(away) { out.push((party, away)) }
  }

  @check_briefing(out.sorted_by(((_, away)) => away.due))
  @check_warning(screen, out)
}

fn Day.check_briefing(self, out: [(Party, Away)]) {
  paper = briefing(@desk.app.outlook.value, @desk.app.zone)
  expect paper.contains("PARTIES OUT") != out.is_empty()
  blocks = paper.replace("PARTIES OUT\n", "").split_text("\n\n").filter(it => it.contains("out in"))
  expect blocks.size == out.size
  for at, (party, away) in out {
    status = @alert(party, away)
    second_line = if status.is_empty() { "Left " } else { "{status}\n" }
    expect blocks[at].starts_with("{party.name}: out in {away.area}\n  {second_line}")
    expect blocks[at].contains("Due at base {@desk.app.time_text(away.due)}.")
    deadline = @desk.app.time_text(@deadline(party, away))
    expect blocks[at].contains("Start back before {deadline},")
    expect blocks[at].ends_with("It has reported.") == away.has_reported
  }
}

fn Day.check_warning(self, screen: Str, out: [(Party, Away)]) {
  now = @desk.now
  past = out.filter(((party, _)) => party.cutoff <= now).sorted_by(((party, _)) => party.cutoff)
  overdue = out.filter(((party, away)) => away.due < now < party.cutoff)
  late = past + overdue.sorted_by(((_, away)) => away.due)
  bottom = screen.lines().last() else panic("the screen is empty")
  if late.first() is some((party, away)) {
    others = if late.size == 1 { "." } else { ", and {late.size - 1} other" }
    expect bottom.starts_with("{party.name} is {@alert(party, away)}{others}")
  } else {
    expect bottom.ends_with("q quit")
  }
}

test "through a day of any steps, the sheet agrees with a plain log of who is out" (seed: u64) {
  valley = Drawn.full(seed).sheet()
  var rng = random.new(seed)
  var day = Day {
    desk: Desk.new(valley),
    away: List.filled(valley.parties.size, none),
    search_count: valley.searches.size,
  }

  for _ in 0..30 {
    deadlines = day.deadlines()
    day.desk.app.notice = ""
    day.step(edit rng)
    day.check_radio(deadlines)
    day.check()
  }
}
