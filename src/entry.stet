// The form for each thing on a sheet: what it asks, and what saving it does.
import zone { Zone }
import ./form { Field, FormClock, Mistake, Reader }
import ./notation { full_time_text, minutes_text }
import ./odds { leader_shares }
import ./sheet { Area, Estimate, Item, Leader, Party, Search, Sheet, Time, off_map_name, stays_out }

// Each has the position of what's being changed, or none if it's new.
pub type Subject =
  | area(Size?)
  | leader(Size?)
  | party(at: Size?, opened: Time)
  | search(at: Size?, area: Size)
  | report(party: Size)
  | back(party: Size, opened: Time)

pub data Entry {
  subject: Subject,
  title: Text,
  // What to read before filling in the fields.
  preface: Text? = none,
  fields: List<Field>,
  mistake: Mistake? = none,
}

const estimate_hint = "estimate before any search, 1-100"
const detection_hint = "chance they'd have seen someone"

pub fn Entry.for_area(current: Sheet, at: Size?) -> Entry {
  area = at.map(index => current.areas[index])
  var fields: List<Field> = [
    field("Name", "", area.map(it => it.name)),
    field(
      "Walk there",
      "from the base, as 45 or 1h30",
      area.map(it => minutes_text(it.walk_there)),
    ),
    field("Search", "to sweep it once", area.map(it => minutes_text(it.search_time))),
    field("Walk back", "to the base", area.map(it => minutes_text(it.walk_back))),
    field("Spot %", "chance a sweep sees someone there", area.map(it => "{it.expected_detection}")),
  ]
  if area is not none {
    return Entry { subject: :area(at), title: "Change an area", fields }
  }

  for index, leader in current.leaders {
    blank = Field { label: leader.name, hint: estimate_hint, preview: :share(index) }
    fields.push(Field { ..blank, note: share_note(leader, blank) })
  }

  Entry { subject: :area(none), title: "New area", fields }
}

// Call this when a field's text changes. On a large sheet, it's too slow to do for each frame.
pub fn Entry.update_note(edit self, at: Size, current: Sheet) {
  edit typed = @fields[at]
  typed.note = match typed.preview {
    none => none
    some(:sweeps) => sweeps_note(typed)
    some(:share(leader)) => share_note(current.leaders[leader], typed)
  }
}

// Says what will be recorded for this Spot %, if it holds several valid figures.
fn sweeps_note(typed: Field) -> Text? {
  if typed.text.has('+') { "together {try typed.detection()}%" } else { none }
}

// Says what the leader's estimates total, and what page 2 will show for the new one in this field.
fn share_note(take leader: Leader, typed: Field) -> Text {
  (total, new_place) = ("others total {leader.estimates.sum()}", leader.estimates.size - 1)
  leader.add_estimate(typed.estimate() else return total)
  "{total}, this is {leader_shares(leader).text(new_place)}"
}

pub fn Entry.for_leader(current: Sheet, at: Size?) -> Entry {
  leader = at.map(index => current.leaders[index])
  var fields: List<Field> = [field("Name", "", leader.map(it => it.name))]
  for place in 0..current.place_count() {
    hint = if place == 0 {
      estimate_hint
    } else if place == 1 {
      "they needn't total 100"
    } else {
      ""
    }

    fields.push(field(current.place_name(place), hint, leader.map(it => "{it.estimates[place]}")))
  }

  title = if at is none { "New leader" } else { "Change a leader's estimates" }
  Entry { subject: :leader(at), title, fields }
}

pub fn Entry.for_party(current: Sheet, at: Size?, local: Zone, minute: Time) -> Entry {
  party = at.map(index => current.parties[index])
  free_from = party.map(it => it.busy_until(minute)) else none
  Entry {
    subject: :party(at, minute),
    title: if at is none { "New party" } else { "Change a party" },
    fields: [
      field("Name", "", party.map(it => it.name)),
      field(
        "Back before",
        "cutoff: 17:30 or tomorrow 02:00",
        party.map(it => full_time_text(it.cutoff, local)),
      ),
      field(
        "Free from",
        "blank if it can leave base now",
        free_from.map(it => full_time_text(it, local)),
      ),
      field("Time taken %", "of areas' times, 125 is slower", "{party?.pace else 100}"),
    ],
  }
}

// The chance starts blank, since it's the party's report that counts and not what was expected.
pub fn Entry.for_new_search(current: Sheet, area: Size, party: Text?) -> Entry {
  preface = current.searcher(area).map(at => {
    "{current.parties[at].name} is searching this area, and its report belongs on page 3. "
      + "This form is for somebody else's search."
  })

  Entry { ..search_entry(current, none, area, none, party), preface }
}

pub fn Entry.for_search(current: Sheet, at: Size) -> Entry {
  search = current.searches[at]
  search_entry(current, at, search.area, "{search.detection}", search.searched_by)
}

fn search_entry(current: Sheet, at: Size?, area: Size, detection: Text?, party: Text?) -> Entry {
  Entry {
    subject: :search(at, area),
    title: "Nobody was found in {current.areas[area].name}",
    fields: [
      Field { ..field("Spot %", detection_hint, detection), preview: :sweeps },
      field("Searched by", "optional", party),
    ],
  }
}

pub fn Entry.for_report(current: Sheet, at: Size) -> Entry {
  Entry {
    subject: :report(at),
    title: "Report by radio",
    preface: "{current.parties[at].name} reports from {outing_area(current, at)}, and stays out.",
    fields: [report_field()],
  }
}

pub fn Entry.for_return(current: Sheet, at: Size, minute: Time) -> Entry {
  var fields = List<Field>()
  if current.parties[at].owes_report() { fields.push(report_field()) }
  fields.push(field("Free from", "blank if it needs no rest", none))
  Entry {
    subject: :back(at, minute),
    title: "Back at the base",
    preface: "{current.parties[at].name} is back from {outing_area(current, at)}.",
    fields,
  }
}

fn report_field() -> Field {
  Field {
    label: "Spot %",
    description: detection_hint,
    hint: "0 if they didn't search",
    preview: :sweeps,
  }
}

fn outing_area(current: Sheet, party: Size) -> Text {
  outing = current.parties[party].outing else panic("the party is out")
  current.areas[outing.area].name
}

fn field(label: Str, hint: Str, text: Text?) -> Field { Field { label, hint, text: text else "" } }

spec fn is_within_72_hours(party: Party, minute: Time) -> Bool {
  party.cutoff <= minute + 72h and (party.free_from else minute) <= minute + 72h
}

// The claims ask this, and the code asks `Party.owes_report`, so that one slip can't change both.
spec fn has_reported(current: Sheet, party: Size) -> Bool {
  current.parties[party].outing is some(outing) and outing.has_reported
}

// What saving a form comes to.
pub data Outcome {
  sheet: Sheet,
  // A line that says what was done.
  notice: Text,
  // What was added or changed. For a report or a return that's its search, if one was recorded.
  entered: Item? = none,
}

pub fn Entry.applied_to(self, current: Sheet, local: Zone, minute: Time) -> Outcome {
  // No form saves a party's time that's more than 72 hours ahead. One that the sheet already has
  // only stays if the form isn't the one that changes that party.
  claim if succeeds {
    every i, party in result.sheet.parties {
      is_within_72_hours(party, minute)
        or (current.parties.get(i) == party and not (@subject is :party(at, _) and at == i))
        or (@subject == :report(i)
          and current.parties.get(i) is some(before)
          and party == Party { ..before, outing: party.outing })
        or (@subject is :back(at, _)
          and at == i
          and current.parties.get(i)?.cutoff == party.cutoff
          and (party.free_from else minute) <= minute + 72h)
    }
  }

  // Only the form that marks a party back ends its outing.
  claim if succeeds {
    every i, before in current.parties {
      (@subject is :back(at, _) and at == i)
        or (i < result.sheet.parties.size and stays_out(before, result.sheet.parties[i]))
    }
  }

  // A report or a return records at most one search, and none if the party had already reported.
  // Either way, the outing has no report left to make.
  claim if succeeds and @subject is :report(at) | :back(at, _) {
    result.sheet.searches.size
        <= current.searches.size + (if has_reported(current, at) { 0 } else { 1 })
      and result.sheet.parties[at].outing?.has_reported != false
  }

  // The combined figure that's worked out for the form's note is the one that's recorded.
  claim if succeeds and @subject is :search(at, _) and sweeps_note(@fields[0]) is some(note) {
    note == "together {result.sheet.searches[at else current.searches.size].detection}%"
  }

  claim if succeeds
      and @subject is :report(at) | :back(at, _)
      and not has_reported(current, at)
      and sweeps_note(@fields[0]) is some(note) {
    note == "together {result.sheet.searches.get(current.searches.size)?.detection else 0}%"
  }

  var reader = Reader.new(@fields)
  match @subject {
    :area(at) => enter_area(current, at, edit reader)
    :leader(at) => enter_leader(current, at, edit reader)
    :party(at, opened) => enter_party(current, at, FormClock { local, opened, minute }, edit reader)
    :search(at, area) => enter_search(current, at, area, minute, edit reader)
    :report(at) => enter_report(current, at, minute, edit reader)
    :back(at, opened) => enter_return(current, at, FormClock { local, opened, minute }, edit reader)
  }
}

fn enter_area(take changed: Sheet, at: Size?, edit reader: Reader) -> Outcome {
  name = reader.name(others(changed.areas.map(area => area.name), at) + [off_map_name])
  area = Area {
    name,
    walk_there: reader.minutes(least: 0),
    search_time: reader.minutes(least: 1),
    walk_back: reader.minutes(least: 0),
    expected_detection: reader.number(1, 100),
  }

  entered = Item.area(at else changed.areas.size)
  if at is some(index) {
    changed.replace_area(index, area)
  } else {
    changed.add_area(area, read_estimates(changed.leaders.size, edit reader))
  }

  Outcome { sheet: changed, notice: "Entered the area {name}.", entered }
}

fn enter_leader(take changed: Sheet, at: Size?, edit reader: Reader) -> Outcome {
  name = reader.name(others(changed.leaders.map(leader => leader.name), at))
  leader = Leader { name, estimates: read_estimates(changed.place_count(), edit reader) }
  entered = Item.leader(at else changed.leaders.size)
  if at is some(index) { changed.replace_leader(index, leader) } else { changed.add_leader(leader) }
  Outcome { sheet: changed, notice: "Entered {name}'s estimates.", entered }
}

fn enter_party(take changed: Sheet, at: Size?, clock: FormClock, edit reader: Reader) -> Outcome {
  name = reader.name(others(changed.parties.map(party => party.name), at))
  cutoff = reader.deadline(clock)
  free_from = reader.optional_start(clock)
  party = Party { name, cutoff, free_from, pace: reader.number(10, 1000) }
  entered = Item.party(at else changed.parties.size)
  if at is some(index) { changed.replace_party(index, party) } else { changed.add_party(party) }
  caveat = if cutoff <= clock.minute { ", but its cutoff has already passed" } else { "" }
  Outcome { sheet: changed, notice: "Entered {name}{caveat}.", entered }
}

fn enter_search(
  take changed: Sheet,
  at: Size?,
  area: Size,
  minute: Time,
  edit reader: Reader,
) -> Outcome {
  detection = reader.detection()
  searched_by = reader.optional_name()
  entered = Item.search(at else changed.searches.size)
  if at is some(index) {
    changed.replace_search(index, Search { ..changed.searches[index], detection, searched_by })
  } else {
    changed.add_search(Search { area, detection, searched_by, recorded: minute })
  }

  notice = search_notice(changed.areas[area].name, detection)
  Outcome { sheet: changed, notice, entered }
}

fn enter_report(take changed: Sheet, party: Size, minute: Time, edit reader: Reader) -> Outcome {
  detection = reader.detection()
  changed.report(party, detection, minute)
  area = outing_area(changed, party)
  if detection == 0 {
    return Outcome { sheet: changed, notice: "No search of {area} was recorded." }
  }

  entered = Item.search(changed.searches.size - 1)
  Outcome { sheet: changed, notice: search_notice(area, detection), entered }
}

fn enter_return(current: Sheet, party: Size, clock: FormClock, edit reader: Reader) -> Outcome {
  is_back = "{current.parties[party].name} is back."
  var outcome = if current.parties[party].owes_report() {
    report = enter_report(current, party, clock.minute, edit reader)
    Outcome { ..report, notice: "{is_back} {report.notice}" }
  } else {
    Outcome { sheet: current, notice: is_back }
  }

  outcome.sheet.mark_back(party, reader.optional_start(clock))
  outcome
}

fn search_notice(area: Str, detection: Int) -> Text {
  if detection == 100 { "A perfect search rules out {area}." } else { "Nobody found in {area}." }
}

fn read_estimates(count: Size, edit reader: Reader) -> List<Estimate> {
  var estimates = List<Estimate>()
  for _ in 0..count { estimates.push(reader.estimate()) }
  estimates
}

fn others(take names: List<Text>, at: Size?) -> List<Text> {
  if at is some(index) { _ = names.remove(index) }
  names
}
