// The state of the interface, and what the coordinator can do to it. This module knows nothing
// about the screen, and uses no ports, so the caller says what time it is.
import zone { Zone }
import ./entry { Entry }
import ./notation
import ./outing { RadioCall, Refusal, leave_now }
import ./outlook { Outlook }
import ./ranking { Assignment, Task }
import ./sheet { Item, Sheet, Time }
import ./trip { Trip, is_timetable }

pub table Page | key: Char | title: Str {
  areas        | '1'       | "Areas"
  leaders      | '2'       | "Leaders"
  parties      | '3'       | "Parties"
  searches     | '4'       | "Searches"
  next         | '5'       | "Next"
  briefing     | '6'       | "Briefing"
}

pub type App {
  // The app is copied before each event, which a Frozen makes cheap.
  pub readonly outlook: Frozen<Outlook>,
  pub readonly zone: Zone,
  // True if the time isn't the real one.
  pub has_exercise_clock: Bool = false,
  pub page: Page = :areas,
  pub selected_place: Size = 0,
  pub selected_leader: Size = 0,
  pub selected_party: Size = 0,
  pub selected_search: Size = 0,
  pub selected_assignment: Size = 0,
  // The form that's open.
  pub entry: Entry? = none,
  // What will be deleted if the coordinator confirms it.
  pub readonly removal: Item? = none,
  // Who will be sent where if the coordinator confirms it, wherever the selection moves meanwhile.
  pub readonly sending: Task? = none,
  // What was done last.
  pub notice: Text = "",
  pub readonly is_saved: Bool = true,
  pub save_problem: Text? = none,
}
  // Whatever changes the sheet also marks it to be saved.
  claim every method except [mark_saved] {
    if @is_saved {
      old @is_saved and identical(@outlook.sheet, (old @outlook).sheet)
    }
  }

pub fn App.new(take sheet: Sheet, take local: Zone, now: Moment) -> App {
  App { outlook: Frozen.of(Outlook.of(sheet, minute_of(now))), zone: local }
}

pub fn minute_of(now: Moment) -> Time {
  claim result <= now < result + 1m

  now.round_down(1m)
}

// Assignments go stale as time passes, so call this before showing any.
pub fn App.set_time(edit self, now: Moment) {
  claim @outlook.minute <= now < @outlook.minute + 1m
  claim identical(@outlook.sheet, (old self).outlook.sheet)

  // An assignment stays selected for as long as it's ranked, wherever its row moves to.
  claim if (old self).chosen_assignment() is some(chosen)
      and @outlook.ranked.any(other => other.task() == chosen.task()) {
    @chosen_assignment() is some(kept) and kept.task() == chosen.task()
  }

  minute = minute_of(now)
  if minute == @outlook.minute { return }

  before = @chosen_assignment()?.task()
  @outlook = Frozen.of(Outlook.of(copy @outlook.sheet, minute))
  followed = before else return
  if @outlook.ranked.find_where(other => other.task() == followed) is some(row) {
    @selected_assignment = row
  } else if @page is :next {
    (party, area) = (@outlook.sheet.parties[followed.party], @outlook.sheet.areas[followed.area])
    @notice = "{area.name} no longer fits before {party.name}'s cutoff. The selection has moved."
  }
}

// The assignment whose row is selected, on the page of the ranking.
pub fn App.chosen_assignment(self) -> Assignment? { @outlook.ranked.get(@selected_assignment) }

pub fn App.time_text(self, moment: Moment) -> Text {
  notation.time_text(moment, @zone, @outlook.minute)
}

// Saves the open form and closes it, or else marks its first mistake.
pub fn App.submit(edit self) {
  edit open = @entry else return
  outcome = open.applied_to(@outlook.sheet, @zone, @outlook.minute) catch mistake {
    open.mistake = mistake
    return
  }

  before = @outlook
  @entry = none
  @change(take outcome.sheet)
  @notice = @saved_notice(outcome.notice, outcome.entered, before.value)
  if outcome.entered is some(item) { @select(item) }
}

// The form's own line, then how a search moved its area's chance, and then any radio calls.
fn App.saved_notice(self, take notice: Text, entered: Item?, before: Outlook) -> Text {
  if entered is some(:search(at)) {
    area = @outlook.sheet.searches[at].area
    notice += " It was {before.odds.now.text(area)}, and is {@outlook.odds.now.text(area)}."
  }

  calls = @radio_calls(before.sheet)
  if calls.is_empty() { notice } else { "{notice}\n{calls.join(" ")}" }
}

// A party only knows the time on its paper, so it has to be told of an earlier one.
fn App.radio_calls(self, before: Sheet) -> List<Text> {
  var calls = List<Text>()
  for at in 0..before.parties.size {
    call = RadioCall.of(at, before, @outlook.sheet, @outlook.minute) else continue
    calls.push(call.text(@outlook.sheet.parties, @zone, @outlook.minute))
  }

  calls
}

fn App.select(edit self, item: Item) {
  match item {
    :area(at) => @selected_place = at
    :leader(at) => @selected_leader = at
    :party(at) => @selected_party = at
    :search(at) => @selected_search = at
  }
}

pub fn App.ask_for_report(edit self, at: Size) {
  party = @outlook.sheet.parties[at]
  if party.outing is none {
    @notice = "{party.name} isn't out."
  } else if party.owes_report() {
    @entry = Entry.for_report(@outlook.sheet, at)
  } else {
    @notice = "{party.name} has already reported. Make any correction on page 4."
  }
}

pub fn App.ask_about_return(edit self, at: Size) {
  party = @outlook.sheet.parties[at]
  if party.outing is none {
    @notice = "{party.name} isn't out."
  } else {
    @entry = Entry.for_return(@outlook.sheet, at, @outlook.minute)
  }
}

pub fn App.describe(self, item: Item) -> Text {
  current = @outlook.sheet
  match item {
    :area(at) => "the area {current.areas[at].name}"
    :leader(at) => "{current.leaders[at].name}'s estimates"
    :party(at) => "the party {current.parties[at].name}"
    :search(at) => {
      search = current.searches[at]
      "the {search.detection}% search of {current.areas[search.area].name}"
    }
  }
}

pub fn App.ask_to_remove(edit self, item: Item) {
  current = @outlook.sheet
  if item is :party(at) and current.parties[at].outing is not none {
    @notice = "{current.parties[at].name} is out, and can't be deleted until it's back."
  } else if item is :area(at) and current.party_out_in(at) is some(party) {
    @notice = "That area can't be deleted until {current.parties[party].name} is back from it."
  } else if item is :area(at) and current.search_count(at) > 0 {
    @notice = "That area has been searched. Delete its searches first, on page 4."
  } else {
    @removal = item
  }
}

pub fn App.cancel_removal(edit self) { @removal = none }

pub fn App.confirm_removal(edit self) {
  item = @removal.take() else return
  var changed = copy @outlook.sheet
  match item {
    :area(at) => changed.remove_area(at)
    :leader(at) => {
      changed.remove_leader(at)
      @selected_leader = max(at - 1, 0)
    }
    :party(at) => changed.remove_party(at)
    :search(at) => changed.remove_search(at)
  }

  @notice = "Deleted {@describe(item)}."
  @change(changed)
}

// The timetable that the party would have if it left now. This fails with a Refusal if it can't.
pub fn App.trip_for(self, task: Task) -> Trip {
  current = @outlook.sheet
  leave_now(current.parties[task.party], current.areas[task.area], @outlook.minute)
}

pub fn App.refusal_text(self, task: Task, refusal: Refusal) -> Text {
  reason: Text = match refusal {
    :doubtful_cutoff => "it has CHECK CUTOFF. Correct that on page 3"
    :not_free(until) => "it's free from {@time_text(until)}"
    :too_late => "it wouldn't be back before its cutoff"
  }

  "{@outlook.sheet.parties[task.party].name} can't be sent, as {reason}."
}

pub fn App.ask_to_send(edit self, task: Task) {
  _ = @trip_for(task) catch refusal {
    @notice = @refusal_text(task, refusal)
    return
  }

  @sending = task
}

pub fn App.cancel_sending(edit self) { @sending = none }

pub fn App.confirm_sending(edit self) {
  // Only the party that was asked about is sent, to that area, in this minute, and if it's in time.
  claim @outlook.sheet.parties.size == (old @outlook).sheet.parties.size
  claim every i, before in (old @outlook).sheet.parties {
    @outlook.sheet.parties[i] == before
      or (@outlook.sheet.parties[i].outing is some(sent)
        and old @sending == Task { party: i, area: sent.area }
        and sent.trip.leave == @outlook.minute
        and before.cutoff <= @outlook.minute + 72h
        and is_timetable(sent.trip, before, @outlook.sheet.areas[sent.area], @outlook.minute))
  }

  task = @sending.take() else return
  timetable = @trip_for(task) catch refusal {
    @notice = @refusal_text(task, refusal)
    return
  }

  var changed = copy @outlook.sheet

  // allow(slow-guard): each sending checks once that nobody is searching the area.
  changed.send(task.party, task.area, timetable)
  (party, area) = (changed.parties[task.party], changed.areas[task.area])
  @notice = "Sent {party.name} to {area.name}. It's due at {@time_text(timetable.back)}."
  @change(changed)
}

fn App.change(edit self, take changed: Sheet) {
  @outlook = Frozen.of(Outlook.of(changed, @outlook.minute))
  @is_saved = false
}

pub fn App.mark_saved(edit self) { (@is_saved, @save_problem) = (true, none) }
