// The briefing, as plain text for the screen or for paper.
import unicode
import zone { Zone }
import ./notation { minutes_text, order_time_text, time_text }
import ./outing { Alert }
import ./outlook { Outlook }
import ./ranking { Assignment }
import ./sheet { Outing, Party, Time, is_too_far_ahead, max_hours_ahead }
import ./trip { Deadlines, Trip }

// How many assignments outside the plan are listed, for comparison.
const alternative_count = 5

pub fn briefing(outlook: Outlook, local: Zone) -> Text {
  has_party_out = outlook.sheet.has_party_out()
  (no_orders, no_alternatives) = if has_party_out {
    ("Every party is out.", "No other open area fits a party at the base before its cutoff.")
  } else {
    ("There are no parties.", "Nothing else fits before a cutoff.")
  }

  var sections: List<Text> = [
    local.format("SEARCH BRIEFING, %A %-d %B %Y, %H:%M (UTC%:z)\n", outlook.minute),
    section("ASSIGNMENTS", orders(outlook, local), no_orders),
    "WHERE THE WALKER MAY BE\n{chances(outlook)}",
    section("NEXT BEST", alternatives(outlook, local), no_alternatives),
    section("EMPTY SEARCHES", searches(outlook, local), "None so far."),
  ]
  if has_party_out {
    sections.insert(1, "PARTIES OUT\n{parties_out(outlook, local)}")
  }

  sections.join("\n")
}

fn section(title: Str, body: Str, if_empty: Str) -> Text {
  if body.is_empty() { "{title}\n{if_empty}\n" } else { "{title}\n{body}" }
}

// The earliest due comes first, and equals stay in the order of the parties.
fn parties_out(outlook: Outlook, local: Zone) -> Text {
  outlook.sheet.parties
    .filter_map(party => party.outing.map(outing => (copy party, outing)))
    .sorted_by(((_, outing)) => outing.trip.back)
    .map(((party, outing)) => party_out(outlook, party, outing, local))
    .join("\n")
}

// The lines are short enough for every time to have its date.
fn party_out(outlook: Outlook, party: Party, outing: Outing, local: Zone) -> Text {
  (area, trip, now) = (outlook.sheet.areas[outing.area], outing.trip, outlook.minute)
  times = [trip.leave, trip.arrive, trip.start_back, trip.back, party.cutoff].map(
    moment => order_time_text(moment, local, now)
  )
  deadline = order_time_text(trip.start_back_deadline(party, area), local, now)
  alert = Alert.of(party, outlook.sheet.areas, now).map(it => "\n  {it.text()}") else ""
  """
    {party.name}: out in {area.name}{alert}{cutoff_warning(party, local, now)}
      Left {times[0]}, arrive {times[1]}, start back {times[2]}.
      Due at base {times[3]}. CUTOFF {times[4]}.
      Start back before {deadline}, finished or not.
      {if outing.has_reported { "It has reported." } else { "It hasn't reported yet." }}

    """
}

fn orders(outlook: Outlook, local: Zone) -> Text {
  var blocks = outlook.plan.map(assignment => order(outlook, assignment, local))
  for at, party in outlook.sheet.parties {
    if party.outing is none and outlook.planned_for(at) is none {
      warning = cutoff_warning(party, local, outlook.minute)
      blocks.push("{party.name}: no assignment, as {outlook.idle_reason(at)}.{warning}\n")
    }
  }

  if wait_note(outlook, local) is some(note) { blocks.push("{note}\n") }
  blocks.join("\n")
}

pub fn wait_note(outlook: Outlook, local: Zone) -> Text? {
  from = time_text(try outlook.waits_from(), local, outlook.minute)
  "Chances per hour count waiting, so the hours run from {from}."
}

// Paper doesn't notice time passing, so this also says when it's too late to set out or to stay.
fn order(outlook: Outlook, assignment: Assignment, local: Zone) -> Text {
  (current, trip, now) = (outlook.sheet, assignment.trip, outlook.minute)
  (party, area) = (current.parties[assignment.party], current.areas[assignment.area])
  deadlines = Deadlines.of(party, area)
  cutoff = order_time_text(party.cutoff, local, now)
  success = assignment.success_text(current, outlook.odds)
  """
    {party.name}: search {area.name}{cutoff_warning(party, local, now)}
      {timetable_text(trip, local, now)}
      CUTOFF {cutoff}. Only set out before {order_time_text(deadlines.set_out, local, now)}.
      Start back before {order_time_text(deadlines.start_back, local, now)}, finished or not.
      Chance of success {success}, or {assignment.rate_text(current, outlook.odds)} per hour.
      Afterward, report the chance that you'd have spotted someone: ____%

    """
}

pub fn timetable_text(trip: Trip, local: Zone, now: Time) -> Text {
  times = [trip.leave, trip.arrive, trip.start_back, trip.back].map(
    moment => order_time_text(moment, local, now)
  )
  "Leave {times[0]}, arrive {times[1]}, start back {times[2]}, at base {times[3]}."
}

// A line to go below the party's name, if one is needed. The forms refuse such a cutoff, but a
// saved sheet may have one.
fn cutoff_warning(party: Party, local: Zone, minute: Time) -> Text {
  if not is_too_far_ahead(party.cutoff, minute) { return "" }
  cutoff = time_text(party.cutoff, local, minute)
  "\n  CHECK CUTOFF: {cutoff} is over {max_hours_ahead} hours away. Dates are Gregorian."
}

fn chances(outlook: Outlook) -> Text {
  (current, start, now) = (outlook.sheet, outlook.odds.start, outlook.odds.now)
  var rows: List<List<Text>> = [["Area", "Start", "Now"]]
  for place in 0..current.place_count() {
    rows.push([current.place_name(place), start.text(place), now.text(place)])
  }

  rows.push(["Total", start.total_text(), now.total_text()])
  source: Text = if current.leaders.is_empty() {
    "No leader has estimated yet, so every place started equal."
  } else {
    "Estimated by {current.leaders.map(leader => leader.name).join(", ")}."
  }

  "{unicode.format_table(rows, [:left, :right, :right])}{source}\n"
}

fn alternatives(outlook: Outlook, local: Zone) -> Text {
  var rows: List<List<Text>> = [["Party", "Area", "Per hour", "Success", "Takes", "Back at"]]
  for assignment in outlook.ranked {
    if rows.size > alternative_count { break }
    if not outlook.plan.has(assignment) { rows.push(assignment_cells(outlook, assignment, local)) }
  }

  if rows.size == 1 { return "" }
  unicode.format_table(rows, [:left, :left, :right, :right, :right, :right])
}

// The party, the area, the chance per hour and in all, how long it takes, and when it's back.
pub fn assignment_cells(outlook: Outlook, assignment: Assignment, local: Zone) -> List<Text> {
  current = outlook.sheet
  [
    current.parties[assignment.party].name,
    current.areas[assignment.area].name,
    assignment.rate_text(current, outlook.odds),
    assignment.success_text(current, outlook.odds),
    minutes_text(assignment.trip.minutes()),
    time_text(assignment.trip.back, local, outlook.minute),
  ]
}

fn searches(outlook: Outlook, local: Zone) -> Text {
  if outlook.sheet.searches.is_empty() { return "" }
  var rows: List<List<Text>> = [["Recorded", "Area", "Spot", "Searched by"]]
  for search in outlook.sheet.searches {
    rows.push([
      time_text(search.recorded, local, outlook.minute),
      outlook.sheet.areas[search.area].name,
      "{search.detection}%",
      search.searched_by else "",
    ])
  }

  unicode.format_table(rows, [:left, :left, :right])
}
