// A sheet, with all that follows from it in one minute. The screen and the briefing show only this.
import graph
import ./exact { nat }
import ./odds { Odds, is_ruled_out }
import ./ranking { Assignment, has_head_start, is_best_first, is_rated, is_sound, rank, rate_ratio }
import ./sheet { Sheet, Time }
import ./trip { Trip }

pub type Outlook {
  pub readonly sheet: Sheet,
  pub readonly minute: Time,
  pub readonly odds: Odds,
  pub readonly ranked: List<Assignment>,
  // What to do next: at most one assignment for each party, with the best first.
  pub readonly plan: List<Assignment>,
}
  // Nothing is suggested unless the party can walk there, search and return before its cutoff.
  // Nor is it if the party is out, or another is still searching the area.
  claim every assignment in @ranked { is_sound(assignment, @sheet, @minute) }
  claim every assignment in @plan { is_sound(assignment, @sheet, @minute) }

  // The best chance of success per hour comes first.
  claim is_best_first(@ranked, @sheet, @odds) and is_best_first(@plan, @sheet, @odds)
  claim every assignment in @ranked { is_rated(assignment, @sheet, @odds) }
  claim every assignment in @plan { is_rated(assignment, @sheet, @odds) }

  // Of two equally fast parties, the one that can leave sooner ranks higher for an area.
  claim every i in 0..@ranked.size {
    every j in 0..i { not has_head_start(@ranked[i], @ranked[j], @sheet) }
  }

  // Whatever their paces, no area goes to a party while an idle one would be back from it sooner.
  claim every option in @ranked { not is_passed_over(option, @plan) }

  // So a party with a head start isn't left idle while the other is given that area. This follows
  // from the claim above, and is kept because it's the coordinator's rule (NOTES.md, rule 6).
  claim every option in @ranked {
    every chosen in @plan {
      if has_head_start(option, chosen, @sheet) {
        any other in @plan { other.party == option.party }
      }
    }
  }

  // No party is sent to two areas, and no two parties to one.
  claim has_no_clash(@plan)

  // Only a perfect search makes a place read as 0%.
  claim @odds.now.parts.size == @sheet.areas.size + 1 and every place in 0..=@sheet.areas.size {
    (@odds.now.parts[place] == 0) == is_ruled_out(@sheet.searches, place)
  }

spec fn has_no_clash(plan: [Assignment]) -> Bool {
  every i in 0..plan.size {
    every j in 0..i {
      plan[i].party != plan[j].party and plan[i].area != plan[j].area
    }
  }
}

// The plan compares assignments to within this fraction of the best one.
const resolution: u32 = 1 << 30

pub fn Outlook.of(take sheet: Sheet, minute: Time) -> Outlook {
  claim identical(result.sheet, sheet) and result.minute == minute
  claim result.odds == Odds.of(sheet) and result.ranked == rank(sheet, result.odds, minute)

  chances = Odds.of(sheet)
  ranked = rank(sheet, chances, minute)
  proof ranking.head_starts_count(ranked, sheet, chances, minute)
  plan = accept(ranked, hand_over(ranked, propose(sheet, chances, ranked)))
  Outlook { sheet, minute, odds: chances, ranked, plan }
}

pub fn Outlook.planned_for(self, party: Size) -> Assignment? {
  @plan.first_where(assignment => assignment.party == party)
}

// The time from which "per hour" is counted, or none if no ranked assignment has to wait.
pub fn Outlook.waits_from(self) -> Moment? {
  @ranked.first_where(assignment => assignment.hours_from < assignment.trip.leave)?.hours_from
}

// Counts the pairs of a party and an area that aren't ranked because they'd be back too late.
pub fn Outlook.too_late_count(self) -> Size {
  var open_areas = 0
  for area in 0..@sheet.areas.size {
    if ranking.is_open(area, @sheet, @odds) { open_areas += 1 }
  }

  open_areas * @sheet.parties.count(party => party.outing is none) - @ranked.size
}

// Says why a party that's at the base has no assignment in the plan.
pub fn Outlook.idle_reason(self, party: Size) -> Text {
  if @sheet.parties[party].cutoff <= @minute {
    "its cutoff has passed"
  } else if @ranked.any(assignment => assignment.party == party) or @is_kept_out(party) {
    "others cover its areas"
  } else {
    "no open area fits in time"
  }
}

// True if the party would be ranked for an area, were another not searching it.
fn Outlook.is_kept_out(self, party: Size) -> Bool {
  @sheet.parties.any(other => {
    other.unreported_area() is some(area)
      and not @odds.weights[area].is_zero()
      and Trip.plan(@sheet.parties[party], @sheet.areas[area], @minute) is not none
  })
}

// Pairs parties with areas so that their chances per hour add up to the most. Just going down the
// ranking could give away the one area that a party with an early cutoff can still reach.
fn propose(sheet: Sheet, chances: Odds, ranked: [Assignment]) -> List<Assignment> {
  claim every assignment in result { ranked.has(assignment) }

  // Any assignment costs less than a pair that isn't ranked, which stands for staying at the base.
  var costs = List.filled(sheet.parties.size * sheet.areas.size, resolution + 1)
  for assignment in ranked {
    (ours, best) = rate_ratio(assignment, ranked[0], sheet, chances)
    division = ours.mul(nat(resolution)).div_rem(best) else panic("the best has some chance")
    gain = division.quotient.to_u64() else panic("none beats the best")
    costs[assignment.party * sheet.areas.size + assignment.area] = resolution - u32(gain)
  }

  areas = graph.min_cost_assignment(sheet.parties.size, sheet.areas.size, costs)
  ranked.filter(assignment => areas[assignment.party] == u32(assignment.area))
}

// True if the option's party is idle, though it would be back from its area sooner than the party
// that's sent there.
spec fn is_passed_over(option: Assignment, plan: [Assignment]) -> Bool {
  (every chosen in plan { chosen.party != option.party }) and any chosen in plan {
    chosen.area == option.area and option.trip.back < chosen.trip.back
  }
}

// At the proposal's resolution, all parties look alike for a very unlikely area. So this hands each
// area to any idle party that would be back sooner. It ends, as each swap brings a return forward.
fn hand_over(ranked: [Assignment], take plan: List<Assignment>) -> List<Assignment> {
  proved require every chosen in plan { ranked.has(chosen) }

  claim every chosen in result { ranked.has(chosen) }
  claim every option in ranked { not is_passed_over(option, result) }

  loop {
    var has_changed = false
    for option in ranked {
      if plan.any(chosen => chosen.party == option.party) { continue }
      at = plan.find_where(chosen => {
        chosen.area == option.area and option.trip.back < chosen.trip.back
      }) else continue

      plan[at] = option
      has_changed = true
    }

    // A party that lost its area may now be the sooner one for another.
    if not has_changed { return plan }
  }
}

// Puts the proposed assignments in the order of the ranking.
fn accept(ranked: [Assignment], proposed: [Assignment]) -> List<Assignment> {
  claim has_no_clash(result)
  claim result == ranked.filter(assignment => proposed.has(assignment))

  var plan = List<Assignment>()
  for assignment in ranked {
    if not proposed.has(assignment) { continue }

    // The library doesn't claim that it uses each area once.
    if plan.any(other => other.party == assignment.party or other.area == assignment.area) {
      panic("the proposal has a clash")
    }

    plan.push(assignment)
  }

  plan
}
