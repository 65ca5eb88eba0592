// Where the walker is likely to be. A *weight* is proportional to a place's probability. Weights
// are exact whole numbers of any size, so no chance is ever rounded away.
part proofs/odds

import big { Nat }
import ./exact { nat }
import ./shares { Shares, is_rounding_of, sum_of }
import ./sheet { Leader, Search, Sheet }

// What follows from a sheet's estimates and searches, for each place.
pub data Odds { weights: List<Nat>, total: Nat, start: Shares, now: Shares }

pub fn Odds.of(sheet: Sheet) -> Odds {
  claim result.weights.size == sheet.place_count()
  claim result.start.parts.size == sheet.place_count()
  claim result.now.parts.size == sheet.place_count()
  claim result.weights == revised(consensus(sheet), sheet.searches)
  claim result.total.value() == result.weights.sum(weight => weight.value())

  // What's shown is the exact chances, rounded.
  claim is_rounding_of(result.start, consensus(sheet))
    and is_rounding_of(result.now, result.weights)

  // A place is shown as 0% only if a perfect search has ruled it out, however often it's searched.
  claim every place in 0..sheet.place_count() {
    (result.now.parts[place] == 0) == is_ruled_out(sheet.searches, place)
  }

  prior = consensus(sheet)
  weights = revised(prior, sheet.searches)
  Odds { start: Shares.of(prior), now: Shares.of(weights), total: sum_of(weights), weights }
}

pub spec fn is_ruled_out(searches: [Search], place: Int) -> Bool {
  any search in searches { search.area == place and search.detection == 100 }
}

// The chance that every one of these searches would come back empty if the walker were at `place`,
// times 100 for each search.
pub spec fn likelihood(searches: [Search], place: Int) -> Int {
  claim result >= 0
  claim (result == 0) == is_ruled_out(searches, place)

  last = searches.last() else return 1
  earlier = likelihood(searches[..searches.size - 1], place)
  earlier * if last.area == place { 100 - last.detection } else { 100 }
}

pub fn revised(prior: [Nat], searches: [Search]) -> List<Nat> {
  claim result.size == prior.size

  // Bayes' rule: the posterior is proportional to the prior times the likelihood.
  claim every place in 0..prior.size {
    result[place].value() == prior[place].value() * likelihood(searches, place)
  }

  List.filled_by(prior.size, place => revised_weight(prior[place], place, searches))
}

fn revised_weight(prior: Nat, place: Size, searches: [Search]) -> Nat {
  claim result.value() == prior.value() * likelihood(searches, place)

  var weight = copy prior
  for search in searches {
    spotted = if search.area == place { search.detection } else { 0 }
    weight = weight.mul(nat(100 - spotted))
  }

  weight
}

// A total to which every leader's estimates can be scaled without rounding.
pub spec fn common_total(leaders: [Leader]) -> Int {
  last = leaders.last() else return 1
  common_total(leaders[..leaders.size - 1]) * last.estimates.sum()
}

// A leader's estimate for a place, once all of theirs are scaled to add up to `total`.
pub spec fn scaled(leader: Leader, place: Int, total: Int) -> Int {
  own_total = leader.estimates.sum()
  if own_total <= 0 { 0 } else { (leader.estimates.get(place) else 0) * (total / own_total) }
}

// A place's weight before any search: the sum of the leaders' scaled estimates for it.
pub spec fn starting_weight(leaders: [Leader], place: Int) -> Int {
  if leaders.size == 0 { 1 } else { pooled(leaders, place, common_total(leaders)) }
}

spec fn pooled(leaders: [Leader], place: Int, total: Int) -> Int {
  leaders.sum(leader => scaled(leader, place, total))
}

// Every leader has the same say: their scaled estimates keep their own proportions exactly, and
// come to the same total as anyone else's, whatever numbers they used.
pub proof fn every_leader_has_the_same_say(sheet: Sheet, at: Size) {
  require at < sheet.leaders.size

  spec leader = sheet.leaders[at]
  spec total = common_total(sheet.leaders)
  claim range_list(0, sheet.areas.size + 1).sum(place => scaled(leader, place, total)) == total
  claim every place, estimate in leader.estimates {
    scaled(leader, place, total) * leader.estimates.sum() == estimate * total
  }

  total_is_common(sheet.leaders)
  sum_scaled(
    range_list(0, sheet.areas.size + 1),
    total / leader.estimates.sum(),
    place => leader.estimates.get(place) else 0,
    place => scaled(leader, place, total),
  )
}

// The average of the leaders' estimates, after each leader's are scaled to the same total. With no
// leaders, every place counts equally.
pub fn consensus(sheet: Sheet) -> List<Nat> {
  claim result.size == sheet.place_count()
  claim every weight in result { weight.value() > 0 }
  claim every place in 0..result.size {
    result[place].value() == starting_weight(sheet.leaders, place)
  }

  if sheet.leaders.is_empty() { return List.filled(sheet.place_count(), nat(1)) }

  // This adds fractions, which are kept over a common denominator.
  var weights = List.filled(sheet.place_count(), nat(0)), denominator = nat(1)
  for at, leader in sheet.leaders {
    invariant weights.size == sheet.place_count() and denominator.value() > 0
    invariant denominator.value() == common_total(sheet.leaders[..at])
    invariant every place in 0..weights.size {
      weights[place].value() == pooled(sheet.leaders[..at], place, denominator.value())
    }

    invariant if at > 0 {
      every weight in weights { weight.value() > 0 }
    }

    total = nat(leader.estimates.sum())
    for place, estimate in leader.estimates {
      invariant every done in 0..place { weights[done].value() > 0 }
      invariant every done in 0..place {
        weights[done].value()
          == pooled(sheet.leaders[..at + 1], done, denominator.value() * total.value())
      }

      invariant every left in place..weights.size {
        weights[left].value() == pooled(sheet.leaders[..at], left, denominator.value())
      }

      proof pool_one_more(sheet.leaders, at, place)
      weights[place] = weights[place].mul(total).add(denominator.mul(nat(estimate)))
    }

    denominator = denominator.mul(total)
  }

  weights
}

pub fn leader_shares(leader: Leader) -> Shares {
  require not leader.estimates.is_empty()

  claim is_rounding_of(result, leader.estimates.map(n => nat(n)))

  Shares.of(leader.estimates.map(n => nat(n)))
}
