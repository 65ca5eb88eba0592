// The tests' own plain, exact version of the rules. It's written from the spec, and calls none of
// the code that it checks.
import big { Integer }
import ./sheet { Area, Party, Percent, Sheet }

pub type Figure = Decimal(8)

pub fn exact(n: Int) -> Integer { Integer.from_int(n) }

// Weights that are to each other as the averages of the leaders' shares are.
pub fn consensus(valley: Sheet) -> List<Integer> {
  List.filled_by(valley.areas.size + 1, place => {
    var sum = exact(if valley.leaders.is_empty() { 1 } else { 0 })
    for i, leader in valley.leaders {
      var share = exact(leader.estimates[place])
      for j, other in valley.leaders {
        if j != i { share = share.mul_int(other.estimates.sum()) }
      }

      sum = sum.add(share)
    }

    sum
  })
}

// The same, after the searches.
pub fn posterior(valley: Sheet) -> List<Integer> {
  var weights = consensus(valley)
  for search in valley.searches {
    for place in 0..weights.size {
      missed = if place == search.area { 100 - search.detection } else { 100 }
      weights[place] = weights[place].mul_int(missed)
    }
  }

  weights
}

pub fn total(weights: [Integer]) -> Integer {
  var sum = exact(0)
  for weight in weights { sum = sum.add(weight) }
  sum
}

// The Spot % that several sweeps come to. Each one spots its share of what the earlier ones missed.
pub fn together(sweeps: [Percent]) -> Int {
  var spotted = exact(0), whole = exact(1)
  for sweep in sweeps {
    spotted = spotted.mul_int(100).add(whole.sub(spotted).mul_int(sweep))
    whole = whole.mul_int(100)
  }

  rounded = spotted.mul_int(100).div_rounded(whole, :half_up) else panic("it's not 0")
  if rounded == exact(100) and spotted != whole { return 99 }
  rounded.to_int() else panic("it's at most 100")
}

// How long the party takes to walk there, to search and to walk back.
pub fn legs(party: Party, area: Area) -> [Duration; 3] {
  [leg(area.walk_there, party), leg(area.search_time, party), leg(area.walk_back, party)]
}

fn leg(listed: Int, party: Party) -> Duration { 1m * ((listed * party.pace + 99) / 100) }

pub fn departure(party: Party, now: Moment) -> Moment { max(now, party.free_from else now) }

// Each party at the base with each area that has some chance and that nobody is searching, and when
// the party would be back.
pub fn pairs(valley: Sheet, now: Moment) -> List<(Size, Size, Moment)> {
  weights = posterior(valley)
  unreported = valley.parties.filter_map(party => party.outing).filter(it => not it.has_reported)
  var found = List<(Size, Size, Moment)>()
  for p, party in valley.parties {
    for a, area in valley.areas {
      [there, search, walk_back] = legs(party, area)
      back = departure(party, now) + there + search + walk_back
      is_barred = party.outing is not none or unreported.any(outing => outing.area == a)
      if not weights[a].is_zero() and not is_barred { found.push((p, a, back)) }
    }
  }

  found
}

// Those of them that fit.
fn options(valley: Sheet, now: Moment) -> List<(Size, Size, Moment)> {
  pairs(valley, now).filter(((party, _, back)) => back < valley.parties[party].cutoff)
}

// When each ranked assignment leaves, with the earliest first.
pub fn departures(valley: Sheet, now: Moment) -> List<Moment> {
  options(valley, now).map(option => departure(valley.parties[option.0], now)).sorted()
}

// The chance of success is `success` percent over the total weight. There are `minutes` from the
// earliest departure of any ranked assignment until this one is back.
pub data Choice { party: Size, area: Size, success: Integer, minutes: Int }

// The best per hour comes first.
pub fn ranking(valley: Sheet, now: Moment) -> List<Choice> {
  (weights, leaving) = (posterior(valley), departures(valley, now))
  var ranked = List<Choice>()
  for (party, area, back) in options(valley, now) {
    success = weights[area].mul_int(valley.areas[area].expected_detection)
    minutes = (back - leaving[0]) / 1m
    first_worse = ranked.find_where(other => {
      other.success.mul_int(minutes).compare(success.mul_int(other.minutes)) < 0
    })

    ranked.insert(first_worse else ranked.size, Choice { party, area, success, minutes })
  }

  ranked
}

// The chance of success per hour of each ranked assignment, by its party and its area.
pub fn rates(valley: Sheet, now: Moment) -> Map<(Size, Size), F64> {
  certain = total(posterior(valley)).mul_int(100)
  Map.of(ranking(valley, now), choice => {
    chance = choice.success.divide_to_float(certain) else panic("it's at most 1")
    ((choice.party, choice.area), chance * 60.0 / F64(choice.minutes))
  })
}

// The chance of success per hour, and then in all, as they should be shown.
pub fn Choice.figures(self, valley: Sheet) -> Text {
  sum = total(posterior(valley))
  "{percent(@success.mul_int(60), sum.mul_int(@minutes))} {percent(@success, sum)}"
}

fn percent(numerator: Integer, denominator: Integer) -> Text {
  rounded = numerator.mul_int(100).div_rounded(denominator, :half_up) else panic("it's not 0")
  hundredths = rounded.to_int() else panic("it's at most 6000%")
  if hundredths == 0 { "<0.01%" } else { "{hundredths / 100}.{(hundredths % 100).zero_pad(2)}%" }
}

pub fn read_figure(text: Str) -> Figure {
  Figure.read(text.trim_suffix("%")) else panic("{text} isn't a number")
}

// Reads one column of percentages from a table: one for each place, and then their total.
pub fn column(shown: Str, valley: Sheet, from_end: Size) -> List<Figure> {
  (valley.areas.map(area => area.name) + ["Off the map", "Total"]).map(name => {
    row = shown.lines().first_where(line => line.starts_with("{name} ")) else panic("no {name}")
    figures = row.words().filter(word => word.ends_with("%"))
    read_figure(figures[figures.size - from_end])
  })
}

// True if the figures total 100 and say so, each is less than a tenth of a point from its weight's
// share, and only a weight of zero reads as 0%.
pub fn is_column_of(figures: [Figure], weights: [Integer]) -> Bool {
  sum = total(weights)
  for place, weight in weights {
    error = sum.mul_int(figures[place].units).sub(weight.mul_int(Figure(100).units))
    if error.abs().compare(sum.mul_int(Figure(0.1).units)) >= 0 { return false }
    if (figures[place] == 0) != weight.is_zero() { return false }
  }

  figures[..weights.size].sum() == 100 and figures[weights.size] == 100
}
