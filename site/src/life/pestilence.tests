// Strikes generated countries, and compares what happens with a plain model. The model uses nothing
// of rules/pestilence, or of the frontier's ranking.
import random
import ../helpers/countries { meddle, run, scattered, settled }
import ../helpers/plain_fields { Field, boundaries, expect_boundaries_stand, fields_in, joined_by }
import ../rules/register { Strip, Tenure }
import ./country { Country }
import ./past { Past }

fn held_by(fields: [Field], households: [Size]) -> Int {
  fields.sum(field => if field.is_held_by(households) { field.area } else { 0 })
}

// In quarter points, on today's ground.
fn best_lot_in(country: Country, number: Size) -> Int {
  (furlong, assart) = (country.land.furlongs[number], country.frontier.assarts[number])
  var plot = copy assart.plot, best = -1_000_000
  plot.appraise(country.terrain)
  for lot in plot.lots {
    if country.land.ridges[furlong.first_ridge + lot.from].deed is none { continue }
    walk = country.land.ways.points[furlong.way].walk
      + assart.gate.walk
      + assart.gate.headland[(lot.from + lot.to) / 2]
    best = max(best, lot.yield * 4 - walk)
  }

  best
}

// The households that would be left in a village, and then everyone's fields.
fn foretell(country: Country, village: Size) -> (List<Size>, List<(Strip, Tenure)>) {
  everyone = country.people.present.filter(id => country.people.households[id].village == village)
  var fields = fields_in(country), left = copy everyone
  while left.size * 2 > everyone.size or 0 < left.size < 4 {
    poorest = left.min_by(id => (held_by(fields, [id]), country.people.households[id].began, id))
    left.retain(id => id != poorest)
  }

  most = held_by(fields, left)
  var furlongs = List
    .filled_by(country.land.furlongs.size, it => Size(it))
    .filter(it => country.frontier.assarts[it].village == village)
    .sorted_by(it => (best_lot_in(country, it), it))
  while held_by(fields, everyone) > most {
    worst = furlongs.remove(0)
    for edit field in fields {
      if field.furlong == worst { field.tenure = :pasture }
    }
  }

  loop {
    vacant = fields.filter(it => it.is_held_by(everyone) and not it.is_held_by(left))
    largest = vacant.min_by(it => (-it.area, it.age)) else break
    taker = left.min_by(id => (held_by(fields, [id]), id)) else panic("somebody is left")
    for edit field in fields {
      if field.age == largest.age { field.tenure = :plowland(taker) }
    }
  }

  (left, joined_by(left, fields))
}

fn expect_foretold(edit country: Country, village: Size) {
  before = copy country
  country.strike(country.villages[village].green) catch _ { panic("it's inhabited") }
  (left, fields) = foretell(before, village)
  expect country.people.of_village(village) == left
  expect fields_in(country).map(field => (field.strip, field.tenure)) == fields

  for id, household in country.people.households {
    expect country.people.present.has(id) == (household.ends > country.year)
    if household.village != village { expect household == before.people.households[id] }
  }

  struck = country.villages[village]
  expect struck.houses_in(country.year) == left.size
  expect struck.houses_in(country.year - 1) == before.villages[village].houses_in(country.year - 1)
  expect (struck.desertion?.year == country.year) == left.is_empty()
  expect country.land.deeds.starts_with(before.land.deeds)
  expect boundaries(country) == boundaries(before)
}

// Only pasture is plowed again, and that's all that ever becomes of it.
fn expect_pasture_kept_whole(country: Country) {
  var latest = List.filled(country.land.ridges.size, -1)
  for id, deed in country.land.deeds {
    for at in deed.strip.from..deed.strip.to {
      if country.land.deeds.get(latest[at]) is some(last) and last.tenure == :pasture {
        expect deed.cause == :plowed_again(latest[at]) and deed.strip == last.strip
      } else {
        expect deed.cause is not :plowed_again(_)
      }

      latest[at] = id
    }
  }
}

test "in any country, each pestilence does what the plain model says" (seed: u16) {
  set_time_limit(3m)
  var rng = random.new(seed), country = scattered(seed, 160)
  for _ in 0..5 {
    meddle(edit country, edit rng) catch _ {}

    // The largest is the likeliest to live on, and so to be struck again with pasture of its own.
    sizes = country.villages.map(village => village.houses_in(country.year))
    village = if rng.chance(0.7) { sizes.find(sizes.max() else 0) } else { rng.below(sizes.size) }
    if village is some(id) and sizes[id] > 0 { expect_foretold(edit country, id) }
    run(edit country, rng.between(1, 25))
    expect_boundaries_stand(country)
  }

  expect_pasture_kept_whole(country)
  for at, ridge in country.land.ridges {
    village = country.frontier.assarts[ridge.furlong].village
    expect country.lanes_home(at).last() == country.villages[village].green
    if country.land.tenure_of(at) is :plowland(owner) {
      expect country.people.of_village(village).has(owner)
      expect country.villages[village].desertion is none
    }
  }
}

test "a large village is struck year after year, until it's deserted" {
  set_time_limit(3m)
  var country = settled(each(1, 3), 500), strikes = 0
  while country.villages[0].desertion is none {
    expect_foretold(edit country, 0)
    run(edit country, 1)
    strikes += 1
  }

  expect strikes >= 2
  expect_pasture_kept_whole(country)
}
