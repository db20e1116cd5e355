import shading { vec2 }
import ../helpers/countries { run, scattered }
import ../helpers/registers { past_in }
import ../helpers/terrains { level_loam }
import ../land/terrain { Brush, Ground }
import ./country { Country }
import ./descent { Descent }

fn on_level_loam(years: Int) -> Country {
  var country = Country(1, level_loam())
  country.found(vec2(256, 160)) catch _ { panic("the place should suit a hamlet") }
  run(edit country, years)
  country
}

// On an even slope, each rod takes the same `effort`, so this measures a walk on the map. Each
// lane, the gate's track and the headland are counted to the whole rod.
fn paced_out(country: Country, ridge: Size, effort: F32 = 1) -> Int {
  furlong = country.land.ridges[ridge].furlong
  (gate, end) = (country.land.furlongs[furlong].gate, country.frontier.assarts[furlong].gate.end)
  var headland: F32 = 0
  for at in min(gate, ridge)..max(gate, ridge) {
    headland += (country.point_on(at, 1, end) - country.point_on(at, 0, end)).length()
  }

  way = [country.point_on(gate, 0, end)] + country.lanes_home(ridge)
  legs = List.filled_by(way.size - 1, k => (way[k + 1] - way[k]).length())
  legs.sum(leg => (leg * effort).round().to_int_clamped(1, 1000))
    + (headland * effort).round().to_int_clamped(0, 1000)
}

test "the walk to a ridge is the lanes, the gate's track and the headland" {
  country = on_level_loam(400)
  expect country.land.ways.points.any(point => point.walk > 60)
  expect country.frontier.assarts.any(assart => assart.gate.walk > 10)
  for at, ridge in country.land.ridges {
    expect country.frontier.walk_to(country.land, ridge.furlong, at) == paced_out(country, at)
  }
}

// A slope of one in ten makes each rod a fifth longer. A leg that comes to almost half a rod may
// round either way.
test "in any country on a slope, each walk is as long as its way on the map" (seed: u16) {
  set_time_limit(3m)
  var country = Country(seed, Terrain.of(at => Ground { height: at.x * 0.06 + at.y * 0.08 }))
  country.found(vec2(256, 160))
  run(edit country, 100)
  expect country.land.furlongs.size > 3
  for at, ridge in country.land.ridges {
    expect paced_out(country, at, effort: 1.1995)
      <= country.frontier.walk_to(country.land, ridge.furlong, at)
      <= paced_out(country, at, effort: 1.2005)
  }
}

test "a touched field gives the walk to its middle, whichever of its ridges is touched" {
  country = on_level_loam(400)
  past = past_in(country.land, country.year)
  for field in past.fields() {
    Strip { from, to } = country.land.deeds[field].strip
    for ridge in [from, to - 1] {
      expect Descent.of(country, past, ridge)?.walk == paced_out(country, (from + to) / 2)
    }
  }
}

test "no ridge is given a shorter walk than the straight line from its gate" {
  country = on_level_loam(100)
  for at, ridge in country.land.ridges {
    (gate, end) =
      (country.land.furlongs[ridge.furlong].gate, country.frontier.assarts[ridge.furlong].gate.end)
    straight = (country.point_on(at, 0, end) - country.point_on(gate, 0, end)).length()
    beyond_gate = country.frontier.walk_to(country.land, ridge.furlong, at)
      - country.frontier.walk_to(country.land, ridge.furlong, gate)
    expect F32(beyond_gate) >= straight - 0.51
  }
}

// The headland was once left out of the walk to a furlong's first lot.
test "a lot at a gate on the green is offered at the walk that it has once it's cleared" {
  country = on_level_loam(1)
  var compared = 0
  for offer in country.frontier.offers(country.land, 0) {
    :at_gate(block, gate, _) = offer.parcel else continue
    plot = country.frontier.plans[block] else panic("it's on offer")
    if plot.gates[gate].junction != country.land.ways.points[0].junction { continue }
    var frontier = copy country.frontier, land = copy country.land
    frontier.clear(edit land, offer, 0, 0, 802)
    Strip { from, to } = land.deeds[land.deeds.size - 1].strip
    expect offer.walk == frontier.walk_to(land, land.furlongs.size - 1, (from + to) / 2)
    compared += 1
  }

  expect compared > 0
}

// A lot that's on offer in a furlong that has been entered, and its middle.
fn next_in_furlong(country: Country) -> (Offer, Vec2) {
  for offer in country.frontier.offers(country.land, 0) {
    :beside_fields(furlong, lot) = offer.parcel else continue
    plot = country.frontier.assarts[furlong].plot
    return (offer, plot.layout.point(plot.lots[lot].from + 2, 0.5))
  }

  panic("some furlong should be half cleared")
}

test "soil that's painted on a half-cleared furlong changes its lots, and not its ridges" {
  var country = on_level_loam(10)
  (before, middle) = next_in_furlong(country)
  layouts = country.frontier.assarts.map(assart => assart.plot.layout)
  brush = each(Brush.clay, Brush.sand)
  for _ in 0..20 { country.paint(brush, middle, middle) }
  country.pass_year()

  after = country.frontier.offers(country.land, 0)
      .first_where(offer => offer.parcel == before.parcel)
    else panic("nobody should have wanted it")
  expect after.yield < before.yield * 7 / 10 and after.walk == before.walk
  expect (after.toil - before.toil * (if brush == :clay { 15 } else { 7 }) / 10).abs() <= 1
  expect country.frontier.assarts.map(assart => assart.plot.layout).starts_with(layouts)
}

test "the middle of each ridge is found on that ridge, and the forest on none" {
  country = on_level_loam(60)
  for at in 0..country.land.ridges.size {
    expect country.frontier.ridge_at(country.land, country.point_on(at, 0.5, 0.5)) == at
  }

  expect country.frontier.ridge_at(country.land, vec2(30, 30)) is none
}

fn expect_touches_find_their_ridges(country: Country) {
  for at in 0..country.land.ridges.size {
    for along in [0.02, 0.18, 0.5, 0.82, 0.98] {
      expect country.frontier.ridge_at(country.land, country.point_on(at, 0.5, F32(along))) == at
    }
  }
}

test "a touch near the sharp corner of one furlong isn't taken from its neighbor" {
  expect_touches_find_their_ridges(scattered(297_852, 250))
}

test "in any country, a touch anywhere along a ridge finds that ridge" (seed: u16) {
  set_time_limit(3m)
  expect_touches_find_their_ridges(scattered(seed, 120))
}
