import random
import shading { vec2 }
import ../helpers/countries { ridges_on_cliffs, run, scattered, settled }
import ../helpers/registers { holder }
import ../helpers/terrains { level_loam }
import ../land/plot { Plot }
import ../land/terrain { Ground }

fn cleared_places(country: Country) -> List<Vec2> {
  var places = List<Vec2>()
  for at, ridge in country.land.ridges {
    if ridge.deed is not none { places.push(country.point_on(at, 0.5, 0.5)) }
  }

  places
}

test "time waits for the first hamlet, and stops at the last year" {
  var country = Country(1, level_loam())
  run(edit country, 5)
  expect country.year == 800

  country.found(vec2(100, 100))
  run(edit country, 1005)
  expect country.year == 1800
  expect country.found(vec2(450, 280)) fails Objection.too_late
}

test "over the centuries, land is cleared, divided and joined, and villages grow" {
  country = settled(each(1, 3), 500)
  causes = country.land.deeds.map(deed => deed.cause)
  expect causes.count(cause => cause is :cleared) > 300
  expect causes.count(cause => cause is :divided(_)) > 300
  expect causes.count(cause => cause is :joined(_, _)) > 100
  expect Set.of(country.people.present.map(id => country.people.households[id].family)).size
    > 3 * settlers
  expect country.villages.all(village => 8 < village.houses_in(1300) <= village.tofts.size)
}

test "each field is held by a living household, and its way leads to that household's village" {
  var country = settled(each(1, 3), 0)
  for _ in 0..20 {
    run(edit country, 25)
    for at in 0..country.land.ridges.size {
      :plowland(owner) = country.land.tenure_of(at) else continue
      expect country.people.present.has(owner)

      way = country.land.way_home(at).map(id => country.land.ways.points[id].junction)
      expect way[0] == country.frontier.assarts[country.land.ridges[at].furlong].gate.junction
      expect every k in 1..way.size { country.survey.junctions[way[k - 1]].neighbors.has(way[k]) }
      green = country.villages[country.people.households[owner].village].green
      expect country.survey.junctions[way[way.size - 1]].at == green
    }
  }
}

// For how many rods a strip is at least two ridges wide, going by the places of its corners.
fn length_at_full_width(country: Country, strip: Strip) -> F32 {
  along = country.frontier.assarts[country.land.ridges[strip.from].furlong].plot.layout.along
  var longest: F32 = 0
  for ridge in strip.from..strip.to - 1 {
    [near, far] = [0, 1].map(
      end => [0, 2].map(across => country.point_on(ridge, F32(across), F32(end)).dot(along))
    ) else panic("a ridge has two ends")
    longest = max(longest, min(far[0], far[1]) - max(near[0], near[1]))
  }

  longest
}

fn expect_no_slivers(country: Country) {
  parts = country.land.deeds.filter(deed => deed.cause is :divided(_)).map(deed => deed.strip)
  expect parts.filter(part => length_at_full_width(country, part) < 4.99) == []
}

test "no heir is given a furlong's tip, where a plow would never have two ridges' width" {
  expect_no_slivers(settled(1, 300))
}

test "in any country, every part of a divided field is wide enough to plow" (seed: u16) {
  set_time_limit(3m)
  expect_no_slivers(scattered(seed, 200))
}

test "on even ground, the nearest land is cleared first" {
  var country = Country(1, level_loam())
  country.found(vec2(256, 160))
  run(edit country, 20)
  places = cleared_places(country)
  expect places.size > 20 and places.all(at => (at - country.villages[0].green).length() < 75)
}

test "a hamlet between loam and sand clears the loam" {
  is_loam_east = each(true, false)
  var country =
    Country(1, Terrain.of(at => Ground { sand: if (at.x > 256) == is_loam_east { 0 } else { 1 } }))
  country.found(vec2(256, 160))
  run(edit country, 60)
  places = cleared_places(country)
  expect places.count(at => (at.x > 256) == is_loam_east) > places.size * 9 / 10
}

test "good land beyond a cliff is never cleared" {
  var country = Country(1, Terrain.of(at => Ground { height: (at.x - 280).clamp(0, 20) }))
  country.found(vec2(240, 160))
  run(edit country, 400)
  places = cleared_places(country)
  expect places.size > 500 and places.all(at => at.x < 300)
}

test "a steep hill stays wooded, and no way home goes over it" {
  var country = Country(1, level_loam())
  for _ in 0..120 { country.paint(:hill, vec2(300, 160), vec2(300, 160)) }
  country.found(vec2(220, 160))
  run(edit country, 300)
  expect cleared_places(country).any(at => (at - vec2(300, 160)).length() < 45)
  expect ridges_on_cliffs(country) == []
}

test "soil that's painted after the founding turns the clearing away" {
  var country = Country(1, level_loam())
  country.found(vec2(256, 160))
  for k in 0..80 {
    x = 265 + F32(k % 8) * 15
    country.paint(:sand, vec2(x, 0), vec2(x, 320))
  }

  run(edit country, 60)
  places = cleared_places(country)
  expect places.count(at => at.x > 256) < places.size / 10
}

test "no household clears more than its labor pays for" {
  var country = settled(1, 0)
  for _ in 0..100 {
    country.put_labor_by()
    (before, deed_count) = (copy country.people.households, country.land.deeds.size)
    for village in 0..3 { _ = country.win_land(village) }
    for deed in country.land.deeds[deed_count..] {
      spent = before[holder(deed)].labor - country.people.households[holder(deed)].labor
      expect spent >= country.land.area_of(deed.strip) * 7 / 10
    }
  }

  expect country.land.deeds.size > 30
}

test "a hamlet can't be founded in water, on fields or on another hamlet" {
  var country = settled(1, 150)
  expect country.found(country.villages[0].green + 3) fails Objection.too_near_village
  outlying = cleared_places(country).last_where(at => not country.is_near_village(at, 50))
  expect country.found(outlying else panic("no field")) fails Objection.too_near_fields

  var lake = Country(1, Terrain.of(_ => Ground { shore: -1 }))
  expect lake.found(vec2(100, 100)) fails Objection.too_wet
  expect lake.villages.is_empty()
}

test "a hamlet can be founded off the sharp corner of a furlong, if there's room for it" {
  country = scattered(1, 100)
  plowland = country.frontier.assarts.flat_map(assart => {
    layout = assart.plot.layout
    List.filled_by(layout.lines.size * 21, k => layout.point(k / 21, F32(k % 21) / 20))
  })

  for junction in country.survey.junctions {
    if plowland.any(at => (at - junction.at).length() < village_radius + 3) { continue }
    expect not country.frontier.is_near_fields(junction.at, village_radius)
  }
}

test "a hamlet that's founded in a corner is still wholly on the map" {
  var country = Country(1, level_loam())
  country.found(vec2(0, 0))
  expect country.villages[0].site().tofts.all(at => at.x > 0 and at.y > 0)
}

// The nearest that a straight line comes to a stream's bank. It's negative if it gets wet.
fn least_shore(terrain: Terrain, from: Vec2, to: Vec2) -> F32 {
  var least = terrain.at(from).shore
  for k in 1..=2000 {
    least = min(least, terrain.at(from.mix(to, F32(k) / 2000)).shore)
  }

  least
}

// A line that only grazes the water, by a twentieth of a rod, may be taken either way.
test "in any country, a hamlet is at the nearest junction with no water on the way" (seed: u16) {
  set_time_limit(3m)
  forest = Country(seed, Terrain(seed))
  var rng = random.new(seed)
  streams = forest.terrain.wet_places_near(vec2(256, 160), 256)
  inland =
    forest.survey.junctions.map(it => it.at).filter(at => 17 <= at.x <= 495 and 17 <= at.y <= 303)
  for _ in 0..8 {
    (x, y) = rng.float32_pair()
    touch = streams[rng.below(streams.size)] + (vec2(x, y) - 0.5) * 20
    by_distance = inland.sorted_by(at => (at - touch).length())
    [loosely, strictly] = [-0.05, 0.0].map(slack => {
      by_distance.find_where(at => least_shore(forest.terrain, touch, at) >= F32(slack))
    }) else panic("there are two")

    var country = copy forest
    country.found(touch) catch objection {
      // A green needs three rods of dry ground around it.
      expect objection == :too_wet
      if strictly is some(k) and loosely == k { expect forest.terrain.at(by_distance[k]).shore < 3 }
      continue
    }

    green = country.villages[0].green
    expect forest.terrain.at(touch).shore >= 0
      and least_shore(forest.terrain, touch, green) >= -0.05
    expect by_distance[..(strictly else by_distance.size - 1) + 1].has(green)
  }
}

test "a touch on an island that has no junction is refused as too wet" {
  var country = Country(1, level_loam())
  island = country.survey.blocks[40].outline.middle()
  for k in 0..13 {
    (from, to) = (shading.direction(F32(k) / 2), shading.direction(F32(k + 1) / 2))
    country.paint(:stream, island + from * 6, island + to * 6)
  }

  expect country.terrain.at(island).shore > 3
  expect country.found(island) fails Objection.too_wet
}

test "there's a limit to the number of villages" {
  var country = Country(1, level_loam())
  for k in 0..most_villages {
    country.found(vec2(F32(k % 4) * 110 + 60, F32(k / 4) * 100 + 60))
  }

  expect country.found(vec2(480, 160)) fails Objection.too_many

  // One that's deserted still counts.
  country.strike(country.villages[0].green)
  expect country.villages[0].desertion is not none
  expect country.found(vec2(480, 160)) fails Objection.too_many
}

test "a stream can't be cut through a field or a village" {
  var country = settled(1, 50)
  field = cleared_places(country).first_where(at => not country.is_near_village(at, 9))
    else panic("no field")
  green = country.villages[1].green
  expect country.paint(:stream, field, field) fails Objection.too_near_fields
  expect country.paint(:stream, green, green) fails Objection.too_near_village
  expect country.terrain.at(field).shore > 0 and country.terrain.at(green).shore > 0
}

test "a stream can cross a lane in the woods, but can't run along it" {
  var country = settled(1, 100)
  lane = country.lanes_and_tracks().first_where(it => {
    middle = it.from.mix(it.to, 0.5)
    (it.to - it.from).length() > 14
      and not country.frontier.is_near_fields(middle, 10)
      and not country.is_near_village(middle, 10)
  }) else panic("some lane should run through the woods")

  (middle, along) = (lane.from.mix(lane.to, 0.5), lane.direction() * 3)
  expect country.paint(
    :stream,
    middle - along.perpendicular(),
    middle + along.perpendicular(),
  ) succeeds
  expect country.paint(:stream, middle - along, middle + along) fails Objection.blocks_way
}

test "a head of household dies in the year that's set, and the census counts those who are left" {
  var country = settled(1, 0)
  for _ in 0..80 {
    country.pass_year()
    for id, household in country.people.households {
      expect country.people.present.has(id) == (household.ends > country.year)
    }

    for id, village in country.villages {
      expect village.houses_in(country.year) == country.people.of_village(id).size
    }
  }
}

test "a village knows whether it has any woods that are worth clearing" {
  steepness: F32 = each(0, 0.33)
  var country = Country(1, Terrain.of(at => Ground { height: at.x * steepness }))
  country.found(vec2(256, 160))
  expect country.frontier.offers(country.land, 0).any(offer => offer.walk is not none)
  expect country.has_woods_to_clear(0) == (steepness == 0)
  expect are_woods_worth_clearing(country.win_land(0)) == (steepness == 0)
}

test "pasture that's worth plowing doesn't count as woods, which would raise more heirs" {
  var country =
    Country(1, Terrain.of(at => Ground { height: max((at - vec2(256, 160)).length() - 100, 0) }))
  country.found(vec2(256, 160))
  run(edit country, 500)
  country.strike(country.villages[0].green)
  expect best_offer(country.frontier.offers(country.land, 0), expedition)?.parcel
    is some(:pasture(_))
  expect not country.has_woods_to_clear(0)
  expect not are_woods_worth_clearing(country.win_land(0))
}

test "whichever brush is used, the next year's clearers see the ground as it now is" {
  var country = Country(1, Terrain.of(_ => Ground { clay: 0.5 }))
  country.found(vec2(100, 100))
  country.pass_year()
  before = copy country.frontier.plans
  brush = Brush.all[each(0..Brush.all.size)]
  for _ in 0..5 { country.paint(brush, vec2(300, 100), vec2(320, 100)) }
  country.pass_year()

  block = country.survey.blocks.find_where(it => it.outline.distance_to(vec2(310, 100)) < 0)
    else panic("the blocks fill the map")
  expect country.frontier.plans[block] != before[block]
  expect country.frontier.plans[block] == Plot.plan(country.terrain, country.survey, block, [])
}

test "a hamlet with too little dry ground is refused, and leaves no glade in the plans" {
  survey = Survey(1)
  islet = survey.junctions[survey.junctions_near(vec2(300, 160), 0)[0]].at
  var country = Country(1, Terrain.of(at => Ground {
    shore: if 4 < (at - islet).length() < 20 { 1 } else { 26 },
  }))

  country.found(vec2(100, 100))
  var untouched = copy country
  expect country.terrain.at(islet).shore > 3
  expect country.found(islet) fails Objection.too_wet

  run(edit country, 1)
  run(edit untouched, 1)
  expect country.frontier == untouched.frontier and country.villages == untouched.villages
}
