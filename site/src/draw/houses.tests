import random
import ../helpers/countries { churches_of, meddle, run, scattered, settled }
import ../helpers/worlds { sample_in, show }
import ../land/terrain { distance_to_segment }
import ../report { Report }
import ./churches { Churches }
import ./lanes { lanes }
import ./platforms { platforms }

test "a deserted village has a platform for every house that it ever had, and no hearth" {
  age = each(0, 50, 90, 400)
  var country = settled(1, age)
  before = copy country
  for id, village in before.villages {
    while country.villages[id].desertion is none {
      country.strike(village.green) catch _ { run(edit country, 1) }
    }
  }

  run(edit country, 200)
  for id, village in country.villages {
    expect village.desertion?.houses == (before.villages[id].census[..] + village.census).max()
  }

  expect platforms(country, country.year).size
    == country.villages.sum(it => it.desertion?.houses else 0)
  expect orchards(country, country.year) == []

  // Nobody is left to finish a church.
  ruins = houses(country, churches_of(country), country.year)
  expect ruins.all(it => it.roof == rubble and not it.has_hearth)
  expect ruins.size == 3 * (if age < 90 { 3 } else { 7 })

  year = before.year - 1
  expect houses(country, churches_of(country), year) == houses(before, churches_of(before), year)
  expect platforms(country, year) == []
  expect orchards(country, year) == orchards(before, year)
}

// How far a place in the picture is from a building's walls. It's 0 inside.
fn House.distance_to(self, place: Vec2) -> F32 {
  (@local(place - @at).abs() - @half).max(Vec2.zero()).length()
}

// Whether any of 50 places along a line in the picture is this near.
fn House.is_near(self, from: Vec2, to: Vec2, margin: F32) -> Bool {
  (from - @at).length() < (to - from).length() + 5
    and any k in 0..50 { @distance_to(from.mix(to, F32(k) / 49)) <= margin }
}

// The parts of the churches and ruins.
fn masonry(country: Country, churches: [Church], year: Int) -> List<House> {
  houses(country, churches, year).filter(it => not it.has_hearth)
}

// With its rough edges, the busiest lane is drawn 1.4 rods wide, and a track 0.8.
fn masonry_on_lanes(country: Country, churches: [Church], year: Int) -> List<House> {
  pieces = lanes(country, year).flat_map(lane => lane.pieces())
  masonry(country, churches, year).filter(part => {
    pieces.any(lane => part.is_near(lane.from, lane.to, if lane.traffic > 1 { 0.7 } else { 0.4 }))
  })
}

test "the lanes of a hamlet at (430, 230) pass clear of its church, and then of its ruin" {
  set_time_limit(3m)
  var world = sample_in(1000)
  world.found(vec2(430, 230))
  show(edit world, 1200)
  expect Report.of(world).summary() == "100 households · 868 fields · 467 acres"
  expect masonry_on_lanes(world.country(), world.churches.all, 1200) == []

  built = masonry(world.country(), world.churches.all, 1200)
    .filter(it => (it.at - vec2(430, 230)).length() < 30)
  for year in [1200, 1201] {
    show(edit world, year)
    world.strike(world.country().villages[3].green)
  }

  walls = masonry(world.country(), world.churches.all, 1201).filter(it => it.roof == rubble)
  expect walls.size == 7 and masonry_on_lanes(world.country(), world.churches.all, 1201) == []
  expect walls.all(it => built.any(part => part.distance_to(it.at) == 0))
}

// A church never moves, and a lane is never closed, so the last year has them all.
test "no lane runs under the church of Woolley, Bramstead or Fernden" {
  set_time_limit(3m)
  world = sample_in(1800)
  expect Report.of(world).summary() == "63 households · 1,159 fields · 570 acres"
  expect masonry(world.country(), world.churches.all, 890)
    == masonry(world.country(), world.churches.all, 1800)
  expect masonry(world.country(), world.churches.all, 1800).size == 6
    and masonry_on_lanes(world.country(), world.churches.all, 1800) == []
}

// A cottage on every toft, as there would be if each village were full.
fn every_cottage(country: Country) -> List<House> {
  var found = List<House>()
  for number, village in country.villages {
    ways = ways_through(village, country, lanes(country, country.year), country.year)
    for toft in village.tofts { found.push(cottage(number, toft, 0).clear_of(ways)) }
  }

  found
}

// By the line that's drawn for a touched field, along its headland, track and lanes.
fn buildings_on_ways(country: Country, buildings: [House]) -> List<House> {
  var steps = List<(Vec2, Vec2)>()
  for deed in country.land.deeds.filter(it => it.cause is :cleared) {
    way = country.way_home(deed.strip)
    for k in 1..way.size {
      step = (way[k - 1], way[k])
      is_near = country.villages.any(it => distance_to_segment(it.green, step.0, step.1) < 20)
      if is_near and not steps.has(step) { steps.push(step) }
    }
  }

  pieces = steps.flat_map(((from, to)) => bend.pieces(from, to))
  buildings.filter(house => pieces.any(((from, to)) => house.is_near(from, to, 0)))
}

// Places all over its floor, in the picture.
fn House.floor(self) -> List<Vec2> {
  List.filled_by(81, k => {
    local = @half * (vec2(F32(k % 9), F32(k / 9)) / 4 - 1)
    @at + @along * local.x + @along.perpendicular() * local.y
  })
}

fn expect_buildings_clear(country: Country, churches: [Church]) {
  (parts, cottages) = (masonry(country, churches, country.year), every_cottage(country))
  expect masonry_on_lanes(country, churches, country.year) == []
  expect buildings_on_ways(country, houses(country, churches, country.year) + cottages) == []
  for part in parts {
    near = cottages.filter(it => (it.at - part.at).length() < 5)
    for place in part.floor() {
      expect country.terrain.at(to_map(place)).shore > 0.5
      expect near.all(it => it.distance_to(place) > 0)
    }
  }
}

// Hamlets are founded and the ground is painted, both before the churches are built and after.
fn much_changed(seed: Size) -> (Country, List<Church>) {
  var country = scattered(seed, 0), rng = random.new(seed), built = List<House>()
  var churches = Churches()
  for _ in 0..12 {
    run(edit country, 15)
    for _ in 0..2 {
      meddle(edit country, edit rng) catch _ {}
    }

    churches.keep_up_with(country)
    expect masonry(country, churches.all, country.year).starts_with(built)
    built = masonry(country, churches.all, country.year)
  }

  (country, churches.all)
}

test "in any country, no way runs through a building, and a church stays put on dry, open ground" (
  seed: u16,
) {
  set_time_limit(3m)
  var (country, churches) = much_changed(seed)
  expect_buildings_clear(country, churches)
  expect churches.all(church => church.size >= 0.5)

  for id in 0..country.villages.size {
    while country.villages[id].desertion is none {
      country.strike(country.villages[id].green) catch _ { run(edit country, 1) }
    }
  }

  // Placed afresh after all that, each is where it was at first.
  expect churches_of(country) == churches
  expect_buildings_clear(country, churches)
}

test "no way cuts the corner of a cottage" {
  (country, _) = much_changed(0)
  expect buildings_on_ways(country, every_cottage(country)) == []
}

test "a ruin takes up no more room than is left for its church" {
  corners = ruin(has_tower: true).flat_map(part => part.floor())
  expect corners.all(
    at => at.x.abs() < church_half.x + 0.001 and at.y.abs() < church_half.y + 0.001
  )
}
