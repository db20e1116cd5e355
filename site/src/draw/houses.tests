import ../life/country { run, settled }
import ../report { Report }
import ../viewer { sample_in }
import ../world { show }
import ./lanes { lanes }
import ./platforms { platforms }

test "a deserted village has a platform for every house that it ever had, and no hearth" {
  age = each(0, 50, 90, 400)
  var country = settled(1, age)
  before = copy country
  for id, village in before.villages {
    while country.villages[id].desertion is none {
      country.strike(village.green) catch _ { run(edit country, 1) }
    }
  }

  run(edit country, 200)
  for id, village in country.villages {
    expect village.desertion?.houses == (before.villages[id].census[..] + village.census).max()
  }

  expect platforms(country, country.year).size
    == country.villages.sum(it => it.desertion?.houses else 0)
  expect orchards(country, country.year) == []

  // Nobody is left to finish a church.
  ruins = houses(country, country.year)
  expect ruins.all(it => it.roof == rubble and not it.has_hearth)
  expect ruins.size == 3 * (if age < 90 { 3 } else { 7 })

  year = before.year - 1
  expect houses(country, year) == houses(before, year) and platforms(country, year) == []
  expect orchards(country, year) == orchards(before, year)
}

// How far a place in the picture is from a building's walls. It's 0 inside.
fn House.distance_to(self, place: Vec2) -> F32 {
  (@local(place - @at).abs() - @half).max(Vec2.zero()).length()
}

// Whether any of 50 places along a line in the picture is this near.
fn House.is_near(self, from: Vec2, to: Vec2, margin: F32) -> Bool {
  (from - @at).length() < (to - from).length() + 5
    and any k in 0..50 { @distance_to(from.mix(to, F32(k) / 49)) <= margin }
}

// The parts of the churches and ruins.
fn masonry(country: Country, year: Int) -> List<House> {
  houses(country, year).filter(it => not it.has_hearth)
}

// With its rough edges, the busiest lane is drawn 1.4 rods wide, and a track 0.8.
fn masonry_on_lanes(country: Country, year: Int) -> List<House> {
  pieces = lanes(country, year).flat_map(lane => lane.pieces())
  masonry(country, year).filter(part => {
    pieces.any(lane => part.is_near(lane.from, lane.to, if lane.traffic > 1 { 0.7 } else { 0.4 }))
  })
}

test "the lanes of a hamlet at (430, 230) pass clear of its church, and then of its ruin" {
  set_time_limit(3m)
  var world = sample_in(1000)
  world.found(vec2(430, 230))
  show(edit world, 1200)
  expect Report.of(world).summary() == "100 households · 868 fields · 467 acres"
  expect masonry_on_lanes(world.country(), 1200) == []

  built = masonry(world.country(), 1200).filter(it => (it.at - vec2(430, 230)).length() < 30)
  for year in [1200, 1201] {
    show(edit world, year)
    world.strike(world.country().villages[3].green)
  }

  walls = masonry(world.country(), 1201).filter(it => it.roof == rubble)
  expect walls.size == 7 and masonry_on_lanes(world.country(), 1201) == []
  expect walls.all(it => built.any(part => part.distance_to(it.at) == 0))
}

// A church never moves, and a lane is never closed, so the last year has them all.
test "no lane runs under the church of Woolley, Bramstead or Fernden" {
  set_time_limit(3m)
  world = sample_in(1800)
  expect Report.of(world).summary() == "63 households · 1,159 fields · 570 acres"
  expect masonry(world.country(), 890) == masonry(world.country(), 1800)
  expect masonry(world.country(), 1800).size == 6 and masonry_on_lanes(world.country(), 1800) == []
}
