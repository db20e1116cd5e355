import random
import shading { vec2 }
import ../helpers/countries { meddle, run, scattered, settled }
import ../helpers/terrains { level_loam }

test "a past year has the lanes that there were then" {
  expect lanes(settled(1, 200), 850) == lanes(settled(1, 50), 850)
}

test "from each gate, the lanes that are drawn lead to the green without a gap" {
  country = settled(1, 200)
  drawn = lanes(country, country.year)
  for furlong, assart in country.frontier.assarts {
    gate = country.land.furlongs[furlong].gate
    way = [country.point_on(gate, 0, assart.gate.end)] + country.lanes_home(gate)
    for k in 1..way.size {
      expect drawn.any(lane => lane.from == way[k] and (lane.to - way[k - 1]).length() < 0.01)
    }
  }
}

// A house is about a rod from its middle to its eaves, and a lane is about a rod wide.
fn expect_lanes_pass_houses(country: Country) {
  tofts = country.villages.flat_map(village => village.site().tofts)
  for lane in lanes(country, country.year) {
    expect tofts.filter(toft => distance_to_segment(toft, lane.from, lane.to) < 1.4) == []
  }
}

test "a hill that's raised beside a hamlet doesn't send a track through a house" {
  var country = Country(9, level_loam())
  country.found(vec2(256, 160))
  for _ in 0..25 { country.paint(:hill, vec2(285, 170), vec2(285, 170)) }
  run(edit country, 150)
  expect_lanes_pass_houses(country)
}

test "in any country, whatever is painted or founded later, no lane touches a house" (seed: u16) {
  set_time_limit(3m)
  var country = scattered(seed, 0), rng = random.new(seed)
  for _ in 0..10 {
    run(edit country, 12)
    for _ in 0..3 {
      meddle(edit country, edit rng) catch _ {}
    }
  }

  expect_lanes_pass_houses(country)
}
