import shading { vec2 }
import ../helpers/terrains { level_loam }
import ./layout { Ends }
import ./terrain { Ground }

test "plowland keeps out of the streams and the villages, and inside its block" {
  seed = each(1, 2)
  (terrain, survey, green) = (Terrain.new(seed), Survey.new(seed), vec2(200, 100))
  var planned = 0
  for id, block in survey.blocks {
    plot = Plot.plan(terrain, survey, id, [Site { green }]) else continue
    planned += 1
    expect plot.layout.outline.area() >= 130
    for line in 0..plot.layout.lines.size {
      for k in 0..=20 {
        place = plot.layout.point(line, F32(k) / 20)
        expect terrain.at(place).shore > 0.5 and (place - green).length() > village_radius - 0.6
        expect block.outline.distance_to(place) < 0.1 - verge
      }
    }
  }

  expect planned > survey.blocks.size * 9 / 10
}

type RidgeCount = Size where narrowest_lot <= it <= 200

test "the lots cover a furlong from side to side" (count: RidgeCount, seed: u8) {
  var edge = 0
  for lot in lots_across(count, seed) {
    expect lot.from == edge and narrowest_lot <= lot.to - lot.from <= widest_lot
    edge = lot.to
  }

  expect edge == count
}

// Two lots of four ridges, whose furrows run east for this many rods.
fn appraised(terrain: Terrain, length: F32) -> List<Lot> {
  layout = Layout(level_loam(), Polygon.rectangle(vec2(100, 100), vec2(100 + length, 108)))
  var plot = Plot { layout, lots: [Lot { from: 0, to: 4 }, Lot { from: 4, to: 8 }], gates: [] }
  plot.appraise(terrain)
  plot.lots
}

fn yields(terrain: Terrain, length: F32) -> List<Size> {
  appraised(terrain, length).map(lot => lot.yield)
}

// Level loam bears 80, and each turn of the plow loses as much time as 7 rods of furrow.
test "a lot with short furrows yields less, for the turns of the plow" {
  expect yields(level_loam(), 10) == [47, 47]
  expect yields(level_loam(), 30) == [64, 64]
  expect yields(level_loam(), 60) == [71, 71]
}

test "a lot yields more if its furrows run down the slope than if they run along it" {
  expect yields(Terrain.of(at => Ground { height: at.x * 0.06 }), 60) == [89, 89]
  expect yields(Terrain.of(at => Ground { height: at.y * 0.06 }), 60) == [71, 71]
}

test "each lot is judged by its own soil, from end to end" {
  lots = appraised(Terrain.of(at => Ground { sand: if at.y > 104 { 1 } else { 0 } }), 60)
  expect lots.map(lot => (lot.yield, lot.toil)) == [(71, 240), (40, 168)]

  // A third of each furrow is on sand, which bears 45.
  sandy_third = each(0, 1, 2)
  terrain = Terrain.of(at => {
    Ground { sand: if ((at.x - 100) / 20).floor() == F32(sandy_third) { 1 } else { 0 } }
  })

  expect yields(terrain, 60) == [61, 61]
}

test "a lot yields nothing if a cliff crosses any part of it" {
  cliff: F32 = each(97, 128, 157)
  terrain = Terrain.of(at => Ground { height: (at.x - cliff).clamp(0, 6) * 0.6 })
  expect yields(terrain, 60) == [0, 0]
  expect yields(Terrain.of(at => Ground { height: max(at.y - 107, 0) }), 60) == [71, 0]
}

test "clearing takes a day a perch on loam, half as long again on clay, and less on sand" {
  (soil, days) = each((Ground {}, 120), (Ground { clay: 1 }, 180), (Ground { sand: 1 }, 84))
  expect appraised(Terrain.of(_ => soil), 30).map(lot => lot.toil) == [days, days]
}

test "a gate is at the nearest end of a ridge, unless there's a cliff on the way" {
  layout = Layout(level_loam(), Polygon.rectangle(vec2(100, 100), vec2(160, 108)))
  (from, nearest) = each((vec2(88, 103), vec2(100, 103)), (vec2(172, 105), vec2(160, 105)))
  gate = gate_from(level_loam(), layout, 5, from) else panic("the way is level")
  expect (layout.point(gate.ridge, gate.end) - nearest).length() < 0.01
  expect gate.junction == 5 and gate.walk == 12
  expect gate_from(Terrain.of(at => Ground { height: at.x * 0.5 }), layout, 5, from) is none
}

test "each ridge is in the lot that covers it" {
  plot = Plot.plan(level_loam(), Survey(1), each(0..5), []) else panic("nothing is in the way")
  for number, lot in plot.lots {
    expect every ridge in lot.from..lot.to { plot.lot_of(ridge) == number }
  }
}

test "on open ground, a block can be entered from nearly all of its junctions" {
  (terrain, survey) = (level_loam(), Survey(1))
  var missing = 0
  for id, block in survey.blocks {
    plot = Plot.plan(terrain, survey, id, []) else panic("nothing is in the way")
    missing += block.junctions.count(junction => plot.gates.all(gate => gate.junction != junction))
  }

  // A few have no track that keeps off the plowland.
  expect missing < survey.blocks.sum(block => block.junctions.size) / 10
}

// The third line runs on for sixty rods beyond the second, along the foot of a bank.
test "a lot whose furrows are gentle stays wooded if its headland slants across a bank" {
  lines = [30, 30, 90, 90, 90].map(far => Ends { near: 0, far: F32(far) })
  outline = Polygon.rectangle(vec2(100, 100), vec2(190, 104))
  layout = Layout { outline, origin: vec2(100, 100), along: vec2(1, 0), pitch: 1, lines }
  bank = Terrain.of(at => Ground { height: if at.x > 140 { max(101 - at.y, 0) * 1.1 } else { 0 } })
  expect layout.is_gentle(bank, 0, 4)
  expect walk_between(bank, layout.point(1, 1), layout.point(2, 1)) is none

  var plot = Plot { layout, lots: [Lot { from: 0, to: 4 }], gates: [] }
  plot.appraise(bank)
  expect plot.lots[0].yield == 0
}
