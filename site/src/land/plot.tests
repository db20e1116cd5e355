import shading { vec2 }

test "plowland keeps out of the streams and the villages, and inside its block" {
  seed = each(1, 2)
  (terrain, survey, green) = (Terrain.new(seed), Survey.new(seed), vec2(200, 100))
  var planned = 0
  for id, block in survey.blocks {
    plot = Plot.plan(terrain, survey, id, [green]) else continue
    planned += 1
    for line in 0..plot.layout.lines.size {
      for k in 0..=20 {
        place = plot.layout.point(line, F32(k) / 20)
        expect terrain.at(place).shore > 0.5 and (place - green).length() > village_radius - 0.6
        expect block.outline.distance_to(place) < 0.1 - verge
      }
    }
  }

  expect planned > survey.blocks.size * 9 / 10
}

type RidgeCount = Size where narrowest_lot <= it <= 200

test "the lots cover a furlong from side to side" (count: RidgeCount, seed: u8) {
  var edge = 0
  for lot in lots_across(count, seed) {
    expect lot.from == edge and narrowest_lot <= lot.to - lot.from <= widest_lot
    edge = lot.to
  }

  expect edge == count
}
