import ../helpers/terrains { is_near, level_loam }

test "the ground is blended between cells, and its slope points uphill" {
  ramp = Terrain.of(at => Ground { height: at.x * 0.1 - at.y * 0.05 })
  expect is_near(ramp.at(vec2(100.7, 40.2)).height, 8.06)
  expect is_near(ramp.slope_at(vec2(100, 40)).x, 0.1)
    and is_near(ramp.slope_at(vec2(100, 40)).y, -0.05)
}

test "a soil covers the one before it, under the brush and nowhere else" {
  var terrain = level_loam()
  (spot, far) = (vec2(100, 100), vec2(130, 100))
  for _ in 0..12 { terrain.paint(:clay, spot, spot) }
  expect terrain.at(spot).clay > 0.99 and terrain.at(far).clay == 0

  for _ in 0..12 { terrain.paint(:sand, spot, spot) }
  expect terrain.at(spot).sand > 0.99 and terrain.at(spot).clay < 0.01

  for _ in 0..12 { terrain.paint(:loam, spot, spot) }
  expect terrain.at(spot).sand < 0.01
}

test "hills rise and hollows sink, but not without end" {
  var terrain = level_loam()
  (top, bottom) = (vec2(100, 100), vec2(300, 100))
  for _ in 0..500 {
    terrain.paint(:hill, top, top)
    terrain.paint(:hollow, bottom, bottom)
  }

  expect 40 < terrain.at(top).height <= 45 and -20 <= terrain.at(bottom).height < -15
}

test "a stream runs the length of its stroke, in a valley that a second stroke doesn't deepen" {
  var terrain = level_loam()
  for _ in 0..2 { terrain.paint(:stream, vec2(50, 101), vec2(150, 101)) }
  expect terrain.at(vec2(120, 101)).shore < 0 and terrain.at(vec2(120, 104)).shore > 0
  expect is_near(terrain.at(vec2(120, 101)).height, -valley_depth)
  expect terrain.at(vec2(120, 140)).height == 0
}

test "a stroke may run off the map" {
  var terrain = level_loam()
  terrain.paint(:stream, vec2(-500, 1), vec2(900, 1))
  expect terrain.at(vec2(0, 0)).shore < 0 and terrain.at(vec2(9000, 9000)).shore > 20
}
