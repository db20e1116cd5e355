import shading { vec2 }
import ../helpers/terrains { is_near, level_loam }

fn bearing_of(soil: Ground, fall: F32) -> F32 {
  bearing(Terrain.of(at => Ground { ..soil, height: at.x * fall }), vec2(50, 50), vec2(1, 0))
}

test "drained clay bears almost as much as loam, but level clay is as poor as sand" {
  (loam, clay, sand) = (Ground {}, Ground { clay: 1 }, Ground { sand: 1 })
  expect is_near(bearing_of(loam, 0.06), 1) and is_near(bearing_of(clay, 0.06), 0.9)
  expect is_near(bearing_of(clay, 0), 0.45) and is_near(bearing_of(sand, 0), 0.45)
}

test "a level furrow bears less beside a stream" {
  expect is_near(bearing_of(Ground {}, 0), 0.8)
    and is_near(bearing_of(Ground { shore: 0 }, 0), 0.65)
}

test "a steep furrow washes out sand sooner than loam, and a steep hill bears nothing" {
  expect is_near(bearing_of(Ground {}, 0.08), 1) and is_near(bearing_of(Ground {}, 0.14), 0.8)
  expect is_near(bearing_of(Ground { sand: 1 }, 0.14), 0.28)
  expect bearing(Terrain.of(at => Ground { height: at.y * 0.31 }), vec2(50, 50), vec2(1, 0)) == 0
}

test "a furrow drains as well whichever end is the lower" {
  expect is_near(bearing_of(Ground { clay: 1 }, -0.06), 0.9)
}

test "a climb or a ford lengthens a walk" {
  var terrain = level_loam()
  (from, to) = (vec2(100, 80), vec2(100, 120))
  expect walk_between(terrain, from, to) == 40
  expect walk_between(Terrain.of(at => Ground { height: at.y * 0.2 }), from, to) == 72

  terrain.paint(:stream, vec2(50, 101), vec2(150, 101))
  expect walk_between(terrain, from, to) is some(55..=70)
}

test "there's no way up a cliff, or along the bed of a stream" {
  var terrain = level_loam()
  terrain.paint(:stream, vec2(50, 101), vec2(150, 101))
  expect walk_between(terrain, vec2(60, 101), vec2(80, 101)) is none
  expect walk_between(Terrain.of(at => Ground { height: at.y * 0.5 }), vec2(9, 9), vec2(9, 29))
    is none
}
