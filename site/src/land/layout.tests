import shading { vec2 }
import ./terrain { Ground, is_near, level_loam }

// It's 40 rods from west to east, and 30 from north to south.
const oblong = Polygon.rectangle(vec2(100, 100), vec2(140, 130))

fn runs_east(terrain: Terrain) -> Bool { Layout.new(terrain, oblong).along.x.abs() > 0.99 }

fn runs_south(terrain: Terrain) -> Bool { Layout.new(terrain, oblong).along.y.abs() > 0.99 }

test "on level ground, the furrows run the long way, for fewer turns" {
  expect runs_east(level_loam())
}

test "on wet clay, they run down the slope, though that's the short way" {
  expect runs_south(Terrain.of(at => Ground { clay: 1, height: at.y * 0.04 }))
}

test "on steep sand, they follow the contour, though that's the short way" {
  expect runs_south(Terrain.of(at => Ground { sand: 1, height: at.x * 0.15 }))
}

test "the ridges fill the outline, whichever way they run" {
  layout = Layout.running(oblong, direction(F32(each(0..12)) * 0.3))
  area = List.filled_by(layout.ridge_count(), ridge => layout.ridge_area(ridge)).sum()

  // Each ridge is rounded to a whole perch, and ridges of one length all round the same way.
  expect (area - 1200).abs() <= layout.ridge_count() / 2 and 1 <= layout.pitch < 1.04
  end: F32 = each(0, 1)
  for line in 0..layout.lines.size {
    expect is_near(oblong.distance_to(layout.point(line, end)), 0, within: 0.06)
  }
}

test "a place is on the ridge that its distance across the furlong gives" {
  layout = Layout.running(oblong, vec2(1, 0))
  expect layout.ridge_nearest(vec2(120, 107.5)) == 7 and layout.ridge_nearest(vec2(120, 131)) == 29
}
