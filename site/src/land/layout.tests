import shading { vec2 }
import ../helpers/terrains { is_near, level_loam }
import ./survey { Survey }
import ./terrain { Ground }

// It's 40 rods from west to east, and 30 from north to south.
const oblong = Polygon.rectangle(vec2(100, 100), vec2(140, 130))

fn runs_east(terrain: Terrain) -> Bool { Layout.new(terrain, oblong).along.x.abs() > 0.99 }

fn runs_south(terrain: Terrain) -> Bool { Layout.new(terrain, oblong).along.y.abs() > 0.99 }

test "on level ground, the furrows run the long way, for fewer turns" {
  expect runs_east(level_loam())
}

test "on wet clay, they run down the slope, though that's the short way" {
  expect runs_south(Terrain.of(at => Ground { clay: 1, height: at.y * 0.04 }))
}

test "on steep sand, they follow the contour, though that's the short way" {
  expect runs_south(Terrain.of(at => Ground { sand: 1, height: at.x * 0.15 }))
}

test "on level ground, they run along the long side, whichever way that lies" {
  way = direction(F32(each(0..12)) * 0.5 + 0.13)
  turned = Polygon { corners: oblong.corners.map(at => (at - 115).rotate(way) + 115) }
  expect Layout.new(level_loam(), turned).along.dot(way).abs() > 0.9999
}

test "on steep sand, they follow a contour that runs along no side" {
  slope = Terrain.of(at => Ground { sand: 1, height: (at.x + at.y) * 0.14 })
  expect Layout.new(slope, oblong).along.dot(vec2(1, 1).normalize_or_zero()).abs() < 0.3
}

test "they drain the whole furlong, and not just its middle" {
  ridgeway = Terrain.of(at => Ground { clay: 1, height: (at.y - 115).abs() * -0.04 })
  expect runs_south(ridgeway)
}

// What's borne for the plow's time, by walking every furrow and turning at the end of each.
fn plowed_out(terrain: Terrain, layout: Layout) -> F32 {
  var borne: F32 = 0, time: F32 = 0
  for line in 1..layout.ridge_count() {
    length = (layout.point(line, 1) - layout.point(line, 0)).length()
    for k in 0..4 {
      borne += bearing(terrain, layout.point(line, (F32(k) + 0.5) / 4), layout.along) * length / 4
    }

    time += length + 7
  }

  borne / time
}

test "in rolling country, no other direction would do much better" {
  set_time_limit(3m)
  seed = each(1, 2)
  terrain = Terrain(seed)
  var percents = List<Int>()
  for block in Survey(seed).blocks {
    var best: F32 = 0
    for k in 0..36 {
      best =
        max(best, plowed_out(terrain, Layout.running(block.outline, direction(F32(k) * pi / 36))))
    }

    // Nobody would clear a hillside that bears this little.
    if best < 0.2 { continue }
    percents.push(
      (plowed_out(terrain, Layout.new(terrain, block.outline)) / best * 100).to_int_clamped(0, 200)
    )
  }

  // The choice goes by a few samples of the ground, so it isn't always the very best.
  expect percents.size > 100 and percents.all(percent => percent >= 85)
  expect percents.sum() / percents.size >= 97
}

test "the ridges fill the outline, whichever way they run" {
  layout = Layout.running(oblong, direction(F32(each(0..12)) * 0.3))
  area = List.filled_by(layout.ridge_count(), ridge => layout.ridge_area(ridge)).sum()

  // Each ridge is rounded to a whole perch, and ridges of one length all round the same way.
  expect (area - 1200).abs() <= layout.ridge_count() / 2 and 1 <= layout.pitch < 1.04
  end: F32 = each(0, 1)
  for line in 0..layout.lines.size {
    expect is_near(oblong.distance_to(layout.point(line, end)), 0, within: 0.06)
  }
}

test "a place is on the ridge that its distance across the furlong gives" {
  layout = Layout.running(oblong, vec2(1, 0))
  expect layout.ridge_nearest(vec2(120, 107.5)) == 7 and layout.ridge_nearest(vec2(120, 131)) == 29
}

// The wedge's lines are 40, 36, 32 and so on down to 0 rods long.
test "a wedge loses the ridges at its tip, and an oblong keeps all of its own" {
  wedge = Polygon { corners: [vec2(100, 100), vec2(140, 100), vec2(100, 110)] }
  way: F32 = each(1, -1)
  rest = Layout.running(wedge, vec2(way, 0)).without_tips() else panic("most of it is wide")
  expect rest.ridge_count() == 8 and is_near(rest.outline.area(), 192, within: 0.2)
  expect every line in 0..=8 {
    is_near(wedge.distance_to(rest.point(line, 1)), 0, within: 0.06)
  }

  whole = Layout.running(oblong, vec2(way, 0))
  expect whole.without_tips() == whole
}

test "a patch that's too short for a furrow has no ridges left" {
  patch = Polygon.rectangle(vec2(100, 100), vec2(104, 130))
  expect Layout.running(patch, vec2(1, 0)).without_tips() is none
}
