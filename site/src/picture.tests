// Looks for each kind of thing in the picture.
import shading { Vec2, vec2 }
import test_tabs { css, wait }
import ./draw/bend { to_map }
import ./draw/crops { Sowing }
import ./draw/fields { livery }
import ./draw/figures
import ./draw/hedges
import ./draw/houses
import ./draw/lanes
import ./draw/smoke { Puff, puffs_per_house }
import ./helpers/colors { brightness, is_dusty, is_foliage, is_golden, is_green, is_water }
import ./helpers/controls { pause_in }
import ./helpers/countries { middle_of }
import ./helpers/registers { holder }
import ./helpers/viewer { Viewer }
import ./helpers/worlds { divided_field, in_church, sample_in }
import ./land/terrain { distance_to_segment }
import ./life/country { Country }
import ./world { World }

with test_tabs

// The middles of the fields whose crops, as the page opens, have a color that passes a test.
// Bare earth counts as black.
fn fields_where(world: World, suits: fn(shading.Rgb) -> Bool) -> List<Vec2> {
  world.past.fields().filter_map(id => {
    strip = world.country().land.deeds[id].strip
    sowing = Sowing.of(world.country().land, strip)

    if suits(sowing.color(0.5, shading.black, 0.5, 0.5)) {
      middle_of(world.country(), id)
    } else {
      none
    }
  })
}

test "the page opens on a river, woods, and fields that are green or ripe" {
  set_time_limit(6m)
  (viewer, world) = (Viewer(), World.sample())
  viewer.look()

  terrain = world.country().terrain
  river = terrain.wet_places_near(vec2(256, 160), 200).filter(at => terrain.at(at).shore < -0.8)
  expect viewer.percent(river, is_water) >= 85

  woods = world.country().frontier.plans.filter_map(plan => plan?.layout.outline.middle())
  expect viewer.percent(woods, color => brightness(color) < 110 and color.g > color.b) >= 80
  expect viewer.percent(woods, color => color.g > 60) >= 50

  expect viewer.percent(fields_where(world, crop => crop.r > 0.7 and crop.b < 0.1), is_golden) >= 70
  expect viewer.percent(fields_where(world, crop => crop.g > max(crop.r * 1.8, 0.27)), is_green)
    >= 85
}

test "lanes are pale, old hedges are dark, and there's a roof for each household" {
  set_time_limit(6m)
  var viewer = Viewer()
  world = sample_in(1100)
  village = world.country().villages[2]
  pause_in(viewer.tab, 1100)
  viewer.zoom_to(village.green)
  viewer.look()

  busy = lanes.lanes(world.country(), 1100).filter(lane => lane.traffic > 4)
  expect viewer.percent(busy.map(lane => lane.from.mix(lane.to, 0.5)), is_dusty) >= 70

  grown = hedges.hedges(world.country(), world.past).filter(hedge => hedge.rooted < 1060)

  // There's a bush in the middle of each piece, but there may be a gap where two pieces meet.
  middles =
    grown.flat_map(hedge => hedge.pieces()).map(piece => to_map(piece.from.mix(piece.to, 0.5)))
  expect viewer.percent(middles, is_foliage) >= 85
  expect viewer.percent(world.past.fields().map(id => middle_of(world.country(), id)), is_foliage)
    <= 30

  (tofts, households) = (village.tofts.map(toft => toft.at), village.houses_in(1100))
  expect tofts[..households].all(toft => not is_green(viewer.color_of(toft)))
  expect viewer.percent(tofts[households..], is_green) == 100

  church = viewer.color_of(in_church(world, 2, vec2(1, 0)))
  expect (church.r - church.b).abs() < 35 and church.b > 80
}

// How much brighter the brighter side of a line is, in percent, averaged along it.
fn contrast_across(viewer: Viewer, world: World, ridge: Size) -> Int {
  sides = [-0.2, 0.2].map(across => {
    List
      .filled_by(5, k => world.country().point_on(ridge, F32(across), 0.4 + F32(k) * 0.05))
      .sum(place => brightness(viewer.color_of(place)))
  })

  (sides[0] - sides[1]).abs() * 100 / min(sides[0], sides[1])
}

// Whether there are only open fields toward the sun, for as far as a tree's shadow would reach.
fn is_unshaded(world: World, grown: [hedges.Hedge], place: Vec2) -> Bool {
  country = world.country()
  every step in 0..10 {
    at = place + world.now(1, 1).sky.sunward * (F32(step) * 2)
    country.frontier.ridge_at(country.land, at) is some(ridge)
      and world.past.ridges[ridge].deed is not none
      and grown.all(hedge => distance_to_segment(at, hedge.from, hedge.to) > 4)
  }
}

// The old boundary, now plowed over and in the open, that lies most squarely across the sun's rays.
fn bank_across_sun(world: World) -> Size {
  grown = hedges.hedges(world.country(), world.past)
  banks = List.filled_by(world.past.ridges.size, at => at).filter(at => {
    world.past.ridges[at].boundary is some(it)
      and it.standing_since is none
      and it.earlier_years > 100
      and is_unshaded(world, grown, world.country().point_on(at, 0, 0.5))
  })

  bank = banks.min_by(at => {
    (near, far) = (world.country().point_on(at, 0, 0), world.country().point_on(at, 0, 1))
    (far - near).normalize_or_zero().dot(world.now(1, 1).sky.sunward).abs()
      + 8 / (far - near).length()
  })

  bank else panic("some boundary should have been plowed over")
}

test "a low sun brings out the bank where a boundary was plowed over" {
  set_time_limit(6m)
  var viewer = Viewer()
  world = sample_in(1400)
  bank = bank_across_sun(world)
  pause_in(viewer.tab, 1400)
  viewer.zoom_to(world.country().point_on(bank, 0, 0.5))
  viewer.look()
  by_day = contrast_across(viewer, world, bank)

  viewer.tab.click("Low sun")
  wait(1s)
  viewer.look()
  expect contrast_across(viewer, world, bank) > max(by_day * 3 / 2, 15)
}

test "trees and houses cast their shadows away from the sun, and a name is over its village" {
  set_time_limit(6m)
  var viewer = Viewer()
  world = sample_in(800)
  (village, sunward) = (world.country().villages[2], world.now(1, 1).sky.sunward)
  pause_in(viewer.tab, 800)
  viewer.zoom_to(village.green)
  viewer.look()

  // The hamlet is only a glade so far, with the forest close around it.
  arc = List.filled_by(9, k => sunward.rotate(shading.direction(F32(k - 4) * 0.15)))
  (in_lee, in_sun) =
    (arc.map(way => village.green + way * 8.5), arc.map(way => village.green - way * 8))
  expect viewer.percent(in_lee, color => brightness(color) < 95) >= 65
  expect viewer.percent(in_sun, color => brightness(color) < 95) <= 35

  tower = in_church(world, 2, vec2(-1.5, 0))
  pause_in(viewer.tab, 1000)
  viewer.look()
  expect brightness(viewer.color_of(tower - sunward * 4)) < 95
  apple_trees = houses.orchards(world.country(), 1000).map(tree => to_map(tree.at))
  expect viewer.percent(apple_trees, is_foliage) >= 70

  (x, y) = viewer.camera.pixel_of(village.green)
  name = viewer.tab.bounding_box(css(".signpost", text: village.name))
  expect (name.x + name.width / 2.0 - x).abs() < 30.0 and y - 200.0 < name.y < y
}

test "a touched field is outlined, and its way home is marked until it's let go" {
  set_time_limit(6m)
  (viewer, world) = (Viewer(), sample_in(1200))
  (country, deed) = (world.country(), divided_field(world).deed)
  strip = country.land.deeds[deed].strip
  edge = List.filled_by(8, k => country.point_on(strip.from, 0, 0.15 + F32(k) * 0.1))
  way = country.way_home(strip)
  along_way =
    List.filled_by(3 * (way.size - 1), k => way[k / 3].mix(way[k / 3 + 1], F32(k % 3) / 3))

  pause_in(viewer.tab, 1200)
  viewer.touch(middle_of(country, deed))
  viewer.look()
  expect viewer.percent(edge, color => brightness(color) > 240) == 100
  expect viewer.percent(along_way, color => color.r > 230) >= 90

  others = country.land.fields_of(holder(country.land.deeds[deed])).filter(id => id != deed)
  their_edges = others.map(id => country.point_on(country.land.deeds[id].strip.from, 0, 0.5))
  expect viewer.percent(their_edges, color => color.r > 190 and color.b > 150) >= 80

  viewer.tab.click("Close")
  viewer.look()
  expect viewer.percent(edge + along_way, color => color.r > 230) == 0
}

test "oxen, sheep and people are out in the fields, and smoke drifts from the hearths" {
  set_time_limit(6m)
  var viewer = Viewer()
  world = sample_in(1200)
  (country, now) = (world.country(), world.now(1, 1))
  pause_in(viewer.tab, 1200)
  viewer.zoom_to(country.villages[2].green)
  viewer.look()

  blobs = figures.figures(country, world.past, now.time)
  (dark_oxen, sheep) = (
    blobs.filter(it => it.color.r < 0.1 and it.height == 0.45),
    blobs.filter(it => it.radius == 0.27),
  )
  expect viewer.percent(
    dark_oxen.map(it => to_map(it.at)),
    color => color.r > color.g and brightness(color) < 70,
  ) >= 70
  expect viewer.percent(sheep.map(it => to_map(it.at)), color => color.b > 140) >= 70

  // A head hides the middle of each person, so this looks at the shoulder that's toward the sun.
  in_red = blobs.filter(it => it.height == 0.5 and it.color.r > it.color.g * 5)
  expect viewer.percent(
    in_red.map(it => to_map(it.at + now.sky.sunward * 0.15)),
    color => color.r > color.g + 25,
  ) >= 60

  homes = houses.houses(country, world.churches.all, 1200)
  puffs = homes
    .flat_map(home => List.filled_by(puffs_per_house, k => Puff.of(home, k, now)))
    .filter(
      puff => puff.fire > 0.9
        and puff.age < 0.5
        and homes.all(home => (home.at - puff.at).length() > 1.7)
    )
  expect viewer.percent(puffs.map(puff => to_map(puff.at)), color => color.b > 95) >= 70
}

// The middles of the fields whose owners have a color that passes a test.
fn holdings_where(country: Country, suits: fn(shading.Rgb) -> Bool) -> List<Vec2> {
  country.people.present
    .filter(owner => suits(livery(country.people.households[owner].founder)))
    .flat_map(owner => country.land.fields_of(owner))
    .map(field => middle_of(country, field))
}

test "the holdings can be shown, each in its household's color" {
  set_time_limit(6m)
  (viewer, world) = (Viewer(), sample_in(1200))
  country = world.country()
  pause_in(viewer.tab, 1200)
  viewer.tab.click("Holdings")
  wait(1s)
  viewer.look()

  (bluish, reddish) = (
    holdings_where(country, it => it.b > 2 * max(it.r, it.g)),
    holdings_where(country, it => it.r > 2 * max(it.g, it.b)),
  )
  expect viewer.percent(bluish, color => color.b > max(color.r, color.g)) >= 80
  expect viewer.percent(reddish, color => color.r > max(color.g, color.b) + 20) >= 80
}

test "the world goes on, and is drawn again, after the GPU is lost" {
  set_time_limit(6m)
  (viewer, world) = (Viewer(), sample_in(1100))
  pause_in(viewer.tab, 1100)
  viewer.tab.lose_gpu()
  wait(3s)
  expect viewer.tab.is_visible("This page needs WebGPU.")

  wait(6s)
  viewer.look()
  expect viewer.tab.texts(css(".year")) == ["AD 1100"]
  expect viewer.percent(fields_where(world, crop => crop.r > 0.7 and crop.b < 0.1), is_golden) >= 70
}
