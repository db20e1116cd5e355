import shading { Vec2, vec2 }
import test_tabs { BrowserTab, css, open_tab, wait }
import ./camera { Camera }
import ./draw/bend { to_map }
import ./draw/crops { Sowing }
import ./draw/fields { livery }
import ./draw/figures
import ./draw/hedges
import ./draw/houses
import ./draw/lanes
import ./draw/smoke { Puff, puffs_per_house }
import ./helpers/colors { brightness, is_dusty, is_foliage, is_golden, is_green, is_water }
import ./helpers/controls { found_in, messages, pause_in, ring_center }
import ./helpers/countries { in_church, middle_of }
import ./helpers/places { woolley }
import ./helpers/registers { holder }
import ./helpers/viewer { Viewer }
import ./helpers/worlds { sample_in, show }
import ./land/terrain { distance_to_segment }
import ./life/country { Country, Objection }
import ./life/descent { Descent }
import ./page/tools { Tool }
import ./world { Settings, World }

with test_tabs

// The middles of the fields whose crops, as the page opens, have a color that passes a test.
// Bare earth counts as black.
fn fields_where(world: World, suits: fn(shading.Rgb) -> Bool) -> List<Vec2> {
  world.past.fields().filter_map(id => {
    strip = world.country().land.deeds[id].strip
    sowing = Sowing.of(world.country().land, strip)

    if suits(sowing.color(0.5, shading.black, 0.5, 0.5)) {
      middle_of(world.country(), id)
    } else {
      none
    }
  })
}

test "the page opens on a river, woods, and fields that are green or ripe" {
  set_time_limit(6m)
  (viewer, world) = (Viewer(), World.sample())
  viewer.look()

  terrain = world.country().terrain
  river = terrain.wet_places_near(vec2(256, 160), 200).filter(at => terrain.at(at).shore < -0.8)
  expect viewer.percent(river, is_water) >= 85

  woods = world.country().frontier.plans.filter_map(plan => plan?.layout.outline.middle())
  expect viewer.percent(woods, color => brightness(color) < 110 and color.g > color.b) >= 80
  expect viewer.percent(woods, color => color.g > 60) >= 50

  expect viewer.percent(fields_where(world, crop => crop.r > 0.7 and crop.b < 0.1), is_golden) >= 70
  expect viewer.percent(fields_where(world, crop => crop.g > max(crop.r * 1.8, 0.27)), is_green)
    >= 85
}

test "lanes are pale, old hedges are dark, and there's a roof for each household" {
  set_time_limit(6m)
  var viewer = Viewer()
  world = sample_in(1100)
  village = world.country().villages[2]
  pause_in(viewer.tab, 1100)
  viewer.zoom_to(village.green)
  viewer.look()

  busy = lanes.lanes(world.country(), 1100).filter(lane => lane.traffic > 4)
  expect viewer.percent(busy.map(lane => lane.from.mix(lane.to, 0.5)), is_dusty) >= 70

  grown = hedges.hedges(world.country(), world.past).filter(hedge => hedge.rooted < 1060)

  // There's a bush in the middle of each piece, but there may be a gap where two pieces meet.
  middles =
    grown.flat_map(hedge => hedge.pieces()).map(piece => to_map(piece.from.mix(piece.to, 0.5)))
  expect viewer.percent(middles, is_foliage) >= 85
  expect viewer.percent(world.past.fields().map(id => middle_of(world.country(), id)), is_foliage)
    <= 30

  (tofts, households) = (village.tofts.map(toft => toft.at), village.houses_in(1100))
  expect tofts[1..households + 1].all(toft => not is_green(viewer.color_of(toft)))
  expect viewer.percent(tofts[households + 1..], is_green) == 100

  church = viewer.color_of(in_church(village, vec2(1, 0)))
  expect (church.r - church.b).abs() < 35 and church.b > 80
}

// How much brighter the brighter side of a line is, in percent, averaged along it.
fn contrast_across(viewer: Viewer, world: World, ridge: Size) -> Int {
  sides = [-0.2, 0.2].map(across => {
    List
      .filled_by(5, k => world.country().point_on(ridge, F32(across), 0.4 + F32(k) * 0.05))
      .sum(place => brightness(viewer.color_of(place)))
  })

  (sides[0] - sides[1]).abs() * 100 / min(sides[0], sides[1])
}

// Whether there are only open fields toward the sun, for as far as a tree's shadow would reach.
fn is_unshaded(world: World, grown: [hedges.Hedge], place: Vec2) -> Bool {
  country = world.country()
  every step in 0..10 {
    at = place + world.now(1, 1).sky.sunward * (F32(step) * 2)
    country.frontier.ridge_at(country.land, at) is some(ridge)
      and world.past.ridges[ridge].deed is not none
      and grown.all(hedge => distance_to_segment(at, hedge.from, hedge.to) > 4)
  }
}

// The old boundary, now plowed over and in the open, that lies most squarely across the sun's rays.
fn bank_across_sun(world: World) -> Size {
  grown = hedges.hedges(world.country(), world.past)
  banks = List.filled_by(world.past.ridges.size, at => at).filter(at => {
    world.past.ridges[at].boundary is some(it)
      and it.standing_since is none
      and it.earlier_years > 100
      and is_unshaded(world, grown, world.country().point_on(at, 0, 0.5))
  })

  bank = banks.min_by(at => {
    (near, far) = (world.country().point_on(at, 0, 0), world.country().point_on(at, 0, 1))
    (far - near).normalize_or_zero().dot(world.now(1, 1).sky.sunward).abs()
      + 8 / (far - near).length()
  })

  bank else panic("some boundary should have been plowed over")
}

test "a low sun brings out the bank where a boundary was plowed over" {
  set_time_limit(6m)
  var viewer = Viewer()
  world = sample_in(1400)
  bank = bank_across_sun(world)
  pause_in(viewer.tab, 1400)
  viewer.zoom_to(world.country().point_on(bank, 0, 0.5))
  viewer.look()
  by_day = contrast_across(viewer, world, bank)

  viewer.tab.click("Low sun")
  wait(1s)
  viewer.look()
  expect contrast_across(viewer, world, bank) > max(by_day * 3 / 2, 15)
}

test "trees and houses cast their shadows away from the sun, and a name is over its village" {
  set_time_limit(6m)
  var viewer = Viewer()
  world = sample_in(800)
  (village, sunward) = (world.country().villages[2], world.now(1, 1).sky.sunward)
  pause_in(viewer.tab, 800)
  viewer.zoom_to(village.green)
  viewer.look()

  // The hamlet is only a glade so far, with the forest close around it.
  arc = List.filled_by(9, k => sunward.rotate(shading.direction(F32(k - 4) * 0.15)))
  (in_lee, in_sun) =
    (arc.map(way => village.green + way * 8.5), arc.map(way => village.green - way * 8))
  expect viewer.percent(in_lee, color => brightness(color) < 95) >= 65
  expect viewer.percent(in_sun, color => brightness(color) < 95) <= 35

  tower = in_church(village, vec2(-1.5, 0))
  pause_in(viewer.tab, 1000)
  viewer.look()
  expect brightness(viewer.color_of(tower - sunward * 4)) < 95
  apple_trees = houses.orchards(world.country(), 1000).map(tree => to_map(tree.at))
  expect viewer.percent(apple_trees, is_foliage) >= 70

  (x, y) = viewer.camera.pixel_of(village.green)
  name = viewer.tab.bounding_box(css(".signpost", text: village.name))
  expect (name.x + name.width / 2.0 - x).abs() < 30.0 and y - 200.0 < name.y < y
}

test "the world goes on, and is drawn again, after the GPU is lost" {
  set_time_limit(6m)
  (viewer, world) = (Viewer(), sample_in(1100))
  pause_in(viewer.tab, 1100)
  viewer.tab.lose_gpu()
  wait(3s)
  expect viewer.tab.is_visible("This page needs WebGPU.")

  wait(6s)
  viewer.look()
  expect viewer.tab.texts(css(".year")) == ["AD 1100"]
  expect viewer.percent(fields_where(world, crop => crop.r > 0.7 and crop.b < 0.1), is_golden) >= 70
}

test "the page gives the year, the villages and their counts, and can go back to the beginning" {
  set_time_limit(2m)
  tab = open_tab("/")
  pause_in(tab, 1050)
  country = sample_in(1050).country()
  fields = country.people.present.sum(owner => country.land.fields_of(owner).size)
  perches = country.land.ridges.sum(ridge => if ridge.deed is none { 0 } else { ridge.area })
  expect tab.texts(css(".summary"))
    == ["{country.people.present.size} households · {fields} fields · {perches / 160} acres"]
  expect tab.texts(css(".signpost")) == ["Woolley", "Bramstead", "Fernden"]

  pause_in(tab, 800)
  expect tab.texts(css(".summary")) == ["12 households · 0 fields · 0 acres"]
}

test "the years pass at the pace that's chosen" {
  set_time_limit(2m)
  tab = open_tab("/")
  pause_in(tab, 900)
  wait(3s)
  expect tab.value("Year") == "900"

  tab.click("Play")
  wait(4500ms)
  expect tab.texts(css(".year")) == ["AD 904"]

  tab.click("Fast")
  wait(2s)
  expect tab.texts(css(".year")) == ["AD 928"] and tab.value("Year") == "928"
}

test "soils, hills and streams show where they're painted" {
  set_time_limit(6m)
  viewer = Viewer()
  (sand, clay, hill, brook) = (vec2(70, 250), vec2(470, 170), vec2(390, 165), vec2(400, 270))
  viewer.tab.click("Sand")
  viewer.stroke(sand, sand, held: 1s)
  viewer.tab.click("Clay")
  viewer.stroke(clay, clay, held: 1s)
  viewer.look()
  expect brightness(viewer.color_of(sand)) > 150
  expect viewer.color_of(clay).r > viewer.color_of(clay).g + 40

  // The sun is in the west, so a new hill's eastern side falls into shade.
  eastern_side = List.filled_by(6, k => hill + vec2(15 + F32(k) * 2, 0))
  before = eastern_side.sum(at => brightness(viewer.color_of(at)))
  viewer.tab.click("Hill")
  viewer.stroke(hill, hill, held: 4s)
  viewer.tab.click("Stream")
  viewer.stroke(brook, brook + vec2(16, 0))
  viewer.look()
  expect eastern_side.sum(at => brightness(viewer.color_of(at))) < before * 4 / 5
  expect is_water(viewer.color_of(brook + vec2(8, 0)))
  expect viewer.tab.texts(css(".year")) == ["AD 1000"]
}

test "a hamlet is founded where the forest is touched, and clears the trees around it" {
  set_time_limit(6m)
  var viewer = Viewer(), world = sample_in(900)
  place = vec2(420, 260)
  world.found(place)
  found_in(viewer, 900, place)
  expect viewer.tab.texts(css(".signpost")).last() == world.country().villages[3].name

  pause_in(viewer.tab, 930)
  viewer.look()
  show(edit world, 930)
  fields = world.past.fields().map(id => middle_of(world.country(), id))
  expect viewer.percent(
    fields.filter(at => (at - place).length() < 60),
    color => brightness(color) > 75,
  ) >= 70

  viewer.touch(place)
  expect viewer.tab.is_visible("That's too close to a village.")
}

test "a new forest is unbroken, and its years begin with its first hamlet" {
  set_time_limit(2m)
  tab = open_tab("/")
  tab.set_frame_rate(4)
  tab.click("New forest")
  tab.click("Begin")
  wait(3s)
  expect tab.texts(css(".cartouche p")) == ["AD 800", "Unbroken forest"]
  expect tab.count(css(".signpost")) == 0 and tab.has_text(css(".hint"), "found a hamlet")

  tab.point_at(css("canvas"), 1000.0, 80.0)
  tab.pointer_down()
  tab.pointer_up()
  wait(3500ms)
  expect tab.texts(css(".year")) == ["AD 803"] and tab.has_text(css(".summary"), "4 households")
}

// A broad field well inside the window, far from its village, that has been part of a division.
fn divided_field(world: World) -> Descent {
  country = world.country()
  descents = world.past.fields()
    .filter_map(id => Descent.of(country, world.past, country.land.deeds[id].strip.from + 1))
  found = descents.first_where(descent => {
    middle = middle_of(country, descent.deed)
    is_in_view = 130 < middle.x < 330 and 60 < middle.y < 260
    is_in_view
      and descent.walk > 60
      and country.land.deeds[descent.deed].strip.width() == 3
      and descent.steps.any(step => step.other is not none)
  })

  found else panic("there should be such a field")
}

test "touching a field gives its descent, and each step leads to its year" {
  set_time_limit(6m)
  (viewer, world) = (Viewer(), sample_in(1200))
  (tab, descent) = (viewer.tab, divided_field(world))
  pause_in(tab, 1200)
  viewer.touch(middle_of(world.country(), descent.deed))
  expect tab.texts(css(".descent h2")) == [(descent.owner else panic("it's plowland")) + "’s field"]

  land = world.country().land
  holding =
    land.fields_of(land.deeds[descent.deed].owner).map(id => land.area_of(land.deeds[id].strip))
  (acres, all_acres) =
    ((F64(descent.area) / 160.0).to_fixed(1), (F64(holding.sum()) / 160.0).to_fixed(1))
  expect tab.texts(css(".descent p")) == [
    "{descent.area} perches, or {acres} acres, and a walk of {descent.walk} rods from {descent.village}.",
    "The household has {all_acres} acres in {holding.size} fields.",
  ]
  expect tab.texts(css(".descent li"))
    == descent.steps.map(step => Text("{step.year} {step.event} {step.note}".trim()))

  // Each bar of the ribbon is as wide as its strip, and lies where that does.
  strips = descent.steps.map(step => step.strip)
  bars = tab.bounding_boxes(css(".bar:not(.parted)"))
  ridge = bars[0].width / F64(strips[0].width())
  for k, strip in strips {
    expect (bars[k].width - F64(strip.width()) * ridge).abs() < 1.0
    expect (bars[k].x - bars[0].x - F64(strip.from - strips[0].from) * ridge).abs() < 1.0
  }

  clearing = descent.steps[descent.steps.size - 1]
  tab.click(css(".descent li:last-child button"))
  wait(500ms)
  expect tab.texts(css(".year")) == ["AD {clearing.year}"]
  expect tab.texts(css(".descent [aria-current=true] .when")) == ["{clearing.year}"]

  viewer.touch(vec2(20, 270))
  expect tab.count(css(".descent")) == 0
}

test "a touched field is outlined, and its way home is marked until it's let go" {
  set_time_limit(6m)
  (viewer, world) = (Viewer(), sample_in(1200))
  (country, deed) = (world.country(), divided_field(world).deed)
  strip = country.land.deeds[deed].strip
  edge = List.filled_by(8, k => country.point_on(strip.from, 0, 0.15 + F32(k) * 0.1))
  way = country.way_home(strip)
  along_way =
    List.filled_by(3 * (way.size - 1), k => way[k / 3].mix(way[k / 3 + 1], F32(k % 3) / 3))

  pause_in(viewer.tab, 1200)
  viewer.touch(middle_of(country, deed))
  viewer.look()
  expect viewer.percent(edge, color => brightness(color) > 240) == 100
  expect viewer.percent(along_way, color => color.r > 230) >= 90

  others = country.land.fields_of(country.land.deeds[deed].owner).filter(id => id != deed)
  their_edges = others.map(id => country.point_on(country.land.deeds[id].strip.from, 0, 0.5))
  expect viewer.percent(their_edges, color => color.r > 190 and color.b > 150) >= 80

  viewer.tab.click("Close")
  viewer.look()
  expect viewer.percent(edge + along_way, color => color.r > 230) == 0
}

test "oxen, sheep and people are out in the fields, and smoke drifts from the hearths" {
  set_time_limit(6m)
  var viewer = Viewer()
  world = sample_in(1200)
  (country, now) = (world.country(), world.now(1, 1))
  pause_in(viewer.tab, 1200)
  viewer.zoom_to(country.villages[2].green)
  viewer.look()

  blobs = figures.figures(country, world.past, now.time)
  (dark_oxen, sheep) = (
    blobs.filter(it => it.color.r < 0.1 and it.height == 0.45),
    blobs.filter(it => it.radius == 0.27),
  )
  expect viewer.percent(
    dark_oxen.map(it => to_map(it.at)),
    color => color.r > color.g and brightness(color) < 70,
  ) >= 70
  expect viewer.percent(sheep.map(it => to_map(it.at)), color => color.b > 140) >= 70

  // A head hides the middle of each person, so this looks at the shoulder that's toward the sun.
  in_red = blobs.filter(it => it.height == 0.5 and it.color.r > it.color.g * 5)
  expect viewer.percent(
    in_red.map(it => to_map(it.at + now.sky.sunward * 0.15)),
    color => color.r > color.g + 25,
  ) >= 60

  homes = houses.houses(country, 1200)
  puffs = homes
    .flat_map(home => List.filled_by(puffs_per_house, k => Puff.of(home, k, now)))
    .filter(
      puff => puff.fire > 0.9
        and puff.age < 0.5
        and homes.all(home => (home.at - puff.at).length() > 1.7)
    )
  expect viewer.percent(puffs.map(puff => to_map(puff.at)), color => color.b > 95) >= 70
}

test "the holdings can be shown, each in its household's color" {
  set_time_limit(6m)
  (viewer, world) = (Viewer(), sample_in(1200))
  country = world.country()
  pause_in(viewer.tab, 1200)
  viewer.tab.click("Holdings")
  wait(1s)
  viewer.look()

  (bluish, reddish) = (
    holdings_where(country, it => it.b > 2 * max(it.r, it.g)),
    holdings_where(country, it => it.r > 2 * max(it.g, it.b)),
  )
  expect viewer.percent(bluish, color => color.b > max(color.r, color.g)) >= 80
  expect viewer.percent(reddish, color => color.r > max(color.g, color.b) + 20) >= 80
}

// The middles of the fields whose owners have a color that passes a test.
fn holdings_where(country: Country, suits: fn(shading.Rgb) -> Bool) -> List<Vec2> {
  country.people.present
    .filter(owner => suits(livery(country.people.households[owner].founder)))
    .flat_map(owner => country.land.fields_of(owner))
    .map(field => middle_of(country, field))
}

test "on a phone, everything is on the screen, and nothing covers the controls" {
  set_time_limit(6m)
  tab = open_tab("/")
  tab.set_frame_rate(4)
  tab.resize(390, 800)
  pause_in(tab, 1200)
  world = sample_in(1200)
  (x, y) = Camera { width: 390.0, height: 800.0 }.pixel_of(
    middle_of(world.country(), field_near(world, vec2(220, 210)))
  )
  tab.point_at(css("canvas"), x, y)
  tab.pointer_down()
  tab.pointer_up()
  wait(500ms)

  boxes = tab.bounding_boxes(css(".cartouche, .toolbox, .timeline, .descent"))
  expect boxes.size == 4
  for box in boxes {
    expect box.x >= 0.0 and box.x + box.width <= 390.0 and box.y + box.height <= 800.0
    expect boxes.count(other => other.overlaps(box)) == 1
  }
}

fn field_near(world: World, place: Vec2) -> Size {
  world.past.fields().min_by(id => (middle_of(world.country(), id) - place).length())
    else panic("no fields")
}

test "the record closes in 1800, but a hamlet can be founded in an earlier year" {
  set_time_limit(6m)
  tab = open_tab("/")
  tab.set_frame_rate(4)
  pause_in(tab, 1800)
  expect tab.has_text(css(".hint"), "the record is closed")
  tab.click("Hamlet")
  tab.press_in(css("canvas"), "enter")
  wait(500ms)
  expect tab.is_visible("The record closed in 1800. Go back to an earlier year.")

  pause_in(tab, 800)
  expect tab.has_text(css(".hint"), "a new turn")
  tab.press_in(css("canvas"), "enter")
  wait(500ms)
  expect tab.count(css(".signpost")) == 4 and not tab.has_text(css(".hint"), "a new turn")
}

test "a field at the very edge of the map can be touched with the keyboard" {
  set_time_limit(6m)
  (viewer, world) = (Viewer(), sample_in(1200))
  country = world.country()
  field = world.past.fields()
      .filter(id => country.land.deeds[id].strip.width() >= 4)
      .min_by(id => middle_of(country, id).y)
    else panic("no fields")
  place = middle_of(country, field)

  // However far the camera zooms in, its middle never gets this near to the edge.
  expect place.y < 13

  pause_in(viewer.tab, 1200)
  viewer.tab.focus(css("canvas"))
  viewer.aim(viewer.middle(), place)
  viewer.tab.press("enter")
  wait(250ms)
  deed = country.land.deeds[field]
  expect viewer.tab.texts(css(".descent h2"))
    == ["{country.people.households[holder(deed)].name()}’s field"]
  expect viewer.tab.has_text(css(".descent"), "{country.land.area_of(deed.strip)} perches, or")
}

test "the keyboard's aim shows while the map has the focus, and goes wherever a pointer can" {
  set_time_limit(6m)
  tab = open_tab("/")
  tab.set_frame_rate(4)
  tab.resize(120, 120)
  tab.focus(css("canvas"))
  for (key, x, y) in [("left", 0, 60), ("up", 0, 0), ("right", 120, 0), ("down", 120, 120)] {
    for _ in 0..35 { tab.press("shift+{key}") }
    expect tab.is_visible(css(".aim"))
    ring = tab.bounding_box(css(".aim"))
    expect (ring.x + ring.width / 2.0 - F64(x)).abs() < 1.0
    expect (ring.y + ring.height / 2.0 - F64(y)).abs() < 1.0
  }

  tab.press("tab")
  expect not tab.is_visible(css(".aim"))
}

test "a stream that's drawn with the keyboard is unbroken" {
  set_time_limit(6m)
  viewer = Viewer()
  source = viewer.camera.place_at(1000.0, 680.0)
  viewer.tab.click("Stream")
  viewer.tab.focus(css("canvas"))
  viewer.aim(viewer.middle(), source)
  (x, y) = viewer.camera.pixel_of(source)
  viewer.aim(source, viewer.camera.place_at(x + 48.0, y), paint: true)
  viewer.tab.press("tab")
  wait(1s)
  viewer.look()
  course = List.filled_by(20, k => viewer.camera.place_at(x + 6.0 + F64(k) * 2.0, y))
  expect viewer.percent(course, is_water) == 100
}

// The page is in 900, and the century that follows would be forgotten at a touch of the tool.
fn in_the_past_with(tool: Str) -> BrowserTab {
  tab = open_tab("/")
  tab.set_frame_rate(4)
  tab.resize(1280, 800)
  pause_in(tab, 900)
  tab.click(tool)
  expect has_later_years(tab)
  tab
}

fn has_later_years(tab: BrowserTab) -> Bool {
  wait(500ms)
  tab.has_text(css(".hint"), "a new turn")
}

// The second finger comes down `lag` after the first.
fn pinch(tab: BrowserTab, lag: Duration) {
  tab.finger_down(css("canvas"), 1000.0, 600.0)
  wait(lag)
  tab.finger_down(css("canvas"), 1040.0, 600.0, finger: 2)
  tab.finger_move(css("canvas"), 1044.0, 600.0, finger: 2)
  tab.finger_up(finger: 2)
  tab.finger_up()
}

test "pinching with a brush in hand doesn't forget the later years" {
  set_time_limit(6m)
  tab = in_the_past_with("Sand")
  pinch(tab, 100ms)
  expect has_later_years(tab)
}

test "with any tool, a finger only changes the country by a tap or by staying down alone" {
  set_time_limit(6m)
  tab = in_the_past_with("Loam")
  for tool in Tool.all.filter(tool => tool != :touch) {
    tab.click(tool.label)
    for lag in [0ms, 60ms, 200ms] { pinch(tab, lag) }

    // The phone rings.
    tab.finger_down(css("canvas"), 1000.0, 600.0)
    wait(100ms)
    tab.cancel_touch()
    expect has_later_years(tab)
  }

  tab.click("Sand")
  tab.finger_down(css("canvas"), 1000.0, 600.0)
  if each(true, false) { tab.finger_up() }
  expect not has_later_years(tab)
}

test "a stream that's drawn into a village gives one message" {
  set_time_limit(6m)
  viewer = Viewer()
  viewer.tab.click("Stream")
  viewer.stroke(woolley, vec2(165, 103), held: 1s)
  expect messages(viewer.tab) == ["That's too close to a village."]
}

// Holds the tool on a place, and returns the most messages that showed at once.
fn most_messages(viewer: Viewer, place: Vec2, time: Duration, by_key: Bool) -> Int {
  viewer.point_to(place)
  if by_key { viewer.tab.key_down("enter") } else { viewer.tab.pointer_down() }
  var most = 0
  for _ in 0..time.ms() / 250 {
    if by_key {
      for _ in 0..2 { viewer.tab.key_repeat("enter") }
    }

    wait(250ms)
    most = max(most, messages(viewer.tab).size)
  }

  if by_key { viewer.tab.key_up("enter") } else { viewer.tab.pointer_up() }
  most
}

test "any brush that's refused says so once for each stroke, from the mouse or the keyboard" {
  set_time_limit(6m)
  (viewer, green) = (Viewer(), woolley)
  (tool, by_key) = each(("Hollow", false), ("Hill", false), ("Hollow", true), ("Stream", true))
  viewer.tab.click(tool)
  if by_key {
    viewer.tab.focus(css("canvas"))
    viewer.aim(viewer.middle(), green)
  }

  if tool != "Stream" { expect most_messages(viewer, green, 500ms, by_key) == 0 }
  expect most_messages(viewer, green, 6s, by_key) == 1
  wait(6s)
  expect messages(viewer.tab) == []
  expect most_messages(viewer, green, 500ms, by_key) == 1
}

test "a stream isn't drawn in the years before it was cut" {
  set_time_limit(6m)
  viewer = Viewer()
  pause_in(viewer.tab, 1100)
  viewer.tab.click("Stream")
  viewer.stroke(vec2(60, 210), vec2(60, 250))
  for year in [900, 1300, 1099, 1100] {
    pause_in(viewer.tab, year)
    viewer.look()
    expect is_water(viewer.color_of(vec2(60, 230))) == (year >= 1100)
  }
}

test "the ring shows where a hamlet will stand, for the mouse and for the keyboard" {
  set_time_limit(6m)
  (viewer, by_key, place) = (Viewer(), each(false, true), vec2(440, 200))
  pause_in(viewer.tab, 1000)
  viewer.tab.click("Hamlet")
  if by_key {
    viewer.tab.focus(css("canvas"))
    viewer.aim(viewer.middle(), place)
  } else {
    viewer.point_to(place)
  }

  center = ring_center(viewer, if by_key { ".site" } else { ".reach" })
  expect center is some(at) and (at - vec2(439, 179)).length() < 1
  expect ring_center(viewer, if by_key { ".reach" } else { ".site" }) is none

  // A village's name ends 13 rods north of its green.
  if by_key { viewer.tab.press("enter") } else { viewer.touch(place) }
  wait(250ms)
  name = viewer.tab.bounding_box(css(".signpost", text: "Holhurst"))
  foot = viewer.camera.place_at(name.x + name.width / 2.0, name.y + name.height)
  expect (foot - vec2(439, 179 - 13)).length() < 1
}

test "the hamlet's ring goes by the streams of the year that's shown, and a brush's by the pointer" {
  set_time_limit(6m)
  (viewer, place) = (Viewer(), vec2(60, 230))
  pause_in(viewer.tab, 1000)
  viewer.tab.click("Stream")
  viewer.stroke(vec2(60, 210), vec2(60, 250))
  viewer.point_to(place)
  expect ring_center(viewer, ".reach") is some(at) and (at - place).length() < 1

  viewer.tab.click("Hamlet")
  viewer.point_to(place)
  expect ring_center(viewer, ".reach") is none
  viewer.tab.press_in("Year", "left")
  expect ring_center(viewer, ".reach") is not none
}

test "a browser with no GPU is told so" {
  expect open_tab("/").is_visible("This page needs WebGPU.")
}
