// Pestilence, as it's used and seen on the page. report.tests has more of the figures.
import shading { Vec2, vec2 }
import test_tabs { TestColor, css, wait }
import ./draw/bend { to_map }
import ./draw/crops { Sowing }
import ./draw/highlights
import ./draw/platforms
import ./helpers/colors { brightness, is_green }
import ./helpers/controls { messages, pause_in, ring_center, saved_country, strike_in, summary }
import ./helpers/countries { middle_of }
import ./helpers/places { bramstead, fernden, woolley }
import ./helpers/registers { pasture_in }
import ./helpers/viewer { Viewer }
import ./helpers/worlds { in_church, sample_in, show, struck_in }
import ./world { World }

with test_tabs

test "villages are struck, refused and spared again by Undo, and a reload keeps it all" {
  set_time_limit(6m)
  viewer = Viewer()
  tab = viewer.tab
  strike_in(viewer, 1349, [woolley, woolley, vec2(60, 250)])
  expect tab.has_text(css(".hint"), "the Black Death did in 1349")
  expect messages(tab).sorted() == [
    "Nobody lives there. Touch a village that's inhabited.",
    "The pestilence has already struck that village this year.",
  ]
  expect summary(viewer) == "73 households · 846 fields · 459 acres · 78 acres of pasture"

  for green in [bramstead, fernden] { viewer.touch(green) }
  expect summary(viewer) == "40 households · 575 fields · 336 acres · 202 acres of pasture"
  tab.click("Undo")
  expect summary(viewer) == "56 households · 700 fields · 400 acres · 138 acres of pasture"
  tab.reload()
  expect summary(viewer) == "56 households · 700 fields · 400 acres · 138 acres of pasture"
  expect messages(tab) == []
}

test "touching pasture gives its village, area, walk and descent" {
  set_time_limit(6m)
  viewer = Viewer()
  tab = viewer.tab
  strike_in(viewer, 1349, [woolley])
  tab.click("Touch")
  viewer.touch(vec2(195, 105))
  expect tab.texts(css(".descent h2")) == ["Amice Ashdown’s field"]
  expect tab.texts(css(".descent li"))[0]
    == "1349 Taken up by Amice Ashdown After Agnes Ashdown died of the pestilence"

  viewer.touch(vec2(232, 110))
  expect tab.texts(css(".descent h2, .descent p")) == [
    "Woolley’s pasture",
    "339 perches, or 2.1 acres, and a walk of 219 rods from Woolley.",
    "It belongs to the village, and to no household.",
  ]
  expect tab.texts(css(".descent li"))[0] == "1349 Went to grass Held until then by Adam Webb"
  expect tab.has_text(css(".descent li:last-child"), "Cleared by")

  pause_in(tab, 1348)
  expect tab.texts(css(".descent h2")) == ["Adam Webb’s field"]
  expect tab.has_text(css(".descent"), "339 perches, or 2.1 acres, and a walk of 219 rods")
  expect summary(viewer) == "82 households · 1,036 fields · 538 acres"
}

test "the ring is around the village that would be struck, for as long as it's inhabited" {
  set_time_limit(6m)
  (viewer, by_key, place) = (Viewer(), each(false, true), bramstead + vec2(9, 9))
  (tab, ring) = (viewer.tab, if by_key { ".site" } else { ".reach" })
  strike_in(viewer, 900, [])
  viewer.point_to(vec2(60, 250))
  expect ring_center(viewer, ".reach") is none
  if by_key {
    tab.press("tab")
    tab.focus(css("canvas"))
    viewer.aim(viewer.middle(), place)
  } else {
    viewer.point_to(place)
  }

  expect ring_center(viewer, ring) is some(at) and (at - bramstead).length() < 1.5

  // A key that's held down only strikes once.
  if by_key {
    tab.key_down("enter")
    for _ in 0..3 { tab.key_repeat("enter") }
    tab.key_up("enter")
  } else {
    viewer.touch(place)
  }

  expect ring_center(viewer, ring) is none and messages(tab) == []
  expect tab.texts(css(".signpost")) == ["Woolley", "Bramstead deserted 900", "Fernden"]
  tab.press_in("Year", "left")
  if by_key { tab.focus(css("canvas")) }
  expect ring_center(viewer, ring) is not none
  expect tab.texts(css(".signpost")) == ["Woolley", "Bramstead", "Fernden"]
}

test "the years go on with nobody left" {
  set_time_limit(6m)
  viewer = Viewer()
  strike_in(viewer, 850, [woolley, bramstead, fernden])
  viewer.tab.click("Play")
  wait(3500ms)
  expect viewer.tab.texts(css(".cartouche p"))
    == ["AD 853", "0 households · 0 fields · 0 acres · 46 acres of pasture"]
}

// Fallow and young corn are yellower.
fn is_sward(color: TestColor) -> Bool { color.g * 2 > color.r * 3 and color.b + 10 > color.r }

test "pasture is grass, unlike fallow, and has no household's color" {
  set_time_limit(6m)
  (viewer, world) = (Viewer(), struck_in(1349, [woolley]))
  (country, now) = (world.country(), world.now(1, 1))
  pasture = pasture_in(country.land).map(id => middle_of(country, id))
  fallow = world.past.fields().filter(id => {
    deed = country.land.deeds[id]
    deed.tenure is :plowland(_) and Sowing.of(country.land, deed.strip).task(now.time) == :grazing
  })

  strike_in(viewer, 1349, [woolley])
  viewer.look()
  expect viewer.percent(pasture, is_sward) >= 85
  expect viewer.percent(fallow.map(id => middle_of(country, id)), is_sward) <= 10

  viewer.tab.click("Holdings")
  viewer.tab.click("Touch")
  wait(1s)
  viewer.look()
  expect viewer.percent(pasture, is_sward) >= 85

  viewer.touch(vec2(232, 110))
  viewer.look()
  ridge = country.frontier.ridge_at(country.land, vec2(232, 110)) else panic("it's in a furlong")
  field = country.land.ridges[ridge].deed else panic("it's pasture")
  way = country.way_home(country.land.deeds[field].strip)
  expect viewer.percent(way, color => color.r > 230) >= 90

  pause_in(viewer.tab, 1348)
  viewer.look()
  expect viewer.percent(pasture, is_sward) <= 20
}

// How much brighter the first of each pair of places is than the second, in percent, over them all.
fn contrast(viewer: Viewer, pairs: [(Vec2, Vec2)]) -> Int {
  expect pairs.size >= 4
  (crests, hollows) = (
    pairs.sum(pair => brightness(viewer.color_of(pair.0))),
    pairs.sum(pair => brightness(viewer.color_of(pair.1))),
  )
  (crests - hollows) * 100 / hollows
}

// Two places in the middle of each broad field of pasture, so many ridges from its first edge.
fn across_pasture(world: World, crest: F32, hollow: F32) -> List<(Vec2, Vec2)> {
  country = world.country()
  strips = pasture_in(country.land).map(id => country.land.deeds[id].strip)
  strips.filter(strip => strip.width() is 6 | 8).map(strip => {
    (country.point_on(strip.from, crest, 0.5), country.point_on(strip.from, hollow, 0.5))
  })
}

test "at the full view, a low sun shows a lost village's ridges, banks and platforms" {
  set_time_limit(6m)
  var world = struck_in(900, [bramstead])
  show(edit world, 1800)
  viewer = Viewer()
  strike_in(viewer, 900, [bramstead])
  pause_in(viewer.tab, 1800)

  // From so far off, two ridges are drawn as one.
  (ridges, banks) = (across_pasture(world, 3, 2), across_pasture(world, 0.1, 2))
  tops = platforms.platforms(world.country(), 1800)
    .map(it => (to_map(it.at), to_map(it.at + it.along.perpendicular() * 1.3)))
  viewer.look()
  expect contrast(viewer, ridges) < 10 and contrast(viewer, tops) < 20

  viewer.tab.click("Low sun")
  wait(1s)
  viewer.look()
  expect contrast(viewer, ridges) > 25 and contrast(viewer, banks) > contrast(viewer, ridges)
  expect contrast(viewer, tops) > 60
}

// Lead and stone, in the sun or the shade.
fn is_gray(color: TestColor) -> Bool { (color.g - color.b).abs() < 25 }

test "a deserted village has grass where its houses stood, and a church with no roof" {
  set_time_limit(6m)
  var viewer = Viewer()
  world = sample_in(900)
  tofts = world.country().villages[1].tofts.map(toft => toft.at)
  strike_in(viewer, 900, [bramstead])
  viewer.zoom_to(bramstead)
  for year in [900, 899] {
    pause_in(viewer.tab, year)
    viewer.look()
    expect viewer.percent(tofts[..7], is_green) == (if year == 900 { 100 } else { 0 })
    expect is_gray(viewer.color_of(in_church(world, 1, vec2(1.2, 0.2)))) == (year == 899)
    expect is_gray(viewer.color_of(in_church(world, 1, vec2(0.6, -0.7))))
  }
}

test "on a narrow screen, the longer summary fits, and Undo is still in reach" {
  set_time_limit(6m)
  (viewer, width) = (Viewer(), each(390, 690))
  strike_in(viewer, 900, [bramstead])
  viewer.tab.click("Touch")
  viewer.touch(vec2(382, 98))
  viewer.tab.resize(width, 800)
  wait(500ms)
  boxes = viewer.tab.bounding_boxes(css(".cartouche, .undo, .timeline, .descent"))
  expect boxes.size == 4
  for box in boxes {
    expect box.x + box.width <= F64(width - 7) and boxes.count(other => other.overlaps(box)) == 1
  }
}

test "a village that's struck year after year is halved each time, and its pasture stays" {
  set_time_limit(6m)
  viewer = Viewer()
  for (year, households, acres) in [
    (1349, 16, 64), (1350, 8, 129), (1351, 4, 166), (1352, 0, 198),
  ] {
    strike_in(viewer, year, [fernden])
    expect summary(viewer).ends_with(" · {acres} acres of pasture")
    expect saved_country(viewer, year).people.of_village(2).size == households
  }

  expect viewer.tab.texts(css(".signpost")).last() == "Fernden deserted 1352"
  pause_in(viewer.tab, 1800)
  expect summary(viewer) == "35 households · 704 fields · 352 acres · 198 acres of pasture"
}
