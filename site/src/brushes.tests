// Painting, as it's done on the page. oxen.tests has the rule for what's refused.
import shading { Vec2, vec2 }
import test_tabs { css, wait }
import ./helpers/colors { brightness, is_water }
import ./helpers/controls { messages, pause_in, summary, viewer_in }
import ./helpers/places { woolley }
import ./helpers/viewer { Viewer }

with test_tabs

test "soils, hills and streams show where they're painted" {
  set_time_limit(6m)
  viewer = Viewer()
  (sand, clay, hill, brook) = (vec2(70, 250), vec2(470, 170), vec2(390, 165), vec2(400, 270))
  viewer.tab.click("Sand")
  viewer.stroke(sand, sand, held: 1s)
  viewer.tab.click("Clay")
  viewer.stroke(clay, clay, held: 1s)
  viewer.look()
  expect brightness(viewer.color_of(sand)) > 150
  expect viewer.color_of(clay).r > viewer.color_of(clay).g + 40

  // The sun is in the west, so a new hill's eastern side falls into shade.
  eastern_side = List.filled_by(6, k => hill + vec2(15 + F32(k) * 2, 0))
  before = eastern_side.sum(at => brightness(viewer.color_of(at)))
  viewer.tab.click("Hill")
  viewer.stroke(hill, hill, held: 4s)
  viewer.tab.click("Stream")
  viewer.stroke(brook, brook + vec2(16, 0))
  viewer.look()
  expect eastern_side.sum(at => brightness(viewer.color_of(at))) < before * 4 / 5
  expect is_water(viewer.color_of(brook + vec2(8, 0)))
  expect viewer.tab.texts(css(".year")) == ["AD 1000"]
}

test "a stream isn't drawn in the years before it was cut" {
  set_time_limit(6m)
  viewer = Viewer()
  pause_in(viewer.tab, 1100)
  viewer.tab.click("Stream")
  viewer.stroke(vec2(60, 210), vec2(60, 250))
  for year in [900, 1300, 1099, 1100] {
    pause_in(viewer.tab, year)
    viewer.look()
    expect is_water(viewer.color_of(vec2(60, 230))) == (year >= 1100)
  }
}

test "a stream that's drawn into a village gives one message" {
  set_time_limit(6m)
  viewer = Viewer()
  viewer.tab.click("Stream")
  viewer.stroke(woolley, vec2(165, 103), held: 1s)
  expect messages(viewer.tab) == ["That's too close to a village."]
}

// Holds the tool on a place, and returns the most messages that showed at once.
fn most_messages(viewer: Viewer, place: Vec2, time: Duration, by_key: Bool) -> Int {
  viewer.point_to(place)
  if by_key { viewer.tab.key_down("enter") } else { viewer.tab.pointer_down() }
  var most = 0
  for _ in 0..time.ms() / 250 {
    if by_key {
      for _ in 0..2 { viewer.tab.key_repeat("enter") }
    }

    wait(250ms)
    most = max(most, messages(viewer.tab).size)
  }

  if by_key { viewer.tab.key_up("enter") } else { viewer.tab.pointer_up() }
  most
}

test "any brush that's refused says so once for each stroke, from the mouse or the keyboard" {
  set_time_limit(6m)
  (viewer, green) = (Viewer(), woolley)
  (tool, by_key) = each(("Hollow", false), ("Hill", false), ("Hollow", true), ("Stream", true))
  viewer.tab.click(tool)
  if by_key {
    viewer.tab.focus(css("canvas"))
    viewer.aim(viewer.middle(), green)
  }

  if tool != "Stream" { expect most_messages(viewer, green, 500ms, by_key) == 0 }
  expect most_messages(viewer, green, 6s, by_key) == 1
  wait(6s)
  expect messages(viewer.tab) == []
  expect most_messages(viewer, green, 500ms, by_key) == 1
}

test "a brush still works in 1800, and can be undone" {
  set_time_limit(6m)
  viewer = viewer_in(1800)
  tab = viewer.tab
  tab.click("Stream")
  viewer.touch(vec2(490, 300))
  expect messages(tab) == [] and not tab.is_disabled("Undo")
  expect summary(viewer) == "63 households · 1,159 fields · 570 acres"

  tab.click("Undo")
  wait(250ms)
  expect tab.texts(css(".year")) == ["AD 1800"] and tab.is_disabled("Undo")
}
