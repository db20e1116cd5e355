// Undo, as it's used on the page. world.tests compares whole histories.
import shading { vec2 }
import test_tabs { TestColor, css, wait }
import ./helpers/controls { found_in, messages, pause_in, summary }
import ./helpers/places { bramstead, holhurst, woolley }
import ./helpers/viewer { Viewer }

with test_tabs

test "a hamlet that was forgotten for a dab of sand in an earlier year is brought back by Undo" {
  set_time_limit(6m)
  viewer = Viewer()
  tab = viewer.tab
  found_in(viewer, 1200, vec2(60, 250))
  pause_in(tab, 1300)
  expect tab.texts(css(".signpost")).last() == "Holhurst"
  before = tab.texts(css(".summary, .signpost"))

  pause_in(tab, 1100)
  tab.click("Sand")
  viewer.touch(vec2(460, 260))
  pause_in(tab, 1150)
  tab.click("Play")
  tab.click("Undo")
  wait(1s)
  expect tab.texts(css(".year")) == ["AD 1100"] and tab.attribute("Pause", "aria-pressed") == "true"

  pause_in(tab, 1300)
  expect tab.texts(css(".summary, .signpost")) == before
}

// A few pixels on the side of a hill at (60, 250), and beside Woolley.
fn ground_colors(viewer: Viewer) -> List<TestColor> {
  viewer.look()
  [vec2(78, 250), vec2(84, 252), vec2(157, 101), vec2(162, 105)].map(at => viewer.color_of(at))
}

test "each Undo takes away one whole stroke, until there are none" {
  set_time_limit(6m)
  viewer = Viewer()
  tab = viewer.tab
  pause_in(tab, 1000)
  tab.click("Hill")
  wait(1s)
  expect tab.is_disabled("Undo")
  untouched = ground_colors(viewer)

  viewer.stroke(vec2(60, 250), vec2(60, 250), held: 6s)
  with_hill = ground_colors(viewer)
  tab.click("Clay")
  viewer.stroke(woolley, woolley, held: 6s)
  expect with_hill != untouched and ground_colors(viewer) != with_hill

  tab.click("Undo")
  wait(250ms)
  expect ground_colors(viewer) == with_hill
  tab.click("Undo")
  wait(250ms)
  expect ground_colors(viewer) == untouched and tab.is_disabled("Undo")
}

// Undoes all that can be undone, and returns the year that's shown each time.
fn undo_all(viewer: Viewer, keys: Str) -> List<Text> {
  var years = List<Text>()
  wait(250ms)
  while not viewer.tab.is_disabled("Undo") and years.size < 10 {
    viewer.tab.press(keys)
    wait(250ms)
    years += viewer.tab.texts(css(".year"))
  }

  years
}

test "a founding, a stroke and an Enter are each one act, and one that's wholly refused is none" {
  set_time_limit(6m)
  viewer = Viewer()
  tab = viewer.tab
  pause_in(tab, 900)
  tab.click("Hamlet")
  for _ in 0..2 { viewer.touch(vec2(60, 250)) }

  // The first of these is refused at once, and the second after it has begun.
  pause_in(tab, 880)
  tab.click("Stream")
  viewer.touch(woolley)
  pause_in(tab, 870)
  viewer.stroke(vec2(490, 140), bramstead)
  expect messages(tab).size == 3

  pause_in(tab, 910)
  tab.click("Sand")
  for _ in 0..2 { tab.press_in(css("canvas"), "enter") }
  tab.focus("Year")
  expect undo_all(viewer, each("ctrl+z", "meta+z")) == ["AD 910", "AD 910", "AD 870", "AD 900"]
  expect tab.count(css(".signpost")) == 3
}

test "Undo ends a stroke that's under way, and doesn't go back past a new forest" {
  set_time_limit(6m)
  viewer = Viewer()
  tab = viewer.tab
  pause_in(tab, 1000)
  tab.click("Sand")
  viewer.point_to(vec2(460, 260))
  tab.pointer_down()
  wait(500ms)
  expect undo_all(viewer, "ctrl+z") == ["AD 1000"]
  tab.pointer_up()
  expect undo_all(viewer, "ctrl+z") == []

  viewer.touch(vec2(460, 260))
  tab.click("New forest")
  tab.click("Begin")
  expect undo_all(viewer, "ctrl+z") == []
}

test "keys that are held down undo one act, and a new forest that's canceled undoes none" {
  set_time_limit(6m)
  viewer = Viewer()
  tab = viewer.tab
  for place in [vec2(70, 255), holhurst] { found_in(viewer, 1000, place) }
  expect summary(viewer).starts_with("50 households")
  expect tab.texts(css(".signpost"))[3..] == ["Holhurst", "Buckham"]

  for key in ["ctrl", "z"] { tab.key_down(key) }
  for _ in 0..5 { tab.key_repeat("z") }
  for key in ["z", "ctrl"] { tab.key_up(key) }
  expect summary(viewer).starts_with("46 households")
  expect tab.texts(css(".signpost"))[3..] == ["Holhurst"]

  for button in ["New forest", "Cancel"] { tab.click(button) }
  expect summary(viewer).starts_with("46 households")
  tab.press("ctrl+z")
  expect summary(viewer).starts_with("42 households")
  expect tab.count(css(".signpost")) == 3 and tab.is_disabled("Undo")
}
