// Undo, as it's used on the page. world.tests compares whole histories.
import shading { vec2 }
import test_tabs { css, wait }
import ./viewer { Viewer, pause_in }

with test_tabs

test "a hamlet that was forgotten for a dab of sand in an earlier year is brought back by Undo" {
  set_time_limit(6m)
  viewer = Viewer()
  tab = viewer.tab
  pause_in(tab, 1200)
  tab.click("Hamlet")
  viewer.touch(vec2(60, 250))
  pause_in(tab, 1300)
  expect tab.texts(css(".signpost")).last() == "Holhurst"
  before = tab.texts(css(".summary, .signpost"))

  pause_in(tab, 1100)
  tab.click("Sand")
  viewer.touch(vec2(460, 260))
  pause_in(tab, 1150)
  tab.click("Play")
  tab.click("Undo")
  wait(1s)
  expect tab.texts(css(".year")) == ["AD 1100"] and tab.attribute("Pause", "aria-pressed") == "true"

  pause_in(tab, 1300)
  expect tab.texts(css(".summary, .signpost")) == before
}
