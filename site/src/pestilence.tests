// Pestilence, as it's used and seen on the page. report.tests has more of the figures.
import shading { Vec2, vec2 }
import test_tabs { css, wait }
import ./report { bramstead, fernden, woolley }
import ./viewer { Viewer, messages, pause_in, ring_center }

with test_tabs

fn strike_in(viewer: Viewer, year: Int, greens: [Vec2]) {
  pause_in(viewer.tab, year)
  viewer.tab.click("Pestilence")
  for green in greens { viewer.touch(green) }
}

fn summary(viewer: Viewer) -> Text {
  wait(750ms)
  viewer.tab.texts(css(".summary"))[0]
}

test "villages are struck, refused and spared again by Undo, and a reload keeps it all" {
  set_time_limit(6m)
  viewer = Viewer()
  tab = viewer.tab
  strike_in(viewer, 1349, [woolley, woolley, vec2(60, 250)])
  expect tab.has_text(css(".hint"), "the Black Death did in 1349")
  expect messages(tab).sorted() == [
    "Nobody lives there. Touch a village that's inhabited.",
    "The pestilence has already struck that village this year.",
  ]
  expect summary(viewer) == "73 households · 846 fields · 459 acres · 78 acres of pasture"

  for green in [bramstead, fernden] { viewer.touch(green) }
  expect summary(viewer) == "40 households · 575 fields · 336 acres · 202 acres of pasture"
  tab.click("Undo")
  expect summary(viewer) == "56 households · 700 fields · 400 acres · 138 acres of pasture"
  tab.reload()
  expect summary(viewer) == "56 households · 700 fields · 400 acres · 138 acres of pasture"
  expect messages(tab) == []
}

test "touching pasture gives its village, area, walk and descent" {
  set_time_limit(6m)
  viewer = Viewer()
  tab = viewer.tab
  strike_in(viewer, 1349, [woolley])
  tab.click("Touch")
  viewer.touch(vec2(195, 105))
  expect tab.texts(css(".descent h2")) == ["Amice Ashdown’s field"]
  expect tab.texts(css(".descent li"))[0]
    == "1349 Taken up by Amice Ashdown After Agnes Ashdown died of the pestilence"

  viewer.touch(vec2(232, 110))
  expect tab.texts(css(".descent h2, .descent p")) == [
    "Woolley’s pasture",
    "339 perches, or 2.1 acres, and a walk of 219 rods from Woolley.",
    "It belongs to the village, and to no household.",
  ]
  expect tab.texts(css(".descent li"))[0] == "1349 Went to grass Held until then by Adam Webb"
  expect tab.has_text(css(".descent li:last-child"), "Cleared by")

  pause_in(tab, 1348)
  expect tab.texts(css(".descent h2")) == ["Adam Webb’s field"]
  expect tab.has_text(css(".descent"), "339 perches, or 2.1 acres, and a walk of 219 rods")
  expect summary(viewer) == "82 households · 1,036 fields · 538 acres"
}

test "the ring is around the village that would be struck, for as long as it's inhabited" {
  set_time_limit(6m)
  (viewer, by_key, place) = (Viewer(), each(false, true), bramstead + vec2(9, 9))
  (tab, ring) = (viewer.tab, if by_key { ".site" } else { ".reach" })
  strike_in(viewer, 900, [])
  viewer.point_to(vec2(60, 250))
  expect ring_center(viewer, ".reach") is none
  if by_key {
    tab.press("tab")
    tab.focus(css("canvas"))
    viewer.aim(viewer.middle(), place)
  } else {
    viewer.point_to(place)
  }

  expect ring_center(viewer, ring) is some(at) and (at - bramstead).length() < 1.5

  // A key that's held down only strikes once.
  if by_key {
    tab.key_down("enter")
    for _ in 0..3 { tab.key_repeat("enter") }
    tab.key_up("enter")
  } else {
    viewer.touch(place)
  }

  expect ring_center(viewer, ring) is none and messages(tab) == []
  expect tab.texts(css(".signpost")) == ["Woolley", "Bramstead deserted 900", "Fernden"]
  tab.press_in("Year", "left")
  if by_key { tab.focus(css("canvas")) }
  expect ring_center(viewer, ring) is not none
  expect tab.texts(css(".signpost")) == ["Woolley", "Bramstead", "Fernden"]
}

test "the years go on with nobody left" {
  set_time_limit(6m)
  viewer = Viewer()
  strike_in(viewer, 850, [woolley, bramstead, fernden])
  viewer.tab.click("Play")
  wait(3500ms)
  expect viewer.tab.texts(css(".cartouche p"))
    == ["AD 853", "0 households · 0 fields · 0 acres · 46 acres of pasture"]
}
