// Exchanging fields, as it's done on the page. report.tests has more of the figures.
import shading { Vec2, vec2 }
import test_tabs { css, wait }
import ./camera { Camera }
import ./helpers/controls {
  found_in, heading, marked_step, messages, pause_in, saved_country, strike_in, summary, viewer_in,
}
import ./helpers/places { east_field, holhurst, north_field, woolley }
import ./helpers/viewer { Viewer }

with test_tabs

const unchanged = "56 households · 1,093 fields · 570 acres"
const exchanged = "56 households · 1,091 fields · 570 acres"

fn is_choosing(viewer: Viewer) -> Bool {
  wait(250ms)
  viewer.tab.texts(css(".hint")).any(hint => hint.starts_with("Touch the other field"))
}

fn press_exchange(viewer: Viewer) {
  viewer.tab.click("Exchange")
  expect is_choosing(viewer)
}

fn begin_exchange(viewer: Viewer, place: Vec2) {
  viewer.touch(place)
  press_exchange(viewer)
}

fn exchange(viewer: Viewer, one: Vec2, other: Vec2) {
  begin_exchange(viewer, one)
  viewer.touch(other)
}

test "two fields are exchanged, and the descent stays open on the first" {
  set_time_limit(6m)
  viewer = viewer_in(1500)
  tab = viewer.tab
  begin_exchange(viewer, north_field)
  viewer.touch(east_field)
  expect summary(viewer) == exchanged and not is_choosing(viewer) and messages(tab) == []
  expect tab.texts(css(".descent h2, .descent p")) == [
    "Leofric Shepherd’s field",
    "222 perches, or 1.4 acres, and a walk of 36 rods from Woolley.",
    "The household has 6.2 acres in 13 fields.",
  ]
  expect tab.texts(css(".descent li"))[..2] == [
    "1500 Joined by Leofric Shepherd 90 and 132 perches plowed as one",
    "1500 Exchanged, to Leofric Shepherd Given up by Mildred Webb for 102 perches",
  ]
  expect tab.has_text(css(".descent li:last-child"), "Cleared by")

  pause_in(tab, 1499)
  expect heading(viewer) == "Mildred Webb’s field"
    and tab.has_text(css(".descent"), "132 perches, or")
  pause_in(tab, 1500)
  viewer.touch(east_field)
  expect heading(viewer) == "Mildred Webb’s field"
    and tab.has_text(css(".descent"), "153 perches, or")
}

test "an exchange is refused in 1800, and one in the past can be undone, and is kept by a reload" {
  set_time_limit(6m)
  viewer = viewer_in(1800)
  tab = viewer.tab
  begin_exchange(viewer, north_field)
  viewer.touch(east_field)
  expect messages(tab) == ["The record closed in 1800. Go back to an earlier year."]

  pause_in(tab, 1500)
  begin_exchange(viewer, vec2(235, 262))
  expect tab.has_text(css(".hint"), "a new turn")
  viewer.touch(vec2(296, 223))
  expect summary(viewer) == exchanged
  tab.click("Undo")
  expect summary(viewer) == unchanged
  pause_in(tab, 1800)
  expect summary(viewer) == "63 households · 1,159 fields · 570 acres"

  pause_in(tab, 1500)
  begin_exchange(viewer, vec2(235, 262))
  viewer.touch(vec2(296, 223))
  tab.reload()
  expect summary(viewer) == exchanged and messages(tab) == []
  viewer.touch(vec2(296, 223))
  expect heading(viewer) == "Martin Hogg’s field"
    and tab.has_text(css(".descent"), "436 perches, or")
}

test "each refusal gives one message, ends the choosing and leaves nothing to undo" {
  set_time_limit(6m)
  viewer = viewer_in(1500)
  viewer.touch(north_field)
  for (place, message) in [
    (vec2(70, 175), "There's no field there. Only plowland can be exchanged."),
    (vec2(140, 58), "The same household holds both fields."),
    (vec2(235, 262), "That's another village's field, and has no way to this one."),
  ] {
    press_exchange(viewer)
    viewer.touch(place)
    expect messages(viewer.tab) == [message] and not is_choosing(viewer)
    expect heading(viewer) == "Mildred Webb’s field"
    wait(6s)
  }

  expect summary(viewer) == unchanged and viewer.tab.is_disabled("Undo")
}

test "pasture has no Exchange button, and can't be the other field" {
  set_time_limit(6m)
  viewer = Viewer()
  tab = viewer.tab
  strike_in(viewer, 1349, [woolley])
  tab.click("Touch")
  viewer.touch(vec2(232, 110))
  expect heading(viewer) == "Woolley’s pasture" and not tab.is_visible("Exchange")

  exchange(viewer, vec2(195, 105), vec2(232, 110))
  expect messages(tab)
    == ["That's pasture, which no household holds. Only plowland can be exchanged."]
  expect summary(viewer) == "73 households · 846 fields · 459 acres · 78 acres of pasture"

  // Undo still takes back the latest act, as it calls the exchange off.
  press_exchange(viewer)
  tab.click("Undo")
  expect not is_choosing(viewer) and summary(viewer) == "81 households · 1,036 fields · 538 acres"
}

type Interruption = escape | closing | undo | year | year_and_back | play | tool

fn interrupt(viewer: Viewer, interruption: Interruption) {
  tab = viewer.tab
  match interruption {
    :escape => tab.press("escape")
    :closing => tab.click("Close")
    :undo => tab.press("ctrl+z")
    :year => pause_in(tab, 1499)
    :year_and_back => for key in ["left", "right"] { tab.press_in("Year", key) }
    :play => {
      tab.click("Play")
      wait(1500ms)
    }
    :tool => for tool in ["Hamlet", "Touch"] { tab.click(tool) }
  }
}

test "Escape, closing the descent, Undo, and a change of year or tool each call it off" {
  set_time_limit(6m)
  viewer = viewer_in(1500)
  for interruption in Interruption.all {
    begin_exchange(viewer, north_field)
    interrupt(viewer, interruption)
    expect not is_choosing(viewer)
    pause_in(viewer.tab, 1500)
    viewer.touch(east_field)
    expect heading(viewer) == "Leofric Shepherd’s field" and summary(viewer) == unchanged
    expect viewer.tab.is_disabled("Undo") and messages(viewer.tab) == []
  }
}

test "the button stops the years where they are, even partway through a leap" {
  set_time_limit(6m)
  viewer = viewer_in(1000)
  tab = viewer.tab
  viewer.touch(north_field)
  if each(true, false) { tab.click("Fast") } else { tab.type("Year", "1700") }
  wait(1s)
  year = tab.texts(css(".year"))
  press_exchange(viewer)
  wait(3s)
  expect tab.texts(css(".year")) == year and year != ["AD 1000"] and is_choosing(viewer)
  expect tab.attribute("Pause", "aria-pressed") == "true"
}

test "whichever tool was in hand, the next touch only picks the field, and a drag doesn't" {
  set_time_limit(6m)
  viewer = viewer_in(1500)
  tab = viewer.tab
  viewer.touch(north_field)
  tab.click(each("Sand", "Hamlet", "Pestilence"))
  press_exchange(viewer)
  viewer.drag(500.0, 400.0, 560.0, 400.0)
  expect is_choosing(viewer)
  viewer.touch(east_field)
  expect summary(viewer) == exchanged and messages(tab) == []
  tab.click("Undo")
  expect summary(viewer) == unchanged and tab.is_disabled("Undo")
}

fn hold_enter(viewer: Viewer) {
  viewer.tab.key_down("enter")
  for _ in 0..3 {
    wait(250ms)
    viewer.tab.key_repeat("enter")
  }

  viewer.tab.key_up("enter")
}

test "the keyboard's ring picks the other field, and Enter only counts once when it's held" {
  set_time_limit(6m)
  viewer = viewer_in(1500)
  tab = viewer.tab
  viewer.touch(north_field)
  tab.focus("Exchange")
  hold_enter(viewer)
  expect is_choosing(viewer) and tab.is_focused(css("canvas")) and tab.is_visible(css(".aim"))

  viewer.aim(viewer.middle(), east_field)
  hold_enter(viewer)
  expect summary(viewer) == exchanged and messages(tab) == []
  expect heading(viewer) == "Leofric Shepherd’s field"
}

test "on a phone, nothing covers the hint, and a finger picks the other field" {
  set_time_limit(6m)
  (viewer, (width, height)) = (viewer_in(1500), each((390, 800), (800, 390)))
  tab = viewer.tab
  viewer.touch(north_field)
  tab.resize(width, height)
  wait(500ms)
  press_exchange(viewer)
  boxes = tab.bounding_boxes(css(".cartouche, .toolbox, .timeline, .descent, .hint"))
  expect boxes.size == 5
  for box in boxes { expect boxes.count(other => other.overlaps(box)) == 1 }

  (x, y) = Camera { width: F64(width), height: F64(height) }.pixel_of(east_field)
  tab.finger_down(css("canvas"), x, y)
  tab.finger_up()
  expect summary(viewer) == exchanged
}

test "a field can be touched and exchanged in the year that it's cleared" {
  set_time_limit(6m)
  (viewer, newest) = (viewer_in(1001), vec2(147, 167))
  tab = viewer.tab
  viewer.touch(newest)
  expect tab.count(css(".descent")) == 0

  pause_in(tab, 1002)
  viewer.touch(newest)
  expect heading(viewer) == "Mildred Todd’s field"
  expect tab.texts(css(".descent li"))
    == ["1002 Cleared by Mildred Todd 118 perches won from the forest"]

  exchange(viewer, north_field, newest)
  expect marked_step(tab)
    == "1002 Exchanged, to Mildred Todd Given up by Sibyl Goodacre for 118 perches"
}

test "two households of one name can exchange fields" {
  set_time_limit(6m)
  viewer = viewer_in(1200)
  tab = viewer.tab
  viewer.touch(vec2(295, 209))
  expect heading(viewer) == "Hugh Hogg’s field"
  expect tab.is_visible("The household has 3.3 acres in 5 fields.")

  exchange(viewer, vec2(295, 209), vec2(205, 211))
  expect messages(tab) == []
  expect marked_step(tab) == "1200 Exchanged, to Hugh Hogg Given up by Hugh Hogg for 68 perches"
  expect tab.is_visible("The household has 6.5 acres in 13 fields.")
}

test "a founding, a pestilence and an exchange make one history, which a reload keeps" {
  set_time_limit(6m)
  viewer = Viewer()
  tab = viewer.tab
  found_in(viewer, 1000, holhurst)
  pause_in(tab, 1349)
  expect summary(viewer) == "86 households · 1,174 fields · 627 acres"
  strike_in(viewer, 1349, [woolley])
  expect summary(viewer) == "77 households · 1,009 fields · 563 acres · 63 acres of pasture"

  pause_in(tab, 1500)
  tab.click("Touch")
  exchange(viewer, vec2(235, 262), vec2(296, 223))
  expect marked_step(tab)
    == "1500 Exchanged, to Robin Greenway Given up by Margery Stott for 49 perches"

  pause_in(tab, 1800)
  at_the_end = "62 households · 1,123 fields · 591 acres · 47 acres of pasture"
  expect summary(viewer) == at_the_end and saved_country(viewer, 1800).land.deeds.size == 40_985
  tab.reload()
  expect summary(viewer) == at_the_end
}
