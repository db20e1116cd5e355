// Founding a hamlet, as it's done on the page. landless.tests has those with nothing to clear.
import shading { vec2 }
import test_tabs { css, open_tab, wait }
import ./helpers/colors { brightness }
import ./helpers/controls { found_in, pause_in, ring_center }
import ./helpers/countries { middle_of }
import ./helpers/viewer { Viewer }
import ./helpers/worlds { sample_in, show }

with test_tabs

test "a hamlet is founded where the forest is touched, and clears the trees around it" {
  set_time_limit(6m)
  var viewer = Viewer(), world = sample_in(900)
  place = vec2(420, 260)
  world.found(place)
  found_in(viewer, 900, place)
  expect viewer.tab.texts(css(".signpost")).last() == world.country().villages[3].name

  pause_in(viewer.tab, 930)
  viewer.look()
  show(edit world, 930)
  fields = world.past.fields().map(id => middle_of(world.country(), id))
  expect viewer.percent(
    fields.filter(at => (at - place).length() < 60),
    color => brightness(color) > 75,
  ) >= 70

  viewer.touch(place)
  expect viewer.tab.is_visible("That's too close to a village.")
}

test "the record closes in 1800, but a hamlet can be founded in an earlier year" {
  set_time_limit(6m)
  tab = open_tab("/")
  tab.set_frame_rate(4)
  pause_in(tab, 1800)
  expect tab.has_text(css(".hint"), "the record is closed")
  tab.click("Hamlet")
  tab.press_in(css("canvas"), "enter")
  wait(500ms)
  expect tab.is_visible("The record closed in 1800. Go back to an earlier year.")

  pause_in(tab, 800)
  expect tab.has_text(css(".hint"), "a new turn")
  tab.press_in(css("canvas"), "enter")
  wait(500ms)
  expect tab.count(css(".signpost")) == 4 and not tab.has_text(css(".hint"), "a new turn")
}

test "the ring shows where a hamlet will stand, for the mouse and for the keyboard" {
  set_time_limit(6m)
  (viewer, by_key, place) = (Viewer(), each(false, true), vec2(440, 200))
  pause_in(viewer.tab, 1000)
  viewer.tab.click("Hamlet")
  if by_key {
    viewer.tab.focus(css("canvas"))
    viewer.aim(viewer.middle(), place)
  } else {
    viewer.point_to(place)
  }

  center = ring_center(viewer, if by_key { ".site" } else { ".reach" })
  expect center is some(at) and (at - vec2(439, 179)).length() < 1
  expect ring_center(viewer, if by_key { ".reach" } else { ".site" }) is none

  // A village's name ends 13 rods north of its green.
  if by_key { viewer.tab.press("enter") } else { viewer.touch(place) }
  wait(250ms)
  name = viewer.tab.bounding_box(css(".signpost", text: "Holhurst"))
  foot = viewer.camera.place_at(name.x + name.width / 2.0, name.y + name.height)
  expect (foot - vec2(439, 179 - 13)).length() < 1
}

test "the hamlet's ring goes by the streams of the year that's shown, and a brush's by the pointer" {
  set_time_limit(6m)
  (viewer, place) = (Viewer(), vec2(60, 230))
  pause_in(viewer.tab, 1000)
  viewer.tab.click("Stream")
  viewer.stroke(vec2(60, 210), vec2(60, 250))
  viewer.point_to(place)
  expect ring_center(viewer, ".reach") is some(at) and (at - place).length() < 1

  viewer.tab.click("Hamlet")
  viewer.point_to(place)
  expect ring_center(viewer, ".reach") is none
  viewer.tab.press_in("Year", "left")
  expect ring_center(viewer, ".reach") is not none
}
