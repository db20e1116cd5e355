// Using the tools by the keyboard, and by fingers.
import test_tabs { BrowserTab, css, open_tab, wait }
import ./helpers/colors { is_water }
import ./helpers/controls { pause_in }
import ./helpers/countries { middle_of }
import ./helpers/registers { holder }
import ./helpers/viewer { Viewer }
import ./helpers/worlds { sample_in }
import ./page/tools { Tool }

with test_tabs

test "a field at the very edge of the map can be touched with the keyboard" {
  set_time_limit(6m)
  (viewer, world) = (Viewer(), sample_in(1200))
  country = world.country()
  field = world.past.fields()
      .filter(id => country.land.deeds[id].strip.width() >= 4)
      .min_by(id => middle_of(country, id).y)
    else panic("no fields")
  place = middle_of(country, field)

  // However far the camera zooms in, its middle never gets this near to the edge.
  expect place.y < 13

  pause_in(viewer.tab, 1200)
  viewer.tab.focus(css("canvas"))
  viewer.aim(viewer.middle(), place)
  viewer.tab.press("enter")
  wait(250ms)
  deed = country.land.deeds[field]
  expect viewer.tab.texts(css(".descent h2"))
    == ["{country.people.households[holder(deed)].name()}’s field"]
  expect viewer.tab.has_text(css(".descent"), "{country.land.area_of(deed.strip)} perches, or")
}

test "the keyboard's aim shows while the map has the focus, and goes wherever a pointer can" {
  set_time_limit(6m)
  tab = open_tab("/")
  tab.set_frame_rate(4)
  tab.resize(120, 120)
  tab.focus(css("canvas"))
  for (key, x, y) in [("left", 0, 60), ("up", 0, 0), ("right", 120, 0), ("down", 120, 120)] {
    for _ in 0..35 { tab.press("shift+{key}") }
    expect tab.is_visible(css(".aim"))
    ring = tab.bounding_box(css(".aim"))
    expect (ring.x + ring.width / 2.0 - F64(x)).abs() < 1.0
    expect (ring.y + ring.height / 2.0 - F64(y)).abs() < 1.0
  }

  tab.press("tab")
  expect not tab.is_visible(css(".aim"))
}

test "a stream that's drawn with the keyboard is unbroken" {
  set_time_limit(6m)
  viewer = Viewer()
  source = viewer.camera.place_at(1000.0, 680.0)
  viewer.tab.click("Stream")
  viewer.tab.focus(css("canvas"))
  viewer.aim(viewer.middle(), source)
  (x, y) = viewer.camera.pixel_of(source)
  viewer.aim(source, viewer.camera.place_at(x + 48.0, y), paint: true)
  viewer.tab.press("tab")
  wait(1s)
  viewer.look()
  course = List.filled_by(20, k => viewer.camera.place_at(x + 6.0 + F64(k) * 2.0, y))
  expect viewer.percent(course, is_water) == 100
}

// The page is in 900, and the century that follows would be forgotten at a touch of the tool.
fn in_the_past_with(tool: Str) -> BrowserTab {
  tab = open_tab("/")
  tab.set_frame_rate(4)
  tab.resize(1280, 800)
  pause_in(tab, 900)
  tab.click(tool)
  expect has_later_years(tab)
  tab
}

fn has_later_years(tab: BrowserTab) -> Bool {
  wait(500ms)
  tab.has_text(css(".hint"), "a new turn")
}

// The second finger comes down `lag` after the first.
fn pinch(tab: BrowserTab, lag: Duration) {
  tab.finger_down(css("canvas"), 1000.0, 600.0)
  wait(lag)
  tab.finger_down(css("canvas"), 1040.0, 600.0, finger: 2)
  tab.finger_move(css("canvas"), 1044.0, 600.0, finger: 2)
  tab.finger_up(finger: 2)
  tab.finger_up()
}

test "pinching with a brush in hand doesn't forget the later years" {
  set_time_limit(6m)
  tab = in_the_past_with("Sand")
  pinch(tab, 100ms)
  expect has_later_years(tab)
}

test "with any tool, a finger only changes the country by a tap or by staying down alone" {
  set_time_limit(6m)
  tab = in_the_past_with("Loam")
  for tool in Tool.all.filter(tool => tool != :touch) {
    tab.click(tool.label)
    for lag in [0ms, 60ms, 200ms] { pinch(tab, lag) }

    // The phone rings.
    tab.finger_down(css("canvas"), 1000.0, 600.0)
    wait(100ms)
    tab.cancel_touch()
    expect has_later_years(tab)
  }

  tab.click("Sand")
  tab.finger_down(css("canvas"), 1000.0, 600.0)
  if each(true, false) { tab.finger_up() }
  expect not has_later_years(tab)
}
