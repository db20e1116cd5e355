// What can be reached in a small window, with a finger or a mouse.
import random
import shading { vec2 }
import test_tabs { BoundingBox, css, open_tab, wait }
import ./camera { Camera }
import ./helpers/controls { is_inside, pause_in, scroll_steps, shows_step, strike_in }
import ./helpers/countries { middle_of }
import ./helpers/places { east_field, woolley }
import ./helpers/viewer { Viewer }
import ./helpers/worlds { field_near, sample_in }

with test_tabs

test "on a phone, everything is on the screen, and nothing covers the controls" {
  set_time_limit(6m)
  tab = open_tab("/")
  tab.set_frame_rate(4)
  tab.resize(390, 800)
  pause_in(tab, 1200)
  world = sample_in(1200)
  (x, y) = Camera { width: 390.0, height: 800.0 }.pixel_of(
    middle_of(world.country(), field_near(world, vec2(220, 210)))
  )
  tab.point_at(css("canvas"), x, y)
  tab.pointer_down()
  tab.pointer_up()
  wait(500ms)

  boxes = tab.bounding_boxes(css(".cartouche, .toolbox, .timeline, .descent"))
  expect boxes.size == 4
  for box in boxes {
    expect box.x >= 0.0 and box.x + box.width <= 390.0 and box.y + box.height <= 800.0
    expect boxes.count(other => other.overlaps(box)) == 1
  }
}

// Swipes from a point on a sheet toward the window's edge, until `item` moves no farther.
fn swipe(viewer: Viewer, sheet: Str, from: (F64, F64), toward: (F64, F64), item: Str) {
  (tab, box) = (viewer.tab, viewer.tab.bounding_box(sheet))
  x = (box.x + from.0 + toward.0).clamp(1.0, viewer.camera.width - 1.0)
  y = (box.y + from.1 + toward.1).clamp(1.0, viewer.camera.height - 1.0)
  loop {
    before = tab.bounding_box(item)
    tab.finger_down(sheet, from.0, from.1)
    tab.finger_move(sheet, x - box.x, y - box.y)
    tab.finger_up()
    if tab.bounding_box(item) == before { return }
  }
}

fn swipe_steps(viewer: Viewer, pixels: F64) {
  foot = (100.0, viewer.tab.bounding_box(css(".descent")).height - 10.0)
  swipe(viewer, css(".descent"), foot, (0.0, -pixels), css(".descent li:last-child"))
}

fn is_on_sheet(viewer: Viewer, target: Str) -> Bool {
  is_inside(viewer.tab.bounding_box(target), viewer.tab.bounding_box(css(".descent")))
}

test "on a small phone, a descent shows two steps, and the rest can be scrolled to" {
  set_time_limit(6m)
  var viewer = Viewer(has_touch_screen: true)
  tab = viewer.tab
  for (width, height) in [(667, 375), (640, 360), (568, 320), (375, 553), (320, 480)] {
    viewer.resize(width, height)
    pause_in(tab, 1500)
    viewer.touch(east_field)
    expect tab.texts(css(".descent h2")) == ["Leofric Shepherd’s field"]
    expect tab.has_text(css(".descent"), "102 perches, or") and tab.count(css(".descent li")) == 25
    expect shows_step(tab, "1472 Left to Leofric Shepherd")
    expect shows_step(tab, "1451 Left to Walter Shepherd")

    swipe_steps(viewer, -3000.0)
    expect is_on_sheet(viewer, "Exchange")
    swipe_steps(viewer, 3000.0)
    expect shows_step(tab, "1043 Cleared by Aldred Lark")
    tab.tap(css(".descent li:last-child button"))
    wait(500ms)
    expect tab.texts(css(".year")) == ["AD 1043"] and is_on_sheet(viewer, "Close")
    tab.tap("Close")
    wait(250ms)
    expect tab.count(css(".descent")) == 0
  }
}

// Windows that are at least 320 by 480, or 568 by 320: the least of each, those on both sides of
// each size where the styles change, and some that are drawn by lot.
fn windows() -> List<(Int, Int)> {
  var found = List<(Int, Int)>(), rng = random.new(1)
  for width in [320, 383, 384, 567, 568, 672, 673, 896, 897] {
    for height in [320, 479, 480, 576, 577, 656, 799, 800] { found.push((width, height)) }
  }

  for _ in 0..16 { found.push((rng.between(320, 1300), rng.between(320, 900))) }
  found.filter(((width, height)) => width >= 568 or height >= 480)
}

fn Viewer.window(self) -> BoundingBox {
  BoundingBox { x: 0.0, y: 0.0, width: @camera.width, height: @camera.height }
}

// A swipe takes a second or more to play out, so this scrolls by the wheel on either screen.
test "in any window, a descent has room for two of its tallest steps, and all of it is in reach" {
  set_time_limit(24m)
  var viewer = Viewer(has_touch_screen: each(true, false))
  tab = viewer.tab

  // A pestilence makes for the longest steps, and the longest summary.
  strike_in(viewer, 1349, [woolley])
  tab.click("Touch")
  viewer.touch(vec2(195, 105))
  steps = tab.texts(css(".descent li"))
  for (width, height) in windows() {
    viewer.resize(width, height)
    sheet = tab.bounding_box(css(".descent"))
    expect is_inside(sheet, viewer.window())
    expect tab.bounding_boxes(css(".sheet")).count(other => other.overlaps(sheet)) == 1

    scroll_steps(tab, 3000.0)
    expect shows_step(tab, steps[steps.size - 1]) and is_on_sheet(viewer, "Close")
    (header, list) =
      (tab.bounding_box(css(".descent header")), tab.bounding_box(css(".descent ol")))
    room = sheet.y + sheet.height - max(header.y + header.height, list.y)
    expect tab.bounding_boxes(css(".descent li")).all(step => step.height * 2.0 <= room)

    scroll_steps(tab, -3000.0)
    for box in tab.bounding_boxes(css(".descent p, .exchange")) {
      expect is_inside(box, sheet) and not box.overlaps(header)
    }
  }
}

// Scrolls the tools by a finger or a plain wheel, if that's what it takes, and returns whether this
// one then shows whole, with nothing over it.
fn can_reach_tool(viewer: Viewer, label: Str, by_finger: Bool) -> Bool {
  (tab, tools) = (viewer.tab, css(".toolbox"))
  frame = tab.bounding_box(tools)
  for pixels in [3000.0, -3000.0] {
    if is_inside(tab.bounding_box(label), frame) { break }
    if by_finger {
      middle = (frame.width / 2.0, frame.height / 2.0)
      toward = if frame.width > frame.height { (-pixels, 0.0) } else { (0.0, -pixels) }
      swipe(viewer, tools, middle, toward, label)
    } else {
      tab.scroll_by(tools, 0.0, pixels)
    }
  }

  box = tab.bounding_box(label)
  is_inside(box, frame)
    and is_inside(box, viewer.window())
    and tab.bounding_boxes(css(".sheet, .hint")).count(other => other.overlaps(box)) == 1
}

fn tools_out_of_reach(viewer: Viewer, by_finger: Bool = false) -> List<Text> {
  labels = viewer.tab.texts(css(".toolbox button"))
  expect labels.size == 11
  labels.filter(label => not can_reach_tool(viewer, label, by_finger))
}

test "on a small tablet or a phone, every tool can be reached, and New forest can be pressed" {
  set_time_limit(6m)
  var viewer = Viewer(has_touch_screen: true)
  tablets = [(1280, 585), (1280, 577), (1024, 590), (1024, 600), (960, 600)]
  for (width, height) in tablets[..] + [(568, 320), (320, 480)] {
    viewer.resize(width, height)
    expect tools_out_of_reach(viewer, by_finger: true) == []
    viewer.tab.tap("New forest")
    expect viewer.tab.is_visible("Begin in a new forest?")
    viewer.tab.tap("Cancel")
  }
}

test "in any window, each tool shows whole or can be scrolled to, with nothing over it" {
  set_time_limit(24m)
  var viewer = Viewer(has_touch_screen: each(true, false))
  tab = viewer.tab

  // This has the longest summary and the longest hint, with a descent open too.
  strike_in(viewer, 1349, [woolley])
  for year in [1360, 1349] { pause_in(tab, year) }
  tab.click("Touch")
  viewer.touch(vec2(195, 105))
  tab.click("Hill")
  for (width, height) in windows() {
    viewer.resize(width, height)
    expect (width, height, tools_out_of_reach(viewer)) == (width, height, [])
    for box in tab.bounding_boxes(css(".timeline :is(button, input)")) {
      expect is_inside(box, viewer.window())
    }
  }
}

test "on a phone, the areas and Exchange come back into view with a first step" {
  set_time_limit(6m)
  var viewer = Viewer()
  tab = viewer.tab
  viewer.resize(390, 664)
  for _ in 0..2 {
    pause_in(tab, 1500)
    viewer.touch(east_field)
    expect shows_step(tab, "1472 Left to Leofric Shepherd")
    for box in tab.bounding_boxes(css(".descent p, .exchange")) {
      expect is_inside(box, tab.bounding_box(css(".story")))
    }

    scroll_steps(tab, 3000.0)
    expect not is_on_sheet(viewer, "Exchange")
  }
}
