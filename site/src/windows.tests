// What can be reached in a small window, with a finger or a mouse.
import shading { vec2 }
import test_tabs { css, wait }
import ./descent { shows_step }
import ./viewer { Viewer, is_inside, pause_in }

with test_tabs

// A swipe up from the foot of the sheet, or a turn of the wheel, that's long enough to get to the
// end of it. If it's `back`, it goes to the top.
fn scroll_sheet(viewer: Viewer, back: Bool = false) {
  (tab, pixels) = (viewer.tab, if back { -3000.0 } else { 3000.0 })
  if viewer.has_touch_screen {
    foot = tab.bounding_box(css(".descent")).height - 10.0
    tab.finger_down(css(".descent"), 100.0, foot)
    tab.finger_move(css(".descent"), 100.0, foot - pixels)
    tab.finger_up()
  } else {
    tab.scroll_by(css(".descent ol"), 0.0, pixels)
  }
}

fn is_on_sheet(viewer: Viewer, target: Str) -> Bool {
  is_inside(viewer.tab.bounding_box(target), viewer.tab.bounding_box(css(".descent")))
}

test "on a small phone, a descent shows two steps, and the rest can be scrolled to" {
  set_time_limit(6m)
  var viewer = Viewer(has_touch_screen: true)
  tab = viewer.tab
  for (width, height) in [(667, 375), (640, 360), (568, 320), (375, 553), (320, 480)] {
    viewer.resize(width, height)
    pause_in(tab, 1500)
    viewer.touch(vec2(220, 119))
    expect tab.texts(css(".descent h2")) == ["Leofric Shepherd’s field"]
    expect tab.has_text(css(".descent"), "102 perches, or") and tab.count(css(".descent li")) == 25
    expect shows_step(tab, "1472 Left to Leofric Shepherd")
    expect shows_step(tab, "1451 Left to Walter Shepherd")

    scroll_sheet(viewer, back: true)
    expect is_on_sheet(viewer, "Exchange")
    scroll_sheet(viewer)
    expect shows_step(tab, "1043 Cleared by Aldred Lark")
    tab.tap(css(".descent li:last-child button"))
    wait(500ms)
    expect tab.texts(css(".year")) == ["AD 1043"] and is_on_sheet(viewer, "Close")
    tab.tap("Close")
    wait(250ms)
    expect tab.count(css(".descent")) == 0
  }
}
