// Which of a descent's steps are in view.
import shading { vec2 }
import test_tabs { BrowserTab, css, wait }
import ./viewer { Viewer, is_inside, pause_in }

with test_tabs

const lettices_field = vec2(176, 84)
const aldiths_field = vec2(220, 119)

// The steps that show whole. The sheet's edge may cut one off, and so may its heading or the list's
// own edge.
pub fn steps_in_view(tab: BrowserTab) -> List<Text> {
  wait(500ms)
  [sheet, heading, list] = tab.bounding_boxes(css(".descent, .descent header, .descent ol"))
    else panic("a descent should be open")
  var shown = List<Text>(), steps = tab.texts(css(".descent li"))
  for k, box in tab.bounding_boxes(css(".descent li")) {
    if is_inside(box, sheet) and is_inside(box, list) and not box.overlaps(heading) {
      shown.push(steps[k])
    }
  }

  shown
}

pub fn shows_step(tab: BrowserTab, step: Str) -> Bool {
  steps_in_view(tab).any(text => text.starts_with(step))
}

pub fn scroll_steps(tab: BrowserTab, pixels: F64) { tab.scroll_by(css(".descent ol"), 0.0, pixels) }

test "a descent opens at the step for the year that's shown, and follows the slider but not Play" {
  set_time_limit(6m)
  viewer = Viewer()
  tab = viewer.tab
  for year in [1800, 900] { pause_in(tab, year) }
  viewer.touch(lettices_field)
  expect tab.texts(css(".descent h2")) == ["Lettice Ashdown’s field"]
  expect tab.has_text(css(".descent"), "70 perches, or")
  steps = tab.texts(css(".descent li"))
  expect steps.size == 47 and steps[41].starts_with("896 By marriage to Lettice Ashdown")
  expect shows_step(tab, "896 By marriage to Lettice Ashdown")

  pause_in(tab, 1500)
  expect shows_step(tab, "1497 Joined by Mildred Webb")
  expect not shows_step(tab, "803 Cleared by Wulfric Fowler")

  scroll_steps(tab, 5000.0)
  tab.click("Play")
  wait(5s)
  expect shows_step(tab, "803 Cleared by Wulfric Fowler")
  expect tab.texts(css(".year")) == ["AD 1505"]
}

test "a descent doesn't keep the last field's place" {
  set_time_limit(6m)
  viewer = Viewer()
  tab = viewer.tab
  pause_in(tab, 1800)
  viewer.touch(lettices_field)
  scroll_steps(tab, 5000.0)
  expect shows_step(tab, "803 Cleared by Wulfric Fowler")
  viewer.touch(aldiths_field)
  expect tab.count(css(".descent li")) == 42
  expect steps_in_view(tab)[0] == "1800 Left to Aldith Lark"
}
