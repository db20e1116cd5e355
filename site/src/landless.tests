// A hamlet that's founded where it has no woodland to clear.
import random
import shading { vec2 }
import test_tabs { css, wait }
import ./helpers/controls { found_in, hold_tool, messages, pause_in, saved_country, summary }
import ./helpers/viewer { Viewer }

with test_tabs

const hilltop = vec2(60, 250)
const slope = vec2(70, 255)
const warning = "Holhurst can reach no woodland that's worth clearing. Paint the ground, or Undo."

// The page doesn't count a village's fields, so this goes by its save.
fn has_land(viewer: Viewer, year: Int) -> Bool {
  pause_in(viewer.tab, year)
  saved_country(viewer, year).frontier.assarts.any(assart => assart.village == 3)
}

test "a hamlet on a steep hill is founded with one message, and has land once the hill is gone" {
  set_time_limit(6m)
  viewer = Viewer()
  tab = viewer.tab
  pause_in(tab, 1000)
  hold_tool(viewer, "Hill", hilltop, 3s)
  found_in(viewer, 1000, slope)
  expect viewer.tab.texts(css(".signpost")).last() == "Holhurst"
  expect messages(tab) == [warning]
  expect summary(viewer) == "46 households · 268 fields · 169 acres"

  tab.reload()
  wait(1s)
  expect tab.texts(css(".signpost")).last() == "Holhurst" and messages(tab) == []
  expect not has_land(viewer, 1001)
  hold_tool(viewer, "Hollow", hilltop, 3s)
  expect has_land(viewer, 1002)

  // That leaves it on the hill again.
  tab.click("Undo")
  expect not has_land(viewer, 1002) and messages(tab) == []
}

test "a hamlet in a pit is founded with one message, and Undo takes it back" {
  set_time_limit(6m)
  viewer = Viewer()
  pause_in(viewer.tab, 1000)
  hold_tool(viewer, "Hollow", hilltop, 4s)
  found_in(viewer, 1000, slope)
  expect viewer.tab.texts(css(".signpost")).last() == "Holhurst"
  expect messages(viewer.tab) == [warning]
  wait(6s)
  viewer.tab.click("Undo")
  wait(1s)
  expect viewer.tab.count(css(".signpost")) == 3 and messages(viewer.tab) == []
}

test "a hamlet on a low hill, or on none, has no message, and has land the next year" {
  set_time_limit(6m)
  viewer = Viewer()
  pause_in(viewer.tab, 1000)
  if each(true, false) { hold_tool(viewer, "Hill", hilltop, 1s) }
  found_in(viewer, 1000, slope)
  expect viewer.tab.texts(css(".signpost")).last() == "Holhurst"
  expect messages(viewer.tab) == [] and has_land(viewer, 1001)
}

// In 60 years a household puts by 1,200 days, which would pay for any lot.
test "however the ground is painted, there's a message just if the hamlet will get no land" {
  set_time_limit(6m)
  var viewer = Viewer(), rng = random.new(1), warnings = 0
  tab = viewer.tab
  for _ in 0..10 {
    (x, y) = rng.float32_pair()
    year = 800 + rng.below(2) * 200
    pause_in(tab, year)
    hold_tool(viewer, ["Hill", "Hollow"][rng.below(2)], hilltop, 500ms * rng.between(2, 12))
    found_in(viewer, year, hilltop + vec2(x, y) * 16)
    expect tab.texts(css(".signpost")).last() == "Holhurst"
    said = messages(tab)
    warnings += said.size
    expect said == (if has_land(viewer, year + 60) { [] } else { [warning] })

    wait(5s)
    for _ in 0..2 { tab.click("Undo") }
    wait(250ms)
  }

  expect 2 < warnings < 8
}
