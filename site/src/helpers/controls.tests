// Working the page's controls, and reading its text.
import json { Json }
import shading { Vec2 }
import test_tabs { BoundingBox, BrowserTab, becomes_true, css, wait }
import ../life/annals { Annals, Record }
import ../life/country { Country }
import ./viewer { Viewer }

// ## Acting

// Stops the clock, and waits until the page shows this year.
pub fn pause_in(tab: BrowserTab, year: Int) {
  tab.click("Pause")
  tab.type("Year", "{year}")
  expect becomes_true(30s, () => tab.texts(css(".year")) == ["AD {year}"])
}

// A first visit, paused in this year.
pub fn viewer_in(year: Int) -> Viewer {
  viewer = Viewer()
  pause_in(viewer.tab, year)
  viewer
}

// Founds a hamlet, and expects that it isn't refused.
pub fn found_in(viewer: Viewer, year: Int, place: Vec2) {
  pause_in(viewer.tab, year)
  before = viewer.tab.count(css(".signpost"))
  viewer.tab.click("Hamlet")
  viewer.touch(place)
  expect viewer.tab.count(css(".signpost")) == before + 1
}

pub fn strike_in(viewer: Viewer, year: Int, greens: [Vec2]) {
  pause_in(viewer.tab, year)
  viewer.tab.click("Pestilence")
  for green in greens { viewer.touch(green) }
}

pub fn hold_tool(viewer: Viewer, tool: Str, place: Vec2, time: Duration) {
  viewer.tab.click(tool)
  viewer.stroke(place, place, held: time)
}

// ## Reading

pub fn year_shown(tab: BrowserTab) -> Int { tab.value("Year").to_int() else panic("it's a number") }

pub fn summary(viewer: Viewer) -> Text {
  wait(750ms)
  viewer.tab.texts(css(".summary"))[0]
}

// The messages that are showing. Each stays for five seconds.
pub fn messages(tab: BrowserTab) -> List<Text> {
  tab.texts(css(".toasts [data-kind]")).map(text => text.replace(" ×", ""))
}

// The place that a ring is centered on, if it's showing.
pub fn ring_center(viewer: Viewer, selector: Str) -> Vec2? {
  wait(250ms)
  if not viewer.tab.is_visible(css(selector)) { return none }
  ring = viewer.tab.bounding_box(css(selector))
  viewer.camera.place_at(ring.x + ring.width / 2.0, ring.y + ring.height / 2.0)
}

data Save { record: Record }
Save is Json

// The country that the page has saved, lived again up to a year.
pub fn saved_country(viewer: Viewer, year: Int) -> Country {
  save = json.decode<Save>(viewer.tab.stored(:local, "country") else panic("it's been saved"))
  (Annals.of(save.record, year) else panic("it should be lived again")).country
}

// ## The descent

pub fn heading(viewer: Viewer) -> Text { viewer.tab.texts(css(".descent h2")).join("") }

// The step for the year that's shown.
pub fn marked_step(tab: BrowserTab) -> Text { tab.texts(css(".descent [aria-current=true]"))[0] }

// The steps that show whole. The sheet's edge may cut one off, and so may its heading or the list's
// own edge.
pub fn steps_in_view(tab: BrowserTab) -> List<Text> {
  wait(500ms)
  [sheet, header, list] = tab.bounding_boxes(css(".descent, .descent header, .descent ol"))
    else panic("a descent should be open")
  var shown = List<Text>(), steps = tab.texts(css(".descent li"))
  for k, box in tab.bounding_boxes(css(".descent li")) {
    if is_inside(box, sheet) and is_inside(box, list) and not box.overlaps(header) {
      shown.push(steps[k])
    }
  }

  shown
}

pub fn shows_step(tab: BrowserTab, step: Str) -> Bool {
  steps_in_view(tab).any(text => text.starts_with(step))
}

pub fn scroll_steps(tab: BrowserTab, pixels: F64) { tab.scroll_by(css(".descent ol"), 0.0, pixels) }

// A browser scrolls by whole pixels, so it may leave up to half of one hidden.
pub fn is_inside(box: BoundingBox, frame: BoundingBox) -> Bool {
  box.x >= frame.x - 0.5
    and box.y >= frame.y - 0.5
    and box.x + box.width <= frame.x + frame.width + 0.5
    and box.y + box.height <= frame.y + frame.height + 0.5
}
