// What the browser keeps from one visit to the next. world.tests compares whole histories.
import shading { vec2 }
import test_tabs { TestColor, css, open_blank_tab, wait }
import ./helpers/controls { found_in, messages, pause_in }
import ./helpers/countries { middle_of }
import ./helpers/viewer { Viewer }
import ./helpers/worlds { sample_in, show }

with test_tabs

test "a reload keeps the year that was shown, and a hamlet that was founded later than that" {
  set_time_limit(6m)
  var world = sample_in(1200)
  world.found(vec2(60, 250))
  show(edit world, 1300)
  country = world.country()
  field = country.people.of_village(3).flat_map(owner => country.land.fields_of(owner))[0]

  viewer = Viewer()
  tab = viewer.tab
  found_in(viewer, 1200, vec2(60, 250))
  pause_in(tab, 1300)
  tab.click("Touch")
  viewer.touch(middle_of(country, field))
  descent = tab.texts(css(".descent"))
  expect tab.has_text(css(".descent"), "Holhurst")
  pause_in(tab, 900)

  tab.reload()
  wait(2s)
  expect tab.texts(css(".year")) == ["AD 900"] and tab.count(css(".signpost")) == 3
  expect tab.is_disabled("Undo")
  pause_in(tab, 1300)
  viewer.touch(middle_of(country, field))
  expect tab.count(css(".signpost")) == 4 and tab.texts(css(".descent")) == descent
}

// The year, the counts and the villages.
fn account(viewer: Viewer) -> List<Text> {
  wait(1500ms)
  viewer.tab.texts(css(".cartouche p, .signpost"))
}

fn expect_kept(viewer: Viewer) {
  viewer.tab.click("Pause")
  before = account(viewer)
  viewer.tab.reload()
  expect account(viewer) == before and messages(viewer.tab) == []
}

test "whatever changes the country or its year is kept" {
  set_time_limit(6m)
  viewer = Viewer()
  tab = viewer.tab
  wait(3500ms)
  expect tab.texts(css(".year")) == ["AD 1003"]
  expect_kept(viewer)

  found_in(viewer, 1000, vec2(60, 250))
  tab.click("Undo")
  expect_kept(viewer)
  expect tab.count(css(".signpost")) == 3

  found_in(viewer, 950, vec2(60, 250))
  expect_kept(viewer)
  expect tab.count(css(".signpost")) == 4

  // This stroke has forgotten that hamlet, although the brush is never lifted.
  pause_in(tab, 900)
  tab.click("Sand")
  viewer.point_to(vec2(460, 260))
  tab.pointer_down()
  wait(500ms)
  tab.reload()
  tab.pointer_up()
  pause_in(tab, 1000)
  expect tab.count(css(".signpost")) == 3
}

// A few pixels on the sides of a hill in the middle of the map.
fn hillside(viewer: Viewer) -> List<TestColor> {
  viewer.tab.click("Hill")
  wait(1s)
  viewer.look()
  [vec2(236, 160), vec2(270, 170), vec2(280, 160)].map(at => viewer.color_of(at))
}

test "a new forest is kept with its hill, although it has no village" {
  set_time_limit(6m)
  viewer = Viewer()

  // The sun isn't kept, so it's given no time to move.
  for button in ["Pause", "New forest", "Begin", "Pause"] { viewer.tab.click(button) }
  level = hillside(viewer)
  viewer.stroke(vec2(256, 160), vec2(256, 160), held: 3s)
  raised = hillside(viewer)

  viewer.tab.reload()
  expect account(viewer) == ["AD 800", "Unbroken forest"]
  expect raised != level and hillside(viewer) == raised
}

test "if the browser won't save, the page says so once and carries on" {
  set_time_limit(6m)
  viewer = Viewer()
  pause_in(viewer.tab, 900)
  saved = account(viewer)
  viewer.tab.set_storage_full(true)
  found_in(viewer, 900, vec2(60, 250))
  found_in(viewer, 920, vec2(420, 260))
  expect messages(viewer.tab) == ["This browser won't save the country, so a reload may lose it."]
  expect viewer.tab.count(css(".signpost")) == 5

  // What was saved before isn't mixed with anything that came after.
  viewer.tab.set_storage_full(false)
  pause_in(viewer.tab, 950)
  viewer.tab.reload()
  expect account(viewer) == saved
}

test "of two tabs, the country that was last acted on is kept whole, whatever the other watches" {
  set_time_limit(6m)
  (first, second) = (Viewer(), Viewer())
  (earlier, later) = each((first, second), (second, first))
  found_in(later, 850, vec2(60, 250))
  found_in(earlier, 880, vec2(480, 200))
  found_in(later, 900, vec2(420, 260))
  pause_in(later.tab, 950)
  pause_in(earlier.tab, 1100)
  earlier.tab.click("Fast")
  kept = account(later)
  expect earlier.tab.count(css(".signpost")) == 4 and later.tab.count(css(".signpost")) == 5

  earlier.tab.reload()
  expect account(earlier) == kept
}

// A save of the opening forest, as this version of the page writes it.
fn save_of(entries: [Str], shown: Int = 850, latest: Int = 900, seed: Str = "7") -> Text {
  `{"record":{"seed":`
    + seed
    + `,"entries":[`
    + entries.join(",")
    + `]},`
    + `"bookmark":{"stamp":"a","years":{"shown":`
    + "{shown}"
    + `,"latest":`
    + "{latest}"
    + `}}}`
}

const founding = `{"year":800,"act":{"found":{"x":150,"y":105}}}`
const hill = `{"year":820,"act":{"paint":["hill",{"x":60,"y":250},{"x":61,"y":250}]}}`

fn opened_on(save: Str) -> test_tabs.BrowserTab {
  tab = open_blank_tab()
  tab.set_frame_rate(4)
  tab.store(:local, "country", save)
  tab.visit("/")
  wait(750ms)
  tab
}

test "a save is opened in its own year, with no message" {
  set_time_limit(2m)
  tab = opened_on(save_of([founding, hill]))
  expect tab.texts(css(".signpost, .year")) == ["Woolley", "AD 850"] and messages(tab) == []

  tab.store(:local, "bookmark", each("?", `{"stamp":"b","years":{"shown":801,"latest":801}}`))
  tab.reload()
  wait(750ms)
  expect tab.texts(css(".signpost, .year")) == ["Woolley", "AD 850"] and messages(tab) == []
}

// Two junctions are almost equally near to (60, 250). These figures are from the earlier page.
test "a country that was saved before there was any pestilence opens unchanged" {
  set_time_limit(3m)
  (place, counts) = each(
    (`{"x":59.5,"y":249.5}`, "95 households · 994 fields · 506 acres"),
    (`{"x":60,"y":250}`, "89 households · 970 fields · 516 acres"),
  )

  entries = [
    founding,
    `{"year":800,"act":{"found":{"x":355,"y":100}}}`,
    `{"year":800,"act":{"found":{"x":260,"y":215}}}`,
    `{"year":1200,"act":{"found":` + place + "}}",
  ]

  tab = opened_on(save_of(entries, shown: 1300, latest: 1300))
  expect tab.texts(css(".cartouche p")) == ["AD 1300", counts]
  expect tab.texts(css(".signpost")).last() == "Holhurst" and messages(tab) == []
}

test "a struck country that was saved before there were any exchanges opens unchanged" {
  set_time_limit(3m)
  entries = [
    founding,
    `{"year":800,"act":{"found":{"x":355,"y":100}}}`,
    `{"year":800,"act":{"found":{"x":260,"y":215}}}`,
    `{"year":1349,"act":{"strike":{"x":160,"y":103}}}`,
  ]

  tab = opened_on(save_of(entries, shown: 1349, latest: 1400))
  expect tab.texts(css(".cartouche p"))
    == ["AD 1349", "73 households · 846 fields · 459 acres · 78 acres of pasture"]
  expect messages(tab) == []
}

test "a save that can't be read or lived again gives the opening country, and one message" {
  set_time_limit(2m)
  tab = opened_on(
    each(
      Text("nonsense"),
      Text("null"),
      save_of([founding, founding]),
      save_of([hill]),
      save_of([founding, `{"year":820,"act":{"strike":{"x":60,"y":250}}}`]),
      save_of([founding, `{"year":820,"act":{"exchange":[0,99999]}}`]),
      save_of([founding, `{"year":820,"act":{"exchange":[-1,0]}}`]),
      save_of([founding, hill, hill.replace("820", "810")]),
      save_of([founding, hill.replace("61", "3e38")]),
      save_of([founding, hill], shown: 805, latest: 810),
      save_of([founding], shown: 901),
      save_of([founding], shown: 799),
      save_of([founding], latest: 1_000_000_000_000),
      save_of([founding], seed: "-1"),
    )
  )
  expect tab.texts(css(".signpost, .year")) == ["Woolley", "Bramstead", "Fernden", "AD 1000"]
  expect messages(tab) == ["The country that was saved couldn't be opened."]

  pause_in(tab, 900)
  tab.reload()
  wait(750ms)
  expect tab.texts(css(".year")) == ["AD 900"] and messages(tab) == []
}

test "a save with the largest seed doesn't stop the page" {
  set_time_limit(2m)
  pause_in(opened_on(save_of([founding], seed: "72057594037927936")), 810)
}
