// What the browser keeps from one visit to the next. world.tests compares whole histories.
import shading { vec2 }
import test_tabs { css, wait }
import ./viewer { Viewer, middle_of, pause_in, sample_in }
import ./world { show }

with test_tabs

test "a reload keeps the year that was shown, and a hamlet that was founded later than that" {
  set_time_limit(6m)
  var world = sample_in(1200)
  world.found(vec2(60, 250))
  show(edit world, 1300)
  country = world.country()
  field = country.people.of_village(3).flat_map(owner => country.land.fields_of(owner))[0]

  viewer = Viewer()
  tab = viewer.tab
  pause_in(tab, 1200)
  tab.click("Hamlet")
  viewer.touch(vec2(60, 250))
  pause_in(tab, 1300)
  tab.click("Touch")
  viewer.touch(middle_of(country, field))
  descent = tab.texts(css(".descent"))
  expect tab.has_text(css(".descent"), "Holhurst")
  pause_in(tab, 900)

  tab.reload()
  wait(2s)
  expect tab.texts(css(".year")) == ["AD 900"] and tab.count(css(".signpost")) == 3
  expect tab.is_disabled("Undo")
  pause_in(tab, 1300)
  viewer.touch(middle_of(country, field))
  expect tab.count(css(".signpost")) == 4 and tab.texts(css(".descent")) == descent
}
