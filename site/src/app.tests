// The page as a whole: its year, its summary and a new forest.
import test_tabs { css, open_tab, wait }
import ./helpers/controls { pause_in, summary, viewer_in }
import ./helpers/places { north_field }
import ./helpers/worlds { sample_in }

with test_tabs

test "the page gives the year, the villages and their counts, and can go back to the beginning" {
  set_time_limit(2m)
  tab = open_tab("/")
  pause_in(tab, 1050)
  country = sample_in(1050).country()
  fields = country.people.present.sum(owner => country.land.fields_of(owner).size)
  perches = country.land.ridges.sum(ridge => if ridge.deed is none { 0 } else { ridge.area })
  expect tab.texts(css(".summary"))
    == ["{country.people.present.size} households · {fields} fields · {perches / 160} acres"]
  expect tab.texts(css(".signpost")) == ["Woolley", "Bramstead", "Fernden"]

  pause_in(tab, 800)
  expect tab.texts(css(".summary")) == ["12 households · 0 fields · 0 acres"]
}

test "the years pass at the pace that's chosen" {
  set_time_limit(2m)
  tab = open_tab("/")
  pause_in(tab, 900)
  wait(3s)
  expect tab.value("Year") == "900"

  tab.click("Play")
  wait(4500ms)
  expect tab.texts(css(".year")) == ["AD 904"]

  tab.click("Fast")
  wait(2s)
  expect tab.texts(css(".year")) == ["AD 928"] and tab.value("Year") == "928"
}

test "a new forest is unbroken, and its years begin with its first hamlet" {
  set_time_limit(2m)
  tab = open_tab("/")
  tab.set_frame_rate(4)
  tab.click("New forest")
  tab.click("Begin")
  wait(3s)
  expect tab.texts(css(".cartouche p")) == ["AD 800", "Unbroken forest"]
  expect tab.count(css(".signpost")) == 0 and tab.has_text(css(".hint"), "found a hamlet")

  tab.point_at(css("canvas"), 1000.0, 80.0)
  tab.pointer_down()
  tab.pointer_up()
  wait(3500ms)
  expect tab.texts(css(".year")) == ["AD 803"] and tab.has_text(css(".summary"), "4 households")
}

test "a browser with no GPU is told so" {
  expect open_tab("/").is_visible("This page needs WebGPU.")
}

test "one acre and one field are in the singular" {
  set_time_limit(6m)
  viewer = viewer_in(801)
  expect summary(viewer) == "12 households · 3 fields · 1 acre"
  pause_in(viewer.tab, 803)
  viewer.touch(north_field)
  expect viewer.tab.is_visible("The household has 0.8 acres in 1 field.")
}
