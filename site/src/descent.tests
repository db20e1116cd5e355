// What a descent says on the page, and which of its steps are in view.
import random { Rng }
import shading { vec2 }
import test_tabs { BrowserTab, css, wait }
import ./helpers/controls {
  heading, marked_step, messages, pause_in, scroll_steps, shows_step, steps_in_view, year_shown,
}
import ./helpers/countries { middle_of }
import ./helpers/places { east_field, north_field }
import ./helpers/registers { holder }
import ./helpers/viewer { Viewer }
import ./helpers/worlds { divided_field, field_near, sample_in }

with test_tabs

test "the example in README.md runs as shown, wherever the strip is touched" {
  set_time_limit(6m)
  viewer = Viewer()
  tab = viewer.tab
  pause_in(tab, 800)
  for _ in 0..5 { tab.press_in("Year", "right") }
  wait(250ms)
  expect tab.texts(css(".year")) == ["AD 805"]

  world = sample_in(805)
  country = world.country()
  strip = country.land.deeds[field_near(world, vec2(358, 100))].strip
  for at in strip.from..strip.to {
    pause_in(tab, 805)
    viewer.touch(country.point_on(at, 0.5, 0.5))
    expect heading(viewer) == "Walter Partridge’s field"
    expect tab.is_visible("99 perches, or 0.6 acres, and a walk of 32 rods from Bramstead.")
    steps = steps_in_view(tab)
    expect steps[steps.size - 3..] == [
      "863 Left to William Partridge",
      "828 Left to Martin Partridge",
      "801 Cleared by Walter Partridge 99 perches won from the forest",
    ]
    expect marked_step(tab) == steps[steps.size - 1]

    tab.click(css(".descent li button", text: "863 Left to William Partridge"))
    wait(2s)
    expect tab.texts(css(".year")) == ["AD 863"] and heading(viewer) == "William Partridge’s field"
    tab.click("Close")
  }
}

test "touching a field gives its descent, and each step leads to its year" {
  set_time_limit(6m)
  (viewer, world) = (Viewer(), sample_in(1200))
  (tab, descent) = (viewer.tab, divided_field(world))
  pause_in(tab, 1200)
  viewer.touch(middle_of(world.country(), descent.deed))
  expect tab.texts(css(".descent h2")) == [(descent.owner else panic("it's plowland")) + "’s field"]

  land = world.country().land
  holding =
    land.fields_of(holder(land.deeds[descent.deed])).map(id => land.area_of(land.deeds[id].strip))
  (acres, all_acres) =
    ((F64(descent.area) / 160.0).to_fixed(1), (F64(holding.sum()) / 160.0).to_fixed(1))
  expect tab.texts(css(".descent p")) == [
    "{descent.area} perches, or {acres} acres, and a walk of {descent.walk} rods from {descent.village}.",
    "The household has {all_acres} acres in {holding.size} fields.",
  ]
  expect tab.texts(css(".descent li"))
    == descent.steps.map(step => Text("{step.year} {step.event} {step.note}".trim()))

  // Each bar of the ribbon is as wide as its strip, and lies where that does.
  strips = descent.steps.map(step => step.strip)
  bars = tab.bounding_boxes(css(".bar:not(.parted)"))
  ridge = bars[0].width / F64(strips[0].width())
  for k, strip in strips {
    expect (bars[k].width - F64(strip.width()) * ridge).abs() < 1.0
    expect (bars[k].x - bars[0].x - F64(strip.from - strips[0].from) * ridge).abs() < 1.0
  }

  clearing = descent.steps[descent.steps.size - 1]
  tab.click(css(".descent li:last-child button"))
  wait(500ms)
  expect tab.texts(css(".year")) == ["AD {clearing.year}"]
  expect tab.texts(css(".descent [aria-current=true] .when")) == ["{clearing.year}"]

  viewer.touch(vec2(20, 270))
  expect tab.count(css(".descent")) == 0
}

test "a descent opens at the step for the year that's shown, and follows the slider but not Play" {
  set_time_limit(6m)
  viewer = Viewer()
  tab = viewer.tab
  for year in [1800, 900] { pause_in(tab, year) }
  viewer.touch(north_field)
  expect tab.texts(css(".descent h2")) == ["Lettice Ashdown’s field"]
  expect tab.has_text(css(".descent"), "70 perches, or")
  steps = tab.texts(css(".descent li"))
  expect steps.size == 47 and steps[41].starts_with("896 By marriage to Lettice Ashdown")
  expect shows_step(tab, "896 By marriage to Lettice Ashdown")

  pause_in(tab, 1500)
  expect shows_step(tab, "1497 Joined by Mildred Webb")
  expect not shows_step(tab, "803 Cleared by Wulfric Fowler")

  scroll_steps(tab, 5000.0)
  tab.click("Play")
  wait(5s)
  expect shows_step(tab, "803 Cleared by Wulfric Fowler")
  expect tab.texts(css(".year")) == ["AD 1505"]
}

test "a descent doesn't keep the last field's place" {
  set_time_limit(6m)
  viewer = Viewer()
  tab = viewer.tab
  pause_in(tab, 1800)
  viewer.touch(north_field)
  scroll_steps(tab, 5000.0)
  expect shows_step(tab, "803 Cleared by Wulfric Fowler")
  viewer.touch(east_field)
  expect tab.count(css(".descent li")) == 42
  expect steps_in_view(tab)[0] == "1800 Left to Aldith Lark"
}

type Move =
  | touch_again
  | touch_another
  | slide
  | leap
  | exchange
  | slide_before_clearing
  | play
  | press_step
  | change_light
  | change_tool
  | call_off
  | be_refused

fn Move.seeks_step(self) -> Bool {
  self is :touch_again | :touch_another | :slide | :leap | :exchange | :slide_before_clearing
}

// The north field is the one that's open, before and after.
fn make(viewer: Viewer, move: Move, edit rng: Rng) {
  tab = viewer.tab
  match move {
    :touch_again => viewer.touch(north_field)
    :touch_another => for place in [east_field, north_field] { viewer.touch(place) }
    :slide => pause_in(tab, year_shown(tab) - 1 - rng.below(20))
    :leap => pause_in(tab, year_shown(tab) + 40 + rng.below(40))
    :slide_before_clearing => for year in [800, year_shown(tab)] { pause_in(tab, year) }
    :exchange | :be_refused | :call_off => {
      tab.click("Exchange")
      wait(250ms)
      if move == :exchange { viewer.touch(east_field) }
      if move == :be_refused { viewer.touch(vec2(70, 175)) }
      if move == :call_off { tab.press("ctrl+z") }
    }
    :play => {
      tab.click("Fast")
      wait(4s)
      tab.click("Pause")
    }
    :press_step => tab.click(css(".descent li button", text: steps_in_view(tab)[1]))
    :change_light => tab.click("Low sun")
    :change_tool => for tool in ["Sand", "Touch"] { tab.click(tool) }
  }
}

test "wherever the list was left, a touch, the slider or an exchange shows the year's step" {
  set_time_limit(6m)
  var viewer = Viewer()
  var rng = random.new(each(1, 2))
  var moves = Move.all.filter(it => it.seeks_step())
  tab = viewer.tab
  pause_in(tab, 1500)
  viewer.touch(north_field)
  rng.shuffle(edit moves)
  for move in moves {
    scroll_steps(tab, 5000.0)
    expect not shows_step(tab, marked_step(tab))
    make(viewer, move, edit rng)
    wait(250ms)
    expect shows_step(tab, marked_step(tab))
  }

  expect messages(tab) == [] and not tab.is_disabled("Undo")
}

test "nothing else moves the list, even as new steps are added above it" {
  set_time_limit(6m)
  var viewer = Viewer(), rng = random.new(1)
  tab = viewer.tab
  pause_in(tab, 1500)
  viewer.touch(north_field)
  count = tab.count(css(".descent li"))
  for move in Move.all.filter(it => not it.seeks_step()) {
    scroll_steps(tab, -5000.0)
    scroll_steps(tab, F64(rng.between(100, 300)))
    first = steps_in_view(tab)[0]
    make(viewer, move, edit rng)
    expect steps_in_view(tab)[0] == first
  }

  expect tab.count(css(".descent li")) > count
}
