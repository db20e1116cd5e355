import shading
import test_tabs { BrowserTab, TestColor, css, open_blank_tab, open_tab, wait }

with test_tabs

// The GPU is drawn in software, so it only draws when a test looks.
fn open_world() -> BrowserTab {
  tab = open_blank_tab()
  tab.add_gpu()
  tab.resize(960, 600)
  tab.set_frame_rate(4)
  tab.visit("/")
  tab.set_gpu_drawing(false)
  tab
}

fn look(tab: BrowserTab) {
  tab.set_gpu_drawing(true)
  wait(250ms)
  tab.set_gpu_drawing(false)
}

fn color_of(tab: BrowserTab, place: shading.Vec2) -> TestColor {
  (x, y) = Camera { width: 960.0, height: 600.0 }.pixel_of(place)
  tab.color_at(css("canvas"), x, y)
}

test "a river runs through the forest" {
  set_time_limit(120s)
  tab = open_world()
  look(tab)
  terrain = World(3).country.terrain
  river = terrain.wet_places_near(shading.vec2(256, 160), 60).min_by(at => terrain.at(at).shore)
  water = color_of(tab, river else panic("there's a river"))
  expect water.b > water.r + 30 and water.b > 100

  wood = color_of(tab, shading.vec2(100, 50))
  expect wood.g > wood.b and wood.g > wood.r
}

test "a browser with no GPU is told so" {
  expect open_tab("/").is_visible("This page needs WebGPU.")
}
