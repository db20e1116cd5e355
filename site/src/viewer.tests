// Helpers for the tests that open the page and look at it.
import shading { Vec2 }
import test_tabs { BrowserTab, TestColor, css, open_blank_tab, wait }
import ./camera { Camera }
import ./life/country { Country }

// `camera` is kept the same as the page's, so that a test can find a place in the picture.
pub data Viewer { tab: BrowserTab, camera: Camera }

// The GPU is drawn in software, so it only draws when a test looks.
pub fn Viewer.new() -> Viewer {
  tab = open_blank_tab()
  tab.add_gpu()
  tab.resize(1280, 800)
  tab.set_frame_rate(4)
  tab.visit("/")
  tab.set_gpu_drawing(false)
  Viewer { tab, camera: Camera { width: 1280.0, height: 800.0 } }
}

pub fn Viewer.look(self) {
  @tab.set_gpu_drawing(true)
  wait(250ms)
  @tab.set_gpu_drawing(false)
}

pub fn Viewer.color_of(self, place: Vec2) -> TestColor {
  (x, y) = @camera.pixel_of(place)
  @tab.color_at(css("canvas"), x, y)
}

// The share of these places, in percent, whose color passes a test. A few are always under a tree
// or in its shadow.
pub fn Viewer.percent(self, places: [Vec2], looks_right: fn(TestColor) -> Bool) -> Int {
  expect places.size >= 4
  every_nth = places.size.ceil_div(25)
  sample = places.chunks(every_nth).map(chunk => chunk[0])
  sample.count(place => looks_right(@color_of(place))) * 100 / sample.size
}

pub fn brightness(color: TestColor) -> Int { (color.r + color.g + color.b) / 3 }

pub fn is_green(color: TestColor) -> Bool { color.g > color.r and color.g > color.b }

pub fn is_water(color: TestColor) -> Bool { color.b > color.r + 25 and color.b > 90 }

// Dust is pale brown in the sun, and gray in the shade.
pub fn is_dusty(color: TestColor) -> Bool {
  color.r + 8 > color.g and color.b * 3 > color.r * 2 and color.b > 65
}

pub fn is_golden(color: TestColor) -> Bool { color.r > color.g > color.b + 30 and color.r > 140 }

// The middle of a field.
pub fn middle_of(country: Country, deed: Size) -> Vec2 {
  strip = country.land.deeds[deed].strip
  country.point_on(strip.from, F32(strip.width()) / 2, 0.5)
}
