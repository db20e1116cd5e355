// A tab with the page in it, which can point at places on the map and look at the picture.
import shading { Vec2 }
import test_tabs { BoundingBox, BrowserTab, TestColor, becomes_true, css, open_blank_tab, wait }
import extra/gestures { Motion }
import ../camera { Camera }

// `camera` is kept the same as the page's, so that a test can find a place in the picture.
pub data Viewer { tab: BrowserTab, camera: Camera }

// The GPU is drawn in software, so it only draws when a test looks.
pub fn Viewer.new(has_touch_screen: Bool = false) -> Viewer {
  tab = open_blank_tab()
  if has_touch_screen { tab.add_touch_screen() }
  tab.add_gpu()
  tab.resize(1280, 800)
  tab.set_frame_rate(4)
  tab.set_gpu_drawing(false)
  tab.visit("/")
  Viewer { tab, camera: Camera { width: 1280.0, height: 800.0 } }
}

pub fn Viewer.resize(edit self, width: Int, height: Int) {
  @tab.resize(width, height)
  @camera.resize(F64(width), F64(height))
  wait(250ms)
}

pub fn Viewer.look(self) {
  @tab.set_gpu_drawing(true)
  wait(250ms)
  @tab.set_gpu_drawing(false)
}

// Zooms in four times, and drags the place to the middle.
pub fn Viewer.zoom_to(edit self, place: Vec2) {
  for _ in 0..2 { @tab.click("Zoom in") }
  @camera.follow(Motion { x: 640.0, y: 400.0, scale: 4.0 })
  (x, y) = @camera.pixel_of(place)
  (dx, dy) = (((640.0 - x) / 5.0).round(), ((400.0 - y) / 5.0).round())
  for _ in 0..5 {
    @drag(640.0, 400.0, 640.0 + dx, 400.0 + dy)
    @camera.follow(Motion { x: 640.0 + dx, y: 400.0 + dy, dx, dy })
  }
}

pub fn Viewer.point_to(self, place: Vec2) {
  (x, y) = @camera.pixel_of(place)
  @tab.point_at(css("canvas"), x, y)
}

// Presses at one place, moves to another, and stays there for a while before letting go.
pub fn Viewer.stroke(self, from: Vec2, to: Vec2, held: Duration = 0s) {
  @point_to(from)
  @tab.pointer_down()
  @point_to(to)
  wait(held)
  @tab.pointer_up()
  wait(250ms)
}

pub fn Viewer.touch(self, place: Vec2) { @stroke(place, place) }

// Moves the keyboard's aim between two places, and presses Enter at each step if it's to `paint`.
pub fn Viewer.aim(self, from: Vec2, to: Vec2, paint: Bool = false) {
  ((from_x, from_y), (to_x, to_y)) = (@camera.pixel_of(from), @camera.pixel_of(to))
  for (pixels, less, more) in [(to_x - from_x, "left", "right"), (to_y - from_y, "up", "down")] {
    for _ in 0..(pixels.abs() / 4.0).round().to_int_clamped(0, 1000) {
      @tab.press("shift+{if pixels < 0.0 { less } else { more }}")
      if paint { @tab.press("enter") }
    }
  }
}

// Where the keyboard's aim begins.
pub fn Viewer.middle(self) -> Vec2 { @camera.place_at(@camera.width / 2.0, @camera.height / 2.0) }

pub fn Viewer.drag(self, from_x: F64, from_y: F64, to_x: F64, to_y: F64) {
  @tab.point_at(css("canvas"), from_x, from_y)
  @tab.pointer_down()
  @tab.point_at(css("canvas"), to_x, to_y)
  @tab.pointer_up()
}

pub fn Viewer.color_of(self, place: Vec2) -> TestColor {
  (x, y) = @camera.pixel_of(place)
  @tab.color_at(css("canvas"), x, y)
}

// Of these places that are in the window, the percentage whose color passes a test. A few are
// always under a tree or in its shadow.
pub fn Viewer.percent(self, places: [Vec2], looks_right: fn(TestColor) -> Bool) -> Int {
  in_view = places.filter(place => {
    (x, y) = @camera.pixel_of(place)
    1.0 < x < @camera.width - 1.0 and 1.0 < y < @camera.height - 1.0
  })

  expect in_view.size >= 4
  sample = in_view.chunks(in_view.size.ceil_div(25)).map(chunk => chunk[0])
  sample.count(place => looks_right(@color_of(place))) * 100 / sample.size
}
