// The page's state, and the task that steps the world and draws it.
//
// The world is large and changes on every frame, so the task keeps it to itself. The controls leave
// it orders, and it leaves them a report.
import browser
import gpu
import graphics
import shading { Vec2 }
import extra/gestures { Motion }
import extra/zoomable/zoom
import widgets/toasts
import ../camera { Camera }
import ../draw/scene { Scene }
import ../land/terrain { Brush }
import ../life/country { first_year }
import ../report { Report, founding_warning }
import ../world { Edition, Pace, Settings, World }
import ./keeper
import ./tools { Tool }

// `found` counts how many times a GPU has been found.
type Gpu = sought | missing | ready(found: Int)

type Order =
  | go_to(year: Int)
  | slide_to(year: Int)
  | start_over(seed: Size)
  | touch(Vec2?)
  | found(Vec2)
  | strike(Vec2)
  | paint(brush: Brush, from: Vec2, to: Vec2, goes_on: Bool)
  | begin_exchange
  | call_off_exchange
  | undo

// A brush that's down. It has painted as far as `from`, and the pointer is at `to`.
data Stroke { brush: Brush, from: Vec2, to: Vec2, is_finger: Bool, has_begun: Bool = false }

pub var camera = Camera {}
pub var settings = Settings {}
pub var tool = Tool.touch
pub var report = Report {}
pub var wanted_year = first_year
pub live has_no_gpu = @device == :missing

// Where a mouse is over the map, for the ring that shows a tool's reach.
pub var cursor: (F64, F64)? = none

// Where the keyboard uses a tool, as shares of the window's width and height.
pub var aim: (F64, F64) = (0.5, 0.5)

// Where each of those would put a hamlet or a pestilence, if that's the tool in hand.
pub var cursor_site: Vec2? = none
pub var aim_site: Vec2? = none

var device = Gpu.sought
var orders = List<Order>()
var stroke: Stroke? = none

pub fn move_camera(motion: Motion) { @camera.follow(motion) }

pub fn move_cursor(pixel: (F64, F64)?) { @cursor = pixel }

pub fn move_aim(dx: F64, dy: F64) {
  @aim =
    ((@aim.0 + dx / @camera.width).clamp(0.0, 1.0), (@aim.1 + dy / @camera.height).clamp(0.0, 1.0))
}

pub fn aimed_place() -> Vec2 {
  @camera.place_at(@aim.0 * @camera.width, @aim.1 * @camera.height)
}

pub fn set_pace(pace: Pace) { @settings.pace = pace }

pub fn toggle_low_sun() { @settings.is_sun_low = not @settings.is_sun_low }

pub fn toggle_owners() { @settings.shows_owners = not @settings.shows_owners }

pub fn slide_to(year: Int) {
  @wanted_year = year
  @orders.push(:slide_to(year))
}

pub fn pause_in(year: Int) {
  set_pace(:paused)
  @wanted_year = year
  @orders.push(:go_to(year))
}

pub fn pick_up(tool: Tool) {
  if tool != @tool { @orders.push(:call_off_exchange) }
  @tool = tool
  @settings.shows_soil = tool.brush is not none
}

pub fn start_over() {
  @orders.push(:start_over(Random.below(1_000_000)))
  pick_up(:hamlet)
  @settings.pace = :steady
  @camera = Camera { ..@camera, zoom: zoom.Zoom() }
}

// A descent stays open with any tool in hand, but the next touch has to pick a field.
pub fn begin_exchange() {
  pick_up(:touch)
  set_pace(:paused)
  @orders.push(:begin_exchange)
}

// A key that's held down repeats, and that's all one stroke, or one use of any other tool.
pub fn use_tool(place: Vec2, is_repeat: Bool = false) {
  drop_brush()
  if @tool.brush is some(brush) { @orders.push(:paint(brush, place, place, is_repeat)) }
  if @tool == :touch and not is_repeat { @orders.push(:touch(place)) }
  if @tool == :hamlet and not is_repeat { @orders.push(:found(place)) }
  if @tool == :pestilence and not is_repeat { @orders.push(:strike(place)) }
}

pub fn undo() { @orders.push(:undo) }

pub fn let_go() { @orders.push(:touch(none)) }

pub fn put_brush_down(brush: Brush, place: Vec2, is_finger: Bool) {
  @stroke = Stroke { brush, from: place, to: place, is_finger }
}

pub fn move_brush(place: Vec2) {
  if edit @stroke is some(held) { held.to = place }
}

pub fn lift_brush() {
  dab()
  drop_brush()
}

pub fn drop_brush() { @stroke = none }

fn dab() {
  held = @stroke else return
  @orders.push(:paint(held.brush, held.from, held.to, held.has_begun))
  @stroke = Stroke { ..held, from: held.to, has_begun: true }
}

// A brush goes on working while it's held still, and at the same rate on any screen.
task keep_painting {
  run while @stroke is not none

  // A finger may be the first of two that are coming down to pinch.
  if @stroke is some(held) and held.is_finger { await sleep(200ms) }
  loop {
    await sleep(50ms)
    dab()
  }
}

// A browser may take its GPU away, as after a long sleep, and then have none for a while.
task find_gpu {
  var found = 0
  loop {
    if await gpu.start() {
      found += 1
      @device = :ready(found)
      await gpu.lost()
      @device = :sought
    } else {
      @device = :missing
    }

    await sleep(2s)
  }
}

// A scene is only good for the GPU that it was made on.
data Picture { scene: Scene, device: Gpu }

pub fn play(canvas: HTMLCanvasElement) {
  var world = open_world(), picture: Picture? = none, reported = Edition {}
  var last_frame = await Window.next_frame()
  loop {
    now = await Window.next_frame()
    for order in replace(edit @orders, []) {
      obey(edit world, order) catch objection { toasts.show(objection.reason, kind: :warning) }
    }

    // A hidden tab gets no frames, so the gap is limited.
    world.step(min(now - last_frame, 250.0) / 1000.0, @settings)
    last_frame = now
    @wanted_year = world.wanted_year()
    if replace(edit reported, world.edition) != world.edition { @report = Report.of(world) }
    keeper.keep(world, is_painting: @stroke is not none)

    @camera.resize(F64(canvas.client_width), F64(canvas.client_height))
    @cursor_site = site_for(world, @cursor.map(((x, y)) => @camera.place_at(x, y)))
    @aim_site = site_for(world, aimed_place())
    if @device is :ready(_) { draw(edit picture, world, canvas) }
  }
}

fn open_world() -> World {
  if keeper.reopen() is some(kept) {
    set_pace(:paused)
    return kept
  }

  // By the time that a hidden tab has its first frame, another may have a country worth keeping.
  world = World.sample()
  keeper.keep_country(world)
  world
}

fn obey(edit world: World, order: Order) {
  match order {
    :go_to(year) => world.go_to(year)
    :slide_to(year) => world.slide_to(year)
    :start_over(seed) => world.start_over(seed)
    :touch(some(place)) if world.touched is some(touched) and touched.is_choosing =>
      world.exchange(touched.ridge, place)
    :touch(place) => world.touch(place)
    :found(place) => {
      world.found(place)
      if founding_warning(world) is some(warning) { toasts.show(warning, kind: :warning) }
    }
    :strike(place) => world.strike(place)
    :paint(brush, from, to, goes_on) => world.paint(brush, from, to, goes_on: goes_on)
    :begin_exchange => world.begin_exchange()
    :call_off_exchange => world.call_off_exchange()
    :undo => if world.undo() { set_pace(:paused) }
  }
}

fn site_for(world: World, place: Vec2?) -> Vec2? {
  match @tool {
    :hamlet => world.site_for(try place)
    :pestilence => world.green_to_strike(try place)
    else => none
  }
}

fn draw(edit picture: Picture?, world: World, canvas: HTMLCanvasElement) {
  if picture?.device != @device { picture = Picture { scene: Scene(world), device: @device } }
  graphics.resize_to_display(canvas)
  if edit picture is some(shown) { shown.scene.draw(world, canvas, @camera.frame()) }
}
