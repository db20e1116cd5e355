// The page's state, and the task that steps the world and draws it.
//
// The world is large and changes on every frame, so the task keeps it to itself. The controls leave
// it orders, and it leaves them a report.
import browser
import gpu
import graphics
import extra/gestures { Motion }
import ../camera { Camera }
import ../draw/scene { Scene }
import ../life/country { first_year }
import ../report { Report }
import ../world { Pace, Settings, World }

// `found` counts how many times a GPU has been found.
type Gpu = sought | missing | ready(found: Int)

type Order = go_to(year: Int)

pub var camera = Camera {}
pub var settings = Settings {}
pub var report = Report {}
pub var wanted_year = first_year
pub live has_no_gpu = @device == :missing

var device = Gpu.sought
var orders = List<Order>()

pub fn move_camera(motion: Motion) { @camera.follow(motion) }

pub fn set_pace(pace: Pace) { @settings.pace = pace }

pub fn toggle_low_sun() { @settings.is_sun_low = not @settings.is_sun_low }

pub fn go_to(year: Int) {
  @wanted_year = year
  @orders.push(:go_to(year))
}

// A browser may take its GPU away, as after a long sleep, and then have none for a while.
task find_gpu {
  var found = 0
  loop {
    if await gpu.start() {
      found += 1
      @device = :ready(found)
      await gpu.lost()
      @device = :sought
    } else {
      @device = :missing
    }

    await sleep(2s)
  }
}

// A scene is only good for the GPU that it was made on.
data Picture { scene: Scene, device: Gpu, edition: Int }

pub fn play(canvas: HTMLCanvasElement) {
  var world = World.sample(), picture: Picture? = none, reported = -1
  var last_frame = await Window.next_frame()
  loop {
    now = await Window.next_frame()
    for order in replace(edit @orders, []) { obey(edit world, order) }

    // A hidden tab gets no frames, so the gap is limited.
    world.step(min(now - last_frame, 250.0) / 1000.0, @settings)
    last_frame = now
    @wanted_year = world.wanted_year()
    if replace(edit reported, world.edition) != world.edition { @report = Report.of(world) }

    @camera.resize(F64(canvas.client_width), F64(canvas.client_height))
    if @device is :ready(_) { draw(edit picture, world, canvas) }
  }
}

fn obey(edit world: World, order: Order) {
  match order {
    :go_to(year) => world.go_to(year)
  }
}

fn draw(edit picture: Picture?, world: World, canvas: HTMLCanvasElement) {
  if picture?.device != @device {
    picture = Picture {
      scene: Scene(world.country, world.past),
      device: @device,
      edition: world.edition,
    }
  }

  if edit picture is some(shown) {
    if replace(edit shown.edition, world.edition) != world.edition {
      shown.scene.show_year(world.country, world.past)
    }

    graphics.resize_to_display(canvas)
    frame = @camera.frame()
    shown.scene.draw(canvas, frame, world.now(frame.size.x / F32(max(canvas.width, 1))))
  }
}
