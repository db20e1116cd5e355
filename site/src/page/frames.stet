// The loop that steps the world and draws it.
//
// The world is large and changes on every frame, so the loop keeps it to itself. The controls leave
// it orders, and it leaves them a report.
import browser
import widgets/toasts
import ../report { founding_warning }
import ../world { World }
import ./display { Picture }
import ./keeper
import ./orders { Order }
import ./pointing
import ./session
import ./stroke
import ./viewport

pub fn play(canvas: HTMLCanvasElement) {
  var world = open_world(), picture: Picture? = none
  var last_frame = await Window.next_frame()
  loop {
    now = await Window.next_frame()
    for order in orders.collect() {
      obey(edit world, order) catch objection { toasts.show(objection.reason, kind: :warning) }
    }

    // A hidden tab gets no frames, so the gap is limited.
    world.step(min(now - last_frame, 250.0) / 1000.0, session.settings)
    last_frame = now
    session.keep_up_with(world)
    keeper.keep(world, is_painting: stroke.is_under_way)

    viewport.resize(F64(canvas.client_width), F64(canvas.client_height))
    pointing.find_sites(world, session.tool)
    display.draw(edit picture, world, canvas)
  }
}

fn open_world() -> World {
  if keeper.reopen() is some(kept) {
    session.set_pace(:paused)
    return kept
  }

  // By the time that a hidden tab has its first frame, another may have a country worth keeping.
  world = World.sample()
  keeper.keep_country(world)
  world
}

fn obey(edit world: World, order: Order) {
  match order {
    :go_to(year) => world.go_to(year)
    :slide_to(year) => world.slide_to(year)
    :start_over(seed) => world.start_over(seed)
    :touch(some(place)) if world.touched is some(touched) and touched.is_choosing =>
      world.exchange(touched.ridge, place)
    :touch(place) => world.touch(place)
    :found(place) => {
      world.found(place)
      if founding_warning(world) is some(warning) { toasts.show(warning, kind: :warning) }
    }
    :strike(place) => world.strike(place)
    :paint(brush, from, to, goes_on) => world.paint(brush, from, to, goes_on: goes_on)
    :begin_exchange => world.begin_exchange()
    :call_off_exchange => world.call_off_exchange()
    :undo => if world.undo() { session.set_pace(:paused) }
  }
}
