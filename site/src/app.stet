// The page: it steps the world and draws it on each frame.
import browser
import gpu
import graphics
import extra/gestures
import ./camera { Camera }
import ./draw/scene { Scene }
import ./world { World }

var screen: HTMLCanvasElement? = none
var has_gpu: Bool? = none
var camera = Camera {}
var pointers = gestures.Pointers()

// A browser may take its GPU away, as after a long sleep, and then have none for a while.
task find_gpu {
  loop {
    @has_gpu = await gpu.start()
    if @has_gpu == true {
      await gpu.lost()
      @has_gpu = none
    }

    await sleep(2s)
  }
}

task play {
  run while @has_gpu == true and @screen is some(canvas)

  var world = World.sample(), shown_year = 0
  var scene = Scene(world.country, world.past), last_frame = await Window.next_frame()
  loop {
    now = await Window.next_frame()

    // A hidden tab gets no frames, so the gap is limited.
    world.step(min(now - last_frame, 250.0) / 1000.0)
    last_frame = now
    graphics.resize_to_display(canvas)
    @camera.resize(F64(canvas.client_width), F64(canvas.client_height))
    if replace(edit shown_year, world.past.year) != world.past.year {
      scene.show_year(world.country, world.past)
    }

    frame = @camera.frame()
    scene.draw(canvas, frame, world.now(frame.size.x / F32(max(canvas.width, 1))))
  }
}

view Page() {
  <main>
    <canvas
      role="img"
      aria-label="A forest, seen from above"
      on.mount={@screen = element}
      on.pointerdown={@pointers.press(event)}
      on.pointermove={if @pointers.move(event) is some(motion) { @camera.follow(motion) }}
      on.pointerup={@pointers.lift(event)}
      on.pointercancel={@pointers.cancel(event)}
      on.wheel.prevent={@camera.follow(gestures.wheel(event, always_zooms: true))}
    ></canvas>
    if @has_gpu == false { <p>"This page needs WebGPU."</p> }
  </main>
}
