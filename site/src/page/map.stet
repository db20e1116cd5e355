// The picture, with the villages' names over it.
import browser
import shading { vec2 }
import extra/gestures { Motion }
import extra/zoomable/buttons { Buttons }
import ../camera { closest }
import ./session

var pointers = gestures.Pointers()

fn zoom(scale: F64) {
  session.move_camera(Motion {
    x: session.camera.width / 2.0,
    y: session.camera.height / 2.0,
    scale: max(scale, 0.01),
  })
}

fn press_key(event: KeyEvent) {
  motion = gestures.key(event, session.camera.width, session.camera.height) else return
  event.prevent_default()
  session.move_camera(motion)
}

pub view MapView() {
  <div class="map">
    <canvas
      role="img"
      aria-label="Fields, hamlets and forest, seen from above"
      tabindex="0"
      on.mount={await session.play(element)}
      on.keydown={press_key(event)}
      on.pointerdown={@pointers.press(event)}
      on.pointermove={if @pointers.move(event) is some(motion) { session.move_camera(motion) }}
      on.pointerup={@pointers.lift(event)}
      on.pointercancel={@pointers.cancel(event)}
      on.wheel.prevent={session.move_camera(gestures.wheel(event, always_zooms: true))}
    ></canvas>
    for signpost in session.report.signposts {
      (x, y) = session.camera.pixel_of(signpost.at - vec2(0, 13))
      <span class="signpost" style.left="{x.round()}px" style.top="{y.round()}px">
        {signpost.name}
      </span>
    }
    <Buttons
      can_zoom_in={session.camera.zoom.scale < closest}
      can_zoom_out={session.camera.zoom.scale > 1.0}
      on.zoom={zoom(value)}
    />
  </div>
}
