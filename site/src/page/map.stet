// The picture, with the villages' names over it.
import browser
import shading { Vec2, vec2 }
import extra/gestures { Motion }
import extra/zoomable/buttons { Buttons }
import ../camera { closest }
import ./session

// In pixels. That's less than a field's width or a stream's, even with the whole map in view.
const aim_step = 4.0

var pointers = gestures.Pointers()
var is_panning = false

fn place_under(event: PointerEvent) -> Vec2 { session.camera.place_at(event.x, event.y) }

// A brush paints with one finger or the main button. Anything else moves the map.
fn press(event: PointerEvent) {
  @pointers.press(event)
  @is_panning = true
  session.drop_brush()
  if session.tool.brush is some(brush) and event.button == 0 and @pointers.count() == 1 {
    @is_panning = false
    session.put_brush_down(brush, place_under(event), event.touch)
  }
}

fn move(event: PointerEvent) {
  session.move_cursor(if event.touch { none } else { (event.x, event.y) })
  session.move_brush(place_under(event))
  if @pointers.move(event) is some(motion) and @is_panning { session.move_camera(motion) }
}

fn lift(event: PointerEvent) {
  session.lift_brush()
  is_tap = @pointers.lift(event) and event.button == 0
  if is_tap and session.tool.brush is none { session.use_tool(place_under(event)) }
}

fn cancel(event: PointerEvent) {
  session.drop_brush()
  @pointers.cancel(event)
}

fn zoom(scale: F64) {
  session.move_camera(Motion {
    x: session.camera.width / 2.0,
    y: session.camera.height / 2.0,
    scale: max(scale, 0.01),
  })
}

table step_of(key: Str) -> (F64, F64)? {
  "ArrowLeft"  => (-aim_step, 0.0)
  "ArrowRight" => (aim_step, 0.0)
  "ArrowUp"    => (0.0, -aim_step)
  "ArrowDown"  => (0.0, aim_step)
  else         => none
}

// For someone who has no pointer, Shift and the arrows move the aim, and Enter uses the tool there.
fn press_key(event: KeyEvent) {
  if event.key == "Enter" {
    return session.use_tool(session.aimed_place(), is_repeat: event.repeat)
  }

  if event.shift and step_of(event.key) is some((dx, dy)) {
    event.prevent_default()
    return session.move_aim(dx, dy)
  }

  motion = gestures.key(event, session.camera.width, session.camera.height) else return
  event.prevent_default()
  session.move_camera(motion)
}

// A brush's ring is around the mouse, a hamlet's is where it would stand, and a pestilence's is
// around the village that it would strike.
fn mouse_ring() -> (F64, F64)? {
  if session.tool.has_site() {
    session.camera.pixel_of(try session.cursor_site)
  } else {
    session.cursor
  }
}

pub view MapView() {
  <div class="map">
    <canvas
      id="map"
      role="img"
      aria-label="Fields, hamlets and forest, seen from above"
      tabindex="0"
      on.mount={await session.play(element)}
      on.keydown={press_key(event)}
      on.pointerdown={press(event)}
      on.pointermove={move(event)}
      on.pointerup={lift(event)}
      on.pointercancel={cancel(event)}
      on.pointerleave={session.move_cursor(none)}
      on.contextmenu.prevent={}
      on.wheel.prevent={session.move_camera(gestures.wheel(event, always_zooms: true))}
    ></canvas>
    for signpost in session.report.signposts {
      (x, y) = session.camera.pixel_of(signpost.at - vec2(0, 13))
      <span class="signpost" style.left="{x.round()}px" style.top="{y.round()}px">
        {signpost.name}
        if signpost.deserted is some(year) { " " <small>"deserted {year}"</small> }
      </span>
    }
    if session.tool.reach() is some(rods) {
      width = 2.0 * F64(rods) * session.camera.scale()
      if mouse_ring() is some((x, y)) {
        <div class="reach" style.left="{x}px" style.top="{y}px" style.width="{width}px"></div>
      }
      if session.aim_site is some(site) {
        (x, y) = session.camera.pixel_of(site)
        <div class="site" style.left="{x}px" style.top="{y}px" style.width="{width}px"></div>
      }
    }
    <div
      class="aim"
      style.left="{session.aim.0 * 100.0}%"
      style.top="{session.aim.1 * 100.0}%"
    ></div>
    <p class="keys">"Arrows move the map, Shift and the arrows aim, and Enter uses the tool."</p>
    <Buttons
      can_zoom_in={session.camera.zoom.scale < closest}
      can_zoom_out={session.camera.zoom.scale > 1.0}
      on.zoom={zoom(value)}
    />
  </div>
}
