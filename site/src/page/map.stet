// The picture, with the villages' names over it.
import browser
import shading { Vec2, vec2 }
import extra/gestures { Motion }
import extra/zoomable/buttons { Buttons }
import ../camera { closest }
import ./frames
import ./pointing
import ./session
import ./stroke
import ./viewport

// In pixels. That's less than a field's width or a stream's, even with the whole map in view.
const aim_step = 4.0

var pointers = gestures.Pointers()
var is_panning = false

fn place_under(event: PointerEvent) -> Vec2 { viewport.camera.place_at(event.x, event.y) }

// A brush paints with one finger or the main button. Anything else moves the map.
fn press(event: PointerEvent) {
  @pointers.press(event)
  @is_panning = true
  stroke.abandon()
  if session.tool.brush is some(brush) and event.button == 0 and @pointers.count() == 1 {
    @is_panning = false
    stroke.begin(brush, place_under(event), event.touch)
  }
}

fn move(event: PointerEvent) {
  pointing.move_cursor(if event.touch { none } else { (event.x, event.y) })
  stroke.move_to(place_under(event))
  if @pointers.move(event) is some(motion) and @is_panning { viewport.follow(motion) }
}

fn lift(event: PointerEvent) {
  stroke.finish()
  is_tap = @pointers.lift(event) and event.button == 0
  if is_tap and session.tool.brush is none { session.use_tool(place_under(event)) }
}

fn cancel(event: PointerEvent) {
  stroke.abandon()
  @pointers.cancel(event)
}

fn zoom(scale: F64) {
  viewport.follow(Motion {
    x: viewport.camera.width / 2.0,
    y: viewport.camera.height / 2.0,
    scale: max(scale, 0.01),
  })
}

table step_of(key: Str) -> (F64, F64)? {
  "ArrowLeft"  => (-aim_step, 0.0)
  "ArrowRight" => (aim_step, 0.0)
  "ArrowUp"    => (0.0, -aim_step)
  "ArrowDown"  => (0.0, aim_step)
  else         => none
}

// For someone who has no pointer, Shift and the arrows move the aim, and Enter uses the tool there.
fn press_key(event: KeyEvent) {
  if event.key == "Enter" {
    return session.use_tool(pointing.aimed_place(), is_repeat: event.repeat)
  }

  if event.shift and step_of(event.key) is some((dx, dy)) {
    event.prevent_default()
    return pointing.move_aim(dx, dy)
  }

  motion = gestures.key(event, viewport.camera.width, viewport.camera.height) else return
  event.prevent_default()
  viewport.follow(motion)
}

// A brush's ring is around the mouse, a hamlet's is where it would stand, and a pestilence's is
// around the village that it would strike.
fn mouse_ring() -> (F64, F64)? {
  if session.tool.has_site() {
    viewport.camera.pixel_of(try pointing.cursor_site)
  } else {
    pointing.cursor
  }
}

pub view MapView() {
  <div class="map">
    <canvas
      id="map"
      role="img"
      aria-label="Fields, hamlets and forest, seen from above"
      tabindex="0"
      on.mount={await frames.play(element)}
      on.keydown={press_key(event)}
      on.pointerdown={press(event)}
      on.pointermove={move(event)}
      on.pointerup={lift(event)}
      on.pointercancel={cancel(event)}
      on.pointerleave={pointing.move_cursor(none)}
      on.contextmenu.prevent={}
      on.wheel.prevent={viewport.follow(gestures.wheel(event, always_zooms: true))}
    ></canvas>
    for signpost in session.report.signposts {
      (x, y) = viewport.camera.pixel_of(signpost.at - vec2(0, 13))
      <span class="signpost" style.left="{x.round()}px" style.top="{y.round()}px">
        {signpost.name}
        if signpost.deserted is some(year) { " " <small>"deserted {year}"</small> }
      </span>
    }
    if session.tool.reach() is some(rods) {
      width = 2.0 * F64(rods) * viewport.camera.scale()
      if mouse_ring() is some((x, y)) {
        <div class="reach" style.left="{x}px" style.top="{y}px" style.width="{width}px"></div>
      }
      if pointing.aim_site is some(site) {
        (x, y) = viewport.camera.pixel_of(site)
        <div class="site" style.left="{x}px" style.top="{y}px" style.width="{width}px"></div>
      }
    }
    <div
      class="aim"
      style.left="{pointing.aim.0 * 100.0}%"
      style.top="{pointing.aim.1 * 100.0}%"
    ></div>
    <p class="keys">"Arrows move the map, Shift and the arrows aim, and Enter uses the tool."</p>
    <Buttons
      can_zoom_in={viewport.camera.zoom.scale < closest}
      can_zoom_out={viewport.camera.zoom.scale > 1.0}
      on.zoom={zoom(value)}
    />
  </div>
}
