// The brush, from when it's put down until it's lifted.
import shading { Vec2 }
import ../land/terrain { Brush }
import ./orders

// A brush that's down. It has painted as far as `from`, and the pointer is at `to`.
data Stroke { brush: Brush, from: Vec2, to: Vec2, is_finger: Bool, has_begun: Bool = false }

var latest: Stroke? = none
pub live is_under_way = @latest is not none

pub fn begin(brush: Brush, place: Vec2, is_finger: Bool) {
  @latest = Stroke { brush, from: place, to: place, is_finger }
}

pub fn move_to(place: Vec2) {
  if edit @latest is some(held) { held.to = place }
}

pub fn finish() {
  dab()
  abandon()
}

pub fn abandon() { @latest = none }

fn dab() {
  held = @latest else return
  orders.give(:paint(held.brush, held.from, held.to, held.has_begun))
  @latest = Stroke { ..held, from: held.to, has_begun: true }
}

// A brush goes on working while it's held still, and at the same rate on any screen.
task keep_painting {
  run while @is_under_way

  // A finger may be the first of two that are coming down to pinch.
  if @latest is some(held) and held.is_finger { await sleep(200ms) }
  loop {
    await sleep(50ms)
    dab()
  }
}
