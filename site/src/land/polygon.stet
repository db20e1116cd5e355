// Convex polygons, whose corners go clockwise on the map.
import shading { Vec2, vec2 }
import ./terrain { distance_to_segment }

pub data Polygon { corners: List<Vec2> }

pub data Side { from: Vec2, to: Vec2 }

pub fn Side.direction(self) -> Vec2 { (@to - @from).normalize_or_zero() }

pub fn Side.outward(self) -> Vec2 { @direction().perpendicular() * -1 }

pub fn Polygon.rectangle(low: Vec2, high: Vec2) -> Polygon {
  Polygon { corners: [low, vec2(high.x, low.y), high, vec2(low.x, high.y)] }
}

pub fn Polygon.sides(self) -> List<Side> {
  List.filled_by(@corners.size, k => Side {
    from: @corners[k],
    to: @corners[(k + 1) % @corners.size],
  })
}

pub fn Polygon.area(self) -> F32 {
  var twice: F32 = 0
  for side in @sides() {
    twice += (side.from - @corners[0]).cross(side.to - @corners[0])
  }

  twice / 2
}

// The average of the corners, which is always inside.
pub fn Polygon.middle(self) -> Vec2 {
  var sum = Vec2.zero()
  for corner in @corners { sum += corner }
  sum / F32(max(@corners.size, 1))
}

// How far a place is from the nearest part of the edge. It's negative inside.
pub fn Polygon.distance_to(self, place: Vec2) -> F32 {
  var nearest: F32 = 1e9, is_inside = not @corners.is_empty()
  for side in @sides() {
    nearest = min(nearest, distance_to_segment(place, side.from, side.to))
    if (place - side.from).cross(side.to - side.from) > 0 { is_inside = false }
  }

  if is_inside { -nearest } else { nearest }
}

// The least and the greatest that it reaches in a direction.
pub fn Polygon.span(self, direction: Vec2) -> (F32, F32) {
  var low: F32 = 1e9, high: F32 = -1e9
  for corner in @corners {
    (low, high) = (min(low, corner.dot(direction)), max(high, corner.dot(direction)))
  }

  (low, high)
}

pub fn Polygon.breadth(self, direction: Vec2) -> F32 {
  (low, high) = @span(direction)
  high - low
}

// The part that reaches no farther than `limit` in a direction. It may be empty.
pub fn Polygon.clip(self, direction: Vec2, limit: F32) -> Polygon {
  var corners = List<Vec2>()
  for side in @sides() {
    (before, after) = (side.from.dot(direction) - limit, side.to.dot(direction) - limit)
    if before <= 0 { add_corner(edit corners, side.from) }
    if (before <= 0) != (after <= 0) {
      add_corner(edit corners, side.from.mix(side.to, before / (before - after)))
    }
  }

  Polygon { corners: if corners.size < 3 { [] } else { corners } }
}

// A side of almost no length would have no clear direction.
fn add_corner(edit corners: List<Vec2>, corner: Vec2) {
  if corners.all(other => (other - corner).length() > 0.02) { corners.push(corner) }
}

pub fn Polygon.inset(self, margin: F32) -> Polygon {
  var inner = self
  for side in @sides() {
    inner = inner.clip(side.outward(), side.from.dot(side.outward()) - margin)
  }

  inner
}

// Where the line through `origin` enters and leaves, as distances along it.
pub fn Polygon.chord(self, origin: Vec2, along: Vec2) -> (F32, F32) {
  var enters: F32 = -1e9, leaves: F32 = 1e9
  for side in @sides() {
    (facing, room) = (along.dot(side.outward()), (side.from - origin).dot(side.outward()))
    if facing > 1e-3 { leaves = min(leaves, room / facing) }
    if facing < -1e-3 { enters = max(enters, room / facing) }
  }

  (enters, max(enters, leaves))
}
