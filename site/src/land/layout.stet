// The ridges of one furlong, and the choice of their direction.
import math { pi }
import shading { Vec2, direction, mix }
import ../rules/register { plowable_width }
import ./husbandry { bearing, can_plow, efficiency, walk_between }
import ./polygon { Polygon }
import ./terrain { Terrain }

// A team needs a strip's full width for at least this many rods.
const shortest_run: F32 = 5

// Where a line begins and ends, measured along the furrows.
pub data Ends { near: F32, far: F32 }

// Ridge k lies between lines k and k + 1, which are `pitch` apart. That's a rod, or a little more
// so that the ridges fill the furlong. Line 0 passes through `origin`.
pub data Layout { outline: Polygon, origin: Vec2, along: Vec2, pitch: F32, lines: List<Ends> }

// Lays ridges across the outline, in whichever direction will bear the most for the plow's time.
pub fn Layout.new(terrain: Terrain, outline: Polygon) -> Layout {
  directions = outline.sides().map(side => side.direction())
    + List.filled_by(12, k => direction(F32(k) * pi / 12))
  best =
    directions.max_by(along => merit(terrain, outline, along)) else panic("there are 12 or more")
  Layout.running(outline, best)
}

// Fewer furrows mean fewer turns, so a direction is judged by its average furrow.
fn merit(terrain: Terrain, outline: Polygon, along: Vec2) -> F32 {
  var sum = bearing(terrain, outline.middle(), along)
  for corner in outline.corners {
    sum += bearing(terrain, outline.middle().mix(corner, 0.55), along)
  }

  sum * efficiency(outline.area() / outline.breadth(along.perpendicular()))
}

fn Layout.running(outline: Polygon, along: Vec2) -> Layout {
  across = along.perpendicular()
  (low, high) = outline.span(across)
  count = (high - low).to_int_clamped(1, 1000)
  pitch = (high - low) / F32(count)
  origin = outline.middle() + across * (low - outline.middle().dot(across))
  lines = List.filled_by(count + 1, line => {
    // The first and last lines are measured a little way in, since they may only graze a corner.
    offset = (F32(line) * pitch).clamp(0.05, max(high - low - 0.05, 0.05))
    (near, far) = outline.chord(origin + across * offset, along)
    Ends { near, far }
  })

  Layout { outline, origin, along, pitch, lines }
}

// Whether the narrowest strip that could begin at this line has room for a plow.
fn has_room(lines: [Ends], line: Int) -> Bool {
  first = lines.get(line) else return false
  last = lines.get(line + plowable_width) else return false
  min(first.far, last.far) - max(first.near, last.near) >= shortest_run
}

// However these ridges are divided, each strip is wide enough to plow on the ground.
pub spec fn Layout.is_plowable(self) -> Bool {
  every line in 0..@lines.size - plowable_width { has_room(@lines, line) }
}

// Leaves out the ridges at either side that taper to a tip. It's none if that's all of them.
pub fn Layout.without_tips(self) -> Layout? {
  claim if result is some(rest) { rest.is_plowable() }

  var first = 0
  while first < @lines.size and not has_room(@lines, first) { first += 1 }
  var end = first
  while has_room(@lines, end) { end += 1 }
  if end == first { return none }

  lines = @lines[first..end + plowable_width]
  across = @along.perpendicular()
  origin = @origin + across * (F32(first) * @pitch)

  // The slack keeps a side that's already on one of these lines from being cut by rounding.
  (low, high) = (origin.dot(across), origin.dot(across) + F32(lines.size - 1) * @pitch)
  outline = @outline.clip(across * -1, 0.01 - low).clip(across, high + 0.01)
  Layout { ..self, outline, origin, lines }
}

pub fn Layout.ridge_count(self) -> Size { @lines.size - 1 }

// A ridge's area, in whole perches.
pub fn Layout.ridge_area(self, ridge: Size) -> Size {
  (first, second) = (@lines[ridge], @lines[ridge + 1])
  ((first.far - first.near + second.far - second.near) / 2 * @pitch).round()
    .to_int_clamped(1, 10_000)
}

// A point on a line, which goes from its near end to its far end as `share` goes from 0 to 1.
pub fn Layout.point(self, line: Size, share: F32) -> Vec2 {
  @origin
    + @along.perpendicular() * (F32(line) * @pitch)
    + @along * mix(@lines[line].near, @lines[line].far, share)
}

// Whether the ridges `from..to` are gentle enough to plow.
pub fn Layout.is_gentle(self, terrain: Terrain, from: Size, to: Size) -> Bool {
  every line in from..=to { can_plow(terrain, @point(line, 0), @point(line, 1)) }
}

// Whether oxen can go along one end of those ridges.
pub fn Layout.has_headland(self, terrain: Terrain, from: Size, to: Size, end: F32) -> Bool {
  every line in from..to {
    walk_between(terrain, @point(line, end), @point(line + 1, end)) is not none
  }
}

pub fn Layout.ridge_nearest(self, place: Vec2) -> Size {
  ((place - @origin).dot(@along.perpendicular()) / @pitch).to_int_clamped(0, @ridge_count() - 1)
}
