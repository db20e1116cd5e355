// The ground that a building or a way covers. The picture bends the map but not the buildings, so
// this is measured in the picture.
import shading { Vec2, vec2 }
import ../land/terrain { Terrain }
import ./bend { to_map }

// A rectangle. `half` is half of its length, which runs `along`, and of its width.
pub data Footprint { at: Vec2, along: Vec2, half: Vec2 }

// How far it reaches from its middle, in a direction.
fn Footprint.reach(self, toward: Vec2) -> F32 {
  @along.dot(toward).abs() * @half.x + @along.cross(toward).abs() * @half.y
}

// Whether there's a little gap between them, square to a side of either.
pub fn Footprint.is_clear_of(self, other: Footprint) -> Bool {
  @has_gap_to(other) or other.has_gap_to(self)
}

fn Footprint.has_gap_to(self, other: Footprint) -> Bool {
  (offset, across) = (other.at - @at, @along.perpendicular())
  offset.dot(across).abs() - @half.y - other.reach(across) > 0.05
    or offset.dot(@along).abs() - @half.x - other.reach(@along) > 0.05
}

// Whether a place is in it, once it's been widened by this much on every side.
pub fn Footprint.covers(self, place: Vec2, margin: F32 = 0) -> Bool {
  offset = place - @at
  offset.cross(@along).abs() < @half.y + margin and offset.dot(@along).abs() < @half.x + margin
}

pub fn Footprint.is_dry(self, terrain: Terrain) -> Bool {
  every k in 0..15 {
    local = @half * vec2(F32(k % 5) / 2 - 1, F32(k / 5) - 1)
    terrain.at(to_map(@at + local.rotate(@along))).shore > 1
  }
}

// A straight way on the map, as pieces that follow its bends.
pub fn way(from: Vec2, to: Vec2, half_width: F32) -> List<Footprint> {
  bend.pieces(from, to).map(((start, end)) => Footprint {
    at: start.mix(end, 0.5),
    along: (end - start).normalize_or_zero(),
    half: vec2((end - start).length() / 2 + half_width, half_width),
  })
}
