// The lie of the land: blocks of woodland, each of which could become a furlong, and the paths
// between them, which could become lanes. Nobody sees a block until it's cleared.
import random { Rng }
import shading { Vec2, direction, vec2 }
import ./polygon { Polygon }
import ./terrain { distance_to_segment }

// A belt of forest this wide is left around the map.
const border: F32 = 7

// Places that are closer than this are the same place.
const tolerance: F32 = 0.1

pub data Block { outline: Polygon, junctions: List<Size> }

// `neighbors` are the junctions that a path leads straight to.
pub data Junction { at: Vec2, neighbors: List<Size> = [] }

pub type Survey {
  pub readonly blocks: List<Block> = [],
  pub readonly junctions: List<Junction> = [],
}

pub fn Survey.new(seed: Int) -> Survey {
  var rng = random.new(seed), outlines = List<Polygon>(), survey = Survey {}
  for district in districts(edit rng) { subdivide(district, edit rng, edit outlines) }
  for outline in outlines {
    for corner in outline.corners { survey.add_junction(corner) }
  }

  for outline in outlines { survey.add_block(outline) }
  survey
}

// Each district is the land that's nearest to one of a few scattered points. Its blocks line up
// with its sides, so the grain of the country changes from one district to the next.
fn districts(edit rng: Rng) -> List<Polygon> {
  var centers = List<Vec2>()
  for k in 0..24 {
    (x, y) = rng.float32_pair()
    centers.push(
      (vec2(F32(k % 6), F32(k / 6)) + vec2(x, y) * 0.8 + 0.1) * terrain.extent / vec2(6, 4)
    )
  }

  centers.map(center => {
    var district = Polygon.rectangle(vec2(border, border), terrain.extent - border)
    for other in centers {
      toward = (other - center).normalize() else continue
      district = district.clip(toward, center.mix(other, 0.5).dot(toward))
    }

    district
  })
}

// Cuts a piece across its length, again and again, until each part is about the size of a furlong.
fn subdivide(piece: Polygon, edit rng: Rng, edit outlines: List<Polygon>) {
  if piece.area() < F32(rng.between(950, 1600)) {
    outlines.push(piece)
    return
  }

  longest = piece.sides().max_by(side => (side.to - side.from).length()) else return
  (along, across) = (longest.direction(), longest.outward())
  (skew, share) = rng.float32_pair()
  lengthwise = (if piece.breadth(along) > piece.breadth(across) { along } else { across }).rotate(
    direction((skew - 0.5) * 0.22)
  )
  (low, high) = piece.span(lengthwise)
  cut = low + (high - low) * (0.4 + share * 0.2)
  subdivide(piece.clip(lengthwise, cut), edit rng, edit outlines)
  subdivide(piece.clip(lengthwise * -1, -cut), edit rng, edit outlines)
}

fn Survey.add_junction(edit self, at: Vec2) {
  if @junctions.all(other => (other.at - at).length() > tolerance) {
    @junctions.push(Junction { at })
  }
}

// A block's side may pass the corners of several neighbors, and a path joins each to the next.
fn Survey.add_block(edit self, outline: Polygon) {
  var around = List<Size>()
  for side in outline.sides() {
    var on_side = List<Size>()
    for id, junction in @junctions {
      if distance_to_segment(junction.at, side.from, side.to) <= tolerance { on_side.push(id) }
    }

    on_side.sort_by(id => @junctions[id].at.dot(side.direction()))
    for k in 1..on_side.size {
      @link(on_side[k - 1], on_side[k])
      around.push(on_side[k])
    }
  }

  @blocks.push(Block { outline, junctions: around })
}

fn Survey.link(edit self, a: Size, b: Size) {
  if @junctions[a].neighbors.has(b) { return }
  @junctions[a].neighbors.push(b)
  @junctions[b].neighbors.push(a)
}

// The junctions that are at least `margin` from the map's edge, from the nearest to a place.
pub fn Survey.junctions_near(self, place: Vec2, margin: F32) -> List<Size> {
  inland = Polygon.rectangle(vec2(margin, margin), terrain.extent - margin)
  List
    .filled_by(@junctions.size, id => Size(id))
    .filter(id => inland.distance_to(@junctions[id].at) <= 0)
    .sorted_by(id => (@junctions[id].at - place).length())
}
