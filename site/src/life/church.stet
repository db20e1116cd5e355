// Where a village's church stands. That's settled as the village is founded, clear of anywhere that
// a way might ever run, and has no effect on the rules.
import math { pi }
import shading { Vec2, direction, vec2 }
import ../draw/bend { to_map, to_picture }
import ../draw/footprint { Footprint, way }
import ../land/plot { house_clearance, village_radius }
import ../land/survey { Survey }
import ../land/terrain { Terrain, distance_to_segment }
import ./village { Toft }

// Half of the length and the width of a church at its full size, and of the largest cottage.
const church_half = vec2(2.3, 0.85)
const cottage_half = vec2(1.65, 1)

// A furlong may come half a rod inside a village's radius, and no nearer.
const rim_radius = village_radius - 0.5

// Tracks are tried to this many places on the rim, so any other is within the slack of one of them.
const rim_places = 400
const slack: F32 = 0.14

// Half of the width of the busiest lane, and of a track with its slack. Their edges are rough.
const lane_half: F32 = 0.7
const track_half: F32 = 0.58

// How far a church may be turned from the east, in steps of 15 degrees, from the least.
const turns = [0, 1, -1, 2, -2, 3, -3, 4, -4, 5, -5, 6]

// It's `at` a place in the picture, and its nave runs `along` from its tower. Its full `size` is 1.
pub data Church { at: Vec2, along: Vec2, size: F32 }

// It faces east by its toft if it can, or else anywhere in the village. Only then is it turned, and
// only after that made smaller than a cottage. The last resort is small enough for any toft.
pub fn Church.new(green: Vec2, tofts: [Toft], survey: Survey, terrain: Terrain) -> Church {
  cottages =
    tofts[1..].map(it => Footprint { at: to_picture(it.at), along: it.along, half: cottage_half })
  (toft, taken) = (tofts[0].at, cottages + possible_ways(green, tofts, survey))
  if Room(green, toft, 3, taken).fit([0], [1, 0.9, 0.8], terrain) is some(church) { return church }
  village = Room(green, toft, 2 * village_radius, taken)
  village.fit(turns, [1, 0.9, 0.8, 0.7], terrain)
    else village.fit(turns, [0.6], terrain)
    else village.fit(turns, [0.5, 0.4, 0.3], terrain)
    else Church { at: to_picture(toft), along: vec2(1, 0), size: 0.2 }
}

// Whatever is painted later, a lane joins two junctions, and a headland is beyond the village's
// rim. A track goes from a junction to the rim within one block, and passes clear of the tofts.
fn possible_ways(green: Vec2, tofts: [Toft], survey: Survey) -> List<Footprint> {
  rim = List.filled_by(
    rim_places,
    k => green + direction(F32(k) * 2 * pi / rim_places) * rim_radius,
  )
  var ways = List<Footprint>()
  for k in 0..rim_places by 10 {
    ways.append(way(rim[k], rim[(k + 10) % rim_places], track_half))
  }

  for block in survey.blocks {
    if block.outline.distance_to(green) > village_radius { continue }
    ends = rim.filter(end => block.outline.distance_to(end) < slack)
    for id in block.junctions {
      from = survey.junctions[id].at
      for next in survey.junctions[id].neighbors {
        ways.append(way(from, survey.junctions[next].at, lane_half))
      }

      for to in ends {
        if tofts.all(toft => distance_to_segment(toft.at, from, to) > house_clearance - slack) {
          ways.append(way(from, to, track_half))
        }
      }
    }
  }

  ways
}

// The open places within reach of a toft, half a rod apart and from the nearest, and what's taken.
data Room { places: List<Vec2>, taken: List<Footprint> }

fn Room.new(green: Vec2, toft: Vec2, reach: F32, taken: [Footprint]) -> Room {
  middle = to_picture(toft)
  near =
    taken.filter(it => (it.at - middle).length() < reach + church_half.length() + it.half.length())
  var places = List<Vec2>(), steps = (reach * 2).to_int_clamped(0, 100)
  for y in -steps..=steps {
    for x in -steps..=steps {
      spot = Footprint {
        at: middle + vec2(F32(x), F32(y)) / 2,
        along: vec2(1, 0),
        half: Vec2.zero(),
      }

      is_near =
        (spot.at - middle).length() <= reach and (to_map(spot.at) - green).length() < rim_radius
      if is_near and near.all(other => spot.is_clear_of(other)) { places.push(spot.at) }
    }
  }

  Room { places: places.sorted_by(at => (at - middle).length()), taken: near }
}

// The first church that fits, by its turn, then its size, and then its place.
fn Room.fit(self, steps: [Int], sizes: [F32], terrain: Terrain) -> Church? {
  for step in steps {
    along = direction(F32(step) * pi / 12)
    for size in sizes {
      at = @places.first_where(place => {
        walls = Footprint { at: place, along, half: church_half * size }
        @taken.all(other => walls.is_clear_of(other)) and walls.is_dry(terrain)
      }) else continue

      return Church { at, along, size }
    }
  }

  none
}
