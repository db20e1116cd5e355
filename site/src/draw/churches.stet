// Where each village's church stands. It goes by the village as it was founded, and keeps clear of
// anywhere that a way might ever run, so it never has to move.
import math { pi }
import shading { Vec2, direction, vec2 }
import ../land/plot { house_clearance, village_radius }
import ../land/survey { Survey }
import ../land/terrain { Terrain, Turf, distance_to_segment }
import ../life/country { Country }
import ../life/village { Toft, Village }
import ./bend { to_map, to_picture }
import ./footprint { Footprint, way }
import ./houses { Church, church_half, largest_cottage_half }
import ./lanes { narrowest_half, roughness, widest_half }

// A furlong may come half a rod inside a village's radius, and no nearer.
const rim_radius = village_radius - 0.5

// Tracks are tried to this many places on the rim, so any other is within the slack of one of them.
const rim_places = 400
const slack: F32 = 0.14

// Half of the width that's left for the busiest lane, and for a track, which has a little to spare.
const lane_half = widest_half + roughness
const track_half = narrowest_half + roughness + slack + 0.06

// How far a church may be turned from the east, in steps of 15 degrees, from the least.
const turns = [0, 1, -1, 2, -2, 3, -3, 4, -4, 5, -5, 6]

// All that a church's place follows from. The seed stands for the survey.
data Setting { seed: Size, green: Vec2, own: Toft, tofts: List<Toft>, ground: Frozen<List<Turf>> }

fn Setting.of(village: Village, seed: Size) -> Setting {
  Village { green, church_toft, tofts, first_ground, .. } = village
  Setting { seed, green, own: church_toft, tofts, ground: first_ground }
}

// `all` has a church for each village, whether or not it's been built. Finding a place is slow, so
// each is kept for as long as its setting stays the same, even when history is lived again.
pub type Churches { pub readonly all: List<Church> = [], settings: List<Setting> = [] }

pub fn Churches.new() -> Churches { Churches {} }

pub fn Churches.keep_up_with(edit self, country: Country) {
  settings = country.villages.map(village => Setting.of(village, country.seed))
  while not settings.starts_with(@settings) { _ = (@settings.pop(), @all.pop()) }
  if settings.size == @settings.size { return }

  var ground = copy country.terrain
  for setting in settings[@settings.size..] {
    ground.put_back(setting.ground.value)
    @all.push(place(setting, country.survey, ground))
  }

  @settings = settings
}

// It faces east by its toft if it can, or else anywhere in the village. Only then is it turned, and
// only after that made smaller than a cottage. The last resort is small enough for any toft.
fn place(setting: Setting, survey: Survey, terrain: Terrain) -> Church {
  Setting { green, own, tofts, .. } = setting
  cottages = tofts.map(toft => Footprint {
    at: to_picture(toft.at),
    along: toft.along,
    half: largest_cottage_half,
  })

  taken = cottages + possible_ways(green, [own] + tofts, survey)
  close = spots_around(own.at, 3, green, taken)
  if fit(close, [0], [1, 0.9, 0.8], terrain) is some(church) { return church }
  spots = spots_around(own.at, 32, green, taken)
  fit(spots, turns, [1, 0.9, 0.8, 0.7], terrain)
    else fit(spots, turns, [0.6], terrain)
    else fit(spots, turns, [0.5, 0.4, 0.3], terrain)
    else Church { at: to_picture(own.at), along: vec2(1, 0), size: 0.2 }
}

// Whatever is painted later, a lane joins two junctions, and a headland is beyond the village's
// rim. A track goes from a junction to the rim within one block, and passes clear of the tofts.
fn possible_ways(green: Vec2, tofts: [Toft], survey: Survey) -> List<Footprint> {
  rim = List.filled_by(
    rim_places,
    k => green + direction(F32(k) * 2 * pi / rim_places) * rim_radius,
  )
  var ways = List<Footprint>()
  for k in 0..rim_places by 10 {
    ways.append(way(rim[k], rim[(k + 10) % rim_places], track_half))
  }

  for block in survey.blocks {
    if block.outline.distance_to(green) > village_radius { continue }
    is_in_block = rim.map(end => block.outline.distance_to(end) < slack)
    for k, id in block.junctions {
      from = survey.junctions[id].at
      next = survey.junctions[block.junctions[(k + 1) % block.junctions.size]].at
      ways.append(way(from, next, lane_half))
      is_open = List.filled_by(rim_places, end => {
        is_in_block[end]
          and tofts.all(
            toft => distance_to_segment(toft.at, from, rim[end]) > house_clearance - slack
          )
      })

      // In the middle of a fan of tracks, every fourth one is wide enough to cover the rest.
      for end, to in rim {
        is_flanked = is_open.get(end - 1) == true and is_open.get(end + 1) == true
        if is_open[end] and (end % 4 == 0 or not is_flanked) {
          ways.append(way(from, to, track_half))
        }
      }
    }
  }

  ways.filter(piece => piece.covers(to_picture(green), margin: village_radius + 4))
}

// A place that's open, with whatever a church there might touch.
data Spot { at: Vec2, near: List<Footprint> }

// Those within reach of a toft, half a rod apart, from the nearest.
fn spots_around(toft: Vec2, reach: Int, green: Vec2, taken: [Footprint]) -> List<Spot> {
  var spots = List<Spot>(), middle = to_picture(toft), radius = church_half.length() + 0.1
  for y in -2 * reach..=2 * reach {
    row = middle.y + F32(y) / 2
    by_row = taken.filter(it => (it.at.y - row).abs() < radius + it.half.x + it.half.y)
    for x in -2 * reach..=2 * reach {
      at = vec2(middle.x + F32(x) / 2, row)
      if x * x + y * y > 4 * reach * reach or (to_map(at) - green).length() > rim_radius {
        continue
      }

      if by_row.any(it => it.covers(at, margin: 0.25)) { continue }
      spots.push(Spot { at, near: by_row.filter(it => it.covers(at, margin: radius)) })
    }
  }

  spots.sort_by(spot => (spot.at - middle).length())
  spots
}

// The first church that fits, by its turn, then its size, and then its place.
fn fit(spots: [Spot], steps: [Int], sizes: [F32], terrain: Terrain) -> Church? {
  for step in steps {
    along = direction(F32(step) * pi / 12)
    for size in sizes {
      for spot in spots {
        walls = Footprint { at: spot.at, along, half: church_half * size }
        if spot.near.all(other => walls.is_clear_of(other)) and walls.is_dry(terrain) {
          return Church { at: spot.at, along, size }
        }
      }
    }
  }

  none
}
