// A village, and the places where its houses can stand.
import shading { Vec2, direction, random, sqrt }
import ../land/plot { Plot, village_radius }
import ../land/polygon { Side }
import ../land/survey { Survey }
import ../land/terrain { Terrain, distance_to_segment }

const green_radius: F32 = 4.5
const house_spacing: F32 = 3.5
const golden_angle: F32 = 2.39996

// The place for one house, whose roof runs `along` the nearest lane.
pub data Toft { at: Vec2, along: Vec2 }

// The first toft is kept for the church. `census` has the number of households in each year since
// the village was founded.
pub data Village {
  name: Text,
  green: Vec2,
  founded: Int,
  tofts: List<Toft>,
  census: List<Size> = [],
}

pub fn Village.houses_in(self, year: Int) -> Size { @census.get(year - @founded) else 0 }

pub fn Village.most_houses(self) -> Size { max(@tofts.size - 1, 0) }

// Tofts spiral out from the green, on dry ground, and clear of anywhere that a lane might run.
pub fn tofts_around(green: Vec2, terrain: Terrain, survey: Survey, plans: [Plot?]) -> List<Toft> {
  lanes = possible_lanes(survey, plans)
    .filter(lane => distance_to_segment(green, lane.from, lane.to) < village_radius + 2)
  var tofts = List<Toft>()
  for k in 0..500 {
    outward = green_radius + (village_radius - green_radius - 1.8) * sqrt(F32(k) / 500)
    at = green + direction(F32(k) * golden_angle) * outward
    lane = lanes.min_by(it => distance_to_segment(at, it.from, it.to)) else continue
    is_clear = distance_to_segment(at, lane.from, lane.to) > 1.6 and terrain.at(at).shore > 2
    if is_clear and tofts.all(other => (other.at - at).length() > house_spacing) {
      tofts.push(Toft { at, along: lane.direction().rotate(direction(random(k) * 0.3 - 0.15)) })
    }
  }

  tofts
}

fn possible_lanes(survey: Survey, plans: [Plot?]) -> List<Side> {
  var lanes = survey.blocks.flat_map(block => block.outline.sides())
  for plan in plans {
    plot = plan else continue
    for gate in plot.gates {
      lanes.push(Side {
        from: survey.junctions[gate.junction].at,
        to: plot.layout.point(gate.ridge, gate.end),
      })
    }
  }

  lanes
}
