// A village, and the places where its buildings can stand.
import shading { Vec2, direction, random, sqrt }
import ../land/plot { Site, passes_clear, village_radius }
import ../land/polygon { Side }
import ../land/terrain { Terrain, Turf, distance_to_segment }

const green_radius: F32 = 4.5
const house_spacing: F32 = 3.5
const golden_angle: F32 = 2.39996

// The place for one building, whose roof runs `along` the nearest lane. Its `number` counts out
// from the green, and decides the look of whatever stands there.
pub data Toft { number: Size, at: Vec2, along: Vec2 }

// `houses` is the most that the village ever had.
pub data Desertion { year: Int, houses: Size }

// `tofts` are for the houses, which fill them in order. No house is built on `church_toft`, even if
// the church has to stand elsewhere. `first_ground` is the ground around the green as it was at the
// founding, whatever has been painted since. `census` has the number of households in each year
// from then on, and `struck` is the year of the latest pestilence.
pub data Village {
  name: Text,
  green: Vec2,
  founded: Int,
  church_toft: Toft,
  tofts: List<Toft>,
  first_ground: Frozen<List<Turf>>,
  census: List<Size> = [],
  struck: Int? = none,
  desertion: Desertion? = none,
}

pub fn Village.houses_in(self, year: Int) -> Size { @census.get(year - @founded) else 0 }

// It's none if the village hadn't been deserted by this year.
pub fn Village.desertion_by(self, year: Int) -> Desertion? {
  if @desertion is some(it) and it.year <= year { it } else { none }
}

// A pestilence has left this many households in the latest year.
pub fn Village.mourn(edit self, survivors: Size, year: Int) {
  if survivors == 0 {
    @desertion = Desertion { year, houses: @census.max() else panic("it has been counted") }
  }

  (@struck, @census[year - @founded]) = (year, survivors)
}

pub fn Village.site(self) -> Site {
  Site { green: @green, tofts: [@church_toft.at] + @tofts.map(toft => toft.at) }
}

// It goes far enough beyond the rim to give the ground under any building.
pub fn ground_around(green: Vec2, terrain: Terrain) -> Frozen<List<Turf>> {
  Frozen.of(terrain.turves_near(green, village_radius + 8))
}

// Tofts spiral out from the green, on dry ground, and clear of anywhere that a lane might run.
// Returns the nearest, which is the church's, and then the rest. It's none if there are none.
pub fn tofts_around(green: Vec2, terrain: Terrain, possible_lanes: [Side]) -> (Toft, List<Toft>)? {
  lanes = possible_lanes.filter(
    lane => distance_to_segment(green, lane.from, lane.to) < village_radius + 2
  )
  var tofts = List<Toft>()
  for k in 0..500 {
    outward = green_radius + (village_radius - green_radius - 1.8) * sqrt(F32(k) / 500)
    at = green + direction(F32(k) * golden_angle) * outward
    lane = lanes.min_by(it => distance_to_segment(at, it.from, it.to)) else continue
    is_clear = passes_clear(lane, at) and terrain.at(at).shore > 2
    if is_clear and tofts.all(other => (other.at - at).length() > house_spacing) {
      along = lane.direction().rotate(direction(random(k) * 0.3 - 0.15))
      tofts.push(Toft { number: tofts.size, at, along })
    }
  }

  if tofts.is_empty() { return none }
  nearest = tofts.remove(0)
  (nearest, tofts)
}
