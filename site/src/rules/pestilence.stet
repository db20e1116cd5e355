// Who lives through a pestilence, and what becomes of a village's land. Households, furlongs and
// deeds are all numbered from the oldest, so the lower number comes first in any tie.
import ./holdings
import ./register { Register }

// If fewer households than this would remain, they leave.
const fewest_households = 4

// Those of a village's households that are still there afterward, from the oldest.
pub fn survivors_of(land: Register, households: [Size]) -> List<Size> {
  by_land = households.map(id => (holdings.perches_of(land, id), id)).sorted()
  spared = by_land[households.size.ceil_div(2)..].map(((_, id)) => id)
  if spared.size < fewest_households { [] } else { spared.sorted() }
}

// Puts the worst furlongs to grass, and deals what's left of the dead's land to the survivors.
// `furlongs` are all of the village's, from the worst.
pub fn settle_land(
  edit land: Register,
  dead: [Size],
  survivors: [Size],
  furlongs: [Size],
  year: Int,
) {
  // The plowland is more than the survivors held by just what the dead held.
  var excess = dead.sum(id => holdings.perches_of(land, id))
  for furlong in furlongs {
    if excess <= 0 { break }
    excess -= put_to_grass(edit land, furlong, year)
  }

  take_up(edit land, dead, survivors, year)
  for survivor in survivors { holdings.join_fields(edit land, survivor, year) }
}

// Returns the perches that were plowland.
fn put_to_grass(edit land: Register, furlong: Size, year: Int) -> Int {
  var perches = 0
  for at in 0..land.ridges.size {
    if land.ridges[at].furlong != furlong { continue }
    field = land.ridges[at].deed else continue
    if land.deeds[field].owner is none { continue }
    perches += land.area_of(land.deeds[field].strip)
    land.put_to_grass(field, year)
  }

  perches
}

// The dead's fields go whole, from the largest, each to the survivor who then holds least.
fn take_up(edit land: Register, dead: [Size], survivors: [Size], year: Int) {
  var held = survivors.map(id => holdings.perches_of(land, id))
  fields = dead
    .flat_map(id => land.fields_of(id))
    .sorted_by(field => (-land.area_of(land.deeds[field].strip), field))
  for field in fields {
    least = held.find(held.min() else panic("a deserted village has no plowland"))
      else panic("it's one of them")
    held[least] += land.area_of(land.deeds[field].strip)
    land.convey(field, survivors[least], year, :taken_up(field))
  }
}
