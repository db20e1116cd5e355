// Who lives through a pestilence, and what becomes of a village's land. Households, furlongs and
// deeds are all numbered from the oldest, so the lower number comes first in any tie.
import ./holdings { holding }
import ./register { Register, adds_deeds, keeps_land }

// If fewer households than this would remain, they leave.
const fewest_households = 4

// Those of a village's households that are still there afterward, from the oldest.
pub fn survivors_of(land: Register, households: [Size]) -> List<Size> {
  claim result.size == (if households.size < 8 { 0 } else { households.size / 2 })

  // Nobody dies who has more land than a survivor, or as much and is younger.
  claim every spared in result {
    households.has(spared) and every other in households {
      result.has(other)
        or holding(land, other) < holding(land, spared)
        or (holding(land, other) == holding(land, spared) and other < spared)
    }
  }

  by_land = households.map(id => (holdings.perches_of(land, id), id)).sorted()
  spared = by_land[households.size.ceil_div(2)..].map(((_, id)) => id)
  if spared.size < fewest_households { [] } else { spared.sorted() }
}

// Any land that has changed hands has gone to grass in one of these furlongs, or has gone from the
// dead to a survivor.
pub spec fn settles_only(
  before: Register,
  after: Register,
  dead: [Size],
  survivors: [Size],
  furlongs: [Size],
) -> Bool {
  keeps_land(before, after) and every at in 0..before.ridges.size {
    after.tenure_of(at) == before.tenure_of(at) or match after.tenure_of(at) {
      :woodland => false
      :pasture => furlongs.has(before.ridges[at].furlong)
      :plowland(taker) =>
        survivors.has(taker) and before.tenure_of(at) is :plowland(last) and dead.has(last)
    }
  }
}

pub spec fn are_landless(land: Register, households: [Size]) -> Bool {
  every at in 0..land.ridges.size {
    if land.tenure_of(at) is :plowland(owner) { not households.has(owner) }
  }
}

// Puts the worst furlongs to grass, and deals what's left of the dead's land to the survivors.
// `furlongs` are all of the village's, from the worst.
pub fn settle_land(
  edit land: Register,
  dead: [Size],
  survivors: [Size],
  furlongs: [Size],
  year: Int,
) {
  proved require every id in survivors { not dead.has(id) }
  claim settles_only(old land, land, dead, survivors, furlongs) and are_landless(land, dead)
  claim adds_deeds(old land, land, year)

  // The plowland is more than the survivors held by just what the dead held.
  var excess = dead.sum(id => holdings.perches_of(land, id))
  for furlong in furlongs {
    if excess <= 0 { break }
    excess -= put_to_grass(edit land, furlong, year)
  }

  take_up(edit land, dead, survivors, year)
  for survivor in survivors { holdings.join_fields(edit land, survivor, year) }
}

// Returns the perches that were plowland.
fn put_to_grass(edit land: Register, furlong: Size, year: Int) -> Int {
  claim keeps_land(old land, land) and adds_deeds(old land, land, year)
  claim every at, ridge in land.ridges {
    was = (old land).tenure_of(at)
    land.tenure_of(at)
      == (if ridge.furlong == furlong and was != :woodland { :pasture } else { was })
  }

  var perches = 0
  for at in 0..land.ridges.size {
    // Only this furlong's cleared land changes, and none of it before here is still plowland.
    invariant keeps_land(old land, land) and every other, ridge in land.ridges {
      (was, now) = ((old land).tenure_of(other), land.tenure_of(other))
      if ridge.furlong == furlong and was != :woodland {
        now == :pasture or (now == was and other >= at)
      } else {
        now == was
      }
    }

    if land.ridges[at].furlong != furlong { continue }
    field = land.ridges[at].deed else continue
    if land.deeds[field].tenure == :pasture { continue }
    perches += land.area_of(land.deeds[field].strip)
    land.put_to_grass(field, year)
  }

  perches
}

// The dead's fields go whole, from the largest, each to the survivor who then holds least.
fn take_up(edit land: Register, dead: [Size], survivors: [Size], year: Int) {
  proved require every id in survivors { not dead.has(id) }
  claim settles_only(old land, land, dead, survivors, []) and are_landless(land, dead)
  claim adds_deeds(old land, land, year)

  var held = survivors.map(id => holdings.perches_of(land, id))
  fields = dead
    .flat_map(id => land.fields_of(id))
    .sorted_by(field => (-land.area_of(land.deeds[field].strip), field))
  for dealt, field in fields {
    // Whatever the dead still hold is yet to be dealt.
    invariant every ridge in land.ridges {
      if ridge.deed is some(id) and land.deeds[id].tenure is :plowland(owner) and dead.has(owner) {
        fields[dealt..].has(id)
      }
    }

    least = held.find(held.min() else panic("a deserted village has no plowland"))
      else panic("it's one of them")
    held[least] += land.area_of(land.deeds[field].strip)
    land.convey(field, survivors[least], year, :taken_up(field))
  }
}
