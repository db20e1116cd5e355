// The fields and their boundaries as they were in some year, found by reading the deeds up to it.
import ../rules/register { Deed, Register }

// A boundary that has been dug. Once it's plowed over, or has pasture on both sides, it has no
// `standing_since`, but the longer it stood, the higher the bank that it leaves.
pub data Boundary { standing_since: Int?, earlier_years: Int = 0 }

pub fn Boundary.years_stood(self, year: Int) -> Int {
  @earlier_years + year - (@standing_since else year)
}

fn Boundary.sunk_in(self, year: Int) -> Boundary {
  Boundary { standing_since: none, earlier_years: @years_stood(year) }
}

// `boundary` is along the ridge's first edge. A furlong's own edges aren't counted.
pub data PastRidge { deed: Size? = none, cleared: Int? = none, boundary: Boundary? = none }

fn PastRidge.is_pasture(self, land: Register) -> Bool {
  @deed is some(id) and land.deeds[id].tenure == :pasture
}

pub type Past {
  pub readonly year: Int = 0,
  pub readonly ridges: List<PastRidge> = [],
  pub readonly deeds_read: Size = 0,
}

pub fn Past.new() -> Past { Past {} }

// There's a boundary along this ridge's first edge, unless that's the edge of a furlong.
spec fn Past.marks(self, land: Register, at: Int) -> Bool {
  if 0 < at < land.ridges.size and land.ridges[at - 1].furlong == land.ridges[at].furlong {
    @ridges.get(at) is some(ridge) and ridge.boundary is not none
  } else {
    true
  }
}

// Both sides of each of these deeds' fields are marked.
spec fn Past.marks_deeds(self, land: Register, from: Int, to: Int) -> Bool {
  every id, deed in land.deeds {
    if from <= id < to {
      @marks(land, deed.strip.from) and @marks(land, deed.strip.to)
    }
  }
}

spec fn keeps_boundaries(before: [PastRidge], after: [PastRidge]) -> Bool {
  before.size <= after.size and every at, ridge in before {
    if ridge.boundary is not none { after[at].boundary is not none }
  }
}

// Going forward only reads the new deeds, and going back starts again.
pub fn Past.go_to(edit self, land: Register, year: Int) {
  spec first_read = if year < old @year { 0 } else { old @deeds_read }

  // Each deed that's read leaves its boundaries, and the passing years never remove one.
  claim @year == year and @marks_deeds(land, first_read, @deeds_read)
  claim if year >= old @year { keeps_boundaries(old @ridges, @ridges) }

  // It reads on until it comes to a later year.
  claim every id, deed in land.deeds {
    (if first_read <= id < @deeds_read { deed.year <= year })
      and (if id == @deeds_read { deed.year > year })
  }

  if year < @year { self = Past {} }
  @year = year
  @ridges.grow_by(land.ridges.size - @ridges.size, PastRidge {})
  while land.deeds.get(@deeds_read) is some(deed) and deed.year <= year {
    @apply(land, deed)
    @deeds_read += 1
  }
}

fn Past.apply(edit self, land: Register, deed: Deed) {
  claim @year == old @year and @deeds_read == old @deeds_read
  claim keeps_boundaries(old @ridges, @ridges)
  claim @marks(land, deed.strip.from) and @marks(land, deed.strip.to)

  for at in deed.strip.from..deed.strip.to {
    edit ridge = @ridges[at]
    ridge.deed = @deeds_read
    ridge.cleared = ridge.cleared else deed.year
    if at > deed.strip.from and ridge.boundary is some(boundary) {
      ridge.boundary = boundary.sunk_in(deed.year)
    }
  }

  for at in [deed.strip.from, deed.strip.to] {
    if at == 0 or land.ridges.get(at)?.furlong != land.ridges[at - 1].furlong { continue }
    known = @ridges[at].boundary else Boundary { standing_since: none }
    @ridges[at].boundary = if @ridges[at - 1].is_pasture(land) and @ridges[at].is_pasture(land) {
      known.sunk_in(deed.year)
    } else {
      Boundary { ..known, standing_since: known.standing_since else deed.year }
    }
  }
}

// The deeds of the fields, both plowland and pasture, in the order that they lie.
pub fn Past.fields(self) -> List<Size> {
  var fields = List<Size>()
  for ridge in @ridges {
    if ridge.deed is some(id) and fields.last() != id { fields.push(id) }
  }

  fields
}

pub fn Past.fields_of(self, land: Register, owner: Size) -> List<Size> {
  @fields().filter(id => land.deeds[id].tenure == :plowland(owner))
}
