// The fields and their boundaries as they were in some year, found by reading the deeds up to it.
import ../rules/register { Deed, Register }

// A boundary that has been dug. Once it's plowed over, it has no `standing_since`, but the longer
// it stood, the higher the bank that it leaves.
pub data Boundary { standing_since: Int?, earlier_years: Int = 0 }

pub fn Boundary.years_stood(self, year: Int) -> Int {
  @earlier_years + year - (@standing_since else year)
}

// `boundary` is along the ridge's first edge. A furlong's own edges aren't counted.
pub data PastRidge { deed: Size? = none, cleared: Int? = none, boundary: Boundary? = none }

pub type Past {
  pub readonly year: Int = 0,
  pub readonly ridges: List<PastRidge> = [],
  pub readonly deeds_read: Size = 0,
}

pub fn Past.new() -> Past { Past {} }

// Going forward only reads the new deeds, and going back starts again.
pub fn Past.go_to(edit self, land: Register, year: Int) {
  if year < @year { self = Past {} }
  @year = year
  @ridges.grow_by(land.ridges.size - @ridges.size, PastRidge {})
  while land.deeds.get(@deeds_read) is some(deed) and deed.year <= year {
    @apply(land, deed)
    @deeds_read += 1
  }
}

fn Past.apply(edit self, land: Register, deed: Deed) {
  for at in deed.strip.from..deed.strip.to {
    edit ridge = @ridges[at]
    ridge.deed = @deeds_read
    ridge.cleared = ridge.cleared else deed.year
    if at > deed.strip.from and ridge.boundary is some(boundary) {
      ridge.boundary = Boundary {
        standing_since: none,
        earlier_years: boundary.years_stood(deed.year),
      }
    }
  }

  for at in [deed.strip.from, deed.strip.to] {
    if at == 0 or land.ridges.get(at)?.furlong != land.ridges[at - 1].furlong { continue }
    known = @ridges[at].boundary else Boundary { standing_since: none }
    @ridges[at].boundary = Boundary { ..known, standing_since: known.standing_since else deed.year }
  }
}

// The deeds of the fields, in the order that they lie.
pub fn Past.fields(self) -> List<Size> {
  var fields = List<Size>()
  for ridge in @ridges {
    if ridge.deed is some(id) and fields.last() != id { fields.push(id) }
  }

  fields
}

pub fn Past.fields_of(self, land: Register, owner: Size) -> List<Size> {
  @fields().filter(id => land.deeds[id].owner == owner)
}
