// Who holds which land, and every deed that has led to it.
//
// Land is plowed in ridges, each a rod wide. A furlong is a block of ridges that lie side by side,
// and a field is a strip of them. The ridges of all furlongs are numbered in one series, so a strip
// is a range of numbers. Areas are in perches, which are square rods.
import ./ways { Ways }

// A team of oxen can't work a strip of fewer ridges than this.
pub const plowable_width = 2

pub data Strip { from: Size, to: Size } where to - from >= plowable_width

pub fn Strip.width(self) -> Size { @to - @from }

pub fn Strip.covers(self, ridge: Int) -> Bool { @from <= ridge < @to }

// Whether a cut before this ridge would leave two parts that can be plowed.
fn Strip.can_cut_at(self, cut: Int) -> Bool {
  @from + plowable_width <= cut <= @to - plowable_width
}

// How a field came to be. The numbers are those of the deeds that it replaced, except that an
// exchange's second is that of the field that was given for it.
pub type Cause =
  | cleared
  | inherited(Size)
  | divided(Size)
  | married(Size)
  | joined(Size, Size)
  | grassed(Size)
  | taken_up(Size)
  | plowed_again(Size)
  | exchanged(Size, Size)

// What a piece of land is, and whose. Plowland is a household's, and pasture belongs to the village
// that its way leads to.
pub type Tenure = woodland | pasture | plowland(owner: Size)

pub data Deed { strip: Strip, tenure: Tenure, year: Int, cause: Cause } where tenure != :woodland

// `deed` is the latest one for this ridge, and is none while it's woodland.
pub data Ridge { area: Size, furlong: Size, deed: Size? = none }

// A lane comes from the waypoint `way` to the end of the ridge `gate`. From there, people walk
// along the headland, which runs past the end of each ridge that has been cleared.
pub data Furlong { first_ridge: Size, gate: Size, way: Size }

pub type Register {
  pub readonly ridges: List<Ridge> = [],
  pub readonly furlongs: List<Furlong> = [],
  pub readonly deeds: List<Deed> = [],
  pub readonly ways: Ways = Ways(),
}
  claim every ridge in @ridges { ridge.furlong < @furlongs.size }
  claim every furlong in @furlongs {
    furlong.gate < @ridges.size and furlong.way < @ways.points.size
  }
  claim every deed in @deeds { deed.strip.from + 2 <= deed.strip.to <= @ridges.size }
  // Land that has had a deed never goes back to forest.
  claim every deed in @deeds {
    every at, ridge in @ridges {
      if deed.strip.covers(at) { ridge.deed is not none }
    }
  }
  // Every cleared ridge is part of one whole field, so no sliver is ever left over.
  claim every at in 0..@ridges.size { is_in_whole_field(@ridges, @deeds, at) }
  // No woodland lies between a field and its furlong's gate.
  claim every at in 0..@ridges.size { reaches_gate(@ridges, @furlongs, at) }

spec fn is_in_whole_field(ridges: [Ridge], deeds: [Deed], at: Int) -> Bool {
  ridge = ridges.get(at) else return false
  id = ridge.deed else return true
  deed = deeds.get(id) else return false
  deed.strip.covers(at)
    and deed.strip.to <= ridges.size
    and every other in deed.strip.from..deed.strip.to {
      ridges[other].deed == id and ridges[other].furlong == ridge.furlong
    }
}

spec fn reaches_gate(ridges: [Ridge], furlongs: [Furlong], at: Int) -> Bool {
  ridge = ridges.get(at) else return false
  furlong = furlongs.get(ridge.furlong) else return false
  ridge.deed is none or every other in 0..ridges.size {
    if at <= other <= furlong.gate or furlong.gate <= other <= at {
      ridges[other].deed is not none and ridges[other].furlong == ridge.furlong
    }
  }
}

pub fn Register.new() -> Register { Register {} }

// ## Questions

pub fn Register.tenure_of(self, ridge: Size) -> Tenure {
  require ridge < @ridges.size

  @deeds[@ridges[ridge].deed else return :woodland].tenure
}

pub fn Register.is_pasture(self, field: Size) -> Bool {
  @is_field(field) and @deeds[field].tenure == :pasture
}

// Whether this deed is still the latest for its land.
pub fn Register.is_field(self, id: Size) -> Bool {
  id < @deeds.size and @ridges[@deeds[id].strip.from].deed == id
}

pub fn Register.area_of(self, strip: Strip) -> Int {
  require strip.to <= @ridges.size

  @ridges[strip.from..strip.to].sum(ridge => ridge.area)
}

// The deeds of a household's fields, as they lie.
pub fn Register.fields_of(self, owner: Size) -> List<Size> {
  claim every id in result { @is_field(id) and @deeds[id].tenure == :plowland(owner) }
  claim every ridge in @ridges {
    if ridge.deed is some(id) and @deeds[id].tenure == :plowland(owner) { result.has(id) }
  }

  var fields = List<Size>()
  for at, ridge in @ridges {
    id = ridge.deed else continue
    if @deeds[id].strip.from == at and @deeds[id].tenure == :plowland(owner) { fields.push(id) }
  }

  fields
}

// The village whose lanes lead to a ridge's gate.
pub spec fn Register.village_of(self, ridge: Size) -> Size {
  require ridge < @ridges.size

  @ways.points[@furlongs[@ridges[ridge].furlong].way].village
}

// The waypoints from a ridge's gate to the green of its village.
pub fn Register.way_home(self, ridge: Size) -> List<Size> {
  require ridge < @ridges.size
  claim result.size > 0 and result[0] == @furlongs[@ridges[ridge].furlong].way
  claim @ways.points[result[result.size - 1]].toward is none

  @ways.way_home(@furlongs[@ridges[ridge].furlong].way)
}

spec fn is_woodland(land: Register, strip: Strip) -> Bool {
  strip.to <= land.ridges.size and every at in strip.from..strip.to {
    land.ridges[at].deed is none and land.ridges[at].furlong == land.ridges[strip.from].furlong
  }
}

spec fn has_way_in(land: Register, strip: Strip) -> Bool {
  furlong = land.ridges.get(strip.from)?.furlong else return false
  strip.from <= land.furlongs[furlong].gate < strip.to or any at, ridge in land.ridges {
    (at + 1 == strip.from or at == strip.to) and ridge.furlong == furlong and ridge.deed is not none
  }
}

// A strip can be cleared if it's woodland, in one furlong, and at the gate or beside a field.
pub fn Register.can_clear(self, strip: Strip) -> Bool {
  claim result == (is_woodland(self, strip) and has_way_in(self, strip))

  if strip.to > @ridges.size { return false }
  furlong = @ridges[strip.from].furlong
  is_uncut =
    @ridges[strip.from..strip.to].all(ridge => ridge.deed is none and ridge.furlong == furlong)
  is_uncut
    and (strip.covers(@furlongs[furlong].gate)
      or @is_cleared(strip.from - 1, furlong)
      or @is_cleared(strip.to, furlong))
}

fn Register.is_cleared(self, at: Int, furlong: Size) -> Bool {
  @ridges.get(at) is some(ridge) and ridge.deed is not none and ridge.furlong == furlong
}

// ## Taking in land

// No lane has been closed or moved, and every new one branches off an older one.
pub spec fn keeps_lanes(before: Register, after: Register) -> Bool {
  after.ways.points.starts_with(before.ways.points)
    and every id in before.ways.points.size..after.ways.points.size {
      after.ways.points[id].toward is not none
    }
}

pub fn Register.add_green(edit self, junction: Size, village: Size, year: Int) -> Size {
  @ways.add_green(junction, village, year)
}

pub fn Register.add_lane(edit self, from: Size, junction: Size, length: Size, year: Int) -> Size {
  require from < @ways.points.size

  @ways.extend(from, junction, length, year)
}

// Marks out ridges of these areas in the woods. `gate` counts from the first of them.
pub fn Register.add_furlong(edit self, areas: [Size], gate: Size, way: Size) -> Size {
  require gate < areas.size and way < @ways.points.size

  (furlong, first_ridge) = (@furlongs.size, @ridges.size)
  @furlongs.push(Furlong { first_ridge, gate: first_ridge + gate, way })
  @ridges.append(areas.map(area => Ridge { area, furlong }))
  furlong
}

pub fn Register.clear(edit self, strip: Strip, owner: Size, year: Int) {
  require @can_clear(strip)
  proved require @can_clear(strip)
  claim gives(old self, self, strip, :plowland(owner))
  claim @deeds == old @deeds + [Deed { strip, tenure: :plowland(owner), year, cause: :cleared }]

  deed = Deed { strip, tenure: :plowland(owner), year, cause: :cleared }
  record(edit @ridges, edit @deeds, deed)
}

// ## Passing it on

// The same ridges, gates and lanes are there, and no deed has been lost or changed.
pub spec fn keeps_land(before: Register, after: Register) -> Bool {
  after.ridges.size == before.ridges.size
    and after.deeds.starts_with(before.deeds)
    and after.furlongs == before.furlongs
    and after.ways.points == before.ways.points
    and every at in 0..before.ridges.size {
      after.ridges[at].area == before.ridges[at].area
        and after.ridges[at].furlong == before.ridges[at].furlong
    }
}

// No deed has been lost or changed, and each new one is of this year.
pub spec fn adds_deeds(before: Register, after: Register, year: Int) -> Bool {
  after.deeds.starts_with(before.deeds)
    and every id in before.deeds.size..after.deeds.size { after.deeds[id].year == year }
}

// The strip now has this tenure, and all other land has the one that it had.
pub spec fn gives(before: Register, after: Register, strip: Strip, tenure: Tenure) -> Bool {
  keeps_land(before, after) and every at in 0..before.ridges.size {
    after.tenure_of(at) == (if strip.covers(at) { tenure } else { before.tenure_of(at) })
  }
}

// Hands over a whole field of plowland.
pub fn Register.convey(edit self, field: Size, owner: Size, year: Int, cause: Cause) {
  require @is_field(field)
  proved require not @is_pasture(field)
  claim gives(old self, self, (old @deeds)[field].strip, :plowland(owner))

  deed = Deed { strip: @deeds[field].strip, tenure: :plowland(owner), year, cause }
  record(edit @ridges, edit @deeds, deed)
}

pub fn Register.put_to_grass(edit self, field: Size, year: Int) {
  require @is_field(field) and not @is_pasture(field)
  claim gives(old self, self, (old @deeds)[field].strip, :pasture)

  deed = Deed { strip: @deeds[field].strip, tenure: :pasture, year, cause: :grassed(field) }
  record(edit @ridges, edit @deeds, deed)
}

// This is the only way for pasture to get a new deed, and it goes whole.
pub fn Register.plow_again(edit self, field: Size, owner: Size, year: Int) {
  require @is_pasture(field)
  claim gives(old self, self, (old @deeds)[field].strip, :plowland(owner))

  deed = Deed {
    strip: @deeds[field].strip,
    tenure: :plowland(owner),
    year,
    cause: :plowed_again(field),
  }

  record(edit @ridges, edit @deeds, deed)
}

// Cuts a field along its length, so that the second part begins at the ridge `cut`.
pub fn Register.split(edit self, field: Size, cut: Size, owners: (Size, Size), year: Int) {
  require @is_field(field)
  proved require not @is_pasture(field)
  require @deeds[field].strip.can_cut_at(cut)
  proved require @deeds[field].strip.can_cut_at(cut)
  spec whole = old @deeds[field].strip
  claim keeps_land(old self, self)
  claim every at in 0..@ridges.size {
    @tenure_of(at)
      == (if not whole.covers(at) {
        (old self).tenure_of(at)
      } else if at < cut {
        :plowland(owners.0)
      } else {
        :plowland(owners.1)
      })
  }

  Strip { from, to } = @deeds[field].strip
  cause = Cause.divided(field)
  record(edit @ridges, edit @deeds, Deed {
    strip: Strip { from, to: cut },
    tenure: :plowland(owners.0),
    year,
    cause,
  })

  record(edit @ridges, edit @deeds, Deed {
    strip: Strip { from: cut, to },
    tenure: :plowland(owners.1),
    year,
    cause,
  })
}

// Makes one field of the two on either side of a ridge's first edge, if `owner` holds them both.
pub fn Register.join_at(edit self, at: Size, owner: Size, year: Int) {
  require 0 < at < @ridges.size
  claim keeps_land(old self, self)
  claim every ridge in 0..@ridges.size { @tenure_of(ridge) == (old self).tenure_of(ridge) }

  // Pasture is never joined.
  claim every ridge in 0..@ridges.size {
    if @tenure_of(ridge) is not :plowland(_) { @ridges[ridge].deed == (old @ridges)[ridge].deed }
  }

  left = @ridges[at - 1].deed else return
  right = @ridges[at].deed else return
  if left == right or @ridges[at - 1].furlong != @ridges[at].furlong { return }
  if @deeds[left].tenure != :plowland(owner) or @deeds[right].tenure != :plowland(owner) { return }

  strip = Strip { from: @deeds[left].strip.from, to: @deeds[right].strip.to }
  deed = Deed { strip, tenure: :plowland(owner), year, cause: :joined(left, right) }
  record(edit @ridges, edit @deeds, deed)
}

fn record(edit ridges: List<Ridge>, edit deeds: List<Deed>, deed: Deed) {
  require deed.strip.to <= ridges.size
  claim deeds == old deeds + [deed] and ridges.size == old ridges.size
  claim every at in 0..ridges.size {
    ridges[at]
      == (if deed.strip.covers(at) {
        Ridge { ..(old ridges)[at], deed: old deeds.size }
      } else {
        (old ridges)[at]
      })
  }

  for at in deed.strip.from..deed.strip.to { ridges[at].deed = deeds.size }
  deeds.push(deed)
}
