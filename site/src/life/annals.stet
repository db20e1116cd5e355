// A country, and what the viewer has done to it. The rest of its history follows from those acts,
// so it can be lived again up to any year, and take another turn from there.
import json { Json }
import shading { Vec2 }
import ../land/terrain { Brush, Terrain }
import ./country { Country }

// An exchange names a ridge of each field.
pub type Act =
  | found(Vec2)
  | paint(brush: Brush, from: Vec2, to: Vec2)
  | strike(Vec2)
  | exchange(one: Size, other: Size)

pub Act is Json

// A stroke may run far off the map, but no pointer goes this many rods, and sums could overflow.
const farthest: F32 = 1e9

fn Act.is_possible(self) -> Bool {
  match self {
    :found(place) | :strike(place) => place.length() < farthest
    :paint(_, from, to) => from.length() < farthest and to.length() < farthest
    :exchange(_, _) => true
  }
}

pub data Entry { year: Int, act: Act }
pub Entry is Json

// All that a history follows from.
pub data Record { seed: Size, entries: List<Entry> }
pub Record is Json

// `entries` are in the order that they were made, and include those that have been forgotten, in
// case the act that forgot them is taken back.
pub type Annals { pub readonly country: Country, entries: List<Entry> = [] }

pub fn Annals.new(seed: Size) -> Annals { Annals { country: Country(seed, Terrain(seed)) } }

pub fn Annals.pass_year(edit self) { @country.pass_year() }

// Acting in a year that's gone by forgets all that came after it. An act that fails, with an
// Objection, forgets nothing.
pub fn Annals.act(edit self, act: Act, year: Int) {
  // Whatever is forgotten can still be brought back.
  claim @entries.size == old @entries.size + (if fails { 0 } else { 1 })
  claim every at, entry in old @entries { identical(@entries[at], entry) }

  if year >= @country.year { return @carry_out(act) }
  var earlier = @lived_until(year)
  earlier.carry_out(act)
  self = earlier
}

fn Annals.carry_out(edit self, act: Act) {
  match act {
    :found(place) => @country.found(place)
    :paint(brush, from, to) => @country.paint(brush, from, to)
    :strike(place) => @country.strike(place)
    :exchange(one, other) => @country.exchange(one, other)
  }

  @entries.push(Entry { year: @country.year, act })
}

// It leaves out each act that was forgotten for one in an earlier year.
pub fn Annals.record(self) -> Record {
  var kept = List<Entry>()
  for entry in @entries {
    while kept.last() is some(last) and last.year > entry.year { _ = kept.pop() }
    kept.push(entry)
  }

  Record { seed: @country.seed, entries: kept }
}

// Lives a history again, up to a year. It's none if that isn't how things could have gone.
pub fn Annals.of(record: Record, year: Int) -> Annals? {
  var again = Annals(record.seed)
  for entry in record.entries {
    if not entry.act.is_possible() or not again.pass_years_to(entry.year) { return none }
    again.carry_out(entry.act) catch _ { return none }
  }

  if again.pass_years_to(year) { again } else { none }
}

// Returns false if that year has gone by, or will never come.
fn Annals.pass_years_to(edit self, year: Int) -> Bool {
  while @country.year < year and @country.is_running() { @pass_year() }
  @country.year == year
}

fn Annals.lived_until(self, year: Int) -> Annals {
  claim identical(result.entries, @entries)

  var record = @record()
  record.entries.retain(entry => entry.year <= year)
  again = Annals.of(record, year) else panic("it was allowed the first time")
  Annals { ..again, entries: copy @entries }
}

// How many acts there had been at some moment, and the year that the country had come to.
pub type Mark { entry_count: Size, year: Int }

pub fn Annals.mark(self) -> Mark { Mark { entry_count: @entries.size, year: @country.year } }

// Takes back everything since that moment.
pub fn Annals.go_back_to(edit self, mark: Mark) {
  @entries.truncate(mark.entry_count)
  self = @lived_until(mark.year)
}
