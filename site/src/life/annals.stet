// A country, and what the viewer has done to it. The rest of its history follows from those acts,
// so it can be lived again up to any year, and take another turn from there.
import shading { Vec2 }
import ../land/terrain { Brush, Terrain }
import ./country { Country }

pub type Act = found(Vec2) | paint(brush: Brush, from: Vec2, to: Vec2)

data Entry { year: Int, act: Act }

// `entries` are in the order that they were made, and include those that have been forgotten, in
// case the act that forgot them is taken back.
pub type Annals { pub readonly country: Country, entries: List<Entry> = [] }

pub fn Annals.new(seed: Size) -> Annals { Annals { country: Country(seed, Terrain(seed)) } }

pub fn Annals.pass_year(edit self) { @country.pass_year() }

// Acting in a year that's gone by forgets all that came after it. An act that fails, with an
// Objection, forgets nothing.
pub fn Annals.act(edit self, act: Act, year: Int) {
  // Whatever is forgotten can still be brought back.
  claim @entries.size == old @entries.size + (if fails { 0 } else { 1 })
  claim every at, entry in old @entries { identical(@entries[at], entry) }

  if year >= @country.year { return @carry_out(act) }
  var earlier = @lived_until(year)
  earlier.carry_out(act)
  self = earlier
}

fn Annals.carry_out(edit self, act: Act) {
  match act {
    :found(place) => @country.found(place)
    :paint(brush, from, to) => @country.paint(brush, from, to)
  }

  @entries.push(Entry { year: @country.year, act })
}

// Those that haven't been forgotten, for an act in an earlier year.
fn Annals.remembered(self) -> List<Entry> {
  var kept = List<Entry>()
  for entry in @entries {
    while kept.last() is some(last) and last.year > entry.year { _ = kept.pop() }
    kept.push(entry)
  }

  kept
}

fn Annals.lived_until(self, year: Int) -> Annals {
  claim identical(result.entries, @entries)

  var again = Annals(@country.seed)
  for entry in @remembered() {
    if entry.year > year { break }
    for _ in again.country.year..entry.year { again.pass_year() }
    again.carry_out(entry.act) catch _ { panic("it was allowed the first time") }
  }

  for _ in again.country.year..year { again.pass_year() }
  Annals { ..again, entries: copy @entries }
}

// How many acts there had been at some moment, and the year that the country had come to.
pub type Mark { entry_count: Size, year: Int }

pub fn Annals.mark(self) -> Mark { Mark { entry_count: @entries.size, year: @country.year } }

// Takes back everything since that moment.
pub fn Annals.go_back_to(edit self, mark: Mark) {
  @entries.truncate(mark.entry_count)
  self = @lived_until(mark.year)
}
