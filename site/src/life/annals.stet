// A country, and what the viewer has done to it. The rest of its history follows from those acts,
// so it can be lived again up to any year, and take another turn from there.
import shading { Vec2 }
import ../land/terrain { Brush, Terrain }
import ./country { Country }

pub type Act = found(Vec2) | paint(brush: Brush, from: Vec2, to: Vec2)

data Entry { year: Int, act: Act }

pub type Annals { pub readonly country: Country, entries: List<Entry> = [] }

pub fn Annals.new(seed: Size) -> Annals { Annals { country: Country(seed, Terrain(seed)) } }

pub fn Annals.pass_year(edit self) { @country.pass_year() }

// Acting in a year that's gone by forgets all that came after it. An act that fails, with an
// Objection, forgets nothing.
pub fn Annals.act(edit self, act: Act, year: Int) {
  if year >= @country.year { return @carry_out(act) }
  var earlier = @lived_until(year)
  earlier.carry_out(act)
  self = earlier
}

fn Annals.carry_out(edit self, act: Act) {
  match act {
    :found(place) => @country.found(place)
    :paint(brush, from, to) => @country.paint(brush, from, to)
  }

  @entries.push(Entry { year: @country.year, act })
}

fn Annals.lived_until(self, year: Int) -> Annals {
  var again = Annals(@country.seed)
  for entry in @entries {
    if entry.year > year { break }
    for _ in again.country.year..entry.year { again.pass_year() }
    again.carry_out(entry.act) catch _ { panic("it was allowed the first time") }
  }

  for _ in again.country.year..year { again.pass_year() }
  again
}
