// A small register to try the rules on, and ways to read one.
import ../life/past { Past }
import ../rules/register { Deed, Register, Strip }

// Two furlongs of eight ridges. The first has ridges of 10 to 17 perches, and its gate is at ridge
// 3. The second has ridges of 40, and its gate is at ridge 8.
pub fn two_furlongs() -> Register {
  var register = Register()
  green = register.add_green(0, 0, 800)
  lane = register.add_lane(green, 1, 20, 800)
  _ = register.add_furlong([10, 11, 12, 13, 14, 15, 16, 17], 3, green)
  _ = register.add_furlong([40; 8], 0, lane)
  register
}

pub fn strip(from: Size, to: Size) -> Strip { Strip { from, to } }

pub fn holder(deed: Deed) -> Size {
  :plowland(owner) = deed.tenure else panic("it should be plowland")
  owner
}

// The deeds of all the pasture, as it lies.
pub fn pasture_in(land: Register) -> List<Size> {
  List
    .filled_by(land.deeds.size, id => Size(id))
    .filter(id => land.is_pasture(id))
    .sorted_by(id => land.deeds[id].strip.from)
}

// Where a household's fields begin and end.
pub fn strips_of(register: Register, owner: Size) -> List<(Size, Size)> {
  register.fields_of(owner).map(id => (register.deeds[id].strip.from, register.deeds[id].strip.to))
}

// The fields and boundaries of a year, read afresh from the deeds.
pub fn past_in(land: Register, year: Int) -> Past {
  var past = Past()
  past.go_to(land, year)
  past
}
