// Generated countries, and the things that someone might do to them.
import random { Rng }
import shading { Vec2, vec2 }
import ../draw/churches { Churches }
import ../draw/houses { Church }
import ../land/husbandry { walk_between }
import ../land/terrain { Brush, Terrain }
import ../life/country { Country }

pub fn run(edit country: Country, years: Int) {
  for _ in 0..years { country.pass_year() }
}

// Three hamlets in rolling country, some years on.
pub fn settled(seed: Size, years: Int) -> Country {
  var country = Country(seed, Terrain(seed))
  for at in [vec2(110, 75), vec2(400, 80), vec2(200, 255)] {
    country.found(at) catch _ { panic("the place should suit a hamlet") }
  }

  run(edit country, years)
  country
}

// A country as someone might make it: so many hills and hollows, each held for up to six seconds,
// and then eight tries at a hamlet.
pub fn scattered(seed: Size, years: Int, hills: Int = 0) -> Country {
  var country = Country(seed, Terrain(seed)), rng = random.new(seed)
  for _ in 0..hills {
    (x, y) = rng.float32_pair()
    (place, brush) =
      (vec2(x, y) * terrain.extent, if rng.chance(0.5) { Brush.hill } else { :hollow })
    for _ in 0..rng.between(20, 120) {
      country.paint(brush, place, place) catch _ { panic("there are no fields to cut off") }
    }
  }

  for _ in 0..8 {
    (x, y) = rng.float32_pair()
    country.found(vec2(x, y) * terrain.extent) catch _ {}
  }

  run(edit country, years)
  country
}

// Someone founds a hamlet or paints, near enough to a village for it to matter. It may be refused.
pub fn meddle(edit country: Country, edit rng: Rng) {
  (x, y) = rng.float32_pair()
  green = country.villages[rng.below(country.villages.size)].green
  aside = vec2(x, y) * 2 - 1
  if rng.chance(0.3) { return country.found(green + aside * 110) }
  (brush, start) = (Brush.all[rng.below(Brush.all.size)], green + aside * 70)
  for _ in 0..25 {
    country.paint(brush, start, start + aside.perpendicular() * 20)
  }
}

// Strikes one of the villages that have more than this many households, if there are any.
pub fn afflict(edit country: Country, edit rng: Rng, larger_than: Int) {
  village =
    rng.choice(country.villages.filter(it => it.houses_in(country.year) > larger_than)) else return
  country.strike(village.green) catch _ { panic("it's inhabited") }
}

// Three hamlets, and whatever has been done to their country since, at six-year intervals.
pub fn eventful(seed: Size, years: Int) -> Country {
  var country = settled(seed, 0), rng = random.new(seed)
  for year in 0..years {
    if year % 6 == 5 {
      meddle(edit country, edit rng) catch _ {}
    }

    country.pass_year()
  }

  country
}

// The middle of a field.
pub fn middle_of(country: Country, deed: Size) -> Vec2 {
  strip = country.land.deeds[deed].strip
  country.point_on(strip.from, F32(strip.width()) / 2, 0.5)
}

// The cleared ridges that have a place where oxen couldn't take a step, along a furrow or an end.
pub fn ridges_on_cliffs(country: Country) -> List<Int> {
  List.filled_by(country.land.ridges.size, at => at).filter(at => {
    country.land.tenure_of(at) is :plowland(_) and any k in 0..=20 {
      (from, to) = (country.point_on(at, 0, F32(k) / 20), country.point_on(at, 1, F32(k) / 20))
      walk_between(country.terrain, from, to) is none
    }
  })
}

// They're placed afresh, with nothing kept from earlier.
pub fn churches_of(country: Country) -> List<Church> {
  var churches = Churches()
  churches.keep_up_with(country)
  churches.all
}
