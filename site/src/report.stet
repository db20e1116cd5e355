// What the page says about the year that's shown.
import shading { Vec2 }
import ./life/country { first_year }
import ./life/descent { Descent }
import ./world { World }

const perches_per_acre = 160

pub fn acres(perches: Int) -> Text { (F64(perches) / perches_per_acre).to_fixed(1) }

pub data Signpost { key name: Text, at: Vec2 }

pub data Report {
  year: Int = first_year,
  is_past: Bool = false,
  can_undo: Bool = false,
  households: Int = 0,
  fields: Int = 0,
  acres: Int = 0,
  signposts: List<Signpost> = [],
  descent: Descent? = none,
}

pub fn Report.of(world: World) -> Report {
  (country, year, fields) = (world.country(), world.past.year, world.past.fields())
  villages = country.villages.filter(village => village.founded <= year)
  Report {
    year,
    is_past: year < country.year,
    can_undo: world.can_undo(),
    households: villages.sum(village => village.houses_in(year)),
    fields: fields.size,
    acres: fields.sum(id => country.land.area_of(country.land.deeds[id].strip)) / perches_per_acre,
    signposts: villages.map(village => Signpost { name: village.name, at: village.green }),
    descent: if world.touched is some(ridge) {
      Descent.of(country, world.past, ridge)
    } else {
      none
    },
  }
}

pub fn Report.summary(self) -> Text {
  if @households == 0 { return "Unbroken forest" }
  counts = [(@households, "household"), (@fields, "field"), (@acres, "acre")]
  counts.map(((count, noun)) => count.with_noun(noun, "{noun}s")).join(" · ")
}
