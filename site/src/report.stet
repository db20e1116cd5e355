// What the page says about the year that's shown.
import shading { Vec2 }
import ./life/country { first_year }
import ./life/descent { Descent }
import ./rules/register { Deed, Register }
import ./world { World }

const perches_per_acre = 160

pub fn acres(perches: Int) -> Text { (F64(perches) / perches_per_acre).to_fixed(1) }

fn whole_acres(land: Register, deeds: [Deed]) -> Int {
  deeds.sum(deed => land.area_of(deed.strip)) / perches_per_acre
}

pub data Signpost { key name: Text, at: Vec2, deserted: Int? }

// `fields` and `acres` are of plowland. `pasture` is in acres, and is none if there isn't any.
// `is_choosing` is true while an exchange waits for its other field. `step_cue` goes up whenever
// the descent should bring its marked step into view.
pub data Report {
  year: Int = first_year,
  is_past: Bool = false,
  can_undo: Bool = false,
  is_choosing: Bool = false,
  step_cue: Int = 0,
  households: Int = 0,
  fields: Int = 0,
  acres: Int = 0,
  pasture: Int? = none,
  signposts: List<Signpost> = [],
  descent: Descent? = none,
}

pub fn Report.of(world: World) -> Report {
  (country, year) = (world.country(), world.past.year)
  deeds = world.past.fields().map(id => country.land.deeds[id])
  (fields, pasture) = (
    deeds.filter(deed => deed.tenure is :plowland(_)),
    deeds.filter(deed => deed.tenure == :pasture),
  )
  villages = country.villages.filter(village => village.founded <= year)
  Report {
    year,
    is_past: year < country.year,
    can_undo: world.can_undo(),
    is_choosing: world.touched?.is_choosing == true,
    step_cue: world.edition.marked_step,
    households: villages.sum(village => village.houses_in(year)),
    fields: fields.size,
    acres: whole_acres(country.land, fields),
    pasture: if pasture.is_empty() { none } else { whole_acres(country.land, pasture) },
    signposts: villages.map(village => Signpost {
      name: village.name,
      at: village.green,
      deserted: village.desertion_by(year)?.year,
    }),
    descent: if world.touched is some(touched) {
      Descent.of(country, world.past, touched.ridge)
    } else {
      none
    },
  }
}

pub fn Report.summary(self) -> Text {
  if @signposts.is_empty() { return "Unbroken forest" }
  counts = [(@households, "household"), (@fields, "field"), (@acres, "acre")]
  var parts = counts.map(((count, noun)) => count.with_noun(noun, "{noun}s"))
  if @pasture is some(count) { parts.push("{count.with_noun("acre", "acres")} of pasture") }
  parts.join(" · ")
}

// What to say of a hamlet that has just been founded, if anything. One with nothing to clear still
// stands, since the ground can be mended afterward.
pub fn founding_warning(world: World) -> Text? {
  newest = world.country().villages.size - 1
  if world.country().has_woods_to_clear(newest) { return none }
  name = world.country().villages[newest].name
  "{name} can reach no woodland that's worth clearing. Paint the ground, or Undo."
}
