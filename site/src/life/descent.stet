// The story of one spot of cleared land: each field that it has been part of, back to the forest.
import ../rules/register { Deed, Register, Strip }
import ./country { Country }
import ./past { Past }
import ./people { Household }

// One deed. `other` is the part that went to another heir.
pub data Step {
  key deed: Size,
  year: Int,
  event: Text,
  note: Text = "",
  strip: Strip,
  other: Strip? = none,
}

// `deed` is the field's in the year that's shown, and the other facts are of that year too. `steps`
// go back from the latest deed that there is. `walk` is in rods. Pasture has no `owner`.
pub data Descent {
  deed: Size,
  owner: Text?,
  village: Text,
  area: Int,
  walk: Int,
  holding: List<Int>,
  steps: List<Step>,
}

// It's none if the ridge was still woodland.
pub fn Descent.of(country: Country, past: Past, ridge: Size) -> Descent? {
  (land, id) = (country.land, try past.ridges[ridge].deed)
  (deed, furlong) = (land.deeds[id], land.ridges[ridge].furlong)
  var owner: Text? = none, holding = List<Size>()
  if deed.tenure is :plowland(household) {
    (owner, holding) =
      (country.people.households[household].name(), past.fields_of(land, household))
  }

  Descent {
    deed: id,
    owner,
    village: country.villages[country.frontier.assarts[furlong].village].name,
    area: land.area_of(deed.strip),
    walk: country.frontier.walk_to(land, furlong, (deed.strip.from + deed.strip.to) / 2),
    holding: holding.map(field => land.area_of(land.deeds[field].strip)),
    steps: ancestry(land, ridge).map(ancestor => step_for(country, ancestor)),
  }
}

// The deeds that have covered a ridge, from the latest back.
fn ancestry(land: Register, ridge: Size) -> List<Size> {
  var deeds = List<Size>(), next = land.ridges[ridge].deed
  while next is some(id) {
    deeds.push(id)
    next = match land.deeds[id].cause {
      :cleared => none
      :inherited(parent) | :divided(parent) | :married(parent) => parent
      :grassed(parent) | :taken_up(parent) | :plowed_again(parent) => parent
      :exchanged(parent, _) => parent
      :joined(left, right) => if land.deeds[left].strip.covers(ridge) { left } else { right }
    }
  }

  deeds
}

fn step_for(country: Country, id: Size) -> Step {
  (land, deed) = (country.land, country.land.deeds[id])
  area = land.area_of(deed.strip)

  // A deed that puts a field to grass has no owner, so its step names the last one.
  owner =
    owner_of(country, if deed.cause is :grassed(last) { land.deeds[last] } else { deed }).name()
  step = Step { deed: id, year: deed.year, event: "", strip: deed.strip }
  match deed.cause {
    :cleared => Step {
      ..step,
      event: "Cleared by {owner}",
      note: "{area} perches won from the forest",
    }
    :inherited(_) => Step { ..step, event: "Left to {owner}" }
    :married(parent) => Step {
      ..step,
      event: "By marriage to {owner}",
      note: "Brought by {owner_of(country, land.deeds[parent]).name()}",
    }
    :divided(parent) => {
      // The two parts of a field are recorded one after the other.
      whole = land.deeds[parent].strip
      rest = land.deeds[if deed.strip.from == whole.from { id + 1 } else { id - 1 }]
      sibling = owner_of(country, rest).given_name
      note = "{area} of {land.area_of(whole)} perches, and {land.area_of(rest.strip)} to {sibling}"
      Step { ..step, event: "Divided, to {owner}", note, other: rest.strip }
    }
    :joined(left, right) => {
      (a, b) = (land.area_of(land.deeds[left].strip), land.area_of(land.deeds[right].strip))
      Step { ..step, event: "Joined by {owner}", note: "{a} and {b} perches plowed as one" }
    }
    :grassed(_) => Step { ..step, event: "Went to grass", note: "Held until then by {owner}" }
    :taken_up(parent) => Step {
      ..step,
      event: "Taken up by {owner}",
      note: "After {owner_of(country, land.deeds[parent]).name()} died of the pestilence",
    }
    :plowed_again(_) => Step {
      ..step,
      event: "Plowed again by {owner}",
      note: "{area} perches won back from pasture",
    }
    :exchanged(parent, other) => {
      giver = owner_of(country, land.deeds[parent]).name()
      note = "Given up by {giver} for {land.area_of(land.deeds[other].strip)} perches"
      Step { ..step, event: "Exchanged, to {owner}", note }
    }
  }
}

fn owner_of(country: Country, deed: Deed) -> read Household {
  :plowland(owner) = deed.tenure else panic("no household holds pasture")
  country.people.households[owner]
}

// The ridges that any of the steps has touched.
pub fn Descent.span(self) -> Strip {
  var span = @steps[0].strip
  for step in @steps {
    other = step.other else step.strip
    span = Strip {
      from: min(span.from, min(step.strip.from, other.from)),
      to: max(span.to, max(step.strip.to, other.to)),
    }
  }

  span
}
