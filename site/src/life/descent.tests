import ../helpers/countries { settled }
import ../helpers/registers { holder, past_in }

test "a descent has every deed that ever covered the spot, and begins in the forest" {
  country = settled(1, 400)
  past = past_in(country.land, 1100)
  for ridge in 0..past.ridges.size by 37 {
    descent = Descent.of(country, past, ridge) else continue
    covering = List
      .filled_by(country.land.deeds.size, id => id)
      .filter(id => country.land.deeds[id].strip.covers(ridge))
    expect descent.steps.map(step => step.deed) == covering.reversed()
    expect descent.steps[descent.steps.size - 1].event.starts_with("Cleared by ")
    expect descent.steps.first_where(step => step.year <= 1100)?.deed == descent.deed
  }
}

// The whole numbers in a sentence.
fn numbers_in(note: Str) -> List<Int> { note.words().list().filter_map(word => word.to_int()) }

test "the figures that are given for a division or a joining add up" {
  country = settled(1, 300)
  for id, deed in country.land.deeds {
    (figures, area) = (numbers_in(step_for(country, id).note), country.land.area_of(deed.strip))
    if deed.cause is :divided(_) {
      expect figures[0] == area and figures[1] == area + figures[2]
    }

    if deed.cause is :joined(_, _) { expect figures[0] + figures[1] == area }
  }
}

test "each step names the people whose deed it was" {
  country = settled(1, 200)
  (land, households) = (country.land, country.people.households)
  for id, deed in land.deeds {
    (step, owner) = (step_for(country, id), households[holder(deed)].name())
    expect step.year == deed.year and step.strip == deed.strip
    match deed.cause {
      :cleared => expect step.event == "Cleared by {owner}"
      :inherited(_) => expect step.event == "Left to {owner}"
      :joined(_, _) => expect step.event == "Joined by {owner}"
      :married(parent) => {
        expect step.event == "By marriage to {owner}"
        expect step.note == "Brought by {households[holder(land.deeds[parent])].name()}"
      }
      :divided(_) => {
        rest = land.deeds.first_where(it => it.cause == deed.cause and it != deed)
          else panic("a division has two parts")
        expect step.event == "Divided, to {owner}" and step.other == rest.strip
        expect step.note.ends_with(" to {households[holder(rest)].given_name}")
      }
      :grassed(_) | :taken_up(_) | :plowed_again(_) => panic("there has been no pestilence")
      :exchanged(_, _) => panic("there has been no exchange")
    }
  }
}

test "a field that's touched in a past year has the owner, village and holding of that year" {
  (then, now) = (settled(1, 100), settled(1, 200))
  past = past_in(now.land, then.year)
  for owner in then.people.present {
    (household, fields) = (then.people.households[owner], then.land.fields_of(owner))
    areas = fields.map(field => then.land.area_of(then.land.deeds[field].strip))
    for k, field in fields {
      descent =
        Descent.of(now, past, then.land.deeds[field].strip.from) else panic("it was cleared")
      expect descent.owner == household.name() and descent.area == areas[k]
      expect descent.village == then.villages[household.village].name and descent.holding == areas
    }
  }
}
