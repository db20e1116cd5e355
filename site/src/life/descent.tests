import ./country { settled }

test "a descent has every deed that ever covered the spot, and begins in the forest" {
  country = settled(1, 400)
  var past = Past()
  past.go_to(country.land, 1100)
  for ridge in 0..past.ridges.size by 37 {
    descent = Descent.of(country, past, ridge) else continue
    covering = List
      .filled_by(country.land.deeds.size, id => id)
      .filter(id => country.land.deeds[id].strip.covers(ridge))
    expect descent.steps.map(step => step.deed) == covering.reversed()
    expect descent.steps[descent.steps.size - 1].event.starts_with("Cleared by ")
    expect descent.steps.first_where(step => step.year <= 1100)?.deed == descent.deed
  }
}

// The whole numbers in a sentence.
fn numbers_in(note: Str) -> List<Int> { note.words().list().filter_map(word => word.to_int()) }

test "the figures that are given for a division or a joining add up" {
  country = settled(1, 300)
  for id, deed in country.land.deeds {
    (figures, area) = (numbers_in(step_for(country, id).note), country.land.area_of(deed.strip))
    if deed.cause is :divided(_) {
      expect figures[0] == area and figures[1] == area + figures[2]
    }

    if deed.cause is :joined(_, _) { expect figures[0] + figures[1] == area }
  }
}
