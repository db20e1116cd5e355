// Exchanges fields in generated countries, and compares what happens with a plain model. The model
// uses nothing of rules/holdings.
import random { Rng }
import ../helpers/countries { afflict, meddle, run, scattered, settled }
import ../helpers/plain_fields { Field, boundaries, expect_boundaries_stand, fields_in, joined_by }
import ../helpers/registers { past_in }
import ./country { Country, Objection }
import ./descent { Descent }
import ./past { Past }

fn village_of(country: Country, field: Field) -> Size {
  country.frontier.assarts[field.furlong].village
}

fn foretold_objection(country: Country, one: Field, other: Field) -> Objection? {
  if one.tenure == :pasture or other.tenure == :pasture { return :is_pasture }
  if one.tenure == other.tenure { return :same_household }
  if village_of(country, one) != village_of(country, other) { return :other_village }
  none
}

// Tries to exchange two fields, by any ridge of each. Returns why it was refused, if it was.
fn expect_foretold(edit country: Country, edit rng: Rng, one: Field, other: Field) -> Objection? {
  before = copy country
  [a, b] = [one, other].map(field => field.strip.from + rng.below(field.strip.width()))
    else panic("there are two")
  country.exchange(a, b) catch objection {
    expect foretold_objection(before, one, other) == objection and country.land == before.land
    return objection
  }

  expect foretold_objection(before, one, other) is none
  (:plowland(first), :plowland(second)) =
    (one.tenure, other.tenure) else panic("both were plowland")
  swapped = fields_in(before).map(field => Field {
    ..field,
    tenure: if field == one {
      other.tenure
    } else if field == other {
      one.tenure
    } else {
      field.tenure
    },
  })

  expect fields_in(country).map(field => (field.strip, field.tenure))
    == joined_by([first, second], swapped)
  expect country.people.households == before.people.households
  expect country.land.deeds.starts_with(before.land.deeds)
  expect boundaries(country) == boundaries(before)
  expect_boundaries_stand(country)

  for (ridge, from, to, got) in [(a, first, second, other), (b, second, first, one)] {
    (earlier, later) = (steps_of(before, ridge), steps_of(country, ridge))
    (giver, taker) = (country.people.households[from], country.people.households[to])
    step = "Exchanged, to {taker.name()}: Given up by {giver.name()} for {got.area} perches"
    expect later.filter(it => not it.starts_with("Joined"))
      == [step] + earlier.filter(it => not it.starts_with("Joined"))
  }

  none
}

fn steps_of(country: Country, ridge: Size) -> List<Text> {
  past = past_in(country.land, country.year)
  descent = Descent.of(country, past, ridge) else panic("it has been cleared")
  descent.steps.map(step => "{step.event}: {step.note}")
}

// Tries some exchanges in each of a few years, between other acts. Returns how each one ended.
fn trade(edit country: Country, edit rng: Rng) -> List<Objection?> {
  var endings = List<Objection?>()
  for _ in 0..4 {
    meddle(edit country, edit rng) catch _ {}
    if rng.chance(0.5) { afflict(edit country, edit rng, 7) }
    for _ in 0..8 {
      // Fields that lie near each other are the likeliest to be joined.
      fields = fields_in(country)
      if fields.is_empty() { break }
      at = rng.below(fields.size)
      other = (at + rng.below(if rng.chance(0.7) { 4 } else { fields.size })) % fields.size
      endings.push(expect_foretold(edit country, edit rng, fields[at], fields[other]))
    }

    run(edit country, rng.between(1, 25))
  }

  for field in fields_in(country) {
    if field.tenure is :plowland(owner) {
      expect country.people.of_village(village_of(country, field)).has(owner)
    }
  }

  endings
}

test "in any country, each exchange does what the plain model says" (seed: u16) {
  set_time_limit(3m)
  var rng = random.new(seed), country = scattered(seed, 100)
  if not country.villages.is_empty() { _ = trade(edit country, edit rng) }
}

test "in an old country, exchanges are made and refused just as the plain model says" {
  set_time_limit(3m)
  var rng = random.new(1), country = settled(1, 400), endings = List<Objection?>()
  for _ in 0..3 { endings += trade(edit country, edit rng) }
  expect endings.count(ending => ending is none) > 20
  expect [Objection.is_pasture, :same_household, :other_village].all(it => endings.has(it))
}
