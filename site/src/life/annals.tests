import shading { vec2 }
import ./country { Objection }

// A hamlet in 800, a patch of sand beside it in 830, a second hamlet in 860, and then on to `year`.
fn history_until(year: Int) -> Annals {
  var annals = Annals(1)
  annals.act(:found(vec2(110, 75)), 800)
  while annals.country.year < year {
    annals.pass_year()
    if annals.country.year == 830 { annals.act(:paint(:sand, vec2(150, 0), vec2(150, 150)), 830) }
    if annals.country.year == 860 { annals.act(:found(vec2(400, 80)), 860) }
  }

  annals
}

test "history is the same when it's lived again" {
  (again, first) = (history_until(950).lived_until(900).country, history_until(900).country)
  expect again.land == first.land and again.villages == first.villages
  expect again.terrain == first.terrain
}

test "acting in the past forgets what came later" {
  var annals = history_until(900)
  annals.act(:found(vec2(200, 255)), 850)
  expect annals.country.year == 850
  expect annals.country.villages.map(village => village.founded) == [800, 850]
}

test "an act that's refused forgets nothing" {
  var annals = history_until(900)
  expect annals.act(:found(vec2(110, 75)), 850) fails Objection.too_near_village
  expect annals.country.year == 900 and annals.country.villages.size == 2
}

test "acting in the past keeps what was done earlier in that same year" {
  var annals = history_until(900)
  annals.act(:found(vec2(200, 255)), 860)
  expect annals.country.villages.map(village => village.founded) == [800, 860, 860]
}
