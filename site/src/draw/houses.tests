import ../life/country { run, settled }
import ./platforms { platforms }

test "a deserted village has a platform for every house that it ever had, and no hearth" {
  age = each(0, 50, 90, 400)
  var country = settled(1, age)
  before = copy country
  for id, village in before.villages {
    while country.villages[id].desertion is none {
      country.strike(village.green) catch _ { run(edit country, 1) }
    }
  }

  run(edit country, 200)
  for id, village in country.villages {
    expect village.desertion?.houses == (before.villages[id].census[..] + village.census).max()
  }

  expect platforms(country, country.year).size
    == country.villages.sum(it => it.desertion?.houses else 0)
  expect orchards(country, country.year) == []

  // Nobody is left to finish a church.
  ruins = houses(country, country.year)
  expect ruins.all(it => it.roof == rubble and not it.has_hearth)
  expect ruins.size == 3 * (if age < 90 { 3 } else { 7 })

  year = before.year - 1
  expect houses(country, year) == houses(before, year) and platforms(country, year) == []
  expect orchards(country, year) == orchards(before, year)
}
