import ../rules/holdings
import ../rules/register { strip, two_furlongs }
import ./country { run, settled }

fn in_year(land: Register, year: Int) -> Past {
  var past = Past()
  past.go_to(land, year)
  past
}

test "a boundary stands from a division until a marriage, and then remains as a bank" {
  var land = two_furlongs()
  land.clear(strip(8, 14), 1, 801)
  holdings.bequeath(edit land, 1, [2, 3], 830)
  holdings.marry(edit land, 3, 2, 855)

  expect in_year(land, 800).fields() == [] and in_year(land, 829).ridges[11].boundary is none
  expect in_year(land, 854).ridges[11].boundary == Boundary { standing_since: 830 }
  expect in_year(land, 999).ridges[11].boundary
    == Boundary { standing_since: none, earlier_years: 25 }
  expect in_year(land, 999).ridges[14].boundary == Boundary { standing_since: 801 }
  expect in_year(land, 999).ridges[8] == PastRidge { deed: 4, cleared: 801 }
}

test "any year can be seen again just as it was, and no boundary is ever lost" {
  var country = settled(1, 0), past = Past(), seen = List<(Int, List<PastRidge>)>()
  for _ in 0..12 {
    run(edit country, 40)
    past.go_to(country.land, country.year)
    expect past.ridges.map(ridge => ridge.deed) == country.land.ridges.map(ridge => ridge.deed)
    seen.push((country.year, copy past.ridges))
  }

  present = copy past.ridges
  for (year, ridges) in reverse seen {
    past.go_to(country.land, year)
    expect past.ridges[..ridges.size] == ridges
    for at, ridge in ridges {
      if ridge.boundary is not none { expect present[at].boundary is not none }
    }
  }
}
