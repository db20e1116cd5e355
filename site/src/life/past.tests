import ../helpers/countries { eventful, run, settled }
import ../helpers/registers { past_in, strip, two_furlongs }
import ../rules/holdings

test "a boundary stands from a division until a marriage, and then remains as a bank" {
  var land = two_furlongs()
  land.clear(strip(8, 14), 1, 801)
  holdings.bequeath(edit land, 1, [2, 3], 830)
  holdings.marry(edit land, 3, 2, 855)

  expect past_in(land, 800).fields() == [] and past_in(land, 829).ridges[11].boundary is none
  expect past_in(land, 854).ridges[11].boundary == Boundary { standing_since: 830 }
  expect past_in(land, 999).ridges[11].boundary
    == Boundary { standing_since: none, earlier_years: 25 }
  expect past_in(land, 999).ridges[14].boundary == Boundary { standing_since: 801 }
  expect past_in(land, 999).ridges[8] == PastRidge { deed: 4, cleared: 801 }
}

test "a boundary sinks to a bank between two pastures, and stands again once either is plowed" {
  var land = two_furlongs()
  land.clear(strip(8, 11), 1, 801)
  land.clear(strip(11, 14), 2, 801)
  land.put_to_grass(0, 810)
  land.put_to_grass(1, 820)
  land.plow_again(each(2, 3), 3, 850)

  expect past_in(land, 819).ridges[11].boundary == Boundary { standing_since: 801 }
  expect past_in(land, 849).ridges[11].boundary
    == Boundary { standing_since: none, earlier_years: 19 }
  expect past_in(land, 850).ridges[11].boundary
    == Boundary { standing_since: 850, earlier_years: 19 }

  // This one has the woods on its other side.
  expect past_in(land, 849).ridges[14].boundary == Boundary { standing_since: 801 }
}

test "any year can be seen again just as it was, and no boundary is ever lost" {
  var country = settled(1, 0), past = Past(), seen = List<(Int, List<PastRidge>)>()
  for _ in 0..12 {
    run(edit country, 40)
    past.go_to(country.land, country.year)
    expect past.ridges.map(ridge => ridge.deed) == country.land.ridges.map(ridge => ridge.deed)
    seen.push((country.year, copy past.ridges))
  }

  present = copy past.ridges
  for (year, ridges) in reverse seen {
    past.go_to(country.land, year)
    expect past.ridges[..ridges.size] == ridges
    for at, ridge in ridges {
      if ridge.boundary is not none { expect present[at].boundary is not none }
    }
  }
}

// What a boundary has been, found by asking of each deed whether it dug it or plowed it over.
fn boundary_by_deeds(land: Register, at: Size, year: Int) -> (Bool, Bool, Int) {
  var was_dug = false, stands = false, years_stood = 0, since = 0
  for deed in land.deeds.filter(deed => deed.year <= year) {
    if not (deed.strip.from <= at <= deed.strip.to) { continue }
    if stands { years_stood += deed.year - since }
    stands = at == deed.strip.from or at == deed.strip.to
    (was_dug, since) = (was_dug or stands, deed.year)
  }

  (was_dug, stands, years_stood + (if stands { year - since } else { 0 }))
}

test "there's a boundary just where one was ever dug, and it stands just where two fields meet" {
  set_time_limit(3m)
  land = eventful(1, 400).land
  var past = Past(), banks = 0
  for year in [900, 1200, 801, 1100] {
    past.go_to(land, year)
    for at in 1..land.ridges.size {
      boundary = past.ridges[at].boundary
      if land.ridges[at].furlong != land.ridges[at - 1].furlong {
        expect boundary is none
        continue
      }

      stands = boundary?.standing_since is not none
      expect (boundary is not none, stands, boundary?.years_stood(year) else 0)
        == boundary_by_deeds(land, at, year)
      expect stands == (past.ridges[at].deed != past.ridges[at - 1].deed)
      if boundary is not none and not stands { banks += 1 }
    }
  }

  expect banks > 100
}
