import ../life/country { settled }

test "every boundary is given a bank on both of its ridges, and a balk while it stands" {
  country = settled(1, 300)
  var past = Past(), briefest = 1000
  past.go_to(country.land, each(1000, 1100))
  looks = ridge_looks(country, past)
  for at in 1..looks.size {
    boundary = past.ridges[at].boundary
    for side in [looks[at - 1].second, looks[at].first] {
      expect if boundary is none { side.bank == 0 } else { side.bank >= 0.03 }
      expect side.is_boundary == (boundary?.standing_since is not none)
    }

    briefest = min(briefest, boundary?.years_stood(past.year) else 1000)
  }

  // Even one that was plowed over in the year that it was dug is among them.
  expect briefest == 0
}
