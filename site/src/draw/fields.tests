import ../helpers/countries { settled }
import ../helpers/registers { past_in, strip, two_furlongs }

test "every boundary is given a bank on both of its ridges, and a balk while it stands" {
  country = settled(1, 300)
  past = past_in(country.land, each(1000, 1100))
  looks = ridge_looks(country, past)
  for at in 1..looks.size {
    boundary = past.ridges[at].boundary
    for side in [looks[at - 1].second, looks[at].first] {
      expect if boundary is none { side.bank == 0 } else { side.bank >= 0.03 }
      expect side.is_boundary == (boundary?.standing_since is not none)
    }
  }
}

test "a boundary that's plowed over in the year that it's dug still leaves a bank" {
  var land = two_furlongs()
  land.clear(strip(8, 14), 1, 801)
  land.split(0, 11, (2, 2), 830)
  land.join_at(11, 2, 830)
  side = edge(past_in(land, 1800), 11, Ends { near: 0, far: 30 })
  expect side.bank >= 0.03 and not side.is_boundary
}
