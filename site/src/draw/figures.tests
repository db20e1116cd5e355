import ../life/country { settled }

test "each field of pasture has its flock, and no plow or reaper, in any season" (seconds: u8) {
  var country = settled(1, 40), past = Past()
  for village in copy country.villages { country.strike(village.green) }
  for _ in 0..3 { country.pass_year() }
  past.go_to(country.land, country.year)
  blobs = figures(country, past, F32(seconds))
  expect blobs.count(blob => blob.color == fleece)
    == country.land.ridges.count(ridge => ridge.deed is not none)

  // The villages are deserted, so nobody is on the lanes either.
  expect blobs.all(blob => blob.color == fleece)
}
