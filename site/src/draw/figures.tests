import ../helpers/countries { settled }
import ../helpers/registers { past_in }

test "each field of pasture has its flock, and no plow or reaper, in any season" (seconds: u8) {
  var country = settled(1, 40)
  for village in copy country.villages { country.strike(village.green) }
  for _ in 0..3 { country.pass_year() }
  blobs = figures(country, past_in(country.land, country.year), F32(seconds))
  expect blobs.count(blob => blob.color == fleece)
    == country.land.ridges.count(ridge => ridge.deed is not none)

  // The villages are deserted, so nobody is on the lanes either.
  expect blobs.all(blob => blob.color == fleece)
}
