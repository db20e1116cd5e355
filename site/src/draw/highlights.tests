import ../helpers/countries { eventful, settled }
import ../helpers/registers { past_in }

test "the way home that's drawn begins at a corner of the field's outline" {
  set_time_limit(3m)
  seed = each(1, 3)
  country = if each(false, true) { eventful(seed, 300) } else { settled(seed, 400) }
  for field in past_in(country.land, country.year).fields() {
    strip = country.land.deeds[field].strip
    start = country.way_home(strip)[0]
    expect outline(country, strip).any(corner => (corner - start).length() < 0.01)
  }
}
