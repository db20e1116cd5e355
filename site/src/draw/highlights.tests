import ../land/husbandry { walk_between }
import ../life/chronicle { eventful }
import ../life/country { ridges_on_cliffs, scattered, settled }

// The rules know a way as a chain of numbers. This follows it over the ground.
test "no field's way home crosses anyone's plowland" {
  set_time_limit(3m)
  seed = each(1, 3)
  country = if each(false, true) { eventful(seed, 300) } else { settled(seed, 400) }
  var past = Past()
  past.go_to(country.land, country.year)
  for field in past.fields().chunks(7).map(chunk => chunk[0]) {
    strip = country.land.deeds[field].strip
    way = way_home(country, strip)
    expect outline(country, strip).any(corner => (corner - way[0]).length() < 0.01)
    owner = country.people.households[country.land.deeds[field].owner]
    expect way.last() == country.villages[owner.village].green

    // A headland may cut a little off its own furlong's corner.
    for k in 1..way.size {
      expect not country.frontier.is_near_fields(way[k - 1].mix(way[k], 0.5), -1)
    }
  }
}

// The fields that have a step in their way home which oxen can't take, on the ground as it now is.
pub fn cut_off_fields(country: Country) -> List<Size> {
  var past = Past()
  past.go_to(country.land, country.year)
  past.fields().filter(field => {
    way = way_home(country, country.land.deeds[field].strip)
    any k in 1..way.size { walk_between(country.terrain, way[k], way[k - 1]) is none }
  })
}

test "in any hilly country, oxen can take every furrow, and every step of each way home" (
  seed: u16,
) {
  set_time_limit(3m)
  country = scattered(seed, 150, hills: 20)
  expect ridges_on_cliffs(country) == []
  for deed in country.land.deeds.filter(deed => deed.cause is :cleared) {
    way = way_home(country, deed.strip)
    expect every k in 1..way.size {
      walk_between(country.terrain, way[k], way[k - 1]) is not none
    }
  }
}
