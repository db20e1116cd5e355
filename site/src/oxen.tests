// Whatever is painted, oxen can plow every field, and can get from it to its village.
import random { Rng }
import shading { Vec2, vec2 }
import ./helpers/countries { eventful, middle_of, ridges_on_cliffs, run, scattered, settled }
import ./helpers/registers { holder, past_in, pasture_in }
import ./helpers/worlds { hold, show }
import ./land/husbandry { can_plow, walk_between }
import ./land/terrain { Brush, Terrain }
import ./life/country { Country, Objection }
import ./world { World }

// The rules know a way as a chain of numbers. This follows it over the ground.
test "no field's way home crosses anyone's plowland" {
  set_time_limit(3m)
  seed = each(1, 3)
  country = if each(false, true) { eventful(seed, 300) } else { settled(seed, 400) }
  past = past_in(country.land, country.year)
  for field in past.fields().chunks(7).map(chunk => chunk[0]) {
    strip = country.land.deeds[field].strip
    way = country.way_home(strip)
    owner = country.people.households[holder(country.land.deeds[field])]
    expect way.last() == country.villages[owner.village].green

    // A headland may cut a little off its own furlong's corner.
    for k in 1..way.size {
      expect not country.frontier.is_near_fields(way[k - 1].mix(way[k], 0.5), -1)
    }
  }
}

// The fields that oxen can't plow or can't get home from, on the ground as it now is.
fn cut_off_fields(country: Country) -> List<Size> { cut_off_by(country.terrain, country) }

// This goes over the whole map, a field at a time, by the way that the page would draw for it.
fn cut_off_by(ground: Terrain, country: Country) -> List<Size> {
  past = past_in(country.land, country.year)
  past.fields().filter(field => {
    strip = country.land.deeds[field].strip
    end = country.frontier.assarts[country.land.ridges[strip.from].furlong].gate.end
    lines = List.filled_by(strip.width() + 1, line => F32(line))
    is_blocked(ground, country.way_home(strip))
      or is_blocked(ground, lines.map(line => country.point_on(strip.from, line, end)))
      or not lines.all(line => {
        can_plow(
          ground,
          country.point_on(strip.from, line, 0),
          country.point_on(strip.from, line, 1),
        )
      })
  })
}

fn is_blocked(ground: Terrain, way: [Vec2]) -> Bool {
  any k in 1..way.size { walk_between(ground, way[k], way[k - 1]) is none }
}

test "in any hilly country, oxen can take every furrow, and every step of each way home" (
  seed: u16,
) {
  set_time_limit(3m)
  country = scattered(seed, 150, hills: 20)
  expect ridges_on_cliffs(country) == []
  for deed in country.land.deeds.filter(deed => deed.cause is :cleared) {
    way = country.way_home(deed.strip)
    expect every k in 1..way.size {
      walk_between(country.terrain, way[k], way[k - 1]) is not none
    }
  }
}

// Someone draws a stream along a step of some field's way home, or holds another brush near it.
fn mischief(country: Country, edit rng: Rng) -> (Brush, List<(Vec2, Vec2)>) {
  way = country.way_home(country.land.deeds[rng.below(country.land.deeds.size)].strip)
  if rng.chance(0.4) {
    (from, to) = List
        .filled_by(way.size - 1, k => (way[k], way[k + 1]))
        .first_where(((start, end)) => not country.frontier.is_near_fields(start.mix(end, 0.5), 6))
      else (way[0], way[1])
    along = List.filled_by(11, k => from.mix(to, 0.5 + F32(k) / 20))
    return (:stream, List.filled_by(10, k => (along[k], along[k + 1])))
  }

  (x, y) = rng.float32_pair()
  place = way[rng.below(way.size)] + (vec2(x, y) - 0.5) * 90
  drag = if rng.chance(0.5) { vec2(0, 0) } else { (vec2(y, x) - 0.5) * 150 }
  (
    [Brush.hill, :hollow, :hill, :hollow, :clay][rng.below(5)],
    List.filled(60, (place, place + drag)),
  )
}

test "in any country, a brush works until its next dab would cut off a field" (seed: u16) {
  set_time_limit(3m)
  var country = scattered(seed, 30), rng = random.new(seed), refusals = 0
  for _ in 0..12 {
    (brush, dabs) = mischief(country, edit rng)
    for (from, to) in dabs {
      var ground = copy country.terrain
      country.paint(brush, from, to) catch objection {
        expect country.terrain == ground
        if brush == :stream and objection is :too_near_fields | :too_near_village { break }
        ground.paint(brush, from, to)
        expect cut_off_by(ground, country) != []
        refusals += 1
        break
      }
    }

    expect cut_off_fields(country) == []
    run(edit country, 8)
    expect cut_off_fields(country) == []
  }

  expect refusals > 0
}

test "a hollow or a hill on a village's green stops before it cuts off a field" {
  var world = World.sample()
  (brush, green) = (each(Brush.hollow, Brush.hill), world.country().villages[0].green)
  before = world.country().terrain.at(green).height
  expect hold(edit world, brush, green, 500ms) succeeds
  begun = (world.country().terrain.at(green).height - before).abs()

  expect hold(edit world, brush, green, 6s) fails Objection.too_steep
  expect world.past.fields().size == 268 and cut_off_fields(world.country()).size == 0
  expect 1 < begun < (world.country().terrain.at(green).height - before).abs()

  show(edit world, 1200)
  expect cut_off_fields(world.country()).size == 0
}

test "brushes and hamlets respect pasture and its ways, just as they did the plowland" {
  var plowed = World.sample(), grassed = World.sample(), rng = random.new(each(0..4)), refusals = 0
  green = plowed.country().villages[1].green
  while grassed.country().villages[1].desertion is none {
    year = grassed.past.year + 1
    show(edit plowed, year)
    show(edit grassed, year)
    grassed.strike(green)
  }

  expect grassed.country().land.ridges.size == plowed.country().land.ridges.size
  for _ in 0..12 {
    (x, y) = rng.float32_pair()
    (place, brush) =
      (green + (vec2(x, y) - 0.5) * 100, [Brush.hill, :hollow, :stream][rng.below(3)])
    objection = objection_to(edit grassed, brush, place)
    expect objection == objection_to(edit plowed, brush, place)
    if objection is not none { refusals += 1 }
  }

  expect refusals > 4 and grassed.country().terrain == plowed.country().terrain
  expect cut_off_fields(grassed.country()) == []
  far_pasture = pasture_in(grassed.country().land)
    .map(field => middle_of(grassed.country(), field))
    .max_by(at => (at - green).length())
  expect grassed.found(far_pasture else green) fails Objection.too_near_fields
}

fn objection_to(edit world: World, brush: Brush, place: Vec2) -> Objection? {
  hold(edit world, brush, place, 4s) catch objection { return objection }
  none
}
