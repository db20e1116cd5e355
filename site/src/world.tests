import json
import random { Rng }
import ./draw/clearings
import ./draw/fields
import ./draw/figures
import ./draw/hedges
import ./draw/highlights { cut_off_fields }
import ./draw/houses
import ./draw/platforms
import ./helpers/countries { middle_of }
import ./helpers/registers { past_in }
import ./helpers/worlds { fingerprint, hold, show }
import ./life/country { Objection }
import ./report { Report }

fn do_something(edit world: World, edit rng: Rng) {
  (x, y) = rng.float32_pair()
  place = vec2(x * 540 - 14, y * 340 - 10)
  match rng.below(23) {
    0 => world.start_over(rng.below(1_000_000))
    1..=5 => world.found(place)
    6..=10 => world.paint(Brush.all[rng.below(Brush.all.size)], place, place + vec2(y, x) * 90 - 45)
    11..=14 => world.touch(place)
    15 => world.strike(rng.choice(world.country().villages)?.green else place)
    16..=17 => exchange_near(edit world, place)
    else => world.go_to(rng.between(780, 1150))
  }
}

test "whatever is done, and in whichever year, the world can be described and drawn" {
  set_time_limit(3m)
  var rng = random.new(each(1, 2, 3, 4)), world = World.sample(), refusals = 0
  for _ in 0..80 {
    do_something(edit world, edit rng) catch _ { refusals += 1 }
    frames = rng.between(0, 20)
    for _ in 0..frames { world.step(0.1, Settings { pace: :fast }) }

    (country, past, report) = (world.country(), world.past, Report.of(world))
    expect past.year <= country.year

    // A year that's asked for isn't shown until the next frame.
    if frames > 0 { expect past.year <= world.wanted_year() }

    // Nothing is left over from a history that has been rewritten.
    fresh = past_in(country.land, past.year)
    expect past.fields() == fresh.fields() and fresh.ridges.starts_with(past.ridges)

    expect houses.houses(country, past.year).count(house => house.has_hearth) == report.households
    expect fields.ridge_looks(country, past)
        .count(it => it.width > 0 and it.position == 0 and not it.is_pasture)
      == report.fields
    expect highlights.highlights(country, past, world.touched).is_empty()
      == (report.descent is none)
    _ = (
      clearings.clearings(country, past),
      hedges.hedges(country, past),
      figures.figures(country, past, 9),
      platforms.platforms(country, past.year),
    )
  }

  expect 0 < refusals < 40
}

test "a stream is cut as far as it can go" {
  var world = World.sample()
  (start, green) = (vec2(490, 140), world.country().villages[1].green)
  expect world.paint(:stream, start, green) fails _
  expect world.country().terrain.at(start.mix(green, 0.02)).shore < 0.5
  expect world.country().terrain.at(green).shore > 3
}

test "a hollow or a hill on a village's green stops before it cuts off a field" {
  var world = World.sample()
  (brush, green) = (each(Brush.hollow, Brush.hill), world.country().villages[0].green)
  before = world.country().terrain.at(green).height
  expect hold(edit world, brush, green, 500ms) succeeds
  begun = (world.country().terrain.at(green).height - before).abs()

  expect hold(edit world, brush, green, 6s) fails Objection.too_steep
  expect world.past.fields().size == 268 and cut_off_fields(world.country()).size == 0
  expect 1 < begun < (world.country().terrain.at(green).height - before).abs()

  show(edit world, 1200)
  expect cut_off_fields(world.country()).size == 0
}

test "brushes and hamlets respect pasture and its ways, just as they did the plowland" {
  var plowed = World.sample(), grassed = World.sample(), rng = random.new(each(0..4)), refusals = 0
  green = plowed.country().villages[1].green
  while grassed.country().villages[1].desertion is none {
    year = grassed.past.year + 1
    show(edit plowed, year)
    show(edit grassed, year)
    grassed.strike(green)
  }

  expect grassed.country().land.ridges.size == plowed.country().land.ridges.size
  for _ in 0..12 {
    (x, y) = rng.float32_pair()
    (place, brush) =
      (green + (vec2(x, y) - 0.5) * 100, [Brush.hill, :hollow, :stream][rng.below(3)])
    objection = objection_to(edit grassed, brush, place)
    expect objection == objection_to(edit plowed, brush, place)
    if objection is not none { refusals += 1 }
  }

  expect refusals > 4 and grassed.country().terrain == plowed.country().terrain
  expect cut_off_fields(grassed.country()) == []
  far_pasture = grassed.country().land
    .fields_of(none)
    .map(field => middle_of(grassed.country(), field))
    .max_by(at => (at - green).length())
  expect grassed.found(far_pasture else green) fails Objection.too_near_fields
}

fn objection_to(edit world: World, brush: Brush, place: Vec2) -> Objection? {
  hold(edit world, brush, place, 4s) catch objection { return objection }
  none
}

test "a stroke that's been refused paints nothing more, even where it safely could" {
  var world = World.sample()
  (green, woods) = (world.country().villages[0].green, vec2(60, 250))
  expect world.paint(:stream, green, green) fails Objection.too_near_village
  expect world.paint(:stream, woods, woods, goes_on: true) succeeds
  expect world.country().terrain == World.sample().country().terrain
}

// A founding, or a stroke of two dabs, in some year. The year may be dragged between the dabs. Or
// it's a pestilence in the village that's nearest to the place, or an exchange of fields there.
pub data Whim {
  year: Int,
  brush: Brush?,
  place: Vec2,
  second_year: Int,
  is_pestilence: Bool,
  is_exchange: Bool,
}

pub fn Whim.new(edit rng: Rng) -> Whim {
  ((x, y), year) = (rng.float32_pair(), 800 + rng.below(8) * 40)
  Whim {
    year,
    brush: Brush.all.get(rng.below(Brush.all.size + 3)),
    place: vec2(x, y) * terrain.extent,
    second_year: if rng.chance(0.2) { 800 + rng.below(8) * 40 } else { year },
    is_pestilence: rng.chance(0.2),
    is_exchange: rng.chance(0.25),
  }
}

// Tries the two fields that are nearest to a place.
fn exchange_near(edit world: World, place: Vec2) {
  middles = world.past.fields().map(id => middle_of(world.country(), id))
  [one, other, ..] = middles.sorted_by(at => (at - place).length()) else fail Objection.no_field
  world.touch(one)
  world.exchange(world.touched else fail Objection.no_field, other)
}

// Returns false if it was wholly refused.
pub fn indulge(edit world: World, whim: Whim) -> Bool {
  show(edit world, whim.year)
  if whim.is_pestilence {
    nearest = world.country().villages.min_by(village => (village.green - whim.place).length())
    world.strike(nearest?.green else whim.place) catch _ { return false }
    return true
  }

  if whim.is_exchange {
    exchange_near(edit world, whim.place) catch _ { return false }
    return true
  }

  brush = whim.brush else {
    world.found(whim.place) catch _ { return false }
    return true
  }

  world.paint(brush, whim.place, whim.place) catch _ { return false }
  show(edit world, whim.second_year)
  world.paint(brush, whim.place, whim.place + 20, goes_on: true) catch _ {}
  true
}

// They're the same today, and go on being so.
pub fn expect_same_history(take one: World, take other: World) {
  for _ in 0..2 {
    (a, b) = (one.country(), other.country())
    expect a.year == b.year and a.terrain == b.terrain and a.villages == b.villages
    expect a.land == b.land and a.people.households == b.people.households
    later = a.year + 40
    show(edit one, later)
    show(edit other, later)
  }
}

test "after any acts, Undo leaves the history that there would have been without them" {
  set_time_limit(3m)
  var rng = random.new(each(0..30)), world = World.sample(), copies = List<(World, Int)>()
  for turn in 0..14 {
    if turn < 7 and rng.chance(0.8) {
      whim = Whim(edit rng)
      show(edit world, whim.year + rng.below(50))
      before = copy world
      if indulge(edit world, whim) { copies.push((before, whim.year)) }
    } else {
      expect world.undo() == not copies.is_empty()
      (before, year) = copies.pop() else continue
      expect world.past.year == year and world.wanted_year() == year
      expect_same_history(world, before)
    }

    expect world.can_undo() == not copies.is_empty()
  }
}

test "after any acts, refusals and undoing, a country that's reopened is the one that was left" {
  set_time_limit(3m)
  var rng = random.new(each(0..30)), world = World.sample()
  if rng.chance(0.5) { world.start_over(rng.below(1_000_000)) }
  for _ in 0..3 {
    for _ in 0..5 {
      _ = if rng.chance(0.2) { world.undo() } else { indulge(edit world, Whim(edit rng)) }
    }

    show(edit world, rng.between(800, 1150))
    record = json.decode<Record>(json.encode(world.record()))
    again = World.reopen(record, world.years()) else panic("it should be lived again")
    expect Report.of(again) == Report { ..Report.of(world), can_undo: false, descent: none }
    expect_same_history(again, world)
  }
}

test "after any acts and undoing, each year is drawn on the ground that its strokes had made" {
  set_time_limit(3m)
  var rng = random.new(each(0..30)), world = World.sample()
  for _ in 0..10 {
    _ = if rng.chance(0.2) { world.undo() } else { indulge(edit world, Whim(edit rng)) }
    for _ in 0..4 {
      var expected = Terrain(7)
      for entry in world.record().entries {
        if entry.year <= world.past.year and entry.act is :paint(brush, from, to) {
          expected.paint(brush, from, to)
        }
      }

      expect world.ground() == expected

      // The picture has to be told if the ground is different.
      (edition, year) = (world.edition.ground, 800 + rng.below(9) * 40 - rng.below(2))
      show(edit world, year)
      expect world.ground() == expected or world.edition.ground != edition
    }
  }
}

test "a touch in the river founds nothing, and leaves nothing to undo" {
  var world = World.sample()
  river =
    world.ground().wet_places_near(vec2(440, 205), 8).min_by(at => world.ground().at(at).shore)
  expect world.found(river else panic("the river is there")) fails Objection.too_wet
  expect not world.can_undo()
}

test "a hamlet is founded on the bank that was touched" {
  var world = World.sample()
  world.found(vec2(440, 200))
  expect (world.country().villages[3].green - vec2(439, 179)).length() < 1
}

// A save has only the acts, so any change to this would change the countries that people have kept.
test "the opening country has the history that it had before there was any pestilence" {
  var world = World.sample()
  show(edit world, 1800)
  expect world.country().land.deeds.size == 39_895 and fingerprint(world.country()) == 486_921_335
}
