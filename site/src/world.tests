import json
import random { Rng }
import ./draw/clearings
import ./draw/fields
import ./draw/figures
import ./draw/hedges
import ./draw/highlights
import ./draw/houses
import ./draw/platforms
import ./helpers/countries { middle_of }
import ./helpers/places { east_field, north_field }
import ./helpers/registers { past_in }
import ./helpers/worlds { fingerprint, sample_in, show }
import ./life/country { Objection }
import ./report { Report }

// Something that a viewer might try. A pestilence comes to the village that's nearest to its place,
// and an exchange is of the two nearest fields.
type Whim = found(Vec2) | paint(Stroke) | strike(near: Vec2) | exchange(near: Vec2)

// Two dabs, which meet at `via`. The year may be dragged to a `second_year` between them.
data Stroke { brush: Brush, from: Vec2, via: Vec2, to: Vec2, second_year: Int? }

// It may be a little way off the map.
fn any_place(edit rng: Rng) -> Vec2 {
  (x, y) = rng.float32_pair()
  vec2(x * 540 - 14, y * 340 - 10)
}

fn dragged_from(place: Vec2, edit rng: Rng) -> Vec2 {
  (x, y) = rng.float32_pair()
  place + vec2(x, y) * 90 - 45
}

// There are only a few, so that acts often share one.
fn any_year(edit rng: Rng) -> Int { 800 + rng.below(8) * 40 }

fn any_whim(edit rng: Rng) -> Whim {
  place = any_place(edit rng)
  match rng.below(10) {
    0..=1 => :found(place)
    2..=3 => :strike(place)
    4..=5 => :exchange(place)
    else => {
      via = if rng.chance(0.5) { place } else { dragged_from(place, edit rng) }
      :paint(Stroke {
        brush: Brush.all[rng.below(Brush.all.size)],
        from: place,
        via,
        to: dragged_from(via, edit rng),
        second_year: if rng.chance(0.2) { any_year(edit rng) } else { none },
      })
    }
  }
}

// Tries it in the year that's shown. Returns false if it was wholly refused.
fn indulge(edit world: World, whim: Whim) -> Bool {
  before = world.edition.ground
  carry_out(edit world, whim) catch _ {
    // A stroke may have changed the ground before it's refused.
    return whim is :paint(_) and world.edition.ground != before
  }

  true
}

fn carry_out(edit world: World, whim: Whim) {
  match whim {
    :found(place) => world.found(place)
    :paint(Stroke { brush, from, via, to, second_year }) => {
      world.paint(brush, from, via)
      if second_year is some(year) { show(edit world, year) }
      world.paint(brush, via, to, goes_on: true)
    }
    :strike(place) => {
      nearest = world.country().villages.min_by(village => (village.green - place).length())
      world.strike(nearest?.green else place)
    }
    :exchange(place) => {
      middles = world.past.fields().map(id => middle_of(world.country(), id))
      [one, other, ..] = middles.sorted_by(at => (at - place).length()) else fail Objection.no_field
      world.touch(one)
      world.exchange(world.touched?.ridge else fail Objection.no_field, other)
    }
  }
}

// Undoes the latest act, or tries another in any year.
fn act_or_undo(edit world: World, edit rng: Rng) {
  if rng.chance(0.2) {
    _ = world.undo()
  } else {
    show(edit world, any_year(edit rng))
    _ = indulge(edit world, any_whim(edit rng))
  }
}

// They're the same today, and go on being so.
fn expect_same_history(take one: World, take other: World) {
  for _ in 0..2 {
    (a, b) = (one.country(), other.country())
    expect a.year == b.year and a.terrain == b.terrain and a.villages == b.villages
    expect one.churches.all == other.churches.all
    expect a.land == b.land and a.people.households == b.people.households
    later = a.year + 40
    show(edit one, later)
    show(edit other, later)
  }
}

test "whatever is done, and in whichever year, the world can be described and drawn" {
  set_time_limit(3m)
  var rng = random.new(each(1, 2, 3, 4)), world = World.sample(), refusals = 0
  for _ in 0..80 {
    match rng.below(23) {
      0 => world.start_over(rng.below(1_000_000))
      1..=4 => world.touch(any_place(edit rng))
      5..=9 => world.go_to(rng.between(780, 1150))
      else => if not indulge(edit world, any_whim(edit rng)) { refusals += 1 }
    }

    frames = rng.between(0, 20)
    for _ in 0..frames { world.step(0.1, Settings { pace: :fast }) }

    (country, past, report) = (world.country(), world.past, Report.of(world))
    expect past.year <= country.year

    // A year that's asked for isn't shown until the next frame.
    if frames > 0 { expect past.year <= world.wanted_year() }

    // Nothing is left over from a history that has been rewritten.
    fresh = past_in(country.land, past.year)
    expect past.fields() == fresh.fields() and fresh.ridges.starts_with(past.ridges)

    expect houses.houses(country, world.churches.all, past.year).count(house => house.has_hearth)
      == report.households
    expect fields.ridge_looks(country, past)
        .count(it => it.width > 0 and it.position == 0 and not it.is_pasture)
      == report.fields
    expect highlights.highlights(country, past, world.touched?.ridge).is_empty()
      == (report.descent is none)
    _ = (
      clearings.clearings(country, world.churches.all, past),
      hedges.hedges(country, past),
      figures.figures(country, past, 9),
      platforms.platforms(country, past.year),
    )
  }

  expect 0 < refusals < 40
}

test "a stream is cut as far as it can go" {
  var world = World.sample()
  (start, green) = (vec2(490, 140), world.country().villages[1].green)
  expect world.paint(:stream, start, green) fails _
  expect world.country().terrain.at(start.mix(green, 0.02)).shore < 0.5
  expect world.country().terrain.at(green).shore > 3
}

test "a stroke that's been refused paints nothing more, even where it safely could" {
  var world = World.sample()
  (green, woods) = (world.country().villages[0].green, vec2(60, 250))
  expect world.paint(:stream, green, green) fails Objection.too_near_village
  expect world.paint(:stream, woods, woods, goes_on: true) succeeds
  expect world.country().terrain == World.sample().country().terrain
}

test "after any acts, Undo leaves the history that there would have been without them" {
  set_time_limit(3m)
  var rng = random.new(each(0..30)), world = World.sample(), copies = List<(World, Int)>()
  for turn in 0..14 {
    if turn < 7 and rng.chance(0.8) {
      year = any_year(edit rng)
      show(edit world, year + rng.below(50))
      before = copy world
      show(edit world, year)
      if indulge(edit world, any_whim(edit rng)) { copies.push((before, year)) }
    } else {
      expect world.undo() == not copies.is_empty()
      (before, year) = copies.pop() else continue
      expect world.past.year == year and world.wanted_year() == year
      expect_same_history(world, before)
    }

    expect world.can_undo() == not copies.is_empty()
  }
}

test "after any acts, refusals and undoing, a country that's reopened is the one that was left" {
  set_time_limit(3m)
  var rng = random.new(each(0..30)), world = World.sample()
  if rng.chance(0.5) { world.start_over(rng.below(1_000_000)) }
  for _ in 0..3 {
    for _ in 0..5 { act_or_undo(edit world, edit rng) }
    show(edit world, rng.between(800, 1150))
    record = json.decode<Record>(json.encode(world.record()))
    again = World.reopen(record, world.years()) else panic("it should be lived again")
    expect Report.of(again)
      == Report { ..Report.of(world), can_undo: false, step_cue: 0, descent: none }
    expect_same_history(again, world)
  }
}

test "after any acts and undoing, each year is drawn on the ground that its strokes had made" {
  set_time_limit(3m)
  var rng = random.new(each(0..30)), world = World.sample()
  for _ in 0..10 {
    act_or_undo(edit world, edit rng)
    for _ in 0..4 {
      var expected = Terrain(7)
      for entry in world.record().entries {
        if entry.year <= world.past.year and entry.act is :paint(brush, from, to) {
          expected.paint(brush, from, to)
        }
      }

      expect world.ground() == expected

      // The picture has to be told if the ground is different.
      (edition, year) = (world.edition.ground, 800 + rng.below(9) * 40 - rng.below(2))
      show(edit world, year)
      expect world.ground() == expected or world.edition.ground != edition
    }
  }
}

test "a touch in the river founds nothing, and leaves nothing to undo" {
  var world = World.sample()
  river =
    world.ground().wet_places_near(vec2(440, 205), 8).min_by(at => world.ground().at(at).shore)
  expect world.found(river else panic("the river is there")) fails Objection.too_wet
  expect not world.can_undo()
}

test "a hamlet is founded on the bank that was touched" {
  var world = World.sample()
  world.found(vec2(440, 200))
  expect (world.country().villages[3].green - vec2(439, 179)).length() < 1
}

// A save has only the acts, so any change to this would change the countries that people have kept.
test "the opening country has the history that it had before there was any pestilence" {
  var world = World.sample()
  show(edit world, 1800)
  expect world.country().land.deeds.size == 39_895 and fingerprint(world.country()) == 486_921_335
}

// How many times the marked step is asked for, as the world comes to the year that's wanted.
fn cues_given(edit world: World) -> Int {
  before = world.edition.marked_step
  for _ in 0..10 {
    world.step(0.0, Settings {})
    if world.past.year != world.wanted_year() { expect world.edition.marked_step == before }
  }

  world.edition.marked_step - before
}

test "a touch, a slide or an exchange asks for the marked step once, when its year is shown" {
  var world = sample_in(1400)
  world.slide_to(1500)
  expect cues_given(edit world) == 1
  world.touch(north_field)
  expect cues_given(edit world) == 1

  ridge = world.touched?.ridge else panic("it has been cleared")
  world.begin_exchange()
  expect world.exchange(ridge, vec2(70, 175)) fails Objection.no_field
  expect cues_given(edit world) == 0 and world.touched == Touched { ridge }
  world.exchange(ridge, east_field)
  expect cues_given(edit world) == 1
  world.go_to(1600)
  expect cues_given(edit world) == 0
}
