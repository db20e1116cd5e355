// What's reported of the opening country after a pestilence. The figures are the owner's.
import shading { vec2 }
import ./life/country { Objection }
import ./life/descent { Step }
import ./rules/holdings { perches_of }
import ./viewer { middle_of, sample_in }
import ./world { fingerprint, hold, show }

pub const woolley = vec2(160, 103)
pub const bramstead = vec2(345, 85)
pub const fernden = vec2(263, 213)

pub fn struck_in(year: Int, greens: [Vec2]) -> World {
  var world = sample_in(year)
  for green in greens {
    world.strike(green) catch _ { panic("it should be inhabited") }
  }

  world
}

fn summary(world: World) -> Text { Report.of(world).summary() }

fn descent_at(edit world: World, place: Vec2) -> Descent {
  world.touch(place)
  Report.of(world).descent else panic("it should have been cleared")
}

test "the Black Death leaves seven of Woolley's households, and 23 furlongs of pasture" {
  (before, after) = (sample_in(1349), struck_in(1349, [woolley]))
  expect summary(before) == "81 households · 1,036 fields · 538 acres"
  expect summary(after) == "73 households · 846 fields · 459 acres · 78 acres of pasture"

  (land, survivors) = (after.country().land, after.country().people.of_village(0))
  expect before.country().people.of_village(0).size == 15 and survivors.size == 7
  expect survivors.sum(id => perches_of(before.country().land, id)) == 16_042
  held = survivors.map(id => perches_of(land, id))
  expect held.sum() == 15_578 and held.min() == 2222 and held.max() == 2233

  grassed = Set.of(land.fields_of(none).map(id => land.ridges[land.deeds[id].strip.from].furlong))
  expect grassed.size == 23 and after.country().frontier.assarts.count(it => it.village == 0) == 48

  var earlier = after
  show(edit earlier, 1348)
  expect summary(earlier) == "82 households · 1,036 fields · 538 acres"
}

test "a descent tells of a field that was taken up, and of one that went to grass" {
  var world = struck_in(1349, [woolley])
  field = descent_at(edit world, vec2(195, 105))
  expect field.owner == "Amice Ashdown" and field.area == 199
  expect field.steps[0] is Step { year: 1349, event: "Taken up by Amice Ashdown", .. }
  expect field.steps[0].note == "After Agnes Ashdown died of the pestilence"

  pasture = descent_at(edit world, vec2(232, 110))
  expect pasture is Descent { owner: none, village: "Woolley", area: 339, .. }
  expect pasture.steps[0] is Step { year: 1349, event: "Went to grass", .. }
  expect pasture.steps[0].note == "Held until then by Adam Webb"
  expect pasture.steps[pasture.steps.size - 1].event.starts_with("Cleared by ")
  people = copy world.country().people
  expect people.of_village(0).any(id => people.households[id].name() == "Adam Webb")

  show(edit world, 1348)
  expect descent_at(edit world, vec2(232, 110))
    is Descent { owner: some("Adam Webb"), area: 339, .. }
}

test "the first pasture that Woolley plows again is William Barley's old field, for 28 days" {
  var world = struck_in(1349, [woolley])
  offers = world.country().frontier.offers(world.country().land, 0)
  show(edit world, 1800)
  first = world.country().land.deeds.find_where(deed => deed.cause is :plowed_again(_))
    else panic("some should have been plowed")
  :plowed_again(pasture) = world.country().land.deeds[first].cause else panic("it was just found")
  expect offers.filter(offer => offer.pasture == pasture).map(offer => offer.toil) == [28]

  place = middle_of(world.country(), first)
  expect (place - vec2(70, 128)).length() < 2
  steps = descent_at(edit world, place).steps
  at = steps.find_where(step => step.deed == first) else panic("it's in the descent")
  expect steps[at].event.starts_with("Plowed again by ")
  expect steps[at].note == "55 perches won back from pasture"
  expect steps[at + 1]
    is Step { year: 1349, event: "Went to grass", note: "Held until then by William Barley", .. }
}

test "sand that's painted in the same year decides which furlongs go to pasture" {
  var world = sample_in(1349)
  hold(edit world, :sand, vec2(200, 115), 6s)
  world.strike(woolley)
  expect descent_at(edit world, vec2(200, 115)).owner is none
  expect descent_at(edit world, vec2(195, 105)).owner is none
}

test "a village of seven is deserted for good, and one of eight lives on" {
  var world = sample_in(900)
  expect world.country().villages[..2].map(village => village.houses_in(900)) == [8, 7]
  world.strike(bramstead)
  expect summary(world) == "15 households · 77 fields · 59 acres · 29 acres of pasture"
  world.strike(woolley)
  expect summary(world) == "11 households · 58 fields · 49 acres · 39 acres of pasture"
  expect Report.of(world).signposts.map(it => it.deserted) == [none, 900, none]

  show(edit world, 1800)
  expect descent_at(edit world, vec2(382, 98))
    is Descent { owner: none, village: "Bramstead", area: 330, .. }
  (land, assarts) = (copy world.country().land, copy world.country().frontier.assarts)
  expect every deed in land.deeds {
    assarts[land.ridges[deed.strip.from].furlong].village != 1 or deed.year <= 900
  }

  expect world.country().people.of_village(1) == []
  expect world.paint(:stream, bramstead, bramstead) fails Objection.too_near_village
  show(edit world, 899)
  expect Report.of(world).signposts.all(it => it.deserted is none)
}

test "the years go on with nobody left, and a later hamlet takes none of the pasture" {
  var world = struck_in(850, [woolley, bramstead, fernden])
  expect summary(world) == "0 households · 0 fields · 0 acres · 46 acres of pasture"
  pasture = world.country().land.fields_of(none)

  show(edit world, 1000)
  expect world.found(bramstead) fails Objection.too_near_village
  world.found(vec2(60, 250))
  show(edit world, 1800)
  expect Report.of(world).year == 1800 and Report.of(world).fields > 100
  expect world.country().land.fields_of(none) == pasture
}

test "a hamlet that's struck as it's founded leaves no pasture, but the forest isn't unbroken" {
  expect summary(struck_in(800, [woolley, bramstead, fernden]))
    == "0 households · 0 fields · 0 acres"
}

test "a pestilence is refused twice in a year, away from any inhabited village, and in 1800" {
  var world = struck_in(1349, [woolley])
  show(edit world, 1400)
  show(edit world, 1349)
  expect world.strike(woolley) fails Objection.already_struck
  expect world.strike(vec2(60, 250)) fails Objection.nobody_there
  green = world.country().villages[1].green
  expect world.strike(green + vec2(0, 17.1)) fails Objection.nobody_there
  expect world.country().year == 1400
  expect world.strike(green + vec2(0, 16.9)) succeeds

  // Woolley has seven households, so this is the end of it.
  show(edit world, 1350)
  expect world.strike(woolley) succeeds
  show(edit world, 1351)
  expect world.strike(woolley) fails Objection.nobody_there
  show(edit world, 1800)
  expect world.strike(fernden) fails Objection.too_late
}

test "a pestilence that's undone leaves the history that there always was" {
  var world = struck_in(1349, [woolley])
  show(edit world, 1500)
  expect world.undo()
  show(edit world, 1800)
  expect summary(world) == "63 households · 1,159 fields · 570 acres"
  expect fingerprint(world.country()) == 486_921_335
}
