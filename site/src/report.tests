// What's reported of the opening country after a pestilence or an exchange. The figures are the
// owner's.
import shading { vec2 }
import ./helpers/countries { middle_of }
import ./helpers/places { bramstead, east_field, fernden, north_field, woolley }
import ./helpers/registers { holder, pasture_in }
import ./helpers/worlds { fingerprint, hold, sample_in, show, struck_in }
import ./life/country { Objection }
import ./life/descent { Step }
import ./rules/holdings { perches_of }

fn summary_of(world: World) -> Text { Report.of(world).summary() }

fn descent_at(edit world: World, place: Vec2) -> Descent {
  world.touch(place)
  Report.of(world).descent else panic("it should have been cleared")
}

test "the Black Death leaves seven of Woolley's households, and 23 furlongs of pasture" {
  (before, after) = (sample_in(1349), struck_in(1349, [woolley]))
  expect summary_of(before) == "81 households · 1,036 fields · 538 acres"
  expect summary_of(after) == "73 households · 846 fields · 459 acres · 78 acres of pasture"

  (land, survivors) = (after.country().land, after.country().people.of_village(0))
  expect before.country().people.of_village(0).size == 15 and survivors.size == 7
  expect survivors.sum(id => perches_of(before.country().land, id)) == 16_042
  held = survivors.map(id => perches_of(land, id))
  expect held.sum() == 15_578 and held.min() == 2222 and held.max() == 2233

  grassed = Set.of(pasture_in(land).map(id => land.ridges[land.deeds[id].strip.from].furlong))
  expect grassed.size == 23 and after.country().frontier.assarts.count(it => it.village == 0) == 48

  var earlier = after
  show(edit earlier, 1348)
  expect summary_of(earlier) == "82 households · 1,036 fields · 538 acres"
}

test "a descent tells of a field that was taken up, and of one that went to grass" {
  var world = struck_in(1349, [woolley])
  field = descent_at(edit world, vec2(195, 105))
  expect field.owner == "Amice Ashdown" and field.area == 199
  expect field.steps[0] is Step { year: 1349, event: "Taken up by Amice Ashdown", .. }
  expect field.steps[0].note == "After Agnes Ashdown died of the pestilence"

  pasture = descent_at(edit world, vec2(232, 110))
  expect pasture is Descent { owner: none, village: "Woolley", area: 339, .. }
  expect pasture.steps[0] is Step { year: 1349, event: "Went to grass", .. }
  expect pasture.steps[0].note == "Held until then by Adam Webb"
  expect pasture.steps[pasture.steps.size - 1].event.starts_with("Cleared by ")
  people = copy world.country().people
  expect people.of_village(0).any(id => people.households[id].name() == "Adam Webb")

  show(edit world, 1348)
  expect descent_at(edit world, vec2(232, 110))
    is Descent { owner: some("Adam Webb"), area: 339, .. }
}

test "the first pasture that Woolley plows again is William Barley's old field, for 28 days" {
  var world = struck_in(1349, [woolley])
  offers = world.country().frontier.offers(world.country().land, 0)
  show(edit world, 1800)
  first = world.country().land.deeds.find_where(deed => deed.cause is :plowed_again(_))
    else panic("some should have been plowed")
  :plowed_again(pasture) = world.country().land.deeds[first].cause else panic("it was just found")
  expect offers.filter(offer => offer.parcel == :pasture(pasture)).map(offer => offer.toil) == [28]

  place = middle_of(world.country(), first)
  expect (place - vec2(70, 128)).length() < 2
  steps = descent_at(edit world, place).steps
  at = steps.find_where(step => step.deed == first) else panic("it's in the descent")
  expect steps[at].event.starts_with("Plowed again by ")
  expect steps[at].note == "55 perches won back from pasture"
  expect steps[at + 1]
    is Step { year: 1349, event: "Went to grass", note: "Held until then by William Barley", .. }
}

test "sand that's painted in the same year decides which furlongs go to pasture" {
  var world = sample_in(1349)
  hold(edit world, :sand, vec2(200, 115), 6s)
  world.strike(woolley)
  expect descent_at(edit world, vec2(200, 115)).owner is none
  expect descent_at(edit world, vec2(195, 105)).owner is none
}

test "a village of seven is deserted for good, and one of eight lives on" {
  var world = sample_in(900)
  expect world.country().villages[..2].map(village => village.houses_in(900)) == [8, 7]
  world.strike(bramstead)
  expect summary_of(world) == "15 households · 77 fields · 59 acres · 29 acres of pasture"
  world.strike(woolley)
  expect summary_of(world) == "11 households · 58 fields · 49 acres · 39 acres of pasture"
  expect Report.of(world).signposts.map(it => it.deserted) == [none, 900, none]

  show(edit world, 1800)
  expect descent_at(edit world, vec2(382, 98))
    is Descent { owner: none, village: "Bramstead", area: 330, .. }
  (land, assarts) = (copy world.country().land, copy world.country().frontier.assarts)
  expect every deed in land.deeds {
    assarts[land.ridges[deed.strip.from].furlong].village != 1 or deed.year <= 900
  }

  expect world.country().people.of_village(1) == []
  expect world.paint(:stream, bramstead, bramstead) fails Objection.too_near_village
  show(edit world, 899)
  expect Report.of(world).signposts.all(it => it.deserted is none)
}

test "the years go on with nobody left, and a later hamlet takes none of the pasture" {
  var world = struck_in(850, [woolley, bramstead, fernden])
  expect summary_of(world) == "0 households · 0 fields · 0 acres · 46 acres of pasture"
  pasture = pasture_in(world.country().land)

  show(edit world, 1000)
  expect world.found(bramstead) fails Objection.too_near_village
  world.found(vec2(60, 250))
  show(edit world, 1800)
  expect Report.of(world).year == 1800 and Report.of(world).fields > 100
  expect pasture_in(world.country().land) == pasture
}

test "a hamlet that's struck as it's founded leaves no pasture, but the forest isn't unbroken" {
  expect summary_of(struck_in(800, [woolley, bramstead, fernden]))
    == "0 households · 0 fields · 0 acres"
}

test "a pestilence is refused twice in a year, away from any inhabited village, and in 1800" {
  var world = struck_in(1349, [woolley])
  show(edit world, 1400)
  show(edit world, 1349)
  expect world.strike(woolley) fails Objection.already_struck
  expect world.strike(vec2(60, 250)) fails Objection.nobody_there
  green = world.country().villages[1].green
  expect world.strike(green + vec2(0, 17.1)) fails Objection.nobody_there
  expect world.country().year == 1400
  expect world.strike(green + vec2(0, 16.9)) succeeds

  // Woolley has seven households, so this is the end of it.
  show(edit world, 1350)
  expect world.strike(woolley) succeeds
  show(edit world, 1351)
  expect world.strike(woolley) fails Objection.nobody_there
  show(edit world, 1800)
  expect world.strike(fernden) fails Objection.too_late
}

test "a pestilence that's undone leaves the history that there always was" {
  var world = struck_in(1349, [woolley])
  show(edit world, 1500)
  expect world.undo()
  show(edit world, 1800)
  expect summary_of(world) == "63 households · 1,159 fields · 570 acres"
  expect fingerprint(world.country()) == 486_921_335
}

// Returns the descent that's left open.
fn exchange(edit world: World, one: Vec2, other: Vec2) -> Descent {
  world.touch(one)
  world.exchange(world.touched?.ridge else panic("it should have been cleared"), other)
  Report.of(world).descent else panic("it should stay open")
}

// The holder and area of the field at a place.
fn field_at(edit world: World, place: Vec2) -> Text {
  descent = descent_at(edit world, place)
  "{descent.owner else "pasture"}, {descent.area}"
}

test "Mildred Webb and Leofric Shepherd exchange fields, and each is joined to one beside it" {
  var world = sample_in(1500)
  expect summary_of(world) == "56 households · 1,093 fields · 570 acres"
  expect field_at(edit world, north_field) == "Mildred Webb, 132"
  expect field_at(edit world, east_field) == "Leofric Shepherd, 102"

  his = exchange(edit world, north_field, east_field)
  expect his.owner == "Leofric Shepherd" and his.area == 222
  expect his.holding.sum() == 991 and his.holding.size == 13
  hers = descent_at(edit world, east_field)
  expect hers.owner == "Mildred Webb" and hers.area == 153
  expect hers.holding.sum() == 1937 and hers.holding.size == 25
  expect summary_of(world) == "56 households · 1,091 fields · 570 acres"

  expect his.steps[0] is Step { year: 1500, event: "Joined by Leofric Shepherd", .. }
  expect his.steps[1] is Step { year: 1500, event: "Exchanged, to Leofric Shepherd", .. }
  expect his.steps[1].note == "Given up by Mildred Webb for 102 perches"
  expect hers.steps[1] is Step { year: 1500, event: "Exchanged, to Mildred Webb", .. }
  expect hers.steps[1].note == "Given up by Leofric Shepherd for 132 perches"

  var untouched = sample_in(1500)
  expect his.steps[2..] == descent_at(edit untouched, north_field).steps
  expect hers.steps[2..] == descent_at(edit untouched, east_field).steps
  expect his.steps[his.steps.size - 1].event.starts_with("Cleared by ")

  show(edit world, 1499)
  expect field_at(edit world, north_field) == "Mildred Webb, 132"
}

test "a field that was had by exchange passes to the heirs with the rest" {
  var world = sample_in(1500)
  field = exchange(edit world, north_field, east_field).deed
  leofric = holder(world.country().land.deeds[field])
  show(edit world, 1502)

  land = world.country().land
  expect world.country().people.households[leofric].ends == 1502 and perches_of(land, leofric) == 0
  left = land.deeds.filter(deed => match deed.cause {
    :inherited(parent) | :divided(parent) => land.deeds[parent].tenure == :plowland(leofric)
    else => false
  })

  expect left.all(deed => deed.year == 1502) and left.sum(deed => land.area_of(deed.strip)) == 991
}

test "the boundary still stands between two fields that are exchanged side by side" {
  var world = sample_in(1500)
  (west, east, before) = (vec2(200, 182), vec2(205, 182), copy world.past.ridges)
  expect field_at(edit world, west) == "Edmund Hogg, 195"
  expect field_at(edit world, east) == "Wymark Reeve, 200"

  (one, other) = (exchange(edit world, west, east), descent_at(edit world, east))
  expect one.owner == "Wymark Reeve" and one.holding.sum() == 1718
  expect other.owner == "Edmund Hogg" and other.holding.sum() == 2957
  expect Report.of(world).fields == 1093

  (a, b) = (one.steps[0].strip, other.steps[0].strip)
  between = max(a.from, b.from)
  expect between == min(a.to, b.to) and before[between].boundary?.standing_since is not none
  expect world.past.ridges[between].boundary == before[between].boundary
}

test "an exchange in the past makes three fields one, and Undo brings back the later years" {
  var world = sample_in(1800)
  (martins, edmunds) = (vec2(235, 262), vec2(296, 223))
  show(edit world, 1500)
  expect field_at(edit world, martins) == "Martin Hogg, 226"
  expect field_at(edit world, edmunds) == "Edmund Hogg, 181"

  _ = exchange(edit world, martins, edmunds)
  expect field_at(edit world, edmunds) == "Martin Hogg, 436"
  expect Report.of(world).fields == 1091 and world.country().year == 1500

  expect world.undo() and Report.of(world).fields == 1093
  expect fingerprint(world.country()) == 486_921_335
  show(edit world, 1800)
  expect summary_of(world) == "63 households · 1,159 fields · 570 acres"
}

test "an exchange that's refused says why, and changes and forgets nothing" {
  set_time_limit(2m)
  var world = sample_in(1800)
  expect exchange(edit world, north_field, east_field) fails Objection.too_late

  show(edit world, 1500)
  expect field_at(edit world, vec2(140, 58)).starts_with("Mildred Webb, ")
  expect exchange(edit world, north_field, vec2(140, 58)) fails Objection.same_household
  expect exchange(edit world, north_field, north_field) fails Objection.same_household
  expect exchange(edit world, north_field, vec2(70, 175)) fails Objection.no_field
  expect exchange(edit world, north_field, vec2(-50, 900)) fails Objection.no_field

  // Martin Hogg lives in Fernden.
  expect exchange(edit world, north_field, vec2(235, 262)) fails Objection.other_village
  expect Report.of(world).descent?.owner == "Mildred Webb"

  // In 900, that field's furlong has yet to be marked out.
  show(edit world, 900)
  early = middle_of(world.country(), 0)
  expect exchange(edit world, early, vec2(235, 262)) fails Objection.no_field

  expect not world.can_undo() and world.years().latest == 1800
  expect fingerprint(world.country()) == 486_921_335
}

test "an exchange decides who lives through a pestilence in the same year" {
  var world = sample_in(1349)
  (cuthberts, hildas) = (vec2(129, 139), vec2(139, 94))
  expect field_at(edit world, cuthberts) == "Cuthbert Fowler, 160"
  expect field_at(edit world, hildas) == "Hilda Ashdown, 108"

  (hers, his) = (exchange(edit world, cuthberts, hildas), descent_at(edit world, hildas))
  expect his.holding.sum() == 1851 and hers.holding.sum() == 1928
  (cuthbert, hilda) =
    (holder(world.country().land.deeds[his.deed]), holder(world.country().land.deeds[hers.deed]))

  world.strike(woolley)
  expect not world.country().people.present.has(cuthbert)
  expect perches_of(world.country().land, hilda) == 2225
  expect descent_at(edit world, hildas).steps.any(
    step => step.event == "Taken up by Amice Ashdown"
      and step.note == "After Cuthbert Fowler died of the pestilence"
  )
  expect summary_of(world) == "73 households · 845 fields · 459 acres · 78 acres of pasture"
}

test "pasture can't be exchanged, from either side" {
  var world = struck_in(1349, [woolley])
  (field, pasture) = (vec2(195, 105), vec2(232, 110))
  expect exchange(edit world, field, pasture) fails Objection.is_pasture
  expect exchange(edit world, pasture, field) fails Objection.is_pasture
  expect summary_of(world) == "73 households · 846 fields · 459 acres · 78 acres of pasture"
}
