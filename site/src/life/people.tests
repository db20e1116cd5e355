import ../helpers/registers { strips_of, two_furlongs }
import ../rules/holdings
import ../rules/register { Strip }

// One furlong of 200 ridges, each of 30 perches. Settler k has cleared a strip of `widths[k]`.
fn settlers_with(widths: [Size], seed: Int = 1) -> (People, Register) {
  var people = People(seed), land = Register(), edge = 0
  green = land.add_green(0, 0, 800)
  _ = land.add_furlong([30; 200], 0, green)
  for id, width in widths {
    people.settle(0, 90, 800)
    land.clear(Strip { from: edge, to: edge + width }, id, 800)
    edge += width
  }

  (people, land)
}

fn heirs_of(width: Size, has_woods: Bool, room: Size) -> List<Household> {
  var (people, land) = settlers_with([width])
  people.pass_on(edit land, 0, has_woods, room, 830)
  expect not people.present.has(0) and land.fields_of(0).is_empty()
  people.present.map(id => people.households[id])
}

test "a large holding raises more heirs than a small one, if the village has room" {
  expect heirs_of(2, false, 9).size == 1
  expect heirs_of(34, true, 9).size == 2
  expect heirs_of(67, false, 9).size == 2 and heirs_of(67, true, 9).size == 3
  expect heirs_of(150, false, 9).size == 3
  expect heirs_of(150, false, 0).size == 1
}

test "heirs have one surname, different names of their own, and equal labor" {
  heirs = heirs_of(150, false, 9)
  expect heirs.all(
    heir => heir.family == heirs[0].family and heir.labor == 30 and heir.began == 830
  )
  expect Set.of(heirs.map(heir => heir.name())).size == 3
  expect heirs.map(heir => heir.founder) == [0, 2, 3]
}

// Each broad field is cut between the two who have least: 18 and 18, then 27 and 9, then 22 and 14.
test "each of three heirs gets a share, and the neighbor keeps his land" {
  var (people, land) = settlers_with([36, 36, 36, 5])
  for settler in [1, 2] { land.convey(settler, 0, 801, :married(settler)) }
  people.pass_on(edit land, 0, false, 9, 830)
  expect [4, 5, 6].map(heir => strips_of(land, heir).sum(((from, to)) => to - from)) == [41, 40, 27]
  expect strips_of(land, 3) == [(108, 113)]
}

test "an heir's fields that lie side by side become one" {
  var (people, land) = settlers_with([4, 5])
  land.convey(1, 0, 801, :married(1))
  people.pass_on(edit land, 0, false, 9, 830)
  expect strips_of(land, 2) == [(0, 9)]
}

// Makes each settler single, and a woman if their number is one of these.
fn make_single(edit people: People, women: [Size]) {
  for id, edit household in people.households {
    (household.is_single, household.is_woman) = (true, women.has(id))
    if not household.is_woman { household.heirs_family = household.family }
  }
}

test "a marriage makes one household, and one field of two that lie together" {
  var (people, land) = settlers_with([4, 5])
  make_single(edit people, [1])
  for _ in 0..50 { people.court(edit land, 801) }

  [couple] = people.present else panic("they should have married")
  expect land.fields_of(couple).map(field => land.deeds[field].strip) == [Strip { from: 0, to: 9 }]
  expect people.households[1 - couple].ends == 801
  expect people.households[couple].heirs_family == people.households[0].family
}

test "nobody marries a brother or a sister, or twice" {
  var (people, land) = settlers_with([4, 5, 6])
  make_single(edit people, [1, 2])
  people.households[1].family = people.households[0].family
  for _ in 0..50 { people.court(edit land, 801) }
  expect people.present.size == 2 and people.households[1].is_single
}

test "cousins may marry, but not two women" {
  are_both_women = each(false, true)
  var (people, land) = settlers_with([4, 5])
  make_single(edit people, if are_both_women { [0, 1] } else { [1] })
  (people.households[1].family, people.households[1].began) = (people.households[0].family, 801)
  for _ in 0..50 { people.court(edit land, 802) }
  expect people.present.size == (if are_both_women { 2 } else { 1 })
}

test "an heir who has found no match in seven years marries someone with no land" {
  var (people, land) = settlers_with([4])
  make_single(edit people, [])
  people.court(edit land, 806)
  expect people.households[0].is_single
  people.court(edit land, 807)
  expect not people.households[0].is_single and people.present == [0]
}

test "a suitor likes best the one whose land marches with his" {
  var asked = 0
  for seed in 0..20 {
    var (people, land) = settlers_with([4, 4, 4, 4], seed: seed)
    make_single(edit people, [0, 2])
    people.households[1].is_single = false
    for _ in 0..50 { people.court(edit land, 801) }

    // Either woman may have asked him first, and then he has moved to her house.
    if not people.present.has(3) { continue }
    expect strips_of(land, 3) == [(8, 16)]
    asked += 1
  }

  expect asked > 2
}

test "the last field of one furlong doesn't march with the first of the next" {
  var land = two_furlongs()
  land.clear(Strip { from: 2, to: 8 }, 0, 801)
  land.clear(Strip { from: 8, to: 12 }, 1, 801)
  expect shared_boundaries(land, 0, 1) == 0 and shared_boundaries(land, 1, 0) == 0
}

type Holder = Size where it <= 2

test "two households share as many boundaries as their marriage would plow out" (
  holders: [Holder; 8],
) {
  var land = two_furlongs()
  for pair in [1, 0, 2, 3, 4, 5, 6, 7] {
    land.clear(Strip { from: pair * 2, to: pair * 2 + 2 }, holders[pair], 801)
  }

  for holder in 0..2 { holdings.join_fields(edit land, holder, 801) }
  (shared, apart) = (shared_boundaries(land, 0, 1), land.fields_of(0) + land.fields_of(1))
  holdings.marry(edit land, 1, 0, 802)
  expect shared == apart.size - land.fields_of(0).size
}
