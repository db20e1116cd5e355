import ../helpers/registers { strip, strips_of, two_furlongs }

fn perches(land: Register, owner: Size) -> Int {
  land.fields_of(owner).sum(field => land.area_of(land.deeds[field].strip))
}

test "two heirs halve a single field, and the neighbor keeps his" {
  var land = two_furlongs()
  land.clear(strip(8, 14), 1, 801)
  land.clear(strip(14, 16), 9, 802)
  bequeath(edit land, 1, [2, 3], 830)

  expect strips_of(land, 2) == [(8, 11)] and strips_of(land, 3) == [(11, 14)]
  expect strips_of(land, 1) == [] and strips_of(land, 9) == [(14, 16)]
}

test "a field that's too narrow to split goes whole to the eldest" {
  var land = two_furlongs()
  land.clear(strip(8, 11), 1, 801)
  bequeath(edit land, 1, [2, 3, 4], 830)
  expect strips_of(land, 2) == [(8, 11)] and perches(land, 3) == 0 and perches(land, 4) == 0
}

test "a wide field is cut so as to even out the narrow ones" {
  var land = two_furlongs()
  land.clear(strip(8, 14), 1, 801)
  land.clear(strip(14, 16), 1, 802)
  bequeath(edit land, 1, [2, 3], 830)
  expect (perches(land, 2), perches(land, 3)) == (160, 160)
}

test "a sole heir takes every field as it is" {
  var land = two_furlongs()
  land.clear(strip(0, 8), 1, 801)
  land.clear(strip(8, 16), 1, 802)
  bequeath(edit land, 1, [2], 830)
  expect strips_of(land, 2) == [(0, 8), (8, 16)]
}

test "someone with no land leaves nothing" {
  var land = two_furlongs()
  bequeath(edit land, 1, [2, 3], 830)
  expect land.deeds.is_empty()
}

test "a marriage joins the fields that lie side by side, and only those" {
  var land = two_furlongs()
  land.clear(strip(8, 10), 1, 801)
  land.clear(strip(10, 12), 2, 801)
  land.clear(strip(12, 14), 3, 801)
  land.clear(strip(14, 16), 2, 801)
  marry(edit land, 2, 1, 820)
  expect strips_of(land, 1) == [(8, 12), (14, 16)] and strips_of(land, 3) == [(12, 14)]
}

test "an exchange swaps two whole fields, and then joins all that lie side by side" {
  var land = two_furlongs()
  for (from, owner) in [(2, 1), (4, 1), (6, 3), (8, 2), (10, 1), (12, 2), (14, 3)] {
    land.clear(strip(from, from + 2), owner, 801)
  }

  land.clear(strip(0, 2), 2, 801)
  exchange(edit land, 11, 1, 820)
  expect strips_of(land, 1) == [(0, 6)] and strips_of(land, 2) == [(8, 14)]
  expect strips_of(land, 3) == [(6, 8), (14, 16)]
  expect land.deeds[8..10].map(deed => deed.cause) == [:exchanged(4, 7), :exchanged(7, 4)]
}

test "two fields that lie side by side are still two after they're exchanged" {
  var land = two_furlongs()
  land.clear(strip(8, 10), 1, 801)
  land.clear(strip(10, 16), 2, 801)
  exchange(edit land, 9, 10, 820)
  expect strips_of(land, 1) == [(10, 16)] and strips_of(land, 2) == [(8, 10)]
}

type Width = Size where 2 <= it <= 12
type HeirCount = Size where 1 <= it <= 4

test "no two shares differ by more than the largest field" (widths: List<Width>, count: HeirCount) {
  expect_fair_shares(widths, count)
}

// The odd ridge of each field once went to the same heir.
test "many fields of an odd width are shared fairly" {
  expect_fair_shares([3, 9, 9, 9, 9, 9, 9, 9, 9, 9], 2)
}

test "of two unequal halves, the larger goes to the heir who has less" {
  var land = two_furlongs()
  land.clear(strip(2, 4), 1, 801)
  land.clear(strip(4, 8), 1, 802)
  bequeath(edit land, 1, [2, 3], 830)
  expect strips_of(land, 2) == [(2, 4), (4, 6)] and strips_of(land, 3) == [(6, 8)]
}

test "unequal halves are shared the same way when the larger comes first" {
  var land = Register()
  green = land.add_green(0, 0, 800)
  _ = land.add_furlong([10, 10, 20, 20, 15, 15], 0, green)
  land.clear(strip(0, 2), 1, 801)
  land.clear(strip(2, 6), 1, 802)
  bequeath(edit land, 1, [2, 3], 830)
  expect strips_of(land, 2) == [(0, 2), (4, 6)] and strips_of(land, 3) == [(2, 4)]
}

test "a field isn't cut for the sake of one perch" {
  var land = Register()
  green = land.add_green(0, 0, 800)
  _ = land.add_furlong([33, 33, 34, 25, 25, 25, 26], 0, green)
  land.clear(strip(0, 3), 1, 801)
  land.clear(strip(3, 7), 1, 802)
  bequeath(edit land, 1, [2, 3], 830)
  expect (perches(land, 2), perches(land, 3)) == (100, 101)
}

fn expect_fair_shares(widths: [Width], count: HeirCount) {
  var land = Register(), edge = 0
  green = land.add_green(0, 0, 800)
  _ = land.add_furlong(List.filled_by(widths.sum() + 2, ridge => 20 + ridge % 23), 0, green)
  for width in widths {
    land.clear(strip(edge, edge + width), 0, 801)
    edge += width
  }

  whole = perches(land, 0)
  largest = land.deeds.map(deed => land.area_of(deed.strip)).max() else 0
  heirs: List<Size> = List.filled_by(count, k => k + 1)
  bequeath(edit land, 0, heirs, 830)

  shares = heirs.map(heir => perches(land, heir)).sorted()
  expect shares.sum() == whole
  expect shares[count - 1] - shares[0] <= largest
}
