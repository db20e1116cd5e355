import ../helpers/registers { pasture_in, strip, strips_of, two_furlongs }

test "clearing begins at the gate and spreads to either side" {
  var register = two_furlongs()
  expect not register.can_clear(strip(0, 2)) and not register.can_clear(strip(4, 6))
  register.clear(strip(2, 4), 7, 801)

  expect register.can_clear(strip(0, 2)) and register.can_clear(strip(4, 8))
  expect not register.can_clear(strip(5, 8)) and not register.can_clear(strip(3, 6))
  expect register.tenure_of(3) == :plowland(7) and register.tenure_of(4) == :woodland
  expect register.area_of(strip(2, 4)) == 25
}

test "a strip can't reach into the next furlong, or be entered from it" {
  var register = two_furlongs()
  register.clear(strip(8, 10), 7, 801)
  expect not register.can_clear(strip(6, 8))

  register.clear(strip(2, 6), 7, 801)
  expect not register.can_clear(strip(6, 9)) and not register.can_clear(strip(14, 17))
}

test "a split field can be joined again once it has one owner, and its deeds remain" {
  var register = two_furlongs()
  register.clear(strip(2, 7), 1, 801)
  register.split(0, 4, (2, 3), 830)
  register.join_at(4, 2, 831)
  expect strips_of(register, 2) == [(2, 4)] and strips_of(register, 3) == [(4, 7)]

  register.convey(2, 2, 840, :married(2))
  register.join_at(4, 2, 840)
  expect strips_of(register, 2) == [(2, 7)]
  expect register.deeds.map(deed => deed.cause)
    == [:cleared, :divided(0), :divided(0), :married(2), :joined(1, 3)]
}

test "fields in different furlongs aren't joined" {
  var register = two_furlongs()
  register.clear(strip(2, 8), 1, 801)
  register.clear(strip(8, 12), 1, 802)
  register.join_at(8, 1, 803)
  expect strips_of(register, 1) == [(2, 8), (8, 12)]
  expect register.way_home(9) == [1, 0]
}

test "pasture has no owner, isn't joined or cleared again, and the woods beside it can be cleared" {
  var register = two_furlongs()
  register.clear(strip(2, 4), 1, 801)
  register.clear(strip(4, 6), 1, 802)
  for field in [0, 1] { register.put_to_grass(field, 810) }
  register.join_at(4, 1, 811)
  expect pasture_in(register) == [2, 3] and strips_of(register, 1) == []
  expect register.tenure_of(5) == :pasture and register.tenure_of(6) == :woodland
  expect not register.can_clear(strip(2, 4)) and register.can_clear(strip(6, 8))

  register.plow_again(3, 5, 820)
  register.join_at(4, 5, 821)
  expect pasture_in(register) == [2] and strips_of(register, 5) == [(4, 6)]
  expect register.deeds.map(deed => deed.cause)
    == [:cleared, :cleared, :grassed(0), :grassed(1), :plowed_again(3)]
}
