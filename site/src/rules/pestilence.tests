import ../helpers/registers { pasture_in, strip, strips_of }

// Furlongs whose ridges are each of 10 perches. Each has a list of its fields, as an owner and a
// width.
fn laid_out(furlongs: [List<(Size, Size)>]) -> Register {
  var land = Register(), edge = 0
  green = land.add_green(0, 0, 800)
  for fields in furlongs {
    _ = land.add_furlong(List.filled(fields.sum(((_, width)) => width), 10), 0, green)
    for (owner, width) in fields {
      land.clear(strip(edge, edge + width), owner, 801)
      edge += width
    }
  }

  land
}

fn numbers(count: Int) -> List<Size> { List.filled_by(count, id => id) }

test "half die, rounded up, and those with least land first" {
  land = laid_out([[(0, 9), (1, 2), (2, 8), (3, 3), (4, 7), (5, 4), (6, 6), (7, 5), (8, 10)]])
  expect survivors_of(land, numbers(9)) == [0, 2, 4, 8]
  expect survivors_of(land, numbers(8)) == [0, 2, 4, 6]
}

test "of two with the same land, or with none, the older dies" {
  expect survivors_of(laid_out([[(0, 2)]]), numbers(8)) == [0, 5, 6, 7]
}

test "nobody stays in a village of seven households or fewer" {
  expect survivors_of(laid_out([[(0, 2)]]), numbers(each(0..8))) == []
}

test "furlongs go to grass whole, until the plowland is no more than the survivors held" {
  (dead_width, pasture) = each((2, 1), (3, 3))
  var land = laid_out([[(0, dead_width), (1, 6)], [(1, 2)], [(1, 5)]])
  settle_land(edit land, [0], [1], [1, 0, 2], 900)
  expect pasture_in(land).size == pasture and land.tenure_of(land.ridges.size - 1) == :plowland(1)
}

test "nothing goes to grass if the dead had no land, and all of it if nobody is left" {
  var land = laid_out([[(1, 2), (2, 3)], [(1, 4)]])
  settle_land(edit land, [0], [1, 2], [0, 1], 900)
  expect land.deeds.size == 3

  settle_land(edit land, [1, 2], [], [0, 1], 901)
  expect pasture_in(land) == [3, 4, 5]
}

test "a furlong that's already pasture doesn't count again" {
  var land = laid_out([[(0, 9)], [(0, 2), (1, 2)], [(1, 5)]])
  land.put_to_grass(0, 850)
  settle_land(edit land, [0], [1], [0, 1, 2], 900)
  expect pasture_in(land) == [4, 5, 6] and strips_of(land, 1) == [(13, 18)]
}

// After the first furlong has gone, 1 and 2 each hold 20 perches. The field of 80 goes to the
// older, and then both of 30 go to 2, who has 50 after the first.
test "the dead's fields go whole, largest first, to whoever then holds least, and are joined" {
  var land = laid_out([[(2, 14)], [(0, 3), (2, 2), (0, 8), (1, 2), (3, 3)]])
  settle_land(edit land, [0, 3], [1, 2], [0, 1], 900)
  expect land.deeds[6..].map(deed => (deed.cause, deed.tenure)) == [
    (:grassed(0), :pasture),
    (:taken_up(3), :plowland(1)),
    (:taken_up(1), :plowland(2)),
    (:taken_up(5), :plowland(2)),
    (:joined(7, 4), :plowland(1)),
    (:joined(8, 2), :plowland(2)),
  ]
  expect strips_of(land, 1) == [(19, 29)] and strips_of(land, 2) == [(14, 19), (29, 32)]
}
