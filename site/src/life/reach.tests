// Junctions 0, 1, 2 and 3 make a ring, whose last side is the longest. Nothing leads to 4.
fn ring() -> Paths {
  var from = List.filled(5, List<Path>())
  for (a, b, length) in [(0, 1, 10), (1, 2, 10), (2, 3, 10), (3, 0, 24)] {
    from[a].push(Path { to: b, length })
    from[b].push(Path { to: a, length })
  }

  Paths { from }
}

test "the walk is by the shortest way through the woods, if there's a way at all" {
  var land = Register()
  _ = land.add_green(0, 0, 800)
  reach = Reach(ring(), land, 0)
  expect List.filled_by(5, junction => reach.walk_to(junction)) == [0, 15, 30, 36, none]
}

test "once a lane is cut, the next one branches off it" {
  var land = Register()
  _ = land.add_green(0, 0, 800)
  _ = Reach(ring(), land, 0).lay_lane(edit land, 2, 801)
  end = Reach(ring(), land, 0).lay_lane(edit land, 3, 802)
  expect land.ways.way_home(end).map(id => land.ways.points[id].junction) == [3, 2, 1, 0]
  expect land.ways.points.size == 4 and land.ways.points[end].walk == 30
}

test "a village doesn't set out from another's green" {
  var land = Register()
  _ = land.add_green(0, 0, 800)
  _ = land.add_green(2, 1, 800)
  expect Reach(ring(), land, 1).walk_to(0) == 30
}

test "a junction on a lane is reached by that lane, even where the woods are a shorter way" {
  var land = Register()
  green = land.add_green(0, 0, 800)
  _ = land.add_lane(green, 1, 50, 801)
  reach = Reach(ring(), land, 0)
  expect List.filled_by(4, junction => reach.walk_to(junction)) == [0, 50, 51, 36]
}
