test "each branch leads home to its own green, and adds up the walk" {
  var ways = Ways()
  (ash, elm) = (ways.add_green(10, 0, 800), ways.add_green(20, 1, 800))
  fork = ways.extend(ash, 11, 30, 801)
  elm_lane = ways.extend(elm, 11, 7, 802)
  (left, right) = (ways.extend(fork, 12, 5, 803), ways.extend(fork, 13, 8, 804))

  expect ways.way_home(left) == [left, fork, ash]
  expect ways.way_home(elm_lane) == [elm_lane, elm]
  expect ways.way_home(ash) == [ash]
  expect (ways.points[left].walk, ways.points[right].walk) == (35, 38)
}
