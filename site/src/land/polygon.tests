import ./terrain { is_near }

const oblong = Polygon.rectangle(vec2(10, 20), vec2(50, 40))

test "a polygon knows its area, its breadth and what's inside it" {
  expect oblong.area() == 800 and oblong.breadth(vec2(1, 0)) == 40
  expect oblong.distance_to(vec2(13, 30)) == -3 and oblong.distance_to(vec2(30, 45)) == 5
}

test "clipping keeps the near part, which may be all or nothing" {
  expect oblong.clip(vec2(1, 0), 20).area() == 200
  expect oblong.clip(vec2(1, 0), 99) == oblong and oblong.clip(vec2(1, 0), 10).corners == []
  expect is_near(oblong.inset(1).area(), 38 * 18)
}

test "a chord runs from side to side" {
  expect oblong.chord(vec2(0, 25), vec2(1, 0)) == (10, 50)
  expect oblong.chord(vec2(20, 25), vec2(0, -1)) == (-15, 5)
}
