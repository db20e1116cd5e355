import ../helpers/terrains { is_near }

const oblong = Polygon.rectangle(vec2(10, 20), vec2(50, 40))

test "a polygon knows its area, its breadth and what's inside it" {
  expect oblong.area() == 800 and oblong.breadth(vec2(1, 0)) == 40
  expect oblong.distance_to(vec2(13, 30)) == -3 and oblong.distance_to(vec2(30, 45)) == 5
}

test "outside a polygon, the distance is to the nearest place on its edge" (
  slant: u8,
  x: u8,
  y: u8,
) {
  cut = shading.direction(F32(slant) / 40)
  piece = oblong.clip(cut, vec2(30, 30).dot(cut))
  place = vec2(F32(x), F32(y)) / 3
  if piece.distance_to(place) <= 0 { return }

  edge = piece.sides().flat_map(it => List.filled_by(200, k => it.from.mix(it.to, F32(k) / 200)))
  nearest = edge.min_by(at => (at - place).length()) else panic("half of the oblong is left")
  expect is_near(piece.distance_to(place), (nearest - place).length(), within: 0.12)
}

test "clipping keeps the near part, which may be all or nothing" {
  expect oblong.clip(vec2(1, 0), 20).area() == 200
  expect oblong.clip(vec2(1, 0), 99) == oblong and oblong.clip(vec2(1, 0), 10).corners == []
  expect is_near(oblong.inset(1).area(), 38 * 18)
}

test "a chord runs from side to side" {
  expect oblong.chord(vec2(0, 25), vec2(1, 0)) == (10, 50)
  expect oblong.chord(vec2(20, 25), vec2(0, -1)) == (-15, 5)
}
