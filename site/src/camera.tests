test "zooming keeps the same place under the pointer" {
  var camera = Camera {}
  before = camera.place_at(900.0, 200.0)
  camera.follow(Motion { x: 900.0, y: 200.0, scale: 4.0 })
  expect camera.frame().size == vec2(128, 80)
  expect (camera.place_at(900.0, 200.0) - before).length() < 0.01

  (x, y) = camera.pixel_of(before)
  expect (x - 900.0).abs() < 0.5 and (y - 200.0).abs() < 0.5
}

test "the country fills a window of any shape, however it was dragged" (
  width: u8,
  height: u8,
  drag: i16,
) {
  var camera = Camera {}
  camera.follow(Motion { x: 0.0, y: 0.0, dx: F64(drag), dy: F64(drag), scale: 2.0 })
  camera.resize(F64(width) * 10.0, F64(height) * 10.0)
  (low, high) = (camera.frame().top_left, camera.frame().top_left + camera.frame().size)
  expect low.x > -0.1 and low.y > -0.1 and high.x < extent.x + 0.1 and high.y < extent.y + 0.1
}
