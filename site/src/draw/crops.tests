test "the earth is bare behind the plow, and not ahead of it" (field: u8, seconds: u8) {
  (sowing, time) = (Sowing { furlong: 7, field }, F32(seconds))
  :plowing(across, along, is_returning) = sowing.task(time) else return
  ahead: F32 = if is_returning { -0.01 } else { 0.01 }
  expect sowing.color(time, shading.black, across, along - ahead) == shading.black
  expect sowing.color(time, shading.black, across, along + ahead) != shading.black
}

test "there's stubble behind the reapers, and a crop ahead of them" (field: u8, seconds: u8) {
  (sowing, time) = (Sowing { furlong: 7, field }, F32(seconds))
  :reaping(along) = sowing.task(time) else return
  expect sowing.color(time, shading.black, 0.5, along - 0.01) == stubble
  expect sowing.color(time, shading.black, 0.5, along + 0.01) != stubble
}
