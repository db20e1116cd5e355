import ../helpers/countries { churches_of, scattered }
import ../helpers/places { holhurst }
import ../helpers/worlds { sample_in, show }

fn describe(church: Church) -> Text {
  [x, y, size] = [to_map(church.at).x, to_map(church.at).y, church.size].map(
    it => F64(it).to_fixed(1)
  ) else panic("there are three")
  degrees = (F64(-church.along.y).atan2(F64(church.along.x)) * 180.0 / math.pi).round()
  "at ({x}, {y}), {size} of full size, {degrees.to_int_clamped(-180, 180)} degrees north of east"
}

test "three churches face east, and Holhurst's is turned to fit" {
  set_time_limit(3m)
  var world = sample_in(1000)
  world.found(holhurst)
  show(edit world, 1200)
  expect world.churches.all.map(describe) == [
    "at (164.1, 103.9), 1.0 of full size, 0 degrees north of east",
    "at (349.3, 85.8), 0.8 of full size, 0 degrees north of east",
    "at (265.9, 217.1), 1.0 of full size, 0 degrees north of east",
    "at (421.1, 226.8), 0.8 of full size, 30 degrees north of east",
  ]
}

test "nearly every church faces east, and the opening three do" {
  set_time_limit(3m)
  all = List.filled_by(12, seed => churches_of(scattered(seed, 0))).flat_map(it => it)
  expect all.count(it => it.along == vec2(1, 0)) * 10 >= all.size * 9
  expect sample_in(1000).churches.all.map(it => it.along) == [vec2(1, 0); 3]
}
