// The rules work on a map whose lines are straight, and the picture bends that map a little. That
// gives each strip the slight S that an ox team leaves, and makes the lanes wander.
import shading { Vec2, sin, vec2 }

// No place is moved farther than this, in rods.
pub const most_bend: F32 = 5

const longest_piece: F32 = 5

fn offset(at: Vec2) -> Vec2 {
  vec2(
    sin(at.y / 10.5 + at.x / 37) * 1.05 + sin(at.y / 27 - at.x / 61 + 1) * 2.3,
    sin(at.x / 11.5 - at.y / 33) * 1.05 + sin(at.x / 29 + at.y / 53 + 4) * 2.3,
  )
}

// The place on the map that's shown at this place in the picture.
pub fn to_map(at: Vec2) -> Vec2 { at + offset(at) }

// The reverse, which is found by guessing better and better.
pub fn to_picture(place: Vec2) -> Vec2 {
  var at = place
  for _ in 0..4 { at = place - offset(at) }
  at
}

// A straight line on the map, as a chain of short ones in the picture.
pub fn pieces(from: Vec2, to: Vec2) -> List<(Vec2, Vec2)> {
  count = ((to - from).length() / longest_piece).ceil().to_int_clamped(0, 1000)
  joints = List.filled_by(count + 1, k => to_picture(from.mix(to, F32(k) / F32(max(count, 1)))))
  List.filled_by(count, k => (joints[k], joints[k + 1]))
}

test "a place is drawn where a touch finds it" (x: u8, y: u8) {
  place = vec2(F32(x) * 2, F32(y) * 1.25)
  expect (to_map(to_picture(place)) - place).length() < 0.03
  expect (to_picture(place) - place).length() < most_bend
}
