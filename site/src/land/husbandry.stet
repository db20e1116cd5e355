// What a farmer makes of a piece of ground.
import shading { Vec2, mix, smoothstep }
import ./terrain { Ground, Terrain }

// Turning the team at the end of a furrow takes as long as plowing this many rods.
const rods_per_turn: F32 = 7

// Ground this steep bears nothing. It's a little less than oxen can climb.
const steepest_plowland: F32 = 0.3

// The share of the plow's time that goes into furrows of this length, and not into turning.
pub fn efficiency(length: F32) -> F32 { length / (length + rods_per_turn) }

// What the ground bears when its furrows run this way, from 0 to 1.
pub fn bearing(terrain: Terrain, place: Vec2, along: Vec2) -> F32 {
  (ground, slope) = (terrain.at(place), terrain.slope_at(place))
  fertility = 1 - ground.clay * 0.1 - ground.sand * 0.55
  fertility * drainage(ground, slope.dot(along).abs())
    * smoothstep(steepest_plowland, 0.14, slope.length())
}

// Whether no part of a furrow is too steep. It's tried at both ends, and every few rods between.
pub fn can_plow(terrain: Terrain, from: Vec2, to: Vec2) -> Bool {
  steps = ((to - from).length() / 4).ceil().to_int_clamped(1, 1000)
  every step in 0..=steps {
    terrain.slope_at(from.mix(to, F32(step) / F32(steps))).length() < steepest_plowland
  }
}

// Water stands in a level furrow, above all on clay or beside a stream. In a steep one it carries
// off the soil, above all if that's sand.
fn drainage(ground: Ground, fall: F32) -> F32 {
  wetness = (0.2 + ground.clay * 0.3 + smoothstep(14, 0, ground.shore) * 0.15) * (1 - ground.sand)
  washing = smoothstep(mix(0.08, 0.02, ground.sand), 0.25, fall) * 0.7
  (1 - wetness * smoothstep(0.05, 0, fall)) * (1 - washing)
}

// The days that it takes to fell, grub and break a perch. The oaks on clay are the worst.
pub fn toil_per_perch(ground: Ground) -> F32 { 1 + ground.clay * 0.5 - ground.sand * 0.3 }

// How many rods of level walking one rod is worth, on ground that's this steep and this near water.
fn effort(steepness: F32, shore: F32) -> F32 {
  1 + steepness * steepness * 20 + smoothstep(2, -1, shore) * 5
}

// How many rods of level walking a short step is worth.
pub fn step_between(terrain: Terrain, from: Vec2, to: Vec2) -> F32 {
  place = from.mix(to, 0.5)
  (to - from).length() * effort(terrain.slope_at(place).length(), terrain.at(place).shore)
}

// How many rods of level walking a straight path is worth, or none if oxen can't take it because
// it's too steep or too long in the water.
pub fn walk_between(terrain: Terrain, from: Vec2, to: Vec2) -> Size? {
  steps = ((to - from).length().ceil()).to_int_clamped(1, 1000)
  stride = (to - from).length() / F32(steps)
  var walk: F32 = 0, wading: F32 = 0
  for step in 0..steps {
    place = from.mix(to, (F32(step) + 0.5) / F32(steps))
    (steepness, shore) = (terrain.slope_at(place).length(), terrain.at(place).shore)
    if shore < 0 { wading += stride }
    if steepness > 0.36 or wading > 6 { return none }
    walk += stride * effort(steepness, shore)
  }

  walk.round().to_int_clamped(1, 100_000)
}
