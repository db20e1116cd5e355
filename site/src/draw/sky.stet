// The sun, and how its light falls on things.
import math { tau }
import shading { Rgb, Vec2, Vec3, direction, exp, mix, noise, rgb, sin, smoothstep, vec2 }

const day_seconds: F32 = 200
const lowest_sun: F32 = 0.15
const highest_sun: F32 = 0.8

// `sunward` is the way to the sun across the map, and `climb` is how far a ray rises in each rod
// that it goes that way.
pub data Sky { sunward: Vec2, climb: F32, sunlight: Rgb, skylight: Rgb }

// It's never night. The sun circles as it does at a northern midsummer, and is lowest in the north.
// `lowered` goes from 0 to 1, and holds it down near the horizon.
pub fn Sky.new(time: F32, lowered: F32) -> Sky {
  sunward = direction(time / day_seconds * tau + 2.75)
  daylight = ((sunward.y + 1) / 2).powi(2) * (1 - lowered)
  elevation = mix(mix(0.27, lowest_sun, lowered), highest_sun, daylight)
  warmth = smoothstep(0.6, 0.05, elevation)

  // The eye adapts, so level ground stays about as bright, and a low sun brings out every slope.
  sunlight = rgb(1, 0.95, 0.84).mix(rgb(1.38, 0.9, 0.44), warmth) * (1.12 / (sin(elevation) + 0.1))
  skylight = rgb(0.34, 0.42, 0.52).mix(rgb(0.27, 0.31, 0.42), warmth)
  Sky { sunward, climb: elevation.tan(), sunlight, skylight }
}

pub fn Sky.toward_sun(self) -> Vec3 { Vec3.of(@sunward, @climb).normalize_or_zero() }

// The color on the screen of a surface that rises by `slope`, and gets `sun` of the sunlight.
pub fn Sky.light(self, color: Rgb, slope: Vec2, sun: F32) -> Rgb {
  normal = Vec3.of(slope * -1, 1).normalize_or_zero()
  lit = color
    * (@sunlight * (max(normal.dot(@toward_sun()), 0) * sun) + @skylight * (0.4 + normal.z * 0.6))

  // Bright colors fade gently to white.
  lit.map(amount => 1 - exp(amount * -1.35))
}

// How much of the sunlight gets past the clouds.
pub fn between_clouds(place: Vec2, time: F32) -> F32 {
  drifted = place - vec2(2.2, 0.8) * time
  1 - smoothstep(0.62, 0.82, noise(drifted / 120 + 7) * 0.75 + noise(drifted / 37) * 0.25) * 0.55
}

test "a low sun shows a faint bank far more plainly than a high one" {
  contrasts = [0, 1].map(lowered => {
    sky = Sky(160, F32(lowered))
    sky.light(shading.gray(0.3), sky.sunward * -0.05, 1).g
      / sky.light(shading.gray(0.3), sky.sunward * 0.05, 1).g
  })

  expect 1 < contrasts[0] < 1.1 and contrasts[1] > 1.3
}
