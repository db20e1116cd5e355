// What every shader needs to know about this frame.
import graphics { Fragment, Texture }
import shading { Rgb, Vec2, smoothstep }
import ../land/terrain { Ground }
import ./sky { Sky }

// `time` is in seconds, and `year` has a fraction. `pixel` is the width in rods of one of the
// canvas's pixels, and `point` of a CSS pixel. `bared` goes from 0 to 1 as the woods draw back to
// show the soil, `tinted` as the fields take their owners' colors, and `lowered` as the sun is held
// down.
pub data Now {
  sky: Sky,
  time: F32,
  year: F32,
  pixel: F32,
  point: F32,
  bared: F32,
  tinted: F32,
  lowered: F32,
}

// These textures cover the map. `soil` has the fields of a Ground, `relief` has the slope and the
// sunlight, and `open` has where the trees have been felled and where they're grazed.
pub data Maps { soil: Texture, relief: Texture, open: Texture }

pub fn Maps.ground_at(self, place: Vec2) -> Ground {
  texel = @soil.sample(place / terrain.extent)
  Ground { height: texel.r, clay: texel.g, sand: texel.b, shore: texel.a }
}

// `shadows` covers the screen, and has the height below which each pixel is in shadow.
pub data Stage { now: Now, maps: Maps, shadows: Texture, screen: Vec2 }

// A bit of something that the sun shines on. Its slope and height are added to the ground's. It
// gets `least_sun` of the sunlight even in a shadow.
pub data Surface { color: Rgb, slope: Vec2 = Vec2.zero(), height: F32 = 0, least_sun: F32 = 0 }

pub fn Stage.light(self, pixel: Fragment, place: Vec2, surface: Surface) -> Rgb {
  relief = @maps.relief.sample(place / terrain.extent)
  shadow = @shadows.sample(shading.vec2(pixel.x, pixel.y) / @screen).r
  shade = smoothstep(0.02, 0.3 + surface.height * 0.25, shadow - surface.height)
  unshaded = max(1 - shade, surface.least_sun)

  // Hills are flattened under a low sun, or half the country would be too dark to read.
  hillside = relief.rg() * min(@now.sky.climb * 2, 1)

  // Trees stand upright on a hillside, but those on its sunny side shade each other less.
  facing = -hillside.dot(@now.sky.sunward) / (@now.sky.climb + 0.1)
  exposure = max(1 + facing * min(surface.height, 2), 0.2)
  @now.sky.light(surface.color, surface.slope + hillside, relief.b * unshaded * exposure)
}

// From 1 inside a shape to 0 outside it, over the width of one pixel. `outside` is in rods.
pub fn Now.coverage(self, outside: F32) -> F32 { shading.saturate(0.5 - outside / @pixel) }

// From 1 to 0 as a pattern that repeats at this many rods becomes too fine for the screen.
pub fn Now.detail(self, size: F32) -> F32 { smoothstep(size * 0.5, size * 0.15, @pixel) }
