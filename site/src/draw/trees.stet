// The wildwood. It has no state, since the maps say where a tree can stand and what kind it is.
import gpu
import graphics { Fragment }
import shading { Quad, Rgb, Rgba, Vec2, noise, random, saturate, smoothstep, sqrt, srgb, vec2 }
import ../land/terrain { Ground, extent }
import ./bend { to_map }
import ./stage { Maps, Now, Stage, Surface }

const spacing: F32 = 2.3
const columns = 224
const rows = 141
const count = columns * rows

const oak = srgb(0x4c7030)
const lime = srgb(0x7d9438)
const beech = srgb(0xa58a32)
const pine = srgb(0x2f5a45)
const willow = srgb(0x7f9f68)

// The top of a tree or a bush, at a place in the picture. One with no radius isn't there.
pub data Crown {
  at: Vec2 = Vec2.zero(),
  radius: F32 = 0,
  height: F32 = 0,
  color: Rgb = shading.black,
}

pub fn wildwood() -> gpu.Buffer<Crown> { gpu.Buffer.filled(count, Crown {}) }

// Later trees are drawn over earlier ones, so they're taller, and they're shuffled across the map.
pub fn wild_tree(number: Size, maps: Maps, now: Now) -> Crown {
  cell = u32.wrap(number) *% 7919 % count
  seed = Int(cell) * 8
  at = (vec2(F32(cell % columns), F32(cell / columns)) + vec2(random(seed), random(seed + 1)))
      * spacing
    - 1
  place = to_map(at)
  (ground, open) = (maps.ground_at(place), maps.open.sample(place / extent))

  // Cattle keep down the young trees near the fields, and the stream banks are mown for hay.
  browsed = open.g * (0.4 + smoothstep(18, 9, ground.shore) * 0.53)
  standing = smoothstep(0.5, 0.25, open.r) * smoothstep(0, -0.05, browsed - random(seed + 2) - 0.05)
    * smoothstep(0.6, 1.8, ground.shore)
    * (1 - now.bared * (if random(seed + 3) < 0.12 { 0.5 } else { 1 }))

  stature = F32(number) / F32(count) * 0.7 + noise(place / 14) * 0.5
  size = (1.15 + stature * 0.85 - ground.sand * 0.25) * standing
  Crown { at, radius: size, height: size * 1.75, color: leaf_color(ground, place, seed + 4) }
}

// Pines take the sand, and willows the stream banks. The rest is oak, with stands of lime and
// beech.
fn leaf_color(ground: Ground, place: Vec2, seed: Int) -> Rgb {
  (kind, shade) = (random(seed), random(seed +% 1))
  stand = noise(place / 23 + 40) * 0.7 + kind * 0.45 - ground.clay * 0.25
  broadleaf = oak.mix(lime, smoothstep(0.35, 0.8, stand)).mix(beech, smoothstep(0.8, 1, stand))
  color = if ground.shore < kind * 7 {
    willow
  } else if ground.sand > kind {
    pine
  } else {
    broadleaf
  }

  color * (0.5 + shade * 0.3)
}

pub fn Crown.quad(self, now: Now) -> Quad { Quad.square(@at, @radius + min(now.pixel, @radius)) }

// A crown is a dome, made lumpy by its boughs.
pub fn Crown.color_at(self, pixel: Fragment, stage: Stage) -> Rgba? {
  offset = (pixel.position_2d() - @at) / @radius
  boughs = offset * 2.6 + @at * 3
  lump = noise(boughs)
  from_middle = offset.length() + (1 - lump) * 0.24
  coverage = stage.now.coverage((from_middle - 1) * @radius)
  if coverage == 0 { return none }

  dome = sqrt(saturate(1 - from_middle * from_middle))
  bumps = vec2(noise(boughs + vec2(0.2, 0)) - lump, noise(boughs + vec2(0, 0.2)) - lump) * 3
  leaves = (noise(boughs * 4) - 0.5) * stage.now.detail(@radius * 0.2)
  surface = Surface {
    color: @color * (0.6 + dome * 0.45 + leaves * 0.5),
    slope: offset * -0.8 + bumps * stage.now.detail(@radius * 0.6),
    height: @height - @radius * (1 - dome),
  }

  stage.light(pixel, to_map(pixel.position_2d()), surface).with_alpha(coverage)
}

pub fn Crown.shadow_quad(self, now: Now) -> Quad {
  half = now.sky.sunward * (@height / now.sky.climb / -2)
  Quad { center: @at + half, across: half, down: now.sky.sunward.perpendicular() * -@radius }
}

// The height of the shadow's top, which falls away from the crown as the sun's rays do.
pub fn Crown.shadow_at(self, pixel: Fragment) -> Rgba {
  aside = (pixel.uv.y * 2 - 1).abs()
  top = @height - @radius * (1 - sqrt(saturate(1 - aside * aside)))
  shading.gray(max(top - pixel.uv.x * @height, 0) * smoothstep(1, 0.6, aside)).opaque()
}
