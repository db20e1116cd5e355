// The wildwood. It has no state, since the maps say where a tree can stand and what kind it is.
import gpu
import shading { Rgb, Vec2, noise, random, smoothstep, srgb, vec2 }
import ../land/terrain { Ground, extent }
import ./bend { to_map }
import ./crowns { Crown }
import ./stage { Maps, Now }

const spacing: F32 = 2.3
const columns = 224
const rows = 141
const count = columns * rows

const oak = srgb(0x4c7030)
const lime = srgb(0x7d9438)
const beech = srgb(0xa58a32)
const pine = srgb(0x2f5a45)
const willow = srgb(0x7f9f68)

pub fn wildwood() -> gpu.Buffer<Crown> { gpu.Buffer.filled(count, Crown {}) }

// Later trees are drawn over earlier ones, so they're taller, and they're shuffled across the map.
pub fn wild_tree(number: Size, maps: Maps, now: Now) -> Crown {
  cell = u32.wrap(number) *% 7919 % count
  seed = Int(cell) * 8
  at = (vec2(F32(cell % columns), F32(cell / columns)) + vec2(random(seed), random(seed + 1)))
      * spacing
    - 1
  place = to_map(at)
  (ground, open) = (maps.ground_at(place), maps.open.sample(place / extent))

  // Cattle keep down the young trees near the fields, and the stream banks are mown for hay.
  browsed = open.g * (0.12 + smoothstep(16, 10, ground.shore) * 0.82)
  standing = smoothstep(0.5, 0.25, open.r) * smoothstep(0.05, 0, browsed - random(seed + 2))
    * smoothstep(0.6, 1.8, ground.shore) * smoothstep(0.4, 0, now.bared - random(seed + 3) * 0.6)

  stature = F32(number) / F32(count) * 0.7 + noise(place / 14) * 0.5
  size = (1.15 + stature * 0.85 - ground.sand * 0.25) * standing
  Crown { at, radius: size, height: size * 1.75, color: leaf_color(ground, place, seed + 4) }
}

// Pines take the sand, and willows the stream banks. The rest is oak, with stands of lime and
// beech.
fn leaf_color(ground: Ground, place: Vec2, seed: Int) -> Rgb {
  (kind, shade) = (random(seed), random(seed +% 1))
  stand = noise(place / 23 + 40) * 0.7 + kind * 0.45 - ground.clay * 0.25
  broadleaf = oak.mix(lime, smoothstep(0.35, 0.8, stand)).mix(beech, smoothstep(0.8, 1, stand))
  color = if ground.shore < kind * 7 {
    willow
  } else if ground.sand > kind {
    pine
  } else {
    broadleaf
  }

  color * (0.5 + shade * 0.3)
}
