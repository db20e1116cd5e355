// The ground itself: its hills and their shadows, the forest floor, the grass and the streams.
import gpu
import graphics { Fragment, Texture }
import shading { Rgb, Rgba, Vec2, fract, noise, rgba, smoothstep, srgb, vec2 }
import ../land/terrain { Ground, Terrain, cell_size, columns, extent }
import ./bend { to_map }
import ./sky { between_clouds }
import ./stage { Now, Stage, Surface }

const loam = srgb(0x6b4a33)
const clay = srgb(0xa5573a)
const sand = srgb(0xd9c08a)
const mapped_loam = srgb(0x505c28)
const leaf_litter = srgb(0x2c3a1e)
const dry_grass = srgb(0x88a04c)
const lush_grass = srgb(0x5f9440)
const reeds = srgb(0x55672f)
const shallows = srgb(0x6f9c90)
const deeps = srgb(0x3f7490)

pub fn copy_terrain(terrain: Terrain, soil: Texture) {
  cells = gpu.Buffer.of(terrain.cells)
  soil.fill((column, row) => {
    ground = try cells.items().get(row *% columns +% column)
    rgba(ground.height, ground.clay, ground.sand, ground.shore)
  })
}

// One pixel of the relief: the slope, and how much sun gets past the hills and the clouds.
pub fn relief_at(place: Vec2, soil: Texture, now: Now) -> Rgba {
  (east, south) = (vec2(cell_size, 0), vec2(0, cell_size))
  rise = vec2(
    height_at(soil, place + east) - height_at(soil, place - east),
    height_at(soil, place + south) - height_at(soil, place - south),
  )

  var skyline: F32 = -1
  here = height_at(soil, place)
  for step in 1..12 {
    distance = F32(step * step) * 0.8 + 3
    skyline = max(skyline, (height_at(soil, place + now.sky.sunward * distance) - here) / distance)
  }

  sun = (1 - smoothstep(-0.04, 0.08, skyline - now.sky.climb) * 0.4)
    * between_clouds(place, now.time)
  rgba(rise.x / (2 * cell_size), rise.y / (2 * cell_size), sun, 1)
}

fn height_at(soil: Texture, place: Vec2) -> F32 { soil.sample(place / extent).r }

pub fn soil_color(ground: Ground) -> Rgb {
  loam * (1 - ground.clay - ground.sand) + clay * ground.clay + sand * ground.sand
}

pub fn grass_color(ground: Ground, place: Vec2) -> Rgb {
  damp = smoothstep(22, 2, ground.shore) * 0.7 + noise(place / 6) * 0.5 - ground.sand * 0.4
  dry_grass.mix(lush_grass, shading.saturate(damp)) * 0.8
}

pub fn color_at(pixel: Fragment, stage: Stage) -> Rgb {
  place = to_map(pixel.position_2d())
  ground = stage.maps.ground_at(place)
  tufts = (noise(place * 3.1) - 0.5) * stage.now.detail(0.6)
  grassy = grassiness(stage.maps.open, place, ground)
  floor = leaf_litter.mix(grass_color(ground, place), grassy) * (1 + tufts * 0.3)
  land = floor.mix(reeds, smoothstep(1.2, 0.2, ground.shore + tufts) * 0.7)
  lit = stage.light(pixel, place, Surface {
    color: land.mix(soil_map(ground, place, stage), stage.now.bared),
  })

  shore = ground.shore - 0.25 + (noise(place * 0.6) - 0.5) * 0.4
  if shore > 1 { return lit }
  lit.mix(water_color(pixel, place, shore, stage), stage.now.coverage(shore))
}

// Grass grows wherever the light gets in, which is a little way under the edge of a wood.
fn grassiness(open: Texture, place: Vec2, ground: Ground) -> F32 {
  var felled: F32 = 0
  for k in 0..4 {
    felled += open.sample((place + shading.direction(F32(k) * 1.57) * 1.8) / extent).r
  }

  meadow = open.sample(place / extent).g * smoothstep(18, 10, ground.shore)
  max(smoothstep(0, 1.2, felled), smoothstep(0.1, 0.6, meadow))
}

// For someone who's painting: the soils with their contours, paler where the ground is higher.
fn soil_map(ground: Ground, place: Vec2, stage: Stage) -> Rgb {
  slope = stage.maps.relief.sample(place / extent).rg()
  to_contour = (fract(ground.height + 0.25) - 0.5).abs() / max(slope.length(), 0.004)
  contour =
    stage.now.coverage(to_contour - stage.now.pixel * 0.5) * smoothstep(0.005, 0.02, slope.length())
  color = soil_color(ground) + mapped_loam * (1 - ground.clay - ground.sand)
  color * (0.75 + ground.height * 0.014 + slope.dot(vec2(1, 1))) * (1 - contour * 0.4)
}

// Water mirrors the sky, so it's bright even in shadow.
fn water_color(pixel: Fragment, place: Vec2, shore: F32, stage: Stage) -> Rgb {
  drift = vec2(stage.now.time * 0.5, 0)
  ripple = noise(place * vec2(1.1, 3) - drift) * noise(place * vec2(2, 4.5) + drift * 0.7)
  color = shallows.mix(deeps, smoothstep(0, -0.9, shore))
  glint = stage.now.sky.sunlight.map(shading.tanh) * (smoothstep(0.3, 0.9, ripple) * 0.25)
  stage.light(pixel, place, Surface { color: color * 0.5 + glint }) + color * 0.3
}
