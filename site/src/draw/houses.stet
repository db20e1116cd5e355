// The houses, one for each household, and each village's church or its ruin.
import graphics { Fragment }
import shading { Quad, Rgb, Rgba, Vec2, noise, random, sign, smoothstep, srgb, vec2 }
import ../land/plot { village_radius }
import ../land/terrain { distance_to_segment }
import ../life/country { Country }
import ../life/village { Toft, Village }
import ./bend { to_map, to_picture }
import ./crowns { Crown }
import ./footprint { Footprint, way }
import ./lanes { Lane, lanes }
import ./stage { Now, Stage, Surface }

// A village builds its church when it's this old.
const church_age = 90

// Half of the length and the width of the smallest cottage, and how much more another may have.
const smallest_cottage_half = vec2(1.3, 0.85)
const cottage_range = vec2(0.35, 0.15)

// The room that's left for any cottage, and for a church at its full size.
pub const largest_cottage_half = smallest_cottage_half + cottage_range
pub const church_half = half_of(nave_and_tower())

const new_thatch = srgb(0xf0d290)
const old_thatch = srgb(0xc09a68)
const tiles = srgb(0xcc6a40)
const apple = srgb(0x58843c)
const lead = srgb(0xc4c6c6)
const rubble = srgb(0xd0c8b4)

// `half` is half of its length and its width, and `walls` their height. A hipped roof slopes on all
// four sides.
pub data House {
  at: Vec2,
  along: Vec2,
  half: Vec2,
  walls: F32,
  roof: Rgb,
  is_hipped: Bool,
  has_hearth: Bool = false,
}

// Where a church's parts go, in the picture. Its nave runs `along` from its tower, and its full
// `size` is 1. churches.stet finds one for each village.
pub data Church { at: Vec2, along: Vec2, size: F32 }

// Those that stand in this year, in the picture.
pub fn houses(country: Country, churches: [Church], year: Int) -> List<House> {
  var found = List<House>(), laid = lanes(country, year)
  for number, village in country.villages {
    (age, ways) = (year - village.founded, ways_through(village, country, laid, year))
    for toft in village.tofts[..village.houses_in(year)] {
      found.push(cottage(number, toft, age).clear_of(ways))
    }

    if village.desertion_by(year) is some(desertion) {
      walls = ruin(has_tower: desertion.year - village.founded >= church_age)
      found.append(walls.map(part => part.placed_as(churches[number])))
    } else if age >= church_age {
      found.append(nave_and_tower().map(part => part.placed_as(churches[number])))
    }
  }

  found
}

// The middle of each lane, track and headland that's near a village's houses in this year.
fn ways_through(village: Village, country: Country, laid: [Lane], year: Int) -> List<Footprint> {
  var lines = laid.map(lane => (lane.from, lane.to)), reach = village_radius + 1
  for assart in country.frontier.assarts {
    (layout, end) = (assart.plot.layout, assart.gate.end)
    if assart.year > year or layout.outline.distance_to(village.green) > reach { continue }
    for k in 0..layout.ridge_count() {
      lines.push((layout.point(k, end), layout.point(k + 1, end)))
    }
  }

  lines
    .filter(((from, to)) => distance_to_segment(village.green, from, to) < reach)
    .flat_map(((from, to)) => way(from, to, 0.1))
}

// A way keeps clear of a toft's middle, but may be laid across a cottage's corner. The cottage is
// then made that much smaller.
fn House.clear_of(take self, ways: [Footprint]) -> House {
  for line in ways {
    while @half.x > 0.5
        and not Footprint { at: @at, along: @along, half: @half }.is_clear_of(line) {
      @half = @half * 0.97
    }
  }

  self
}

// Over the centuries, one household after another can afford tiles.
fn cottage(village: Size, toft: Toft, age: Int) -> House {
  seed = village * 1000 + toft.number * 5
  is_tiled = F32(age) > 200 + random(seed) * 900
  House {
    at: to_picture(toft.at),
    along: toft.along,
    half: smallest_cottage_half + cottage_range * vec2(random(seed + 1), random(seed + 2)),
    walls: 0.9,
    roof: if is_tiled { tiles } else { new_thatch.mix(old_thatch, random(seed + 3)) },
    is_hipped: not is_tiled and random(seed + 4) < 0.6,
    has_hearth: true,
  }
}

// The parts of a church are given at full size, facing east, and measured from its middle.
fn House.placed_as(self, site: Church) -> House {
  House {
    ..self,
    at: site.at + @at.rotate(site.along) * site.size,
    along: @along.rotate(site.along),
    half: @half * site.size,
    walls: @walls * site.size,
  }
}

// Half of the length and the width of a church that has these parts, all of which face east.
fn half_of(parts: [House]) -> Vec2 {
  var half = Vec2.zero()
  for part in parts { half = half.max(part.at.abs() + part.half) }
  half
}

// The nave runs east from the tower.
fn nave_and_tower() -> List<House> {
  east = vec2(1, 0)
  [
    House {
      at: east * 0.5,
      along: east,
      half: vec2(1.7, 0.85),
      walls: 1.3,
      roof: lead,
      is_hipped: false,
    },
    House {
      at: east * -1.5,
      along: east,
      half: vec2(0.8, 0.8),
      walls: 3.4,
      roof: lead,
      is_hipped: true,
    },
  ]
}

// The broken walls of a church, which is open to the sky. A village that was deserted before it had
// finished its church has only what there was of the nave.
fn ruin(has_tower: Bool) -> List<House> {
  (east, south) = (vec2(1, 0), vec2(0, 1))
  nave: List<House> = [
    wall(vec2(0.6, -0.63), east, 1.6, 0.9),
    wall(vec2(0, 0.63), east, 1, 0.5),
    wall(vec2(2, -0.1), south, 0.75, 1.3),
  ]

  tower = [
    wall(vec2(-1.5, -0.6), east, 0.8, 2),
    wall(vec2(-1.7, 0.6), east, 0.6, 1.2),
    wall(vec2(-2.05, 0), south, 0.8, 2.4),
    wall(vec2(-0.8, -0.2), south, 0.6, 1.6),
  ]

  if has_tower { nave + tower } else { nave }
}

fn wall(at: Vec2, along: Vec2, half_length: F32, height: F32) -> House {
  House { at, along, half: vec2(half_length, 0.22), walls: height, roof: rubble, is_hipped: true }
}

// Apple trees grow on the outermost tofts, until houses need them or there's nobody to tend them.
pub fn orchards(country: Country, year: Int) -> List<Crown> {
  var found = List<Crown>()
  for village in country.villages {
    if village.desertion_by(year) is not none { continue }
    grown = smoothstep(30, 90, F32(year - village.founded))
    for k, toft in village.tofts {
      if k < village.houses_in(year) + 2 or random(toft.number + 300) < 0.3 { continue }
      radius = (0.8 + random(toft.number) * 0.5) * grown
      found.push(Crown {
        at: to_picture(toft.at),
        radius,
        height: radius * 1.5,
        color: apple * 0.6,
      })
    }
  }

  found
}

fn House.local(self, offset: Vec2) -> Vec2 {
  vec2(offset.dot(@along), offset.dot(@along.perpendicular()))
}

pub fn House.quad(self, now: Now) -> Quad {
  Quad {
    center: @at,
    across: @along * (@half.x + now.pixel),
    down: @along.perpendicular() * (@half.y + now.pixel),
  }
}

pub fn House.color_at(self, pixel: Fragment, stage: Stage) -> Rgba {
  local = @local(pixel.position_2d() - @at)
  to_eaves = @half - local.abs()
  is_end = @is_hipped and to_eaves.x < to_eaves.y
  (uphill, climbed) = if is_end {
    (@along * -sign(local.x), to_eaves.x)
  } else {
    (@along.perpendicular() * -sign(local.y), to_eaves.y)
  }

  straws = noise(local * (if is_end { vec2(2, 14) } else { vec2(14, 2) }) + @at) - 0.5
  shade = 0.5 + smoothstep(0, 0.3, climbed) * 0.25 + straws * 0.2 * stage.now.detail(0.3)
  surface = Surface {
    color: @roof * shade,
    slope: uphill * 0.6,
    height: @walls + max(climbed, 0) + 0.3,
  }

  stage.light(pixel, to_map(pixel.position_2d()), surface)
    .with_alpha(stage.now.coverage(-min(to_eaves.x, to_eaves.y)))
}

fn House.height(self) -> F32 { @walls + @half.y * 0.5 }

pub fn House.shadow_quad(self, now: Now) -> Quad {
  Quad.stroke(@at, @at - now.sky.sunward * (@height() / now.sky.climb), @half.length())
}

// A ray toward the sun is inside the house while it's between both pairs of walls.
pub fn House.shadow_at(self, pixel: Fragment, now: Now) -> Rgba? {
  (start, ray) = (@local(pixel.position_2d() - @at), @local(now.sky.sunward))
  per_rod = ray.map(part => 1 / (if part.abs() < 1e-4 { 1e-4 } else { part }))
  (a, b) = ((@half - start) * per_rod, (@half * -1 - start) * per_rod)
  (enters, leaves) = (max(a.min(b).x, a.min(b).y), min(a.max(b).x, a.max(b).y))
  if leaves < max(enters, 0) { return none }
  shading.gray(max(@height() - max(enters, 0) * now.sky.climb, 0)).opaque()
}
