// The plowland and the pasture. Each furlong is one quad, whose shader finds the ridge under each
// pixel.
import gpu
import graphics { Fragment }
import math { tau }
import shading {
  Quad, Rgb, Rgba, Vec2, exp, mix, noise, random, saturate, sign, sin, smoothstep, sqrt, vec2,
}
import ../land/layout { Ends }
import ../life/country { Country }
import ../life/past { Past }
import ./bend { most_bend, to_map }
import ./crops { Sowing }
import ./ground { grass_color, soil_color }
import ./pasture
import ./stage { Now, Stage, Surface }

// It takes this many years to fell a strip from end to end.
pub const felling_years: F32 = 3

pub data FurlongLook {
  quad: Quad,
  origin: Vec2,
  along: Vec2,
  pitch: F32,
  first_ridge: u32,
  ridge_count: u32,
}

// One edge of a ridge. `bank` is the height of what's been heaped up along it.
data Edge { ends: Ends, bank: F32, is_boundary: Bool }

// The ridge is the `position`th of the `width` in its field. Woodland has a width of 0.
pub data RidgeLook {
  first: Edge,
  second: Edge,
  position: F32 = 0,
  width: F32 = 0,
  cleared: F32 = 0,
  sowing: Sowing = Sowing { furlong: 0, field: 0 },
  livery: Rgb = shading.black,
  is_pasture: Bool = false,
}

pub fn furlong_looks(country: Country) -> List<FurlongLook> {
  List.filled_by(country.land.furlongs.size, furlong => {
    layout = country.frontier.assarts[furlong].plot.layout
    (along, across) = (layout.along, layout.along.perpendicular())
    ((near, far), (low, high)) = (layout.outline.span(along), layout.outline.span(across))
    FurlongLook {
      quad: Quad {
        center: (along * (near + far) + across * (low + high)) / 2,
        across: along * ((far - near) / 2 + most_bend),
        down: across * ((high - low) / 2 + most_bend),
      },
      origin: layout.origin,
      along,
      pitch: layout.pitch,
      first_ridge: u32(country.land.furlongs[furlong].first_ridge),
      ridge_count: u32(layout.ridge_count()),
    }
  })
}

pub fn ridge_looks(country: Country, past: Past) -> List<RidgeLook> {
  List.filled_by(past.ridges.size, at => {
    furlong = country.land.ridges[at].furlong
    lines = country.frontier.assarts[furlong].plot.layout.lines
    line = at - country.land.furlongs[furlong].first_ridge
    look = RidgeLook {
      first: edge(past, at, lines[line]),
      second: edge(past, at + 1, lines[line + 1]),
    }

    deed = country.land.deeds[past.ridges[at].deed else return look]
    RidgeLook {
      ..look,
      position: F32(at - deed.strip.from),
      width: F32(deed.strip.width()),
      cleared: F32(past.ridges[at].cleared else past.year),
      sowing: Sowing.of(country.land, deed.strip),
      livery: if deed.tenure is :plowland(owner) {
        livery(country.people.households[owner].founder)
      } else {
        look.livery
      },
      is_pasture: deed.tenure == :pasture,
    }
  })
}

// The washes of an old estate map.
const pigments = [
  0xb5483c, 0xdd8a70, 0xe0a63c, 0xf0dc96, 0x9a5a2c, 0x4a6aa8, 0x8fb4cc, 0x3f8a80, 0xa4bc78,
  0x8a5c88, 0xd0a8b0, 0xe8e2d4, 0x5a5a68,
]

// A household's color, which its eldest heir keeps.
pub fn livery(founder: Size) -> Rgb {
  shading.srgb(u32(pigments[founder % pigments.size])) * (0.7 + random(founder) * 0.5)
}

fn edge(past: Past, at: Size, ends: Ends) -> Edge {
  boundary = past.ridges.get(at)?.boundary else return Edge { ends, bank: 0, is_boundary: false }
  bank = 0.03 + 0.05 * sqrt(saturate(F32(boundary.years_stood(past.year)) / 300))
  Edge { ends, bank, is_boundary: boundary.standing_since is not none }
}

// A place on a ridge. `across` and `along` go from 0 to 1, and `distance` is along it in rods.
// `rim` is how far it is outside the furlong's nearest edge, and `outward` is the way to go to
// cross that.
data Spot { place: Vec2, across: F32, along: F32, distance: F32, rim: F32, outward: Vec2 }

pub fn FurlongLook.color_at(
  self,
  pixel: Fragment,
  ridges: gpu.Buffer<RidgeLook>,
  stage: Stage,
) -> Rgba? {
  place = to_map(pixel.position_2d())
  line = (place - @origin).dot(@along.perpendicular()) / @pitch
  number = min(u32.wrap(line.to_int_clamped(0, 1000)), @ridge_count -% 1)
  ridge = try ridges.items().get(@first_ridge +% number)
  spot = @spot_at(place, ridge, line, saturate(line - F32(number)))
  felled = smoothstep(0, felling_years, stage.now.year - ridge.cleared)
  coverage = stage.now.coverage(spot.rim) * felled * (1 - stage.now.bared * 0.88)
  if ridge.width == 0 or coverage == 0 { return none }

  (color, rise) = if ridge.is_pasture {
    ridge.under_grass(spot, stage.now)
  } else {
    (ridge.crop_color(spot, stage), ridge.rise_at(spot.across, stage.now))
  }

  // The plow has left a bank all around the furlong, too.
  slope = @along.perpendicular() * rise + spot.outward * bank_slope(spot.rim + 0.2, 0.05, stage.now)
  least_sun = if ridge.is_pasture { pasture.least_sun(stage.now) } else { 0 }
  stage.light(pixel, place, Surface {
    color: ridge.with_balk(color, spot, stage),
    slope,
    least_sun,
  }).with_alpha(coverage)
}

fn FurlongLook.spot_at(self, place: Vec2, ridge: RidgeLook, line: F32, across: F32) -> Spot {
  distance = (place - @origin).dot(@along)
  near = mix(ridge.first.ends.near, ridge.second.ends.near, across)
  far = mix(ridge.first.ends.far, ridge.second.ends.far, across)
  along = saturate((distance - near) / max(far - near, 0.1))

  off_center = line - F32(@ridge_count) / 2
  (past_end, past_side) =
    (max(near - distance, distance - far), off_center.abs() - F32(@ridge_count) / 2)
  outward = if past_end > past_side {
    @along * sign(along - 0.5)
  } else {
    @along.perpendicular() * sign(off_center)
  }

  Spot { place, across, along, distance, rim: max(past_end, past_side), outward }
}

// The color, and the slope across the ridge.
fn RidgeLook.under_grass(self, spot: Spot, now: Now) -> (Rgb, F32) {
  relief = pasture.relief_at(@position + spot.across, @width, now)
  (edge, to_edge) = @nearest_edge(spot.across)
  color = pasture.sward_color(spot.place, now) * relief.tone(now)
  (color, relief.rise + bank_slope(to_edge, edge.bank, now))
}

fn RidgeLook.crop_color(self, spot: Spot, stage: Stage) -> Rgb {
  (now, ground) = (stage.now, stage.maps.ground_at(spot.place))
  earth = soil_color(ground).mix(shading.srgb(0x94683f), 0.6)
  crop = @sowing.color(now.time, earth, (@position + spot.across) / @width, spot.along)
    .mix(@livery, now.tinted)

  // No two fields are quite alike, and each is streaked along its furrows.
  line = F32(@sowing.field) + @position + spot.across
  streaks = (noise(vec2(line * 1.1, spot.distance * 0.07)) - 0.5) * 0.2
    + (noise(vec2(line * 9, spot.distance * 0.9)) - 0.5) * 0.3 * now.detail(0.35)
  tone = 0.56 + mix(random(@sowing.field +% 777), 0.5, now.tinted) * 0.26 + streaks * 0.7
  crop * tone
}

// A boundary that still stands is a balk of rough grass.
fn RidgeLook.with_balk(self, color: Rgb, spot: Spot, stage: Stage) -> Rgb {
  (now, ground) = (stage.now, stage.maps.ground_at(spot.place))
  (edge, to_edge) = @nearest_edge(spot.across)
  balk = if edge.is_boundary {
    now.coverage(to_edge.abs() - 0.16) * min(0.6 / now.pixel, 0.9)
  } else {
    0
  }

  // Over the map of the soils, a field is only a pale wash.
  color.mix(shading.white, now.bared).mix(grass_color(ground, spot.place) * 0.55, balk)
}

fn RidgeLook.nearest_edge(self, across: F32) -> (Edge, F32) {
  if across < 0.5 { (@first, across) } else { (@second, across - 1) }
}

// Centuries of plowing heap up each ridge, and every boundary has left a bank. These are only
// slopes, with no color of their own, so it takes a low sun to show them.
fn RidgeLook.rise_at(self, across: F32, now: Now) -> F32 {
  heaped = smoothstep(-40, 250, now.year - @cleared)
  corrugation = sin(across * tau) * heaped * 0.05 * now.detail(1)

  (edge, to_edge) = @nearest_edge(across)
  corrugation + bank_slope(to_edge, edge.bank, now)
}

// A bank is drawn wider from afar, or it would fall between the pixels.
fn bank_slope(past_crest: F32, height: F32, now: Now) -> F32 {
  half_width = (now.pixel * 0.8).clamp(0.22, 0.32)
  widths = past_crest / half_width
  -2 * widths * exp(-widths * widths) * height / half_width * now.detail(3)
}
