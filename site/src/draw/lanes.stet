// The lanes, and the tracks from them to each furlong's gate.
import graphics { Fragment }
import shading { Quad, Rgba, Vec2, mix, noise, saturate, smoothstep, srgb }
import ../land/terrain { distance_to_segment }
import ../life/country { Country }
import ./bend { to_map }
import ./stage { Now, Stage, Surface }

// Half of the width of the quietest way and of the busiest, whose edges stray by the `roughness`.
pub const narrowest_half: F32 = 0.3
pub const widest_half: F32 = 0.62
pub const roughness: F32 = 0.08

const dust = srgb(0xd8c08a)
const planks = srgb(0x8a6a48)

// A straight stretch. It's wider the more `traffic` it has, which is the furlongs that it leads to.
pub data Lane { from: Vec2, to: Vec2, traffic: F32, year: F32 }

// Those that had been laid by this year, on the map.
pub fn lanes(country: Country, year: Int) -> List<Lane> {
  (points, junctions) = (country.land.ways.points, country.survey.junctions)
  var found = List<Lane>(), traffic = List.filled(points.size, 0)
  for furlong, assart in country.frontier.assarts {
    if assart.year > year { continue }
    for id in country.land.ways.way_home(country.land.furlongs[furlong].way) { traffic[id] += 1 }
    track = assart.gate.track(country.survey, assart.plot.layout)
    found.push(Lane { from: track.from, to: track.to, traffic: 1, year: F32(assart.year) })
  }

  for id, point in points {
    if point.year > year { continue }
    nearer = points[point.toward else continue]
    (from, to) = (junctions[nearer.junction].at, junctions[point.junction].at)
    found.push(Lane { from, to, traffic: F32(traffic[id]), year: F32(point.year) })
  }

  found
}

// The same lane in the picture, as pieces that are short enough to follow its bends.
pub fn Lane.pieces(self) -> List<Lane> {
  bend.pieces(@from, @to).map(piece => Lane { ..self, from: piece.0, to: piece.1 })
}

fn Lane.half_width(self, now: Now) -> F32 {
  max(mix(narrowest_half, widest_half, smoothstep(0, 14, @traffic)), now.pixel * 0.6)
}

pub fn Lane.quad(self, now: Now) -> Quad {
  Quad.stroke(@from, @to, @half_width(now) + now.pixel + 0.1)
}

// A lane crosses water on a bridge of planks.
pub fn Lane.color_at(self, pixel: Fragment, stage: Stage) -> Rgba? {
  at = pixel.position_2d()
  rough = (noise(at * 2.3) - 0.5) * stage.now.detail(0.8)
  outside = distance_to_segment(at, @from, @to) - @half_width(stage.now) + rough * (2 * roughness)
  coverage = stage.now.coverage(outside) * saturate((stage.now.year - @year) * 2)
  if coverage == 0 { return none }

  place = to_map(at)
  color = dust.mix(planks, smoothstep(0.8, 0.6, stage.maps.ground_at(place).shore))
    * (0.75 + rough * 0.15)
  stage.light(pixel, place, Surface { color }).with_alpha(coverage)
}
