// The grassy platforms where the houses of a deserted village stood.
import graphics { Fragment }
import shading { Quad, Rgba, Vec2, exp, sign, smoothstep, vec2 }
import ../life/country { Country }
import ./bend { to_map, to_picture }
import ./ground { grass_color }
import ./pasture { Relief }
import ./stage { Stage, Surface }

// Half of the length and the width of its level top.
const half = vec2(1.3, 0.85)

// Its sides slope down to a ditch, which ends this many rods out from the top.
const skirt: F32 = 1

pub data Platform { at: Vec2, along: Vec2 }

// Those that there are in this year, in the picture.
pub fn platforms(country: Country, year: Int) -> List<Platform> {
  var found = List<Platform>()
  for village in country.villages {
    desertion = village.desertion_by(year) else continue
    for toft in village.tofts[..desertion.houses] {
      found.push(Platform { at: to_picture(toft.at), along: toft.along })
    }
  }

  found
}

pub fn Platform.quad(self) -> Quad {
  Quad {
    center: @at,
    across: @along * (half.x + skirt),
    down: @along.perpendicular() * (half.y + skirt),
  }
}

pub fn Platform.color_at(self, pixel: Fragment, stage: Stage) -> Rgba {
  (place, offset) = (to_map(pixel.position_2d()), pixel.position_2d() - @at)
  local = vec2(offset.dot(@along), offset.dot(@along.perpendicular()))
  beyond = local.abs() - half
  (inward, outside) = if beyond.x > beyond.y {
    (@along * -sign(local.x), beyond.x)
  } else {
    (@along.perpendicular() * -sign(local.y), beyond.y)
  }

  relief = Relief {
    height: smoothstep(0.3, -0.1, outside) * 3.2 - 1.8,
    rise: exp(-outside * outside * 12) * 0.25,
  }

  color = grass_color(stage.maps.ground_at(place), place) * relief.tone(stage.now)
  surface = Surface { color, slope: inward * relief.rise, least_sun: pasture.least_sun(stage.now) }
  stage.light(pixel, place, surface)
    .with_alpha(smoothstep(skirt, skirt * 0.55, outside) * (1 - stage.now.bared))
}
