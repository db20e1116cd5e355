// Where the trees have gone. These are drawn on a map of their own, which the trees then read.
import graphics { Fragment }
import shading { Quad, Rgba, Vec2, rgba, saturate, smoothstep }
import ../land/plot { village_radius }
import ../land/terrain { distance_to_segment }
import ../life/country { Country }
import ../life/past { Past }
import ./bend { to_map }
import ./fields { felling_years }
import ./houses { Church }
import ./lanes
import ./stage { Now }

// A stroke on the map, which is felled from one end to the other beginning in `year`. If it's
// `grazed`, its trees thin out slowly instead.
pub data Clearing { from: Vec2, to: Vec2, radius: F32, year: F32, is_grazed: Bool = false }

pub fn clearings(country: Country, churches: [Church], past: Past) -> List<Clearing> {
  var found = List<Clearing>()
  for furlong, assart in country.frontier.assarts {
    (layout, first) = (assart.plot.layout, country.land.furlongs[furlong].first_ridge)
    (start, finish) = (assart.gate.end, 1 - assart.gate.end)
    for line in 0..layout.lines.size {
      year = past.ridges[first + min(line, layout.ridge_count() - 1)].cleared else continue
      found.push(Clearing {
        from: layout.point(line, start),
        to: layout.point(line, finish),
        radius: 2,
        year: F32(year),
      })
    }

    middle = layout.outline.middle()
    found.push(Clearing {
      from: middle,
      to: middle,
      radius: 46,
      year: F32(assart.year),
      is_grazed: true,
    })
  }

  for lane in lanes.lanes(country, past.year) {
    found.push(Clearing {
      from: lane.from,
      to: lane.to,
      radius: 1.5,
      year: lane.year - felling_years / 2,
    })
  }

  for number, village in country.villages {
    if village.founded > past.year { continue }

    // A deserted village's glade stays as it was.
    desertion = village.desertion_by(past.year)
    age = (desertion?.year else past.year) - village.founded
    houses = desertion?.houses else village.houses_in(past.year)
    (green, year) = (village.green, F32(village.founded) - felling_years)
    found.push(Clearing {
      from: green,
      to: green,
      radius: village_radius * 2.2,
      year,
      is_grazed: true,
    })

    found.push(Clearing {
      from: green,
      to: green,
      radius: min(10 + F32(age) / 8, village_radius),
      year,
    })

    homes = village.tofts[..houses].map(toft => toft.at)
    for at in homes + [to_map(churches[number].at)] {
      found.push(Clearing { from: at, to: at, radius: 3.5, year })
    }
  }

  found
}

pub fn Clearing.quad(self) -> Quad {
  length = (@to - @from).length()
  if length < 0.01 { Quad.square(@from, @radius + 1) } else { Quad.stroke(@from, @to, @radius + 1) }
}

// Red is for felled, and green for grazed.
pub fn Clearing.color_at(self, pixel: Fragment, now: Now) -> Rgba {
  age = now.year - @year
  reached = @from.mix(@to, saturate(age / felling_years))
  distance = distance_to_segment(pixel.position_2d(), @from, reached)
  if @is_grazed {
    return rgba(0, smoothstep(@radius, @radius * 0.55, distance) * smoothstep(0, 120, age), 0, 1)
  }

  rgba(smoothstep(@radius + 1, @radius - 1, distance) * saturate(age * 2), 0, 0, 1)
}
