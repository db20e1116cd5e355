// What's drawn over the map when a field is touched: its outline, the rest of its owner's land, and
// the way home.
import graphics { Fragment }
import shading { Quad, Rgb, Rgba, Vec2, fract, rgb, smoothstep }
import ../land/terrain { distance_to_segment }
import ../life/country { Country }
import ../life/past { Past }
import ../rules/register { Strip }
import ./bend
import ./stage { Now }

// `width` is in CSS pixels.
pub data Pen { color: Rgb, width: F32, has_dashes: Bool = false }

const field_pen = Pen { color: rgb(1, 1, 1), width: 3 }
const holding_pen = Pen { color: rgb(1, 0.95, 0.75), width: 1.4 }
const way_pen = Pen { color: rgb(0.85, 0.04, 0.02), width: 3.2, has_dashes: true }

// A piece of a line, in the picture, which begins `start` rods along that line.
pub data Highlight { from: Vec2, to: Vec2, start: F32, pen: Pen }

pub fn highlights(country: Country, past: Past, touched: Size?) -> List<Highlight> {
  deed = country.land.deeds[past.ridges[touched else return []].deed else return []]
  var found = List<Highlight>()
  if deed.tenure is :plowland(owner) {
    for field in past.fields_of(country.land, owner) {
      found.append(trace_out(outline(country, country.land.deeds[field].strip), holding_pen))
    }
  }

  found
    + trace_out(country.way_home(deed.strip), way_pen)
    + trace_out(outline(country, deed.strip), field_pen)
}

fn outline(country: Country, strip: Strip) -> List<Vec2> {
  near = List.filled_by(strip.width() + 1, line => country.point_on(strip.from, F32(line), 0))
  far = List.filled_by(strip.width() + 1, line => country.point_on(strip.from, F32(line), 1))
  near + far.reversed() + [near[0]]
}

fn trace_out(places: [Vec2], pen: Pen) -> List<Highlight> {
  var found = List<Highlight>(), start: F32 = 0
  for k in 1..places.size {
    for (from, to) in bend.pieces(places[k - 1], places[k]) {
      found.push(Highlight { from, to, start, pen })
      start += (to - from).length()
    }
  }

  found
}

pub fn Highlight.quad(self, now: Now) -> Quad {
  Quad.stroke(@from, @to, @pen.width * now.point + now.pixel)
}

pub fn Highlight.color_at(self, pixel: Fragment, now: Now) -> Rgba {
  at = pixel.position_2d()
  coverage = now.coverage(distance_to_segment(at, @from, @to) - @pen.width * now.point / 2)
  along = @start + (at - @from).dot((@to - @from).normalize_or_zero())
  dash = smoothstep(0.15, 0.22, (fract(along / (now.point * 14) - now.time) - 0.5).abs())
  (if @pen.has_dashes { shading.white.mix(@pen.color, dash) } else { @pen.color }).with_alpha(
    coverage
  )
}
