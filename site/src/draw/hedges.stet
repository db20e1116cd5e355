// Hedges, which grow up around the furlongs, and along the boundaries that stand long enough.
import shading { Vec2, mix, noise, random, smoothstep, srgb, vec2 }
import ../land/polygon { Side }
import ../life/country { Country }
import ../life/past { Past }
import ./crowns { Crown }
import ./stage { Now }
import ./bend

pub const bushes_per_piece = 7

const hawthorn = srgb(0x4a7034)
const hazel = srgb(0x628038)

// A stretch of hedge, and the year in which it took root.
pub data Hedge { from: Vec2, to: Vec2, rooted: F32 }

// Those that are growing in the year that's shown, on the map.
pub fn hedges(country: Country, past: Past) -> List<Hedge> {
  var found = List<Hedge>()
  for furlong, assart in country.frontier.assarts {
    for side in assart.plot.layout.outline.sides() {
      if hedge_along(side, furlong, country, past) is some(hedge) { found.push(hedge) }
    }
  }

  // Thorns seed themselves on some boundaries within a lifetime, and on most of them never.
  for at, ridge in past.ridges {
    since = ridge.boundary?.standing_since else continue
    rooted = F32(since) + 40 + random(at + 90_000) * 2600
    if rooted > F32(past.year) { continue }
    found.push(Hedge { from: country.point_on(at, 0, 0), to: country.point_on(at, 0, 1), rooted })
  }

  found
}

// A furlong's side is hedged some years after the last ridge that touches it is cleared. Each
// furlong only keeps its northern sides, and leaves the others to its neighbors.
fn hedge_along(side: Side, furlong: Size, country: Country, past: Past) -> Hedge? {
  if side.outward().dot(vec2(0.3, 1)) > 0 { return none }
  layout = country.frontier.assarts[furlong].plot.layout
  first = country.land.furlongs[furlong].first_ridge
  (a, b) = (layout.ridge_nearest(side.from), layout.ridge_nearest(side.to))
  cleared = max(try past.ridges[first + a].cleared, try past.ridges[first + b].cleared)
  Hedge { from: side.from, to: side.to, rooted: F32(cleared) + 10 + random(first + a + b) * 90 }
}

// The same hedge in the picture, as pieces that each have room for a few bushes.
pub fn Hedge.pieces(self) -> List<Hedge> {
  bend.pieces(@from, @to).map(piece => Hedge { ..self, from: piece.0, to: piece.1 })
}

// One of a piece's bushes. Here and there, one is left to grow into a tree.
pub fn Hedge.bush(self, number: Size, now: Now) -> Crown {
  on_line = @from.mix(@to, (F32(number) + 0.5) / bushes_per_piece)
  seed = Int(u32.wrap((on_line.x * 971 + on_line.y * 7919).to_int_clamped(0, 9_000_000))) * 4
  age = now.year - @rooted
  thickness = smoothstep(0, 25, age - random(seed) * 20)
    * (0.34 + noise(on_line * 0.4) * 0.3 + random(seed + 2) * 0.16)
  timber = if random(seed + 1) < 0.035 { smoothstep(20, 140, age) } else { 0 }
  radius = mix(thickness, 1.2 + random(seed + 2) * 0.5, timber) * (1 - now.bared)
  Crown {
    at: on_line + (vec2(random(seed + 2), random(seed + 3)) - 0.5) * 0.3,
    radius,
    height: radius * mix(1.15, 1.7, timber),
    color: hawthorn.mix(hazel, random(seed + 3) * noise(on_line * 0.15)) * 0.62,
  }
}
