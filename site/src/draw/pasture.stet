// Pasture: the grass, and the ridge and furrow that's under it.
import math { tau }
import shading { Rgb, Vec2, cos, exp, floor, log2, mix, noise, round, sin, smoothstep, srgb }
import ./stage { Now }

// It's a deeper and bluer green than fallow, or than any crop.
const sward = srgb(0x3a8854)
const parched_sward = srgb(0x529452)

// A ridge is never drawn much narrower than this many CSS pixels.
const finest_ridge: F32 = 5

pub fn sward_color(place: Vec2, now: Now) -> Rgb {
  tufts = (noise(place * 3.1) - 0.5) * now.detail(0.6)
  sward.mix(parched_sward, noise(place / 7)) * (0.8 + tufts * 0.25)
}

// Old fields are often hemmed in by woods, whose long shadows would hide all that a low sun shows.
pub fn least_sun(now: Now) -> F32 { now.lowered * 0.55 }

// A place on some earthwork. `height` goes from -1 in a hollow to 1 on a crest, and `rise` is the
// slope across it.
pub data Relief { height: F32, rise: F32 }
pub Relief is vector

// A slope alone shows nothing if it runs toward the sun, so a low sun also brightens
// the crests and darkens the hollows.
pub fn Relief.tone(self, now: Now) -> F32 { exp(@height * mix(0.08, 0.55, now.lowered)) }

// The place is `line` ridges across a field of this width.
pub fn relief_at(line: F32, width: F32, now: Now) -> Relief {
  // From afar, a few ridges are drawn as one, or they would fall between the pixels.
  doublings = max(log2(now.point * finest_ridge), 0)
  span = exp(floor(doublings) * shading.ln(2))
  fading = smoothstep(0.2, 0.6, doublings - floor(doublings))
  ridges = ridges_at(line, width, span) * (1 - fading) + ridges_at(line, width, span * 2) * fading

  // Each field has half of the bank along either side.
  past_crest = if line < width / 2 { line } else { line - width }
  widths = past_crest / max(now.point * 0.9, 0.2)
  bank = exp(-widths * widths)
  ridges * (1 - bank) + Relief { height: bank * 1.5, rise: widths * bank * -0.2 }
}

// The field has a whole number of ridges, each about `span` wide.
fn ridges_at(line: F32, width: F32, span: F32) -> Relief {
  phase = line / width * max(round(width / span), 1) * tau
  Relief { height: -cos(phase) * 0.7 - 0.2, rise: sin(phase) * 0.07 }
}
