// The round of plowing, growing and reaping. Years go by too quickly to show their seasons, so this
// keeps its own slower time, and is only for the eye.
import shading { Rgb, floor, fract, random, smoothstep, srgb }
import ../rules/register { Register, Strip }

const round_seconds: F32 = 170

// The share of the round by which plowing is over, and those between which the crop is reaped.
const plowed: F32 = 0.14
const reaping_begins: F32 = 0.88
const reaping_ends: F32 = 0.94

// The team goes along a strip this many times.
const bouts: F32 = 3

const shoots = srgb(0x7fae48)
const wheat = srgb(0xe2b548)
const barley = srgb(0xe6d193)
const rye = srgb(0xc08f48)
const beans = srgb(0x5c8f4c)
const flax = srgb(0x8aa8a4)
const stubble = srgb(0xc4b078)
const fallow = srgb(0x93ab55)

// The strips of a furlong mostly keep step with each other, and mostly grow the same thing.
pub data Sowing { furlong: u32, field: u32 }

// How many rounds this field has been through, with a fraction.
fn Sowing.rounds(self, time: F32) -> F32 {
  time / round_seconds + 1 + random(@furlong) + random(@field +% 5000) * 0.3
}

// A number from 0 to 1 that stands for the crop in a round.
fn Sowing.crop(self, rounds: F32) -> F32 {
  round = u32.wrap(rounds.to_int_clamped(0, 100_000)) *% 20_011
  own = random(@field +% round)
  if fract(own * 97) < 0.55 { random(@furlong +% round +% 10_000) } else { own }
}

fn is_fallow(crop: F32) -> Bool { crop < 0.2 }

fn ripe_color(crop: F32) -> Rgb {
  if is_fallow(crop) { return fallow }
  if crop < 0.5 { return wheat }
  if crop < 0.7 { return barley }
  if crop < 0.84 { return rye }
  if crop < 0.97 { beans } else { flax }
}

// `across` and `along` both go from 0 to 1 over the field.
pub fn Sowing.color(self, time: F32, earth: Rgb, across: F32, along: F32) -> Rgb {
  rounds = @rounds(time)
  (season, crop) = (fract(rounds), @crop(rounds))
  if season < plowed * when_plowed(across, along) {
    return if is_fallow(@crop(rounds - 1)) { fallow } else { stubble }
  }

  if not is_fallow(crop) and season > shading.mix(reaping_begins, reaping_ends, along) {
    return stubble
  }

  earth
    .mix(shoots, smoothstep(0.2, 0.36, season))
    .mix(ripe_color(crop), smoothstep(0.42, 0.58, season))
}

// How far through the plowing the team passes a place. It turns at the end of each bout.
fn when_plowed(across: F32, along: F32) -> F32 {
  bout = floor(min(across, 0.999) * bouts)
  (bout + (if bout == 1 { 1 - along } else { along })) / bouts
}

// What's going on in a field, and where. `across` and `along` are as for its color.
pub type Task =
  | plowing(across: F32, along: F32, is_returning: Bool)
  | reaping(along: F32)
  | grazing
  | idle

pub fn Sowing.task(self, time: F32) -> Task {
  rounds = @rounds(time)
  season = fract(rounds)
  if season < plowed {
    (bout, gone) = (floor(season / plowed * bouts), fract(season / plowed * bouts))
    return :plowing((bout + 0.5) / bouts, if bout == 1 { 1 - gone } else { gone }, bout == 1)
  }

  if is_fallow(@crop(rounds)) {
    return if season > 0.5 { :grazing } else { :idle }
  }

  along = (season - reaping_begins) / (reaping_ends - reaping_begins)
  if 0 <= along <= 1 { :reaping(along) } else { :idle }
}

// Each field keeps its sowing for as long as its first ridge is the same.
pub fn Sowing.of(land: Register, strip: Strip) -> Sowing {
  Sowing { furlong: u32(land.ridges[strip.from].furlong), field: u32(strip.from) }
}
