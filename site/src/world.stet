// The country as someone watches it: which year is shown, and in what light.
import shading { vec2 }
import ./draw/sky { Sky }
import ./draw/stage { Now }
import ./land/terrain { Terrain }
import ./life/country { Country, first_year, last_year }
import ./life/past { Past }

// A leap into the future is made this many years at a time, so that the page stays lively.
const most_years_a_step = 15

pub table Pace | years_a_second: F64 {
  paused       | 0.0
  steady       | 1.0
  fast         | 12.0
}

pub data Settings { pace: Pace = :steady, is_sun_low: Bool = false }

// `date` is the year that's wanted, with a fraction. `past` has the fields of that year, or of the
// latest one until the country has caught up. `edition` goes up whenever those need drawing afresh.
// `time` is the seconds for which the sun has been moving.
pub type World {
  pub readonly country: Country,
  pub readonly past: Past = Past(),
  pub readonly date: F64 = F64(first_year),
  pub readonly edition: Int = 0,
  time: F64 = 0.0,
  lowered: F32 = 0,
}

// The page opens on three hamlets that are already a few generations old.
pub fn World.sample() -> World {
  var world = World { country: Country(3, Terrain(3)) }
  for place in [vec2(140, 85), vec2(365, 95), vec2(190, 225)] {
    world.country.found(place) catch _ { panic("these places suit a hamlet") }
  }

  world.go_to(950)
  world.catch_up(years: 150)
  world
}

pub fn World.go_to(edit self, year: Int) {
  if not @country.villages.is_empty() { @date = F64(year.clamp(first_year, last_year)) }
}

pub fn World.step(edit self, seconds: F64, settings: Settings) {
  if settings.pace != :paused { @time += seconds }
  @lowered = ease(@lowered, settings.is_sun_low, seconds)
  if not @country.villages.is_empty() {
    @date = min(@date + seconds * settings.pace.years_a_second, F64(last_year))
  }

  @catch_up(years: most_years_a_step)
}

// Moves an amount toward 1 or 0, and gets there in less than a second.
fn ease(amount: F32, is_on: Bool, seconds: F64) -> F32 {
  shading.saturate(amount + F32(seconds) * (if is_on { 1.5 } else { -1.5 }))
}

pub fn World.wanted_year(self) -> Int { @date.floor().to_int_clamped(first_year, last_year) }

fn World.catch_up(edit self, years: Int) {
  for _ in 0..min(years, @wanted_year() - @country.year) { @country.pass_year() }
  year = min(@wanted_year(), @country.year)
  if year == @past.year { return }
  @past.go_to(@country.land, year)
  @edition += 1
}

// `pixel` is the width of one of the canvas's pixels, in rods.
pub fn World.now(self, pixel: F32) -> Now {
  (time, year) = (F32(@time), F32(min(@date, F64(@past.year + 1))))
  Now { sky: Sky(time, shading.smoothstep(0, 1, @lowered)), time, year, pixel, bared: 0, tinted: 0 }
}
