// The country as someone watches it.
import shading { vec2 }
import ./draw/sky { Sky }
import ./draw/stage { Now }
import ./land/terrain { Terrain }
import ./life/country { Country, first_year }
import ./life/past { Past }

const years_a_second = 1.5

// `time` is the seconds that the world has been watched for. `date` is the year that's shown, with
// a fraction, and `past` has the fields of that year.
pub type World {
  pub readonly country: Country,
  pub readonly past: Past = Past(),
  date: F64 = F64(first_year),
  time: F64 = 0.0,
}

// The page opens on three hamlets that are already a few generations old.
pub fn World.sample() -> World {
  var world = World { country: Country(3, Terrain(3)) }
  for place in [vec2(140, 85), vec2(365, 95), vec2(190, 225)] {
    world.country.found(place) catch _ { panic("these places suit a hamlet") }
  }

  world.go_to(1300.0)
  world
}

pub fn World.step(edit self, seconds: F64) {
  @time += seconds
  @go_to(@date + seconds * years_a_second)
}

fn World.go_to(edit self, date: F64) {
  while F64(@country.year + 1) <= date and @country.is_running() { @country.pass_year() }
  @date = min(date, F64(@country.year) + 0.999)
  @past.go_to(@country.land, @date.to_int_clamped(first_year, @country.year))
}

// `pixel` is the width of one of the canvas's pixels, in rods.
pub fn World.now(self, pixel: F32) -> Now {
  time = F32(@time)
  Now { sky: Sky(time, 0), time, year: F32(@date), pixel, bared: 0, tinted: 0 }
}
