// The country as someone watches it.
import ./draw/sky { Sky }
import ./draw/stage { Now }
import ./land/terrain { Terrain }
import ./life/country { Country }

// `time` is the seconds that the world has been watched for.
pub type World { pub readonly country: Country, time: F64 = 0.0 }

pub fn World.new(seed: Size) -> World { World { country: Country(seed, Terrain(seed)) } }

pub fn World.step(edit self, seconds: F64) { @time += seconds }

// `pixel` is the width of one of the canvas's pixels, in rods.
pub fn World.now(self, pixel: F32) -> Now {
  time = F32(@time)
  Now { sky: Sky(time, 0), time, year: F32(@country.year), pixel, bared: 0, tinted: 0 }
}
