// The smoke from the hearths.
import graphics { Fragment }
import shading { Quad, Rgba, Vec2, fract, noise, rgb, smoothstep, vec2 }
import ./houses { House }
import ./stage { Now }

pub const puffs_per_house = 8

const breeze = vec2(5.5, 2)

// `age` goes from 0 to 1 as it rises and thins, and `fire` as the hearth is stoked.
pub data Puff { at: Vec2, age: F32, fire: F32 }

pub fn Puff.of(house: House, number: Size, now: Now) -> Puff {
  age = fract(now.time * 0.11 + F32(number) / puffs_per_house + house.at.x)
  eddy = noise(house.at + vec2(age * 2 - now.time * 0.22, 0)) - 0.5
  fire = if house.has_hearth {
    smoothstep(0.4, 0.6, noise(house.at * 3 + vec2(now.time * 0.03, 0)))
  } else {
    0
  }

  Puff { at: house.at + (breeze + breeze.perpendicular() * eddy * 0.6) * age, age, fire }
}

pub fn Puff.quad(self) -> Quad { Quad.square(@at, 0.3 + @age * 1.3) }

pub fn Puff.color_at(self, pixel: Fragment) -> Rgba {
  density =
    smoothstep(0.5, 0, (pixel.uv - 0.5).length()) * smoothstep(0, 0.08, @age) * (1 - @age).powi(2)
  rgb(0.8, 0.8, 0.82).with_alpha(density * @fire * 0.45)
}
