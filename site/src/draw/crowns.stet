// Trees and bushes, as they look from above.
import gpu
import graphics { Fragment, RenderPass }
import shading { Camera2d, Quad, Rgb, Rgba, Vec2, Vec4, noise, saturate, smoothstep, sqrt, vec2 }
import ./bend { to_map }
import ./stage { Now, Stage, Surface }

// The top of a tree or a bush, at a place in the picture. One with no radius isn't there.
pub data Crown {
  at: Vec2 = Vec2.zero(),
  radius: F32 = 0,
  height: F32 = 0,
  color: Rgb = shading.black,
}

// There are tens of thousands, and a GPU gets through them faster as one long list of triangles
// than as so many quads.
pub fn draw(edit pass: RenderPass, crowns: gpu.Buffer<Crown>, stage: Stage) {
  camera = pass.camera
  pass.draw(
    :triangles,
    crowns.size * 6,
    1,
    :alpha,
    (vertex, _) => {
      crown = try crowns.items().get(vertex / 6)
      crown.vertex(vertex % 6, Quad.square(crown.at, crown.reach(stage.now)), camera)
    },
    (pixel, point, _) => point.crown.color_at(pixel, point.corner, stage),
  )
}

pub fn draw_shadows(edit pass: RenderPass, crowns: gpu.Buffer<Crown>, now: Now) {
  camera = pass.camera
  pass.draw(
    :triangles,
    crowns.size * 6,
    1,
    :max,
    (vertex, _) => {
      crown = try crowns.items().get(vertex / 6)
      crown.vertex(vertex % 6, crown.shadow_quad(now), camera)
    },
    (_, point, _) => point.crown.shadow_at(point.corner),
  )
}

// A point of a crown's quad. `corner` goes from (-1, -1) to (1, 1) across it.
data Point { crown: Crown, corner: Vec2 }

// One of the six corners of the quad's two triangles.
fn Crown.vertex(self, number: Size, quad: Quad, camera: Camera2d) -> (Vec4, Point)? {
  if @radius < 0.01 { return none }
  corner = vec2(if number is 1 | 4 | 5 { 1 } else { -1 }, if number is 2 | 3 | 5 { 1 } else { -1 })
  at = quad.center + quad.across * corner.x + quad.down * corner.y
  (camera.project(at), Point { crown: self, corner })
}

// The quad is a little larger than the crown, to leave room for a smooth edge.
fn Crown.reach(self, now: Now) -> F32 { @radius + min(now.pixel / 2, @radius) }

// A crown is a dome, made lumpy by its boughs.
fn Crown.color_at(self, pixel: Fragment, corner: Vec2, stage: Stage) -> Rgba? {
  offset = corner * (@reach(stage.now) / @radius)
  boughs = offset * 2.6 + @at * 3
  lump = noise(boughs)
  from_middle = offset.length() + (1 - lump) * 0.24
  coverage = stage.now.coverage((from_middle - 1) * @radius)
  if coverage == 0 { return none }

  dome = sqrt(saturate(1 - from_middle * from_middle))
  bumps = vec2(noise(boughs + vec2(0.2, 0)) - lump, noise(boughs + vec2(0, 0.2)) - lump) * 3
  leaves = (noise(boughs * 4) - 0.5) * stage.now.detail(@radius * 0.2)
  surface = Surface {
    color: @color * (0.6 + dome * 0.45 + leaves * 0.5),
    slope: offset * -0.8 + bumps * stage.now.detail(@radius * 0.6),
    height: @height - @radius * (1 - dome),
  }

  stage.light(pixel, to_map(@at + offset * @radius), surface).with_alpha(coverage)
}

fn Crown.shadow_quad(self, now: Now) -> Quad {
  half = now.sky.sunward * (@height / now.sky.climb / -2)
  Quad { center: @at + half, across: half, down: now.sky.sunward.perpendicular() * -@radius }
}

// The height of the shadow's top, which falls away from the crown as the sun's rays do.
fn Crown.shadow_at(self, corner: Vec2) -> Rgba {
  aside = corner.y.abs()
  top = @height - @radius * (1 - sqrt(saturate(1 - aside * aside)))
  shading.gray(max(top - (corner.x + 1) / 2 * @height, 0) * smoothstep(1, 0.6, aside)).opaque()
}
