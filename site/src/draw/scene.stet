// Draws a frame: first the maps and the shadows, and then everything from the ground up.
import browser
import gpu
import graphics { Frame, RenderPass, Texture }
import shading { Camera2d, Vec2, black, transparent, vec2 }
import ../land/terrain { Terrain, extent }
import ./ground
import ./stage { Maps, Now, Stage }
import ./trees { Crown }

const whole_map = Camera2d { top_left: Vec2.zero(), size: extent }

// All that's kept on the GPU. It can be made again from the world, if the GPU is lost.
pub type Scene { soil: Texture, wildwood: gpu.Buffer<Crown> }

pub fn Scene.new(terrain: Terrain) -> Scene {
  Scene { soil: ground.soil_texture(terrain), wildwood: trees.wildwood() }
}

pub fn Scene.draw(edit self, canvas: HTMLCanvasElement, camera: Camera2d, now: Now) {
  var frame = Frame.new(canvas)
  maps = @draw_maps(edit frame, now)
  @wildwood.each((number, edit crown) => { crown = trees.wild_tree(number, maps, now) })

  // Shadows are soft, so a large screen needn't have one of their pixels for each of its own.
  shrink = if frame.width * frame.height > 1_500_000 { 2 } else { 1 }
  shadows = frame.render_to_texture(
    frame.width.ceil_div(shrink),
    frame.height.ceil_div(shrink),
    transparent,
    format: :r16_float,
    (edit pass) => {
      pass.camera = camera
      @draw_shadows(edit pass, now)
    },
  )

  stage = Stage { now, maps, shadows, screen: vec2(F32(frame.width), F32(frame.height)) }
  frame.render_to_screen(black, (edit pass) => {
    pass.camera = camera
    @draw_country(edit pass, stage)
  })
}

fn Scene.draw_maps(self, edit frame: Frame, now: Now) -> Maps {
  relief = frame.render_to_texture(terrain.columns, terrain.rows, transparent, (edit pass) => {
    pass.fill_with_alpha(:replace, pixel => ground.relief_at(pixel.uv * extent, @soil, now))
  })

  open = frame.render_to_texture(
    2 * terrain.columns,
    2 * terrain.rows,
    transparent,
    (edit pass) => { pass.camera = whole_map },
  )

  Maps { soil: @soil, relief, open }
}

fn Scene.draw_shadows(self, edit pass: RenderPass, now: Now) {
  pass.draw_quads(
    @wildwood,
    :max,
    crown => crown.shadow_quad(now),
    (pixel, crown) => crown.shadow_at(pixel),
  )
}

fn Scene.draw_country(self, edit pass: RenderPass, stage: Stage) {
  pass.fill(pixel => ground.color_at(pixel, stage))
  pass.draw_quads(
    @wildwood,
    :alpha,
    crown => crown.quad(stage.now),
    (pixel, crown) => crown.color_at(pixel, stage),
  )
}
