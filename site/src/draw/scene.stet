// Draws a frame: first the maps and the shadows, and then everything from the ground up.
import browser
import gpu
import graphics { Frame, RenderPass, Texture }
import shading { Camera2d, Vec2, black, transparent, vec2 }
import ../land/terrain { extent }
import ../world { Edition, World }
import ./crowns { Crown }
import ./figures
import ./ground
import ./smoke { Puff }
import ./stage { Maps, Now, Stage }
import ./trees
import ./works { Works }

const whole_map = Camera2d { top_left: Vec2.zero(), size: extent }

// All that's kept on the GPU, as of an edition of the world. It can be made again if the GPU is
// lost.
pub type Scene { edition: Edition, maps: Maps, wildwood: gpu.Buffer<Crown>, works: Works }

// The things that are placed afresh in each frame.
data Moving { bushes: gpu.Buffer<Crown>, figures: gpu.Buffer<Crown>, smoke: gpu.Buffer<Puff> }

pub fn Scene.new(world: World) -> Scene {
  maps = Maps { soil: blank_map(1), relief: blank_map(1), open: blank_map(2) }
  ground.copy_terrain(world.ground(), maps.soil)
  works = Works(world)
  Scene { edition: world.edition, maps, wildwood: trees.wildwood(), works }
}

fn blank_map(pixels_per_cell: Int) -> Texture {
  graphics.create_writable_texture(
    terrain.columns * pixels_per_cell,
    terrain.rows * pixels_per_cell,
  )
}

// `camera` is the part of the picture to show, in rods.
pub fn Scene.draw(edit self, world: World, canvas: HTMLCanvasElement, camera: Camera2d) {
  now = world.now(
    camera.size.x / F32(max(canvas.width, 1)),
    camera.size.x / F32(max(canvas.client_width, 1)),
  )
  @keep_up_with(world)
  @redraw_maps(now)
  maps = @maps
  @wildwood.each((number, edit crown) => { crown = trees.wild_tree(number, maps, now) })
  moving = Moving {
    bushes: @works.bushes(now),
    figures: gpu.Buffer.of(
      if now.bared > 0.5 { [] } else { figures.figures(world.country(), world.past, now.time) }
    ),
    smoke: @works.smoke(now),
  }

  // Shadows are soft, so a large screen needn't have one of their pixels for each of its own.
  var frame = Frame.new(canvas)
  shrink = if frame.width * frame.height > 1_500_000 { 2 } else { 1 }
  (width, height) = (frame.width.ceil_div(shrink), frame.height.ceil_div(shrink))
  shadows = frame.render_to_texture(width, height, transparent, format: :r16_float, (edit pass) => {
    pass.camera = camera
    @draw_shadows(edit pass, moving, now)
  })

  stage = Stage { now, maps, shadows, screen: vec2(F32(frame.width), F32(frame.height)) }
  frame.render_to_screen(black, (edit pass) => {
    pass.camera = camera
    @draw_land(edit pass, stage)
    @draw_above_land(edit pass, moving, stage)
  })
}

fn Scene.keep_up_with(edit self, world: World) {
  before = replace(edit @edition, world.edition)
  if before.ground != @edition.ground { ground.copy_terrain(world.ground(), @maps.soil) }
  if before.fields != @edition.fields { @works = Works(world) }
}

// These aren't among the frame's own passes, since the loop over the trees has to come after them.
fn Scene.redraw_maps(self, now: Now) {
  soil = @maps.soil
  @maps.relief.redraw(transparent, (edit pass) => {
    pass.fill_with_alpha(:replace, pixel => ground.relief_at(pixel.uv * extent, soil, now))
  })

  @maps.open.redraw(transparent, (edit pass) => {
    pass.camera = whole_map
    pass.draw_quads(@works.clearings, :max, it => it.quad(), (pixel, it) => it.color_at(pixel, now))
  })
}

fn Scene.draw_shadows(self, edit pass: RenderPass, moving: Moving, now: Now) {
  crowns.draw_shadows(edit pass, moving.figures, now)
  crowns.draw_shadows(edit pass, moving.bushes, now)
  crowns.draw_shadows(edit pass, @works.orchards, now)
  crowns.draw_shadows(edit pass, @wildwood, now)
  pass.draw_quads(
    @works.houses,
    :max,
    it => it.shadow_quad(now),
    (pixel, it) => it.shadow_at(pixel, now),
  )
}

fn Scene.draw_land(self, edit pass: RenderPass, stage: Stage) {
  pass.fill(pixel => ground.color_at(pixel, stage))
  pass.draw_quads(
    @works.furlongs,
    :alpha,
    it => it.quad,
    (pixel, it) => it.color_at(pixel, @works.ridges, stage),
  )
  pass.draw_quads(
    @works.platforms,
    :alpha,
    it => it.quad(),
    (pixel, it) => it.color_at(pixel, stage),
  )
  pass.draw_quads(
    @works.lanes,
    :alpha,
    it => it.quad(stage.now),
    (pixel, it) => it.color_at(pixel, stage),
  )
}

fn Scene.draw_above_land(self, edit pass: RenderPass, moving: Moving, stage: Stage) {
  now = stage.now
  crowns.draw(edit pass, moving.figures, stage)
  crowns.draw(edit pass, moving.bushes, stage)
  crowns.draw(edit pass, @works.orchards, stage)
  crowns.draw(edit pass, @wildwood, stage)
  pass.draw_quads(
    @works.houses,
    :alpha,
    it => it.quad(now),
    (pixel, it) => it.color_at(pixel, stage),
  )
  pass.draw_quads(moving.smoke, :alpha, it => it.quad(), (pixel, it) => it.color_at(pixel))
  pass.draw_quads(
    @works.highlights,
    :alpha,
    it => it.quad(now),
    (pixel, it) => it.color_at(pixel, now),
  )
}
