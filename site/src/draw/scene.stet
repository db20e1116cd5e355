// Draws a frame: first the maps and the shadows, and then everything from the ground up.
import browser
import gpu
import graphics { Frame, RenderPass, Texture }
import shading { Camera2d, Vec2, black, transparent, vec2 }
import ../land/terrain { extent }
import ../life/country { Country }
import ../life/past { Past }
import ./clearings { Clearing }
import ./crowns { Crown }
import ./fields { FurlongLook, RidgeLook }
import ./ground
import ./hedges { Hedge, bushes_per_piece }
import ./highlights { Highlight }
import ./houses { House }
import ./lanes { Lane }
import ./stage { Maps, Now, Stage }
import ./trees

const whole_map = Camera2d { top_left: Vec2.zero(), size: extent }

// All that's kept on the GPU. It can be made again from the world, if the GPU is lost.
pub type Scene { maps: Maps, wildwood: gpu.Buffer<Crown>, works: Works }

// What people had made by the year that's shown.
data Works {
  clearings: gpu.Buffer<Clearing>,
  furlongs: gpu.Buffer<FurlongLook>,
  ridges: gpu.Buffer<RidgeLook>,
  lanes: gpu.Buffer<Lane>,
  hedges: gpu.Buffer<Hedge>,
  houses: gpu.Buffer<House>,
  orchards: gpu.Buffer<Crown>,
  highlights: gpu.Buffer<Highlight>,
}

fn Works.new(country: Country, past: Past, touched: Size?) -> Works {
  Works {
    clearings: gpu.Buffer.of(clearings.clearings(country, past)),
    furlongs: gpu.Buffer.of(fields.furlong_looks(country)),
    ridges: gpu.Buffer.of(fields.ridge_looks(country, past)),
    lanes: gpu.Buffer.of(lanes.lanes(country, past.year).flat_map(lane => lane.pieces())),
    hedges: gpu.Buffer.of(hedges.hedges(country, past).flat_map(hedge => hedge.pieces())),
    houses: gpu.Buffer.of(houses.houses(country, past.year)),
    orchards: gpu.Buffer.of(houses.orchards(country, past.year)),
    highlights: gpu.Buffer.of(highlights.highlights(country, past, touched)),
  }
}

fn Works.bushes(self, now: Now) -> gpu.Buffer<Crown> {
  gpu.Buffer.filled_by(@hedges.size * bushes_per_piece, number => {
    @hedges.items()[number / bushes_per_piece].bush(number % bushes_per_piece, now)
  })
}

pub fn Scene.new(country: Country, past: Past, touched: Size?) -> Scene {
  maps = Maps { soil: blank_map(1), relief: blank_map(1), open: blank_map(2) }
  ground.copy_terrain(country.terrain, maps.soil)
  Scene { maps, wildwood: trees.wildwood(), works: Works(country, past, touched) }
}

fn blank_map(pixels_per_cell: Int) -> Texture {
  graphics.create_writable_texture(
    terrain.columns * pixels_per_cell,
    terrain.rows * pixels_per_cell,
  )
}

pub fn Scene.show_ground(self, country: Country) {
  ground.copy_terrain(country.terrain, @maps.soil)
}

pub fn Scene.show_year(edit self, country: Country, past: Past, touched: Size?) {
  @works = Works(country, past, touched)
}

pub fn Scene.draw(edit self, canvas: HTMLCanvasElement, camera: Camera2d, now: Now) {
  @redraw_maps(now)
  maps = @maps
  @wildwood.each((number, edit crown) => { crown = trees.wild_tree(number, maps, now) })
  bushes = @works.bushes(now)

  var frame = Frame.new(canvas)

  // Shadows are soft, so a large screen needn't have one of their pixels for each of its own.
  shrink = if frame.width * frame.height > 1_500_000 { 2 } else { 1 }
  shadows = frame.render_to_texture(
    frame.width.ceil_div(shrink),
    frame.height.ceil_div(shrink),
    transparent,
    format: :r16_float,
    (edit pass) => {
      pass.camera = camera
      @draw_shadows(edit pass, bushes, now)
    },
  )

  stage = Stage { now, maps, shadows, screen: vec2(F32(frame.width), F32(frame.height)) }
  frame.render_to_screen(black, (edit pass) => {
    pass.camera = camera
    @draw_country(edit pass, bushes, stage)
  })
}

// These aren't among the frame's own passes, since the loop over the trees has to come after them.
fn Scene.redraw_maps(self, now: Now) {
  soil = @maps.soil
  @maps.relief.redraw(transparent, (edit pass) => {
    pass.fill_with_alpha(:replace, pixel => ground.relief_at(pixel.uv * extent, soil, now))
  })

  @maps.open.redraw(transparent, (edit pass) => {
    pass.camera = whole_map
    pass.draw_quads(@works.clearings, :max, it => it.quad(), (pixel, it) => it.color_at(pixel, now))
  })
}

fn Scene.draw_shadows(self, edit pass: RenderPass, bushes: gpu.Buffer<Crown>, now: Now) {
  pass.draw_quads(
    @works.houses,
    :max,
    it => it.shadow_quad(now),
    (pixel, it) => it.shadow_at(pixel, now),
  )
  crowns.draw_shadows(edit pass, bushes, now)
  crowns.draw_shadows(edit pass, @works.orchards, now)
  crowns.draw_shadows(edit pass, @wildwood, now)
}

fn Scene.draw_country(self, edit pass: RenderPass, bushes: gpu.Buffer<Crown>, stage: Stage) {
  pass.fill(pixel => ground.color_at(pixel, stage))
  pass.draw_quads(
    @works.furlongs,
    :alpha,
    it => it.quad,
    (pixel, it) => it.color_at(pixel, @works.ridges, stage),
  )
  pass.draw_quads(
    @works.lanes,
    :alpha,
    it => it.quad(stage.now),
    (pixel, it) => it.color_at(pixel, stage),
  )
  crowns.draw(edit pass, bushes, stage)
  crowns.draw(edit pass, @works.orchards, stage)
  crowns.draw(edit pass, @wildwood, stage)
  pass.draw_quads(
    @works.houses,
    :alpha,
    it => it.quad(stage.now),
    (pixel, it) => it.color_at(pixel, stage),
  )
  pass.draw_quads(
    @works.highlights,
    :alpha,
    it => it.quad(stage.now),
    (pixel, it) => it.color_at(pixel, stage.now),
  )
}
