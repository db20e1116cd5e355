// The soil, slopes and streams, and the brushes that paint them. All lengths are in rods, which are
// about five meters. x runs east and y runs south.
import json { Json }
import shading { Vec2, fract, mix, noise, random, saturate, sin, smoothstep, vec2 }

pub const columns = 256
pub const rows = 160
pub const cell_size: F32 = 2
pub const extent = vec2(F32(columns) * cell_size, F32(rows) * cell_size)

const stream_half_width: F32 = 1.3
const valley_half_width: F32 = 26
const valley_depth: F32 = 1.6

// Whatever part of the soil isn't clay or sand is loam. `shore` is the distance to a stream's bank,
// which is negative in the water and never more than the half width of a valley.
pub data Ground { height: F32 = 0, clay: F32 = 0, sand: F32 = 0, shore: F32 = valley_half_width }
pub Ground is vector

pub type Terrain { pub readonly cells: List<Ground> } where cells.size == columns * rows

pub type Brush = loam | clay | sand | hill | hollow | stream
pub Brush is Json

pub fn Terrain.of(ground_at: fn(Vec2) -> Ground) -> Terrain {
  Terrain { cells: List.filled_by(columns * rows, cell => ground_at(center_of(cell))) }
}

// Rolling country, with a river through it and a brook that joins it.
pub fn Terrain.new(seed: Int) -> Terrain {
  shift = vec2(random(seed), random(seed + 1)) * 200
  var terrain = Terrain.of(at => {
    hills = noise(at / 105 + shift) * 15 + noise(at.rotate(vec2(0.8, 0.6)) / 44 + shift) * 4
    soil = noise(at.rotate(vec2(0.6, 0.8)) / 85 - shift) * 0.8 + noise(at / 25 + shift) * 0.2
    above_river = smoothstep(5, 130, (at.y - valley_at(at.x, shift)).abs())
    Ground {
      height: hills * above_river + above_river * 3,
      clay: smoothstep(0.46, 0.28, soil),
      sand: smoothstep(0.64, 0.8, soil),
    }
  })

  for step in 0..columns / 2 {
    x = F32(step) * 2 * cell_size
    terrain.paint(:stream, river_at(x, shift), river_at(x + 2 * cell_size, shift))
  }

  mouth = river_at(extent.x * (0.3 + 0.4 * random(seed + 2)), shift)
  for step in 0..40 {
    terrain.paint(:stream, brook_at(mouth, F32(step) * 3), brook_at(mouth, F32(step + 1) * 3))
  }

  terrain
}

// How far south the floor of the main valley is. The river meanders along it.
fn valley_at(x: F32, shift: Vec2) -> F32 {
  extent.y / 2 + (x - extent.x / 2) * (fract(shift.x) - 0.5) * 0.6 + sin(x / 75 + shift.y) * 22
}

fn river_at(x: F32, shift: Vec2) -> Vec2 {
  vec2(x, valley_at(x, shift) + sin(x / 9) * 3 + (noise(vec2(x / 19, shift.x)) - 0.5) * 24)
}

fn brook_at(mouth: Vec2, upstream: F32) -> Vec2 {
  southward: F32 = if mouth.y < extent.y / 2 { 1 } else { -1 }
  mouth + vec2(sin(upstream / 9) * 4 + sin(upstream / 31) * 14, upstream * southward)
}

pub fn center_of(cell: Size) -> Vec2 {
  (vec2(F32(cell % columns), F32(cell / columns)) + 0.5) * cell_size
}

// The ground at a place, blended from the four nearest cells.
pub fn Terrain.at(self, place: Vec2) -> Ground {
  grid = place / cell_size - 0.5
  (column, row) = (grid.x.to_int_clamped(0, columns - 2), grid.y.to_int_clamped(0, rows - 2))
  (east, south) = (saturate(grid.x - F32(column)), saturate(grid.y - F32(row)))
  cell = row * columns + column
  upper = @cells[cell] * (1 - east) + @cells[cell + 1] * east
  lower = @cells[cell + columns] * (1 - east) + @cells[cell + columns + 1] * east
  upper * (1 - south) + lower * south
}

// How much the ground rises for each rod to the east, and to the south.
pub fn Terrain.slope_at(self, place: Vec2) -> Vec2 {
  (east, south) = (vec2(cell_size, 0), vec2(0, cell_size))
  rise = vec2(
    @at(place + east).height - @at(place - east).height,
    @at(place + south).height - @at(place - south).height,
  )
  rise / (2 * cell_size)
}

// Whether a straight line has no water on it. It's tried at both ends, and ten times in each rod.
pub fn Terrain.is_dry_between(self, from: Vec2, to: Vec2) -> Bool {
  steps = ((to - from).length() * 10).ceil().to_int_clamped(1, 10_000)
  every step in 0..=steps { @at(from.mix(to, F32(step) / F32(steps))).shore >= 0 }
}

// The centers of the cells in a stream or on its very edge, in a square about a place.
pub fn Terrain.wet_places_near(self, place: Vec2, reach: F32) -> List<Vec2> {
  cells_in(place - reach, place + reach).filter(cell => @cells[cell].shore < 0.3).map(center_of)
}

fn cells_in(low: Vec2, high: Vec2) -> List<Size> {
  (first, last) = (low / cell_size, high / cell_size)
  var cells = List<Size>()
  for row in first.y.to_int_clamped(0, rows - 1)..=last.y.to_int_clamped(0, rows - 1) {
    for column in first.x.to_int_clamped(0, columns - 1)..=last.x.to_int_clamped(0, columns - 1) {
      cells.push(row * columns + column)
    }
  }

  cells
}

// ## Painting

// How far from its stroke a brush is seen to work.
pub table radius(brush: Brush) -> F32 {
  :loam or :clay or :sand => 26
  :hill or :hollow        => 40
  :stream                 => 3
}

// How far it really works, which for a stream is to the edge of its valley.
fn reach_of(brush: Brush) -> F32 { max(radius(brush), valley_half_width + stream_half_width) }

// No place that's farther than this from a dab is any different for it. A slope is measured a cell
// to either side, on ground that's blended from the cells around that.
pub fn influence(brush: Brush) -> F32 { reach_of(brush) + 3 * cell_size }

fn cells_under(brush: Brush, from: Vec2, to: Vec2) -> List<Size> {
  cells_in(from.min(to) - reach_of(brush), from.max(to) + reach_of(brush))
}

// Draws a dab, which is a short piece of a stroke. A hill or a hollow grows with each one, and a
// soil shows more.
pub fn Terrain.paint(edit self, brush: Brush, from: Vec2, to: Vec2) {
  claim every cell, ground in @cells {
    cells_under(brush, from, to).has(cell) or identical(ground, (old @cells)[cell])
  }

  for cell in cells_under(brush, from, to) {
    @cells[cell].paint(brush, distance_to_segment(center_of(cell), from, to))
  }
}

// One cell's ground, as it once was.
pub data Turf { cell: Size, ground: Ground }

// All that a dab could change.
pub fn Terrain.turves_under(self, brush: Brush, from: Vec2, to: Vec2) -> List<Turf> {
  cells_under(brush, from, to).map(cell => Turf { cell, ground: @cells[cell] })
}

// Those in a square about a place.
pub fn Terrain.turves_near(self, place: Vec2, reach: F32) -> List<Turf> {
  cells_in(place - reach, place + reach).map(cell => Turf { cell, ground: @cells[cell] })
}

pub fn Terrain.put_back(edit self, turves: [Turf]) {
  claim every cell, ground in @cells {
    if any turf in turves { turf.cell == cell } {
      any turf in turves { turf.cell == cell and identical(turf.ground, ground) }
    } else {
      identical(ground, (old @cells)[cell])
    }
  }

  for turf in turves { @cells[turf.cell] = turf.ground }
}

fn Ground.paint(edit self, brush: Brush, distance: F32) {
  cover = smoothstep(radius(brush), radius(brush) * 0.4, distance) * 0.4
  mound = smoothstep(radius(brush), 0, distance) * 0.2
  match brush {
    :loam => (@clay, @sand) = (mix(@clay, 0, cover), mix(@sand, 0, cover))
    :clay => (@clay, @sand) = (mix(@clay, 1, cover), mix(@sand, 0, cover))
    :sand => (@clay, @sand) = (mix(@clay, 0, cover), mix(@sand, 1, cover))
    :hill => @height += mound * saturate((45 - @height) / 20)
    :hollow => @height -= mound * saturate((@height + 20) / 10)
    :stream => @move_shore(min(@shore, distance - stream_half_width))
  }
}

// A stream lies in a shallow valley of its own making.
fn Ground.move_shore(edit self, shore: F32) {
  @height += depth_at(@shore) - depth_at(shore)
  @shore = shore
}

fn depth_at(shore: F32) -> F32 { valley_depth * smoothstep(valley_half_width, 0, shore) }

pub fn distance_to_segment(at: Vec2, from: Vec2, to: Vec2) -> F32 {
  along = saturate((at - from).dot(to - from) / max((to - from).length_squared(), 1e-6))
  (at - from.mix(to, along)).length()
}
