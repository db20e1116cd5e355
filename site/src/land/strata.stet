// The ground that has been painted over. With today's, it gives the ground of any year at once,
// however many strokes there have been since.
import ./terrain { Ground, Terrain, Turf, columns, rows }

// What a cell was, until it was painted in this year.
data Layer { until: Int, ground: Ground }

// Each cell has its layers, from the oldest. `years` are those in which anything was painted.
pub type Strata { cells: List<List<Layer>>, years: List<Int> = [] }
  where cells.size == columns * rows

pub fn Strata.new() -> Strata { Strata { cells: List.filled(columns * rows, List<Layer>()) } }

// Takes what was under a dab. Only the first of a year's dabs covers ground that a year ended with.
pub fn Strata.bury(edit self, turves: [Turf], year: Int) {
  if @years.last() != year { @years.push(year) }
  for turf in turves {
    edit layers = @cells[turf.cell]
    if layers.last()?.until != year { layers.push(Layer { until: year, ground: turf.ground }) }
  }
}

// Two years have the same ground if they have the same number of these still to come.
pub fn Strata.changes_after(self, year: Int) -> Int { @years.count(painted => painted > year) }

// The ground as it was at the end of a year.
pub fn Strata.ground_in(self, year: Int, take today: Terrain) -> Terrain {
  var turves = List<Turf>()
  for cell, layers in @cells {
    layer = layers.first_where(it => it.until > year) else continue
    turves.push(Turf { cell, ground: layer.ground })
  }

  today.put_back(turves)
  today
}
