// Why a rim that holds at a frame's peaks holds in each of its steps.

part of rims

// The solver finds nothing that spills into a dry basin whose rim isn't topped.
pub proof fn basins_hold(walls: [Wall], water: Water, peaks: [Depth]) {
  require peaks.size == water.depths.size, stand_in(walls, water)
  require every cell, depth in water.depths { depth <= peaks[cell] }
  claim every basin: Set<Int> {
    every cell in 0..water.depths.size {
      if basin.has(cell) and is_dry(basin, water) and keeps_out(basin, walls, water, peaks) {
        not water.spills_into(cell)
      }
    }
  } by {
    nothing_spills(basin, walls, water, peaks, cell)
  }
}

// The same, for one cell.
proof fn nothing_spills(basin: Set<Int>, walls: [Wall], water: Water, peaks: [Depth], cell: Int) {
  require 0 <= cell < water.depths.size, peaks.size == water.depths.size, stand_in(walls, water)
  require every other, depth in water.depths { depth <= peaks[other] }
  require basin.has(cell), is_dry(basin, water), keeps_out(basin, walls, water, peaks)
  claim not water.spills_into(cell)

  spec column = cell % water.columns
  spec row = cell / water.columns
  prove row < water.rows
  spec left = Face { crossed_by: :x, column, row }
  spec right = Face { crossed_by: :x, column: column + 1, row }
  spec top = Face { crossed_by: :y, column, row }
  spec bottom = Face { crossed_by: :y, column, row: row + 1 }
  prove if water.is_inner(left) {
    water.cell_ahead(left) == cell and water.crest_at(left) == top_on(walls, left)
  }

  prove if water.is_inner(right) {
    water.cell_behind(right) == cell and water.crest_at(right) == top_on(walls, right)
  }

  prove if water.is_inner(top) {
    water.cell_ahead(top) == cell and water.crest_at(top) == top_on(walls, top)
  }

  prove if water.is_inner(bottom) {
    water.cell_behind(bottom) == cell and water.crest_at(bottom) == top_on(walls, bottom)
  }

  prove not water.tops_rim(water.x_axis, cell - 1, cell)
  prove not water.tops_rim(water.x_axis, cell + 1, cell)
  prove not water.tops_rim(water.y_axis, cell - water.columns, cell)
  prove not water.tops_rim(water.y_axis, cell + water.columns, cell)
}

// A pen that keeps a prop in at the peaks does so at the present depths.
pub proof fn pens_hold(
  bodies: [Body],
  walls: [Wall],
  water: Water,
  peaks: [Depth],
  cell_size: CellSize,
) {
  require props.all_on_grid(bodies, water, cell_size)
  require peaks.size == water.depths.size, stand_in(walls, water)
  require every cell, depth in water.depths { depth <= peaks[cell] }
  claim every body in bodies {
    every pen: Set<Int> {
      if body.is_in_pen(pen, water, cell_size) and keeps_in(pen, body.draft, walls, water, peaks) {
        body.is_held_in_pen(pen, water, cell_size)
      }
    }
  } by {
    center_is_in_pen(body, pen, water, cell_size)
  }
}
