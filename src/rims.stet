// The terms of the rules about rims. They speak of the scene's ground and barriers, by column and
// row, and not of what the solver keeps. A basin or a pen is any set of cells.

import ./barriers { Wall, stand_in, top_on }
import ./props { Body, center_is_in_pen }
import ./units { CellSize, Depth }
import ./water { Face, Water }

// The height that has to be topped to cross a face: the ground on both sides, and any barrier.
pub spec fn rim_at(walls: [Wall], water: Water, face: Face) -> Int {
  require water.is_inner(face)

  ground = max(water.ground[water.cell_behind(face)], water.ground[water.cell_ahead(face)])
  max(ground, top_on(walls, face))
}

// The greater depth in each cell.
pub spec fn deeper_of(peaks: [Depth], depths: [Depth]) -> [Depth] {
  require peaks.size == depths.size
  claim result.size == depths.size
  claim every cell, depth in depths { result[cell] == max(peaks[cell], depth) }

  range_list(0, depths.size).map(cell => max(peaks[cell], depths[cell]))
}

pub spec fn is_dry(basin: Set<Int>, water: Water) -> Bool {
  every cell, depth in water.depths {
    if basin.has(cell) { depth == 0 }
  }
}

// Whether water as deep as `peaks` would stay at or below the rim, all around a basin.
pub spec fn keeps_out(basin: Set<Int>, walls: [Wall], water: Water, peaks: [Depth]) -> Bool {
  require peaks.size == water.depths.size

  every face: Face {
    if water.is_inner(face) {
      (behind, ahead) = (water.cell_behind(face), water.cell_ahead(face))
      outside = if basin.has(ahead) { behind } else { ahead }
      if basin.has(behind) != basin.has(ahead) {
        water.ground[outside] + peaks[outside] <= rim_at(walls, water, face)
      }
    }
  }
}

// Whether water as deep as `peaks`, anywhere in a pen, would leave a prop's underside below the
// rim, all around the pen.
pub spec fn keeps_in(
  pen: Set<Int>,
  draft: Int,
  walls: [Wall],
  water: Water,
  peaks: [Depth],
) -> Bool {
  require peaks.size == water.depths.size

  every cell, peak in peaks {
    if pen.has(cell) and peak >= draft {
      is_rim_above(pen, water.ground[cell] + peak - draft, walls, water)
    }
  }
}

spec fn is_rim_above(pen: Set<Int>, level: Int, walls: [Wall], water: Water) -> Bool {
  every face: Face {
    if water.is_inner(face)
        and pen.has(water.cell_behind(face)) != pen.has(water.cell_ahead(face)) {
      rim_at(walls, water, face) > level
    }
  }
}

// The solver finds nothing that spills into a dry basin whose rim isn't topped.
pub proof fn nothing_spills(
  basin: Set<Int>,
  walls: [Wall],
  water: Water,
  peaks: [Depth],
  cell: Int,
) {
  require 0 <= cell < water.depths.size, peaks.size == water.depths.size, stand_in(walls, water)
  require every other, depth in water.depths { depth <= peaks[other] }
  require basin.has(cell), is_dry(basin, water), keeps_out(basin, walls, water, peaks)
  claim not water.spills_into(cell)

  spec column = cell % water.columns
  spec row = cell / water.columns
  prove row < water.rows
  spec left = Face { crossed_by: :x, column, row }
  spec right = Face { crossed_by: :x, column: column + 1, row }
  spec top = Face { crossed_by: :y, column, row }
  spec bottom = Face { crossed_by: :y, column, row: row + 1 }
  prove if water.is_inner(left) {
    water.cell_ahead(left) == cell and water.crest_at(left) == top_on(walls, left)
  }

  prove if water.is_inner(right) {
    water.cell_behind(right) == cell and water.crest_at(right) == top_on(walls, right)
  }

  prove if water.is_inner(top) {
    water.cell_ahead(top) == cell and water.crest_at(top) == top_on(walls, top)
  }

  prove if water.is_inner(bottom) {
    water.cell_behind(bottom) == cell and water.crest_at(bottom) == top_on(walls, bottom)
  }

  prove not water.tops_rim(water.x_axis, cell - 1, cell)
  prove not water.tops_rim(water.x_axis, cell + 1, cell)
  prove not water.tops_rim(water.y_axis, cell - water.columns, cell)
  prove not water.tops_rim(water.y_axis, cell + water.columns, cell)
}

// A pen that keeps a prop in at the peaks does so at the present depths.
pub proof fn pen_holds(
  pen: Set<Int>,
  body: Body,
  walls: [Wall],
  water: Water,
  peaks: [Depth],
  cell_size: CellSize,
) {
  require body.is_on(water, cell_size), peaks.size == water.depths.size, stand_in(walls, water)
  require every cell, depth in water.depths { depth <= peaks[cell] }
  require body.is_in_pen(pen, water, cell_size), keeps_in(pen, body.draft, walls, water, peaks)
  claim body.is_held_in_pen(pen, water, cell_size)

  center_is_in_pen(body, pen, water, cell_size)
}
