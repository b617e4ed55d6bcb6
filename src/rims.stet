// The terms of the rules about rims. They speak of the scene's ground and barriers, by column and
// row, and not of what the solver keeps. A basin or a pen is any set of cells.

part proofs/rims

import ./barriers { Wall, stand_in, top_on }
import ./props { Body, center_is_in_pen }
import ./units { CellSize, Depth }
import ./water { Face, Water }

// The height that has to be topped to cross a face: the ground on both sides, and any barrier.
pub spec fn rim_at(walls: [Wall], water: Water, face: Face) -> Int {
  require water.is_inner(face)

  ground = max(water.ground[water.cell_behind(face)], water.ground[water.cell_ahead(face)])
  max(ground, top_on(walls, face))
}

// The greater depth in each cell.
pub spec fn deeper_of(peaks: [Depth], depths: [Depth]) -> [Depth] {
  require peaks.size == depths.size
  claim result.size == depths.size
  claim every cell, depth in depths { result[cell] == max(peaks[cell], depth) }

  range_list(0, depths.size).map(cell => max(peaks[cell], depths[cell]))
}

pub spec fn is_dry(basin: Set<Int>, water: Water) -> Bool {
  every cell, depth in water.depths {
    if basin.has(cell) { depth == 0 }
  }
}

// Whether water as deep as `peaks` would stay at or below the rim, all around a basin.
pub spec fn keeps_out(basin: Set<Int>, walls: [Wall], water: Water, peaks: [Depth]) -> Bool {
  require peaks.size == water.depths.size

  every face: Face {
    if water.is_inner(face) {
      (behind, ahead) = (water.cell_behind(face), water.cell_ahead(face))
      outside = if basin.has(ahead) { behind } else { ahead }
      if basin.has(behind) != basin.has(ahead) {
        water.ground[outside] + peaks[outside] <= rim_at(walls, water, face)
      }
    }
  }
}

// Whether water as deep as `peaks`, anywhere in a pen, would leave a prop's underside below the
// rim, all around the pen.
pub spec fn keeps_in(
  pen: Set<Int>,
  draft: Int,
  walls: [Wall],
  water: Water,
  peaks: [Depth],
) -> Bool {
  require peaks.size == water.depths.size

  every cell, peak in peaks {
    if pen.has(cell) and peak >= draft {
      is_rim_above(pen, water.ground[cell] + peak - draft, walls, water)
    }
  }
}

spec fn is_rim_above(pen: Set<Int>, level: Int, walls: [Wall], water: Water) -> Bool {
  every face: Face {
    if water.is_inner(face)
        and pen.has(water.cell_behind(face)) != pen.has(water.cell_ahead(face)) {
      rim_at(walls, water, face) > level
    }
  }
}
