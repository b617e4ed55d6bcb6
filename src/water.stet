// The water on a grid of cells, which are stored row by row.

part water/flow, water/pouring, water/crests, water/clearance, proofs/flow, proofs/clearance

import ./faces { Axis, Crest, Flow, Motion, Physics }
import ./units { Area, CellCount, Depth, GridLine, Height, max_depth }

pub type Water {
  pub readonly columns: CellCount,
  pub readonly rows: CellCount,
  pub readonly ground: List<Height>,
  pub readonly depths: List<Depth>,
  pub readonly x_axis: Axis,
  pub readonly y_axis: Axis,
  pub readonly x_motion: Motion,
  pub readonly y_motion: Motion,

  // Counts the steps, around and around.
  phase: u16 = 0,

  // A step writes the next motion here, and then swaps it in.
  x_spare: Motion,
  y_spare: Motion,
}
  where depths.size == columns * rows,
    ground.size == depths.size,
    x_axis.along == 1,
    x_axis.across == columns,
    x_axis.crests.size == depths.size,
    y_axis.along == columns,
    y_axis.across == 1,
    y_axis.crests.size == depths.size,
    x_motion.fits(depths.size, columns),
    x_spare.fits(depths.size, columns),
    y_motion.fits(depths.size, columns),
    y_spare.fits(depths.size, columns)
  // No water can pass from the end of one row to the start of the next.
  claim every cell, crest in @x_axis.crests {
    if cell % @columns == 0 { crest == faces.sealed }
  }

pub fn Water.new(
  columns: CellCount,
  rows: CellCount,
  take ground: List<Height>,
  take depths: List<Depth>,
) -> Water {
  require ground.size == columns * rows, depths.size == ground.size
  claim result.ground == ground and result.depths == depths
  claim every face: Face {
    if result.is_inner(face) { result.crest_at(face) == faces.open }
  }

  cells = ground.size
  still = Motion.still(cells, columns)
  y_crests = List.filled(cells, Crest(faces.open))

  // The end of one row is stored next to the start of another, so the face between them is sealed.
  var x_crests = copy y_crests
  for row in 0..rows { x_crests[row * columns] = faces.sealed }

  Water {
    columns,
    rows,
    ground,
    depths,
    x_axis: Axis { along: 1, across: columns, crests: x_crests },
    y_axis: Axis { along: columns, across: 1, crests: y_crests },
    x_motion: still,
    y_motion: still,
    x_spare: still,
    y_spare: still,
  }
}

pub spec fn Water.total(self) -> Int { @depths.sum() }

pub spec fn Water.has_ground_of(self, other: Water) -> Bool {
  @columns == other.columns and @rows == other.rows and @ground == other.ground
}

pub fn Water.cell_at(self, column: Size, row: Size) -> Size {
  require column < @columns, row < @rows

  row * @columns + column
}

pub fn Water.surface_at(self, cell: Size) -> Int {
  require cell < @depths.size

  @ground[cell] + @depths[cell]
}

// In cells a step.
pub fn Water.current_at(self, cell: Size) -> (F32, F32) {
  require cell < @depths.size

  depth = @depths[cell]
  (@x_motion.current_at(@x_axis, cell, depth), @y_motion.current_at(@y_axis, cell, depth))
}

// Writes each cell's surface and depth, and returns the total.
pub simd fn Water.write_levels(self, edit surface: [i32], edit depths: [i32]) -> Int {
  require surface.size == @depths.size, depths.size == @depths.size
  claim result == @total()
  claim every cell, depth in @depths {
    depths[cell] == depth and surface[cell] == @ground[cell] + depth
  }

  var total = 0
  for cell, depth in @depths {
    surface[cell] = @ground[cell] + depth
    depths[cell] = depth
    total += depth
  }

  total
}

// Writes each cell's current, where `cell_speed` stands for one cell a step.
pub simd fn Water.write_currents(self, cell_speed: F32, edit along_x: [F32], edit along_y: [F32]) {
  require along_x.size == @depths.size, along_y.size == @depths.size

  for cell, depth in @depths {
    along_x[cell] = cell_speed * @x_motion.current_at(@x_axis, cell, depth)
    along_y[cell] = cell_speed * @y_motion.current_at(@y_axis, cell, depth)
  }
}
