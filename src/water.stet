// The water on a grid of cells, which are stored row by row.

part proofs/water

import ./faces { Axis, Crest, Flow, Motion, Physics }
import ./units { Area, CellCount, Depth, GridLine, Height, max_depth }

pub type Water {
  pub readonly columns: CellCount,
  pub readonly rows: CellCount,
  pub readonly ground: List<Height>,
  pub readonly depths: List<Depth>,
  pub readonly x_axis: Axis,
  pub readonly y_axis: Axis,
  pub readonly x_motion: Motion,
  pub readonly y_motion: Motion,

  // Counts the steps, around and around.
  phase: u16 = 0,

  // A step writes the next motion here, and then swaps it in.
  x_spare: Motion,
  y_spare: Motion,
}
  where depths.size == columns * rows,
    ground.size == depths.size,
    x_axis.along == 1,
    x_axis.across == columns,
    x_axis.crests.size == depths.size,
    y_axis.along == columns,
    y_axis.across == 1,
    y_axis.crests.size == depths.size,
    x_motion.fits(depths.size, columns),
    x_spare.fits(depths.size, columns),
    y_motion.fits(depths.size, columns),
    y_spare.fits(depths.size, columns)
  // No water can pass from the end of one row to the start of the next.
  claim every cell, crest in @x_axis.crests {
    if cell % @columns == 0 { crest == faces.sealed }
  }

pub fn Water.new(
  columns: CellCount,
  rows: CellCount,
  take ground: List<Height>,
  take depths: List<Depth>,
) -> Water {
  require ground.size == columns * rows, depths.size == ground.size
  claim result.ground == ground and result.depths == depths
  claim every face: Face {
    if result.is_inner(face) { result.crest_at(face) == faces.open }
  }

  cells = ground.size
  still = Motion.still(cells, columns)
  y_crests = List.filled(cells, Crest(faces.open))

  // The end of one row is stored next to the start of another, so the face between them is sealed.
  var x_crests = copy y_crests
  for row in 0..rows { x_crests[row * columns] = faces.sealed }

  Water {
    columns,
    rows,
    ground,
    depths,
    x_axis: Axis { along: 1, across: columns, crests: x_crests },
    y_axis: Axis { along: columns, across: 1, crests: y_crests },
    x_motion: still,
    y_motion: still,
    x_spare: still,
    y_spare: still,
  }
}

pub spec fn Water.total(self) -> Int { @depths.sum() }

pub spec fn Water.has_ground_of(self, other: Water) -> Bool {
  @columns == other.columns and @rows == other.rows and @ground == other.ground
}

pub spec fn Water.is_in(self, area: Area, cell: Int) -> Bool {
  area.has(cell % @columns, cell / @columns)
}

// The units that left a cell in the last step, by all four faces.
spec fn Water.given_away_by(self, cell: Int) -> Int {
  require 0 <= cell < @depths.size

  max(-@x_motion.flows[cell], 0)
    + max(@x_motion.flows[cell + 1], 0)
    + max(-@y_motion.flows[cell], 0)
    + max(@y_motion.flows[cell + @columns], 0)
}

// Whether the water in one cell is higher than the ground in both, and the barrier between them.
pub spec fn Water.tops_rim(self, axis: Axis, from: Int, to: Int) -> Bool {
  require 0 <= to < @depths.size, axis.crests.size == @depths.size

  if not 0 <= from < @depths.size { return false }
  surface = @ground[from] + @depths[from]
  surface > @ground[from] and surface > @ground[to] and surface > axis.crests[max(from, to)]
}

pub spec fn Water.spills_into(self, cell: Int) -> Bool {
  require 0 <= cell < @depths.size

  @tops_rim(@x_axis, cell - 1, cell)
    or @tops_rim(@x_axis, cell + 1, cell)
    or @tops_rim(@y_axis, cell - @columns, cell)
    or @tops_rim(@y_axis, cell + @columns, cell)
}

// Moves the water on by one step.
pub fn Water.step(edit self, physics: Physics) {
  claim never panics
  claim @total() == (old self).total()

  // Each cell changes by just what crosses its faces, and gives away no more than it held.
  claim every cell, depth in @depths {
    depth == (old @depths)[cell] + net_inflow(@columns, @x_motion.flows, @y_motion.flows, cell)
  }

  claim every cell, held in old @depths { @given_away_by(cell) <= held }

  // No water reaches a cell unless a neighbor's is above the rim between them.
  claim every cell, depth in @depths {
    if not (old self).spills_into(cell) { depth <= (old @depths)[cell] }
  }

  rounding = faces.rounding_at(@phase)
  @phase = @phase +% 1
  faces.accelerate(
    physics,
    rounding,
    @ground,
    @depths,
    @x_axis,
    @x_motion,
    @y_motion.flows,
    edit @x_spare,
  )
  faces.accelerate(
    physics,
    rounding,
    @ground,
    @depths,
    @y_axis,
    @y_motion,
    @x_motion.flows,
    edit @y_spare,
  )
  swap(edit @x_motion, edit @x_spare)
  swap(edit @y_motion, edit @y_spare)
  transfer(edit @depths, @columns, @x_motion.flows, @y_motion.flows)
  proof flows_cancel(old @depths, @depths, @columns, @x_motion.flows, @y_motion.flows, @depths.size)
}

spec fn net_inflow(columns: Int, x_flows: [Flow], y_flows: [Flow], cell: Int) -> Int {
  require 0 <= cell, 0 <= columns, cell + columns < y_flows.size, cell + 1 < x_flows.size

  x_flows[cell] - x_flows[cell + 1] + y_flows[cell] - y_flows[cell + columns]
}

// What one cell gives, another takes, so the first cells only gain what crosses their outline.
proof fn flows_cancel(
  before: [Depth],
  after: [Depth],
  columns: Int,
  x_flows: [Flow],
  y_flows: [Flow],
  cells: Int,
) {
  require 0 <= cells <= before.size, after.size == before.size, columns >= 0
  require x_flows.size == before.size + columns + 1, y_flows.size == x_flows.size
  require every cell, depth in after {
    depth == before[cell] + net_inflow(columns, x_flows, y_flows, cell)
  }

  decreases cells
  claim after[..cells].sum() - before[..cells].sum()
    == x_flows[0]
      - x_flows[cells]
      + y_flows[..columns].sum()
      - y_flows[cells..cells + columns].sum()

  if cells > 0 {
    flows_cancel(before, after, columns, x_flows, y_flows, cells - 1)

    // One more cell moves the outline's row of faces along by one.
    sum_slides(y_flows, cells - 1, cells - 1 + columns, flow => flow)
  }
}

// Takes each face's flow out of the cell on one side of it, and adds it to the other.
fn transfer(edit depths: [Depth], columns: Size, x_flows: [Flow], y_flows: [Flow]) {
  require x_flows.size == depths.size + columns + 1, y_flows.size == x_flows.size
  proved require every cell, depth in depths {
    0 <= depth + net_inflow(columns, x_flows, y_flows, cell) <= max_depth
  }

  claim never panics
  claim every cell, depth in depths {
    depth == (old depths)[cell] + net_inflow(columns, x_flows, y_flows, cell)
  }

  depths.parallel_chunks(faces.band_size, (first, edit band) => {
    transfer_band(edit band, first, columns, x_flows, y_flows)
  })
}

simd fn transfer_band(
  edit band: [Depth],
  first: Size,
  columns: Size,
  x_flows: [Flow],
  y_flows: [Flow],
) {
  require first + band.size + columns < x_flows.size, y_flows.size == x_flows.size
  proved require every k, depth in band {
    0 <= depth + net_inflow(columns, x_flows, y_flows, first + k) <= max_depth
  }

  claim never panics
  claim every k, depth in band {
    depth == (old band)[k] + net_inflow(columns, x_flows, y_flows, first + k)
  }

  for i in first..first + band.size {
    band[i - first] += (x_flows[i] - x_flows[i + 1]) + (y_flows[i] - y_flows[i + columns])
  }
}

// Adds `change` to each cell of an area, or as much of it as the cell has to give or has room for.
// Returns how much the total changed by.
pub fn Water.adjust(edit self, area: Area, change: i32) -> Int {
  require area.right <= @columns, area.bottom <= @rows, -max_depth <= change <= max_depth
  claim @total() == (old self).total() + result
  claim if change >= 0 { result >= 0 } else { result <= 0 }
  claim every cell, was in old @depths {
    @depths[cell] == if @is_in(area, cell) { adjusted(was, change) } else { was }
  }

  var total = 0
  for row in area.top..area.bottom {
    invariant @total() == (old self).total() + total
    invariant every cell, was in old @depths {
      is_done = @is_in(area, cell) and cell / @columns < row
      @depths[cell] == if is_done { adjusted(was, change) } else { was }
    }

    first = row * @columns
    total += adjust_cells(edit @depths[first + area.left..first + area.right], change)
  }

  total
}

pub spec fn adjusted(depth: Int, change: Int) -> Int { min(max(depth + change, 0), max_depth) }

simd fn adjust_cells(edit depths: [Depth], change: i32) -> Int {
  require depths.size <= 65_535, -max_depth <= change <= max_depth
  claim depths.sum() == (old depths).sum() + result
  claim every cell, was in old depths { depths[cell] == adjusted(was, change) }
  claim if change >= 0 { result >= 0 } else { result <= 0 }

  var total = 0
  for cell in 0..depths.size {
    possible = change.clamp(-depths[cell], max_depth - depths[cell])
    depths[cell] += possible
    total += possible
  }

  total
}

// Takes the surface in each cell of an area toward `level`, by at most `most`. Returns the units
// that were added, and those that were taken away.
pub fn Water.approach(edit self, area: Area, level: Height, most: Depth) -> (Int, Int) {
  require area.right <= @columns, area.bottom <= @rows
  claim @total() == (old self).total() + result.0 - result.1
  claim result.0 >= 0 and result.1 >= 0
  claim every cell, was in old @depths {
    @depths[cell] == if @is_in(area, cell) { nearer(was, @ground[cell], level, most) } else { was }
  }

  var added = 0, taken = 0
  for row in area.top..area.bottom {
    invariant @total() == (old self).total() + added - taken

    (start, end) = (row * @columns + area.left, row * @columns + area.right)
    (gain, loss) = approach_in_cells(edit @depths[start..end], @ground[start..end], level, most)
    added += gain
    taken += loss
  }

  (added, taken)
}

// A depth after an inlet or a drain has changed it by up to `most`, stopping at `level`.
pub spec fn nearer(depth: Int, ground: Int, level: Int, most: Int) -> Int {
  if ground + depth < level {
    min(adjusted(depth, most), level - ground)
  } else {
    max(adjusted(depth, -most), level - ground)
  }
}

simd fn approach_in_cells(
  edit depths: [Depth],
  ground: [Height],
  level: Height,
  most: Depth,
) -> (Int, Int) {
  require depths.size <= 65_535, ground.size == depths.size
  claim depths.sum() == (old depths).sum() + result.0 - result.1
  claim every cell, was in old depths { depths[cell] == nearer(was, ground[cell], level, most) }
  claim result.0 >= 0 and result.1 >= 0

  var added = 0, taken = 0
  for cell in 0..depths.size {
    wanted = (level - ground[cell]).clamp(0, max_depth)
    change = (wanted - depths[cell]).clamp(-most, most)
    depths[cell] += change
    added += max(change, 0)
    taken += max(-change, 0)
  }

  (added, taken)
}

pub type Direction = x | y

// The side by which water enters the cell at `column` and `row`, when it moves along `crossed_by`.
pub data Face { crossed_by: Direction, column: GridLine, row: GridLine }

// Whether a face has a cell on each side.
pub spec fn Water.is_inner(self, face: Face) -> Bool {
  match face.crossed_by {
    :x => 0 < face.column < @columns and face.row < @rows
    :y => face.column < @columns and 0 < face.row < @rows
  }
}

pub spec fn Water.cell_ahead(self, face: Face) -> Int {
  require @is_inner(face)
  claim 0 <= result < @depths.size

  face.row * @columns + face.column
}

pub spec fn Water.cell_behind(self, face: Face) -> Int {
  require @is_inner(face)
  claim 0 <= result < @depths.size

  match face.crossed_by {
    :x => face.row * @columns + face.column - 1
    :y => (face.row - 1) * @columns + face.column
  }
}

// The height of what the solver has standing on a face.
pub spec fn Water.crest_at(self, face: Face) -> Int {
  require @is_inner(face)

  match face.crossed_by {
    :x => @x_axis.crests[face.row * @columns + face.column]
    :y => @y_axis.crests[face.row * @columns + face.column]
  }
}

// Takes away whatever stands on a face. The grid's outer faces stay sealed.
pub fn Water.open_face(edit self, face: Face) {
  claim every other: Face {
    if @is_inner(other) {
      @crest_at(other) == if other == face { faces.open } else { (old self).crest_at(other) }
    }
  }

  index = @inner_face_index(face) else return
  match face.crossed_by {
    :x => @x_axis.crests[index] = faces.open
    :y => @y_axis.crests[index] = faces.open
  }
}

// Makes what stands on a face at least as high as `top`.
pub fn Water.raise_face(edit self, face: Face, top: Height) {
  claim every other: Face {
    if @is_inner(other) {
      was = (old self).crest_at(other)
      @crest_at(other) == if other == face { max(was, top) } else { was }
    }
  }

  index = @inner_face_index(face) else return
  match face.crossed_by {
    :x => @x_axis.crests[index] = max(@x_axis.crests[index], top)
    :y => @y_axis.crests[index] = max(@y_axis.crests[index], top)
  }
}

// Returns none unless the face has a cell on each side.
fn Water.inner_face_index(self, face: Face) -> Size? {
  is_first = if face.crossed_by == :x { face.column == 0 } else { face.row == 0 }
  if is_first or face.column >= @columns or face.row >= @rows { return none }
  face.row * @columns + face.column
}

pub fn Water.cell_at(self, column: Size, row: Size) -> Size {
  require column < @columns, row < @rows

  row * @columns + column
}

pub fn Water.surface_at(self, cell: Size) -> Int {
  require cell < @depths.size

  @ground[cell] + @depths[cell]
}

// In cells a step.
pub fn Water.current_at(self, cell: Size) -> (F32, F32) {
  require cell < @depths.size

  depth = @depths[cell]
  (@x_motion.current_at(@x_axis, cell, depth), @y_motion.current_at(@y_axis, cell, depth))
}

pub spec fn Water.ground_at(self, column: Int, row: Int) -> Int {
  require 0 <= column < @columns, 0 <= row < @rows

  @ground[row * @columns + column]
}

// Whether no ground in an area is above `level`, and no barrier between two of its cells.
pub spec fn Water.is_clear(self, area: Area, level: Int) -> Bool {
  require area.right <= @columns, area.bottom <= @rows

  every row in area.top..area.bottom { @is_row_clear(area, row, level) }
}

spec fn Water.is_row_clear(self, area: Area, row: Int, level: Int) -> Bool {
  require area.right <= @columns, 0 <= row < @rows

  first = row * @columns + area.left
  every cell in first..row * @columns + area.right {
    @ground[cell] <= level
      and (cell == first or @x_axis.crests[cell] <= level)
      and (row == area.top or @y_axis.crests[cell] <= level)
  }
}

// Whether an area has no cell that's outside a pen, which is any set of cells.
pub spec fn Water.is_within(self, area: Area, pen: Set<Int>) -> Bool {
  every row in area.top..area.bottom {
    every column in area.left..area.right { pen.has(row * @columns + column) }
  }
}

// Whether there's ground or a barrier above `level` at every way out of a pen.
pub spec fn Water.encloses(self, pen: Set<Int>, level: Int) -> Bool {
  every face: Face {
    if @is_inner(face) {
      (behind, ahead) = (@cell_behind(face), @cell_ahead(face))
      if pen.has(behind) != pen.has(ahead) {
        max(max(@ground[behind], @ground[ahead]), @crest_at(face)) > level
      }
    }
  }
}

// Returns the height of the highest ground in an area, or barrier between two of its cells.
pub simd fn Water.highest_in(self, area: Area) -> Int {
  require area.right <= @columns, area.bottom <= @rows
  claim every row in area.top..area.bottom {
    every column in area.left..area.right { @ground_at(column, row) <= result }
  }

  claim @is_clear(area, result) and not @is_clear(area, result - 1)

  var highest: i32 = faces.open
  for row in area.top..area.bottom { highest = max(highest, @highest_in_row(area, row)) }

  highest
}

inline fn Water.highest_in_row(self, area: Area, row: Size) -> i32 {
  require area.right <= @columns, row < @rows
  claim every level: Int { @is_row_clear(area, row, level) == (result <= level) }

  (start, end) = (row * @columns + area.left, row * @columns + area.right)
  ground = highest_of(@ground[start..end], height => height)
  across = highest_of(@x_axis.crests[start + 1..end], crest => crest)
  if row == area.top { return max(ground, across) }
  max(max(ground, across), highest_of(@y_axis.crests[start..end], crest => crest))
}

inline fn highest_of<T: Plain>(items: [T], height_of: pure fn(T) -> i32) -> i32 {
  claim every item in items { height_of(item) <= result }
  claim result == faces.open or any item in items { height_of(item) == result }

  var highest: i32 = faces.open
  for item in items { highest = max(highest, height_of(item)) }
  highest
}

// Writes each cell's surface and depth, and returns the total.
pub simd fn Water.write_levels(self, edit surface: [i32], edit depths: [i32]) -> Int {
  require surface.size == @depths.size, depths.size == @depths.size
  claim result == @total()
  claim every cell, depth in @depths {
    depths[cell] == depth and surface[cell] == @ground[cell] + depth
  }

  var total = 0
  for cell, depth in @depths {
    surface[cell] = @ground[cell] + depth
    depths[cell] = depth
    total += depth
  }

  total
}

// Writes each cell's current, where `cell_speed` stands for one cell a step.
pub simd fn Water.write_currents(self, cell_speed: F32, edit along_x: [F32], edit along_y: [F32]) {
  require along_x.size == @depths.size, along_y.size == @depths.size

  for cell, depth in @depths {
    along_x[cell] = cell_speed * @x_motion.current_at(@x_axis, cell, depth)
    along_y[cell] = cell_speed * @y_motion.current_at(@y_axis, cell, depth)
  }
}
