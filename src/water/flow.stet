// Moves the water from cell to cell, by the flows that faces.stet works out.

part of water

// The units that left a cell in the last step, by all four faces.
spec fn Water.given_away_by(self, cell: Int) -> Int {
  require 0 <= cell < @depths.size

  max(-@x_motion.flows[cell], 0)
    + max(@x_motion.flows[cell + 1], 0)
    + max(-@y_motion.flows[cell], 0)
    + max(@y_motion.flows[cell + @columns], 0)
}

// Whether the water in one cell is higher than the ground in both, and the barrier between them.
pub spec fn Water.tops_rim(self, axis: Axis, from: Int, to: Int) -> Bool {
  require 0 <= to < @depths.size, axis.crests.size == @depths.size

  if not 0 <= from < @depths.size { return false }
  surface = @ground[from] + @depths[from]
  surface > @ground[from] and surface > @ground[to] and surface > axis.crests[max(from, to)]
}

pub spec fn Water.spills_into(self, cell: Int) -> Bool {
  require 0 <= cell < @depths.size

  @tops_rim(@x_axis, cell - 1, cell)
    or @tops_rim(@x_axis, cell + 1, cell)
    or @tops_rim(@y_axis, cell - @columns, cell)
    or @tops_rim(@y_axis, cell + @columns, cell)
}

// Moves the water on by one step.
pub fn Water.step(edit self, physics: Physics) {
  claim never panics
  claim @total() == (old self).total()

  // Each cell changes by just what crosses its faces, and gives away no more than it held.
  claim every cell, depth in @depths {
    depth == (old @depths)[cell] + net_inflow(@columns, @x_motion.flows, @y_motion.flows, cell)
  }

  claim every cell, held in old @depths { @given_away_by(cell) <= held }

  // No water reaches a cell unless a neighbor's is above the rim between them.
  claim every cell, depth in @depths {
    if not (old self).spills_into(cell) { depth <= (old @depths)[cell] }
  }

  rounding = faces.rounding_at(@phase)
  @phase = @phase +% 1
  faces.accelerate(
    physics,
    rounding,
    @ground,
    @depths,
    @x_axis,
    @x_motion,
    @y_motion.flows,
    edit @x_spare,
  )
  faces.accelerate(
    physics,
    rounding,
    @ground,
    @depths,
    @y_axis,
    @y_motion,
    @x_motion.flows,
    edit @y_spare,
  )
  swap(edit @x_motion, edit @x_spare)
  swap(edit @y_motion, edit @y_spare)
  transfer(edit @depths, @columns, @x_motion.flows, @y_motion.flows)
  proof flows_cancel(old @depths, @depths, @columns, @x_motion.flows, @y_motion.flows, @depths.size)
}

spec fn net_inflow(columns: Int, x_flows: [Flow], y_flows: [Flow], cell: Int) -> Int {
  require 0 <= cell, 0 <= columns, cell + columns < y_flows.size, cell + 1 < x_flows.size

  x_flows[cell] - x_flows[cell + 1] + y_flows[cell] - y_flows[cell + columns]
}

// Takes each face's flow out of the cell on one side of it, and adds it to the other.
fn transfer(edit depths: [Depth], columns: Size, x_flows: [Flow], y_flows: [Flow]) {
  require x_flows.size == depths.size + columns + 1, y_flows.size == x_flows.size
  proved require every cell, depth in depths {
    0 <= depth + net_inflow(columns, x_flows, y_flows, cell) <= max_depth
  }

  claim never panics
  claim every cell, depth in depths {
    depth == (old depths)[cell] + net_inflow(columns, x_flows, y_flows, cell)
  }

  depths.parallel_chunks(faces.band_size, (first, edit band) => {
    transfer_band(edit band, first, columns, x_flows, y_flows)
  })
}

simd fn transfer_band(
  edit band: [Depth],
  first: Size,
  columns: Size,
  x_flows: [Flow],
  y_flows: [Flow],
) {
  require first + band.size + columns < x_flows.size, y_flows.size == x_flows.size
  proved require every k, depth in band {
    0 <= depth + net_inflow(columns, x_flows, y_flows, first + k) <= max_depth
  }

  claim never panics
  claim every k, depth in band {
    depth == (old band)[k] + net_inflow(columns, x_flows, y_flows, first + k)
  }

  for i in first..first + band.size {
    band[i - first] += (x_flows[i] - x_flows[i + 1]) + (y_flows[i] - y_flows[i + columns])
  }
}
