// Why a step of the flow doesn't change the total.

part of water

// What one cell gives, another takes, so the first cells only gain what crosses their outline.
proof fn flows_cancel(
  before: [Depth],
  after: [Depth],
  columns: Int,
  x_flows: [Flow],
  y_flows: [Flow],
  cells: Int,
) {
  require 0 <= cells <= before.size, after.size == before.size, columns >= 0
  require x_flows.size == before.size + columns + 1, y_flows.size == x_flows.size
  require every cell, depth in after {
    depth == before[cell] + net_inflow(columns, x_flows, y_flows, cell)
  }

  decreases cells
  claim after[..cells].sum() - before[..cells].sum()
    == x_flows[0]
      - x_flows[cells]
      + y_flows[..columns].sum()
      - y_flows[cells..cells + columns].sum()

  if cells > 0 {
    flows_cancel(before, after, columns, x_flows, y_flows, cells - 1)

    // One more cell moves the outline's row of faces along by one.
    sum_slides(y_flows, cells - 1, cells - 1 + columns, flow => flow)
  }
}
