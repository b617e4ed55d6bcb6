// Compares the solver with a plain version, which finds each neighbor by its column and row.

import sim
import ./water as grid { Water }

type Place = (Int, Int)

// A face is named by the cell ahead of it, and the direction that crosses it.
type Face = (Place, Place)

const directions: [Place; 2] = [(1, 0), (0, 1)]

type Plain {
  ground: Map<Place, Int>,
  depths: Map<Place, Int>,
  barriers: Map<Face, Int> = Map(),
  speeds: Map<Face, F32> = Map(),
  flows: Map<Face, Int> = Map(),

  // How much deeper the last step made each cell.
  gains: Map<Place, Int> = Map(),
}

fn moved(place: Place, direction: Place, cells: Int) -> Place {
  (place.0 + cells * direction.0, place.1 + cells * direction.1)
}

fn Plain.speed(self, place: Place, direction: Place) -> F32 {
  @speeds.get((place, direction)) else 0.0
}

fn Plain.flow(self, place: Place, direction: Place) -> Int { @flows.get((place, direction)) else 0 }

// Returns a face's next speed and flow. Its floats are worked out in the solver's order, so that
// the two agree exactly.
fn Plain.crossing(self, physics: Physics, rounding: F32, ahead: Place, along: Place) -> (F32, Int) {
  across = (along.1, along.0)
  behind = moved(ahead, along, -1)
  top = @barriers.get((ahead, along)) else open
  rim = max(max(@ground[behind], @ground[ahead]), top)
  head_behind = max(@ground[behind] + @depths[behind] - rim, 0)
  head_ahead = max(@ground[ahead] + @depths[ahead] - rim, 0)

  (beyond, left, right) =
    (moved(ahead, along, 1), moved(ahead, across, -1), moved(ahead, across, 1))
  is_weir = 2 * (head_behind + head_ahead) < @depths[behind] + @depths[ahead]
    or [behind, ahead].any(place => @ground[place] + @depths[place] < top)

  flow = @flow(ahead, along)
  sideways = [
    @flow(behind, across) + @flow(ahead, across),
    -@flow(moved(behind, across, 1), across) - @flow(right, across),
  ]

  counted = if is_weir {
    [2 * flow, -2 * flow, min(sideways[0], 2 * flow.abs()), min(sideways[1], 2 * flow.abs())]
  } else {
    [@flow(behind, along) + flow, -@flow(beyond, along) - flow, sideways[0], sideways[1]]
  }

  inflows = counted.map(units => F32(max(units, 0)))
  held = F32(max(head_behind + head_ahead, 1))
  per_held = 1.0 / max(held, (inflows[0] + inflows[1]) + (inflows[2] + inflows[3]))
  speed = @speed(ahead, along)
  var carried = F32(0)
  for side, neighbor in [behind, beyond, left, right] {
    theirs = @speed(neighbor, along)
    is_leaving = (neighbor == behind and theirs < 0.0) or (neighbor == beyond and theirs > 0.0)
    brought = if is_weir and is_leaving { 0.0 } else { theirs }
    carried += (brought - speed) * (inflows[side] * per_held)
  }

  excess = if is_weir { 0 } else { (@gains.get(behind) else 0) - (@gains.get(ahead) else 0) }
  deeper = min(max(@depths[behind], @depths[ahead]), max_flowing_depth)
  smoothed = physics.smoothing * F32(excess) / F32(max(max(deeper, excess.abs()), 1))
  pushed = speed + carried + smoothed + physics.gravity * F32(head_behind - head_ahead)
  free = (pushed * physics.kept(speed, held / 2.0)).clamp(-physics.top_speed, physics.top_speed)
  (giver_head, taker, sign) = if free > 0.0 {
    (head_behind, ahead, 1)
  } else {
    (head_ahead, behind, -1)
  }

  if giver_head == 0 or free.abs() <= physics.least_speed { return (0.0, 0) }

  flowing = min(giver_head, max_flowing_depth)
  wanted = (free.abs() * F32(flowing) + rounding).to_int() else panic("a speed is finite")
  (free, sign * min(wanted, min(flowing / 4, (max_depth - @depths[taker]) / 4)))
}

fn Plain.stepped(self, physics: Physics, rounding: F32) -> Plain {
  var next = Plain { ground: @ground, depths: @depths, barriers: @barriers }
  for ahead, _ in @ground {
    for along in directions {
      behind = moved(ahead, along, -1)
      if not @ground.has(behind) { continue }

      (speed, flow) = @crossing(physics, rounding, ahead, along)
      next.speeds[(ahead, along)] = speed
      next.flows[(ahead, along)] = flow
      next.depths[behind] -= flow
      next.depths[ahead] += flow
    }
  }

  for place, depth in @depths { next.gains[place] = next.depths[place] - depth }
  next
}

// `tops` puts a barrier on one face of each cell.
fn agrees_with_plain(
  columns: Int,
  rows: Int,
  cells: [(Height, Depth)],
  steps: Int,
  tops: [Height] = [],
) -> Bool {
  physics = Physics.new(meter / 10, 0.005)
  var water = Water.new(columns, rows, cells.map(it => it.0), cells.map(it => it.1))
  var plain = Plain { ground: Map(), depths: Map() }
  for i, (height, depth) in cells {
    plain.ground[(i % columns, i / columns)] = height
    plain.depths[(i % columns, i / columns)] = depth
  }

  for i, top in tops {
    (column, row) = (i % columns, i / columns)
    water.raise_face(grid.Face { crossed_by: if i % 2 == 0 { :x } else { :y }, column, row }, top)
    plain.barriers[((column, row), directions[i % 2])] = top
  }

  for step in 0..steps {
    water.step(physics)
    plain = plain.stepped(physics, rounding_at(u16(step)))
    if water.depths.map(it => Int(it)) != plain.depths.values() { return false }
  }

  true
}

type Side = Int where 1 <= it <= 6

test "it agrees with the plain version on a street" (columns: Side, rows: Side) {
  cells = List.filled_by(
    columns * rows,
    _ => (Height(Sim.below(300_000)), Depth(Sim.below(2) * Sim.below(meter))),
  )
  expect agrees_with_plain(columns, rows, cells, 20)

  tops = List.filled_by(columns * rows, _ => Height(Sim.below(800_000)))
  expect agrees_with_plain(columns, rows, cells, 20, tops)
}

test "it agrees with the plain version at any height and depth" (cells: [(Height, Depth); 12]) {
  expect agrees_with_plain(4, 3, cells, 10)
}

test "it agrees with the plain version where one band meets the next" {
  cells = List.filled_by(67 * 65, i => (Height(i * 7919 % 13 * 9000), Depth(i * 31 % 7 * 50_000)))
  expect cells.size - 67 > band_size
  expect agrees_with_plain(67, 65, cells, 3)
}

test "every rounding is used once in 256 steps" {
  roundings = List.filled_by(256, step => rounding_at(u16(step)))
  expect roundings.sorted_by(it => it) == List.filled_by(256, n => F32(n) / 256.0)
}

test "every finer rounding is used once in 65,536 steps" {
  roundings = List.filled_by(65_536, step => rounding_at(u16(step)))
  expect roundings.sorted_by(it => it) == List.filled_by(65_536, n => F32(n) / 65_536.0)
}
