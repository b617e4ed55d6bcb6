// Works out how much water crosses each face, which is the side that two cells share.
//
// This is the shallow water equations on a staggered grid, with momentum carried upwind as Stelling
// and Duinmeijer (2003) do. Speeds are floats, but they only propose a flow. What crosses is a
// whole number of units, which `most_allowed` limits, so no rule rests on how floats round.
//
// Every face has a rim, which is the height that water has to top to cross it. A face whose rim
// holds back much of the water is a weir, and any other is in open water.

import parallel
import ./units { CellSize, Depth, Height, max_depth, max_height, meter }

// In meters a second, along each axis. That's faster than a flood runs down a street.
const top_speed = 5

// A step has to be so short that something at this speed would cross at most one cell. Water then
// crosses at most a quarter of one, so a cell can feed all four of its faces at once.
pub const grid_speed = 4 * top_speed * meter

// Only this much of the water's depth flows. Any more would make waves that outrun the step.
const max_flowing_depth = 8 * meter

const gravity = 9.81

// The drag coefficient of asphalt, and the viscosity of water in square meters a second.
const bed_drag = 0.006
const viscosity = 1e-6

// The share of its speed that water loses in a second, so that a deep pool comes to rest.
const settling = 0.05

// How hard a cell that's filling faster than its neighbor pushes back, which damps ripples that are
// too short for the grid to show. It's in meters a second, so shorter steps don't add up to more.
const smoothing = 0.2

// In meters a second. A lower speed counts as none. Left to fade, it would become a subnormal
// float, and those are slow.
const least_speed = 2e-11

// How many faces or cells one thread works on at a time.
pub const band_size = 4096

// The height of what stands on a face. It's `open` if nothing does, and no water can top `sealed`.
pub type Crest = i32 where open <= it <= sealed
pub const open = -max_height
pub const sealed = max_height + max_depth

// The units that cross a face in one step. It's positive toward the cell with the higher index.
pub type Flow = i32 where -max_flowing_depth / 4 <= it <= max_flowing_depth / 4

// The constants above, for lengths in micrometers and speeds in cells a step.
pub data Physics {
  top_speed: F32,
  gravity: F32,
  bed_drag: F32,
  viscosity: F32,
  settling: F32,
  smoothing: F32,
  least_speed: F32,
}

pub fn Physics.new(cell_size: CellSize, step_seconds: F64) -> Physics {
  micrometer = 1.0 / F64(meter)
  seconds_per_meter = step_seconds / (F64(cell_size) * micrometer)
  Physics {
    top_speed: F32(F64(top_speed) * seconds_per_meter),
    gravity: F32(gravity * micrometer * seconds_per_meter * seconds_per_meter),
    bed_drag: F32(bed_drag * F64(cell_size)),
    viscosity: F32(3.0 * viscosity * step_seconds / (micrometer * micrometer)),
    settling: F32(settling * step_seconds),
    smoothing: F32(smoothing * seconds_per_meter),
    least_speed: F32(least_speed * seconds_per_meter),
  }
}

// Returns the share of its speed that water keeps through a step. That's 1 / (1 + drag), which can
// slow the thinnest film to a stop but never turn it around.
inline fn Physics.kept(self, speed: F32, depth: F32) -> F32 {
  squared = depth * depth
  squared / ((squared * (1.0 + @settling) + @viscosity) + @bed_drag * speed.abs() * depth)
}

// Returns the push on a face whose cell behind has just gained `excess` more units than its cell
// ahead. A steady flow gains nothing, so it feels none, however its speed changes over a rim.
inline fn Physics.smoothed(self, excess: i32, deeper: Depth) -> F32 {
  (units, flowing) = (F32(excess), F32(deeper.clamp(1, max_flowing_depth)))

  // A drain can leave a cell with less than it has just gained.
  @smoothing * units / if units.abs() > flowing { units.abs() } else { flowing }
}

// The faces that one axis crosses. Face `i` lies between cells `i - along` and `i`, and the faces
// beside it are `across` away.
pub data Axis { along: Size, across: Size, crests: List<Crest> }

// How the water is moving through one axis's faces. Both lists run on past the last cell, and
// `speeds` also starts `across` early, so that every face has neighbors to read.
pub data Motion { speeds: List<F32>, flows: List<Flow> }

pub fn Motion.still(cells: Size, columns: Size) -> Motion {
  Motion {
    speeds: List.filled(cells + 2 * columns + 2, F32(0)),
    flows: List.filled(cells + columns + 1, Flow(0)),
  }
}

pub fn Motion.fits(self, cells: Size, columns: Size) -> Bool {
  @speeds.size == cells + 2 * columns + 2 and @flows.size == cells + columns + 1
}

// How far the rounding moves on in a step, in 256ths. It's odd, so 256 steps use every value once.
// It's the nearest such number to 256 over the golden ratio, which spreads a shorter run evenly
// too.
const rounding_stride = 159

// Returns a step's rounding. It's spread evenly from 0 to 1 over the steps, so a trickle of a tenth
// of a unit moves one unit in every tenth step. If flows were always rounded down, the last
// millimeters of a flood would never run off. Each round of 256 steps is shifted a little from the
// last, or a trickle of under 1/256 of a unit would never move, and a short step makes many of
// those.
pub fn rounding_at(step: u16) -> F32 {
  (in_round, round) = (u8.wrap(step), u8(step >> 8))
  (F32(in_round *% rounding_stride) + F32(round *% rounding_stride) / 256.0) / 256.0
}

// These skip the care for NaN that makes `max` and `min` slow.
inline fn at_least(value: F32, low: F32) -> F32 {
  if value > low { value } else { low }
}

inline fn at_most(value: F32, high: F32) -> F32 {
  if value < high { value } else { high }
}

// How far the water in `cell`, which is on one side of `face`, stands above all that's in its way.
pub spec fn above_rim(ground: [Height], depths: [Depth], axis: Axis, face: Int, cell: Int) -> Int {
  require axis.along <= face < depths.size, 0 <= cell < depths.size
  require ground.size == depths.size, axis.crests.size == depths.size

  rim = max(axis.crests[face], max(ground[face - axis.along], ground[face]))
  max(ground[cell] + depths[cell] - rim, 0)
}

// Whether a flow takes at most a quarter of what's above the rim, and fills at most a quarter of
// the room beyond it. Nothing may cross a face that lacks a cell on either side.
pub spec fn is_allowed(
  ground: [Height],
  depths: [Depth],
  axis: Axis,
  face: Int,
  flow: Int,
) -> Bool {
  require ground.size == depths.size, axis.crests.size == depths.size

  if not axis.along <= face < depths.size { return flow == 0 }
  (giver, taker) = if flow > 0 { (face - axis.along, face) } else { (face, face - axis.along) }
  4 * flow.abs() <= min(above_rim(ground, depths, axis, face, giver), max_depth - depths[taker])
}

// Writes the next step's motion along `axis`. `now` is this step's, and `cross_flows` are the other
// axis's. `rounding` is the part of a unit that's added to each flow before it's rounded toward
// zero.
pub fn accelerate(
  physics: Physics,
  rounding: F32,
  ground: [Height],
  depths: [Depth],
  axis: Axis,
  now: Motion,
  cross_flows: [Flow],
  edit next: Motion,
) {
  require ground.size == depths.size, axis.crests.size == depths.size, axis.along <= depths.size
  require now.flows.size == depths.size + axis.along + axis.across
  require cross_flows.size == now.flows.size, next.flows.size == now.flows.size
  require now.speeds.size >= now.flows.size + axis.across, next.speeds.size == now.speeds.size
  claim next.flows.size == now.flows.size and next.speeds.size == now.speeds.size
  claim every face, flow in next.flows { is_allowed(ground, depths, axis, face, flow) }

  next.flows[..axis.along].fill(0)
  next.flows[depths.size..].fill(0)
  edit speeds = next.speeds[axis.along + axis.across..depths.size + axis.across]
  edit flows = next.flows[axis.along..depths.size]
  parallel.each_index(flows.size.ceil_div(band_size), band => {
    accelerate_band(
      physics,
      rounding,
      ground,
      depths,
      axis,
      now,
      cross_flows,
      axis.along + band * band_size,
      edit speeds.chunk_up_to(band, band_size),
      edit flows.chunk_up_to(band, band_size),
    )
  })
}

// Writes the next speeds and flows of the faces from `first` on.
simd fn accelerate_band(
  physics: Physics,
  rounding: F32,
  ground: [Height],
  depths: [Depth],
  axis: Axis,
  now: Motion,
  cross_flows: [Flow],
  first: Size,
  edit speeds: [F32],
  edit flows: [Flow],
) {
  require ground.size == depths.size, axis.crests.size == depths.size
  require now.flows.size == depths.size + axis.along + axis.across
  require cross_flows.size == now.flows.size, now.speeds.size >= now.flows.size + axis.across
  require axis.along <= first, first + flows.size <= depths.size, speeds.size == flows.size
  claim every k, flow in flows { is_allowed(ground, depths, axis, first + k, flow) }

  for face in first..first + flows.size {
    sides = sides_of(ground, depths, axis, face)
    speed = now.speeds[face + axis.across]
    in_open_water = neighbors_of(now, cross_flows, axis, face)
    neighbors = if sides.is_weir { in_open_water.at_weir(now.flows[face]) } else { in_open_water }

    held = sides.held()
    pushed = speed
      + neighbors.carried(speed, held)
      + physics.smoothed(neighbors.excess, max(sides.depth_behind, sides.depth_ahead))
      + physics.gravity * F32(sides.head_behind - sides.head_ahead)
    free = (pushed * physics.kept(speed, 0.5 * held)).clamp(-physics.top_speed, physics.top_speed)
    (speeds[face - first], flows[face - first]) =
      crossing(physics, rounding, sides, free, is_forward: pushed > 0.0)
  }
}

// The water in a face's two cells. A head is how far that stands above the rim.
type Sides {
  depth_behind: Depth,
  depth_ahead: Depth,
  head_behind: Depth,
  head_ahead: Depth,
  is_weir: Bool,
}

inline fn sides_of(ground: [Height], depths: [Depth], axis: Axis, face: Size) -> Sides {
  require ground.size == depths.size, axis.crests.size == depths.size
  require axis.along <= face < depths.size

  behind = face - axis.along
  (depth_behind, depth_ahead) = (depths[behind], depths[face])
  (surface_behind, surface_ahead) = (ground[behind] + depth_behind, ground[face] + depth_ahead)
  rim = max(max(ground[behind], ground[face]), axis.crests[face])
  (head_behind, head_ahead) = (max(surface_behind, rim) - rim, max(surface_ahead, rim) - rim)

  heads = head_behind + head_ahead
  is_mostly_below_rim = depth_behind + depth_ahead - heads > heads
  is_barrier_exposed = axis.crests[face] > min(surface_behind, surface_ahead)
  is_weir = is_mostly_below_rim | is_barrier_exposed
  Sides { depth_behind, depth_ahead, head_behind, head_ahead, is_weir }
}

// The units above the rim in both cells. It's at least 1, so that it can be divided by.
inline fn Sides.held(self) -> F32 { F32(max(@head_behind + @head_ahead, 1)) }

// Water that runs in toward a face from the next one, and that one's speed along the axis. `units`
// is the sum of two flows, and is negative if the water runs out.
type Inflow { units: i32, speed: F32 }

// What a face feels of the water around it.
type Neighbors {
  behind: Inflow,
  ahead: Inflow,
  left: Inflow,
  right: Inflow,

  // How many more units the cell behind has just gained than the cell ahead.
  excess: i32,
}

inline fn neighbors_of(now: Motion, cross_flows: [Flow], axis: Axis, face: Size) -> Neighbors {
  require axis.along <= face, face + axis.along + axis.across < now.flows.size
  require cross_flows.size == now.flows.size, now.speeds.size >= now.flows.size + axis.across

  Axis { along, across, .. } = axis
  Motion { speeds, flows } = now
  (behind, at) = (face - along, face + across)
  gain_behind = (flows[behind] - flows[face]) + (cross_flows[behind] - cross_flows[behind + across])
  gain_ahead =
    (flows[face] - flows[face + along]) + (cross_flows[face] - cross_flows[face + across])
  Neighbors {
    behind: Inflow { units: flows[behind] + flows[face], speed: speeds[at - along] },
    ahead: Inflow { units: -flows[face] - flows[face + along], speed: speeds[at + along] },
    left: Inflow { units: cross_flows[behind] + cross_flows[face], speed: speeds[at - across] },
    right: Inflow {
      units: -cross_flows[behind + across] - cross_flows[face + across],
      speed: speeds[at + across],
    },
    excess: gain_behind - gain_ahead,
  }
}

// Returns what's felt at a weir that `flow` has just crossed. This is all that sets a weir apart
// from open water: the currents below its rim don't cross it, so they mustn't hold back the sheet
// that does.
inline fn Neighbors.at_weir(self, flow: Flow) -> Neighbors {
  sheet = 2 * flow  // It stands in for both of an inflow's flows.
  Neighbors {
    // In line with the face, only the sheet counts. Water that's running away from it, as it does
    // from an inlet, can't pull a spill back.
    behind: Inflow { units: sheet, speed: if @behind.speed < 0.0 { 0.0 } else { @behind.speed } },
    ahead: Inflow { units: -sheet, speed: if @ahead.speed > 0.0 { 0.0 } else { @ahead.speed } },

    // A current along the rim counts for no more than the sheet.
    left: Inflow { units: min(@left.units, i32(sheet.abs())), speed: @left.speed },
    right: Inflow { units: min(@right.units, i32(sheet.abs())), speed: @right.speed },

    // There's no smoothing. What flows out of an inlet's cell counts as a loss, and the pull toward
    // it would hold up a ridge of several centimeters.
    excess: 0,
  }
}

// Returns the change in a face's speed as the water that runs in mixes with the `held` units there.
inline fn Neighbors.carried(self, speed: F32, held: F32) -> F32 {
  (from_behind, from_ahead) = (F32(max(@behind.units, 0)), F32(max(@ahead.units, 0)))
  (from_left, from_right) = (F32(max(@left.units, 0)), F32(max(@right.units, 0)))
  per_unit = 1.0 / at_least((from_behind + from_ahead) + (from_left + from_right), held)
  (@behind.speed - speed) * (from_behind * per_unit)
    + (@ahead.speed - speed) * (from_ahead * per_unit)
    + (@left.speed - speed) * (from_left * per_unit)
    + (@right.speed - speed) * (from_right * per_unit)
}

// Returns a face's next speed, and the whole units that cross it. `free` is the speed that it would
// have if there were always water to give.
inline fn crossing(
  physics: Physics,
  rounding: F32,
  sides: Sides,
  free: F32,
  is_forward: Bool,
) -> (F32, Flow) {
  giver_head = min(if is_forward { sides.head_behind } else { sides.head_ahead }, max_flowing_depth)
  taker_depth = if is_forward { sides.depth_ahead } else { sides.depth_behind }
  wanted = i32((free.abs() * F32(giver_head) + rounding).to_int_clamped(0, max_flowing_depth))
  units = min(wanted, most_allowed(giver_head, taker_depth))
  is_moving = (giver_head > 0) & (free.abs() > physics.least_speed)
  (if is_moving { free } else { 0.0 }, if is_forward { units } else { -units })
}

// Returns the most that one face may pass in a step: a quarter of what the giver has above the
// rim, or a quarter of the taker's room.
inline fn most_allowed(giver_head: i32, taker_depth: Depth) -> i32 {
  min(min(giver_head, max_flowing_depth), max_depth - taker_depth) >> 2
}

// Returns the current at a cell's center along `axis`, in cells a step.
pub inline fn Motion.current_at(self, axis: Axis, cell: Size, depth: Depth) -> F32 {
  require cell + axis.along < @flows.size, @flows.size + axis.across <= @speeds.size

  per_depth = if depth > 0 { 1.0 / F32(depth) } else { 0.0 }
  far = cell + axis.along
  near_speed = felt_speed(@speeds[cell + axis.across], @flows[cell], per_depth)
  0.5 * (near_speed + felt_speed(@speeds[far + axis.across], @flows[far], per_depth))
}

// A thin, fast sheet over a curb hardly stirs the deep water beside it, so a cell feels no more of
// a face's speed than its flow accounts for. The extra unit is what rounding may have left out.
inline fn felt_speed(speed: F32, flow: Flow, per_depth: F32) -> F32 {
  limit = F32(flow.abs() + 1) * per_depth
  at_most(at_least(speed, -limit), limit)
}
