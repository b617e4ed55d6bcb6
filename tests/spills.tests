// How water crosses a curb or a barrier.

import math { pi }
import sim
import /floodwater { meter }
import /src/openings { Opening, OpeningKind }
import /src/pace { FrameRate }
import /src/water { Direction }
import ./support/streets {
  Street, TestFlood, barrier, opening_at, pool, set_rate, set_top, tide_over,
}

test "a sheet that spills over a curb hardly stirs the pool behind it" {
  var flood =
    Street { ..Street(3, 1), ground: [-1_000_000, 0, -1_000_000], water: [1_050_000, 0, 0] }.flood()
  frame = flood.run(10)
  expect frame.current_x[1] > 0.2
  expect 0.0 < frame.current_x[0] < 0.02
}

test "the far side of a barrier is dry until the water tops it, and no longer" {
  var street = Street { ..Street(6, 1), barriers: [barrier((3, 0), (3, 1), 100_000)] }
  street.openings = [opening_at(:inlet, 0, 100_000)]
  var flood = street.flood()
  loop {
    frame = flood.run(1)
    if frame.surface[2] > 100_000 { break }
    expect frame.depth[3..] == [0, 0, 0]
  }

  expect flood.run(25).depth[3] > 0
}

test "a yard whose wall is above a pond stays dry while the pond spills through a notch" {
  // The pond is 1.1 m deep, and the yard is the last row. The notch is in the corner beside it.
  var street = Street(24, 11)
  street.water =
    List.filled_by(264, cell => if cell % 24 < 20 and cell < 240 { 1_100_000 } else { 0 })
  street.barriers = [
    barrier((20, 0), (20, 9), 2 * meter),
    barrier((20, 9), (20, 10), meter),
    barrier((0, 10), (24, 10), 1_102_000),
  ]

  var flood = street.flood()
  frame = flood.run(100)
  expect frame.depth[23] > 0
  expect frame.depth[240..].sum(it => Int(it)) == 0
}

type NotchWidth = Int where 1 <= it <= 6

test "a still pond never rises by spilling over its rim" (width: NotchWidth, is_curb: Bool) {
  rim = 200_000 + Sim.below(10 * meter)
  level = rim + 1000 + Sim.below(200_000)
  var street = Street { ..Street(12, 6), cell_size: each(meter / 20, meter / 10, meter) }
  street.water = List.filled_by(72, cell => if cell % 12 < 10 { i32(level) } else { 0 })
  street.ground = List.filled_by(72, cell => if cell % 12 < 10 { 0 } else { i32(-100 * meter) })
  street.barriers = [barrier((10, width), (10, 6), 20 * meter)]
  if is_curb {
    for row in 0..6 { street.ground[row * 12 + 10] = i32(rim) }
  } else {
    street.barriers.push(barrier((10, 0), (10, width), rim))
  }

  var flood = street.flood_along(each(Direction.all))
  for _ in 0..100 {
    expect flood.run(1).surface.all(height => height <= level + 100)
  }

  expect flood.frame().depth.count(depth => depth > 0) > 60
}

test "as much spills over sandbags in slow motion as at 25 frames a second" {
  var street = Street { ..Street(50, 1), cell_size: meter }
  street.water = List.filled_by(50, cell => if cell < 40 { 600_000 } else { 0 })
  street.barriers = [barrier((40, 0), (40, 1), 500_000)]
  spilled = [25, 240].map(frames => {
    var flood = Street { ..street, frame_rate: FrameRate { frames, seconds: 1 } }.flood()
    flood.run(10 * frames).depth[40..].sum(it => Int(it))
  })

  expect (F64(spilled[1]) / F64(spilled[0])).is_near(1.0, 0.01)
}

// The units that a thin sheet spills over a barrier in a second, in cells of 1 m.
fn trickle(head: Int, frames: Int) -> F64 {
  var street = Street { ..Street(2, 1), cell_size: meter, water: [i32(meter + head), 0] }
  street.frame_rate.frames = frames
  street.barriers = [barrier((1, 0), (1, 1), meter)]
  var flood = street.flood()
  F64(flood.run(frames).depth[1])
}

test "4 mm of water spills over a barrier in extreme slow motion too" {
  expect trickle(4000, 40_000).is_near(trickle(4000, 50), 8.0)
}

type ThinHead = Int where 1000 <= it <= 20_000
type SlowMotion = Int where 1000 <= it <= 100_000

test "any thin sheet spills the same at any frame rate" (head: ThinHead, frames: SlowMotion) {
  // Rounding puts a flow a few whole units ahead or behind, however long it runs.
  usual = trickle(head, 50)
  expect trickle(head, frames).is_near(usual, 8.0 + 0.05 * usual)
}

// Four columns of water behind a wall, and four of lower water beyond it. Barrier 0 is a gap in the
// wall, from row 8 on. Times are in beats, which last a second for each meter of a cell's width.
type Weir {
  cell_size: Int,
  depth: Int,
  gap: Int,
  top: Int,
  is_curb: Bool = false,
  openings: List<Opening> = [],
}

// How a scene is laid on the grid.
data Layout { direction: Direction, is_mirrored: Bool }

fn Layout.column(self, column: Int) -> Int {
  if @is_mirrored { 7 - column } else { column }
}

fn Layout.cell(self, column: Int, row: Int) -> Int {
  if @direction == :x { row * 8 + @column(column) } else { @column(column) * 16 + row }
}

fn Weir.flood(self, layout: Layout, frames: Int) -> TestFlood {
  var street = Street { ..pool(8, 16, @depth), cell_size: @cell_size }
  street.frame_rate.frames = frames
  for cell in 0..128 {
    column = layout.column(cell % 8)
    if column >= 4 { street.ground[cell] = i32(-2 * @depth) }
    if column == 4 and @is_curb { (street.ground[cell], street.water[cell]) = (i32(@top), 0) }
  }

  street.barriers = [(8, 8 + @gap), (0, 8), (8 + @gap, 16)].map(
    ((from, to)) => barrier((4, from), (4, to), 100 * meter)
  )
  street.openings = @openings.map(it => Opening {
    ..it,
    column: min(layout.column(it.column), layout.column(it.column + it.columns - 1)),
  })

  street.flood_along(layout.direction)
}

// Turns the openings up over 30 beats, and stops on the 40th.
fn Weir.running(self, layout: Layout, frames: Int) -> TestFlood {
  var flood = @flood(layout, frames)
  beat = frames * @cell_size / meter
  for n in 1..=40 {
    share = 0.5 - 0.5 * (F64(min(n, 30)) * pi / 30.0).cos()
    sheet = List.filled_by(@openings.size, i => {
      set_rate((n - 1) * beat, i, (F64(@openings[i].rate) * share).to_int_clamped(0, 1000 * meter))
    })

    _ = flood.run(beat, sheet)
  }

  flood
}

// Lowers the gap once the openings are running. Returns the units that spill in the next 20 beats,
// and what the formula for a broad weir gives for the surfaces that the frames show.
fn Weir.spill(self, layout: Layout, frames: Int = 50) -> (F64, F64) {
  var flood = @running(layout, frames)
  beat = frames * @cell_size / meter
  before = flood.frame()
  var formula = 0.0
  for _ in 0..20 * beat {
    frame = flood.run(1, [set_top(40 * beat, 0, @top)])
    for row in 8..8 + @gap {
      head = F64(max(frame.surface[layout.cell(3, row)] - @top, 0)) / F64(meter)
      formula += 1.705 * head.pow(1.5) * F64(meter * meter / @cell_size) / F64(frames)
    }
  }

  after = flood.frame()
  beyond = List.filled_by(64, k => layout.cell(4 + k % 4, k / 4))
  (F64(beyond.sum(cell => Int(after.depth[cell]) - before.depth[cell])), formula)
}

// Expects the spill to be about what the frames would have a viewer expect, at two frame rates. The
// formula is for water at rest, so water that's heading for the rim may pass more.
fn Weir.expect_spill(self, layout: Layout, other_frames: Int, is_approaching: Bool = false) {
  (spilled, formula) = @spill(layout)
  expect 0.5 * formula <= spilled
  expect is_approaching or spilled <= 1.5 * formula
  expect @spill(layout, other_frames).0.is_near(spilled, 0.05 * spilled)
}

// An inlet and a drain that make a current along three columns, in micrometers a second.
fn Weir.current(self, column: Int, speed: Int) -> List<Opening> {
  rate = speed.abs() * @depth / @cell_size
  (source, sink) = if speed > 0 { (0, 15) } else { (15, 0) }
  inlet = Opening { kind: :inlet, column, row: source, columns: 3, rows: 1, rate }
  [inlet, Opening { ..inlet, kind: :drain, row: sink }]
}

type WeirDepth = Int where 500_000 <= it <= 3_000_000
type Gap = Int where 1 <= it <= 4
type Current = Int where -1_000_000 <= it <= 1_000_000

test "a current on either side of a rim leaves the spill as it would be from still water" (
  depth: WeirDepth,
  gap: Gap,
  is_curb: Bool,
  currents: (Current, Current),
  layout: Layout,
) {
  (cell_size, other_frames) = sim.one_of([(meter / 10, 60), (meter / 10, 500), (meter / 2, 24)])
  var weir = Weir { cell_size, depth, gap, top: depth - 30_000, is_curb }
  weir.openings = weir.current(1, currents.0) + weir.current(5, currents.1)
  weir.expect_spill(layout, other_frames)
}

type Freeboard = Int where 0 <= it <= 50_000

test "where a current meets a tide at a rim, water spills just if the frames show it above" (
  depth: WeirDepth,
  speed: Current,
  freeboard: Freeboard,
  is_over: Bool,
  is_curb: Bool,
  layout: Layout,
) {
  (cell_size, frames) = sim.one_of([(meter / 10, 50), (meter / 10, 500), (meter / 2, 24)])
  top = if is_over { depth - 20_000 - freeboard } else { depth + freeboard }

  // A negative speed runs away from the wall, and then the tide feeds it.
  rate = speed.abs() * depth / cell_size
  source = Opening { ..opening_at(if speed > 0 { :inlet } else { :drain }, 0, rate), rows: 16 }
  tide = Opening { ..tide_over(1, 16, depth, 1000 * meter), column: 3 }
  weir = Weir { cell_size, depth, gap: 4, top, is_curb, openings: [source, tide] }
  (spilled, formula) = weir.spill(layout, frames)
  expect (spilled > 0.0) == (formula > 0.0)
  expect (spilled > 0.0) == is_over
}

test "no inlet or drain on either side of a rim holds back a spill" (
  depth: WeirDepth,
  speeds: (Current, Current),
  is_curb: Bool,
  layout: Layout,
) {
  (cell_size, other_frames) = sim.one_of([(meter / 10, 60), (meter / 10, 500), (meter / 2, 24)])
  var weir = Weir { cell_size, depth, gap: 1, top: 0 }

  // Each is right beside the gap, and another in a far corner makes up for it.
  for (column, corner, speed) in [(3, 0, speeds.0), (if is_curb { 5 } else { 4 }, 7, speeds.1)] {
    rate = 2 * speed.abs() * depth / cell_size
    (beside, far) = if speed > 0 {
      (OpeningKind.inlet, OpeningKind.drain)
    } else {
      (:drain, :inlet)
    }

    weir.openings += [
      Opening { ..opening_at(beside, column, rate), row: 8 },
      opening_at(far, corner, rate),
    ]
  }

  weir.top = weir.running(layout, 50).frame().surface[layout.cell(3, 8)] - 30_000
  weir.is_curb = is_curb
  weir.expect_spill(layout, other_frames, is_approaching: speeds.0 < 0)
}
