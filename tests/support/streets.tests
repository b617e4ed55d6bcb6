// Builds a street, runs its flood and reads the frames.

import /floodwater { Flood, Frame, Mark, Scene, meter }
import /src/barriers { Barrier, Corner }
import /src/cues { Cue, LevelChange, RateChange, TopChange, TowChange }
import /src/openings { Opening, OpeningKind }
import /src/pace { FrameRate }
import /src/props { Pose, Prop }
import /src/water { Direction }

// A flood with the methods that the tests share, which they can't add to Flood itself.
pub type TestFlood { flood: Flood }

pub fn TestFlood.advance(edit self, sheet: [Cue]) { @flood.advance(sheet) }

pub fn TestFlood.read_frame(self, edit frame: Frame) { @flood.read_frame(edit frame) }

pub fn TestFlood.mark(self) -> Mark { @flood.mark() }

pub fn TestFlood.restore(edit self, mark: Mark) { @flood.restore(mark) }

pub fn TestFlood.frame(self) -> Frame {
  var frame = Frame {}
  @read_frame(edit frame)
  frame
}

// Advances by some frames, and returns the last.
pub fn TestFlood.run(edit self, frames: Int, sheet: [Cue] = []) -> Frame {
  for _ in 0..frames { @advance(sheet) }
  @frame()
}

pub fn TestFlood.run_to(edit self, number: Int, sheet: [Cue] = []) -> Frame {
  @run(number - @frame().number, sheet)
}

// Returns the present frame, and each of some more.
pub fn TestFlood.record(edit self, frames: Int, sheet: [Cue] = []) -> List<Frame> {
  var recording: List<Frame> = [@frame()]
  for _ in 0..frames { recording.push(@run(1, sheet)) }
  recording
}

// Returns the first prop's pose in each frame that `record` gives.
pub fn TestFlood.track(edit self, frames: Int, sheet: [Cue] = []) -> List<Pose> {
  @record(frames, sheet).map(frame => frame.props[0])
}

pub fn other_than(direction: Direction) -> Direction {
  if direction == :x { :y } else { :x }
}

pub fn current_along(frame: Frame, direction: Direction) -> [F32] {
  if direction == :x { frame.current_x } else { frame.current_y }
}

pub fn place_of(pose: Pose) -> (Int, Int) { (pose.x, pose.y) }

pub fn place_along(pose: Pose, direction: Direction) -> Int {
  if direction == :x { pose.x } else { pose.y }
}

pub fn distance_from(pose: Pose, spot: (Int, Int)) -> F64 {
  (F64(pose.x - spot.0).powi(2) + F64(pose.y - spot.1).powi(2)).sqrt()
}

pub fn opening_at(kind: OpeningKind, column: Int, rate: Int) -> Opening {
  Opening { kind, column, row: 0, columns: 1, rows: 1, rate }
}

pub fn tide_over(columns: Int, rows: Int, level: Int, rate: Int) -> Opening {
  Opening { kind: :tide, column: 0, row: 0, columns, rows, rate, level }
}

pub fn barrier(from: (Int, Int), to: (Int, Int), top: Int) -> Barrier {
  Barrier {
    from: Corner { column: from.0, row: from.1 },
    to: Corner { column: to.0, row: to.1 },
    top,
  }
}

// A prop in the first row of cells.
pub fn crate(x: Int, size: Int, draft: Int) -> Prop {
  Prop { x, y: 50_000, size_x: size, size_y: min(size, 100_000), draft }
}

pub fn bin_at(x: Int, y: Int) -> Prop {
  Prop { x, y, size_x: 600_000, size_y: 600_000, draft: 80_000 }
}

pub fn set_rate(frame: Int, opening: Int, rate: Int) -> Cue {
  Cue { frame, action: :set_rate(RateChange { opening, rate }) }
}

pub fn set_top(frame: Int, barrier: Int, top: Int) -> Cue {
  Cue { frame, action: :set_top(TopChange { barrier, top }) }
}

pub fn set_level(frame: Int, opening: Int, level: Int, frames: Int) -> Cue {
  Cue { frame, action: :set_level(LevelChange { opening, level, frames }) }
}

pub fn set_tow(frame: Int, prop: Int, spot: (Int, Int), speed: Int) -> Cue {
  Cue { frame, action: :set_tow(TowChange { prop, x: spot.0, y: spot.1, speed }) }
}

// Describes a scene in lists that a test can change. It starts flat and dry, with cells of 10 cm,
// at 50 frames a second.
pub data Street {
  columns: Int,
  rows: Int,
  cell_size: Int = meter / 10,
  frame_rate: FrameRate = FrameRate { frames: 50, seconds: 1 },
  ground: List<i32>,
  water: List<i32> = [],
  openings: List<Opening> = [],
  barriers: List<Barrier> = [],
  props: List<Prop> = [],
}

pub fn Street.new(columns: Int, rows: Int) -> Street {
  Street { columns, rows, ground: List.filled(columns * rows, i32(0)) }
}

// A flat street under still water.
pub fn pool(columns: Int, rows: Int, depth: Int, props: [Prop] = []) -> Street {
  Street { ..Street(columns, rows), water: List.filled(columns * rows, i32(depth)), props }
}

pub fn Street.flood(self) -> TestFlood {
  scene = Scene {
    columns: @columns,
    rows: @rows,
    cell_size: @cell_size,
    frame_rate: @frame_rate,
    ground: @ground,
    water: @water,
    openings: @openings,
    barriers: @barriers,
    props: @props,
  }

  TestFlood { flood: Flood.new(scene) }
}

// Returns the flood for a street, or for its mirror image with x and y swapped.
pub fn Street.flood_along(self, direction: Direction) -> TestFlood {
  if direction == :x { return @flood() }

  turned = List.filled_by(@ground.size, cell => cell % @rows * @columns + cell / @rows)
  Street {
    ..self,
    columns: @rows,
    rows: @columns,
    ground: turned.map(cell => @ground[cell]),
    water: if @water.is_empty() { [] } else { turned.map(cell => @water[cell]) },
    openings: @openings.map(it => Opening {
      ..it,
      column: it.row,
      row: it.column,
      columns: it.rows,
      rows: it.columns,
    }),
    barriers: @barriers.map(
      it => barrier((it.from.row, it.from.column), (it.to.row, it.to.column), it.top)
    ),
    props: @props.map(it => Prop { ..it, x: it.y, y: it.x, size_x: it.size_y, size_y: it.size_x }),
  }.flood()
}
