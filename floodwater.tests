// Describes a scene in lists that a test can change. It starts flat and dry, with cells of 10 cm,
// at 50 frames a second.
type Street {
  columns: Int,
  rows: Int,
  cell_size: Int = meter / 10,
  frame_rate: FrameRate = FrameRate { frames: 50, seconds: 1 },
  ground: List<i32>,
  water: List<i32> = [],
}

fn Street.new(columns: Int, rows: Int) -> Street {
  Street { columns, rows, ground: List.filled(columns * rows, i32(0)) }
}

fn Street.flood(self) -> Flood {
  Flood.new(Scene {
    columns: @columns,
    rows: @rows,
    cell_size: @cell_size,
    frame_rate: @frame_rate,
    ground: @ground,
    water: @water,
  })
}

fn Flood.frame(self) -> Frame {
  var frame = Frame {}
  @read_frame(edit frame)
  frame
}

// Advances by some frames, and returns the last.
fn Flood.run(edit self, frames: Int) -> Frame {
  for _ in 0..frames { @advance() }
  @frame()
}

test "frame 0 shows the scene as it was given" {
  frame = Street { ..Street(3, 1), ground: [5, -7, 0], water: [0, 10, 2] }.flood().frame()
  expect frame.surface == [5, 3, 2] and frame.depth == [0, 10, 2]
  expect frame.current_x == [0.0, 0.0, 0.0] and frame.current_y == frame.current_x
  expect (frame.number, frame.columns, frame.rows, frame.total) == (0, 3, 1, 12)
}

test "a frame from another flood is overwritten" {
  var frame = Street(5, 5).flood().frame()
  other = Street(each(2, 9), 4).flood()
  other.read_frame(edit frame)
  expect frame == other.frame()
}

test "the current at a burst dam is the same along either axis, at any frame rate" {
  is_along_x = each(true, false)
  frames = each(24, 50, 120)
  var street = if is_along_x { Street(100, 1) } else { Street(1, 100) }
  street.frame_rate.frames = frames
  street.water = List.filled_by(100, cell => if cell < 50 { i32(meter / 2) } else { 0 })
  var flood = street.flood()
  frame = flood.run(frames)

  (along, across) = if is_along_x {
    (frame.current_x, frame.current_y)
  } else {
    (frame.current_y, frame.current_x)
  }

  // With no drag it would be 1.51 meters a second, and a second of drag takes about 0.1 off that.
  expect along[50].is_near(1.42, 0.04)
  expect along[0].abs() < 1e-4 and along[99] == 0.0
  expect across.all(speed => speed == 0.0)
  expect (frame.number, frame.total) == (frames, 25 * meter)
}

test "a sheet that spills over a curb hardly stirs the pool behind it" {
  var flood =
    Street { ..Street(3, 1), ground: [-1_000_000, 0, -1_000_000], water: [1_050_000, 0, 0] }.flood()
  frame = flood.run(10)
  expect frame.current_x[1] > 0.2
  expect 0.0 < frame.current_x[0] < 0.02
}

test "a scene that's out of range is refused" {
  street = Street(2, 1)
  expect Street { ..street, columns: each(0, -1, 65_536) }.flood() fails :bad_grid_size
  expect Street { ..street, rows: Int.max_value() }.flood() fails :bad_grid_size
  expect Street { ..street, cell_size: each(999, 1000 * meter + 1) }.flood() fails :bad_cell_size
  expect Street { ..street, ground: [0] }.flood() fails :wrong_ground_count
  expect Street { ..street, water: [0, 0, 0] }.flood() fails :wrong_water_count
  expect Street { ..street, ground: [0, -1_000_000_001] }.flood() fails :bad_ground(1)
  expect Street { ..street, water: [each(-1, 1_000_000_001), 0] }.flood() fails :bad_water(0)
}

test "a frame rate that's out of range is refused" {
  (frames, seconds) = each((0, 0), (50, 0), (1, 2), (1_000_001, 1))
  expect Street {
    ..Street(1, 1),
    frame_rate: FrameRate { frames, seconds },
  }.flood() fails :bad_frame_rate
}
