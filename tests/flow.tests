// How water moves, at any cell size and frame rate.

import sim
import /floodwater { meter }
import /src/pace { FrameRate }
import /src/water { Direction }
import ./support/streets { Street, barrier, current_along, other_than }

test "the current at a burst dam is the same along either axis, at any frame rate" {
  (direction, frames) = (each(Direction.all), each(24, 50, 120))
  var street = Street(100, 1)
  street.frame_rate.frames = frames
  street.water = List.filled_by(100, cell => if cell < 50 { i32(meter / 2) } else { 0 })
  var flood = street.flood_along(direction)
  frame = flood.run(frames)
  (along, across) = (current_along(frame, direction), current_along(frame, other_than(direction)))

  // With no drag it would be 1.51 meters a second, and a second of drag takes about 0.1 off that.
  expect along[50].is_near(1.42, 0.04)
  expect along[0].abs() < 1e-4 and along[99] == 0.0
  expect across.all(speed => speed == 0.0)
  expect (frame.number, frame.total) == (frames, 25 * meter)
}

test "the current at a burst dam is the same for any size of cell" {
  cell_size = each(25_000, 50_000, 200_000)
  half = 5 * meter / cell_size
  var street = Street { ..Street(2 * half, 1), cell_size }
  street.water = List.filled_by(2 * half, cell => if cell < half { i32(meter / 2) } else { 0 })
  var flood = street.flood()
  expect flood.run(50).current_x[half].is_near(1.42, 0.06)
}

// In tens of frames a second.
type HighRate = Int where 6 <= it <= 100

test "any street floods the same way at any frame rate" (rate: HighRate) {
  cell_size = each(meter / 10, meter, 5 * meter)
  var street = Street { ..Street(6, 4), cell_size }
  street.ground = List.filled_by(24, _ => i32(Sim.below(200_000)))
  street.water =
    List.filled_by(24, cell => if cell % 6 < 3 { 500_000 - street.ground[cell] } else { 0 })
  street.barriers = [barrier((3, 0), (2 + Sim.below(3), 4), Sim.below(400_000))]

  // Larger cells take longer to fill.
  tenths = 10 * cell_size / meter
  depths = [50, 10 * rate].map(frames => {
    var flood = Street { ..street, frame_rate: FrameRate { frames, seconds: 1 } }.flood()
    flood.run(tenths * frames / 10).depth
  })

  for cell, depth in depths[0] { expect (depth - depths[1][cell]).abs() <= 10_000 }
}

test "a slope starts the water moving, however short a step is and however wide a cell" {
  (cell_size, frames) = (each(meter / 10, meter, 1000 * meter), each(10_000, 1_000_000))
  var street = Street { ..Street(2, 1), cell_size, water: [110_000, 100_000] }
  street.frame_rate.frames = frames
  var flood = street.flood()

  // A cell's current is the mean of its two faces', and one of those is a wall.
  expected = 9.81 * 10_000.0 / F64(cell_size) / F64(frames) / 2.0
  expect (F64(flood.run(1).current_x[0]) / expected).is_near(1.0, 0.01)
}

test "the highest dam gives a current of 5 meters a second, in 8 meters of water" {
  frames = each(24, 50, 120)
  var street = Street { ..Street(2, 1), ground: [900_000_000, -900_000_000] }
  street.frame_rate.frames = frames
  street.water = [900_000_000, 0]
  var flood = street.flood()

  // That's 40 square meters a second, which fills a cell of 10 cm by 400 meters a second.
  expect (F64(flood.run(frames).depth[1]) / F64(meter)).is_near(400.0, 0.1)
}
