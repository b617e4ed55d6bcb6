// Where a barrier stands, and how a cue moves it.

import /floodwater { Frame, meter }
import /src/barriers { Barrier }
import /src/water { Direction }
import ./support/streets { Street, TestFlood, barrier, set_top }

// Takes a column and a row of the street as it was before it was turned.
fn Frame.cell_along(self, direction: Direction, column: Int, row: Int) -> Int {
  if direction == :x { row * @columns + column } else { column * @columns + row }
}

test "a barrier at any slant holds back exactly the cells on one side of its line" {
  (near, far) = (each(1, 2, 5), each(1, 3, 4, 5))
  var street = Street(6, 6)
  street.barriers = [each(barrier((near, 0), (far, 6), meter), barrier((far, 6), (near, 0), meter))]
  street.water = List.filled_by(36, cell => if cell == 0 { 900_000 } else { 0 })
  direction = each(Direction.all)
  var flood = street.flood_along(direction)
  frame = flood.run(150)

  for row in 0..6 {
    for column in 0..6 {
      is_dry = frame.depth[frame.cell_along(direction, column, row)] == 0
      past_line = 6 * (2 * column + 1) - (12 * near + (far - near) * (2 * row + 1))
      if past_line != 0 { expect is_dry == (past_line > 0) }
    }
  }
}

// Three by three cells, with 60 cm of water in the last one of the first row.
fn square(barriers: [Barrier]) -> TestFlood {
  Street { ..Street(3, 3), water: [0, 0, 600_000, 0, 0, 0, 0, 0, 0], barriers }.flood()
}

test "a center that's right on a barrier goes with the later columns, whichever end comes first" {
  var flood = square([barrier((0, 0), (3, 3), 2 * meter)])
  var reversed = square([barrier((3, 3), (0, 0), 2 * meter)])
  for _ in 0..3000 {
    frame = flood.run(1)
    expect [3, 6, 7].all(cell => frame.depth[cell] == 0)
    expect reversed.run(1) == frame
  }

  settled = flood.frame()
  expect [0, 1, 2, 4, 5, 8].all(cell => (settled.depth[cell] - 100_000).abs() <= 1000)
}

test "a barrier with no length is accepted, and holds nothing back" {
  var flood = square([barrier((2, 1), (2, 1), 2 * meter)]), bare = square([])
  expect flood.frame() == bare.frame()
  for _ in 0..3000 { expect flood.run(1) == bare.run(1) }
}

type RingLine = Int where 1 <= it <= 6

test "barriers that meet at their ends keep the water out of the ring that they make" (
  corners: [(RingLine, RingLine); 3],
) {
  var street = Street(7, 7)
  street.barriers = List.filled_by(3, i => barrier(corners[i], corners[(i + 1) % 3], 9 * meter))
  is_border = List.filled_by(49, cell => cell % 7 % 6 == 0 or cell / 7 % 6 == 0)
  street.water = is_border.map(it => if it { i32(meter) } else { 0 })
  var flood = street.flood()

  for cell, depth in flood.run(10).depth {
    sides = street.barriers.map(it => {
      (x, y) = (2 * (cell % 7 - it.from.column) + 1, 2 * (cell / 7 - it.from.row) + 1)
      (x * (it.to.row - it.from.row) - y * (it.to.column - it.from.column)).sign()
    })

    if sides.sum().abs() == 3 { expect depth == 0 }
  }
}

test "a cue opens a gate, and another shuts it" {
  var street = Street { ..Street(1, 4), water: [500_000, 500_000, 0, 0] }
  street.barriers = [barrier((0, 2), (1, 2), meter)]
  var flood = street.flood()
  sheet = [set_top(10, 0, 0), set_top(12, 0, meter)]
  expect flood.run(10, sheet).depth == street.water

  escaped = flood.run(2, sheet).depth[2..].sum(it => Int(it))
  expect escaped > 0
  expect flood.run(50, sheet).depth[2..].sum(it => Int(it)) == escaped
}

test "a cue moves the barrier that it names, and no other" {
  named = each(0, 1)
  var street = Street { ..Street(3, 1), water: [0, 500_000, 0] }
  street.barriers = [barrier((1, 0), (1, 1), meter), barrier((2, 0), (2, 1), meter)]
  var flood = street.flood()
  frame = flood.run(5, [set_top(0, named, 0)])
  expect frame.depth[2 * named] > 0 and frame.depth[2 - 2 * named] == 0
}

test "lowering a barrier leaves another in the same place standing" {
  var street = Street { ..Street(2, 1), water: [500_000, 0] }
  street.barriers = List.filled(2, barrier((1, 0), (1, 1), meter))
  var flood = street.flood_along(each(Direction.all))
  expect flood.run(10, [set_top(0, each(0, 1), 0)]).depth == street.water
}

test "lowering a barrier on the grid's edge doesn't open the edge" {
  var street = Street { ..Street(2, 2), water: [0, 500_000, 0, 0] }
  street.barriers = [
    barrier((1, 0), (1, 2), meter),
    barrier((0, 0), (0, 2), meter),
    barrier((2, 0), (2, 2), meter),
    barrier((0, 2), (2, 2), meter),
  ]

  var flood = street.flood()
  frame = flood.run(10, [set_top(0, 1, 0), set_top(0, 2, 0), set_top(0, 3, 0)])
  expect frame.depth[0] == 0 and frame.depth[2] == 0 and frame.depth[3] > 0
}
