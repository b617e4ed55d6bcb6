// How a prop rests, floats and drifts, and what stops it.

import sim
import /floodwater { meter }
import /src/openings { Opening }
import /src/pace { FrameRate }
import /src/props { Pose, Prop }
import /src/water { Direction }
import ./support/scenes { pace_of_prop, railed_stream, stream }
import ./support/streets {
  Street, barrier, crate, current_along, opening_at, other_than, place_along, pool, set_rate,
  set_top,
}

test "a prop rests on the ground until the water is as deep as its draft, and then rises with it" {
  var street = Street { ..Street(1, 1), ground: [5000], props: [crate(50_000, 99_999, 60)] }
  street.openings = [opening_at(:inlet, 0, 1000)]
  var flood = street.flood()
  expect flood.run(2).props == [Pose { x: 50_000, y: 50_000, z: 5000, is_afloat: false }]
  expect flood.run(1).props == [Pose { x: 50_000, y: 50_000, z: 5000, is_afloat: true }]
  expect flood.run(1).props == [Pose { x: 50_000, y: 50_000, z: 5020, is_afloat: true }]
}

test "falling water strands a prop on the highest thing under it" {
  var street = Street { ..Street(2, 1), water: [300_000, 300_000] }
  street.props = [crate(100_000, 200_000, 50_000)]
  street.barriers = [barrier((1, 0), (1, 1), 120_000)]
  street.openings = [opening_at(:drain, 0, meter), opening_at(:drain, 1, meter)]
  var flood = street.flood()
  expect flood.frame().props[0].z == 250_000
  expect flood.run(50).props == [Pose { x: 100_000, y: 50_000, z: 120_000, is_afloat: false }]
}

test "a prop rests on what's under any part of its footprint, and on nothing beside it" {
  (size_x, size_y) = each((300_000, 100_000), (100_000, 300_000), (300_001, 100_002))
  (column, row) = (each(0..5), each(0..5))
  var street = Street(5, 5)
  street.ground[row * 5 + column] = 7000
  street.props = [Prop { x: 250_000, y: 250_000, size_x, size_y, draft: 1 }]

  // An odd micrometer goes on the far side.
  is_under = match size_x {
    300_000 => 1 <= column <= 3 and row == 2
    100_000 => column == 2 and 1 <= row <= 3
    else => 1 <= column <= 4 and 1 <= row <= 3
  }

  z = if is_under { 7000 } else { 0 }
  expect street.flood().frame().props == [Pose { x: 250_000, y: 250_000, z, is_afloat: false }]
}

test "a barrier that's raised under a prop lifts it, and one along its side doesn't" {
  line = each(1, 2, 3)
  var street = Street { ..Street(4, 4), barriers: [barrier((0, line), (4, line), 0)] }
  street.props = [Prop { x: 200_000, y: 200_000, size_x: 200_000, size_y: 200_000, draft: 1 }]
  var flood = street.flood_along(each(Direction.all))
  expect flood.run(1, [set_top(0, 0, 7000)]).props[0].z == if line == 2 { 7000 } else { 0 }
}

test "a stream carries a light prop at its own speed, and leaves a heavy one" {
  var flood = Street {
    ..stream(),
    props: [crate(meter, 200_000, 50_000), crate(500_000, 200_000, meter)],
  }.flood()

  before = flood.run(100)
  after = flood.run(350)

  // The inlet's 0.1 square meters a second, in water that's 0.3 m deep, is a third of a meter a
  // second.
  speed = F64(after.props[0].x - before.props[0].x) / F64(7 * meter)
  expect speed.is_near(1.0 / 3.0, 0.04)
  expect after.props[1] == Pose { x: 500_000, y: 50_000, z: 0, is_afloat: false }
}

test "a slow stream carries a prop on a tabletop" {
  // The cells are 2 mm wide, and the water is 6 mm deep and moves at 5 mm a second.
  var flood = Street {
    ..pool(100, 1, 6000),
    cell_size: 2000,
    openings: [opening_at(:inlet, 0, 15_000), opening_at(:drain, 99, 15_000)],
    props: [Prop { x: 50_000, y: 1000, size_x: 1000, size_y: 1000, draft: 1000 }],
  }.flood()

  start = flood.run(150).props[0].x
  expect (F64(flood.run(250).props[0].x - start) / 25_000.0).is_near(1.0, 0.05)
}

// In micrometers a second.
type SlowSpeed = Int where 100 <= it <= 10_000

test "a free prop goes as far as the current does, at any cell size and frame rate" (
  speed: SlowSpeed,
  is_backward: Bool,
  direction: Direction,
) {
  (cell_size, frames) =
    each((2000, 500), (10_000, 200), (100_000, 200), (100_000, 2000), (meter, 50))
  rate = speed * 20_000 / cell_size
  (source, sink) = if is_backward { (19, 0) } else { (0, 19) }
  var flood = Street {
    ..pool(20, 1, 20_000),
    cell_size,
    frame_rate: FrameRate { frames, seconds: 1 },
    openings: [opening_at(:inlet, source, rate), opening_at(:drain, sink, rate)],
    props: [Prop { x: 10 * cell_size, y: cell_size / 2, size_x: 100, size_y: 100, draft: 1000 }],
  }.flood_along(direction)

  // Follows the currents that the frames show, half a second behind.
  var place = F64(10 * cell_size), pace = 0.0, frame = flood.frame()
  for _ in 0..frames {
    cell = place_along(frame.props[0], direction) / cell_size
    frame = flood.run(1)
    current = F64(current_along(frame, direction)[cell])
    pace += (current - pace) * (1.0 - (-2.0 / F64(frames)).exp())
    place += pace * F64(meter) / F64(frames)
  }

  expect F64(place_along(frame.props[0], direction)).is_near(place, 1.0 + 0.02 * F64(speed))
}

test "a prop is carried against either axis too" {
  var street = Street { ..Street(20, 1), props: [crate(meter, 50_000, 20_000)] }
  street.water = List.filled_by(20, cell => if cell >= 10 { 400_000 } else { 100_000 })
  direction = each(Direction.all)
  var flood = street.flood_along(direction)
  pose = flood.run(25).props[0]
  expect place_along(pose, direction) < 900_000
    and place_along(pose, other_than(direction)) == 50_000
}

test "a prop takes about half a second to pick up the current" {
  direction = each(Direction.all)
  var flood = railed_stream(direction, each(100_000, 200_000))
  for frame in 0..100 {
    expected = 1.0 - (-(F64(frame) + 0.5) / 25.0).exp()
    expect pace_of_prop(edit flood, direction, [set_top(3000, 0, 0)]).is_near(expected, 0.03)
  }
}

test "a prop that was stranded starts from rest when it floats again" {
  direction = each(Direction.all)
  var flood = railed_stream(direction)
  sheet = [set_top(3000, 0, 0), set_top(3101, 0, meter), set_top(3102, 0, 0)]
  _ = flood.run(100, sheet)
  expect pace_of_prop(edit flood, direction, sheet) > 0.9
  expect pace_of_prop(edit flood, direction, sheet) == 0.0
  expect 0.0 < pace_of_prop(edit flood, direction, sheet) < 0.05
}

test "a prop feels only the current at its center" {
  // The water falls away under one end of the prop, and the wave is far from its middle.
  dry_end = each(0, 3)
  var street = Street { ..Street(80, 1), props: [crate(4 * meter, 4 * meter, 1000)] }
  street.water = List.filled_by(80, cell => if cell / 20 == dry_end { 0 } else { 100_000 })
  direction = each(Direction.all)
  var flood = street.flood_along(direction)
  expect place_along(flood.run(20).props[0], direction) == 4 * meter
}

test "a prop of any size crosses a sunken barrier or curb only if its keel clears it" {
  (size, draft, is_curb) = (each(1, 300_000), each(50_000, 250_000), each(true, false))
  var street = Street { ..stream(), props: [crate(1_500_000, size, draft)] }
  if is_curb {
    (street.ground[20], street.water[20]) = (150_000, 150_000)
  } else {
    street.barriers = [barrier((20, 0), (20, 1), 150_000)]
  }

  direction = each(Direction.all)
  var flood = street.flood_along(direction)
  front = place_along(flood.run(300).props[0], direction) + size / 2
  expect if draft == 50_000 { front > 2_500_000 } else { 1_990_000 < front <= 2_000_000 }
}

test "a prop that a gate has stopped starts from rest when it opens" {
  var street = Street { ..stream(), props: [crate(1_500_000, 100_000, 290_000)] }
  street.barriers = [barrier((20, 0), (20, 1), 100_000)]
  direction = each(Direction.all)
  var flood = street.flood_along(direction)
  expect 1_949_000 < place_along(flood.run(500).props[0], direction) <= 1_950_000
  expect 0.0 < pace_of_prop(edit flood, direction, [set_top(500, 0, -meter)]) < 0.1
}

test "a prop slides along a wall that it can't pass" {
  // The stream runs toward the far corner, over a rail that's higher than the prop's keel.
  var street = pool(20, 6, 300_000)
  street.openings = [
    opening_at(:inlet, 0, 2 * meter),
    Opening { ..opening_at(:drain, 19, 2 * meter), row: 5 },
  ]
  street.barriers = [barrier((0, 1), (20, 1), 200_000)]
  street.props = [Prop { x: 150_000, y: 75_000, size_x: 50_000, size_y: 50_000, draft: 280_000 }]
  direction = each(Direction.all)
  var flood = street.flood_along(direction)
  pose = flood.run(30).props[0]
  expect place_along(pose, direction) > 220_000
  expect place_along(pose, other_than(direction)) == 75_000
}

test "a prop stops at the grid's edge" {
  direction = each(Direction.all)
  var flood =
    Street { ..stream(), props: [crate(5_500_000, 300_000, 50_000)] }.flood_along(direction)
  expect 5_840_000 < place_along(flood.run(300).props[0], direction) <= 5_850_000
}

test "props queue up behind one that's aground" {
  props = [
    crate(meter, 200_000, 50_000),
    crate(2 * meter, 200_000, meter),
    crate(500_000, 200_000, 50_000),
  ]
  var flood = Street { ..stream(), props }.flood()
  poses = flood.run(400).props
  expect 1_790_000 < poses[0].x <= 1_800_000
  expect 200_000 <= poses[0].x - poses[2].x < 210_000
}

test "props that start out overlapping move as each would alone" {
  direction = each(Direction.all)
  props = [crate(meter, 200_000, 50_000), crate(1_100_000, 200_000, 50_000)]
  var together = Street { ..stream(), props }.flood_along(direction)
  for i, pose in together.run(150).props {
    var alone = Street { ..stream(), props: [props[i]] }.flood_along(direction)
    expect pose == alone.run(150).props[0] and place_along(pose, direction) > 1_500_000
  }
}

test "props that have parted no longer ignore each other" {
  var street = stream()
  street.props = [crate(meter, 200_000, 50_000), crate(meter, 200_000, meter)]
  street.openings += [opening_at(:drain, 0, 0), opening_at(:inlet, 59, 0)]
  turn_back = [
    set_rate(125, 0, 0),
    set_rate(125, 1, 0),
    set_rate(125, 2, meter),
    set_rate(125, 3, meter),
  ]
  direction = each(Direction.all)
  var flood = street.flood_along(direction)
  expect place_along(flood.run(125).props[0], direction) > 1_300_000
  for _ in 0..400 {
    expect place_along(flood.run(1, turn_back).props[0], direction) >= 1_200_000
  }

  expect place_along(flood.frame().props[0], direction) < 1_210_000
}

type Line = Int where 2 <= it <= 6

test "no surge carries a prop through a slanting fence, or into another prop" (
  near: Line,
  far: Line,
) {
  var street = Street { ..Street(8, 6), barriers: [barrier((near, 0), (far, 6), 10 * meter)] }
  street.water = List.filled_by(48, cell => if cell % 8 < 2 { i32(Sim.below(meter)) } else { 0 })
  size = 1 + Sim.below(190_000)
  street.props = List.filled_by(3, i => Prop {
    x: 100_000,
    y: 100_000 + i * 200_000,
    size_x: size,
    size_y: size,
    draft: 1000,
  })

  var flood = street.flood()
  for frame in flood.record(25) {
    for i, pose in frame.props {
      // The center of the prop's cell is on the near side of the fence's line.
      (column, row) = (pose.x / 100_000, pose.y / 100_000)
      expect 6 * (2 * column + 1) <= 12 * near + (far - near) * (2 * row + 1)
      expect pose.z < 10 * meter
      for other in frame.props[..i] {
        expect max((pose.x - other.x).abs(), (pose.y - other.y).abs()) >= size
      }
    }
  }
}
