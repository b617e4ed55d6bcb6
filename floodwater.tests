import sim
import /src/cues { TowChange }
import /src/water { Direction }
import ./tests/support/drawn { Script, Thousandths, sheet_for }
import ./tests/support/scenes {
  busy_street, corner, corner_sheet, pace_of_prop, pool_with_bin, railed_stream, stands_at, stream,
  tank,
}
import ./tests/support/streets {
  Street, barrier, crate, current_along, distance_from, opening_at, other_than, place_along,
  place_of, pool, set_level, set_rate, set_top, set_tow, tide_over,
}

test "a prop rests on the ground until the water is as deep as its draft, and then rises with it" {
  var street = Street { ..Street(1, 1), ground: [5000], props: [crate(50_000, 99_999, 60)] }
  street.openings = [opening_at(:inlet, 0, 1000)]
  var flood = street.flood()
  expect flood.run(2).props == [Pose { x: 50_000, y: 50_000, z: 5000, is_afloat: false }]
  expect flood.run(1).props == [Pose { x: 50_000, y: 50_000, z: 5000, is_afloat: true }]
  expect flood.run(1).props == [Pose { x: 50_000, y: 50_000, z: 5020, is_afloat: true }]
}

test "a stream carries a light prop at its own speed, and leaves a heavy one" {
  var flood = Street {
    ..stream(),
    props: [crate(meter, 200_000, 50_000), crate(500_000, 200_000, meter)],
  }.flood()

  before = flood.run(100)
  after = flood.run(350)

  // The inlet's 0.1 square meters a second, in water that's 0.3 m deep, is a third of a meter a
  // second.
  speed = F64(after.props[0].x - before.props[0].x) / F64(7 * meter)
  expect speed.is_near(1.0 / 3.0, 0.04)
  expect after.props[1] == Pose { x: 500_000, y: 50_000, z: 0, is_afloat: false }
}

test "a slow stream carries a prop on a tabletop" {
  // The cells are 2 mm wide, and the water is 6 mm deep and moves at 5 mm a second.
  var flood = Street {
    ..pool(100, 1, 6000),
    cell_size: 2000,
    openings: [opening_at(:inlet, 0, 15_000), opening_at(:drain, 99, 15_000)],
    props: [Prop { x: 50_000, y: 1000, size_x: 1000, size_y: 1000, draft: 1000 }],
  }.flood()

  start = flood.run(150).props[0].x
  expect (F64(flood.run(250).props[0].x - start) / 25_000.0).is_near(1.0, 0.05)
}

// In micrometers a second.
type SlowSpeed = Int where 100 <= it <= 10_000

test "a free prop goes as far as the current does, at any cell size and frame rate" (
  speed: SlowSpeed,
  is_backward: Bool,
  direction: Direction,
) {
  (cell_size, frames) =
    each((2000, 500), (10_000, 200), (100_000, 200), (100_000, 2000), (meter, 50))
  rate = speed * 20_000 / cell_size
  (source, sink) = if is_backward { (19, 0) } else { (0, 19) }
  var flood = Street {
    ..pool(20, 1, 20_000),
    cell_size,
    frame_rate: FrameRate { frames, seconds: 1 },
    openings: [opening_at(:inlet, source, rate), opening_at(:drain, sink, rate)],
    props: [Prop { x: 10 * cell_size, y: cell_size / 2, size_x: 100, size_y: 100, draft: 1000 }],
  }.flood_along(direction)

  // Follows the currents that the frames show, half a second behind.
  var place = F64(10 * cell_size), pace = 0.0, frame = flood.frame()
  for _ in 0..frames {
    cell = place_along(frame.props[0], direction) / cell_size
    frame = flood.run(1)
    current = F64(current_along(frame, direction)[cell])
    pace += (current - pace) * (1.0 - (-2.0 / F64(frames)).exp())
    place += pace * F64(meter) / F64(frames)
  }

  expect F64(place_along(frame.props[0], direction)).is_near(place, 1.0 + 0.02 * F64(speed))
}

test "a prop is carried against either axis too" {
  var street = Street { ..Street(20, 1), props: [crate(meter, 50_000, 20_000)] }
  street.water = List.filled_by(20, cell => if cell >= 10 { 400_000 } else { 100_000 })
  direction = each(Direction.all)
  var flood = street.flood_along(direction)
  pose = flood.run(25).props[0]
  expect place_along(pose, direction) < 900_000
    and place_along(pose, other_than(direction)) == 50_000
}

test "a prop of any size crosses a sunken barrier or curb only if its keel clears it" {
  (size, draft, is_curb) = (each(1, 300_000), each(50_000, 250_000), each(true, false))
  var street = Street { ..stream(), props: [crate(1_500_000, size, draft)] }
  if is_curb {
    (street.ground[20], street.water[20]) = (150_000, 150_000)
  } else {
    street.barriers = [barrier((20, 0), (20, 1), 150_000)]
  }

  direction = each(Direction.all)
  var flood = street.flood_along(direction)
  front = place_along(flood.run(300).props[0], direction) + size / 2
  expect if draft == 50_000 { front > 2_500_000 } else { 1_990_000 < front <= 2_000_000 }
}

test "props queue up behind one that's aground" {
  props = [
    crate(meter, 200_000, 50_000),
    crate(2 * meter, 200_000, meter),
    crate(500_000, 200_000, 50_000),
  ]
  var flood = Street { ..stream(), props }.flood()
  poses = flood.run(400).props
  expect 1_790_000 < poses[0].x <= 1_800_000
  expect 200_000 <= poses[0].x - poses[2].x < 210_000
}

test "props that start out overlapping move as each would alone" {
  direction = each(Direction.all)
  props = [crate(meter, 200_000, 50_000), crate(1_100_000, 200_000, 50_000)]
  var together = Street { ..stream(), props }.flood_along(direction)
  for i, pose in together.run(150).props {
    var alone = Street { ..stream(), props: [props[i]] }.flood_along(direction)
    expect pose == alone.run(150).props[0] and place_along(pose, direction) > 1_500_000
  }
}

test "props that have parted no longer ignore each other" {
  var street = stream()
  street.props = [crate(meter, 200_000, 50_000), crate(meter, 200_000, meter)]
  street.openings += [opening_at(:drain, 0, 0), opening_at(:inlet, 59, 0)]
  turn_back = [
    set_rate(125, 0, 0),
    set_rate(125, 1, 0),
    set_rate(125, 2, meter),
    set_rate(125, 3, meter),
  ]
  direction = each(Direction.all)
  var flood = street.flood_along(direction)
  expect place_along(flood.run(125).props[0], direction) > 1_300_000
  for _ in 0..400 {
    expect place_along(flood.run(1, turn_back).props[0], direction) >= 1_200_000
  }

  expect place_along(flood.frame().props[0], direction) < 1_210_000
}

test "a prop takes about half a second to pick up the current" {
  direction = each(Direction.all)
  var flood = railed_stream(direction, each(100_000, 200_000))
  for frame in 0..100 {
    expected = 1.0 - (-(F64(frame) + 0.5) / 25.0).exp()
    expect pace_of_prop(edit flood, direction, [set_top(3000, 0, 0)]).is_near(expected, 0.03)
  }
}

test "a prop that was stranded starts from rest when it floats again" {
  direction = each(Direction.all)
  var flood = railed_stream(direction)
  sheet = [set_top(3000, 0, 0), set_top(3101, 0, meter), set_top(3102, 0, 0)]
  _ = flood.run(100, sheet)
  expect pace_of_prop(edit flood, direction, sheet) > 0.9
  expect pace_of_prop(edit flood, direction, sheet) == 0.0
  expect 0.0 < pace_of_prop(edit flood, direction, sheet) < 0.05
}

test "a prop feels only the current at its center" {
  // The water falls away under one end of the prop, and the wave is far from its middle.
  dry_end = each(0, 3)
  var street = Street { ..Street(80, 1), props: [crate(4 * meter, 4 * meter, 1000)] }
  street.water = List.filled_by(80, cell => if cell / 20 == dry_end { 0 } else { 100_000 })
  direction = each(Direction.all)
  var flood = street.flood_along(direction)
  expect place_along(flood.run(20).props[0], direction) == 4 * meter
}

test "a prop that a gate has stopped starts from rest when it opens" {
  var street = Street { ..stream(), props: [crate(1_500_000, 100_000, 290_000)] }
  street.barriers = [barrier((20, 0), (20, 1), 100_000)]
  direction = each(Direction.all)
  var flood = street.flood_along(direction)
  expect 1_949_000 < place_along(flood.run(500).props[0], direction) <= 1_950_000
  expect 0.0 < pace_of_prop(edit flood, direction, [set_top(500, 0, -meter)]) < 0.1
}

test "a prop slides along a wall that it can't pass" {
  // The stream runs toward the far corner, over a rail that's higher than the prop's keel.
  var street = pool(20, 6, 300_000)
  street.openings = [
    opening_at(:inlet, 0, 2 * meter),
    Opening { ..opening_at(:drain, 19, 2 * meter), row: 5 },
  ]
  street.barriers = [barrier((0, 1), (20, 1), 200_000)]
  street.props = [Prop { x: 150_000, y: 75_000, size_x: 50_000, size_y: 50_000, draft: 280_000 }]
  direction = each(Direction.all)
  var flood = street.flood_along(direction)
  pose = flood.run(30).props[0]
  expect place_along(pose, direction) > 220_000
  expect place_along(pose, other_than(direction)) == 75_000
}

test "a prop stops at the grid's edge" {
  direction = each(Direction.all)
  var flood =
    Street { ..stream(), props: [crate(5_500_000, 300_000, 50_000)] }.flood_along(direction)
  expect 5_840_000 < place_along(flood.run(300).props[0], direction) <= 5_850_000
}

test "falling water strands a prop on the highest thing under it" {
  var street = Street { ..Street(2, 1), water: [300_000, 300_000] }
  street.props = [crate(100_000, 200_000, 50_000)]
  street.barriers = [barrier((1, 0), (1, 1), 120_000)]
  street.openings = [opening_at(:drain, 0, meter), opening_at(:drain, 1, meter)]
  var flood = street.flood()
  expect flood.frame().props[0].z == 250_000
  expect flood.run(50).props == [Pose { x: 100_000, y: 50_000, z: 120_000, is_afloat: false }]
}

test "a prop rests on what's under any part of its footprint, and on nothing beside it" {
  (size_x, size_y) = each((300_000, 100_000), (100_000, 300_000), (300_001, 100_002))
  (column, row) = (each(0..5), each(0..5))
  var street = Street(5, 5)
  street.ground[row * 5 + column] = 7000
  street.props = [Prop { x: 250_000, y: 250_000, size_x, size_y, draft: 1 }]

  // An odd micrometer goes on the far side.
  is_under = match size_x {
    300_000 => 1 <= column <= 3 and row == 2
    100_000 => column == 2 and 1 <= row <= 3
    else => 1 <= column <= 4 and 1 <= row <= 3
  }

  z = if is_under { 7000 } else { 0 }
  expect street.flood().frame().props == [Pose { x: 250_000, y: 250_000, z, is_afloat: false }]
}

test "a barrier that's raised under a prop lifts it, and one along its side doesn't" {
  line = each(1, 2, 3)
  var street = Street { ..Street(4, 4), barriers: [barrier((0, line), (4, line), 0)] }
  street.props = [Prop { x: 200_000, y: 200_000, size_x: 200_000, size_y: 200_000, draft: 1 }]
  var flood = street.flood_along(each(Direction.all))
  expect flood.run(1, [set_top(0, 0, 7000)]).props[0].z == if line == 2 { 7000 } else { 0 }
}

test "a mark holds a move, which goes on without its cue" {
  var flood = tank(0, 100 * meter)
  sheet = [set_level(0, 0, meter, 100)]
  _ = flood.run(30, sheet)
  mark = flood.mark()
  first_take = flood.record(90, sheet)
  expect first_take[35].number == 65 and stands_at(first_take[35], 650_000)

  flood.restore(mark)
  expect flood.record(90) == first_take
}

test "a tow takes a prop straight to its spot, and holds it there" {
  var flood = pool_with_bin().flood()
  poses = flood.track(500, [set_tow(10, 0, (5 * meter, 6 * meter), meter)])
  expect place_of(poses[10]) == (2 * meter, 2 * meter)
  expect place_of(poses[11]) == (2_012_000, 2_016_000)
  expect distance_from(poses[135], (3_500_000, 4 * meter)) <= 10_000.0
  expect poses[260..].all(pose => place_of(pose) == (5 * meter, 6 * meter))
  expect poses.all(pose => pose.z == 920_000)
}

test "a tow cue replaces a tow, and the later of two wins" {
  var flood = pool_with_bin().flood()
  poses = flood.track(300, [
    set_tow(10, 0, (5 * meter, 6 * meter), meter),
    set_tow(135, 0, (9 * meter, 7 * meter), 5 * meter),
    set_tow(135, 0, (3_500_000, meter), 2 * meter),
  ])

  expect distance_from(poses[185], (3_500_000, 2 * meter)) <= 20_000.0
  expect poses[215..].all(pose => place_of(pose) == (3_500_000, meter))
}

test "a towed prop rises with the tide" {
  var flood =
    Street { ..pool_with_bin(), openings: [tide_over(100, 80, meter, 10 * meter)] }.flood()
  sheet = [set_level(0, 0, 2 * meter, 100), set_tow(0, 0, (6 * meter, 2 * meter), 2 * meter)]
  poses = flood.track(150, sheet)
  expect distance_from(poses[50], (4 * meter, 2 * meter)) <= 10_000.0 and poses[50].z == 1_420_000
  expect poses[105..].all(pose => (pose.x, pose.y, pose.z) == (6 * meter, 2 * meter, 1_920_000))
}

test "a mark holds a tow, which goes on without its cue, but not one that's yet to begin" {
  var flood = pool_with_bin().flood()
  sheet = [set_tow(10, 0, (5 * meter, 6 * meter), meter)]
  _ = flood.run_to(5, sheet)
  early = flood.mark()
  _ = flood.run_to(100, sheet)
  middle = flood.mark()
  first_take = flood.record(200, sheet)

  flood.restore(middle)
  expect flood.record(200) == first_take

  flood.restore(early)
  expect flood.track(295).all(pose => place_of(pose) == (2 * meter, 2 * meter))
}

test "a spot can be in the grid's corner, and one with a speed of 0 can be anywhere" {
  var flood = pool_with_bin().flood()
  sheet = [set_tow(0, 0, (300_000, 300_000), 5 * meter), set_tow(40, 0, (-1, -1), 0)]
  expect flood.track(50, sheet)[30..].all(pose => place_of(pose) == (300_000, 300_000))
}

// A tow to a place along an axis, for a prop that's `across` from the grid's side.
fn tow_along(
  direction: Direction,
  frame: Int,
  place: Int,
  speed: Int,
  across: Int = 50_000,
) -> Cue {
  set_tow(frame, 0, if direction == :x { (place, across) } else { (across, place) }, speed)
}

test "a cue tows the prop that it names, even against the stream, and no other" {
  named = each(0, 1)
  props = [crate(meter, 200_000, 50_000), crate(3 * meter, 200_000, 50_000)]
  var flood = Street { ..stream(), props }.flood(), uncued = Street { ..stream(), props }.flood()
  spot = (props[named].x - 500_000, 50_000)
  poses = flood.run(100, [set_tow(0, named, spot, meter)]).props
  expect place_of(poses[named]) == spot
  expect poses[1 - named] == uncued.run(100).props[1 - named]
}

test "a prop that's let go picks up the current from rest, on its way or on its spot" {
  (direction, speed) = (each(Direction.all), each(100_000, 5 * meter))
  var flood = railed_stream(direction)
  sheet = [
    set_top(3000, 0, 0),
    tow_along(direction, 3050, 500_000, speed, across: 100_000),
    tow_along(direction, 3060, -1, 0),
  ]

  _ = flood.run(60, sheet)
  for frame in 0..50 {
    expected = 1.0 - (-(F64(frame) + 0.5) / 25.0).exp()
    expect pace_of_prop(edit flood, direction, sheet).is_near(expected, 0.03)
  }
}

test "letting go of a free prop does nothing, even after a tow cue on the same frame" {
  street = Street { ..stream(), props: [crate(meter, 200_000, 50_000)] }
  var flood = street.flood(), uncued = street.flood()
  (tow, let_go) = (tow_along(:x, 100, 500_000, meter), tow_along(:x, 100, 500_000, 0))
  sheet: List<Cue> = if each(true, false) { [tow, let_go] } else { [let_go] }
  expect flood.track(150, sheet) == uncued.track(150)
}

test "a towed prop waits for the water to lift it, and again while it's stranded" {
  direction = each(Direction.all)
  var flood = Street {
    ..pool(20, 1, 49_999),
    openings: [tide_over(20, 1, 49_999, 100 * meter)],
    props: [crate(200_000, 100_000, 50_000)],
  }.flood_along(direction)

  poses = flood.track(120, [
    tow_along(direction, 0, 1_200_000, meter),
    set_level(20, 0, 50_000, 1),
    set_level(30, 0, 0, 1),
    set_level(60, 0, 100_000, 1),
  ])

  for number, pose in poses {
    frames_afloat = (number - 20).clamp(0, 10) + (number - 60).clamp(0, 40)
    expect place_along(pose, direction) == 200_000 + 20_000 * frames_afloat
  }
}

test "a gate stops a towed prop, which goes on at its own speed when that opens" {
  direction = each(Direction.all)
  var street = pool(20, 1, 300_000, [crate(150_000, 100_000, 50_000)])
  street.barriers = [barrier((10, 0), (10, 1), 250_001)]
  var flood = street.flood_along(direction)
  poses = flood.track(150, [tow_along(direction, 0, 1_550_000, meter), set_top(100, 0, 250_000)])
  for number, pose in poses {
    frames_free = min(number, 40) + (number - 100).clamp(0, 30)
    expect place_along(pose, direction) == 150_000 + 20_000 * frames_free
  }
}

test "a towed prop slides off the end of a wall, and then heads for its spot" {
  var street = pool(20, 20, 300_000, [Prop { ..crate(850_000, 100_000, 50_000), y: 150_000 }])
  street.barriers = [barrier((10, 0), (10, 8), meter)]
  var flood = street.flood()
  poses = flood.track(150, [set_tow(0, 0, (1_800_000, 1_800_000), meter)])
  expect poses.all(pose => pose.x <= 950_000 or pose.y >= 850_000)
  expect place_of(poses[150]) == (1_800_000, 1_800_000)
}

test "a sliding tow gets into a lane that has less room to spare than a step" {
  direction = each(Direction.all)
  var street = pool(30, 3, 300_000)
  street.props = [Prop { x: 150_000, y: 52_500, size_x: 100_000, size_y: 98_000, draft: 50_000 }]
  street.barriers = [barrier((2, 0), (2, 1), meter), barrier((0, 2), (5, 2), meter)]
  var flood = street.flood_along(direction)
  poses = flood.track(160, [tow_along(direction, 0, 2_900_000, meter, across: 250_000)])
  expect place_along(poses[160], direction) == 2_900_000
}

test "a tow that slides into a corner waits there, and goes on when the gates open" {
  var flood = corner()
  poses = flood.track(750, corner_sheet)
  stuck = poses[215]
  expect 4_690_000 <= stuck.x <= 4_700_000 and 4_690_000 <= stuck.y <= 4_700_000
  expect poses[215..=500].all(pose => pose == stuck)
  expect poses[680..].all(pose => place_of(pose) == (8 * meter, 6 * meter))
}

test "a mark holds a tow in the middle of a slide, but not the cues that would free it" {
  var flood = corner()
  _ = flood.run_to(185, corner_sheet)
  mark = flood.mark()
  first_take = flood.track(500 - 185, corner_sheet)
  expect place_of(first_take[1]) == (first_take[0].x, first_take[0].y + 20_000)

  flood.restore(mark)
  expect flood.track(500 - 185) == first_take
  expect flood.run_to(750).props[0] == first_take[500 - 185]
}

test "of two props that are towed to one spot, the second stops against the first" {
  props = [crate(150_000, 100_000, 50_000), crate(1_500_000, 100_000, 50_000)]
  var flood = pool(20, 1, 300_000, props).flood()
  spot = (1_200_000, 50_000)
  poses = flood.run(100, [set_tow(0, 0, spot, meter), set_tow(0, 1, spot, meter)]).props
  expect (poses[0].x, poses[1].x) == (1_100_000, 1_200_000)
}

test "a prop of an odd size can be towed right up to the grid's edges, and no further" {
  plank = Prop { x: 250_000, y: 250_000, size_x: 100_001, size_y: 3, draft: 50_000 }
  var flood = pool(5, 5, 300_000, [plank]).flood()
  off_grid = each((49_999, 1), (50_000, 0), (450_000, 499_998), (449_999, 499_999))
  expect flood.advance([set_tow(0, 0, off_grid, meter)]) fails :bad_cue(0)
  for number, spot in [(50_000, 1), (449_999, 499_998)] {
    expect place_of(flood.run(10, [set_tow(10 * number, 0, spot, 5 * meter)]).props[0]) == spot
  }
}

test "the slowest tow goes a micrometer a second" {
  (direction, sign) = (each(Direction.all), each(1, -1))
  var flood = pool(3, 1, 300_000, [crate(150_000, 100_000, 50_000)]).flood_along(direction)
  sheet = [tow_along(direction, 0, 150_000 + 3 * sign, 1)]
  for gone in [1, 2, 3, 3] {
    expect place_along(flood.run(50, sheet).props[0], direction) == 150_000 + gone * sign
  }
}

test "a tow keeps to a plain straight line, at any speed, cell size and frame rate" (
  from: (Thousandths, Thousandths),
  to: (Thousandths, Thousandths),
  speed: Speed,
) {
  (cell_size, frames, seconds) =
    each((1000, 1000, 1), (100_000, 60_000, 1001), (100_000, 1_000_000, 1), (1000 * meter, 1, 1))

  // Some of these trips are short enough to end, however little a frame goes.
  scale = max(1, cell_size / 500 / 10.pow(Sim.below(5)))
  start = (from.0 * scale, from.1 * scale)
  spot = (to.0 * scale, to.1 * scale)
  var flood = Street {
    ..pool(3, 3, 300_000),
    cell_size,
    frame_rate: FrameRate { frames, seconds },
    props: [Prop { x: start.0, y: start.1, size_x: 1, size_y: 1, draft: 1 }],
  }.flood()

  poses = flood.track(30, [set_tow(0, 0, spot, speed)])
  length = distance_from(poses[0], spot)
  for number, pose in poses {
    gone = F64(speed * number * seconds) / F64(frames)
    if gone >= length + 1.0 or length == 0.0 {
      expect place_of(pose) == spot
    } else {
      share = min(gone / length, 1.0)
      expect F64(pose.x).is_near(F64(start.0) + F64(spot.0 - start.0) * share, 2.0)
      expect F64(pose.y).is_near(F64(start.1) + F64(spot.1 - start.1) * share, 2.0)
    }
  }
}

type Obstacle = barrier | curb | prop

test "a blocked tow slides at its whole speed until it's level with its spot" (
  obstacle: Obstacle,
  direction: Direction,
  is_backward: Bool,
  places: (Thousandths, Thousandths),
  speed: Speed,
) {
  (cell_size, frames) = each((1000, 1000), (100_000, 60), (100_000, 1_000_000), (1000 * meter, 1))

  // The prop is a speck that touches column 2, which is shut off. Its spot is on the other side.
  scale = max(1, cell_size / 500 / 10.pow(Sim.below(5)))
  (start, end) = (places.0 * scale, places.1 * scale)
  (x, spot_x) = if is_backward { (3 * cell_size, 0) } else { (2 * cell_size - 1, 4 * cell_size) }
  var street = Street { ..pool(5, 3, 300_000), cell_size }
  street.frame_rate.frames = frames
  street.props = [Prop { x, y: start, size_x: 1, size_y: 1, draft: 1 }]
  match obstacle {
    :barrier => street.barriers = [2, 3].map(column => barrier((column, 0), (column, 3), meter))
    :curb => for cell in [2, 7, 12] { (street.ground[cell], street.water[cell]) = (1_000_000, 0) }
    :prop => street.props.push(Prop {
      x: 5 * cell_size / 2,
      y: 3 * cell_size / 2,
      size_x: cell_size,
      size_y: 3 * cell_size,
      draft: meter,
    })
  }

  var flood = street.flood_along(direction)
  for number, pose in flood.track(30, [tow_along(direction, 0, spot_x, speed, across: end)]) {
    gone = F64(speed * number) / F64(frames)
    slid = (place_along(pose, other_than(direction)) - start) * if end < start { -1 } else { 1 }
    expect place_along(pose, direction) == x
    expect if gone >= F64((end - start).abs() + 2) {
      slid == (end - start).abs()
    } else {
      F64(slid).is_near(min(gone, F64((end - start).abs())), 2.0)
    }
  }
}

test "the same cues from a mark give the same take" (
  lead_in: Script,
  script: Script,
  other: Script,
) {
  var flood = busy_street().flood()
  _ = flood.run(lead_in.size, sheet_for(lead_in, 0))
  mark = flood.mark()
  first_take = flood.record(25, sheet_for(script, lead_in.size))

  flood.restore(mark)
  _ = flood.record(25, sheet_for(other, lead_in.size))

  flood.restore(mark)
  expect flood.record(25, sheet_for(script, lead_in.size)) == first_take
}

test "marks can be restored in any order, and in another flood" {
  var flood = busy_street().flood(), other = Street(1, 1).flood()
  start = flood.mark()
  middle_frame = flood.run(10)
  middle = flood.mark()
  end_frame = flood.run(10)

  flood.restore(start)
  expect flood.frame() == busy_street().flood().frame()
  flood.restore(middle)
  expect flood.frame() == middle_frame
  other.restore(middle)
  expect other.run(10) == end_frame
}

test "whatever the cues, no towed prop gets further from its spot or goes past it" (
  script: Script,
) {
  var flood = busy_street().flood()
  sheet = sheet_for(script, 0)
  frames = flood.record(25, sheet)
  var tows = List.filled(2, TowChange { prop: 0, x: 0, y: 0, speed: 0 })
  for number in 0..frames.size - 1 {
    for cue in sheet {
      if cue.frame == number and cue.action is :set_tow(change) { tows[change.prop] = change }
    }

    for prop, tow in tows {
      if tow.speed == 0 { continue }
      (was, now) = (frames[number].props[prop], frames[number + 1].props[prop])
      expect distance_from(now, (tow.x, tow.y)) <= distance_from(was, (tow.x, tow.y))
      expect (tow.x - was.x) * (tow.x - now.x) >= 0 and (tow.y - was.y) * (tow.y - now.y) >= 0
      expect distance_from(now, place_of(was)) <= F64(tow.speed) * 1001.0 / 60_000.0 + 2.0
    }
  }
}

type Line = Int where 2 <= it <= 6

test "no surge carries a prop through a slanting fence, or into another prop" (
  near: Line,
  far: Line,
) {
  var street = Street { ..Street(8, 6), barriers: [barrier((near, 0), (far, 6), 10 * meter)] }
  street.water = List.filled_by(48, cell => if cell % 8 < 2 { i32(Sim.below(meter)) } else { 0 })
  size = 1 + Sim.below(190_000)
  street.props = List.filled_by(3, i => Prop {
    x: 100_000,
    y: 100_000 + i * 200_000,
    size_x: size,
    size_y: size,
    draft: 1000,
  })

  var flood = street.flood()
  for frame in flood.record(25) {
    for i, pose in frame.props {
      // The center of the prop's cell is on the near side of the fence's line.
      (column, row) = (pose.x / 100_000, pose.y / 100_000)
      expect 6 * (2 * column + 1) <= 12 * near + (far - near) * (2 * row + 1)
      expect pose.z < 10 * meter
      for other in frame.props[..i] {
        expect max((pose.x - other.x).abs(), (pose.y - other.y).abs()) >= size
      }
    }
  }
}
