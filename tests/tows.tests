// How a tow moves a prop, what holds it up, and how it ends.

import sim
import /floodwater { meter }
import /src/cues { Cue, TowChange }
import /src/pace { FrameRate }
import /src/props { Prop }
import /src/tows { Speed }
import /src/water { Direction }
import ./support/drawn { Script, Thousandths, sheet_for }
import ./support/scenes {
  busy_street, corner, corner_sheet, pace_of_prop, pool_with_bin, railed_stream, stream,
}
import ./support/streets {
  Street, barrier, crate, distance_from, other_than, place_along, place_of, pool, set_level,
  set_top, set_tow, tide_over,
}

// A tow to a place along an axis, for a prop that's `across` from the grid's side.
fn tow_along(
  direction: Direction,
  frame: Int,
  place: Int,
  speed: Int,
  across: Int = 50_000,
) -> Cue {
  set_tow(frame, 0, if direction == :x { (place, across) } else { (across, place) }, speed)
}

test "a tow takes a prop straight to its spot, and holds it there" {
  var flood = pool_with_bin().flood()
  poses = flood.track(500, [set_tow(10, 0, (5 * meter, 6 * meter), meter)])
  expect place_of(poses[10]) == (2 * meter, 2 * meter)
  expect place_of(poses[11]) == (2_012_000, 2_016_000)
  expect distance_from(poses[135], (3_500_000, 4 * meter)) <= 10_000.0
  expect poses[260..].all(pose => place_of(pose) == (5 * meter, 6 * meter))
  expect poses.all(pose => pose.z == 920_000)
}

test "a tow cue replaces a tow, and the later of two wins" {
  var flood = pool_with_bin().flood()
  poses = flood.track(300, [
    set_tow(10, 0, (5 * meter, 6 * meter), meter),
    set_tow(135, 0, (9 * meter, 7 * meter), 5 * meter),
    set_tow(135, 0, (3_500_000, meter), 2 * meter),
  ])

  expect distance_from(poses[185], (3_500_000, 2 * meter)) <= 20_000.0
  expect poses[215..].all(pose => place_of(pose) == (3_500_000, meter))
}

test "a cue tows the prop that it names, even against the stream, and no other" {
  named = each(0, 1)
  props = [crate(meter, 200_000, 50_000), crate(3 * meter, 200_000, 50_000)]
  var flood = Street { ..stream(), props }.flood(), uncued = Street { ..stream(), props }.flood()
  spot = (props[named].x - 500_000, 50_000)
  poses = flood.run(100, [set_tow(0, named, spot, meter)]).props
  expect place_of(poses[named]) == spot
  expect poses[1 - named] == uncued.run(100).props[1 - named]
}

test "a towed prop rises with the tide" {
  var flood =
    Street { ..pool_with_bin(), openings: [tide_over(100, 80, meter, 10 * meter)] }.flood()
  sheet = [set_level(0, 0, 2 * meter, 100), set_tow(0, 0, (6 * meter, 2 * meter), 2 * meter)]
  poses = flood.track(150, sheet)
  expect distance_from(poses[50], (4 * meter, 2 * meter)) <= 10_000.0 and poses[50].z == 1_420_000
  expect poses[105..].all(pose => (pose.x, pose.y, pose.z) == (6 * meter, 2 * meter, 1_920_000))
}

test "a spot can be in the grid's corner, and one with a speed of 0 can be anywhere" {
  var flood = pool_with_bin().flood()
  sheet = [set_tow(0, 0, (300_000, 300_000), 5 * meter), set_tow(40, 0, (-1, -1), 0)]
  expect flood.track(50, sheet)[30..].all(pose => place_of(pose) == (300_000, 300_000))
}

test "a prop of an odd size can be towed right up to the grid's edges, and no further" {
  plank = Prop { x: 250_000, y: 250_000, size_x: 100_001, size_y: 3, draft: 50_000 }
  var flood = pool(5, 5, 300_000, [plank]).flood()
  off_grid = each((49_999, 1), (50_000, 0), (450_000, 499_998), (449_999, 499_999))
  expect flood.advance([set_tow(0, 0, off_grid, meter)]) fails :bad_cue(0)
  for number, spot in [(50_000, 1), (449_999, 499_998)] {
    expect place_of(flood.run(10, [set_tow(10 * number, 0, spot, 5 * meter)]).props[0]) == spot
  }
}

test "the slowest tow goes a micrometer a second" {
  (direction, sign) = (each(Direction.all), each(1, -1))
  var flood = pool(3, 1, 300_000, [crate(150_000, 100_000, 50_000)]).flood_along(direction)
  sheet = [tow_along(direction, 0, 150_000 + 3 * sign, 1)]
  for gone in [1, 2, 3, 3] {
    expect place_along(flood.run(50, sheet).props[0], direction) == 150_000 + gone * sign
  }
}

test "a tow keeps to a plain straight line, at any speed, cell size and frame rate" (
  from: (Thousandths, Thousandths),
  to: (Thousandths, Thousandths),
  speed: Speed,
) {
  (cell_size, frames, seconds) =
    each((1000, 1000, 1), (100_000, 60_000, 1001), (100_000, 1_000_000, 1), (1000 * meter, 1, 1))

  // Some of these trips are short enough to end, however little a frame goes.
  scale = max(1, cell_size / 500 / 10.pow(Sim.below(5)))
  start = (from.0 * scale, from.1 * scale)
  spot = (to.0 * scale, to.1 * scale)
  var flood = Street {
    ..pool(3, 3, 300_000),
    cell_size,
    frame_rate: FrameRate { frames, seconds },
    props: [Prop { x: start.0, y: start.1, size_x: 1, size_y: 1, draft: 1 }],
  }.flood()

  poses = flood.track(30, [set_tow(0, 0, spot, speed)])
  length = distance_from(poses[0], spot)
  for number, pose in poses {
    gone = F64(speed * number * seconds) / F64(frames)
    if gone >= length + 1.0 or length == 0.0 {
      expect place_of(pose) == spot
    } else {
      share = min(gone / length, 1.0)
      expect F64(pose.x).is_near(F64(start.0) + F64(spot.0 - start.0) * share, 2.0)
      expect F64(pose.y).is_near(F64(start.1) + F64(spot.1 - start.1) * share, 2.0)
    }
  }
}

test "a towed prop waits for the water to lift it, and again while it's stranded" {
  direction = each(Direction.all)
  var flood = Street {
    ..pool(20, 1, 49_999),
    openings: [tide_over(20, 1, 49_999, 100 * meter)],
    props: [crate(200_000, 100_000, 50_000)],
  }.flood_along(direction)

  poses = flood.track(120, [
    tow_along(direction, 0, 1_200_000, meter),
    set_level(20, 0, 50_000, 1),
    set_level(30, 0, 0, 1),
    set_level(60, 0, 100_000, 1),
  ])

  for number, pose in poses {
    frames_afloat = (number - 20).clamp(0, 10) + (number - 60).clamp(0, 40)
    expect place_along(pose, direction) == 200_000 + 20_000 * frames_afloat
  }
}

test "a gate stops a towed prop, which goes on at its own speed when that opens" {
  direction = each(Direction.all)
  var street = pool(20, 1, 300_000, [crate(150_000, 100_000, 50_000)])
  street.barriers = [barrier((10, 0), (10, 1), 250_001)]
  var flood = street.flood_along(direction)
  poses = flood.track(150, [tow_along(direction, 0, 1_550_000, meter), set_top(100, 0, 250_000)])
  for number, pose in poses {
    frames_free = min(number, 40) + (number - 100).clamp(0, 30)
    expect place_along(pose, direction) == 150_000 + 20_000 * frames_free
  }
}

test "of two props that are towed to one spot, the second stops against the first" {
  props = [crate(150_000, 100_000, 50_000), crate(1_500_000, 100_000, 50_000)]
  var flood = pool(20, 1, 300_000, props).flood()
  spot = (1_200_000, 50_000)
  poses = flood.run(100, [set_tow(0, 0, spot, meter), set_tow(0, 1, spot, meter)]).props
  expect (poses[0].x, poses[1].x) == (1_100_000, 1_200_000)
}

test "a towed prop slides off the end of a wall, and then heads for its spot" {
  var street = pool(20, 20, 300_000, [Prop { ..crate(850_000, 100_000, 50_000), y: 150_000 }])
  street.barriers = [barrier((10, 0), (10, 8), meter)]
  var flood = street.flood()
  poses = flood.track(150, [set_tow(0, 0, (1_800_000, 1_800_000), meter)])
  expect poses.all(pose => pose.x <= 950_000 or pose.y >= 850_000)
  expect place_of(poses[150]) == (1_800_000, 1_800_000)
}

test "a sliding tow gets into a lane that has less room to spare than a step" {
  direction = each(Direction.all)
  var street = pool(30, 3, 300_000)
  street.props = [Prop { x: 150_000, y: 52_500, size_x: 100_000, size_y: 98_000, draft: 50_000 }]
  street.barriers = [barrier((2, 0), (2, 1), meter), barrier((0, 2), (5, 2), meter)]
  var flood = street.flood_along(direction)
  poses = flood.track(160, [tow_along(direction, 0, 2_900_000, meter, across: 250_000)])
  expect place_along(poses[160], direction) == 2_900_000
}

test "a tow that slides into a corner waits there, and goes on when the gates open" {
  var flood = corner()
  poses = flood.track(750, corner_sheet)
  stuck = poses[215]
  expect 4_690_000 <= stuck.x <= 4_700_000 and 4_690_000 <= stuck.y <= 4_700_000
  expect poses[215..=500].all(pose => pose == stuck)
  expect poses[680..].all(pose => place_of(pose) == (8 * meter, 6 * meter))
}

type Obstacle = barrier | curb | prop

test "a blocked tow slides at its whole speed until it's level with its spot" (
  obstacle: Obstacle,
  direction: Direction,
  is_backward: Bool,
  places: (Thousandths, Thousandths),
  speed: Speed,
) {
  (cell_size, frames) = each((1000, 1000), (100_000, 60), (100_000, 1_000_000), (1000 * meter, 1))

  // The prop is a speck that touches column 2, which is shut off. Its spot is on the other side.
  scale = max(1, cell_size / 500 / 10.pow(Sim.below(5)))
  (start, end) = (places.0 * scale, places.1 * scale)
  (x, spot_x) = if is_backward { (3 * cell_size, 0) } else { (2 * cell_size - 1, 4 * cell_size) }
  var street = Street { ..pool(5, 3, 300_000), cell_size }
  street.frame_rate.frames = frames
  street.props = [Prop { x, y: start, size_x: 1, size_y: 1, draft: 1 }]
  match obstacle {
    :barrier => street.barriers = [2, 3].map(column => barrier((column, 0), (column, 3), meter))
    :curb => for cell in [2, 7, 12] { (street.ground[cell], street.water[cell]) = (1_000_000, 0) }
    :prop => street.props.push(Prop {
      x: 5 * cell_size / 2,
      y: 3 * cell_size / 2,
      size_x: cell_size,
      size_y: 3 * cell_size,
      draft: meter,
    })
  }

  var flood = street.flood_along(direction)
  for number, pose in flood.track(30, [tow_along(direction, 0, spot_x, speed, across: end)]) {
    gone = F64(speed * number) / F64(frames)
    slid = (place_along(pose, other_than(direction)) - start) * if end < start { -1 } else { 1 }
    expect place_along(pose, direction) == x
    expect if gone >= F64((end - start).abs() + 2) {
      slid == (end - start).abs()
    } else {
      F64(slid).is_near(min(gone, F64((end - start).abs())), 2.0)
    }
  }
}

test "whatever the cues, no towed prop gets further from its spot or goes past it" (
  script: Script,
) {
  var flood = busy_street().flood()
  sheet = sheet_for(script, 0)
  frames = flood.record(25, sheet)
  var tows = List.filled(2, TowChange { prop: 0, x: 0, y: 0, speed: 0 })
  for number in 0..frames.size - 1 {
    for cue in sheet {
      if cue.frame == number and cue.action is :set_tow(change) { tows[change.prop] = change }
    }

    for prop, tow in tows {
      if tow.speed == 0 { continue }
      (was, now) = (frames[number].props[prop], frames[number + 1].props[prop])
      expect distance_from(now, (tow.x, tow.y)) <= distance_from(was, (tow.x, tow.y))
      expect (tow.x - was.x) * (tow.x - now.x) >= 0 and (tow.y - was.y) * (tow.y - now.y) >= 0
      expect distance_from(now, place_of(was)) <= F64(tow.speed) * 1001.0 / 60_000.0 + 2.0
    }
  }
}

test "a prop that's let go picks up the current from rest, on its way or on its spot" {
  (direction, speed) = (each(Direction.all), each(100_000, 5 * meter))
  var flood = railed_stream(direction)
  sheet = [
    set_top(3000, 0, 0),
    tow_along(direction, 3050, 500_000, speed, across: 100_000),
    tow_along(direction, 3060, -1, 0),
  ]

  _ = flood.run(60, sheet)
  for frame in 0..50 {
    expected = 1.0 - (-(F64(frame) + 0.5) / 25.0).exp()
    expect pace_of_prop(edit flood, direction, sheet).is_near(expected, 0.03)
  }
}

test "letting go of a free prop does nothing, even after a tow cue on the same frame" {
  street = Street { ..stream(), props: [crate(meter, 200_000, 50_000)] }
  var flood = street.flood(), uncued = street.flood()
  (tow, let_go) = (tow_along(:x, 100, 500_000, meter), tow_along(:x, 100, 500_000, 0))
  sheet: List<Cue> = if each(true, false) { [tow, let_go] } else { [let_go] }
  expect flood.track(150, sheet) == uncued.track(150)
}
