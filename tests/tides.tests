// How a tide holds its level, and how a cue moves that.

import /floodwater { meter }
import /src/openings { Opening }
import /src/water { Direction }
import ./support/scenes { stands_at, tank }
import ./support/streets {
  Street, barrier, bin_at, opening_at, place_of, set_level, set_rate, tide_over,
}

test "a tide pours at its rate, and stops at its level" {
  var flood = tank(300_000, meter)
  tenth = flood.run(10)
  expect tenth.depth.all(depth => depth == 200_000) and tenth.poured == 2_000_000
  expect flood.run(5).depth.all(depth => depth == 300_000)
  for _ in 16..50 {
    frame = flood.run(1)
    expect frame.depth.all(depth => depth == 300_000) and (frame.poured, frame.drained) == (0, 0)
  }
}

test "a tide pours and drains at once, and dries a cell that's above its level" {
  var flood = Street {
    ..Street(3, 1),
    ground: [0, 0, 500_000],
    water: [100_000, 450_000, 50_000],
    barriers: [barrier((1, 0), (1, 1), 2 * meter), barrier((2, 0), (2, 1), 2 * meter)],
    openings: [tide_over(3, 1, 300_000, meter)],
  }.flood()

  first = flood.run(1)
  expect first.depth == [120_000, 430_000, 30_000]
  expect (first.poured, first.drained) == (20_000, 40_000)
  expect flood.run(9).depth == [300_000, 300_000, 0]
}

test "a tide fills a basin inside its rectangle, and leaves those outside it" {
  var street = Street { ..Street(7, 1), ground: [0, 900, -50, 900, 0, 900, 0] }
  street.water = [0, 0, 0, 0, 0, 0, 800]
  street.openings = [Opening { ..tide_over(4, 1, 500, meter), column: 1 }]
  var flood = street.flood_along(each(Direction.all))
  expect flood.run(10).depth == [0, 0, 550, 0, 500, 0, 800]
}

test "a tide stops at a full cell and at an empty one, however far off its level is" {
  most = 1000 * meter
  var deep = Street { ..Street(1, 1), ground: [-1_000_000_000], water: [999_999_995] }
  deep.openings = [tide_over(1, 1, most, most)]
  var rising = deep.flood()
  full = rising.run(1)
  expect (full.poured, full.drained, full.total) == (5, 0, most)

  var high = Street { ..Street(1, 1), ground: [1_000_000_000], water: [1_000_000_000] }
  high.openings = [tide_over(1, 1, -most, most)]
  var falling = high.flood()
  expect falling.run(1).drained == 20 * meter
  expect falling.run(50).total == 0
}

test "a rate cue opens a tide, and 0 shuts it" {
  var flood = Street { ..Street(1, 1), openings: [tide_over(1, 1, meter, 0)] }.flood()
  sheet = [set_rate(1, 0, 500), set_rate(3, 0, 0)]
  for expected in [0, 10, 10, 0, 0] { expect flood.run(1, sheet).poured == expected }
}

test "a tide and an inlet that overlap act in the scene's order" {
  (tide, inlet) = (tide_over(1, 1, 100, meter), opening_at(:inlet, 0, 1000))
  var tide_last = Street { ..Street(1, 1), openings: [inlet, tide] }.flood()
  var tide_first = Street { ..Street(1, 1), openings: [tide, inlet] }.flood()
  expect (tide_last.run(1).total, tide_first.run(1).total) == (100, 105)
}

test "a level moves evenly, and is rounded toward the old one" {
  var flood = tank(0, 100 * meter)
  sheet = [set_level(10, 0, meter, 3), set_level(20, 0, 0, 3)]
  for k, level in [0, 333_333, 666_666, meter] {
    expect stands_at(flood.run_to(10 + k, sheet), level)
  }

  for k, level in [meter, 666_667, 333_334, 0] {
    expect stands_at(flood.run_to(20 + k, sheet), level)
  }
}

test "a level cue replaces a move, the later of two wins, and a shut tide's level moves too" {
  rate = each(100 * meter, 0)
  var flood = tank(0, rate)
  sheet = [
    set_level(0, 0, meter, 100),
    set_level(40, 0, 5 * meter, 1),
    set_level(40, 0, 100_000, 10),
  ]
  for (number, level) in [(40, 400_000), (45, 250_000), (50, 100_000), (100, 100_000)] {
    frame = flood.run_to(number, sheet)
    expect if rate > 0 {
      stands_at(frame, level)
    } else {
      frame.levels[0] == level and frame.total == 0
    }
  }
}

test "a rate cue and a level cue on one frame both act, and a move of 1 frame acts at once" {
  var flood = tank(0, 0)
  sheet = [set_rate(0, 0, 100 * meter), set_level(0, 0, meter, 1)]
  expect stands_at(flood.run(1, if each(true, false) { sheet.reversed() } else { sheet }), meter)
}

test "the longest move, from the lowest level to the highest, rises 2 mm a frame" {
  var flood = Street { ..Street(1, 1), openings: [tide_over(1, 1, -1000 * meter, meter)] }.flood()
  sheet = [set_level(0, 0, 1000 * meter, 1_000_000), set_level(Int.max_value(), 0, 0, 1_000_000)]
  for k in 1..=100 {
    expect flood.run(1, sheet).levels[0] == -1000 * meter + 2000 * k
  }
}

type RiseFrames = Int where 1 <= it <= 60

test "a prop rises straight up under a tide whose rate keeps up in every step" (
  frames: RiseFrames,
) {
  // The level starts at the lowest ground, and rises by 1.2 m. A frame is four steps.
  var street = Street { ..Street(20, 6), props: [bin_at(meter, 300_000)] }
  street.ground = List.filled_by(120, cell => i32((19 - cell % 20) * 10_000))
  street.openings = [tide_over(20, 6, 0, 4 * 50 * 1_200_000.ceil_div(frames))]
  var flood = street.flood()
  poses = flood.track(100, [set_level(0, 0, 1_200_000, frames)])
  expect poses.all(pose => place_of(pose) == (meter, 300_000)) and poses[100].z == 1_120_000
}
