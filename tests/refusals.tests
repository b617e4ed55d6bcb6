// Bad scenes and bad cues.

import /floodwater { meter }
import /src/openings { Opening }
import /src/pace { FrameRate }
import /src/props { Prop }
import ./support/scenes { pool_with_bin, tank }
import ./support/streets {
  Street, barrier, crate, opening_at, set_level, set_rate, set_top, set_tow, tide_over,
}

test "a scene that's out of range is refused" {
  street = Street(2, 1)
  expect Street { ..street, columns: each(0, -1, 65_536) }.flood() fails :bad_grid_size
  expect Street { ..street, rows: Int.max_value() }.flood() fails :bad_grid_size
  expect Street { ..street, cell_size: each(999, 1000 * meter + 1) }.flood() fails :bad_cell_size
  expect Street { ..street, ground: [0] }.flood() fails :wrong_ground_count
  expect Street { ..street, water: [0, 0, 0] }.flood() fails :wrong_water_count
  expect Street { ..street, ground: [0, -1_000_000_001] }.flood() fails :bad_ground(1)
  expect Street { ..street, water: [each(-1, 1_000_000_001), 0] }.flood() fails :bad_water(0)
  expect Street { ..street, water: [0, -1] }.flood() fails :bad_water(1)
}

test "a frame rate that's out of range is refused" {
  (frames, seconds) = each((0, 0), (50, 0), (1, 2), (1_000_001, 1))
  expect Street {
    ..Street(1, 1),
    frame_rate: FrameRate { frames, seconds },
  }.flood() fails :bad_frame_rate
}

test "an opening that's off the grid or out of range is refused" {
  good = Opening { kind: :drain, column: 1, row: 1, columns: 2, rows: 1, rate: 0 }
  bad = each(
    Opening { ..good, column: 2 },
    Opening { ..good, row: -1 },
    Opening { ..good, columns: 0 },
    Opening { ..good, rows: Int.max_value() },
    Opening { ..good, rate: -1 },
  )

  expect Street { ..Street(3, 2), openings: [good, bad] }.flood() fails :bad_opening(1)
}

test "openings whose water couldn't be counted are refused" {
  rain = Opening { kind: :inlet, column: 0, row: 0, columns: 512, rows: 512, rate: 1 }
  expect Street {
    ..Street(512, 512),
    openings: List.filled(16_385, rain),
  }.flood() fails :too_many_openings
}

test "a tide that starts out of range is refused, and other openings ignore their levels" {
  level = each(1000 * meter + 1, -1000 * meter - 1, Int.min_value())
  expect tank(level, meter) fails :bad_opening(0)

  opening = Opening { ..opening_at(each(:inlet, :drain), 0, 1000), level }
  var flood = Street { ..Street(1, 1), water: [50], openings: [opening] }.flood()
  expect flood.run(1).total == if opening.kind == :inlet { 70 } else { 30 }
}

test "a barrier that's off the grid or out of range is refused" {
  bad = each(
    barrier((0, 0), (4, 0), 0),
    barrier((0, -1), (0, 1), 0),
    barrier((0, 0), (1, 1), 1000 * meter + 1),
  )
  expect Street { ..Street(3, 2), barriers: [bad] }.flood() fails :bad_barrier(0)
  good = barrier((0, 0), (3, 2), 0)
  expect Street { ..Street(3, 2), barriers: [good, bad] }.flood() fails :bad_barrier(1)

  var flood = Street { ..Street(3, 2), barriers: [good] }.flood()
  expect flood.advance([set_top(0, 0, Int.min_value())]) fails :bad_cue(0)
}

test "a prop that's off the grid or out of range is refused" {
  bad = each(
    crate(49_999, 100_000, 1),
    crate(250_001, 100_000, 1),
    crate(Int.min_value(), 10, 1),
    crate(100_000, 0, 1),
    crate(100_000, 10, 0),
  )

  expect Street {
    ..Street(3, 1),
    props: [crate(250_000, 100_000, 1), bad],
  }.flood() fails :bad_prop(1)
}

fn Street.refusal(self) -> Text {
  _ = @flood() catch problem { return problem.message() }
  "it wasn't refused"
}

test "a scene with many faults is refused for the first, in the order of its fields" {
  var street = Street {
    columns: 3,
    rows: 3,
    cell_size: 999,
    frame_rate: FrameRate { frames: 0, seconds: 1 },
    ground: List.filled(8, i32(0)),
    water: List.filled(8, i32(0)),
    openings: [opening_at(:inlet, 3, 0)],
    barriers: [barrier((0, 0), (4, 0), meter)],
    props: [Prop { x: 0, y: 0, size_x: 100_000, size_y: 100_000, draft: 1 }],
  }

  expect street.refusal().starts_with("a cell has")
  street.cell_size = meter / 10
  expect street.refusal().starts_with("the frame rate")
  street.frame_rate.frames = 50
  expect street.refusal().starts_with("the ground needs")
  street.ground.push(0)
  expect street.refusal().starts_with("the water needs")
  street.water.push(0)
  expect street.refusal().starts_with("opening 0")
  street.openings[0].column = 2
  expect street.refusal().starts_with("barrier 0")
  street.barriers[0].to.column = 3
  expect street.refusal().starts_with("prop 0")
  (street.props[0].x, street.props[0].y) = (50_000, 50_000)
  expect street.flood() succeeds
}

test "a bad cue is refused before it's due, and the good ones beside it don't play" {
  var flood = Street { ..Street(1, 1), openings: [opening_at(:inlet, 0, 0)] }.flood()
  bad = each(
    set_rate(9, 1, 0),
    set_rate(9, -1, 0),
    set_rate(9, 0, -1),
    set_rate(9, 0, 1000 * meter + 1),
    set_rate(-1, 0, 0),
    set_top(9, 0, 0),
  )

  expect flood.advance([set_rate(0, 0, 5000), bad]) fails :bad_cue(1)
  frame = flood.run(1)
  expect (frame.number, frame.total) == (1, 0)
}

test "a bad level cue is refused before it's due, and changes nothing" {
  openings = [tide_over(1, 1, 0, meter), opening_at(:inlet, 0, 0), opening_at(:drain, 0, 0)]
  var flood = Street { ..Street(1, 1), openings }.flood()
  bad = each(
    set_level(9, 1, 0, 1),
    set_level(9, 2, 0, 1),
    set_level(9, 3, 0, 1),
    set_level(9, -1, 0, 1),
    set_level(9, 0, 0, 0),
    set_level(9, 0, 0, 1_000_001),
    set_level(9, 0, 1000 * meter + 1, 1),
    set_level(9, 0, -1000 * meter - 1, 1),
    set_level(-1, 0, 0, 1),
  )

  _ = flood.run(1, [set_level(0, 0, 1000, 10)])
  before = flood.frame()
  expect flood.advance([set_level(1, 0, meter, 1), bad]) fails :bad_cue(1)
  expect flood.frame() == before
  expect flood.run(1).levels == [200, 0, 0]
}

test "a bad tow cue is refused before it's due, and changes nothing" {
  var flood = pool_with_bin().flood()
  spot = (5 * meter, 6 * meter)
  bad = each(
    set_tow(9, 1, spot, meter),
    set_tow(9, 1, spot, 0),
    set_tow(9, -1, spot, meter),
    set_tow(-1, 0, spot, meter),
    set_tow(9, 0, spot, -1),
    set_tow(9, 0, spot, 5 * meter + 1),
    set_tow(9, 0, (299_999, 2 * meter), meter),
    set_tow(9, 0, (2 * meter, 7_700_001), meter),
    set_tow(9, 0, (Int.max_value(), Int.min_value()), meter),
  )

  before = flood.frame()
  expect flood.advance([set_tow(0, 0, spot, meter), bad]) fails :bad_cue(1)
  expect flood.frame() == before
  expect flood.run(1).props == before.props
}
