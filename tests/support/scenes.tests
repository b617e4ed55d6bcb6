// The scenes that more than one topic uses.

import /floodwater { Frame, meter }
import /src/cues { Cue }
import /src/openings { Opening }
import /src/pace { FrameRate }
import /src/props { Prop }
import /src/water { Direction }
import ./streets {
  Street, TestFlood, barrier, bin_at, crate, opening_at, place_along, pool, set_top, set_tow,
  tide_over,
}

// A channel that's 6 m long and 30 cm deep, with a steady stream along it.
pub fn stream() -> Street {
  Street {
    ..pool(60, 1, 300_000),
    openings: [opening_at(:inlet, 0, meter), opening_at(:drain, 59, meter)],
  }
}

// A steady stream that's two cells wide, with a prop that's stranded on a rail down its middle.
// Moving the rail doesn't disturb the water.
pub fn railed_stream(direction: Direction, cell_size: Int = meter / 10) -> TestFlood {
  cells = 2 * meter / cell_size
  inlet = Opening { ..opening_at(:inlet, 0, meter * 100_000 / cell_size), rows: 2 }
  var flood = Street {
    ..pool(cells, 2, 300_000),
    cell_size,
    openings: [inlet, Opening { ..inlet, kind: :drain, column: cells - 1 }],
    barriers: [barrier((0, 1), (cells, 1), meter)],
    props: [Prop { x: 600_000, y: cell_size, size_x: 50_000, size_y: 50_000, draft: 50_000 }],
  }.flood_along(direction)

  _ = flood.run(3000)
  flood
}

// Returns the first prop's speed in the next frame, as a share of the stream's third of a meter a
// second.
pub fn pace_of_prop(edit flood: TestFlood, direction: Direction, sheet: [Cue] = []) -> F64 {
  start = place_along(flood.frame().props[0], direction)
  F64((place_along(flood.run(1, sheet).props[0], direction) - start) * 50 * 3) / F64(meter)
}

// Ten by ten dry cells, all under one tide.
pub fn tank(level: Int, rate: Int) -> TestFlood {
  Street { ..Street(10, 10), openings: [tide_over(10, 10, level, rate)] }.flood()
}

// Whether the tank's level and all its depths are at one height.
pub fn stands_at(frame: Frame, level: Int) -> Bool {
  frame.levels.size == 1 and frame.levels[0] == level and frame.depth.all(depth => depth == level)
}

// It's ten meters by eight.
pub fn pool_with_bin() -> Street { pool(100, 80, meter, [bin_at(2 * meter, 2 * meter)]) }

// The bin's pool, with two gates that meet at (5 m, 5 m) and shut the bin in.
pub fn corner() -> TestFlood {
  barriers = [barrier((50, 0), (50, 50), 2 * meter), barrier((0, 50), (50, 50), 2 * meter)]
  Street { ..pool_with_bin(), barriers }.flood()
}

// Tows the bin toward a spot beyond the gates, which open at frame 500.
pub const corner_sheet: List<Cue> = [
  set_tow(0, 0, (8 * meter, 6 * meter), meter),
  set_top(500, 0, 0),
  set_top(500, 1, 0),
]

// A small street that has one of everything, with rates that leave remainders.
pub fn busy_street() -> Street {
  Street {
    ..Street(6, 3),
    frame_rate: FrameRate { frames: 60_000, seconds: 1001 },
    ground: List.filled_by(18, cell => i32(cell * 7919 % 5 * 10_000)),
    water: List.filled_by(18, cell => if cell % 6 < 2 { 300_000 } else { 0 }),
    openings: [
      opening_at(:inlet, 0, 333_337),
      opening_at(:drain, 5, 77_777),
      Opening { ..tide_over(3, 2, 100_000, 55_555), column: 1, row: 1 },
    ],
    barriers: [barrier((3, 0), (4, 3), 120_000)],
    props: [crate(150_000, 80_000, 20_000), crate(450_000, 30_000, 5000)],
  }
}
