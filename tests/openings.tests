// Inlets and drains, and what all openings have in common.

import sim
import /floodwater { meter }
import /src/cues { Cue }
import /src/openings { Opening, OpeningKind }
import /src/pace { FrameRate }
import /src/water { Direction }
import ./support/drawn { DrawnCue, Few, Script, Setting, sheet_for }
import ./support/scenes { busy_street }
import ./support/streets { Street, barrier, opening_at, set_rate }

test "an inlet pours exactly its rate, however slow that is" {
  rate = each(1, 7, 123_457)
  var street = Street { ..Street(4, 3), cell_size: meter }
  street.frame_rate = FrameRate { frames: 30, seconds: 7 }
  street.openings = [Opening { kind: :inlet, column: 1, row: 1, columns: 3, rows: 2, rate }]
  var flood = street.flood()
  expect flood.run(30).total == 7 * 6 * rate
}

test "what an inlet pours in a frame's last step has yet to flow" {
  // In cells of 1 m, a frame is one step.
  openings = [opening_at(:inlet, 0, meter / 2)]
  var flood = Street { ..Street(2, 1), cell_size: meter, openings }.flood()
  frame = flood.run(1)
  expect frame.depth == [10_000, 0] and frame.poured == 10_000
  expect frame.current_x == [0.0, 0.0] and frame.current_y == [0.0, 0.0]
}

test "an opening covers only its own cells" {
  // The cells under it are a pit, which keeps what's poured there.
  var street = Street { ..Street(4, 3), ground: [9, 9, 9, 9, 9, 0, 0, 9, 9, 9, 9, 9] }
  street.openings = [Opening { kind: :inlet, column: 1, row: 1, columns: 2, rows: 1, rate: 200 }]
  var flood = street.flood()
  frame = flood.run(1)
  expect frame.depth == [0, 0, 0, 0, 0, 4, 4, 0, 0, 0, 0, 0]
  expect (frame.poured, frame.drained) == (8, 0)
}

test "a drain takes only what's there, and doesn't make up for it later" {
  var street = Street { ..Street(1, 1), water: [30] }
  street.openings = [opening_at(:inlet, 0, 0), opening_at(:drain, 0, 1000)]
  var flood = street.flood()
  expect [flood.run(1).drained, flood.run(1).drained, flood.run(1).drained] == [20, 10, 0]

  frame = flood.run(1, [set_rate(3, 0, 5000)])
  expect (frame.poured, frame.drained, frame.total) == (100, 20, 80)
}

test "an inlet stops at a full cell, and counts only what went in" {
  var street = Street { ..Street(1, 1), water: [999_999_995] }
  street.openings = [opening_at(:inlet, 0, 1000 * meter)]
  var flood = street.flood()
  frame = flood.run(1)
  expect (frame.poured, frame.total) == (5, 1000 * meter)
}

test "each cue plays on its frame, and of two on one frame the later wins" {
  var flood = Street { ..Street(1, 1), openings: [opening_at(:inlet, 0, 0)] }.flood()
  sheet = [
    set_rate(3, 0, 0),
    set_rate(1, 0, 5000),
    set_rate(Int.max_value(), 0, 9000),
    set_rate(1, 0, 500),
  ]

  for expected in [0, 10, 10, 0, 0] { expect flood.run(1, sheet).poured == expected }
}

test "a cue sets the rate of the opening that it names, and no other" {
  named = each(0..3)
  var street = Street { ..Street(5, 1), ground: [0, 9000, 0, 9000, 0] }
  street.openings = List.filled_by(3, i => opening_at(:inlet, 2 * i, 200))
  var flood = street.flood()
  frame = flood.run(1, [set_rate(0, named, 1000)])
  for i in 0..3 {
    expect frame.depth[2 * i] == if i == named { 20 } else { 4 }
  }
}

test "a cue for a frame that has passed does nothing" {
  var flood = Street { ..Street(1, 1), openings: [opening_at(:inlet, 0, 0)] }.flood()
  _ = flood.run(2)
  expect flood.run(5, [set_rate(1, 0, 5000)]).total == 0
}

test "whatever the cues, the water adds up and no prop sinks into the ground" (script: Script) {
  street = busy_street()
  var flood = street.flood()
  frames = flood.record(25, sheet_for(script, 0))
  for number in 1..frames.size {
    frame = frames[number]
    expect frame.total == frame.depth.sum(it => Int(it))
    expect frame.total == frames[number - 1].total + frame.poured - frame.drained
    for pose in frame.props {
      expect pose.z >= street.ground[pose.y / 100_000 * 6 + pose.x / 100_000]
    }
  }
}

// Few enough values that cues often meet on one frame.
type EarlyFrame = Int where 0 <= it <= 7
type NearHeight = Int where -20_000 <= it <= 20_000
data Placed { kind: OpeningKind, column: Few, columns: Few, rate: Setting, level: NearHeight }

// A rate, or a level that's near enough to the ground for the water to reach.
type OpeningCue = DrawnCue where it is :rate(_, _) | :level(_, -20_000..=20_000, _)
type OpeningCues = List<(EarlyFrame, OpeningCue)> where it.size <= 12

// A tide's level at a frame, worked out afresh from the whole sheet.
fn plain_level(sheet: [Cue], opening: Int, start: Int, frame: Int) -> Int {
  for n in reverse 0..frame {
    for cue in reverse sheet {
      if cue.frame == n and cue.action is :set_level(change) and change.opening == opening {
        if frame >= n + change.frames { return change.level }
        was = plain_level(sheet, opening, start, n)
        distance = (change.level - was).abs() * (frame - n) / change.frames
        return if change.level > was { was + distance } else { was - distance }
      }
    }
  }

  start
}

test "in cells that are walled apart, any openings and cues agree with a plain version" (
  placed: [Placed; 3],
  heights: [NearHeight; 5],
  cues: OpeningCues,
) {
  var street = Street(5, 1)
  street.ground = heights.map(it => i32(it))
  street.water = List.filled_by(5, _ => i32(Sim.below(20_000)))
  street.barriers = List.filled_by(4, i => barrier((i + 1, 0), (i + 1, 1), 100 * meter))
  street.openings = placed.map(it => Opening {
    ..opening_at(it.kind, it.column, it.rate),
    columns: it.columns + 1,
    level: it.level,
  })

  street.openings[1].kind = :tide
  sheet = cues.map(((frame, drawn)) => drawn.at(frame, street))

  var flood = street.flood_along(each(Direction.all))
  var depths = street.water.map(it => Int(it))
  var rates = placed.map(it => Int(it.rate))
  var owed = [0; 3]
  for number in 1..=15 {
    for cue in sheet {
      if cue.frame == number - 1 and cue.action is :set_rate(change) {
        rates[change.opening] = change.rate
      }
    }

    levels = List.filled_by(3, i => {
      if street.openings[i].kind == :tide {
        plain_level(sheet, i, placed[i].level, number)
      } else {
        0
      }
    })

    // A frame is four steps, at 200 a second.
    var poured = 0, drained = 0
    for _ in 0..4 {
      for i, opening in street.openings {
        due = (owed[i] + rates[i]) / 200
        owed[i] += rates[i] - 200 * due
        for cell in opening.column..opening.column + opening.columns {
          short = levels[i] - (heights[cell] + depths[cell])
          (gain, loss) = match opening.kind {
            :inlet => (due, 0)
            :drain => (0, min(due, depths[cell]))
            :tide if short > 0 => (min(due, short), 0)
            :tide => (0, min(min(due, depths[cell]), -short))
          }

          depths[cell] += gain - loss
          poured += gain
          drained += loss
        }
      }
    }

    frame = flood.run(1, sheet)
    expect frame.depth.map(it => Int(it)) == depths and frame.levels.map(it => Int(it)) == levels
    expect (frame.poured, frame.drained) == (poured, drained)
  }
}
