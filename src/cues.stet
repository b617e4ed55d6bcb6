import ./barriers { Wall }
import ./moves { FrameCount }
import ./openings { Rate, Valve }
import ./problem { Problem }
import ./props { Body }
import ./tows { Speed }
import ./units { CellSize, Height, meter }
import ./water { Water }

// Something that happens on the way from frame `frame` to the next.
pub data Cue { frame: Int, action: Action }

pub type Action =
  | set_rate(RateChange)
  | set_top(TopChange)
  | set_level(LevelChange)
  | set_tow(TowChange)

// `opening` is a position in the scene's list.
pub data RateChange { opening: Int, rate: Int }

// Raises or lowers a barrier at once. `barrier` is a position in the scene's list.
pub data TopChange { barrier: Int, top: Int }

// Moves a tide's level evenly, so that it gets to `level` after `frames` frames. `opening` is a
// position in the scene's list.
pub data LevelChange { opening: Int, level: Int, frames: Int }

// Tows a prop until its center is at `x` and `y`, and holds it there. `prop` is a position in the
// scene's list, and `speed` is in micrometers a second. A speed of 0 lets the prop go.
pub data TowChange { prop: Int, x: Int, y: Int, speed: Int }

// All that a cue can name, and the grid that a tow's spot has to be on.
pub data Targets {
  valves: [Valve],
  walls: [Wall],
  bodies: [Body],
  water: read Water,
  cell_size: CellSize,
}

// Whether the prop that a tow names would lie wholly on the grid at its spot.
fn Targets.is_spot_on_grid(self, change: TowChange) -> Bool {
  require 0 <= change.prop < @bodies.size

  // The claim on `is_valid` rests on this.
  claim result == @bodies[change.prop].fits_at(change.x, change.y, @water, @cell_size)

  @bodies[change.prop].fits_at(change.x, change.y, @water, @cell_size)
}

// Refuses a cue sheet if any cue on it is bad, so that a mistake shows up before it's due.
pub fn check(sheet: [Cue], targets: Targets) fails Problem {
  if sheet.find_where(cue => not cue.is_valid(targets)) is some(index) { fail :bad_cue(index) }
}

pub fn Cue.is_valid(self, targets: Targets) -> Bool {
  // `advance` refuses just what this does, so here are the limits in NOTES.md.
  claim result
    == (@frame >= 0 and match @action {
      :set_rate(change) =>
        0 <= change.opening < targets.valves.size and 0 <= change.rate <= 1000 * meter
      :set_top(change) =>
        0 <= change.barrier < targets.walls.size and -1000 * meter <= change.top <= 1000 * meter
      :set_level(change) => 0 <= change.opening < targets.valves.size
        and targets.valves[change.opening].kind == :tide
        and -1000 * meter <= change.level <= 1000 * meter
        and 1 <= change.frames <= 1_000_000
      :set_tow(change) => 0 <= change.prop < targets.bodies.size
        and 0 <= change.speed <= 5 * meter
        and (change.speed == 0 or targets.is_spot_on_grid(change))
    })

  if @frame < 0 { return false }

  match @action {
    :set_rate(change) =>
      0 <= change.opening < targets.valves.size and Rate.of(change.rate) is not none
    :set_top(change) =>
      0 <= change.barrier < targets.walls.size and Height.of(change.top) is not none
    :set_level(change) => targets.valves.get(change.opening) is some(valve)
      and valve.kind == :tide
      and Height.of(change.level) is not none
      and FrameCount.of(change.frames) is not none
    :set_tow(change) => {
      if not 0 <= change.prop < targets.bodies.size { return false }
      if change.speed == 0 { return true }
      Speed.of(change.speed) is not none and targets.is_spot_on_grid(change)
    }
  }
}

// What a cue sets. Each number is a position in one of the scene's lists.
pub spec type Control = rate_of(Int) | top_of(Int) | level_of(Int) | tow_of(Int)

spec fn Action.control(self) -> Control {
  match self {
    :set_rate(change) => :rate_of(change.opening)
    :set_top(change) => :top_of(change.barrier)
    :set_level(change) => :level_of(change.opening)
    :set_tow(change) => :tow_of(change.prop)
  }
}

// The action of the last of a frame's cues that sets a control, which is the one that counts.
pub spec fn last_action(sheet: [Cue], frame: Int, control: Control) -> Action? {
  cue = try sheet.last()
  if cue.frame == frame and cue.action.control() == control { return cue.action }

  last_action(sheet[..sheet.size - 1], frame, control)
}
