// How a tow takes a prop to its spot.

import ./pace { Pace }
import ./units { CellSize, Distance, meter }
import ./water { Direction }

// In micrometers a second.
pub type Speed = Int where 1 <= it <= 5 * meter

// A tow that has arrived holds its prop on the spot, which is at `x` and `y`.
pub type Tow {
  pub readonly x: Distance,
  pub readonly y: Distance,
  pub readonly speed: Speed,

  // What rounding to whole micrometers has left over. In a short step, that may be all there is.
  x_remainder: F64 = 0.0,
  y_remainder: F64 = 0.0,
}

pub fn Tow.new(x: Distance, y: Distance, speed: Speed) -> Tow { Tow { x, y, speed } }

// The spot and the speed.
pub spec fn setting_of(tow: Tow?) -> (Int, Int, Int)? { tow.map(it => (it.x, it.y, it.speed)) }

pub spec fn are_set_alike(tows: [Tow?], others: [Tow?]) -> Bool {
  tows.size == others.size
    and every index, other in others { setting_of(tows[index]) == setting_of(other) }
}

// Whether a move ends between where it began and the spot, along each axis.
pub spec fn Tow.is_neared(self, from: (Int, Int), to: (Int, Int)) -> Bool {
  // Such a move can't add to the distance in a straight line either.
  claim if result { @squared_distance(to) <= @squared_distance(from) }

  min(from.0, @x) <= to.0 <= max(from.0, @x) and min(from.1, @y) <= to.1 <= max(from.1, @y)
}

spec fn Tow.squared_distance(self, place: (Int, Int)) -> Int {
  (place.0 - @x) * (place.0 - @x) + (place.1 - @y) * (place.1 - @y)
}

// How far a step would take a prop along one axis, and what its rounding would leave over.
pub data Pull { distance: Int, remainder: F64 }

// Returns the pulls along x and y of a step from `x` and `y` straight toward the spot. It aims
// afresh each time, since the prop may have been held up or have slid along something.
pub fn Tow.straight_pulls(self, x: Distance, y: Distance, pace: Pace) -> (Pull, Pull) {
  claim @is_neared((x, y), (x + result.0.distance, y + result.1.distance))

  (x_gap, y_gap) = (@x - x, @y - y)
  if x_gap == 0 and y_gap == 0 {
    return (
      Pull { distance: 0, remainder: @x_remainder },
      Pull { distance: 0, remainder: @y_remainder },
    )
  }

  share = @step_length(pace) / (F64(x_gap) * F64(x_gap) + F64(y_gap) * F64(y_gap)).sqrt()
  x_pull = part_of(x_gap, share, @x_remainder, pace.cell_size)
  (x_pull, part_of(y_gap, share, @y_remainder, pace.cell_size))
}

// Returns the pull of a step at the whole speed along one axis, from `place` on that axis. It's
// none if that's already level with the spot.
pub fn Tow.sliding_pull(self, direction: Direction, place: Distance, pace: Pace) -> Pull? {
  (gap, remainder) = if direction == :x {
    (@x - place, @x_remainder)
  } else {
    (@y - place, @y_remainder)
  }

  if gap == 0 { return none }
  part_of(gap, @step_length(pace) / F64(gap.abs()), remainder, pace.cell_size)
}

// Keeps what a pull left over, for the next step along its axis.
pub fn Tow.carry_over(edit self, direction: Direction, pull: Pull) {
  claim (@x, @y, @speed) == old (@x, @y, @speed)

  if direction == :x { @x_remainder = pull.remainder } else { @y_remainder = pull.remainder }
}

fn Tow.step_length(self, pace: Pace) -> F64 { F64(@speed) * pace.step_seconds() }

// Returns a share of a gap, but no more than all of it. The fastest tow crosses a quarter of a cell
// in a step, so it never meets the limit of a whole one.
fn part_of(gap: Int, share: F64, remainder: F64, cell_size: CellSize) -> Pull {
  due = F64(gap) * share + remainder
  distance = due.round().to_int_clamped(gap.clamp(-cell_size, 0), gap.clamp(0, cell_size))
  Pull { distance, remainder: due - F64(distance) }
}
