// How the current or a tow moves a prop, and what stops it.

part of props

// About how long a prop takes to pick up the current's speed.
const lag_seconds = 0.5

// How a prop is moving along one axis.
type Glide {
  // In cells a step.
  speed: F32 = 0.0,

  // The part of a micrometer that it has yet to move. In a short step, that may be all there is.
  remainder: F32 = 0.0,
}

// Returns how far the next step goes, and the glide after it. `grip` is the share of the way to the
// current's speed that one step makes up.
fn Glide.carried(self, current: F32, grip: F32, cell_size: CellSize) -> (Int, Glide) {
  speed = @speed + (current - @speed) * grip
  due = speed * F32(cell_size) + @remainder
  distance = due.to_int_clamped(-cell_size, cell_size)
  (distance, Glide { speed, remainder: due - F32(distance) })
}

// Moves each prop on by one step, by its tow if it has one.
pub fn drift(edit bodies: [Body], edit towing: [Tow?], water: Water, pace: Pace) {
  proved require all_on_grid(bodies, water, pace.cell_size), towing.size == bodies.size
  claim all_on_grid(bodies, water, pace.cell_size)
  claim are_alike(bodies, old bodies)
  claim stay_apart(bodies, old bodies)
  claim tows.are_set_alike(towing, old towing)
  claim have_neared_spots(bodies, old bodies, towing) and are_still_if_towed(bodies, towing)

  // No current moves a prop that's in less water than its draft.
  claim every index, before in old bodies {
    if before.depth_at_center(water, pace.cell_size) < before.draft {
      bodies[index].footprint == before.footprint
    }
  }

  // No prop passes through a wall.
  claim every index, before in old bodies {
    every pen: Set<Int> {
      if before.is_held_in_pen(pen, water, pace.cell_size) {
        bodies[index].is_in_pen(pen, water, pace.cell_size)
      }
    }
  }

  for index in 0..bodies.size {
    bodies[index] = bodies[index].drifted(edit towing[index], bodies, water, pace)
  }
}

fn Body.drifted(self, edit tow: Tow?, all: [Body], water: Water, pace: Pace) -> Body {
  proved require @footprint.is_on(water, pace.cell_size)
  claim result.footprint.is_on(water, pace.cell_size) and result.is_like(self)
  claim if @depth_at_center(water, pace.cell_size) < @draft { result.footprint == @footprint }
  claim every pen: Set<Int> {
    if @is_held_in_pen(pen, water, pace.cell_size) { result.is_in_pen(pen, water, pace.cell_size) }
  }

  claim every other in all {
    if @is_apart_from(other) { result.is_apart_from(other) }
  }

  claim tows.setting_of(tow) == tows.setting_of(old tow)
  claim result.has_neared_spot(self, tow) and (tow is none or result.is_still())

  // One that's stranded loses its speed.
  claim if not water.is_clear(@footprint.area(pace.cell_size), @keel(water, pace.cell_size)) {
    result.footprint == @footprint and result.x_glide.is_still() and result.y_glide.is_still()
  }

  // All that it passes over, along x and then along y, is at or below its keel.
  claim result.footprint == @footprint
    or keel_clears_both_legs(
      @footprint,
      result.footprint,
      @keel(water, pace.cell_size),
      water,
      pace.cell_size,
    )

  cell_size = pace.cell_size
  pose = @pose(water, cell_size)
  if not pose.is_afloat { return Body { footprint: @footprint, draft: @draft } }

  if edit tow is some(active) {
    return Body {
      footprint: towed(@footprint, edit active, pose.z, all, water, pace),
      draft: @draft,
    }
  }

  grip = F32(pace.step_seconds() / (pace.step_seconds() + lag_seconds))
  (x_current, y_current) = water.current_at(@footprint.center_cell(water, cell_size))
  (x_step, x_glide) = @x_glide.carried(x_current, grip, cell_size)
  (y_step, y_glide) = @y_glide.carried(y_current, grip, cell_size)
  step = attempt(@footprint, x_step, y_step, pose.z, all, water, cell_size)
  Body {
    footprint: step.reached,
    draft: @draft,
    x_glide: if step.is_x_free { x_glide } else { Glide {} },
    y_glide: if step.is_y_free { y_glide } else { Glide {} },
  }
}

// Returns where one step of a tow takes a footprint that's afloat.
fn towed(
  from: Footprint,
  edit tow: Tow,
  keel: Int,
  all: [Body],
  water: Water,
  pace: Pace,
) -> Footprint {
  proved require from.is_on(water, pace.cell_size)
  claim result.is_on(water, pace.cell_size) and result.is_sized_as(from)
  claim (tow.x, tow.y, tow.speed) == old (tow.x, tow.y, tow.speed)
  claim tow.is_neared(from.center(), result.center())
  claim result == from or keel_clears_both_legs(from, result, keel, water, pace.cell_size)
  claim every other in all {
    if other.footprint.overlaps(result) { other.footprint.overlaps(from) }
  }

  claim every pen: Set<Int> {
    if from.is_in_pen(pen, water, pace.cell_size) and water.encloses(pen, keel) {
      result.is_in_pen(pen, water, pace.cell_size)
    }
  }

  cell_size = pace.cell_size

  // A step may be tried three ways, so the long search of all the props is done just once.
  reach = Footprint {
    x: from.x.widened(cell_size, water.columns * cell_size),
    y: from.y.widened(cell_size, water.rows * cell_size),
  }

  near = all.filter(other => other.footprint.overlaps(reach))

  (x_pull, y_pull) = tow.straight_pulls(from.x.center(), from.y.center(), pace)
  straight = attempt(from, x_pull.distance, y_pull.distance, keel, near, water, cell_size)

  // A prop that's blocked along just one axis slides along the other, if it has room for that.
  if straight.only_free_direction() is some(direction)
      and tow.sliding_pull(direction, from.along(direction).center(), pace) is some(pull)
      and moved_along(from, direction, pull.distance, keel, near, water, cell_size) is some(slid) {
    tow.carry_over(direction, pull)
    return slid
  }

  tow.carry_over(:x, x_pull)
  tow.carry_over(:y, y_pull)
  straight.reached
}

// What came of trying a step.
type Attempt { reached: Footprint, is_x_free: Bool, is_y_free: Bool }

fn Attempt.only_free_direction(self) -> Direction? {
  if @is_x_free == @is_y_free { none } else if @is_x_free { :x } else { :y }
}

// Tries a leg along x and then one along y, so that a prop that's blocked in one still takes the
// other.
inline fn attempt(
  from: Footprint,
  x_distance: Int,
  y_distance: Int,
  keel: Int,
  all: [Body],
  water: Water,
  cell_size: CellSize,
) -> Attempt {
  proved require from.is_on(water, cell_size)
  proved require -cell_size <= x_distance <= cell_size, -cell_size <= y_distance <= cell_size

  after_x = moved_along(from, :x, x_distance, keel, all, water, cell_size)
  corner = after_x else from
  after_y = moved_along(corner, :y, y_distance, keel, all, water, cell_size)
  Attempt {
    reached: after_y else corner,
    is_x_free: after_x is not none,
    is_y_free: after_y is not none,
  }
}

// Returns a footprint that's been moved by `distance`, or none if it would run into the grid's
// edge, another prop, or anything that's higher than `keel`.
fn moved_along(
  from: Footprint,
  direction: Direction,
  distance: Int,
  keel: Int,
  all: [Body],
  water: Water,
  cell_size: CellSize,
) -> Footprint? {
  proved require from.is_on(water, cell_size), -cell_size <= distance <= cell_size
  claim result
    == if from.shifted(direction, distance) is some(to)
        and nothing_blocks_leg(from, to, keel, all, water, cell_size) {
          to
        } else {
          none
        }

  claim if result is some(to) { keel_clears_both_legs(from, to, keel, water, cell_size) }
  claim if result is some(to) {
    every pen: Set<Int> {
      if from.is_in_pen(pen, water, cell_size) and water.encloses(pen, keel) {
        to.is_in_pen(pen, water, cell_size)
      }
    }
  }

  limit = cell_size * if direction == :x { water.columns } else { water.rows }
  before = from.along(direction)
  after = try span_within(before.start + distance, before.end + distance, limit)

  // The whole path is tested, or a small prop could hop a barrier.
  path = from.with_span(direction, Span {
    start: min(before.start, after.start),
    end: max(before.end, after.end),
  })

  if water.highest_in(path.area(cell_size)) > keel { return none }
  if all.any(other => other.footprint.overlaps(path) and not other.footprint.overlaps(from)) {
    return none
  }

  prove path.area(cell_size).widens(from.area(cell_size))
  prove every pen: Set<Int> {
    if from.is_in_pen(pen, water, cell_size) and water.encloses(pen, keel) {
      path.is_in_pen(pen, water, cell_size)
    }
  } by {
    stays_in_pen(water, from.area(cell_size), path.area(cell_size), pen, keel)
  }

  proof part_is_clear(water, path.area(cell_size), from.area(cell_size), keel)
  proof part_is_clear(
    water,
    path.area(cell_size),
    from.with_span(direction, after).area(cell_size),
    keel,
  )
  from.with_span(direction, after)
}
