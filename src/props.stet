// Props ride on the water, and don't push back on it.

import ./footprints { Footprint, Span, span_around, span_within }
import ./pace { Pace }
import ./problem { Problem }
import ./tows { Tow }
import ./units { Area, CellSize, Distance, max_depth, meter }
import ./water { Direction, Water, has_each_cell, part_is_clear, stays_in_pen }

// Something that floats, such as a bin or a car. Its footprint is a rectangle that doesn't turn.
pub data Prop {
  // The center of its footprint, from the grid's first corner.
  x: Int,
  y: Int,
  size_x: Int,
  size_y: Int,

  // How deep it lies when it floats, and so how much water it takes to lift it.
  draft: Int,
}

// Where a prop is. `x` and `y` are its center, and `z` is the height of its underside.
pub data Pose { x: Int, y: Int, z: Int, is_afloat: Bool }

// About how long a prop takes to pick up the current's speed.
const lag_seconds = 0.5

type Draft = Int where 1 <= it <= max_depth

// How a prop is moving along one axis.
type Glide {
  // In cells a step.
  speed: F32 = 0.0,

  // The part of a micrometer that it has yet to move. In a short step, that may be all there is.
  remainder: F32 = 0.0,
}

spec fn Glide.is_still(self) -> Bool { @speed == 0.0 and @remainder == 0.0 }

// Returns how far the next step goes, and the glide after it. `grip` is the share of the way to the
// current's speed that one step makes up.
fn Glide.carried(self, current: F32, grip: F32, cell_size: CellSize) -> (Int, Glide) {
  speed = @speed + (current - @speed) * grip
  due = speed * F32(cell_size) + @remainder
  distance = due.to_int_clamped(-cell_size, cell_size)
  (distance, Glide { speed, remainder: due - F32(distance) })
}

// A Prop as a running flood keeps it: where it is now, and how it's moving.
pub type Body {
  footprint: Footprint,
  pub readonly draft: Draft,
  x_glide: Glide = Glide {},
  y_glide: Glide = Glide {},
}

pub spec fn Body.is_on(self, water: Water, cell_size: CellSize) -> Bool {
  @footprint.is_on(water, cell_size)
}

pub spec fn Body.is_where(self, other: Body) -> Bool { @footprint == other.footprint }

pub spec fn Body.is_apart_from(self, other: Body) -> Bool {
  (a, b) = (@footprint, other.footprint)
  a.x.end <= b.x.start or b.x.end <= a.x.start or a.y.end <= b.y.start or b.y.end <= a.y.start
}

// Whether each two props that were apart earlier still are.
pub spec fn stay_apart(bodies: [Body], earlier: [Body]) -> Bool {
  bodies.size == earlier.size and every i in 0..bodies.size {
    every j in 0..bodies.size {
      if earlier[i].is_apart_from(earlier[j]) { bodies[i].is_apart_from(bodies[j]) }
    }
  }
}

pub spec fn all_on_grid(bodies: [Body], water: Water, cell_size: CellSize) -> Bool {
  every body in bodies { body.footprint.is_on(water, cell_size) }
}

// Whether each body is at rest, with the place, the size and the draft of its prop.
pub spec fn are_as_given(bodies: [Body], props: [Prop]) -> Bool {
  bodies.size == props.size and every index, prop in props {
    Body { footprint, draft, x_glide, y_glide } = bodies[index]
    (footprint.x.center(), footprint.y.center()) == (prop.x, prop.y)
      and (footprint.x.size(), footprint.y.size(), draft) == (prop.size_x, prop.size_y, prop.draft)
      and x_glide.is_still()
      and y_glide.is_still()
  }
}

// Whether two lists are of the same props, wherever those are.
pub spec fn are_alike(bodies: [Body], others: [Body]) -> Bool {
  bodies.size == others.size and every index, other in others { bodies[index].is_like(other) }
}

spec fn Body.is_like(self, other: Body) -> Bool {
  @draft == other.draft and @footprint.is_sized_as(other.footprint)
}

// Whether each towed prop is between where it was earlier and its spot.
pub spec fn have_neared_spots(bodies: [Body], earlier: [Body], towing: [Tow?]) -> Bool {
  bodies.size == earlier.size == towing.size
    and every index, was in earlier { bodies[index].has_neared_spot(was, towing[index]) }
}

spec fn Body.has_neared_spot(self, was: Body, tow: Tow?) -> Bool {
  if tow is some(active) {
    active.is_neared(was.footprint.center(), @footprint.center())
  }
}

// Whether each towed prop would start from rest if it were let go.
pub spec fn are_still_if_towed(bodies: [Body], towing: [Tow?]) -> Bool {
  bodies.size == towing.size
    and every index, body in bodies { towing[index] is none or body.is_still() }
}

spec fn Body.is_still(self) -> Bool { @x_glide.is_still() and @y_glide.is_still() }

// Whether each prop is wholly in a street of this size. An odd size's extra micrometer is on the
// far side of the center.
pub spec fn are_good(props: [Prop], street_x: Int, street_y: Int) -> Bool {
  every prop in props {
    (left, top) = (prop.x - prop.size_x / 2, prop.y - prop.size_y / 2)
    0 <= left < left + prop.size_x <= street_x
      and 0 <= top < top + prop.size_y <= street_y
      and 1 <= prop.draft <= 1000 * meter
  }
}

pub fn bodies_for(props: [Prop], water: Water, cell_size: CellSize) -> List<Body> fails Problem {
  claim succeeds == are_good(props, water.columns * cell_size, water.rows * cell_size)
  claim if succeeds {
    all_on_grid(result, water, cell_size) and are_as_given(result, props)
  }

  var bodies = List<Body>()
  for index, prop in props {
    x = span_around(prop.x, prop.size_x, water.columns * cell_size) else fail :bad_prop(index)
    y = span_around(prop.y, prop.size_y, water.rows * cell_size) else fail :bad_prop(index)
    draft = Draft.of(prop.draft) else fail :bad_prop(index)
    bodies.push(Body { footprint: Footprint { x, y }, draft })
  }

  bodies
}

// Whether it would lie wholly on the grid with its center at `x` and `y`.
pub fn Body.fits_at(self, x: Int, y: Int, water: Water, cell_size: CellSize) -> Bool {
  spec left = x - @footprint.x.size() / 2
  spec top = y - @footprint.y.size() / 2
  claim result
    == (0 <= left <= water.columns * cell_size - @footprint.x.size()
      and 0 <= top <= water.rows * cell_size - @footprint.y.size())

  span_around(x, @footprint.x.end - @footprint.x.start, water.columns * cell_size) is not none
    and span_around(y, @footprint.y.end - @footprint.y.start, water.rows * cell_size) is not none
}

// The cell that its center is in.
pub spec fn Body.cell(self, water: Water, cell_size: CellSize) -> Int {
  require @footprint.is_on(water, cell_size)
  claim 0 <= result < water.depths.size

  (column, row) = (@footprint.x.center() / cell_size, @footprint.y.center() / cell_size)
  row * water.columns + column
}

spec fn Body.depth_at_center(self, water: Water, cell_size: CellSize) -> Int {
  require @footprint.is_on(water, cell_size)

  water.depths[@cell(water, cell_size)]
}

// Where its underside would be if nothing were in the way.
spec fn Body.keel(self, water: Water, cell_size: CellSize) -> Int {
  require @footprint.is_on(water, cell_size)

  water.ground[@cell(water, cell_size)] + @depth_at_center(water, cell_size) - @draft
}

// Whether a pose shows the body where it is: afloat if its keel clears all that's under it, and
// otherwise resting on the highest of that.
pub spec fn Body.is_shown_by(self, pose: Pose, water: Water, cell_size: CellSize) -> Bool {
  require @footprint.is_on(water, cell_size)

  (area, keel) = (@footprint.area(cell_size), @keel(water, cell_size))
  is_resting = water.is_clear(area, pose.z) and not water.is_clear(area, pose.z - 1)
  (pose.x, pose.y) == (@footprint.x.center(), @footprint.y.center())
    and pose.is_afloat == water.is_clear(area, keel)
    and if pose.is_afloat { pose.z == keel } else { is_resting }
}

// A prop floats in the water at its center, or else rests on the highest thing under it.
pub fn Body.pose(self, water: Water, cell_size: CellSize) -> Pose {
  proved require @footprint.is_on(water, cell_size)
  claim if result.is_afloat { @depth_at_center(water, cell_size) >= @draft }
  claim @is_shown_by(result, water, cell_size)

  area = @footprint.area(cell_size)
  floor = water.highest_in(area)
  spec column = @footprint.x.center() / cell_size
  spec row = @footprint.y.center() / cell_size
  prove water.ground_at(column, row) <= floor

  keel = water.surface_at(@footprint.center_cell(water, cell_size)) - @draft
  Pose {
    x: @footprint.x.center(),
    y: @footprint.y.center(),
    z: max(floor, keel),
    is_afloat: keel >= floor,
  }
}

// Whether all of a body is in a pen.
pub spec fn Body.is_in_pen(self, pen: Set<Int>, water: Water, cell_size: CellSize) -> Bool {
  require @footprint.is_on(water, cell_size)

  @footprint.is_in_pen(pen, water, cell_size)
}

// Whether a body is in a pen, and the water doesn't lift it over any of the pen's rim.
pub spec fn Body.is_held_in_pen(self, pen: Set<Int>, water: Water, cell_size: CellSize) -> Bool {
  require @footprint.is_on(water, cell_size)

  is_aground = @depth_at_center(water, cell_size) < @draft
  @is_in_pen(pen, water, cell_size) and (is_aground or water.encloses(pen, @keel(water, cell_size)))
}

pub proof fn center_is_in_pen(body: Body, pen: Set<Int>, water: Water, cell_size: CellSize) {
  require body.is_on(water, cell_size), body.is_in_pen(pen, water, cell_size)
  claim pen.has(body.cell(water, cell_size))

  spec column = body.footprint.x.center() / cell_size
  spec row = body.footprint.y.center() / cell_size
  has_each_cell(water, body.footprint.area(cell_size), pen, column, row)
}

// Moves each prop on by one step, by its tow if it has one.
pub fn drift(edit bodies: [Body], edit towing: [Tow?], water: Water, pace: Pace) {
  proved require all_on_grid(bodies, water, pace.cell_size), towing.size == bodies.size
  claim all_on_grid(bodies, water, pace.cell_size)
  claim are_alike(bodies, old bodies)
  claim stay_apart(bodies, old bodies)
  claim tows.are_set_alike(towing, old towing)
  claim have_neared_spots(bodies, old bodies, towing) and are_still_if_towed(bodies, towing)

  // No current moves a prop that's in less water than its draft.
  claim every index, before in old bodies {
    if before.depth_at_center(water, pace.cell_size) < before.draft {
      bodies[index].footprint == before.footprint
    }
  }

  // No prop passes through a wall.
  claim every index, before in old bodies {
    every pen: Set<Int> {
      if before.is_held_in_pen(pen, water, pace.cell_size) {
        bodies[index].is_in_pen(pen, water, pace.cell_size)
      }
    }
  }

  for index in 0..bodies.size {
    bodies[index] = bodies[index].drifted(edit towing[index], bodies, water, pace)
  }
}

fn Body.drifted(self, edit tow: Tow?, all: [Body], water: Water, pace: Pace) -> Body {
  proved require @footprint.is_on(water, pace.cell_size)
  claim result.footprint.is_on(water, pace.cell_size) and result.is_like(self)
  claim if @depth_at_center(water, pace.cell_size) < @draft { result.footprint == @footprint }
  claim every pen: Set<Int> {
    if @is_held_in_pen(pen, water, pace.cell_size) { result.is_in_pen(pen, water, pace.cell_size) }
  }

  claim every other in all {
    if @is_apart_from(other) { result.is_apart_from(other) }
  }

  claim tows.setting_of(tow) == tows.setting_of(old tow)
  claim result.has_neared_spot(self, tow) and (tow is none or result.is_still())

  // One that's stranded loses its speed.
  claim if not water.is_clear(@footprint.area(pace.cell_size), @keel(water, pace.cell_size)) {
    result.footprint == @footprint and result.x_glide.is_still() and result.y_glide.is_still()
  }

  // All that it passes over, along x and then along y, is at or below its keel.
  claim result.footprint == @footprint
    or is_clear_way(
      @footprint,
      result.footprint,
      @keel(water, pace.cell_size),
      water,
      pace.cell_size,
    )

  cell_size = pace.cell_size
  pose = @pose(water, cell_size)
  if not pose.is_afloat { return Body { footprint: @footprint, draft: @draft } }

  if edit tow is some(active) {
    return Body {
      footprint: towed(@footprint, edit active, pose.z, all, water, pace),
      draft: @draft,
    }
  }

  grip = F32(pace.step_seconds() / (pace.step_seconds() + lag_seconds))
  (x_current, y_current) = water.current_at(@footprint.center_cell(water, cell_size))
  (x_step, x_glide) = @x_glide.carried(x_current, grip, cell_size)
  (y_step, y_glide) = @y_glide.carried(y_current, grip, cell_size)

  // Each axis is tried by itself, so a prop slides along what it can't pass.
  var next = Body { footprint: @footprint, draft: @draft }
  if slid(next.footprint, :x, x_step, pose.z, all, water, cell_size) is some(footprint) {
    (next.footprint, next.x_glide) = (footprint, x_glide)
  }

  if slid(next.footprint, :y, y_step, pose.z, all, water, cell_size) is some(footprint) {
    (next.footprint, next.y_glide) = (footprint, y_glide)
  }

  next
}

// Returns where one step of a tow takes a footprint that's afloat.
fn towed(
  from: Footprint,
  edit tow: Tow,
  keel: Int,
  all: [Body],
  water: Water,
  pace: Pace,
) -> Footprint {
  proved require from.is_on(water, pace.cell_size)
  claim result.is_on(water, pace.cell_size) and result.is_sized_as(from)
  claim (tow.x, tow.y, tow.speed) == old (tow.x, tow.y, tow.speed)
  claim tow.is_neared(from.center(), result.center())
  claim result == from or is_clear_way(from, result, keel, water, pace.cell_size)
  claim every other in all {
    if other.footprint.overlaps(result) { other.footprint.overlaps(from) }
  }

  claim every pen: Set<Int> {
    if from.is_in_pen(pen, water, pace.cell_size) and water.encloses(pen, keel) {
      result.is_in_pen(pen, water, pace.cell_size)
    }
  }

  (x, y, cell_size) = (from.x.center(), from.y.center(), pace.cell_size)

  // A step may be tried three ways, so the long search of all the props is done just once.
  reach = Footprint {
    x: from.x.widened(cell_size, water.columns * cell_size),
    y: from.y.widened(cell_size, water.rows * cell_size),
  }

  near = all.filter(other => other.footprint.overlaps(reach))

  var sliding = copy tow
  (x_step, y_step) = tow.pull(x, y, pace)
  after_x = slid(from, :x, x_step, keel, near, water, cell_size)
  after_y = slid(after_x else from, :y, y_step, keel, near, water, cell_size)

  // If just one axis is blocked, the step is taken again as if the prop had no way to go along that
  // one, which leaves the whole speed for the other. If there's no room for that, the first try
  // stands.
  whole_step = if after_x is none and after_y is not none and y != tow.y {
    slid(from, :y, sliding.pull(tow.x, y, pace).1, keel, near, water, cell_size)
  } else if after_y is none and after_x is not none and x != tow.x {
    slid(from, :x, sliding.pull(x, tow.y, pace).0, keel, near, water, cell_size)
  } else {
    none
  }

  if whole_step is not none { tow = sliding }
  whole_step else after_y else after_x else from
}

spec fn is_clear_between(
  from: Footprint,
  to: Footprint,
  keel: Int,
  water: Water,
  cell_size: CellSize,
) -> Bool {
  require from.is_on(water, cell_size), to.is_on(water, cell_size)

  water.is_clear(from.joined(to).area(cell_size), keel)
}

// Whether nothing's above `keel` on the way along x, and then along y.
spec fn is_clear_way(
  from: Footprint,
  to: Footprint,
  keel: Int,
  water: Water,
  cell_size: CellSize,
) -> Bool {
  require from.is_on(water, cell_size), to.is_on(water, cell_size)

  corner = Footprint { x: to.x, y: from.y }
  is_clear_between(from, corner, keel, water, cell_size)
    and is_clear_between(corner, to, keel, water, cell_size)
}

// Whether nothing's in a footprint's way. A prop that it already overlaps doesn't count.
spec fn is_free_way(
  from: Footprint,
  to: Footprint,
  keel: Int,
  all: [Body],
  water: Water,
  cell_size: CellSize,
) -> Bool {
  require from.is_on(water, cell_size)

  to.is_on(water, cell_size)
    and is_clear_between(from, to, keel, water, cell_size)
    and every other in all {
      if other.footprint.overlaps(from.joined(to)) { other.footprint.overlaps(from) }
    }
}

// Returns a footprint that's been moved by `distance`, or none if it would run into the grid's
// edge, another prop, or anything that's higher than `keel`.
fn slid(
  from: Footprint,
  direction: Direction,
  distance: Int,
  keel: Int,
  all: [Body],
  water: Water,
  cell_size: CellSize,
) -> Footprint? {
  proved require from.is_on(water, cell_size), -cell_size <= distance <= cell_size
  claim result
    == if from.shifted(direction, distance) is some(to)
        and is_free_way(from, to, keel, all, water, cell_size) {
          to
        } else {
          none
        }

  claim if result is some(to) { is_clear_way(from, to, keel, water, cell_size) }
  claim if result is some(to) {
    every pen: Set<Int> {
      if from.is_in_pen(pen, water, cell_size) and water.encloses(pen, keel) {
        to.is_in_pen(pen, water, cell_size)
      }
    }
  }

  limit = cell_size * if direction == :x { water.columns } else { water.rows }
  before = from.along(direction)
  after = try span_within(before.start + distance, before.end + distance, limit)

  // The whole path is tested, or a small prop could hop a barrier.
  path = from.with_span(direction, Span {
    start: min(before.start, after.start),
    end: max(before.end, after.end),
  })

  if water.highest_in(path.area(cell_size)) > keel { return none }
  if all.any(other => other.footprint.overlaps(path) and not other.footprint.overlaps(from)) {
    return none
  }

  prove path.area(cell_size).widens(from.area(cell_size))
  prove every pen: Set<Int> {
    if from.is_in_pen(pen, water, cell_size) and water.encloses(pen, keel) {
      path.is_in_pen(pen, water, cell_size)
    }
  } by {
    stays_in_pen(water, from.area(cell_size), path.area(cell_size), pen, keel)
  }

  proof part_is_clear(water, path.area(cell_size), from.area(cell_size), keel)
  proof part_is_clear(
    water,
    path.area(cell_size),
    from.with_span(direction, after).area(cell_size),
    keel,
  )
  from.with_span(direction, after)
}
