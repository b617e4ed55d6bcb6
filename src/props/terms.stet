// The terms of the claims about props. None of this runs.

part of props

pub spec fn Body.is_on(self, water: Water, cell_size: CellSize) -> Bool {
  @footprint.is_on(water, cell_size)
}

pub spec fn Body.is_where(self, other: Body) -> Bool { @footprint == other.footprint }

pub spec fn Body.is_apart_from(self, other: Body) -> Bool {
  (a, b) = (@footprint, other.footprint)
  a.x.end <= b.x.start or b.x.end <= a.x.start or a.y.end <= b.y.start or b.y.end <= a.y.start
}

// Whether each two props that were apart earlier still are.
pub spec fn stay_apart(bodies: [Body], earlier: [Body]) -> Bool {
  bodies.size == earlier.size and every i in 0..bodies.size {
    every j in 0..bodies.size {
      if earlier[i].is_apart_from(earlier[j]) { bodies[i].is_apart_from(bodies[j]) }
    }
  }
}

pub spec fn all_on_grid(bodies: [Body], water: Water, cell_size: CellSize) -> Bool {
  every body in bodies { body.footprint.is_on(water, cell_size) }
}

// Whether two lists are of the same props, wherever those are.
pub spec fn are_alike(bodies: [Body], others: [Body]) -> Bool {
  bodies.size == others.size and every index, other in others { bodies[index].is_like(other) }
}

spec fn Body.is_like(self, other: Body) -> Bool {
  @draft == other.draft and @footprint.is_sized_as(other.footprint)
}

// Whether each towed prop is between where it was earlier and its spot.
pub spec fn have_neared_spots(bodies: [Body], earlier: [Body], towing: [Tow?]) -> Bool {
  bodies.size == earlier.size == towing.size
    and every index, was in earlier { bodies[index].has_neared_spot(was, towing[index]) }
}

spec fn Body.has_neared_spot(self, was: Body, tow: Tow?) -> Bool {
  if tow is some(active) {
    active.is_neared(was.footprint.center(), @footprint.center())
  }
}

// Whether each towed prop would start from rest if it were let go.
pub spec fn are_still_if_towed(bodies: [Body], towing: [Tow?]) -> Bool {
  bodies.size == towing.size
    and every index, body in bodies { towing[index] is none or body.is_still() }
}

spec fn Body.is_still(self) -> Bool { @x_glide.is_still() and @y_glide.is_still() }

spec fn Glide.is_still(self) -> Bool { @speed == 0.0 and @remainder == 0.0 }

// The cell that its center is in.
pub spec fn Body.cell(self, water: Water, cell_size: CellSize) -> Int {
  require @footprint.is_on(water, cell_size)
  claim 0 <= result < water.depths.size

  (column, row) = (@footprint.x.center() / cell_size, @footprint.y.center() / cell_size)
  row * water.columns + column
}

spec fn Body.depth_at_center(self, water: Water, cell_size: CellSize) -> Int {
  require @footprint.is_on(water, cell_size)

  water.depths[@cell(water, cell_size)]
}

// Where its underside would be if nothing were in the way.
spec fn Body.keel(self, water: Water, cell_size: CellSize) -> Int {
  require @footprint.is_on(water, cell_size)

  water.ground[@cell(water, cell_size)] + @depth_at_center(water, cell_size) - @draft
}

// Whether a pose shows the body where it is: afloat if its keel clears all that's under it, and
// otherwise resting on the highest of that.
pub spec fn Body.is_shown_by(self, pose: Pose, water: Water, cell_size: CellSize) -> Bool {
  require @footprint.is_on(water, cell_size)

  (area, keel) = (@footprint.area(cell_size), @keel(water, cell_size))
  is_resting = water.is_clear(area, pose.z) and not water.is_clear(area, pose.z - 1)
  (pose.x, pose.y) == (@footprint.x.center(), @footprint.y.center())
    and pose.is_afloat == water.is_clear(area, keel)
    and if pose.is_afloat { pose.z == keel } else { is_resting }
}

// Whether all of a body is in a pen.
pub spec fn Body.is_in_pen(self, pen: Set<Int>, water: Water, cell_size: CellSize) -> Bool {
  require @footprint.is_on(water, cell_size)

  @footprint.is_in_pen(pen, water, cell_size)
}

// Whether a body is in a pen, and the water doesn't lift it over any of the pen's rim.
pub spec fn Body.is_held_in_pen(self, pen: Set<Int>, water: Water, cell_size: CellSize) -> Bool {
  require @footprint.is_on(water, cell_size)

  is_aground = @depth_at_center(water, cell_size) < @draft
  @is_in_pen(pen, water, cell_size) and (is_aground or water.encloses(pen, @keel(water, cell_size)))
}

// Whether no ground or barrier is above `keel` on a leg, which is a move along one axis.
spec fn keel_clears_leg(
  from: Footprint,
  to: Footprint,
  keel: Int,
  water: Water,
  cell_size: CellSize,
) -> Bool {
  require from.is_on(water, cell_size), to.is_on(water, cell_size)

  water.is_clear(from.joined(to).area(cell_size), keel)
}

// The same, for a leg along x and then one along y.
spec fn keel_clears_both_legs(
  from: Footprint,
  to: Footprint,
  keel: Int,
  water: Water,
  cell_size: CellSize,
) -> Bool {
  require from.is_on(water, cell_size), to.is_on(water, cell_size)

  corner = Footprint { x: to.x, y: from.y }
  keel_clears_leg(from, corner, keel, water, cell_size)
    and keel_clears_leg(corner, to, keel, water, cell_size)
}

// Whether the keel clears a leg, which also stays on the grid and meets no other prop. One that the
// footprint already overlaps doesn't count.
spec fn nothing_blocks_leg(
  from: Footprint,
  to: Footprint,
  keel: Int,
  all: [Body],
  water: Water,
  cell_size: CellSize,
) -> Bool {
  require from.is_on(water, cell_size)

  to.is_on(water, cell_size)
    and keel_clears_leg(from, to, keel, water, cell_size)
    and every other in all {
      if other.footprint.overlaps(from.joined(to)) { other.footprint.overlaps(from) }
    }
}
