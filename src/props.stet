// Props ride on the water, and don't push back on it.

part props/motion, props/terms, proofs/props

import ./footprints { Footprint, Span, span_around, span_within }
import ./pace { Pace }
import ./problem { Problem }
import ./tows { Tow }
import ./units { Area, CellSize, Distance, max_depth, meter }
import ./water { Direction, Water, has_each_cell, part_is_clear, stays_in_pen }

// Something that floats, such as a bin or a car. Its footprint is a rectangle that doesn't turn.
pub data Prop {
  // The center of its footprint, from the grid's first corner.
  x: Int,
  y: Int,
  size_x: Int,
  size_y: Int,

  // How deep it lies when it floats, and so how much water it takes to lift it.
  draft: Int,
}

// Where a prop is. `x` and `y` are its center, and `z` is the height of its underside.
pub data Pose { x: Int, y: Int, z: Int, is_afloat: Bool }

type Draft = Int where 1 <= it <= max_depth

// A Prop as a running flood keeps it: where it is now, and how it's moving.
pub type Body {
  footprint: Footprint,
  pub readonly draft: Draft,
  x_glide: Glide = Glide {},
  y_glide: Glide = Glide {},
}

// Whether each prop is wholly in a street of this size. An odd size's extra micrometer is on the
// far side of the center.
pub spec fn are_good(props: [Prop], street_x: Int, street_y: Int) -> Bool {
  every prop in props {
    (left, top) = (prop.x - prop.size_x / 2, prop.y - prop.size_y / 2)
    0 <= left < left + prop.size_x <= street_x
      and 0 <= top < top + prop.size_y <= street_y
      and 1 <= prop.draft <= 1000 * meter
  }
}

// Whether each body is at rest, with the place, the size and the draft of its prop.
pub spec fn are_as_given(bodies: [Body], props: [Prop]) -> Bool {
  bodies.size == props.size and every index, prop in props {
    Body { footprint, draft, x_glide, y_glide } = bodies[index]
    (footprint.x.center(), footprint.y.center()) == (prop.x, prop.y)
      and (footprint.x.size(), footprint.y.size(), draft) == (prop.size_x, prop.size_y, prop.draft)
      and x_glide.is_still()
      and y_glide.is_still()
  }
}

pub fn bodies_for(props: [Prop], water: Water, cell_size: CellSize) -> List<Body> fails Problem {
  claim succeeds == are_good(props, water.columns * cell_size, water.rows * cell_size)
  claim if succeeds {
    all_on_grid(result, water, cell_size) and are_as_given(result, props)
  }

  var bodies = List<Body>()
  for index, prop in props {
    x = span_around(prop.x, prop.size_x, water.columns * cell_size) else fail :bad_prop(index)
    y = span_around(prop.y, prop.size_y, water.rows * cell_size) else fail :bad_prop(index)
    draft = Draft.of(prop.draft) else fail :bad_prop(index)
    bodies.push(Body { footprint: Footprint { x, y }, draft })
  }

  bodies
}

// Whether it would lie wholly on the grid with its center at `x` and `y`.
pub fn Body.fits_at(self, x: Int, y: Int, water: Water, cell_size: CellSize) -> Bool {
  spec left = x - @footprint.x.size() / 2
  spec top = y - @footprint.y.size() / 2
  claim result
    == (0 <= left <= water.columns * cell_size - @footprint.x.size()
      and 0 <= top <= water.rows * cell_size - @footprint.y.size())

  span_around(x, @footprint.x.end - @footprint.x.start, water.columns * cell_size) is not none
    and span_around(y, @footprint.y.end - @footprint.y.start, water.rows * cell_size) is not none
}

// A prop floats in the water at its center, or else rests on the highest thing under it.
pub fn Body.pose(self, water: Water, cell_size: CellSize) -> Pose {
  proved require @footprint.is_on(water, cell_size)
  claim if result.is_afloat { @depth_at_center(water, cell_size) >= @draft }
  claim @is_shown_by(result, water, cell_size)

  area = @footprint.area(cell_size)
  floor = water.highest_in(area)
  spec column = @footprint.x.center() / cell_size
  spec row = @footprint.y.center() / cell_size
  prove water.ground_at(column, row) <= floor

  keel = water.surface_at(@footprint.center_cell(water, cell_size)) - @draft
  Pose {
    x: @footprint.x.center(),
    y: @footprint.y.center(),
    z: max(floor, keel),
    is_afloat: keel >= floor,
  }
}
