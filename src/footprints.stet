// The rectangles that props cover, in micrometers, and the cells under them.

import ./units { Area, CellSize, Distance, meter }
import ./water { Direction, Water }

// The stretch of one axis that a footprint covers, which doesn't include `end`.
pub data Span { start: Distance, end: Distance } where start < end

pub fn Span.center(self) -> Distance {
  claim 0 <= (@end - result) - (result - @start) <= 1

  @start + (@end - @start) / 2
}

pub spec fn Span.size(self) -> Int { @end - @start }

pub fn Span.overlaps(self, other: Span) -> Bool {
  claim result == (max(@start, other.start) < min(@end, other.end))

  @start < other.end and other.start < @end
}

// Returns all that it could cover after a move of up to `reach`, within `0..limit`.
pub fn Span.widened(self, reach: CellSize, limit: Distance) -> Span {
  proved require @end <= limit

  Span { start: max(@start - reach, 0), end: min(@end + reach, limit) }
}

// Returns none unless the span lies within `0..limit`.
pub fn span_within(start: Int, end: Int, limit: Distance) -> Span? {
  if 0 <= start < end <= limit { Span { start, end } } else { none }
}

pub fn span_around(center: Int, size: Int, limit: Distance) -> Span? {
  if not (0 <= center <= limit and 1 <= size <= limit) { return none }
  start = center - size / 2
  span_within(start, start + size, limit)
}

// Whether the span covers any of a column, or of a row.
spec fn Span.covers(self, line: Int, cell_size: CellSize) -> Bool {
  @start < (line + 1) * cell_size and line * cell_size < @end
}

pub data Footprint { x: Span, y: Span }

pub fn Footprint.overlaps(self, other: Footprint) -> Bool {
  @x.overlaps(other.x) and @y.overlaps(other.y)
}

pub fn Footprint.along(self, direction: Direction) -> Span {
  if direction == :x { @x } else { @y }
}

pub fn Footprint.with_span(self, direction: Direction, span: Span) -> Footprint {
  if direction == :x { Footprint { x: span, y: @y } } else { Footprint { x: @x, y: span } }
}

pub spec fn Footprint.center(self) -> (Int, Int) { (@x.center(), @y.center()) }

pub spec fn Footprint.is_sized_as(self, other: Footprint) -> Bool {
  @x.size() == other.x.size() and @y.size() == other.y.size()
}

// The least footprint that covers two others.
pub spec fn Footprint.joined(self, other: Footprint) -> Footprint {
  Footprint {
    x: Span { start: min(@x.start, other.x.start), end: max(@x.end, other.x.end) },
    y: Span { start: min(@y.start, other.y.start), end: max(@y.end, other.y.end) },
  }
}

// None if that would be off any grid.
pub spec fn Footprint.shifted(self, direction: Direction, distance: Int) -> Footprint? {
  (dx, dy) = if direction == :x { (distance, 0) } else { (0, distance) }
  if min(@x.start + dx, @y.start + dy) < 0
      or max(@x.end + dx, @y.end + dy) > 65_535 * 1000 * meter {
    return none
  }

  Footprint {
    x: Span { start: @x.start + dx, end: @x.end + dx },
    y: Span { start: @y.start + dy, end: @y.end + dy },
  }
}

pub spec fn Footprint.is_on(self, water: Water, cell_size: CellSize) -> Bool {
  @x.end <= water.columns * cell_size and @y.end <= water.rows * cell_size
}

// Returns every cell that the footprint covers any of.
pub fn Footprint.area(self, cell_size: CellSize) -> Area {
  proved require @x.end <= 65_535 * cell_size and @y.end <= 65_535 * cell_size
  claim every line: Int {
    (result.left <= line < result.right) == @x.covers(line, cell_size)
  }

  claim every line: Int {
    (result.top <= line < result.bottom) == @y.covers(line, cell_size)
  }

  Area {
    left: @x.start / cell_size,
    top: @y.start / cell_size,
    right: (@x.end - 1) / cell_size + 1,
    bottom: (@y.end - 1) / cell_size + 1,
  }
}

pub fn Footprint.center_cell(self, water: Water, cell_size: CellSize) -> Size {
  proved require @is_on(water, cell_size)

  water.cell_at(@x.center() / cell_size, @y.center() / cell_size)
}

pub spec fn Footprint.is_in_pen(self, pen: Set<Int>, water: Water, cell_size: CellSize) -> Bool {
  require @is_on(water, cell_size)

  water.is_in_pen(@area(cell_size), pen)
}
