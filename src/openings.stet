// Inlets and drains, which are the only ways for water to come and go.

import ./pace { Pace }
import ./problem { Problem }
import ./units { Area, Depth, max_depth, meter }
import ./water { Water, adjusted }

pub type OpeningKind = inlet | drain

// A rectangle of cells where water comes or goes, such as a burst main, a grate or the rain.
pub data Opening {
  kind: OpeningKind,

  // Its first cell, and its size in cells.
  column: Int,
  row: Int,
  columns: Int,
  rows: Int,

  // The units a second for each of its cells, until a cue sets another rate. 0 is shut.
  rate: Int,
}

pub type Rate = Int where 0 <= it <= max_depth

// This keeps the units that pass in one frame within 64 bits.
const max_total_cells = 1 << 32

pub type Valve {
  pub readonly kind: OpeningKind,
  pub readonly area: Area,
  pub rate: Rate,

  // The part of a unit that's due, as `Pace.share_of` counts it.
  remainder: Size = 0,
}

// The units that came in by inlets, and left by drains.
pub data Exchange { poured: Int = 0, drained: Int = 0 }

pub spec fn Exchange.net(self) -> Int { @poured - @drained }

// Whether the counts have only grown, and only where a valve of that kind is open.
pub spec fn Exchange.follows(self, earlier: Exchange, valves: [Valve]) -> Bool {
  @poured >= earlier.poured
    and @drained >= earlier.drained
    and (@poured == earlier.poured or any valve in valves { valve.is_open(:inlet) })
    and (@drained == earlier.drained or any valve in valves { valve.is_open(:drain) })
}

pub spec fn are_set_alike(valves: [Valve], others: [Valve]) -> Bool {
  valves.size == others.size and every index, other in others {
    valves[index].kind == other.kind
      and valves[index].area == other.area
      and valves[index].rate == other.rate
  }
}

pub spec fn Valve.is_open(self, kind: OpeningKind) -> Bool { @kind == kind and @rate > 0 }

pub spec fn Valve.fits(self, water: Water, pace: Pace) -> Bool {
  @area.right <= water.columns
    and @area.bottom <= water.rows
    and @remainder < pace.frames * pace.steps_per_frame
}

// Whether each valve has the kind, the cells and the rate of its opening.
pub spec fn are_as_given(valves: [Valve], openings: [Opening]) -> Bool {
  valves.size == openings.size and every index, opening in openings {
    Valve { kind, area, rate, remainder } = valves[index]
    (kind, rate, remainder) == (opening.kind, opening.rate, 0)
      and (area.left, area.right) == (opening.column, opening.column + opening.columns)
      and (area.top, area.bottom) == (opening.row, opening.row + opening.rows)
  }
}

// Whether an open inlet covers any of some cells.
pub spec fn pour_into(valves: [Valve], cells: Set<Int>, water: Water) -> Bool {
  any valve in valves {
    valve.is_open(:inlet)
      and any cell in 0..water.depths.size { cells.has(cell) and water.is_in(valve.area, cell) }
  }
}

pub spec fn are_good(openings: [Opening], columns: Int, rows: Int) -> Bool {
  openings.sum(it => it.columns * it.rows) <= 1 << 32
    and every opening in openings { opening.is_good(columns, rows) }
}

spec fn Opening.is_good(self, columns: Int, rows: Int) -> Bool {
  0 <= @column < @column + @columns <= columns
    and 0 <= @row < @row + @rows <= rows
    and 0 <= @rate <= 1000 * meter
}

pub fn valves_for(openings: [Opening], water: Water) -> List<Valve> fails Problem {
  claim succeeds == are_good(openings, water.columns, water.rows)
  claim if succeeds {
    every valve in result {
      every pace: Pace { valve.fits(water, pace) }
    }
  }

  claim if succeeds { are_as_given(result, openings) }

  var valves = List<Valve>(), cells = 0
  for index, opening in openings {
    invariant cells == openings[..index].sum(it => it.columns * it.rows)
      and cells <= max_total_cells

    area = area_of(opening, water) else fail :bad_opening(index)
    rate = Rate.of(opening.rate) else fail :bad_opening(index)
    cells += opening.columns * opening.rows
    if cells > max_total_cells { fail :too_many_openings }
    valves.push(Valve { kind: opening.kind, area, rate })
  }

  valves
}

fn area_of(opening: Opening, water: Water) -> Area? {
  Opening { column, row, columns, rows, .. } = opening
  if not (0 <= column < water.columns and 1 <= columns <= water.columns - column) { return none }
  if not (0 <= row < water.rows and 1 <= rows <= water.rows - row) { return none }
  Area { left: column, top: row, right: column + columns, bottom: row + rows }
}

// Passes one step's water through each valve in turn.
pub fn run(edit valves: [Valve], pace: Pace, edit water: Water, edit exchange: Exchange) {
  proved require every valve in valves { valve.fits(water, pace) }
  claim every valve in valves { valve.fits(water, pace) }
  claim are_set_alike(valves, old valves)
  claim water.total() - exchange.net() == (old water).total() - (old exchange).net()
  claim exchange.follows(old exchange, valves)

  // A cell only gains under an open inlet, and only loses under an open drain.
  claim every cell, was in old water.depths {
    (water.depths[cell] <= was
        or any valve in old valves { valve.is_open(:inlet) and water.is_in(valve.area, cell) })
      and (water.depths[cell] >= was
        or any valve in old valves { valve.is_open(:drain) and water.is_in(valve.area, cell) })
  }

  for edit valve in valves { valve.run(pace, edit water, edit exchange) }
}

// Passes one step's water, and adds it to `exchange`.
pub fn Valve.run(edit self, pace: Pace, edit water: Water, edit exchange: Exchange) {
  proved require @fits(water, pace)
  claim @fits(water, pace)
  claim water.total() - exchange.net() == (old water).total() - (old exchange).net()

  // An inlet only pours, a drain only drains, and one that's shut does nothing.
  claim exchange.poured >= old exchange.poured and exchange.drained >= old exchange.drained
  claim @is_open(:inlet) or exchange.poured == old exchange.poured
  claim @is_open(:drain) or exchange.drained == old exchange.drained
  claim @kind == old @kind and @area == old @area and @rate == old @rate

  // Each of its cells gets a step's share of the rate, with the fraction of a unit carried over.
  spec owed = (old @rate) * pace.seconds + old @remainder
  spec steps = pace.frames * pace.steps_per_frame
  spec change = if (old @kind) == :inlet { owed / steps } else { -(owed / steps) }
  claim @remainder == owed % steps
  claim every cell, was in old water.depths {
    water.depths[cell] == if water.is_in(@area, cell) { adjusted(was, change) } else { was }
  }

  (due, remainder) = pace.share_of(@rate, @remainder)
  @remainder = remainder
  if due == 0 { return }

  match @kind {
    :inlet => exchange.poured = tally(exchange.poured, water.adjust(@area, Depth(due)))
    :drain => exchange.drained = tally(exchange.drained, -water.adjust(@area, -Depth(due)))
  }
}

fn tally(so_far: Int, units: Int) -> Int {
  so_far.checked_add(units) else panic("`max_total_cells` keeps a frame's units within 64 bits")
}
