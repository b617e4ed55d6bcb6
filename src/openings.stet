// Inlets, drains and tides, which are the only ways for water to come and go.

import ./moves { Move }
import ./pace { Pace }
import ./problem { Problem }
import ./units { Area, Depth, Height, max_depth, meter }
import ./water { Water, adjusted, nearer }

// A tide is an inlet and a drain in one, which works toward a level.
pub type OpeningKind = inlet | drain | tide

// A rectangle of cells where water comes or goes, such as a burst main, a grate or the rain.
pub data Opening {
  kind: OpeningKind,

  // Its first cell, and its size in cells.
  column: Int,
  row: Int,
  columns: Int,
  rows: Int,

  // The units a second for each of its cells, until a cue sets another rate. 0 is shut.
  rate: Int,

  // The height that a tide works toward, until a cue moves it. An inlet or a drain ignores it.
  level: Int = 0,
}

pub type Rate = Int where 0 <= it <= max_depth

// This keeps the units that pass in one frame within 64 bits.
const max_total_cells = 1 << 32

// An Opening as a running flood keeps it: checked, and with the rate and level that cues have set.
pub type Valve {
  pub readonly kind: OpeningKind,
  pub readonly area: Area,
  pub rate: Rate,

  // It stays at level 0 unless this is a tide.
  pub move: Move,

  // The part of a unit that's due, as `Pace.share_of` counts it.
  remainder: Size = 0,
}

// The units that came in by the openings, and left by them.
pub data Exchange { poured: Int = 0, drained: Int = 0 }

pub spec fn Exchange.net(self) -> Int { @poured - @drained }

// Whether the counts have only grown, and only where a valve that could do that is open.
pub spec fn Exchange.follows(self, earlier: Exchange, valves: [Valve]) -> Bool {
  @poured >= earlier.poured
    and @drained >= earlier.drained
    and (@poured == earlier.poured or any valve in valves { valve.may_pour() })
    and (@drained == earlier.drained or any valve in valves { valve.may_drain() })
}

pub spec fn are_set_alike(valves: [Valve], others: [Valve]) -> Bool {
  valves.size == others.size and every index, other in others {
    valves[index].kind == other.kind
      and valves[index].area == other.area
      and valves[index].rate == other.rate
      and valves[index].move == other.move
  }
}

pub spec fn Valve.is_open(self, kind: OpeningKind) -> Bool { @kind == kind and @rate > 0 }

pub spec fn Valve.may_pour(self) -> Bool { @is_open(:inlet) or @is_open(:tide) }

pub spec fn Valve.may_drain(self) -> Bool { @is_open(:drain) or @is_open(:tide) }

// Whether pouring could bring the surface up to a height.
spec fn Valve.pours_to(self, height: Int) -> Bool {
  @is_open(:inlet) or (@is_open(:tide) and height <= @move.level())
}

// Whether draining could bring the surface down to a height.
spec fn Valve.drains_to(self, height: Int) -> Bool {
  @is_open(:drain) or (@is_open(:tide) and height >= @move.level())
}

pub spec fn Valve.fits(self, water: Water, pace: Pace) -> Bool {
  @area.right <= water.columns
    and @area.bottom <= water.rows
    and @remainder < pace.frames * pace.steps_per_frame
}

// Whether each valve has the kind, the cells, the rate and any level of its opening.
pub spec fn are_as_given(valves: [Valve], openings: [Opening]) -> Bool {
  valves.size == openings.size and every index, opening in openings {
    Valve { kind, area, rate, move, remainder } = valves[index]
    (kind, rate, remainder) == (opening.kind, opening.rate, 0)
      and move.to == (if kind == :tide { opening.level } else { 0 })
      and move.from == move.to
      and (area.left, area.right) == (opening.column, opening.column + opening.columns)
      and (area.top, area.bottom) == (opening.row, opening.row + opening.rows)
  }
}

// Whether any of some cells is under an open inlet, or an open tide that's above its ground.
pub spec fn pour_into(valves: [Valve], cells: Set<Int>, water: Water) -> Bool {
  any valve in valves {
    any cell, ground in water.ground {
      cells.has(cell) and water.area_has_cell(valve.area, cell) and valve.pours_to(ground + 1)
    }
  }
}

pub spec fn are_good(openings: [Opening], columns: Int, rows: Int) -> Bool {
  openings.sum(it => it.columns * it.rows) <= 1 << 32
    and every opening in openings { opening.is_good(columns, rows) }
}

spec fn Opening.is_good(self, columns: Int, rows: Int) -> Bool {
  0 <= @column < @column + @columns <= columns
    and 0 <= @row < @row + @rows <= rows
    and 0 <= @rate <= 1000 * meter
    and (@kind != :tide or -1000 * meter <= @level <= 1000 * meter)
}

pub fn valves_for(openings: [Opening], water: Water) -> List<Valve> fails Problem {
  claim succeeds == are_good(openings, water.columns, water.rows)
  claim if succeeds {
    every valve in result {
      every pace: Pace { valve.fits(water, pace) }
    }
  }

  claim if succeeds { are_as_given(result, openings) }

  var valves = List<Valve>(), cells = 0
  for index, opening in openings {
    invariant cells == openings[..index].sum(it => it.columns * it.rows)
      and cells <= max_total_cells

    area = area_of(opening, water) else fail :bad_opening(index)
    rate = Rate.of(opening.rate) else fail :bad_opening(index)
    level =
      Height.of(if opening.kind == :tide { opening.level } else { 0 }) else fail :bad_opening(index)
    cells += opening.columns * opening.rows
    if cells > max_total_cells { fail :too_many_openings }
    valves.push(Valve { kind: opening.kind, area, rate, move: Move.holding(level) })
  }

  valves
}

fn area_of(opening: Opening, water: Water) -> Area? {
  Opening { column, row, columns, rows, .. } = opening
  if not (0 <= column < water.columns and 1 <= columns <= water.columns - column) { return none }
  if not (0 <= row < water.rows and 1 <= rows <= water.rows - row) { return none }
  Area { left: column, top: row, right: column + columns, bottom: row + rows }
}

// Passes one step's water through each valve in turn.
pub fn run(edit valves: [Valve], pace: Pace, edit water: Water, edit exchange: Exchange) {
  proved require every valve in valves { valve.fits(water, pace) }
  claim every valve in valves { valve.fits(water, pace) }
  claim are_set_alike(valves, old valves)
  claim water.total() - exchange.net() == (old water).total() - (old exchange).net()
  claim exchange.follows(old exchange, valves)

  // A cell only gains under an open inlet, and only loses under an open drain, or else under an
  // open tide whose level it hasn't passed.
  claim every cell, was in old water.depths {
    surface = water.ground[cell] + water.depths[cell]
    (water.depths[cell] <= was or any valve in old valves {
      valve.pours_to(surface) and water.area_has_cell(valve.area, cell)
    })
      and (water.depths[cell] >= was or any valve in old valves {
        valve.drains_to(surface) and water.area_has_cell(valve.area, cell)
      })
  }

  for edit valve in valves { valve.run(pace, edit water, edit exchange) }
}

// Passes one step's water, and adds it to `exchange`.
pub fn Valve.run(edit self, pace: Pace, edit water: Water, edit exchange: Exchange) {
  proved require @fits(water, pace)
  claim @fits(water, pace)
  claim water.total() - exchange.net() == (old water).total() - (old exchange).net()

  // An inlet only pours, a drain only drains, and one that's shut does nothing.
  claim exchange.poured >= old exchange.poured and exchange.drained >= old exchange.drained
  claim @may_pour() or exchange.poured == old exchange.poured
  claim @may_drain() or exchange.drained == old exchange.drained
  claim @kind == old @kind and @area == old @area and @rate == old @rate and @move == old @move

  // Each of its cells gets a step's share of the rate, with the fraction of a unit carried over.
  spec owed = (old @rate) * pace.seconds + old @remainder
  spec steps = pace.frames * pace.steps_per_frame
  spec level = (old @move).level()
  claim @remainder == owed % steps
  claim every cell, was in old water.depths {
    changed = match @kind {
      :inlet => adjusted(was, owed / steps)
      :drain => adjusted(was, -(owed / steps))
      :tide => nearer(was, water.ground[cell], level, owed / steps)
    }

    water.depths[cell] == if water.area_has_cell(@area, cell) { changed } else { was }
  }

  // A tide never takes a cell past its level.
  claim every cell, was in old water.depths {
    (before, after) = (water.ground[cell] + was, water.ground[cell] + water.depths[cell])
    if @kind == :tide { min(before, level) <= after <= max(before, level) }
  }

  (due, remainder) = pace.share_of(@rate, @remainder)
  @remainder = remainder
  if due == 0 { return }

  match @kind {
    :inlet => exchange.poured = tally(exchange.poured, water.adjust(@area, Depth(due)))
    :drain => exchange.drained = tally(exchange.drained, -water.adjust(@area, -Depth(due)))
    :tide => {
      (poured, drained) = water.approach(@area, @move.level(), Depth(due))
      exchange.poured = tally(exchange.poured, poured)
      exchange.drained = tally(exchange.drained, drained)
    }
  }
}

fn tally(so_far: Int, units: Int) -> Int {
  so_far.checked_add(units) else panic("`max_total_cells` keeps a frame's units within 64 bits")
}
