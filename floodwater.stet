// Runs shallow water through a virtual street, for a renderer in C++.
//
// Lengths and heights are whole micrometers. A unit of water covers one cell to a depth of one
// micrometer. Cells are listed row by row, with x running along a row and y from row to row.

// A panic would abort the renderer, so each index and sum has to be proved safe.
must only panic explicitly

import ./src/barriers { Barrier, Wall }
import ./src/cues { Cue, Targets }
import ./src/faces { Physics }
import ./src/moves { FrameCount, Move }
import ./src/openings { Exchange, Opening, Valve }
import ./src/pace { FrameRate, Pace }
import ./src/problem { Problem }
import ./src/props { Body, Pose, Prop }
import ./src/rims
import ./src/tows { Speed, Tow }
import ./src/units { CellCount, CellSize, Depth, Distance, Height }
import ./src/water { Water }

// A meter, in micrometers.
export const meter = units.meter

// The street as it is at frame 0. Nothing here is used after the call that it's passed to.
pub data Scene {
  columns: Int,
  rows: Int,

  // The width of a cell, which is square.
  cell_size: Int,
  frame_rate: FrameRate,

  // The height of the ground in each cell, including curbs and buildings.
  ground: [i32],

  // The depth of the water in each cell. Leave it empty for a dry street.
  water: [i32],
  openings: [Opening],
  barriers: [Barrier],
  props: [Prop],
}

// Whether a scene is within the limits in NOTES.md. They're written out again here, and for each
// part of a scene, so that a change to one of the code's limits breaks a claim.
spec fn Scene.is_good(self) -> Bool {
  1 <= @columns <= 65_535
    and 1 <= @rows <= 65_535
    and 1000 <= @cell_size <= 1000 * meter
    and 1 <= @frame_rate.seconds <= @frame_rate.frames <= 1_000_000
    and is_good_ground(@ground, @columns * @rows)
    and is_good_water(@water, @columns * @rows)
    and openings.are_good(@openings, @columns, @rows)
    and barriers.are_good(@barriers, @columns, @rows)
    and props.are_good(@props, @columns * @cell_size, @rows * @cell_size)
}

spec fn is_good_ground(heights: [i32], cells: Int) -> Bool {
  heights.size == cells and every height in heights { -1000 * meter <= height <= 1000 * meter }
}

spec fn is_good_water(depths: [i32], cells: Int) -> Bool {
  (depths.size == 0 or depths.size == cells)
    and every depth in depths { 0 <= depth <= 1000 * meter }
}

// All that there is to draw at one moment. Each of the first four lists has an item for every cell.
pub data Frame {
  // The height of the water's surface, or of the ground where that's dry.
  surface: List<i32> = [],
  depth: List<i32> = [],

  // In meters a second.
  current_x: List<F32> = [],
  current_y: List<F32> = [],

  // In the scene's order.
  props: List<Pose> = [],

  number: Int = 0,
  columns: Int = 0,
  rows: Int = 0,

  // The units of water in the whole street, and those that came and went since the frame before.
  total: Int = 0,
  poured: Int = 0,
  drained: Int = 0,

  // Each tide's level, at its position in the scene's openings. An inlet or a drain has 0.
  levels: List<i32> = [],
}

// A street and its water.
pub type Flood {
  pace: Pace,
  water: Water,

  // The running forms of the scene's openings, barriers and props, in the same order.
  valves: List<Valve>,
  walls: List<Wall>,
  bodies: List<Body>,

  // One for each body. Kept in the bodies, they'd slow each prop's search for others in its way.
  towing: List<Tow?>,
  frame_number: Int = 0,
  exchange: Exchange = Exchange {},

  // The deepest that each cell has been at either end of any step of the last frame. Only claims
  // read this.
  peaks: ProofOnly<List<Depth>>,
}
  claim @peaks.size == @water.depths.size
  claim @towing.size == @bodies.size
  claim every valve in @valves { valve.fits(@water, @pace) }
  claim props.all_on_grid(@bodies, @water, @pace.cell_size)

  // What holds back water and props at each face is the highest barrier there, at its present top.
  claim barriers.stand_in(@walls, @water)

export fn Flood.new(scene: Scene) -> Flood fails Problem {
  claim succeeds == scene.is_good()
  claim if succeeds {
    every cell, depth in result.water.depths {
      depth == if scene.water.is_empty() { 0 } else { scene.water[cell] }
    }
  }

  claim if succeeds { result.frame_number == 0 and result.has_grid_of(scene) }
  claim if succeeds { openings.are_as_given(result.valves, scene.openings) }
  claim if succeeds { barriers.are_as_given(result.walls, scene.barriers) }
  claim if succeeds { props.are_as_given(result.bodies, scene.props) }
  claim if succeeds {
    every tow in result.towing { tow is none }
  }

  columns = CellCount.of(scene.columns) else fail :bad_grid_size
  rows = CellCount.of(scene.rows) else fail :bad_grid_size
  cell_size = CellSize.of(scene.cell_size) else fail :bad_cell_size
  pace = Pace.new(cell_size, scene.frame_rate)
  ground = checked_ground(scene.ground, columns * rows)
  depths = checked_depths(scene.water, ground.size)
  var water = Water.new(columns, rows, ground, depths)
  valves = openings.valves_for(scene.openings, water)
  walls = barriers.walls_for(scene.barriers, water)
  barriers.place(walls, edit water)
  bodies = props.bodies_for(scene.props, water, cell_size)
  towing = List<Tow?>.filled(bodies.size, none)
  spec peaks = water.depths
  Flood { pace, water, valves, walls, bodies, towing, peaks: proof_only(peaks) }
}

spec fn Flood.has_grid_of(self, scene: Scene) -> Bool {
  (@water.columns, @water.rows, @pace.cell_size) == (scene.columns, scene.rows, scene.cell_size)
    and (@pace.frames, @pace.seconds) == (scene.frame_rate.frames, scene.frame_rate.seconds)
    and @water.ground.size == scene.ground.size
    and every cell, height in scene.ground { @water.ground[cell] == height }
}

fn checked_ground(heights: [i32], cells: Size) -> List<Height> fails Problem {
  claim succeeds == is_good_ground(heights, cells)
  claim if succeeds {
    result.size == cells
      and cells == heights.size
      and every cell, height in heights { result[cell] == height }
  }

  if heights.size != cells { fail :wrong_ground_count }

  var ground = List<Height>()
  for cell, height in heights { ground.push(Height.of(height) else fail :bad_ground(cell)) }
  ground
}

fn checked_depths(water: [i32], cells: Size) -> List<Depth> fails Problem {
  claim succeeds == is_good_water(water, cells)

  if water.is_empty() { return List.filled(cells, Depth(0)) }
  if water.size != cells { fail :wrong_water_count }

  var depths = List<Depth>()
  for cell, depth in water { depths.push(Depth.of(depth) else fail :bad_water(cell)) }
  depths
}

// Plays the cues for the present frame, in the order that they're listed, and moves on to the next
// frame. Pass the whole cue sheet each time, since the flood doesn't keep it. It needn't be sorted.
export fn Flood.advance(edit self, sheet: [Cue]) fails Problem uses nothing {
  // Only a bad cue is refused, and then nothing changes.
  claim fails == old sheet.any(cue => not cue.is_valid(@targets()))
  claim if fails { identical(self, old self) } else { @frame_number == old @frame_number + 1 }

  // The cues do what they say, and the rest of the street stays as it was.
  claim if succeeds {
    @has_played(sheet, old self) and @has_moved_tides(sheet, old self, 1)
  }

  claim @pace == old @pace and @water.has_ground_of(old @water)
  claim props.are_alike(@bodies, old @bodies)

  // The total changes only by what open inlets and tides poured, and open drains and tides took.
  claim if succeeds {
    @water.total() == (old @water).total() + @exchange.poured - @exchange.drained
      and @exchange.poured >= 0
      and @exchange.drained >= 0
      and (@exchange.poured == 0 or any valve in @valves { valve.may_pour() })
      and (@exchange.drained == 0 or any valve in @valves { valve.may_drain() })
  }

  // A dry basin that nothing pours into stays dry, unless the water beside it tops its rim.
  claim if succeeds {
    every basin: Set<Int> {
      if rims.is_dry(basin, old @water) and @shelters(basin) { rims.is_dry(basin, @water) }
    }
  }

  // A prop stays put unless the water gets deep enough to lift it, and never passes through a wall.
  claim if succeeds {
    @has_left_aground(old @bodies) and @has_kept_penned(old @bodies)
  }

  claim props.stay_apart(@bodies, old @bodies)

  // A tow never takes a prop past its spot, or further from it, and leaves it no speed of its own.
  claim if succeeds {
    props.have_neared_spots(@bodies, old @bodies, @towing)
      and props.are_still_if_towed(@bodies, @towing)
  }

  cues.check(sheet, @targets())
  @play(sheet)

  // Between two frames, a tide works toward the later one's level.
  for edit valve in @valves { valve.move.next_frame() }

  physics = @pace.physics()
  @exchange = Exchange {}
  @peaks = proof_only(@water.depths)
  for _ in 0..@pace.steps_per_frame {
    invariant props.are_alike(@bodies, old @bodies)
    invariant @has_kept_penned(old @bodies)

    @step(physics)
  }

  @frame_number += 1
}

// One of a frame's steps: the water flows, the openings pass theirs, and then the props drift. In
// that order, the surface that a frame shows is the one that flows next, so what's seen above a rim
// spills. Each claim is this step's part of one on `advance`.
fn Flood.step(edit self, physics: Physics) {
  claim @water.total() - @exchange.net() == (old @water).total() - (old @exchange).net()
  claim @exchange.follows(old @exchange, @valves)
  claim openings.are_set_alike(@valves, old @valves)
  claim props.are_alike(@bodies, old @bodies)
  claim every basin: Set<Int> {
    if @shelters(basin) { (old self).shelters(basin) }
  }

  claim every basin: Set<Int> {
    if rims.is_dry(basin, old @water) and @shelters(basin) { rims.is_dry(basin, @water) }
  }

  claim every cell, peak in old @peaks { peak <= @peaks[cell] }
  claim @has_left_aground(old @bodies) and @has_kept_penned(old @bodies)
  claim props.stay_apart(@bodies, old @bodies)
  claim tows.are_set_alike(@towing, old @towing)
  claim props.have_neared_spots(@bodies, old @bodies, @towing)
  claim props.are_still_if_towed(@bodies, @towing)

  @peaks = proof_only(rims.deeper_of(@peaks, @water.depths))
  spec before = @water

  @water.step(physics)
  openings.run(edit @valves, @pace, edit @water, edit @exchange)
  props.drift(edit @bodies, edit @towing, @water, @pace)

  @peaks = proof_only(rims.deeper_of(@peaks, @water.depths))
  proof rims.basins_hold(@walls, before, @peaks)
  proof rims.pens_hold(old @bodies, @walls, @water, @peaks, @pace.cell_size)
}

// Whether a basin has had nothing to pour into it in the last frame, and no water above its rim.
spec fn Flood.shelters(self, basin: Set<Int>) -> Bool {
  not openings.pour_into(@valves, basin, @water) and rims.keeps_out(basin, @walls, @water, @peaks)
}

// Whether each prop is where it was earlier, if the water there hasn't been as deep as its draft.
spec fn Flood.has_left_aground(self, earlier: [Body]) -> Bool {
  require props.all_on_grid(earlier, @water, @pace.cell_size)

  @bodies.size == earlier.size and every index, was in earlier {
    if @peaks[was.cell(@water, @pace.cell_size)] < was.draft { @bodies[index].is_where(was) }
  }
}

// Whether each prop is still in every pen that it was in earlier, if the water there hasn't been
// high enough to lift it over the pen's rim.
spec fn Flood.has_kept_penned(self, earlier: [Body]) -> Bool {
  require props.all_on_grid(earlier, @water, @pace.cell_size)

  @bodies.size == earlier.size and every index, was in earlier {
    every pen: Set<Int> {
      if was.is_in_pen(pen, @water, @pace.cell_size)
          and rims.keeps_in(pen, was.draft, @walls, @water, @peaks) {
        @bodies[index].is_in_pen(pen, @water, @pace.cell_size)
      }
    }
  }
}

// Whether each rate, top and tow is what the sheet's cues for the earlier flood's frame make it,
// and the openings and barriers are otherwise as they were.
spec fn Flood.has_played(self, sheet: [Cue], earlier: Flood) -> Bool {
  are_valves_cued(@valves, earlier.valves, sheet, earlier.frame_number)
    and are_walls_cued(@walls, earlier.walls, sheet, earlier.frame_number)
    and are_tows_cued(@towing, earlier.towing, sheet, earlier.frame_number)
}

spec fn are_valves_cued(valves: [Valve], earlier: [Valve], sheet: [Cue], frame: Int) -> Bool {
  valves.size == earlier.size and every index, was in earlier {
    action = cues.last_action(sheet, frame, :rate_of(index))
    rate = if action is some(:set_rate(change)) { change.rate } else { was.rate }
    valves[index].rate == rate and valves[index].kind == was.kind and valves[index].area == was.area
  }
}

spec fn are_walls_cued(walls: [Wall], earlier: [Wall], sheet: [Cue], frame: Int) -> Bool {
  walls.size == earlier.size and every index, was in earlier {
    action = cues.last_action(sheet, frame, :top_of(index))
    top = if action is some(:set_top(change)) { change.top } else { was.top }
    walls[index].top == top and walls[index].faces == was.faces
  }
}

spec fn are_tows_cued(towing: [Tow?], earlier: [Tow?], sheet: [Cue], frame: Int) -> Bool {
  towing.size == earlier.size and every index, was in earlier {
    setting = tows.setting_of(towing[index])
    match cues.last_action(sheet, frame, :tow_of(index)) {
      some(:set_tow(change)) if change.speed == 0 => setting is none
      some(:set_tow(change)) => setting == (change.x, change.y, change.speed)
      else => setting == tows.setting_of(was)
    }
  }
}

// Whether each tide is some frames further on: in the move that the sheet's last cue for it starts
// from the earlier flood's level, or else in the move that it was already making.
spec fn Flood.has_moved_tides(self, sheet: [Cue], earlier: Flood, frames: Int) -> Bool {
  @valves.size == earlier.valves.size and every index, was in earlier.valves {
    Move { from, to, duration, elapsed } = @valves[index].move
    action = cues.last_action(sheet, earlier.frame_number, :level_of(index))
    if action is some(:set_level(change)) {
      (from, to, duration, elapsed) == (was.move.level(), change.level, change.frames, frames)
    } else {
      (from, to, duration) == (was.move.from, was.move.to, was.move.duration)
        and elapsed == min(was.move.elapsed + frames, duration)
    }
  }
}

fn Flood.targets(self) -> Targets {
  // The claim on which sheets `advance` refuses rests on this.
  claim identical(result.valves, @valves) and identical(result.walls, @walls)
  claim identical(result.bodies, @bodies) and identical(result.water, @water)
  claim result.cell_size == @pace.cell_size

  Targets {
    valves: @valves,
    walls: @walls,
    bodies: @bodies,
    water: @water,
    cell_size: @pace.cell_size,
  }
}

fn Flood.play(edit self, sheet: [Cue]) {
  proved require every cue in sheet { cue.is_valid(@targets()) }
  claim @has_played(sheet, old self) and @has_moved_tides(sheet, old self, 0)
  claim identical(@bodies, old @bodies)

  var has_moved_wall = false
  for at, cue in sheet {
    invariant @has_played(sheet[..at], old self)

    if cue.frame != @frame_number { continue }

    match cue.action {
      :set_rate(change) => @valves[change.opening].rate = change.rate
      :set_top(change) => {
        @walls[change.barrier].top = Height(change.top)
        has_moved_wall = true
      }
      :set_level(change) =>
        @valves[change.opening].move.redirect(Height(change.level), FrameCount(change.frames))
      // It's a step under tow that takes away a prop's glide, so a tow that's overruled on its own
      // frame leaves no trace.
      :set_tow(change) if change.speed == 0 => @towing[change.prop] = none
      :set_tow(change) =>
        @towing[change.prop] = Tow.new(Distance(change.x), Distance(change.y), Speed(change.speed))
    }
  }

  if has_moved_wall { barriers.place(@walls, edit @water) }
}

// Overwrites `frame` with the present moment. Start with a Frame of zeros, and pass the same one
// each time, so that its memory is reused.
export fn Flood.read_frame(self, edit frame: Frame) {
  claim frame.total == @water.total() and frame.depth.size == @water.depths.size
  claim frame.poured == @exchange.poured and frame.drained == @exchange.drained
  claim every cell, depth in @water.depths {
    frame.depth[cell] == depth and frame.surface[cell] == @water.ground[cell] + depth
  }

  claim (frame.number, frame.columns, frame.rows) == (@frame_number, @water.columns, @water.rows)
  claim frame.props.size == @bodies.size
  claim every index, body in @bodies {
    body.is_shown_by(frame.props[index], @water, @pace.cell_size)
  }

  claim frame.levels.size == @valves.size
  claim every index, valve in @valves { frame.levels[index] == valve.move.level() }

  cells = @water.depths.size
  resize(edit frame.surface, cells, 0)
  resize(edit frame.depth, cells, 0)
  resize(edit frame.current_x, cells, 0.0)
  resize(edit frame.current_y, cells, 0.0)

  frame.total = @water.write_levels(edit frame.surface, edit frame.depth)
  @water.write_currents(@pace.cell_speed(), edit frame.current_x, edit frame.current_y)
  frame.props.clear()
  for body in @bodies { frame.props.push(body.pose(@water, @pace.cell_size)) }
  frame.levels.clear()
  for valve in @valves { frame.levels.push(valve.move.level()) }

  (frame.number, frame.columns, frame.rows) = (@frame_number, @water.columns, @water.rows)
  (frame.poured, frame.drained) = (@exchange.poured, @exchange.drained)
}

fn resize<T: Plain>(edit items: List<T>, size: Size, filler: T) {
  items.truncate(size)
  items.grow_to(size, filler)
}

// A moment to come back to. It's a whole copy of the flood, so it can outlive that, and be restored
// any number of times.
pub type Mark { flood: Flood }

export fn Flood.mark(self) -> Mark {
  claim identical(result.flood, self)

  Mark { flood: self }
}

// Puts everything back as it was at the mark, including the frame number. A mark from another flood
// brings its scene with it.
export fn Flood.restore(edit self, mark: Mark) {
  claim identical(self, mark.flood)

  self = mark.flood
}
