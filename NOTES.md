# Notes

## Open questions
- **Does a mark have to survive the renderer's restart?** The spec says "a saved mark". Marks are kept in memory, and can't be written to a file. To get one back after a restart, run the same scene and cues up to its frame.
- **Should props hold back water?** They don't: water runs through a car's footprint, and a floating prop displaces none. Put anything that should dam the street into the ground or the barriers.
- **Should props turn and tilt?** The spec asks only for positions, so footprints stay square to the grid. So a prop that's carried to a drop, such as a sunken yard's edge, stays on the edge until the water below rises to it.
- **Should props have a height?** They have none, so a floating ball is stopped by a sunken car, even 3 m above it. A height in `Prop` would let it pass.
- **Should running out of memory be an error that the renderer can catch?** It aborts the process, whether in making a flood, a mark or a frame. Each mark takes about 50 bytes a cell, so keep only those that you need.
- **Will anyone call the C functions directly?** They abort on a `kind` that they don't know, which only the C++ classes refuse. To refuse it there too, `kind` would have to be a plain number.
- **Will a scene have thousands of props?** Each one that's afloat is checked against all the others, so 1,000 fit in a frame and 4,000 take six. More would need an index by place.

## Rules that must always hold
1. **No water appears or vanishes.** It's counted in whole units, and only inlets and drains change the total.
2. **No cell gives away more than it holds.**
3. **A basin stays dry until water tops its rim,** whether that's a curb or a barrier.
4. **The same cues from a mark give the same take,** bit for bit.
5. **A prop stays put until the water is deep enough to lift it,** and never passes through a wall.
6. **A bad scene or cue can't take the show off the air.** It's refused with a reason, and changes nothing.

## Other rules
Water
- The grid's edges are walls. To let water run off the set, put a drain along the edge.
- Water that's exactly level with a rim doesn't spill, and it never passes between cells that touch only at a corner.
- A current is at most 5 m/s along each axis, and only 8 m of the water's depth flows.
- Another frame rate gives nearly the same flood, but not bit for bit.
- Receding water leaves a film that's slow to run off. After ten minutes, a street of 20 m still has 1 or 2 mm if it slopes, and 8 mm if it's flat. Draw that as wet ground.
- A drain takes no more than its cells hold, and doesn't make up the shortfall later. An inlet stops at a cell that's 1,000 m deep. Openings that overlap act in the scene's order.

Barriers
- A barrier has no thickness, and its top is a height, not a distance above the ground. Where two overlap, the higher counts.
- It stands between each two cells whose centers its line passes between. A center that's right on the line goes with the later columns.
- A cue moves a top at once. To raise a gate slowly, give a cue on each frame.

Props
- A prop floats when the surface at its center, less its draft, is at or above the highest ground or barrier under its footprint. Otherwise it rests on that, so a barrier that's raised under a prop lifts it.
- A floating prop takes about half a second to pick up the current at its center. It slides along whatever its underside doesn't clear, and along other props, which it doesn't push. Props that start out overlapping ignore each other until they part.
- A prop that's stranded loses its speed, and one that's blocked loses its speed along that axis.
- If a prop's size is odd, the extra micrometer is on the far side of its center.

Cues and marks
- A cue for frame n acts between frames n and n + 1. The sheet needn't be sorted, and of two cues for one thing on one frame, the later in the sheet wins.
- A cue for a frame that has passed does nothing, until a mark from before it is restored.
- One bad cue refuses the whole sheet, even if it isn't due yet.
- A cue or an opening whose `kind` isn't one of its constants is bad. The C++ classes refuse it, but the C functions under them abort.
- A mark holds the rates and barrier tops of its moment, but not the cue sheet. It can be restored into any flood, which then takes on the mark's scene.

Limits
- A grid has 1 to 65,535 columns and rows, of cells from 1 mm to 1,000 m wide.
- The ground has a height for each cell, and the water has a depth for each or for none.
- Heights are within 1,000 m of 0. Depths are from 0 to 1,000 m, and rates from 0 to 1,000 m a second.
- A prop's sizes and draft are at least 1, and its draft is at most 1,000 m. An opening has at least one cell.
- A cue's frame is 0 or later, and it names an opening or a barrier that the scene has.
- The frame rate is at least 1 a second, as a ratio of numbers up to 1,000,000.
- Openings, barriers and props lie wholly on the grid, and the openings cover at most 2³² cells between them.
