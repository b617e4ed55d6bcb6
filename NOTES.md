# Notes

## Open questions
- **Does a mark have to survive the renderer's restart?** The spec says "a saved mark". Marks are kept in memory, and can't be written to a file. To get one back after a restart, run the same scene and cues up to its frame.
- **Should props hold back water?** They don't: water runs through a car's footprint, and a floating prop displaces none. Put anything that should dam the street into the ground or the barriers.
- **Should props turn and tilt?** The spec asks only for positions, so footprints stay square to the grid.

## Rules that must always hold
1. **No water appears or vanishes.** It's counted in whole units, and only inlets and drains change the total.
2. **No cell gives away more than it holds.**
3. **A basin stays dry until water tops its rim,** whether that's a curb or a barrier.
4. **The same cues from a mark give the same take,** bit for bit.
5. **A prop stays put until the water is deep enough to lift it,** and never passes through a wall.
6. **A bad scene or cue can't take the show off the air.** It's refused with a reason, and changes nothing.

## Other rules
Water
- The grid's edges are walls. To let water run off the set, put a drain along the edge.
- Water that's exactly level with a rim doesn't spill, and it never passes between cells that touch only at a corner.
- A current is at most 5 m/s along each axis, and only 8 m of the water's depth flows.
- Receding water leaves a film of under a millimeter, which is slow to run off. Draw that as wet ground.
- A drain takes no more than its cells hold, and doesn't make up the shortfall later. An inlet stops at a cell that's 1,000 m deep. Openings that overlap act in the scene's order.

Barriers
- A barrier has no thickness, and its top is a height, not a distance above the ground. Where two overlap, the higher counts.
- It stands between each two cells whose centers its line passes between. A center that's right on the line goes with the later columns.
- A cue moves a top at once. To raise a gate slowly, give a cue on each frame.

Props
- A prop floats when the surface at its center, less its draft, is at or above the highest ground or barrier under its footprint. Otherwise it rests on that, so a barrier that's raised under a prop lifts it.
- A floating prop takes about half a second to pick up the current at its center. It slides along whatever its underside doesn't clear, and along other props, which it doesn't push. Props that start out overlapping ignore each other until they part.
- A prop that's stranded loses its speed, and one that's blocked loses its speed along that axis.
- If a prop's size is odd, the extra micrometer is on the far side of its center.

Cues and marks
- A cue for frame n acts between frames n and n + 1. The sheet needn't be sorted, and of two cues for one thing on one frame, the later in the sheet wins.
- A cue for a frame that has passed does nothing, until a mark from before it is restored.
- One bad cue refuses the whole sheet, even if it isn't due yet.
- A cue or an opening whose `kind` isn't one of its constants is bad. The C++ classes refuse it, but the C functions under them abort.
- A mark holds the rates and barrier tops of its moment, but not the cue sheet. It can be restored into any flood, which then takes on the mark's scene.

Limits, which keep the arithmetic within its integers
- A grid has 1 to 65,535 columns and rows, of cells from 1 mm to 1,000 m wide.
- Heights are within 1,000 m of 0. Depths and drafts are at most 1,000 m, and rates at most 1,000 m a second. A draft is at least 1.
- The frame rate is at least 1 a second, as a ratio of numbers up to 1,000,000.
- Openings, barriers and props lie wholly on the grid, and the openings cover at most 2³² cells between them.
