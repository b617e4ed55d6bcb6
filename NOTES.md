# Notes

## Open questions
None.

## Rules that must always hold
1. **No water appears or vanishes.** It's counted in whole units, and only inlets, drains and tides change the total. From frame to frame, it changes by exactly what the frame says was poured and drained.
2. **No cell gives away more than it holds.**
3. **A basin stays dry until water tops its rim,** whether that's a curb or a barrier, unless an inlet or a tide pours straight into it.
4. **The same cues from a mark give the same take,** bit for bit, even from the middle of a tide's move or a tow.
5. **A prop stays put until the water is deep enough to lift it,** and never passes through a wall, even under tow.
6. **A bad scene or cue can't take the show off the air.** It's refused with a reason, and changes nothing.
7. **A tide never takes a cell past its level.** It neither pours above it nor drains below it.
8. **A tow never takes a prop past its spot, or further from it,** and never goes faster than its speed, even as it slides.
9. **Water that the frames show standing above a curb or a barrier spills,** if there's lower water or dry ground beyond it.
10. **Another frame rate gives nearly the same flood,** spills included, though not bit for bit.

## Other rules
README.md has the main rules for tides, floating, tows and marks.

Water
- The grid's edges are walls. To let water run off the set, put a drain along the edge.
- A current is at most 5 m/s along each axis, and only 8 m of the water's depth flows.
- A spill goes by how far the water stands above the rim, so water that's exactly level with it doesn't spill. A current that heads for the rim adds to the spill, and no other current takes from it.
- Water has momentum, so a sheet that's running back off a curb can take a second to turn around. A rim that's under water on both sides lets a current cross either way.
- A drain doesn't make up later for what its cells didn't have. An inlet or a tide stops at a cell that's 1,000 m deep.

Barriers
- A barrier has no thickness, and its top is a height, not a distance above the ground.
- A cell whose center is right on a barrier's line goes with the later columns.
- A cue moves a top at once. To raise a gate slowly, give a cue on each frame.

Props
- A prop pushes nothing aside, even under tow. One that's blocked loses its speed along that axis.
- If a prop's size is odd, the extra micrometer is on the far side of its center.

Cues
- A cue for frame n acts between frames n and n + 1, and the sheet needn't be sorted.
- A rate cue and a level cue for one tide on one frame both act.
- A cue for a frame that has passed does nothing, until a mark from before it is restored.
- One bad cue refuses the whole sheet, even if it isn't due yet.

Limits of a scene and its cues
- A grid has 1 to 65,535 columns and rows, of cells from 1 mm to 1,000 m wide.
- The frame rate is at least 1 a second, as a ratio of numbers up to 1,000,000.
- The ground has a height for each cell, and the water has a depth for each or for none.
- Heights, including a barrier's top and a tide's level, are within 1,000 m of 0. Depths are from 0 to 1,000 m, and rates from 0 to 1,000 m a second.
- A prop's sizes and draft are at least 1, and its draft is at most 1,000 m. An opening has at least one cell.
- Openings, barriers and props lie wholly on the grid, and the openings cover at most 2³² cells between them.
- A cue's frame is 0 or later, and it names an opening, a barrier or a prop that the scene has. A level cue names a tide, and its move lasts from 1 to 1,000,000 frames.
- A tow cue's speed is from 0 to 5 m a second. Unless that's 0, the prop has to lie wholly on the grid at the spot. The spot needn't be one that it can reach.

Limits in the renderer
- Marks are kept in memory, and can't be written to a file. To get one back after a restart, run the same scene and cues up to its frame.
- Running out of memory aborts the process, whether in making a flood, a mark or a frame. Each mark takes about 50 bytes a cell, so keep only those that you need.
- In C++, `meter` is an `int`, so work out a length of over 2,147 m in 64 bits, as in `int64_t{5000} * meter`.

Where it differs from a real street
- Receding water leaves a film that's slow to run off. After ten minutes, a street of 20 m still has 1 or 2 mm if it slopes, and 8 mm if it's flat. Draw that as wet ground.
- Deep water meets more drag, so a long street floods deeper at its head. A stream that's over 1 m deep, at 0.8 m a second, falls 37 cm over 80 m, where a real one would fall about 2.
- Shallow water gains little speed on a steeper slope. It runs hardly any faster down 30% than down 10%.
- Props hold back no water, and displace none. Put anything that should dam the street, or never float, into the ground or the barriers.
- Props don't turn or tilt. One that's carried to a drop, such as a sunken yard's edge, stays on the edge until the water below rises to it.
- Props have no height, so a floating ball is stopped by a sunken car, even 3 m above it.
- Props can jam in a gap for good, as two bins of 60 cm do in one of 1 m.
