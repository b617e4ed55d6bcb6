# Notes

## Open questions
None.

## Rules that must always hold
1. **No water appears or vanishes.** It's counted in whole units, and only inlets, drains and tides change the total. From frame to frame, it changes by exactly what the frame says was poured and drained.
2. **No cell gives away more than it holds.**
3. **A basin stays dry until water tops its rim,** whether that's a curb or a barrier, unless an inlet or a tide pours straight into it.
4. **The same cues from a mark give the same take,** bit for bit, even from the middle of a tide's move or a tow.
5. **A prop stays put until the water is deep enough to lift it,** and never passes through a wall, even under tow.
6. **A bad scene or cue can't take the show off the air.** It's refused with a reason, and changes nothing.
7. **A tide never takes a cell past its level.** It neither pours above it nor drains below it.
8. **A tow never takes a prop past its spot, or further from it,** and never goes faster than its speed, even as it slides.
9. **Water that the frames show standing above a curb or a barrier spills,** if there's lower water or dry ground beyond it.
10. **Another frame rate gives nearly the same flood,** spills included, though not bit for bit.

## Other rules
Water
- The grid's edges are walls. To let water run off the set, put a drain along the edge.
- Water that's exactly level with a rim doesn't spill, and it never passes between cells that touch only at a corner.
- A current is at most 5 m/s along each axis, and only 8 m of the water's depth flows.
- A spill goes by how far the water stands above the rim. A current along the rim or away from it doesn't hold it back, and one that heads for it adds to it.
- Water has momentum, so a sheet that's running back off a curb can take a second to turn around. A rim that's under water on both sides lets a current cross either way.
- Receding water leaves a film that's slow to run off. After ten minutes, a street of 20 m still has 1 or 2 mm if it slopes, and 8 mm if it's flat. Draw that as wet ground.
- A drain takes no more than its cells hold, and doesn't make up the shortfall later. An inlet stops at a cell that's 1,000 m deep. Openings that overlap act in the scene's order.

Tides
- Each time that a tide runs, it pours into each of its cells whose surface is below its level, and drains each whose surface is above. It changes a cell by as much as an inlet or a drain of its rate would, but stops at the level. A cell whose ground is at or above the level drains until it's dry.
- It changes only its own cells. A basin inside its rectangle fills, as under an inlet. One outside fills only over its rim, and keeps what's below that.
- The openings run after the water has flowed, so a frame shows a tide's cell at its level unless a wave outruns the tide's rate, or a later opening changes the cell. A wave that does so spills over any rim that it tops.
- A frame counts what a tide pours as poured, and what it takes as drained. One isn't set off against the other.
- A level cue for frame n, with a length of d, starts a move from the level at frame n. The level at frame n + k is that plus k/d of the difference, rounded toward the old level, and from frame n + d on it's the new one.
- Between two frames, a tide works toward the later frame's level, so a length of 1 acts at once.
- A level cue during a move replaces that move. A rate cue and a level cue on one frame both act.
- A move that has begun goes on while the tide is shut, and if its cue is taken off the sheet.
- A frame has a level for each opening, in the scene's order. An inlet or a drain ignores the `level` that it's given, and shows 0.

Barriers
- A barrier has no thickness, and its top is a height, not a distance above the ground. Where two overlap, the higher counts.
- It stands between each two cells whose centers its line passes between. A center that's right on the line goes with the later columns.
- A cue moves a top at once. To raise a gate slowly, give a cue on each frame.

Props
- A prop floats when the surface at its center, less its draft, is at or above the highest ground or barrier under its footprint. Otherwise it rests on that, so a barrier that's raised under a prop lifts it.
- A floating prop that isn't being towed takes about half a second to pick up the current at its center.
- A floating prop slides along whatever its underside doesn't clear, and along other props, which it doesn't push. Props that start out overlapping ignore each other until they part.
- A prop that's stranded loses its speed, and one that's blocked loses its speed along that axis.
- Anything that should never float belongs in the ground.
- If a prop's size is odd, the extra micrometer is on the far side of its center.

Tows
- From its cue's frame on, a tow moves a floating prop in place of the current. The prop heads straight for the spot at the cue's speed, with no run-up.
- It stops with its center exactly on the spot, and stays there however the water flows. It still rises and falls with the water.
- A towed prop that's aground waits, and one that's blocked pushes nothing aside. No frame reports either.
- A towed prop that's blocked along one axis slides along the other at the tow's whole speed, until it's free or level with the spot. It doesn't look for a way around. Once it's free, it heads straight for the spot from where it is, and doesn't make up the time.
- A tow lasts until the next tow cue for that prop, even if its own cue is taken off the sheet.
- A speed of 0 lets the prop go, and that cue's spot is ignored. The prop then picks up the current from rest. If it wasn't being towed before that frame, the cue does nothing.

Cues and marks
- A cue for frame n acts between frames n and n + 1. The sheet needn't be sorted, and of two cues for one thing on one frame, the later in the sheet wins.
- A cue for a frame that has passed does nothing, until a mark from before it is restored.
- One bad cue refuses the whole sheet, even if it isn't due yet.
- A mark holds the rates, barrier tops, tide levels, moves and tows of its moment, but not the cue sheet. It can be restored into any flood, which then takes on the mark's scene.

Limits
- A grid has 1 to 65,535 columns and rows, of cells from 1 mm to 1,000 m wide.
- The ground has a height for each cell, and the water has a depth for each or for none.
- Heights, including a barrier's top and a tide's level, are within 1,000 m of 0. Depths are from 0 to 1,000 m, and rates from 0 to 1,000 m a second.
- A prop's sizes and draft are at least 1, and its draft is at most 1,000 m. An opening has at least one cell.
- A cue's frame is 0 or later, and it names an opening, a barrier or a prop that the scene has. A level cue names a tide, and its length is from 1 to 1,000,000 frames.
- A tow cue's speed is from 0 to 5 m a second. Unless that's 0, the prop has to lie wholly on the grid at the spot. The spot needn't be one that it can reach.
- The frame rate is at least 1 a second, as a ratio of numbers up to 1,000,000.
- Openings, barriers and props lie wholly on the grid, and the openings cover at most 2³² cells between them.
- A cue or an opening whose `kind` isn't one of its constants is bad. The C++ classes refuse it, but the C functions under them abort.
- Marks are kept in memory, and can't be written to a file. To get one back after a restart, run the same scene and cues up to its frame.
- Running out of memory aborts the process, whether in making a flood, a mark or a frame. Each mark takes about 50 bytes a cell, so keep only those that you need.
- In C++, `meter` is an `int`, so work out a length of over 2,147 m in 64 bits, as in `int64_t{5000} * meter`.
- Deep water meets more drag than on a real street, so a long one floods deeper at its head. A stream that's over 1 m deep, at 0.8 m a second, falls 37 cm over 80 m, where a real one would fall about 2.
- Shallow water gains little speed on a steeper slope. It runs hardly any faster down 30% than down 10%.
- Props can jam in a gap for good, as two bins of 60 cm do in one of 1 m.
- Props hold back no water, and displace none. Put anything that should dam the street into the ground or the barriers.
- Props don't turn or tilt. One that's carried to a drop, such as a sunken yard's edge, stays on the edge until the water below rises to it.
- Props have no height, so a floating ball is stopped by a sunken car, even 3 m above it.
- Each prop that's afloat is checked against all the others, so 1,000 fit in a frame and 4,000 take six.
