# Reviews

## 2027-01-07, at 0150ed1
Two small bugs, both with tides. None was found in tows, marks or the count of water.

**Tried,** from C++ against a release build:
- 3,000 random tow sheets, with odd sizes, spots on the grid's edges, cells from 1 mm to 1,000 m and 1 to 1,000,000 frames a second. All kept within a micrometer of a straight line. Rafts of up to 100 touching props arrived at most 8 frames late.
- Retakes from a third of a take's 400 frames, in other floods on four threads. The take was also the same with six floods at once, after a fork, under valgrind, and with floating-point traps and flush-to-zero on.
- A take with 1,000 props and no tow, against the build before tows. It was the same, and as fast.
- 360 random streets with and without a tide, none of which went unstable in four minutes. The demo at 25 cell sizes and six frame rates, transposed, and 900 m higher and lower. README.md's examples.
- Grids of 65,535 by 1 and 4,096², 4,000 props, and a sheet of a million cues (17 ms a frame).

All the scenes below have cells of 10 cm, at 50 frames a second.

### Bugs
1. **Under a tide, water stands above a barrier for 13 seconds, and none spills.**
   - *Input:* 200 by 40 dry cells at height 0, with a barrier from (150, 0) to (150, 40) whose top is 80 cm. Opening 0 is an inlet on columns 0 to 4, at 50 cm a second. Opening 1 is a tide on columns 0 to 149, shut, at a level of 20 cm. The sheet is `set_rate(300, 0, 0)`, `set_rate(300, 1, 10 * meter)` and `set_level(300, 1, 79 * cm, 250)`. That's a river and then a tide, as README.md advises.
   - *Right:* the surface stays at or below the top, or else water spills. README.md says that water "does spill once it tops a curb or a barrier, and doesn't heap up behind it".
   - *Seen:* the surface in column 149 is above the top on every frame from 579 to 1,244, and reaches 82.1 cm, while column 147 is at 79.1 cm. The far side stays wholly dry. With the inlet at 1 m a second, it reaches 83.5 cm, and is above the top for 15 s. A tide of 1,000 m a second does the same.
2. **A tide that covers everything makes a current on sloping ground, and props drift off.**
   - *Input:* 200 by 60 dry cells, whose ground falls from 0 by 2 mm a column. A bin, 60 cm square with a draft of 8 cm, is at (10 m, 3 m). A tide covers every cell, at 10 m a second and a level of 0. The sheet is `set_level(0, 0, meter, 1)`.
   - *Right:* the bin stays at x = 10 m. README.md says, "A tide makes no current of its own. Under one that covers everything, props rise straight up."
   - *Seen:* it's at 10.17 m after 10 s, and 10.44 m after a minute. With a gentle rise of 250 frames, it still drifts 7 cm. From a level of -40 cm, a one-frame cue at 1 m a second sends it 4.4 m, but a rise of 250 frames at 10 m a second leaves it in place. So it happens when the level starts above dry ground, or outruns the rate. The rules for tides in NOTES.md allow this, so it may be README.md that's wrong.

### For the owner to decide
README.md or NOTES.md allows each of these, but each could spoil a shot.
1. **Should a tide that's below the sandbags keep the far side dry?** In bug 1, with the inlet at 1 m a second and a rise of 100 frames, the water heaps to 88 cm and 128 liters get over. The river alone reaches only 50 cm.
2. **Should a frame say that a tow is blocked?** In still water, a free ball of 10 cm stops a towed car for good, 8 m short of its spot. A sunken car stops a towed bin that floats 3.9 m above the ground.
3. **Should a towed prop slide at its full speed?** A bin is towed at 1 m a second from (2, 4.2) to (25, 4.31), and clips the end of a wall from (5, 0) to (5, 4) by 9 cm. It takes 69 s, where a clear run would take 23. To (25, 4.3), it takes 266 s.
4. **Should a tow be able to get a prop off an edge or a gate?** A bin that's towed to a drop of 1 m, in 30 cm of water, grounds there and can't be towed back. A gate of 3 m that shuts under a towed bin lifts it to the top in one frame, and it stays there until the gate is lowered.
5. **Should one cell decide a large prop's height?** A car of 4.2 m, towed through 50 cm of water, drops to the road over a grate of 40 cm that drains 20 m a second, and stays there. At 10 m a second it only dips by 4 cm.
6. **Is "within a millimeter" meant for the whole road?** README.md says that of a tide in the demo's street, and it's true at the presenter. When the demo says "this is one meter", two fifths of the road is further off than that, from 2 cm low to 4 cm high.
7. **Is it acceptable that two things still abort the renderer?** They're a mark for which there's no memory, and an unknown `kind` that's passed straight to the C functions.
