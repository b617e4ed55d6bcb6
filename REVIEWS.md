# Reviews
These are about the code as it was then. Their bugs have been dealt with and their questions settled, and NOTES.md says what holds today.

## 2027-01-07, at 0150ed1
Two small bugs, both with tides. None was found in tows, marks or the count of water.

**Tried,** from C++ against a release build:
- 3,000 random tow sheets, with odd sizes, spots on the grid's edges, cells from 1 mm to 1,000 m and 1 to 1,000,000 frames a second. All kept within a micrometer of a straight line. Rafts of up to 100 touching props arrived at most 8 frames late.
- Retakes from a third of a take's 400 frames, in other floods on four threads. The take was also the same with six floods at once, after a fork, under valgrind, and with floating-point traps and flush-to-zero on.
- A take with 1,000 props and no tow, against the build before tows. It was the same, and as fast.
- 360 random streets with and without a tide, none of which went unstable in four minutes. The demo at 25 cell sizes and six frame rates, transposed, and 900 m higher and lower. README.md's examples.
- Grids of 65,535 by 1 and 4,096², 4,000 props, and a sheet of a million cues (17 ms a frame).

All the scenes below have cells of 10 cm, at 50 frames a second.

### Bugs
1. **Under a tide, water stands above a barrier for 13 seconds, and none spills.**
   - *Input:* 200 by 40 dry cells at height 0, with a barrier from (150, 0) to (150, 40) whose top is 80 cm. Opening 0 is an inlet on columns 0 to 4, at 50 cm a second. Opening 1 is a tide on columns 0 to 149, shut, at a level of 20 cm. The sheet is `set_rate(300, 0, 0)`, `set_rate(300, 1, 10 * meter)` and `set_level(300, 1, 79 * cm, 250)`. That's a river and then a tide, as README.md advises.
   - *Right:* the surface stays at or below the top, or else water spills. README.md says that water "does spill once it tops a curb or a barrier, and doesn't heap up behind it".
   - *Seen:* the surface in column 149 is above the top on every frame from 579 to 1,244, and reaches 82.1 cm, while column 147 is at 79.1 cm. The far side stays wholly dry. With the inlet at 1 m a second, it reaches 83.5 cm, and is above the top for 15 s. A tide of 1,000 m a second does the same.
2. **A tide that covers everything makes a current on sloping ground, and props drift off.**
   - *Input:* 200 by 60 dry cells, whose ground falls from 0 by 2 mm a column. A bin, 60 cm square with a draft of 8 cm, is at (10 m, 3 m). A tide covers every cell, at 10 m a second and a level of 0. The sheet is `set_level(0, 0, meter, 1)`.
   - *Right:* the bin stays at x = 10 m. README.md says, "A tide makes no current of its own. Under one that covers everything, props rise straight up."
   - *Seen:* it's at 10.17 m after 10 s, and 10.44 m after a minute. With a gentle rise of 250 frames, it still drifts 7 cm. From a level of -40 cm, a one-frame cue at 1 m a second sends it 4.4 m, but a rise of 250 frames at 10 m a second leaves it in place. So it happens when the level starts above dry ground, or outruns the rate. The rules for tides in NOTES.md allow this, so it may be README.md that's wrong.

### For the owner to decide
README.md or NOTES.md allows each of these, but each could spoil a shot.
1. **Should a tide that's below the sandbags keep the far side dry?** In bug 1, with the inlet at 1 m a second and a rise of 100 frames, the water heaps to 88 cm and 128 liters get over. The river alone reaches only 50 cm.
2. **Should a frame say that a tow is blocked?** In still water, a free ball of 10 cm stops a towed car for good, 8 m short of its spot. A sunken car stops a towed bin that floats 3.9 m above the ground.
3. **Should a towed prop slide at its full speed?** A bin is towed at 1 m a second from (2, 4.2) to (25, 4.31), and clips the end of a wall from (5, 0) to (5, 4) by 9 cm. It takes 69 s, where a clear run would take 23. To (25, 4.3), it takes 266 s.
4. **Should a tow be able to get a prop off an edge or a gate?** A bin that's towed to a drop of 1 m, in 30 cm of water, grounds there and can't be towed back. A gate of 3 m that shuts under a towed bin lifts it to the top in one frame, and it stays there until the gate is lowered.
5. **Should one cell decide a large prop's height?** A car of 4.2 m, towed through 50 cm of water, drops to the road over a grate of 40 cm that drains 20 m a second, and stays there. At 10 m a second it only dips by 4 cm.
6. **Is "within a millimeter" meant for the whole road?** README.md says that of a tide in the demo's street, and it's true at the presenter. When the demo says "this is one meter", two fifths of the road is further off than that, from 2 cm low to 4 cm high.
7. **Is it acceptable that two things still abort the renderer?** They're a mark for which there's no memory, and an unknown `kind` that's passed straight to the C functions.

## 2027-01-07, at ff7759d
Two small bugs, both in how water spills, and neither needs a tide. The code is as it was for the review above, so this one looked at the solver, slanting walls, free props and the library in a busy renderer.

**Tried,** from C++ against a release build:
- 1,200 closed pools with a burst dam, rough beds and barriers, in cells from 5 mm to 10 m, up to 50 m deep, at 1 to 120 frames a second. And 300 that a tide filled from one part. All came to rest.
- Spills over straight and slanting barriers and curbs, from still and running water, against the formula for a weir. A barrier passed up to 49% more than that, where README.md says 40%.
- Steady flow down slopes of 2% to 30%, and a burst dam in a street at 0° to 45° to the grid, which arrived within 5% of the same time. The film that's left after ten minutes is about as NOTES.md says.
- Free props of 5 cm to 2 m along slanting walls, where none stuck, and 20 bins through a gap.
- Calls from a new thread on each frame and from a shared library, and 3,000 rounds of marks, restores and refusals. No thread was left running, and memory grew by 4 MB in all. With every core busy, a frame of 1.2 ms took 8 ms, and up to 29.

### Bugs
1. **A river that runs along a low wall hardly spills over it, and how much it does depends on the frame rate.**
   - *Input:* 200 by 60 cells of 10 cm at height 0, with 1 m of water in rows 0 to 29. In those rows, an inlet covers columns 0 to 9 and a drain columns 190 to 199, each at 1 m a second. Three barriers with tops of 2 m run from (0, 30) to (100, 30), on to (110, 30), and on to (200, 30). At 120 s, a cue sets the middle one's top to 98 cm. Count the water in rows 30 to 59 at 150 s.
   - *Right:* about the same amount at each frame rate, since NOTES.md says, "Another frame rate gives nearly the same flood." The surface beside the gap is from 99.3 to 99.5 cm at all of them. A still pool at 99.4 cm spills 107 liters through that gap, at each of 50, 60, 500 and 1,000 frames a second.
   - *Seen:* 16.2 liters at 25 or 50 frames a second, 13.6 at 60, 6.6 at 500 and 5.1 at 1,000. With a curb in place of the barrier, it's 13.7 at 50, 11.6 at 60 and 4.9 at 1,000. In like scenes, a river that was 4 cm above the top spilled a third to an eighth of what still water did.
2. **Beside an inlet, water stands above a barrier for minutes, and none spills.** This is like bug 1 of the review above, but README.md warns of that only under a tide.
   - *Input:* 100 by 40 cells of 1 m at height 0, at 50 frames a second, with 30 cm of water in columns 0 to 79. A barrier from (80, 0) to (80, 40) has a top of 5 m. An inlet covers the cell at (79, 18) and a drain the one at (0, 18), each at 1 m a second. The sheet is `set_top(10000, 0, 345 * mm)`.
   - *Right:* water spills. README.md says that it "does spill once it tops a curb or a barrier, and doesn't heap up behind it".
   - *Seen:* from frame 10,000 to 25,000, which is five minutes, the surface at (79, 18) is 1.1 to 2.4 cm above the top. The far side stays wholly dry. With cells of 10 cm, it's only about a millimeter.

### For the owner to decide
Neither README.md nor NOTES.md mentions these.
1. **Should deep water meet so much drag?** In a flat channel of 1,000 by 1 cells of 10 cm, an inlet on the first ten pours 1 m a second, and a tide holds the last ten at 1 m. The surface settles at 1.43 m in column 100, and 1.05 m in column 900. Over asphalt, Manning's formula gives a fall of about 2 cm, not 37. So a long street floods deeper at its head than a real one would.
2. **Should shallow water run faster down a steeper slope?** With cells of 1 m, 20 liters a second for each meter of width runs at 0.72 m a second down both 10% and 30%. The solver's own drag should give 1.4 and 2.1. With cells of 10 cm, it's 1.26 and 1.31.
3. **Should two bins block a gap for good?** Two free bins of 60 cm that reached a gap of 1 m side by side were still there after five minutes of current. Of 20 bins, only 1 to 4 got through. All got through a gap of 2 m.
4. **Should `meter` in C++ have 64 bits?** It's an `int`, so a length over 2,147 m overflows, though the limits allow such a grid. With an `int x` of 5,000, a prop at `x * meter` was put at 705 m, with no warning or refusal.
