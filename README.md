# Floodwater
Runs shallow water through a virtual street on a presenter's cues, for a renderer in C++. You supply ground heights, inlets, drains, tides, barriers, props and a cue sheet. Each frame gives back the water's surface, its currents, where the props are and each tide's level. Mark any moment, and the same cues from there give the same take.

## Try it
You need Stet, and a GNU-compatible compiler with C++20, such as gcc 12.
```sh
stet release floodwater.stet --lib c -o out
cc -O2 -c out/floodwater_rt.c -o out/floodwater_rt.o
c++ -O2 -std=c++20 -Icpp -Iout cpp/demo.cpp out/floodwater_rt.o out/libfloodwater.a -pthread -o out/demo
out/demo out/street.ppm
```
The demo floods a street, and then has a tide raise the water to one meter, hold it and let it fall. A tow keeps the car in that shot. It draws ten moments, and checks that the car is on its spot and that a second take is identical.

## Use it
Build this as you did the demo.
```cpp
#include <cstdio>

#include "floodwater.hpp"

using namespace floodwater;

int main() {
  // A flat street of 10 m by 4 m, with an inlet at one end, a gate across it and a bin.
  Scene scene = {.columns = 100, .rows = 40, .cell_size = 10 * cm, .frame_rate = {50, 1}};
  scene.ground.assign(100 * 40, 0);
  scene.openings = {{.kind = inlet, .column = 0, .row = 0, .columns = 5, .rows = 40, .rate = 0}};
  scene.barriers = {{.from = {50, 0}, .to = {50, 40}, .top = 1 * meter}};
  scene.props = {{.x = 3 * meter, .y = 2 * meter, .size_x = 60 * cm, .size_y = 60 * cm, .draft = 8 * cm}};

  // Start the inlet at frame 10, and drop the gate at frame 200.
  const std::vector<Cue> sheet = {set_rate(10, 0, 50 * cm), set_top(200, 0, 0)};

  Flood flood(scene);
  const Mark top_of_show = flood.mark();
  Frame frame;
  for (int take = 1; take <= 2; take++) {
    flood.restore(top_of_show);
    do {
      flood.advance(sheet, frame);  // Draw frame.surface(), frame.current_x() and so on here.
    } while (frame.number() < 400);
    std::printf("Take %d leaves the bin at %.6f m.\n", take, double(frame.props()[0].x) / meter);
  }
}
```
- **Lengths** are whole micrometers, and currents are meters a second. Cells are listed row by row.
- **A unit of water** covers one cell to a depth of one micrometer. An opening's rate is in units a second for each of its cells, so the inlet above pours 50 cm a second over 2 m², which is 1 m³ a second.
- **The cue sheet is yours.** Pass all of it to each `advance`, which plays the cues for the present frame. For a live cue, append one with the last frame's `number()`, and it'll be there for the next take too.
- **A bad scene or cue** throws `Refused`, which says what's wrong, and changes nothing.
- **The work is shared between all the cores,** unless you call `limit_threads`.

[cpp/floodwater.hpp](cpp/floodwater.hpp) has the classes, and out/floodwater.h describes each field. [NOTES.md](NOTES.md) has the limits, and how props and barriers behave.

## Cue a level
A tide is an inlet and a drain in one, which works toward a level. In the street above, this one has the water at one meter on frame 250, holds it, and takes it away between frames 500 and 750.
```cpp
scene.openings = {{.kind = tide, .column = 0, .row = 0, .columns = 100, .rows = 40, .rate = 10 * meter, .level = 0}};
const std::vector<Cue> sheet = {set_level(0, 0, 1 * meter, 250), set_level(500, 0, 0, 250)};
```
`frame.levels()[0]` is its level, for the caption. That list has a place for each opening, so use the same position as in the cue.

**Where to lay a tide**
- **Cover the whole road, including where the presenter stands.** Only its own cells are held at the level, and the rest have to fill by flowing. In the demo's street, a tide over the road met a five-second rise to 1 m on the frame, and stayed within a millimeter at the presenter. That isn't true of the whole road, where waves that outran the tide's rate stood up to 13 cm higher. With one over just the first meter of road, the middle was still dry on that frame, and later overshot by 13 cm.
- **Keep it off anything that should stay dry until it's topped, or keep a pond afterward,** such as a sunken yard or the far side of sandbags. Under the tide, those fill and drain along with the road.
- **Give it a rate well above the speed of the rise,** since it also feeds the cells around it. 10 m a second suits a street.
- **A level is a height, not a depth.** For a meter of water at the presenter, add the height of the ground there. To dry the road, go down to its lowest point.
- **An open tide drains whatever is above its level,** including what an inlet pours. To let a river run first, start the tide at a rate of 0, and have its level near the water's when you open it.

**To have props rise straight up,** the tide has to keep all the water level. Otherwise it runs downhill and takes them along, for a minute or more.
- **Cover everything, and start from dry ground or still water,** with no inlet or drain open.
- **Start the level at or below the lowest ground,** or at the water's surface if there is any. On a slope that falls 40 cm, a level that starts at the top and jumps to 1 m sends a bin 44 cm.
- **Spread the rise over enough frames for the rate.** With cells of 10 cm at 50 frames a second, the rate has to be four times the speed of the rise, and with cells of 5 cm, eight times. On that slope, a jump from the bottom at a rate of 1 m a second sends the bin 4.4 m.

On the same slope, this lifts the bin straight up.
```cpp
scene.openings = {{.kind = tide, .column = 0, .row = 0, .columns = 200, .rows = 60, .rate = 10 * meter, .level = -40 * cm}};
const std::vector<Cue> sheet = {set_level(0, 0, 1 * meter, 250)};
```
Under any other tide, hold a prop by towing it to where it stands. To carry props along instead, run an inlet first, as the demo does.

## Tow a prop
A tow moves a floating prop in place of the current, and then holds it on its spot. In the first street, this takes the bin to (8 m, 1 m) at 2 m a second once the gate is down, and lets it go at frame 380.
```cpp
const std::vector<Cue> sheet = {set_rate(10, 0, 50 * cm), set_top(200, 0, 0),
                                set_tow(200, 0, 8 * meter, 1 * meter, 2 * meter), set_tow(380, 0, 0, 0, 0)};
```
`set_tow` takes a frame, the prop's position in `scene.props`, the x and y for its center, and a speed of up to 5 m a second. A speed of 0 lets it go. It has arrived when `frame.props()` shows it exactly on the spot.

**To keep a prop in the shot**
- **Cue it before the water comes.** A prop that's aground waits, and sets off when it floats, so the current never gets hold of it. The demo's car is cued at frame 0, floats at about 22 s, and is on its spot by 27 s.
- **Allow the distance divided by the speed, from when it floats.** It doesn't make up for time that it spends stranded or blocked.
- **Leave it a clear, straight way.** Walls, other props and anything that its underside doesn't clear all block it, and nothing reports that, so check in rehearsal. A prop that only clips something slides along it at the tow's speed, until it's free or level with its spot. To go around something, cue one leg at a time.
- **Hold any prop that could drift into its way,** by towing that to where it stands. Otherwise the demo's river pins a bin against the car, and the car is late.

## Speed
These are for a whole frame at 50 frames a second, on four cores of a Xeon. At that rate a frame has 20 ms.

| Street | Cells | A frame | A mark |
|-|-|-:|-:|
| 40 m by 16 m (the demo) | 400 × 160, of 10 cm | 1.1 ms | 3 MB |
| The same | 800 × 320, of 5 cm | 6.4 ms | 12 MB |
| 51 m square, with 100 props | 512 × 512, of 10 cm | 4.7 ms | 13 MB |
| The same, with 1,000 props | | 16 ms | |
| 102 m square | 1,024 × 1,024, of 10 cm | 19 ms | 50 MB |

A tide that covers the whole street adds about a quarter. These were measured together, in a street with one prop.

| Cells | With no tide | With a tide over all of them |
|-|-:|-:|
| 400 × 160, of 10 cm | 1.1 ms | 1.3 ms |
| 800 × 320, of 5 cm | 5.7 ms | 7.8 ms |
| 512 × 512, of 10 cm | 3.4 ms | 4.0 ms |
| 1,024 × 1,024, of 10 cm | 15 ms | 18 ms |

Making or restoring a mark takes about as long as two frames of 10 cm cells. The time for floating props grows with the square of their number, to about 120 ms for 4,000. A towed prop costs about the same as a free one.

## What's proved
These are about the Stet library, up to the C functions that it exports. Each frame is worked out in one or more short steps, and in each the water flows, the openings run and then the props move.

**The scene and the cues**
- A scene or a cue sheet is refused just when it's outside the limits in NOTES.md, and a refused sheet changes nothing. The exception is an unknown `kind`, on which the C functions abort. Only the C++ classes refuse that.
- A new flood has the scene's ground, water, openings, barriers and props. A barrier stands between just those cells whose centers its line passes between.
- `advance` gives each opening the rate, and each barrier the top, of the last cue on the sheet that names it for this frame. The others keep theirs. It doesn't change the ground, where the openings and barriers are, or a prop's size or draft.
- Where barriers overlap, the highest is the one that counts, whatever the cues have been.
- No scene or cue makes an index or a sum go out of range. The exceptions are counters, and the sum of a frame's poured and drained units, which are checked as they run. Running out of memory aborts the process.

**The water**
- From one frame to the next, the total changes by exactly what the frame says was poured and drained. Nothing is poured unless an inlet or a tide is open, or drained unless a drain or a tide is. A frame shows each cell's depth and surface, and their total is the one that it reports.
- Each time that an opening runs, it changes only its own cells, each by one step's share of its rate or as much of that as the cell and a tide's level allow.
- In each of the solver's steps, no cell gives away more than it held.
- A dry basin stays dry until the water in a cell beside it tops its rim, or an inlet or a tide pours straight into it. A basin is any set of cells, and its rim is the ground and barriers around it. So no water gets in around the grid's edge, or at a corner.

**The tides**
- Each time that a tide runs, it takes no cell past its level, or further from it. But a wave can outrun its rate, so a frame can show a cell past the level, and water can spill over a rim that's above the level.
- `advance` starts the move of the last level cue on the sheet that names a tide for this frame, from the tide's present level. Any other move goes on by one frame, whatever the rate and the sheet.
- After k frames of d, the level has come k/d of the way, rounded toward the old level, and then it stays at the new one. A frame shows each tide's level.

**The props**
- A frame shows each prop in the scene's order. It floats with its underside one draft below the surface at its center, if that clears all the ground and barriers under it. Otherwise it rests on the highest of them.
- A frame doesn't move a prop sideways unless, in one of its steps, the water at the prop's center was as deep as its draft. A prop that's aground in a step stays put, and loses its speed.
- A prop never passes through a wall: all that it passes over in a step is at or below its underside. One that's wholly in a basin stays there until the water is high enough to lift it over the rim.
- Two props that don't overlap never will.

**The tows**
- `advance` gives each prop the spot and speed of the last tow cue on the sheet that names it for this frame, or lets it go if that speed is 0. The others keep their tows, whatever the sheet. A new flood has none.
- After a frame, a towed prop's center is between where it was and its spot, along each axis. So it never passes the spot or gets further from it, and once it's there it stays. That it gets there is only tested.
- A frame under tow leaves a prop with no speed of its own, so it's at rest when it's let go.
- All the rules for props above hold under tow too.

**Marks**
- Restoring a mark gives back exactly the flood that was marked, and advancing it with the same cues gives exactly the same flood again. That includes any move or tow that's under way.

The rules about basins go by the highest that the water stood before or after any of a frame's steps, which may be more than the frame shows. `Flood.peaks` records that for the proofs alone, so read the lines that set it as part of those claims. How high the water should get is only tested.

## What's only tested
The proofs say what water and props can't do, and would hold if neither ever moved. These are left to tests:
- That the water moves realistically, with its caps on speed and depth. Tests compare it with the textbook answers for a burst dam, a wave and a weir, and with a plain version of the solver.
- That water which the frames show above a curb or a barrier does spill, whatever currents and openings are beside it, and doesn't heap up behind it. Tests compare the amount with the formula for a broad weir. From still water, a thin barrier passes more than that: a review saw 49% more, and a slanting one passes about 50% more, or 65% under 60 cm of water.
- That the flood and its spills are nearly the same at any frame rate.
- That each opening runs once a step, after the flow and in the scene's order, and so passes its exact rate over a second.
- That a tide works toward the later frame's level, and that what it pours isn't set off against what it drains. Tests compare both with a plain version.
- That a tide holds a street at its level, that props rise straight up under one that keeps up, and that a basin outside it keeps what's below its rim.
- That props pick up the current at their centers in about half a second, however slow it is, slide along walls, and ignore a prop that they already overlap. The check for what's in a prop's way is proved exact, but not the speed and height that it's given.
- That a towed prop goes straight, at its speed, and arrives, even after it's been stranded or blocked. That it slides at that speed, and no faster. Tests compare a clear run and a slide with a plain straight line, to within 2 micrometers.
- That a tow leaves the water alone, and that letting go of a free prop doesn't change its drift.
- The currents in a frame, and which reason a refusal gives.
- The C++ classes. They check each opening's and cue's `kind` on every call, since the C functions abort on one that they don't know.
- That the built library's takes match bit for bit, on one thread or several, and under another rounding mode. That's been run only on x86-64.
