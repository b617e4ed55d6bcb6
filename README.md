# Floodwater
Floodwater is a library for a virtual studio, where a weather presenter stands in a street as the water rises around her. Your C++ renderer gives it the ground, the barriers, the props and a sheet of timed cues, along with the openings where water comes and goes, which are inlets, drains and tides. For each frame, it gives back the water's surface, its currents and where the props are. You can mark any moment, and the same cues from there give the same take.

## Run the demo
You need Stet, and a GNU-compatible compiler with C++20, such as gcc 12.
```sh
stet release floodwater.stet --lib c -o out
cc -O2 -c out/floodwater_rt.c -o out/floodwater_rt.o
c++ -O2 -std=c++20 -Icpp -Iout cpp/demo.cpp out/floodwater_rt.o out/libfloodwater.a -pthread -o out/demo
out/demo out/street.ppm
```
The demo floods a street, and then has a tide raise the water to one meter, hold it and let it fall. A tow keeps a car in that shot. It draws ten moments in out/street.ppm, and checks that the car is on its spot and that a second take is identical.

## Flood a street
This program pours water behind a gate, drops the gate, and lets the wave carry a bin. Then it goes back to its mark for a second take.
```cpp
#include <cstdio>

#include "floodwater.hpp"

using namespace floodwater;

int main() {
  // A flat street of 10 m by 4 m, with an inlet at one end, a gate across it and a bin.
  Scene scene = {.columns = 100, .rows = 40, .cell_size = 10 * cm, .frame_rate = {50, 1}};
  scene.ground.assign(100 * 40, 0);
  scene.openings = {{.kind = inlet, .column = 0, .row = 0, .columns = 5, .rows = 40, .rate = 0}};
  scene.barriers = {{.from = {50, 0}, .to = {50, 40}, .top = 1 * meter}};
  scene.props = {{.x = 3 * meter, .y = 2 * meter, .size_x = 60 * cm, .size_y = 60 * cm, .draft = 8 * cm}};

  // A cue starts with its frame, and then the position of what it changes in the scene's list.
  const std::vector<Cue> sheet = {set_rate(10, 0, 50 * cm), set_top(200, 0, 0)};

  Flood flood(scene);
  const Mark top_of_show = flood.mark();
  Frame frame;
  for (int take = 1; take <= 2; take++) {
    flood.restore(top_of_show);
    do {
      flood.advance(sheet, frame);  // Draw frame.surface(), frame.current_x() and so on here.
    } while (frame.number() < 400);

    const Pose bin = frame.props()[0];
    std::printf("Take %d leaves the bin at (%.3f, %.3f), at a height of %.3f m.\n", take,
                double(bin.x) / meter, double(bin.y) / meter, double(bin.z) / meter);
  }
}
```
After you've built the demo, save the program as out/street.cpp, and then build it and run it.
```sh
c++ -O2 -std=c++20 -Icpp -Iout out/street.cpp out/floodwater_rt.o out/libfloodwater.a -pthread -o out/street
out/street
```
It prints this.
```text
Take 1 leaves the bin at (9.158, 2.000), at a height of 0.058 m.
Take 2 leaves the bin at (9.158, 2.000), at a height of 0.058 m.
```
- **Lengths** are whole micrometers, and currents are in meters a second. Cells are listed row by row.
- **A unit of water** covers one cell to a depth of one micrometer. An opening's rate is in units a second for each of its cells, so the inlet above pours 50 cm a second over 2 m², which is 1 m³ a second.
- **You keep the cue sheet.** Pass all of it to each `advance`, which plays the cues for the present frame. For a live cue, append one with the last frame's `number()`, and it'll be there for the next take too.
- **A mark** holds the whole flood, but not the cue sheet. You can restore it into any flood, which then takes on the mark's scene.
- **A bad scene or cue** throws `Refused`, which says what's wrong.
- **The work is shared between all the cores,** unless you call `limit_threads`.

[cpp/floodwater.hpp](cpp/floodwater.hpp) has the classes, and out/floodwater.h describes each field. [NOTES.md](NOTES.md) has the limits and the finer rules.

To run any of the examples below, put it in place of the line that defines `sheet` in this program.

## Cue a level
A tide is an inlet and a drain in one. It pours into each of its cells that's below its level, and drains each that's above, until the cell is at the level or dry. This one has the water at one meter on frame 250, and lowers it to 50 cm between frames 300 and 400.
```cpp
scene.openings = {{.kind = tide, .column = 0, .row = 0, .columns = 100, .rows = 40, .rate = 10 * meter, .level = 0}};
const std::vector<Cue> sheet = {set_level(0, 0, 1 * meter, 250), set_level(300, 0, 50 * cm, 100)};
```
```text
Take 1 leaves the bin at (3.000, 2.000), at a height of 0.420 m.
Take 2 leaves the bin at (3.000, 2.000), at a height of 0.420 m.
```
For a caption, `frame.levels()` has each opening's level, in the scene's order. An inlet or a drain ignores the `level` that it's given, and shows 0.

### Where to lay a tide
- **Cover the whole road, including where the presenter stands.** Only the tide's own cells are held at the level, and the rest have to fill by flowing. In the demo's street, a tide over the road meets a five-second rise to 1 m on the frame. It stays within a millimeter at the presenter, though waves elsewhere stand up to 13 cm higher. With a tide over just the first meter of road, the middle is still dry on that frame.
- **Keep it off anything that should stay dry until it's topped, or keep a pond afterward,** such as a sunken yard or the far side of sandbags. Under the tide, those fill and drain along with the road.
- **Give it a rate well above the speed of the rise,** since it also feeds the cells around it. A rate of 10 m a second suits a street.
- **A level is a height, not a depth.** For a meter of water at the presenter, add the height of the ground there. To dry the road, go down to its lowest point.
- **An open tide also drains what an inlet pours.** To let a river run first, start the tide at a rate of 0, and have its level near the water's when you open it.

### To have props rise straight up
The tide has to keep all the water level. Otherwise the water runs downhill and takes the props along, for a minute or more. This example makes the street fall by 40 cm, and lifts the bin straight up.
```cpp
for (int cell = 0; cell < 100 * 40; cell++) scene.ground[cell] = -(cell % 100) * 4 * mm;
scene.openings = {{.kind = tide, .column = 0, .row = 0, .columns = 100, .rows = 40, .rate = 10 * meter, .level = -40 * cm}};
const std::vector<Cue> sheet = {set_level(0, 0, 1 * meter, 250)};
```
```text
Take 1 leaves the bin at (3.000, 2.000), at a height of 0.920 m.
Take 2 leaves the bin at (3.000, 2.000), at a height of 0.920 m.
```
- **Cover everything, and start from dry ground or still water,** with no inlet or drain open.
- **Start the level at or below the lowest ground,** or at the water's surface if there is any. In this street, a level that starts at 0 and jumps to 1 m sends the bin 76 cm in a minute.
- **Spread the rise over enough frames for the rate.** With cells of 10 cm at 50 frames a second, the rate has to be four times the speed of the rise, and with cells of 5 cm, eight times. In this street, a jump at a rate of 1 m a second sends the bin all the way to the gate.

Under any other tide, hold a prop by towing it to where it stands. To carry props along instead, run an inlet first, as the demo does.

## Tow a prop
A tow moves a floating prop in place of the current. The prop heads straight for a spot at the tow's speed, with no run-up. It then stays there however the water flows, though it still rises and falls. This tow takes the bin to (8 m, 1 m) at 2 m a second, once the gate is down.
```cpp
const std::vector<Cue> sheet = {set_rate(10, 0, 50 * cm), set_top(200, 0, 0),
                                set_tow(200, 0, 8 * meter, 1 * meter, 2 * meter)};
```
```text
Take 1 leaves the bin at (8.000, 1.000), at a height of 0.044 m.
Take 2 leaves the bin at (8.000, 1.000), at a height of 0.044 m.
```
The prop has arrived when `frame.props()` shows its center exactly on the spot. To let it go, give it a speed of 0, as in `set_tow(380, 0, 0, 0, 0)`. That cue's spot is ignored.

### To keep a prop in the shot
- **Cue it before the water comes.** A prop that's aground waits, and sets off when it floats, so the current never gets hold of it. The demo's car is cued at frame 0, floats at about 22 s, and is on its spot by 27 s.
- **Allow the distance divided by the speed, from when it floats.** It doesn't make up for time that it spends aground or blocked. No frame reports such a delay, so check in rehearsal.
- **Leave it a clear, straight way.** Other props block it, and so does anything that its underside doesn't clear. If it's blocked along one axis, it slides along the other at the tow's whole speed, until it's free or level with the spot. Once it's free, it heads straight for the spot again. It doesn't look for a way around, so cue a detour one leg at a time.
- **Hold any prop that could drift into its way,** by towing that to where it stands. Otherwise the demo's river pins a bin against the car, and the car is late.

## Speed
These are the times for a whole frame at 50 frames a second, which allows 20 ms. They're for a flooded street with one prop, on four cores of an AMD EPYC. Four cores of a Xeon can take two to three times as long.

| Street | Cells | A frame | With a tide over every cell | A mark |
|-|-|-:|-:|-:|
| 40 m by 16 m, as in the demo | 400 × 160, of 10 cm | 0.6 ms | 0.7 ms | 3 MB |
| 40 m by 16 m | 800 × 320, of 5 cm | 2.5 ms | 3.1 ms | 12 MB |
| 51 m square | 512 × 512, of 10 cm | 1.4 ms | 1.8 ms | 13 MB |
| 102 m square | 1,024 × 1,024, of 10 cm | 6.4 ms | 7.7 ms | 50 MB |

Each floating prop is checked against all the others. So 100 of them add almost nothing to a frame, 1,000 add about 5 ms and 4,000 about 60 ms, whether they're towed or free. Making or restoring a mark takes about as long as two frames of 10 cm cells.

## What's proved
These hold for every scene and cue sheet. They cover the Stet library, up to the C functions that it exports. A frame is worked out in one or more short *steps*, and in each the water flows, the openings run and then the props move.

**The scene and the cues**
- A scene or a cue sheet is refused just when it's outside the limits in NOTES.md, and a refused sheet changes nothing. The exception is an unknown `kind`, which only the C++ classes refuse. The C functions abort on it.
- A new flood has the scene's ground, water, openings, barriers and props, and no tows.
- Each rate, top, level and tow follows the last cue on the sheet that sets it on the present frame, and a speed of 0 ends a tow. With no such cue, each carries on, even if its own cue has been taken off the sheet.
- No cue changes the ground, where the openings and barriers are, or a prop's size or draft.
- A barrier stands between just those cells whose centers its line passes between. Where barriers overlap, the highest counts.
- No index or sum goes out of range. The exceptions are counters and the sum of a frame's poured and drained units, which are checked as they run.

**The water**
- From one frame to the next, the total changes by exactly what the frame says was poured and drained.
- Nothing is poured unless an inlet or a tide is open, or drained unless a drain or a tide is.
- A frame shows each cell's depth and surface, and the depths add up to its total.
- When an opening runs, it changes only its own cells. Each gets one step's share of the rate, or as much of that as the cell and a tide's level allow.
- In a step's flow, no cell gives away more than it held.
- A dry basin stays dry until the water beside it tops its rim, or an inlet or a tide pours straight into it. A basin is any set of cells, and its rim is the ground and barriers around it. So no water gets in at a corner, or around the grid's edge.

**The tides**
- When a tide runs, it takes no cell past its level, or further from it. But a wave can outrun its rate, or a later opening can change the cell. A frame can then show water past the level, which can spill over a rim.
- A level cue starts a move from the tide's present level, in place of any other move. The move goes on even while the tide is shut.
- After k of a move's d frames, the level has come k/d of the way, rounded toward the old level. It then stays at the new one. A frame shows that level.

**The props**
- A frame shows each prop, in the scene's order. A prop floats with its underside one draft below the surface at its center, if that's at or above all the ground and barriers under it. Otherwise it rests on the highest of them, so a barrier that's raised under a prop lifts it.
- A prop doesn't move sideways unless the water at its center gets as deep as its draft. In a step that finds it aground, it stays put and loses its speed.
- A prop never passes through a wall, since all that it passes over is at or below its underside. One that's wholly in a basin stays there until the water is high enough to lift it over the rim.
- Two props that don't overlap never will.

**The tows**
- The rules for props hold under tow too.
- After a frame, a towed prop's center is between where it was and its spot, along each axis. So it never passes the spot or gets further from it, and once it's there it stays.
- A frame under tow leaves a prop with no speed of its own, so it starts from rest when it's let go.

**The marks**
- Restoring a mark gives back exactly the flood that was marked, with its rates, tops and levels, and any move or tow that's under way. The same cues then give exactly the same flood again.

The rules about basins and drafts go by the highest that the water stood before or after any of a frame's steps, which may be more than the frame shows. `Flood.peaks` records that for the proofs, so read the lines that set it as part of those claims.

## What's only tested
The proofs say what water and props can't do, and would hold if the water never flowed and the props never drifted. Tests check the rest.

**The water**
- It moves realistically, within its caps on speed and depth. Tests compare it with the textbook answers for a burst dam, a wave and a weir, and with a plain version of the solver.
- Water that the frames show above a curb or a barrier does spill, whatever currents and openings are beside it, and doesn't heap up behind it. A thin barrier passes about 50% more than the formula for a broad weir gives, and a slanting one under 60 cm of water passes 65% more.
- The flood and its spills are nearly the same at any frame rate.
- A frame shows the right currents.

**The openings and the tides**
- Each opening runs once a step, after the flow and in the scene's order, and so passes its exact rate over a second.
- A tide works toward the later frame's level, so a move of one frame acts at once. What it pours isn't set off against what it drains. Tests compare both with a plain version.
- A tide holds a street at its level, and props rise straight up under one that keeps up. A basin outside it keeps what's below its rim.

**The props and the tows**
- A free prop picks up the current at its center in about half a second, however slow that is.
- A prop slides along what it can't pass, and props that start out overlapping ignore each other until they part. The check for what's in a prop's way is proved exact, but not the speed and height that it's given.
- A towed prop goes straight, at its speed, and arrives, even after it's been aground or blocked. It slides at that speed, and no faster. Tests compare a clear run and a slide with a plain straight line, to within 2 micrometers.
- A tow leaves the water alone. Letting go of a prop that wasn't being towed before that frame does nothing.

**The built library**
- A refusal gives the right reason.
- The C++ classes work, and check each opening's and cue's `kind` on every call.
- Takes match bit for bit, on one thread or several, and under another rounding mode. That's only tested on x86-64.

## Check a change
```sh
stet prove --thorough
stet test --thorough --scripts
```
The library's tests are in tests/, with a file for each topic, and the solver's are beside it in src/. The script test/hosts.sh runs the C++ tests, the demo and the examples on this page.
