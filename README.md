# Floodwater
Runs shallow water through a virtual street on a presenter's cues, for a renderer in C++. You supply ground heights, inlets, drains, barriers, props and a cue sheet. Each frame gives back the water's surface, its currents and where the props are. Mark any moment, and the same cues from there give the same take.

## Try it
You need Stet, and a GNU-compatible compiler with C++20, such as gcc 12.
```sh
stet release floodwater.stet --lib c -o out
cc -O2 -c out/floodwater_rt.c -o out/floodwater_rt.o
c++ -O2 -std=c++20 -Icpp -Iout cpp/demo.cpp out/floodwater_rt.o out/libfloodwater.a -pthread -o out/demo
out/demo out/street.ppm
```
The demo floods a street, draws six moments of it, and checks that a second take is identical.

## Use it
Build this as you did the demo.
```cpp
#include <cstdio>

#include "floodwater.hpp"

using namespace floodwater;

int main() {
  // A flat street of 10 m by 4 m, with an inlet at one end, a gate across it and a bin.
  Scene scene = {.columns = 100, .rows = 40, .cell_size = 10 * cm, .frame_rate = {50, 1}};
  scene.ground.assign(100 * 40, 0);
  scene.openings = {{.kind = inlet, .column = 0, .row = 0, .columns = 5, .rows = 40, .rate = 0}};
  scene.barriers = {{.from = {50, 0}, .to = {50, 40}, .top = 1 * meter}};
  scene.props = {{.x = 3 * meter, .y = 2 * meter, .size_x = 60 * cm, .size_y = 60 * cm, .draft = 8 * cm}};

  // Start the inlet at frame 10, and drop the gate at frame 200.
  const std::vector<Cue> sheet = {set_rate(10, 0, 50 * cm), set_top(200, 0, 0)};

  Flood flood(scene);
  const Mark top_of_show = flood.mark();
  Frame frame;
  for (int take = 1; take <= 2; take++) {
    flood.restore(top_of_show);
    do {
      flood.advance(sheet, frame);  // Draw frame.surface(), frame.current_x() and so on here.
    } while (frame.number() < 400);
    std::printf("Take %d leaves the bin at %.6f m.\n", take, double(frame.props()[0].x) / meter);
  }
}
```
- **Lengths** are whole micrometers, and currents are meters a second. Cells are listed row by row.
- **A unit of water** covers one cell to a depth of one micrometer. An opening's rate is in units a second for each of its cells, so the inlet above pours 50 cm a second over 2 m², which is 1 m³ a second.
- **The cue sheet is yours.** Pass all of it to each `advance`, which plays the cues for the present frame. For a live cue, append one with the last frame's `number()`, and it'll be there for the next take too.
- **A bad scene or cue** throws `Refused`, which says what's wrong, and changes nothing.
- **The work is shared between all the cores,** unless you call `limit_threads`.

[cpp/floodwater.hpp](cpp/floodwater.hpp) has the classes, and out/floodwater.h describes each field. [NOTES.md](NOTES.md) has the limits, and how props and barriers behave.

## Speed
These are for a whole frame at 50 frames a second, on four cores of a Xeon. At that rate a frame has 20 ms.

| Street | Cells | A frame | A mark |
|-|-|-:|-:|
| 40 m by 16 m (the demo) | 400 × 160, of 10 cm | 1.1 ms | 3 MB |
| The same | 800 × 320, of 5 cm | 6.4 ms | 12 MB |
| 51 m square, with 100 props | 512 × 512, of 10 cm | 4.7 ms | 13 MB |
| The same, with 1,000 props | | 16 ms | |
| 102 m square | 1,024 × 1,024, of 10 cm | 19 ms | 50 MB |

Making or restoring a mark takes about as long as two frames of 10 cm cells.

## What's proved
- From one frame to the next, the total changes by exactly what the frame says was poured and drained. Nothing is poured unless an inlet is open, or drained unless a drain is. The total that a frame reports is the sum of its depths.
- In each of the solver's steps, no cell gives away more than it held, and a cell gains no water from its neighbors unless the water in one of them is above the ground and the barrier between. So a basin with no inlet stays dry until water tops its rim. Putting each barrier on the right cell sides, and sealing the grid's edges, are only tested.
- Restoring a mark gives back exactly the flood that was marked, and advancing it with the same cues gives exactly the same flood again.
- No step moves a prop sideways while the water at its center is shallower than its draft.
- `advance` refuses a sheet only if one of its cues is bad, and then changes nothing.
- No scene or cue makes an index or a sum go out of range. The exceptions are counters, and the sum of a frame's poured and drained units, which are checked as they run. Running out of memory aborts the process.

## What's only tested
- That the water moves realistically. Tests compare it with the textbook answers for a burst dam, a wave and a weir, and with a plain version of the solver.
- That cues play on their frames, and that openings pass their exact rates.
- That props are lifted and carried, and stop at walls, curbs and each other.
- Which scenes and cues count as bad, the currents, and the C++ classes.
- That the built library's takes match bit for bit, on one thread or several, and under another rounding mode. That's been run only on x86-64.
