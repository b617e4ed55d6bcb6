# Notes

## Rules that must always hold
1. **No water appears or vanishes.** It's counted in whole units, and only inlets and drains change the total.
2. **No cell gives away more than it holds.**
3. **A basin stays dry until water tops its rim,** whether that's a curb or a barrier.
4. **The same cues from a mark give the same take,** bit for bit.
5. **A prop stays put until the water is deep enough to lift it,** and never passes through a wall.
6. **A bad scene or cue can't take the show off the air.** It's refused with a reason, and changes nothing.
