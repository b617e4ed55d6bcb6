// What a mark holds, and that a take from one repeats.

import /floodwater { meter }
import ./support/drawn { Script, sheet_for }
import ./support/scenes { busy_street, corner, corner_sheet, pool_with_bin, stands_at, tank }
import ./support/streets { Street, place_of, set_level, set_tow }

test "the same cues from a mark give the same take" (
  lead_in: Script,
  script: Script,
  other: Script,
) {
  var flood = busy_street().flood()
  _ = flood.run(lead_in.size, sheet_for(lead_in, 0))
  mark = flood.mark()
  first_take = flood.record(25, sheet_for(script, lead_in.size))

  flood.restore(mark)
  _ = flood.record(25, sheet_for(other, lead_in.size))

  flood.restore(mark)
  expect flood.record(25, sheet_for(script, lead_in.size)) == first_take
}

test "marks can be restored in any order, and in another flood" {
  var flood = busy_street().flood(), other = Street(1, 1).flood()
  start = flood.mark()
  middle_frame = flood.run(10)
  middle = flood.mark()
  end_frame = flood.run(10)

  flood.restore(start)
  expect flood.frame() == busy_street().flood().frame()
  flood.restore(middle)
  expect flood.frame() == middle_frame
  other.restore(middle)
  expect other.run(10) == end_frame
}

test "a mark holds a move, which goes on without its cue" {
  var flood = tank(0, 100 * meter)
  sheet = [set_level(0, 0, meter, 100)]
  _ = flood.run(30, sheet)
  mark = flood.mark()
  first_take = flood.record(90, sheet)
  expect first_take[35].number == 65 and stands_at(first_take[35], 650_000)

  flood.restore(mark)
  expect flood.record(90) == first_take
}

test "a mark holds a tow, which goes on without its cue, but not one that's yet to begin" {
  var flood = pool_with_bin().flood()
  sheet = [set_tow(10, 0, (5 * meter, 6 * meter), meter)]
  _ = flood.run_to(5, sheet)
  early = flood.mark()
  _ = flood.run_to(100, sheet)
  middle = flood.mark()
  first_take = flood.record(200, sheet)

  flood.restore(middle)
  expect flood.record(200) == first_take

  flood.restore(early)
  expect flood.track(295).all(pose => place_of(pose) == (2 * meter, 2 * meter))
}

test "a mark holds a tow in the middle of a slide, but not the cues that would free it" {
  var flood = corner()
  _ = flood.run_to(185, corner_sheet)
  mark = flood.mark()
  first_take = flood.track(500 - 185, corner_sheet)
  expect place_of(first_take[1]) == (first_take[0].x, first_take[0].y + 20_000)

  flood.restore(mark)
  expect flood.track(500 - 185) == first_take
  expect flood.run_to(750).props[0] == first_take[500 - 185]
}
