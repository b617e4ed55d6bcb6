// What a frame shows.

import /src/openings { Opening }
import ./support/streets { Street, opening_at, set_level, tide_over }

test "frame 0 shows the scene as it was given" {
  frame = Street { ..Street(3, 1), ground: [5, -7, 0], water: [0, 10, 2] }.flood().frame()
  expect frame.surface == [5, 3, 2] and frame.depth == [0, 10, 2]
  expect frame.current_x == [0.0, 0.0, 0.0] and frame.current_y == frame.current_x
  expect (frame.number, frame.columns, frame.rows, frame.total) == (0, 3, 1, 12)
}

test "a frame from another flood is overwritten" {
  var frame = Street(5, 5).flood().frame()
  other = Street(each(2, 9), 4).flood()
  other.read_frame(edit frame)
  expect frame == other.frame()
}

test "a frame gives each tide's level at the position that its cues use" {
  inlet = Opening { ..opening_at(:inlet, 0, 0), level: 9 }
  openings = [tide_over(1, 1, -5, 0), inlet, tide_over(1, 1, 7, 0)]
  var flood = Street { ..Street(1, 1), openings }.flood()
  expect flood.frame().levels == [-5, 0, 7]
  expect flood.run(1, [set_level(0, 2, 17, 2)]).levels == [-5, 0, 12]
}
