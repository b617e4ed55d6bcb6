// Cues for the tests whose inputs are generated.

import /floodwater { meter }
import /src/cues { Cue }
import ./scenes { busy_street }
import ./streets { Street, set_level, set_rate, set_top, set_tow }

pub type Thousandths = Int where 0 <= it <= 1000
pub type Setting = Int where 0 <= it <= meter
type Frames = Int where 1 <= it <= 30

// Few enough values that cues often meet on one opening.
pub type Few = Int where 0 <= it <= 2

type Level = Int where -20_000 <= it <= meter

// A cue as a test draws it, for a street with three openings. A tow's spot suits the busy street.
pub type DrawnCue =
  | rate(Few, Setting)
  | level(Few, Level, Frames)
  | gate(Setting)
  | tow(Bool, Thousandths, Thousandths, Setting)

pub fn DrawnCue.at(self, frame: Int, street: Street) -> Cue {
  match self {
    :rate(opening, rate) => set_rate(frame, opening, rate)
    :level(opening, level, frames) => set_level(frame, street.tide_for(opening), level, frames)
    :gate(top) => set_top(frame, 0, top)
    :tow(is_first, x, y, speed) => {
      spot = (40_000 + 520 * x, 40_000 + 220 * y)
      set_tow(frame, if is_first { 0 } else { 1 }, spot, 5 * speed)
    }
  }
}

// Returns the opening if it's a tide, and otherwise the first one that is.
fn Street.tide_for(self, opening: Int) -> Int {
  if @openings[opening].kind == :tide { return opening }
  @openings.find_where(it => it.kind == :tide) else panic("the street has a tide")
}

// A cue for the busy street on each frame, or none.
pub type Script = List<DrawnCue?> where it.size <= 20

pub fn sheet_for(script: [DrawnCue?], start: Int) -> List<Cue> {
  var sheet = List<Cue>()
  for offset, entry in script {
    if entry is some(drawn) { sheet.push(drawn.at(start + offset, busy_street())) }
  }

  sheet
}
