import ./openings { Rate }
import ./problem { Problem }

// Something that happens on the way from frame `frame` to the next.
pub data Cue { frame: Int, action: Action }

pub type Action = set_rate(RateChange)

// `opening` is a position in the scene's list.
pub data RateChange { opening: Int, rate: Int }

// Refuses a cue sheet if any cue on it is bad, so that a mistake shows up before it's due.
pub fn check(cues: [Cue], openings: Size) fails Problem {
  if cues.find_where(cue => not cue.is_valid(openings)) is some(index) { fail :bad_cue(index) }
}

pub fn Cue.is_valid(self, openings: Size) -> Bool {
  if @frame < 0 { return false }

  match @action {
    :set_rate(change) => 0 <= change.opening < openings and Rate.of(change.rate) is not none
  }
}
