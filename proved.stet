// Rules that span several calls. Nothing calls these, but they're proved for every flood.

import ./floodwater { Flood }
import ./src/cues { Cue }

// A frame that's played again from a mark leaves the flood exactly as it did the first time,
// whatever became of the flood in between. So does each frame after it, for the same reason.
pub fn retake_is_identical(take flood: Flood, take later: Flood, sheet: [Cue]) -> ProofOnly<Bool> {
  claim if succeeds { result }

  mark = flood.mark()
  flood.advance(sheet)

  later.restore(mark)
  later.advance(sheet)
  proof_only(identical(later, flood))
}
