// How a tide's level goes from one height to another.

import ./units { Height }

pub type FrameCount = Int where 1 <= it <= 1_000_000

// Its times are in frames. A move that has ended holds its last level.
pub type Move {
  pub readonly from: Height,
  pub readonly to: Height,
  pub readonly duration: FrameCount,
  pub readonly elapsed: Size,
} where elapsed <= duration

pub fn Move.holding(level: Height) -> Move {
  Move { from: level, to: level, duration: 1, elapsed: 1 }
}

pub fn Move.level(self) -> Height {
  // It has come `elapsed / duration` of the way, rounded toward where it began.
  spec come = (result - @from).abs()
  claim come * @duration <= (@to - @from).abs() * @elapsed < (come + 1) * @duration

  // It never overshoots, and it's there on the last frame.
  claim min(@from, @to) <= result <= max(@from, @to)
  claim if @elapsed == 0 { result == @from }
  claim if @elapsed == @duration { result == @to }

  Height(@from + (Int(@to) - @from) * @elapsed / @duration)
}

// Starts again from the present level. That doesn't change until the next frame, so a move that's
// replaced before then leaves no trace.
pub fn Move.redirect(edit self, to: Height, duration: FrameCount) {
  self = Move { from: @level(), to, duration, elapsed: 0 }
}

pub fn Move.next_frame(edit self) {
  if @elapsed < @duration { @elapsed += 1 }
}
