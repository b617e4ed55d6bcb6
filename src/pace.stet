// Divides a frame into the solver's steps. Their length depends only on the scene, so every frame
// is about the same amount of work.

import ./faces { Physics }
import ./problem { Problem }
import ./units { CellSize, max_depth, meter }

// So many frames in so many seconds, such as 50 in 1, or 60,000 in 1,001.
pub data FrameRate { frames: Int, seconds: Int }

type RateTerm = Int where 1 <= it <= 1_000_000

// A second's worth of steps across the smallest cells is the most that a frame can have.
type StepCount = Int where 1 <= it <= faces.grid_speed / (meter / 1000)

pub type Pace {
  pub readonly cell_size: CellSize,
  pub readonly frames: RateTerm,
  pub readonly seconds: RateTerm,
  pub readonly steps_per_frame: StepCount,
} where seconds <= frames

pub fn Pace.new(cell_size: CellSize, rate: FrameRate) -> Pace fails Problem {
  frames = RateTerm.of(rate.frames) else fail :bad_frame_rate
  seconds = RateTerm.of(rate.seconds) else fail :bad_frame_rate
  if seconds > frames { fail :bad_frame_rate }

  steps_per_frame = (faces.grid_speed * seconds).ceil_div(frames * cell_size)
  Pace { cell_size, frames, seconds, steps_per_frame }
}

pub fn Pace.step_seconds(self) -> F64 { F64(@seconds) / F64(@frames * @steps_per_frame) }

pub fn Pace.physics(self) -> Physics { Physics.new(@cell_size, @step_seconds()) }

// Returns a speed of one cell a step, in meters a second.
pub fn Pace.cell_speed(self) -> F32 { F32(F64(@cell_size) / F64(meter) / @step_seconds()) }

// Returns one step's share of an amount per second, and a remainder to pass in for the next step.
// So the shares add up exactly, however small the amount is.
pub fn Pace.share_of(self, per_second: Int, remainder: Size) -> (Int, Size) {
  require 0 <= per_second <= max_depth, remainder < @frames * @steps_per_frame

  due = per_second * @seconds + remainder
  (due / (@frames * @steps_per_frame), due % (@frames * @steps_per_frame))
}
