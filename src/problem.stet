// Why a scene or a cue was refused. A number is the position of the item that's at fault.
pub type Problem =
  | bad_grid_size
  | bad_cell_size
  | bad_frame_rate
  | wrong_ground_count
  | wrong_water_count
  | bad_ground(Int)
  | bad_water(Int)
  | bad_opening(Int)
  | too_many_openings
  | bad_barrier(Int)
  | bad_prop(Int)
  | bad_cue(Int)

Problem is Shown {
  fn text(self) -> Text {
    match self {
      :bad_grid_size => "the grid needs from 1 to 65,535 columns, and from 1 to 65,535 rows"
      :bad_cell_size => "a cell has to be from 1 mm to 1,000 m wide"
      :bad_frame_rate => "the frame rate has to be 1 or more, as a ratio of numbers up to 1,000,000"
      :wrong_ground_count => "the ground needs one height for each cell"
      :wrong_water_count => "the water needs one depth for each cell, or none at all"
      :bad_ground(cell) => "the ground in cell {cell} is more than 1,000 m from height 0"
      :bad_water(cell) => "the water in cell {cell} isn't from 0 to 1,000 m deep"
      :bad_opening(index) =>
        "opening {index} is empty or off the grid, or its kind, rate or level is out of range"
      :too_many_openings => "the openings cover more than 2^32 cells between them"
      :bad_barrier(index) => "barrier {index} runs off the grid, or its top is out of range"
      :bad_prop(index) =>
        "prop {index} isn't wholly on the grid, or its size or draft is out of range"
      :bad_cue(index) => "cue {index} names something that isn't there or can't take it, or has a number out of range"
    }
  }
}

// Returns what's wrong, in words.
export fn Problem.message(self) -> Text { "{self}" }
