// The numbers that set the game's balance.

pub const strokes_per_side = 9
pub const gaps_per_side = 5
pub const max_stroke_size = 6
pub const max_shape_size = 20
