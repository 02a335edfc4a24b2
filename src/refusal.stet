// The reasons why the rules may refuse a move.
import ./grid { Pixel, name_of }
import ./limits

pub type Refusal =
  | not_straight
  | too_long(Int)
  | taken(Pixel)
  | gap_off_stroke(Pixel)
  | too_large(Pixel, Int)
  | no_strokes_left
  | too_many_gaps(Int)
  | game_over

pub fn Refusal.message(self) -> Text {
  match self {
    :not_straight => "A stroke has to follow a row, a column or a diagonal."
    :too_long(size) => "That's {size} pixels, and a stroke has at most {limits.max_stroke_size}."
    :taken(pixel) => "{name_of(pixel)} isn't blank."
    :gap_off_stroke(pixel) => "{name_of(pixel)} isn't on that stroke, so it can't be its gap."
    :too_large(pixel, size) => "The region at {name_of(pixel)} has {size} pixels. Cut it down to {limits.max_shape_size} or fewer first."
    :no_strokes_left => "You have no strokes left. You can still pour or pass."
    :too_many_gaps(left) => "You have {left.with_noun("gap", "gaps")} left."
    :game_over => "The game is over."
  }
}
