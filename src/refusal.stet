// Why a bridle can't be hung. A `leg` is a position in the bridle's beams.
import ./rig { Point }

pub type Refusal =
  | not_below(leg: Int)
  | too_wide(degrees: F64)
  | in_line
  | swings(to: Point)
  | no_makeup(leg: Int, length: Int)
  | over_rating(leg: Int, tension: Int)
  | too_few_pieces
  | gave_up
  | as_built(Fault)

// What can go wrong with a sound drawing, because the pieces aren't exactly the needed lengths.
pub type Fault = too_short | too_wide(degrees: F64) | over_rating(leg: Int, tension: Int)
