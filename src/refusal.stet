// Why a bridle can't be hung. A `leg` is a position in the bridle's spots.
import ./rig { Point, Spot }

pub type Refusal =
  | not_below(leg: Int)
  | too_wide(degrees: F64)
  | in_line
  | swings(to: Point)
  | too_flat(leg: Int, tension: Int)
  | overloads(Overload)
  | no_makeup(leg: Int, length: Int)
  | over_rating(leg: Int, tension: Int)
  | under_share(leg: Int, share: Int)
  | too_few_pieces
  | gave_up
  | unsolved
  | as_built(Fault, Others)

// What's known of the other choices of pieces, once those that were tried have a fault.
pub type Others = ruled_out | might_pass

// What can go wrong with a sound drawing, because the pieces aren't exactly the needed lengths.
pub type Fault =
  | too_short
  | too_wide(degrees: F64)
  | too_flat(leg: Int, tension: Int)
  | over_rating(leg: Int, tension: Int)
  | too_far(away: Int, limit: Int)
  | overloads(Overload)
  | unsolved

// A leg's beam would carry `total`, counting the earlier bridles, and that's past its rating.
pub data Overload { leg: Int, total: Int, rating: Int }

const unsolved_message = "where its apex would hang couldn't be worked out"

pub fn Refusal.message(self, spots: [Spot]) -> Text {
  match self {
    :not_below(leg) => "its apex isn't below beam {spots[leg].name()}"
    :too_wide(degrees) => spread_message(degrees)
    :in_line => "seen from above, its beam points are in one {if spots.size == 2 { "spot" } else { "line" }}, or nearly, so the legs' tensions can't be known"
    :swings(to) if spots.size == 1 =>
      "its apex isn't under beam {spots[0].name()}, and would swing to {to}"
    :swings(to) => "its apex isn't between its beam points, and would swing to {to}"
    :too_flat(leg, tension) => flat_message(spots[leg], tension)
    :overloads(overload) => overload_message(spots[overload.leg], overload)
    :no_makeup(leg, length) =>
      "the stock that's left can't make the {length} mm leg to {spots[leg].name()}"
    :over_rating(leg, tension) => rating_message(spots[leg], tension)
    :under_share(leg, share) => "its leg to {spots[leg].name()} has a {share} kg share of the load, over the rating of the pieces left for it"
    :too_few_pieces => "too few pieces of the right length and rating are left for all its legs"
    :gave_up => "its legs compete for the stock that's left, and the search for pieces gave up"
    :unsolved => unsolved_message
    :as_built(fault, :ruled_out) => built_message(fault, spots)
    :as_built(fault, :might_pass) => "{built_message(fault, spots)}, but other pieces might pass"
  }
}

fn built_message(fault: Fault, spots: [Spot]) -> Text {
  "built from the stock that's left, " + match fault {
    :too_short => "its legs are too short to meet below the beams"
    :too_wide(degrees) => spread_message(degrees)
    :too_flat(leg, tension) => flat_message(spots[leg], tension)
    :over_rating(leg, tension) => rating_message(spots[leg], tension)
    :too_far(away, limit) => "its apex would hang {away} mm away, past the limit of {limit} mm"
    :overloads(overload) => overload_message(spots[overload.leg], overload)
    :unsolved => unsolved_message
  }
}

fn spread_message(degrees: F64) -> Text {
  if degrees < 120.05 { return "its legs spread just past 120 degrees" }
  "its legs spread {degrees.to_fixed(1)} degrees, past the limit of 120"
}

fn flat_message(spot: Spot, tension: Int) -> Text {
  "it's too flat: its leg to {spot.name()} would carry {tension} kg, more than the whole load"
}

fn rating_message(spot: Spot, tension: Int) -> Text {
  "its leg to {spot.name()} would carry {tension} kg, over the rating of the pieces left for it"
}

// The total and the rating are the whole beam's, so this names that, even for a named spot.
fn overload_message(spot: Spot, overload: Overload) -> Text {
  "it would overload beam {spot.beam.name} with {overload.total} kg in all, past its rating of {overload.rating} kg"
}
