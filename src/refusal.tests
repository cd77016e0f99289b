import ./fixtures { straight_beam }
import ./rig { Fraction }

// main.tests has the other messages. No known input makes the solver fail.
test "says so if the solver fails" {
  expect Refusal.unsolved.message([]) == "where its apex would hang couldn't be worked out"
  expect Refusal.as_built(:unsolved, :ruled_out).message([])
    == "built from the stock that's left, where its apex would hang couldn't be worked out"
}

fn message_at_named_spot(refusal: Refusal) -> Text {
  beam = straight_beam((0, 0, 9), (10, 0, 9))
  refusal.message([Spot(beam, Fraction { part: 1, whole: 2 }, own_name: "middle")])
}

test "a leg to a named spot goes by that spot's name" {
  refusals: List<Refusal> = [
    :not_below(0),
    :swings(Point { x: 5, y: 0, z: 0 }),
    :too_flat(0, 1),
    :no_makeup(0, 1),
    :over_rating(0, 1),
    :under_share(0, 1),
    :as_built(:too_flat(0, 1), :might_pass),
    :as_built(:over_rating(0, 1), :ruled_out),
  ]
  for refusal in refusals { expect message_at_named_spot(refusal).contains(" middle") }
}

test "an overload at a named spot names the beam that has the rating" {
  overload = Overload { leg: 0, total: 801, rating: 800 }
  message = "it would overload beam S with 801 kg in all, past its rating of 800 kg"
  expect message_at_named_spot(:overloads(overload)) == message
  expect message_at_named_spot(:as_built(:overloads(overload), :ruled_out)).ends_with(message)
}
