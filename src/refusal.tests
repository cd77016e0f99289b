// main.tests has the other messages. No known input makes the solver fail.
test "says so if the solver fails" {
  expect Refusal.unsolved.message([]) == "where its apex would hang couldn't be worked out"
  expect Refusal.as_built(:unsolved).message([])
    == "built from the stock that's left, where its apex would hang couldn't be worked out"
}
