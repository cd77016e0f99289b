// How much more work a search may do. A step is about as much as filling in one entry of a table.

pub data OutOfSteps {}

pub data Steps { left: Int }

pub fn Steps.spend(edit self, count: Int) {
  if count > @left { fail OutOfSteps {} }
  @left -= count
}
