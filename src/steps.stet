// How much more work a search may do.

pub data OutOfSteps {}

pub data Steps { left: Int }

pub fn Steps.spend(edit self, count: Int) {
  if count > @left { fail OutOfSteps {} }
  @left -= count
}
