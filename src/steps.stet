// How much more work a search may do. A step is about as much as filling in one entry of a table.

pub data OutOfSteps {}

pub data Steps { left: Int }

// For work that mustn't begin unless there are steps enough for it.
pub fn Steps.spend(edit self, count: Int) {
  @charge(count)
  @check()
}

// For work that has to be finished anyway. It may overdraw the steps, which `check` then finds.
pub fn Steps.charge(edit self, count: Int) { @left -= count }

pub fn Steps.check(self) {
  if @left < 0 { fail OutOfSteps {} }
}
