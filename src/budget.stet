// Limits a search by counting its work instead of timing it, so that it always finds the same.
// A step is about the work of looking at one cell.
pub type Budget { left: Int }

pub data OutOfSteps {}

pub fn Budget.new(steps: Size) -> Budget { Budget { left: steps } }

pub fn Budget.spend(edit self, steps: Int) {
  if steps > @left { fail OutOfSteps {} }
  @left -= steps
}
