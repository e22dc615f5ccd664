// What the supervisor wants a station to sew, in order.
import ./names { Name }

pub const max_steps = 16

pub type StepSize = Int where 1 <= it <= 10_000_000  // In pieces.

pub data Step { style: Name, pieces: StepSize }

pub data Plan {
  number: Int = 0,         // Counts the times that it has been set.
  steps: List<Step> = [],  // What's left of them.
}

pub fn Plan.describe(self) -> Text {
  "{@number}" + @steps.map(step => " {step.style}:{step.pieces}").join("")
}
