// What the supervisor wants a station to sew, in order.
import ./bundles { Bundle }
import ./names { Name }

pub const max_steps = 16

pub type StepSize = Int where 1 <= it <= 10_000_000  // In pieces.

pub data Step { style: Name, pieces: StepSize }

pub data Plan {
  number: Int = 0,         // Counts the times that it has been set.
  steps: List<Step> = [],  // What's left of them.
}

pub fn Plan.style(self) -> Name? { @steps.first()?.style }

pub fn Plan.describe(self) -> Text {
  "{@number}" + @steps.map(step => " {step.style}:{step.pieces}").join("")
}

// Takes the bundle's pieces off the first step of its style. Any excess is dropped.
pub fn Plan.count(edit self, bundle: Bundle) {
  claim @number == old @number and @steps == steps_after(old @steps, bundle)

  index = @steps.find_where(step => step.style == bundle.job.style) else return
  if @steps[index].pieces > bundle.pieces {
    @steps[index].pieces -= bundle.pieces
  } else {
    @steps.remove(index)
  }
}

// What a handoff leaves of these steps.
pub spec fn steps_after(steps: [Step], bundle: Bundle) -> [Step] {
  index = steps.find_where(each => each.style == bundle.job.style) else return steps
  step = steps[index]
  if step.pieces <= bundle.pieces { return steps[..index] + steps[index + 1..] }
  steps[..index] + [Step { ..step, pieces: step.pieces - bundle.pieces }] + steps[index + 1..]
}
