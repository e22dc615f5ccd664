// A bundle of cut cloth, and the work that it needs next.
import ./names { Name }

pub type BundleSize = Int where 1 <= it <= 10_000  // In pieces.

// One operation on one style. Every queue, here or at a neighbor, is for one job.
pub data Job { style: Name, operation: Name }

pub fn Job.describe(self) -> Text { "{@style} {@operation}" }

// What's keyed in for a bundle, and so what the supervisor can correct.
pub data Label { job: Job, pieces: BundleSize }

pub data Bundle {
  job: Job,
  pieces: BundleSize,
  turn: Int,  // Counts arrivals, so that their order doesn't depend on the clock.
  arrived: Moment,
  was_refused: Bool = false,  // Since it got this turn.
  refusals: Int = 0,          // Since it was added or last returned.
}

pub fn Bundle.label(self) -> Label { Label { job: @job, pieces: @pieces } }

pub fn Bundle.with_label(self, label: Label) -> Bundle {
  Bundle { ..self, job: label.job, pieces: label.pieces }
}
