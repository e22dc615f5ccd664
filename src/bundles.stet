// A bundle of cut cloth, and the work that it needs next.
import ./names { Name }

pub type BundleSize = Int where 1 <= it <= 10_000  // In pieces.

// One operation on one style. Every queue, here or at a neighbor, is for one job.
pub data Job { style: Name, operation: Name }

pub fn Job.describe(self) -> Text { "{@style} {@operation}" }

pub data Bundle {
  job: Job,
  pieces: BundleSize,
  turn: Int,  // Counts arrivals, so that their order doesn't depend on the clock.
  arrived: Moment,
  was_refused: Bool = false,  // Since it got this turn.
  refusals: Int = 0,          // Since it was added or last returned.
}
