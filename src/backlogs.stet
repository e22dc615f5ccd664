// This node's own queues, as routing sees them.
import ./bundles { Bundle, BundleSize, Job }
import ./names { Name }

pub data Waiting { ticket: Name, pieces: BundleSize, turn: Int, arrived: Moment }

// The bundles that are queued for one job, oldest first.
pub data Backlog { pieces: Int = 0, bundles: List<Waiting> = [] }

pub type Backlogs = Map<Job, Backlog>

// Bundles have to be added in the order of their turns.
pub fn add(edit backlogs: Backlogs, ticket: Name, bundle: Bundle) {
  edit backlog = backlogs.get_or_insert(bundle.job, Backlog {})
  backlog.pieces += bundle.pieces
  backlog.bundles.push(Waiting {
    ticket,
    pieces: bundle.pieces,
    turn: bundle.turn,
    arrived: bundle.arrived,
  })
}

pub fn Backlog.oldest_that_fits(self, room: Int) -> Waiting? {
  @bundles.first_where(bundle => bundle.pieces <= room)
}
