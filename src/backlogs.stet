// This node's own queues, as routing sees them.
import ./bundles { Bundle, BundleSize, Job }
import ./names { Name }

pub data Waiting { ticket: Name, pieces: BundleSize, turn: Int, is_overdue: Bool }

// The bundles that are queued for one job, oldest first.
pub type Backlog {
  pub readonly pieces: Int = 0,
  pub readonly overdue_bundles: Int = 0,
  pub readonly bundles: List<Waiting> = [],
}
  claim @pieces == @bundles.sum(bundle => bundle.pieces)
  claim @overdue_bundles == @bundles.count(bundle => bundle.is_overdue)
  claim @bundles.all_distinct(bundle => bundle.ticket)
  claim every later in 0..@bundles.size {
    every earlier in 0..later { @bundles[earlier].turn <= @bundles[later].turn }
  }

pub type Backlogs = Map<Job, Backlog>

pub spec fn lists(backlogs: Backlogs, job: Job, bundle: Waiting) -> Bool {
  backlogs.get(job) is some(backlog) and backlog.bundles.has(bundle)
}

pub fn add(edit backlogs: Backlogs, ticket: Name, bundle: Bundle, is_overdue: Bool) {
  proved require every each: Waiting {
    if lists(backlogs, bundle.job, each) { each.turn <= bundle.turn and each.ticket != ticket }
  }

  claim every job: Job {
    every each: Waiting {
      lists(backlogs, job, each)
        == (lists(old backlogs, job, each)
          or (job == bundle.job
            and each == Waiting { ticket, pieces: bundle.pieces, turn: bundle.turn, is_overdue }))
    }
  }

  edit backlog = backlogs.get_or_insert(bundle.job, Backlog {})
  backlog.pieces += bundle.pieces
  backlog.overdue_bundles += Int(is_overdue)
  backlog.bundles.push(Waiting { ticket, pieces: bundle.pieces, turn: bundle.turn, is_overdue })
}

// The pieces in those of its bundles that would each fit in `room`.
pub fn Backlog.pieces_that_fit(self, room: Int) -> Int {
  @bundles.sum(bundle => if bundle.pieces <= room { bundle.pieces } else { 0 })
}

pub fn Backlog.oldest_that_fits(self, room: Int) -> Waiting? {
  claim if result is some(found) { @bundles.has(found) and found.pieces <= room }
  claim every bundle in @bundles {
    if bundle.pieces <= room { result is some(found) and found.turn <= bundle.turn }
  }

  @bundles.first_where(bundle => bundle.pieces <= room)
}

// If the clock has been set back, an overdue bundle may be behind one that isn't.
pub fn Backlog.oldest_overdue_that_fits(self, room: Int) -> Waiting? {
  claim if result is some(found) {
    @bundles.has(found) and found.pieces <= room and found.is_overdue
  }

  claim every bundle in @bundles {
    if bundle.pieces <= room and bundle.is_overdue {
      result is some(found) and found.turn <= bundle.turn
    }
  }

  if @overdue_bundles == 0 { return none }
  @bundles.first_where(bundle => bundle.pieces <= room and bundle.is_overdue)
}
