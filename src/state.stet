// The stored data, and the only functions that change it.
import server/saved_state
import server/store
import ./backlogs { Backlogs }
import ./bundles { Bundle, BundleSize, Job }
import ./names { Name }
import ./rejection { Rejection }
import ./stations { Report, Station }

const max_bundles = 50_000
const max_stations = 256

pub data QueueIndexes { turn: store.Index<Int> }

pub QueueIndexes is store.Indexes<Name, Bundle> {
  fn add_keys(edit self, _ticket: Name, bundle: Bundle) { @turn.add(bundle.turn) }
}

pub type State {
  pub readonly stations: store.Table<Name, Station> = store.Table(),
  pub readonly queued: store.Table<Name, Bundle, store.InMemory, QueueIndexes> = store.Table(),
  last_turn: Int = 0,
}

pub State is store.Tables

pub const database = saved_state.Database<State>.new()

pub fn State.new() -> State { State {} }

pub State is saved_state.Stored {
  fn rules(_before: State, _after: State, edit _tx: saved_state.Tx) {}
}

// ## Stations

// Returns the station's new revision. A report for an earlier one may have been counted before the
// latest handoff, and so show room that's no longer there.
pub fn State.record_report(
  edit self,
  name: Name,
  revision: Int,
  report: Report,
  now: Moment,
) -> Int {
  previous = @stations.get(name)
  if revision != (previous?.revision else 0) { fail Rejection.stale }
  if previous is none and @stations.size() >= max_stations { fail Rejection.limit }
  station = Station.from_report(report, previous, now)
  @stations.put(name, station)
  station.revision
}

// ## Bundles

pub fn State.backlogs(self) -> Backlogs {
  var by_job: Backlogs = Map()
  for row in @queued.all_by(it => it.turn) { backlogs.add(edit by_job, row.key(), row.value()) }
  by_job
}

// Adding the same bundle again changes nothing, so a client that got no reply can retry.
pub fn State.add_bundle(edit self, ticket: Name, job: Job, pieces: BundleSize, now: Moment) {
  if @queued.get(ticket) is some(known) {
    if known.job != job or known.pieces != pieces { fail Rejection.exists }
    return
  }

  if @queued.size() >= max_bundles { fail Rejection.limit }
  @last_turn += 1
  @queued.insert(ticket, Bundle { job, pieces, turn: @last_turn, arrived: now })
}
