// Chooses what a free cart should carry, and where. Nothing here changes any state.
import ./backlogs { Backlogs, Waiting, lists }
import ./bundles { Job }
import ./intake { Intake }
import ./names { Name }
import ./policy { Policy, is_within }
import ./stations { Machines, Queue, SetupMinutes, Station }

// A bundle that could be sent to a station.
pub data Move { station: Name, job: Job, bundle: Waiting, priority: Priority }

pub type Priority = overdue(setup: SetupMinutes, crowding: Int) | backpressure(weight: Int)

// The move with the lowest rank is chosen.
fn Move.rank(self) -> (Int, Int, Int, Int) {
  match @priority {
    :overdue(setup, crowding) => (0, @bundle.turn, setup, crowding)
    :backpressure(weight) => (1, -weight, @bundle.turn, 0)
  }
}

// The station has the machines and the room for it.
spec fn Move.fits(self, stations: Map<Name, Station>) -> Bool {
  stations.get(@station) is some(station)
    and station.machines_for(@job) > 0
    and station.pieces_held() + @bundle.pieces <= station.capacity
}

// It doesn't bring another style to a station that has work to do and is in its minimum run.
spec fn Move.respects_run(self, stations: Map<Name, Station>, policy: Policy, now: Moment) -> Bool {
  station = stations.get(@station) else return false
  style = station.style else return true
  start = station.run_started else return true
  has_work = any _, queue in station.queues { queue.pieces > 0 and queue.machines > 0 }
  @job.style == style or not (has_work and is_within(start, policy.min_run, now))
}

spec fn Move.is_allowed(
  self,
  backlogs: Backlogs,
  stations: Map<Name, Station>,
  policy: Policy,
  now: Moment,
) -> Bool {
  lists(backlogs, @job, @bundle)
    and @fits(stations)
    and @respects_run(stations, policy, now)
    and stations.get(@station) is some(station)
    and policy.trusts(station, now)
}

// Each of `stations` has to include the bundles that are already on their way to it.
pub fn choose(
  backlogs: Backlogs,
  stations: Map<Name, Station>,
  policy: Policy,
  now: Moment,
) -> Move? {
  claim if result is some(move) { move.is_allowed(backlogs, stations, policy, now) }

  var moves = List<Move>()
  for name, station in stations {
    invariant every move in moves { move.is_allowed(backlogs, stations, policy, now) }

    if not policy.believes(station, now) { continue }
    moves.append(moves_to(name, Intake(station, backlogs, policy, now), backlogs))
  }

  moves.min_by(move => move.rank())
}

// Returns the move for the station's promoted bundle, if it has one. Otherwise there's a move for
// each job that it will take, and has less of than this node.
fn moves_to(name: Name, intake: Intake, backlogs: Backlogs) -> List<Move> {
  claim every move in result {
    move.station == name and intake.is_open_to(move.job) and move.bundle.pieces <= intake.room
  }

  claim every move in result {
    intake.promoted == (move.job, move.bundle) or lists(backlogs, move.job, move.bundle)
  }

  if intake.promoted is some((job, bundle)) {
    if bundle.pieces > intake.room { return [] }
    queue = intake.station.queues.get(job) else panic("a station has a queue for each job it takes")
    priority = Priority.overdue(setup_for(intake.station, job, queue), crowding(queue))
    return [Move { station: name, job, bundle, priority }]
  }

  var moves = List<Move>()
  for job, queue in intake.station.queues {
    backlog = backlogs.get(job) else continue
    if not intake.is_open_to(job) or backlog.pieces <= queue.pieces { continue }
    bundle = backlog.oldest_that_fits(intake.room) else continue
    setup = setup_for(intake.station, job, queue)
    weight = weigh(backlog.pieces - queue.pieces, queue.machines, setup)
    moves.push(Move { station: name, job, bundle, priority: :backpressure(weight) })
  }

  moves
}

fn setup_for(station: Station, job: Job, queue: Queue) -> SetupMinutes {
  if station.is_set_up_for(job) { 0 } else { queue.setup_minutes }
}

// The pieces that are waiting for each machine, in thousandths.
fn crowding(queue: Queue) -> Int { 1_000 * queue.pieces / queue.machines }

// The backpressure weight, in thousandths: the difference in backlog, times the machines that
// would work it off, times the share of their time that's left if an hour's sewing needs this
// setup.
fn weigh(difference: Int, machines: Machines, setup: SetupMinutes) -> Int {
  1_000 * difference * machines * 60 / (60 + setup)
}
