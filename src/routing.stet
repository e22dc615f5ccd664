// Chooses what a free cart should carry, and where. Nothing here changes any state.
import ./backlogs { Backlogs, Waiting }
import ./bundles { Job }
import ./intake { Intake }
import ./names { Name }
import ./policy { Policy }
import ./stations { Machines, SetupMinutes, Station }

// A bundle that could be sent to a station.
pub data Move { station: Name, job: Job, bundle: Waiting, weight: Int }

// Each of `stations` has to include the bundles that are already on their way to it.
pub fn choose(
  backlogs: Backlogs,
  stations: Map<Name, Station>,
  policy: Policy,
  now: Moment,
) -> Move? {
  var moves = List<Move>()
  for name, station in stations {
    if not policy.believes(station, now) { continue }
    moves.append(moves_to(name, Intake(station, backlogs, policy, now), backlogs))
  }

  moves.min_by(move => (-move.weight, move.bundle.turn))
}

// Returns a move for each job that the station will take, and has less of than this node.
fn moves_to(name: Name, intake: Intake, backlogs: Backlogs) -> List<Move> {
  var moves = List<Move>()
  for job, queue in intake.station.queues {
    backlog = backlogs.get(job) else continue
    if not intake.is_open_to(job) or backlog.pieces <= queue.pieces { continue }
    bundle = backlog.oldest_that_fits(intake.room) else continue
    setup = if intake.station.is_set_up_for(job) { 0 } else { queue.setup_minutes }
    weight = weigh(backlog.pieces - queue.pieces, queue.machines, setup)
    moves.push(Move { station: name, job, bundle, weight })
  }

  moves
}

// The backpressure weight, in thousandths: the difference in backlog, times the machines that
// would work it off, times the share of their time that's left if an hour's sewing needs this
// setup.
fn weigh(difference: Int, machines: Machines, setup: SetupMinutes) -> Int {
  1_000 * difference * machines * 60 / (60 + setup)
}
