// Chooses what a free cart should carry, and where. Nothing here changes any state.
part routing_rules

import ./backlogs { Backlogs, Waiting, lists }
import ./bundles { Job }
import ./intake { Intake, is_owed, welcomes }
import ./names { Name }
import ./policy { Policy }
import ./stations { Machines, Queue, SetupMinutes, Station }

// A bundle that could be sent to a station.
pub data Move { station: Name, job: Job, bundle: Waiting, priority: Priority }

pub type Priority = overdue(delay: Int) | backpressure(weight: Int)

// The move with the lowest rank is chosen.
fn Move.rank(self) -> (Int, Int, Int) {
  match @priority {
    :overdue(delay) => (0, @bundle.turn, delay)
    :backpressure(weight) => (1, -weight, @bundle.turn)
  }
}

// Each of `stations` has to be an outlook, which counts the bundles that are on their way to it.
pub fn choose(
  backlogs: Backlogs,
  stations: Map<Name, Station>,
  policy: Policy,
  now: Moment,
) -> Move? {
  claim if result is some(move) { move.is_allowed(backlogs, stations, policy, now) }

  // If any bundle can go, one does, and to a doubted station only if none can go to another.
  claim every _, station in stations {
    if comes_after(result, station, stations, policy, now) {
      serves([], station, backlogs, policy, now)
        and not is_left_idle(station, backlogs, policy, now)
    }
  }

  // Among stations that are all doubted or all not, the oldest bundle that's overdue goes, or else
  // one with the greatest weight.
  claim if result is some(move) {
    every _, station in stations {
      if policy.doubts(station, now) == move.is_to_doubted(stations, policy, now) {
        serves([move], station, backlogs, policy, now)
      }
    }
  }

  // No other of them that an overdue bundle could go to would delay it less.
  claim if result is some(move) and has_own_turn(move.job, move.bundle, backlogs) {
    every _, station in stations {
      if policy.doubts(station, now) == move.is_to_doubted(stations, policy, now)
          and is_due(station, move.job, move.bundle, backlogs, policy, now) {
        stations.get(move.station) is some(chosen)
          and delay_at(chosen, move.job, move.bundle) <= delay_at(station, move.job, move.bundle)
      }
    }
  }

  prove every _, station in stations {
    not (serves([], station, backlogs, policy, now)
      and is_left_idle(station, backlogs, policy, now))
  } by {
    idle_station_has_a_move(station, backlogs, policy, now)
  }

  best_move(backlogs, stations, policy, now, to_doubted: false)
    else best_move(backlogs, stations, policy, now, to_doubted: true)
}

// Chooses among the doubted stations, or among the others.
fn best_move(
  backlogs: Backlogs,
  stations: Map<Name, Station>,
  policy: Policy,
  now: Moment,
  to_doubted: Bool,
) -> Move? {
  claim if result is some(move) {
    move.is_allowed(backlogs, stations, policy, now)
      and move.is_to_doubted(stations, policy, now) == to_doubted
  }

  claim every _, station in stations {
    if policy.doubts(station, now) == to_doubted {
      serves(if result is some(move) { [move] } else { [] }, station, backlogs, policy, now)
    }
  }

  var moves = List<Move>()
  for name, station in stations {
    invariant every move in moves {
      move.is_allowed(backlogs, stations, policy, now)
        and move.is_to_doubted(stations, policy, now) == to_doubted
    }

    invariant every other, done in stations {
      if not _rest.has(other) and policy.doubts(done, now) == to_doubted {
        serves(moves, done, backlogs, policy, now)
      }
    }

    if not policy.believes(station, now) or policy.is_doubted(station, now) != to_doubted {
      continue
    }

    moves.append(moves_to(name, station, backlogs, policy, now))
  }

  moves.min_by(move => move.rank())
}

// Returns the move for the station's promoted bundle, if it has one. Otherwise there's a move for
// each job that it will take, and has less of than this node.
fn moves_to(
  name: Name,
  station: Station,
  backlogs: Backlogs,
  policy: Policy,
  now: Moment,
) -> List<Move> {
  proved require policy.trusts(station, now)

  claim every move in result {
    move.station == name
      and station.has_room_for(move.bundle.pieces)
      and move.is_in_turn(station, backlogs, policy, now)
  }

  claim serves(result, station, backlogs, policy, now)

  intake = Intake(station, backlogs)
  if intake.promoted is some((job, bundle)) {
    if bundle.pieces > intake.room { return [] }
    queue = station.queues.get(job) else panic("a station has a queue for each job it takes")
    delay = delay_of(queue.pieces + bundle.pieces, queue.machines, setup_for(station, job, queue))
    return [Move { station: name, job, bundle, priority: :overdue(delay) }]
  }

  var moves = List<Move>()
  for job, queue in station.queues {
    invariant every move in moves {
      move.station == name
        and station.has_room_for(move.bundle.pieces)
        and move.is_in_turn(station, backlogs, policy, now)
    }

    invariant every done: Job {
      every each: Waiting {
        if is_pulled(station, done, each, backlogs, policy, now) and not _rest.has(done) {
          any move in moves { move.weighs_at_least(weight_at(station, done, backlogs)) }
        }
      }
    }

    backlog = backlogs.get(job) else continue
    if not intake.is_open_to(job) { continue }
    difference = intake.difference(backlog, queue)
    if difference <= 0 { continue }
    bundle = backlog.oldest_that_fits(intake.room) else continue
    weight = weigh(difference, queue.machines, setup_for(station, job, queue))
    moves.push(Move { station: name, job, bundle, priority: :backpressure(weight) })
  }

  moves
}

fn setup_for(station: Station, job: Job, queue: Queue) -> SetupMinutes {
  if station.is_set_up_for(job) { 0 } else { queue.setup_minutes }
}

// A measure of how long it takes to sew these pieces, in thousandths: the pieces for each machine,
// and two more for each minute of setup.
fn delay_of(pieces: Int, machines: Machines, setup: SetupMinutes) -> Int {
  1_000 * pieces / machines + 2_000 * setup
}

// The backpressure weight, in thousandths: the difference in backlog, times the machines that
// would work it off, times the share of their time that's left if an hour's sewing needs this
// setup.
fn weigh(difference: Int, machines: Machines, setup: SetupMinutes) -> Int {
  1_000 * difference * machines * 60 / (60 + setup)
}
