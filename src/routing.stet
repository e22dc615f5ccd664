// Chooses what a free cart should carry, and where. Nothing here changes any state.
part routing_rules

import ./backlogs { Backlogs, Waiting, lists }
import ./bundles { Job }
import ./intake { Intake, is_owed, welcomes }
import ./names { Name }
import ./outlook { Outlook }
import ./policy { Policy }
import ./stations { Machines, Queue, SetupMinutes, Station }

// A bundle that could be sent to a station.
pub data Move { station: Name, job: Job, bundle: Waiting, priority: Priority }

pub type Priority = overdue(delay: Int) | backpressure(weight: Int)

// The move with the lowest rank is chosen.
fn Move.rank(self) -> (Int, Int, Int) {
  match @priority {
    :overdue(delay) => (0, @bundle.turn, delay)
    :backpressure(weight) => (1, -weight, @bundle.turn)
  }
}

// `outlooks` has each station's, by its name.
pub fn choose(
  backlogs: Backlogs,
  outlooks: Map<Name, Outlook>,
  policy: Policy,
  now: Moment,
) -> Move? {
  claim if result is some(move) { move.is_allowed(backlogs, outlooks, policy, now) }

  // If any bundle can go, one does, and to a doubted station only if none can go to another.
  claim every _, outlook in outlooks {
    if comes_after(result, outlook, outlooks, policy, now) {
      can_take_nothing(outlook, backlogs, policy, now)
        and not is_left_idle(outlook, backlogs, policy, now)
    }
  }

  // Among stations that are all doubted or all not, the oldest bundle that's overdue goes, or else
  // one with the greatest weight.
  claim if result is some(move) {
    every _, outlook in outlooks {
      if policy.is_doubted_spec(outlook.expected, now)
          == move.is_to_doubted(outlooks, policy, now) {
        serves([move], outlook, backlogs, policy, now)
      }
    }
  }

  // No other of them that an overdue bundle could go to would delay it less.
  claim if result is some(move) and has_own_turn(move.job, move.bundle, backlogs) {
    every _, outlook in outlooks {
      if policy.is_doubted_spec(outlook.expected, now) == move.is_to_doubted(outlooks, policy, now)
          and is_due(outlook, move.job, move.bundle, backlogs, policy, now) {
        outlooks.get(move.station) is some(chosen)
          and delay_of_spec(chosen, move.job, move.bundle)
            <= delay_of_spec(outlook, move.job, move.bundle)
      }
    }
  }

  prove every _, outlook in outlooks {
    not (can_take_nothing(outlook, backlogs, policy, now)
      and is_left_idle(outlook, backlogs, policy, now))
  } by {
    idle_station_has_a_move(outlook, backlogs, policy, now)
  }

  best_move(backlogs, outlooks, policy, now, to_doubted: false)
    else best_move(backlogs, outlooks, policy, now, to_doubted: true)
}

// Chooses among the doubted stations, or among the others.
fn best_move(
  backlogs: Backlogs,
  outlooks: Map<Name, Outlook>,
  policy: Policy,
  now: Moment,
  to_doubted: Bool,
) -> Move? {
  claim if result is some(move) {
    move.is_allowed(backlogs, outlooks, policy, now)
      and move.is_to_doubted(outlooks, policy, now) == to_doubted
  }

  claim every _, outlook in outlooks {
    if policy.is_doubted_spec(outlook.expected, now) == to_doubted {
      if result is some(move) {
        serves([move], outlook, backlogs, policy, now)
      } else {
        can_take_nothing(outlook, backlogs, policy, now)
      }
    }
  }

  var moves = List<Move>()
  for name, outlook in outlooks {
    invariant every move in moves {
      move.is_allowed(backlogs, outlooks, policy, now)
        and move.is_to_doubted(outlooks, policy, now) == to_doubted
    }

    invariant every other, done in outlooks {
      if not _rest.has(other) and policy.is_doubted_spec(done.expected, now) == to_doubted {
        serves(moves, done, backlogs, policy, now)
      }
    }

    station = outlook.expected
    if not policy.believes(station, now) or policy.is_doubted(station, now) != to_doubted {
      continue
    }

    moves.append(moves_to(name, outlook, backlogs, policy, now))
  }

  moves.min_by(move => move.rank())
}

// Returns the move for the station's promoted bundle, if it has one. Otherwise there's a move for
// each job that it will take, and has less of than this node.
fn moves_to(
  name: Name,
  outlook: Outlook,
  backlogs: Backlogs,
  policy: Policy,
  now: Moment,
) -> List<Move> {
  proved require policy.believes_spec(outlook.expected, now)

  claim every move in result {
    move.station == name
      and move.bundle.pieces <= outlook.room_spec()
      and move.is_in_turn(outlook, backlogs, policy, now)
  }

  claim serves(result, outlook, backlogs, policy, now)

  station = outlook.expected
  intake = Intake(outlook, backlogs)
  if intake.promoted is some((job, bundle)) {
    if bundle.pieces > intake.room { return [] }
    queue = station.queues.get(job) else panic("a station has a queue for each job it takes")
    delay =
      delay_of(queue.pieces + bundle.pieces, queue.machines, setup_needed(station, job, queue))
    return [Move { station: name, job, bundle, priority: :overdue(delay) }]
  }

  var moves = List<Move>()
  for job, queue in station.queues {
    invariant every move in moves {
      move.station == name
        and move.bundle.pieces <= outlook.room_spec()
        and move.is_in_turn(outlook, backlogs, policy, now)
    }

    invariant every done: Job {
      every each: Waiting {
        if is_pulled(outlook, done, each, backlogs, policy, now) and not _rest.has(done) {
          any move in moves {
            move.weighs_at_least(weight_of_spec(outlook, done, backlogs))
          }
        }
      }
    }

    backlog = backlogs.get(job) else continue
    if not intake.is_open_to(job) { continue }
    difference = intake.difference(backlog, queue)
    if difference <= 0 { continue }
    bundle = backlog.oldest_that_fits(intake.room) else continue
    weight = weight_of(difference, queue.machines, setup_needed(station, job, queue))
    moves.push(Move { station: name, job, bundle, priority: :backpressure(weight) })
  }

  moves
}

// A station needs no setup for the style that it's on, whatever its report gives.
fn setup_needed(station: Station, job: Job, queue: Queue) -> SetupMinutes {
  if station.is_set_up_for(job) { 0 } else { queue.setup_minutes }
}

// A measure of how long it takes to sew these pieces, in thousandths: the pieces for each machine,
// and two more for each minute of setup.
fn delay_of(pieces: Int, machines: Machines, setup: SetupMinutes) -> Int {
  1_000 * pieces / machines + 2_000 * setup
}

// The backpressure weight, in thousandths: the difference in backlog, times the machines that
// would work it off, times the share of their time that's left if an hour's sewing needs this
// setup.
fn weight_of(difference: Int, machines: Machines, setup: SetupMinutes) -> Int {
  1_000 * difference * machines * 60 / (60 + setup)
}
