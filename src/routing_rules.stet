// README.md's "How it chooses", in the terms that routing's claims use.
part of routing

// The station has the machines and the room for it.
spec fn Move.fits(self, stations: Map<Name, Station>) -> Bool {
  stations.get(@station) is some(station)
    and station.machines_for(@job) > 0
    and station.pieces_held() + @bundle.pieces <= station.capacity
}

// It doesn't bring another style to a station that has work to do and is in its minimum run.
spec fn Move.respects_run(self, stations: Map<Name, Station>) -> Bool {
  station = stations.get(@station) else return false
  has_work = any _, queue in station.queues { queue.pieces > 0 and queue.machines > 0 }
  station.style == @job.style or not (has_work and station.run_started is not none)
}

spec fn Move.is_allowed(
  self,
  backlogs: Backlogs,
  stations: Map<Name, Station>,
  policy: Policy,
  now: Moment,
) -> Bool {
  lists(backlogs, @job, @bundle)
    and @fits(stations)
    and @respects_run(stations)
    and stations.get(@station) is some(station)
    and policy.trusts(station, now)
    and @is_in_turn(station, backlogs, policy, now)
}

spec fn Move.is_to_doubted(
  self,
  stations: Map<Name, Station>,
  policy: Policy,
  now: Moment,
) -> Bool {
  stations.get(@station) is some(station) and policy.doubts(station, now)
}

// Whether any move to this station would have been a better choice.
spec fn comes_after(
  choice: Move?,
  station: Station,
  stations: Map<Name, Station>,
  policy: Policy,
  now: Moment,
) -> Bool {
  move = choice else return true
  move.is_to_doubted(stations, policy, now) and not policy.doubts(station, now)
}

// The oldest overdue bundle that the station is owed, if it fits now.
spec fn is_due(
  station: Station,
  job: Job,
  bundle: Waiting,
  backlogs: Backlogs,
  policy: Policy,
  now: Moment,
) -> Bool {
  policy.trusts(station, now) and is_owed(station, job, bundle, backlogs) and every other_job: Job {
    every other: Waiting {
      if is_owed(station, other_job, other, backlogs) and other.turn <= bundle.turn {
        station.has_room_for(other.pieces)
      }
    }
  }
}

// A bundle that fits at a station which is owed none, and has a shorter queue for it than this
// node.
spec fn is_pulled(
  station: Station,
  job: Job,
  bundle: Waiting,
  backlogs: Backlogs,
  policy: Policy,
  now: Moment,
) -> Bool {
  policy.trusts(station, now)
    and welcomes(station, job, backlogs)
    and lists(backlogs, job, bundle)
    and station.has_room_for(bundle.pieces)
    and difference_at(station, job, backlogs) > 0
    and every other_job: Job {
      every other: Waiting { not is_owed(station, other_job, other, backlogs) }
    }
}

// A queued bundle counts if it would fit at the station, now or once that has sewn what it holds.
spec fn difference_at(station: Station, job: Job, backlogs: Backlogs) -> Int {
  limit = station.capacity - station.pieces_stuck()
  backlog = backlogs.get(job) else return -station.pieces_for(job)
  backlog.bundles.sum(bundle => if bundle.pieces <= limit { bundle.pieces } else { 0 })
    - station.pieces_for(job)
}

spec fn setup_at(station: Station, job: Job) -> Int {
  if station.style == job.style { 0 } else { station.setup_for(job) }
}

// README.md's two formulas, in thousandths.
spec fn weight_at(station: Station, job: Job, backlogs: Backlogs) -> Int {
  setup = setup_at(station, job)
  1_000 * difference_at(station, job, backlogs) * station.machines_for(job) * 60 / (60 + setup)
}

spec fn delay_at(station: Station, job: Job, bundle: Waiting) -> Int {
  if station.machines_for(job) == 0 { return 0 }  // It's due no such bundle.
  1_000 * (station.pieces_for(job) + bundle.pieces) / station.machines_for(job)
    + 1_000 * 2 * setup_at(station, job)
}

// Two bundles never share a turn, but that's only tested.
spec fn has_own_turn(job: Job, bundle: Waiting, backlogs: Backlogs) -> Bool {
  every other_job: Job {
    every other: Waiting {
      if lists(backlogs, other_job, other) and other.turn == bundle.turn {
        other_job == job and other == bundle
      }
    }
  }
}

// It takes the oldest bundle that its station is owed, or else the oldest that a queue can send.
spec fn Move.is_in_turn(
  self,
  station: Station,
  backlogs: Backlogs,
  policy: Policy,
  now: Moment,
) -> Bool {
  match @priority {
    :overdue(delay) => is_owed(station, @job, @bundle, backlogs)
      and delay == delay_at(station, @job, @bundle)
      and every job: Job {
        every other: Waiting {
          if is_owed(station, job, other, backlogs) { @bundle.turn <= other.turn }
        }
      }
    :backpressure(weight) => is_pulled(station, @job, @bundle, backlogs, policy, now)
      and weight == weight_at(station, @job, backlogs)
      and every other: Waiting {
        if lists(backlogs, @job, other) and station.has_room_for(other.pieces) {
          @bundle.turn <= other.turn
        }
      }
  }
}

// It takes an older overdue bundle, or this one with no more delay than the station would give it.
spec fn Move.is_as_urgent_as(
  self,
  station: Station,
  job: Job,
  bundle: Waiting,
  backlogs: Backlogs,
) -> Bool {
  @priority is :overdue(delay)
    and @bundle.turn <= bundle.turn
    and (@bundle.turn < bundle.turn
      or delay <= delay_at(station, job, bundle)
      or not has_own_turn(job, bundle, backlogs))
}

spec fn Move.weighs_at_least(self, least: Int) -> Bool {
  @priority is not :backpressure(weight) or weight >= least
}

// Whether `moves` has one that's as good as any that could go to this station.
spec fn serves(
  moves: [Move],
  station: Station,
  backlogs: Backlogs,
  policy: Policy,
  now: Moment,
) -> Bool {
  every job: Job {
    every bundle: Waiting {
      (not is_due(station, job, bundle, backlogs, policy, now)
          or any move in moves { move.is_as_urgent_as(station, job, bundle, backlogs) })
        and (not is_pulled(station, job, bundle, backlogs, policy, now)
          or any move in moves { move.weighs_at_least(weight_at(station, job, backlogs)) })
    }
  }
}

// Whether a station that has no work could sew one of these bundles.
pub spec fn is_left_idle(
  station: Station,
  backlogs: Backlogs,
  policy: Policy,
  now: Moment,
) -> Bool {
  policy.trusts(station, now) and not station.is_busy() and any job: Job {
    station.machines_for(job) > 0 and any bundle: Waiting {
      lists(backlogs, job, bundle) and station.has_room_for(bundle.pieces)
    }
  }
}

// No minimum run, overdue bundle or plan can keep an idle station waiting.
proof fn idle_station_has_a_move(
  station: Station,
  backlogs: Backlogs,
  policy: Policy,
  now: Moment,
) {
  claim if is_left_idle(station, backlogs, policy, now) {
    not serves([], station, backlogs, policy, now)
  }

  if not is_left_idle(station, backlogs, policy, now) { return }
  prove station.pieces_stuck() == station.pieces_held()
}
