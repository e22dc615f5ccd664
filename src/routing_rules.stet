// README.md's "How it chooses", in the terms that routing's claims use. Each `_spec` is the
// check on the function of that name in routing.stet or intake.stet.
part of routing

// The station has the machines and the room for it.
spec fn Move.fits(self, outlooks: Map<Name, Outlook>) -> Bool {
  outlooks.get(@station) is some(outlook)
    and outlook.expected.machines_for(@job) > 0
    and @bundle.pieces <= outlook.room_spec()
}

spec fn Move.is_allowed(
  self,
  backlogs: Backlogs,
  outlooks: Map<Name, Outlook>,
  policy: Policy,
  now: Moment,
) -> Bool {
  lists(backlogs, @job, @bundle)
    and @fits(outlooks)
    and outlooks.get(@station) is some(outlook)
    and policy.believes_spec(outlook.expected, now)
    and @is_in_turn(outlook, backlogs, policy, now)
}

spec fn Move.is_to_doubted(
  self,
  outlooks: Map<Name, Outlook>,
  policy: Policy,
  now: Moment,
) -> Bool {
  outlooks.get(@station) is some(outlook) and policy.is_doubted_spec(outlook.expected, now)
}

// Whether any move to this station would have been a better choice.
spec fn comes_after(
  choice: Move?,
  outlook: Outlook,
  outlooks: Map<Name, Outlook>,
  policy: Policy,
  now: Moment,
) -> Bool {
  move = choice else return true
  move.is_to_doubted(outlooks, policy, now) and not policy.is_doubted_spec(outlook.expected, now)
}

// The oldest overdue bundle that the station is owed, if it fits now.
spec fn is_due(
  outlook: Outlook,
  job: Job,
  bundle: Waiting,
  backlogs: Backlogs,
  policy: Policy,
  now: Moment,
) -> Bool {
  policy.believes_spec(outlook.expected, now)
    and is_owed(outlook, job, bundle, backlogs)
    and every other_job: Job {
      every other: Waiting {
        if is_owed(outlook, other_job, other, backlogs) and other.turn <= bundle.turn {
          other.pieces <= outlook.room_spec()
        }
      }
    }
}

// A bundle that fits at a station which is owed none, and has a shorter queue for it than this
// node.
spec fn is_pulled(
  outlook: Outlook,
  job: Job,
  bundle: Waiting,
  backlogs: Backlogs,
  policy: Policy,
  now: Moment,
) -> Bool {
  policy.believes_spec(outlook.expected, now)
    and welcomes(outlook, job, backlogs)
    and lists(backlogs, job, bundle)
    and bundle.pieces <= outlook.room_spec()
    and difference_spec(outlook, job, backlogs) > 0
    and every other_job: Job {
      every other: Waiting { not is_owed(outlook, other_job, other, backlogs) }
    }
}

// A queued bundle counts if it would fit at the station, now or once that has sewn what it holds.
spec fn difference_spec(outlook: Outlook, job: Job, backlogs: Backlogs) -> Int {
  limit = outlook.room_when_done_spec()
  backlog = backlogs.get(job) else return -outlook.expected.pieces_for(job)
  backlog.bundles.sum(bundle => if bundle.pieces <= limit { bundle.pieces } else { 0 })
    - outlook.expected.pieces_for(job)
}

spec fn setup_needed_spec(outlook: Outlook, job: Job) -> Int {
  if outlook.expected.style == job.style { 0 } else { outlook.expected.reported_setup(job) }
}

// README.md's two formulas, in thousandths.
spec fn weight_of_spec(outlook: Outlook, job: Job, backlogs: Backlogs) -> Int {
  station = outlook.expected
  setup = setup_needed_spec(outlook, job)
  1_000 * difference_spec(outlook, job, backlogs) * station.machines_for(job) * 60 / (60 + setup)
}

spec fn delay_of_spec(outlook: Outlook, job: Job, bundle: Waiting) -> Int {
  station = outlook.expected
  if station.machines_for(job) == 0 { return 0 }  // It's due no such bundle.
  1_000 * (station.pieces_for(job) + bundle.pieces) / station.machines_for(job)
    + 1_000 * 2 * setup_needed_spec(outlook, job)
}

// Two bundles never share a turn, but that's only tested.
spec fn has_own_turn(job: Job, bundle: Waiting, backlogs: Backlogs) -> Bool {
  every other_job: Job {
    every other: Waiting {
      if lists(backlogs, other_job, other) and other.turn == bundle.turn {
        other_job == job and other == bundle
      }
    }
  }
}

// It takes the oldest bundle that its station is owed, or else the oldest that a queue can send.
// Either way the station `welcomes` it, so it breaks no plan and no minimum run.
spec fn Move.is_in_turn(
  self,
  outlook: Outlook,
  backlogs: Backlogs,
  policy: Policy,
  now: Moment,
) -> Bool {
  match @priority {
    :overdue(delay) => is_owed(outlook, @job, @bundle, backlogs)
      and delay == delay_of_spec(outlook, @job, @bundle)
      and every job: Job {
        every other: Waiting {
          if is_owed(outlook, job, other, backlogs) { @bundle.turn <= other.turn }
        }
      }
    :backpressure(weight) => is_pulled(outlook, @job, @bundle, backlogs, policy, now)
      and weight == weight_of_spec(outlook, @job, backlogs)
      and every other: Waiting {
        if lists(backlogs, @job, other) and other.pieces <= outlook.room_spec() {
          @bundle.turn <= other.turn
        }
      }
  }
}

// It takes an older overdue bundle, or this one with no more delay than the station would give it.
spec fn Move.is_as_urgent_as(
  self,
  outlook: Outlook,
  job: Job,
  bundle: Waiting,
  backlogs: Backlogs,
) -> Bool {
  @priority is :overdue(delay)
    and @bundle.turn <= bundle.turn
    and (@bundle.turn < bundle.turn
      or delay <= delay_of_spec(outlook, job, bundle)
      or not has_own_turn(job, bundle, backlogs))
}

spec fn Move.weighs_at_least(self, least: Int) -> Bool {
  @priority is not :backpressure(weight) or weight >= least
}

// Whether `moves` has one that's as good as any that could go to this station.
spec fn serves(
  moves: [Move],
  outlook: Outlook,
  backlogs: Backlogs,
  policy: Policy,
  now: Moment,
) -> Bool {
  every job: Job {
    every bundle: Waiting {
      (not is_due(outlook, job, bundle, backlogs, policy, now)
          or any move in moves { move.is_as_urgent_as(outlook, job, bundle, backlogs) })
        and (not is_pulled(outlook, job, bundle, backlogs, policy, now)
          or any move in moves { move.weighs_at_least(weight_of_spec(outlook, job, backlogs)) })
    }
  }
}

// No bundle can go to this station, either as an overdue one or by its weight.
spec fn can_take_nothing(
  outlook: Outlook,
  backlogs: Backlogs,
  policy: Policy,
  now: Moment,
) -> Bool {
  every job: Job {
    every bundle: Waiting {
      not is_due(outlook, job, bundle, backlogs, policy, now)
        and not is_pulled(outlook, job, bundle, backlogs, policy, now)
    }
  }
}

// Whether a station that has no work could sew one of these bundles.
pub spec fn is_left_idle(
  outlook: Outlook,
  backlogs: Backlogs,
  policy: Policy,
  now: Moment,
) -> Bool {
  station = outlook.expected
  policy.believes_spec(station, now) and not station.is_busy() and any job: Job {
    station.machines_for(job) > 0 and any bundle: Waiting {
      lists(backlogs, job, bundle) and bundle.pieces <= outlook.room_spec()
    }
  }
}

// No minimum run, overdue bundle or plan can keep an idle station waiting.
proof fn idle_station_has_a_move(
  outlook: Outlook,
  backlogs: Backlogs,
  policy: Policy,
  now: Moment,
) {
  claim if is_left_idle(outlook, backlogs, policy, now) {
    not can_take_nothing(outlook, backlogs, policy, now)
  }

  if not is_left_idle(outlook, backlogs, policy, now) { return }
  prove outlook.expected.pieces_stuck() == outlook.expected.load_spec()
}
