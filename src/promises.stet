// What a request may do to the stored data. `commands.run` claims these of every request. They
// aren't among the store's rules, because those can't see what was asked.
import ./names { Name }
import ./protocol { Command }
import ./state { State }
import ./stations { Station }

// Only a RETURN that names a bundle's latest handoff takes it back or changes its operation.
pub spec fn keeps_operation(before: State, after: State, ticket: Name, command: Command) -> Bool {
  job = before.job_of(ticket) else return true
  offer = before.handed_over.row(ticket) else return after.job_of(ticket) == job
  if command is :bring_back(id, operation) and id == offer.id {
    after.queued.row(ticket)?.job.operation == operation
  } else {
    after.handed_over.row(ticket) == offer
  }
}

// A station's record is its own last report, plus what it has accepted since. Both raise its
// revision, so a report that was counted before either one is stale for good.
pub spec fn keeps_record(
  before: State,
  after: State,
  name: Name,
  caller: Name,
  command: Command,
  now: Moment,
) -> Bool {
  station = after.stations.row(name)
    else return before.stations.row(name) is none
      and not (command is :report(_, _) and name == caller)
  has_advanced = station.revision == before.revision_of(name) + 1
  if command is :report(_, report) and name == caller {
    return station.repeats(report, now) and has_advanced
  }

  earlier = before.stations.row(name) else return false
  if command is :settle(id, answer)
      and before.outcomes.row(id) is none
      and after.outcomes.row(id) is some(outcome)
      and outcome.offer.station == name {
    return match answer {
      :accept => station.has_gained(earlier, outcome.offer.bundle) and has_advanced
      :refuse => identical(station, Station { ..earlier, has_refused: true })
    }
  }

  identical(station, earlier)
}

// A run starts when a report or a handoff changes a known station's style, and at no other time.
pub spec fn times_run(before: State, after: State, name: Name, now: Moment) -> Bool {
  station = after.stations.row(name) else return true
  earlier = before.stations.row(name) else return station.run_started is none
  if station.style == earlier.style {
    station.run_started == earlier.run_started
  } else {
    station.run_started == now
  }
}
