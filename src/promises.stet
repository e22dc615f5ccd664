// What a request may do to the stored data. `commands.run` claims these of every request. They
// aren't among the store's rules, because those can't see what was asked.
import ./bundles { Job }
import ./names { Name }
import ./offers { Offer }
import ./outlook
import ./policy { Policy, is_within }
import ./protocol { Command }
import ./state { State }
import ./stations { Station }

// Only a RETURN that names a bundle's latest handoff takes it back or changes its operation.
pub spec fn keeps_operation(before: State, after: State, ticket: Name, command: Command) -> Bool {
  job = before.job_of(ticket) else return true
  offer = before.handed_over.row(ticket) else return after.job_of(ticket) == job
  if command is :bring_back(id, operation) and id == offer.id {
    after.queued.row(ticket)?.job.operation == operation
  } else {
    after.handed_over.row(ticket) == offer
  }
}

// A station's record is its own last report, plus what it has accepted since. Both raise its
// revision, so a report that was counted before either one is stale for good.
pub spec fn keeps_record(
  before: State,
  after: State,
  name: Name,
  caller: Name,
  command: Command,
  now: Moment,
) -> Bool {
  station = after.stations.row(name)
    else return before.stations.row(name) is none
      and not (command is :report(_, _) and name == caller)
  has_advanced = station.revision == before.revision_of(name) + 1
  if command is :report(_, report) and name == caller {
    return station.repeats(report, now) and has_advanced
  }

  earlier = before.stations.row(name) else return false
  if command is :settle(id, answer)
      and before.outcomes.row(id) is none
      and after.outcomes.row(id) is some(outcome)
      and outcome.offer.station == name {
    return match answer {
      :accept => station.has_gained(earlier, outcome.offer.bundle) and has_advanced
      :refuse => identical(station, Station { ..earlier, has_refused: true })
    }
  }

  identical(station, earlier)
}

// A run starts when a report or a handoff changes a known station's style, and at no other time.
pub spec fn times_run(before: State, after: State, name: Name, now: Moment) -> Bool {
  station = after.stations.row(name) else return true
  earlier = before.stations.row(name) else return station.run_started is none
  if station.style == earlier.style {
    station.run_started == earlier.run_started
  } else {
    station.run_started == now
  }
}

// An offer is made only by CART, to a station whose report is believed. The station has machines
// for the bundle and room beside its other offers, and isn't kept to another style.
pub spec fn offers_safely(
  before: State,
  after: State,
  ticket: Name,
  command: Command,
  policy: Policy,
  now: Moment,
) -> Bool {
  offer = after.offered.row(ticket) else return true
  if before.offered.row(ticket) is not none { return true }
  station = before.stations.row(offer.station) else return false
  offers = before.offers_to(offer.station)
  command is :cart(cart)
    and offer.cart == cart
    and offer.made == now
    and policy.trusts(station, now)
    and station.machines_for(offer.bundle.job) > 0
    and station.pieces_held() + outlook.pieces_in(offers) + offer.bundle.pieces <= station.capacity
    and (outlook.style_after(station, offers) == offer.bundle.job.style
      or not (is_busy(station, offers) and is_in_run(station, offers, policy, now)))
}

// Whether the station has work that it can do, or has been offered some.
spec fn is_busy(station: Station, offers: [(Name, Offer)]) -> Bool {
  any job: Job {
    station.machines_for(job) > 0 and station.pieces_for(job) + outlook.pieces_for(job, offers) > 0
  }
}

spec fn is_in_run(station: Station, offers: [(Name, Offer)], policy: Policy, now: Moment) -> Bool {
  outlook.style_after(station, offers) is not none and any at: Moment {
    outlook.changes_at(station, offers, at) and is_within(at, policy.min_run, now)
  }
}
