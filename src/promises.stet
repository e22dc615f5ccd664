// What a request may do to the stored data. `commands.run` claims these, under the same headings
// and in the same order. They aren't among the store's rules, because those can't see what was
// asked.
import ./bundles { Bundle, Job, Label }
import ./names { Name }
import ./offers { Answer, Offer }
import ./outlook
import ./plans
import ./policy { Policy }
import ./protocol { Command }
import ./routing { Move }
import ./state { State }
import ./stations { Station }
import ./views

// ## Bundles

// Only ADD brings a new bundle into being, and it's queued just as it was described.
pub spec fn adds_as_asked(
  before: State,
  after: State,
  ticket: Name,
  command: Command,
  now: Moment,
) -> Bool {
  if before.label_of(ticket) is not none { return true }
  if command is :add(added, job, pieces) and added == ticket {
    after.queued.row(ticket) is some(bundle)
      and bundle.job == job
      and bundle.pieces == pieces
      and bundle.arrived == now
  } else {
    after.label_of(ticket) is none
  }
}

// Only a RETURN that names a bundle's latest handoff takes it back or changes its operation,
// except that CORRECT may change the operation of one that's queued.
pub spec fn keeps_operation(before: State, after: State, ticket: Name, command: Command) -> Bool {
  job = before.label_of(ticket)?.job else return true
  offer = before.handed_over.row(ticket)
    else return after.label_of(ticket)?.job == job
      or (command is :correct(named, _, _)
        and named == ticket
        and before.queued.row(ticket) is not none)

  if command is :bring_back(id, operation) and id == offer.id {
    after.queued.row(ticket)?.job.operation == operation
  } else {
    after.handed_over.row(ticket) == offer
  }
}

// Only the supervisor's CORRECT changes a bundle's style or size, and only from the values that it
// quotes.
pub spec fn keeps_cloth(
  before: State,
  after: State,
  ticket: Name,
  caller: Name,
  command: Command,
) -> Bool {
  earlier = before.label_of(ticket) else return true
  label = after.label_of(ticket) else return false
  (label.job.style == earlier.job.style and label.pieces == earlier.pieces)
    or (caller == "supervisor" and command == :correct(ticket, earlier, label))
}

// The bundle has the new label, and keeps its place, turn, wait and refusals. No other bundle
// changes, and no offer, station or outcome does.
pub spec fn only_relabels(before: State, after: State, ticket: Name, label: Label) -> Bool {
  queued = before.queued.row(ticket)
    .map(bundle => Bundle { ..bundle, job: label.job, pieces: label.pieces })
  after.label_of(ticket) == label
    and after.queued.row(ticket) == queued
    and after.queued.differs_only_at(before.queued, ticket)
    and identical(after.offered, before.offered)
    and identical(after.handed_over, before.handed_over)
    and identical(after.stations, before.stations)
    and identical(after.outcomes, before.outcomes)
}

// Whatever the request, nobody but its holder or the supervisor takes a bundle back from a line.
pub spec fn stays_with_holder(before: State, after: State, ticket: Name, caller: Name) -> Bool {
  offer = before.handed_over.row(ticket) else return true
  caller == offer.station or caller == "supervisor" or after.handed_over.row(ticket) == offer
}

// A bundle's wait starts when it's added, returned or refused again. Nothing else restarts it, or
// the bundle might never become overdue.
pub spec fn keeps_wait(before: State, after: State, ticket: Name, now: Moment) -> Bool {
  bundle = after.queued.row(ticket) else return true
  if before.queued.row(ticket) is some(earlier) {
    return bundle == Bundle { ..earlier, job: bundle.job, pieces: bundle.pieces }
  }

  if before.offered.row(ticket) is some(offer) and not offer.bundle.was_refused {
    return bundle == Bundle { ..offer.bundle, was_refused: true, refusals: bundle.refusals }
  }

  bundle.arrived == now and not bundle.was_refused
}

// A bundle's refusals are counted from when it's added or returned, even if it loses its turn.
pub spec fn counts_refusals(before: State, after: State, ticket: Name) -> Bool {
  bundle = after.queued.row(ticket) else return true
  if before.queued.row(ticket) is some(earlier) { return bundle.refusals == earlier.refusals }
  offer = before.offered.row(ticket) else return bundle.refusals == 0
  bundle.refusals == offer.bundle.refusals + 1
}

// ## Stations

// The station's offer that this request ended, if any, with the answer that ended it. A repeated
// answer ends none.
spec fn offer_ended(before: State, after: State, name: Name, command: Command) -> (Offer, Answer)? {
  :settle(id, answer) = command else return none
  offer = after.outcomes.row(id)?.offer else return none
  if before.outcomes.row(id) is none and offer.station == name { (offer, answer) } else { none }
}

// A station's record is its own last report, plus what it has accepted since. Both raise its
// revision, so a report that was counted before either one is stale for good.
pub spec fn keeps_record(
  before: State,
  after: State,
  name: Name,
  caller: Name,
  command: Command,
  now: Moment,
) -> Bool {
  station = after.stations.row(name)
    else return before.stations.row(name) is none
      and not (command is :report(_, _) and name == caller)
  has_advanced = station.revision == before.revision_of(name) + 1
  if command is :report(_, report) and name == caller {
    return station.repeats(report, before.stations.row(name)?.style, now) and has_advanced
  }

  earlier = before.stations.row(name) else return false
  if offer_ended(before, after, name, command) is some((offer, answer)) {
    return match answer {
      :accept => station.has_gained(earlier, offer.bundle) and has_advanced
      :refuse => identical(station, Station {
        ..earlier,
        has_refused: true,
        refusal_streak: station.refusal_streak,
      })
    }
  }

  if command is :plan(planned, _, _) and planned == name {
    return identical(station, Station { ..earlier, plan: station.plan })
  }

  identical(station, earlier)
}

// Each of a station's offers counts once, as it ends, whoever ends it. Nothing else changes the
// streak, so neither a report nor a repeated answer does.
pub spec fn keeps_refusal_streak(
  before: State,
  after: State,
  name: Name,
  command: Command,
  now: Moment,
) -> Bool {
  station = after.stations.row(name) else return true
  earlier = before.stations.row(name) else return station.refusal_streak is :zero
  if offer_ended(before, after, name, command) is some((_, answer)) {
    return match answer {
      :accept => station.refusal_streak is :zero
      :refuse => station.refusal_streak
        == (if earlier.refusal_streak is :zero { :one } else { :several(now) })
    }
  }

  station.refusal_streak == earlier.refusal_streak
}

// Only the supervisor's PLAN or a handoff to that station changes its plan. An offer ends only
// once, so each handoff counts once.
pub spec fn keeps_plan(
  before: State,
  after: State,
  name: Name,
  caller: Name,
  command: Command,
) -> Bool {
  plan = after.stations.row(name)?.plan else return true
  earlier = before.stations.row(name)?.plan else return plan.number == 0 and plan.steps.size == 0
  if command is :plan(planned, number, steps) and planned == name {
    return caller == "supervisor"
      and number == earlier.number
      and plan.number == number + 1
      and plan.steps == steps
  }

  if offer_ended(before, after, name, command) is some((offer, :accept)) {
    return plan.number == earlier.number
      and plan.steps == plans.steps_after(earlier.steps, offer.bundle)
  }

  plan == earlier
}

// A run starts when a report or a handoff changes a known station's style, and at no other time.
pub spec fn times_run(before: State, after: State, name: Name, now: Moment) -> Bool {
  station = after.stations.row(name) else return true
  earlier = before.stations.row(name) else return station.run_started is none
  if station.style == earlier.style {
    station.run_started == earlier.run_started
  } else {
    station.run_started == now
  }
}

// A minimum run holds a station to its style, so one that has work to do never loses its style.
pub spec fn keeps_a_style(before: State, after: State, name: Name) -> Bool {
  station = after.stations.row(name) else return true
  earlier = before.stations.row(name) else return true
  earlier.style is none or station.style is not none or not station.is_busy()
}

// ## Offers

// An offer is made only by CART, for a cart that has none, and to a station that may be sent it.
pub spec fn offers_safely(
  before: State,
  after: State,
  ticket: Name,
  command: Command,
  policy: Policy,
  now: Moment,
) -> Bool {
  offer = after.offered.row(ticket) else return true
  if before.offered.row(ticket) is not none { return true }
  command is :cart(cart)
    and offer.cart == cart
    and before.is_free(cart)
    and offer.made == now
    and before.queued.row(ticket) == offer.bundle
    and may_send(before, ticket, offer.station, policy, now)
}

// The station's report is believed. It has machines for the bundle and room beside its open offers,
// and no minimum run keeps it to another style.
pub spec fn may_send(state: State, ticket: Name, name: Name, policy: Policy, now: Moment) -> Bool {
  bundle = state.queued.row(ticket) else return false
  station = state.stations.row(name) else return false
  coming = views.offers_on_the_way(state, name, policy, now)
  policy.believes_spec(station, now)
    and station.machines_for(bundle.job) > 0
    and station.has_room_for(outlook.pieces_in(state.offers_to(name)) + bundle.pieces)
    and (outlook.style_after(station, coming) == bundle.job.style
      or not (is_busy(station, coming) and is_in_run(station, coming, policy, now)))
}

// Whether the station has work that it can do, or some on its way.
pub spec fn is_busy(station: Station, offers: [(Name, Offer)]) -> Bool {
  any job: Job {
    station.machines_for(job) > 0 and station.pieces_for(job) + outlook.pieces_for(job, offers) > 0
  }
}

spec fn is_in_run(station: Station, offers: [(Name, Offer)], policy: Policy, now: Moment) -> Bool {
  outlook.style_after(station, offers) is not none
    and outlook.has_lasting_run(station, offers, policy, now)
}

// Nothing ends an offer but an answer from its station or the supervisor, and so time never does.
pub spec fn ends_when_told(
  before: State,
  after: State,
  id: Int,
  caller: Name,
  command: Command,
) -> Bool {
  outcome = after.outcomes.row(id) else return true
  if before.outcomes.row(id) is not none { return true }
  command == :settle(id, if outcome.verdict is :refused { :refuse } else { :accept })
    and outcome.settled_by == caller
    and (caller == outcome.offer.station or caller == "supervisor")
}

// A bundle is handed over only to a station that has machines and room for it at that moment.
pub spec fn hands_over_safely(before: State, after: State, ticket: Name) -> Bool {
  offer = after.handed_over.row(ticket) else return true
  if before.handed_over.row(ticket) == offer { return true }
  before.stations.row(offer.station) is some(station)
    and station.machines_for(offer.bundle.job) > 0
    and station.has_room_for(offer.bundle.pieces)
}

// ## Carts

// CART saves the move that routing chose, and tells the cart. With no move, it changes nothing.
pub spec fn carries_out(
  before: State,
  after: State,
  cart: Name,
  choice: Move?,
  reply: Str,
) -> Bool {
  move = choice else return reply == "OK none" and identical(after, before)
  after.offered.row(move.bundle.ticket) is some(offer)
    and offer.station == move.station
    and offer.cart == cart
    and before.queued.row(move.bundle.ticket) == offer.bundle
    and reply == "OK {offer.slip(move.bundle.ticket)}"
}

pub spec fn repeats_offer(state: State, cart: Name, reply: Str) -> Bool {
  any ticket: Name {
    state.offered.row(ticket) is some(offer)
      and offer.cart == cart
      and reply == "OK {offer.slip(ticket)}"
  }
}

// ## Which requests succeed

// A stale report is always rejected, and a current one only if there's no place for its station.
pub spec fn may_report(state: State, caller: Name, revision: Int) -> Bool {
  revision == state.revision_of(caller)
    and (state.stations.row(caller) is not none or state.stations.contents().size() < 256)
}

// It's a repeat, or it quotes a bundle that's queued.
pub spec fn may_correct(state: State, ticket: Name, quoted: Label, label: Label) -> Bool {
  current = state.label_of(ticket) else return false
  current == label or (current == quoted and state.queued.row(ticket) is not none)
}

// A node that rejected everything would keep the other promises. REPORT, CART and CORRECT have
// claims of their own.
pub spec fn has_to_succeed(state: State, caller: Name, command: Command) -> Bool {
  has_room_here = state.queued.contents().size() + state.offered.contents().size() < 50_000
  match command {
    :add(ticket, _, _) => state.label_of(ticket) is none and has_room_here
    :bring_back(id, _) => has_room_here and any ticket: Name {
      state.handed_over.row(ticket) is some(offer)
        and offer.id == id
        and (caller == offer.station or caller == "supervisor")
    }
    :settle(id, answer) => any ticket: Name {
      state.offered.row(ticket) is some(offer)
        and offer.id == id
        and (caller == offer.station or caller == "supervisor")
        and (answer is :refuse
          or (state.stations.row(offer.station) is some(station)
            and station.machines_for(offer.bundle.job) > 0
            and station.has_room_for(offer.bundle.pieces)))
    }
    :plan(name, number, _) =>
      caller == "supervisor" and state.stations.row(name)?.plan.number == number
    :report(_, _) | :cart(_) | :correct(_, _, _) => false
  }
}
