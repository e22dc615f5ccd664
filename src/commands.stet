// The requests that write. Each edits a draft of the State, which is discarded if it's rejected.
import ./backlogs
import ./harms
import ./intake
import ./names { Name }
import ./policy { Policy }
import ./promises
import ./protocol { Command }
import ./routing { Move }
import ./state { State }
import ./views { as_waiting }

// Returns the reply. promises.stet explains each claim.
pub fn run(edit state: State, caller: Name, command: Command, policy: Policy, now: Moment) -> Text {
  spec before = old state

  // ## Bundles

  claim if succeeds {
    every ticket: Name { promises.adds_as_asked(before, state, ticket, command, now) }
  }

  claim if succeeds and before.is_valid() {
    every ticket: Name { promises.keeps_operation(before, state, ticket, command) }
  }

  claim if succeeds and before.is_valid() {
    every ticket: Name { promises.keeps_cloth(before, state, ticket, caller, command) }
  }

  claim if succeeds and before.is_valid() and command is :correct(ticket, _, label) {
    promises.only_relabels(before, state, ticket, label)
  }

  claim if succeeds and before.is_valid() {
    every ticket: Name { promises.stays_with_holder(before, state, ticket, caller) }
  }

  claim if succeeds and before.is_valid() {
    every ticket: Name { promises.keeps_wait(before, state, ticket, now) }
  }

  claim if succeeds and before.is_valid() {
    every ticket: Name { promises.counts_refusals(before, state, ticket) }
  }

  // ## Stations

  claim if succeeds and before.is_valid() {
    every name: Name {
      promises.keeps_record(before, state, name, caller, command, now)
    }
  }

  claim if succeeds and before.is_valid() {
    every name: Name {
      promises.keeps_refusal_streak(before, state, name, command, now)
    }
  }

  claim if succeeds and before.is_valid() {
    every name: Name { promises.keeps_plan(before, state, name, caller, command) }
  }

  claim if succeeds {
    every name: Name { promises.times_run(before, state, name, now) }
  }

  claim if succeeds {
    every name: Name { promises.keeps_a_style(before, state, name) }
  }

  // ## Offers

  claim if succeeds {
    every ticket: Name {
      promises.offers_safely(before, state, ticket, command, policy, now)
    }
  }

  claim if succeeds {
    every id: Int { promises.ends_when_told(before, state, id, caller, command) }
  }

  claim if succeeds {
    every ticket: Name { promises.hands_over_safely(before, state, ticket) }
  }

  // ## Carts

  // A free cart gets what routing chooses, and a cart that has an offer gets that one again.
  claim if command is :cart(cart)
      and before.is_free(cart)
      and before.offered.contents().size() < 1_000 {
    succeeds and promises.carries_out(before, state, cart, next_move(before, policy, now), result)
  }

  claim if command is :cart(cart) and not before.is_free(cart) {
    succeeds and identical(state, before) and promises.repeats_offer(state, cart, result)
  }

  // ## Which requests succeed

  claim if command is :report(revision, _) {
    succeeds == promises.may_report(before, caller, revision)
  }

  claim if before.is_valid() and command is :correct(ticket, quoted, label) {
    succeeds == (caller == "supervisor" and promises.may_correct(before, ticket, quoted, label))
  }

  claim if before.is_valid() and promises.has_to_succeed(before, caller, command) { succeeds }

  match command {
    :add(ticket, job, pieces) => {
      state.add_bundle(ticket, job, pieces, now)
      say_where(state, ticket)
    }
    :bring_back(offer, operation) => {
      ticket = state.return_bundle(caller, offer, operation, now)
      say_where(state, ticket)
    }
    :correct(ticket, quoted, label) => {
      state.correct_bundle(caller, ticket, quoted, label)
      say_where(state, ticket)
    }
    :report(revision, report) => "OK {state.record_report(caller, revision, report, now)}"
    :cart(name) => load_cart(edit state, name, policy, now)
    :settle(offer, answer) => match state.settle(caller, offer, answer, now) {
      :accepted(_, revision) => "OK {revision}"
      :refused => "OK"
    }
    :plan(station, number, steps) => "OK {state.set_plan(caller, station, number, steps)}"
  }
}

fn say_where(state: State, ticket: Name) -> Text {
  place = state.place_of(ticket) else panic("the bundle has been added")
  "OK {place.describe()}"
}

// A cart that has an open offer gets the same one again, in case the reply was lost.
fn load_cart(edit state: State, cart: Name, policy: Policy, now: Moment) -> Text {
  claim if succeeds {
    every ticket: Name {
      promises.offers_safely(old state, state, ticket, :cart(cart), policy, now)
    }
  }

  claim every ticket: Name { state.label_of(ticket) == (old state).label_of(ticket) }

  if state.offered.find(it => it.cart, cart) is some((ticket, offer)) {
    return "OK {offer.slip(ticket)}"
  }

  move = next_move(state, policy, now) else return "OK none"
  offer = state.make_offer(move.bundle.ticket, move.station, cart, now)
  "OK {offer.slip(move.bundle.ticket)}"
}

// What a free cart should be offered now. harms.stet explains what the choice must never do.
pub fn next_move(state: State, policy: Policy, now: Moment) -> Move? {
  claim succeeds
    and result == routing.choose(
      views.all_backlogs(state, policy, now),
      views.all_outlooks(state, policy, now),
      policy,
      now,
    )
  claim if succeeds and result is some(move) {
    promises.may_send(state, move.bundle.ticket, move.station, policy, now)
  }

  claim if succeeds and result is some(move) {
    not harms.breaks_run(state, move.bundle.ticket, move.station, policy, now)
  }

  claim if succeeds and result is some(move) {
    not harms.breaks_plan(state, move.bundle.ticket, move.station, policy, now)
  }

  claim if succeeds and result is none {
    every name: Name {
      every ticket: Name { not harms.is_starved(state, name, ticket, policy, now) }
    }
  }

  // No cart goes to a line that keeps refusing while one that doesn't is left idle.
  claim if succeeds
      and result is some(move)
      and harms.keeps_refusing(state, move.station, policy, now) {
    every name: Name {
      every ticket: Name {
        harms.keeps_refusing(state, name, policy, now)
          or not harms.is_starved(state, name, ticket, policy, now)
      }
    }
  }

  queues = views.all_backlogs(state, policy, now)
  outlooks = views.all_outlooks(state, policy, now)

  // Routing's claims are about backlogs and outlooks, and the harms are about saved rows. The steps
  // below join the two. First, a starved line is one that routing would be leaving idle.
  prove every name: Name {
    every ticket: Name {
      if harms.is_starved(state, name, ticket, policy, now) {
        state.queued.row(ticket) is some(bundle)
          and backlogs.lists(queues, bundle.job, as_waiting(ticket, bundle, policy, now))
          and outlooks.get(name) is some(outlook)
          and routing.is_left_idle(outlook, queues, policy, now)
      }
    }
  }

  // A line that a queued bundle feeds is fed for routing too, and so is held to its plan.
  prove every name: Name {
    every ticket: Name {
      if harms.feeds(state, ticket, name, policy, now) {
        state.queued.row(ticket) is some(bundle)
          and backlogs.lists(queues, bundle.job, as_waiting(ticket, bundle, policy, now))
          and outlooks.get(name) is some(outlook)
          and intake.is_fed(outlook, queues)
      }
    }
  }

  choice = routing.choose(queues, outlooks, policy, now)

  // The bundle that routing chose is the saved one, so what fits the one fits the other.
  prove if choice is some(move) {
    state.queued.row(move.bundle.ticket) is some(bundle)
      and bundle.job == move.job
      and bundle.pieces == move.bundle.pieces
  }

  // The outlook that let it go was made from the saved station and its open offers.
  prove if choice is some(move) {
    outlooks.get(move.station) is some(outlook)
      and views.has_outlook(state, move.station, outlook, policy, now)
      and intake.welcomes(outlook, move.job, queues)
  }

  // That it breaks no run then follows from `may_send`.
  proof if choice is some(move) {
    harms.safe_offer_keeps_run(state, move.bundle.ticket, move.station, policy, now)
  }

  choice
}
