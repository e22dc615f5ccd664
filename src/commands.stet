// The requests that write. Each edits a draft of the State, which is discarded if it's rejected.
import ./names { Name }
import ./policy { Policy }
import ./promises
import ./protocol { Command }
import ./routing
import ./state { State }

// Returns the reply.
pub fn run(edit state: State, caller: Name, command: Command, policy: Policy, now: Moment) -> Text {
  spec before = old state

  claim if succeeds and before.is_valid() {
    every ticket: Name { promises.keeps_operation(before, state, ticket, command) }
  }

  claim if succeeds and before.is_valid() {
    every name: Name {
      promises.keeps_record(before, state, name, caller, command, now)
    }
  }

  claim if succeeds {
    every name: Name { promises.times_run(before, state, name, now) }
  }

  claim if succeeds {
    every ticket: Name {
      promises.offers_safely(before, state, ticket, command, policy, now)
    }
  }

  // A stale report is always rejected, and a current one only if there's no place for its station.
  claim if command is :report(revision, _) {
    succeeds
      == (revision == before.revision_of(caller)
        and (before.stations.row(caller) is not none or before.stations.contents().size() < 256))
  }

  match command {
    :add(ticket, job, pieces) => {
      state.add_bundle(ticket, job, pieces, now)
      say_where(state, ticket)
    }
    :bring_back(offer, operation) => {
      ticket = state.return_bundle(offer, operation, now)
      say_where(state, ticket)
    }
    :report(revision, report) => "OK {state.record_report(caller, revision, report, now)}"
    :cart(name) => load_cart(edit state, name, policy, now)
    :settle(offer, answer) => match state.settle(caller, offer, answer, now) {
      :accepted(_, revision) => "OK {revision}"
      :refused => "OK"
    }
  }
}

fn say_where(state: State, ticket: Name) -> Text {
  place = state.place_of(ticket) else panic("the bundle has been added")
  "OK {place.describe()}"
}

// A cart that has an open offer gets the same one again, in case the reply was lost.
fn load_cart(edit state: State, cart: Name, policy: Policy, now: Moment) -> Text {
  claim if succeeds {
    every ticket: Name {
      promises.offers_safely(old state, state, ticket, :cart(cart), policy, now)
    }
  }

  if state.offered.find(it => it.cart, cart) is some((ticket, offer)) {
    return "OK {offer.slip(ticket)}"
  }

  move = routing.choose(state.backlogs(policy, now), state.stations_with_offers(now), policy, now)
    else return "OK none"
  offer = state.make_offer(move.bundle.ticket, move.station, cart, now)
  "OK {offer.slip(move.bundle.ticket)}"
}
