// The requests that only read.
import ./bottlenecks
import ./names { Name }
import ./offers { Outcome }
import ./policy { Policy }
import ./protocol { Query }
import ./rejection { Rejection }
import ./state { State }
import ./views

const page_size = 100

// Returns the reply.
pub fn run(state: State, query: Query, policy: Policy, now: Moment) -> Text {
  match query {
    :station(name) => describe_station(state, name, policy, now)
    :offers(station) => list_offers(state, station)
    :bundle(ticket) => describe_bundle(state, ticket)
    :handoffs(after) => list_handoffs(state, after)
    :bottlenecks => listing(bottlenecks.report(state, policy, now))
    :plans => list_plans(state)
  }
}

fn listing(lines: [Text]) -> Text {
  var reply = "OK {lines.size}"
  for line in lines { reply.add("\n{line}") }
  reply
}

fn describe_station(state: State, name: Name, policy: Policy, now: Moment) -> Text {
  outlook = views.outlook_of(state, name, policy, now)
  "OK {outlook.expected.revision} {outlook.room()} {outlook.expected.style else protocol.no_style}"
}

fn list_offers(state: State, station: Name) -> Text {
  if not state.stations.has(station) { fail Rejection.missing }
  listing(state.offers_to(station).map(((ticket, offer)) => offer.slip(ticket)))
}

fn describe_bundle(state: State, ticket: Name) -> Text {
  place = state.place_of(ticket) else fail Rejection.missing
  bundle = place.bundle()
  "OK {bundle.job.describe()} {bundle.pieces} {place.describe()}"
}

fn list_handoffs(state: State, after: Int) -> Text {
  outcomes = state.outcomes.all_by(it => it.handoff).after(after).limit(page_size).values()
  listing(outcomes.map(describe_handoff))
}

fn describe_handoff(outcome: Outcome) -> Text {
  :accepted(number, _) = outcome.verdict else panic("only handoffs are in the index")
  "{number} {outcome.settled} {outcome.settled_by} {outcome.offer.slip(outcome.ticket)}"
}

fn list_plans(state: State) -> Text {
  planned = state.stations.all().to_list().filter(((_, station)) => station.plan.number > 0)
  listing(planned.map(((name, station)) => "{name} {station.plan.describe()}"))
}
