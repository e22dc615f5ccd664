// A factory floor for tests: a State that takes request lines, with no network, disk or clock.
// A test sends each request with `send`, and checks the reply. `report`, `plan` and `add` are for
// setting the floor up, and fail the test unless their request succeeds.
import server/saved_state
import ./commands
import ./names { Name }
import ./policy { Policy }
import ./protocol
import ./queries
import ./state { State }

pub data Floor {
  state: State = State.new(),
  now: Moment = Moment.epoch(),
  policy: Policy = Policy {},
}

// Returns the reply. The test fails if the request breaks one of the store's rules.
pub fn Floor.send(edit self, caller: Name, line: Str) -> Text {
  @respond(caller, line) catch reason { "ERR {reason.name}" }
}

fn Floor.respond(edit self, caller: Name, line: Str) -> Text {
  match protocol.parse(line) {
    :query(query) => queries.run(@state, query, @policy, @now)
    :command(command) => {
      var draft = copy @state, tx = saved_state.fake_tx("", @now)
      reply = commands.run(edit draft, caller, command, @policy, @now)
      saved_state.run_rules(@state, draft, edit tx)
      expect tx.broken_rule is none
      @state = draft
      reply
    }
  }
}

// Sends a report for the station's current revision.
pub fn Floor.report(edit self, station: Name, report: Str) {
  revision = @state.stations.get(station)?.revision else 0
  expect @send(station, "REPORT {revision} {report}") == "OK {revision + 1}"
}

// Has the supervisor replace the station's current plan.
pub fn Floor.plan(edit self, station: Name, steps: Str) {
  number = @state.stations.get(station)?.plan.number else panic("the station has reported")
  expect @send("supervisor", "PLAN {station} {number} {steps}") == "OK {number + 1}"
}

pub fn Floor.add(edit self, bundle: Str) { expect @send("cutting", "ADD {bundle}") == "OK queued" }

// Says what a free cart would be given, without giving it.
pub fn Floor.next_move(self) -> Text {
  move = commands.next_move(@state, @policy, @now) else return "none"
  "{move.bundle.ticket} to {move.station}"
}

// The reply that lists these lines.
pub fn listing(lines: [Text]) -> Text { "OK {lines.size}" + lines.map(line => "\n{line}").join("") }
