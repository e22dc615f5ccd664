// The requests that write. Each edits a draft of the State, which is discarded if it's rejected.
import ./names { Name }
import ./protocol { Command }
import ./state { State }

// Returns the reply.
pub fn run(edit state: State, caller: Name, command: Command, now: Moment) -> Text {
  match command {
    :add(ticket, job, pieces) => {
      state.add_bundle(ticket, job, pieces, now)
      "OK queued"
    }
    :report(revision, report) => "OK {state.record_report(caller, revision, report, now)}"
  }
}
