// The requests that write. Each edits a draft of the State, which is discarded if it's rejected.
import ./protocol { Command }
import ./state { State }

// Returns the reply.
pub fn run(edit state: State, command: Command, now: Moment) -> Text {
  match command {
    :add(ticket, job, pieces) => {
      state.add_bundle(ticket, job, pieces, now)
      "OK queued"
    }
  }
}
