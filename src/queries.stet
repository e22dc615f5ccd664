// The requests that only read.
import ./names { Name }
import ./protocol { Query }
import ./rejection { Rejection }
import ./state { State }

// Returns the reply.
pub fn run(state: State, query: Query) -> Text {
  match query {
    :station(name) => describe_station(state, name)
  }
}

fn describe_station(state: State, name: Name) -> Text {
  station = state.stations.get(name) else fail Rejection.missing
  "OK {station.revision} {station.room()} {station.style else protocol.no_style}"
}
