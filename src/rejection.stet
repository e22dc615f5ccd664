// Why a request was rejected. The client gets "ERR" and the case's name.
pub type Rejection =
  | unknown    // There's no such command.
  | bad        // An argument is missing, extra, malformed or out of range.
  | exists     // That bundle is already known, with another style, operation or size.
  | missing    // There's no such station, bundle, offer or handoff.
  | stale      // It doesn't quote the current revision, plan number or values of the bundle.
  | away       // The bundle has been handed over, and hasn't been returned.
  | offered    // The bundle is on an open offer, which has to be refused before it's corrected.
  | unable     // The station has no machines for the bundle's style and operation.
  | no_room    // The bundle doesn't fit at the station.
  | not_yours  // The offer was made to another station, or only the supervisor may do that.
  | settled    // The offer has already ended the other way.
  | limit      // The node holds as many of those as it can.
