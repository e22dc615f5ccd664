// A bundle's trip on a cart.
import ./bundles { Bundle }
import ./names { Name }
import ./rejection { Rejection }

// The caller who sets plans and corrects bundles, and may act on any offer, for when its station
// can't.
pub const supervisor = "supervisor"

pub data Offer { id: Int, bundle: Bundle, station: Name, cart: Name, made: Moment }

// Only its station or the supervisor may settle an offer, or return the bundle that left on it.
pub fn Offer.check_caller(self, caller: Name) {
  if caller != @station and caller != supervisor { fail Rejection.not_yours }
}

// What a client is told about an offer.
pub fn Offer.slip(self, ticket: Name) -> Text {
  "{@id} {ticket} {@bundle.job.describe()} {@bundle.pieces} {@station} {@cart}"
}

pub type Answer = accept | refuse

// Handoffs are numbered in the order of acceptance. `revision` is the station's, just afterward.
pub type Verdict = accepted(handoff: Int, revision: Int) | refused

// How an offer ended.
pub data Outcome { ticket: Name, offer: Offer, verdict: Verdict, settled_by: Name, settled: Moment }

// Where a bundle is.
pub type Place = queued(Bundle) | offered(Offer) | handed_over(Offer)

pub fn Place.bundle(self) -> Bundle {
  match self {
    :queued(bundle) => bundle
    :offered(offer) | :handed_over(offer) => offer.bundle
  }
}

pub fn Place.describe(self) -> Text {
  match self {
    :queued(_) => "queued"
    :offered(offer) => "offered {offer.id} {offer.station}"
    :handed_over(offer) => "handed_over {offer.id} {offer.station}"
  }
}
