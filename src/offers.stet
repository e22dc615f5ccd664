// A bundle's trip on a cart.
import ./bundles { Bundle }
import ./names { Name }

pub data Offer { id: Int, bundle: Bundle, station: Name, cart: Name, made: Moment }

// What a client is told about an offer.
pub fn Offer.slip(self, ticket: Name) -> Text {
  "{@id} {ticket} {@bundle.job.style} {@bundle.job.operation} {@bundle.pieces} {@station} {@cart}"
}

// Where a bundle is.
pub type Place = queued(Bundle) | offered(Offer)

pub fn Place.bundle(self) -> Bundle {
  match self {
    :queued(bundle) => bundle
    :offered(offer) => offer.bundle
  }
}

pub fn Place.describe(self) -> Text {
  match self {
    :queued(_) => "queued"
    :offered(offer) => "offered {offer.id} {offer.station}"
  }
}
