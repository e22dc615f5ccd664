// A station as it will be once the offers that are on their way have arrived. An unanswered offer
// may never arrive, so it only keeps its room.
import ./bundles { Job }
import ./names { Name }
import ./offers { Offer }
import ./plans { Step }
import ./stations { Station }

// `offers` has those that are on their way and their tickets, oldest first. `reserved` is the room
// that all of the station's open offers keep.
pub fn with_offers(
  stored: Station,
  offers: [(Name, Offer)],
  reserved: Int,
  now: Moment,
) -> Station {
  claim describes(result, stored, offers, reserved, now)

  var station = copy stored
  station.capacity -= reserved - offers.sum(((_, offer)) => offer.bundle.pieces)
  for done, (_, offer) in offers {
    invariant counts_pieces(station, stored, offers[..done])
    invariant follows_style(station, stored, offers[..done], now)
    invariant station.plan.steps == steps_left(stored, offers[..done])

    station.receive(offer.bundle, offer.made, now)
  }

  station
}

pub spec fn describes(
  station: Station,
  stored: Station,
  offers: [(Name, Offer)],
  reserved: Int,
  now: Moment,
) -> Bool {
  station.capacity - station.pieces_held() == stored.capacity - stored.pieces_held() - reserved
    and counts_pieces(station, stored, offers)
    and follows_style(station, stored, offers, now)
    and station.plan.steps == steps_left(stored, offers)
}

spec fn counts_pieces(station: Station, stored: Station, offers: [(Name, Offer)]) -> Bool {
  station.reported == stored.reported
    and station.has_refused == stored.has_refused
    and station.refusals == stored.refusals
    and station.revision == stored.revision
    and station.pieces_held() == stored.pieces_held() + pieces_in(offers)
    and station.pieces_stuck() == stored.pieces_stuck() + pieces_stuck(stored, offers)
    and every job: Job {
      station.pieces_for(job) == stored.pieces_for(job) + pieces_for(job, offers)
        and station.machines_for(job) == stored.machines_for(job)
        and station.setup_for(job) == stored.setup_for(job)
    }
}

pub spec fn pieces_in(offers: [(Name, Offer)]) -> Int {
  offers.sum(((_, offer)) => offer.bundle.pieces)
}

pub spec fn pieces_for(job: Job, offers: [(Name, Offer)]) -> Int {
  offers.sum(((_, offer)) => if offer.bundle.job == job { offer.bundle.pieces } else { 0 })
}

// The pieces that the station has no machines for.
pub spec fn pieces_stuck(stored: Station, offers: [(Name, Offer)]) -> Int {
  offers.sum(((_, offer)) => if stored.machines_for(offer.bundle.job) == 0 {
    offer.bundle.pieces
  } else {
    0
  })
}

// What's left of its plan once it has accepted the offers, oldest first.
pub spec fn steps_left(stored: Station, offers: [(Name, Offer)]) -> [Step] {
  (_, latest) = offers.last() else return stored.plan.steps
  plans.steps_after(steps_left(stored, offers[..offers.size - 1]), latest.bundle)
}

// Its run starts at whichever of its changes of style is nearest to now.
spec fn follows_style(
  station: Station,
  stored: Station,
  offers: [(Name, Offer)],
  now: Moment,
) -> Bool {
  station.style == style_after(stored, offers)
    and (station.run_started is not some(start) or changes_at(stored, offers, start))
    and every at: Moment {
      if changes_at(stored, offers, at) {
        station.run_started is some(start) and (now - start).abs() <= (now - at).abs()
      }
    }
}

pub spec fn style_after(stored: Station, offers: [(Name, Offer)]) -> Name? {
  (_, latest) = offers.last() else return stored.style
  latest.bundle.job.style
}

// Whether the station last changed its style at that time, or one of the offers changed it then.
pub spec fn changes_at(stored: Station, offers: [(Name, Offer)], at: Moment) -> Bool {
  stored.run_started == at or any index, (_, offer) in offers {
    offer.made == at and style_after(stored, offers[..index]) != offer.bundle.job.style
  }
}
