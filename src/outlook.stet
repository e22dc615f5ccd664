// A station as it will be once the offers that are on their way have arrived. An unanswered offer
// may never arrive, so it only keeps its room.
import ./bundles { Job }
import ./names { Name }
import ./offers { Offer }
import ./plans { Step }
import ./policy { Policy }
import ./stations { Station }

// `offers` has those that are on their way and their tickets, oldest first. `reserved` is the room
// that all of the station's open offers keep.
pub fn with_offers(
  stored: Station,
  offers: [(Name, Offer)],
  reserved: Int,
  policy: Policy,
  now: Moment,
) -> Station {
  claim describes(result, stored, offers, reserved, policy, now)

  var station = copy stored
  station.capacity -= reserved - offers.sum(((_, offer)) => offer.bundle.pieces)

  // An offer may yet be refused, so its change of style doesn't end a run that began before it.
  var is_in_run = policy.is_in_minimum_run(stored, now)
  for done, (_, offer) in offers {
    invariant counts_pieces(station, stored, offers[..done])
    invariant station.style == style_after(stored, offers[..done])
    invariant station.plan.steps == steps_left(stored, offers[..done])
    invariant is_in_run == has_lasting_run(stored, offers[..done], policy, now)
    invariant not is_in_run or station.run_started is not none
    invariant is_in_run or not policy.is_in_minimum_run(station, now)

    station.receive(offer.bundle, offer.made)
    is_in_run = is_in_run or policy.is_in_minimum_run(station, now)
  }

  if station.style is none or not is_in_run { station.run_started = none }
  station
}

pub spec fn describes(
  station: Station,
  stored: Station,
  offers: [(Name, Offer)],
  reserved: Int,
  policy: Policy,
  now: Moment,
) -> Bool {
  station.capacity - station.pieces_held() == stored.capacity - stored.pieces_held() - reserved
    and counts_pieces(station, stored, offers)
    and station.style == style_after(stored, offers)
    and (station.run_started is not none)
      == (station.style is not none and has_lasting_run(stored, offers, policy, now))
    and station.plan.steps == steps_left(stored, offers)
}

spec fn counts_pieces(station: Station, stored: Station, offers: [(Name, Offer)]) -> Bool {
  station.reported == stored.reported
    and station.has_refused == stored.has_refused
    and station.refusals == stored.refusals
    and station.revision == stored.revision
    and station.pieces_held() == stored.pieces_held() + pieces_in(offers)
    and station.pieces_stuck() == stored.pieces_stuck() + pieces_stuck(stored, offers)
    and every job: Job {
      station.pieces_for(job) == stored.pieces_for(job) + pieces_for(job, offers)
        and station.machines_for(job) == stored.machines_for(job)
        and station.setup_for(job) == stored.setup_for(job)
    }
}

pub spec fn pieces_in(offers: [(Name, Offer)]) -> Int {
  offers.sum(((_, offer)) => offer.bundle.pieces)
}

pub spec fn pieces_for(job: Job, offers: [(Name, Offer)]) -> Int {
  offers.sum(((_, offer)) => if offer.bundle.job == job { offer.bundle.pieces } else { 0 })
}

// The pieces that the station has no machines for.
pub spec fn pieces_stuck(stored: Station, offers: [(Name, Offer)]) -> Int {
  offers.sum(((_, offer)) => if stored.machines_for(offer.bundle.job) == 0 {
    offer.bundle.pieces
  } else {
    0
  })
}

// What's left of its plan once it has accepted the offers, oldest first.
pub spec fn steps_left(stored: Station, offers: [(Name, Offer)]) -> [Step] {
  (_, latest) = offers.last() else return stored.plan.steps
  plans.steps_after(steps_left(stored, offers[..offers.size - 1]), latest.bundle)
}

pub spec fn style_after(stored: Station, offers: [(Name, Offer)]) -> Name? {
  (_, latest) = offers.last() else return stored.style
  latest.bundle.job.style
}

// Each change of style starts a run: the station's last, and any that one of the offers makes.
pub spec fn has_lasting_run(
  stored: Station,
  offers: [(Name, Offer)],
  policy: Policy,
  now: Moment,
) -> Bool {
  (stored.run_started is some(start) and policy.run_lasts(stored, stored.style, start, now))
    or any index, (_, offer) in offers {
      style_after(stored, offers[..index]) != offer.bundle.job.style
        and policy.run_lasts(stored, offer.bundle.job.style, offer.made, now)
    }
}
