// A station as it will be once the offers that are on their way have arrived. An unanswered offer
// may never arrive, so it only keeps its room.
import ./bundles { Job }
import ./names { Name }
import ./offers { Offer }
import ./plans { Step }
import ./policy { Policy }
import ./stations { Station }

// Routing goes by this, and never by a saved Station. It's worked out for each request.
pub type Outlook {
  // The record that it would have after accepting those offers. That knows nothing of the other two
  // fields, so ask the outlook itself about room and minimum runs.
  pub readonly expected: Station,
  pub readonly unanswered_pieces: Int,
  pub readonly is_in_run: Bool,  // Whether a minimum run is going on now.
}

// `offers` has those that are on their way and their tickets, oldest first. `reserved` is the room
// that all of the station's open offers keep.
pub fn Outlook.new(
  stored: Station,
  offers: [(Name, Offer)],
  reserved: Int,
  policy: Policy,
  now: Moment,
) -> Outlook {
  claim result.describes(stored, offers, reserved, policy, now)

  // An offer may yet be refused, so its change of style doesn't end a run that began before it.
  var expected = copy stored, is_in_run = policy.is_in_minimum_run(stored, now)
  for done, (_, offer) in offers {
    invariant counts_pieces(expected, stored, offers[..done])
    invariant expected.style == style_after(stored, offers[..done])
    invariant expected.plan.steps == steps_left(stored, offers[..done])
    invariant is_in_run == has_lasting_run(stored, offers[..done], policy, now)
    invariant is_in_run or not policy.is_in_minimum_run(expected, now)

    expected.receive(offer.bundle, offer.made)
    is_in_run = is_in_run or policy.is_in_minimum_run(expected, now)
  }

  Outlook {
    unanswered_pieces: reserved - offers.sum(((_, offer)) => offer.bundle.pieces),
    is_in_run: is_in_run and expected.style is not none,
    expected,
  }
}

// This is negative if the station has been sent more than it can now hold.
pub fn Outlook.room(self) -> Int { @room_when_empty() - @expected.load() }

// The room that it will have once it has sewn all that it has machines for.
pub fn Outlook.room_when_done(self) -> Int { @room() + @expected.workable_load() }

// The room that it would have if it held nothing, and had nothing on its way.
pub fn Outlook.room_when_empty(self) -> Int { @expected.capacity - @unanswered_pieces }

// ## For claims

pub spec fn Outlook.room_spec(self) -> Int {
  @expected.capacity - @unanswered_pieces - @expected.load_spec()
}

pub spec fn Outlook.room_when_done_spec(self) -> Int {
  @expected.capacity - @unanswered_pieces - @expected.pieces_stuck()
}

pub spec fn Outlook.describes(
  self,
  stored: Station,
  offers: [(Name, Offer)],
  reserved: Int,
  policy: Policy,
  now: Moment,
) -> Bool {
  @room_spec() == stored.capacity - stored.load_spec() - reserved
    and counts_pieces(@expected, stored, offers)
    and @expected.style == style_after(stored, offers)
    and @is_in_run == (@expected.style is not none and has_lasting_run(stored, offers, policy, now))
    and @expected.plan.steps == steps_left(stored, offers)
}

spec fn counts_pieces(station: Station, stored: Station, offers: [(Name, Offer)]) -> Bool {
  station.capacity == stored.capacity
    and station.reported == stored.reported
    and station.has_refused == stored.has_refused
    and station.refusal_streak == stored.refusal_streak
    and station.revision == stored.revision
    and station.load_spec() == stored.load_spec() + pieces_in(offers)
    and station.pieces_stuck() == stored.pieces_stuck() + pieces_stuck(stored, offers)
    and every job: Job {
      station.pieces_for(job) == stored.pieces_for(job) + pieces_for(job, offers)
        and station.machines_for(job) == stored.machines_for(job)
        and station.reported_setup(job) == stored.reported_setup(job)
    }
}

pub spec fn pieces_in(offers: [(Name, Offer)]) -> Int {
  offers.sum(((_, offer)) => offer.bundle.pieces)
}

pub spec fn pieces_for(job: Job, offers: [(Name, Offer)]) -> Int {
  offers.sum(((_, offer)) => if offer.bundle.job == job { offer.bundle.pieces } else { 0 })
}

// The pieces that the station has no machines for.
pub spec fn pieces_stuck(stored: Station, offers: [(Name, Offer)]) -> Int {
  offers.sum(((_, offer)) => if stored.machines_for(offer.bundle.job) == 0 {
    offer.bundle.pieces
  } else {
    0
  })
}

// What's left of its plan once it has accepted the offers, oldest first.
pub spec fn steps_left(stored: Station, offers: [(Name, Offer)]) -> [Step] {
  (_, latest) = offers.last() else return stored.plan.steps
  plans.steps_after(steps_left(stored, offers[..offers.size - 1]), latest.bundle)
}

pub spec fn style_after(stored: Station, offers: [(Name, Offer)]) -> Name? {
  (_, latest) = offers.last() else return stored.style
  latest.bundle.job.style
}

// Each change of style starts a run: the station's last, and any that one of the offers makes.
pub spec fn has_lasting_run(
  stored: Station,
  offers: [(Name, Offer)],
  policy: Policy,
  now: Moment,
) -> Bool {
  (stored.run_started is some(start) and policy.run_lasts(stored, stored.style, start, now))
    or any index, (_, offer) in offers {
      style_after(stored, offers[..index]) != offer.bundle.job.style
        and policy.run_lasts(stored, offer.bundle.job.style, offer.made, now)
    }
}
