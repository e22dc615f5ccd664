// The rules that every change to the stored data has to keep.
part of state

pub State is saved_state.Stored {
  // This runs after every change. If a rule is broken, nothing is saved, and the log names the
  // first. `keeps_rule` and `guard_rule` check alike, but only `keeps_rule` gives a result for
  // `proved require`, which proves that no request can break the rule, whatever the state.
  fn rules(before: State, after: State, edit tx: saved_state.Tx) {
    kept_bundles =
      tx.keeps_rule("each bundle is whole, and in one place", bundles_are_kept(before, after))
    proved require kept_bundles

    // This goes by an index's sum, which a proof can't follow. `promises.offers_safely` proves the
    // same of the offers themselves.
    tx.guard_rule("an offer goes to a station that can take it", offers_fit(before, after))

    kept_offers = tx.keeps_rule(
      "an offer stays as it is until its outcome is saved",
      offers_stay(before, after),
    )
    proved require kept_offers

    kept_outcomes = tx.keeps_rule("an outcome is final", outcomes_are_final(before, after))
    proved require kept_outcomes

    kept_handoffs = tx.keeps_rule(
      "a bundle is handed over only when its offer is accepted",
      handoffs_are_accepted(before, after),
    )
    proved require kept_handoffs

    kept_verdicts = tx.keeps_rule(
      "an outcome ends its offer, and moves the bundle as it says",
      outcomes_are_carried_out(before, after),
    )
    proved require kept_verdicts

    // A new id is unused only if the state was valid, so this is proved below, of valid states.
    are_fresh = offers_are_fresh(before, after)
    tx.guard_rule("an offer is for a queued bundle, and has no outcome yet", are_fresh)

    kept_operations = tx.keeps_rule(
      "an operation changes only on a return or a correction",
      operations_stay(before, after),
    )
    proved require kept_operations

    // Only tests skip the proof, to break a rule on purpose.
    if not tx.skips_proof {
      proved require if before.is_valid() { after.is_valid() }
      proved require if before.is_valid() { are_fresh }
    }
  }
}

// ## Bundles

fn bundles_are_kept(before: State, after: State) -> Bool {
  after.queued.all_changes(before.queued, (ticket, _, _) => is_kept(before, after, ticket))
    and after.offered.all_changes(before.offered, (ticket, _, _) => is_kept(before, after, ticket))
    and after.handed_over.all_changes(
      before.handed_over,
      (ticket, _, _) => is_kept(before, after, ticket),
    )
}

// Whether a change that touches this ticket leaves it in one place, with the same cloth.
fn is_kept(before: State, after: State, ticket: Name) -> Bool {
  bundle = after.place_of(ticket)?.bundle() else return false
  earlier = before.place_of(ticket)?.bundle() else return after.count_places(ticket) == 1
  is_same_cloth = bundle.pieces == earlier.pieces and bundle.job.style == earlier.job.style
  after.count_places(ticket) == before.count_places(ticket)
    and (is_same_cloth or is_correction(before, after, ticket))
}

// Whether the bundle stays queued, and nothing about it changes but its label. These rules can't
// see who asked for that, so it's left to promises.stet.
fn is_correction(before: State, after: State, ticket: Name) -> Bool {
  before.queued.get(ticket) is some(earlier)
    and after.queued.get(ticket) is some(bundle)
    and bundle == Bundle { ..earlier, job: bundle.job, pieces: bundle.pieces }
}

fn State.count_places(self, ticket: Name) -> Int {
  Int(@queued.has(ticket)) + Int(@offered.has(ticket)) + Int(@handed_over.has(ticket))
}

// This looks only at queued bundles. The other rules don't let one change on its way to the other
// two places.
fn operations_stay(before: State, after: State) -> Bool {
  after.queued.all_changes(
    before.queued,
    (ticket, _, new_bundle) => new_bundle is not some(bundle)
      or may_queue(before, ticket, bundle.job)
      or is_correction(before, after, ticket),
  )
}

fn may_queue(before: State, ticket: Name, job: Job) -> Bool {
  place = before.place_of(ticket) else return true
  place is :handed_over(_) or place.bundle().job == job
}

// ## Offers

fn offers_fit(before: State, after: State) -> Bool {
  after.offered.all_changes(before.offered, (_, old_offer, new_offer) => {
    if old_offer is none and new_offer is some(offer) { after.can_honor(offer) } else { true }
  })
}

// Whether the offer's station can do its job, and has room for all of its open offers.
fn State.can_honor(self, offer: Offer) -> Bool {
  station = @stations.get(offer.station) else return false
  station.can_do(offer.bundle.job)
    and @offered.sum_by(it => it.station, offer.station) <= station.room()
}

fn offers_stay(before: State, after: State) -> Bool {
  after.offered.all_old_rows(before.offered, offer => after.outcomes.get(offer.id)?.offer == offer)
}

fn offers_are_fresh(before: State, after: State) -> Bool {
  after.offered.all_changes(
    before.offered,
    (ticket, _, new_offer) => new_offer is not some(offer)
      or is_fresh(before, after, ticket, offer),
  )
}

fn is_fresh(before: State, after: State, ticket: Name, offer: Offer) -> Bool {
  before.queued.get(ticket) == offer.bundle and not after.outcomes.has(offer.id)
}

// ## Outcomes

fn outcomes_are_final(before: State, after: State) -> Bool {
  after.outcomes.all_old_rows(before.outcomes, _ => false)
}

fn handoffs_are_accepted(before: State, after: State) -> Bool {
  after.handed_over.all_changes(
    before.handed_over,
    (ticket, _, new_offer) => new_offer is not some(offer)
      or is_accepted(before, after, ticket, offer),
  )
}

fn is_accepted(before: State, after: State, ticket: Name, offer: Offer) -> Bool {
  outcome = after.outcomes.get(offer.id) else return false
  before.offered.get(ticket) == offer
    and outcome.ticket == ticket
    and outcome.offer == offer
    and outcome.verdict is :accepted(_, _)
}

fn outcomes_are_carried_out(before: State, after: State) -> Bool {
  after.outcomes.all_changes(
    before.outcomes,
    (id, _, new_outcome) => new_outcome is not some(outcome)
      or is_carried_out(before, after, id, outcome),
  )
}

fn is_carried_out(before: State, after: State, id: Int, outcome: Outcome) -> Bool {
  has_moved = match outcome.verdict {
    :accepted(_, _) => after.handed_over.get(outcome.ticket) == outcome.offer
    :refused => after.queued.has(outcome.ticket)
  }

  has_moved
    and id == outcome.offer.id
    and before.offered.get(outcome.ticket) == outcome.offer
    and not after.offered.has(outcome.ticket)
}

// ## What's true of every state that can be saved

// A new store starts out like this, and every change is proved to keep it so.
pub spec fn State.is_valid(self) -> Bool {
  @has_one_place_each() and @has_unsettled_offers() and @has_accepted_handoffs()
}

pub proof fn new_state_is_valid() { claim State {}.is_valid() }

spec fn State.has_one_place_each(self) -> Bool {
  every ticket: Name {
    Int(@queued.row(ticket) is not none)
        + Int(@offered.row(ticket) is not none)
        + Int(@handed_over.row(ticket) is not none)
      <= 1
  }
}

// Each open offer has a station and an id of its own, and no outcome.
spec fn State.has_unsettled_offers(self) -> Bool {
  (every id: Int { id <= @last_offer or @outcomes.row(id) is none }) and every ticket: Name {
    if @offered.row(ticket) is some(offer) {
      offer.id <= @last_offer
        and @outcomes.row(offer.id) is none
        and @stations.row(offer.station) is not none
        and every other: Name { other == ticket or @offered.row(other)?.id != offer.id }
    }
  }
}

spec fn State.has_accepted_handoffs(self) -> Bool {
  every ticket: Name {
    if @handed_over.row(ticket) is some(offer) {
      @outcomes.row(offer.id) is some(outcome)
        and outcome.ticket == ticket
        and outcome.offer == offer
        and outcome.verdict is :accepted(_, _)
    }
  }
}
