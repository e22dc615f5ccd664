// The rules that every change to the stored data has to keep.
part of state

pub State is saved_state.Stored {
  // This runs after every change, and nothing is saved if a rule is broken.
  fn rules(before: State, after: State, edit tx: saved_state.Tx) {
    queued_are_kept =
      after.queued.all_changes(before.queued, (ticket, _, _) => is_kept(before, after, ticket))
    offered_are_kept =
      after.offered.all_changes(before.offered, (ticket, _, _) => is_kept(before, after, ticket))
    handed_over_are_kept = after.handed_over.all_changes(
      before.handed_over,
      (ticket, _, _) => is_kept(before, after, ticket),
    )
    bundles_are_kept = queued_are_kept and offered_are_kept and handed_over_are_kept
    kept_bundles = tx.keeps_rule("each bundle is whole, and in one place", bundles_are_kept)
    proved require kept_bundles

    offers_fit = after.offered.all_changes(before.offered, (_, old_offer, new_offer) => {
      if old_offer is none and new_offer is some(offer) { after.can_honor(offer) } else { true }
    })

    tx.guard_rule("an offer goes to a station that can take it", offers_fit)

    offers_stay = after.offered.all_old_rows(
      before.offered,
      offer => after.outcomes.get(offer.id)?.offer == offer,
    )
    kept_offers = tx.keeps_rule("an offer stays as it is until its outcome is saved", offers_stay)
    proved require kept_offers

    outcomes_are_final = after.outcomes.all_old_rows(before.outcomes, _ => false)
    kept_outcomes = tx.keeps_rule("an outcome is final", outcomes_are_final)
    proved require kept_outcomes
  }
}

// Whether a change that touches this ticket leaves it in one place, with the same cloth.
fn is_kept(before: State, after: State, ticket: Name) -> Bool {
  bundle = after.place_of(ticket)?.bundle() else return false
  earlier = before.place_of(ticket)?.bundle() else return after.count_places(ticket) == 1
  after.count_places(ticket) == before.count_places(ticket)
    and bundle.pieces == earlier.pieces
    and bundle.job.style == earlier.job.style
}

fn State.count_places(self, ticket: Name) -> Int {
  Int(@queued.has(ticket)) + Int(@offered.has(ticket)) + Int(@handed_over.has(ticket))
}

// Whether the offer's station can do its job, and has room for all of its open offers.
fn State.can_honor(self, offer: Offer) -> Bool {
  station = @stations.get(offer.station) else return false
  station.can_do(offer.bundle.job)
    and @offered.sum_by(it => it.station, offer.station) <= station.room()
}
