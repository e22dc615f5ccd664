// The stored data, and the only functions that change it. What routing reads is in views.stet.
part state_rules

import server/saved_state
import server/store
import ./bundles { Bundle, BundleSize, Job, Label }
import ./names { Name }
import ./offers { Answer, Offer, Outcome, Place, Verdict, supervisor }
import ./outlook
import ./plans { Plan, Step }
import ./rejection { Rejection }
import ./stations { Report, Station }

const max_bundles = 50_000  // Those that are queued or offered.
const max_stations = 256
const max_open_offers = 1_000

pub data OfferIndexes { id: store.Index<Int>, cart: store.Index<Name>, station: store.Index<Name> }

pub OfferIndexes is store.Indexes<Name, Offer> {
  fn add_keys(edit self, _ticket: Name, offer: Offer) {
    @id.add_unique(offer.id)
    @cart.add_unique(offer.cart)
    @station.add_amount(offer.station, offer.bundle.pieces)
  }
}

pub data OutcomeIndexes { handoff: store.Index<Int> }

pub OutcomeIndexes is store.Indexes<Int, Outcome> {
  fn add_keys(edit self, _id: Int, outcome: Outcome) {
    if outcome.verdict is :accepted(handoff, _) { @handoff.add(handoff) }
  }
}

pub type State {
  pub readonly stations: store.Table<Name, Station> = store.Table(),

  // There's a table for each place that a bundle can be in, whose key is the bundle's ticket.
  pub readonly queued: store.Table<Name, Bundle> = store.Table(),
  pub readonly offered: store.Table<Name, Offer, store.InMemory, OfferIndexes> = store.Table(),
  pub readonly handed_over: store.Table<Name, Offer, store.OnDisk> = store.Table(),

  // The key is the offer's id.
  pub readonly outcomes: store.Table<Int, Outcome, store.OnDisk, OutcomeIndexes> = store.Table(),

  last_turn: Int = 0,
  last_offer: Int = 0,
  last_handoff: Int = 0,
}

pub State is store.Tables

pub const database = saved_state.Database<State>.new()

pub fn State.new() -> State { State {} }

// ## Stations

pub spec fn State.revision_of(self, name: Name) -> Int { @stations.row(name)?.revision else 0 }

// Returns the station's new revision. A report for an earlier one may have been counted before the
// latest handoff, and so show room that's no longer there.
pub fn State.record_report(
  edit self,
  name: Name,
  revision: Int,
  report: Report,
  now: Moment,
) -> Int {
  previous = @stations.get(name)
  if revision != (previous?.revision else 0) { fail Rejection.stale }
  if previous is none and @stations.size() >= max_stations { fail Rejection.limit }
  station = Station.from_report(report, previous, now)
  @stations.put(name, station)
  station.revision
}

// Returns the plan's new number. A late repeat is stale, or it would bring back finished steps.
pub fn State.set_plan(edit self, caller: Name, name: Name, number: Int, steps: List<Step>) -> Int {
  if caller != supervisor { fail Rejection.not_yours }
  var station = @stations.get(name) else fail Rejection.missing
  if number != station.plan.number { fail Rejection.stale }
  station.plan = Plan { number: number + 1, steps }
  @stations.put(name, station)
  station.plan.number
}

// The station's open offers and their tickets, oldest first.
pub fn State.offers_to(self, name: Name) -> List<(Name, Offer)> {
  claim every ticket: Name {
    if @offered.row(ticket) is some(offer) and offer.station == name { result.has((ticket, offer)) }
  }

  claim every (ticket, offer) in result { @offered.row(ticket) == offer and offer.station == name }
  claim result.all_distinct(((ticket, _)) => ticket)
  claim every index in 1..result.size { result[index - 1].1.id <= result[index].1.id }

  @offered.all_with_key(it => it.station, name).to_list().sorted_by(((_, offer)) => offer.id)
}

// The room that the station's open offers keep.
pub fn State.reserved_at(self, name: Name) -> Int {
  claim result == outlook.pieces_in(@offers_to(name))

  @offers_to(name).sum(((_, offer)) => offer.bundle.pieces)
}

// ## Bundles

pub fn State.place_of(self, ticket: Name) -> Place? {
  if @queued.get(ticket) is some(bundle) { return :queued(bundle) }
  if @offered.get(ticket) is some(offer) { return :offered(offer) }
  :handed_over(try @handed_over.get(ticket))
}

pub spec fn State.label_of(self, ticket: Name) -> Label? {
  found =
    @queued.row(ticket) else @offered.row(ticket)?.bundle else @handed_over.row(ticket)?.bundle
  bundle = found else return none
  Label { job: bundle.job, pieces: bundle.pieces }
}

// Adding the same bundle again changes nothing, so a client that got no reply can retry.
pub fn State.add_bundle(edit self, ticket: Name, job: Job, pieces: BundleSize, now: Moment) {
  if @place_of(ticket)?.bundle() is some(known) {
    if known.job != job or known.pieces != pieces { fail Rejection.exists }
    return
  }

  @check_room_here()
  @enqueue(ticket, job, pieces, now)
}

// Queues a bundle that has come back for its next operation, and returns its ticket. It's named by
// the offer that it left on, so that a late retry can't bring it back from a later handoff.
pub fn State.return_bundle(edit self, caller: Name, id: Int, operation: Name, now: Moment) -> Name {
  outcome = @outcomes.get(id) else fail Rejection.missing
  if outcome.verdict is :refused { fail Rejection.missing }
  outcome.offer.check_caller(caller)
  place = @place_of(outcome.ticket) else panic("a bundle is never forgotten")
  if place is :handed_over(offer) and offer.id == id {
    @check_room_here()
    @handed_over.remove(outcome.ticket)
    @enqueue(outcome.ticket, Job { ..offer.bundle.job, operation }, offer.bundle.pieces, now)
  } else if place.bundle().job.operation != operation {
    fail Rejection.exists
  }

  outcome.ticket
}

// A bundle that already has the new label is left alone, so a client that got no reply can retry.
// But once it's back to the quoted label, a retry looks just like a new correction.
pub fn State.correct_bundle(edit self, caller: Name, ticket: Name, quoted: Label, label: Label) {
  if caller != supervisor { fail Rejection.not_yours }
  place = @place_of(ticket) else fail Rejection.missing
  if place.bundle().label() == label { return }
  if place is :handed_over(_) { fail Rejection.away }
  if place.bundle().label() != quoted { fail Rejection.stale }

  // A cart's slip can't be changed once it has left, and its station counts from that.
  :queued(bundle) = place else fail Rejection.offered
  @queued.put(ticket, bundle.with_label(label))
}

fn State.check_room_here(self) {
  if @queued.size() + @offered.size() >= max_bundles { fail Rejection.limit }
}

fn State.enqueue(
  edit self,
  ticket: Name,
  job: Job,
  pieces: BundleSize,
  now: Moment,
  refusals: Int = 0,
) {
  @last_turn += 1
  @queued.insert(ticket, Bundle { job, pieces, turn: @last_turn, arrived: now, refusals })
}

// ## Offers

pub spec fn State.is_free(self, cart: Name) -> Bool {
  every ticket: Name { @offered.row(ticket)?.cart != cart }
}

// Routing only proposes an offer, so this checks for itself that the station can take the bundle.
pub fn State.make_offer(edit self, ticket: Name, station: Name, cart: Name, now: Moment) -> Offer {
  // The station can do the bundle's job, and has room for it beside its earlier offers.
  claim if succeeds {
    @stations.row(result.station) is some(receiver)
      and receiver.machines_for(result.bundle.job) > 0
      and receiver.load_spec()
          + outlook.pieces_in((old self).offers_to(result.station))
          + result.bundle.pieces
        <= receiver.capacity
  }

  claim if succeeds {
    (old @queued).row(ticket) == result.bundle and @offered.row(ticket) == result
  }

  claim if succeeds {
    result.station == station
      and result.cart == cart
      and result.made == now
      and @offered.differs_only_at(old @offered, ticket)
  }

  // It's refused for no other reason, except that too many offers are open.
  claim if (old @queued).row(ticket) is some(bundle)
      and (old @stations).row(station) is some(receiver)
      and receiver.machines_for(bundle.job) > 0
      and receiver.has_room_for(outlook.pieces_in((old self).offers_to(station)) + bundle.pieces)
      and (old @offered).contents().size() < 1_000 {
    succeeds
  }

  if @offered.size() >= max_open_offers { fail Rejection.limit }
  bundle = @queued.get(ticket) else fail Rejection.missing
  receiver = @stations.get(station) else fail Rejection.missing
  receiver.check_can_take(bundle, @reserved_at(station))

  @last_offer += 1
  offer = Offer { id: @last_offer, bundle, station, cart, made: now }
  @queued.remove(ticket)
  @offered.insert(ticket, offer)
  offer
}

// Ends an offer. Giving the same answer again changes nothing, and returns the same verdict.
pub fn State.settle(edit self, caller: Name, id: Int, answer: Answer, now: Moment) -> Verdict {
  // Only the offer's station or the supervisor gets an answer through, and it's the one saved.
  claim if succeeds {
    @outcomes.row(id) is some(saved)
      and (caller == saved.offer.station or caller == "supervisor")
      and saved.verdict == result
      and (result is :refused) == (answer is :refuse)
  }

  // A handoff never leaves a station with more than it can hold, or with work that it can't do.
  claim if succeeds and answer is :accept and (old @outcomes).row(id) is none {
    @outcomes.row(id) is some(saved)
      and @handed_over.row(saved.ticket) == saved.offer
      and @stations.row(saved.offer.station) is some(receiver)
      and receiver.machines_for(saved.offer.bundle.job) > 0
      and receiver.load_spec() <= receiver.capacity
  }

  if @outcomes.get(id) is some(outcome) {
    outcome.offer.check_caller(caller)
    if (outcome.verdict is :refused) != (answer is :refuse) { fail Rejection.settled }
    return outcome.verdict
  }

  (ticket, offer) = @offered.find(it => it.id, id) else fail Rejection.missing
  offer.check_caller(caller)
  verdict = match answer {
    :accept => @hand_over(ticket, offer, now)
    :refuse => @take_back(ticket, offer, now)
  }

  @offered.remove(ticket)
  @outcomes.insert(id, Outcome { ticket, offer, verdict, settled_by: caller, settled: now })
  verdict
}

fn State.receiver_of(self, offer: Offer) -> Station {
  @stations.get(offer.station) else panic("a station is never removed")
}

fn State.hand_over(edit self, ticket: Name, offer: Offer, now: Moment) -> Verdict {
  var station = @receiver_of(offer)

  // It may have reported less room or fewer machines since the offer was made.
  station.check_can_take(offer.bundle)
  station.receive(offer.bundle, now)
  station.revision += 1
  station.refusal_streak = :zero
  @stations.put(offer.station, station)
  @handed_over.insert(ticket, offer)
  @last_handoff += 1
  :accepted(@last_handoff, station.revision)
}

fn State.take_back(edit self, ticket: Name, offer: Offer, now: Moment) -> Verdict {
  var station = @receiver_of(offer)
  station.refuse(now)
  @stations.put(offer.station, station)

  // A bundle keeps its turn only once, or one that nobody wants would block its queue.
  refusals = offer.bundle.refusals + 1
  if offer.bundle.was_refused {
    @enqueue(ticket, offer.bundle.job, offer.bundle.pieces, now, refusals)
  } else {
    @queued.insert(ticket, Bundle { ..offer.bundle, was_refused: true, refusals })
  }

  :refused
}
