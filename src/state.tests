// These tests break each rule in `State.rules` on purpose, which the commands never do.
import ./floor { Floor }

// Returns the rule that an edit breaks. Before it, b1 is handed over to line-1 and b2 is offered
// to it, which leaves no room there for b3. line-2 has room, but only for hems, and line-3 could
// take b3.
fn broken_rule(make_edit: fn(edit State)) -> Text {
  var floor = Floor {}
  for ticket in ["b1", "b2", "b3"] { floor.add("{ticket} polo collar 20") }
  floor.report("line-1", "59 polo polo:collar:0:1:0")
  floor.report("line-2", "100 polo polo:hem:0:1:0")
  expect floor.send("line-1", "CART c1") == "OK 1 b1 polo collar 20 line-1 c1"
  expect floor.send("line-1", "ACCEPT 1") == "OK 2"
  expect floor.send("line-1", "CART c1") == "OK 2 b2 polo collar 20 line-1 c1"
  floor.report("line-3", "100 polo polo:collar:0:1:0")

  var after = copy floor.state, tx = saved_state.fake_tx("", floor.now)
  make_edit(edit after)
  saved_state.run_rules(floor.state, after, edit tx)
  tx.broken_rule?.text() else "none"
}

fn State.queued_b3(self) -> Bundle { @queued.get("b3") else panic("b3 is queued") }

test "a bundle can't be lost, doubled or split" {
  rule = "each bundle is whole, and in one place"
  expect broken_rule(state => state.queued.remove("b3")) == rule
  expect broken_rule(state => state.handed_over.remove("b1")) == rule
  expect broken_rule(state => state.queued.insert("b1", state.queued_b3())) == rule
  expect broken_rule(state => {
    state.handed_over.remove("b1")
    state.queued.insert("b1", Bundle { ..state.queued_b3(), pieces: 10 })
  }) == rule
}

test "a queued bundle's style or size can change only if the rest of it stays as it is" {
  job = Job { style: "tee", operation: "collar" }
  label = each(Label { job, pieces: 20 }, Label { job: Job { ..job, style: "polo" }, pieces: 10 })
  change = each("nothing", "turn", "wait", "refusals")
  rule = broken_rule(state => {
    var bundle = state.queued_b3().with_label(label)
    if change == "turn" { bundle.turn += 1 }
    if change == "wait" { bundle.arrived += 1s }
    if change == "refusals" { bundle.refusals += 1 }
    state.queued.put("b3", bundle)
  })

  expect rule == if change == "nothing" { "none" } else { "each bundle is whole, and in one place" }
}

test "an offer can't go to a station without the machines or the room" {
  station: Name = each("line-1", "line-2")
  rule = broken_rule(state => {
    bundle = state.queued_b3()
    state.queued.remove("b3")
    state.offered.insert("b3", Offer { id: 3, bundle, station, cart: "c2", made: Moment.epoch() })
  })

  expect rule == "an offer goes to a station that can take it"
}

const offer_rule = "an offer stays as it is until its outcome is saved"

test "an offer can't be withdrawn or redirected" {
  withdrawn = broken_rule(state => {
    state.offered.remove("b2")
    state.queued.insert("b2", state.queued_b3())
  })

  expect withdrawn == offer_rule
  expect broken_rule(state => {
    _ = state.offered.update("b2", offer => { offer.station = "line-2" })
  }) == offer_rule
}

test "nothing about an offer or its bundle can change, even if its station could take that" {
  change = each("style", "more", "fewer", "operation", "cart", "time", "turn")
  rule = broken_rule(state => {
    _ = state.offered.update("b2", offer => {
      if change == "style" { offer.bundle.job.style = "tee" }
      if change == "more" { offer.bundle.pieces = 39 }
      if change == "fewer" { offer.bundle.pieces = 10 }
      if change == "operation" { offer.bundle.job.operation = "hem" }
      if change == "cart" { offer.cart = "c2" }
      if change == "time" { offer.made += 1s }
      if change == "turn" { offer.bundle.turn += 1 }
    })
  })

  changes_cloth = change is "style" | "more" | "fewer"
  expect rule == if changes_cloth { "each bundle is whole, and in one place" } else { offer_rule }
}

test "an outcome can't be forgotten" {
  expect broken_rule(state => state.outcomes.remove(1)) == "an outcome is final"
}

fn State.offered_b2(self) -> Offer { @offered.get("b2") else panic("b2 is offered") }

fn State.save_outcome(edit self, ticket: Name, offer: Offer, verdict: Verdict) {
  outcome = Outcome { ticket, offer, verdict, settled_by: "line-1", settled: Moment.epoch() }
  @outcomes.insert(offer.id, outcome)
}

fn new_offer(bundle: Bundle, id: Int = 3) -> Offer {
  Offer { id, bundle, station: "line-3", cart: "c2", made: Moment.epoch() }
}

const handoff_rule = "a bundle is handed over only when its offer is accepted"
const outcome_rule = "an outcome ends its offer, and moves the bundle as it says"

test "a queued bundle can't be handed over without an offer, even with an outcome" {
  rule = broken_rule(state => {
    offer = Offer { ..new_offer(state.queued_b3()), station: each("line-2", "line-3") }
    state.queued.remove("b3")
    state.handed_over.insert("b3", offer)
    if each(false, true) { state.save_outcome("b3", offer, :accepted(2, 2)) }
  })

  expect rule == handoff_rule
}

test "a handoff can't be moved to another station" {
  expect broken_rule(state => {
    _ = state.handed_over.update("b1", offer => { offer.station = "line-3" })
  }) == handoff_rule
}

test "a refused bundle can't be handed over" {
  rule = broken_rule(state => {
    offer = state.offered_b2()
    state.offered.remove("b2")
    state.handed_over.insert("b2", offer)
    state.save_outcome("b2", offer, :refused)
  })

  expect rule == handoff_rule
}

test "an accepted bundle can't go back to its queue" {
  rule = broken_rule(state => {
    offer = state.offered_b2()
    state.offered.remove("b2")
    state.queued.insert("b2", offer.bundle)
    state.save_outcome("b2", offer, :accepted(2, 3))
  })

  expect rule == outcome_rule
}

test "an outcome can't be saved while its offer stays open, or for one that wasn't made" {
  verdict: Verdict = each(:refused, :accepted(2, 3))
  expect broken_rule(state => state.save_outcome("b2", state.offered_b2(), verdict)) == outcome_rule
  expect broken_rule(state => state.save_outcome("b3", new_offer(state.queued_b3()), verdict))
    == outcome_rule
}

test "an offer can't skip the queue, or have the id of one that has ended" {
  rule = "an offer is for a queued bundle, and has no outcome yet"
  expect broken_rule(state => state.offered.insert("b4", new_offer(state.queued_b3()))) == rule
  for (id, expected) in [(1, rule), (3, "none")] {
    expect broken_rule(state => {
      state.offered.insert("b3", new_offer(state.queued_b3(), id))
      state.queued.remove("b3")
    }) == expected
  }
}

fn for_hems(bundle: Bundle) -> Bundle {
  Bundle { ..bundle, job: Job { ..bundle.job, operation: "hem" } }
}

test "an operation changes only when its bundle comes back from a station, or is corrected" {
  rule = "an operation changes only on a return or a correction"
  expect broken_rule(state => state.queued.put("b3", for_hems(state.queued_b3()))) == "none"
  expect broken_rule(state => {
    state.queued.put("b3", Bundle { ..for_hems(state.queued_b3()), turn: 9 })
  }) == rule

  expect broken_rule(state => {
    offer = state.offered_b2()
    state.offered.remove("b2")
    state.queued.insert("b2", for_hems(offer.bundle))
    state.save_outcome("b2", offer, :refused)
  }) == rule

  expect broken_rule(state => {
    state.offered.insert("b3", Offer {
      ..new_offer(for_hems(state.queued_b3())),
      station: "line-2",
    })

    state.queued.remove("b3")
  }) == "an offer is for a queued bundle, and has no outcome yet"

  expect broken_rule(state => {
    state.handed_over.remove("b1")
    state.queued.insert("b1", for_hems(state.queued_b3()))
  }) == "none"
}
