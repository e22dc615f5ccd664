import ./floor { Floor }

// ## Reports

test "a report replaces the last one, though a busy station keeps a style" {
  var floor = Floor {}
  expect floor.send("cutting", "STATION line-1") == "ERR missing"
  expect floor.send("line-1", "REPORT 0 100 polo polo:collar:30:4:15 tee:hem:5:1:0") == "OK 1"
  expect floor.send("cutting", "STATION line-1") == "OK 1 65 polo"
  expect floor.send("line-1", "REPORT 1 40 - tee:hem:50:1:0") == "OK 2"
  expect floor.send("cutting", "STATION line-1") == "OK 2 -10 polo"
  expect floor.send("line-1", "REPORT 2 40 -") == "OK 3"
  expect floor.send("cutting", "STATION line-1") == "OK 3 40 -"
}

test "a report that arrives after a newer one is rejected" {
  var floor = Floor {}
  floor.report("line-1", "10 polo")
  expect floor.send("line-1", "REPORT {each(0, 2)} 100 polo") == "ERR stale"
  expect floor.send("line-1", "STATION line-1") == "OK 1 10 polo"
}

test "the stations that are known can still report when there's no place for another" {
  var floor = Floor {}
  for number in 0..256 { floor.report("line-{number}", "0 -") }
  expect floor.send("line-256", "REPORT 0 0 -") == "ERR limit"
  floor.report("line-0", "10 -")
}

// ## Offers

// Three bundles of 20 are queued, and the only station has room for two.
fn stocked_floor() -> Floor {
  var floor = Floor {}
  for ticket in ["b1", "b2", "b3"] { floor.add("{ticket} polo collar 20") }
  floor.report("line-1", "40 polo polo:collar:0:1:0")
  floor
}

// The same, with b1 on cart c1 as offer 1.
fn stocked_floor_with_offer() -> Floor {
  var floor = stocked_floor()
  expect floor.send("line-1", "CART c1") == "OK 1 b1 polo collar 20 line-1 c1"
  floor
}

test "a cart that asks again gets the same offer, however much later" {
  var floor = stocked_floor_with_offer()
  floor.now += each(0s, 24h * 365)
  expect floor.send("line-2", "CART c1") == "OK 1 b1 polo collar 20 line-1 c1"
  expect floor.send("line-1", "OFFERS line-1") == "OK 1\n1 b1 polo collar 20 line-1 c1"
}

test "an offer reserves its room, even through a new report" {
  var floor = stocked_floor_with_offer()
  floor.report("line-1", "39 polo polo:collar:0:1:0")
  expect floor.send("line-1", "STATION line-1") == "OK 2 19 polo"
  expect floor.send("line-1", "CART c2") == "OK none"
  floor.report("line-1", "40 polo polo:collar:0:1:0")
  expect floor.send("line-1", "CART c2") == "OK 2 b2 polo collar 20 line-1 c2"
}

test "an offer keeps its room when the station stops reporting that job" {
  var floor = stocked_floor_with_offer()
  floor.report("line-1", "40 polo polo:hem:0:1:0")
  expect floor.send("line-1", "STATION line-1") == "OK 2 20 polo"
  expect floor.send("line-1", "CART c2") == "OK none"
}

test "an offer counts toward its station's backlog, so carts spread out" {
  var floor = stocked_floor_with_offer()
  floor.report("line-2", "40 polo polo:collar:0:1:0")
  expect floor.send("line-1", "CART c2") == "OK 2 b2 polo collar 20 line-2 c2"
  expect floor.send("line-2", "OFFERS line-2") == "OK 1\n2 b2 polo collar 20 line-2 c2"
}

test "adding an offered bundle again doesn't queue it twice" {
  var floor = stocked_floor_with_offer()
  expect floor.send("cutting", "ADD b1 polo collar 20") == "OK offered 1 line-1"
  expect floor.send("cutting", "ADD b1 polo collar 10") == "ERR exists"
  expect floor.send("cutting", "BUNDLE b1") == "OK polo collar 20 offered 1 line-1"
  expect floor.send("cutting", "BUNDLE b2") == "OK polo collar 20 queued"
  expect floor.send("cutting", "BUNDLE b4") == "ERR missing"
}

// ## Outcomes

test "an accepted bundle is handed over, frees its cart, and takes up room at its station" {
  var floor = stocked_floor_with_offer()
  expect floor.send(each("line-1", "supervisor"), "ACCEPT 1") == "OK 2"
  expect floor.send("cutting", "ADD b1 polo collar 20") == "OK handed_over 1 line-1"
  expect floor.send("line-1", "OFFERS line-1") == "OK 0"
  expect floor.send("line-1", "STATION line-1") == "OK 2 20 polo"
  expect floor.send("line-1", "CART c1") == "OK 2 b2 polo collar 20 line-1 c1"
}

test "a report that was counted before a handoff can't free that room again" {
  var floor = stocked_floor_with_offer()
  expect floor.send("line-1", "ACCEPT 1") == "OK 2"
  expect floor.send("line-1", "REPORT 1 40 polo polo:collar:0:1:0") == "ERR stale"
}

test "an outcome can be repeated, but not changed" {
  var floor = stocked_floor_with_offer()
  (answer, opposite) = each(("ACCEPT 1", "REFUSE 1"), ("REFUSE 1", "ACCEPT 1"))
  reply = floor.send("line-1", answer)
  floor.report("line-1", "40 polo polo:collar:0:1:0")
  expect floor.send("line-1", answer) == reply
  expect floor.send("supervisor", opposite) == "ERR settled"
  expect floor.send("line-2", answer) == "ERR not_yours"
  expect floor.send("line-1", "STATION line-1").ends_with(" 40 polo")
}

test "nobody can settle another station's offer, or one that wasn't made" {
  var floor = stocked_floor_with_offer()
  answer = each("ACCEPT", "REFUSE")
  expect floor.send("line-2", "{answer} 1") == "ERR not_yours"
  expect floor.send("line-1", "{answer} 2") == "ERR missing"
}

test "a station that has lost its room or its machines can't accept until it has them back" {
  var floor = stocked_floor_with_offer()
  floor.report("line-1", "40 polo polo:collar:21:1:0")
  expect floor.send("line-1", "ACCEPT 1") == "ERR no_room"
  floor.report("line-1", "40 polo polo:collar:0:0:0")
  expect floor.send("supervisor", "ACCEPT 1") == "ERR unable"
  floor.report("line-1", "40 polo polo:collar:20:1:0")
  expect floor.send("line-1", "ACCEPT 1") == "OK 5"
}

test "a refused bundle keeps its turn, and the station gets nothing until it reports again" {
  var floor = stocked_floor_with_offer()
  expect floor.send("line-1", "REFUSE 1") == "OK"
  expect floor.send("cutting", "BUNDLE b1") == "OK polo collar 20 queued"
  expect floor.next_move() == "none"
  floor.report("line-1", "40 polo polo:collar:0:1:0")
  expect floor.next_move() == "b1 to line-1"
}

test "a bundle that's refused twice goes to the back, so that it can't block its queue" {
  var floor = stocked_floor()
  for id in 1..=2 {
    expect floor.send("line-1", "CART c1") == "OK {id} b1 polo collar 20 line-1 c1"
    expect floor.send("line-1", "REFUSE {id}") == "OK"
    floor.report("line-1", "40 polo polo:collar:0:1:0")
  }

  expect floor.next_move() == "b2 to line-1"
}

// ## Handoffs

test "each handoff is listed once, in the order of acceptance" {
  var floor = stocked_floor_with_offer()
  floor.add("b4 polo collar 20")
  for line in ["CART c2", "REFUSE 2"] { expect floor.send("line-1", line).starts_with("OK") }
  floor.report("line-1", "40 polo polo:collar:0:1:0")
  for line in ["CART c2", "ACCEPT 3", "ACCEPT 3"] {
    expect floor.send("line-1", line).starts_with("OK")
  }

  floor.now += 90s
  expect floor.send("supervisor", "ACCEPT 1") == "OK 4"

  first = "1 1970-01-01T00:00:00.000Z line-1 3 b2 polo collar 20 line-1 c2"
  second = "2 1970-01-01T00:01:30.000Z supervisor 1 b1 polo collar 20 line-1 c1"
  expect floor.send("cutting", "HANDOFFS 0") == "OK 2\n{first}\n{second}"
  expect floor.send("cutting", "HANDOFFS 1") == "OK 1\n{second}"
  expect floor.send("cutting", "HANDOFFS {each(2, Int.max_value())}") == "OK 0"
}

test "handoffs are listed 100 at a time" {
  var floor = Floor {}
  for id in 1..=101 {
    floor.add("b{id} polo collar 1")
    floor.report("line-1", "1 polo polo:collar:0:1:0")
    for line in ["CART c1", "ACCEPT {id}"] { expect floor.send("line-1", line).starts_with("OK") }
  }

  expect floor.send("cutting", "HANDOFFS 0").starts_with("OK 100\n1 ")
  expect floor.send("cutting", "HANDOFFS 100").starts_with("OK 1\n101 ")
}

test "a bundle comes back for its next operation, and a late retry doesn't bring it back again" {
  var floor = stocked_floor_with_offer()
  expect floor.send("line-1", "ACCEPT 1") == "OK 2"
  for _ in 0..2 { expect floor.send("line-1", "RETURN 1 hem") == "OK queued" }
  expect floor.send("line-1", "RETURN 1 cuff") == "ERR exists"

  floor.report("line-2", "40 polo polo:hem:0:9:0")
  expect floor.send("line-2", "CART c1") == "OK 2 b1 polo hem 20 line-2 c1"
  expect floor.send("line-2", "ACCEPT 2") == "OK 2"
  expect floor.send("line-1", "RETURN 1 hem") == "OK handed_over 2 line-2"
}

test "only a bundle that was handed over can come back" {
  var floor = stocked_floor_with_offer()
  expect floor.send("line-1", "RETURN 1 hem") == "ERR missing"
  expect floor.send("line-1", "REFUSE 1") == "OK"
  expect floor.send("line-1", "RETURN 1 hem") == "ERR missing"
}

test "a line can't return a bundle that another line holds" {
  var floor = stocked_floor_with_offer()
  expect floor.send("line-1", "ACCEPT 1") == "OK 2"
  expect floor.send(each("line-2", "cutting"), "RETURN 1 hem") == "ERR not_yours"
  expect floor.send("cutting", "BUNDLE b1") == "OK polo collar 20 handed_over 1 line-1"
  expect floor.send(each("line-1", "supervisor"), "RETURN 1 cuff") == "OK queued"
}

test "a wrong line's return is rejected on a repeat too, after missing and before exists" {
  var floor = stocked_floor_with_offer()
  expect floor.send("line-2", "RETURN {each(1, 2)} hem") == "ERR missing"
  expect floor.send("line-1", "ACCEPT 1") == "OK 2"
  expect floor.send("line-1", "RETURN 1 hem") == "OK queued"
  expect floor.send("line-2", "RETURN 1 {each("hem", "cuff")}") == "ERR not_yours"
}

test "a line that held a bundle before can't take it back from the next one" {
  var floor = stocked_floor_with_offer()
  for line in ["ACCEPT 1", "RETURN 1 hem"] { expect floor.send("line-1", line).starts_with("OK") }
  floor.report("line-2", "40 polo polo:hem:0:9:0")
  for line in ["CART c1", "ACCEPT 2"] { expect floor.send("line-2", line).starts_with("OK") }

  expect floor.send("line-1", "RETURN 2 cuff") == "ERR not_yours"
  expect floor.send("line-1", "RETURN 1 cuff") == "ERR exists"
  expect floor.send("line-2", "RETURN 1 hem") == "ERR not_yours"
  expect floor.send("cutting", "BUNDLE b1") == "OK polo hem 20 handed_over 2 line-2"
}
