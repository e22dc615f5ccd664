import ./floor { Floor }

// ## Reports

test "a report replaces all of the last one" {
  var floor = Floor {}
  expect floor.send("cutting", "STATION line-1") == "ERR missing"
  expect floor.send("line-1", "REPORT 0 100 polo polo:collar:30:4:15 tee:hem:5:1:0") == "OK 1"
  expect floor.send("cutting", "STATION line-1") == "OK 1 65 polo"
  expect floor.send("line-1", "REPORT 1 40 - tee:hem:50:1:0") == "OK 2"
  expect floor.send("cutting", "STATION line-1") == "OK 2 -10 -"
}

test "a report that arrives after a newer one is rejected" {
  var floor = Floor {}
  floor.report("line-1", "10 polo")
  expect floor.send("line-1", "REPORT {each(0, 2)} 100 polo") == "ERR stale"
  expect floor.send("line-1", "STATION line-1") == "OK 1 10 polo"
}

test "the stations that are known can still report when there's no place for another" {
  var floor = Floor {}
  for number in 0..256 { floor.report("line-{number}", "0 -") }
  expect floor.send("line-256", "REPORT 0 0 -") == "ERR limit"
  floor.report("line-0", "10 -")
}

// ## Offers

// Three bundles of 20 are queued, and the only station has room for two.
fn stocked_floor() -> Floor {
  var floor = Floor {}
  for ticket in ["b1", "b2", "b3"] { floor.add("{ticket} polo collar 20") }
  floor.report("line-1", "40 polo polo:collar:0:1:0")
  floor
}

// The same, with b1 on cart c1 as offer 1.
fn floor_with_offer() -> Floor {
  var floor = stocked_floor()
  expect floor.send("line-1", "CART c1") == "OK 1 b1 polo collar 20 line-1 c1"
  floor
}

test "a cart that asks again gets the same offer, however much later" {
  var floor = floor_with_offer()
  floor.now += each(0s, 24h * 365)
  expect floor.send("line-2", "CART c1") == "OK 1 b1 polo collar 20 line-1 c1"
  expect floor.send("line-1", "OFFERS line-1") == "OK 1\n1 b1 polo collar 20 line-1 c1"
}

test "an offer reserves its room, even through a new report" {
  var floor = floor_with_offer()
  floor.report("line-1", "39 polo polo:collar:0:1:0")
  expect floor.send("line-1", "STATION line-1") == "OK 2 19 polo"
  expect floor.send("line-1", "CART c2") == "OK none"
  floor.report("line-1", "40 polo polo:collar:0:1:0")
  expect floor.send("line-1", "CART c2") == "OK 2 b2 polo collar 20 line-1 c2"
}

test "an offer keeps its room when the station stops reporting that job" {
  var floor = floor_with_offer()
  floor.report("line-1", "40 polo polo:hem:0:1:0")
  expect floor.send("line-1", "STATION line-1") == "OK 2 20 polo"
  expect floor.send("line-1", "CART c2") == "OK none"
}

test "an offer counts toward its station's backlog, so carts spread out" {
  var floor = floor_with_offer()
  floor.report("line-2", "40 polo polo:collar:0:1:0")
  expect floor.send("line-1", "CART c2") == "OK 2 b2 polo collar 20 line-2 c2"
  expect floor.send("line-2", "OFFERS line-2") == "OK 1\n2 b2 polo collar 20 line-2 c2"
}

test "adding an offered bundle again doesn't queue it twice" {
  var floor = floor_with_offer()
  expect floor.send("cutting", "ADD b1 polo collar 20") == "OK offered 1 line-1"
  expect floor.send("cutting", "ADD b1 polo collar 10") == "ERR exists"
  expect floor.send("cutting", "BUNDLE b1") == "OK polo collar 20 offered 1 line-1"
  expect floor.send("cutting", "BUNDLE b2") == "OK polo collar 20 queued"
  expect floor.send("cutting", "BUNDLE b4") == "ERR missing"
}
