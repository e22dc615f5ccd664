import ./floor { Floor, listing }

// The report of a line that has room for 100 pieces, and holds that many polos and tees to hem.
fn line_on(style: Str, polos: Int = 0, tees: Int = 0) -> Text {
  "100 {style} polo:hem:{polos}:4:15 tee:hem:{tees}:4:15"
}

// ## Setting a plan

test "a plan is set and cleared by its number, and outlasts a report" {
  var floor = Floor {}
  floor.report("line-1", line_on("polo"))
  expect floor.send("cutting", "PLANS") == "OK 0"
  expect floor.send("line-1", "PLAN line-9 0 tee:40") == "ERR not_yours"
  expect floor.send("supervisor", "PLAN line-9 0 tee:40") == "ERR missing"
  expect floor.send("supervisor", "PLAN line-1 0 tee:0") == "ERR bad"
  expect floor.send("supervisor", "PLAN line-1 0{" tee:1".repeat(17)}") == "ERR limit"
  expect floor.send("supervisor", "PLAN line-1 0 tee:40 polo:100 tee:60") == "OK 1"
  expect floor.send("supervisor", "PLAN line-1 0 tee:40 polo:100 tee:60") == "ERR stale"
  expect floor.send("cutting", "STATION line-1") == "OK 1 100 polo"
  floor.report("line-1", line_on("polo"))
  expect floor.send("cutting", "PLANS") == "OK 1\nline-1 1 tee:40 polo:100 tee:60"
  expect floor.send("supervisor", "PLAN line-1 1") == "OK 2"
  expect floor.send("cutting", "PLANS") == "OK 1\nline-1 2"
}

test "a PLAN with several faults gets the first of bad, limit, not_yours, missing and stale" {
  var floor = Floor {}
  floor.report("line-1", line_on("polo"))
  steps = " tee:1".repeat(16)
  expect floor.send("line-1", "PLAN line-9 7{steps} tee:1 tee:0") == "ERR bad"
  expect floor.send("line-1", "PLAN line-9 x{steps} tee:1") == "ERR bad"
  expect floor.send("line-1", "PLAN line-9 7{steps} tee:1") == "ERR limit"
  expect floor.send("line-1", "PLAN line-9 7{steps}") == "ERR not_yours"
  expect floor.send("line-1", "PLAN line-1 0{steps}") == "ERR not_yours"
  expect floor.send("supervisor", "PLAN line-9 7{steps}") == "ERR missing"
  expect floor.send("supervisor", "PLAN line-1 7{steps}") == "ERR stale"
  expect floor.send("supervisor", "PLAN line-1 0{steps}") == "OK 1"
}

test "PLANS lists by name the stations that have ever had a plan" {
  var floor = Floor {}
  for line in ["line-2", "line-3", "line-10"] { floor.report(line, "0 -") }
  floor.plan("line-2", "cap:10000000")
  floor.plan("line-10", "")
  expect floor.send("cutting", "PLANS") == "OK 2\nline-10 1\nline-2 1 cap:10000000"
}

// ## Working through it

// A cart has left for line-1 with 20 tees, as offer 1.
fn floor_with_tees_coming() -> Floor {
  var floor = Floor {}
  floor.report("line-1", line_on("polo"))
  floor.add("t1 tee hem 20")
  expect floor.send("cutting", "CART c1") == "OK 1 t1 tee hem 20 line-1 c1"
  floor
}

fn plans_after_20_tees(steps: Str) -> Text {
  var floor = floor_with_tees_coming()
  floor.plan("line-1", steps)
  expect floor.send("line-1", "ACCEPT 1") == "OK 2"
  floor.send("cutting", "PLANS")
}

test plans_after_20_tees {
  "tee:21"                     => "OK 1\nline-1 1 tee:1"
  "tee:20"                     => "OK 1\nline-1 1"
  "tee:5 tee:50"               => "OK 1\nline-1 1 tee:50"
  "polo:9 tee:50 cap:9 tee:50" => "OK 1\nline-1 1 polo:9 tee:30 cap:9 tee:50"
  "polo:9 tee:5 polo:8 cap:7"  => "OK 1\nline-1 1 polo:9 polo:8 cap:7"
  "polo:9"                     => "OK 1\nline-1 1 polo:9"
}

test "a returned bundle counts again only when it's handed over again" {
  var floor = floor_with_tees_coming()
  floor.plan("line-1", "tee:50")
  expect floor.send("line-1", "ACCEPT 1") == "OK 2"
  expect floor.send("line-1", "RETURN 1 hem") == "OK queued"
  floor.report("line-1", line_on("tee"))
  expect floor.send("cutting", "CART c1") == "OK 2 t1 tee hem 20 line-1 c1"
  expect floor.send("line-1", "ACCEPT 1") == "OK 2"
  expect floor.send("cutting", "PLANS") == "OK 1\nline-1 1 tee:30"
  expect floor.send("line-1", "ACCEPT 2") == "OK 4"
  expect floor.send("cutting", "PLANS") == "OK 1\nline-1 1 tee:10"
}

test "routing counts the offers that are on their way, and PLANS only handoffs" {
  var floor = Floor {}
  floor.report("line-1", line_on("polo"))
  floor.plan("line-1", "polo:30 tee:20")
  for bundle in ["p1 polo hem 20", "p2 polo hem 20", "p3 polo hem 60", "t1 tee hem 10"] {
    floor.add(bundle)
  }

  expect floor.send("cutting", "CART c1") == "OK 1 p1 polo hem 20 line-1 c1"
  expect floor.send("cutting", "CART c2") == "OK 2 p2 polo hem 20 line-1 c2"
  expect floor.send("cutting", "CART c3") == "OK 3 t1 tee hem 10 line-1 c3"
  expect floor.send("cutting", "PLANS") == "OK 1\nline-1 1 polo:30 tee:20"
  for _ in 0..2 { expect floor.send("line-1", "ACCEPT 1") == "OK 2" }
  expect floor.send("cutting", "PLANS") == "OK 1\nline-1 1 polo:10 tee:20"
  expect floor.send("line-1", "ACCEPT 2") == "OK 3"
  expect floor.send("line-1", "REFUSE 3") == "OK"
  expect floor.send("cutting", "PLANS") == "OK 1\nline-1 1 tee:20"
}

test "a lost cart doesn't finish a step" {
  var floor = Floor {}
  floor.report("line-1", line_on("polo"))
  floor.plan("line-1", "polo:20 tee:50")
  for bundle in ["p1 polo hem 20", "p2 polo hem 20", "t1 tee hem 50"] { floor.add(bundle) }
  expect floor.send("cutting", "CART c1") == "OK 1 p1 polo hem 20 line-1 c1"
  floor.now += 10m
  floor.report("line-1", line_on("polo"))
  expect floor.send("cutting", "CART c2") == "OK 2 p2 polo hem 20 line-1 c2"
  expect floor.send("line-1", "ACCEPT 2") == "OK 3"
  expect floor.send("line-1", "ACCEPT 1") == "OK 4"
  expect floor.send("cutting", "PLANS") == "OK 1\nline-1 1 tee:50"
}

// ## Routing

test "no room is saved for an overdue bundle that the plan keeps out" {
  var floor = Floor {}
  floor.add("t1 tee hem 90")
  floor.now += 1h
  floor.report("line-1", line_on("polo", polos: 20))
  floor.add("p1 polo hem 30")
  expect floor.send("cutting", "CART c1") == "OK none"
  floor.plan("line-1", "polo:500")
  expect floor.send("cutting", "CART c1") == "OK 1 p1 polo hem 30 line-1 c1"
}

test "a line that isn't fed keeps its style while it's busy, and takes any once it's idle" {
  var floor = Floor {}
  floor.add("t1 tee hem 20")
  floor.now += 1h
  floor.report("line-1", line_on("polo", polos: 10))
  floor.plan("line-1", "cap:500 tee:50")
  floor.add("p1 polo hem 20")
  expect floor.send("cutting", "BOTTLENECKS")
    == "OK 2\nqueue tee hem planned 20 1\nunfed line-1 cap"
  expect floor.send("cutting", "CART c1") == "OK 1 p1 polo hem 20 line-1 c1"
  expect floor.send("cutting", "CART c2") == "OK none"
  expect floor.send("line-1", "ACCEPT 1") == "OK 2"
  floor.report("line-1", line_on("polo"))
  expect floor.send("cutting", "CART c2") == "OK 2 t1 tee hem 20 line-1 c2"
  expect floor.send("line-1", "ACCEPT 2") == "OK 4"
  expect floor.send("cutting", "PLANS") == "OK 1\nline-1 1 cap:500 tee:30"
}

test "a minimum run holds a fed line only while it's busy" {
  var floor = Floor {}
  floor.report("line-1", line_on("polo"))
  floor.report("line-1", line_on("tee", tees: 10))
  floor.plan("line-1", "polo:500")
  floor.add("p1 polo hem 20")
  floor.add("t1 tee hem 30")
  expect floor.send("cutting", "CART c1") == "OK none"
  expect floor.send("cutting", "BOTTLENECKS")
    == "OK 2\nqueue tee hem planned 30 0\nqueue polo hem changeover 20 0"
  floor.report("line-1", line_on("tee"))
  expect floor.send("cutting", "CART c1") == "OK 1 p1 polo hem 20 line-1 c1"
}

test "a line waits for a planned bundle that will fit later" {
  var floor = Floor {}
  floor.report("line-1", line_on("tee", tees: 10))
  floor.plan("line-1", "polo:500")
  floor.add("p1 polo hem 95")
  floor.add("t1 tee hem 20")
  expect floor.send("cutting", "CART c1") == "OK none"
  expect floor.send("cutting", "BOTTLENECKS")
    == "OK 3\nqueue polo hem no_room 95 0\nqueue tee hem planned 20 0\nstation line-1 full"
  floor.report("line-1", line_on("tee", tees: 5))
  expect floor.send("cutting", "CART c1") == "OK 1 p1 polo hem 95 line-1 c1"
}

test "a line doesn't wait for a planned bundle that it could never take" {
  var floor = Floor {}
  report = each(
    "94 tee polo:hem:0:4:15",
    "100 tee polo:hem:0:0:15",
    "100 tee polo:cuff:0:4:15",
    "100 tee polo:hem:0:4:15 cap:hem:6:0:0",
  )
  floor.report("line-1", "{report} tee:hem:{each(0, 10)}:4:15")
  floor.plan("line-1", "polo:500")
  floor.add("p1 polo hem 95")
  floor.add("t1 tee hem 20")
  expect floor.next_move() == "t1 to line-1"
}

test "a line doesn't wait for a planned bundle that needs a lost cart's room" {
  var floor = floor_with_tees_coming()
  floor.now += 10m
  floor.report("line-1", line_on("polo"))
  floor.plan("line-1", "polo:500")
  floor.add("p1 polo hem 81")
  floor.add("t2 tee hem 20")
  expect floor.next_move() == "t2 to line-1"
}

test "a busy line with no style is offered only its planned one" {
  var floor = Floor {}
  floor.report("line-1", line_on("-", tees: 10))
  floor.plan("line-1", "polo:500")
  floor.add("t1 tee hem 90")
  expect floor.next_move() == "none"
  floor.add("p1 polo hem 1")
  expect floor.next_move() == "p1 to line-1"
}

test "a plan gives its line no priority" {
  var floor = Floor {}
  floor.report("line-1", line_on("polo"))
  floor.report("line-2", "100 polo polo:hem:0:5:15")
  floor.plan("line-1", "polo:500")
  floor.add("p1 polo hem 20")
  expect floor.next_move() == "p1 to line-2"
}

// ## Bottlenecks

test "planned ranks between no_room and changeover, at one station and among several" {
  var floor = Floor {}
  floor.add("t1 tee hem 20")
  floor.report("line-1", line_on("polo", polos: 81))
  floor.plan("line-1", "cap:500")
  expect floor.send("cutting", "BOTTLENECKS")
    == "OK 3\nqueue tee hem no_room 20 0\nstation line-1 full\nunfed line-1 cap"
  floor.report("line-1", line_on("vest", polos: 80))
  floor.report("line-2", "19 tee tee:hem:0:4:15")
  expect floor.send("cutting", "BOTTLENECKS")
    == "OK 2\nqueue tee hem planned 20 0\nunfed line-1 cap"
  floor.report("line-2", "100 polo polo:hem:5:4:15 tee:hem:0:4:15")
  expect floor.send("cutting", "BOTTLENECKS")
    == "OK 2\nqueue tee hem changeover 20 0\nunfed line-1 cap"
}

test "a line is unfed for the step after those that its carts will finish" {
  var floor = floor_with_tees_coming()
  floor.plan("line-1", "tee:20 cap:500")
  expect floor.send("cutting", "BOTTLENECKS") == "OK 1\nunfed line-1 cap"
  floor.now += 10m
  expect floor.send("cutting", "BOTTLENECKS")
    == "OK 3\nstation line-1 silent\noffer 1 t1 tee hem 20 line-1 c1\nunfed line-1 tee"
}

test "a line is unfed while its style is queued only for an operation that it can't do" {
  var floor = Floor {}
  floor.report("line-1", "100 tee tee:hem:0:4:15")
  floor.report("line-2", "1000 tee tee:cuff:0:4:15")
  floor.plan("line-1", "tee:100")
  floor.add("b1 tee cuff 500")
  expect floor.send("cutting", "BOTTLENECKS") == "OK 1\nunfed line-1 tee"
}

test "every unfed line is listed, by name, even past 100" {
  var floor = Floor {}
  for number in reverse 100..=200 {
    floor.report("line-{number}", "0 -")
    floor.plan("line-{number}", "cap:1")
  }

  expect floor.send("cutting", "BOTTLENECKS")
    == listing(List.filled_by(101, i => "unfed line-{100 + i} cap"))
}
