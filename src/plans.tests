import ./floor { Floor }

// line-1 has room for 100 pieces, and can hem polos and tees.
fn Floor.line_1_reports(edit self, style: Str, polos: Int, tees: Int) {
  @report("line-1", "100 {style} polo:hem:{polos}:4:15 tee:hem:{tees}:4:15")
}

fn Floor.plans(edit self) -> Text { @send("cutting", "PLANS") }

fn Floor.cart(edit self, name: Str) -> Text { @send("cutting", "CART {name}") }

fn Floor.accept(edit self, offer: Int) {
  expect @send("line-1", "ACCEPT {offer}").starts_with("OK ")
}

// ## Setting a plan

test "a plan is set and cleared by its number, and outlasts a report" {
  var floor = Floor {}
  floor.line_1_reports("polo", 0, 0)
  expect floor.plans() == "OK 0"
  expect floor.send("line-1", "PLAN line-9 0 tee:40") == "ERR not_yours"
  expect floor.send("supervisor", "PLAN line-9 0 tee:40") == "ERR missing"
  expect floor.send("supervisor", "PLAN line-1 0 tee:0") == "ERR bad"
  expect floor.send("supervisor", "PLAN line-1 0{" tee:1".repeat(17)}") == "ERR limit"
  expect floor.send("supervisor", "PLAN line-1 0 tee:40 polo:100 tee:60") == "OK 1"
  expect floor.send("supervisor", "PLAN line-1 0 tee:40 polo:100 tee:60") == "ERR stale"
  expect floor.send("cutting", "STATION line-1") == "OK 1 100 polo"
  floor.line_1_reports("polo", 0, 0)
  expect floor.plans() == "OK 1\nline-1 1 tee:40 polo:100 tee:60"
  expect floor.send("supervisor", "PLAN line-1 1") == "OK 2"
  expect floor.plans() == "OK 1\nline-1 2"
}

test "a PLAN with several faults gets the first of bad, limit, not_yours, missing and stale" {
  var floor = Floor {}
  floor.line_1_reports("polo", 0, 0)
  steps = " tee:1".repeat(16)
  expect floor.send("line-1", "PLAN line-9 7{steps} tee:1 tee:0") == "ERR bad"
  expect floor.send("line-1", "PLAN line-9 x{steps} tee:1") == "ERR bad"
  expect floor.send("line-1", "PLAN line-9 7{steps} tee:1") == "ERR limit"
  expect floor.send("line-1", "PLAN line-9 7{steps}") == "ERR not_yours"
  expect floor.send("line-1", "PLAN line-1 0{steps}") == "ERR not_yours"
  expect floor.send("supervisor", "PLAN line-9 7{steps}") == "ERR missing"
  expect floor.send("supervisor", "PLAN line-1 7{steps}") == "ERR stale"
  expect floor.send("supervisor", "PLAN line-1 0{steps}") == "OK 1"
}

test "PLANS lists by name the stations that have ever had a plan" {
  var floor = Floor {}
  for line in ["line-2", "line-3", "line-10"] { floor.report(line, "0 -") }
  floor.plan("line-2", "cap:10000000")
  floor.plan("line-10", "")
  expect floor.plans() == "OK 2\nline-10 1\nline-2 1 cap:10000000"
}

// ## Working through it

// A cart has left for line-1 with 20 tees, as offer 1.
fn floor_with_tees_coming() -> Floor {
  var floor = Floor {}
  floor.line_1_reports("polo", 0, 0)
  floor.add("t1 tee hem 20")
  expect floor.cart("c1") == "OK 1 t1 tee hem 20 line-1 c1"
  floor
}

fn plans_after_20_tees(steps: Str) -> Text {
  var floor = floor_with_tees_coming()
  floor.plan("line-1", steps)
  floor.accept(1)
  floor.plans()
}

test plans_after_20_tees {
  "tee:21"                     => "OK 1\nline-1 1 tee:1"
  "tee:20"                     => "OK 1\nline-1 1"
  "tee:5 tee:50"               => "OK 1\nline-1 1 tee:50"
  "polo:9 tee:50 cap:9 tee:50" => "OK 1\nline-1 1 polo:9 tee:30 cap:9 tee:50"
  "polo:9 tee:5 polo:8 cap:7"  => "OK 1\nline-1 1 polo:9 polo:8 cap:7"
  "polo:9"                     => "OK 1\nline-1 1 polo:9"
}

test "a returned bundle counts again only when it's handed over again" {
  var floor = floor_with_tees_coming()
  floor.plan("line-1", "tee:50")
  floor.accept(1)
  expect floor.send("line-1", "RETURN 1 hem") == "OK queued"
  floor.line_1_reports("tee", 0, 0)
  expect floor.cart("c1") == "OK 2 t1 tee hem 20 line-1 c1"
  floor.accept(1)
  expect floor.plans() == "OK 1\nline-1 1 tee:30"
  floor.accept(2)
  expect floor.plans() == "OK 1\nline-1 1 tee:10"
}
