import ./floor { Floor }

const empty_line = "100 polo polo:hem:0:4:15 polo:cuff:0:4:15 tee:hem:0:4:15"

// ## Queued bundles

test "a mistyped operation is put right, and ADD then goes by the new one" {
  var floor = Floor {}
  floor.report("line-1", empty_line)
  floor.add("b1 polo hme 20")
  expect floor.send("cutting", "CART c1") == "OK none"
  for _ in 0..2 {
    expect floor.send("supervisor", "CORRECT b1 polo:hme:20 polo:hem:20") == "OK queued"
  }

  expect floor.send("cutting", "BUNDLE b1") == "OK polo hem 20 queued"
  expect floor.send("cutting", "ADD b1 polo hme 20") == "ERR exists"
  expect floor.send("cutting", "ADD b1 polo hem 20") == "OK queued"
  expect floor.send("cutting", "CART c1") == "OK 1 b1 polo hem 20 line-1 c1"
}

test "a CORRECT with several faults gets the first of bad, not_yours, missing and stale" {
  var floor = Floor {}
  floor.add("b1 polo hem 20")
  expect floor.send("cutting", "CORRECT b9 polo:hem:20 polo:hem:0") == "ERR bad"
  expect floor.send("cutting", "CORRECT b9 polo:hem:20 polo:hem:25") == "ERR not_yours"
  expect floor.send("supervisor", "CORRECT b9 polo:hem:20 polo:hem:25") == "ERR missing"
  expect floor.send("supervisor", "CORRECT b1 polo:hem:20 polo:hem:10001") == "ERR bad"
  expect floor.send("supervisor", "CORRECT b1 polo:hem:20 polo:hem") == "ERR bad"
  for quoted in ["polo:hem:21", "polo:cuff:20", "tee:hem:20", "polo:hem:25"] {
    expect floor.send("supervisor", "CORRECT b1 {quoted} polo:hem:25") == "ERR stale"
  }

  expect floor.send("cutting", "BUNDLE b1") == "OK polo hem 20 queued"
}

test "a repeat is answered whatever it quotes, but only for the supervisor" {
  var floor = Floor {}
  floor.add("b1 polo hem 20")
  expect floor.send("supervisor", "CORRECT b1 cap:peak:1 polo:hem:20") == "OK queued"
  expect floor.send("cutting", "CORRECT b1 polo:hem:20 polo:hem:20") == "ERR not_yours"
}

test "a corrected bundle keeps its turn" {
  var floor = Floor {}
  floor.report("line-1", empty_line)
  floor.add("b1 polo hem 2000")
  floor.add("b2 polo hem 30")
  expect floor.send("cutting", "BOTTLENECKS") == "OK 1\nqueue polo hem no_room 2030 0"
  expect floor.send("supervisor", "CORRECT b1 polo:hem:2000 polo:hem:20") == "OK queued"
  expect floor.send("cutting", "BOTTLENECKS") == "OK 0"
  expect floor.send("cutting", "CART c1") == "OK 1 b1 polo hem 20 line-1 c1"
}

test "a corrected bundle keeps its wait" {
  var floor = Floor {}
  floor.add("b1 tea hem 10")
  floor.now += 1h
  floor.report("line-1", empty_line)
  floor.add("b2 polo hem 80")
  expect floor.send("supervisor", "CORRECT b1 tea:hem:10 tee:hem:10") == "OK queued"
  expect floor.send("cutting", "BOTTLENECKS") == "OK 1\nqueue tee hem no_cart 10 1"
  expect floor.send("cutting", "CART c1") == "OK 1 b1 tee hem 10 line-1 c1"
}

test "a corrected bundle feeds a plan" {
  var floor = Floor {}
  floor.report("line-1", empty_line)
  floor.plan("line-1", "tee:100")
  floor.add("b1 polo hem 20")
  expect floor.send("cutting", "BOTTLENECKS") == "OK 1\nunfed line-1 tee"
  expect floor.send("supervisor", "CORRECT b1 polo:hem:20 tee:hem:25") == "OK queued"
  expect floor.send("cutting", "BOTTLENECKS") == "OK 0"
  expect floor.send("cutting", "CART c1") == "OK 1 b1 tee hem 25 line-1 c1"
  expect floor.send("line-1", "ACCEPT 1") == "OK 2"
  expect floor.send("cutting", "PLANS") == "OK 1\nline-1 1 tee:75"
  expect floor.send("cutting", "STATION line-1") == "OK 2 75 tee"
}

test "a bundle that's away can be corrected once it's back, and its handoff stays as recorded" {
  var floor = Floor {}
  floor.report("line-1", empty_line)
  floor.add("b1 polo hme 20")
  first = "CORRECT b1 polo:hme:20 polo:hem:20"
  expect floor.send("supervisor", first) == "OK queued"
  expect floor.send("cutting", "CART c1") == "OK 1 b1 polo hem 20 line-1 c1"
  expect floor.send("line-1", "ACCEPT 1") == "OK 2"
  expect floor.send("supervisor", first) == "OK handed_over 1 line-1"
  expect floor.send("supervisor", "CORRECT b1 polo:hem:20 polo:hem:18") == "ERR away"
  expect floor.send("supervisor", "CORRECT b1 polo:hem:21 polo:hem:18") == "ERR away"

  expect floor.send("line-1", "RETURN 1 cuf") == "OK queued"
  expect floor.send("supervisor", first) == "ERR stale"
  expect floor.send("supervisor", "CORRECT b1 polo:cuf:20 polo:cuff:18") == "OK queued"
  expect floor.send("line-1", "RETURN 1 cuf") == "ERR exists"
  expect floor.send("line-1", "RETURN 1 cuff") == "OK queued"
  expect floor.send("cutting", "HANDOFFS 0")
    == "OK 1\n1 1970-01-01T00:00:00.000Z line-1 1 b1 polo hem 20 line-1 c1"
}

test "a late repeat is carried out again, and BUNDLE and HANDOFFS show beforehand that it would be" {
  var floor = Floor {}
  floor.report("line-1", empty_line)
  floor.add("b1 polo cuff 20")
  correction = "CORRECT b1 polo:cuff:20 polo:hem:20"
  expect floor.send("supervisor", correction) == "OK queued"
  expect floor.send("cutting", "CART c1") == "OK 1 b1 polo hem 20 line-1 c1"
  expect floor.send("line-1", "ACCEPT 1") == "OK 2"
  expect floor.send("line-1", "RETURN 1 cuff") == "OK queued"

  expect floor.send("cutting", "BUNDLE b1") == "OK polo cuff 20 queued"
  expect floor.send("cutting", "HANDOFFS 0").ends_with(" 1 b1 polo hem 20 line-1 c1")
  expect floor.send("supervisor", correction) == "OK queued"
  expect floor.send("cutting", "BUNDLE b1") == "OK polo hem 20 queued"
}

test "a corrected bundle keeps its refusals" {
  var floor = Floor {}
  floor.add("b1 polo hem 20")
  for offer in 1..=2 {
    floor.report("line-1", empty_line)
    expect floor.send("cutting", "CART c1") == "OK {offer} b1 polo hem 20 line-1 c1"
    expect floor.send("line-1", "REFUSE {offer}") == "OK"
  }

  expect floor.send("supervisor", "CORRECT b1 polo:hem:20 tee:hem:20") == "OK queued"
  expect floor.send("cutting", "BOTTLENECKS")
    == "OK 3\nqueue tee hem no_report 20 0\nstation line-1 refused\nbundle b1 2"
}

// ## Offered bundles

// b1 is on cart c1, on its way to line-1 as offer 1.
fn floor_with_polos_coming() -> Floor {
  var floor = Floor {}
  floor.report("line-1", empty_line)
  floor.add("b1 polo hem 20")
  expect floor.send("cutting", "CART c1") == "OK 1 b1 polo hem 20 line-1 c1"
  floor
}

test "an offered bundle can be corrected only once its offer is refused" {
  var floor = floor_with_polos_coming()
  label = each("polo:hem:90", "polo:hem:9", "polo:cuff:20", "tee:hem:20", "cap:hem:200")
  floor.now += each(0s, 1h)
  expect floor.send("supervisor", "CORRECT b1 polo:hem:20 {label}") == "ERR offered"
  expect floor.send("supervisor", "CORRECT b1 polo:hem:21 {label}") == "ERR stale"
  expect floor.send("supervisor", "CORRECT b1 {label} polo:hem:20") == "OK offered 1 line-1"
  expect floor.send("cutting", "CART c1") == "OK 1 b1 polo hem 20 line-1 c1"
  expect floor.send("cutting", "STATION line-1") == "OK 1 80 polo"
  expect floor.send(each("line-1", "supervisor"), "REFUSE 1") == "OK"
  expect floor.send("supervisor", "CORRECT b1 polo:hem:20 {label}") == "OK queued"
}

test "an offered bundle can't grow, so a line that counts from its slips is never overfilled" {
  var floor = floor_with_polos_coming()
  expect floor.send("supervisor", "CORRECT b1 polo:hem:20 polo:hem:90") == "ERR offered"
  expect floor.send("line-1", "ACCEPT 1") == "OK 2"
  floor.report("line-1", "100 polo polo:hem:20:4:15")
  floor.add("b2 polo hem 70")
  expect floor.send("cutting", "CART c1") == "OK 2 b2 polo hem 70 line-1 c1"
  expect floor.send("cutting", "BUNDLE b1") == "OK polo hem 20 handed_over 1 line-1"
}

test "the first of two carts can't change its style, so their line stays on its plan" {
  var floor = Floor {}
  floor.report("line-1", "200 tee polo:hem:0:4:15 tee:hem:5:4:15")
  floor.plan("line-1", "tee:40 polo:100")
  for bundle in ["b1 tee hem 20", "b2 tee hem 40", "b3 tee hem 40"] { floor.add(bundle) }
  expect floor.send("cutting", "CART c1") == "OK 1 b1 tee hem 20 line-1 c1"
  expect floor.send("cutting", "CART c2") == "OK 2 b2 tee hem 40 line-1 c2"
  expect floor.send("supervisor", "CORRECT b1 tee:hem:20 polo:hem:20") == "ERR offered"
  expect floor.send("line-1", "ACCEPT 1") == "OK 2"
  expect floor.send("cutting", "PLANS") == "OK 1\nline-1 1 tee:20 polo:100"
}

test "a refusal that makes way for a correction counts like any other" {
  var floor = floor_with_polos_coming()
  floor.add("b2 polo cuff 20")
  expect floor.send("supervisor", "REFUSE 1") == "OK"
  expect floor.send("supervisor", "CORRECT b1 polo:hem:20 polo:cuff:25") == "OK queued"
  floor.report("line-1", empty_line)
  expect floor.send("cutting", "CART c1") == "OK 2 b1 polo cuff 25 line-1 c1"

  expect floor.send("supervisor", "REFUSE 2") == "OK"
  expect floor.send("supervisor", "CORRECT b1 polo:cuff:25 polo:cuff:24") == "OK queued"
  floor.report("line-1", empty_line)
  expect floor.send("cutting", "BOTTLENECKS") == "OK 2\nstation line-1 refused\nbundle b1 2"
  expect floor.send("cutting", "CART c1") == "OK 3 b2 polo cuff 20 line-1 c1"
}
