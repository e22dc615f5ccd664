// What happens when a station keeps refusing, or a bundle keeps being refused.
import ./floor { Floor }

// Both lines are empty, and line-1 has more machines.
const large_line = "100 polo polo:hem:0:8:15"
const small_line = "100 polo polo:hem:0:4:15"

// A cart takes b1 to line-1, which refuses it and then reports as usual.
fn refuse_b1(edit floor: Floor, offer: Int) {
  expect floor.send("cutting", "CART c1") == "OK {offer} b1 polo hem 20 line-1 c1"
  expect floor.send("line-1", "REFUSE {offer}") == "OK"
  floor.report("line-1", large_line)
}

fn floor_after_two_refusals() -> Floor {
  var floor = Floor {}
  floor.add("b1 polo hem 20")
  floor.report("line-1", large_line)
  for offer in 1..=2 { refuse_b1(edit floor, offer) }
  floor
}

test "a bundle that one line keeps refusing goes to an idle one" {
  var floor = floor_after_two_refusals()
  floor.report("line-2", small_line)
  expect floor.send("cutting", "CART c1") == "OK 3 b1 polo hem 20 line-2 c1"
}

test "a doubted line is the last resort, and a handoff clears it" {
  var floor = floor_after_two_refusals()
  expect floor.send("cutting", "CART c1") == "OK 3 b1 polo hem 20 line-1 c1"
  expect floor.send("line-1", "ACCEPT 3") == "OK 4"
  expect floor.send("cutting", "BOTTLENECKS") == "OK 0"
  floor.report("line-2", small_line)
  floor.add("b2 polo hem 60")
  expect floor.send("cutting", "CART c1") == "OK 4 b2 polo hem 60 line-1 c1"
}

test "neither an offer on its way nor an ACCEPT that's rejected ends a doubt" {
  var floor = floor_after_two_refusals()
  expect floor.send("cutting", "CART c1") == "OK 3 b1 polo hem 20 line-1 c1"
  floor.report("line-1", "0 polo polo:hem:0:8:15")
  expect floor.send("line-1", "ACCEPT 3") == "ERR no_room"
  floor.report("line-1", large_line)
  floor.report("line-2", small_line)
  floor.add("b2 polo hem 60")
  expect floor.next_move() == "b2 to line-2"
}

test "doubt runs out, and one more refusal brings it back" {
  var floor = floor_after_two_refusals()
  floor.now += 9m
  floor.report("line-1", large_line)
  floor.report("line-2", small_line)
  expect floor.send("cutting", "BOTTLENECKS") == "OK 2\nstation line-1 refused\nbundle b1 2"
  floor.now += 1m - 1ms
  expect floor.next_move() == "b1 to line-2"
  floor.now += 1ms
  expect floor.send("cutting", "BOTTLENECKS") == "OK 1\nbundle b1 2"
  refuse_b1(edit floor, 3)
  expect floor.send("cutting", "CART c1") == "OK 4 b1 polo hem 20 line-2 c1"
  expect floor.send("cutting", "BOTTLENECKS") == "OK 2\nstation line-1 refused\nbundle b1 3"
}

test "a refusal that was stamped by a fast clock doesn't keep a line in doubt" {
  var floor = floor_after_two_refusals()
  floor.now -= 24h
  floor.report("line-1", large_line)
  floor.report("line-2", small_line)
  expect floor.next_move() == "b1 to line-1"
}

test "one refusal, sent twice, raises no doubt" {
  var floor = Floor {}
  floor.add("b1 polo hem 20")
  floor.report("line-1", large_line)
  floor.report("line-2", small_line)
  expect floor.send("cutting", "CART c1") == "OK 1 b1 polo hem 20 line-1 c1"
  for _ in 0..2 { expect floor.send("line-1", "REFUSE 1") == "OK" }
  floor.report("line-1", large_line)
  expect floor.send("cutting", "BOTTLENECKS") == "OK 0"
  expect floor.send("cutting", "CART c1") == "OK 2 b1 polo hem 20 line-1 c1"
}

test "doubt outranks overdue" {
  var floor = Floor {}
  floor.add("b1 polo hem 20")
  floor.add("b2 polo hem 20")
  floor.now += 1h
  floor.report("line-1", large_line)
  expect floor.send("cutting", "CART c1") == "OK 1 b1 polo hem 20 line-1 c1"
  expect floor.send("cutting", "CART c2") == "OK 2 b2 polo hem 20 line-1 c2"
  expect floor.send("line-1", "REFUSE 1") == "OK"
  expect floor.send("supervisor", "REFUSE 2") == "OK"
  floor.report("line-1", large_line)
  floor.add("b3 tee hem 20")
  floor.report("line-2", "100 tee tee:hem:0:4:15")
  expect floor.send("cutting", "BOTTLENECKS")
    == "OK 2\nqueue polo hem no_cart 40 2\nstation line-1 refused"
  expect floor.send("cutting", "CART c1") == "OK 3 b3 tee hem 20 line-2 c1"
  expect floor.send("cutting", "CART c2") == "OK 4 b1 polo hem 20 line-1 c2"
}

// ## What the supervisor sees

test "a line that keeps refusing is listed after it has reported, and so is its bundle" {
  var floor = floor_after_two_refusals()
  expect floor.send("supervisor", "BOTTLENECKS") == "OK 2\nstation line-1 refused\nbundle b1 2"
}

test "a bundle's refusals are forgotten once its holder has returned it" {
  var floor = floor_after_two_refusals()
  expect floor.send("cutting", "CART c1") == "OK 3 b1 polo hem 20 line-1 c1"
  expect floor.send("line-1", "ACCEPT 3") == "OK 4"
  expect floor.send("line-2", "RETURN 3 cuff") == "ERR not_yours"
  expect floor.send("cutting", "BUNDLE b1") == "OK polo hem 20 handed_over 3 line-1"
  expect floor.send("line-2", "RETURN 2 cuff") == "ERR missing"
  expect floor.send("line-1", "RETURN 3 cuff") == "OK queued"
  expect floor.send("line-2", "RETURN 3 cuff") == "ERR not_yours"
  expect floor.send("supervisor", "RETURN 3 cuff") == "OK queued"
  expect floor.send("cutting", "BOTTLENECKS") == "OK 1\nqueue polo cuff no_station 20 0"
}
