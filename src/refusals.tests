// What happens when a station keeps refusing, or a bundle keeps being refused.
import ./floor { Floor }

// Both lines are empty, and line-1 has more machines.
const large_line = "100 polo polo:hem:0:8:15"
const small_line = "100 polo polo:hem:0:4:15"

// A cart takes b1 to line-1, which refuses it and then reports as usual.
fn refuse_b1(edit floor: Floor, offer: Int) {
  expect floor.send("cutting", "CART c1") == "OK {offer} b1 polo hem 20 line-1 c1"
  expect floor.send("line-1", "REFUSE {offer}") == "OK"
  floor.report("line-1", large_line)
}

fn floor_after_two_refusals() -> Floor {
  var floor = Floor {}
  floor.add("b1 polo hem 20")
  floor.report("line-1", large_line)
  for offer in 1..=2 { refuse_b1(edit floor, offer) }
  floor
}

test "a bundle that one line keeps refusing goes to an idle one" {
  var floor = floor_after_two_refusals()
  floor.report("line-2", small_line)
  expect floor.send("cutting", "CART c1") == "OK 3 b1 polo hem 20 line-2 c1"
}
