import ./floor { Floor }

test "with no bundles or no stations, nothing moves" {
  var floor = Floor {}
  expect floor.next_move() == "none"
  if each(true, false) {
    floor.add("b1 polo collar 20")
  } else {
    floor.report("line-1", "100 polo polo:collar:0:1:0")
  }

  expect floor.next_move() == "none"
}

test "a station gets nothing that it can't do" {
  var floor = Floor {}
  floor.add("b1 polo collar 20")
  floor.report(
    "line-1",
    "100 polo {each("polo:hem:0:9:0", "tee:collar:0:9:0", "polo:collar:0:0:0")}",
  )
  expect floor.next_move() == "none"
}

test "a station gets the oldest bundle that fits beside all of its queues" {
  var floor = Floor {}
  floor.add("large polo collar 21")
  floor.add("medium polo collar 20")
  floor.add("a-small polo collar 5")
  floor.report("line-1", "100 polo polo:collar:10:1:0 tee:hem:70:1:0")
  expect floor.next_move() == "medium to line-1"
  floor.report("line-1", "84 polo polo:collar:10:1:0 tee:hem:70:1:0")
  expect floor.next_move() == "none"
}

test "the biggest difference wins, and not the biggest backlog" {
  var floor = Floor {}
  floor.add("collars polo collar 100")
  floor.add("hems polo hem 30")
  floor.report("line-1", "500 polo polo:collar:80:1:0 polo:hem:0:1:0")
  expect floor.next_move() == "hems to line-1"
}

test "nothing goes to a station whose backlog is as long as ours" {
  var floor = Floor {}
  floor.add("b1 polo collar 20")
  floor.report("line-1", "500 polo polo:collar:20:1:0")
  expect floor.next_move() == "none"
  floor.report("line-1", "500 polo polo:collar:19:1:0")
  expect floor.next_move() == "b1 to line-1"
}

test "more machines outweigh a somewhat longer queue" {
  var floor = Floor {}
  floor.add("b1 polo collar 100")
  floor.report("line-1", "500 polo polo:collar:0:2:0")
  floor.report("line-2", "500 polo polo:collar:50:5:0")
  expect floor.next_move() == "b1 to line-2"
}

test "an hour's setup halves a weight, and costs nothing for the style that's set up" {
  var floor = Floor {}
  floor.report("line-1", "500 polo polo:collar:0:1:60 tee:hem:0:1:60")
  floor.add("polos polo collar 50")
  floor.add("tees tee hem 99")
  expect floor.next_move() == "polos to line-1"
  floor.add("more-tees tee hem 2")
  expect floor.next_move() == "tees to line-1"
}

test "a tie goes to the older bundle, and then to the first station by name" {
  var floor = Floor {}
  floor.add("older polo hem 20")
  floor.add("newer polo collar 20")
  for line in ["line-2", "line-1"] {
    floor.report(line, "100 polo polo:collar:0:1:0 polo:hem:0:1:0")
  }

  expect floor.next_move() == "older to line-1"
}

test "a station gets nothing once its report is old, or the clock has jumped back" {
  var floor = Floor {}
  floor.add("b1 polo collar 20")
  floor.report("line-1", "100 polo polo:collar:0:1:0")
  floor.now += 599s
  expect floor.next_move() == "b1 to line-1"
  floor.now += each(1s, -24h)
  expect floor.next_move() == "none"
}

// ## Bundles that a station couldn't hold

// line-1 is on tees, and holds 100 polos in room for 200. 10 polos and 80 tees are queued, and then
// b3, with that many polos.
fn floor_with_b3(pieces: Int) -> Floor {
  var floor = Floor {}
  floor.report("line-1", "200 tee polo:hem:100:4:15 tee:hem:0:4:15")
  for bundle in ["b1 polo hem 10", "b2 tee hem 80"] { floor.add(bundle) }
  floor.add("b3 polo hem {pieces}")
  floor
}

test "a bundle that a line could never hold doesn't change its style" {
  pieces = each(2_000, 201)
  var floor = floor_with_b3(pieces)
  expect floor.send("cutting", "BOTTLENECKS") == "OK 1\nqueue polo hem backed_up {pieces + 10} 0"
  expect floor.send("cutting", "CART c1") == "OK 1 b2 tee hem 80 line-1 c1"
}

test "a bundle counts at a line where it will fit once that line has sewn all that it can" {
  var floor = floor_with_b3(200)
  if each(false, true) {
    floor.report("line-1", "200 tee polo:hem:100:4:15 tee:hem:0:4:15 cap:hem:1:0:0")
    expect floor.send("cutting", "CART c1") == "OK 1 b2 tee hem 80 line-1 c1"
  } else {
    expect floor.send("cutting", "CART c1") == "OK 1 b1 polo hem 10 line-1 c1"
  }
}

test "a bundle that's too large for one line still counts at another" {
  var floor = floor_with_b3(2_000)
  floor.report("line-2", "2000 polo polo:hem:50:1:15")
  expect floor.send("cutting", "CART c1") == "OK 1 b1 polo hem 10 line-2 c1"
}

type Few = Int where 1 <= it <= 100

test "whatever is queued, a bundle that no line could hold makes no difference to a cart" (
  polos: Few,
  tees: Few,
  held: Few,
  excess: Few,
) {
  var floor = Floor {}
  floor.report("line-1", "200 tee polo:hem:{held}:4:15 tee:hem:0:4:15")
  floor.add("b1 polo hem {polos}")
  floor.add("b2 tee hem {tees}")
  move = floor.next_move()
  floor.add("huge {each("polo", "tee")} hem {200 + excess}")
  expect floor.next_move() == move
}

// ## Changes of style

// line-1 has just been offered polos in place of tees, and a large backlog of tees has built up.
fn floor_after_a_change() -> Floor {
  var floor = Floor {}
  floor.report("line-1", "2000 tee polo:collar:0:1:5 tee:hem:0:1:5")
  floor.add("polos polo collar 20")
  expect floor.send("line-1", "CART c1") == "OK 1 polos polo collar 20 line-1 c1"
  floor.add("tees tee hem 1000")
  floor
}

test "an open offer starts a run, so the next cart doesn't change the style back" {
  expect floor_after_a_change().next_move() == "none"
}

test "a refused offer doesn't start a run" {
  var floor = floor_after_a_change()
  expect floor.send("line-1", "REFUSE 1") == "OK"
  floor.report("line-1", "2000 tee polo:collar:0:1:5 tee:hem:1000:1:5")
  expect floor.next_move() == "polos to line-1"
}

test "a busy station keeps a new style for its minimum run" {
  var floor = floor_after_a_change()
  expect floor.send("line-1", "ACCEPT 1") == "OK 2"
  floor.now += 30m + 5m - 1ms
  floor.report("line-1", "2000 polo polo:collar:1:1:5 tee:hem:0:1:5")
  expect floor.next_move() == "none"
  floor.now += 1ms
  expect floor.next_move() == "tees to line-1"
}

test "an idle station changes early, unless there's more of its own style for it" {
  var floor = floor_after_a_change()
  expect floor.send("line-1", "ACCEPT 1") == "OK 2"
  floor.report("line-1", "2000 polo polo:collar:0:1:5 tee:hem:0:1:5 polo:cuff:50:0:5")
  expect floor.next_move() == "tees to line-1"
  floor.add("more-polos polo collar 1")
  expect floor.next_move() == "more-polos to line-1"
}

test "a change of style that a station reports starts a run too" {
  var floor = Floor {}
  floor.add("tees tee hem 1000")
  floor.report("line-1", "2000 vest polo:collar:5:1:5 tee:hem:0:1:5")
  expect floor.next_move() == "tees to line-1"
  floor.report("line-1", "2000 polo polo:collar:5:1:5 tee:hem:0:1:5")
  expect floor.next_move() == "none"
}

test "a busy station keeps its style and its run through a report that names no style" {
  var floor = floor_after_a_change()
  expect floor.send("line-1", "ACCEPT 1") == "OK 2"
  floor.now += 30m + 5m - 1ms
  floor.report("line-1", "2000 - polo:collar:1:1:5 tee:hem:0:1:5")
  expect floor.next_move() == "none"
  expect floor.send("line-1", "STATION line-1") == "OK 3 1999 polo"
  floor.now += 1ms
  expect floor.next_move() == "tees to line-1"
}

test "an idle station that names no style has none" {
  var floor = floor_after_a_change()
  expect floor.send("line-1", "ACCEPT 1") == "OK 2"
  floor.add("more-polos polo collar 1")
  floor.report("line-1", "2000 - polo:collar:0:1:5 tee:hem:0:1:5 polo:cuff:50:0:5")
  expect floor.next_move() == "tees to line-1"
  expect floor.send("line-1", "STATION line-1") == "OK 3 1950 -"
}

test "a run that began under a fast clock doesn't cancel the next one" {
  var floor = Floor { now: Moment.epoch() + 24h }
  floor.report("line-1", "2000 vest")
  floor.report("line-1", "2000 tee")
  floor.now -= 24h
  floor.report("line-1", "2000 tee polo:collar:0:1:5 tee:hem:0:1:5")
  floor.add("polos polo collar 20")
  expect floor.send("line-1", "CART c1") == "OK 1 polos polo collar 20 line-1 c1"
  floor.add("tees tee hem 1000")
  expect floor.next_move() == "none"
  expect floor.send("line-1", "ACCEPT 1") == "OK 4"
  expect floor.next_move() == "none"
}

// line-1's queues, with that many polos to cuff. Its longest setup for polo is 45 minutes, since it
// has no machines for trimming.
fn slow_to_set_up(cuffs: Int) -> Text {
  "polo:hem:0:4:45 polo:cuff:{cuffs}:2:20 polo:trim:0:0:90 tee:hem:0:4:60"
}

// line-1 has just accepted polos in place of tees, and b2, of tees, is queued.
fn floor_with_a_long_setup() -> Floor {
  var floor = Floor {}
  floor.report("line-1", "200 tee {slow_to_set_up(0)}")
  floor.add("b1 polo cuff 20")
  expect floor.send("cutting", "CART c1") == "OK 1 b1 polo cuff 20 line-1 c1"
  expect floor.send("line-1", "ACCEPT 1") == "OK 2"
  floor.add("b2 tee hem 20")
  floor
}

test "a run includes the longest setup among its style's queues that have machines" {
  var floor = floor_with_a_long_setup()
  floor.now += 74m
  floor.report("line-1", "200 polo {slow_to_set_up(20)}")
  expect floor.send("cutting", "CART c1") == "OK none"
  expect floor.send("cutting", "BOTTLENECKS") == "OK 1\nqueue tee hem changeover 20 1"
  floor.now += 2m
  expect floor.send("cutting", "CART c1") == "OK 2 b2 tee hem 20 line-1 c1"
}

test "a run's setup goes by the latest report, and leaves no line idle" {
  var floor = floor_with_a_long_setup()
  floor.now += 40m
  floor.report("line-1", "200 polo polo:cuff:20:2:20 tee:hem:0:4:60")
  expect floor.send("cutting", "CART c1") == "OK none"
  polos = each("polo:cuff:20:2:5", "polo:cuff:0:2:20", "polo:cuff:20:0:20 tee:cuff:1:1:0")
  floor.report("line-1", "200 polo {polos} tee:hem:0:4:60")
  expect floor.send("cutting", "CART c1") == "OK 2 b2 tee hem 20 line-1 c1"
}

test "a cart that's still on its way with a quicker style doesn't cut a run short" {
  var floor = Floor { policy: Policy { max_silence: 2h, min_run: each(30m, 0s) } }
  floor.report("line-1", "200 tee tee:hem:0:4:0")
  floor.add("tees tee hem 20")
  expect floor.send("cutting", "CART c1") == "OK 1 tees tee hem 20 line-1 c1"
  floor.report("line-1", "200 polo polo:hem:20:4:45 tee:hem:0:4:0 cap:hem:0:4:0")
  floor.add("caps cap hem 20")
  floor.now += floor.policy.min_run + 45m - 1ms
  expect floor.next_move() == "none"
  floor.now += 1ms
  expect floor.next_move() == "caps to line-1"
}

test "a report of a longer setup brings back a run that had ended" {
  var floor = Floor {}
  floor.report("line-1", "200 tee")
  floor.report("line-1", "200 polo polo:hem:20:4:0 tee:hem:0:4:5")
  floor.add("b1 tee hem 20")
  floor.now += 40m
  floor.report("line-1", "200 polo polo:hem:20:4:0 tee:hem:0:4:5")
  expect floor.send("cutting", "BOTTLENECKS") == "OK 0"
  floor.report("line-1", "200 polo polo:hem:20:4:45 tee:hem:0:4:5")
  expect floor.send("cutting", "BOTTLENECKS") == "OK 1\nqueue tee hem changeover 20 0"
  expect floor.send("cutting", "CART c1") == "OK none"
}

test "once a cart is accepted, its style's run takes over, even if that ends sooner" {
  var floor = Floor {}
  floor.report("line-1", "200 tee tee:hem:0:4:0")
  floor.add("b1 tee hem 20")
  expect floor.send("cutting", "CART c1") == "OK 1 b1 tee hem 20 line-1 c1"
  floor.report("line-1", "200 polo polo:hem:20:4:45 tee:hem:0:4:0")
  expect floor.send("line-1", "ACCEPT 1") == "OK 3"
  floor.add("b2 cap hem 20")
  floor.now += 29m
  floor.report("line-1", "200 tee polo:hem:20:4:45 tee:hem:20:4:0 cap:hem:0:4:0")
  expect floor.send("cutting", "CART c1") == "OK none"
  floor.now += 2m
  expect floor.send("cutting", "CART c1") == "OK 2 b2 cap hem 20 line-1 c1"
}

// ## Overdue bundles

// A bundle of 30 vests has waited for an hour, and 1,000 polos have just come, in two bundles.
fn floor_with_overdue_vests() -> Floor {
  var floor = Floor {}
  floor.add("vests vest seam 30")
  floor.now += 1h
  floor.add("few-polos polo collar 10")
  floor.add("polos polo collar 990")
  floor
}

test "a bundle goes first once it has waited an hour, even to a longer queue" {
  var floor = floor_with_overdue_vests()
  floor.report("line-1", "2000 polo polo:collar:0:9:0")
  floor.report("line-2", "2000 polo vest:seam:500:1:90")
  expect floor.next_move() == "vests to line-2"
  floor.now -= 1ms
  expect floor.next_move() == "few-polos to line-1"
}

test "of two overdue bundles, the older goes first" {
  var floor = floor_with_overdue_vests()
  floor.now += 1h
  floor.report("line-1", "2000 polo polo:collar:0:9:0")
  floor.report("line-2", "2000 polo polo:collar:0:9:0 vest:seam:500:1:90")
  expect floor.next_move() == "vests to line-2"
}

test "an overdue bundle goes where its setup and the queue for each machine come to least" {
  var floor = floor_with_overdue_vests()
  floor.report("line-1", "500 polo vest:seam:0:9:5")
  floor.report("line-2", "500 vest vest:seam:100:1:5")
  floor.report("line-3", "500 vest vest:seam:200:4:5")
  expect floor.next_move() == "vests to line-1"
  floor.report("line-1", "500 polo vest:seam:0:9:28")
  expect floor.next_move() == "vests to line-3"
}

// Says what a cart gets when 20 polos are overdue, and two lines send these reports.
fn overdue_polos_go_on(first: Str, second: Str) -> Text {
  var floor = Floor {}
  floor.add("b1 polo hem 20")
  floor.now += 61m
  floor.report("line-2", "1000 {second}")
  floor.report("line-1", "1000 {first}")
  floor.send("cutting", "CART c1")
}

const to_line_1 = "OK 1 b1 polo hem 20 line-1 c1"
const to_line_2 = "OK 1 b1 polo hem 20 line-2 c1"

test overdue_polos_go_on {
  "polo polo:hem:900:1:15", "tee polo:hem:0:20:5"   => to_line_2
  "polo polo:hem:100:4:15", "tee polo:hem:0:2:10"   => to_line_1  // Both come to 30.
  "polo polo:hem:101:4:15", "tee polo:hem:0:2:10"   => to_line_2
  "polo polo:hem:0:1:0", "polo polo:hem:10:2:0"     => to_line_2  // Its own pieces count.
  "polo polo:hem:0:999:0", "polo polo:hem:0:1000:0" => to_line_1  // Both round down to 0.020.
}

type Crew = Int where 1 <= it <= 9
type ShortSetup = Int where 0 <= it <= 30

test "an overdue bundle never waits behind hours of work while a line that's soon set up is idle" (
  busy_crew: Crew,
  idle_crew: Crew,
  busy_setup: ShortSetup,
  idle_setup: ShortSetup,
) {
  busy = "{each("polo", "tee")} polo:hem:{100 * busy_crew}:{busy_crew}:{busy_setup}"
  idle = "{each("polo", "tee", "-")} polo:hem:0:{idle_crew}:{idle_setup}"
  expect overdue_polos_go_on(busy, idle) == to_line_2
  expect overdue_polos_go_on(idle, busy) == to_line_1
}

test "small bundles can't keep taking the room that an overdue one is waiting for" {
  var floor = floor_with_overdue_vests()
  floor.report("line-1", "40 polo polo:collar:11:1:0 vest:seam:0:1:0")
  expect floor.next_move() == "none"
  floor.report("line-1", "40 polo polo:collar:10:1:0 vest:seam:0:1:0")
  expect floor.next_move() == "vests to line-1"
}

test "every line that could take an overdue bundle saves its room for it" {
  var floor = Floor {}
  floor.add("b1 polo hem 80")
  floor.now += 61m
  for line in ["line-1", "line-2"] {
    floor.report(line, "100 polo polo:hem:0:4:15 polo:cuff:30:1:15")
  }

  floor.add("b2 polo hem 10")
  expect floor.send("cutting", "CART c1") == "OK none"
  expect floor.send("cutting", "BOTTLENECKS")
    == "OK 3\nqueue polo hem no_room 90 1\nstation line-1 full\nstation line-2 full"
  floor.report("line-2", "100 polo polo:hem:0:4:15 polo:cuff:20:1:15")
  expect floor.send("cutting", "CART c1") == "OK 1 b1 polo hem 80 line-2 c1"
  expect floor.send("cutting", "CART c2") == "OK 2 b2 polo hem 10 line-1 c2"
}

test "an overdue bundle that a station could never take doesn't hold it up" {
  var floor = floor_with_overdue_vests()
  report = each(
    "29 polo vest:seam:0:1:0",
    "40 polo vest:seam:0:0:0",
    "40 polo vest:seam:0:1:0 tee:hem:11:0:0",
  )
  floor.report("line-1", "{report} polo:collar:0:1:0")
  expect floor.next_move() == "few-polos to line-1"
}

test "an overdue bundle waits for the end of a minimum run" {
  var floor = floor_with_overdue_vests()
  report = "2000 polo polo:collar:5:1:0 vest:seam:0:1:0"
  floor.report("line-1", "2000 tee")
  floor.report("line-1", report)
  expect floor.next_move() == "few-polos to line-1"
  floor.now += 30m
  floor.report("line-1", report)
  expect floor.next_move() == "vests to line-1"
}

test "a bundle that was stamped by a fast clock doesn't hide an overdue one behind it" {
  var floor = Floor { now: Moment.epoch() + 1h }
  floor.add("early polo collar 20")
  floor.now -= 1h
  floor.add("overdue polo collar 20")
  floor.now += 1h
  floor.report("line-1", "2000 polo polo:collar:500:1:0")
  expect floor.next_move() == "overdue to line-1"
}

// ## Offers that nobody answers

// line-1 is on polos and holds nothing. A cart left for it ten minutes ago with 20 polos, and
// hasn't been heard of since.
fn floor_with_a_lost_cart() -> Floor {
  var floor = Floor {}
  floor.add("lost polo collar 20")
  floor.report("line-1", "100 polo polo:collar:0:1:5 tee:hem:0:1:5")
  expect floor.send("line-1", "CART c1") == "OK 1 lost polo collar 20 line-1 c1"
  floor.now += 10m
  floor.report("line-1", "100 polo polo:collar:0:1:5 tee:hem:0:1:5")
  floor
}

test "a lost cart doesn't pull a line back to the style that it has just left" {
  var floor = floor_with_a_lost_cart()
  floor.add("tees tee hem 10")
  expect floor.send("line-1", "CART c2") == "OK 2 tees tee hem 10 line-1 c2"
  expect floor.send("line-1", "ACCEPT 2") == "OK 3"
  floor.add("polos polo collar 60")
  expect floor.next_move() == "none"
  expect floor.send("line-1", "STATION line-1") == "OK 3 70 tee"
}

test "a lost cart doesn't keep a line from the style that it's set up for" {
  var floor = floor_with_a_lost_cart()
  floor.report("line-1", "100 tee polo:collar:0:1:5 tee:hem:0:1:5")
  floor.add("tees tee hem 10")
  expect floor.next_move() == "tees to line-1"
}

test "a lost cart's bundle isn't part of a line's backlog" {
  var floor = floor_with_a_lost_cart()
  floor.add("polos polo collar 20")
  expect floor.next_move() == "polos to line-1"
}

test "an empty line doesn't wait for room that a lost cart is keeping" {
  var floor = floor_with_a_lost_cart()
  floor.add("large polo collar 81")
  floor.now += 24h
  floor.report("line-1", "100 polo polo:collar:0:1:5")
  floor.add("small polo collar 80")
  expect floor.next_move() == "small to line-1"
}

test "a bundle that needs a lost cart's room doesn't count in a line's weight" {
  var floor = Floor {}
  floor.report("line-1", "100 polo polo:hem:0:4:15")
  floor.add("b1 polo hem 30")
  expect floor.send("cutting", "CART c1") == "OK 1 b1 polo hem 30 line-1 c1"
  floor.now += 11m
  floor.report("line-1", "100 polo polo:hem:20:4:15")
  for bundle in ["b2 polo hem 10", "b3 polo hem 71"] { floor.add(bundle) }
  expect floor.send("cutting", "CART c2") == "OK none"
  expect floor.send("line-1", "REFUSE 1") == "OK"
  floor.report("line-1", "100 polo polo:hem:50:4:15")
  expect floor.send("cutting", "CART c2") == "OK 2 b1 polo hem 30 line-1 c2"
}

test "a lost cart still keeps its room" {
  var floor = floor_with_a_lost_cart()
  floor.add("large polo collar 81")
  expect floor.next_move() == "none"
  floor.report("line-1", "5 polo polo:collar:0:1:5")
  expect floor.send("line-1", "STATION line-1") == "OK 3 -15 polo"
}
