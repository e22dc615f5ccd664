import ./floor { Floor, listing }

fn floor_with_polos() -> Floor {
  var floor = Floor {}
  floor.add("b1 polo collar 20")
  floor
}

test "a queue that can move is a bottleneck only once it's overdue" {
  var floor = floor_with_polos()
  floor.report("line-1", "100 polo polo:collar:0:1:0")
  expect floor.send("cutting", "BOTTLENECKS") == "OK 0"
  floor.now += 1h
  floor.add("b2 polo collar 5")
  floor.report("line-1", "100 polo polo:collar:50:1:0")
  expect floor.send("cutting", "BOTTLENECKS") == "OK 1\nqueue polo collar no_cart 25 1"
}

test "a stuck queue is reported with the cause at the station that's nearest to taking it" {
  var floor = floor_with_polos()
  expect floor.send("cutting", "BOTTLENECKS") == "OK 1\nqueue polo collar no_station 20 0"
  floor.report("line-2", "19 polo polo:collar:0:1:0")
  expect floor.send("cutting", "BOTTLENECKS") == "OK 1\nqueue polo collar no_room 20 0"
  floor.report("line-2", "20 polo polo:collar:1:1:0")
  expect floor.send("cutting", "BOTTLENECKS")
    == "OK 2\nqueue polo collar no_room 20 0\nstation line-2 full"
  floor.report("line-1", "100 vest")
  floor.report("line-1", "100 tee polo:collar:0:1:0 tee:hem:5:1:0")
  expect floor.send("cutting", "BOTTLENECKS")
    == "OK 2\nqueue polo collar changeover 20 0\nstation line-2 full"
  floor.report("line-2", "100 polo polo:collar:20:1:0")
  expect floor.send("cutting", "BOTTLENECKS") == "OK 1\nqueue polo collar backed_up 20 0"
}

test "room that's being saved for an overdue bundle holds up the other queues" {
  var floor = floor_with_polos()
  floor.now += 1h
  floor.add("b2 polo hem 1")
  floor.report("line-1", "20 polo polo:collar:5:1:0 polo:hem:0:1:0")
  expect floor.send("cutting", "BOTTLENECKS")
    == "OK 3\nqueue polo collar no_room 20 1\nqueue polo hem no_room 1 0\nstation line-1 full"
}

test "a station isn't full just because a bundle is larger than it could ever hold" {
  var floor = floor_with_polos()
  floor.add("b2 polo collar 5")
  floor.report("line-1", "19 polo polo:collar:{each(0, 14)}:1:0")
  expect floor.send("cutting", "BOTTLENECKS") == "OK 1\nqueue polo collar no_room 25 0"
  floor.report("line-1", "19 polo polo:collar:15:1:0")
  expect floor.send("cutting", "BOTTLENECKS")
    == "OK 2\nqueue polo collar no_room 25 0\nstation line-1 full"
}

test "a silent station, its unanswered offer and a refusal are all reported" {
  var floor = floor_with_polos()
  floor.report("line-1", "100 polo polo:collar:0:1:0")
  expect floor.send("line-1", "CART c1") == "OK 1 b1 polo collar 20 line-1 c1"
  expect floor.send("supervisor", "BOTTLENECKS") == "OK 0"
  floor.now += 10m
  expect floor.send("cutting", "BOTTLENECKS")
    == "OK 2\nstation line-1 silent\noffer 1 b1 polo collar 20 line-1 c1"
  expect floor.send("supervisor", "REFUSE 1") == "OK"
  expect floor.send("cutting", "BOTTLENECKS")
    == "OK 2\nqueue polo collar no_report 20 0\nstation line-1 refused"
}

test "equal queues are listed oldest first, and names that differ by a capital are different" {
  var floor = Floor {}
  for bundle in ["b1 tee hem 20", "B1 Tee hem 20", "b2 polo hem 20"] { floor.add(bundle) }
  expect floor.send("cutting", "BOTTLENECKS") == listing([
    "queue tee hem no_station 20 0",
    "queue Tee hem no_station 20 0",
    "queue polo hem no_station 20 0",
  ])
}

test "only the 100 longest queues are listed" {
  var floor = Floor {}
  for size in 1..=101 { floor.add("b{size} polo seam-{size} {size}") }
  expect floor.send("cutting", "BOTTLENECKS")
    == listing(List.filled_by(100, i => "queue polo seam-{101 - i} no_station {101 - i} 0"))
}

test "only the 100 oldest unanswered offers are listed" {
  var floor = Floor {}
  for id in 1..=101 { floor.add("b{id} polo collar 1") }
  floor.now += 1h
  floor.report("line-1", "101 polo polo:collar:0:1:0")
  for id in 1..=101 {
    expect floor.send("line-1", "CART c{id}").starts_with("OK {id} ")
  }

  floor.now += 10m
  floor.report("line-1", "101 polo polo:collar:0:1:0")
  expect floor.send("cutting", "BOTTLENECKS")
    == listing(List.filled_by(100, i => "offer {i + 1} b{i + 1} polo collar 1 line-1 c{i + 1}"))
}

test "only the 100 most refused bundles are listed, and a tie goes by ticket" {
  var floor = Floor {}, offer = 0
  for number in reverse 100..=201 {
    floor.add("b{number} polo seam-{number} 1")
    for _ in 0..(if number == 150 { 3 } else { 2 }) {
      offer += 1
      floor.report("line-1", "1 polo polo:seam-{number}:0:1:0")
      expect floor.send("line-1", "CART c1").starts_with("OK {offer} b{number} ")
      expect floor.send("line-1", "REFUSE {offer}") == "OK"
    }
  }

  tied = List.filled_by(100, i => 100 + i).filter(number => number != 150)
  lines = floor.send("cutting", "BOTTLENECKS").lines().map(line => copy line)
  expect lines.filter(line => line.starts_with("bundle "))
    == ["bundle b150 3"] + tied.map(number => "bundle b{number} 2")
}
