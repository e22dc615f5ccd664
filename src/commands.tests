import ./floor { Floor }

// ## Reports

test "a report replaces all of the last one" {
  var floor = Floor {}
  expect floor.send("cutting", "STATION line-1") == "ERR missing"
  expect floor.send("line-1", "REPORT 0 100 polo polo:collar:30:4:15 tee:hem:5:1:0") == "OK 1"
  expect floor.send("cutting", "STATION line-1") == "OK 1 65 polo"
  expect floor.send("line-1", "REPORT 1 40 - tee:hem:50:1:0") == "OK 2"
  expect floor.send("cutting", "STATION line-1") == "OK 2 -10 -"
}

test "a report that arrives after a newer one is rejected" {
  var floor = Floor {}
  floor.report("line-1", "10 polo")
  expect floor.send("line-1", "REPORT {each(0, 2)} 100 polo") == "ERR stale"
  expect floor.send("line-1", "STATION line-1") == "OK 1 10 polo"
}

test "the stations that are known can still report when there's no place for another" {
  var floor = Floor {}
  for number in 0..256 { floor.report("line-{number}", "0 -") }
  expect floor.send("line-256", "REPORT 0 0 -") == "ERR limit"
  floor.report("line-0", "10 -")
}
