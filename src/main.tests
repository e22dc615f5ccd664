// These tests run the real main on a simulated network, disk and clock.
import server/scenarios {
  checkpoint, close, power_loss, send_sigterm, set_disk_fault, start, wait, write_bytes,
}

with scenarios

const callers: List<Text> = ["cutting", "line-1", "line-2", "supervisor"]

fn token_of(caller: Str) -> Text { "the-test-token-of-{caller}" }

fn with_server(scenario: fn()) { with_flags([], scenario) }

fn with_flags(flags: List<Text>, scenario: fn()) {
  tokens = callers.map(caller => "{caller}:{token_of(caller)}").join(",")
  settings: List<Text> = ["TOKENS={tokens}", "--listen", "127.0.0.1:8090"]
  scenarios.run(main, settings: settings + flags, () => {
    connect_everyone()
    scenario()
  })
}

// Gives each caller a new, signed-in connection under its own name.
fn connect_everyone() {
  for caller in callers {
    expect send(caller, "AUTH {token_of(caller)}") == "OK {caller}"
  }
}

fn cut_power_and_restart() {
  power_loss()
  for caller in callers { close(caller) }
  start([])
  connect_everyone()
}

// Sends a request on the named connection, which stays open. The reply is empty if none came.
fn send(connection: Str, request: Str) -> Text {
  write_bytes(connection, "{request}\n", 10s).bytes().utf8_lossy().trim_end()
}

test "a queued bundle survives a power cut" {
  with_server(() => {
    expect send("cutting", "ADD b1 polo collar 20") == "OK queued"
    cut_power_and_restart()
    expect send("cutting", "ADD b1 polo collar 10") == "ERR exists"
    expect send("cutting", "ADD b1 polo collar 20") == "OK queued"
  })
}

test "a caller without a valid token is turned away, and changes nothing" {
  with_server(() => {
    token = token_of("supervisor")
    near_misses: List<Text> = ["AUTH {token}x", "AUTH {token.first_bytes(token.size - 1)}", token]
    for index, line in near_misses + ["AUTH guess", "AUTH ", "AUTH", "ADD b1 polo collar 20"] {
      reply = write_bytes("stranger-{index}", "{line}\nADD b1 polo collar 20\n", 10s)
      expect reply.bytes() == "ERR auth\n"
      expect reply.is_closed()
    }

    expect send("cutting", "ADD b1 tee hem 5") == "OK queued"
  })
}

test "a line that isn't a command closes the connection, and the lines after it aren't run" {
  with_server(() => {
    reply = write_bytes("cutting", "HELLO\nADD b1 polo collar 20\n", 1s)
    expect reply.bytes() == "ERR unknown\n"
    expect reply.is_closed()
  })
}

test "a line that's too long closes the connection" {
  with_server(() => {
    reply = write_bytes("cutting", "ADD {"x".repeat(16_384)}\n", 1s)
    expect reply.bytes() == "ERR too_long\n"
    expect reply.is_closed()
  })
}

test "a reply isn't held back while the request after it is saved" {
  with_server(() => {
    stock_the_floor()
    expect send("line-1", "CART c1") == first_offer
    set_disk_fault(:slow(2s))
    expect send("line-1", "ACCEPT 1\nCART c1") == "OK 2"
    expect write_bytes("line-1", "", 10s).bytes() == "OK 2 b2 polo collar 20 line-1 c1\n"
  })
}

test "a shutdown doesn't wait for an idle client" {
  with_server(() => {
    expect send("cutting", "ADD b1 polo collar 20") == "OK queued"
    since = checkpoint()
    send_sigterm()
    expect since.exit_codes() == [0]
    expect checkpoint().at - since.at < 1000
  })
}

test "the flags set when a bundle is overdue and a station is silent" {
  with_flags(["--max-wait", "1m", "--max-silence", "2m"], () => {
    stock_the_floor()
    expect send("supervisor", "BOTTLENECKS") == "OK 0"
    wait(1m)
    expect send("supervisor", "BOTTLENECKS") == "OK 1\nqueue polo collar no_cart 60 3"
    wait(1m)
    expect send("line-1", "CART c1") == "OK none"
  })
}

// ## Races and faults

// Three bundles of 20 are queued, and line-1 has room for two.
fn stock_the_floor() {
  for ticket in ["b1", "b2", "b3"] {
    expect send("cutting", "ADD {ticket} polo collar 20") == "OK queued"
  }

  expect send("line-1", "REPORT 0 40 polo polo:collar:0:1:0") == "OK 1"
}

const first_offer = "OK 1 b1 polo collar 20 line-1 c1"

test "carts that are free at once never share a bundle or its room" {
  with_server(() => {
    stock_the_floor()
    expect send("cutting", "ADD b4 polo collar 20") == "OK queued"
    expect send("cutting", "ADD b5 polo collar 20") == "OK queued"
    replies = simulate(only: [], () => tasks.map(callers, caller => send(caller, "CART {caller}")))
    expect replies.count(reply => reply.starts_with("OK 1 b1 ")) == 1
    expect replies.count(reply => reply.starts_with("OK 2 b2 ")) == 1
    expect replies.count(reply => reply == "OK none") == 2
  })
}

test "when a station accepts just as the supervisor refuses, only one of them is told OK" {
  with_server(() => {
    stock_the_floor()
    expect send("line-1", "CART c1") == first_offer
    replies = simulate(
      only: [],
      () => tasks.all(() => send("line-1", "ACCEPT 1"), () => send("supervisor", "REFUSE 1")),
    )
    place = send("cutting", "BUNDLE b1")
    expect (replies == ("OK 2", "ERR settled") and place.ends_with(" handed_over 1 line-1"))
      or (replies == ("ERR settled", "OK") and place.ends_with(" queued"))
  })
}

test "a report that races a handoff never frees the room that the bundle took" {
  with_server(() => {
    stock_the_floor()
    expect send("line-1", "CART c1") == first_offer
    replies = simulate(
      only: [],
      () => tasks.all(
        () => send("line-1", "REPORT 1 40 polo polo:collar:0:1:0"),
        () => send("supervisor", "ACCEPT 1"),
      ),
    )
    station = send("cutting", "STATION line-1")
    expect (replies == ("OK 2", "OK 3") and station == "OK 3 20 polo")
      or (replies == ("ERR stale", "OK 2") and station == "OK 2 20 polo")
  })
}

test "callers who ask for bottlenecks at once all get the report" {
  with_server(() => {
    expect send("cutting", "ADD b1 polo collar 20") == "OK queued"
    replies = simulate(only: [], () => tasks.map(callers, caller => send(caller, "BOTTLENECKS")))
    expect replies.all(reply => reply == "OK 1\nqueue polo collar no_station 20 0")
  })
}

test "an offer stays reserved through a power cut and a day of silence" {
  with_server(() => {
    stock_the_floor()
    expect send("line-1", "CART c1") == first_offer
    wait(24h)
    cut_power_and_restart()
    expect send("line-1", "STATION line-1") == "OK 1 20 polo"
    expect send("line-1", "CART c1") == first_offer
    expect send("line-1", "ACCEPT 1") == "OK 2"
  })
}

test "an outcome that can't be saved leaves the offer open" {
  with_server(() => {
    stock_the_floor()
    expect send("line-1", "CART c1") == first_offer
    set_disk_fault(:full)
    expect send("line-1", "ACCEPT 1") == "ERR down"
    expect send("cutting", "BUNDLE b1") == "OK polo collar 20 offered 1 line-1"
    set_disk_fault(:ok)
    expect send("supervisor", "ACCEPT 1") == "OK 2"
  })
}

// This runs many times, with a crash, a power cut or a bad disk at each write in turn.
test "whatever fails, what was confirmed is kept, and a retry hands the bundle over once" {
  with_server(() => {
    stock_the_floor()
    (was_offered, was_accepted) = simulate(() => {
      has_offer = send("line-1", "CART c1") == first_offer
      (has_offer, has_offer and send("line-1", "ACCEPT 1") == "OK 2")
    })

    cut_power_and_restart()
    place = send("cutting", "BUNDLE b1")
    if was_offered { expect not place.ends_with(" queued") }
    if not place.ends_with(" handed_over 1 line-1") {
      expect not was_accepted
      expect send("line-1", "CART c1") == first_offer
    }

    expect send("line-1", "ACCEPT 1") == "OK 2"
    expect send("cutting", "BUNDLE b1") == "OK polo collar 20 handed_over 1 line-1"
    expect send("line-1", "STATION line-1") == "OK 2 20 polo"
  })
}

test "whatever fails, a confirmed refusal is final, and its bundle is queued once" {
  with_server(() => {
    stock_the_floor()
    expect send("line-1", "CART c1") == first_offer
    was_refused = simulate(() => send("line-1", "REFUSE 1") == "OK")

    cut_power_and_restart()
    if send("cutting", "BUNDLE b1") != "OK polo collar 20 queued" {
      expect not was_refused
      expect send("line-1", "CART c1") == first_offer
      expect send("line-1", "REFUSE 1") == "OK"
    }

    expect send("supervisor", "ACCEPT 1") == "ERR settled"
    expect send("supervisor", "BOTTLENECKS")
      == "OK 2\nqueue polo collar no_report 60 0\nstation line-1 refused"
  })
}

test "whatever fails, a confirmed return is kept, and so is the handoff before it" {
  with_server(() => {
    stock_the_floor()
    expect send("line-1", "CART c1") == first_offer
    expect send("line-1", "ACCEPT 1") == "OK 2"
    handoffs = send("cutting", "HANDOFFS 0")
    was_returned = simulate(() => send("line-1", "RETURN 1 hem") == "OK queued")

    cut_power_and_restart()
    place = send("cutting", "BUNDLE b1")
    expect place == "OK polo hem 20 queued"
      or (not was_returned and place == "OK polo collar 20 handed_over 1 line-1")
    expect send("line-1", "RETURN 1 hem") == "OK queued"
    expect send("cutting", "HANDOFFS 0") == handoffs
    expect send("supervisor", "BOTTLENECKS") == "OK 1\nqueue polo hem no_station 20 0"
  })
}

// ## Refusals

// line-1 has refused b1 once, and b1 is on its way there again as offer 2.
fn offer_b1_again() {
  expect send("cutting", "ADD b1 polo hem 20") == "OK queued"
  expect send("line-1", "REPORT 0 100 polo polo:hem:0:8:15") == "OK 1"
  expect send("cutting", "CART c1") == "OK 1 b1 polo hem 20 line-1 c1"
  expect send("line-1", "REFUSE 1") == "OK"
  expect send("line-1", "REPORT 1 100 polo polo:hem:0:8:15") == "OK 2"
  expect send("cutting", "CART c1") == "OK 2 b1 polo hem 20 line-1 c1"
}

const refused_twice = "OK 2\nstation line-1 refused\nbundle b1 2"

test "a line is still doubted after a restart, so the idle one gets the bundle" {
  with_server(() => {
    offer_b1_again()
    expect send("line-1", "REFUSE 2") == "OK"
    expect send("line-1", "REPORT 2 100 polo polo:hem:0:8:15") == "OK 3"
    expect send("line-2", "REPORT 0 100 polo polo:hem:0:4:15") == "OK 1"
    cut_power_and_restart()
    expect send("cutting", "BOTTLENECKS") == refused_twice
    expect send("cutting", "CART c1") == "OK 3 b1 polo hem 20 line-2 c1"
    expect send("cutting", "BOTTLENECKS") == refused_twice
    expect send("line-2", "ACCEPT 3") == "OK 2"
    expect send("cutting", "BOTTLENECKS") == "OK 1\nstation line-1 refused"
  })
}

test "whatever fails, a refusal that a line and the supervisor send at once counts once" {
  with_server(() => {
    offer_b1_again()
    _ = simulate(
      () => tasks.all(() => send("line-1", "REFUSE 2"), () => send("supervisor", "REFUSE 2"))
    )

    cut_power_and_restart()
    expect send("line-1", "REFUSE 2") == "OK"
    expect send("line-1", "REPORT 2 100 polo polo:hem:0:8:15") == "OK 3"
    expect send("cutting", "BOTTLENECKS") == refused_twice
  })
}

// ## Plans

test "a plan and its number survive a report and a restart" {
  with_server(() => {
    report = "100 polo polo:hem:0:4:15 tee:hem:0:4:15"
    expect send("line-1", "REPORT 0 {report}") == "OK 1"
    expect send("supervisor", "PLAN line-1 0 tee:40 polo:100 tee:60") == "OK 1"
    expect send("line-1", "REPORT 1 {report}") == "OK 2"
    cut_power_and_restart()
    expect send("cutting", "PLANS") == "OK 1\nline-1 1 tee:40 polo:100 tee:60"
    expect send("supervisor", "PLAN line-1 1") == "OK 2"
    expect send("cutting", "PLANS") == "OK 1\nline-1 2"
  })
}

test "of two PLANs with the same number, only one is kept" {
  with_server(() => {
    stock_the_floor()
    expect send("desk", "AUTH {token_of("supervisor")}") == "OK supervisor"
    replies = simulate(
      only: [],
      () => tasks.all(
        () => send("supervisor", "PLAN line-1 0 polo:50"),
        () => send("desk", "PLAN line-1 0 tee:50"),
      ),
    )
    listed = send("cutting", "PLANS")
    expect (replies == ("OK 1", "ERR stale") and listed == "OK 1\nline-1 1 polo:50")
      or (replies == ("ERR stale", "OK 1") and listed == "OK 1\nline-1 1 tee:50")
  })
}

test "whatever fails, a confirmed plan is kept, and a retry sets it once" {
  with_server(() => {
    stock_the_floor()
    was_set = simulate(() => send("supervisor", "PLAN line-1 0 polo:50") == "OK 1")

    cut_power_and_restart()
    retry = send("supervisor", "PLAN line-1 0 polo:50")
    expect retry == "ERR stale" or (not was_set and retry == "OK 1")
    expect send("cutting", "PLANS") == "OK 1\nline-1 1 polo:50"
  })
}

test "whatever fails, a handoff that a line and the supervisor send at once counts once" {
  with_server(() => {
    stock_the_floor()
    expect send("supervisor", "PLAN line-1 0 polo:50") == "OK 1"
    expect send("line-1", "CART c1") == first_offer
    _ = simulate(
      () => tasks.all(() => send("line-1", "ACCEPT 1"), () => send("supervisor", "ACCEPT 1"))
    )

    cut_power_and_restart()
    expect send("line-1", "ACCEPT 1") == "OK 2"
    expect send("cutting", "PLANS") == "OK 1\nline-1 1 polo:30"
  })
}

// ## Corrections

test "whatever fails, a confirmed correction is kept, and a retry makes it once" {
  with_server(() => {
    expect send("line-1", "REPORT 0 100 polo polo:hem:0:4:15 polo:cuff:0:4:15 tee:hem:0:4:15")
      == "OK 1"
    expect send("cutting", "ADD b1 polo hme 20") == "OK queued"
    expect send("cutting", "CART c1") == "OK none"
    correction = "CORRECT b1 polo:hme:20 polo:hem:20"
    was_corrected = simulate(() => send("supervisor", correction) == "OK queued")

    cut_power_and_restart()
    bundle = send("cutting", "BUNDLE b1")
    expect bundle == "OK polo hem 20 queued"
      or (not was_corrected and bundle == "OK polo hme 20 queued")
    expect send("supervisor", correction) == "OK queued"
    expect send("cutting", "ADD b1 polo hme 20") == "ERR exists"
    expect send("cutting", "ADD b1 polo hem 20") == "OK queued"
    expect send("cutting", "CART c1") == "OK 1 b1 polo hem 20 line-1 c1"
  })
}

test "an offer keeps its slip and its room through corrections and a power cut" {
  with_server(() => {
    slip = "OK 1 b1 polo hem 20 line-1 c1"
    expect send("line-1", "REPORT 0 100 polo polo:hem:0:4:15") == "OK 1"
    expect send("cutting", "ADD b1 polo hem 20") == "OK queued"
    expect send("cutting", "CART c1") == slip
    for label in ["polo:hem:90", "polo:hem:9", "tee:hem:20"] {
      expect send("supervisor", "CORRECT b1 polo:hem:20 {label}") == "ERR offered"
    }

    expect send("supervisor", "CORRECT b1 polo:hem:21 polo:hem:9") == "ERR stale"
    expect send("supervisor", "CORRECT b1 polo:hem:9 polo:hem:20") == "OK offered 1 line-1"
    cut_power_and_restart()
    expect send("cutting", "CART c1") == slip
    expect send("cutting", "STATION line-1") == "OK 1 80 polo"
    expect send("line-1", "REFUSE 1") == "OK"
    expect send("supervisor", "CORRECT b1 polo:hem:20 polo:hem:90") == "OK queued"
  })
}

test "of two corrections from the same values, only one is kept" {
  with_server(() => {
    stock_the_floor()
    expect send("desk", "AUTH {token_of("supervisor")}") == "OK supervisor"
    replies = simulate(
      only: [],
      () => tasks.all(
        () => send("supervisor", "CORRECT b1 polo:collar:20 polo:hem:20"),
        () => send("desk", "CORRECT b1 polo:collar:20 polo:collar:25"),
      ),
    )
    bundle = send("cutting", "BUNDLE b1")
    expect (replies == ("OK queued", "ERR stale") and bundle == "OK polo hem 20 queued")
      or (replies == ("ERR stale", "OK queued") and bundle == "OK polo collar 25 queued")
  })
}

test "a correction that races a handoff is rejected, and the line gets what its slip says" {
  with_server(() => {
    stock_the_floor()
    expect send("line-1", "CART c1") == first_offer
    (corrected, accepted) = simulate(
      only: [],
      () => tasks.all(
        () => send("supervisor", "CORRECT b1 polo:collar:20 polo:collar:25"),
        () => send("line-1", "ACCEPT 1"),
      ),
    )
    expect accepted == "OK 2"
    expect corrected is "ERR offered" | "ERR away"
    expect send("cutting", "BUNDLE b1") == "OK polo collar 20 handed_over 1 line-1"
    expect send("cutting", "STATION line-1") == "OK 2 20 polo"
  })
}

test "a correction that races a free cart is either on its slip or rejected" {
  with_server(() => {
    stock_the_floor()
    (corrected, slip) = simulate(
      only: [],
      () => tasks.all(
        () => send("supervisor", "CORRECT b1 polo:collar:20 polo:collar:21"),
        () => send("cutting", "CART c1"),
      ),
    )
    expect corrected is "OK queued" | "ERR offered"
    pieces = if corrected == "OK queued" { 21 } else { 20 }
    expect slip == "OK 1 b1 polo collar {pieces} line-1 c1"
    expect send("cutting", "CART c1") == slip
    expect send("cutting", "STATION line-1") == "OK 1 {40 - pieces} polo"
  })
}
