// These tests run the real main on a simulated network, disk and clock.
import server/scenarios { checkpoint, close, power_loss, send_sigterm, start, write_bytes }

with scenarios

const callers: List<Text> = ["cutting", "line-1", "line-2", "supervisor"]

fn token_of(caller: Str) -> Text { "the-test-token-of-{caller}" }

fn with_server(scenario: fn()) {
  tokens = callers.map(caller => "{caller}:{token_of(caller)}").join(",")
  scenarios.run(main, settings: ["TOKENS={tokens}", "--listen", "127.0.0.1:8090"], () => {
    connect_everyone()
    scenario()
  })
}

// Gives each caller a new, signed-in connection under its own name.
fn connect_everyone() {
  for caller in callers {
    expect send(caller, "AUTH {token_of(caller)}") == "OK {caller}"
  }
}

fn cut_power_and_restart() {
  power_loss()
  for caller in callers { close(caller) }
  start([])
  connect_everyone()
}

// Sends a request on the named connection, which stays open. The reply is empty if none came.
fn send(connection: Str, request: Str) -> Text {
  write_bytes(connection, "{request}\n", 10s).bytes().utf8_lossy().trim_end()
}

test "a queued bundle survives a power cut" {
  with_server(() => {
    expect send("cutting", "ADD b1 polo collar 20") == "OK queued"
    cut_power_and_restart()
    expect send("cutting", "ADD b1 polo collar 10") == "ERR exists"
    expect send("cutting", "ADD b1 polo collar 20") == "OK queued"
  })
}

test "a caller without a valid token is turned away, and changes nothing" {
  with_server(() => {
    for index, line in ["AUTH guess", "AUTH ", "AUTH", "ADD b1 polo collar 20"] {
      reply = write_bytes("stranger-{index}", "{line}\nADD b1 polo collar 20\n", 10s)
      expect reply.bytes() == "ERR auth\n"
      expect reply.is_closed()
    }

    expect send("cutting", "ADD b1 tee hem 5") == "OK queued"
  })
}

test "a line that isn't a command closes the connection, and the lines after it aren't run" {
  with_server(() => {
    reply = write_bytes("cutting", "HELLO\nADD b1 polo collar 20\n", 1s)
    expect reply.bytes() == "ERR unknown\n"
    expect reply.is_closed()
  })
}

test "a line that's too long closes the connection" {
  with_server(() => {
    reply = write_bytes("cutting", "ADD {"x".repeat(16_384)}\n", 1s)
    expect reply.bytes() == "ERR too_long\n"
    expect reply.is_closed()
  })
}

test "a shutdown doesn't wait for an idle client" {
  with_server(() => {
    expect send("cutting", "ADD b1 polo collar 20") == "OK queued"
    since = checkpoint()
    send_sigterm()
    expect since.exit_codes() == [0]
    expect checkpoint().at - since.at < 1000
  })
}
