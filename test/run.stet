// Fills the built server to all of its limits over real sockets, kills it, and checks what's left.
import exec
import net
import settings
import tasks
import server/listener

const stations = 256
const queues = 64
const bundles = 50_000
const carts = 1_000
const callers = 64  // In a rush.
const supervisor_token = "the-test-token-of-supervisor"

data Exchange { request: Text, expected: Text, lines: Int = 0 }

fn token_of(station: Int) -> Text { "the-test-token-of-line-{station}" }

fn start_server(port: net.Port) -> exec.Child {
  program = Env.get("PROGRAM") else panic("PROGRAM isn't set")
  command = exec.any_program(program, ["--listen", "127.0.0.1:{port}"])
  tokens = List.filled_by(stations, station => "line-{station}:{token_of(station)}").join(",")
  options = exec.Start {
    output: :pipe,
    error: :inherit,
    env: [exec.Variable { name: "TOKENS", value: "{tokens},supervisor:{supervisor_token}" }],
  }

  :started(server) = exec.start(command, options) else panic("the server didn't start")
  if Exec.stream(server, :output)?.next() is none { panic("the server didn't start") }
  server
}

fn sign_in(port: net.Port, station: Int) -> net.Conn {
  socket = net.connect("127.0.0.1", port)
  ask(socket, "AUTH {token_of(station)}", "OK line-{station}")
  socket
}

// Returns the reply's first line. If it begins a listing of that many `lines`, they're skipped.
fn send(socket: net.Conn, request: Str, lines: Int = 0) -> Text {
  var connection = listener.wrap_outgoing(socket.id(), 60s)
  connection.send("{request}\n")
  reply = connection.read_line(1_000).utf8_lossy()
  if reply == "OK {lines}" {
    for _ in 0..lines { _ = connection.read_line(1_000) }
  }

  reply
}

// Panics unless the reply begins with the words in `expected`.
fn ask(socket: net.Conn, request: Str, expected: Str, lines: Int = 0) {
  reply = send(socket, request, lines)
  if not "{reply} ".starts_with("{expected} ") { panic("{request}: got {reply}, not {expected}") }
}

fn time_request(socket: net.Conn, request: Str, expected: Str, lines: Int = 0) {
  started = Clock.monotonic()
  ask(socket, request, expected, lines)
  Console.print("{request}: {(Clock.monotonic() - started).ms()} ms")
}

fn add_bundles(clients: [net.Conn], first: Int, end: Int, pieces: Int) {
  _ = tasks.map_index(stations, station => {
    for number in first + station..end by stations {
      ask(clients[station], "ADD b{number} polo seam-{number % queues} {pieces}", "OK queued")
    }
  })
}

// Most of the bundles fit nowhere, so each choice has to look at all of them. The one piece that
// each station holds is what keeps them out.
fn fill(clients: [net.Conn]) {
  report =
    List.filled_by(queues, number => "polo:seam-{number}:{Int(number == 0)}:1000:1440").join(" ")
  for client in clients { ask(client, "REPORT 0 10000 polo {report}", "OK 1") }

  add_bundles(clients, 0, carts + 1, pieces: 1)
  for cart in 1..=carts { ask(clients[0], "CART c{cart}", "OK {cart}") }
  add_bundles(clients, carts + 1, bundles, pieces: 10_000)
  ask(clients[0], "ADD extra polo seam-0 1", "ERR limit")
  ask(clients[0], "CART extra", "ERR limit")
}

// Gives each station the longest plan that there can be, of a style that isn't queued.
fn set_plans(supervisor: net.Conn) {
  steps = " {"x".repeat(40)}:10000000".repeat(16)
  for station in 0..stations { ask(supervisor, "PLAN line-{station} 0{steps}", "OK 1") }
}

fn correct_bundles(supervisor: net.Conn) {
  reply = send(supervisor, "CART c2")
  [_, _, ticket, _, operation, _, _, _] = reply.words().list()[..] else panic("c2 has an offer")
  time_request(supervisor, "CORRECT {ticket} polo:{operation}:1 tee:hem:1", "ERR offered")
  time_request(supervisor, "CORRECT b49999 polo:seam-15:10000 tee:hem:20", "OK queued")
}

// One of each request that doesn't read every queue. None of them changes the other replies.
const quick_requests: List<Exchange> = [
  Exchange { request: "ACCEPT 1", expected: "OK 2" },
  Exchange { request: "ADD b0 tee hem 1", expected: "ERR exists" },
  Exchange { request: "REPORT 0 0 -", expected: "ERR stale" },
  Exchange { request: "REFUSE 2000", expected: "ERR missing" },
  Exchange { request: "RETURN 2000 hem", expected: "ERR missing" },
  Exchange { request: "BUNDLE extra", expected: "ERR missing" },
  Exchange { request: "STATION line-0", expected: "OK 2" },
  Exchange { request: "OFFERS extra", expected: "ERR missing" },
  Exchange { request: "HANDOFFS 0", expected: "OK 1", lines: 1 },
  Exchange { request: "PLAN line-0 0", expected: "ERR not_yours" },
  Exchange { request: "CORRECT b0 tee:hem:1 tee:hem:2", expected: "ERR not_yours" },
  Exchange { request: "PLANS", expected: "OK 0" },
]

// Sends the quick requests just after many callers have sent a slow one. Each has to be answered
// before half of those are, however fast the machine is. The first clients send the quick ones.
fn rush(clients: [net.Conn], slow: Exchange) {
  finished = tasks.map_index(callers + quick_requests.size, station => {
    if station < quick_requests.size { _ = tasks.sleep(20ms) }
    exchange = quick_requests.get(station) else slow
    ask(clients[station], exchange.request, exchange.expected, exchange.lines)
    Clock.monotonic()
  })

  for index, quick in quick_requests {
    ahead = finished.last_items(callers).count(time => time < finished[index])
    if ahead >= callers / 2 {
      panic("{quick.request} waited for {ahead} of {slow.request}")
    }
  }
}

fn main() {
  port = settings.port("PORT") else panic("PORT isn't set")
  server = start_server(port)
  var clients = List<net.Conn>()
  for station in 0..stations { clients.push(sign_in(port, station)) }
  fill(clients)

  time_request(clients[0], "ACCEPT 1", "OK 2")
  time_request(clients[0], "CART c1", "OK 1001")
  stuck = queues + stations
  time_request(clients[0], "BOTTLENECKS", "OK {stuck}", lines: stuck)
  rush(clients, Exchange { request: "BOTTLENECKS", expected: "OK {stuck}", lines: stuck })
  rush(clients, Exchange { request: "CART extra", expected: "OK none" })

  supervisor = net.connect("127.0.0.1", port)
  ask(supervisor, "AUTH {supervisor_token}", "OK supervisor")
  set_plans(supervisor)
  time_request(supervisor, "CART extra", "OK none")
  time_request(supervisor, "BOTTLENECKS", "OK {stuck + stations}", lines: stuck + stations)
  correct_bundles(supervisor)
  _ = exec.stop(server, :kill, 10s)

  restarted = start_server(port)
  client = sign_in(port, 0)
  ask(client, "HANDOFFS 0", "OK 1", lines: 1)
  time_request(client, "PLANS", "OK {stations}", lines: stations)
  ask(client, "CART c1", "OK 1001")
  ask(client, "BUNDLE b49999", "OK tee hem 20 queued")
  ask(client, "ADD extra polo seam-0 1", "OK queued")
  ask(client, "RETURN 1 hem", "ERR limit")
  ask(sign_in(port, 1), "RETURN 1 hem", "ERR not_yours")
  if exec.stop(restarted, :term, 10s) is not :exited(0) { panic("the server didn't stop cleanly") }
}
