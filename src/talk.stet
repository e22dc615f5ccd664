// Handles one connection. A write gets its reply only once it's on disk.
import error
import net
import semaphore
import tasks
import server/auth_throttle
import server/config
import server/listener
import server/rules
import server/store
import ./commands
import ./names { Name }
import ./policy { Policy }
import ./protocol
import ./queries
import ./rejection { Rejection }
import ./state { database }

const max_line_size = 16_384

pub const options: listener.Options = listener.Options {
  idle_timeout: 15m,
  request_read_timeout: 30s,
  shutdown_timeout: 4s,
}

// A report of bottlenecks copies every queue, so they take turns to limit the memory that they use.
pub shared port BottleneckReports = semaphore.Semaphore

// CART reads every queue too, and inside its change. Carts take turns before they get in line for
// the store, so that another write waits for at most one of them.
pub shared port FreeCarts = semaphore.Semaphore

pub fn handle_connection(
  edit connection: listener.Connection,
  tokens: config.Tokens,
  policy: Policy,
) {
  // Every request runs under the name that this connection's token belongs to.
  claim before respond(name, _, limits) {
    limits == policy and any auth_throttle.verify_token_text(_, _, _) returned outcome {
      outcome is :valid(owner) and owner == name
    }
  }

  claim auth_throttle.verify_token_text.calls.size <= 1

  caller = sign_in(edit connection, tokens) else return connection.send("ERR auth\n")
  connection.send("OK {caller}\n")
  loop {
    connection.mark_idle()  // A shutdown doesn't wait for a connection that is between requests.
    line = connection.read_line(max_line_size)
    connection.flush()  // Otherwise the last reply could be held back until this one is ready.
    reply = respond(caller, line, policy) catch e {
      match e {
        // The client may be speaking another protocol, so its later lines mustn't run as commands.
        Rejection(:unknown) => return connection.send("ERR unknown\n")
        Rejection(reason) => "ERR {reason.name}"
        tasks.CancelReason(_) => fail listener.EndReason.aborted
        error.Error(failure) => {
          Log.line("the store failed: {failure}")
          return connection.send("ERR down\n")
        }
      }
    }

    connection.send("{reply}\n")
  }
}

// Reads the connection's first line, and returns the name that its token belongs to.
fn sign_in(edit connection: listener.Connection, tokens: config.Tokens) -> Name? {
  connection.mark_idle()
  line = connection.read_line(max_line_size)
  token = try protocol.parse_sign_in(line)
  match auth_throttle.verify_token_text(connection.socket, token, tokens) {
    :valid(name) => some(Name.of(name) else panic("main has checked the names in TOKENS"))
    :invalid | :try_later => none
  }
}

fn respond(caller: Name, line: [u8], policy: Policy) -> Text {
  claim before commands.run(_, name, command, limits, _) {
    name == caller
      and limits == policy
      and protocol.parse(line) returns :command(parsed)
      and identical(parsed, command)
  }

  match protocol.parse(line) {
    :query(:bottlenecks) =>
      semaphore.with_permit(BottleneckReports, () => look_up(:bottlenecks, policy))
    :query(query) => look_up(query, policy)
    :command(command) if command is :cart(_) =>
      semaphore.with_permit(FreeCarts, () => save(caller, command, policy))
    :command(command) => save(caller, command, policy)
  }
}

fn save(caller: Name, command: protocol.Command, policy: Policy) -> Text {
  database.change(
    rules.no_caller(),
    (state, tx) => commands.run(edit state, caller, command, policy, tx.now),
  )
}

fn look_up(query: protocol.Query, policy: Policy) -> Text {
  now = Clock.now()
  store.read_state(database.state(), state => queries.run(state, query, policy, now))
}

pub fn send_goodbye(socket: net.Conn, reason: listener.EndReason) {
  match reason {
    :full => _ = Net.write(socket, "ERR busy\n")
    :too_long => _ = Net.write(socket, "ERR too_long\n")
    :draining | :idle | :stopped(_) | :closed | :aborted => {}
  }
}
