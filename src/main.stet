// A transfer station that routes garment bundles to sewing lines. README.md has its protocol.
import cli
import net
import semaphore
import system
import tasks
import server/config
import server/listener
import server/saved_state
import server/saved_state_disk
import ./names { Name }
import ./policy { Policy }
import ./state { database }
import ./talk

// The claims in talk and on `commands.run` would miss a change that was made anywhere else.
claim never uses saved_state.Database.change except [talk.respond]
claim never uses talk.respond except [talk.handle_connection]

data Options is cli.Cli {
  listen: net.Address,  // where stations connect
  policy: Policy,
}

fn read_tokens() -> config.Tokens {
  tokens = config.tokens_from_env("TOKENS")
  for name in tokens.names() {
    if Name.of(name) is none {
      fail config.exit_error(2, "TOKENS has an invalid name: {name}")
    }
  }

  tokens
}

fn serve(address: net.Address, tokens: config.Tokens, policy: Policy) {
  has_listened = listener.serve(
    address.host,
    address.port,
    talk.options,
    port => Console.line("listening on {address.line_with_port(port)}"),
    connection => talk.handle_connection(edit connection, tokens, policy),
    talk.send_goodbye,
  )
  if not has_listened { tasks.quit(1) }
}

fn main() {
  system.private_file_modes()  // so that this machine's other users can't read what it saves
  options = cli.read<Options>("sewing-node")
  tokens = read_tokens()
  with saved_state.Store = saved_state_disk.open(database),
      talk.BottleneckReports = semaphore.Semaphore.new(1),
      talk.FreeCarts = semaphore.Semaphore.new(1) {
    database.upkeep().run(() => serve(options.listen, tokens, options.policy))
  }
}
