// Checks that the built server refuses to start with a setting that's wrong.
import exec
import io
import settings

const token = "the-test-token-of-line-1"

// Panics unless the server exits with 2, gives the reason, and makes no data folder.
fn check_refuses(variables: List<exec.Variable>, reason: Str) {
  program = Env.get("PROGRAM") else panic("PROGRAM isn't set")
  port = settings.port("PORT") else panic("PORT isn't set")
  command = exec.any_program(program, ["--listen", "127.0.0.1:{port}"])
  env = variables + [exec.Variable { name: "DATA", value: "no-such-folder" }]
  ended = exec.run(command, exec.Start { env }, timeout: 60s)
  message = ended.error.utf8_lossy()
  if ended.code() != 2 or not message.contains(reason) {
    panic("got {ended.code()} and {message}, not 2 and {reason}")
  }

  if io.exists("no-such-folder") { panic("the server made a data folder") }
}

fn main() {
  check_refuses(
    [
      exec.Variable { name: "TOKENS", value: "line-1:{token}" },
      exec.Variable { name: "DATA_THERE", value: "1" },
    ],
    "DATA_THERE",
  )
  check_refuses([exec.Variable { name: "TOKENS", value: "a+b:{token}" }], "invalid name")
}
