// Checks how the built server exits when it can't start. PROGRAM is its path, and PORT a free port.
import exec
import settings

fn exit_code(command: exec.Command) -> Int { exec.run(command, timeout: 30s).code() }

fn main() {
  program = Env.get("PROGRAM") else panic("PROGRAM isn't set")
  port = settings.port("PORT") else panic("PORT isn't set")
  if exit_code(exec.any_program(program, [])) != 2 {
    panic("with no --listen, it should exit with 2")
  }

  command = exec.any_program(program, ["--listen", "127.0.0.1:{port}"])
  :started(server) = exec.start(command, exec.Start { output: :pipe, error: :inherit })
    else panic("the server didn't start")
  if Exec.stream(server, :output)?.next() is none { panic("the server didn't start") }
  if exit_code(command) != 1 { panic("on a port that's taken, it should exit with 1") }
  if exec.stop(server, :term, 10s) is not :exited(0) { panic("the server didn't stop cleanly") }
}
