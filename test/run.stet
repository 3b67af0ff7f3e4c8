// Runs the built server on real sockets. It's started in an empty folder, with the program's path
// in PROGRAM and a free port in PORT.
import exec
import net
import settings

// Reads until `wanted` has arrived, and returns all that was read.
fn read_until(client: net.Conn, wanted: Str) -> Text {
  var heard = ""
  while not heard.contains(wanted) {
    piece = client.next() else panic("the server hung up before it said: {wanted}")
    heard.add(piece.utf8_lossy())
  }

  heard
}

fn main() {
  program = Env.get("PROGRAM") else panic("PROGRAM isn't set")
  port = settings.port("PORT") else panic("PORT isn't set")
  command = exec.any_program(program, ["--listen", "127.0.0.1:{port}"])
  :started(server) = exec.start(command, exec.Start { output: :pipe, error: :inherit })
    else panic("the server didn't start")
  if Exec.stream(server, :output)?.next() is none { panic("the server didn't start") }

  ann = net.connect("127.0.0.1", port)
  ann.add("ann\n".bytes)
  ann.add("set\n".bytes)
  _ = read_until(ann, "Reads:   MAYOR OPENS BRIDGE")

  if exec.stop(server, :term, 10s) is not :exited(0) { panic("the server didn't stop cleanly") }
}
