// Runs the built server on real sockets, with a full room. It's started in an empty folder, with
// the program's path in PROGRAM and a free port in PORT.
import exec
import net
import settings

// Reads until `wanted` has arrived, and returns all that was read.
fn read_until(client: net.Conn, wanted: Str) -> Text {
  var heard = ""
  while not heard.contains(wanted) {
    piece = client.next() else panic("the server hung up before it said: {wanted}")
    heard.add(piece.utf8_lossy())
  }

  heard
}

fn main() {
  program = Env.get("PROGRAM") else panic("PROGRAM isn't set")
  port = settings.port("PORT") else panic("PORT isn't set")
  command = exec.any_program(program, ["--listen", "127.0.0.1:{port}"])
  :started(server) = exec.start(command, exec.Start { output: :pipe, error: :inherit })
    else panic("the server didn't start")
  if Exec.stream(server, :output)?.next() is none { panic("the server didn't start") }

  ann = net.connect("127.0.0.1", port)
  ann.add("ann\n".bytes)
  ann.add("set\n".bytes)
  _ = read_until(ann, "Reads:   MAYOR OPENS BRIDGE")

  // Fill the room. Two more set a line, the rest wait, and the next to knock is turned away.
  var crowd = List<net.Conn>()
  for number in 2..=250 {
    player = net.connect("127.0.0.1", port)
    player.add("p{number}\nset\n".bytes)
    _ = read_until(player, if number <= 3 { "Clatter" } else { "No. {number - 3} on the bench" })
    crowd.push(player)
  }

  _ = read_until(net.connect("127.0.0.1", port), "packed to the door")

  // Everyone grabs at the one B while Ann's lever is down, and everyone sees her line cast.
  ann.add("pull\n".bytes)
  _ = read_until(ann, "You haul on the lever.")
  for player in crowd { player.add("pinch B\nlook\n".bytes) }
  for player in crowd { _ = read_until(player, "who took the B.") }

  // Everyone stands up and sits down again, which moves the whole bench each time.
  for player in crowd { player.add("stand\nsit\nwho Z\n".bytes) }
  for player in crowd { _ = read_until(player, "Z? ") }
  ann.add("look\n".bytes)
  seen = read_until(ann, "In the machine: ")
  if seen.count(" (bench ") != 247 { panic("the bench has the wrong number of people") }

  // Everyone spikes again and again, which works for the two on the stools beside Ann's.
  for player in crowd { player.add(("spike\n".repeat(50) + "who Q\n").bytes) }
  var spikes = 0
  for player in crowd { spikes += read_until(player, "Q? ").count("You spike ") }
  if spikes != 100 { panic("the wrong number of headlines were spiked") }

  // The longest line that's allowed, and then a burst of the largest replies.
  ann.add(("cloth".pad_end(256) + "\n" + "cloth\n".repeat(200) + "quit\n").bytes)
  heard = read_until(ann, "You hang up your apron.")
  if heard.count("That's up to No. 1 of 1.") != 201 { panic("some of the cloth went missing") }

  if exec.stop(server, :term, 10s) is not :exited(0) { panic("the server didn't stop cleanly") }
}
