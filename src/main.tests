// The scenes in src/scenes/ run the real main on a simulated network and clock, so a wait takes no
// time and a race can be repeated. This is how they start it, talk to it and set the stage.
import server/scenarios { checkpoint, close, wait, write_bytes }

pub fn with_server(scenario: fn()) {
  scenarios.run(main, settings: ["--listen", "127.0.0.1:8090"], scenario)
}

// Sends text on the named connection, which stays open, and returns the reply.
pub fn send(connection: Str, text: Str) -> Text {
  write_bytes(connection, text, 200ms).bytes().utf8_lossy()
}

pub fn receive(connection: Str) -> Text { send(connection, "") }

// Connects a player under the connection's name.
pub fn join(name: Str) -> Text { send(name, "{name}\n") }

// Five people clock in, and have read all the news of it.
pub fn join_five() {
  names = ["ann", "bob", "cy", "di", "ed"]
  for name in names { _ = join(name) }
  for name in names { _ = receive(name) }
}

// Headlines are dealt at random, so this player comes and goes until theirs has a B in it.
pub fn join_needing_b(name: Str) {
  loop {
    headline = join(name).cut_text("hands you a headline: ").1 else panic("{name} got no headline")
    if headline.lines()[0].has('B') { return }
    _ = send(name, "quit\n")
    close(name)
  }
}

// This player spikes until they've set a line that's short of just the B.
pub fn set_all_but_b(name: Str) {
  while not send(name, "spike\nset\n").contains("The machine is out of B. ") {}
}

// Ann has set MAYOR OPENS BRIDGE, and Bob all of BAKER WINS GOLD CUP but its B. Neither has any
// news left to read.
pub fn bridge_and_baker() {
  _ = send("ann", "ann\nset\n")
  _ = join("bob")
  while not send("bob", "spike\nset\n").contains("Reads:   _AKER WINS GOLD CUP") {
    _ = send("ann", "set\n")  // She keeps playing, however long he takes.
  }

  _ = receive("ann")
}

pub fn bob_pinches_anns_b() {
  _ = send("ann", "ann\nplain\nset\n")
  join_needing_b("bob")
  expect send("bob", "set\npinch B\n").contains("You palm Ann's B.")
}

// Lets time pass while these players type `set` every 20 seconds. Returns all that they heard.
pub fn keep_playing(names: [Str], time: Duration) -> Text {
  end = checkpoint().at + time.ms()
  var heard = ""
  while checkpoint().at < end {
    for name in names { heard.add(send(name, "set\n")) }
    wait(min(20s, Duration.from_ms(end - checkpoint().at)))
  }

  heard
}

// Has a player cast their line, and returns its panel as they saw it stamped.
pub fn cast_panel(name: Str) -> Text {
  _ = send(name, "set\npull\n")
  wait(7s)
  announcement = receive(name).cut_text("KA-CHUNK!").1 else panic("nothing was cast")
  rows = announcement.cut('\n').1 else panic("the cast had no panel")
  rows.cut_text("\n\n").0 + "\n"
}
