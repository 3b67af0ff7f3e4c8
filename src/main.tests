// The scenes in src/scenes/ run the real main on a simulated network and clock, so a wait takes no
// time and a race can be repeated. This is how they start it, talk to it and set the stage.
import server/scenarios { checkpoint, wait, write_bytes }
import ./scenes/replies { Look, headline_dealt }

pub fn with_server(scenario: fn()) {
  scenarios.run(main, settings: ["--listen", "127.0.0.1:8090"], scenario)
}

// Sends text on the named connection, which stays open, and returns the reply if it begins in time.
pub fn send(connection: Str, text: Str, patience: Duration = 200ms) -> Text {
  write_bytes(connection, text, patience).bytes().utf8_lossy()
}

pub fn receive(connection: Str) -> Text { send(connection, "") }

// Any news that was waiting is passed over.
pub fn look(name: Str) -> Look { Look(send(name, "look\n")) }

// Connects a player under the connection's name.
pub fn join(name: Str) -> Text { send(name, "{name}\n") }

// Five people clock in, and have read all the news of it.
pub fn join_five() {
  names = ["ann", "bob", "cy", "di", "ed"]
  for name in names { _ = join(name) }
  for name in names { _ = receive(name) }
}

// Headlines are dealt at random, so this player spikes until they're handed one that will do.
pub fn spike_until(name: Str, will_do: fn(Str) -> Bool) {
  while not will_do(headline_dealt(send(name, "spike\n"))) {}
}

pub fn join_needing_b(name: Str) {
  _ = join(name)
  spike_until(name, headline => headline.has('B'))
}

// Ann has set MAYOR OPENS BRIDGE, and Bob all of BAKER WINS GOLD CUP but its B. Neither has any
// news left to read.
pub fn bridge_and_baker() {
  _ = send("ann", "ann\nset\n")
  _ = join("bob")
  spike_until("bob", headline => headline == "BAKER WINS GOLD CUP")
  expect send("bob", "set\n").contains("The machine is out of B. ")
  _ = receive("ann")
}

pub fn bob_pinches_anns_b() {
  bridge_and_baker()
  _ = send("ann", "plain\n")
  expect send("bob", "pinch B\n").contains("You palm Ann's B.")
}

// Lets time pass while these players type `set` every 20 seconds. Returns all that they heard.
pub fn keep_playing(names: [Str], time: Duration) -> Text {
  end = checkpoint().at + time.ms()
  var heard = ""
  while checkpoint().at < end {
    for name in names { heard.add(send(name, "set\n")) }
    wait(min(20s, Duration.from_ms(end - checkpoint().at)))
  }

  heard
}

// Has a player cast their line, and returns its panel as they saw it stamped.
pub fn cast_panel(name: Str) -> Text {
  _ = send(name, "set\npull\n")
  wait(7s)
  announcement = receive(name).cut_text("KA-CHUNK!").1 else panic("nothing was cast")
  rows = announcement.cut('\n').1 else panic("the cast had no panel")
  rows.cut_text("\n\n").0 + "\n"
}
