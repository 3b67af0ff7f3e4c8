// Clocking in and out, what a connection may send, and who is dropped.
import sim
import tasks
import server/scenarios { Reply, checkpoint, close, send_sigterm, wait, write_bytes }
import ../machine { font }
import ../main { join, keep_playing, look, receive, send, with_server }
import ../wording

data Spelling { capitals: [Bool; 4], is_padded: Bool, is_exclaimed: Bool, has_return: Bool }

fn Spelling.of_word(self, word: Str) -> Text {
  var line: Text = if @is_padded { " \t" } else { "" }
  for at, letter in word.bytes {
    line.push(if @capitals[at] { letter.upper_ascii() } else { letter })
  }

  if @is_exclaimed { line.push('!') }
  if @is_padded { line.push(' ') }
  line + if @has_return { "\r\n" } else { "\n" }
}

// Ann's connection is choked with replies that she hasn't read, while these visitors come and go.
// Each of them leaves two messages in her outbox. Returns what she then reads.
fn fall_behind(visitors: Int) -> Reply {
  _ = send("ann", "ann\nset\n")
  _ = join("bob")
  _ = receive("ann")
  _ = write_bytes("ann", "help\n".repeat(400), 0s)
  for number in 1..=visitors {
    _ = write_bytes("visitor", "v{number}\nquit\n", 10ms)
    close("visitor")
    _ = write_bytes("bob", "", 1ms)
  }

  write_bytes("ann", "", 5s)
}

fn comings_and_goings(heard: Reply) -> List<Text> {
  heard.bytes().utf8_lossy().lines().filter(line => line.starts_with("V")).map(line => copy line)
}

fn visits(visitors: Int) -> List<Text> {
  List.filled_by(visitors * 2, at => if at % 2 == 0 {
    "V{at / 2 + 1} clocks in."
  } else {
    "V{at / 2 + 1} clocks out, and tips a line back into the machine."
  })
}

// ---- Names ----

test "a name has to be tidy and free, and a dropped connection frees it" with scenarios {
  with_server(() => {
    _ = join("ann")
    expect send("other", "Mr. X\n").contains("A name is a letter")
    expect send("other", "ANN\n").contains("The name Ann is taken.")
    expect send("other", "pip\n").contains("The name Pip is taken.")
    close("ann")
    _ = receive("other")
    expect not send("other", "ANN\n").contains("is taken")
  })
}

test "of those who ask for one name at once, just one gets it" with scenarios {
  with_server(() => {
    replies = simulate(only: [], () => tasks.map_index(3, i => send("client-{i}", "ann\n")))
    expect replies.count(reply => reply.contains("is taken")) == 2
  })
}

test "a caller can ask for help and quit without clocking in" with scenarios {
  with_server(() => {
    _ = join("ann")
    _ = receive("caller")
    expect send("caller", "HELP\n") == wording.help + "What's your name?\n"
    goodbye = write_bytes("caller", " Quit \n", 200ms)
    expect goodbye.bytes().utf8_lossy() == "You hang up your apron.\n" and goodbye.is_closed()
    expect receive("ann") == ""
    expect look("ann").names().has("Pip")
  })
}

test "however a player can spell help and quit, so can a caller with no name" (spelling: Spelling)
    with scenarios {
  with_server(() => {
    _ = join("ann")
    _ = receive("caller")
    (help, quit) = (spelling.of_word("help"), spelling.of_word("quit"))
    expect send("caller", help) == send("ann", help) + "What's your name?\n"

    // Ann's replies would also hold any news of the caller.
    goodbye = write_bytes("caller", quit, 200ms)
    expect goodbye.is_closed() and goodbye.bytes().utf8_lossy() == send("ann", quit)
    expect send("other", help + "helper\n").contains("Morning, Helper.")
  })
}

test "bytes that aren't text are neither a name nor a command, and look is a name" with scenarios {
  with_server(() => {
    _ = receive("caller")
    expect write_bytes("caller", [0xFF, 0xFE, '\n'], 200ms).bytes().utf8_lossy()
      == "A name is a letter, then letters or digits, 12 at most.\n"
    expect send("caller", "look\n").starts_with("Morning, Look.")
    reply = write_bytes("caller", concat(["set", [0xFF, '\n']]), 200ms)
    expect reply.bytes().utf8_lossy() == "Can't hear you over the machine. Type: help\n"
    expect not reply.is_closed()
    expect look("caller").row("Look").shows == "_____ _____ ______"
  })
}

// ---- Leaving ----

test "the room hears who comes and goes" with scenarios {
  with_server(() => {
    expect join("ann").contains("What's your name?")
    _ = join("bob")
    expect receive("ann").contains("Bob clocks in.")

    expect write_bytes("bob", "quit\r\n", 1s).is_closed()
    expect receive("ann").contains("Bob clocks out")
  })
}

test "a player's letters go back in the machine, however they leave" with scenarios {
  with_server(() => {
    _ = send("ann", "ann\nset\n")
    _ = join("bob")
    expect send("bob", "Who took my B?\n").contains("Ann has 1 in MAYOR OPENS BRIDGE.")
    match each("quit", "drop", "babble") {
      "quit" => _ = send("ann", "quit\n")
      "drop" => close("ann")
      else => _ = send("ann", "x".repeat(300))
    }

    expect receive("bob").contains("Ann clocks out")
    expect send("bob", "who B\n") == "B? The machine has 1.\n"
  })
}

test "the whole font comes back when everyone pinches, pulls and leaves at once" with scenarios {
  with_server(() => {
    names = ["ann", "bob", "cy", "di"]
    for name in names { _ = send(name, "{name}\nset\n") }
    _ = join("watcher")
    grab = "BEARSTONMG".bytes.map(letter => "pinch {Char(letter)}\n").join("")
    simulate(only: [], () => {
      _ = tasks.map(names, name => {
        _ = send(name, grab + "pull\n")

        // They go just before their line is cast, or just after.
        wait(5s + 500ms * Sim.below(10))
        match name {
          "ann" => _ = send(name, "set\n" + grab + "quit\n")
          "bob" => _ = send(name, "set\n" + "x".repeat(300))
          "cy" => {
            _ = write_bytes(name, "set\n" + grab, 0s)
            close(name)
          }
          else => _ = write_bytes(name, "set\n" + "help\n".repeat(400), 0s)  // She never reads it.
        }
      })
    })

    wait(90s)
    heard = receive("watcher")
    expect heard.contains("hauls on the lever")
    expect heard.count("clocks out") == 4

    // The apprentice has come by now, so two newcomers send him out.
    for name in ["ed", "flo"] { _ = join(name) }
    expect look("watcher").spares.bytes == font
  })
}

test "a shutdown doesn't wait for an idle player" with scenarios {
  with_server(() => {
    _ = join("ann")
    since = checkpoint()
    send_sigterm()
    expect since.exit_codes() == [0]
    expect checkpoint().at - since.at < 1000
    expect receive("ann").contains("The whistle blows.")
  })
}

// ---- Who is dropped ----

test "nonsense is forgiven, but an overlong line ends the connection" with scenarios {
  with_server(() => {
    _ = join("ann")
    expect send("ann", "dance\n").starts_with("Can't hear you")
    expect send("ann", "x".repeat(300) + "\n").contains("too long for the machine")
  })
}

test "a line may have 256 bytes, and no more" with scenarios {
  with_server(() => {
    _ = join("ann")
    expect send("ann", "who B".pad_end(256) + "\n") == "B? The machine has 1.\n"
    expect send("ann", "who B".pad_end(257) + "\n").contains("too long for the machine")
  })
}

test "a player may only watch, but a caller with no name has five minutes" with scenarios {
  with_server(() => {
    _ = send("ann", "ann\nset\nwho ")            // She's called away in the middle of a line.
    for name in ["di", "ed"] { _ = join(name) }  // These two keep the apprentice off Ann's line.
    expect receive("nobody").contains("What's your name?")
    _ = keep_playing(["di", "ed"], 299s)
    expect not write_bytes("nobody", "", 200ms).is_closed()
    wait(2s)
    expect write_bytes("nobody", "", 200ms).is_closed()

    _ = keep_playing(["di", "ed"], 3h)
    expect receive("ann")
      == "Di clocks in.\nPip is sent out for buns, and made to empty his pockets first.\nEd clocks in.\n"
    expect send("ann", "B\n") == "B? You have 1 in MAYOR OPENS BRIDGE. The machine has none.\n"
    _ = join("cy")
    expect receive("ann").starts_with("Cy clocks in.\n")
  })
}

test "a player who stops reading holds nobody up, and is dropped in the end" with scenarios {
  with_server(() => {
    _ = send("ann", "ann\nset\n")
    _ = join("bob")
    var heard = ""
    for _ in 0..30 {
      heard.add(send("bob", "set\npull\n"))
      wait(8s)  // Pip may be ahead of him at the lever, which adds a second.
    }

    heard.add(receive("bob"))
    expect heard.count("KA-CHUNK! Bob casts") == 30
    expect heard.contains("Ann clocks out")
  })
}

test "a player who is 1,000 messages behind misses none of them" with scenarios {
  with_server(() => {
    heard = fall_behind(500)
    expect comings_and_goings(heard) == visits(500)
    expect not heard.is_closed()
  })
}

test "a player who would miss a message is told so, and leaves the room" with scenarios {
  with_server(() => {
    heard = fall_behind(501)
    expect comings_and_goings(heard) == visits(500)
    expect heard.bytes().ends_with("You've fallen too far behind.\n") and heard.is_closed()
    expect receive("bob").contains("Ann clocks out")
    expect send("bob", "who B\n") == "B? The machine has 1.\n"
  })
}
