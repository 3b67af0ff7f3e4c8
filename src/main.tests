// These tests run the real main on a simulated network and clock, so a wait takes no time and a
// race can be repeated.
import sim
import tasks
import server/scenarios {
  Reply, checkpoint, close, send_sigterm, wait, write_bytes, write_bytes_until,
}
import ./machine { font, letters_of }
import ./wording

fn with_server(scenario: fn()) {
  scenarios.run(main, settings: ["--listen", "127.0.0.1:8090"], scenario)
}

// Sends text on the named connection, which stays open, and returns the reply.
fn send(connection: Str, text: Str) -> Text {
  write_bytes(connection, text, 200ms).bytes().utf8_lossy()
}

fn receive(connection: Str) -> Text { send(connection, "") }

// Connects a player under the connection's name.
fn join(name: Str) -> Text { send(name, "{name}\n") }

// Headlines are dealt at random, so this player comes and goes until theirs has a B in it.
fn join_needing_b(name: Str) {
  loop {
    headline = join(name).cut_text("hands you a headline: ").1 else panic("{name} got no headline")
    if headline.lines()[0].has('B') { return }
    _ = send(name, "quit\n")
    close(name)
  }
}

// Lets time pass while these players type `set` every 20 seconds. Returns all that they heard.
fn keep_playing(names: [Str], time: Duration) -> Text {
  end = checkpoint().at + time.ms()
  var heard = ""
  while checkpoint().at < end {
    for name in names { heard.add(send(name, "set\n")) }
    wait(min(20s, Duration.from_ms(end - checkpoint().at)))
  }

  heard
}

test "the room hears who comes and goes" with scenarios {
  with_server(() => {
    expect join("ann").contains("What's your name?")
    _ = join("bob")
    expect receive("ann").contains("Bob clocks in.")

    expect write_bytes("bob", "quit\r\n", 1s).is_closed()
    expect receive("ann").contains("Bob clocks out")
  })
}

test "a name has to be tidy and free, and a dropped connection frees it" with scenarios {
  with_server(() => {
    _ = join("ann")
    expect send("other", "Mr. X\n").contains("A name is a letter")
    expect send("other", "ANN\n").contains("The name Ann is taken.")
    expect send("other", "pip\n").contains("The name Pip is taken.")
    close("ann")
    _ = receive("other")
    expect not send("other", "ANN\n").contains("is taken")
  })
}

test "a caller can ask for help and quit without clocking in" with scenarios {
  with_server(() => {
    _ = join("ann")
    _ = receive("caller")
    expect send("caller", "HELP\n") == wording.help + "What's your name?\n"
    goodbye = write_bytes("caller", " Quit \n", 200ms)
    expect goodbye.bytes().utf8_lossy() == "You hang up your apron.\n" and goodbye.is_closed()
    expect receive("ann") == ""
    expect send("ann", "look\n").contains("  Pip ")
  })
}

data Spelling { capitals: [Bool; 4], is_padded: Bool, is_exclaimed: Bool, has_return: Bool }

fn Spelling.of_word(self, word: Str) -> Text {
  var line: Text = if @is_padded { " \t" } else { "" }
  for at, letter in word.bytes {
    line.push(if @capitals[at] { letter.upper_ascii() } else { letter })
  }

  if @is_exclaimed { line.push('!') }
  if @is_padded { line.push(' ') }
  line + if @has_return { "\r\n" } else { "\n" }
}

test "however a player can spell help and quit, so can a caller with no name" (spelling: Spelling)
    with scenarios {
  with_server(() => {
    _ = join("ann")
    _ = receive("caller")
    (help, quit) = (spelling.of_word("help"), spelling.of_word("quit"))
    expect send("caller", help) == send("ann", help) + "What's your name?\n"

    // Ann's replies would also hold any news of the caller.
    goodbye = write_bytes("caller", quit, 200ms)
    expect goodbye.is_closed() and goodbye.bytes().utf8_lossy() == send("ann", quit)
    expect send("other", help + "helper\n").contains("Morning, Helper.")
  })
}

test "of those who ask for one name at once, just one gets it" with scenarios {
  with_server(() => {
    replies = simulate(only: [], () => tasks.map_index(3, i => send("client-{i}", "ann\n")))
    expect replies.count(reply => reply.contains("is taken")) == 2
  })
}

test "nonsense is forgiven, but an overlong line ends the connection" with scenarios {
  with_server(() => {
    _ = join("ann")
    expect send("ann", "dance\n").starts_with("Can't hear you")
    expect send("ann", "x".repeat(300) + "\n").contains("too long for the machine")
  })
}

test "a shutdown doesn't wait for an idle player" with scenarios {
  with_server(() => {
    _ = join("ann")
    since = checkpoint()
    send_sigterm()
    expect since.exit_codes() == [0]
    expect checkpoint().at - since.at < 1000
    expect receive("ann").contains("The whistle blows.")
  })
}

test "a player is handed a headline, and sets it" with scenarios {
  with_server(() => {
    expect join("ann").contains("The editor hands you a headline: MAYOR OPENS BRIDGE")
    expect send("ann", "look\n").contains("Reads:   _____ _____ ______")
    expect send("ann", "set\n").contains("Reads:   MAYOR OPENS BRIDGE")
    expect send("ann", "who B\n") == "B? You have 1 in MAYOR OPENS BRIDGE. The machine has none.\n"
  })
}

test "a player's letters go back in the machine, however they leave" with scenarios {
  with_server(() => {
    _ = send("ann", "ann\nset\n")
    _ = join("bob")
    expect send("bob", "Who took my B?\n").contains("Ann has 1 in MAYOR OPENS BRIDGE.")
    match each("quit", "drop", "babble") {
      "quit" => _ = send("ann", "quit\n")
      "drop" => close("ann")
      else => _ = send("ann", "x".repeat(300))
    }

    expect receive("bob").contains("Ann clocks out")
    expect send("bob", "who B\n") == "B? The machine has 1.\n"
  })
}

test "the whole room learns who took the B" with scenarios {
  with_server(() => {
    _ = send("ann", "ann\nset\n")
    _ = join("cy")
    join_needing_b("bob")
    _ = send("ann", "pull\n")
    expect receive("bob").contains("Ann hauls on the lever! In 6 seconds: MAYOR OPENS BRIDGE")
    expect send("bob", "pinch b\n").contains("You palm Ann's B. That leaves: MAYOR OPENS FRIDGE")
    expect receive("ann").contains("Who took your B?")
    wait(6s)
    for name in ["ann", "bob", "cy"] {
      heard = receive(name)
      expect heard.contains("Ann casts: MAYOR OPENS FRIDGE")
      expect heard.contains("Blame Bob, who took the B.")
    }
  })
}

test "of those who grab one B at once, just one ends up with it" with scenarios {
  with_server(() => {
    _ = send("ann", "ann\nset\n")
    thieves = ["bob", "cy", "di"]
    for name in thieves[..2] { join_needing_b(name) }
    _ = join("di")
    replies = simulate(only: [], () => tasks.map(thieves, name => send(name, "pinch B from ann\n")))
    expect replies.count(reply => reply.contains("You palm Ann's B.")) == 1
    expect replies.count(reply => reply.contains("Ann has no B.")) == 1
    expect replies[2] == on_bench(1)
    _ = receive("ann")
    expect send("ann", "who B\n").count(" has 1 in ") == 1
  })
}

test "a latecomer reads the same cloth as those who were there" with scenarios {
  with_server(() => {
    expect send("ann", "ann\ncloth\n").contains("the cloth is still blank")
    _ = send("ann", "set\n")
    join_needing_b("bob")
    _ = send("ann", "pull\n")
    _ = send("bob", "pinch B\n")
    wait(7s)
    as_cast = receive("ann")
    cloth = send("ann", "cloth\n")
    expect as_cast.contains(cloth.cut_text("That's up to").0)
    expect cloth.contains("Blame Bob, who took the B.")

    close("ann")
    close("bob")
    wait(1m)
    expect join("cy").contains("The cloth already has 1 line on it.")
    expect send("cy", "cloth 1\n") == cloth
    expect send("cy", "cloth 2\n") == "The cloth is blank after No. 1.\n"

    undyed = send("cy", "plain\ncloth\n")
    expect undyed.contains("MAYOR OPENS FRIDGE * MAYOR OPENS FRIDGE")
    expect cloth.contains("\u{1b}[") and not undyed.contains("\u{1b}")
    expect send("cy", "color\ncloth\n").ends_with(cloth)
  })
}

test "a lone player is robbed by the apprentice" with scenarios {
  with_server(() => {
    expect send("ann", "ann\nset\n").contains("Pip the apprentice sidles in")
    var heard = ""
    for _ in 0..40 {
      heard.add(send("ann", "set\npull\n"))
      wait(8s)
    }

    expect heard.contains("Who took your") and heard.contains("Blame Pip, who took the")
    expect join("bob").contains("Pip is sent out for buns")
  })
}

test "a player who stops reading holds nobody up, and is dropped in the end" with scenarios {
  with_server(() => {
    _ = send("ann", "ann\nset\n")
    _ = join("bob")
    var heard = ""
    for _ in 0..30 {
      heard.add(send("bob", "set\npull\n"))
      wait(8s)  // Pip may be ahead of him at the lever, which adds a second.
    }

    heard.add(receive("bob"))
    expect heard.count("KA-CHUNK! Bob casts") == 30
    expect heard.contains("Ann clocks out")
  })
}

test "a player may only watch, but a caller with no name has five minutes" with scenarios {
  with_server(() => {
    _ = send("ann", "ann\nset\nwho ")            // She's called away in the middle of a line.
    for name in ["di", "ed"] { _ = join(name) }  // These two keep the apprentice off Ann's line.
    expect receive("nobody").contains("What's your name?")
    _ = keep_playing(["di", "ed"], 299s)
    expect not write_bytes("nobody", "", 200ms).is_closed()
    wait(2s)
    expect write_bytes("nobody", "", 200ms).is_closed()

    _ = keep_playing(["di", "ed"], 3h)
    expect receive("ann")
      == "Di clocks in.\nPip is sent out for buns, and made to empty his pockets first.\nEd clocks in.\n"
    expect send("ann", "B\n") == "B? You have 1 in MAYOR OPENS BRIDGE. The machine has none.\n"
    _ = join("cy")
    expect receive("ann").starts_with("Cy clocks in.\n")
  })
}

// Ann's connection is choked with replies that she hasn't read, while these visitors come and go.
// Each of them leaves two messages in her outbox. Returns what she then reads.
fn fall_behind(visitors: Int) -> Reply {
  _ = send("ann", "ann\nset\n")
  _ = join("bob")
  _ = receive("ann")
  _ = write_bytes("ann", "help\n".repeat(400), 0s)
  for number in 1..=visitors {
    _ = write_bytes("visitor", "v{number}\nquit\n", 10ms)
    close("visitor")
    _ = write_bytes("bob", "", 1ms)
  }

  write_bytes("ann", "", 5s)
}

fn comings_and_goings(heard: Reply) -> List<Text> {
  heard.bytes().utf8_lossy().lines().filter(line => line.starts_with("V")).map(line => copy line)
}

fn visits(visitors: Int) -> List<Text> {
  List.filled_by(visitors * 2, at => if at % 2 == 0 {
    "V{at / 2 + 1} clocks in."
  } else {
    "V{at / 2 + 1} clocks out, and tips a line back into the machine."
  })
}

test "a player who is 1,000 messages behind misses none of them" with scenarios {
  with_server(() => {
    heard = fall_behind(500)
    expect comings_and_goings(heard) == visits(500)
    expect not heard.is_closed()
  })
}

test "a player who would miss a message is told so, and leaves the room" with scenarios {
  with_server(() => {
    heard = fall_behind(501)
    expect comings_and_goings(heard) == visits(500)
    expect heard.bytes().ends_with("You've fallen too far behind.\n") and heard.is_closed()
    expect receive("bob").contains("Ann clocks out")
    expect send("bob", "who B\n") == "B? The machine has 1.\n"
  })
}

// Has a player cast their line, and returns its panel as they saw it stamped.
fn cast_panel(name: Str) -> Text {
  _ = send(name, "set\npull\n")
  wait(7s)
  announcement = receive(name).cut_text("KA-CHUNK!").1 else panic("nothing was cast")
  rows = announcement.cut('\n').1 else panic("the cast had no panel")
  rows.cut_text("\n\n").0 + "\n"
}

test "every line stays on the cloth as it was first stamped, under its own number" with scenarios {
  with_server(() => {
    palette = each("plain", "color")
    for name in ["Ann", "Bob"] { _ = send(name, "{name}\n{palette}\n") }
    var panels = List<Text>()
    for number in 1..=7 {
      name = if number % 2 == 1 { "Ann" } else { "Bob" }
      _ = receive(name)
      panels.push(cast_panel(name))
      expect panels[number - 1].contains("No. {number}, cast by {name}.")

      // The first line hasn't changed, and the latest ones end with this.
      expect send(name, "cloth 1\n").starts_with(panels[0])
      expect send(name, "cloth\n").starts_with(panels.last_items(3).join("") + "That's up to")
    }

    close("Ann")
    close("Bob")
    wait(1m)
    expect send("cy", "cy\n{palette}\n").contains("The cloth already has 7 lines on it.")
    expect send("cy", "cloth 1\n")
      == panels[..3].join("") + "That's up to No. 3 of 7. Read on with: cloth 4\n"
    expect send("cy", "cloth 4\n")
      == panels[3..6].join("") + "That's up to No. 6 of 7. Read on with: cloth 7\n"
    expect send("cy", "cloth 7\n")
      == panels[6] + "That's up to No. 7 of 7. Start from the top with: cloth 1\n"
  })
}

test "a slow reader is shown each line that was cast, and not just the latest" with scenarios {
  with_server(() => {
    for name in ["Ann", "Bob"] { _ = send(name, "{name}\nplain\n") }
    _ = write_bytes("Ann", "help\n".repeat(400), 0s)
    panels = List.filled_by(3, _ => cast_panel("Bob"))
    heard = write_bytes("Ann", "", 5s).bytes().utf8_lossy().split_text("KA-CHUNK!").list()
    expect heard.size == 4
    for at, panel in panels { expect heard[at + 1].contains(panel) }
  })
}

test "a line may have 256 bytes, and no more" with scenarios {
  with_server(() => {
    _ = join("ann")
    expect send("ann", "who B".pad_end(256) + "\n") == "B? The machine has 1.\n"
    expect send("ann", "who B".pad_end(257) + "\n").contains("too long for the machine")
  })
}

test "the server's clock casts a line six seconds after the pull" with scenarios {
  with_server(() => {
    _ = send("ann", "ann\nset\n")
    _ = join("bob")
    wait(200ms * each(0..5))
    pulled_at = checkpoint().at
    _ = write_bytes_until("ann", "pull\n", 10s, reply => reply.bytes().contains("KA-CHUNK!"))

    // The clock ticks every 250 ms, and the scene listens for 100 ms more.
    expect 6100 <= checkpoint().at - pulled_at <= 6350
  })
}

test "visitors who pull and leave don't hold up the next line" with scenarios {
  with_server(() => {
    _ = send("ann", "ann\nset\n")

    // Each visitor pulls behind the one before, who then leaves.
    _ = send("v0", "v0\nset\npull\n")
    for number in 1..=40 {
      expect send("v{number}", "v{number}\nset\npull\n").contains("You haul on the lever.")
      _ = send("v{number - 1}", "quit\n")
    }

    expect send("ann", "pull\n").contains("The lead is ready in 7 seconds.")
    _ = join("bob")  // He keeps the apprentice off Ann's line.
    _ = send("v40", "quit\n")
    wait(7s)
    expect receive("ann").contains("Ann casts: MAYOR OPENS BRIDGE")
  })
}

test "the whole font comes back when everyone pinches, pulls and leaves at once" with scenarios {
  with_server(() => {
    names = ["ann", "bob", "cy", "di"]
    for name in names { _ = send(name, "{name}\nset\n") }
    _ = join("watcher")
    grab = "BEARSTONMG".bytes.map(letter => "pinch {Char(letter)}\n").join("")
    simulate(only: [], () => {
      _ = tasks.map(names, name => {
        _ = send(name, grab + "pull\n")

        // They go just before their line is cast, or just after.
        wait(5s + 500ms * Sim.below(10))
        match name {
          "ann" => _ = send(name, "set\n" + grab + "quit\n")
          "bob" => _ = send(name, "set\n" + "x".repeat(300))
          "cy" => {
            _ = write_bytes(name, "set\n" + grab, 0s)
            close(name)
          }
          else => _ = write_bytes(name, "set\n" + "help\n".repeat(400), 0s)  // She never reads it.
        }
      })
    })

    wait(90s)
    heard = receive("watcher")
    expect heard.contains("hauls on the lever")
    expect heard.count("clocks out") == 4

    // The apprentice has come by now, so two newcomers send him out.
    for name in ["ed", "flo"] { _ = join(name) }
    whole_font = font.map(letter => "{Char(letter)}").join("")
    expect send("watcher", "look\n").contains("In the machine: {whole_font}\n")
  })
}

test "the apprentice comes a minute after a colleague stops playing" with scenarios {
  with_server(() => {
    _ = join("ann")
    bob_came = checkpoint().at
    expect join("bob").contains("Pip is sent out for buns")
    var heard = keep_playing(["ann"], 30s)
    expect send("bob", "look\ncloth\nwho B\npull\n").contains("There's nothing in your line")
    heard.add(keep_playing(["ann"], 29s))
    expect not (heard + receive("ann") + receive("bob")).contains("sidles in")

    wait(1s)
    for name in ["ann", "bob"] {
      expect receive(name).contains("Pip the apprentice sidles in")
    }

    expect checkpoint().at - bob_came <= 61_000

    seen = send("ann", "look\n")
    rows = seen.lines().filter(row => row.contains(" blamed"))
    expect rows.map(row => (row[2..5], row.ends_with(", watching")))
      == [("Ann", false), ("Bob", true), ("Pip", false)]
  })
}

// What the owner's line reads, in the reply to a `look`.
fn line_in(seen: Str, owner: Str) -> Text {
  row = seen.cut_text("  {owner.pad_end(12)} ").1 else panic("{owner} isn't shown")
  row[..24].trim()
}

test "a watcher can pinch from the apprentice, who is then sent out" with scenarios {
  with_server(() => {
    _ = join("ann")
    join_needing_b("bob")
    _ = keep_playing(["ann"], 61s)

    // A refused pinch doesn't count, so Bob is still a watcher when Pip at last has the B.
    var heard = ""
    while not heard.contains("You palm") {
      _ = send("ann", "set\npull\n")
      wait(11s)
      _ = receive("bob")
      heard = send("bob", "look\npinch B from Pip\nlook\n")
    }

    (before, some(after)) =
      heard.cut_text("You palm Pip's B. That leaves: ") else panic("he took some other letter")
    for news in [after, receive("ann")] { expect news.contains("Pip is sent out for buns") }
    expect line_in(after, "Ann") == line_in(before, "Ann")
    expect letters_of(line_in(after, "Bob")) == ['B']
    expect not after.contains("  Pip ") and not after.contains(", watching")
    spares = after.cut_text("In the machine: ").1 else panic("the machine isn't shown")
    expect letters_of(spares.cut('\n').0 + line_in(after, "Ann") + "B").sorted() == font
  })
}

test "the apprentice comes at once when only a watcher is left for company" with scenarios {
  with_server(() => {
    for name in ["ann", "bob", "cy"] { _ = join(name) }
    _ = keep_playing(["ann", "bob"], 2m)
    expect receive("cy") == ""
    _ = write_bytes("bob", "quit\n", 1ms)
    expect write_bytes("cy", "", 1ms).bytes().contains("Pip the apprentice sidles in")
  })
}

test "one watcher's move wakes the apprentice, and a second's sends him out" with scenarios {
  with_server(() => {
    for name in ["ann", "bob"] { _ = send(name, "{name}\nplain\n") }
    wait(3m)
    idle = receive("bob")
    expect idle.contains("Pip the apprentice sidles in") and idle.contains("Pip dozes off")

    var heard = send("bob", "set\n")
    if each(false, true) {
      // Only someone who has woken can doze off again.
      wait(2m)
      heard.add(send("bob", "set\n"))
      expect heard.contains("Pip dozes off")
    }

    wait(5s)
    expect not (heard + receive("bob")).contains("sent out")
    expect send("ann", "set\n").contains("Pip is sent out for buns")
  })
}

// Five people clock in, and have read all the news of it.
fn join_five() {
  names = ["ann", "bob", "cy", "di", "ed"]
  for name in names { _ = join(name) }
  for name in names { _ = receive(name) }
}

// The rows of people in the reply to a `look`.
fn rows_in(seen: Str) -> List<Text> {
  seen.lines().filter(row => row.starts_with("  ") and row.contains(" blamed")).map(row => copy row)
}

fn on_bench(number: Int) -> Text { "You're No. {number} on the bench, waiting for a stool.\n" }

test "three people get stools, and the rest wait on the bench" with scenarios {
  with_server(() => {
    for name in ["ann", "bob", "cy"] { expect join(name).contains("hands you a headline") }
    for at, name in ["di", "ed"] { expect join(name).ends_with(wording.help + on_bench(at + 1)) }
    expect receive("di") == "Ed clocks in.\n"
    for move in ["set\n", "pinch B\n", "pull\n", "spike\n"] {
      expect send("di", move) == on_bench(1)
    }

    expect send("di", "who B\n") == "B? The machine has 1.\n"
    expect send("di", "cloth\n").contains("the cloth is still blank")

    seen = send("di", "look\n")
    rows = rows_in(seen)
    expect rows[..3].map(row => row.words().list()[0]).sorted() == ["Ann", "Bob", "Cy"]
    expect rows[3..] == [
      "  Di           (bench 1)                0 clean, 0 spoiled, 0 blamed",
      "  Ed           (bench 2)                0 clean, 0 spoiled, 0 blamed",
    ]
    expect not seen.contains("Wanted:") and seen.ends_with(on_bench(1))
  })
}

test "a dropped connection's stool is taken at once, and only a line is tipped back"
    with scenarios {
  with_server(() => {
    join_five()
    close("bob")
    news = "Bob clocks out, and tips a line back into the machine.\n"
    expect write_bytes("di", "", 1ms)
      .bytes()
      .starts_with(news + "You climb onto a stool.\nThe editor hands you a headline: ")
    expect receive("ed") == news + "Di climbs onto a stool.\nYou shuffle along. " + on_bench(1)
    _ = send("ed", "quit\n")
    expect receive("ann") == news + "Di climbs onto a stool.\nEd clocks out.\n"
  })
}

const in_gallery = "You're in the gallery. Type: sit\n"

test "a thief who stands up is still blamed, and nobody can stand at the lever" with scenarios {
  with_server(() => {
    _ = send("ann", "ann\nset\n")
    join_needing_b("bob")
    expect send("bob", "set\npinch B\n").contains("You palm Ann's B.")
    _ = receive("ann")
    expect send("bob", "stand\n")
      .starts_with("You tip your line back into the machine. " + in_gallery)
    expect receive("ann").lines() == [
      "Bob leaves a stool for the gallery, and tips a line back into the machine.",
      "Your B is back in the machine. Type: set",
      "Pip the apprentice sidles in to keep you company. Count your letters.",
    ]

    seen = send("bob", "look\n")
    spares = seen.cut_text("In the machine: ").1 else panic("the machine isn't shown")
    expect letters_of(spares.cut('\n').0 + line_in(seen, "Ann")).sorted() == font
    for command in ["set\n", "pinch B\n", "pull\n", "stand\n"] {
      expect send("bob", command) == in_gallery
    }

    expect send("ann", "pull\nstand\n").ends_with("It takes both hands to hold the lever.\n")
    wait(6s)
    heard = send("ann", "look\n")
    expect heard.contains("Blame Bob, who took the B.") and not heard.contains("since fled")
    expect heard.contains("The editor hands you a headline")
    expect rows_in(heard).last()
      == "  Bob          (gallery)                0 clean, 0 spoiled, 1 blamed"
  })
}

test "someone who stands up from the bench sits down at its back" with scenarios {
  with_server(() => {
    join_five()
    lines = copy rows_in(send("ann", "set\nlook\n"))[..3]
    expect send("ann", "sit\n") == "You're on a stool.\n"
    expect send("di", "sit\n") == on_bench(1)
    expect send("di", "stand\n") == in_gallery
    expect receive("ed") == "You shuffle along. " + on_bench(1)
    expect send("di", "sit\n") == on_bench(2)
    _ = send("ed", "quit\n")
    expect receive("di") == "Ed clocks out.\nYou shuffle along. " + on_bench(1)
    expect receive("ann") == "Ed clocks out.\n"
    expect rows_in(send("ann", "look\n"))[..3] == lines
    expect ["\n  sit ", "\n  stand ", "\n  spike "].all(
      command => send("di", "help\n").contains(command)
    )
  })
}

test "a cast passes the stool to the first on the bench" with scenarios {
  with_server(() => {
    join_five()
    _ = send("ann", "set\npull\n")
    wait(6s)
    expect receive("ann").ends_with(
      "You've had your turn, and someone is waiting for your stool.\nDi climbs onto a stool.\n"
        + on_bench(2)
    )
    expect receive("ed").ends_with(
      "Ann leaves a stool for the bench.\nDi climbs onto a stool.\nYou shuffle along. "
        + on_bench(1)
    )

    seen = send("di", "look\n")
    expect seen.contains("The editor hands you a headline: ")
    expect letters_of(line_in(seen, "Di")) == []
    expect rows_in(seen).last()
      == "  Ann          (bench 2)                1 clean, 0 spoiled, 0 blamed"

    close("bob")
    expect write_bytes("ed", "", 1ms).bytes().contains("The editor hands you a headline: ")
    expect receive("ann").ends_with("Ed climbs onto a stool.\nYou shuffle along. " + on_bench(1))
  })
}

test "watchers keep their stools until someone is waiting" with scenarios {
  with_server(() => {
    for name in ["ann", "bob", "cy"] {
      _ = send(name, "{name}\nplain\nset\n")
      wait(800ms)
    }

    wait(2m)
    var seen = send("cy", "look\n")
    expect rows_in(seen).size == 4 and seen.count(", watching\n") == 3 and seen.contains("  Pip ")
    cys_headline = headline_in(seen)
    for name in ["ann", "bob"] { _ = receive(name) }

    var heard = join("di")
    wait(600ms)
    heard.add(receive("di"))
    expect heard.contains("Ann leaves a stool for the gallery, and tips a line back")
    expect heard.contains("The editor hands you a headline: ")
    expect not heard.contains("sent out") and not heard.contains("The editor pulls")
    expect receive("ann").contains(
      "You were only watching, and someone is waiting for your stool. Your letters go back.\n"
        + in_gallery
    )

    expect send("ann", "sit\n").starts_with(on_bench(1))
    wait(600ms)
    seen = send("ann", "look\n")
    expect line_in(seen, "Bob") == "(gallery)"
    expect line_in(seen, "Ann").bytes.all(byte => byte is '_' | ' ')
    seen = send("cy", "look\n")
    expect seen.contains("Pip is sent out for buns") and headline_in(seen) == cys_headline
    expect not letters_of(line_in(seen, "Cy")).is_empty()
  })
}

// The reader's own headline, in the reply to a `look`.
fn headline_in(seen: Str) -> Text {
  rest = seen.cut_text("Wanted:  ").1 else panic("the reader has no headline")
  rest.cut('\n').0
}

// Follows a script of who types what, at so many seconds after `start`.
fn act_out(start: Int, script: [(Int, Str, Str)]) {
  for (second, name, text) in script.sorted_by(step => step.0) {
    wait_until(start, second)
    _ = write_bytes(name, text, 1ms)
  }
}

fn wait_until(start: Int, second: Int) {
  wait(Duration.from_ms(max(start + second * 1000 - checkpoint().at, 0)))
}

// Ann, Bob and Cy clock in ten seconds apart, and Di may follow. Ann's `set`s are at the times
// given, and the other two keep playing. Returns when Ann came.
fn dawdle(anns_sets: [Int], does_di_come: Bool) -> Int {
  _ = send("ann", "ann\nset\n")
  start = checkpoint().at - 100  // The scene has listened for this long since the reply.
  var script: List<(Int, Str, Str)> = [(10, "bob", "bob\n"), (20, "cy", "cy\n")]
  if does_di_come { script.push((30, "di", "di\n")) }
  for second in anns_sets { script.push((second, "ann", "set\n")) }
  for second in [21, 41, 61, 81] {
    script.extend([(second, "bob", "set\n"), (second, "cy", "set\n")])
  }

  act_out(start, script)
  start
}

test "the editor pulls the lever at 90 seconds, if someone is waiting" with scenarios {
  with_server(() => {
    does_di_come = each(true, false)
    start = dawdle([20, 40, 60, 80], does_di_come)
    wait_until(start, 89)
    expect not send("cy", "look\n").contains("AT THE LEVER")
    wait_until(start, 91)
    expect receive("cy").contains("The editor pulls Ann's lever! In 6 seconds: ") == does_di_come
    expect receive("ann").contains("The editor pulls your lever") == does_di_come
    if not does_di_come {
      wait_until(start, 130)
      expect receive("cy") == ""
      return
    }

    expect send("ann", "set\n").starts_with("Too late.")
    wait_until(start, 97)
    seen = send("di", "look\n")
    expect seen.contains("KA-CHUNK! Ann casts") and seen.contains("hands you a headline")
    expect line_in(seen, "Ann") == "(bench 1)" and not seen.contains("Bob's lever")
    wait_until(start, 101)
    expect receive("di").contains("The editor pulls Bob's lever!")
  })
}

test "the editor's pull isn't a move, so its owner may end up in the gallery" with scenarios {
  with_server(() => {
    start = dawdle([20, 33], true)
    wait_until(start, 95)
    expect rows_in(send("di", "look\n"))
      .any(row => row.starts_with("  Ann ") and row.ends_with(", AT THE LEVER, watching"))
    wait_until(start, 105)
    seen = send("di", "look\n")
    expect seen.contains("KA-CHUNK! Ann casts") and seen.contains("hands you a headline")
    expect line_in(seen, "Ann") == "(gallery)" and not seen.contains("Bob's lever")
    expect receive("ann")
      .contains("only watching, and someone is waiting for your stool.\n" + in_gallery)
  })
}

// A player who does what the latest hint says, and pulls by their tenth move on a headline.
type Follower { name: Text, hint: Text = "", moves: Int = 0 }

fn Follower.make_move(edit self) {
  for line in write_bytes(@name, "", 1ms).bytes().utf8_lossy().lines() { @hear(line) }
  if @hint.is_empty() { return }
  @moves += 1
  command = if @moves >= 10 { "pull" } else { @hint[..] }
  for line in write_bytes(@name, "{command}\n", 1ms).bytes().utf8_lossy().lines() { @hear(line) }
}

fn Follower.hear(edit self, line: Str) {
  if line.starts_with("The editor hands you a headline") { @moves = 0 }
  if line.starts_with("You haul on the lever") { @hint = "" }
  if line.cut_text("Type: ").1 is some(hint) and hint != "cloth" { @hint = hint }
}

test "twelve people who follow the hints take turns, and all cast a line" with scenarios {
  set_time_limit(120s)
  with_server(() => {
    _ = send("critic", "critic\nplain\nstand\n")
    var crowd = List.filled_by(12, number => Follower { name: "P{number}" })
    for edit player in crowd {
      for line in send(player.name, "{player.name}\nplain\n").lines() { player.hear(line) }
    }

    start = checkpoint().at
    var bench = crowd[3..].map(player => copy player.name), casters = Set<Text>()
    for round in 0..200 {
      wait_until(start, 3 * round)
      for edit player in crowd { player.make_move() }
      heard = send("critic", "look\n")
      expect rows_in(heard).count(row => not row.contains("(") and not row.contains("Pip")) == 3
      for line in heard.lines() {
        if line.strip_suffix(" leaves a stool for the bench.") is some(name) { bench.push(name) }
        if line.strip_suffix(" climbs onto a stool.") is some(name) {
          expect bench.remove(0) == name
        }

        if line.strip_prefix("KA-CHUNK! ") is some(cast) { casters.add(cast.cut(' ').0) }
      }
    }

    expect crowd.all(player => casters.has(player.name))
  })
}

test "of those who sit at once, one gets the free stool and the rest a number each" with scenarios {
  with_server(() => {
    for name in ["ann", "bob"] { _ = join(name) }
    rivals = ["cy", "di", "ed"]
    for name in rivals { _ = send(name, "{name}\nstand\n") }
    for name in rivals { _ = receive(name) }
    replies = simulate(only: [], () => tasks.map(rivals, name => send(name, "sit\n")))
    for news in ["You climb onto a stool.", on_bench(1), on_bench(2)] {
      expect replies.count(reply => reply.contains(news)) == 1
    }
  })
}

test "stools that are given up at once go to the bench in order" with scenarios {
  with_server(() => {
    join_five()
    _ = send("ann", "set\n")
    _ = simulate(only: [], () => tasks.map(["ann", "bob", "cy"], name => match name {
      "ann" => send(name, "stand\nsit\n")
      "bob" => send(name, "quit\n")
      else => send(name, "set\nlook\n")
    }))

    expect send("ann", "sit\n").ends_with(on_bench(1))
    seen = send("di", "look\n")
    expect seen.cut_text("Ed climbs onto a stool.").0.contains("You climb onto a stool.")
    expect rows_in(seen).map(row => row.words().list()[0]).sorted() == ["Ann", "Cy", "Di", "Ed"]
  })
}

// The first headline that a reply hands out.
fn headline_dealt(heard: Str) -> Text {
  rest = heard.cut_text("hands you a headline: ").1 else panic("no headline was handed out")
  rest.cut('\n').0
}

// A person's row, in the reply to a `look`.
fn row_in(seen: Str, name: Str) -> Text {
  rows_in(seen).first_where(row => row.starts_with("  {name} ")) else panic("{name} isn't shown")
}

// The machine's letters, in the reply to a `look`.
fn spares_in(seen: Str) -> Text {
  rest = seen.cut_text("In the machine: ").1 else panic("the machine isn't shown")
  rest.cut('\n').0
}

const no_score = "0 clean, 0 spoiled, 0 blamed"

test "a spike brings a new headline, and the room hears that the letters are back" with scenarios {
  with_server(() => {
    _ = send("ann", "ann\nset\n")
    join_needing_b("bob")
    _ = send("cy", "cy\nstand\n")
    before = send("bob", "set\nlook\n")
    _ = receive("ann")

    heard = send("ann", "spike\n")
    expect heard.starts_with("You spike MAYOR OPENS BRIDGE,") and heard.ends_with("\nType: set\n")
    expect headline_dealt(heard) != "MAYOR OPENS BRIDGE"
    expect headline_dealt(heard) != headline_in(before)
    news = "Ann spikes MAYOR OPENS BRIDGE, and tips a line back into the machine.\n"
    expect receive("cy") == news

    // The hint names the first letter that he's short of.
    gap = line_in(before, "Bob").find('_') else panic("Bob has all his letters")
    letter = Char(headline_in(before)[gap])
    expect receive("bob") == news + "Your {letter} is back in the machine. Type: set\n"

    seen = send("bob", "look\ncloth\n")
    expect letters_of(line_in(seen, "Ann")) == [] and line_in(seen, "Bob") == line_in(before, "Bob")
    expect seen.count(no_score) == 3 and seen.contains("the cloth is still blank")
  })
}

test "a player may spike again and again" with scenarios {
  with_server(() => {
    var anns = headline_dealt(join("ann"))
    bobs = headline_dealt(join("bob"))
    for _ in 0..50 {
      next = headline_dealt(send("ann", "SPIKE!\n"))
      expect next != anns and next != bobs
      anns = next
    }

    expect letters_of(spares_in(send("ann", "look\n"))) == font
  })
}

fn bob_pinches_anns_b() {
  _ = send("ann", "ann\nplain\nset\n")
  join_needing_b("bob")
  expect send("bob", "set\npinch B\n").contains("You palm Ann's B.")
}

test "a thief who spikes is still blamed" with scenarios {
  with_server(() => {
    bob_pinches_anns_b()
    _ = send("bob", "spike\n")
    expect receive("ann").ends_with("Your B is back in the machine. Type: set\n")
    _ = send("ann", "pull\n")
    wait(7s)
    heard = send("ann", "look\n")
    expect heard.contains("Blame Bob, who took the B.") and not heard.contains("since fled")
    expect row_in(heard, "Bob").ends_with("0 clean, 0 spoiled, 1 blamed")
  })
}

test "nobody is blamed for a spiked line" with scenarios {
  with_server(() => {
    bob_pinches_anns_b()
    _ = send("ann", "spike\n")
    seen = send("bob", "stand\nlook\n")
    for name in ["Ann", "Bob"] { expect row_in(seen, name).ends_with(no_score) }
    panel = cast_panel("ann")
    expect panel.contains("No. 1, cast by Ann.") and not panel.contains("Bob")
    expect row_in(send("bob", "look\n"), "Bob").ends_with(no_score)
  })
}

test "a spike is refused as a set is, at the lever or off a stool" with scenarios {
  with_server(() => {
    for name in ["ann", "bob"] { _ = join(name) }
    _ = send("ann", "set\npull\n")
    expect send("ann", "spike\n") == "Too late. It takes both hands to hold the lever.\n"
    wait(6s)
    expect receive("ann").contains("Ann casts: MAYOR OPENS BRIDGE")
    _ = send("bob", "stand\n")
    expect send("bob", "spike\n") == in_gallery
  })
}

test "a watcher who spikes is playing, and so sends the apprentice out" with scenarios {
  with_server(() => {
    _ = join("ann")
    first = headline_dealt(join("bob"))
    _ = keep_playing(["ann"], 70s)
    before = send("bob", "look\n")
    expect row_in(before, "Bob").ends_with(", watching") and before.contains("\n  Pip ")

    after = send("bob", "spike\nlook\n")
    expect headline_dealt(after) != first and headline_in(after) == headline_dealt(after)
    expect after.contains("Pip is sent out for buns") and not after.contains(", watching")
  })
}

test "while nobody waits, a spike begins a new turn of 90 seconds" with scenarios {
  with_server(() => {
    _ = send("ann", "ann\nset\n")
    start = checkpoint().at - 100  // The scene has listened for this long since the reply.
    var script: List<(Int, Str, Str)> = [
      (10, "bob", "bob\n"),
      (20, "cy", "cy\n"),
      (50, "ann", "spike\n"),
      (65, "di", "di\n"),
    ]
    for (name, from) in [("ann", 20), ("bob", 10), ("cy", 20)] {
      for second in from..95 by 20 { script.push((second, name, "set\n")) }
    }

    act_out(start, script)
    wait_until(start, 95)
    expect not send("di", "look\n").contains("AT THE LEVER")
    act_out(start, [(100, "ann", "set\n"), (100, "cy", "set\n")])
    wait_until(start, 101)
    heard = receive("di")
    expect heard.contains("The editor pulls Bob's lever!") and not heard.contains("Ann's lever")
  })
}

test "someone who spikes every 45 seconds loses their stool like the rest" with scenarios {
  with_server(() => {
    start = checkpoint().at
    join_five()
    var script: List<(Int, Str, Str)> = [(45, "cy", "spike\nset\n"), (90, "cy", "spike\nset\n")]
    for name in ["ann", "bob", "cy"] {
      for second in 5..90 by 20 { script.push((second, name, "set\n")) }
    }

    act_out(start, script)
    wait_until(start, 101)
    expect line_in(send("cy", "look\n"), "Cy") == "(bench 2)"
  })
}

test "three who keep spiking can't keep the first on the bench for 100 seconds" with scenarios {
  with_server(() => {
    hogs = ["ann", "bob", "cy"]
    for name in hogs { _ = join(name) }
    start = checkpoint().at
    expect join("di").ends_with(on_bench(1))
    stalling = each("spike\n", "spike\nset\n")
    var heard = ""
    for second in 2..100 by 4 {
      act_out(start, hogs.map(name => (second, name, stalling)))
      heard.add(receive("di"))
      if second < 90 { expect not heard.contains("You climb onto a stool.") }
    }

    expect heard.contains("You climb onto a stool.") and checkpoint().at - start < 100_000
  })
}

test "no letter is lost when people spike, set and pinch at once" with scenarios {
  with_server(() => {
    _ = send("ann", "ann\nset\n")
    join_needing_b("bob")
    _ = join("cy")
    _ = simulate(only: [], () => tasks.map(["ann", "bob", "cy"], name => {
      send(name, "pinch B\n") + send(name, "spike\n") + send(name, "set\n")
    }))

    seen = send("di", "di\nlook\ncloth\n")
    in_lines = ["Ann", "Bob", "Cy"].map(name => line_in(seen, name)).join("")
    expect letters_of(in_lines + spares_in(seen)).sorted() == font
    expect seen.count(no_score) == 4 and seen.contains("the cloth is still blank")
  })
}

const trio = ["ann", "bob", "cy"]

// A line that a player had heard by this second, and not by the one before.
data Heard { second: Int, name: Text, line: Text }

// Ann, Bob and Cy clock in at these seconds and keep playing, while a script is acted out. Returns
// all that those three hear.
fn play_on(arrivals: [Int], script: [(Int, Str, Str)], until: Int) -> List<Heard> {
  start = checkpoint().at
  var heard = List<Heard>()
  for second in 0..=until {
    wait_until(start, second)
    var typed = List<(Text, Text)>()
    for (when, name, text) in script {
      if when == second { typed.push((name, text)) }
    }

    for at, name in trio {
      if second < arrivals[at] { continue }
      if second == arrivals[at] { typed.push((name, "{name}\nplain\n")) }
      typed.push((name, if (second - arrivals[at]) % 20 == 0 { "set\n" } else { "" }))
    }

    for (name, text) in typed {
      for line in write_bytes(name, text, 1ms).bytes().utf8_lossy().lines() {
        heard.push(Heard { second, name, line })
      }
    }
  }

  heard
}

// Whether a player heard this within a second of each of these times, and at no other.
fn is_told_at(heard: [Heard], name: Str, news: Str, seconds: [Int]) -> Bool {
  told = heard.filter(it => it.name == name and it.line.starts_with(news))
  told.size == seconds.size and every at, it in told { 0 <= it.second - seconds[at] <= 1 }
}

const warning = "Someone is waiting for your stool. You have 15 seconds."
const time_is_up = "Time's up. The editor pulls your lever"

test "a passer-by has no lever pulled, and a later wait needs a new warning" with scenarios {
  with_server(() => {
    heard =
      play_on([0, 0, 0], [(95, "di", "di\n"), (100, "di", "quit\n"), (125, "ed", "ed\n")], 141)
    for name in trio {
      expect is_told_at(heard, name, time_is_up, [140])
      expect is_told_at(heard, name, warning, [95, 125])
      expect is_told_at(heard, name, "KA-CHUNK!", [])
    }
  })
}

test "a spike puts off neither the warning nor the pull, while someone waits" with scenarios {
  with_server(() => {
    script = [(10, "di", "di\n"), (45, "cy", "spike\nset\n"), (80, "cy", "spike\nset\n")]
    heard = play_on([0, 0, 0], script, 100)
    for name in trio {
      expect is_told_at(heard, name, warning, [75]) and is_told_at(heard, name, time_is_up, [90])
    }

    expect is_told_at(heard, "cy", "Di climbs onto a stool.", [96])
  })
}

test "a warning runs on when a caster swaps places with the only one waiting" with scenarios {
  with_server(() => {
    heard = play_on([0, 10, 20], [(50, "ann", "spike\n"), (65, "di", "di\n")], 126)
    expect is_told_at(heard, "bob", warning, [85]) and is_told_at(heard, "bob", time_is_up, [100])
    expect is_told_at(heard, "bob", "Di climbs onto a stool.", [106])
    expect is_told_at(heard, "bob", on_bench(1).trim(), [106, 110])  // He types `set` at 110.
    expect is_told_at(heard, "cy", warning, [95]) and is_told_at(heard, "cy", time_is_up, [110])
    expect is_told_at(heard, "ann", warning, [125])
  })
}

// This player spikes until they've set a line that's short of just the B.
fn set_all_but_b(name: Str) {
  while not send(name, "spike\nset\n").contains("The machine is out of B. ") {}
}

const b_is_back = "Your B is back in the machine. Type: set\n"

test "a spike of an empty line brings nobody's letter back" with scenarios {
  with_server(() => {
    _ = send("ann", "ann\nset\n")
    _ = join("bob")
    set_all_but_b("bob")
    for is_first in [true, false, false] {
      _ = send("ann", "spike\n")
      heard = receive("bob")
      expect heard.starts_with("Ann spikes ")
      expect heard.cut('\n').1 == if is_first { b_is_back } else { "" }
    }
  })
}

test "a player hears once that their letter is back, when two lines go back together"
    with scenarios {
  with_server(() => {
    for name in ["ann", "bob", "cy"] { _ = join(name) }
    for name in ["ann", "bob"] { _ = send(name, "set\n") }
    set_all_but_b("cy")

    // Ann and Bob make their last moves at the same moment.
    for name in ["ann", "bob"] { _ = write_bytes(name, "set\n", 0s) }
    for name in ["di", "ed"] { _ = join(name) }
    heard = keep_playing(["cy"], 59s)
    wait(2s)
    news = receive("cy")
    expect not heard.contains("is back") and news.count("leaves a stool for the gallery") == 2
    expect news.count("is back") == 1 and news.contains(b_is_back)
  })
}

// Ann has set MAYOR OPENS BRIDGE, and Bob all of BAKER WINS GOLD CUP but its B. Neither has any
// news left to read.
fn bridge_and_baker() {
  _ = send("ann", "ann\nset\n")
  _ = join("bob")
  while not send("bob", "spike\nset\n").contains("Reads:   _AKER WINS GOLD CUP") {
    _ = send("ann", "set\n")  // She keeps playing, however long he takes.
  }

  _ = receive("ann")
}

test "cast and pull lever are other ways to say pull" with scenarios {
  with_server(() => {
    bridge_and_baker()
    expect send("ann", each("cast\n", "pull lever\n"))
      == "You haul on the lever. The lead is ready in 6 seconds. Hold on to your letters.\n"
  })
}

test "someone who is robbed at the lever gets no hint to type anything" with scenarios {
  with_server(() => {
    bridge_and_baker()
    _ = send("ann", "pull\n")
    _ = receive("bob")
    expect send("bob", "pinch b ann\n")
      .starts_with("You palm Ann's B. That leaves: MAYOR OPENS FRIDGE\n")
    expect receive("ann").lines() == [
      "Clink. Who took your B?",
      "  Wanted:  MAYOR OPENS BRIDGE",
      "  Reads:   MAYOR OPENS FRIDGE",
      "And the lever is already down.",
    ]
  })
}

test "an empty line is a look, and a choice of plain or color is confirmed" with scenarios {
  with_server(() => {
    bridge_and_baker()
    seen = send("ann", "look\n")
    expect line_in(seen, "Bob") == "_AKER WINS GOLD CUP" and send("ann", "\n") == seen
    expect send("ann", "plain\n") == "You'll see the cloth in plain text.\n"
    expect send("ann", "colour\n") == "You'll see the cloth in color text.\n"
  })
}

test "who counts a letter in each line, and in the machine" with scenarios {
  with_server(() => {
    bridge_and_baker()
    expect send("ann", "who E\n")
      == "E? You have 2 in MAYOR OPENS BRIDGE. Bob has 1 in _AKER WINS GOLD CUP. The machine has 4.\n"
  })
}

test "a pinch from someone who is out or on the bench is refused, and warms no fingers"
    with scenarios {
  with_server(() => {
    bridge_and_baker()
    first_refused_at = checkpoint().at
    expect send("bob", "pinch B from Pip\n") == "You have no colleague called Pip.\n"
    _ = join("cy")
    expect join("di").ends_with(on_bench(1))
    _ = receive("bob")
    expect send("bob", "pinch B from Di\n") == "Di has no B. Type: who B\n"
    expect send("bob", "pinch B\n").starts_with("You palm Ann's B.")
    expect checkpoint().at - first_refused_at < 2000  // So they've had no time to cool.
  })
}

test "bytes that aren't text are neither a name nor a command, and look is a name" with scenarios {
  with_server(() => {
    _ = receive("caller")
    expect write_bytes("caller", [0xFF, 0xFE, '\n'], 200ms).bytes().utf8_lossy()
      == "A name is a letter, then letters or digits, 12 at most.\n"
    expect send("caller", "look\n").starts_with("Morning, Look.")
    reply = write_bytes("caller", concat(["set", [0xFF, '\n']]), 200ms)
    expect reply.bytes().utf8_lossy() == "Can't hear you over the machine. Type: help\n"
    expect not reply.is_closed()
    expect line_in(send("caller", "look\n"), "Look") == "_____ _____ ______"
  })
}
