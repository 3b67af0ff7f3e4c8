// The stools, the bench and the gallery.
import tasks
import server/scenarios { close, wait }
import ../machine { font }
import ../main { bob_pinches_anns_b, join, join_five, look, receive, send, with_server }
import ../wording
import ./replies { Look, in_gallery, on_bench }
import ./script { Script }

test "three people get stools, and the rest wait on the bench" with scenarios {
  with_server(() => {
    for name in ["ann", "bob", "cy"] { expect join(name).contains("hands you a headline") }
    for at, name in ["di", "ed"] { expect join(name).ends_with(wording.help + on_bench(at + 1)) }
    expect receive("di") == "Ed clocks in.\n"
    for move in ["set\n", "pinch B\n", "pull\n", "spike\n"] {
      expect send("di", move) == on_bench(1)
    }

    expect send("di", "who B\n") == "B? The machine has 1.\n"
    expect send("di", "cloth\n").contains("the cloth is still blank")

    seen = send("di", "look\n")
    expect Look(seen).names()[..3].sorted() == ["Ann", "Bob", "Cy"]
    expect Look(seen).rows[3..].map(row => copy row.text) == [
      "  Di           (bench 1)                0 clean, 0 spoiled, 0 blamed",
      "  Ed           (bench 2)                0 clean, 0 spoiled, 0 blamed",
    ]
    expect not seen.contains("Wanted:") and seen.ends_with(on_bench(1))
  })
}

test "a dropped connection's stool is taken at once, and only a line is tipped back"
    with scenarios {
  with_server(() => {
    join_five()
    close("bob")
    news = "Bob clocks out, and tips a line back into the machine.\n"
    expect send("di", "", 1ms)
      .starts_with(news + "You climb onto a stool.\nThe editor hands you a headline: ")
    expect receive("ed") == news + "Di climbs onto a stool.\nYou shuffle along. " + on_bench(1)
    _ = send("ed", "quit\n")
    expect receive("ann") == news + "Di climbs onto a stool.\nEd clocks out.\n"
  })
}

test "a thief who stands up is still blamed, and nobody can stand at the lever" with scenarios {
  with_server(() => {
    bob_pinches_anns_b()
    _ = receive("ann")
    expect send("bob", "stand\n")
      .starts_with("You tip your line back into the machine. " + in_gallery)
    expect receive("ann").lines() == [
      "Bob leaves a stool for the gallery, and tips a line back into the machine.",
      "Your B is back in the machine. Type: set",
      "Pip the apprentice sidles in to keep you company. Count your letters.",
    ]

    seen = look("bob")
    expect seen.all_letters() == font and seen.letters_in("Pip") == []
    for command in ["set\n", "pinch B\n", "pull\n", "stand\n"] {
      expect send("bob", command) == in_gallery
    }

    expect send("ann", "pull\nstand\n").ends_with("It takes both hands to hold the lever.\n")
    wait(6s)
    heard = send("ann", "look\n")
    expect heard.contains("Blame Bob, who took the B.") and not heard.contains("since fled")
    expect heard.contains("The editor hands you a headline")
    expect Look(heard).rows.last()?.text
      == "  Bob          (gallery)                0 clean, 0 spoiled, 1 blamed"
  })
}

test "someone who stands up from the bench sits down at its back" with scenarios {
  with_server(() => {
    join_five()
    before = Look(send("ann", "set\nlook\n"))
    expect send("ann", "sit\n") == "You're on a stool.\n"
    expect send("di", "sit\n") == on_bench(1)
    expect send("di", "stand\n") == in_gallery
    expect receive("ed") == "You shuffle along. " + on_bench(1)
    expect send("di", "sit\n") == on_bench(2)
    _ = send("ed", "quit\n")
    expect receive("di") == "Ed clocks out.\nYou shuffle along. " + on_bench(1)
    expect receive("ann") == "Ed clocks out.\n"
    expect look("ann").rows[..3] == before.rows[..3]
    expect ["\n  sit ", "\n  stand ", "\n  spike "].all(
      command => send("di", "help\n").contains(command)
    )
  })
}

test "a cast passes the stool to the first on the bench" with scenarios {
  with_server(() => {
    join_five()
    _ = send("ann", "set\npull\n")
    wait(6s)
    expect receive("ann").ends_with(
      "You've had your turn, and someone is waiting for your stool.\nDi climbs onto a stool.\n"
        + on_bench(2)
    )
    expect receive("ed").ends_with(
      "Ann leaves a stool for the bench.\nDi climbs onto a stool.\nYou shuffle along. "
        + on_bench(1)
    )

    seen = send("di", "look\n")
    expect seen.contains("The editor hands you a headline: ")
    expect Look(seen).letters_in("Di") == []
    expect Look(seen).rows.last()?.text
      == "  Ann          (bench 2)                1 clean, 0 spoiled, 0 blamed"

    close("bob")
    expect send("ed", "", 1ms).contains("The editor hands you a headline: ")
    expect receive("ann").ends_with("Ed climbs onto a stool.\nYou shuffle along. " + on_bench(1))
  })
}

test "watchers keep their stools until someone is waiting" with scenarios {
  with_server(() => {
    for name in ["ann", "bob", "cy"] {
      _ = send(name, "{name}\nplain\nset\n")
      wait(800ms)
    }

    wait(2m)
    before = look("cy")
    expect before.rows.size == 4 and before.names().has("Pip")
    expect before.rows.count(row => row.score.ends_with(", watching")) == 3
    for name in ["ann", "bob"] { _ = receive(name) }

    var heard = join("di")
    wait(600ms)
    heard.add(receive("di"))
    expect heard.contains("Ann leaves a stool for the gallery, and tips a line back")
    expect heard.contains("The editor hands you a headline: ")
    expect not heard.contains("sent out") and not heard.contains("The editor pulls")
    expect receive("ann").contains(
      "You were only watching, and someone is waiting for your stool. Your letters go back.\n"
        + in_gallery
    )

    expect send("ann", "sit\n").starts_with(on_bench(1))
    wait(600ms)
    after = look("ann")
    expect after.row("Bob").shows == "(gallery)"
    expect after.row("Ann").shows.bytes.all(byte => byte is '_' | ' ')
    expect receive("cy").contains("Pip is sent out for buns")
    expect look("cy").own_headline == (before.own_headline else panic("Cy had no headline"))
    expect not after.letters_in("Cy").is_empty()
  })
}

test "of those who sit at once, one gets the free stool and the rest a number each" with scenarios {
  with_server(() => {
    for name in ["ann", "bob"] { _ = join(name) }
    rivals = ["cy", "di", "ed"]
    for name in rivals { _ = send(name, "{name}\nstand\n") }
    for name in rivals { _ = receive(name) }
    replies = simulate(only: [], () => tasks.map(rivals, name => send(name, "sit\n")))
    for news in ["You climb onto a stool.", on_bench(1), on_bench(2)] {
      expect replies.count(reply => reply.contains(news)) == 1
    }
  })
}

test "stools that are given up at once go to the bench in order" with scenarios {
  with_server(() => {
    join_five()
    _ = send("ann", "set\n")
    _ = simulate(only: [], () => tasks.map(["ann", "bob", "cy"], name => match name {
      "ann" => send(name, "stand\nsit\n")
      "bob" => send(name, "quit\n")
      else => send(name, "set\nlook\n")
    }))

    expect send("ann", "sit\n").ends_with(on_bench(1))
    seen = send("di", "look\n")
    expect seen.cut_text("Ed climbs onto a stool.").0.contains("You climb onto a stool.")
    expect Look(seen).names().sorted() == ["Ann", "Cy", "Di", "Ed"]
  })
}

// ---- A crowd ----

// A player who does what the latest hint says, and pulls by their tenth move on a headline.
type Follower { name: Text, hint: Text = "", moves: Int = 0 }

fn Follower.make_move(edit self) {
  for line in send(@name, "", 1ms).lines() { @hear(line) }
  if @hint.is_empty() { return }
  @moves += 1
  command = if @moves >= 10 { "pull" } else { @hint[..] }
  for line in send(@name, "{command}\n", 1ms).lines() { @hear(line) }
}

fn Follower.hear(edit self, line: Str) {
  if line.starts_with("The editor hands you a headline") { @moves = 0 }
  if line.starts_with("You haul on the lever") { @hint = "" }
  if line.cut_text("Type: ").1 is some(hint) and hint != "cloth" { @hint = hint }
}

test "twelve people who follow the hints take turns, and all cast a line" with scenarios {
  set_time_limit(120s)
  with_server(() => {
    _ = send("critic", "critic\nplain\nstand\n")
    var crowd = List.filled_by(12, number => Follower { name: "P{number}" })
    for edit player in crowd {
      for line in send(player.name, "{player.name}\nplain\n").lines() { player.hear(line) }
    }

    var script = Script()
    var bench = crowd[3..].map(player => copy player.name), casters = Set<Text>()
    for round in 0..200 {
      script.run_to(3 * round)
      for edit player in crowd { player.make_move() }
      heard = send("critic", "look\n")
      expect Look(heard).rows.count(row => not row.shows.starts_with("(") and row.name != "Pip")
        == 3
      for line in heard.lines() {
        if line.strip_suffix(" leaves a stool for the bench.") is some(name) { bench.push(name) }
        if line.strip_suffix(" climbs onto a stool.") is some(name) {
          expect bench.remove(0) == name
        }

        if line.strip_prefix("KA-CHUNK! ") is some(cast) { casters.add(cast.cut(' ').0) }
      }
    }

    expect crowd.all(player => casters.has(player.name))
  })
}
