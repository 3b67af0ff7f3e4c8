// The apprentice's comings and goings.
import server/scenarios { checkpoint, wait, write_bytes }
import ../machine { font }
import ../main { join, join_needing_b, keep_playing, look, receive, send, with_server }
import ./replies { Look, headline_dealt }

test "a lone player is robbed by the apprentice" with scenarios {
  with_server(() => {
    expect send("ann", "ann\nset\n").contains("Pip the apprentice sidles in")
    var heard = ""
    for _ in 0..40 {
      heard.add(send("ann", "set\npull\n"))
      wait(8s)
    }

    expect heard.contains("Who took your") and heard.contains("Blame Pip, who took the")
    expect join("bob").contains("Pip is sent out for buns")
  })
}

test "the apprentice comes a minute after a colleague stops playing" with scenarios {
  with_server(() => {
    _ = join("ann")
    bob_came = checkpoint().at
    expect join("bob").contains("Pip is sent out for buns")
    var heard = keep_playing(["ann"], 30s)
    expect send("bob", "look\ncloth\nwho B\npull\n").contains("There's nothing in your line")
    heard.add(keep_playing(["ann"], 29s))
    expect not (heard + receive("ann") + receive("bob")).contains("sidles in")

    wait(1s)
    for name in ["ann", "bob"] {
      expect receive(name).contains("Pip the apprentice sidles in")
    }

    expect checkpoint().at - bob_came <= 61_000

    expect look("ann").rows.map(row => (copy row.name, row.score.ends_with(", watching")))
      == [("Ann", false), ("Bob", true), ("Pip", false)]
  })
}

test "the apprentice comes at once when only a watcher is left for company" with scenarios {
  with_server(() => {
    for name in ["ann", "bob", "cy"] { _ = join(name) }
    _ = keep_playing(["ann", "bob"], 2m)
    expect receive("cy") == ""
    _ = write_bytes("bob", "quit\n", 1ms)
    expect send("cy", "", 1ms).contains("Pip the apprentice sidles in")
  })
}

test "a watcher can pinch from the apprentice, who is then sent out" with scenarios {
  with_server(() => {
    _ = join("ann")
    join_needing_b("bob")
    _ = keep_playing(["ann"], 61s)

    // A refused pinch doesn't count, so Bob is still a watcher when Pip at last has the B.
    var heard = ""
    while not heard.contains("You palm") {
      _ = send("ann", "set\npull\n")
      wait(11s)
      _ = receive("bob")
      heard = send("bob", "look\npinch B from Pip\nlook\n")
    }

    (_, some(later)) =
      heard.cut_text("You palm Pip's B. That leaves: ") else panic("he took some other letter")
    for news in [later, receive("ann")] { expect news.contains("Pip is sent out for buns") }
    (before, after) = (Look(heard), Look(later))
    expect after.row("Ann").shows == before.row("Ann").shows and after.letters_in("Bob") == ['B']
    expect not after.names().has("Pip") and not later.contains(", watching")
    expect after.all_letters() == font
  })
}

test "a watcher who spikes is playing, and so sends the apprentice out" with scenarios {
  with_server(() => {
    _ = join("ann")
    first = headline_dealt(join("bob"))
    _ = keep_playing(["ann"], 70s)
    before = look("bob")
    expect before.row("Bob").score.ends_with(", watching") and before.names().has("Pip")

    after = send("bob", "spike\nlook\n")
    expect headline_dealt(after) != first and Look(after).own_headline == headline_dealt(after)
    expect after.contains("Pip is sent out for buns") and not after.contains(", watching")
  })
}

test "one watcher's move wakes the apprentice, and a second's sends him out" with scenarios {
  with_server(() => {
    for name in ["ann", "bob"] { _ = send(name, "{name}\nplain\n") }
    wait(3m)
    idle = receive("bob")
    expect idle.contains("Pip the apprentice sidles in") and idle.contains("Pip dozes off")

    var heard = send("bob", "set\n")
    if each(false, true) {
      // Only someone who has woken can doze off again.
      wait(2m)
      heard.add(send("bob", "set\n"))
      expect heard.contains("Pip dozes off")
    }

    wait(5s)
    expect not (heard + receive("bob")).contains("sent out")
    expect send("ann", "set\n").contains("Pip is sent out for buns")
  })
}
