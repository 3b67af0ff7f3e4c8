// Setting a line, pinching from one, and pulling the lever.
import tasks
import server/scenarios { checkpoint, wait, write_bytes_until }
import ../main { bridge_and_baker, join, join_needing_b, receive, send, with_server }
import ../wording
import ./replies { on_bench }

test "a player is handed a headline, and sets it" with scenarios {
  with_server(() => {
    expect join("ann").contains("The editor hands you a headline: MAYOR OPENS BRIDGE")
    expect send("ann", "look\n").contains("Reads:   _____ _____ ______")
    expect send("ann", "set\n").contains("Reads:   MAYOR OPENS BRIDGE")
    expect send("ann", "who B\n") == "B? You have 1 in MAYOR OPENS BRIDGE. The machine has none.\n"
  })
}

test "who counts a letter in each line, and in the machine" with scenarios {
  with_server(() => {
    bridge_and_baker()
    expect send("ann", "who E\n")
      == "E? You have 2 in MAYOR OPENS BRIDGE. Bob has 1 in _AKER WINS GOLD CUP. The machine has 4.\n"
  })
}

test "the whole room learns who took the B" with scenarios {
  with_server(() => {
    _ = send("ann", "ann\nset\n")
    _ = join("cy")
    join_needing_b("bob")
    _ = send("ann", "pull\n")
    expect receive("bob").contains("Ann hauls on the lever! In 6 seconds: MAYOR OPENS BRIDGE")
    expect send("bob", "pinch b\n").contains("You palm Ann's B. That leaves: MAYOR OPENS FRIDGE")
    expect receive("ann").contains("Who took your B?")
    wait(6s)
    for name in ["ann", "bob", "cy"] {
      heard = receive(name)
      expect heard.contains("Ann casts: MAYOR OPENS FRIDGE")
      expect heard.contains("Blame Bob, who took the B.")
    }
  })
}

test "someone who is robbed at the lever gets no hint to type anything" with scenarios {
  with_server(() => {
    bridge_and_baker()
    _ = send("ann", "pull\n")
    _ = receive("bob")
    expect send("bob", "pinch b ann\n")
      .starts_with("You palm Ann's B. That leaves: MAYOR OPENS FRIDGE\n")
    expect receive("ann").lines() == [
      "Clink. Who took your B?",
      "  Wanted:  MAYOR OPENS BRIDGE",
      "  Reads:   MAYOR OPENS FRIDGE",
      "And the lever is already down.",
    ]
  })
}

test "a pinch from someone who is out or on the bench is refused, and warms no fingers"
    with scenarios {
  with_server(() => {
    bridge_and_baker()
    first_refused_at = checkpoint().at
    expect send("bob", "pinch B from Pip\n") == "You have no colleague called Pip.\n"
    _ = join("cy")
    expect join("di").ends_with(on_bench(1))
    _ = receive("bob")
    expect send("bob", "pinch B from Di\n") == "Di has no B. Type: who B\n"
    expect send("bob", "pinch B\n").starts_with("You palm Ann's B.")
    expect checkpoint().at - first_refused_at < 2000  // So they've had no time to cool.
  })
}

test "of those who grab one B at once, just one ends up with it" with scenarios {
  with_server(() => {
    _ = send("ann", "ann\nset\n")
    thieves = ["bob", "cy", "di"]
    for name in thieves[..2] { join_needing_b(name) }
    _ = join("di")
    replies = simulate(only: [], () => tasks.map(thieves, name => send(name, "pinch B from ann\n")))
    expect replies.count(reply => reply.contains("You palm Ann's B.")) == 1
    expect replies.count(reply => reply.contains("Ann has no B.")) == 1
    expect replies[2] == on_bench(1)
    _ = receive("ann")
    expect send("ann", "who B\n").count(" has 1 in ") == 1
  })
}

test "cast and pull lever are other ways to say pull" with scenarios {
  with_server(() => {
    bridge_and_baker()
    expect send("ann", each("cast\n", "pull lever\n"))
      == "You haul on the lever. The lead is ready in 6 seconds. Hold on to your letters.\n"
  })
}

test "the server's clock casts a line six seconds after the pull" with scenarios {
  with_server(() => {
    _ = send("ann", "ann\nset\n")
    _ = join("bob")
    wait(200ms * each(0..5))
    pulled_at = checkpoint().at
    _ = write_bytes_until("ann", "pull\n", 10s, reply => reply.bytes().contains("KA-CHUNK!"))

    // The clock ticks every 250 ms, and the scene listens for 100 ms more.
    expect 6100 <= checkpoint().at - pulled_at <= 6350
  })
}

test "visitors who pull and leave don't hold up the next line" with scenarios {
  with_server(() => {
    _ = send("ann", "ann\nset\n")

    // Each visitor pulls behind the one before, who then leaves.
    _ = send("v0", "v0\nset\npull\n")
    for number in 1..=40 {
      expect send("v{number}", "v{number}\nset\npull\n").contains("You haul on the lever.")
      _ = send("v{number - 1}", "quit\n")
    }

    expect send("ann", "pull\n").contains("The lead is ready in 7 seconds.")
    _ = join("bob")  // He keeps the apprentice off Ann's line.
    _ = send("v40", "quit\n")
    wait(7s)
    expect receive("ann").contains("Ann casts: MAYOR OPENS BRIDGE")
  })
}

test "the first game in README.md runs as it's shown" with scenarios {
  with_server(() => {
    expect join("Ann") == """
      WHO TOOK MY B
      The composing room of the Morning Bugle. One machine, too few letters.
      What's your name?
      Morning, Ann. Here's how we do things:
      {wording.help}Pip the apprentice sidles in to keep you company. Count your letters.
      The editor hands you a headline: MAYOR OPENS BRIDGE
      Type: set

      """

    join_needing_b("Bob")
    expect receive("Ann").lines().filter(line => not line.starts_with("Bob spikes "))
      == ["Bob clocks in.", "Pip is sent out for buns, and made to empty his pockets first."]
    expect send("Ann", "plain\nset\npull\n") == """
      You'll see the cloth in plain text.
      Clatter, clatter.
        Wanted:  MAYOR OPENS BRIDGE
        Reads:   MAYOR OPENS BRIDGE
      Every letter is in place. Type: pull
      You haul on the lever. The lead is ready in 6 seconds. Hold on to your letters.

      """

    _ = send("Bob", "pinch B\n")
    wait(6s)
    heard = receive("Ann")
    expect heard.starts_with("Clink. Who took your B?\n") and heard.ends_with("\nType: set\n")
    expect heard.contains("already down.\n\nKA-CHUNK! Ann casts: MAYOR OPENS FRIDGE\n|: * MAYOR")
    for story in [
      "No. 1, cast by Ann.",
      "It should have said MAYOR OPENS BRIDGE.",
      "Blame Bob, who took the B.",
    ] {
      expect heard.contains(story)
    }
  })
}
