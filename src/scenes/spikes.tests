// Spiking a headline, and hearing that a letter is back.
import tasks
import server/scenarios { wait, write_bytes }
import ../machine { font }
import ../main {
  bob_pinches_anns_b, bridge_and_baker, cast_panel, join, join_needing_b, keep_playing, look,
  receive, send, spike_until, with_server,
}
import ./replies { Look, b_is_back, headline_dealt, in_gallery, no_score }

test "a spike brings a new headline, and the room hears that the letters are back" with scenarios {
  with_server(() => {
    _ = send("ann", "ann\nset\n")
    join_needing_b("bob")
    _ = send("cy", "cy\nstand\n")
    before = Look(send("bob", "set\nlook\n"))
    _ = receive("ann")

    heard = send("ann", "spike\n")
    expect heard.starts_with("You spike MAYOR OPENS BRIDGE,") and heard.ends_with("\nType: set\n")
    expect headline_dealt(heard) != "MAYOR OPENS BRIDGE"
    expect before.own_headline != headline_dealt(heard)
    news = "Ann spikes MAYOR OPENS BRIDGE, and tips a line back into the machine.\n"
    expect receive("cy") == news

    // The hint names the first letter that he's short of.
    expect receive("bob")
      == news + "Your {before.first_gap("Bob")} is back in the machine. Type: set\n"

    seen = send("bob", "look\ncloth\n")
    expect Look(seen).letters_in("Ann") == [] and Look(seen).row("Bob") == before.row("Bob")
    expect seen.count(no_score) == 3 and seen.contains("the cloth is still blank")
  })
}

test "a player may spike again and again" with scenarios {
  with_server(() => {
    var anns = headline_dealt(join("ann"))
    bobs = headline_dealt(join("bob"))
    for _ in 0..50 {
      next = headline_dealt(send("ann", "SPIKE!\n"))
      expect next != anns and next != bobs
      anns = next
    }

    expect look("ann").spares.bytes == font
  })
}

test "a thief who spikes is still blamed" with scenarios {
  with_server(() => {
    bob_pinches_anns_b()
    _ = send("bob", "spike\n")
    expect receive("ann").ends_with("Your B is back in the machine. Type: set\n")
    _ = send("ann", "pull\n")
    wait(7s)
    heard = send("ann", "look\n")
    expect heard.contains("Blame Bob, who took the B.") and not heard.contains("since fled")
    expect Look(heard).row("Bob").score == "0 clean, 0 spoiled, 1 blamed"
  })
}

test "nobody is blamed for a spiked line" with scenarios {
  with_server(() => {
    bob_pinches_anns_b()
    _ = send("ann", "spike\n")
    seen = Look(send("bob", "stand\nlook\n"))
    for name in ["Ann", "Bob"] { expect seen.row(name).score == no_score }
    panel = cast_panel("ann")
    expect panel.contains("No. 1, cast by Ann.") and not panel.contains("Bob")
    expect look("bob").row("Bob").score == no_score
  })
}

test "a spike is refused as a set is, at the lever or off a stool" with scenarios {
  with_server(() => {
    for name in ["ann", "bob"] { _ = join(name) }
    _ = send("ann", "set\npull\n")
    expect send("ann", "spike\n") == "Too late. It takes both hands to hold the lever.\n"
    wait(6s)
    expect receive("ann").contains("Ann casts: MAYOR OPENS BRIDGE")
    _ = send("bob", "stand\n")
    expect send("bob", "spike\n") == in_gallery
  })
}

test "no letter is lost when people spike, set and pinch at once" with scenarios {
  with_server(() => {
    _ = send("ann", "ann\nset\n")
    join_needing_b("bob")
    _ = join("cy")
    _ = simulate(only: [], () => tasks.map(["ann", "bob", "cy"], name => {
      send(name, "pinch B\n") + send(name, "spike\n") + send(name, "set\n")
    }))

    seen = send("di", "di\nlook\ncloth\n")
    expect Look(seen).lines().size == 3 and Look(seen).all_letters() == font
    expect seen.count(no_score) == 4 and seen.contains("the cloth is still blank")
  })
}

test "a spike of an empty line brings nobody's letter back" with scenarios {
  with_server(() => {
    bridge_and_baker()
    for is_first in [true, false, false] {
      _ = send("ann", "spike\n")
      heard = receive("bob")
      expect heard.starts_with("Ann spikes ")
      expect heard.cut('\n').1 == if is_first { b_is_back } else { "" }
    }
  })
}

test "a player hears once that their letter is back, when two lines go back together"
    with scenarios {
  with_server(() => {
    for name in ["ann", "bob", "cy"] { _ = join(name) }
    for name in ["ann", "bob"] { _ = send(name, "set\n") }
    spike_until("cy", headline => headline.starts_with("B"))
    _ = send("cy", "set\n")

    // Ann and Bob make their last moves at the same moment.
    for name in ["ann", "bob"] { _ = write_bytes(name, "set\n", 0s) }
    for name in ["di", "ed"] { _ = join(name) }
    heard = keep_playing(["cy"], 59s)
    wait(2s)
    news = receive("cy")
    expect not heard.contains("is back") and news.count("leaves a stool for the gallery") == 2
    expect news.count("is back") == 1 and news.contains(b_is_back)
  })
}
