// Spiking a headline, and hearing that a letter is back.
import tasks
import server/scenarios { wait, write_bytes }
import ../machine { font, letters_of }
import ../main {
  bob_pinches_anns_b, cast_panel, join, join_needing_b, keep_playing, receive, send, set_all_but_b,
  with_server,
}
import ./replies {
  b_is_back, headline_dealt, headline_in, in_gallery, line_in, no_score, row_in, spares_in,
}

test "a spike brings a new headline, and the room hears that the letters are back" with scenarios {
  with_server(() => {
    _ = send("ann", "ann\nset\n")
    join_needing_b("bob")
    _ = send("cy", "cy\nstand\n")
    before = send("bob", "set\nlook\n")
    _ = receive("ann")

    heard = send("ann", "spike\n")
    expect heard.starts_with("You spike MAYOR OPENS BRIDGE,") and heard.ends_with("\nType: set\n")
    expect headline_dealt(heard) != "MAYOR OPENS BRIDGE"
    expect headline_dealt(heard) != headline_in(before)
    news = "Ann spikes MAYOR OPENS BRIDGE, and tips a line back into the machine.\n"
    expect receive("cy") == news

    // The hint names the first letter that he's short of.
    gap = line_in(before, "Bob").find('_') else panic("Bob has all his letters")
    letter = Char(headline_in(before)[gap])
    expect receive("bob") == news + "Your {letter} is back in the machine. Type: set\n"

    seen = send("bob", "look\ncloth\n")
    expect letters_of(line_in(seen, "Ann")) == [] and line_in(seen, "Bob") == line_in(before, "Bob")
    expect seen.count(no_score) == 3 and seen.contains("the cloth is still blank")
  })
}

test "a player may spike again and again" with scenarios {
  with_server(() => {
    var anns = headline_dealt(join("ann"))
    bobs = headline_dealt(join("bob"))
    for _ in 0..50 {
      next = headline_dealt(send("ann", "SPIKE!\n"))
      expect next != anns and next != bobs
      anns = next
    }

    expect letters_of(spares_in(send("ann", "look\n"))) == font
  })
}

test "a thief who spikes is still blamed" with scenarios {
  with_server(() => {
    bob_pinches_anns_b()
    _ = send("bob", "spike\n")
    expect receive("ann").ends_with("Your B is back in the machine. Type: set\n")
    _ = send("ann", "pull\n")
    wait(7s)
    heard = send("ann", "look\n")
    expect heard.contains("Blame Bob, who took the B.") and not heard.contains("since fled")
    expect row_in(heard, "Bob").ends_with("0 clean, 0 spoiled, 1 blamed")
  })
}

test "nobody is blamed for a spiked line" with scenarios {
  with_server(() => {
    bob_pinches_anns_b()
    _ = send("ann", "spike\n")
    seen = send("bob", "stand\nlook\n")
    for name in ["Ann", "Bob"] { expect row_in(seen, name).ends_with(no_score) }
    panel = cast_panel("ann")
    expect panel.contains("No. 1, cast by Ann.") and not panel.contains("Bob")
    expect row_in(send("bob", "look\n"), "Bob").ends_with(no_score)
  })
}

test "a spike is refused as a set is, at the lever or off a stool" with scenarios {
  with_server(() => {
    for name in ["ann", "bob"] { _ = join(name) }
    _ = send("ann", "set\npull\n")
    expect send("ann", "spike\n") == "Too late. It takes both hands to hold the lever.\n"
    wait(6s)
    expect receive("ann").contains("Ann casts: MAYOR OPENS BRIDGE")
    _ = send("bob", "stand\n")
    expect send("bob", "spike\n") == in_gallery
  })
}

test "no letter is lost when people spike, set and pinch at once" with scenarios {
  with_server(() => {
    _ = send("ann", "ann\nset\n")
    join_needing_b("bob")
    _ = join("cy")
    _ = simulate(only: [], () => tasks.map(["ann", "bob", "cy"], name => {
      send(name, "pinch B\n") + send(name, "spike\n") + send(name, "set\n")
    }))

    seen = send("di", "di\nlook\ncloth\n")
    in_lines = ["Ann", "Bob", "Cy"].map(name => line_in(seen, name)).join("")
    expect letters_of(in_lines + spares_in(seen)).sorted() == font
    expect seen.count(no_score) == 4 and seen.contains("the cloth is still blank")
  })
}

test "a spike of an empty line brings nobody's letter back" with scenarios {
  with_server(() => {
    _ = send("ann", "ann\nset\n")
    _ = join("bob")
    set_all_but_b("bob")
    for is_first in [true, false, false] {
      _ = send("ann", "spike\n")
      heard = receive("bob")
      expect heard.starts_with("Ann spikes ")
      expect heard.cut('\n').1 == if is_first { b_is_back } else { "" }
    }
  })
}

test "a player hears once that their letter is back, when two lines go back together"
    with scenarios {
  with_server(() => {
    for name in ["ann", "bob", "cy"] { _ = join(name) }
    for name in ["ann", "bob"] { _ = send(name, "set\n") }
    set_all_but_b("cy")

    // Ann and Bob make their last moves at the same moment.
    for name in ["ann", "bob"] { _ = write_bytes(name, "set\n", 0s) }
    for name in ["di", "ed"] { _ = join(name) }
    heard = keep_playing(["cy"], 59s)
    wait(2s)
    news = receive("cy")
    expect not heard.contains("is back") and news.count("leaves a stool for the gallery") == 2
    expect news.count("is back") == 1 and news.contains(b_is_back)
  })
}
