// The cloth, and how it is shown.
import server/scenarios { close, wait, write_bytes }
import ../main { bridge_and_baker, cast_panel, join, join_needing_b, receive, send, with_server }
import ./replies { Look }

test "an empty line is a look, and a choice of plain or color is confirmed" with scenarios {
  with_server(() => {
    bridge_and_baker()
    seen = send("ann", "look\n")
    expect Look(seen).row("Bob").shows == "_AKER WINS GOLD CUP" and send("ann", "\n") == seen
    expect send("ann", "plain\n") == "You'll see the cloth in plain text.\n"
    expect send("ann", "colour\n") == "You'll see the cloth in color text.\n"
  })
}

test "a latecomer reads the same cloth as those who were there" with scenarios {
  with_server(() => {
    expect send("ann", "ann\ncloth\n").contains("the cloth is still blank")
    _ = send("ann", "set\n")
    join_needing_b("bob")
    _ = send("ann", "pull\n")
    _ = send("bob", "pinch B\n")
    wait(7s)
    as_cast = receive("ann")
    cloth = send("ann", "cloth\n")
    expect as_cast.contains(cloth.cut_text("That's up to").0)
    expect cloth.contains("Blame Bob, who took the B.")

    close("ann")
    close("bob")
    wait(1m)
    expect join("cy").contains("The cloth already has 1 line on it.")
    expect send("cy", "cloth 1\n") == cloth
    expect send("cy", "cloth 2\n") == "The cloth is blank after No. 1.\n"

    undyed = send("cy", "plain\ncloth\n")
    expect undyed.contains("MAYOR OPENS FRIDGE * MAYOR OPENS FRIDGE")
    expect cloth.contains("\u{1b}[") and not undyed.contains("\u{1b}")
    expect send("cy", "color\ncloth\n").ends_with(cloth)
  })
}

test "every line stays on the cloth as it was first stamped, under its own number" with scenarios {
  with_server(() => {
    palette = each("plain", "color")
    for name in ["Ann", "Bob"] { _ = send(name, "{name}\n{palette}\n") }
    var panels = List<Text>()
    for number in 1..=7 {
      name = if number % 2 == 1 { "Ann" } else { "Bob" }
      _ = receive(name)
      panels.push(cast_panel(name))
      expect panels[number - 1].contains("No. {number}, cast by {name}.")

      // The first line hasn't changed, and the latest ones end with this.
      expect send(name, "cloth 1\n").starts_with(panels[0])
      expect send(name, "cloth\n").starts_with(panels.last_items(3).join("") + "That's up to")
    }

    close("Ann")
    close("Bob")
    wait(1m)
    expect send("cy", "cy\n{palette}\n").contains("The cloth already has 7 lines on it.")
    expect send("cy", "cloth 1\n")
      == panels[..3].join("") + "That's up to No. 3 of 7. Read on with: cloth 4\n"
    expect send("cy", "cloth 4\n")
      == panels[3..6].join("") + "That's up to No. 6 of 7. Read on with: cloth 7\n"
    expect send("cy", "cloth 7\n")
      == panels[6] + "That's up to No. 7 of 7. Start from the top with: cloth 1\n"
  })
}

test "a slow reader is shown each line that was cast, and not just the latest" with scenarios {
  with_server(() => {
    for name in ["Ann", "Bob"] { _ = send(name, "{name}\nplain\n") }
    _ = write_bytes("Ann", "help\n".repeat(400), 0s)
    panels = List.filled_by(3, _ => cast_panel("Bob"))
    heard = send("Ann", "", 5s).split_text("KA-CHUNK!").list()
    expect heard.size == 4
    for at, panel in panels { expect heard[at + 1].contains(panel) }
  })
}
