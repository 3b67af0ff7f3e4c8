// The editor's warnings and pulls.
import server/scenarios { checkpoint }
import ../main { join, join_five, look, receive, send, with_server }
import ./replies { Look, in_gallery, on_bench }
import ./script { act_out, dawdle, is_told_at, play_on, trio, wait_until }

const warning = "Someone is waiting for your stool. You have 15 seconds."
const time_is_up = "Time's up. The editor pulls your lever"

test "the editor pulls the lever at 90 seconds, if someone is waiting" with scenarios {
  with_server(() => {
    does_di_come = each(true, false)
    start = dawdle([20, 40, 60, 80], does_di_come)
    wait_until(start, 89)
    expect not send("cy", "look\n").contains("AT THE LEVER")
    wait_until(start, 91)
    expect receive("cy").contains("The editor pulls Ann's lever! In 6 seconds: ") == does_di_come
    expect receive("ann").contains("The editor pulls your lever") == does_di_come
    if not does_di_come {
      wait_until(start, 130)
      expect receive("cy") == ""
      return
    }

    expect send("ann", "set\n").starts_with("Too late.")
    wait_until(start, 97)
    seen = send("di", "look\n")
    expect seen.contains("KA-CHUNK! Ann casts") and seen.contains("hands you a headline")
    expect Look(seen).row("Ann").shows == "(bench 1)" and not seen.contains("Bob's lever")
    wait_until(start, 101)
    expect receive("di").contains("The editor pulls Bob's lever!")
  })
}

test "the editor's pull isn't a move, so its owner may end up in the gallery" with scenarios {
  with_server(() => {
    start = dawdle([20, 33], true)
    wait_until(start, 95)
    expect look("di").row("Ann").score.ends_with(", AT THE LEVER, watching")
    wait_until(start, 105)
    seen = send("di", "look\n")
    expect seen.contains("KA-CHUNK! Ann casts") and seen.contains("hands you a headline")
    expect Look(seen).row("Ann").shows == "(gallery)" and not seen.contains("Bob's lever")
    expect receive("ann")
      .contains("only watching, and someone is waiting for your stool.\n" + in_gallery)
  })
}

test "a passer-by has no lever pulled, and a later wait needs a new warning" with scenarios {
  with_server(() => {
    heard =
      play_on([0, 0, 0], [(95, "di", "di\n"), (100, "di", "quit\n"), (125, "ed", "ed\n")], 141)
    for name in trio {
      expect is_told_at(heard, name, time_is_up, [140])
      expect is_told_at(heard, name, warning, [95, 125])
      expect is_told_at(heard, name, "KA-CHUNK!", [])
    }
  })
}

test "a warning runs on when a caster swaps places with the only one waiting" with scenarios {
  with_server(() => {
    heard = play_on([0, 10, 20], [(50, "ann", "spike\n"), (65, "di", "di\n")], 126)
    expect is_told_at(heard, "bob", warning, [85]) and is_told_at(heard, "bob", time_is_up, [100])
    expect is_told_at(heard, "bob", "Di climbs onto a stool.", [106])
    expect is_told_at(heard, "bob", on_bench(1).trim(), [106, 110])  // He types `set` at 110.
    expect is_told_at(heard, "cy", warning, [95]) and is_told_at(heard, "cy", time_is_up, [110])
    expect is_told_at(heard, "ann", warning, [125])
  })
}

test "while nobody waits, a spike begins a new turn of 90 seconds" with scenarios {
  with_server(() => {
    _ = send("ann", "ann\nset\n")
    start = checkpoint().at - 100  // The scene has listened for this long since the reply.
    var script: List<(Int, Str, Str)> = [
      (10, "bob", "bob\n"),
      (20, "cy", "cy\n"),
      (50, "ann", "spike\n"),
      (65, "di", "di\n"),
    ]
    for (name, from) in [("ann", 20), ("bob", 10), ("cy", 20)] {
      for second in from..95 by 20 { script.push((second, name, "set\n")) }
    }

    act_out(start, script)
    wait_until(start, 95)
    expect not send("di", "look\n").contains("AT THE LEVER")
    act_out(start, [(100, "ann", "set\n"), (100, "cy", "set\n")])
    wait_until(start, 101)
    heard = receive("di")
    expect heard.contains("The editor pulls Bob's lever!") and not heard.contains("Ann's lever")
  })
}

test "a spike puts off neither the warning nor the pull, while someone waits" with scenarios {
  with_server(() => {
    script = [(10, "di", "di\n"), (45, "cy", "spike\nset\n"), (80, "cy", "spike\nset\n")]
    heard = play_on([0, 0, 0], script, 100)
    for name in trio {
      expect is_told_at(heard, name, warning, [75]) and is_told_at(heard, name, time_is_up, [90])
    }

    expect is_told_at(heard, "cy", "Di climbs onto a stool.", [96])
  })
}

test "someone who spikes every 45 seconds loses their stool like the rest" with scenarios {
  with_server(() => {
    start = checkpoint().at
    join_five()
    var script: List<(Int, Str, Str)> = [(45, "cy", "spike\nset\n"), (90, "cy", "spike\nset\n")]
    for name in ["ann", "bob", "cy"] {
      for second in 5..90 by 20 { script.push((second, name, "set\n")) }
    }

    act_out(start, script)
    wait_until(start, 101)
    expect look("cy").row("Cy").shows == "(bench 2)"
  })
}

test "three who keep spiking can't keep the first on the bench for 100 seconds" with scenarios {
  with_server(() => {
    hogs = ["ann", "bob", "cy"]
    for name in hogs { _ = join(name) }
    start = checkpoint().at
    expect join("di").ends_with(on_bench(1))
    stalling = each("spike\n", "spike\nset\n")
    var heard = ""
    for second in 2..100 by 4 {
      act_out(start, hogs.map(name => (second, name, stalling)))
      heard.add(receive("di"))
      if second < 90 { expect not heard.contains("You climb onto a stool.") }
    }

    expect heard.contains("You climb onto a stool.") and checkpoint().at - start < 100_000
  })
}
