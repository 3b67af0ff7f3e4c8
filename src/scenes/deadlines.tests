// The editor's warnings and pulls.
import server/scenarios
import ../main { join, look, send, with_server }
import ./replies { in_gallery, on_bench }
import ./script { Script }

const trio = ["ann", "bob", "cy"]
const warning = "Someone is waiting for your stool. You have 15 seconds."
const time_is_up = "Time's up. The editor pulls your lever"

// Ann, Bob and Cy clock in at these seconds, and keep playing.
fn trio_playing(arrivals: [Int], until: Int) -> Script {
  var script = Script()
  for at, name in trio { script.plays(name, arrivals[at], until) }
  script
}

test "the editor pulls the lever at 90 seconds, if someone is waiting" with scenarios {
  with_server(() => {
    does_di_come = each(true, false)
    var script = trio_playing([0, 10, 20], until: 89)
    if does_di_come { script.at(30, "di", "di\n") }
    script.run_to(89)
    expect not look("cy").rows.any(row => row.score.contains("AT THE LEVER"))
    script.run_to(91)
    pulls: List<Int> = if does_di_come { [90] } else { [] }
    expect script.is_told_at("cy", "The editor pulls Ann's lever! In 6 seconds: ", pulls)
    expect script.is_told_at("ann", time_is_up, pulls)
    if not does_di_come {
      script.run_to(130)
      expect script.heard_by("cy", since: 92) == ""
      return
    }

    expect send("ann", "set\n").starts_with("Too late.")
    script.run_to(97)
    heard = script.heard_by("di")
    expect heard.contains("KA-CHUNK! Ann casts") and heard.contains("hands you a headline")
    expect look("di").row("Ann").shows == "(bench 1)"
    script.run_to(101)
    expect script.is_told_at("di", "The editor pulls Bob's lever!", [100])
  })
}

test "the editor's pull isn't a move, so its owner may end up in the gallery" with scenarios {
  with_server(() => {
    var script = Script()
    script.plays("ann", from: 0, until: 20)
    script.plays("bob", from: 10, until: 89)
    script.plays("cy", from: 20, until: 89)
    script.at(30, "di", "di\n")
    script.at(33, "ann", "set\n")
    script.run_to(95)
    expect look("di").row("Ann").score.ends_with(", AT THE LEVER, watching")
    script.run_to(105)
    heard = script.heard_by("di")
    expect heard.contains("KA-CHUNK! Ann casts") and heard.contains("hands you a headline")
    expect look("di").row("Ann").shows == "(gallery)" and not heard.contains("Bob's lever")
    expect script.heard_by("ann")
      .contains("only watching, and someone is waiting for your stool.\n" + in_gallery)
  })
}

test "a passer-by has no lever pulled, and a later wait needs a new warning" with scenarios {
  with_server(() => {
    var script = trio_playing([0, 0, 0], until: 141)
    script.at(95, "di", "di\n")
    script.at(100, "di", "quit\n")
    script.at(125, "ed", "ed\n")
    script.run_to(141)
    for name in trio {
      expect script.is_told_at(name, time_is_up, [140])
      expect script.is_told_at(name, warning, [95, 125])
      expect script.is_told_at(name, "KA-CHUNK!", [])
    }
  })
}

test "a warning runs on when a caster swaps places with the only one waiting" with scenarios {
  with_server(() => {
    var script = trio_playing([0, 10, 20], until: 126)
    script.at(50, "ann", "spike\n")
    script.at(65, "di", "di\n")
    script.run_to(126)
    expect script.is_told_at("bob", warning, [85]) and script.is_told_at("bob", time_is_up, [100])
    expect script.is_told_at("bob", "Di climbs onto a stool.", [106])
    expect script.is_told_at("bob", on_bench(1).trim(), [106, 110])  // He types `set` at 110.
    expect script.is_told_at("cy", warning, [95]) and script.is_told_at("cy", time_is_up, [110])
    expect script.is_told_at("ann", warning, [125])
  })
}

// ---- Spikes and the 90 seconds ----

test "while nobody waits, a spike begins a new turn of 90 seconds" with scenarios {
  with_server(() => {
    var script = trio_playing([0, 10, 20], until: 100)
    script.at(50, "ann", "spike\n")
    script.at(65, "di", "di\n")
    script.run_to(95)
    expect not look("di").rows.any(row => row.score.contains("AT THE LEVER"))
    script.run_to(101)
    expect script.is_told_at("di", "The editor pulls Bob's lever!", [100])
    expect not script.heard_by("di").contains("Ann's lever")
  })
}

test "a spike puts off neither the warning nor the pull, while someone waits" with scenarios {
  with_server(() => {
    var script = trio_playing([0, 0, 0], until: 100)
    script.at(10, "di", "di\n")
    for second in [45, 80] { script.at(second, "cy", "spike\nset\n") }
    script.run_to(100)
    for name in trio {
      expect script.is_told_at(name, warning, [75]) and script.is_told_at(name, time_is_up, [90])
    }

    expect script.is_told_at("cy", "Di climbs onto a stool.", [96])
  })
}

test "someone who spikes every 45 seconds loses their stool like the rest" with scenarios {
  with_server(() => {
    var script = trio_playing([0, 0, 0], until: 89)
    for name in ["di", "ed"] { script.at(0, name, "{name}\n") }
    for second in [45, 90] { script.at(second, "cy", "spike\nset\n") }
    script.run_to(101)
    expect script.is_told_at("cy", "You spike ", [45, 90])
    expect look("cy").row("Cy").shows == "(bench 2)"
  })
}

test "three who keep spiking can't keep the first on the bench for 100 seconds" with scenarios {
  with_server(() => {
    for name in trio { _ = join(name) }
    var script = Script()
    script.at(0, "di", "di\n")
    stalling = each("spike\n", "spike\nset\n")
    for second in 2..100 by 4 {
      for name in trio { script.at(second, name, stalling) }
    }

    script.run_to(98)
    expect script.times_told("di", on_bench(1).trim()) == [0]
    expect script.times_told("di", "You climb onto a stool.") is [seated] and seated >= 90
  })
}
