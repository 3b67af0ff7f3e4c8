// Plays out a scene in which the timing matters.
import server/scenarios { checkpoint, wait, write_bytes }
import ../main { send }

pub const trio = ["ann", "bob", "cy"]

// A line that a player had heard by this second, and not by the one before.
pub data Heard { second: Int, name: Text, line: Text }

pub fn wait_until(start: Int, second: Int) {
  wait(Duration.from_ms(max(start + second * 1000 - checkpoint().at, 0)))
}

// Follows a script of who types what, at so many seconds after `start`.
pub fn act_out(start: Int, script: [(Int, Str, Str)]) {
  for (second, name, text) in script.sorted_by(step => step.0) {
    wait_until(start, second)
    _ = write_bytes(name, text, 1ms)
  }
}

// Ann, Bob and Cy clock in ten seconds apart, and Di may follow. Ann's `set`s are at the times
// given, and the other two keep playing. Returns when Ann came.
pub fn dawdle(anns_sets: [Int], does_di_come: Bool) -> Int {
  _ = send("ann", "ann\nset\n")
  start = checkpoint().at - 100  // The scene has listened for this long since the reply.
  var script: List<(Int, Str, Str)> = [(10, "bob", "bob\n"), (20, "cy", "cy\n")]
  if does_di_come { script.push((30, "di", "di\n")) }
  for second in anns_sets { script.push((second, "ann", "set\n")) }
  for second in [21, 41, 61, 81] {
    script.extend([(second, "bob", "set\n"), (second, "cy", "set\n")])
  }

  act_out(start, script)
  start
}

// Ann, Bob and Cy clock in at these seconds and keep playing, while a script is acted out. Returns
// all that those three hear.
pub fn play_on(arrivals: [Int], script: [(Int, Str, Str)], until: Int) -> List<Heard> {
  start = checkpoint().at
  var heard = List<Heard>()
  for second in 0..=until {
    wait_until(start, second)
    var typed = List<(Text, Text)>()
    for (when, name, text) in script {
      if when == second { typed.push((name, text)) }
    }

    for at, name in trio {
      if second < arrivals[at] { continue }
      if second == arrivals[at] { typed.push((name, "{name}\nplain\n")) }
      typed.push((name, if (second - arrivals[at]) % 20 == 0 { "set\n" } else { "" }))
    }

    for (name, text) in typed {
      for line in write_bytes(name, text, 1ms).bytes().utf8_lossy().lines() {
        heard.push(Heard { second, name, line })
      }
    }
  }

  heard
}

// Whether a player heard this within a second of each of these times, and at no other.
pub fn is_told_at(heard: [Heard], name: Str, news: Str, seconds: [Int]) -> Bool {
  told = heard.filter(it => it.name == name and it.line.starts_with(news))
  told.size == seconds.size and every at, it in told { 0 <= it.second - seconds[at] <= 1 }
}
