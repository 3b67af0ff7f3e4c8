// Plays out a scene in which the timing matters. A script says who types what at which second, and
// keeps what each of them hears.
import server/scenarios { checkpoint, wait }
import ../main { send }

data Cue { second: Int, name: Text, text: Text }

// A line that a player had heard by this second, and not by the one before.
data Heard { second: Int, name: Text, line: Text }

pub type Script {
  start: Int,
  next_second: Int = 0,
  cues: List<Cue> = [],
  listeners: List<Text> = [],  // whoever has had a cue so far
  heard: List<Heard> = [],
}

// Its seconds are counted from now.
pub fn Script.new() -> Script { Script { start: checkpoint().at } }

// Cues for the same second are acted out in the order given.
pub fn Script.at(edit self, second: Int, name: Str, text: Str) {
  @cues.push(Cue { second, name, text })
}

// The player clocks in, and keeps playing by typing `set` then and every 20 seconds.
pub fn Script.plays(edit self, name: Str, from: Int, until: Int) {
  @at(from, name, "{name}\nplain\n")
  for second in from..=until by 20 { @at(second, name, "set\n") }
}

// Acts out the cues up to and including this second.
pub fn Script.run_to(edit self, last: Int) {
  for second in @next_second..=last {
    wait(Duration.from_ms(max(@start + second * 1000 - checkpoint().at, 0)))
    for cue in @cues.filter(cue => cue.second == second) {
      _ = @listeners.push_unique(cue.name)
      @exchange(second, cue.name, cue.text)
    }

    for name in copy @listeners { @exchange(second, name, "") }
  }

  @next_second = last + 1
}

fn Script.exchange(edit self, second: Int, name: Str, text: Str) {
  for line in send(name, text, 1ms).lines() { @heard.push(Heard { second, name, line }) }
}

pub fn Script.heard_by(self, name: Str, since: Int = 0) -> Text {
  @heard.filter(it => it.name == name and it.second >= since).map(it => "{it.line}\n").join("")
}

// The seconds at which a player heard a line that begins with this.
pub fn Script.times_told(self, name: Str, news: Str) -> List<Int> {
  @heard.filter(it => it.name == name and it.line.starts_with(news)).map(it => it.second)
}

// Whether they heard it within a second of each of these times, and at no other.
pub fn Script.is_told_at(self, name: Str, news: Str, seconds: [Int]) -> Bool {
  times = @times_told(name, news)
  times.size == seconds.size and every at, time in times { 0 <= time - seconds[at] <= 1 }
}
