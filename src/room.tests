// What the tests of the room's parts share, and then random mornings that try all of the parts
// together.
import ./machine { font, reading }

const crowd: List<Text> = ["Ann", "Bob", "Cy", "Di", "Ed", "Flo", "Gus", "Hal"]

// These people clock in, in this order.
fn room_of(names: [Str], seed: Int = 1) -> Room {
  var room = Room(seed)
  for name in names { _ = room.join(name, Clock.monotonic()) }
  room
}

// A room in which these players have these headlines, and have set them in this order.
pub fn room_with(lines: [(Str, Str)]) -> Room {
  var room = Room(1)
  for (name, headline) in lines { room.join_and_set(name, headline) }
  room
}

// A person clocks in and takes a free stool. Their headline is swapped for this one, which they
// set.
fn Room.join_and_set(edit self, name: Str, headline: Str) {
  _ = @join(name, Clock.monotonic())
  @replace_line(name, headline, Clock.monotonic())
  _ = @play(name, :set, Clock.monotonic())
}

// A minute passes with nobody playing, so the apprentice comes. He's given this headline.
fn Room.wait_for_pip(edit self, headline: Str) {
  expect @tick(Clock.monotonic() + 60s) == [:arrived("Pip")]
  @replace_line("Pip", headline, Clock.monotonic())
}

fn bridge_and_bear() -> Room {
  room_with([("Ann", "MAYOR OPENS BRIDGE"), ("Bob", "BEAR WINS")])
}

fn Room.reads(self, name: Str) -> Text { reading(@brass.line(name)) }

fn Room.headline(self, name: Str) -> Text { machine.headline(@brass.line(name)) }

fn Room.thieves(self, name: Str) -> List<Text> {
  @brass.line(name).filter_map(slot => slot.thief?.name)
}

fn Room.has_shared_headline(self) -> Bool {
  Set.of(@brass.lines.map((_, line) => machine.headline(line))).size < @brass.lines.size
}

fn Room.next_stamp(edit self, now: MonotonicTime) -> Stamp {
  [:cast(stamp), ..] = @tick(now) else panic("nothing was cast")
  stamp
}

fn see_spike(before: Room, after: Room, name: Str, headline: Str) {
  expect name != "Pip" and headline == before.headline(name) and headline != after.headline(name)
  expect after.brass.line(name).all(slot => slot.held is none and slot.thief is none)
  expect not after.has_shared_headline() and not after.recent_headlines.has(after.headline(name))
  for person, was in before.players {
    if person == "Pip" { continue }
    player = after.players[person]
    expect (player.clean, player.spoiled, player.blamed) == (was.clean, was.spoiled, was.blamed)
    expect person == name or after.brass.lines.get(person) == before.brass.lines.get(person)
  }
}

// ---- Random mornings ----

const word_list: [u8] = embed "words.txt"
const real_words: Set<Text> = Set.of(word_list.utf8_lossy().words().map(word => copy word))
const barred_list: [u8] = embed "barred.txt"
const barred_words: Set<Text> = Set.of(barred_list.utf8_lossy().words().map(word => copy word))

// Holds each step of a morning to the rules as a player would see them: by what the lines read, and
// by the events.
type Witness {
  // Who took the right letter from each position of each owner's line.
  thieves: Map<(Text, Int), Text> = Map(),
  last_played: Map<Text, MonotonicTime> = Map(),
}

fn Witness.see(edit self, before: Room, after: Room, events: [Event], now: MonotonicTime) {
  for event in events {
    if event is :pinched(thief, victim, letter, leaves) {
      @see_pinch(before, after, thief, victim, letter, leaves)
    }

    if event is :cast(stamp) { @see_cast(before, stamp) }
    if event is :spiked(name, headline) { see_spike(before, after, name, headline) }
    if event is :dealt(name) | :left(name) | :left_stool(name, _) {
      @thieves.retain((place, _) => place.0 != name)
    }

    if event is :was_set(name) | :pinched(name, _, _, _) | :pulled(name, _) | :took_stool(name) {
      if name != "Pip" { @last_played[name] = now }
    }

    if event is :arrived(name) | :spiked(name, _) and name != "Pip" { @last_played[name] = now }
    if event is :went_to(name, _) | :left_stool(name, _) {
      @last_played[name] = MonotonicTime.distant_past()
    }

    if event is :left(name) | :left_without_line(name) { @last_played.swap_remove(name) }
  }

  // A theft is forgotten once its letter has been put right.
  @thieves.retain((place, _) => {
    (owner, at) = place
    after.reads(owner)[at] != machine.headline(after.brass.line(owner))[at]
  })

  in_lines = after.brass.lines.keys().flat_map(name => machine.letters_of(after.reads(name)))
  expect (in_lines + after.brass.spares).sorted() == font
  for name, _ in after.brass.lines {
    expect not after.reads(name).words().any(word => barred_words.has(word))
  }

  playing = @last_played.count((_, at) => now - at < 60s)
  expect after.has("Pip") == (not @last_played.is_empty() and playing <= 1)
}

fn Witness.see_pinch(
  edit self,
  before: Room,
  after: Room,
  thief: Str,
  victim: Str,
  letter: Letter,
  leaves: Str,
) {
  was = before.reads(victim)
  if after.has(victim) { expect after.reads(victim) == leaves }
  [at] = List.filled_by(was.size, i => i).filter(i => was[i] != leaves[i])
    else panic("a pinch changes one letter")
  expect was[at] == letter
  expect machine.missing(after.brass.line(thief)).size
    == machine.missing(before.brass.line(thief)).size - 1

  // If the pinch sent the apprentice out, his letters came back after the gap was filled.
  var spares = copy after.brass.spares
  if before.has("Pip") and not after.has("Pip") {
    pips_line: Text = if victim == "Pip" { leaves } else { before.reads("Pip") }
    for returned in machine.letters_of(pips_line) {
      _ = spares.remove(spares.find(returned) else panic("he kept a letter"))
    }
  }

  spares.retain(spare => not could_be_barred_with(leaves, before.headline(victim), at, spare))
  if leaves[at] == '_' { expect spares.is_empty() }
  if spares.any(spare => is_real_with(leaves, at, spare)) {
    expect is_real_with(leaves, at, leaves[at])
  }

  if machine.headline(before.brass.line(victim))[at] == letter { @thieves[(victim, at)] = thief }
}

fn Witness.see_cast(self, before: Room, stamp: Stamp) {
  expect stamp.reading == before.reads(stamp.owner)
  var seen = List<(Text, u8)>(), told = List<(Text, u8)>()
  for at, wanted in stamp.headline.bytes {
    if stamp.reading[at] == wanted { continue }
    seen.push((@thieves.get((stamp.owner, at)) else stamp.owner, wanted))
  }

  for culprit in stamp.culprits {
    for letter in culprit.letters { told.push((culprit.name, letter)) }
  }

  for letter in stamp.never_set { told.push((stamp.owner, letter)) }
  expect told.sorted() == seen.sorted()
}

fn is_real_with(line: Str, at: Int, letter: u8) -> Bool {
  word = line[..at].count(" ")
  real_words.has("{line[..at]}{Char(letter)}{line[at + 1..]}".words().list()[word])
}

// Tries every way of putting right the other letters of the word around `at`.
fn could_be_barred_with(line: Str, headline: Str, at: Int, letter: u8) -> Bool {
  var spellings: List<Text> = [""]
  for index in (line[..at].find_last(' ') else -1) + 1..at + line[at..].find_or_end(' ') {
    choices = Set.of(if index == at { [letter, letter] } else { [line[index], headline[index]] })
    spellings = spellings.flat_map(start => choices.map(next => "{start}{Char(next)}"))
  }

  spellings.any(word => barred_words.has(word))
}

fn Room.random_step(edit self, name: Str, now: MonotonicTime, edit rng: random.Rng) -> List<Event> {
  if not @has(name) { return @join(name, now) }
  move: Move = match rng.below(45) {
    0 => return @leave(name, now)
    1..=3 => :pull
    4..=9 => :set
    10..=24 => :pinch(rng.choice(machine.missing(@brass.lines.get(name) else [])) else 'B', none)
    25..=27 => :pinch(font[rng.below(font.size)], crowd[rng.below(crowd.size)])
    28 => return @stand(name, now) catch _ { @tick(now) }
    29..=31 => return @sit(name, now) catch _ { @tick(now) }
    32 => :spike
    else => return @tick(now)
  }

  @play(name, move, now) catch _ { @tick(now) }
}

test "every step of a random morning keeps the rules" {
  // At the slower pace, people drift between playing and watching.
  (seed, players, pace) = (each(0..4), each(1, 2, 3, 8), each(500ms, 8s))
  var room = Room(seed), rng = random.stream(seed, 1), now = Clock.monotonic()
  var witness = Witness {}, pinches = 0, casts = 0
  for _ in 0..1500 {
    before = copy room
    now += pace
    events = room.random_step(crowd[rng.below(players)], now, edit rng)
    witness.see(before, room, events, now)
    pinches += events.count(event => event is :pinched(_, _, _, _))
    casts += events.count(event => event is :cast(_))
  }

  expect pinches >= 10 and casts >= 10
}
