import ./machine { font, reading }

// A room in which these players have these headlines, and have set them in this order.
fn room_with(lines: [(Str, Str)]) -> Room {
  var room = Room(1)
  for (name, headline) in lines { room.join_and_set(name, headline) }
  room
}

// A person clocks in and takes a free stool. Their headline is swapped for this one, which they
// set.
fn Room.join_and_set(edit self, name: Str, headline: Str) {
  _ = @join(name, Clock.monotonic())
  @replace_line(name, headline, Clock.monotonic())
  _ = @play(name, :set, Clock.monotonic())
}

// A minute passes with nobody playing, so the apprentice comes. He's given this headline.
fn Room.wait_for_pip(edit self, headline: Str) {
  expect @tick(Clock.monotonic() + 60s) == [:arrived("Pip")]
  @replace_line("Pip", headline, Clock.monotonic())
}

fn bridge_and_bear() -> Room {
  room_with([("Ann", "MAYOR OPENS BRIDGE"), ("Bob", "BEAR WINS")])
}

fn Room.reads(self, name: Str) -> Text { reading(@brass.line(name)) }

fn Room.headline(self, name: Str) -> Text { machine.headline(@brass.line(name)) }

fn Room.thieves(self, name: Str) -> List<Text> {
  @brass.line(name).filter_map(slot => slot.thief?.name)
}

// Cy takes every spare but these, and still wants another letter.
fn Room.seat_hoarder(edit self, leaving: Str, wanting: Str) {
  var hoard = copy @brass.spares
  for letter in machine.letters_of(leaving) {
    _ = hoard.remove(hoard.find(letter) else panic("it's spare"))
  }

  @join_and_set("Cy", "{machine.spaced(hoard)} {wanting}")
  expect @brass.spares.sorted() == machine.letters_of(leaving)
}

test "MAYOR OPENS BRIDGE becomes MAYOR OPENS FRIDGE" {
  var room = bridge_and_bear()
  expect room.pinch("Bob", 'B', none, Clock.monotonic())
    == [:pinched("Bob", "Ann", 'B', "MAYOR OPENS FRIDGE")]
  expect room.reads("Ann") == "MAYOR OPENS FRIDGE"
  expect room.reads("Bob") == "BEAR WINS"
  expect room.thieves("Ann") == ["Bob"]
}

test "MAYOR OPENS FRIDGE becomes MAYOR OPENS FRINGE, and not FRIZGE" {
  var room = bridge_and_bear()
  now = Clock.monotonic()
  _ = room.pinch("Bob", 'B', none, now)
  room.seat_hoarder(leaving: "NZ", wanting: "D")
  room.rng = random.new(each(0..8))
  _ = room.pinch("Cy", 'D', "Ann", now)
  expect room.reads("Ann") == "MAYOR OPENS FRINGE"
}

test "some vowel drops in for DUKE's U, but never the Y" {
  var room = room_with([("Ann", "DUKE WEDS LOCAL BRIDE")])
  room.seat_hoarder(leaving: "AEOTYYZ", wanting: "U")
  room.rng = random.new(each(0..96))
  _ = room.pinch("Cy", 'U', none, Clock.monotonic())
  expect "AEO".has(room.reads("Ann")[1])
}

test "if no spare will do, the gap stays empty and the thief is still blamed" {
  var room = room_with([("Ann", "DUKE WEDS LOCAL BRIDE")])
  now = Clock.monotonic()
  room.seat_hoarder(leaving: "YY", wanting: "U")
  expect room.pinch("Cy", 'U', none, now) == [:pinched("Cy", "Ann", 'U', "D_KE WEDS LOCAL BRIDE")]
  expect room.reads("Cy") == room.headline("Cy")
  _ = room.pull("Ann", now)
  stamp = room.next_stamp(now + 6s)
  expect stamp.reading == "D_KE WEDS LOCAL BRIDE" and stamp.never_set == []
  expect stamp.culprits == [Culprit { name: "Cy", letters: ['U'], has_fled: false }]
}

test "a real word is passed over if a set could turn it into a barred one" {
  var room = room_with([("Ann", "BANK")])
  room.brass.drop("Ann", 3, 'D')
  room.seat_hoarder(leaving: "WZ", wanting: "B")
  room.rng = random.new(each(0..8))
  _ = room.pinch("Cy", 'B', none, Clock.monotonic())
  expect room.reads("Ann") == "ZAND"
}

test "pinching a letter back clears the thief, and returns the spare" {
  var room = bridge_and_bear()
  _ = room.pinch("Bob", 'B', none, Clock.monotonic())
  _ = room.pinch("Ann", 'B', "Bob", Clock.monotonic())
  expect room.reads("Ann") == "MAYOR OPENS BRIDGE"
  expect room.thieves("Ann") == [] and room.thieves("Bob") == ["Ann"]
}

test "a pinch has to be needed, and from a colleague who has the letter" {
  var room = room_with([("Ann", "BRIDGE"), ("Bob", "BEAR"), ("Cy", "JAM")])
  room.wait_for_pip("ZOO")
  now = Clock.monotonic()
  expect room.pinch("Bob", 'G', none, now) fails :not_needed('G')
  expect room.pinch("Bob", 'E', none, now) fails :not_needed('E')
  expect room.pinch("Pip", 'Z', none, now) fails :to_hand('Z')
  expect room.pinch("Bob", 'B', "Bob", now) fails :no_such_colleague("Bob")
  expect room.pinch("Bob", 'B', "Ed", now) fails :no_such_colleague("Ed")
  expect room.pinch("Bob", 'B', "Cy", now) fails :not_held('B', "Cy")
}

test "fingers take two seconds to cool" {
  var room = room_with([("Ann", "JOB"), ("Bob", "JAB")])
  now = Clock.monotonic()
  _ = room.pinch("Bob", 'B', none, now)
  expect room.pinch("Bob", 'J', none, now + 1999ms) fails :hot_fingers
  _ = room.pinch("Bob", 'J', none, now + 2s)
  expect room.reads("Bob") == "JAB"
}

test "an empty machine leaves a gap" {
  everything = font.map(letter => "{Char(letter)}").join("")
  var room = room_with([("Ann", everything), ("Bob", "B")])
  _ = room.pinch("Bob", 'B', none, Clock.monotonic())
  expect room.reads("Ann") == everything.replace("B", "_")
}

test "taking the spare out of a spoiled word doesn't shift the blame" {
  var room = room_with([("Ann", "BRIDGE"), ("Bob", "BEAR"), ("Cy", "FOX")])
  _ = room.pinch("Bob", 'B', none, Clock.monotonic())
  room.wait_for_pip("FAN")
  _ = room.pinch("Pip", 'F', "Ann", Clock.monotonic())
  expect room.thieves("Ann") == ["Bob"]
}

test "a thief goes for the slot where a spare makes a real word" {
  var room = room_with([("Ann", "VICAR POLICE"), ("Bob", "COW")])
  room.rng = random.new(each(0..8))
  _ = room.pinch("Bob", 'C', none, Clock.monotonic())
  expect room.reads("Ann") == "VICAR POLITE"
}

test "a thief doesn't count on a real word that the machine would pass over" {
  var room = room_with([("Ann", "RARE FORMS")])
  room.brass.drop("Ann", 0, 'C')  // CARE could become CAPE, but not while its R may come back.
  room.seat_hoarder(leaving: "AP", wanting: "R")
  room.rng = random.new(each(0..8))
  _ = room.pinch("Cy", 'R', none, Clock.monotonic())
  expect room.reads("Ann") == "CARE FOAMS"
}

test "a thief counts on the spare that their own line gives up" {
  var room = room_with([("Ann", "VICAR POLICE"), ("Bob", "COW"), ("Cy", "TTT")])
  room.brass.drop("Bob", 0, 'T')
  room.rng = random.new(each(0..8))
  _ = room.pinch("Bob", 'C', none, Clock.monotonic())
  expect room.reads("Ann") == "VICAR POLITE"
}

test "a thief goes for a line at the lever before a joke, unless they name someone else" {
  var room = room_with([("Ann", "POLICE"), ("Bob", "VICAR"), ("Cy", "COW")])
  room.rng = random.new(each(0..8))
  now = Clock.monotonic()
  (at_lever, named, victim) = each((false, false, "Ann"), (true, false, "Bob"), (true, true, "Ann"))
  if at_lever { _ = room.pull("Bob", now) }
  from: Str? = if named { "Ann" } else { none }
  events = room.pinch("Cy", 'C', from, now)
  expect events == [:pinched("Cy", victim, 'C', room.reads(victim))]
}

fn Room.next_stamp(edit self, now: MonotonicTime) -> Stamp {
  [:cast(stamp), ..] = @tick(now) else panic("nothing was cast")
  stamp
}

test "a line is cast six seconds after the pull, which frees its letters" {
  var room = bridge_and_bear()
  now = Clock.monotonic()
  expect room.pull("Ann", now) == [:pulled("Ann", 6s)]
  expect room.tick(now + 5999ms) == []
  stamp = room.next_stamp(now + 6s)
  expect stamp.reading == "MAYOR OPENS BRIDGE" and stamp.is_clean() and stamp.culprits == []
  expect room.players["Ann"].clean == 1
  expect room.brass.spares.size == font.size - "EARWINS".size
  expect machine.headline(room.brass.line("Ann")) != "MAYOR OPENS BRIDGE"
  expect room.tick(now + 1h) == [:arrived("Pip")]
}

test "a pinch at the lever can't be mended, and the thief is blamed" {
  var room = bridge_and_bear()
  now = Clock.monotonic()
  _ = room.pull("Ann", now)
  _ = room.pinch("Bob", 'B', none, now + 5s)
  expect room.pinch("Ann", 'B', none, now + 5s) fails :hands_on_lever
  expect room.set("Ann") fails :hands_on_lever
  expect room.pull("Ann", now + 5s) fails :hands_on_lever
  stamp = room.next_stamp(now + 6s)
  expect stamp.reading == "MAYOR OPENS FRIDGE" and stamp.never_set == []
  expect stamp.culprits == [Culprit { name: "Bob", letters: ['B'], has_fled: false }]
  expect room.players["Ann"].spoiled == 1 and room.players["Bob"].blamed == 1
}

test "a gap that nobody caused is the owner's fault, and an empty line can't be cast" {
  var room = bridge_and_bear()
  now = Clock.monotonic()
  _ = room.pull("Bob", now)
  stamp = room.next_stamp(now + 6s)
  expect stamp.reading == "_EAR WINS" and stamp.never_set == ['B'] and stamp.culprits == []
  expect room.pull("Bob", now + 7s) fails :nothing_set
}

test "a newcomer isn't blamed for a thief who had the same name" {
  var room = bridge_and_bear()
  now = Clock.monotonic()
  _ = room.pull("Ann", now)
  _ = room.pinch("Bob", 'B', none, now)
  _ = room.leave("Bob", now)
  _ = room.join("Bob", now)
  expect room.next_stamp(now + 6s).culprits[0].has_fled
  expect room.players["Bob"].blamed == 0
}

test "lines that are pulled together are cast in turn, unless their owner leaves" {
  var room = room_with([("Cy", "JAM"), ("Bob", "BEAR"), ("Ann", "FOX")])
  now = Clock.monotonic()
  for name in ["Cy", "Bob", "Ann"] { _ = room.pull(name, now) }
  _ = room.leave("Bob", now)
  expect room.next_stamp(now + 6s).owner == "Cy"
  expect room.tick(now + 6999ms) == []
  expect room.next_stamp(now + 7s).owner == "Ann"
}

test "casts are a second apart even after the server has stalled" {
  var room = bridge_and_bear()
  now = Clock.monotonic()
  for name in ["Ann", "Bob"] { _ = room.pull(name, now) }
  expect room.next_stamp(now + 10s).owner == "Ann"
  expect room.tick(now + 10999ms) == []
  expect room.next_stamp(now + 11s).owner == "Bob"
}

type Caster = ann | bob | cy
type LeverStep = pulls(Caster) | leaves(Caster) | ticks(u8) | stalls(u8)

// A line at the lever, as its owner sees it.
data Waiting { owner: Text, pulled_at: MonotonicTime, promised_by: MonotonicTime }

test "a line waits only for those ahead of it, however people come and go" (
  steps: List<LeverStep>,
) {
  var room = Room(1), now = Clock.monotonic()
  var queue = List<Waiting>(), last_cast = MonotonicTime.distant_past()
  for step in steps + [LeverStep.ticks(39)] {
    match step {
      :pulls(caster) => {
        name = caster.name
        if queue.any(line => line.owner == name) { continue }
        if not room.has(name) { follow(edit queue, room.join(name, now), now) }
        follow(edit queue, room.play(name, :set, now), now)
        events = room.play(name, :pull, now)
        expect events is [:pulled(_, _)]
        follow(edit queue, events, now)
      }
      :leaves(caster) => if room.has(caster.name) {
        follow(edit queue, room.leave(caster.name, now), now)
      }
      :stalls(ticks) => {
        stall = 250ms * (ticks % 40)
        now += stall
        for edit line in queue { line.promised_by += stall }
      }
      :ticks(ticks) => for _ in 0..ticks % 40 {
        now += 250ms
        events = room.tick(now)
        if events is [:cast(stamp), ..] {
          first = queue.remove(0)
          expect stamp.owner == first.owner
          expect now >= first.pulled_at + 6s and now >= last_cast + 1s
          last_cast = now
        }

        follow(edit queue, events, now)
        expect queue.all(line => now <= line.promised_by)
      }
    }
  }

  // The apprentice may have pulled during the last ticks.
  expect queue.all(line => line.owner == "Pip" and line.pulled_at > now - 250ms * 39)
}

// Keeps up with the lines that join the queue or are taken out of it, the apprentice's too.
fn follow(edit queue: List<Waiting>, events: [Event], now: MonotonicTime) {
  for event in events {
    if event is :left(name) { queue.retain(line => line.owner != name) }
    if event is :pulled(name, wait) {
      expect 6s <= wait <= 6s + 1s * queue.size
      queue.push(Waiting { owner: name, pulled_at: now, promised_by: now + wait })
    }
  }
}

test "a player casts twenty lines without being handed one twice" {
  var room = bridge_and_bear(), now = Clock.monotonic(), seen = Set<Text>()
  for _ in 0..20 {
    _ = room.set("Ann")
    _ = room.pull("Ann", now)
    now += 6s
    expect seen.add(room.next_stamp(now).headline)
  }
}

test "a headline is neither in use nor among the last twenty cast, and can come round again" {
  var room = room_with([("Ann", "MAYOR OPENS BRIDGE"), ("Bob", "BULL LEADS THE WAY")])
  var now = Clock.monotonic(), history = List<Text>(), has_returned = false
  for _ in 0..150 {
    _ = room.set("Ann")
    _ = room.pull("Ann", now)
    now += 6s
    history.push(room.next_stamp(now).headline)
    dealt = machine.headline(room.brass.line("Ann"))
    expect headlines.all.has(dealt)
    expect dealt != "BULL LEADS THE WAY" and not history.last_items(20).has(dealt)
    has_returned = has_returned or (history.size > 20 and history[history.size - 21] == dealt)
  }

  expect has_returned
}

test "nobody shares a headline, however many pass over the stools" {
  var room = Room(each(0..4))
  for number in 0..200 { _ = room.join("P{number}", Clock.monotonic()) }
  for number in 0..200 {
    expect not room.has_shared_headline()
    _ = room.leave("P{number}", Clock.monotonic())
  }
}

fn Room.has_clash(self) -> Bool { @has_clash_among(@brass.lines.keys()) }

// Whether the font has too few letters for all of these players' headlines at once.
fn Room.has_clash_among(self, names: [Text]) -> Bool {
  wanted = names.flat_map(name => @brass.line(name).map(slot => slot.wanted))
  wanted.any(letter => wanted.count(it => it == letter) > font.count(it => it == letter))
}

test "the morning's first two players have a letter to fight over" {
  var room = Room(each(0..30))
  for name in ["Ann", "Bob"] { _ = room.join(name, Clock.monotonic()) }
  expect room.has_clash()
}

test "after a cast, two players still have a letter to fight over" {
  var room = room_with([("Ann", "MAYOR OPENS BRIDGE"), ("Bob", "JUDGE FINES BAD DRIVER")])
  room.rng = random.new(each(0..30))
  now = Clock.monotonic()
  _ = room.pull("Bob", now)
  _ = room.next_stamp(now + 6s)
  expect room.has_clash()
}

// A Witness holds each step of a random morning to the rules as a player would see them: by what
// the lines read, and by the events.
const word_list: [u8] = embed "words.txt"
const real_words: Set<Text> = Set.of(word_list.utf8_lossy().words().map(word => copy word))
const barred_list: [u8] = embed "barred.txt"
const barred_words: Set<Text> = Set.of(barred_list.utf8_lossy().words().map(word => copy word))
const crowd: List<Text> = ["Ann", "Bob", "Cy", "Di", "Ed", "Flo", "Gus", "Hal"]

type Witness {
  // Who took the right letter from each position of each owner's line.
  thieves: Map<(Text, Int), Text> = Map(),
  last_played: Map<Text, MonotonicTime> = Map(),
}

fn is_real_with(line: Str, at: Int, letter: u8) -> Bool {
  word = line[..at].count(" ")
  real_words.has("{line[..at]}{Char(letter)}{line[at + 1..]}".words().list()[word])
}

// Tries every way of putting right the other letters of the word around `at`.
fn could_be_barred_with(line: Str, headline: Str, at: Int, letter: u8) -> Bool {
  var spellings: List<Text> = [""]
  for index in (line[..at].find_last(' ') else -1) + 1..at + line[at..].find_or_end(' ') {
    choices = Set.of(if index == at { [letter, letter] } else { [line[index], headline[index]] })
    spellings = spellings.flat_map(start => choices.map(next => "{start}{Char(next)}"))
  }

  spellings.any(word => barred_words.has(word))
}

fn Witness.see_pinch(
  edit self,
  before: Room,
  after: Room,
  thief: Str,
  victim: Str,
  letter: Letter,
  leaves: Str,
) {
  was = before.reads(victim)
  if after.has(victim) { expect after.reads(victim) == leaves }
  [at] = List.filled_by(was.size, i => i).filter(i => was[i] != leaves[i])
    else panic("a pinch changes one letter")
  expect was[at] == letter
  expect machine.missing(after.brass.line(thief)).size
    == machine.missing(before.brass.line(thief)).size - 1

  // If the pinch sent the apprentice out, his letters came back after the gap was filled.
  var spares = copy after.brass.spares
  if before.has("Pip") and not after.has("Pip") {
    pips_line: Text = if victim == "Pip" { leaves } else { before.reads("Pip") }
    for returned in machine.letters_of(pips_line) {
      _ = spares.remove(spares.find(returned) else panic("he kept a letter"))
    }
  }

  spares.retain(spare => not could_be_barred_with(leaves, before.headline(victim), at, spare))
  if leaves[at] == '_' { expect spares.is_empty() }
  if spares.any(spare => is_real_with(leaves, at, spare)) {
    expect is_real_with(leaves, at, leaves[at])
  }

  if machine.headline(before.brass.line(victim))[at] == letter { @thieves[(victim, at)] = thief }
}

fn Witness.see_cast(self, before: Room, stamp: Stamp) {
  expect stamp.reading == before.reads(stamp.owner)
  var seen = List<(Text, u8)>(), told = List<(Text, u8)>()
  for at, wanted in stamp.headline.bytes {
    if stamp.reading[at] == wanted { continue }
    seen.push((@thieves.get((stamp.owner, at)) else stamp.owner, wanted))
  }

  for culprit in stamp.culprits {
    for letter in culprit.letters { told.push((culprit.name, letter)) }
  }

  for letter in stamp.never_set { told.push((stamp.owner, letter)) }
  expect told.sorted() == seen.sorted()
}

fn see_spike(before: Room, after: Room, name: Str, headline: Str) {
  expect name != "Pip" and headline == before.headline(name) and headline != after.headline(name)
  expect after.brass.line(name).all(slot => slot.held is none and slot.thief is none)
  expect not after.has_shared_headline() and not after.recent_headlines.has(after.headline(name))
  for person, was in before.players {
    if person == "Pip" { continue }
    player = after.players[person]
    expect (player.clean, player.spoiled, player.blamed) == (was.clean, was.spoiled, was.blamed)
    expect person == name or after.brass.lines.get(person) == before.brass.lines.get(person)
  }
}

fn Witness.see(edit self, before: Room, after: Room, events: [Event], now: MonotonicTime) {
  for event in events {
    if event is :pinched(thief, victim, letter, leaves) {
      @see_pinch(before, after, thief, victim, letter, leaves)
    }

    if event is :cast(stamp) { @see_cast(before, stamp) }
    if event is :spiked(name, headline) { see_spike(before, after, name, headline) }
    if event is :dealt(name) | :left(name) | :left_stool(name, _) {
      @thieves.retain((place, _) => place.0 != name)
    }

    if event is :was_set(name) | :pinched(name, _, _, _) | :pulled(name, _) | :took_stool(name) {
      if name != "Pip" { @last_played[name] = now }
    }

    if event is :arrived(name) | :spiked(name, _) and name != "Pip" { @last_played[name] = now }
    if event is :went_to(name, _) | :left_stool(name, _) {
      @last_played[name] = MonotonicTime.distant_past()
    }

    if event is :left(name) | :left_without_line(name) { @last_played.swap_remove(name) }
  }

  // A theft is forgotten once its letter has been put right.
  @thieves.retain((place, _) => {
    (owner, at) = place
    after.reads(owner)[at] != machine.headline(after.brass.line(owner))[at]
  })

  in_lines = after.brass.lines.keys().flat_map(name => machine.letters_of(after.reads(name)))
  expect (in_lines + after.brass.spares).sorted() == font
  for name, _ in after.brass.lines {
    expect not after.reads(name).words().any(word => barred_words.has(word))
  }

  playing = @last_played.count((_, at) => now - at < 60s)
  expect after.has("Pip") == (not @last_played.is_empty() and playing <= 1)
}

fn Room.random_step(edit self, name: Str, now: MonotonicTime, edit rng: random.Rng) -> List<Event> {
  if not @has(name) { return @join(name, now) }
  move: Move = match rng.below(45) {
    0 => return @leave(name, now)
    1..=3 => :pull
    4..=9 => :set
    10..=24 => :pinch(rng.choice(machine.missing(@brass.lines.get(name) else [])) else 'B', none)
    25..=27 => :pinch(font[rng.below(font.size)], crowd[rng.below(crowd.size)])
    28 => return @stand(name, now) catch _ { @tick(now) }
    29..=31 => return @sit(name, now) catch _ { @tick(now) }
    32 => :spike
    else => return @tick(now)
  }

  @play(name, move, now) catch _ { @tick(now) }
}

test "every step of a random morning keeps the rules" {
  // At the slower pace, people drift between playing and watching.
  (seed, players, pace) = (each(0..4), each(1, 2, 3, 8), each(500ms, 8s))
  var room = Room(seed), rng = random.stream(seed, 1), now = Clock.monotonic()
  var witness = Witness {}, pinches = 0, casts = 0
  for _ in 0..1500 {
    before = copy room
    now += pace
    events = room.random_step(crowd[rng.below(players)], now, edit rng)
    witness.see(before, room, events, now)
    pinches += events.count(event => event is :pinched(_, _, _, _))
    casts += events.count(event => event is :cast(_))
  }

  expect pinches >= 10 and casts >= 10
}

test "whatever brings a new headline, it nearly always clashes with the one other in the room" {
  seed = each(0..3)
  var room = Room(seed), rng = random.stream(seed, 1), now = Clock.monotonic()
  var deals = Map<Text, List<Bool>>()  // whether each one clashed, by what brought it
  for _ in 0..8000 {
    now += 4s
    name = crowd[rng.below(2)]
    events = match rng.below(10) {
      _ if not room.has(name) => room.join(name, now)
      0 => room.leave(name, now)
      1..=3 => room.play(name, :set, now) catch _ { [] }
      4..=6 => room.play(name, :pull, now) catch _ { [] }
      else => room.tick(now)
    }

    if room.players.size != 2 { continue }
    cause: Text = match events {
      [_, :arrived("Pip"), ..] => "Pip's arrival"
      [:arrived(_), ..] => "a player's arrival"
      [:cast(_), ..] => "a cast"
      else => continue
    }

    deals.get_or_insert(cause, []).push(room.has_clash())
  }

  expect deals.size == 3 and deals.all((_, clashes) => clashes.size >= 100)
  percents =
    deals.map((cause, clashes) => (copy cause, 100 * clashes.count(it => it) / clashes.size))
  expect percents.filter(((_, percent)) => percent < 97) == []
}

// These people have done nothing for a minute or more. Any beyond three are in the gallery.
fn room_of_watchers(seed: Int, watchers: Int, now: MonotonicTime) -> Room {
  var room = Room(seed)
  for number in 0..watchers { _ = room.join("W{number}", now - 120s) }
  for time in [now - 60s, now] { _ = room.tick(time) }
  room
}

fn Room.has_shared_headline(self) -> Bool {
  Set.of(@brass.lines.map((_, line) => machine.headline(line))).size < @brass.lines.size
}

test "a lone player's headlines nearly always clash with the apprentice's, watched or not" {
  (seed, watchers) = (each(0..3), each(0, 2, 5))
  var now = Clock.monotonic(), room = room_of_watchers(seed, watchers, now)
  var deals = Map<Text, List<Bool>>()  // whether each one clashed, by who got it
  _ = room.join("Ann", now)
  _ = room.tick(now)
  for _ in 0..4000 {
    now += 4s
    for move in [Move.set, :pull] {
      _ = room.play("Ann", move, now) catch _ { [] }
    }

    if room.tick(now) is [_, :dealt(name)] {
      deals.get_or_insert(name, []).push(room.has_clash_among(["Ann", "Pip"]))
      expect not room.has_shared_headline()
    }
  }

  for name in ["Ann", "Pip"] {
    expect deals[name].size >= 100 and 100 * deals[name].count(it => it) / deals[name].size >= 97
  }
}

test "among watchers, a newcomer's headline clashes with the apprentice's, and his when he's back" {
  now = Clock.monotonic()
  var on_arrival = 0, with_second = 0, on_return = 0
  for seed in 0..200 {
    var room = room_of_watchers(seed, 5, now)
    _ = room.join("Ann", now)
    _ = room.tick(now)
    on_arrival += Int(room.has_clash_among(["Ann", "Pip"]))
    expect not room.has_shared_headline()
    _ = room.join("Bob", now)
    _ = room.tick(now)
    with_second += Int(room.has_clash_among(["Ann", "Bob"]))
    _ = room.leave("Bob", now)
    on_return += Int(room.has_clash_among(["Ann", "Pip"]))
    expect not room.has_shared_headline()
  }

  expect on_arrival >= 194 and with_second >= 194 and on_return >= 194
}

// These people clock in, in this order.
fn room_of(names: [Str], seed: Int = 1) -> Room {
  var room = Room(seed)
  for name in names { _ = room.join(name, Clock.monotonic()) }
  room
}

test "a stool that comes free goes to the first on the bench, and the rest move up" {
  var room = room_of(["Ann", "Bob", "Cy", "Di", "Ed", "Flo"])
  now = Clock.monotonic()
  expect room.join("Gus", now) == [:arrived("Gus"), :went_to("Gus", :bench(4))]
  expect room.leave("Ed", now) == [:left_without_line("Ed"), :moved_up(["Flo", "Gus"], 2)]
  expect room.leave("Bob", now)
    == [:left("Bob"), :took_stool("Di"), :dealt("Di"), :moved_up(["Flo", "Gus"], 1)]
  expect room.brass.lines.keys().sorted() == ["Ann", "Cy", "Di"]
}

test "nobody on the bench is playing, and taking a stool starts their minute" {
  var room = room_of(["Ann", "Bob", "Cy"])
  now = Clock.monotonic()
  _ = room.play("Ann", :set, now + 60s)
  for name in ["Di", "Ed"] { _ = room.join(name, now + 60s) }
  expect room.has("Pip")
  expect room.leave("Bob", now + 70s).last() == :left("Pip")
  expect not room.is_watching("Di", now + 129999ms) and room.is_watching("Di", now + 130s)
}

test "nobody on the bench has a letter to pinch" {
  var room = room_with([("Ann", "BRIDGE"), ("Bob", "BEAR"), ("Cy", "JAM")])
  _ = room.join("Di", Clock.monotonic())
  expect room.play("Bob", :pinch('B', "Di"), Clock.monotonic()) fails :not_held('B', "Di")
}

test "a headline for the next on the bench clashes with the one other that's in play" {
  now = Clock.monotonic() + 60s
  var clashes = 0
  for seed in 0..200 {
    var room = room_of(["Ann", "Bob", "Cy", "Di"], seed)
    _ = room.play("Ann", :set, now)

    // If Ann goes, Di has the apprentice for company. If Bob does, she has Ann.
    (leaver, rival) = if seed % 2 == 0 { ("Ann", "Pip") } else { ("Bob", "Ann") }
    _ = room.leave(leaver, now)
    clashes += Int(room.has_clash_among(["Di", rival]))
  }

  expect clashes >= 194
}

test "someone from the gallery takes a free stool, or else joins the back of the bench" {
  var room = room_of(["Ann", "Bob", "Cy"])
  now = Clock.monotonic()
  expect room.stand("Ann", now) == [:left_stool("Ann", :stood)]
  expect room.sit("Ann", now) == [:took_stool("Ann"), :dealt("Ann")]
  for name in ["Di", "Ed"] { _ = room.join(name, now) }
  expect room.stand("Ann", now)
    == [:left_stool("Ann", :stood), :took_stool("Di"), :dealt("Di"), :moved_up(["Ed"], 1)]
  expect room.sit("Ann", now) == [:went_to("Ann", :bench(2))]
}

test "sitting on a stool that's already theirs doesn't keep anyone playing" {
  var room = room_of(["Ann", "Bob"])
  now = Clock.monotonic()
  expect room.sit("Ann", now + 30s) fails :wrong_place(:stool)
  expect room.is_watching("Ann", now + 60s)
}

test "standing and sitting again sheds neither a theft nor hot fingers" {
  var room = room_with([("Ann", "MAYOR OPENS BRIDGE"), ("Bob", "BEAR WINS"), ("Cy", "JAM")])
  now = Clock.monotonic()
  _ = room.pull("Ann", now)
  _ = room.pinch("Bob", 'B', none, now)
  _ = room.stand("Bob", now)
  _ = room.sit("Bob", now)
  expect room.players["Bob"].next_pinch == now + 2s
  expect room.next_stamp(now + 6s).culprits
    == [Culprit { name: "Bob", letters: ['B'], has_fled: false }]
}

test "while someone waits, a cast sends its owner to the bench, or to the gallery if watching" {
  var room = room_of(["Ann", "Bob", "Cy", "Di", "Ed"])
  now = Clock.monotonic()
  for move in [Move.set, :pull] { _ = room.play("Ann", move, now) }
  for name in ["Bob", "Cy"] { _ = room.play(name, :set, now + 30s) }
  handover: List<Event> = [:took_stool("Di"), :dealt("Di"), :moved_up(["Ed"], 1)]
  if each(false, true) {
    expect room.tick(now + 59999ms)[1..]
      == [Event.left_stool("Ann", :cast)] + handover + [Event.went_to("Ann", :bench(2))]
  } else {
    expect room.tick(now + 60s)[1..] == [Event.left_stool("Ann", :cast_while_watching)] + handover
    expect room.place("Ann") == :gallery
  }

  expect room.brass.spares.has('B')
}

test "the apprentice's cast frees no stool" {
  var room = room_of(["Ann", "Bob", "Cy"])
  now = Clock.monotonic() + 60s
  _ = room.join("Di", now)
  room.brass.set("Pip")
  _ = room.pull("Pip", now)
  expect room.tick(now + 6s) is [:cast(_), :dealt("Pip"), ..]
}

test "the apprentice is sent out when a cast gives a watcher's stool to a second player" {
  var room = room_of(["Ann", "Bob", "Cy", "Di"])
  now = Clock.monotonic()
  for move in [Move.set, :pull] { _ = room.play("Ann", move, now) }
  expect room.play("Bob", :set, now + 60s).last() == :arrived("Pip")
  expect room.tick(now + 60s).last() == :left("Pip")
}

fn sent_away(events: [Event]) -> List<(Text, Reason)> {
  events.filter_map(event => if event is :left_stool(name, why) { (name, why) } else { none })
}

test "the longest watchers make way, and no more of them than are needed" {
  var room = room_of(["Ann", "Bob", "Cy"])
  now = Clock.monotonic()
  _ = room.play("Ann", :set, now + 1s)
  expect sent_away(room.tick(now + 1h)) == []
  waiting = each(1..=4)
  for number in 1..=waiting { _ = room.join("P{number}", now + 1h) }
  expect sent_away(room.tick(now + 1h))
    == ["Bob", "Cy", "Ann"].first_items(waiting).map(name => (copy name, Reason.watching))
  expect room.bench.size == max(waiting - 3, 0)
}

test "a watcher makes way after a full minute, but not from the lever" {
  var room = room_of(["Ann", "Bob", "Cy", "Di", "Ed", "Flo"])
  now = Clock.monotonic()
  room.brass.set("Ann")
  _ = room.pull("Ann", now + 59s)
  expect room.tick(now + 59999ms) == []
  expect sent_away(room.tick(now + 60s)) == [("Bob", :watching), ("Cy", :watching)]
  expect room.is_at_lever("Ann") and not room.has("Pip")
}

// Everyone on a stool types `set`, and so goes on playing.
fn Room.all_set(edit self, now: MonotonicTime) {
  for name in @yet_to_pull() { _ = @play(name, :set, now) }
}

// Who is warned at a tick at which nothing else happens, by name.
fn Room.warned_at(edit self, now: MonotonicTime) -> List<Text> {
  @tick(now)
    .map(event => if event is :warned(name) { copy name } else { panic("it's no warning") })
    .sorted()
}

test "the editor pulls for each overdue turn, oldest first, but only while someone waits" {
  var room = Room(1)
  now = Clock.monotonic()
  for at, name in ["Ann", "Bob", "Cy"] { _ = room.join(name, now + 1s * at) }

  // A cast starts Ann's time again.
  for move in [Move.set, :pull] { _ = room.play("Ann", move, now + 4s) }
  _ = room.next_stamp(now + 25s)
  room.all_set(now + 95s)
  expect room.tick(now + 95s) == []

  _ = room.join("Di", now + 95s)
  expect room.warned_at(now + 96s) == ["Bob", "Cy"]
  expect room.tick(now + 99999ms) == []
  expect room.warned_at(now + 100s) == ["Ann"]
  expect room.tick(now + 111s) == [:editor_pulled("Bob", 6s), :editor_pulled("Cy", 7s)]
  expect room.tick(now + 114999ms) == []
  expect room.tick(now + 115s) == [:editor_pulled("Ann", 6s)]
  expect ["Ann", "Bob", "Cy"].all(name => room.turns[name].last_played == now + 95s)
}

test "an empty line goes to the gallery at its deadline, and the editor stops if nobody's left" {
  var room = room_with([("Ann", "JOB"), ("Bob", "B"), ("Cy", "FOX")])
  now = Clock.monotonic()
  room.all_set(now + 75s)
  _ = room.join("Di", now + 75s)
  expect room.warned_at(now + 75s) == ["Ann", "Bob", "Cy"]
  expect room.tick(now + 90s) == [
    :editor_pulled("Ann", 6s),
    :left_stool("Bob", :nothing_to_cast),
    :took_stool("Di"),
    :dealt("Di"),
    :moved_up([], 1),
  ]
}

test "a line that the editor has pulled can be pinched from as usual" {
  var room = room_with([("Ann", "MAYOR OPENS BRIDGE"), ("Bob", "BEAR WINS"), ("Cy", "JAM")])
  now = Clock.monotonic()
  for name in ["Bob", "Cy"] { room.turns[name].began = now + 10s }
  room.all_set(now + 75s)
  _ = room.join("Di", now + 75s)
  expect room.warned_at(now + 75s) == ["Ann"]
  expect room.warned_at(now + 85s) == ["Bob", "Cy"]
  expect room.tick(now + 90s) == [:editor_pulled("Ann", 6s)]
  _ = room.play("Bob", :pinch('B', none), now + 95s)
  expect room.next_stamp(now + 96s).reading == "MAYOR OPENS FRIDGE"
}

test "the editor pulls nothing if a watcher's stool is enough" {
  var room = room_with([("Ann", "JOB"), ("Bob", "CAT"), ("Cy", "FOX")])
  now = Clock.monotonic()
  _ = room.play("Cy", :set, now + 30s)
  for name in ["Ann", "Bob"] { _ = room.play(name, :set, now + 75s) }
  _ = room.join("Di", now + 75s)
  expect room.warned_at(now + 75s) == ["Ann", "Bob", "Cy"]
  expect sent_away(room.tick(now + 90s)) == [("Cy", :watching)]
  expect room.mold.queue.is_empty()
}

test "the editor's pull stands even if the bench empties, and then its owner keeps the stool" {
  var room = room_with([("Ann", "JOB"), ("Bob", "CAT"), ("Cy", "FOX")])
  now = Clock.monotonic()
  room.all_set(now + 75s)
  _ = room.join("Di", now + 75s)
  expect room.warned_at(now + 75s) == ["Ann", "Bob", "Cy"]
  _ = room.tick(now + 90s)
  expect room.stand("Ann", now + 90s) fails :hands_on_lever
  _ = room.stand("Di", now + 90s)
  expect room.tick(now + 96s) is [:cast(_), :dealt("Ann")]
}

test "a line can be spiked whether it's full, partly set or empty" {
  var room = room_with([("Ann", "BRIDGE"), ("Bob", "BEAR"), ("Cy", "B")])
  (name, headline, returned) =
    each(("Ann", "BRIDGE", "BRIDGE"), ("Bob", "BEAR", "EAR"), ("Cy", "B", ""))
  before = copy room
  expect room.play(name, :spike, Clock.monotonic()) == [:spiked(name, headline), :dealt(name)]
  expect room.brass.spares.sorted() == (before.brass.spares + machine.letters_of(returned)).sorted()
  see_spike(before, room, name, headline)
}

// The editor never runs out, which is the only time that he'd hand back the headline just spiked.
expect Set.of(headlines.all).size > headlines_remembered + stools + 1

test "a spiked headline isn't handed straight back but can come round, even when few are left" {
  var room = room_of(["Ann", "Bob", "Cy"], each(0..3)), now = Clock.monotonic()
  for _ in 0..each(0, 20) {
    for move in [Move.set, :pull] { _ = room.play("Ann", move, now) }
    now += 6s
    _ = room.next_stamp(now)
  }

  var spiked = List<Text>()
  for _ in 0..100 {
    before = copy room
    spiked.push(room.headline("Ann"))
    _ = room.play("Ann", :spike, now)
    see_spike(before, room, "Ann", before.headline("Ann"))
    expect room.recent_headlines == before.recent_headlines
  }

  expect spiked.chunks(20).any(run => Set.of(run).size < run.size)
}

test "a watcher's spike brings a headline that clashes with the one other that's then in play" {
  now = Clock.monotonic()
  rival = each("Pip", "W1")
  var clashes = 0
  for seed in 0..200 {
    var room = room_of_watchers(seed, 3, now)
    if rival != "Pip" { _ = room.play(rival, :set, now) }
    _ = room.play("W0", :spike, now)
    expect room.has("Pip") == (rival == "Pip")
    clashes += Int(room.has_clash_among(["W0", rival]))
  }

  expect clashes >= 194
}

test "a spike sheds neither a theft nor hot fingers" {
  var room = bridge_and_bear()
  now = Clock.monotonic()
  _ = room.play("Bob", :pinch('B', none), now)
  _ = room.play("Bob", :spike, now)
  expect room.thieves("Ann") == ["Bob"]

  _ = room.play("Ann", :set, now)
  while not room.headline("Bob").has('B') { _ = room.play("Bob", :spike, now) }
  expect room.play("Bob", :pinch('B', none), now + 1999ms) fails :hot_fingers
  _ = room.play("Bob", :pinch('B', none), now + 2s)
}

// Di waits from the start, while these people spike in this order, 50 seconds later. All three
// on stools are then warned.
fn spiked_while_di_waits(spikers: [Str]) -> Room {
  var room = room_of(["Ann", "Bob", "Cy", "Di"])
  room.all_set(Clock.monotonic() + 40s)
  for at, name in spikers {
    _ = room.play(name, :spike, Clock.monotonic() + 50s + 1s * at)
  }

  expect room.warned_at(Clock.monotonic() + 75s) == ["Ann", "Bob", "Cy"]
  room
}

test "while someone waits, a spike leaves the 90 seconds running" {
  var room = spiked_while_di_waits(["Bob", "Cy", "Ann"].first_items(each(1..=3)))
  now = Clock.monotonic()
  room.all_set(now + 85s)
  expect room.tick(now + 89999ms) == []
  expect room.tick(now + 90s)
    == [:editor_pulled("Ann", 6s), :editor_pulled("Bob", 7s), :editor_pulled("Cy", 8s)]
  expect room.tick(now + 96s).has(:took_stool("Di"))
}

test "if everyone has spiked and set nothing, one goes to the gallery for the one who waits" {
  var room = spiked_while_di_waits(["Bob", "Cy", "Ann"])
  now = Clock.monotonic()
  expect room.tick(now + 89999ms) == []
  expect sent_away(room.tick(now + 90s)) == [("Ann", :nothing_to_cast)]
  expect room.tick(now + 100s) == [] and room.yet_to_pull().sorted() == ["Bob", "Cy", "Di"]
}

test "a warning gives its full 15 seconds, even after the server has stalled" {
  var room = room_of(["Ann", "Bob", "Cy", "Di"])
  now = Clock.monotonic()
  room.all_set(now + 59s)
  expect room.warned_at(now + 95s) == ["Ann", "Bob", "Cy"]
  expect room.tick(now + 109999ms) == []
  expect room.tick(now + 110s).first() == :editor_pulled("Ann", 6s)
}

test "a warning lapses if the bench empties even between ticks, but not if it only changes hands" {
  var room = spiked_while_di_waits(["Ann", "Bob", "Cy"])
  now = Clock.monotonic() + 75s
  room.all_set(now)
  is_break = each(false, true)
  if is_break { _ = room.leave("Di", now) }
  _ = room.join("Ed", now)
  if not is_break { _ = room.leave("Di", now) }
  expect room.warned_at(now + 1s).size == if is_break { 3 } else { 0 }
  expect room.tick(now + 15s).is_empty() == is_break
}

// Hands the apprentice a headline that needs one of Ann's letters, and has him take it.
fn Room.pip_pinches(edit self, letter: Letter) {
  @replace_line("Pip", "{Char(letter)}", Clock.monotonic())
  _ = @pinch("Pip", letter, "Ann", Clock.monotonic())
}

test "the apprentice is blamed once for what he took on two visits, and has fled only if he's out" {
  var room = room_with([("Ann", "JOB")])
  now = Clock.monotonic()
  _ = room.join("Bob", now)
  _ = room.stand("Bob", now)
  room.pip_pinches('B')
  expect room.sit("Bob", now).has(:left("Pip")) and room.stand("Bob", now).has(:arrived("Pip"))
  room.pip_pinches('J')

  has_fled = each(false, true)
  if has_fled { _ = room.sit("Bob", now) }
  _ = room.pull("Ann", now)
  expect room.next_stamp(now + 6s).culprits
    == [Culprit { name: "Pip", letters: ['J', 'B'], has_fled }]
  if not has_fled {
    expect room.players["Pip"].blamed == 1
    _ = room.sit("Bob", now + 6s)
  }

  // His score still starts again when he's back.
  _ = room.stand("Bob", now + 6s)
  expect room.players["Pip"].blamed == 0
}

test "the morning's first player isn't handed the lead story each time that they sit" {
  var room = room_of(["Ann"]), dealt = Set<Text>()
  for _ in 0..10 {
    _ = room.stand("Ann", Clock.monotonic())
    _ = room.sit("Ann", Clock.monotonic())
    dealt.add(room.headline("Ann"))
  }

  expect dealt.size > 1
}
