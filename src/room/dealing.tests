// These people have done nothing for a minute or more. Any beyond three are in the gallery.
fn room_of_watchers(seed: Int, watchers: Int, now: MonotonicTime) -> Room {
  var room = Room(seed)
  for number in 0..watchers { _ = room.join("W{number}", now - 120s) }
  for time in [now - 60s, now] { _ = room.tick(time) }
  room
}

// Whether the font has too few letters for all of these players' headlines at once.
fn Room.has_clash_among(self, names: [Text]) -> Bool {
  wanted = names.flat_map(name => @brass.line(name).map(slot => slot.wanted))
  wanted.any(letter => wanted.count(it => it == letter) > machine.font.count(it => it == letter))
}

fn Room.has_clash(self) -> Bool { @has_clash_among(@brass.lines.keys()) }

// ---- Headlines are fresh ----

test "the morning's first player isn't handed the lead story each time that they sit" {
  var room = room_of(["Ann"]), dealt = Set<Text>()
  for _ in 0..10 {
    _ = room.stand("Ann", Clock.monotonic())
    _ = room.sit("Ann", Clock.monotonic())
    dealt.add(room.headline("Ann"))
  }

  expect dealt.size > 1
}

test "a player casts twenty lines without being handed one twice" {
  var room = bridge_and_bear(), now = Clock.monotonic(), seen = Set<Text>()
  for _ in 0..20 {
    _ = room.set("Ann")
    _ = room.pull("Ann", now)
    now += 6s
    expect seen.add(room.next_stamp(now).headline)
  }
}

test "a headline is neither in use nor among the last twenty cast, and can come round again" {
  var room = room_with([("Ann", "MAYOR OPENS BRIDGE"), ("Bob", "BULL LEADS THE WAY")])
  var now = Clock.monotonic(), history = List<Text>(), has_returned = false
  for _ in 0..150 {
    _ = room.set("Ann")
    _ = room.pull("Ann", now)
    now += 6s
    history.push(room.next_stamp(now).headline)
    dealt = machine.headline(room.brass.line("Ann"))
    expect headlines.all.has(dealt)
    expect dealt != "BULL LEADS THE WAY" and not history.last_items(20).has(dealt)
    has_returned = has_returned or (history.size > 20 and history[history.size - 21] == dealt)
  }

  expect has_returned
}

test "nobody shares a headline, however many pass over the stools" {
  var room = Room(each(0..4))
  for number in 0..200 { _ = room.join("P{number}", Clock.monotonic()) }
  for number in 0..200 {
    expect not room.has_shared_headline()
    _ = room.leave("P{number}", Clock.monotonic())
  }
}

// The editor never runs out, which is the only time that he'd hand back the headline just spiked.
expect Set.of(headlines.all).size > headlines_remembered + stools + 1

test "a spiked headline isn't handed straight back but can come round, even when few are left" {
  var room = room_of(["Ann", "Bob", "Cy"], each(0..3)), now = Clock.monotonic()
  for _ in 0..each(0, 20) {
    for move in [Move.set, :pull] { _ = room.play("Ann", move, now) }
    now += 6s
    _ = room.next_stamp(now)
  }

  var spiked = List<Text>()
  for _ in 0..100 {
    before = copy room
    spiked.push(room.headline("Ann"))
    _ = room.play("Ann", :spike, now)
    see_spike(before, room, "Ann", before.headline("Ann"))
    expect room.recent_headlines == before.recent_headlines
  }

  expect spiked.chunks(20).any(run => Set.of(run).size < run.size)
}

// ---- Headlines clash ----

test "the morning's first two players have a letter to fight over" {
  var room = Room(each(0..30))
  for name in ["Ann", "Bob"] { _ = room.join(name, Clock.monotonic()) }
  expect room.has_clash()
}

test "after a cast, two players still have a letter to fight over" {
  var room = room_with([("Ann", "MAYOR OPENS BRIDGE"), ("Bob", "JUDGE FINES BAD DRIVER")])
  room.rng = random.new(each(0..30))
  now = Clock.monotonic()
  _ = room.pull("Bob", now)
  _ = room.next_stamp(now + 6s)
  expect room.has_clash()
}

test "a headline for the next on the bench clashes with the one other that's in play" {
  now = Clock.monotonic() + 60s
  var clashes = 0
  for seed in 0..200 {
    var room = room_of(["Ann", "Bob", "Cy", "Di"], seed)
    _ = room.play("Ann", :set, now)

    // If Ann goes, Di has the apprentice for company. If Bob does, she has Ann.
    (leaver, rival) = if seed % 2 == 0 { ("Ann", "Pip") } else { ("Bob", "Ann") }
    _ = room.leave(leaver, now)
    clashes += Int(room.has_clash_among(["Di", rival]))
  }

  expect clashes >= 194
}

test "a watcher's spike brings a headline that clashes with the one other that's then in play" {
  now = Clock.monotonic()
  rival = each("Pip", "W1")
  var clashes = 0
  for seed in 0..200 {
    var room = room_of_watchers(seed, 3, now)
    if rival != "Pip" { _ = room.play(rival, :set, now) }
    _ = room.play("W0", :spike, now)
    expect room.has("Pip") == (rival == "Pip")
    clashes += Int(room.has_clash_among(["W0", rival]))
  }

  expect clashes >= 194
}

test "among watchers, a newcomer's headline clashes with the apprentice's, and his when he's back" {
  now = Clock.monotonic()
  var on_arrival = 0, with_second = 0, on_return = 0
  for seed in 0..200 {
    var room = room_of_watchers(seed, 5, now)
    _ = room.join("Ann", now)
    _ = room.tick(now)
    on_arrival += Int(room.has_clash_among(["Ann", "Pip"]))
    expect not room.has_shared_headline()
    _ = room.join("Bob", now)
    _ = room.tick(now)
    with_second += Int(room.has_clash_among(["Ann", "Bob"]))
    _ = room.leave("Bob", now)
    on_return += Int(room.has_clash_among(["Ann", "Pip"]))
    expect not room.has_shared_headline()
  }

  expect on_arrival >= 194 and with_second >= 194 and on_return >= 194
}

test "a lone player's headlines nearly always clash with the apprentice's, watched or not" {
  (seed, watchers) = (each(0..3), each(0, 2, 5))
  var now = Clock.monotonic(), room = room_of_watchers(seed, watchers, now)
  var deals = Map<Text, List<Bool>>()  // whether each one clashed, by who got it
  _ = room.join("Ann", now)
  _ = room.tick(now)
  for _ in 0..4000 {
    now += 4s
    for move in [Move.set, :pull] {
      _ = room.play("Ann", move, now) catch _ { [] }
    }

    if room.tick(now) is [_, :dealt(name)] {
      deals.get_or_insert(name, []).push(room.has_clash_among(["Ann", "Pip"]))
      expect not room.has_shared_headline()
    }
  }

  for name in ["Ann", "Pip"] {
    expect deals[name].size >= 100 and 100 * deals[name].count(it => it) / deals[name].size >= 97
  }
}

test "whatever brings a new headline, it nearly always clashes with the one other in the room" {
  seed = each(0..3)
  var room = Room(seed), rng = random.stream(seed, 1), now = Clock.monotonic()
  var deals = Map<Text, List<Bool>>()  // whether each one clashed, by what brought it
  for _ in 0..8000 {
    now += 4s
    name = crowd[rng.below(2)]
    events = match rng.below(10) {
      _ if not room.has(name) => room.join(name, now)
      0 => room.leave(name, now)
      1..=3 => room.play(name, :set, now) catch _ { [] }
      4..=6 => room.play(name, :pull, now) catch _ { [] }
      else => room.tick(now)
    }

    if room.players.size != 2 { continue }
    cause: Text = match events {
      [_, :arrived("Pip"), ..] => "Pip's arrival"
      [:arrived(_), ..] => "a player's arrival"
      [:cast(_), ..] => "a cast"
      else => continue
    }

    deals.get_or_insert(cause, []).push(room.has_clash())
  }

  expect deals.size == 3 and deals.all((_, clashes) => clashes.size >= 100)
  percents =
    deals.map((cause, clashes) => (copy cause, 100 * clashes.count(it => it) / clashes.size))
  expect percents.filter(((_, percent)) => percent < 97) == []
}
