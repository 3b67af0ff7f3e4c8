import ./deeds { Deed }
import ./room { Event }

// Runs the room's clock as the server does, and returns what happened.
fn pass_time(edit room: Room, edit now: MonotonicTime, seconds: Int) -> List<Event> {
  var events = List<Event>()
  for _ in 0..seconds * 4 {
    now += 250ms
    events.append(room.tick(now))
  }

  events
}

test "he comes when a player is alone, and goes when they aren't" {
  var room = Room(1)
  expect room.join("Ann", Clock.monotonic()).has(:arrived(name))
  expect room.join("Bob", Clock.monotonic()).has(:left(name))
  expect room.leave("Ann", Clock.monotonic()).has(:arrived(name))
  expect room.leave("Bob", Clock.monotonic()).has(:left(name))
  expect room.players.is_empty() and room.brass.spares.sorted() == machine.font
}

test "he spoils some of a quick player's lines, but not all" {
  var room = Room(each(1..4)), now = Clock.monotonic()
  _ = room.join("Ann", now)
  for _ in 0..40 {
    _ = room.play("Ann", :set, now)
    while room.pinchable("Ann", name).first() is some(letter) {
      _ = room.play("Ann", :pinch(letter, none), now)
      _ = pass_time(edit room, edit now, 2)
      _ = room.play("Ann", :set, now)
    }

    _ = room.play("Ann", :pull, now)
    _ = pass_time(edit room, edit now, 9)
  }

  (ann, pip) = (room.players["Ann"], room.players[name])
  expect ann.clean >= 10 and ann.spoiled >= 10
  expect pip.blamed == ann.spoiled
  expect pip.clean + pip.spoiled >= 5
}

test "he naps while the player is away, and wakes when they move" {
  var room = Room(1), now = Clock.monotonic()
  _ = room.join("Ann", now)
  expect pass_time(edit room, edit now, 130).has(:dozed_off)
  expect pass_time(edit room, edit now, 600) == []
  _ = room.play("Ann", each(Move.set, :spike), now)
  expect pass_time(edit room, edit now, 60).any(event => event is :cast(_))
}

test "his turns are 3 to 5 seconds apart, and he naps after about 90" {
  var pip = Apprentice(), rng = random.new(each(0..8)), turns = List<Duration>()
  start = Clock.monotonic()
  var elapsed = 0s
  loop {
    turn = pip.take_turn(start + elapsed, edit rng)
    if turn is :doze_off { break }
    if turn is :act {
      expect 3s <= elapsed - (turns.last() else 0s) <= 5s
      turns.push(elapsed)
    }

    elapsed += 250ms
  }

  expect 80s <= elapsed <= 100s
}

test "he's awake for the next lone player, though the last one left him asleep" {
  var room = Room(1), now = Clock.monotonic()
  _ = room.join("Ann", now)
  expect pass_time(edit room, edit now, 130).has(:dozed_off)
  _ = room.leave("Ann", now)
  _ = room.join("Bob", now)
  expect pass_time(edit room, edit now, 6).has(:was_set(name))
}

test "he stays, with his line as it was, when a newcomer finds only a watcher" {
  var room = Room(each(0..4)), now = Clock.monotonic()
  _ = room.join("Ann", now)
  _ = pass_time(edit room, edit now, 61)
  line = copy room.brass.line(name)
  expect room.join("Bob", now) == [:arrived("Bob"), :dealt("Bob")]
  expect room.brass.line(name) == line
}

test "when a watcher's move sends him out, his line isn't cast and the others keep their order" {
  var room = Room(each(0..4)), now = Clock.monotonic()
  for person in ["Ann", "Bob"] { _ = room.join(person, now) }
  while not room.is_at_lever(name) { _ = pass_time(edit room, edit now, 1) }
  for move in [Move.set, :pull] { _ = room.play("Ann", move, now) }
  expect room.play("Bob", :set, now) == [:was_set("Bob"), :left(name)]
  _ = room.play("Bob", :pull, now)
  events = pass_time(edit room, edit now, 30)
  expect events.filter_map(event => if event is :cast(stamp) { stamp.owner } else { none })
    == ["Ann", "Bob"]
}

test "a cast doesn't hold up his coming, and a watcher keeps their place at the lever" {
  var room = Room(1), now = Clock.monotonic()
  for person in ["Ann", "Bob"] {
    _ = room.join(person, now)
    for move in [Move.set, :pull] { _ = room.play(person, move, now) }
  }

  expect room.tick(now + 60s) is [:cast(_), :dealt("Ann"), :arrived("Pip")]
  expect room.tick(now + 61s) is [:cast(_), :dealt("Bob")]
}

// Three people are watching, of whom only `holder` has any letters, and he needs one of those.
fn short_of_a_letter(holder: Str, edit now: MonotonicTime) -> Room {
  for seed in 0..100 {
    var room = Room(seed)
    for person in ["Ann", "Bob", "Cy"] { _ = room.join(person, now) }
    _ = room.play(holder, :set, now)
    while not pass_time(edit room, edit now, 1).has(:was_set(name)) {}
    if not room.pinchable(name, holder).is_empty() { return room }
  }

  panic("he was never short of a letter")
}

test "he robs a watcher, wherever they came in the order of arrival" {
  holder = each("Ann", "Bob", "Cy")
  var now = Clock.monotonic()
  var room = short_of_a_letter(holder, edit now)
  events = pass_time(edit room, edit now, 90)
  expect events.any(event => event is :pinched("Pip", victim, _, _) and victim == holder)
}

test "he's twice as likely to pinch when a line with his letter is at the lever" {
  (holder, has_pulled) = (each("Ann", "Bob", "Cy"), each(false, true))
  var now = Clock.monotonic()
  var room = short_of_a_letter(holder, edit now)
  if has_pulled { _ = room.play(holder, :pull, now) }
  moves = List.filled_by(100, roll => choose_move(room, roll))
  expect moves.count(move => move is some(:pinch(_, _))) == if has_pulled { 50 } else { 25 }
}

type Person = ann | bob | cy
type Pause = a_tick | a_while | nearly_a_minute | a_minute

// Anyone may act after a pause, before the clock has had its tick.
type Step = does(Person, Deed) | pauses(Pause) | ticks

table length(pause: Pause) -> Duration {
  :a_tick          => 250ms
  :a_while         => 5s
  :nearly_a_minute => 59750ms
  :a_minute        => 60s
}

test "he's there just when someone is and at most one is playing, whatever people do" (
  steps: List<Step>,
) {
  var room = Room(1), now = Clock.monotonic(), was_heard_to_come = false
  var last_played = Map<Text, MonotonicTime>()
  for step in steps {
    var events = List<Event>()
    match step {
      :pauses(pause) => {
        now += length(pause)
        continue
      }
      :ticks => events = room.tick(now)
      :does(person, _) if not last_played.has(person.name) => {
        events = room.join(person.name, now)
        last_played[person.name] = now
      }
      :does(person, :comes_or_goes) => {
        events = room.leave(person.name, now)
        last_played.swap_remove(person.name)
      }
      :does(person, :sits) => {
        events = room.sit(person.name, now) catch _ { continue }
        last_played[person.name] = now  // There's a stool for each of the three.
      }
      :does(person, :stands) => {
        events = room.stand(person.name, now) catch _ { continue }
        last_played[person.name] = MonotonicTime.distant_past()
      }
      :does(person, deed) => {
        events = room.play(person.name, deed.move(), now) catch _ { continue }
        last_played[person.name] = now
      }
    }

    playing = last_played.count((_, at) => now - at < 60s)
    expect room.has(name) == (not last_played.is_empty() and playing <= 1)

    news = events.filter(event => event == :arrived(name) or event == :left(name))
    expect news.size == Int(room.has(name) != was_heard_to_come)
    if news is [event] { was_heard_to_come = event is :arrived(_) }
    expect was_heard_to_come == room.has(name)
  }
}

test "he stays for someone in the gallery, whose refused move wakes him as sit and stand don't" {
  var room = Room(1), now = Clock.monotonic()
  _ = room.join("Ann", now)
  expect pass_time(edit room, edit now, 130).has(:dozed_off)
  expect room.stand("Ann", now) == [:left_stool("Ann", :stood)]
  expect room.stand("Ann", now) fails :wrong_place(:gallery)
  _ = room.sit("Ann", now)
  _ = room.stand("Ann", now)
  expect pass_time(edit room, edit now, 130) == []
  move = each(Move.set, :pinch('B', none), :pull, :spike)
  expect room.play("Ann", move, now) fails :wrong_place(:gallery)
  expect pass_time(edit room, edit now, 130).has(:dozed_off)
}
