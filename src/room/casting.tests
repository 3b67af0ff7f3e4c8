// Hands the apprentice a headline that needs one of Ann's letters, and has him take it.
fn Room.pip_pinches(edit self, letter: Letter) {
  @replace_line("Pip", "{Char(letter)}", Clock.monotonic())
  _ = @pinch("Pip", letter, "Ann", Clock.monotonic())
}

// ---- The stamp, and who is blamed ----

test "a line is cast six seconds after the pull, which frees its letters" {
  var room = bridge_and_bear()
  now = Clock.monotonic()
  expect room.pull("Ann", now) == [:pulled("Ann", 6s)]
  expect room.tick(now + 5999ms) == []
  stamp = room.next_stamp(now + 6s)
  expect stamp.reading == "MAYOR OPENS BRIDGE" and stamp.is_clean() and stamp.culprits == []
  expect room.players["Ann"].clean == 1
  expect room.brass.spares.size == machine.font.size - "EARWINS".size
  expect machine.headline(room.brass.line("Ann")) != "MAYOR OPENS BRIDGE"
  expect room.tick(now + 1h) == [:arrived("Pip")]
}

test "a pinch at the lever can't be mended, and the thief is blamed" {
  var room = bridge_and_bear()
  now = Clock.monotonic()
  _ = room.pull("Ann", now)
  _ = room.pinch("Bob", 'B', none, now + 5s)
  expect room.pinch("Ann", 'B', none, now + 5s) fails :hands_on_lever
  expect room.set("Ann") fails :hands_on_lever
  expect room.pull("Ann", now + 5s) fails :hands_on_lever
  stamp = room.next_stamp(now + 6s)
  expect stamp.reading == "MAYOR OPENS FRIDGE" and stamp.never_set == []
  expect stamp.culprits == [Culprit { name: "Bob", letters: ['B'], has_fled: false }]
  expect room.players["Ann"].spoiled == 1 and room.players["Bob"].blamed == 1
}

test "a gap that nobody caused is the owner's fault, and an empty line can't be cast" {
  var room = bridge_and_bear()
  now = Clock.monotonic()
  _ = room.pull("Bob", now)
  stamp = room.next_stamp(now + 6s)
  expect stamp.reading == "_EAR WINS" and stamp.never_set == ['B'] and stamp.culprits == []
  expect room.pull("Bob", now + 7s) fails :nothing_set
}

test "a newcomer isn't blamed for a thief who had the same name" {
  var room = bridge_and_bear()
  now = Clock.monotonic()
  _ = room.pull("Ann", now)
  _ = room.pinch("Bob", 'B', none, now)
  _ = room.leave("Bob", now)
  _ = room.join("Bob", now)
  expect room.next_stamp(now + 6s).culprits[0].has_fled
  expect room.players["Bob"].blamed == 0
}

test "the apprentice is blamed once for what he took on two visits, and has fled only if he's out" {
  var room = room_with([("Ann", "JOB")])
  now = Clock.monotonic()
  _ = room.join("Bob", now)
  _ = room.stand("Bob", now)
  room.pip_pinches('B')
  expect room.sit("Bob", now).has(:left("Pip")) and room.stand("Bob", now).has(:arrived("Pip"))
  room.pip_pinches('J')

  has_fled = each(false, true)
  if has_fled { _ = room.sit("Bob", now) }
  _ = room.pull("Ann", now)
  expect room.next_stamp(now + 6s).culprits
    == [Culprit { name: "Pip", letters: ['J', 'B'], has_fled }]
  if not has_fled {
    expect room.players["Pip"].blamed == 1
    _ = room.sit("Bob", now + 6s)
  }

  // His score still starts again when he's back.
  _ = room.stand("Bob", now + 6s)
  expect room.players["Pip"].blamed == 0
}

// ---- The queue at the lever ----

test "lines that are pulled together are cast in turn, unless their owner leaves" {
  var room = room_with([("Cy", "JAM"), ("Bob", "BEAR"), ("Ann", "FOX")])
  now = Clock.monotonic()
  for name in ["Cy", "Bob", "Ann"] { _ = room.pull(name, now) }
  _ = room.leave("Bob", now)
  expect room.next_stamp(now + 6s).owner == "Cy"
  expect room.tick(now + 6999ms) == []
  expect room.next_stamp(now + 7s).owner == "Ann"
}

test "casts are a second apart even after the server has stalled" {
  var room = bridge_and_bear()
  now = Clock.monotonic()
  for name in ["Ann", "Bob"] { _ = room.pull(name, now) }
  expect room.next_stamp(now + 10s).owner == "Ann"
  expect room.tick(now + 10999ms) == []
  expect room.next_stamp(now + 11s).owner == "Bob"
}

type Caster = ann | bob | cy

type LeverStep = pulls(Caster) | leaves(Caster) | ticks(u8) | stalls(u8)

// A line at the lever, as its owner sees it.
data Waiting { owner: Text, pulled_at: MonotonicTime, promised_by: MonotonicTime }

// Keeps up with the lines that join the queue or are taken out of it, the apprentice's too.
fn follow(edit queue: List<Waiting>, events: [Event], now: MonotonicTime) {
  for event in events {
    if event is :left(name) { queue.retain(line => line.owner != name) }
    if event is :pulled(name, wait) {
      expect 6s <= wait <= 6s + 1s * queue.size
      queue.push(Waiting { owner: name, pulled_at: now, promised_by: now + wait })
    }
  }
}

test "a line waits only for those ahead of it, however people come and go" (
  steps: List<LeverStep>,
) {
  var room = Room(1), now = Clock.monotonic()
  var queue = List<Waiting>(), last_cast = MonotonicTime.distant_past()
  for step in steps + [LeverStep.ticks(39)] {
    match step {
      :pulls(caster) => {
        name = caster.name
        if queue.any(line => line.owner == name) { continue }
        if not room.has(name) { follow(edit queue, room.join(name, now), now) }
        follow(edit queue, room.play(name, :set, now), now)
        events = room.play(name, :pull, now)
        expect events is [:pulled(_, _)]
        follow(edit queue, events, now)
      }
      :leaves(caster) => if room.has(caster.name) {
        follow(edit queue, room.leave(caster.name, now), now)
      }
      :stalls(ticks) => {
        stall = 250ms * (ticks % 40)
        now += stall
        for edit line in queue { line.promised_by += stall }
      }
      :ticks(ticks) => for _ in 0..ticks % 40 {
        now += 250ms
        events = room.tick(now)
        if events is [:cast(stamp), ..] {
          first = queue.remove(0)
          expect stamp.owner == first.owner
          expect now >= first.pulled_at + 6s and now >= last_cast + 1s
          last_cast = now
        }

        follow(edit queue, events, now)
        expect queue.all(line => now <= line.promised_by)
      }
    }
  }

  // The apprentice may have pulled during the last ticks.
  expect queue.all(line => line.owner == "Pip" and line.pulled_at > now - 250ms * 39)
}
