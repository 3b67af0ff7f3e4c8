import ./machine { font, reading }

// A room in which these players have these headlines, and have set them in this order.
fn room_with(lines: [(Str, Str)]) -> Room {
  var room = Room(1)
  for (name, headline) in lines {
    room.seat(name, headline)
    room.brass.set(name)
  }

  room
}

fn bridge_and_bear() -> Room {
  room_with([("Ann", "MAYOR OPENS BRIDGE"), ("Bob", "BEAR WINS")])
}

fn Room.reads(self, name: Str) -> Text { reading(@brass.line(name)) }

fn Room.thieves(self, name: Str) -> List<Text> {
  @brass.line(name).filter_map(slot => slot.thief?.name)
}

test "MAYOR OPENS BRIDGE becomes MAYOR OPENS FRIDGE" {
  var room = bridge_and_bear()
  expect room.pinch("Bob", 'B', none, Clock.monotonic()) == [:pinched("Bob", "Ann", 'B')]
  expect room.reads("Ann") == "MAYOR OPENS FRIDGE"
  expect room.reads("Bob") == "BEAR WINS"
  expect room.thieves("Ann") == ["Bob"]
}

test "pinching a letter back clears the thief, and returns the spare" {
  var room = bridge_and_bear()
  _ = room.pinch("Bob", 'B', none, Clock.monotonic())
  _ = room.pinch("Ann", 'B', "Bob", Clock.monotonic())
  expect room.reads("Ann") == "MAYOR OPENS BRIDGE"
  expect room.thieves("Ann") == [] and room.thieves("Bob") == ["Ann"]
}

test "a pinch has to be needed, and from a colleague who has the letter" {
  var room = room_with([("Ann", "BRIDGE"), ("Bob", "BEAR"), ("Cy", "JAM")])
  room.seat("Di", "ZOO")
  now = Clock.monotonic()
  expect room.pinch("Bob", 'G', none, now) fails :not_needed('G')
  expect room.pinch("Bob", 'E', none, now) fails :not_needed('E')
  expect room.pinch("Di", 'Z', none, now) fails :to_hand('Z')
  expect room.pinch("Bob", 'B', "Bob", now) fails :no_such_colleague("Bob")
  expect room.pinch("Bob", 'B', "Ed", now) fails :no_such_colleague("Ed")
  expect room.pinch("Bob", 'B', "Cy", now) fails :not_held('B', "Cy")
}

test "fingers take two seconds to cool" {
  var room = room_with([("Ann", "JOB"), ("Bob", "JAB")])
  now = Clock.monotonic()
  _ = room.pinch("Bob", 'B', none, now)
  expect room.pinch("Bob", 'J', none, now + 1999ms) fails :hot_fingers
  _ = room.pinch("Bob", 'J', none, now + 2s)
  expect room.reads("Bob") == "JAB"
}

test "an empty machine leaves a gap" {
  everything = font.map(letter => "{Char(letter)}").join("")
  var room = room_with([("Ann", everything), ("Bob", "B")])
  _ = room.pinch("Bob", 'B', none, Clock.monotonic())
  expect room.reads("Ann") == everything.replace("B", "_")
}

test "taking the spare out of a spoiled word doesn't shift the blame" {
  var room = room_with([("Ann", "BRIDGE"), ("Bob", "BEAR"), ("Cy", "FOX")])
  _ = room.pinch("Bob", 'B', none, Clock.monotonic())
  room.seat("Di", "FAN")
  _ = room.pinch("Di", 'F', "Ann", Clock.monotonic())
  expect room.thieves("Ann") == ["Bob"]
}

test "a thief goes for the slot where a spare makes a real word" {
  var room = room_with([("Ann", "VICAR POLICE"), ("Bob", "COW")])
  room.rng = random.new(each(0..8))
  _ = room.pinch("Bob", 'C', none, Clock.monotonic())
  expect room.reads("Ann") == "VICAR POLITE"
}

fn Room.next_stamp(edit self, now: MonotonicTime) -> Stamp {
  [:cast(stamp), ..] = @tick(now) else panic("nothing was cast")
  stamp
}

test "a line is cast six seconds after the pull, which frees its letters" {
  var room = bridge_and_bear()
  now = Clock.monotonic()
  expect room.pull("Ann", now) == [:pulled("Ann", 6s)]
  expect room.tick(now + 5999ms) == []
  stamp = room.next_stamp(now + 6s)
  expect stamp.reading == "MAYOR OPENS BRIDGE" and stamp.is_clean() and stamp.culprits == []
  expect room.players["Ann"].clean == 1
  expect room.brass.spares.size == font.size - "EARWINS".size
  expect machine.headline(room.brass.line("Ann")) != "MAYOR OPENS BRIDGE"
  expect room.tick(now + 1h) == []
}

test "a pinch at the lever can't be mended, and the thief is blamed" {
  var room = bridge_and_bear()
  now = Clock.monotonic()
  _ = room.pull("Ann", now)
  _ = room.pinch("Bob", 'B', none, now + 5s)
  expect room.pinch("Ann", 'B', none, now + 5s) fails :hands_on_lever
  expect room.set("Ann") fails :hands_on_lever
  expect room.pull("Ann", now + 5s) fails :hands_on_lever
  stamp = room.next_stamp(now + 6s)
  expect stamp.reading == "MAYOR OPENS FRIDGE" and stamp.never_set == []
  expect stamp.culprits == [Culprit { name: "Bob", letters: ['B'], has_fled: false }]
  expect room.players["Ann"].spoiled == 1 and room.players["Bob"].blamed == 1
}

test "a gap that nobody caused is the owner's fault, and an empty line can't be cast" {
  var room = bridge_and_bear()
  now = Clock.monotonic()
  _ = room.pull("Bob", now)
  stamp = room.next_stamp(now + 6s)
  expect stamp.reading == "_EAR WINS" and stamp.never_set == ['B'] and stamp.culprits == []
  expect room.pull("Bob", now + 7s) fails :nothing_set
}

test "a newcomer isn't blamed for a thief who had the same name" {
  var room = bridge_and_bear()
  now = Clock.monotonic()
  _ = room.pull("Ann", now)
  _ = room.pinch("Bob", 'B', none, now)
  _ = room.leave("Bob")
  _ = room.join("Bob")
  expect room.next_stamp(now + 6s).culprits[0].has_fled
  expect room.players["Bob"].blamed == 0
}

test "lines that are pulled together are cast in turn, unless their owner leaves" {
  var room = room_with([("Cy", "JAM"), ("Bob", "BEAR"), ("Ann", "FOX")])
  now = Clock.monotonic()
  for name in ["Cy", "Bob", "Ann"] { _ = room.pull(name, now) }
  _ = room.leave("Bob")
  expect room.next_stamp(now + 6s).owner == "Cy"
  expect room.tick(now + 7s) == []
  expect room.next_stamp(now + 8s).owner == "Ann"
}
