// Cy takes every spare but these, and still wants another letter.
fn Room.seat_hoarder(edit self, leaving: Str, wanting: Str) {
  var hoard = copy @brass.spares
  for letter in machine.letters_of(leaving) {
    _ = hoard.remove(hoard.find(letter) else panic("it's spare"))
  }

  @join_and_set("Cy", "{machine.spaced(hoard)} {wanting}")
  expect @brass.spares.sorted() == machine.letters_of(leaving)
}

// ---- Who may pinch, and from whom ----

test "a pinch has to be needed, and from a colleague who has the letter" {
  var room = room_with([("Ann", "BRIDGE"), ("Bob", "BEAR"), ("Cy", "JAM")])
  room.wait_for_pip("ZOO")
  now = Clock.monotonic()
  expect room.pinch("Bob", 'G', none, now) fails :not_needed('G')
  expect room.pinch("Bob", 'E', none, now) fails :not_needed('E')
  expect room.pinch("Pip", 'Z', none, now) fails :to_hand('Z')
  expect room.pinch("Bob", 'B', "Bob", now) fails :no_such_colleague("Bob")
  expect room.pinch("Bob", 'B', "Ed", now) fails :no_such_colleague("Ed")
  expect room.pinch("Bob", 'B', "Cy", now) fails :not_held('B', "Cy")
}

test "nobody on the bench has a letter to pinch" {
  var room = room_with([("Ann", "BRIDGE"), ("Bob", "BEAR"), ("Cy", "JAM")])
  _ = room.join("Di", Clock.monotonic())
  expect room.play("Bob", :pinch('B', "Di"), Clock.monotonic()) fails :not_held('B', "Di")
}

test "fingers take two seconds to cool" {
  var room = room_with([("Ann", "JOB"), ("Bob", "JAB")])
  now = Clock.monotonic()
  _ = room.pinch("Bob", 'B', none, now)
  expect room.pinch("Bob", 'J', none, now + 1999ms) fails :hot_fingers
  _ = room.pinch("Bob", 'J', none, now + 2s)
  expect room.reads("Bob") == "JAB"
}

test "a thief goes for a line at the lever before a joke, unless they name someone else" {
  var room = room_with([("Ann", "POLICE"), ("Bob", "VICAR"), ("Cy", "COW")])
  room.rng = random.new(each(0..8))
  now = Clock.monotonic()
  (at_lever, named, victim) = each((false, false, "Ann"), (true, false, "Bob"), (true, true, "Ann"))
  if at_lever { _ = room.pull("Bob", now) }
  from: Str? = if named { "Ann" } else { none }
  events = room.pinch("Cy", 'C', from, now)
  expect events == [:pinched("Cy", victim, 'C', room.reads(victim))]
}

// ---- The spare that drops in ----

test "MAYOR OPENS BRIDGE becomes MAYOR OPENS FRIDGE" {
  var room = bridge_and_bear()
  expect room.pinch("Bob", 'B', none, Clock.monotonic())
    == [:pinched("Bob", "Ann", 'B', "MAYOR OPENS FRIDGE")]
  expect room.reads("Ann") == "MAYOR OPENS FRIDGE"
  expect room.reads("Bob") == "BEAR WINS"
  expect room.thieves("Ann") == ["Bob"]
}

test "MAYOR OPENS FRIDGE becomes MAYOR OPENS FRINGE, and not FRIZGE" {
  var room = bridge_and_bear()
  now = Clock.monotonic()
  _ = room.pinch("Bob", 'B', none, now)
  room.seat_hoarder(leaving: "NZ", wanting: "D")
  room.rng = random.new(each(0..8))
  _ = room.pinch("Cy", 'D', "Ann", now)
  expect room.reads("Ann") == "MAYOR OPENS FRINGE"
}

test "some vowel drops in for DUKE's U, but never the Y" {
  var room = room_with([("Ann", "DUKE WEDS LOCAL BRIDE")])
  room.seat_hoarder(leaving: "AEOTYYZ", wanting: "U")
  room.rng = random.new(each(0..96))
  _ = room.pinch("Cy", 'U', none, Clock.monotonic())
  expect "AEO".has(room.reads("Ann")[1])
}

test "if no spare will do, the gap stays empty and the thief is still blamed" {
  var room = room_with([("Ann", "DUKE WEDS LOCAL BRIDE")])
  now = Clock.monotonic()
  room.seat_hoarder(leaving: "YY", wanting: "U")
  expect room.pinch("Cy", 'U', none, now) == [:pinched("Cy", "Ann", 'U', "D_KE WEDS LOCAL BRIDE")]
  expect room.reads("Cy") == room.headline("Cy")
  _ = room.pull("Ann", now)
  stamp = room.next_stamp(now + 6s)
  expect stamp.reading == "D_KE WEDS LOCAL BRIDE" and stamp.never_set == []
  expect stamp.culprits == [Culprit { name: "Cy", letters: ['U'], has_fled: false }]
}

test "a real word is passed over if a set could turn it into a barred one" {
  var room = room_with([("Ann", "BANK")])
  room.brass.drop("Ann", 3, 'D')
  room.seat_hoarder(leaving: "WZ", wanting: "B")
  room.rng = random.new(each(0..8))
  _ = room.pinch("Cy", 'B', none, Clock.monotonic())
  expect room.reads("Ann") == "ZAND"
}

test "an empty machine leaves a gap" {
  everything = machine.font.map(letter => "{Char(letter)}").join("")
  var room = room_with([("Ann", everything), ("Bob", "B")])
  _ = room.pinch("Bob", 'B', none, Clock.monotonic())
  expect room.reads("Ann") == everything.replace("B", "_")
}

test "a thief goes for the slot where a spare makes a real word" {
  var room = room_with([("Ann", "VICAR POLICE"), ("Bob", "COW")])
  room.rng = random.new(each(0..8))
  _ = room.pinch("Bob", 'C', none, Clock.monotonic())
  expect room.reads("Ann") == "VICAR POLITE"
}

test "a thief doesn't count on a real word that the machine would pass over" {
  var room = room_with([("Ann", "RARE FORMS")])
  room.brass.drop("Ann", 0, 'C')  // CARE could become CAPE, but not while its R may come back.
  room.seat_hoarder(leaving: "AP", wanting: "R")
  room.rng = random.new(each(0..8))
  _ = room.pinch("Cy", 'R', none, Clock.monotonic())
  expect room.reads("Ann") == "CARE FOAMS"
}

test "a thief counts on the spare that their own line gives up" {
  var room = room_with([("Ann", "VICAR POLICE"), ("Bob", "COW"), ("Cy", "TTT")])
  room.brass.drop("Bob", 0, 'T')
  room.rng = random.new(each(0..8))
  _ = room.pinch("Bob", 'C', none, Clock.monotonic())
  expect room.reads("Ann") == "VICAR POLITE"
}

// ---- Who is marked as the thief ----

test "pinching a letter back clears the thief, and returns the spare" {
  var room = bridge_and_bear()
  _ = room.pinch("Bob", 'B', none, Clock.monotonic())
  _ = room.pinch("Ann", 'B', "Bob", Clock.monotonic())
  expect room.reads("Ann") == "MAYOR OPENS BRIDGE"
  expect room.thieves("Ann") == [] and room.thieves("Bob") == ["Ann"]
}

test "taking the spare out of a spoiled word doesn't shift the blame" {
  var room = room_with([("Ann", "BRIDGE"), ("Bob", "BEAR"), ("Cy", "FOX")])
  _ = room.pinch("Bob", 'B', none, Clock.monotonic())
  room.wait_for_pip("FAN")
  _ = room.pinch("Pip", 'F', "Ann", Clock.monotonic())
  expect room.thieves("Ann") == ["Bob"]
}
