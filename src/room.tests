import ./machine { font, letters_of, reading }

// A room in which these players have these headlines, and have set them in this order.
fn room_with(lines: [(Str, Str)]) -> Room {
  var room = Room(1)
  for (name, headline) in lines {
    room.players[name] = Player {}
    room.brass.open_line(name, headline)
    room.brass.set(name)
  }

  room
}

fn bridge_and_bear() -> Room {
  room_with([("Ann", "MAYOR OPENS BRIDGE"), ("Bob", "BEAR WINS")])
}

fn Room.reads(self, name: Str) -> Text { reading(@brass.line(name)) }

fn Room.thieves(self, name: Str) -> List<Text> { @brass.line(name).filter_map(slot => slot.thief) }

test "MAYOR OPENS BRIDGE becomes MAYOR OPENS FRIDGE" {
  var room = bridge_and_bear()
  expect room.pinch("Bob", 'B', none, Clock.monotonic()) == [:pinched("Bob", "Ann", 'B')]
  expect room.reads("Ann") == "MAYOR OPENS FRIDGE"
  expect room.reads("Bob") == "BEAR WINS"
  expect room.thieves("Ann") == ["Bob"]
}

test "pinching a letter back clears the thief, and returns the spare" {
  var room = bridge_and_bear()
  _ = room.pinch("Bob", 'B', none, Clock.monotonic())
  _ = room.pinch("Ann", 'B', "Bob", Clock.monotonic())
  expect room.reads("Ann") == "MAYOR OPENS BRIDGE"
  expect room.thieves("Ann") == [] and room.thieves("Bob") == ["Ann"]
}

test "a pinch has to be needed, and from a colleague who has the letter" {
  var room = room_with([("Ann", "BRIDGE"), ("Bob", "BEAR"), ("Cy", "JAM")])
  room.players["Di"] = Player {}
  room.brass.open_line("Di", "ZOO")
  now = Clock.monotonic()
  expect room.pinch("Bob", 'G', none, now) fails :not_needed('G')
  expect room.pinch("Bob", 'E', none, now) fails :not_needed('E')
  expect room.pinch("Di", 'Z', none, now) fails :in_the_machine('Z')
  expect room.pinch("Bob", 'B', "Bob", now) fails :no_such_colleague("Bob")
  expect room.pinch("Bob", 'B', "Ed", now) fails :no_such_colleague("Ed")
  expect room.pinch("Bob", 'B', "Cy", now) fails :not_held('B', "Cy")
}

test "fingers take two seconds to cool" {
  var room = room_with([("Ann", "JOB"), ("Bob", "JAB")])
  now = Clock.monotonic()
  _ = room.pinch("Bob", 'B', none, now)
  expect room.pinch("Bob", 'J', none, now + 1999ms) fails :hot_fingers
  _ = room.pinch("Bob", 'J', none, now + 2s)
  expect room.reads("Bob") == "JAB"
}

test "an empty machine leaves a gap" {
  everything = font.map(letter => "{Char(letter)}").join("")
  var room = room_with([("Ann", everything), ("Bob", "B")])
  _ = room.pinch("Bob", 'B', none, Clock.monotonic())
  expect room.reads("Ann") == everything.replace("B", "_")
}

test "taking the spare out of a spoiled word doesn't shift the blame" {
  var room = room_with([("Ann", "BRIDGE"), ("Bob", "BEAR"), ("Cy", "FOX")])
  _ = room.pinch("Bob", 'B', none, Clock.monotonic())
  room.players["Di"] = Player {}
  room.brass.open_line("Di", "FAN")
  _ = room.pinch("Di", 'F', "Ann", Clock.monotonic())
  expect room.thieves("Ann") == ["Bob"]
}

test "a thief goes for the slot where a spare makes a real word" {
  var room = room_with([("Ann", "VICAR POLICE"), ("Bob", "COW")])
  room.rng = random.new(each(0..8))
  _ = room.pinch("Bob", 'C', none, Clock.monotonic())
  expect room.reads("Ann") == "VICAR POLITE"
}
