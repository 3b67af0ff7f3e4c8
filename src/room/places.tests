test "a stool that comes free goes to the first on the bench, and the rest move up" {
  var room = room_of(["Ann", "Bob", "Cy", "Di", "Ed", "Flo"])
  now = Clock.monotonic()
  expect room.join("Gus", now) == [:arrived("Gus"), :went_to("Gus", :bench(4))]
  expect room.leave("Ed", now) == [:left_without_line("Ed"), :moved_up(["Flo", "Gus"], 2)]
  expect room.leave("Bob", now)
    == [:left("Bob"), :took_stool("Di"), :dealt("Di"), :moved_up(["Flo", "Gus"], 1)]
  expect room.brass.lines.keys().sorted() == ["Ann", "Cy", "Di"]
}

test "nobody on the bench is playing, and taking a stool starts their minute" {
  var room = room_of(["Ann", "Bob", "Cy"])
  now = Clock.monotonic()
  _ = room.play("Ann", :set, now + 60s)
  for name in ["Di", "Ed"] { _ = room.join(name, now + 60s) }
  expect room.has("Pip")
  expect room.leave("Bob", now + 70s).last() == :left("Pip")
  expect not room.is_watching("Di", now + 129999ms) and room.is_watching("Di", now + 130s)
}

test "someone from the gallery takes a free stool, or else joins the back of the bench" {
  var room = room_of(["Ann", "Bob", "Cy"])
  now = Clock.monotonic()
  expect room.stand("Ann", now) == [:left_stool("Ann", :stood)]
  expect room.sit("Ann", now) == [:took_stool("Ann"), :dealt("Ann")]
  for name in ["Di", "Ed"] { _ = room.join(name, now) }
  expect room.stand("Ann", now)
    == [:left_stool("Ann", :stood), :took_stool("Di"), :dealt("Di"), :moved_up(["Ed"], 1)]
  expect room.sit("Ann", now) == [:went_to("Ann", :bench(2))]
}

test "sitting on a stool that's already theirs doesn't keep anyone playing" {
  var room = room_of(["Ann", "Bob"])
  now = Clock.monotonic()
  expect room.sit("Ann", now + 30s) fails :wrong_place(:stool)
  expect room.is_watching("Ann", now + 60s)
}

test "standing and sitting again sheds neither a theft nor hot fingers" {
  var room = room_with([("Ann", "MAYOR OPENS BRIDGE"), ("Bob", "BEAR WINS"), ("Cy", "JAM")])
  now = Clock.monotonic()
  _ = room.pull("Ann", now)
  _ = room.pinch("Bob", 'B', none, now)
  _ = room.stand("Bob", now)
  _ = room.sit("Bob", now)
  expect room.players["Bob"].next_pinch == now + 2s
  expect room.next_stamp(now + 6s).culprits
    == [Culprit { name: "Bob", letters: ['B'], has_fled: false }]
}

test "while someone waits, a cast sends its owner to the bench, or to the gallery if watching" {
  var room = room_of(["Ann", "Bob", "Cy", "Di", "Ed"])
  now = Clock.monotonic()
  for move in [Move.set, :pull] { _ = room.play("Ann", move, now) }
  for name in ["Bob", "Cy"] { _ = room.play(name, :set, now + 30s) }
  handover: List<Event> = [:took_stool("Di"), :dealt("Di"), :moved_up(["Ed"], 1)]
  if each(false, true) {
    expect room.tick(now + 59999ms)[1..]
      == [Event.left_stool("Ann", :cast)] + handover + [Event.went_to("Ann", :bench(2))]
  } else {
    expect room.tick(now + 60s)[1..] == [Event.left_stool("Ann", :cast_while_watching)] + handover
    expect room.place("Ann") == :gallery
  }

  expect room.brass.spares.has('B')
}

test "the apprentice's cast frees no stool" {
  var room = room_of(["Ann", "Bob", "Cy"])
  now = Clock.monotonic() + 60s
  _ = room.join("Di", now)
  room.brass.set("Pip")
  _ = room.pull("Pip", now)
  expect room.tick(now + 6s) is [:cast(_), :dealt("Pip"), ..]
}

test "the apprentice is sent out when a cast gives a watcher's stool to a second player" {
  var room = room_of(["Ann", "Bob", "Cy", "Di"])
  now = Clock.monotonic()
  for move in [Move.set, :pull] { _ = room.play("Ann", move, now) }
  expect room.play("Bob", :set, now + 60s).last() == :arrived("Pip")
  expect room.tick(now + 60s).last() == :left("Pip")
}
