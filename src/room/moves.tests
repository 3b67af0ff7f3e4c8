test "a line can be spiked whether it's full, partly set or empty" {
  var room = room_with([("Ann", "BRIDGE"), ("Bob", "BEAR"), ("Cy", "B")])
  (name, headline, returned) =
    each(("Ann", "BRIDGE", "BRIDGE"), ("Bob", "BEAR", "EAR"), ("Cy", "B", ""))
  before = copy room
  expect room.play(name, :spike, Clock.monotonic()) == [:spiked(name, headline), :dealt(name)]
  expect room.brass.spares.sorted() == (before.brass.spares + machine.letters_of(returned)).sorted()
  see_spike(before, room, name, headline)
}

test "a spike sheds neither a theft nor hot fingers" {
  var room = bridge_and_bear()
  now = Clock.monotonic()
  _ = room.play("Bob", :pinch('B', none), now)
  _ = room.play("Bob", :spike, now)
  expect room.thieves("Ann") == ["Bob"]

  _ = room.play("Ann", :set, now)
  while not room.headline("Bob").has('B') { _ = room.play("Bob", :spike, now) }
  expect room.play("Bob", :pinch('B', none), now + 1999ms) fails :hot_fingers
  _ = room.play("Bob", :pinch('B', none), now + 2s)
}
