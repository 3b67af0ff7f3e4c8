test "an outbox that nobody empties stops growing, and the others carry on" {
  var state = State { room: Frozen.of(Room(1)) }, tx = Tx.for_test()
  expect state.join(edit tx, "Ann", Clock.monotonic())
    and state.join(edit tx, "Bob", Clock.monotonic())
  for _ in 0..max_outbox_size {
    expect state.join(edit tx, "Cy", Clock.monotonic())
    state.leave(edit tx, "Cy", Clock.monotonic())
    expect not state.take_outbox("Bob").has_overflowed
  }

  outbox = state.take_outbox("Ann")
  expect outbox.has_overflowed and outbox.messages.size == max_outbox_size
}
