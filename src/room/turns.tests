fn sent_away(events: [Event]) -> List<(Text, Reason)> {
  events.filter_map(event => if event is :left_stool(name, why) { (name, why) } else { none })
}

// Everyone on a stool types `set`, and so goes on playing.
fn Room.all_set(edit self, now: MonotonicTime) {
  for name in @yet_to_pull() { _ = @play(name, :set, now) }
}

// Who is warned at a tick at which nothing else happens, by name.
fn Room.warned_at(edit self, now: MonotonicTime) -> List<Text> {
  @tick(now)
    .map(event => if event is :warned(name) { copy name } else { panic("it's no warning") })
    .sorted()
}

// Di waits from the start, while these people spike in this order, 50 seconds later. All three
// on stools are then warned.
fn spiked_while_di_waits(spikers: [Str]) -> Room {
  var room = room_of(["Ann", "Bob", "Cy", "Di"])
  room.all_set(Clock.monotonic() + 40s)
  for at, name in spikers {
    _ = room.play(name, :spike, Clock.monotonic() + 50s + 1s * at)
  }

  expect room.warned_at(Clock.monotonic() + 75s) == ["Ann", "Bob", "Cy"]
  room
}

// ---- Watchers make way ----

test "the longest watchers make way, and no more of them than are needed" {
  var room = room_of(["Ann", "Bob", "Cy"])
  now = Clock.monotonic()
  _ = room.play("Ann", :set, now + 1s)
  expect sent_away(room.tick(now + 1h)) == []
  waiting = each(1..=4)
  for number in 1..=waiting { _ = room.join("P{number}", now + 1h) }
  expect sent_away(room.tick(now + 1h))
    == ["Bob", "Cy", "Ann"].first_items(waiting).map(name => (copy name, Reason.watching))
  expect room.bench.size == max(waiting - 3, 0)
}

test "a watcher makes way after a full minute, but not from the lever" {
  var room = room_of(["Ann", "Bob", "Cy", "Di", "Ed", "Flo"])
  now = Clock.monotonic()
  room.brass.set("Ann")
  _ = room.pull("Ann", now + 59s)
  expect room.tick(now + 59999ms) == []
  expect sent_away(room.tick(now + 60s)) == [("Bob", :watching), ("Cy", :watching)]
  expect room.is_at_lever("Ann") and not room.has("Pip")
}

test "the editor pulls nothing if a watcher's stool is enough" {
  var room = room_with([("Ann", "JOB"), ("Bob", "CAT"), ("Cy", "FOX")])
  now = Clock.monotonic()
  _ = room.play("Cy", :set, now + 30s)
  for name in ["Ann", "Bob"] { _ = room.play(name, :set, now + 75s) }
  _ = room.join("Di", now + 75s)
  expect room.warned_at(now + 75s) == ["Ann", "Bob", "Cy"]
  expect sent_away(room.tick(now + 90s)) == [("Cy", :watching)]
  expect room.mold.queue.is_empty()
}

// ---- The editor calls time ----

test "the editor pulls for each overdue turn, oldest first, but only while someone waits" {
  var room = Room(1)
  now = Clock.monotonic()
  for at, name in ["Ann", "Bob", "Cy"] { _ = room.join(name, now + 1s * at) }

  // A cast starts Ann's time again.
  for move in [Move.set, :pull] { _ = room.play("Ann", move, now + 4s) }
  _ = room.next_stamp(now + 25s)
  room.all_set(now + 95s)
  expect room.tick(now + 95s) == []

  _ = room.join("Di", now + 95s)
  expect room.warned_at(now + 96s) == ["Bob", "Cy"]
  expect room.tick(now + 99999ms) == []
  expect room.warned_at(now + 100s) == ["Ann"]
  expect room.tick(now + 111s) == [:editor_pulled("Bob", 6s), :editor_pulled("Cy", 7s)]
  expect room.tick(now + 114999ms) == []
  expect room.tick(now + 115s) == [:editor_pulled("Ann", 6s)]
  expect ["Ann", "Bob", "Cy"].all(name => room.turns[name].last_played == now + 95s)
}

test "an empty line goes to the gallery at its deadline, and the editor stops if nobody's left" {
  var room = room_with([("Ann", "JOB"), ("Bob", "B"), ("Cy", "FOX")])
  now = Clock.monotonic()
  room.all_set(now + 75s)
  _ = room.join("Di", now + 75s)
  expect room.warned_at(now + 75s) == ["Ann", "Bob", "Cy"]
  expect room.tick(now + 90s) == [
    :editor_pulled("Ann", 6s),
    :left_stool("Bob", :nothing_to_cast),
    :took_stool("Di"),
    :dealt("Di"),
    :moved_up([], 1),
  ]
}

test "a line that the editor has pulled can be pinched from as usual" {
  var room = room_with([("Ann", "MAYOR OPENS BRIDGE"), ("Bob", "BEAR WINS"), ("Cy", "JAM")])
  now = Clock.monotonic()
  for name in ["Bob", "Cy"] { room.turns[name].began = now + 10s }
  room.all_set(now + 75s)
  _ = room.join("Di", now + 75s)
  expect room.warned_at(now + 75s) == ["Ann"]
  expect room.warned_at(now + 85s) == ["Bob", "Cy"]
  expect room.tick(now + 90s) == [:editor_pulled("Ann", 6s)]
  _ = room.play("Bob", :pinch('B', none), now + 95s)
  expect room.next_stamp(now + 96s).reading == "MAYOR OPENS FRIDGE"
}

test "the editor's pull stands even if the bench empties, and then its owner keeps the stool" {
  var room = room_with([("Ann", "JOB"), ("Bob", "CAT"), ("Cy", "FOX")])
  now = Clock.monotonic()
  room.all_set(now + 75s)
  _ = room.join("Di", now + 75s)
  expect room.warned_at(now + 75s) == ["Ann", "Bob", "Cy"]
  _ = room.tick(now + 90s)
  expect room.stand("Ann", now + 90s) fails :hands_on_lever
  _ = room.stand("Di", now + 90s)
  expect room.tick(now + 96s) is [:cast(_), :dealt("Ann")]
}

test "while someone waits, a spike leaves the 90 seconds running" {
  var room = spiked_while_di_waits(["Bob", "Cy", "Ann"].first_items(each(1..=3)))
  now = Clock.monotonic()
  room.all_set(now + 85s)
  expect room.tick(now + 89999ms) == []
  expect room.tick(now + 90s)
    == [:editor_pulled("Ann", 6s), :editor_pulled("Bob", 7s), :editor_pulled("Cy", 8s)]
  expect room.tick(now + 96s).has(:took_stool("Di"))
}

test "if everyone has spiked and set nothing, one goes to the gallery for the one who waits" {
  var room = spiked_while_di_waits(["Bob", "Cy", "Ann"])
  now = Clock.monotonic()
  expect room.tick(now + 89999ms) == []
  expect sent_away(room.tick(now + 90s)) == [("Ann", :nothing_to_cast)]
  expect room.tick(now + 100s) == [] and room.yet_to_pull().sorted() == ["Bob", "Cy", "Di"]
}

// ---- Warnings ----

test "a warning gives its full 15 seconds, even after the server has stalled" {
  var room = room_of(["Ann", "Bob", "Cy", "Di"])
  now = Clock.monotonic()
  room.all_set(now + 59s)
  expect room.warned_at(now + 95s) == ["Ann", "Bob", "Cy"]
  expect room.tick(now + 109999ms) == []
  expect room.tick(now + 110s).first() == :editor_pulled("Ann", 6s)
}

test "a warning lapses if the bench empties even between ticks, but not if it only changes hands" {
  var room = spiked_while_di_waits(["Ann", "Bob", "Cy"])
  now = Clock.monotonic() + 75s
  room.all_set(now)
  is_break = each(false, true)
  if is_break { _ = room.leave("Di", now) }
  _ = room.join("Ed", now)
  if not is_break { _ = room.leave("Di", now) }
  expect room.warned_at(now + 1s).size == if is_break { 3 } else { 0 }
  expect room.tick(now + 15s).is_empty() == is_break
}
