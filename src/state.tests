import random
import ./deeds { Deed }
import ./machine { Letter }

// With no deed, the clock ticks instead.
fn State.perform(edit self, name: Str, deed: Deed?, now: MonotonicTime) {
  var tx = Tx.for_test()
  match deed {
    _ if not @room.has(name) => _ = @join(edit tx, name, now)
    none => @tick(edit tx, now)
    some(:comes_or_goes) => @leave(edit tx, name, now)
    some(:sits) => @act(edit tx, name, :sit, now)
    some(:stands) => @act(edit tx, name, :stand, now)
    some(other) => @act(edit tx, name, :move(other.move()), now)
  }
}

fn State.take_news(edit self, name: Str) -> Text {
  @take_outbox(name).messages
    .map(message => match message {
      :text(text) => text
      :panel(number) => "Panel {number}\n"
      :letter_back(letter) => wording.letter_back(letter)
    })
    .join("")
}

test "an outbox that nobody empties stops growing, and the others carry on" {
  var state = State { room: Frozen.of(Room(1)) }, tx = Tx.for_test()
  expect state.join(edit tx, "Ann", Clock.monotonic())
    and state.join(edit tx, "Bob", Clock.monotonic())
  for _ in 0..max_backlog {
    expect state.join(edit tx, "Cy", Clock.monotonic())
    state.leave(edit tx, "Cy", Clock.monotonic())
    expect not state.take_outbox("Bob").has_overflowed
  }

  outbox = state.take_outbox("Ann")
  expect outbox.has_overflowed and outbox.messages.size == max_backlog
}

test "in an outbox a cast counts as two messages, and the hint that follows it as none" {
  var state = State { room: Frozen.of(Room(1)) }, tx = Tx.for_test()
  now = Clock.monotonic()
  for name in ["Ann", "Bob"] { state.perform(name, :comes_or_goes, now) }
  while not machine.headline(state.room.brass.line("Bob")).has('B') {
    state.perform("Bob", :spikes, now)
  }

  for name in ["Ann", "Bob"] { state.perform(name, :sets, now) }
  state.perform("Ann", :pulls, now)
  _ = state.take_outbox("Bob")

  backlog = each(998, 999, 1000)
  for _ in 0..backlog { state.tell(edit tx, "Bob", :text("")) }
  state.perform("Ann", none, now + 6s)
  expect state.outboxes.at("Bob").has_overflowed() == (backlog > 998)
  heard = state.take_news("Bob")
  expect heard.starts_with("Panel 1\n") == (backlog < 1000)
  expect heard.contains(" is back in the machine.") == (backlog == 998)
}

fn gains(before: [Letter], after: [Letter]) -> List<Letter> {
  after.filter(letter => after.count(it => it == letter) > before.count(it => it == letter))
}

// The first of these letters that a player is short of, if they're partway through a line.
fn first_needed(room: Room, name: Str, letters: [Letter]) -> Letter? {
  line = try room.brass.lines.get(name)
  if room.is_at_lever(name) or line.all(slot => slot.held is none) { return none }
  line.first_where(slot => slot.held != slot.wanted and letters.has(slot.wanted))?.wanted
}

test "when lines go back, a player hears once of the first letter that the machine has gained for them" {
  (seed, people, pace) = (each(0..3), each(2, 3, 6), each(2s, 9s))
  var state = State { room: Frozen.of(Room(seed)) }, rng = random.stream(seed, 1)
  var now = Clock.monotonic(), hints = 0
  var habits = List<Deed?>()
  for deed in Deed.all { habits.push(deed) }
  habits.extend([none, :sits, :sets, :sets, :sets, none, none])
  for _ in 0..1000 {
    now += pace
    (actor, deed) = ("P{rng.below(people)}", habits[rng.below(habits.size)])
    var brass = copy state.room.brass
    state.perform(actor, deed, now)
    var gained = gains(brass.spares, state.room.brass.spares)

    // A `set` may take a letter just before the apprentice gives back another like it.
    if deed == :sets and brass.lines.has(actor) {
      brass.set(actor)
      gained += gains(brass.spares, state.room.brass.spares)
    }

    for name in state.outboxes.keys() {
      heard = state.take_news(name)
      is_occasion =
        ["Panel ", "tips a line back", "empty his pockets"].any(it => heard.contains(it))
      letter = if is_occasion { first_needed(state.room.value, name, gained) } else { none }
      expect heard.count(" is back in the machine.") == Int(letter is not none)
      if letter is some(it) { expect heard.contains("Your {Char(it)} is back") }
      hints += Int(letter is not none)
    }
  }

  expect hints >= 10
}
