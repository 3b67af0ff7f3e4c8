// The state that all connections share. A change runs on a draft, so if it fails or panics, the
// state stays as it was and the other connections carry on.
import shared_state { Queue, SharedState, Table, Tx, Visitor }
import tasks
import ./apprentice
import ./cloth { Cloth }
import ./machine
import ./news { Message }
import ./room { Event, Move, Room }
import ./wording

// A player with more messages than this waiting to be sent is disconnected.
const max_backlog = 1000

const output_added = tasks.Notify.new()

pub shared port Shared = SharedState<State>

// How many messages each counts as, toward max_backlog. That a letter is back is only a postscript.
table weight(message: Message) -> Size {
  :text(_)        => 1
  :panel(_)       => 2
  :letter_back(_) => 0
}

// What a player has yet to be sent. If it has overflowed, their connection ends after that.
data Outbox { messages: Queue<Message> = Queue(), backlog: Size = 0 }

fn Outbox.has_overflowed(self) -> Bool { @backlog > max_backlog }

fn Outbox.add(edit self, take message: Message) {
  if @has_overflowed() { return }
  fits = @backlog < max_backlog or weight(message) == 0
  @backlog += weight(message)
  if fits { @messages.push_back(message) }
}

fn Outbox.visit_tables(edit self, edit visitor: Visitor) { @messages.visit(edit visitor) }

pub type State {
  pub readonly room: Frozen<Room>,  // Frozen, so that emptying an outbox doesn't copy the room.
  pub readonly cloth: Cloth = Cloth(),
  outboxes: Table<Text, Outbox> = Table(),
}
  // Promise: everyone in the room but the apprentice has an outbox, and nobody else has.
  claim every name: Text {
    @outboxes.has(name) == (@room.players.has(name) and name != apprentice.name)
  }

  // Steps: only these change the room, and they leave the apprentice where he should be.
  claim every method except [join, leave, act, tick] { identical(@room, old @room) }

  // Promise: nothing can change a cast line, and only a cast adds to the cloth.
  claim every method { cloth.is_continuation(old @cloth, @cloth) }
  claim every method except [tick, announce] { @cloth.length == (old @cloth).length }

  // Promise: nobody is blamed for anything but a move of their own.
  claim every method except [act, tick] {
    machine.adds_no_blame((old @room).brass.lines, @room.brass.lines)
  }

fn State.visit_tables(edit self, edit visitor: Visitor) {
  @cloth.visit_tables(edit visitor)
  @outboxes.visit_with_rows(edit visitor, Outbox.visit_tables)
}

pub fn new(seed: i128) -> SharedState<State> {
  shared_state.new(State { room: Frozen.of(Room(seed)) }, State.visit_tables)
}

// Wakes a player's task when there's something in their outbox.
pub fn output_for(name: Str) -> tasks.Notify { output_added.derive_from_text(name) }

fn State.tell(edit self, edit tx: Tx, name: Str, take message: Message) {
  require @outboxes.has(name)
  claim identical(@room, old @room) and identical(@cloth, old @cloth)

  @outboxes.at_to_edit(name).add(message)
  tx.wake_all(output_for(name))
}

// What happened in one change to the room, and the room as that found it.
data Change { events: List<Event>, before: Frozen<Room> }

fn Change.make<E>(edit current: Frozen<Room>, rule: fn(edit Room) -> List<Event> fails E) -> Change
    fails E {
  before = current
  Change { events: current.edit_value(room => rule(edit room)), before }
}

// Stamps any cast on the cloth, and tells everyone of the change.
fn State.announce(edit self, edit tx: Tx, change: Change) {
  proved require every event in change.events { room.can_be_reported(event, @room.value) }
  proved require room.stamps_in(change.events).size <= 1

  claim identical(@room, old @room)
  claim @cloth.length == (old @cloth).length + room.stamps_in(change.events).size
  claim if room.stamps_in(change.events).last() is some(stamp) { @cloth.latest() == stamp }

  if change.events.is_empty() { return }
  for at, event in change.events {
    invariant if room.stamps_in(change.events[..at]).last() is some(stamp) {
      @cloth.latest() == stamp
    }

    if event is :cast(stamp) { @cloth.add(stamp) }
  }

  names = @outboxes.keys()
  prove every name in names { @outboxes.has(name) }
  for name in names {
    messages = news.of_change(change.before.brass, @room.value, change.events, @cloth.length, name)
    for message in take messages { @tell(edit tx, name, message) }
  }
}

pub fn State.has_output(self, name: Str) -> Bool { not @outboxes.at(name).messages.is_empty() }

pub data Delivery { messages: List<Message>, has_overflowed: Bool }

pub fn State.take_outbox(edit self, name: Str) -> Delivery {
  edit outbox = @outboxes.at_to_edit(name)
  var messages = List<Message>()
  while outbox.messages.pop_front() is some(message) { messages.push(message) }
  has_overflowed = outbox.has_overflowed()
  outbox.backlog = 0
  Delivery { messages, has_overflowed }
}

// What someone in the room can do to it, short of leaving.
pub type Action = move(Move) | sit | stand

// Returns false if the name is taken.
pub fn State.join(edit self, edit tx: Tx, name: Str, now: MonotonicTime) -> Bool {
  // Promise: the apprentice is in just if he's wanted, and a refused name changes nothing.
  claim if result { room.has_company(@room.value, now) } else { identical(@room, old @room) }

  if @outboxes.has(name) or name == apprentice.name { return false }
  @outboxes.put(name, Outbox {})
  change = Change.make(edit @room, room => room.join(name, now))
  if @cloth.length > 0 {
    @tell(edit tx, name, :text(wording.cloth_so_far(@cloth.length)))
  }

  @announce(edit tx, change)
  true
}

pub fn State.leave(edit self, edit tx: Tx, name: Str, now: MonotonicTime) {
  // Promise: whoever is in the room is let out, and all of their letters go back in the machine.
  claim if (old @room).players.has(name) and name != apprentice.name {
    not @room.players.has(name)
      and (not (old @room).brass.lines.has(name)
        or room.has_taken_back((old @room).brass, @room.brass, name))
  }

  // Promise: the apprentice is in just if he's wanted.
  claim room.has_company(@room.value, now) or identical(@room, old @room)

  // Promise: it doesn't panic, which would drop the change and strand their letters. Only a count
  // that overflowed could cause that, here or in the library.
  claim never panics except [Cloth.add, Table.put, Table.remove, prelude.Slice.sum]

  if not @outboxes.has(name) { return }
  @outboxes.remove(name)
  @announce(edit tx, Change.make(edit @room, room => room.leave(name, now)))
}

pub fn State.act(edit self, edit tx: Tx, name: Str, action: Action, now: MonotonicTime) {
  require @outboxes.has(name)

  // Promise: only a move gets anyone blamed, and then only the one who made it.
  claim room.blames_only(name, (old @room).value, @room.value)
  claim action is :move(_) or machine.adds_no_blame((old @room).brass.lines, @room.brass.lines)

  // Promise: a spike that's allowed brings an empty line, and none changes another line or a score.
  claim if action is :move(:spike)
      and (old @room).value.has_line(name)
      and not (old @room).value.is_at_lever(name) {
    room.has_started_afresh((old @room).value, @room.value, name)
  }

  claim if action is :move(:spike) {
    room.lines_are_unchanged((old @room).value, @room.value, but_for: name)
      and room.scores_are_unchanged((old @room).value, @room.value, but_for: none)
  }

  // Promise: the apprentice is in just if he's wanted, unless the action was refused.
  claim room.has_company(@room.value, now)
    or (identical(@room.players, (old @room).players) and identical(@room.turns, (old @room).turns))

  // Promise: it doesn't panic, unless a count overflows.
  claim never panics except [Cloth.add, Table.put, prelude.Slice.sum]

  change = Change.make(edit @room, room => match action {
    :move(move) => room.play(name, move, now)
    :sit => room.sit(name, now)
    :stand => room.stand(name, now)
  }) catch reason {
    return @tell(edit tx, name, :text(wording.refusal(reason)))
  }

  @announce(edit tx, change)
}

fn State.tick(edit self, edit tx: Tx, now: MonotonicTime) {
  // Promise: when a line is due, the cloth gains it as it stood, and its letters go back.
  claim @cloth.length == (old @cloth).length + Int(room.is_cast_due((old @room).value, now))
  claim if room.is_cast_due((old @room).value, now) {
    @cloth.latest() is some(stamp) and room.was_cast(stamp, (old @room).value, @room.value)
  }

  // Promise: the apprentice is in just if he's wanted, and nobody else is newly blamed.
  claim room.has_company(@room.value, now)
  claim room.blames_only(apprentice.name, (old @room).value, @room.value)

  // Promise: a cast doesn't panic, which it would do again at every tick, and so jam the mold.
  claim never panics except [
    Room.move_apprentice,
    room.tally,
    Cloth.add,
    Table.put,
    prelude.Slice.sum,
  ]

  @announce(edit tx, Change.make(edit @room, room => room.tick(now)))
}

// Moves the room along for as long as the server runs.
pub fn run_clock() {
  while tasks.sleep(250ms) is :woke {
    tasks.isolated(
      () => shared_state.change(Shared, (state, tx) => state.tick(edit tx, Clock.monotonic()))
    ) catch why {
      Log.line("the room's clock missed a tick: {why}")
    }
  }
}
