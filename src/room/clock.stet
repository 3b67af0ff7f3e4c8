// What happens at each tick of the clock, and in what order.
part of room

// Moves the room along. The apprentice gets to move only at a tick when nothing else happens.
pub fn Room.tick(edit self, now: MonotonicTime) -> List<Event> {
  // Promise: the first line in the queue is cast when it's due, as it stands, and no other is.
  claim if is_cast_due(old self, now) {
    stamps_in(result) is [stamp] and was_cast(stamp, old self, self)
  } else {
    stamps_in(result).is_empty()
  }

  // Promise: the other lines keep their order, and the editor pulls only for those out of time.
  claim moves_the_queue(old self, self, now)

  // Promise: stools go to the bench in order, and a person's cast frees one if anyone is waiting.
  claim serves_in_order(queue_for_stools(old self, now), old self, self, now)
  claim passes_the_stool(old self, self, now)

  // Promise: nobody outstays their turn while someone waits, and each is warned first.
  claim nobody_dawdles(self, now)
  claim warns_fairly(old self, self, result, now) and nobody_is_unwarned(self, now)

  // Promise: nobody who is at the lever or in good time loses their turn, except by their own cast.
  claim every name, turn in old @turns {
    name == caster(old self, now)
      or may_be_moved(old self, name, now)
      or @turns.get(name)?.began == turn.began
  }

  // Promise: nor does their line change, unless the apprentice pinches, and then only he is blamed.
  claim unseats_only_by_the_rules(old self, self, caster(old self, now), now)
    or (result is [:pinched(_, _, _, _)] and (old self).has(apprentice.name))
  claim blames_only(apprentice.name, old self, self)

  // Promise: the apprentice is in just if he's wanted.
  claim has_company(self, now)

  // Steps.
  claim every event in result { can_be_reported(event, self) }
  claim never panics except [Room.move_apprentice, tally, prelude.Slice.sum]

  spec queue = queue_for_stools(self, now)
  cast: List<Event> = if @mold.take_due(now) is some(name) { @cast(name, now) } else { [] }
  spec between = self
  prove if cast is [:cast(stamp), ..] { was_cast(stamp, old self, self) }
  prove serves_in_order(queue, old self, self, now) and passes_the_stool(old self, self, now)
  prove unseats_only_by_the_rules(old self, self, caster(old self, now), now)
  prove every name: Text {
    not is_overdue(between, name, now) or is_overdue(old self, name, now)
  }

  turns = @take_turns(now)
  proof serves_twice(queue, old self, between, self, now)
  proof is_fair_twice(old self, between, self, caster(old self, now), now)
  prove every event in cast { can_be_reported(event, between) }
  prove every event in cast { can_be_reported(event, self) }

  prove if cast is [:cast(stamp), ..] { was_cast(stamp, old self, self) }
  spec unwarned = self
  warned = @warn(now)
  proof warning_keeps_places(queue, old self, unwarned, self, caster(old self, now), now)
  events = cast + turns + warned
  proof first_is_the_only_stamp(events)
  if not events.is_empty() { return events }

  prove identical(self, old self)
  moves = @run_apprentice(now)
  spec added = @mold.queue[(old @mold).queue.size..]
  proof filter_all((old @mold).queue + added, pull => @players.has(pull.owner))
  moves
}

// ---- The terms of the claims above ----

spec fn caster(room: Room, now: MonotonicTime) -> Text? {
  if is_cast_due(room, now) { room.mold.queue.first()?.owner } else { none }
}

// If a person's line is cast while anyone waits, the first on the bench gets a stool.
spec fn passes_the_stool(before: Room, after: Room, now: MonotonicTime) -> Bool {
  if caster(before, now) is some(name)
      and name != apprentice.name
      and before.bench.first() is some(next) {
    is_just_seated(after, next, now)
  }
}

spec fn queue_for_stools(room: Room, now: MonotonicTime) -> [Text] {
  if caster(room, now) is some(name) { queue_after_cast(room, name, now) } else { room.bench }
}

// A line that's due has left the queue. The rest keep their order, unless the apprentice has gone,
// and the only pulls behind them are his and the editor's.
spec fn moves_the_queue(before: Room, after: Room, now: MonotonicTime) -> Bool {
  is_due = is_cast_due(before, now)
  rest = if is_due { before.mold.queue[1..] } else { before.mold.queue }
  after.mold.last_cast == (if is_due { now } else { before.mold.last_cast })
    and any added: List<Pull> { has_queue(rest, added, before, after, now) }
}

spec fn has_queue(
  rest: [Pull],
  added: [Pull],
  before: Room,
  after: Room,
  now: MonotonicTime,
) -> Bool {
  after.mold.queue == (rest + added).filter(pull => after.players.has(pull.owner))
    and every pull in added {
      pull.at == now and (pull.owner == apprentice.name or is_overdue(before, pull.owner, now))
    }
}
