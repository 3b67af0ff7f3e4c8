// The terms that the claims of several parts share.
part of room

// The machine has all the spares that it had before, and every letter that was in the owner's line.
pub spec fn has_taken_back(before: Machine, after: Machine, owner: Str) -> Bool {
  before.lines.get(owner) is some(line) and every letter: Letter {
    after.spares.count(spare => spare == letter)
      >= before.spares.count(spare => spare == letter) + machine.count_in(line, letter)
  }
}

spec fn keeps_spares(before: Machine, after: Machine) -> Bool {
  every letter: Letter {
    after.spares.count(spare => spare == letter) >= before.spares.count(spare => spare == letter)
  }
}

// Nobody has come, gone or changed but `name` and the apprentice.
spec fn keeps_the_others(before: Map<Text, Player>, after: Map<Text, Player>, name: Str) -> Bool {
  every other: Text {
    other == name or other == apprentice.name or after.get(other) == before.get(other)
  }
}

// The person's turn began, and they last played, just when they did before.
spec fn has_same_times(before: Room, after: Room, name: Str) -> Bool {
  after.turns.get(name)?.began == before.turns.get(name)?.began
    and after.turns.get(name)?.last_played == before.turns.get(name)?.last_played
}

spec fn keeps_other_times(before: Room, after: Room, name: Str) -> Bool {
  every other: Text { other == name or has_same_times(before, after, other) }
}

// No line has changed but the owner's and the apprentice's.
spec fn keeps_other_lines(before: Machine, after: Machine, owner: Str) -> Bool {
  every other: Text {
    other == owner or other == apprentice.name or after.lines.get(other) == before.lines.get(other)
  }
}

// Nobody's line, times or score have changed but `name`'s, the apprentice's, and those of whoever
// gets `name`'s stool.
spec fn disturbs_nobody(before: Room, after: Room, name: Str) -> Bool {
  every other: Text {
    other == name
      or other == apprentice.name
      or (before.brass.lines.has(name) and before.bench.first() == other)
      or (after.players.get(other) == before.players.get(other)
        and has_same_times(before, after, other)
        and after.brass.lines.get(other) == before.brass.lines.get(other))
  }
}

// The lines of those who are still here wait for the mold as they did, and no others do.
spec fn keeps_the_queue(before: Room, after: Room) -> Bool {
  after.mold.queue == before.mold.queue.filter(pull => after.players.has(pull.owner))
    and after.mold.last_cast == before.mold.last_cast
}

// Every line that a report of the event would show is there to be read.
pub spec fn names_only_players(event: Event, room: Room) -> Bool {
  match event {
    :dealt(name) => name == apprentice.name or room.brass.lines.has(name)
    :was_set(name) | :pulled(name, _) | :editor_pulled(name, _) => room.brass.lines.has(name)
    :pinched(thief, _, _, _) => room.brass.lines.has(thief)
    :arrived(_) | :left(_) | :left_without_line(_) | :spiked(_, _) | :cast(_) | :dozed_off => true
    :went_to(_, _) | :moved_up(_, _) | :took_stool(_) | :left_stool(_, _) | :warned(_) => true
  }
}

pub spec fn stamps_in(events: [Event]) -> [Stamp] {
  events.filter_map(event => if event is :cast(stamp) { stamp } else { none })
}
