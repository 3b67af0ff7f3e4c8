// The terms that the claims of several parts share.
part of room

// The machine has all the spares that it had before, and every letter that was in the owner's line.
pub spec fn has_taken_back(before: Machine, after: Machine, owner: Str) -> Bool {
  before.lines.get(owner) is some(line) and every letter: Letter {
    after.spares.count(spare => spare == letter)
      >= before.spares.count(spare => spare == letter) + machine.count_in(line, letter)
  }
}

spec fn loses_no_spares(before: Machine, after: Machine) -> Bool {
  every letter: Letter {
    after.spares.count(spare => spare == letter) >= before.spares.count(spare => spare == letter)
  }
}

// The next three each say that one thing is unchanged for every person but one, if any is named.
// None says anything of the apprentice.

// Their lines, with the blame that's marked on them.
pub spec fn lines_are_unchanged(before: Room, after: Room, but_for: Str?) -> Bool {
  every name: Text {
    but_for == name
      or name == apprentice.name
      or after.brass.lines.get(name) == before.brass.lines.get(name)
  }
}

// Who's in the room, and their scores, badges and hot fingers.
pub spec fn scores_are_unchanged(before: Room, after: Room, but_for: Str?) -> Bool {
  every name: Text {
    but_for == name
      or name == apprentice.name
      or after.players.get(name) == before.players.get(name)
  }
}

// Who has a stool, when their turns began and when they last played.
spec fn times_are_unchanged(before: Room, after: Room, but_for: Str?) -> Bool {
  every name: Text { but_for == name or has_same_times(before, after, name) }
}

spec fn has_same_times(before: Room, after: Room, name: Str) -> Bool {
  after.turns.get(name)?.began == before.turns.get(name)?.began
    and after.turns.get(name)?.last_played == before.turns.get(name)?.last_played
}

// All three are unchanged, but for someone who changes places and whoever gets their stool.
spec fn affects_only_mover_and_successor(before: Room, after: Room, name: Str) -> Bool {
  every other: Text {
    other == name
      or other == apprentice.name
      or (before.brass.lines.has(name) and before.bench.first() == other)
      or (after.players.get(other) == before.players.get(other)
        and has_same_times(before, after, other)
        and after.brass.lines.get(other) == before.brass.lines.get(other))
  }
}

// The lines of those who are still here wait for the mold as they did, and no others do.
spec fn keeps_order_at_lever(before: Room, after: Room) -> Bool {
  after.mold.queue == before.mold.queue.filter(pull => after.players.has(pull.owner))
    and after.mold.last_cast == before.mold.last_cast
}

// Every line that a report of the event would show is there to be read.
pub spec fn can_be_reported(event: Event, room: Room) -> Bool {
  match event {
    :dealt(name) => name == apprentice.name or room.brass.lines.has(name)
    :was_set(name) | :pulled(name, _) | :editor_pulled(name, _) => room.brass.lines.has(name)
    :pinched(thief, _, _, _) => room.brass.lines.has(thief)
    :arrived(_) | :left(_) | :left_without_line(_) | :spiked(_, _) | :cast(_) | :dozed_off => true
    :went_to(_, _) | :moved_up(_, _) | :took_stool(_) | :left_stool(_, _) | :warned(_) => true
  }
}

spec fn is_news_without_a_cast(events: [Event], room: Room) -> Bool {
  stamps_in(events).is_empty() and every event in events { can_be_reported(event, room) }
}

pub spec fn stamps_in(events: [Event]) -> [Stamp] {
  events.filter_map(event => if event is :cast(stamp) { stamp } else { none })
}
