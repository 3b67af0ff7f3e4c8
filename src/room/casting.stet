// Casting a line: what its stamp says, who is blamed, and the scores.
part of room

// Casts a line that has just been taken from the queue.
fn Room.cast(edit self, name: Str, now: MonotonicTime) -> List<Event> {
  require @has_line(name) and not @is_at_lever(name)

  // Promise: no other person's line changes.
  claim every other, line in (old @brass).lines {
    other == name or other == apprentice.name or @brass.lines.get(other) == line
  }

  // Promise: its owner begins a new turn, unless someone is waiting, who then gets the stool.
  claim if (old @turns).has(name) and (old @bench).is_empty() { @turns.get(name)?.began == now }
  claim if (old @turns).has(name) and not (old @bench).is_empty() {
    not @brass.lines.has(name) and is_just_seated(self, (old @bench)[0], now)
  }

  // Steps.
  claim result is [:cast(stamp), ..] and stamp.owner == name and is_true_to(stamp, old self)
  claim every event in result[1..] {
    is_news_of_places(event, self, now)
      or (event == :dealt(name)
        and (name == apprentice.name or (@bench.is_empty() and @brass.lines.has(name))))
  }

  claim has_taken_back(old @brass, @brass, name) and @mold == old @mold
  claim serves_in_order(queue_after_cast(old self, name, now), old self, self, now)
  claim unseats_only_by_the_rules(old self, self, name, now)

  stamp = @impression(name, u32.wrap(@rng.next()))
  @add_to_scores(stamp)
  @remember_headline(stamp.headline)
  if @turns.has(name) and not @bench.is_empty() {
    return [Event.cast(stamp)] + @end_turn(name, now)
  }

  headline = @next_headline(:line_is_cast(name), now)
  @replace_line(name, headline, now)
  prove every other: Text {
    other == name or @brass.lines.get(other) == (old @brass).lines.get(other)
  }

  [:cast(stamp), :dealt(name)]
}

fn Room.impression(self, owner: Str, seed: u32) -> Stamp {
  require @has_line(owner)
  claim result.owner == owner and is_true_to(result, self)

  line = @brass.line(owner)
  var taken = Map<Worker, List<Letter>>(), never_set = List<Letter>()
  for at, slot in line {
    invariant never_set == lost_to(line[..at], none)
    invariant every thief, letters in taken {
      letters == lost_to(line[..at], thief) and not letters.is_empty()
    }

    invariant every thief: Worker { taken.has(thief) or lost_to(line[..at], thief).is_empty() }
    invariant never_set.size + taken.values().sum(letters => letters.size)
      == line[..at].count(done => done.held != done.wanted)

    if slot.is_right() { continue }
    match slot.thief {
      some(thief) => taken.get_or_insert(thief, []).push(slot.wanted)
      none => never_set.push(slot.wanted)
    }
  }

  culprits = taken.map((thief, letters) => Culprit {
    name: thief.name,
    letters,
    has_fled: @players.get(thief.name)?.badge != thief.badge,
  })

  spec thieves = taken.keys()
  prove culprits.size == thieves.size
  prove every at, culprit in culprits { describes(culprit, thieves[at], line, self) }
  prove every thief in thieves {
    thief.name != apprentice.name or thief.badge == apprentice.badge
  }

  prove has_one_apprentice(culprits, @players.has(apprentice.name))
  prove every culprit in culprits {
    any thief: Worker { describes(culprit, thief, line, self) }
  }

  prove every thief: Worker {
    lost_to(line, thief).is_empty()
      or any culprit in culprits { describes(culprit, thief, line, self) }
  }

  Stamp {
    owner,
    headline: machine.headline(line),
    reading: machine.reading(line),
    culprits,
    never_set,
    seed,
  }
}

fn Room.add_to_scores(edit self, stamp: Stamp) {
  require @has(stamp.owner) and stamp.culprits.all(it => it.has_fled or @has(it.name))

  if stamp.is_clean() {
    tally(edit @players[stamp.owner].clean)
  } else {
    tally(edit @players[stamp.owner].spoiled)
  }

  for culprit in stamp.culprits {
    if not culprit.has_fled { tally(edit @players[culprit.name].blamed) }
  }
}

// ---- The terms of the claims above ----

// The first line in the queue was pulled six seconds ago, and the last cast was a second ago.
pub spec fn is_cast_due(room: Room, now: MonotonicTime) -> Bool {
  room.mold.queue.first() is some(first)
    and now >= first.at + 6s
    and now >= room.mold.last_cast + 1s
}

// The stamp is of the first line in the queue, as it stood. Its letters have gone back.
pub spec fn was_cast(stamp: Stamp, before: Room, after: Room) -> Bool {
  before.mold.queue.first()?.owner == stamp.owner
    and is_true_to(stamp, before)
    and has_taken_back(before.brass, after.brass, stamp.owner)
}

// The stamp reads as its owner's line does in this room. It blames each thief for just the letters
// that the line is short of through them, and the owner for the rest.
pub spec fn is_true_to(stamp: Stamp, room: Room) -> Bool {
  room.brass.lines.get(stamp.owner) is some(line)
    and stamp.reading.bytes == machine.as_held(line)
    and stamp.headline.bytes == machine.as_wanted(line)
    and has_one_apprentice(stamp.culprits, room.players.has(apprentice.name))
    and stamp.never_set == lost_to(line, none)
    and stamp.never_set.size + stamp.culprits.sum(culprit => culprit.letters.size)
      == line.count(slot => slot.held != slot.wanted)
    and (every culprit in stamp.culprits {
      any thief: Worker { describes(culprit, thief, line, room) }
    })
    and every thief: Worker {
      lost_to(line, thief).is_empty()
        or any culprit in stamp.culprits { describes(culprit, thief, line, room) }
    }
}

// The apprentice is named once at most, and as having fled just if he's out of the room.
spec fn has_one_apprentice(culprits: [Culprit], is_in: Bool) -> Bool {
  opaque
  every at, culprit in culprits {
    if culprit.name == apprentice.name {
      culprit.has_fled != is_in
        and every earlier in 0..at { culprits[earlier].name != apprentice.name }
    }
  }
}

spec fn describes(culprit: Culprit, thief: Worker, line: [Slot], room: Room) -> Bool {
  culprit.name == thief.name
    and culprit.letters == lost_to(line, thief)
    and not culprit.letters.is_empty()
    and culprit.has_fled == (room.players.get(thief.name)?.badge != thief.badge)
}

// The letters that a line is short of, in the slots that are marked with `thief`, or else unmarked.
spec fn lost_to(line: [Slot], thief: Worker?) -> [Letter] {
  line.filter(slot => slot.held != slot.wanted and slot.thief == thief).map(slot => slot.wanted)
}
