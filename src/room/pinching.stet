// Taking a letter from a colleague's line, and the spare that drops into the gap.
part of room

// The brass is hot. This also gives a victim time to read what has happened.
const time_between_pinches = 2s

// Takes a letter from the line of the colleague named in `from`, or else from whoever has one.
fn Room.pinch(edit self, thief: Str, letter: Letter, from: Str?, now: MonotonicTime) -> List<Event>
    fails Refusal {
  require @has_line(thief)

  // Promise: only a letter that the thief's headline is short of can be pinched.
  claim if succeeds {
    any slot in (old @brass).line(thief) { slot.wanted == letter and slot.held != letter }
  }

  // Promise: a fair pinch is always allowed, and any other is refused and moves no brass.
  claim succeeds == is_fair_pinch(old self, thief, letter, from, now)
  claim if fails { identical(@brass, old @brass) }

  // Promise: the thief gets the letter, the victim gets a spare, and no other line changes.
  claim if succeeds {
    machine.has_gained((old @brass).lines[thief], @brass.lines[thief], letter)
  }

  claim if succeeds {
    result is [:pinched(who, victim, what, _)]
      and who == thief
      and what == letter
      and may_lose(victim, thief, from)
      and (any at: Int { was_robbed(old self, self, thief, victim, at, letter) })
      and every other: Text {
        other == thief
          or other == victim
          or @brass.lines.get(other) == (old @brass).lines.get(other)
      }
  }

  // Steps.
  claim never panics
  claim blames_only(thief, old self, self)
  claim @mold == old @mold

  if @pinch_refusal(thief, letter, from, now) is some(reason) { fail reason }
  (victim, at) = @choose_victim(thief, letter, from) else fail Refusal.not_held(letter, from)
  @brass.pinch(Worker { name: thief, badge: @players[thief].badge }, victim, at)
  prove not @brass.spares.has(letter)  // So the gap gets some other letter.
  @fill_gap(victim, at)
  @players[thief].next_pinch = now + time_between_pinches
  prove was_robbed(old self, self, thief, victim, at, letter)
  [:pinched(thief, victim, letter, machine.reading(@brass.line(victim)))]
}

fn Room.pinch_refusal(
  self,
  thief: Str,
  letter: Letter,
  from: Str?,
  now: MonotonicTime,
) -> Refusal? {
  require @has_line(thief)

  if @is_at_lever(thief) { return :hands_on_lever }
  if machine.slot_that_needs(@brass.line(thief), letter) is none { return :not_needed(letter) }
  if @brass.is_to_hand(thief, letter) { return :to_hand(letter) }
  if from is some(name) and (name == thief or not @has(name)) { return :no_such_colleague(name) }
  if now < @players[thief].next_pinch { :hot_fingers } else { none }
}

// The letters in the victim's line that the thief needs, and can only get by pinching.
pub fn Room.pinchable(self, thief: Str, victim: Str) -> List<Letter> {
  if not (@has_line(thief) and @has_line(victim)) { return [] }
  machine.missing(@brass.line(thief)).filter(letter => {
    not @brass.is_to_hand(thief, letter) and @brass.line(victim).any(slot => slot.held == letter)
  })
}

// Finds an owner and a slot that has the letter. It favors a line that's about to be cast, and then
// a slot where the spare that drops in would make a real word.
fn Room.choose_victim(edit self, thief: Str, letter: Letter, from: Str?) -> (Text, Int)? {
  require @has_line(thief)

  // Promise: if anyone has the letter there's a victim, who is at the lever if any of them is.
  claim every owner, line in @brass.lines {
    if may_lose(owner, thief, from) and any slot in line { slot.held == letter } {
      result is some((victim, _)) and (not is_waiting(@mold, owner) or is_waiting(@mold, victim))
    }
  }

  // Steps.
  claim identical(@brass, old @brass) and identical(@players, old @players)
  claim identical(@mold, old @mold)
  claim never panics
  claim if result is some((victim, at)) {
    may_lose(victim, thief, from) and @brass.holds(victim, at, letter)
  }

  var places = @places_to_pinch(thief, letter, from)

  // The pinched letter may push a wrong one out of the thief's line, and that's a spare too.
  var spares = copy @brass.spares
  thiefs_line = @brass.line(thief)
  if machine.slot_that_needs(thiefs_line, letter) is some(at)
      and thiefs_line[at].held is some(wrong) {
    spares.push(wrong)
  }

  @rng.shuffle(edit places)
  places.max_by(((owner, at)) => {
    line = @brass.line(owner)
    is_funny = spares.any(
      spare => words.makes_word(line, at, spare) and not barred.rules_out(line, at, spare)
    )
    (@is_at_lever(owner), is_funny)
  })
}

fn Room.places_to_pinch(self, thief: Str, letter: Letter, from: Str?) -> List<(Text, Int)> {
  claim every (owner, at) in result {
    may_lose(owner, thief, from) and @brass.holds(owner, at, letter)
  }

  claim every owner, line in @brass.lines {
    every at, slot in line {
      if may_lose(owner, thief, from) and slot.held == letter { result.has((owner, at)) }
    }
  }

  var places = List<(Text, Int)>()
  for owner, line in @brass.lines {
    if owner == thief or (from is some(name) and name != owner) { continue }
    for at, slot in line {
      if slot.held == letter { places.push((owner, at)) }
    }
  }

  places
}

// Drops a spare into a gap, if the machine has one that will do.
fn Room.fill_gap(edit self, owner: Str, at: Int) {
  require @has_line(owner)
    and 0 <= at < @brass.line(owner).size
    and @brass.line(owner)[at].held is none
  claim never panics
  claim identical(@players, old @players) and identical(@mold, old @mold)
  claim machine.differs_only_at((old @brass).lines[owner], @brass.lines[owner], at)
  claim has_best_spare(@brass.lines[owner], at, @brass.spares)
  claim if @brass.lines[owner][at].held is some(spare) { (old @brass).spares.has(spare) }
  claim @brass.lines[owner][at].thief
    == if @brass.lines[owner][at].is_right() { none } else { (old @brass).lines[owner][at].thief }
  claim every other: Text {
    other == owner or @brass.lines.get(other) == (old @brass).lines.get(other)
  }

  spec before = @brass.lines[owner]
  spare = words.choose_spare(@brass.line(owner), at, @brass.spares, edit @rng) else return
  @brass.drop(owner, at, spare)
  prove every letter: Letter {
    words.is_word_with(before, at, letter) == words.is_word_with(@brass.lines[owner], at, letter)
  } by {
    words.ignores_the_slot(before, @brass.lines[owner], at, letter)
  }

  prove every letter: Letter {
    barred.is_ruled_out(before, at, letter) == barred.is_ruled_out(@brass.lines[owner], at, letter)
  } by {
    barred.ignores_the_slot(before, @brass.lines[owner], at, letter)
  }
}

// ---- The terms of the claims above ----

// The thief has cool hands free, is short of the letter and can't get it honestly, and a colleague
// has it.
spec fn is_fair_pinch(
  room: Room,
  thief: Str,
  letter: Letter,
  from: Str?,
  now: MonotonicTime,
) -> Bool {
  room.players.get(thief) is some(player)
    and not is_waiting(room.mold, thief)
    and now >= player.next_pinch
    and room.brass.lines.get(thief) is some(line)
    and (any slot in line { slot.wanted == letter and slot.held != letter })
    and room.brass.is_out_of(thief, letter)
    and any owner, other in room.brass.lines {
      may_lose(owner, thief, from) and any slot in other { slot.held == letter }
    }
}

spec fn may_lose(owner: Str, thief: Str, from: Str?) -> Bool {
  owner != thief and (from is none or from == owner)
}

// The victim's slot `at` has lost the letter and gained a spare, and their line is otherwise the
// same. If the letter was right there, the slot is marked with the thief.
spec fn was_robbed(
  before: Room,
  after: Room,
  thief: Str,
  victim: Str,
  at: Int,
  letter: Letter,
) -> Bool {
  before.brass.lines.get(victim) is some(was)
    and after.brass.lines.get(victim) is some(line)
    and machine.differs_only_at(was, line, at)
    and was[at].held == letter
    and has_best_spare(line, at, after.brass.spares)
    and line[at].held != letter
    and if was[at].wanted == letter {
      line[at].thief is some(marked)
        and marked.name == thief
        and marked.badge == before.players.get(thief)?.badge
    } else {
      line[at].thief is none or line[at].thief == was[at].thief
    }
}

spec fn has_best_spare(line: [Slot], at: Int, spares: [Letter]) -> Bool {
  words.is_best_spare(line, at, line.get(at)?.held, spares)
}

// Any slot that's newly marked has the thief's name and badge, and has just lost its right letter.
pub spec fn blames_only(thief: Str, before: Room, after: Room) -> Bool {
  every owner, line in after.brass.lines {
    every at, slot in line {
      if slot.thief is some(marked) {
        before.brass.lines.get(owner)?.get(at) is some(was)
          and (was.thief == marked
            or (marked.name == thief
              and marked.badge == before.players.get(thief)?.badge
              and was.held == was.wanted
              and slot.held != was.wanted))
      }
    }
  }
}
