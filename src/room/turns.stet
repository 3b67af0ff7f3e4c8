// How long a person keeps a stool: who is playing, who makes way, and when the editor calls time.
part of room

// A person is playing for this long after they take a stool or make a move, and then only watching.
const time_until_watching = 60s

// If someone is waiting, the editor pulls the lever for a person whose turn has lasted this long.
const time_until_deadline = 90s

// He gives this much warning first.
pub const notice = 15s

// A person's time on a stool.
pub data Turn { began: MonotonicTime, last_played: MonotonicTime, warned_at: MonotonicTime? = none }

// Taking a stool counts as playing.
fn Turn.new(now: MonotonicTime) -> Turn { Turn { began: now, last_played: now } }

fn Turn.is_playing(self, now: MonotonicTime) -> Bool { now - @last_played < time_until_watching }

fn Turn.needs_warning(self, now: MonotonicTime) -> Bool {
  @warned_at is none and now - @began >= time_until_deadline - notice
}

// The notice runs from the warning itself, so that a late tick can't shorten it.
fn Turn.has_run_out(self, now: MonotonicTime) -> Bool {
  now - @began >= time_until_deadline and @warned_at is some(at) and now - at >= notice
}

// The apprentice never is, and a person off a stool always is.
pub fn Room.is_watching(self, name: Str, now: MonotonicTime) -> Bool {
  name != apprentice.name and not (@turns.get(name) is some(turn) and turn.is_playing(now))
}

fn Room.people_playing(self, now: MonotonicTime) -> Int {
  claim result == count_playing(@turns, now)

  @turns.count((_, turn) => turn.is_playing(now))
}

// The people who are on stools, and not at the lever.
fn Room.yet_to_pull(self) -> List<Text> {
  claim every name: Text { result.has(name) == is_yet_to_pull(self, name) }

  @turns.keys().filter(name => not @is_at_lever(name))
}

// Makes room for those who are waiting, and then sees whether the apprentice is wanted.
fn Room.take_turns(edit self, now: MonotonicTime) -> List<Event> {
  claim makes_way_fairly(old self, self, now)
  claim if result.is_empty() { identical(self, old self) }
  claim nobody_dawdles(self, now) and has_company(self, now)
  claim @mold.last_cast == (old @mold).last_cast
  claim any added: List<Pull> { has_queue((old @mold).queue, added, old self, self, now) }
  claim every event in result {
    can_be_reported(event, self) and event is not :cast(_) | :warned(_)
  }

  cleared = @clear_watchers(now)
  spec first = self
  enforced = @enforce_deadlines(now)
  spec second = self
  spec added = @mold.queue[(old @mold).queue.size..]
  prove @mold.queue == (old @mold).queue + added
  proof makes_way_twice(old self, first, self, now)

  // Clearing the watchers makes nobody overdue.
  prove every name: Text {
    not is_overdue(first, name, now) or name == apprentice.name or is_overdue(old self, name, now)
  }

  prove nobody_dawdles(self, now)
  prove machine.adds_no_blame((old @brass).lines, @brass.lines)
  prove every event in cleared { is_news_of_places(event, self, now) }
  staffing = @staff(now)
  prove every name: Text {
    name == apprentice.name
      or is_in_good_time(second, name, now) == is_in_good_time(self, name, now)
  }

  prove every name: Text {
    name == apprentice.name or not is_waiting(second.mold, name) or is_waiting(@mold, name)
  }

  prove every event in cleared { can_be_reported(event, self) }
  prove every event in enforced { can_be_reported(event, self) }
  cleared + enforced + staffing
}

// Moves watchers to the gallery, for as long as anyone is waiting.
fn Room.clear_watchers(edit self, now: MonotonicTime) -> List<Event> {
  claim makes_way_fairly(old self, self, now)
  claim if result.is_empty() { identical(self, old self) }
  claim every event in result { is_news_of_places(event, self, now) }
  claim @bench.is_empty()
    or every name, turn in @turns { is_waiting(@mold, name) or now - turn.last_played < 60s }

  var events = List<Event>()
  while not @bench.is_empty() and @longest_watcher(now) is some(name) {
    invariant makes_way_fairly(old self, self, now) and adds_no_warning(old self, self)

    spec between = self
    events += @send_to_gallery(name, :watching, now)
    proof makes_way_twice(old self, between, self, now)
  }

  events
}

fn Room.longest_watcher(self, now: MonotonicTime) -> Text? {
  claim if result is some(name) {
    is_yet_to_pull(self, name) and now - @turns[name].last_played >= 60s
  }

  claim every other, turn in @turns {
    if is_yet_to_pull(self, other) and now - turn.last_played >= 60s {
      result is some(name) and @turns[name].last_played <= turn.last_played
    }
  }

  @yet_to_pull()
    .filter(name => not @turns[name].is_playing(now))
    .min_by(name => (@turns[name].last_played, @players[name].badge))
}

// The editor pulls the lever for those who are past their deadline, for as long as anyone is
// waiting. It isn't their move, so it neither keeps them playing nor wakes the apprentice.
fn Room.enforce_deadlines(edit self, now: MonotonicTime) -> List<Event> {
  claim makes_way_fairly(old self, self, now)
  claim if result.is_empty() { identical(self, old self) }
  claim adds_overdue_pulls(old self, self, now)
  claim every event in result { is_news_of_places(event, self, now) }
  claim every name: Text {
    not (is_yet_to_pull(self, name) and is_overdue(self, name, now))
  }

  var events = List<Event>()
  while not @bench.is_empty() and @most_overdue(now) is some(name) {
    invariant makes_way_fairly(old self, self, now) and adds_no_warning(old self, self)
    invariant if events.is_empty() { identical(self, old self) }
    invariant adds_overdue_pulls(old self, self, now)
    invariant machine.adds_no_blame((old @brass).lines, @brass.lines)
    invariant every event in events { is_news_of_places(event, self, now) }

    prove is_overdue(old self, name, now)
    if @brass.line(name).all(slot => slot.held is none) {
      spec between = self
      events += @send_to_gallery(name, :nothing_to_cast, now)
      proof makes_way_twice(old self, between, self, now)
    } else {
      events.push(:editor_pulled(name, @mold.pull(name, now)))
    }
  }

  events
}

fn Room.most_overdue(self, now: MonotonicTime) -> Text? {
  require not @bench.is_empty()
  claim if result is some(name) { is_yet_to_pull(self, name) and is_overdue(self, name, now) }
  claim every other, turn in @turns {
    if is_yet_to_pull(self, other) and is_overdue(self, other, now) {
      result is some(name) and @turns[name].began <= turn.began
    }
  }

  @yet_to_pull()
    .filter(name => @turns[name].has_run_out(now))
    .min_by(name => (@turns[name].began, @players[name].badge))
}

// If someone is waiting, warns those whose time is nearly up.
fn Room.warn(edit self, now: MonotonicTime) -> List<Event> {
  claim identical(self, Room { ..old self, turns: @turns })
  claim times_are_unchanged(old self, self, but_for: none)
  claim count_playing(@turns, now) == count_playing(old @turns, now)
  claim every name: Text {
    is_overdue(self, name, now) == is_overdue(old self, name, now)
  }

  claim if result.is_empty() { identical(self, old self) }
  claim every event in result { event is :warned(_) }
  claim warns_fairly(old self, self, result, now)
  claim nobody_is_unwarned(self, now)

  if @bench.is_empty() { return [] }
  due = @yet_to_pull().filter(name => @turns[name].needs_warning(now))
  for at, name in due {
    invariant identical(self, Room { ..old self, turns: @turns })
      and @turns.size == (old @turns).size
    invariant times_are_unchanged(old self, self, but_for: none)
    invariant count_playing(@turns, now) == count_playing(old @turns, now)
    invariant every other: Text {
      @turns.get(other)?.warned_at
        == if due[..at].has(other) { now } else { (old @turns).get(other)?.warned_at }
    }

    @turns[name].warned_at = now
  }

  due.map(name => Event.warned(name))
}

// The bench has emptied, so a later wait needs new warnings.
fn withdraw_warnings(edit turns: Map<Text, Turn>) {
  claim turns.size == (old turns).size
  claim every name: Text {
    turns.get(name)?.began == (old turns).get(name)?.began
      and turns.get(name)?.last_played == (old turns).get(name)?.last_played
      and turns.get(name)?.warned_at is none
  }

  for _, edit turn in turns { turn.warned_at = none }
}

// ---- The terms of the claims above ----

spec fn count_playing(turns: Map<Text, Turn>, now: MonotonicTime) -> Int {
  turns.count((_, turn) => now - turn.last_played < 60s)
}

spec fn is_yet_to_pull(room: Room, name: Str) -> Bool {
  room.turns.has(name) and not is_waiting(room.mold, name)
}

spec fn is_near_deadline(room: Room, name: Str, now: MonotonicTime) -> Bool {
  not room.bench.is_empty()
    and is_yet_to_pull(room, name)
    and room.turns.get(name) is some(turn)
    and now - turn.began >= 75s
}

// Someone is waiting, the person's 90 seconds have run, and they were warned 15 seconds ago.
spec fn is_overdue(room: Room, name: Str, now: MonotonicTime) -> Bool {
  not room.bench.is_empty()
    and room.turns.get(name) is some(turn)
    and now - turn.began >= 90s
    and turn.warned_at is some(warned_at)
    and now - warned_at >= 15s
}

// The person is on a stool, is playing, and isn't out of time.
spec fn is_in_good_time(room: Room, name: Str, now: MonotonicTime) -> Bool {
  room.turns.get(name) is some(turn)
    and now - turn.last_played < 60s
    and not is_overdue(room, name, now)
}

spec fn may_be_moved(room: Room, name: Str, now: MonotonicTime) -> Bool {
  not room.bench.is_empty()
    and not is_waiting(room.mold, name)
    and room.turns.get(name) is some(turn)
    and room.brass.lines.get(name) is some(line)
    and (now - turn.last_played >= 60s
      or (is_overdue(room, name, now) and every slot in line { slot.held is none }))
}

// If anyone is waiting, each person on a stool is at the lever or in good time.
pub spec fn nobody_dawdles(room: Room, now: MonotonicTime) -> Bool {
  room.bench.is_empty() or every name, _ in room.turns {
    is_waiting(room.mold, name) or is_in_good_time(room, name, now)
  }
}

// A person has lost their line only if someone was waiting, they weren't at the lever, and they
// were either watching or out of time with nothing to cast. Every other line is as it was, and as
// old. That leaves aside the apprentice, and the owner of a line that was cast.
spec fn unseats_only_by_the_rules(
  before: Room,
  after: Room,
  caster: Text?,
  now: MonotonicTime,
) -> Bool {
  every name, line in before.brass.lines {
    name == apprentice.name
      or caster == name
      or (after.brass.lines.get(name) == line and has_same_times(before, after, name))
      or (not after.brass.lines.has(name) and may_be_moved(before, name, now))
  }
}

// Stools have gone to the bench in order, and only from those who may be moved.
spec fn makes_way_fairly(before: Room, after: Room, now: MonotonicTime) -> Bool {
  serves_in_order(before.bench, before, after, now)
    and unseats_only_by_the_rules(before, after, none, now)
    and loses_no_spares(before.brass, after.brass)
}

// If anyone is waiting, each person who is 75 seconds into their turn is at the lever or warned.
pub spec fn nobody_is_unwarned(room: Room, now: MonotonicTime) -> Bool {
  every name: Text {
    not is_near_deadline(room, name, now) or room.turns.get(name)?.warned_at is not none
  }
}

// Any new warning is among the events, and any among them is for someone near their deadline.
pub spec fn warns_fairly(before: Room, after: Room, events: [Event], now: MonotonicTime) -> Bool {
  (every name, turn in after.turns {
    turn.warned_at is none
      or turn.warned_at == before.turns.get(name)?.warned_at
      or (turn.warned_at == now and events.has(:warned(name)))
  })
    and every event in events {
      if event is :warned(name) { is_near_deadline(after, name, now) }
    }
}

spec fn adds_no_warning(before: Room, after: Room) -> Bool {
  every name, turn in after.turns {
    turn.warned_at is none or turn.warned_at == before.turns.get(name)?.warned_at
  }
}

// The queue for the mold has gained nothing but pulls that the editor had a right to make.
spec fn adds_overdue_pulls(before: Room, after: Room, now: MonotonicTime) -> Bool {
  kept = before.mold.queue.size
  after.mold.last_cast == before.mold.last_cast
    and after.mold.queue.size >= kept
    and after.mold.queue[..kept] == before.mold.queue
    and every pull in after.mold.queue[kept..] {
      pull.at == now and is_overdue(before, pull.owner, now)
    }
}
