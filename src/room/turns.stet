// How long a person keeps a stool: who is playing, who makes way, and when the editor calls time.
part of room

// A person is playing for this long after they take a stool or make a move, and then only watching.
const time_until_watching = 60s

// If someone is waiting, the editor pulls the lever for a person whose turn has lasted this long.
const time_until_deadline = 90s

// He gives this much warning first.
const notice = 15s

// A new line starts both the player's turn and their time of playing.
fn Player.take_up_line(edit self, now: MonotonicTime) {
  @turn_began = now
  @last_played = now
}

fn Room.turn_began(self, name: Str) -> MonotonicTime {
  require @has_line(name)

  @players[name].turn_began else panic("every line was dealt")
}

// Only a person on a stool can be playing.
fn Room.is_playing(self, name: Str, now: MonotonicTime) -> Bool {
  require @has(name)

  player = @players[name]
  name != apprentice.name
    and player.turn_began is not none
    and now - player.last_played < time_until_watching
}

pub fn Room.is_watching(self, name: Str, now: MonotonicTime) -> Bool {
  require @has(name)

  name != apprentice.name and not @is_playing(name, now)
}

fn Room.people_playing(self, now: MonotonicTime) -> Int {
  @players.count((name, _) => @is_playing(name, now))
}

// The people who are on stools, and not at the lever.
fn Room.yet_to_pull(self) -> List<Text> {
  claim every name: Text { result.has(name) == is_yet_to_pull(self, name) }

  @brass.lines.keys().filter(name => name != apprentice.name and not @is_at_lever(name))
}

// Makes room for those who are waiting, and then sees whether the apprentice is wanted.
fn Room.take_turns(edit self, now: MonotonicTime) -> List<Event> {
  claim serves_in_order(old @bench, old self, self, now)
  claim keeps_fair_stools(old self, self, none, now)
  claim keeps_spares(old @brass, @brass)
  claim if result.is_empty() { identical(self, old self) }
  claim nobody_dawdles(self, now) and has_company(@players, now)
  claim @mold.last_cast == (old @mold).last_cast
  claim any added: List<Pull> { has_queue((old @mold).queue, added, old self, self, now) }
  claim every event in result {
    names_only_players(event, self) and event is not :cast(_) | :warned(_)
  }

  cleared = @clear_watchers(now)
  spec first = self
  enforced = @enforce_deadlines(now)
  spec second = self
  spec added = @mold.queue[(old @mold).queue.size..]
  prove @mold.queue == (old @mold).queue + added
  proof serves_twice(old @bench, old self, first, self, now)
  proof is_fair_twice(old self, first, self, none, now)

  // Clearing the watchers makes nobody overdue.
  prove every name: Text {
    not is_overdue(first, name, now) or name == apprentice.name or is_overdue(old self, name, now)
  }

  prove nobody_dawdles(self, now)
  prove machine.adds_no_blame((old @brass).lines, @brass.lines)
  prove every event in cleared { is_news_of_places(event, self, now) }
  staffing = @staff(now)
  prove every name: Text {
    name == apprentice.name
      or is_in_good_time(second, name, now) == is_in_good_time(self, name, now)
  }

  prove every name: Text {
    name == apprentice.name or not is_waiting(second.mold, name) or is_waiting(@mold, name)
  }

  prove every event in cleared { names_only_players(event, self) }
  prove every event in enforced { names_only_players(event, self) }
  cleared + enforced + staffing
}

// Moves watchers to the gallery, for as long as anyone is waiting.
fn Room.clear_watchers(edit self, now: MonotonicTime) -> List<Event> {
  claim serves_in_order(old @bench, old self, self, now)
  claim keeps_fair_stools(old self, self, none, now)
  claim keeps_spares(old @brass, @brass)
  claim if result.is_empty() { identical(self, old self) }
  claim every event in result { is_news_of_places(event, self, now) }
  claim @bench.is_empty() or every name, _ in @brass.lines {
    name == apprentice.name or is_waiting(@mold, name) or now - @players[name].last_played < 60s
  }

  var events = List<Event>()
  while not @bench.is_empty() and @longest_watcher(now) is some(name) {
    invariant serves_in_order(old @bench, old self, self, now)

    events += @send_to_gallery(name, :watching, now)
  }

  events
}

fn Room.longest_watcher(self, now: MonotonicTime) -> Text? {
  claim if result is some(name) {
    is_yet_to_pull(self, name) and now - @players[name].last_played >= 60s
  }

  claim every other, player in @players {
    if is_yet_to_pull(self, other) and now - player.last_played >= 60s {
      result is some(name) and @players[name].last_played <= player.last_played
    }
  }

  @yet_to_pull()
    .filter(name => @is_watching(name, now))
    .min_by(name => (@players[name].last_played, @players[name].badge))
}

// The editor pulls the lever for those who are past their deadline, for as long as anyone is
// waiting. It isn't their move, so it neither keeps them playing nor wakes the apprentice.
fn Room.enforce_deadlines(edit self, now: MonotonicTime) -> List<Event> {
  claim serves_in_order(old @bench, old self, self, now)
  claim keeps_fair_stools(old self, self, none, now)
  claim keeps_spares(old @brass, @brass)
  claim if result.is_empty() { identical(self, old self) }
  claim adds_overdue_pulls(old self, self, now)
  claim every event in result { is_news_of_places(event, self, now) }
  claim every name: Text {
    not (is_yet_to_pull(self, name) and is_overdue(self, name, now))
  }

  var events = List<Event>()
  while not @bench.is_empty() and @most_overdue(now) is some(name) {
    invariant serves_in_order(old @bench, old self, self, now)
    invariant keeps_fair_stools(old self, self, none, now)
    invariant keeps_spares(old @brass, @brass)
    invariant if events.is_empty() { identical(self, old self) }
    invariant adds_overdue_pulls(old self, self, now)
    invariant machine.adds_no_blame((old @brass).lines, @brass.lines)
    invariant every event in events { is_news_of_places(event, self, now) }

    if @brass.line(name).all(slot => slot.held is none) {
      events += @send_to_gallery(name, :nothing_to_cast, now)
    } else {
      events.push(:editor_pulled(name, @mold.pull(name, now)))
    }
  }

  events
}

fn Room.most_overdue(self, now: MonotonicTime) -> Text? {
  require not @bench.is_empty()
  claim if result is some(name) { is_yet_to_pull(self, name) and is_overdue(self, name, now) }
  claim every other, player in @players {
    if is_yet_to_pull(self, other)
        and player.turn_began is some(at)
        and is_overdue(self, other, now) {
      result is some(name) and @turn_began(name) <= at
    }
  }

  @yet_to_pull()
    .filter(name => now - @turn_began(name) >= time_until_deadline)
    .filter(name => @warnings.get(name) is some(at) and now - at >= notice)
    .min_by(name => (@turn_began(name), @players[name].badge))
}

// If someone is waiting, warns those whose time is nearly up. The notice runs from the warning
// itself, so that a late tick can't shorten it.
fn Room.warn(edit self, now: MonotonicTime) -> List<Event> {
  claim identical(self, Room { ..old self, warnings: @warnings })
  claim if result.is_empty() { identical(self, old self) }
  claim every event in result { event is :warned(_) }
  claim warns_fairly(old self, self, result, now)
  claim nobody_is_unwarned(self, now)

  if @bench.is_empty() { return [] }
  due = @yet_to_pull().filter(name => {
    not @warnings.has(name) and now - @turn_began(name) >= time_until_deadline - notice
  })

  for name in due { @warnings[name] = now }
  due.map(name => Event.warned(name))
}

// ---- The terms of the claims above ----

spec fn is_yet_to_pull(room: Room, name: Str) -> Bool {
  room.brass.lines.has(name) and name != apprentice.name and not is_waiting(room.mold, name)
}

spec fn is_near_deadline(room: Room, name: Str, now: MonotonicTime) -> Bool {
  not room.bench.is_empty()
    and is_yet_to_pull(room, name)
    and room.players.get(name)?.turn_began is some(at)
    and now - at >= 75s
}

// Someone is waiting, the person's 90 seconds have run, and they were warned 15 seconds ago.
spec fn is_overdue(room: Room, name: Str, now: MonotonicTime) -> Bool {
  not room.bench.is_empty()
    and room.players.get(name)?.turn_began is some(at)
    and now - at >= 90s
    and room.warnings.get(name) is some(warned_at)
    and now - warned_at >= 15s
}

// The person is on a stool, is playing, and isn't out of time.
spec fn is_in_good_time(room: Room, name: Str, now: MonotonicTime) -> Bool {
  room.players.get(name) is some(player)
    and now - player.last_played < 60s
    and player.turn_began is not none
    and not is_overdue(room, name, now)
}

spec fn may_be_moved(room: Room, name: Str, now: MonotonicTime) -> Bool {
  not room.bench.is_empty()
    and not is_waiting(room.mold, name)
    and room.players.get(name) is some(player)
    and room.brass.lines.get(name) is some(line)
    and (now - player.last_played >= 60s
      or (is_overdue(room, name, now) and every slot in line { slot.held is none }))
}

// If anyone is waiting, each person on a stool is at the lever or in good time.
pub spec fn nobody_dawdles(room: Room, now: MonotonicTime) -> Bool {
  room.bench.is_empty() or every name, _ in room.brass.lines {
    name == apprentice.name or is_waiting(room.mold, name) or is_in_good_time(room, name, now)
  }
}

// A person has lost their line only if someone was waiting, they weren't at the lever, and they
// were either watching or out of time with nothing to cast. Every other line is as it was, and as
// old. That leaves aside the apprentice, and the owner of a line that was cast.
spec fn keeps_fair_stools(before: Room, after: Room, caster: Text?, now: MonotonicTime) -> Bool {
  every name, line in before.brass.lines {
    name == apprentice.name
      or caster == name
      or (after.brass.lines.get(name) == line
        and after.players.get(name)?.turn_began == before.players.get(name)?.turn_began
        and after.players.get(name)?.last_played == before.players.get(name)?.last_played)
      or (not after.brass.lines.has(name) and may_be_moved(before, name, now))
  }
}

// If anyone is waiting, each person who is 75 seconds into their turn is at the lever or warned.
pub spec fn nobody_is_unwarned(room: Room, now: MonotonicTime) -> Bool {
  every name: Text {
    not is_near_deadline(room, name, now) or room.warnings.has(name)
  }
}

// Any new warning is among the events, and any among them is for someone near their deadline.
pub spec fn warns_fairly(before: Room, after: Room, events: [Event], now: MonotonicTime) -> Bool {
  (every name, at in after.warnings {
    before.warnings.get(name) == at or (at == now and events.has(:warned(name)))
  })
    and every event in events {
      if event is :warned(name) { is_near_deadline(after, name, now) }
    }
}

spec fn adds_no_warning(before: Room, after: Room) -> Bool {
  every name, at in after.warnings { before.warnings.get(name) == at }
}

// The queue for the mold has gained nothing but pulls that the editor had a right to make.
spec fn adds_overdue_pulls(before: Room, after: Room, now: MonotonicTime) -> Bool {
  kept = before.mold.queue.size
  after.mold.last_cast == before.mold.last_cast
    and after.mold.queue.size >= kept
    and after.mold.queue[..kept] == before.mold.queue
    and every pull in after.mold.queue[kept..] {
      pull.at == now and is_overdue(before, pull.owner, now)
    }
}
