// Where people are: on a stool, which comes with a line, waiting on the bench, or in the gallery.
part of room

const stools = 3

// If someone is waiting, the editor pulls the lever for a person whose turn has lasted this long.
const time_until_deadline = 90s

// He gives this much warning first.
const notice = 15s

// Numbers on the bench begin at 1.
pub type Place = stool | bench(number: Int) | gallery

// Why a person has left their stool, though they're still in the room.
pub type Reason = stood | cast | cast_while_watching | watching | nothing_to_cast

pub fn Room.place(self, name: Str) -> Place {
  require @has(name)

  if @has_line(name) { return :stool }
  if @bench.find(name) is some(at) { :bench(at + 1) } else { :gallery }
}

// Takes a person from the gallery to a stool or the bench.
pub fn Room.sit(edit self, name: Str, now: MonotonicTime) -> List<Event> fails Refusal {
  require @has(name) and name != apprentice.name
  claim succeeds == (not (old @brass).lines.has(name) and not (old @bench).has(name))
  claim if fails { identical(self, old self) }
  claim if succeeds { serves_in_order(old @bench + [name], old self, self, now) }
  claim if succeeds { has_company(@players, now) }
  claim disturbs_nobody(old self, self, name)
  claim keeps_the_queue(old self, self)
  claim if succeeds {
    every event in result { names_only_players(event, self) }
  }

  claim if succeeds { stamps_in(result).is_empty() }

  place = @place(name)
  if place is not :gallery { fail Refusal.wrong_place(place) }
  placed = @find_place(name, now)
  if not @has_line(name) { return placed + @staff(now) }
  [Event.took_stool(name)] + @staff(now) + placed
}

// Takes a person from a stool or the bench to the gallery.
pub fn Room.stand(edit self, name: Str, now: MonotonicTime) -> List<Event> fails Refusal {
  require @has(name) and name != apprentice.name
  claim succeeds
    == (not is_waiting(old @mold, name)
      and ((old @brass).lines.has(name) or (old @bench).has(name)))
  claim if fails { identical(self, old self) }
  claim if succeeds { not @brass.lines.has(name) and has_company(@players, now) }
  claim if succeeds {
    serves_in_order(without(old @bench, name), old self, self, now)
  }

  claim if succeeds and (old @brass).lines.has(name) { has_taken_back(old @brass, @brass, name) }
  claim disturbs_nobody(old self, self, name)
  claim keeps_the_queue(old self, self)
  claim if succeeds {
    every event in result { names_only_players(event, self) }
  }

  claim if succeeds { stamps_in(result).is_empty() }

  if @is_at_lever(name) { fail Refusal.hands_on_lever }
  events = match @place(name) {
    :stool => @send_to_gallery(name, :stood, now)
    :bench(_) => [Event.went_to(name, :gallery)] + @leave_bench(name)
    :gallery => fail Refusal.wrong_place(:gallery)
  }

  events + @staff(now)
}

pub spec fn without(names: [Text], name: Str) -> [Text] {
  if names.find(name) is some(at) { names[..at] + names[at + 1..] } else { names }
}

// The apprentice has a line, but needs no stool.
fn Room.has_free_stool(self) -> Bool { @brass.lines.size - Int(@has(apprentice.name)) < stools }

// Gives a person a free stool, or else puts them at the back of the bench.
fn Room.find_place(edit self, name: Str, now: MonotonicTime) -> List<Event> {
  require @has(name) and name != apprentice.name and not @has_line(name) and not @bench.has(name)
  claim serves_in_order(old @bench + [name], old self, self, now)
  claim if (old self).has_free_stool() {
    is_just_seated(self, name, now) and @bench.is_empty()
  } else {
    @bench == old @bench + [name]
      and identical(@players, old @players)
      and identical(@brass, old @brass)
  }

  claim every other: Text {
    other == name
      or (@players.get(other) == (old @players).get(other)
        and @brass.lines.get(other) == (old @brass).lines.get(other))
  }

  claim every event in result { is_news_of_places(event, self, now) }

  if not @has_free_stool() {
    if @bench.is_empty() { @warnings.clear() }  // They were for an earlier wait.
    @bench.push(name)
    return [:went_to(name, :bench(@bench.size))]
  }

  headline = @headline_for_stool(now, leaver: none)
  @players[name].take_up_line(now)
  @brass.open_line(name, headline)
  [:dealt(name)]
}

// Makes room for those who are waiting, and then sees whether the apprentice is wanted.
fn Room.take_turns(edit self, now: MonotonicTime) -> List<Event> {
  claim serves_in_order(old @bench, old self, self, now)
  claim keeps_fair_stools(old self, self, none, now)
  claim keeps_spares(old @brass, @brass)
  claim if result.is_empty() { identical(self, old self) }
  claim nobody_dawdles(self, now) and has_company(@players, now)
  claim @mold.last_cast == (old @mold).last_cast
  claim any added: List<Pull> { has_queue((old @mold).queue, added, old self, self, now) }
  claim every event in result {
    names_only_players(event, self) and event is not :cast(_) | :warned(_)
  }

  cleared = @clear_watchers(now)
  spec first = self
  enforced = @enforce_deadlines(now)
  spec second = self
  spec added = @mold.queue[(old @mold).queue.size..]
  prove @mold.queue == (old @mold).queue + added
  proof serves_twice(old @bench, old self, first, self, now)
  proof is_fair_twice(old self, first, self, none, now)

  // Clearing the watchers makes nobody overdue.
  prove every name: Text {
    not is_overdue(first, name, now) or name == apprentice.name or is_overdue(old self, name, now)
  }

  prove nobody_dawdles(self, now)
  prove machine.adds_no_blame((old @brass).lines, @brass.lines)
  prove every event in cleared { is_news_of_places(event, self, now) }
  staffing = @staff(now)
  prove every name: Text {
    name == apprentice.name
      or is_in_good_time(second, name, now) == is_in_good_time(self, name, now)
  }

  prove every name: Text {
    name == apprentice.name or not is_waiting(second.mold, name) or is_waiting(@mold, name)
  }

  prove every event in cleared { names_only_players(event, self) }
  prove every event in enforced { names_only_players(event, self) }
  cleared + enforced + staffing
}

// Moves watchers to the gallery, for as long as anyone is waiting.
fn Room.clear_watchers(edit self, now: MonotonicTime) -> List<Event> {
  claim serves_in_order(old @bench, old self, self, now)
  claim keeps_fair_stools(old self, self, none, now)
  claim keeps_spares(old @brass, @brass)
  claim if result.is_empty() { identical(self, old self) }
  claim every event in result { is_news_of_places(event, self, now) }
  claim @bench.is_empty() or every name, _ in @brass.lines {
    name == apprentice.name or is_waiting(@mold, name) or now - @players[name].last_played < 60s
  }

  var events = List<Event>()
  while not @bench.is_empty() and @longest_watcher(now) is some(name) {
    invariant serves_in_order(old @bench, old self, self, now)

    events += @send_to_gallery(name, :watching, now)
  }

  events
}

fn Room.longest_watcher(self, now: MonotonicTime) -> Text? {
  claim if result is some(name) {
    is_yet_to_pull(self, name) and now - @players[name].last_played >= 60s
  }

  claim every other, player in @players {
    if is_yet_to_pull(self, other) and now - player.last_played >= 60s {
      result is some(name) and @players[name].last_played <= player.last_played
    }
  }

  @yet_to_pull()
    .filter(name => @is_watching(name, now))
    .min_by(name => (@players[name].last_played, @players[name].badge))
}

// The editor pulls the lever for those who are past their deadline, for as long as anyone is
// waiting. It isn't their move, so it neither keeps them playing nor wakes the apprentice.
fn Room.enforce_deadlines(edit self, now: MonotonicTime) -> List<Event> {
  claim serves_in_order(old @bench, old self, self, now)
  claim keeps_fair_stools(old self, self, none, now)
  claim keeps_spares(old @brass, @brass)
  claim if result.is_empty() { identical(self, old self) }
  claim adds_overdue_pulls(old self, self, now)
  claim every event in result { is_news_of_places(event, self, now) }
  claim every name: Text {
    not (is_yet_to_pull(self, name) and is_overdue(self, name, now))
  }

  var events = List<Event>()
  while not @bench.is_empty() and @most_overdue(now) is some(name) {
    invariant serves_in_order(old @bench, old self, self, now)
    invariant keeps_fair_stools(old self, self, none, now)
    invariant keeps_spares(old @brass, @brass)
    invariant if events.is_empty() { identical(self, old self) }
    invariant adds_overdue_pulls(old self, self, now)
    invariant machine.adds_no_blame((old @brass).lines, @brass.lines)
    invariant every event in events { is_news_of_places(event, self, now) }

    if @brass.line(name).all(slot => slot.held is none) {
      events += @send_to_gallery(name, :nothing_to_cast, now)
    } else {
      events.push(:editor_pulled(name, @mold.pull(name, now)))
    }
  }

  events
}

fn Room.most_overdue(self, now: MonotonicTime) -> Text? {
  require not @bench.is_empty()
  claim if result is some(name) { is_yet_to_pull(self, name) and is_overdue(self, name, now) }
  claim every other, player in @players {
    if is_yet_to_pull(self, other)
        and player.turn_began is some(at)
        and is_overdue(self, other, now) {
      result is some(name) and @turn_began(name) <= at
    }
  }

  @yet_to_pull()
    .filter(name => now - @turn_began(name) >= time_until_deadline)
    .filter(name => @warnings.get(name) is some(at) and now - at >= notice)
    .min_by(name => (@turn_began(name), @players[name].badge))
}

// If someone is waiting, warns those whose time is nearly up. The notice runs from the warning
// itself, so that a late tick can't shorten it.
fn Room.warn(edit self, now: MonotonicTime) -> List<Event> {
  claim identical(self, Room { ..old self, warnings: @warnings })
  claim if result.is_empty() { identical(self, old self) }
  claim every event in result { event is :warned(_) }
  claim warns_fairly(old self, self, result, now)
  claim nobody_is_unwarned(self, now)

  if @bench.is_empty() { return [] }
  due = @yet_to_pull().filter(name => {
    not @warnings.has(name) and now - @turn_began(name) >= time_until_deadline - notice
  })

  for name in due { @warnings[name] = now }
  due.map(name => Event.warned(name))
}

fn Room.turn_began(self, name: Str) -> MonotonicTime {
  require @has_line(name)

  @players[name].turn_began else panic("every line was dealt")
}

// The people who are on stools, and not at the lever.
fn Room.yet_to_pull(self) -> List<Text> {
  claim every name: Text { result.has(name) == is_yet_to_pull(self, name) }

  @brass.lines.keys().filter(name => name != apprentice.name and not @is_at_lever(name))
}

spec fn is_yet_to_pull(room: Room, name: Str) -> Bool {
  room.brass.lines.has(name) and name != apprentice.name and not is_waiting(room.mold, name)
}

// A person's line has been cast while someone is waiting, so their turn is over.
fn Room.end_turn(edit self, name: Str, now: MonotonicTime) -> List<Event> {
  require @has_line(name) and name != apprentice.name and not @is_at_lever(name)
  require not @bench.is_empty()
  claim serves_in_order(queue_after_cast(old self, name, now), old self, self, now)
  claim is_just_seated(self, (old @bench)[0], now) and not @brass.lines.has(name)
  claim has_taken_back(old @brass, @brass, name)
  claim disturbs_nobody(old self, self, name)
  claim every event in result { is_news_of_places(event, self, now) }

  if @is_watching(name, now) { return @send_to_gallery(name, :cast_while_watching, now) }

  // This isn't a new wait, even if they swap with the only one waiting, so the warnings run on.
  handover = @vacate_stool(name, now)
  @bench.push(name)
  [Event.left_stool(name, :cast)] + handover + [Event.went_to(name, :bench(@bench.size))]
}

fn Room.send_to_gallery(edit self, name: Str, why: Reason, now: MonotonicTime) -> List<Event> {
  require @has_line(name) and name != apprentice.name and not @is_at_lever(name)
  claim has_vacated(old self, self, name, now)
  claim every event in result { is_news_of_places(event, self, now) }
  claim not result.is_empty()

  [Event.left_stool(name, why)] + @vacate_stool(name, now)
}

// Breaks up a person's line, and gives their stool to the first on the bench.
fn Room.vacate_stool(edit self, name: Str, now: MonotonicTime) -> List<Event> {
  require @has_line(name) and name != apprentice.name and not @is_at_lever(name)
  claim has_vacated(old self, self, name, now)
  claim every event in result { is_news_of_places(event, self, now) }

  @warnings.swap_remove(name)
  if @bench.is_empty() {
    @players[name].turn_began = none
    @brass.close_line(name)
    return []
  }

  headline = @headline_for_stool(now, leaver: name)
  @players[name].turn_began = none
  @brass.close_line(name)
  next = @bench.remove(0)
  @players[next].take_up_line(now)
  @brass.open_line(next, headline)
  [:took_stool(next), :dealt(next), :moved_up(@bench, 1)]
}

// The person's letters are back in the machine, and the first on the bench has their stool.
spec fn has_vacated(before: Room, after: Room, name: Str, now: MonotonicTime) -> Bool {
  not after.brass.lines.has(name)
    and has_taken_back(before.brass, after.brass, name)
    and disturbs_nobody(before, after, name)
    and after.players.has(apprentice.name) == before.players.has(apprentice.name)
    and match before.bench.first() {
      some(next) => is_just_seated(after, next, now)
        and after.bench == before.bench[1..]
        and after.brass.lines.size == before.brass.lines.size
      none => after.bench.is_empty()
    }
}

// Takes a person off the bench, if they're on it.
fn Room.leave_bench(edit self, name: Str) -> List<Event> {
  claim @bench == without(old @bench, name) and not @bench.has(name)
  claim every event in result { event is :moved_up(_, _) }

  at = @bench.find(name) else return []
  _ = @bench.remove(at)
  [:moved_up(@bench[at..], at + 1)]
}

// The headline for someone who is about to take a stool, which may be the leaver's.
fn Room.headline_for_stool(edit self, now: MonotonicTime, leaver: Str?) -> Text {
  // The morning's first player gets their stool before the apprentice comes in.
  if @badges_issued == 1 and not @has(apprentice.name) { return headlines.lead_story }
  @headline_for_player(now, in_place_of: leaver, spiked: none)
}

// The headline for someone who is about to count as playing, whether or not they do yet.
fn Room.headline_for_player(
  edit self,
  now: MonotonicTime,
  in_place_of: Str?,
  spiked: Str?,
) -> Text {
  // If someone else is playing already, the apprentice's line is about to go too.
  has_rival = @brass.lines.any((owner, _) => in_place_of != owner and @is_playing(owner, now))
  @next_headline(now, [in_place_of, if has_rival { apprentice.name } else { none }], spiked)
}

// The first few in the queue have just taken stools, and the rest are the bench, in that order.
// Nobody else has been given a stool, or a new 60 seconds.
pub spec fn serves_in_order(queue: [Text], before: Room, after: Room, now: MonotonicTime) -> Bool {
  served = queue.size - after.bench.size
  served >= 0
    and after.bench == queue[served..]
    and (every name in queue[..served] { is_just_seated(after, name, now) })
    and every name: Text {
      name == apprentice.name
        or not after.brass.lines.has(name)
        or queue[..served].has(name)
        or (before.brass.lines.has(name)
          and after.players.get(name)?.last_played == before.players.get(name)?.last_played)
    }
}

spec fn is_just_seated(room: Room, name: Str, now: MonotonicTime) -> Bool {
  name != apprentice.name
    and room.players.get(name) is some(player)
    and player.turn_began == now
    and player.last_played == now
}

// Nobody's line, times or score have changed but `name`'s, the apprentice's, and those of whoever
// gets `name`'s stool.
spec fn disturbs_nobody(before: Room, after: Room, name: Str) -> Bool {
  every other: Text {
    other == name
      or other == apprentice.name
      or (before.brass.lines.has(name) and before.bench.first() == other)
      or (after.players.get(other) == before.players.get(other)
        and after.brass.lines.get(other) == before.brass.lines.get(other))
  }
}

// The person is on a stool, is playing, and isn't out of time.
spec fn is_in_good_time(room: Room, name: Str, now: MonotonicTime) -> Bool {
  room.players.get(name) is some(player)
    and now - player.last_played < 60s
    and player.turn_began is not none
    and not is_overdue(room, name, now)
}

// If anyone is waiting, each person who is 75 seconds into their turn is at the lever or warned.
pub spec fn nobody_is_unwarned(room: Room, now: MonotonicTime) -> Bool {
  every name: Text {
    not is_near_deadline(room, name, now) or room.warnings.has(name)
  }
}

spec fn is_near_deadline(room: Room, name: Str, now: MonotonicTime) -> Bool {
  not room.bench.is_empty()
    and is_yet_to_pull(room, name)
    and room.players.get(name)?.turn_began is some(at)
    and now - at >= 75s
}

// Any new warning is among the events, and any among them is for someone near their deadline.
pub spec fn warns_fairly(before: Room, after: Room, events: [Event], now: MonotonicTime) -> Bool {
  (every name, at in after.warnings {
    before.warnings.get(name) == at or (at == now and events.has(:warned(name)))
  })
    and every event in events {
      if event is :warned(name) { is_near_deadline(after, name, now) }
    }
}

spec fn adds_no_warning(before: Room, after: Room) -> Bool {
  every name, at in after.warnings { before.warnings.get(name) == at }
}

// If anyone is waiting, each person on a stool is at the lever or in good time.
pub spec fn nobody_dawdles(room: Room, now: MonotonicTime) -> Bool {
  room.bench.is_empty() or every name, _ in room.brass.lines {
    name == apprentice.name or is_waiting(room.mold, name) or is_in_good_time(room, name, now)
  }
}

// A person has lost their line only if someone was waiting, they weren't at the lever, and they
// were either watching or out of time with nothing to cast. Every other line is as it was, and as
// old. That leaves aside the apprentice, and the owner of a line that was cast.
spec fn keeps_fair_stools(before: Room, after: Room, caster: Text?, now: MonotonicTime) -> Bool {
  every name, line in before.brass.lines {
    name == apprentice.name
      or caster == name
      or (after.brass.lines.get(name) == line
        and after.players.get(name)?.turn_began == before.players.get(name)?.turn_began
        and after.players.get(name)?.last_played == before.players.get(name)?.last_played)
      or (not after.brass.lines.has(name) and may_be_moved(before, name, now))
  }
}

spec fn may_be_moved(room: Room, name: Str, now: MonotonicTime) -> Bool {
  not room.bench.is_empty()
    and not is_waiting(room.mold, name)
    and room.players.get(name) is some(player)
    and room.brass.lines.get(name) is some(line)
    and (now - player.last_played >= 60s
      or (is_overdue(room, name, now) and every slot in line { slot.held is none }))
}

// Someone is waiting, the person's 90 seconds have run, and they were warned 15 seconds ago.
spec fn is_overdue(room: Room, name: Str, now: MonotonicTime) -> Bool {
  not room.bench.is_empty()
    and room.players.get(name)?.turn_began is some(at)
    and now - at >= 90s
    and room.warnings.get(name) is some(warned_at)
    and now - warned_at >= 15s
}

// The queue for the mold has gained nothing but pulls that the editor had a right to make.
spec fn adds_overdue_pulls(before: Room, after: Room, now: MonotonicTime) -> Bool {
  kept = before.mold.queue.size
  after.mold.last_cast == before.mold.last_cast
    and after.mold.queue.size >= kept
    and after.mold.queue[..kept] == before.mold.queue
    and every pull in after.mold.queue[kept..] {
      pull.at == now and is_overdue(before, pull.owner, now)
    }
}

spec fn keeps_spares(before: Machine, after: Machine) -> Bool {
  every letter: Letter {
    after.spares.count(spare => spare == letter) >= before.spares.count(spare => spare == letter)
  }
}

spec fn is_news_of_places(event: Event, room: Room, now: MonotonicTime) -> Bool {
  match event {
    :dealt(name) => is_just_seated(room, name, now)
    :editor_pulled(name, _) => name != apprentice.name and is_waiting(room.mold, name)
    else => event is :went_to(_, _) | :moved_up(_, _) | :took_stool(_) | :left_stool(_, _)
  }
}

// Those who are served in one round keep their stools through the next.
proof fn serves_twice(queue: [Text], before: Room, between: Room, after: Room, now: MonotonicTime) {
  require serves_in_order(queue, before, between, now)
  require serves_in_order(between.bench, between, after, now)
  require keeps_fair_stools(between, after, none, now)
  claim serves_in_order(queue, before, after, now)

  first = queue.size - between.bench.size
  prove every name in queue[..first] {
    between.brass.lines.has(name) and not may_be_moved(between, name, now)
  }
}

// Whoever may be moved in the second round could have been in the first.
proof fn is_fair_twice(
  before: Room,
  between: Room,
  after: Room,
  caster: Text?,
  now: MonotonicTime,
) {
  require keeps_fair_stools(before, between, caster, now)
  require keeps_fair_stools(between, after, none, now)
  require adds_no_warning(before, between)
  require between.bench.is_empty() or not before.bench.is_empty()
  require every pull in before.mold.queue {
    caster == pull.owner or is_waiting(between.mold, pull.owner)
  }

  require every name, _ in after.brass.lines {
    name == apprentice.name or between.brass.lines.has(name) or between.bench.has(name)
  }

  require every name in between.bench { caster == name or before.bench.has(name) }
  claim keeps_fair_stools(before, after, caster, now)
}
