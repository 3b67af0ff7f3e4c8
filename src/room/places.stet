// Where people are: on a stool, which comes with a line, waiting on the bench, or in the gallery.
part of room

const stools = 3

// Numbers on the bench begin at 1.
pub type Place = stool | bench(number: Int) | gallery

// Why a person has left their stool, though they're still in the room.
pub type Reason = stood | cast | cast_while_watching | watching | nothing_to_cast

pub fn Room.place(self, name: Str) -> Place {
  require @has(name)

  if @has_line(name) { return :stool }
  if @bench.find(name) is some(at) { :bench(at + 1) } else { :gallery }
}

fn Room.has_free_stool(self) -> Bool { @turns.size < stools }

// Takes a person from the gallery to a stool or the bench.
pub fn Room.sit(edit self, name: Str, now: MonotonicTime) -> List<Event> fails Refusal {
  require @has(name) and name != apprentice.name

  // Promise: it always works from the gallery, and otherwise changes nothing.
  claim succeeds == (not (old @brass).lines.has(name) and not (old @bench).has(name))
  claim if fails { identical(self, old self) }

  // Promise: they come as a newcomer would, and the apprentice is in just if he's wanted.
  claim if succeeds {
    serves_in_order(old @bench + [name], old self, self, now) and has_company(self, now)
  }

  // Promise: no other person is affected.
  claim affects_only_mover_and_successor(old self, self, name)
  claim keeps_order_at_lever(old self, self)

  // Steps.
  claim if succeeds { is_news_without_a_cast(result, self) }

  place = @place(name)
  if place is not :gallery { fail Refusal.wrong_place(place) }
  placed = @find_place(name, now)
  if not @has_line(name) { return placed + @staff(now) }
  [Event.took_stool(name)] + @staff(now) + placed
}

// Takes a person from a stool or the bench to the gallery.
pub fn Room.stand(edit self, name: Str, now: MonotonicTime) -> List<Event> fails Refusal {
  require @has(name) and name != apprentice.name

  // Promise: it works from the bench, or a stool unless at the lever, and otherwise changes
  // nothing.
  claim succeeds
    == (not is_waiting(old @mold, name)
      and ((old @brass).lines.has(name) or (old @bench).has(name)))
  claim if fails { identical(self, old self) }

  // Promise: all of their letters go back in the machine.
  claim if succeeds { not @brass.lines.has(name) }
  claim if succeeds and (old @brass).lines.has(name) { has_taken_back(old @brass, @brass, name) }

  // Promise: the bench moves up in order, and the apprentice is in just if he's wanted.
  claim if succeeds {
    serves_in_order(without(old @bench, name), old self, self, now) and has_company(self, now)
  }

  // Promise: no other person is affected.
  claim affects_only_mover_and_successor(old self, self, name)
  claim keeps_order_at_lever(old self, self)

  // Steps.
  claim if succeeds { is_news_without_a_cast(result, self) }

  if @is_at_lever(name) { fail Refusal.hands_on_lever }
  events = match @place(name) {
    :stool => @send_to_gallery(name, :stood, now)
    :bench(_) => [Event.went_to(name, :gallery)] + @leave_bench(name)
    :gallery => fail Refusal.wrong_place(:gallery)
  }

  events + @staff(now)
}

// Gives a person a free stool, or else puts them at the back of the bench.
fn Room.find_place(edit self, name: Str, now: MonotonicTime) -> List<Event> {
  require @has(name) and name != apprentice.name and not @has_line(name) and not @bench.has(name)
  claim serves_in_order(old @bench + [name], old self, self, now)
  claim if (old self).has_free_stool() {
    is_just_seated(self, name, now) and @bench.is_empty()
  } else {
    @bench == old @bench + [name]
      and identical(@turns, old @turns)
      and identical(@brass, old @brass)
  }

  claim identical(@players, old @players)
  claim every other: Text {
    other == name
      or (@turns.get(other) == (old @turns).get(other)
        and @brass.lines.get(other) == (old @brass).lines.get(other))
  }

  claim every event in result { is_news_of_places(event, self, now) }

  if not @has_free_stool() {
    @bench.push(name)
    return [:went_to(name, :bench(@bench.size))]
  }

  headline = @next_headline(:stool_was_free, now)
  @turns[name] = Turn(now)
  @brass.open_line(name, headline)
  [:dealt(name)]
}

// A person's line has been cast while someone is waiting, so their turn is over.
fn Room.end_turn(edit self, name: Str, now: MonotonicTime) -> List<Event> {
  require @turns.has(name) and not @is_at_lever(name)
  require not @bench.is_empty()
  claim serves_in_order(queue_after_cast(old self, name, now), old self, self, now)
  claim is_just_seated(self, (old @bench)[0], now) and not @brass.lines.has(name)
  claim has_taken_back(old @brass, @brass, name)
  claim affects_only_mover_and_successor(old self, self, name)
  claim every event in result { is_news_of_places(event, self, now) }

  if @is_watching(name, now) { return @send_to_gallery(name, :cast_while_watching, now) }
  [Event.left_stool(name, :cast)] + @vacate_stool(name, now, waits_again: true)
}

fn Room.send_to_gallery(edit self, name: Str, why: Reason, now: MonotonicTime) -> List<Event> {
  require @turns.has(name) and not @is_at_lever(name)
  claim has_vacated(old self, self, name, waits_again: false, now)
  claim every event in result { is_news_of_places(event, self, now) }
  claim not result.is_empty()
  claim if may_be_moved(old self, name, now) { makes_way_fairly(old self, self, now) }

  [Event.left_stool(name, why)] + @vacate_stool(name, now)
}

// Breaks up a person's line, and gives their stool to the first on the bench. If they wait again,
// it's at the back, and the bench doesn't count as having emptied even if they're then alone on it.
fn Room.vacate_stool(
  edit self,
  name: Str,
  now: MonotonicTime,
  waits_again: Bool = false,
) -> List<Event> {
  require @turns.has(name) and not @is_at_lever(name) and not (waits_again and @bench.is_empty())
  claim has_vacated(old self, self, name, waits_again, now)
  claim every event in result { is_news_of_places(event, self, now) }

  if @bench.is_empty() {
    @turns.swap_remove(name)
    @brass.close_line(name)
    return []
  }

  headline = @next_headline(:stool_is_left(name), now)
  @turns.swap_remove(name)
  @brass.close_line(name)
  next = @bench.remove(0)
  @turns[next] = Turn(now)
  @brass.open_line(next, headline)
  handover: List<Event> = [:took_stool(next), :dealt(next), :moved_up(@bench, 1)]
  if waits_again {
    @bench.push(name)
    return handover + [Event.went_to(name, :bench(@bench.size))]
  }

  if @bench.is_empty() { withdraw_warnings(edit @turns) }
  handover
}

// Takes a person off the bench, if they're on it.
fn Room.leave_bench(edit self, name: Str) -> List<Event> {
  claim @bench == without(old @bench, name) and not @bench.has(name)
  claim every event in result { event is :moved_up(_, _) }

  at = @bench.find(name) else return []
  _ = @bench.remove(at)
  if @bench.is_empty() { withdraw_warnings(edit @turns) }
  [:moved_up(@bench[at..], at + 1)]
}

// ---- The terms of the claims above ----

// The first few in the queue have just taken stools, and the rest are the bench, in that order.
// Nobody else has been given a stool, or a new 60 seconds.
pub spec fn serves_in_order(queue: [Text], before: Room, after: Room, now: MonotonicTime) -> Bool {
  served = queue.size - after.bench.size
  served >= 0
    and after.bench == queue[served..]
    and (every name in queue[..served] { is_just_seated(after, name, now) })
    and every name, turn in after.turns {
      queue[..served].has(name) or before.turns.get(name)?.last_played == turn.last_played
    }
}

spec fn is_just_seated(room: Room, name: Str, now: MonotonicTime) -> Bool {
  room.turns.get(name) is some(turn) and turn.began == now and turn.last_played == now
}

// The person's letters are back in the machine, and the first on the bench has their stool.
spec fn has_vacated(
  before: Room,
  after: Room,
  name: Text,
  waits_again: Bool,
  now: MonotonicTime,
) -> Bool {
  not after.brass.lines.has(name)
    and has_taken_back(before.brass, after.brass, name)
    and affects_only_mover_and_successor(before, after, name)
    and after.players.has(apprentice.name) == before.players.has(apprentice.name)
    and match before.bench.first() {
      some(next) => is_just_seated(after, next, now)
        and after.bench == if waits_again { before.bench[1..] + [name] } else { before.bench[1..] }
      none => after.bench.is_empty()
    }
}

pub spec fn without(names: [Text], name: Str) -> [Text] {
  if names.find(name) is some(at) { names[..at] + names[at + 1..] } else { names }
}

// The bench, and behind it the owner of a cast line, if they're playing and others are waiting.
spec fn queue_after_cast(room: Room, owner: Text, now: MonotonicTime) -> [Text] {
  is_playing = room.turns.get(owner) is some(turn) and now - turn.last_played < 60s
  if is_playing and not room.bench.is_empty() { room.bench + [owner] } else { room.bench }
}

spec fn is_news_of_places(event: Event, room: Room, now: MonotonicTime) -> Bool {
  match event {
    :dealt(name) => is_just_seated(room, name, now)
    :editor_pulled(name, _) => name != apprentice.name and is_waiting(room.mold, name)
    else => event is :went_to(_, _) | :moved_up(_, _) | :took_stool(_) | :left_stool(_, _)
  }
}
