// Where people are: on a stool, which comes with a line, waiting on the bench, or in the gallery.
part of room

const stools = 3

// If someone is waiting, the editor pulls the lever for a person who has had a headline this long.
const time_until_deadline = 90s

// Numbers on the bench begin at 1.
pub type Place = stool | bench(number: Int) | gallery

// Why a person has left their stool, though they're still in the room.
pub type Reason = stood | cast | cast_while_watching | watching | nothing_to_cast

pub fn Room.place(self, name: Str) -> Place {
  require @has(name)

  if @has_line(name) { return :stool }
  if @bench.find(name) is some(at) { :bench(at + 1) } else { :gallery }
}

// Takes a person from the gallery to a stool or the bench.
pub fn Room.sit(edit self, name: Str, now: MonotonicTime) -> List<Event> fails Refusal {
  require @has(name) and name != apprentice.name

  place = @place(name)
  if place is not :gallery { fail Refusal.wrong_place(place) }
  placed = @find_place(name, now)
  if not @has_line(name) { return placed + @staff(now) }
  [Event.took_stool(name)] + @staff(now) + placed
}

// Takes a person from a stool or the bench to the gallery.
pub fn Room.stand(edit self, name: Str, now: MonotonicTime) -> List<Event> fails Refusal {
  require @has(name) and name != apprentice.name

  if @is_at_lever(name) { fail Refusal.hands_on_lever }
  events = match @place(name) {
    :stool => @send_to_gallery(name, :stood, now)
    :bench(_) => [Event.went_to(name, :gallery)] + @leave_bench(name)
    :gallery => fail Refusal.wrong_place(:gallery)
  }

  events + @staff(now)
}

// The apprentice has a line, but needs no stool.
fn Room.has_free_stool(self) -> Bool { @brass.lines.size - Int(@has(apprentice.name)) < stools }

// Gives a person a free stool, or else puts them at the back of the bench.
fn Room.find_place(edit self, name: Str, now: MonotonicTime) -> List<Event> {
  require @has(name) and name != apprentice.name and not @has_line(name) and not @bench.has(name)

  if not @has_free_stool() {
    @bench.push(name)
    return [:went_to(name, :bench(@bench.size))]
  }

  headline = @headline_for_stool(now, leaver: none)
  @players[name].take_up_line(now)
  @brass.open_line(name, headline)
  [:dealt(name)]
}

// Moves watchers to the gallery, for as long as anyone is waiting.
fn Room.clear_watchers(edit self, now: MonotonicTime) -> List<Event> {
  var events = List<Event>()
  while not @bench.is_empty() and @longest_watcher(now) is some(name) {
    events += @send_to_gallery(name, :watching, now)
  }

  events
}

fn Room.longest_watcher(self, now: MonotonicTime) -> Text? {
  @yet_to_pull()
    .filter(name => @is_watching(name, now))
    .min_by(name => (@players[name].last_played, @players[name].badge))
}

// The editor pulls the lever for those who are past their deadline, for as long as anyone is
// waiting. It isn't their move, so it neither keeps them playing nor wakes the apprentice.
fn Room.enforce_deadlines(edit self, now: MonotonicTime) -> List<Event> {
  var events = List<Event>()
  while not @bench.is_empty() and @most_overdue(now) is some(name) {
    if @brass.line(name).all(slot => slot.held is none) {
      events += @send_to_gallery(name, :nothing_to_cast, now)
    } else {
      events.push(:editor_pulled(name, @mold.pull(name, now)))
    }
  }

  events
}

fn Room.most_overdue(self, now: MonotonicTime) -> Text? {
  @yet_to_pull()
    .filter(name => now >= @dealt_at(name) + time_until_deadline)
    .min_by(name => (@dealt_at(name), @players[name].badge))
}

fn Room.dealt_at(self, name: Str) -> MonotonicTime {
  require @has_line(name)

  @players[name].dealt_at else panic("every line was dealt")
}

// The people who are on stools, and not at the lever.
fn Room.yet_to_pull(self) -> List<Text> {
  @brass.lines.keys().filter(name => name != apprentice.name and not @is_at_lever(name))
}

// A person's line has been cast while someone is waiting, so their turn is over.
fn Room.end_turn(edit self, name: Str, now: MonotonicTime) -> List<Event> {
  require @has_line(name) and name != apprentice.name and not @bench.is_empty()

  if @is_watching(name, now) { return @send_to_gallery(name, :cast_while_watching, now) }
  [Event.left_stool(name, :cast)] + @vacate_stool(name, now) + @find_place(name, now)
}

fn Room.send_to_gallery(edit self, name: Str, why: Reason, now: MonotonicTime) -> List<Event> {
  require @has_line(name) and name != apprentice.name

  [Event.left_stool(name, why)] + @vacate_stool(name, now)
}

// Breaks up a person's line, and gives their stool to the first on the bench.
fn Room.vacate_stool(edit self, name: Str, now: MonotonicTime) -> List<Event> {
  require @has_line(name) and name != apprentice.name

  if @bench.is_empty() {
    @mold.withdraw(name)
    @players[name].dealt_at = none
    @brass.close_line(name)
    return []
  }

  headline = @headline_for_stool(now, leaver: name)
  @mold.withdraw(name)
  @players[name].dealt_at = none
  @brass.close_line(name)
  next = @bench.remove(0)
  @players[next].take_up_line(now)
  @brass.open_line(next, headline)
  [:took_stool(next), :dealt(next), :moved_up(@bench, 1)]
}

// Takes a person off the bench, if they're on it.
fn Room.leave_bench(edit self, name: Str) -> List<Event> {
  at = @bench.find(name) else return []
  _ = @bench.remove(at)
  [:moved_up(@bench[at..], at + 1)]
}

// The headline for someone who is about to take a stool, which may be the leaver's.
fn Room.headline_for_stool(edit self, now: MonotonicTime, leaver: Str?) -> Text {
  // The morning's first player gets their stool before even the apprentice has a badge.
  if @badges_issued == 1 { return headlines.lead_story }

  // If someone else is playing already, the apprentice's line is about to go too.
  has_rival = @brass.lines.any((owner, _) => leaver != owner and @is_playing(owner, now))
  @next_headline(now, in_place_of: [leaver, if has_rival { apprentice.name } else { none }])
}
