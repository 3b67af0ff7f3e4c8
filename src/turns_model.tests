// Holds the room to a plain model of taking turns. The model is told who moved and whose line was
// cast, and works out for itself where everyone should be.
import random
import ./deeds { Deed }
import ./machine { font, letters_of, reading }
import ./room { Event, Move, Place, Room }

data Sitter {
  name: Text,
  turn_began: MonotonicTime,
  moved: MonotonicTime,
  has_letters: Bool = false,
  has_pulled: Bool = false,
}

type Model {
  people: List<Text> = [],  // in the order in which they clocked in
  stools: List<Sitter> = [],
  bench: List<Text> = [],
  waited_since: MonotonicTime? = none,  // the first tick since the bench was last empty
}

fn Model.place(self, name: Str) -> Place {
  if @stools.any(sitter => sitter.name == name) { return :stool }
  if @bench.find(name) is some(at) { :bench(at + 1) } else { :gallery }
}

fn Model.sitter(self, name: Str) -> edit Sitter? { @stools.first_where(it => it.name == name) }

fn Model.fill_stools(edit self, now: MonotonicTime) {
  while @stools.size < 3 and not @bench.is_empty() {
    @stools.push(Sitter { name: @bench.remove(0), turn_began: now, moved: now })
  }
}

fn Model.queue_up(edit self, name: Str, now: MonotonicTime) {
  @bench.push(name)
  @fill_stools(now)
}

fn Model.get_up(edit self, name: Str, now: MonotonicTime) {
  @stools.retain(sitter => sitter.name != name)
  @bench.retain(other => other != name)
  @fill_stools(now)
}

// Returns those for whom the editor pulls.
fn Model.tick(edit self, cast: Text?, now: MonotonicTime) -> List<Text> {
  if cast is some(name) and @sitter(name) is some(was) {
    expect was.has_pulled
    moved = was.moved
    if @bench.is_empty() {
      @stools.retain(sitter => sitter.name != name)
      @stools.push(Sitter { name, turn_began: now, moved })
    } else {
      @get_up(name, now)
      if now - moved < 60s { @queue_up(name, now) }
    }
  }

  for sitter in @stools.sorted_by(it => (it.moved, @people.find(it.name) else 0)) {
    if now - sitter.moved >= 60s and not sitter.has_pulled and not @bench.is_empty() {
      @get_up(sitter.name, now)
    }
  }

  @waited_since = @waited_since else now
  var pulled = List<Text>()
  for sitter in @stools.sorted_by(it => (it.turn_began, @people.find(it.name) else 0)) {
    if sitter.has_pulled or @bench.is_empty() { continue }
    if @deadline(sitter) is some(deadline) and now >= deadline {
      if sitter.has_letters { pulled.push(sitter.name) } else { @get_up(sitter.name, now) }
    }
  }

  for edit sitter in @stools {
    if pulled.has(sitter.name) { sitter.has_pulled = true }
  }

  pulled
}

// When a sitter's time will be up, if the bench doesn't empty first.
fn Model.deadline(self, sitter: Sitter) -> MonotonicTime? {
  if @bench.is_empty() { return none }
  max(sitter.turn_began + 90s, (try @waited_since) + 15s)
}

fn Model.due_a_warning(self, now: MonotonicTime) -> List<Text> {
  @stools.filter(it => not it.has_pulled and @deadline(it) == now + 15s).map(it => copy it.name)
}

// A room, its model, and what its people have been promised.
type Morning {
  room: Room,
  now: MonotonicTime,
  model: Model = Model {},
  numbers_told: Map<Text, Int> = Map(),
  first: (Text, MonotonicTime)? = none,         // who's first on the bench, and since when
  pulled_at: Map<Text, MonotonicTime> = Map(),  // the people whose lines have yet to be cast
  longest_wait: Duration = 0s,
  warned_at: Map<Text, MonotonicTime> = Map(),     // the warnings that haven't lapsed
  wanted_since: Map<Text, MonotonicTime> = Map(),  // since when each has sat while others waited
}

fn Morning.act(edit self, name: Str, deed: Deed) {
  if @model.bench.is_empty() { @model.waited_since = none }
  now = @now
  was = @model.place(name)
  is_at_lever = @model.sitter(name)?.has_pulled == true
  match deed {
    _ if not @model.people.has(name) => {
      @model.people.push(name)
      @model.queue_up(name, now)
      @check(@room.join(name, now))
    }
    :comes_or_goes => {
      @model.people.retain(other => other != name)
      @model.get_up(name, now)
      @pulled_at.swap_remove(name)
      @check(@room.leave(name, now))
    }
    :sits if was != :gallery => expect @room.sit(name, now) fails :wrong_place(_)
    :sits => {
      @model.queue_up(name, now)
      @check(@room.sit(name, now))
    }
    :stands if is_at_lever => expect @room.stand(name, now) fails :hands_on_lever
    :stands if was == :gallery => expect @room.stand(name, now) fails :wrong_place(:gallery)
    :stands => {
      @model.get_up(name, now)
      @check(@room.stand(name, now))
    }
    :sets | :pinches | :pulls | :spikes => @move(name, deed.move())
  }
}

fn Morning.move(edit self, name: Str, move: Move) {
  place = @model.place(name)
  events = @room.play(name, move, @now) catch reason {
    expect (reason == :wrong_place(place)) == (place != :stool)
    return
  }

  edit sitter = @model.sitter(name) else panic("{name} moved without a stool")
  sitter.moved = @now
  sitter.has_pulled = move == :pull
  sitter.has_letters = move != :spike  // There's always some brass to set.
  if move == :spike and @model.bench.is_empty() { sitter.turn_began = @now }
  @check(events)
}

fn Morning.tick(edit self) {
  @now += 250ms
  events = @room.tick(@now)
  cast: Text? = if events is [:cast(stamp), ..] { stamp.owner } else { none }
  expect events.filter_map(event => if event is :editor_pulled(name, _) { copy name } else { none })
    == @model.tick(cast, @now)
  warned = events.filter_map(event => if event is :warned(name) { copy name } else { none })
  expect warned.sorted() == @model.due_a_warning(@now).sorted()
  if not events.is_empty() { @check(events) }
  expect @room.bench == @model.bench

  // These promises are held to the clock, and not to the model.
  if @first is some((_, since)) { @longest_wait = max(@longest_wait, @now - since) }
  expect @longest_wait <= 100s
  expect @pulled_at.all((_, at) => @now - at <= 9s)
  expect @wanted_since.all((_, since) => @now - since <= 100s)
}

fn Morning.check(edit self, events: [Event]) {
  for event in events {
    if event is :went_to(name, :bench(number)) { @numbers_told[name] = number }
    if event is :moved_up(names, first_number) {
      for at, name in names {
        expect @numbers_told.put(name, first_number + at) != first_number + at
      }
    }

    if event is :pulled(name, _) | :editor_pulled(name, _) and name != "Pip" {
      @pulled_at[name] = @now
    }

    if event is :cast(stamp) { @pulled_at.swap_remove(stamp.owner) }
    @check_warnings(event)
  }

  if @room.bench.is_empty() { @warned_at.clear() }
  for name in @model.people { expect @room.place(name) == @model.place(name) }
  for at, name in @model.bench { expect @numbers_told[name] == at + 1 }
  if @first?.0 != @room.bench.first() {
    @first = @room.bench.first().map(name => (copy name, @now))
  }

  wanted = @model.people.filter(name => @room.has_line(name) and not @room.bench.is_empty())
  @wanted_since = Map.of(wanted, name => (copy name, @wanted_since.get(name) else @now))

  playing = @model.stools.count(sitter => @now - sitter.moved < 60s)
  expect @room.has("Pip") == (not @model.people.is_empty() and playing <= 1)
  in_lines = @room.brass.lines.values().flat_map(line => letters_of(reading(line)))
  expect (in_lines + @room.brass.spares).sorted() == font
}

// Nobody is warned twice in a wait, or has time called on them without 15 seconds' warning.
fn Morning.check_warnings(edit self, event: Event) {
  if event is :warned(name) { expect @warned_at.put(name, @now) is none }
  if event is :editor_pulled(name, _) | :left_stool(name, :nothing_to_cast) {
    expect @warned_at.get(name) is some(at) and @now - at >= 15s
  }

  if event is :left(name) | :left_stool(name, _) { @warned_at.swap_remove(name) }
}

type Person = ann | bob | cy | di | ed
type Step = does(Person, Deed) | all_set | all_spike | seconds_pass(u8)

test "people are where the model has them, whatever they do" (steps: List<Step>) {
  var morning = Morning { room: Room(1), now: Clock.monotonic() }
  for person in Person.all { morning.act(person.name, :comes_or_goes) }
  for step in steps {
    match step {
      :does(person, deed) => morning.act(person.name, deed)
      :all_set => for person in Person.all { morning.act(person.name, :sets) }
      :all_spike => for person in Person.all { morning.act(person.name, :spikes) }
      :seconds_pass(seconds) => for _ in 0..seconds % 64 * 4 { morning.tick() }
    }
  }
}

test "the first on the bench waits 100 seconds at most, in an hour of any sort of crowd" {
  (seed, people) = (each(0..3), each(4, 5, 9))

  // The last three sorts never give up a stool unless they're made to.
  sorts: List<(List<Deed>, Int)> = [
    ([:comes_or_goes, :sits, :stands, :sets, :pinches, :pulls], 4),
    ([:sits, :sits, :sets, :pinches, :pulls], 30),
    (Deed.all.map(deed => deed), 30),
    ([:sits, :sets, :sets, :spikes], 12),  // At this pace, people often lapse into watching.
    ([:sits, :spikes], 12),
    ([:sits, :sets, :sets, :sets], 4),
    ([:sits, :sets, :sets, :spikes], 4),
    ([:sits, :spikes], 2),
  ]

  sort = each(0..sorts.size)
  (habits, ticks_per_deed) = sorts[sort]

  var morning = Morning { room: Room(seed), now: Clock.monotonic() }, rng = random.stream(seed, 1)
  for _ in 0..14_400 {
    if rng.below(ticks_per_deed) == 0 {
      morning.act("P{rng.below(people)}", habits[rng.below(habits.size)])
    }

    morning.tick()
  }

  if sort >= sorts.size - 3 { expect morning.longest_wait >= 80s }
}
