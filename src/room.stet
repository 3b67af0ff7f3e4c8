// The rules of the composing room. They use no ports, and report what happened as events.
part places

import random
import ./apprentice { Apprentice }
import ./barred
import ./cloth { Culprit, Stamp }
import ./headlines
import ./machine { Letter, Machine, Slot, Worker }
import ./mold { Mold, Pull, is_waiting }
import ./words

// The brass is hot. This also gives a victim time to read what has happened.
const time_between_pinches = 2s

// A person is playing for this long after they take a stool or make a move, and then only watching.
const time_until_watching = 60s

// The editor doesn't hand out a headline again until this many others have been cast.
const headlines_remembered = 20

pub type Move = set | pinch(letter: Letter, from: Text?) | pull | spike

pub type Event =
  | arrived(name: Text)
  | left(name: Text)
  | left_without_line(name: Text)
  | went_to(name: Text, place: Place)
  | moved_up(names: List<Text>, first_number: Size)
  | took_stool(name: Text)
  | left_stool(name: Text, why: Reason)
  | dealt(name: Text)
  | was_set(name: Text)
  | pinched(thief: Text, victim: Text, letter: Letter, leaves: Text)
  | pulled(name: Text, wait: Duration)
  | warned(name: Text)
  | editor_pulled(name: Text, wait: Duration)
  | spiked(name: Text, headline: Text)
  | cast(Stamp)
  | dozed_off

// Every line that a report of the event would show is there to be read.
pub spec fn names_only_players(event: Event, room: Room) -> Bool {
  match event {
    :dealt(name) => name == apprentice.name or room.brass.lines.has(name)
    :was_set(name) | :pulled(name, _) | :editor_pulled(name, _) => room.brass.lines.has(name)
    :pinched(thief, _, _, _) => room.brass.lines.has(thief)
    :arrived(_) | :left(_) | :left_without_line(_) | :spiked(_, _) | :cast(_) | :dozed_off => true
    :went_to(_, _) | :moved_up(_, _) | :took_stool(_) | :left_stool(_, _) | :warned(_) => true
  }
}

pub spec fn stamps_in(events: [Event]) -> [Stamp] {
  events.filter_map(event => if event is :cast(stamp) { stamp } else { none })
}

pub type Refusal =
  | not_needed(Letter)
  | to_hand(Letter)
  | no_such_colleague(Text)
  | not_held(letter: Letter, by: Text?)
  | hot_fingers
  | hands_on_lever
  | nothing_set
  | wrong_place(Place)

pub data Player {
  badge: Int,
  turn_began: MonotonicTime? = none,  // when their 90 seconds started, if they have a line
  last_played: MonotonicTime = MonotonicTime.distant_past(),
  next_pinch: MonotonicTime = MonotonicTime.distant_past(),
  clean: Int = 0,
  spoiled: Int = 0,
  blamed: Int = 0,  // how many of their colleagues' lines they've spoiled
}

// A new line starts both the player's turn and their time of playing.
fn Player.take_up_line(edit self, now: MonotonicTime) {
  @turn_began = now
  @last_played = now
}

pub type Room {
  pub readonly brass: Machine,
  pub readonly players: Map<Text, Player> = Map(),
  pub readonly bench: List<Text> = [],         // in the order in which they'll get stools
  warnings: Map<Text, MonotonicTime> = Map(),  // who was warned in the latest wait, and when
  pub readonly mold: Mold = Mold(),
  helper: Apprentice = Apprentice(),
  recent_headlines: List<Text> = [],
  badges_issued: Int = 0,
  rng: random.Rng,
}
  // Every line has a player, and a player has one just when they're having a turn.
  claim every name: Text {
    @brass.lines.has(name) == (@players.get(name)?.turn_began is not none)
  }
  claim @players.has(apprentice.name) == @brass.lines.has(apprentice.name)

  // At most three people have lines, and no stool is free while anyone waits.
  claim @brass.lines.size - Int(@brass.lines.has(apprentice.name)) <= 3
  claim @bench.is_empty() or @brass.lines.size - Int(@brass.lines.has(apprentice.name)) == 3

  // Whoever is on the bench is in the room, has no line, and has just one number.
  claim every name in @bench { @players.has(name) and not @brass.lines.has(name) }
  claim every name: Text { @bench.count(other => other == name) <= 1 }

  // A warning ends with its person's stool, and doesn't carry over to a later wait.
  claim every name, _ in @warnings { @brass.lines.has(name) and name != apprentice.name }
  claim every method {
    if (old @bench).is_empty() and not @bench.is_empty() { @warnings.is_empty() }
  }

  // Only the clock gives a warning.
  claim every method except [warn, advance, tick] { adds_no_warning(old self, self) }

  // Only a line that's still there can be waiting for the mold.
  claim every pull in @mold.queue { @brass.lines.has(pull.owner) }

  // Every badge that's worn, or that marks a slot, has been issued. So the next is a new one.
  claim every _, player in @players { player.badge <= @badges_issued }
  claim every _, line in @brass.lines {
    every slot in line {
      if slot.thief is some(thief) { thief.badge <= @badges_issued }
    }
  }

  // The apprentice has only ever had one badge.
  claim apprentice.badge <= @badges_issued
  claim if @players.get(apprentice.name) is some(player) { player.badge == apprentice.badge }
  claim every _, line in @brass.lines {
    every slot in line {
      if slot.thief is some(thief) and thief.name == apprentice.name {
        thief.badge == apprentice.badge
      }
    }
  }

  // Only a pinch, or a method that may make one, gets anyone blamed.
  claim every method except [pinch, carry_out, play, move_apprentice, run_apprentice, tick] {
    machine.adds_no_blame((old @brass).lines, @brass.lines)
  }

  // No move, and no tick of the clock, brings anyone in or sends them away, but for the apprentice.
  claim every method except [join, leave, seat] {
    every name: Text {
      name == apprentice.name or @players.get(name)?.badge == (old @players).get(name)?.badge
    }
  }

  // Only a move of their own or a change of places starts a person's time again. The methods that
  // are left out say for whom.
  claim every method except [
    join,
    leave,
    seat,
    play,
    carry_out,
    spike,
    sit,
    stand,
    find_place,
    vacate_stool,
    send_to_gallery,
    end_turn,
    take_turns,
    clear_watchers,
    enforce_deadlines,
    cast,
    cast_if_due,
    advance,
    tick,
  ] { keeps_other_times(old @players, @players, apprentice.name) }

pub fn Room.new(seed: i128) -> Room {
  claim result.players.is_empty()

  Room { brass: Machine(), rng: random.new(seed) }
}

pub fn Room.has(self, name: Str) -> Bool { @players.has(name) }

pub fn Room.has_line(self, name: Str) -> Bool { @brass.lines.has(name) }

// Only a person on a stool can be playing.
fn Room.is_playing(self, name: Str, now: MonotonicTime) -> Bool {
  require @has(name)

  player = @players[name]
  name != apprentice.name
    and player.turn_began is not none
    and now - player.last_played < time_until_watching
}

pub fn Room.is_watching(self, name: Str, now: MonotonicTime) -> Bool {
  require @has(name)

  name != apprentice.name and not @is_playing(name, now)
}

fn Room.people_playing(self, now: MonotonicTime) -> Int {
  @players.count((name, _) => @is_playing(name, now))
}

pub fn Room.join(edit self, name: Str, now: MonotonicTime) -> List<Event> {
  require not @has(name) and name != apprentice.name
  claim @has(name) and serves_in_order(old @bench + [name], old self, self, now)
  claim has_company(@players, now)
  claim keeps_the_others(old @players, @players, name)
  claim keeps_other_lines(old @brass, @brass, name)
  claim keeps_the_queue(old self, self)
  claim every event in result { names_only_players(event, self) }
  claim stamps_in(result).is_empty()

  // A newcomer isn't taken for a thief who had their name.
  claim every _, line in @brass.lines {
    every slot in line { slot.thief?.badge != @players[name].badge }
  }

  tally(edit @badges_issued)
  @players[name] = Player { badge: @badges_issued }
  placed = @find_place(name, now)
  [Event.arrived(name)] + @staff(now) + placed
}

pub fn Room.leave(edit self, name: Str, now: MonotonicTime) -> List<Event> {
  require @has(name) and name != apprentice.name
  claim not @has(name) and not @brass.lines.has(name)
  claim if (old @brass).lines.has(name) { has_taken_back(old @brass, @brass, name) }
  claim has_company(@players, now)
  claim serves_in_order(without(old @bench, name), old self, self, now)
  claim disturbs_nobody(old self, self, name)
  claim keeps_the_queue(old self, self)
  claim every event in result { names_only_players(event, self) }
  claim stamps_in(result).is_empty()

  @mold.withdraw(name)
  events = if @has_line(name) {
    [Event.left(name)] + @vacate_stool(name, now)
  } else {
    [Event.left_without_line(name)] + @leave_bench(name)
  }

  @players.swap_remove(name)
  spec between = self
  prove every pull in (old @mold).queue { (pull.owner != name) == between.players.has(pull.owner) }
  staffing = @staff(now)
  proof queue_is_kept_twice((old @mold).queue, between.players, @players)
  events + staffing
}

// The machine has all the spares that it had before, and every letter that was in the owner's line.
pub spec fn has_taken_back(before: Machine, after: Machine, owner: Str) -> Bool {
  before.lines.get(owner) is some(line) and every letter: Letter {
    after.spares.count(spare => spare == letter)
      >= before.spares.count(spare => spare == letter) + machine.count_in(line, letter)
  }
}

// The apprentice is there when, and only when, some person is and at most one is playing.
pub spec fn has_company(players: Map<Text, Player>, now: MonotonicTime) -> Bool {
  playing = players.count((name, player) => {
    name != apprentice.name and player.turn_began is not none and now - player.last_played < 60s
  })

  players.has(apprentice.name)
    == (playing <= 1 and any name, _ in players { name != apprentice.name })
}

// Nobody has come, gone or changed but `name` and the apprentice.
spec fn keeps_the_others(before: Map<Text, Player>, after: Map<Text, Player>, name: Str) -> Bool {
  every other: Text {
    other == name or other == apprentice.name or after.get(other) == before.get(other)
  }
}

// Everyone but `name` and the apprentice last played, and began their turn, when they were before.
spec fn keeps_other_times(before: Map<Text, Player>, after: Map<Text, Player>, name: Str) -> Bool {
  every other: Text {
    other == name
      or other == apprentice.name
      or (after.get(other)?.last_played == before.get(other)?.last_played
        and after.get(other)?.turn_began == before.get(other)?.turn_began)
  }
}

// No line has changed but the owner's and the apprentice's.
spec fn keeps_other_lines(before: Machine, after: Machine, owner: Str) -> Bool {
  every other: Text {
    other == owner or other == apprentice.name or after.lines.get(other) == before.lines.get(other)
  }
}

// The lines of those who are still here wait for the mold as they did, and no others do.
spec fn keeps_the_queue(before: Room, after: Room) -> Bool {
  after.mold.queue == before.mold.queue.filter(pull => after.players.has(pull.owner))
    and after.mold.last_cast == before.mold.last_cast
}

// The same, once the owner's line has gone to the back of the queue.
spec fn extends_the_queue(before: Room, after: Room, owner: Text, now: MonotonicTime) -> Bool {
  queue = before.mold.queue + [Pull { owner, at: now }]
  after.mold.queue == queue.filter(pull => after.players.has(pull.owner))
    and after.mold.last_cast == before.mold.last_cast
}

// A departure may send the apprentice away too, and so thin the queue twice.
proof fn queue_is_kept_twice(queue: [Pull], between: Map<Text, Player>, after: Map<Text, Player>) {
  require every pull in queue { between.has(pull.owner) or not after.has(pull.owner) }
  claim queue.filter(pull => between.has(pull.owner)).filter(pull => after.has(pull.owner))
    == queue.filter(pull => after.has(pull.owner))
}

// Calls the apprentice in or sends him away.
fn Room.staff(edit self, now: MonotonicTime) -> List<Event> {
  claim every event in result { event is :arrived(_) | :left(_) }
  claim has_company(@players, now)

  // His coming or going changes nobody else's line, or their order at the lever.
  claim keeps_the_others(old @players, @players, apprentice.name)
  claim keeps_other_lines(old @brass, @brass, apprentice.name)
  claim keeps_the_queue(old self, self)

  claim keeps_spares(old @brass, @brass)

  // If he neither comes nor goes, nothing changes at all.
  claim result.is_empty() == (@has(apprentice.name) == (old self).has(apprentice.name))
  claim if @has(apprentice.name) == (old self).has(apprentice.name) { identical(self, old self) }

  is_here = @has(apprentice.name)
  is_wanted = @players.size > Int(is_here) and @people_playing(now) <= 1
  if is_here == is_wanted { return [] }
  if is_here {
    @mold.withdraw(apprentice.name)
    @players.swap_remove(apprentice.name)
    @brass.close_line(apprentice.name)
    return [:left(apprentice.name)]
  }

  @seat(apprentice.name, @next_headline(now, in_place_of: []), now)
  @helper = Apprentice()
  [:arrived(apprentice.name)]
}

// Brings someone into the room with a line.
fn Room.seat(edit self, name: Str, headline: Str, now: MonotonicTime) {
  require not @has(name) and (name == apprentice.name or @has_free_stool())

  if name != apprentice.name { tally(edit @badges_issued) }
  badge = if name == apprentice.name { apprentice.badge } else { @badges_issued }
  @players[name] = Player { badge, turn_began: now, last_played: now }
  @brass.open_line(name, headline)
}

// Every count goes up here, so that `never panics` can allow its overflow and nothing else.
pub fn tally(edit count: Int) { count += 1 }

// A headline has to clash with the lines that are in play, and not with a watcher's, or one that's
// about to be broken up. One that's being spiked still counts as in use.
fn Room.next_headline(
  edit self,
  now: MonotonicTime,
  in_place_of: [Str?],
  spiked: Str? = none,
) -> Text {
  var in_play = List<Text>(), in_use = List<Text>()
  if spiked is some(headline) { in_use.push(headline) }
  for owner, line in @brass.lines {
    if in_place_of.has(owner) { continue }
    headline = machine.headline(line)
    if not @is_watching(owner, now) { in_play.push(headline) }
    in_use.push(headline)
  }

  headlines.choose(in_play, in_use, @recent_headlines, edit @rng)
}

pub fn Room.is_at_lever(self, name: Str) -> Bool { @mold.has(name) }

// A person's move. If it leaves two of them playing, the apprentice goes once it's been carried
// out.
pub fn Room.play(edit self, name: Str, move: Move, now: MonotonicTime) -> List<Event>
    fails Refusal {
  require @has(name) and name != apprentice.name
  claim never panics except [tally, prelude.Slice.sum]
  claim if succeeds {
    every event in result { names_only_players(event, self) }
  }

  claim if succeeds { stamps_in(result).is_empty() }
  claim blames_only(name, old self, self)
  claim move is :pinch(_, _) or keeps_other_lines(old @brass, @brass, name)
  claim keeps_the_queue(old self, self) or extends_the_queue(old self, self, name, now)

  // Nobody can move without a stool, and no move changes a place or a warning.
  claim if succeeds { (old @brass).lines.has(name) }
  claim @bench == old @bench and identical(@warnings, old @warnings)

  // No move puts off a deadline, except a spike while nobody is waiting.
  claim @players[name].turn_began
    == if succeeds and move is :spike and @bench.is_empty() {
      now
    } else {
      (old @players)[name].turn_began
    }

  // A spike works just when a `set` would.
  claim if move is :spike {
    succeeds == ((old @brass).lines.has(name) and not is_waiting(old @mold, name))
  }

  claim if succeeds and move is :spike { has_started_afresh(old self, self, name) }
  claim if move is :spike { is_harmless(old self, self, name) }

  // A move counts as playing only if it's carried out, and only for the one who made it.
  claim keeps_other_times(old @players, @players, name)
  claim if succeeds {
    @players[name].last_played == now and has_company(@players, now)
  } else {
    identical(@players, old @players)
  }

  @helper.wake()
  if not @has_line(name) { fail Refusal.wrong_place(@place(name)) }
  events = @carry_out(name, move, now)
  @players[name].last_played = now
  events + @staff(now)
}

// The apprentice's moves go through here too, so he plays by the same rules.
fn Room.carry_out(edit self, name: Str, move: Move, now: MonotonicTime) -> List<Event>
    fails Refusal {
  require @has_line(name)
  claim never panics except [prelude.Slice.sum]
  claim if succeeds {
    every event in result { names_only_players(event, self) and event is not :warned(_) }
  }

  claim if succeeds { stamps_in(result).is_empty() }
  claim blames_only(name, old self, self)
  claim move is :pinch(_, _) or keeps_other_lines(old @brass, @brass, name)
  claim @mold == old @mold or mold.has_joined(old @mold, @mold, name, now)
  claim keeps_other_times(old @players, @players, name)
  claim if move is :spike {
    succeeds == not is_waiting(old @mold, name) and is_harmless(old self, self, name)
  }

  claim if succeeds and move is :spike { has_started_afresh(old self, self, name) }
  claim @players[name].turn_began
    == if succeeds and move is :spike and @bench.is_empty() {
      now
    } else {
      (old @players)[name].turn_began
    }

  match move {
    :set => @set(name)
    :pinch(letter, from) => @pinch(name, letter, from, now)
    :pull => @pull(name, now)
    :spike => @spike(name, now)
  }
}

// Any slot that's newly marked has the thief's name and badge, and has just lost its right letter.
pub spec fn blames_only(thief: Str, before: Room, after: Room) -> Bool {
  every owner, line in after.brass.lines {
    every at, slot in line {
      if slot.thief is some(marked) {
        before.brass.lines.get(owner)?.get(at) is some(was)
          and (was.thief == marked
            or (marked.name == thief
              and marked.badge == before.players.get(thief)?.badge
              and was.held == was.wanted
              and slot.held != was.wanted))
      }
    }
  }
}

fn Room.set(edit self, name: Str) -> List<Event> fails Refusal {
  require @has_line(name)
  claim succeeds == not is_waiting(old @mold, name)
  claim if fails { identical(self, old self) }

  // Whatever the line is still short of can only be had by pinching.
  claim if succeeds {
    every slot in @brass.lines[name] {
      slot.held == slot.wanted or @brass.is_out_of(name, slot.wanted)
    }
  }

  if @is_at_lever(name) { fail Refusal.hands_on_lever }
  @brass.set(name)
  [:was_set(name)]
}

// Takes a letter from the line of the colleague named in `from`, or else from whoever has one.
fn Room.pinch(edit self, thief: Str, letter: Letter, from: Str?, now: MonotonicTime) -> List<Event>
    fails Refusal {
  require @has_line(thief)

  // Only a letter that the thief's headline is short of can be pinched.
  claim if succeeds {
    any slot in (old @brass).line(thief) { slot.wanted == letter and slot.held != letter }
  }

  // A fair pinch is always allowed, and no other is.
  claim succeeds == is_fair_pinch(old self, thief, letter, from, now)
  claim never panics
  claim if fails { identical(@brass, old @brass) }
  claim blames_only(thief, old self, self)
  claim @mold == old @mold

  // The thief gets the letter, the victim gets a spare, and no other line changes.
  claim if succeeds {
    machine.has_gained((old @brass).lines[thief], @brass.lines[thief], letter)
  }

  claim if succeeds {
    result is [:pinched(who, victim, what, _)]
      and who == thief
      and what == letter
      and may_lose(victim, thief, from)
      and (any at: Int { was_robbed(old self, self, thief, victim, at, letter) })
      and every other: Text {
        other == thief
          or other == victim
          or @brass.lines.get(other) == (old @brass).lines.get(other)
      }
  }

  if @pinch_refusal(thief, letter, from, now) is some(reason) { fail reason }
  (victim, at) = @choose_victim(thief, letter, from) else fail Refusal.not_held(letter, from)
  @brass.pinch(Worker { name: thief, badge: @players[thief].badge }, victim, at)
  prove not @brass.spares.has(letter)  // So the gap gets some other letter.
  @fill_gap(victim, at)
  @players[thief].next_pinch = now + time_between_pinches
  prove was_robbed(old self, self, thief, victim, at, letter)
  [:pinched(thief, victim, letter, machine.reading(@brass.line(victim)))]
}

// Drops a spare into a gap, if the machine has one that will do.
fn Room.fill_gap(edit self, owner: Str, at: Int) {
  require @has_line(owner)
    and 0 <= at < @brass.line(owner).size
    and @brass.line(owner)[at].held is none
  claim never panics
  claim identical(@players, old @players) and identical(@mold, old @mold)
  claim machine.differs_only_at((old @brass).lines[owner], @brass.lines[owner], at)
  claim has_best_spare(@brass.lines[owner], at, @brass.spares)
  claim if @brass.lines[owner][at].held is some(spare) { (old @brass).spares.has(spare) }
  claim @brass.lines[owner][at].thief
    == if @brass.lines[owner][at].is_right() { none } else { (old @brass).lines[owner][at].thief }
  claim every other: Text {
    other == owner or @brass.lines.get(other) == (old @brass).lines.get(other)
  }

  spec before = @brass.lines[owner]
  spare = words.choose_spare(@brass.line(owner), at, @brass.spares, edit @rng) else return
  @brass.drop(owner, at, spare)
  prove every letter: Letter {
    words.is_word_with(before, at, letter) == words.is_word_with(@brass.lines[owner], at, letter)
  } by {
    words.ignores_the_slot(before, @brass.lines[owner], at, letter)
  }

  prove every letter: Letter {
    barred.is_ruled_out(before, at, letter) == barred.is_ruled_out(@brass.lines[owner], at, letter)
  } by {
    barred.ignores_the_slot(before, @brass.lines[owner], at, letter)
  }
}

// The victim's slot `at` has lost the letter and gained a spare, and their line is otherwise the
// same. If the letter was right there, the slot is marked with the thief.
spec fn was_robbed(
  before: Room,
  after: Room,
  thief: Str,
  victim: Str,
  at: Int,
  letter: Letter,
) -> Bool {
  before.brass.lines.get(victim) is some(was)
    and after.brass.lines.get(victim) is some(line)
    and machine.differs_only_at(was, line, at)
    and was[at].held == letter
    and has_best_spare(line, at, after.brass.spares)
    and line[at].held != letter
    and if was[at].wanted == letter {
      line[at].thief is some(marked)
        and marked.name == thief
        and marked.badge == before.players.get(thief)?.badge
    } else {
      line[at].thief is none or line[at].thief == was[at].thief
    }
}

spec fn has_best_spare(line: [Slot], at: Int, spares: [Letter]) -> Bool {
  words.is_best_spare(line, at, line.get(at)?.held, spares)
}

// The thief has cool hands free, is short of the letter and can't get it honestly, and a colleague
// has it.
spec fn is_fair_pinch(
  room: Room,
  thief: Str,
  letter: Letter,
  from: Str?,
  now: MonotonicTime,
) -> Bool {
  room.players.get(thief) is some(player)
    and not is_waiting(room.mold, thief)
    and now >= player.next_pinch
    and room.brass.lines.get(thief) is some(line)
    and (any slot in line { slot.wanted == letter and slot.held != letter })
    and room.brass.is_out_of(thief, letter)
    and any owner, other in room.brass.lines {
      may_lose(owner, thief, from) and any slot in other { slot.held == letter }
    }
}

spec fn may_lose(owner: Str, thief: Str, from: Str?) -> Bool {
  owner != thief and (from is none or from == owner)
}

fn Room.pinch_refusal(
  self,
  thief: Str,
  letter: Letter,
  from: Str?,
  now: MonotonicTime,
) -> Refusal? {
  require @has_line(thief)

  if @is_at_lever(thief) { return :hands_on_lever }
  if machine.slot_that_needs(@brass.line(thief), letter) is none { return :not_needed(letter) }
  if @brass.is_to_hand(thief, letter) { return :to_hand(letter) }
  if from is some(name) and (name == thief or not @has(name)) { return :no_such_colleague(name) }
  if now < @players[thief].next_pinch { :hot_fingers } else { none }
}

// The letters in the victim's line that the thief needs, and can only get by pinching.
pub fn Room.pinchable(self, thief: Str, victim: Str) -> List<Letter> {
  if not (@has_line(thief) and @has_line(victim)) { return [] }
  machine.missing(@brass.line(thief)).filter(letter => {
    not @brass.is_to_hand(thief, letter) and @brass.line(victim).any(slot => slot.held == letter)
  })
}

// Finds an owner and a slot that has the letter. It favors a line that's about to be cast, and then
// a slot where the spare that drops in would make a real word.
fn Room.choose_victim(edit self, thief: Str, letter: Letter, from: Str?) -> (Text, Int)? {
  require @has_line(thief)
  claim identical(@brass, old @brass) and identical(@players, old @players)
  claim identical(@mold, old @mold)
  claim never panics
  claim if result is some((victim, at)) {
    may_lose(victim, thief, from) and @brass.holds(victim, at, letter)
  }

  // If anyone has the letter there's a victim, who is at the lever if any of them is.
  claim every owner, line in @brass.lines {
    if may_lose(owner, thief, from) and any slot in line { slot.held == letter } {
      result is some((victim, _)) and (not is_waiting(@mold, owner) or is_waiting(@mold, victim))
    }
  }

  var places = @places_to_pinch(thief, letter, from)

  // The pinched letter may push a wrong one out of the thief's line, and that's a spare too.
  var spares = copy @brass.spares
  thiefs_line = @brass.line(thief)
  if machine.slot_that_needs(thiefs_line, letter) is some(at)
      and thiefs_line[at].held is some(wrong) {
    spares.push(wrong)
  }

  @rng.shuffle(edit places)
  places.max_by(((owner, at)) => {
    line = @brass.line(owner)
    is_funny = spares.any(
      spare => words.makes_word(line, at, spare) and not barred.rules_out(line, at, spare)
    )
    (@is_at_lever(owner), is_funny)
  })
}

fn Room.places_to_pinch(self, thief: Str, letter: Letter, from: Str?) -> List<(Text, Int)> {
  claim every (owner, at) in result {
    may_lose(owner, thief, from) and @brass.holds(owner, at, letter)
  }

  claim every owner, line in @brass.lines {
    every at, slot in line {
      if may_lose(owner, thief, from) and slot.held == letter { result.has((owner, at)) }
    }
  }

  var places = List<(Text, Int)>()
  for owner, line in @brass.lines {
    if owner == thief or (from is some(name) and name != owner) { continue }
    for at, slot in line {
      if slot.held == letter { places.push((owner, at)) }
    }
  }

  places
}

// From now until the cast, the owner can't touch the line, and everyone else can.
fn Room.pull(edit self, name: Str, now: MonotonicTime) -> List<Event> fails Refusal {
  require @has_line(name)
  claim succeeds
    == (not is_waiting(old @mold, name)
      and any slot in (old @brass).lines[name] { slot.held is not none })
  claim identical(@brass, old @brass)
  claim if succeeds { mold.has_joined(old @mold, @mold, name, now) } else { @mold == old @mold }

  if @is_at_lever(name) { fail Refusal.hands_on_lever }
  if @brass.line(name).all(slot => slot.held is none) { fail Refusal.nothing_set }
  [:pulled(name, @mold.pull(name, now))]
}

// Breaks up a line without casting it, and hands its owner another headline.
fn Room.spike(edit self, name: Str, now: MonotonicTime) -> List<Event> fails Refusal {
  require @has_line(name)
  claim succeeds == not is_waiting(old @mold, name)
  claim if succeeds { has_started_afresh(old self, self, name) } else { identical(self, old self) }

  claim @players[name].turn_began
    == if succeeds and @bench.is_empty() { now } else { (old @players)[name].turn_began }
  claim is_harmless(old self, self, name)
  claim keeps_the_others(old @players, @players, name)

  if @is_at_lever(name) { fail Refusal.hands_on_lever }
  spiked = machine.headline(@brass.line(name))
  headline = @headline_for_player(now, in_place_of: name, spiked: spiked)
  @replace_line(name, headline)
  if @bench.is_empty() { @players[name].turn_began = now }
  [:spiked(name, spiked), :dealt(name)]
}

// All the owner's letters are back in the machine, and they've just been handed an empty line, for
// which nobody is to blame.
pub spec fn has_started_afresh(before: Room, after: Room, owner: Str) -> Bool {
  has_taken_back(before.brass, after.brass, owner)
    and after.brass.lines.get(owner) is some(line)
    and every slot in line { slot.held is none and slot.thief is none }
}

// No person's score has changed or fingers have cooled. Nor has any person's line but the spiker's,
// or the blame that's marked on it.
pub spec fn is_harmless(before: Room, after: Room, spiker: Str) -> Bool {
  keeps_other_lines(before.brass, after.brass, spiker) and every name, was in before.players {
    name == apprentice.name
      or (after.players.get(name) is some(player)
        and player.clean == was.clean
        and player.spoiled == was.spoiled
        and player.blamed == was.blamed
        and player.next_pinch == was.next_pinch)
  }
}

// Puts a line's letters back in the machine, and starts its owner on an empty one.
fn Room.replace_line(edit self, name: Str, headline: Str) {
  require @has_line(name)

  @brass.close_line(name)
  @brass.open_line(name, headline)
}

// Moves the room along. The apprentice has his turn only at a tick when nothing else happens.
pub fn Room.tick(edit self, now: MonotonicTime) -> List<Event> {
  claim every event in result { names_only_players(event, self) }
  claim if is_cast_due(old self, now) {
    stamps_in(result) is [stamp] and was_cast(stamp, old self, self)
  } else {
    stamps_in(result).is_empty()
  }

  claim moves_the_queue(old self, self, now)
  claim has_company(@players, now)
  claim serves_in_order(queue_for_stools(old self, now), old self, self, now)
  claim passes_the_stool(old self, self, now)
  claim nobody_dawdles(self, now)
  claim warns_fairly(old self, self, result, now) and nobody_is_unwarned(self, now)

  // No person's line changes but by the rules of taking turns, or by a move of the apprentice's.
  claim if not (old self).has(apprentice.name) or is_cast_due(old self, now) {
    keeps_fair_stools(old self, self, caster(old self, now), now)
  }

  // Nobody who is at the lever or in good time loses their stool, except by their own cast.
  claim every name, _ in (old @brass).lines {
    name == apprentice.name
      or name == caster(old self, now)
      or may_be_moved(old self, name, now)
      or @players.get(name)?.turn_began == (old @players).get(name)?.turn_began
  }

  claim blames_only(apprentice.name, old self, self)

  // A cast that panicked would be tried again at every tick, and jam the mold for everyone.
  claim never panics except [Room.move_apprentice, tally, prelude.Slice.sum]

  events = @advance(now)
  if not events.is_empty() { return events }
  moves = @run_apprentice(now)
  spec added = @mold.queue[(old @mold).queue.size..]
  prove @mold.queue == (old @mold).queue + added
  proof filter_all((old @mold).queue + added, pull => @players.has(pull.owner))
  moves
}

fn Room.advance(edit self, now: MonotonicTime) -> List<Event> {
  claim every event in result { names_only_players(event, self) }
  claim if is_cast_due(old self, now) {
    stamps_in(result) is [stamp] and was_cast(stamp, old self, self)
  } else {
    stamps_in(result).is_empty()
  }

  claim moves_the_queue(old self, self, now)
  claim has_company(@players, now) and nobody_dawdles(self, now)
  claim warns_fairly(old self, self, result, now) and nobody_is_unwarned(self, now)
  claim serves_in_order(queue_for_stools(old self, now), old self, self, now)
  claim passes_the_stool(old self, self, now)
  claim keeps_fair_stools(old self, self, caster(old self, now), now)
  claim if result.is_empty() { identical(self, old self) }

  cast = @cast_if_due(now)
  spec between = self
  prove every name: Text {
    not is_overdue(between, name, now) or is_overdue(old self, name, now) or name == apprentice.name
  }

  turns = @take_turns(now)
  proof serves_twice(queue_for_stools(old self, now), old self, between, self, now)
  proof is_fair_twice(old self, between, self, caster(old self, now), now)

  prove every event in cast { names_only_players(event, between) }
  prove every event in cast { names_only_players(event, self) }
  warned = @warn(now)
  proof first_is_the_only_stamp(cast + turns + warned)
  cast + turns + warned
}

proof fn first_is_the_only_stamp(events: [Event]) {
  require every at, event in events { at == 0 or event is not :cast(_) }
  claim stamps_in(events) == if events is [:cast(stamp), ..] { [stamp] } else { [] }

  if events.size > 1 { first_is_the_only_stamp(events[..events.size - 1]) }
}

fn Room.cast_if_due(edit self, now: MonotonicTime) -> List<Event> {
  claim if is_cast_due(old self, now) {
    result is [:cast(stamp), ..]
      and was_cast(stamp, old self, self)
      and (every event in result[1..] {
        is_news_of_places(event, self, now)
          or (event == :dealt(stamp.owner)
            and (stamp.owner == apprentice.name
              or (@bench.is_empty() and @brass.lines.has(stamp.owner))))
      })
      and @mold.queue == (old @mold).queue[1..]
      and @mold.last_cast == now
  } else {
    result.is_empty() and identical(self, old self)
  }

  claim serves_in_order(queue_for_stools(old self, now), old self, self, now)
  claim passes_the_stool(old self, self, now)
  claim keeps_fair_stools(old self, self, caster(old self, now), now)

  name = @mold.take_due(now) else return []
  @cast(name, now)
}

spec fn caster(room: Room, now: MonotonicTime) -> Text? {
  if is_cast_due(room, now) { room.mold.queue.first()?.owner } else { none }
}

// If a person's line is cast while anyone waits, the first on the bench gets a stool.
spec fn passes_the_stool(before: Room, after: Room, now: MonotonicTime) -> Bool {
  if caster(before, now) is some(name)
      and name != apprentice.name
      and before.bench.first() is some(next) {
    is_just_seated(after, next, now)
  }
}

spec fn queue_for_stools(room: Room, now: MonotonicTime) -> [Text] {
  if caster(room, now) is some(name) { queue_after_cast(room, name, now) } else { room.bench }
}

// The bench, and behind it the owner of a cast line, if they're playing and others are waiting.
spec fn queue_after_cast(room: Room, owner: Text, now: MonotonicTime) -> [Text] {
  is_playing = room.players.get(owner) is some(player) and now - player.last_played < 60s
  if owner != apprentice.name and is_playing and not room.bench.is_empty() {
    room.bench + [owner]
  } else {
    room.bench
  }
}

fn Room.run_apprentice(edit self, now: MonotonicTime) -> List<Event> {
  claim every event in result { names_only_players(event, self) and event is not :warned(_) }
  claim stamps_in(result).is_empty()
  claim has_company(@players, now) == has_company(old @players, now)
  claim blames_only(apprentice.name, old self, self)
  claim @mold == old @mold or mold.has_joined(old @mold, @mold, apprentice.name, now)
  claim (old self).has(apprentice.name) or identical(self, old self)

  if not @has(apprentice.name) { return [] }
  match @helper.take_turn(now, edit @rng) {
    :not_yet => []
    :doze_off => [:dozed_off]
    :act => @move_apprentice(now)
  }
}

// The first line in the queue was pulled six seconds ago, and the last cast was a second ago.
pub spec fn is_cast_due(room: Room, now: MonotonicTime) -> Bool {
  room.mold.queue.first() is some(first)
    and now >= first.at + 6s
    and now >= room.mold.last_cast + 1s
}

// A line that's due has left the queue. The rest keep their order, unless the apprentice has gone,
// and the only pulls behind them are his and the editor's.
spec fn moves_the_queue(before: Room, after: Room, now: MonotonicTime) -> Bool {
  is_due = is_cast_due(before, now)
  rest = if is_due { before.mold.queue[1..] } else { before.mold.queue }
  after.mold.last_cast == (if is_due { now } else { before.mold.last_cast })
    and any added: List<Pull> { has_queue(rest, added, before, after, now) }
}

spec fn has_queue(
  rest: [Pull],
  added: [Pull],
  before: Room,
  after: Room,
  now: MonotonicTime,
) -> Bool {
  after.mold.queue == (rest + added).filter(pull => after.players.has(pull.owner))
    and every pull in added {
      pull.at == now and (pull.owner == apprentice.name or is_overdue(before, pull.owner, now))
    }
}

// The stamp is of the first line in the queue, as it stood. Its letters have gone back.
pub spec fn was_cast(stamp: Stamp, before: Room, after: Room) -> Bool {
  before.mold.queue.first()?.owner == stamp.owner
    and is_true_to(stamp, before)
    and has_taken_back(before.brass, after.brass, stamp.owner)
}

fn Room.move_apprentice(edit self, now: MonotonicTime) -> List<Event> {
  roll = @rng.below(100)
  move = apprentice.choose_move(self, roll) else return []
  @carry_out(apprentice.name, move, now) catch _ {
    panic("the apprentice only chooses legal moves")
  }
}

fn Room.cast(edit self, name: Str, now: MonotonicTime) -> List<Event> {
  require @has_line(name) and not @is_at_lever(name)
  claim has_taken_back(old @brass, @brass, name)
  claim @mold == old @mold
  claim result is [:cast(stamp), ..] and stamp.owner == name and is_true_to(stamp, old self)
  claim every event in result[1..] { is_news_of_places(event, self, now) or event == :dealt(name) }
  claim keeps_fair_stools(old self, self, name, now)
  claim every other, line in (old @brass).lines {
    other == name or other == apprentice.name or @brass.lines.get(other) == line
  }

  // Its owner gets a new headline, unless they're a person and someone is waiting.
  claim if name == apprentice.name or (old @bench).is_empty() {
    @players.get(name)?.turn_began == now and serves_in_order(old @bench, old self, self, now)
  } else {
    not @brass.lines.has(name)
      and is_just_seated(self, (old @bench)[0], now)
      and (every event in result[1..] { is_news_of_places(event, self, now) })
      and serves_in_order(queue_after_cast(old self, name, now), old self, self, now)
  }

  stamp = @impression(name, u32.wrap(@rng.next()))
  @record(stamp)
  if name != apprentice.name and not @bench.is_empty() {
    return [Event.cast(stamp)] + @end_turn(name, now)
  }

  headline = @next_headline(now, in_place_of: [name])
  @replace_line(name, headline)
  @players[name].turn_began = now
  prove every other: Text {
    other == name or @brass.lines.get(other) == (old @brass).lines.get(other)
  }

  [:cast(stamp), :dealt(name)]
}

// Adds a cast to the scores, and to the headlines that the editor remembers.
fn Room.record(edit self, stamp: Stamp) {
  require @has(stamp.owner) and stamp.culprits.all(it => it.has_fled or @has(it.name))

  if stamp.is_clean() {
    tally(edit @players[stamp.owner].clean)
  } else {
    tally(edit @players[stamp.owner].spoiled)
  }

  for culprit in stamp.culprits {
    if not culprit.has_fled { tally(edit @players[culprit.name].blamed) }
  }

  @recent_headlines.push(stamp.headline)
  if @recent_headlines.size > headlines_remembered { _ = @recent_headlines.remove(0) }
}

// The stamp reads as its owner's line does in this room. It blames each thief for just the letters
// that the line is short of through them, and the owner for the rest.
pub spec fn is_true_to(stamp: Stamp, room: Room) -> Bool {
  room.brass.lines.get(stamp.owner) is some(line)
    and stamp.reading.bytes == machine.as_held(line)
    and stamp.headline.bytes == machine.as_wanted(line)
    and has_one_apprentice(stamp.culprits, room)
    and stamp.never_set == lost_to(line, none)
    and stamp.never_set.size + stamp.culprits.sum(culprit => culprit.letters.size)
      == line.count(slot => slot.held != slot.wanted)
    and (every culprit in stamp.culprits {
      any thief: Worker { describes(culprit, thief, line, room) }
    })
    and every thief: Worker {
      lost_to(line, thief).is_empty()
        or any culprit in stamp.culprits { describes(culprit, thief, line, room) }
    }
}

// The apprentice is named once at most, and as having fled just if he's out of the room.
spec fn has_one_apprentice(culprits: [Culprit], room: Room) -> Bool {
  opaque
  every at, culprit in culprits {
    if culprit.name == apprentice.name {
      culprit.has_fled != room.players.has(apprentice.name)
        and every earlier in 0..at { culprits[earlier].name != apprentice.name }
    }
  }
}

spec fn describes(culprit: Culprit, thief: Worker, line: [Slot], room: Room) -> Bool {
  culprit.name == thief.name
    and culprit.letters == lost_to(line, thief)
    and not culprit.letters.is_empty()
    and culprit.has_fled == (room.players.get(thief.name)?.badge != thief.badge)
}

// The letters that a line is short of, in the slots that are marked with `thief`, or else unmarked.
spec fn lost_to(line: [Slot], thief: Worker?) -> [Letter] {
  line.filter(slot => slot.held != slot.wanted and slot.thief == thief).map(slot => slot.wanted)
}

fn Room.impression(self, owner: Str, seed: u32) -> Stamp {
  require @has_line(owner)
  claim result.owner == owner and is_true_to(result, self)

  line = @brass.line(owner)
  var taken = Map<Worker, List<Letter>>(), never_set = List<Letter>()
  for at, slot in line {
    invariant never_set == lost_to(line[..at], none)
    invariant every thief, letters in taken {
      letters == lost_to(line[..at], thief) and not letters.is_empty()
    }

    invariant every thief: Worker { taken.has(thief) or lost_to(line[..at], thief).is_empty() }
    invariant never_set.size + taken.values().sum(letters => letters.size)
      == line[..at].count(done => done.held != done.wanted)

    if slot.is_right() { continue }
    match slot.thief {
      some(thief) => taken.get_or_insert(thief, []).push(slot.wanted)
      none => never_set.push(slot.wanted)
    }
  }

  culprits = taken.map((thief, letters) => Culprit {
    name: thief.name,
    letters,
    has_fled: @players.get(thief.name)?.badge != thief.badge,
  })

  spec thieves = taken.keys()
  prove culprits.size == thieves.size
  prove every at, culprit in culprits { describes(culprit, thieves[at], line, self) }
  prove every thief in thieves {
    thief.name != apprentice.name or thief.badge == apprentice.badge
  }

  prove has_one_apprentice(culprits, self)
  prove every culprit in culprits {
    any thief: Worker { describes(culprit, thief, line, self) }
  }

  prove every thief: Worker {
    lost_to(line, thief).is_empty()
      or any culprit in culprits { describes(culprit, thief, line, self) }
  }

  Stamp {
    owner,
    headline: machine.headline(line),
    reading: machine.reading(line),
    culprits,
    never_set,
    seed,
  }
}
