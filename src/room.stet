// The rules of the composing room. They use no ports, and report what happened as events.
import random
import ./headlines
import ./machine { Letter, Machine }
import ./words

// The brass is hot. This also gives a victim time to read what has happened.
const time_between_pinches = 2s

pub type Event =
  | arrived(name: Text)
  | left(name: Text)
  | dealt(name: Text)
  | was_set(name: Text)
  | pinched(thief: Text, victim: Text, letter: Letter)

pub type Refusal =
  | not_needed(Letter)
  | in_the_machine(Letter)
  | no_such_colleague(Text)
  | not_held(letter: Letter, by: Text?)
  | hot_fingers

pub data Player { next_pinch: MonotonicTime = MonotonicTime.distant_past() }

pub type Room {
  pub readonly brass: Machine,
  pub readonly players: Map<Text, Player> = Map(),
  has_opened: Bool = false,  // whether anyone has had a headline yet
  rng: random.Rng,
}

pub fn Room.new(seed: i128) -> Room { Room { brass: Machine(), rng: random.new(seed) } }

pub fn Room.has(self, name: Str) -> Bool { @players.has(name) }

pub fn Room.join(edit self, name: Str) -> List<Event> {
  require not @has(name)

  @players[name] = Player {}
  @deal(name)
  [:arrived(name), :dealt(name)]
}

pub fn Room.leave(edit self, name: Str) -> List<Event> {
  @players.swap_remove(name)
  @brass.close_line(name)
  [:left(name)]
}

fn Room.deal(edit self, name: Str) {
  in_use = @brass.lines.map((_, line) => machine.headline(line))
  headline: Text = if @has_opened {
    headlines.choose(in_use, edit @rng)
  } else {
    headlines.lead_story
  }

  @has_opened = true
  @brass.open_line(name, headline)
}

pub fn Room.set(edit self, name: Str) -> List<Event> {
  @brass.set(name)
  [:was_set(name)]
}

// Takes a letter from the line of the colleague named in `from`, or else from whoever has one.
pub fn Room.pinch(
  edit self,
  thief: Str,
  letter: Letter,
  from: Str?,
  now: MonotonicTime,
) -> List<Event> fails Refusal {
  // Only a letter that the thief's headline is short of can be pinched.
  claim if succeeds {
    any slot in (old @brass).line(thief) { slot.wanted == letter and slot.held != letter }
  }

  claim if fails { identical(@brass, old @brass) }

  if @pinch_refusal(thief, letter, from, now) is some(reason) { fail reason }
  (victim, at) = @choose_victim(thief, letter, from) else fail Refusal.not_held(letter, from)
  @brass.pinch(thief, victim, at)
  if words.choose_spare(@brass.line(victim), at, @brass.spares, edit @rng) is some(spare) {
    @brass.drop(victim, at, spare)
  }

  @players[thief].next_pinch = now + time_between_pinches
  [:pinched(thief, victim, letter)]
}

fn Room.pinch_refusal(
  self,
  thief: Str,
  letter: Letter,
  from: Str?,
  now: MonotonicTime,
) -> Refusal? {
  if machine.slot_that_needs(@brass.line(thief), letter) is none { return :not_needed(letter) }
  if @brass.spares.has(letter) { return :in_the_machine(letter) }
  if from is some(name) and (name == thief or not @has(name)) { return :no_such_colleague(name) }
  if now < @players[thief].next_pinch { :hot_fingers } else { none }
}

// Finds an owner and a slot that has the letter. It favors one where a spare would make a real
// word.
fn Room.choose_victim(edit self, thief: Str, letter: Letter, from: Str?) -> (Text, Int)? {
  var places = List<(Text, Int)>()
  for owner, line in @brass.lines {
    if owner == thief or (from is some(name) and name != owner) { continue }
    for at, slot in line {
      if slot.held == letter { places.push((owner, at)) }
    }
  }

  @rng.shuffle(edit places)
  places.max_by(
    ((owner, at)) => @brass.spares.any(spare => words.makes_word(@brass.line(owner), at, spare))
  )
}
