// The rules of the composing room. They use no ports, and report what happened as events. This file
// has the room's state, and each part in src/room/ has one subject.
//
// The claims under a comment that begins "Promise:" are what players rely on. Any other claim is a
// step toward proving one, and may be reworded or dropped as the proofs allow.
part room/arrivals, room/places, room/turns, room/company, room/dealing
part room/moves, room/pinching, room/casting, room/clock, room/terms, room/lemmas

import random
import ./apprentice { Apprentice }
import ./barred
import ./cloth { Culprit, Stamp }
import ./headlines
import ./machine { Letter, Machine, Slot, Worker }
import ./mold { Mold, Pull, is_waiting }
import ./words

pub type Event =
  | arrived(name: Text)
  | left(name: Text)
  | left_without_line(name: Text)
  | went_to(name: Text, place: Place)
  | moved_up(names: List<Text>, first_number: Size)
  | took_stool(name: Text)
  | left_stool(name: Text, why: Reason)
  | dealt(name: Text)
  | was_set(name: Text)
  | pinched(thief: Text, victim: Text, letter: Letter, leaves: Text)
  | pulled(name: Text, wait: Duration)
  | warned(name: Text)
  | editor_pulled(name: Text, wait: Duration)
  | spiked(name: Text, headline: Text)
  | cast(Stamp)
  | dozed_off

pub type Refusal =
  | not_needed(Letter)
  | to_hand(Letter)
  | no_such_colleague(Text)
  | not_held(letter: Letter, by: Text?)
  | hot_fingers
  | hands_on_lever
  | nothing_set
  | wrong_place(Place)

// What a player keeps for as long as they're in the room, in whatever place.
pub data Player {
  badge: Int,
  next_pinch: MonotonicTime = MonotonicTime.distant_past(),
  clean: Int = 0,
  spoiled: Int = 0,
  blamed: Int = 0,  // how many of their colleagues' lines they've spoiled
}

pub type Room {
  pub readonly brass: Machine,
  pub readonly players: Map<Text, Player> = Map(),
  pub readonly turns: Map<Text, Turn> = Map(),  // one for each person on a stool
  pub readonly bench: List<Text> = [],          // in the order in which they'll get stools
  pub readonly mold: Mold = Mold(),
  helper: Apprentice = Apprentice(),
  lead_story: Text? = headlines.lead_story,              // until it has been dealt
  recent_headlines: Frozen<List<Text>> = Frozen.of([]),  // so that a change needn't copy them
  badges_issued: Int = 0,
  rng: random.Rng,
}
  // Promise: the lines are those of the people on stools, and the apprentice's if he's in.
  claim every name: Text {
    @brass.lines.has(name) == (@turns.has(name) or (name == apprentice.name and @players.has(name)))
  }
  claim every name, _ in @turns { @players.has(name) and name != apprentice.name }

  // Promise: at most three people have stools, and none is free while anyone waits.
  claim @turns.size <= 3
  claim @bench.is_empty() or @turns.size == 3

  // Promise: whoever is on the bench is in the room, has no line, and has just one number.
  claim every name in @bench { @players.has(name) and not @brass.lines.has(name) }
  claim every name: Text { @bench.count(other => other == name) <= 1 }

  // Promise: only the clock gives a warning, and none outlasts the wait that it was for.
  claim every method except [warn, tick] { adds_no_warning(old self, self) }
  claim every _, turn in @turns { turn.warned_at is none or not @bench.is_empty() }

  // Promise: whoever keeps their stool keeps their times, except as `play` and `tick` say.
  claim every pub method except [play, tick] {
    every name, _ in old @turns { not @turns.has(name) or has_same_times(old self, self, name) }
  }

  // Promise: a line that has gone holds nobody up at the lever.
  claim every pull in @mold.queue { @brass.lines.has(pull.owner) }

  // Promise: only a pinch, or a method that may make one, gets anyone blamed.
  claim every method except [pinch, carry_out, play, move_apprentice, run_apprentice, tick] {
    machine.adds_no_blame((old @brass).lines, @brass.lines)
  }

  // Promise: no move, and no tick of the clock, brings a person in or sends them away.
  claim every method except [join, leave] {
    every name: Text {
      name == apprentice.name or @players.get(name)?.badge == (old @players).get(name)?.badge
    }
  }

  // Steps: every badge that's worn, or that marks a slot, has been issued. So the next is a new
  // one.
  claim every _, player in @players { player.badge <= @badges_issued }
  claim every _, line in @brass.lines {
    every slot in line {
      if slot.thief is some(thief) { thief.badge <= @badges_issued }
    }
  }

  // Steps: the apprentice has only ever had one badge.
  claim apprentice.badge <= @badges_issued
  claim if @players.get(apprentice.name) is some(player) { player.badge == apprentice.badge }
  claim every _, line in @brass.lines {
    every slot in line {
      if slot.thief is some(thief) and thief.name == apprentice.name {
        thief.badge == apprentice.badge
      }
    }
  }

pub fn Room.new(seed: i128) -> Room {
  claim result.players.is_empty()

  Room { brass: Machine(), rng: random.new(seed) }
}

pub fn Room.has(self, name: Str) -> Bool { @players.has(name) }

pub fn Room.has_line(self, name: Str) -> Bool { @brass.lines.has(name) }

pub fn Room.is_at_lever(self, name: Str) -> Bool { @mold.has(name) }

// Every count goes up here, so that `never panics` can allow its overflow and nothing else.
pub fn tally(edit count: Int) { count += 1 }
