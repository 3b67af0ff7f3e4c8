// The apprentice, who keeps a lone player company. He only chooses moves, and the room holds them
// to the same rules as anyone's.
import random
import ./machine { Letter }
import ./room { Move, Room }

pub const name = "Pip"

// He's the same Pip at every visit. People's badges begin at 1.
pub const badge = 0

// About a minute and a half. Without naps he'd fill the cloth while a player was away at lunch.
const turns_before_nap = 22

pub type Apprentice { next_turn: MonotonicTime? = none, turns_left: Size = turns_before_nap }

pub type Turn = not_yet | act | doze_off

pub fn Apprentice.new() -> Apprentice { Apprentice {} }

pub fn Apprentice.wake(edit self) { @turns_left = turns_before_nap }

// His turns are 3 to 5 seconds apart, so he gets at least one while the player holds the lever.
pub fn Apprentice.take_turn(edit self, now: MonotonicTime, edit rng: random.Rng) -> Turn {
  previous = @next_turn
  if previous is some(due) and now < due { return :not_yet }
  @next_turn = now + Duration.from_ms(rng.between(3000, 5000))
  if previous is none or @turns_left == 0 { return :not_yet }
  @turns_left -= 1
  if @turns_left == 0 { :doze_off } else { :act }
}

// `roll` is a random number from 0 to 99.
pub fn choose_move(room: Room, roll: Int) -> Move? {
  require room.has(name) and roll >= 0

  // Promise: he never spikes.
  claim result is not some(:spike)

  if room.is_at_lever(name) { return none }
  line = room.brass.line(name)
  needed = machine.missing(line)
  if needed.is_empty() { return :pull }

  // He likes to wait for the worst moment, but misses it often enough to leave the player hope.
  at_lever = loot_from(room, room.mold.queue.map(pull => copy pull.owner))
  people = room.brass.lines.keys().filter(person => person != name)
  (loot, pinch_chance) = if at_lever.is_empty() {
    (loot_from(room, people), 25)
  } else {
    (at_lever, 50)
  }

  if not loot.is_empty() and roll < pinch_chance { return :pinch(loot[roll % loot.size], none) }
  if needed.any(letter => room.brass.is_to_hand(name, letter)) { return :set }

  // Now and then he doesn't check his line.
  if roll >= 85 and line.all(slot => slot.held is not none) { :pull } else { none }
}

fn loot_from(room: Room, victims: [Text]) -> List<Letter> {
  victims.flat_map(victim => room.pinchable(name, victim))
}
