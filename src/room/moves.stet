// The four moves. A pinch has a part of its own.
part of room

pub type Move = set | pinch(letter: Letter, from: Text?) | pull | spike

// A person's move. If it leaves two of them playing, the apprentice goes once it's been carried
// out.
pub fn Room.play(edit self, name: Str, move: Move, now: MonotonicTime) -> List<Event>
    fails Refusal {
  require @has(name) and name != apprentice.name

  // Promise: nobody can move without a stool, and no move changes a place or a warning.
  claim if succeeds { (old @brass).lines.has(name) }
  claim @bench == old @bench
  claim every other: Text {
    @turns.get(other)?.warned_at == (old @turns).get(other)?.warned_at
  }

  // Promise: a move that's carried out does no more than the rules allow, and one that's refused
  // changes nothing.
  claim if succeeds {
    has_lawful_effect(move, name, old self, self, now)
  } else {
    is_unchanged_for_players(old self, self)
  }

  // Promise: it counts as playing, and the apprentice is then in just if he's wanted.
  claim if succeeds { @turns[name].last_played == now and has_company(self, now) }

  // Promise: nobody is overtaken at the lever.
  claim keeps_order_at_lever(old self, self) or joins_queue_at_lever(old self, self, name, now)

  // Promise: a spike works just when a `set` would.
  claim if move is :spike {
    succeeds == ((old @brass).lines.has(name) and not is_waiting(old @mold, name))
  }

  // Steps.
  claim never panics except [prelude.Slice.sum]
  claim if succeeds { is_news_without_a_cast(result, self) }

  @helper.wake()
  if not @has_line(name) { fail Refusal.wrong_place(@place(name)) }
  events = @carry_out(name, move, now)
  @turns[name].last_played = now
  staffing = @staff(now)
  prove every event in events { can_be_reported(event, self) }
  events + staffing
}

// The apprentice's moves go through here too, so he plays by the same rules.
fn Room.carry_out(edit self, name: Str, move: Move, now: MonotonicTime) -> List<Event>
    fails Refusal {
  require @has_line(name)
  claim never panics except [prelude.Slice.sum]
  claim if succeeds {
    has_lawful_effect(move, name, old self, self, now)
  } else {
    is_unchanged_for_players(old self, self)
  }

  claim if succeeds { is_news_without_a_cast(result, self) }
  claim if move is :spike { succeeds == not is_waiting(old @mold, name) }
  claim @mold == old @mold or mold.has_joined(old @mold, @mold, name, now)

  match move {
    :set => @set(name)
    :pinch(letter, from) => @pinch(name, letter, from, now)
    :pull => @pull(name, now)
    :spike => @spike(name, now)
  }
}

fn Room.set(edit self, name: Str) -> List<Event> fails Refusal {
  require @has_line(name)

  // Promise: it works unless they're at the lever, and then changes nothing.
  claim succeeds == not is_waiting(old @mold, name)
  claim if fails { identical(self, old self) }

  // Promise: whatever the line is still short of can only be had by pinching.
  claim if succeeds {
    every slot in @brass.lines[name] {
      slot.held == slot.wanted or @brass.is_out_of(name, slot.wanted)
    }
  }

  if @is_at_lever(name) { fail Refusal.hands_on_lever }
  @brass.set(name)
  [:was_set(name)]
}

// From now until the cast, the owner can't touch the line, and everyone else can.
fn Room.pull(edit self, name: Str, now: MonotonicTime) -> List<Event> fails Refusal {
  require @has_line(name)

  // Promise: any line with a letter in it goes to the back of the queue, once, just as it is.
  claim succeeds
    == (not is_waiting(old @mold, name)
      and any slot in (old @brass).lines[name] { slot.held is not none })
  claim identical(@brass, old @brass)
  claim if succeeds { mold.has_joined(old @mold, @mold, name, now) } else { @mold == old @mold }

  if @is_at_lever(name) { fail Refusal.hands_on_lever }
  if @brass.line(name).all(slot => slot.held is none) { fail Refusal.nothing_set }
  [:pulled(name, @mold.pull(name, now))]
}

// Breaks up a line without casting it, and hands its owner another headline.
fn Room.spike(edit self, name: Str, now: MonotonicTime) -> List<Event> fails Refusal {
  require @has_line(name)
  claim succeeds == not is_waiting(old @mold, name)
  claim if succeeds { has_started_afresh(old self, self, name) } else { identical(self, old self) }
  claim identical(@players, old @players)

  if @is_at_lever(name) { fail Refusal.hands_on_lever }
  spiked = machine.headline(@brass.line(name))
  headline = @next_headline(:line_is_spiked(name), now)
  @replace_line(name, headline, now)
  [:spiked(name, spiked), :dealt(name)]
}

// ---- The terms of the claims above ----

// Only a pinch changes another person's line, and nobody but the mover is newly blamed. No move
// changes another's times, or puts off a deadline except a spike while nobody is waiting. A spike
// brings an empty line, and changes no person's score or hot fingers.
spec fn has_lawful_effect(
  move: Move,
  name: Str,
  before: Room,
  after: Room,
  now: MonotonicTime,
) -> Bool {
  is_new_turn = move is :spike and before.bench.is_empty() and before.turns.has(name)
  (move is :pinch(_, _) or lines_are_unchanged(before, after, but_for: name))
    and blames_only(name, before, after)
    and times_are_unchanged(before, after, but_for: name)
    and after.turns.get(name)?.began
      == (if is_new_turn { now } else { before.turns.get(name)?.began })
    and if move is :spike {
      has_started_afresh(before, after, name) and scores_are_unchanged(before, after, but_for: none)
    }
}

// All that may have changed is that the apprentice has woken, or a random number has been drawn.
spec fn is_unchanged_for_players(before: Room, after: Room) -> Bool {
  identical(after, Room { ..before, helper: after.helper, rng: after.rng })
}

// The owner's line has gone to the back of the queue, and the others that are still here keep their
// order.
spec fn joins_queue_at_lever(before: Room, after: Room, owner: Text, now: MonotonicTime) -> Bool {
  queue = before.mold.queue + [Pull { owner, at: now }]
  after.mold.queue == queue.filter(pull => after.players.has(pull.owner))
    and after.mold.last_cast == before.mold.last_cast
}

// All the owner's letters are back in the machine, and they've just been handed an empty line, for
// which nobody is to blame.
pub spec fn has_started_afresh(before: Room, after: Room, owner: Str) -> Bool {
  has_taken_back(before.brass, after.brass, owner)
    and after.brass.lines.get(owner) is some(line)
    and every slot in line { slot.held is none and slot.thief is none }
}
