// The one mold, and the lines that are waiting for it. A line has a place in the queue and not a
// time of its own, so it never waits for one that has gone.

// From the pull of the lever to the cast. It's long enough for a colleague to type a pinch.
pub const time_to_heat = 6s

// Lines that are pulled together are cast in turn.
const time_to_cool = 1s

pub data Pull { owner: Text, at: MonotonicTime }

pub type Mold {
  pub readonly queue: List<Pull> = [],  // in the order pulled
  pub readonly last_cast: MonotonicTime = MonotonicTime.distant_past(),
}
  // Promise: no line is in the queue twice.
  claim every owner: Text { @queue.count(pull => pull.owner == owner) <= 1 }

pub fn Mold.new() -> Mold { Mold {} }

pub fn Mold.has(self, owner: Str) -> Bool {
  claim result == is_waiting(self, owner)

  @queue.any(pull => pull.owner == owner)
}

pub spec fn is_waiting(mold: Mold, owner: Str) -> Bool {
  any pull in mold.queue { pull.owner == owner }
}

// The owner's line has gone to the back of the queue, and nothing else has changed.
pub spec fn has_joined(before: Mold, after: Mold, owner: Text, now: MonotonicTime) -> Bool {
  after.queue == before.queue + [Pull { owner, at: now }] and after.last_cast == before.last_cast
}

// Puts a line at the back of the queue, and returns how long it will wait if nobody ahead leaves.
pub fn Mold.pull(edit self, owner: Str, now: MonotonicTime) -> Duration {
  require not @has(owner)
  claim has_joined(old self, self, owner, now)

  @queue.push(Pull { owner, at: now })
  var turn = @last_cast
  for pull in @queue {
    turn = max(max(turn + time_to_cool, pull.at + time_to_heat), now)
  }

  turn - now
}

// Takes a line out of the queue, if it's there, and those behind it move up.
pub fn Mold.withdraw(edit self, owner: Str) { @queue.retain(pull => pull.owner != owner) }

// If the first line's turn has come, takes it out of the queue and returns its owner.
pub fn Mold.take_due(edit self, now: MonotonicTime) -> Text? {
  claim if result is some(owner) { not is_waiting(self, owner) }

  first = try @queue.first()
  if now < first.at + time_to_heat or now < @last_cast + time_to_cool { return none }
  @last_cast = now
  proof count_join(@queue[..1], @queue[1..], pull => pull.owner == first.owner)
  @queue.remove(0).owner
}
