// Lemmas for the proofs. None is a promise to players.
part of room

// A departure may send the apprentice away too, and so thin the queue twice.
proof fn queue_is_kept_twice(queue: [Pull], between: Map<Text, Player>, after: Map<Text, Player>) {
  require every pull in queue { between.has(pull.owner) or not after.has(pull.owner) }
  claim queue.filter(pull => between.has(pull.owner)).filter(pull => after.has(pull.owner))
    == queue.filter(pull => after.has(pull.owner))
}

proof fn first_is_the_only_stamp(events: [Event]) {
  require every at, event in events { at == 0 or event is not :cast(_) }
  claim stamps_in(events) == if events is [:cast(stamp), ..] { [stamp] } else { [] }

  if events.size > 1 { first_is_the_only_stamp(events[..events.size - 1]) }
}

// Those who are served in one round keep their stools through the next.
proof fn serves_twice(queue: [Text], before: Room, between: Room, after: Room, now: MonotonicTime) {
  require serves_in_order(queue, before, between, now)
  require serves_in_order(between.bench, between, after, now)
  require unseats_only_by_the_rules(between, after, none, now)
  claim serves_in_order(queue, before, after, now)

  first = queue.size - between.bench.size
  prove every name in queue[..first] {
    between.brass.lines.has(name) and not may_be_moved(between, name, now)
  }
}

// Whoever may be moved in the second round could have been in the first.
proof fn is_fair_twice(
  before: Room,
  between: Room,
  after: Room,
  caster: Text?,
  now: MonotonicTime,
) {
  require unseats_only_by_the_rules(before, between, caster, now)
  require unseats_only_by_the_rules(between, after, none, now)
  require adds_no_warning(before, between)
  require between.bench.is_empty() or not before.bench.is_empty()
  require every pull in before.mold.queue {
    caster == pull.owner or is_waiting(between.mold, pull.owner)
  }

  require every name, _ in after.brass.lines {
    name == apprentice.name or between.brass.lines.has(name) or between.bench.has(name)
  }

  require every name in between.bench { caster == name or before.bench.has(name) }
  claim unseats_only_by_the_rules(before, after, caster, now)
}

proof fn makes_way_twice(before: Room, between: Room, after: Room, now: MonotonicTime) {
  require makes_way_fairly(before, between, now) and makes_way_fairly(between, after, now)
  require adds_no_warning(before, between)
  require every pull in before.mold.queue { is_waiting(between.mold, pull.owner) }
  claim makes_way_fairly(before, after, now)

  serves_twice(before.bench, before, between, after, now)
  is_fair_twice(before, between, after, none, now)
}

proof fn warning_keeps_places(
  queue: [Text],
  before: Room,
  unwarned: Room,
  after: Room,
  caster: Text?,
  now: MonotonicTime,
) {
  require serves_in_order(queue, before, unwarned, now)
  require unseats_only_by_the_rules(before, unwarned, caster, now)
  require identical(after.brass, unwarned.brass) and after.bench == unwarned.bench
  require times_are_unchanged(unwarned, after, but_for: none)
  claim serves_in_order(queue, before, after, now)
  claim unseats_only_by_the_rules(before, after, caster, now)
  claim every name, turn in before.turns {
    name == caster or may_be_moved(before, name, now) or after.turns.get(name)?.began == turn.began
  }
}
