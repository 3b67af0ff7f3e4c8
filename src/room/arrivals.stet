// People clocking in and out.
part of room

pub fn Room.join(edit self, name: Str, now: MonotonicTime) -> List<Event> {
  require not @has(name) and name != apprentice.name

  // Promise: a newcomer takes a free stool, or else goes to the back of the bench.
  claim @has(name) and serves_in_order(old @bench + [name], old self, self, now)

  // Promise: they aren't taken for a thief who had their name.
  claim every _, line in @brass.lines {
    every slot in line { slot.thief?.badge != @players[name].badge }
  }

  // Promise: no other person is affected, and the apprentice is in just if he's wanted.
  claim lines_are_unchanged(old self, self, but_for: name)
  claim scores_are_unchanged(old self, self, but_for: name)
  claim times_are_unchanged(old self, self, but_for: name)
  claim keeps_order_at_lever(old self, self) and has_company(self, now)

  // Steps.
  claim is_news_without_a_cast(result, self)

  tally(edit @badges_issued)
  @players[name] = Player { badge: @badges_issued }
  placed = @find_place(name, now)
  [Event.arrived(name)] + @staff(now) + placed
}

pub fn Room.leave(edit self, name: Str, now: MonotonicTime) -> List<Event> {
  require @has(name) and name != apprentice.name

  // Promise: all of their letters go back in the machine.
  claim not @has(name) and not @brass.lines.has(name)
  claim if (old @brass).lines.has(name) { has_taken_back(old @brass, @brass, name) }

  // Promise: the bench moves up in order, and the apprentice is in just if he's wanted.
  claim serves_in_order(without(old @bench, name), old self, self, now) and has_company(self, now)

  // Promise: no other person is affected.
  claim affects_only_mover_and_successor(old self, self, name)
  claim keeps_order_at_lever(old self, self)

  // Steps.
  claim is_news_without_a_cast(result, self)

  @mold.withdraw(name)
  events = if @has_line(name) {
    [Event.left(name)] + @vacate_stool(name, now)
  } else {
    [Event.left_without_line(name)] + @leave_bench(name)
  }

  @players.swap_remove(name)
  spec between = self
  prove every pull in (old @mold).queue { (pull.owner != name) == between.players.has(pull.owner) }
  staffing = @staff(now)
  proof queue_is_kept_twice((old @mold).queue, between.players, @players)
  events + staffing
}
