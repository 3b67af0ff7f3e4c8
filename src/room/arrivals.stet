// People clocking in and out.
part of room

pub fn Room.join(edit self, name: Str, now: MonotonicTime) -> List<Event> {
  require not @has(name) and name != apprentice.name
  claim @has(name) and serves_in_order(old @bench + [name], old self, self, now)
  claim has_company(self, now)
  claim scores_are_unchanged(old self, self, but_for: name)
    and times_are_unchanged(old self, self, but_for: name)
  claim lines_are_unchanged(old self, self, but_for: name)
  claim keeps_order_at_lever(old self, self)
  claim every event in result { can_be_reported(event, self) }
  claim stamps_in(result).is_empty()

  // A newcomer isn't taken for a thief who had their name.
  claim every _, line in @brass.lines {
    every slot in line { slot.thief?.badge != @players[name].badge }
  }

  tally(edit @badges_issued)
  @players[name] = Player { badge: @badges_issued }
  placed = @find_place(name, now)
  [Event.arrived(name)] + @staff(now) + placed
}

pub fn Room.leave(edit self, name: Str, now: MonotonicTime) -> List<Event> {
  require @has(name) and name != apprentice.name
  claim not @has(name) and not @brass.lines.has(name)
  claim if (old @brass).lines.has(name) { has_taken_back(old @brass, @brass, name) }
  claim has_company(self, now)
  claim serves_in_order(without(old @bench, name), old self, self, now)
  claim affects_only_mover_and_successor(old self, self, name)
  claim keeps_order_at_lever(old self, self)
  claim every event in result { can_be_reported(event, self) }
  claim stamps_in(result).is_empty()

  @mold.withdraw(name)
  events = if @has_line(name) {
    [Event.left(name)] + @vacate_stool(name, now)
  } else {
    [Event.left_without_line(name)] + @leave_bench(name)
  }

  @players.swap_remove(name)
  spec between = self
  prove every pull in (old @mold).queue { (pull.owner != name) == between.players.has(pull.owner) }
  staffing = @staff(now)
  proof queue_is_kept_twice((old @mold).queue, between.players, @players)
  events + staffing
}
