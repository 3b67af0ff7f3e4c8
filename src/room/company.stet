// The apprentice's comings, goings and moves. src/apprentice.stet chooses the moves.
part of room

// Calls the apprentice in or sends him away.
fn Room.staff(edit self, now: MonotonicTime) -> List<Event> {
  // Promise: he's in just when some person is, and at most one is playing.
  claim has_company(self, now)

  // Promise: his coming or going changes nobody else's line, score, turn or order at the lever.
  claim lines_are_unchanged(old self, self, but_for: none)
  claim scores_are_unchanged(old self, self, but_for: none)
  claim identical(@turns, old @turns) and keeps_order_at_lever(old self, self)

  // Steps.
  claim every event in result { event is :arrived(_) | :left(_) }
  claim loses_no_spares(old @brass, @brass)
  claim result.is_empty() == (@has(apprentice.name) == (old self).has(apprentice.name))
  claim if result.is_empty() { identical(self, old self) }

  is_here = @has(apprentice.name)
  is_wanted = @players.size > Int(is_here) and @people_playing(now) <= 1
  if is_here == is_wanted { return [] }
  if is_here {
    @mold.withdraw(apprentice.name)
    @players.swap_remove(apprentice.name)
    @brass.close_line(apprentice.name)
    return [:left(apprentice.name)]
  }

  headline = @next_headline(:apprentice_arrives, now)
  @players[apprentice.name] = Player { badge: apprentice.badge }
  @brass.open_line(apprentice.name, headline)
  @helper = Apprentice()
  [:arrived(apprentice.name)]
}

fn Room.run_apprentice(edit self, now: MonotonicTime) -> List<Event> {
  claim is_news_without_a_cast(result, self) and every event in result { event is not :warned(_) }
  claim has_company(self, now) == has_company(old self, now)
  claim identical(@turns, old @turns)
  claim blames_only(apprentice.name, old self, self)
  claim result is [:pinched(_, _, _, _)] or lines_are_unchanged(old self, self, but_for: none)
  claim @mold == old @mold or mold.has_joined(old @mold, @mold, apprentice.name, now)
  claim (old self).has(apprentice.name) or identical(self, old self)

  if not @has(apprentice.name) { return [] }
  match @helper.take_turn(now, edit @rng) {
    :not_yet => []
    :doze_off => [:dozed_off]
    :act => @move_apprentice(now)
  }
}

fn Room.move_apprentice(edit self, now: MonotonicTime) -> List<Event> {
  roll = @rng.below(100)
  move = apprentice.choose_move(self, roll) else return []
  @carry_out(apprentice.name, move, now) catch _ {
    panic("the apprentice only chooses legal moves")
  }
}

// ---- The terms of the claims above ----

// The apprentice is there when, and only when, some person is and at most one is playing.
pub spec fn has_company(room: Room, now: MonotonicTime) -> Bool {
  room.players.has(apprentice.name)
    == (count_playing(room.turns, now) <= 1
      and any name, _ in room.players { name != apprentice.name })
}
