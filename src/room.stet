// The rules of the composing room. They use no ports, and report what happened as events.
import random
import ./headlines
import ./machine { Machine }

pub type Event = arrived(name: Text) | left(name: Text) | dealt(name: Text) | was_set(name: Text)

pub type Room {
  pub readonly brass: Machine,
  has_opened: Bool = false,  // whether anyone has had a headline yet
  rng: random.Rng,
}

pub fn Room.new(seed: i128) -> Room { Room { brass: Machine(), rng: random.new(seed) } }

pub fn Room.has(self, name: Str) -> Bool { @brass.lines.has(name) }

pub fn Room.join(edit self, name: Str) -> List<Event> {
  require not @has(name)

  @deal(name)
  [:arrived(name), :dealt(name)]
}

pub fn Room.leave(edit self, name: Str) -> List<Event> {
  @brass.close_line(name)
  [:left(name)]
}

fn Room.deal(edit self, name: Str) {
  in_use = @brass.lines.map((_, line) => machine.headline(line))
  headline: Text = if @has_opened {
    headlines.choose(in_use, edit @rng)
  } else {
    headlines.lead_story
  }

  @has_opened = true
  @brass.open_line(name, headline)
}

pub fn Room.set(edit self, name: Str) -> List<Event> {
  @brass.set(name)
  [:was_set(name)]
}
