// Which headline the editor hands out.
part of room

// He doesn't hand out a headline again until this many others have been cast.
const headlines_remembered = 20

// Why someone needs a headline.
type Occasion =
  | apprentice_arrives
  | stool_was_free
  | stool_is_left(leaver: Str)
  | line_is_cast(owner: Str)
  | line_is_spiked(owner: Str)

// The morning's first headline is the lead story. Any other has to clash with the lines that will
// be in play, so not with a watcher's. One that's being spiked still counts as in use.
fn Room.next_headline(edit self, occasion: Occasion, now: MonotonicTime) -> Text {
  if @lead_story.take() is some(headline) { return headline }

  var in_play = List<Text>(), in_use = List<Text>()
  for owner, line in @brass.lines {
    if not @is_line_going(owner, occasion, now) {
      headline = machine.headline(line)
      if not @is_watching(owner, now) { in_play.push(headline) }
      in_use.push(headline)
    } else if occasion == :line_is_spiked(owner) {
      in_use.push(machine.headline(line))
    }
  }

  headlines.choose(in_play, in_use, @recent_headlines.value, edit @rng)
}

// Whether the owner's line is about to be broken up. Whoever takes a stool or spikes is then
// playing, so the apprentice's line goes if anyone else will be.
fn Room.is_line_going(self, owner: Str, occasion: Occasion, now: MonotonicTime) -> Bool {
  match occasion {
    :apprentice_arrives => false
    :line_is_cast(name) => owner == name
    :stool_was_free => owner == apprentice.name and @is_anyone_playing(now, besides: none)
    :stool_is_left(name) | :line_is_spiked(name) =>
      owner == name or (owner == apprentice.name and @is_anyone_playing(now, besides: name))
  }
}

fn Room.is_anyone_playing(self, now: MonotonicTime, besides: Str?) -> Bool {
  @turns.any((name, turn) => besides != name and turn.is_playing(now))
}

// Puts a line's letters back in the machine, and starts its owner on an empty one. For a person
// that begins a new turn, unless someone is waiting.
fn Room.replace_line(edit self, name: Str, headline: Str, now: MonotonicTime) {
  require @has_line(name)

  @brass.close_line(name)
  @brass.open_line(name, headline)
  if @bench.is_empty() and edit @turns.get(name) is some(turn) { turn.began = now }
}

fn Room.remember_headline(edit self, headline: Str) {
  @recent_headlines.edit_value(recent => {
    recent.push(headline)
    if recent.size > headlines_remembered { _ = recent.remove(0) }
  })
}
