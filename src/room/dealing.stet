// Which headline the editor hands out.
part of room

// The editor doesn't hand out a headline again until this many others have been cast.
const headlines_remembered = 20

// The headline for someone who is about to take a stool, which may be the leaver's.
fn Room.headline_for_stool(edit self, now: MonotonicTime, leaver: Str?) -> Text {
  // The morning's first player gets their stool before the apprentice comes in.
  if @badges_issued == 1 and not @has(apprentice.name) { return headlines.lead_story }
  @headline_for_player(now, in_place_of: leaver, spiked: none)
}

// The headline for someone who is about to count as playing, whether or not they do yet.
fn Room.headline_for_player(
  edit self,
  now: MonotonicTime,
  in_place_of: Str?,
  spiked: Str?,
) -> Text {
  // If someone else is playing already, the apprentice's line is about to go too.
  has_rival = @brass.lines.any((owner, _) => in_place_of != owner and @is_playing(owner, now))
  @next_headline(now, [in_place_of, if has_rival { apprentice.name } else { none }], spiked)
}

// A headline has to clash with the lines that are in play, and not with a watcher's, or one that's
// about to be broken up. One that's being spiked still counts as in use.
fn Room.next_headline(
  edit self,
  now: MonotonicTime,
  in_place_of: [Str?],
  spiked: Str? = none,
) -> Text {
  var in_play = List<Text>(), in_use = List<Text>()
  if spiked is some(headline) { in_use.push(headline) }
  for owner, line in @brass.lines {
    if in_place_of.has(owner) { continue }
    headline = machine.headline(line)
    if not @is_watching(owner, now) { in_play.push(headline) }
    in_use.push(headline)
  }

  headlines.choose(in_play, in_use, @recent_headlines, edit @rng)
}

// Puts a line's letters back in the machine, and starts its owner on an empty one.
fn Room.replace_line(edit self, name: Str, headline: Str) {
  require @has_line(name)

  @brass.close_line(name)
  @brass.open_line(name, headline)
}
