// Everything that the room says to a player.
import ./apprentice
import ./batik { Palette }
import ./cloth { Stamp, Stretch }
import ./machine { Letter, headline, missing, reading, spaced }
import ./mold { time_to_heat }
import ./room { Event, Place, Reason, Refusal, Room, can_be_reported, notice }

pub const help = """
    set               take what you can from the machine
    pinch B           take a letter that it's out of (or: pinch B from Ann)
    pull              pull the lever, and your line is cast as it stands in {time_to_heat}
    spike             tip your letters back, and ask for another headline
    stand             give up your stool or your turn, and watch from the gallery
    sit               leave the gallery for a stool, or wait for one on the bench
    look              see everyone's lines, and what's left in the machine
    who took my B     see who has a letter (or just: who B)
    cloth             read the latest disasters (from the start: cloth 1)
    plain, color      show the cloth without its dyes, or with them
    help, quit

  """

// How an event is told to one player. Hearing that a line is cast, or has gone back in the machine
// in some other way, may be followed by news of a letter: see src/news.stet.
pub type Report = nothing | words(Text) | line_returned(Text) | line_cast

// `room` is as the whole change left it, so the apprentice may have gone since the event.
pub fn report(room: Room, event: Event, reader: Str) -> Report {
  proved require room.has(reader) and reader != apprentice.name
  proved require can_be_reported(event, room)
  claim never panics

  match event {
    :arrived(name) if name == reader => :words("Morning, {name}. Here's how we do things:\n{help}")
    :arrived(name) if name == apprentice.name =>
      :words("{name} the apprentice sidles in to keep you company. Count your letters.\n")
    :arrived(name) => :words("{name} clocks in.\n")
    :left(name) if name == apprentice.name =>
      :line_returned("{name} is sent out for buns, and made to empty his pockets first.\n")
    :left(name) => :line_returned("{name} clocks out, and tips a line back into the machine.\n")
    :left_without_line(name) => :words("{name} clocks out.\n")
    :went_to(name, place) if name == reader => :words(where_you_are(place))
    :moved_up(names, first_number) if names.find(reader) is some(at) =>
      :words("You shuffle along. {where_you_are(:bench(first_number + at))}")
    :took_stool(name) if name == reader => :words("You climb onto a stool.\n")
    :took_stool(name) => :words("{name} climbs onto a stool.\n")
    :left_stool(name, why) if name == reader => why_you_left(why)
    :left_stool(name, :cast) => :words("{name} leaves a stool for the bench.\n")
    :left_stool(name, :cast_while_watching) => :words("{name} leaves a stool for the gallery.\n")
    :left_stool(name, :stood | :watching | :nothing_to_cast) => :line_returned(
      "{name} leaves a stool for the gallery, and tips a line back into the machine.\n"
    )
    :dealt(name) if name == reader =>
      :words("The editor hands you a headline: {headline(room.brass.line(name))}\nType: set\n")
    :was_set(name) if name == reader => :words("Clatter, clatter.\n{progress(room, name)}")
    :pinched(thief, victim, letter, leaves) if thief == reader =>
      :words("You palm {victim}'s {Char(letter)}. That leaves: {leaves}\n{progress(room, thief)}")
    :pinched(_, victim, letter, _) if victim == reader =>
      :words("Clink. Who took your {Char(letter)}?\n{progress(room, victim)}")
    :pulled(name, wait) if name == reader => :words(
      "You haul on the lever. The lead is ready in {seconds(wait)}. Hold on to your letters.\n"
    )
    :pulled(name, wait) =>
      :words("{name} hauls on the lever! {countdown(room, name, wait, reader)}")
    :warned(name) if name == reader =>
      :words("Someone is waiting for your stool. You have {seconds(notice)}.\n")
    :editor_pulled(name, wait) if name == reader =>
      :words("Time's up. The editor pulls your lever, and the lead is ready in {seconds(wait)}.\n")
    :editor_pulled(name, wait) =>
      :words("The editor pulls {name}'s lever! {countdown(room, name, wait, reader)}")
    :spiked(name, story) if name == reader =>
      :line_returned("You spike {story}, and tip your line back into the machine.\n")
    :spiked(name, story) =>
      :line_returned("{name} spikes {story}, and tips a line back into the machine.\n")
    :cast(_) => :line_cast
    :dozed_off => :words("{apprentice.name} dozes off against the warm side of the pot.\n")
    :went_to(_, _)
      | :moved_up(_, _)
      | :dealt(_)
      | :was_set(_)
      | :pinched(_, _, _, _)
      | :warned(_) => :nothing
  }
}

// Promise: whoever the thief is, everyone else is told the same of a pinch.
pub proof fn pinch_names_no_thief(
  room: Room,
  one: Text,
  other: Text,
  victim: Text,
  letter: Letter,
  leaves: Text,
  reader: Text,
) {
  require room.has_line(one) and room.has_line(other) and room.has(reader)
  require reader != one and reader != other and reader != apprentice.name
  claim report(room, :pinched(one, victim, letter, leaves), reader)
    == report(room, :pinched(other, victim, letter, leaves), reader)
}

fn where_you_are(place: Place) -> Text {
  match place {
    :stool => "You're on a stool.\n"
    :bench(number) => "You're No. {number} on the bench, waiting for a stool.\n"
    :gallery => "You're in the gallery. Type: sit\n"
  }
}

fn why_you_left(why: Reason) -> Report {
  gallery = where_you_are(:gallery)
  wanted = "someone is waiting for your stool"
  match why {
    :stood => :line_returned("You tip your line back into the machine. {gallery}")
    :watching =>
      :line_returned("You were only watching, and {wanted}. Your letters go back.\n{gallery}")
    :nothing_to_cast => :line_returned("Time's up, your line is empty, and {wanted}.\n{gallery}")
    :cast => :words("You've had your turn, and {wanted}.\n")
    :cast_while_watching =>
      :words("You've had your turn and were only watching, and {wanted}.\n{gallery}")
  }
}

fn seconds(wait: Duration) -> Text { wait.ms().ceil_div(1000).with_noun("second", "seconds") }

// What the others hear of a line at the lever.
fn countdown(room: Room, owner: Str, wait: Duration, reader: Str) -> Text {
  "In {seconds(wait)}: {reading(room.brass.line(owner))}\n{temptation(room, owner, reader)}"
}

// Points out a letter in the owner's line that the reader could only get by pinching.
fn temptation(room: Room, owner: Str, reader: Str) -> Text {
  if room.is_at_lever(reader) { return "" }
  letter = room.pinchable(reader, owner).first() else return ""
  "That {Char(letter)} would suit you. Type: pinch {Char(letter)}\n"
}

pub fn letter_back(letter: Letter) -> Text {
  "Your {Char(letter)} is back in the machine. Type: set\n"
}

pub fn refusal(reason: Refusal) -> Text {
  match reason {
    :not_needed(letter) => "Your line isn't short of {Char(letter)}. Pinch only what you need.\n"
    :to_hand(letter) => "No need to steal: that {Char(letter)} is going spare. Type: set\n"
    :no_such_colleague(name) => "You have no colleague called {name}.\n"
    :not_held(letter, some(name)) => "{name} has no {Char(letter)}. Type: who {Char(letter)}\n"
    :not_held(letter, none) => "None of your colleagues has {Char(letter)}.\n"
    :hot_fingers => "That brass was hot. Blow on your fingers for a moment.\n"
    :hands_on_lever => "Too late. It takes both hands to hold the lever.\n"
    :nothing_set => "There's nothing in your line to cast yet. Type: set\n"
    :wrong_place(place) => where_you_are(place)
  }
}

// A player's line under their headline, and what to do next. Off a stool, it's where they are.
fn progress(room: Room, name: Str) -> Text {
  require room.has(name)

  line = room.brass.lines.get(name) else return where_you_are(room.place(name))
  "  Wanted:  {headline(line)}\n  Reads:   {reading(line)}\n{next_step(room, name)}\n"
}

fn next_step(room: Room, name: Str) -> Text {
  require room.has_line(name)

  if room.is_at_lever(name) { return "And the lever is already down." }
  needed = missing(room.brass.line(name))
  if needed.is_empty() { return "Every letter is in place. Type: pull" }
  if needed.any(letter => room.brass.is_to_hand(name, letter)) {
    return "A letter that you need is going spare. Type: set"
  }

  "The machine is out of {spaced(needed)}. Type: pinch {Char(needed[0])}"
}

pub fn look(room: Room, reader: Str, now: MonotonicTime) -> Text {
  var text = ""
  for name, line in room.brass.lines {
    lever = if room.is_at_lever(name) { ", AT THE LEVER" } else { "" }
    watching = if room.is_watching(name, now) { ", watching" } else { "" }
    text.add("{look_row(room, name, reading(line))}{lever}{watching}\n")
  }

  for at, name in room.bench { text.add("{look_row(room, name, "(bench {at + 1})")}\n") }
  for name in room.players.keys().sorted() {
    if room.place(name) is :gallery { text.add("{look_row(room, name, "(gallery)")}\n") }
  }

  spares = room.brass.spares.sorted().map(letter => "{Char(letter)}").join("")
  text.add("In the machine: {if spares.is_empty() { "nothing but fluff" } else { spares }}\n")
  text + progress(room, reader)
}

fn look_row(room: Room, name: Str, line_or_place: Str) -> Text {
  player = room.players[name]
  score = "{player.clean} clean, {player.spoiled} spoiled, {player.blamed} blamed"
  "  {name.pad_end(12)} {line_or_place.pad_end(24)} {score}"
}

// Says where every brass copy of a letter is.
pub fn whereabouts(room: Room, letter: Letter, reader: Str) -> Text {
  var text = ""
  for name, line in room.brass.lines {
    count = line.count(slot => slot.held == letter)
    owner = if name == reader { "You have" } else { "{name} has" }
    if count > 0 { text.add("{owner} {count} in {reading(line)}. ") }
  }

  spares = room.brass.spares.count(spare => spare == letter)
  "{Char(letter)}? {text}The machine has {if spares == 0 { "none" } else { "{spares}" }}.\n"
}

pub fn cloth_so_far(length: Int) -> Text {
  "You're late. The cloth already has {length.with_noun("line", "lines")} on it. Type: cloth\n"
}

pub fn fresh_panel(stamp: Stamp, number: Int, palette: Palette) -> Text {
  "\nKA-CHUNK! {stamp.owner} casts: {stamp.reading}\n{batik.panel(stamp, number, palette)}\n"
}

pub fn unroll(stretch: Stretch, palette: Palette) -> Text {
  length = stretch.cloth_length
  if length == 0 {
    return "The paper has run out, and the cloth is still blank. Go and spoil it.\n"
  }

  if stretch.stamps.is_empty() { return "The cloth is blank after No. {length}.\n" }

  var text = ""
  for offset, stamp in stretch.stamps {
    text.add(batik.panel(stamp, stretch.first + offset, palette))
  }

  last = stretch.first + stretch.stamps.size - 1
  text.add("That's up to No. {last} of {length}.")
  if last < length { text.add(" Read on with: cloth {last + 1}") }
  if last == length and stretch.first > 1 { text.add(" Start from the top with: cloth 1") }
  text + "\n"
}
