// The brass. Only this module can move a letter, and it's proved never to lose or copy one.
import ./barred

pub type Letter = u8 where 'A' <= it <= 'Z'

// Every brass letter in the building. There's one B.
pub const font: List<Letter> = letters_of(
  "AAAAAA B CC DDD EEEEEEE FF GG HH IIII J KK LLL MM NNNN OOOOO PP Q RRRRR SSSSSS TTTT UU V WW X YY Z"
)

pub fn letters_of(text: Str) -> List<Letter> { text.bytes.filter_map(byte => Letter.of(byte)) }

pub fn spaced(letters: [Letter]) -> Text { letters.map(letter => "{Char(letter)}").join(" ") }

// Someone else can have a name once its owner has left, but nobody else can have their badge.
pub data Worker { name: Text, badge: Int }

// The place for one letter of a headline.
pub data Slot {
  wanted: Letter,
  word: Int,  // which word of the headline it's in
  held: Letter? = none,
  thief: Worker? = none,  // who took the right letter from here, until it's put right again
}

pub fn Slot.is_right(self) -> Bool { @held == @wanted }

pub spec fn count_in(line: [Slot], letter: Letter) -> Int {
  line.count(slot => slot.held == letter)
}

// The lines are the same, but for what slot `at` holds and who's to blame for it.
pub spec fn differs_only_at(before: [Slot], after: [Slot], at: Int) -> Bool {
  0 <= at < before.size
    and after.size == before.size
    and after[at].wanted == before[at].wanted
    and after[at].word == before[at].word
    and every index in 0..before.size { index == at or after[index] == before[index] }
}

// One slot that was short of the letter now has it.
pub spec fn has_gained(before: [Slot], after: [Slot], letter: Letter) -> Bool {
  any at, slot in before {
    differs_only_at(before, after, at)
      and slot.wanted == letter
      and slot.held != letter
      and after[at].held == letter
  }
}

pub type Machine {
  pub readonly spares: List<Letter>,
  pub readonly lines: Map<Text, List<Slot>>,  // by their owners' names
}
  // Promise: every brass letter is in exactly one place.
  claim every letter: Letter {
    @spares.count(spare => spare == letter) + @lines.values().sum(line => count_in(line, letter))
      == font.count(brass => brass == letter)
  }

  // Promise: no line shows a barred word, or can be brought to by a `set`.
  claim every _, line in @lines { barred.is_decent(line) }

  // Promise: only a pinch gets anyone blamed.
  claim every method except [pinch] { adds_no_blame(old @lines, @lines) }

  // Promise: a theft isn't forgotten, which would leave the line's owner with the blame.
  claim every method { keeps_blame(old @lines, @lines) }

// In each line that's still there, a slot that named a thief still names one, or has been put
// right.
spec fn keeps_blame(before: Map<Text, List<Slot>>, after: Map<Text, List<Slot>>) -> Bool {
  every owner, line in after {
    every at, slot in line {
      before.get(owner)?.get(at)?.thief is none
        or slot.thief is not none
        or slot.held == slot.wanted
    }
  }
}

// Every slot names the thief that it did before, or nobody.
pub spec fn adds_no_blame(before: Map<Text, List<Slot>>, after: Map<Text, List<Slot>>) -> Bool {
  every owner, line in after {
    every at, slot in line {
      slot.thief is none or slot.thief == before.get(owner)?.get(at)?.thief
    }
  }
}

pub fn Machine.new() -> Machine { Machine { spares: font, lines: Map() } }

pub fn Machine.line(self, owner: Str) -> [Slot] {
  require @lines.has(owner)

  @lines[owner]
}

pub spec fn Machine.has_slot(self, owner: Str, at: Int) -> Bool {
  @lines.get(owner) is some(line) and 0 <= at < line.size
}

pub spec fn Machine.holds(self, owner: Str, at: Int, letter: Letter) -> Bool {
  @has_slot(owner, at) and @lines[owner][at].held == letter
}

// Gives `owner` an empty line for a headline.
pub fn Machine.open_line(edit self, owner: Str, headline: Str) {
  require not @lines.has(owner)

  @lines[owner] = empty_line(headline)
}

fn empty_line(headline: Str) -> List<Slot> {
  claim every slot in result { slot.held is none and slot.thief is none }
  claim barred.is_decent(result)

  var line = List<Slot>()
  for word, text in headline.words().list() {
    for wanted in letters_of(text) { line.push(Slot { wanted, word }) }
  }

  line
}

// Breaks up a line, and puts its letters back in the machine.
pub fn Machine.close_line(edit self, owner: Str) {
  require @lines.has(owner)
  claim not @lines.has(owner)
  claim every letter: Letter {
    @spares.count(spare => spare == letter)
      == (old @spares).count(spare => spare == letter) + count_in((old self).line(owner), letter)
  }

  line = @lines.swap_remove(owner) else panic("it was just found")
  @spares.append(brass_in(line))
}

fn brass_in(line: [Slot]) -> List<Letter> {
  claim every letter: Letter {
    result.count(brass => brass == letter) == count_in(line, letter)
  }

  var found = List<Letter>()
  for slot in line {
    if slot.held is some(letter) { found.push(letter) }
  }

  found
}

// Puts a slot's letter, if it has one, back in the machine.
fn Machine.lift(edit self, owner: Str, at: Int) {
  require @lines.has(owner) and 0 <= at < @line(owner).size
  claim @lines.has(owner) and differs_only_at((old @lines)[owner], @lines[owner], at)
  claim @lines[owner][at].held is none
  claim @lines[owner][at].thief == (old @lines)[owner][at].thief
  claim every other: Text {
    other == owner or @lines.get(other) == (old @lines).get(other)
  }

  edit line = @lines[owner]
  if line[at].held is some(letter) { @spares.push(letter) }
  line[at].held = none
  proof barred.stays_decent((old @lines)[owner], line, at)
}

// Moves a spare into a slot, and what was there back into the machine.
pub fn Machine.drop(edit self, owner: Str, at: Int, letter: Letter) {
  require @lines.has(owner) and 0 <= at < @line(owner).size and @spares.has(letter)
  proved require letter == @lines[owner][at].wanted
    or not barred.is_ruled_out(@lines[owner], at, letter)
  claim @lines.has(owner) and differs_only_at((old @lines)[owner], @lines[owner], at)
  claim @lines[owner][at].held == letter
  claim @lines[owner][at].thief
    == if @lines[owner][at].wanted == letter { none } else { (old @lines)[owner][at].thief }
  claim every other: Text {
    other == owner or @lines.get(other) == (old @lines).get(other)
  }

  claim every spare in @spares {
    (old @spares).has(spare) or (old @lines)[owner][at].held == spare
  }

  claim if (old @lines)[owner][at].held != letter {
    @spares.count(spare => spare == letter) == (old @spares).count(spare => spare == letter) - 1
  }

  @lift(owner, at)
  found = @spares.find(letter) else panic("only a spare can be dropped")
  _ = @spares.remove(found)
  edit line = @lines[owner]
  line[at].held = letter
  if line[at].is_right() { line[at].thief = none }
  proof barred.stays_decent((old @lines)[owner], line, at)
}

// Moves the letter in the victim's slot `at` to the first of the thief's slots that needs it.
pub fn Machine.pinch(edit self, thief: Worker, victim: Str, at: Int) {
  require thief.name != victim and @lines.has(thief.name) and @lines.has(victim)
  require 0 <= at < @line(victim).size
  require @line(victim)[at].held is some(it) and slot_that_needs(@line(thief.name), it) is not none
  claim never panics

  // The letter leaves a gap and arrives in the thief's line, and no other line changes.
  claim @lines.has(victim) and differs_only_at((old @lines)[victim], @lines[victim], at)
  claim @lines[victim][at].held is none
  claim @lines[victim][at].thief
    == if (old @lines)[victim][at].is_right() { thief } else { (old @lines)[victim][at].thief }
  claim @lines.has(thief.name)
    and (old @lines)[victim][at].held is some(letter)
    and has_gained((old @lines)[thief.name], @lines[thief.name], letter)
  claim every other: Text {
    other == victim or other == thief.name or @lines.get(other) == (old @lines).get(other)
  }

  // It passes from line to line, so it can't come back as the spare.
  claim (old @lines)[victim][at].held is some(letter)
    and @spares.count(spare => spare == letter) == (old @spares).count(spare => spare == letter)

  // Nobody else is newly blamed, and the thief only for the slot that they took a right letter
  // from.
  claim every owner, line in @lines {
    every index, slot in line {
      slot.thief is none
        or slot.thief == (old @lines)[owner][index].thief
        or (slot.thief == thief
          and owner == victim
          and index == at
          and (old @lines)[victim][at].is_right())
    }
  }

  letter = @line(victim)[at].held else panic("a gap can't be pinched")
  destination = slot_that_needs(@line(thief.name), letter) else panic("the thief has to need it")
  was_right = @line(victim)[at].is_right()
  @lift(victim, at)

  // The letter is a spare only for a moment.
  prove @spares.count(spare => spare == letter) == (old @spares).count(spare => spare == letter) + 1
  @drop(thief.name, destination, letter)

  // Taking a letter that was already wrong doesn't let the first thief off.
  if was_right { @lines[victim][at].thief = thief }
}

pub fn slot_that_needs(line: [Slot], letter: Letter) -> Int? {
  line.find_where(slot => slot.wanted == letter and not slot.is_right())
}

// Whether `owner` can have a letter without pinching it. It may be in the wrong slot of their line.
pub fn Machine.is_to_hand(self, owner: Str, letter: Letter) -> Bool {
  require @lines.has(owner)

  @spares.has(letter) or misplaced(@line(owner), letter) is not none
}

fn misplaced(line: [Slot], letter: Letter) -> Int? {
  line.find_where(slot => slot.held == letter and not slot.is_right())
}

// Puts right every slot of a line whose letter is to hand.
pub fn Machine.set(edit self, owner: Str) {
  require @lines.has(owner)

  // Promise: it's then short only of what would have to be pinched, and nothing is made worse.
  claim @lines.has(owner) and is_no_worse((old @lines)[owner], @lines[owner])
  claim every slot in @lines[owner] { slot.held == slot.wanted or @is_out_of(owner, slot.wanted) }
  claim every other: Text {
    other == owner or @lines.get(other) == (old @lines).get(other)
  }

  // Steps.
  claim never panics

  for at in 0..@line(owner).size {
    invariant @lines.has(owner) and is_no_worse((old @lines)[owner], @lines[owner])
    invariant every done in 0..at {
      @lines[owner][done].is_right() or @is_out_of(owner, @lines[owner][done].wanted)
    }

    invariant every other: Text {
      other == owner or @lines.get(other) == (old @lines).get(other)
    }

    invariant adds_no_blame(old @lines, @lines) and keeps_blame(old @lines, @lines)

    slot = @line(owner)[at]
    if not slot.is_right() and @is_to_hand(owner, slot.wanted) { @put_right(owner, at) }
  }
}

fn Machine.put_right(edit self, owner: Str, at: Int) {
  require @lines.has(owner) and 0 <= at < @line(owner).size
  require not @line(owner)[at].is_right() and @is_to_hand(owner, @line(owner)[at].wanted)
  claim never panics
  claim @lines.has(owner) and is_no_worse((old @lines)[owner], @lines[owner])
  claim @lines[owner][at].is_right()
  claim every letter: Letter {
    not (old self).is_out_of(owner, letter) or @is_out_of(owner, letter)
  }

  claim every other: Text {
    other == owner or @lines.get(other) == (old @lines).get(other)
  }

  wanted = @line(owner)[at].wanted
  if not @spares.has(wanted) and misplaced(@line(owner), wanted) is some(other) {
    @lift(owner, other)
  }

  @drop(owner, at, wanted)
}

// The letter is neither in the machine nor in a wrong slot of the owner's line.
pub spec fn Machine.is_out_of(self, owner: Str, letter: Letter) -> Bool {
  not @spares.has(letter)
    and @lines.get(owner) is some(line)
    and every slot in line { slot.held != letter or slot.wanted == letter }
}

// It's the same headline, and every slot that was right still is.
spec fn is_no_worse(before: [Slot], after: [Slot]) -> Bool {
  after.size == before.size and every at, slot in before {
    after[at].wanted == slot.wanted
      and after[at].word == slot.word
      and (slot.held != slot.wanted or after[at].held == slot.wanted)
  }
}

// The line as it stands, with _ for a gap.
pub fn reading(line: [Slot]) -> Text {
  claim result.bytes == as_held(line)

  spell(line, slot => slot.held else '_')
}

// The line as it should be.
pub fn headline(line: [Slot]) -> Text {
  claim result.bytes == as_wanted(line)

  spell(line, slot => slot.wanted)
}

pub spec fn as_held(line: [Slot]) -> [u8] {
  in_words(line, line.map(slot => slot.held else '_'), line.size)
}

pub spec fn as_wanted(line: [Slot]) -> [u8] {
  in_words(line, line.map(slot => slot.wanted), line.size)
}

// The characters of the slots before `end`, with a space between words.
spec fn in_words(line: [Slot], characters: [u8], end: Int) -> [u8] {
  if not (0 < end <= line.size and end <= characters.size) { return [] }
  is_new_word = end > 1 and line[end - 1].word != line[end - 2].word
  in_words(line, characters, end - 1)
    + if is_new_word { [' ', characters[end - 1]] } else { [characters[end - 1]] }
}

fn spell(line: [Slot], character: fn(Slot) -> u8) -> Text {
  var text = ""
  for at, slot in line {
    invariant text.bytes == in_words(line, line.map(character), at)

    if at > 0 and slot.word != line[at - 1].word { text.push(' ') }
    text.push(character(slot))
  }

  text
}

// The letters that a line still needs, in order.
pub fn missing(line: [Slot]) -> List<Letter> {
  line.filter(slot => not slot.is_right()).map(slot => slot.wanted)
}
