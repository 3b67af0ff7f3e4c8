// The words that no line may ever show.
import ./machine { Letter, Slot }

// Slurs and obscenities. A few, such as BRAPE, are there because a gap at one end would leave one.
const word_list: [u8] = embed "barred.txt"
const all: List<List<u8>> = word_list.words().map(word => copy word)

// Whether `letter` in slot `at` would make a barred word, now or once other slots were put right.
pub fn rules_out(line: [Slot], at: Int, letter: Letter) -> Bool {
  require 0 <= at < line.size
  claim result == is_ruled_out(line, at, letter)

  all.any(word => any offset in 0..word.size {
    word[offset] == letter and fits_around(line, at, at - offset, word)
  })
}

// Whether the slots from `start` are a whole word, and all but `at` hold or want `word`'s letters.
fn fits_around(line: [Slot], at: Int, start: Int, word: [u8]) -> Bool {
  require 0 <= at < line.size and at - word.size < start <= at
  claim result == may_read(line, start, word, but_for: at)

  end = start + word.size
  if start < 0 or end > line.size { return false }
  number = line[start].word
  if line.get(start - 1)?.word == number or line.get(end)?.word == number { return false }
  for index in start..end {
    (slot, letter) = (line[index], word[index - start])
    if slot.word != number { return false }
    if index != at and slot.held != letter and slot.wanted != letter { return false }
  }

  true
}

pub spec fn is_ruled_out(line: [Slot], at: Int, letter: Letter) -> Bool {
  opaque
  any word in all {
    any offset in 0..word.size {
      word[offset] == letter and may_read(line, at - offset, word, but_for: at)
    }
  }
}

// Whichever of its slots are put right, the line has no barred word that its headline lacks.
pub spec fn is_decent(line: [Slot]) -> Bool {
  opaque
  every word in all {
    every start in 0..line.size {
      if may_read(line, start, word, but_for: none) {
        every at in start..start + word.size { line[at].wanted == word[at - start] }
      }
    }
  }
}

// One whole word of the line begins at slot `start`. It reads as `word`, or would if some of its
// slots were put right. One slot may be left out of that.
spec fn may_read(line: [Slot], start: Int, word: [u8], but_for: Int?) -> Bool {
  end = start + word.size
  0 <= start < end <= line.size
    and (start == 0 or line[start - 1].word != line[start].word)
    and (end == line.size or line[end].word != line[start].word)
    and every at in start..end {
      line[at].word == line[start].word
        and (but_for == at
          or line[at].held == word[at - start]
          or line[at].wanted == word[at - start])
    }
}

// A slot may be emptied, put right, or given any letter that isn't ruled out.
pub proof fn stays_decent(before: [Slot], after: [Slot], at: Int) {
  require is_decent(before) and machine.differs_only_at(before, after, at)
  require if after[at].held is some(letter) {
    letter == before[at].wanted or not is_ruled_out(before, at, letter)
  }

  claim is_decent(after)
}

// What's in a slot has no bearing on which letters are ruled out there.
pub proof fn ignores_the_slot(before: [Slot], after: [Slot], at: Int, letter: Letter) {
  require machine.differs_only_at(before, after, at)
  claim is_ruled_out(before, at, letter) == is_ruled_out(after, at, letter)
}
