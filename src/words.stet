// The machine's sense of humor: which spare it drops into a gap.
import random
import ./barred
import ./machine { Letter, Slot }

// The words of the headlines, and real words that are a letter or two away from them.
const word_list: [u8] = embed "words.txt"
const dictionary: Set<List<u8>> = Set.of(word_list.words().map(word => copy word))

// Whether the word around slot `at` would be a real one with `letter` there.
pub fn makes_word(line: [Slot], at: Int, letter: Letter) -> Bool {
  require 0 <= at < line.size
  claim result == is_word_with(line, at, letter)

  var word = List<u8>()
  for index, slot in line {
    invariant word == letters_with(line, at, letter, index)

    if slot.word == line[at].word {
      word.push(if index == at { letter } else { slot.held else '_' })
    }
  }

  dictionary.has(word)
}

// The word around slot `at`, with `letter` there and _ for any other gap, is in the word list.
pub spec fn is_word_with(line: [Slot], at: Int, letter: Letter) -> Bool {
  dictionary.keys().any(word => word == letters_with(line, at, letter, line.size))
}

// What the slots before `end` show of the word around slot `at`, with `letter` there.
spec fn letters_with(line: [Slot], at: Int, letter: Letter, end: Int) -> [u8] {
  if not (0 <= at < line.size and 0 < end <= line.size) { return [] }
  last = line[end - 1]
  before = letters_with(line, at, letter, end - 1)
  if last.word != line[at].word { return before }
  before + [if end - 1 == at { letter } else { last.held else '_' }]
}

// What's in a slot has no bearing on which letters would make a word there.
pub proof fn ignores_the_slot(before: [Slot], after: [Slot], at: Int, letter: Letter) {
  require machine.differs_only_at(before, after, at)
  claim is_word_with(before, at, letter) == is_word_with(after, at, letter)
}

fn is_vowel(letter: Letter) -> Bool { "AEIOUY".has(letter) }

// Chooses a spare for slot `at`, from those that can't lead to a barred word: one that makes a real
// word, or failing that, one that can at least be read aloud.
pub fn choose_spare(line: [Slot], at: Int, spares: [Letter], edit rng: random.Rng) -> Letter? {
  require 0 <= at < line.size
  claim if result is some(spare) { spares.has(spare) }
  claim is_best_spare(line, at, result, spares)

  allowed = spares.filter(spare => not barred.rules_out(line, at, spare))
  real = allowed.filter(spare => makes_word(line, at, spare))
  if not real.is_empty() { return real[rng.below(real.size)] }
  readable = allowed.filter(spare => is_vowel(spare) == is_vowel(line[at].wanted))
  if not readable.is_empty() { return readable[rng.below(readable.size)] }
  if allowed.is_empty() { none } else { allowed[rng.below(allowed.size)] }
}

// Nothing is chosen only if every spare is ruled out. What's chosen isn't ruled out, and it makes a
// real word if any other such spare would.
pub spec fn is_best_spare(line: [Slot], at: Int, chosen: Letter?, spares: [Letter]) -> Bool {
  match chosen {
    none => every spare in spares { barred.is_ruled_out(line, at, spare) }
    some(letter) => not barred.is_ruled_out(line, at, letter)
      and (is_word_with(line, at, letter) or every spare in spares {
        barred.is_ruled_out(line, at, spare) or not is_word_with(line, at, spare)
      })
  }
}
