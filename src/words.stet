// The machine's sense of humor: which spare it drops into a gap.
import random
import ./machine { Letter, Slot }

// The words of the headlines, and real words that are a letter away from them.
const word_list: [u8] = embed "words.txt"
const dictionary: Set<List<u8>> = Set.of(word_list.words().map(word => copy word))

// Whether the word around slot `at` would be a real one with `letter` there.
pub fn makes_word(line: [Slot], at: Int, letter: Letter) -> Bool {
  require 0 <= at < line.size

  var word = List<u8>()
  for index, slot in line {
    if slot.word == line[at].word {
      word.push(if index == at { letter } else { slot.held else '_' })
    }
  }

  dictionary.has(word)
}

fn is_vowel(letter: Letter) -> Bool { "AEIOUY".has(letter) }

// Chooses a spare for slot `at`: one that makes a real word, or failing that, one that can at least
// be read aloud.
pub fn choose_spare(line: [Slot], at: Int, spares: [Letter], edit rng: random.Rng) -> Letter? {
  require 0 <= at < line.size
  claim (result is none) == spares.is_empty()
  claim if result is some(spare) { spares.has(spare) }
  claim if result is some(spare) and spares.any(other => makes_word(line, at, other)) {
    makes_word(line, at, spare)
  }

  real = spares.filter(spare => makes_word(line, at, spare))
  if not real.is_empty() { return real[rng.below(real.size)] }
  readable = spares.filter(spare => is_vowel(spare) == is_vowel(line[at].wanted))
  if not readable.is_empty() { return readable[rng.below(readable.size)] }
  if spares.is_empty() { none } else { spares[rng.below(spares.size)] }
}
