// The words that no line may ever show.
import ./machine { Slot }

// Slurs and obscenities. A few, such as BRAPE, are there because a gap at one end would leave one.
const word_list: [u8] = embed "barred.txt"
pub const all: List<List<u8>> = word_list.words().map(word => copy word)

// Whichever of its slots are put right, the line has no barred word that its headline lacks.
pub spec fn is_decent(line: [Slot]) -> Bool {
  every word in all {
    every start in 0..line.size {
      if may_read(line, start, word) {
        every at in start..start + word.size { line[at].wanted == word[at - start] }
      }
    }
  }
}

// One whole word of the line begins at slot `start`. It reads as `word`, or would if some of its
// slots were put right.
spec fn may_read(line: [Slot], start: Int, word: [u8]) -> Bool {
  end = start + word.size
  0 <= start < end <= line.size
    and (start == 0 or line[start - 1].word != line[start].word)
    and (end == line.size or line[end].word != line[start].word)
    and every at in start..end {
      line[at].word == line[start].word
        and (line[at].held == word[at - start] or line[at].wanted == word[at - start])
    }
}
