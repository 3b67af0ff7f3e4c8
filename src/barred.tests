import ./headlines

fn is_barred(text: Str) -> Bool { all.any(word => word == text.bytes) }

expect all.all(word => machine.letters_of(word.utf8_lossy()).size == word.size)

// The machine is only proved to add none.
test "no headline has a barred word" {
  expect not headlines.all[each(0..headlines.all.size)].words().any(word => is_barred(word))
}

test "the list has the misprints that the owner named" {
  for (word, at, letter) in [
    ("DUKE", 1, "Y"),
    ("BOOK", 0, "G"),
    ("DOG", 0, "W"),
    ("JAM", 2, "P"),
    ("BIG", 0, "N"),
    ("HOME", 3, "O"),
    ("LONG", 0, "M"),
    ("BANK", 0, "W"),
    ("RARE", 2, "P"),
  ] {
    expect is_barred("{word[..at]}{letter}{word[at + 1..]}")
  }
}

test "no run of spares turns a headline's word into a barred one, from either end" {
  headline = headlines.all[each(0..headlines.all.size)]
  is_backward = each(false, true)
  var brass = machine.Machine(), start = 0
  brass.open_line("Ann", headline)
  for word in headline.words() {
    for target in all.filter(it => it.size == word.size) {
      var line = copy brass.line("Ann")
      for step in 0..word.size {
        offset = if is_backward { word.size - 1 - step } else { step }
        letter = Letter.of(target[offset]) else panic("the list has only letters")
        if not rules_out(line, start + offset, letter) { line[start + offset].held = letter }
      }

      for edit slot in line { slot.held = slot.held else slot.wanted }
      expect not machine.reading(line).words().any(shown => is_barred(shown))
    }

    start += word.size
  }
}
