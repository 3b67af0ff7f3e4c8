import ./headlines

fn is_barred(text: Str) -> Bool { all.any(word => word == text.bytes) }

expect all.all(word => machine.letters_of(word.utf8_lossy()).size == word.size)

// The machine is only proved to add none.
test "no headline has a barred word" {
  expect not headlines.all[each(0..headlines.all.size)].words().any(word => is_barred(word))
}

test "the list has the misprints that the owner named" {
  for (word, at, letter) in [
    ("DUKE", 1, "Y"),
    ("BOOK", 0, "G"),
    ("DOG", 0, "W"),
    ("JAM", 2, "P"),
    ("BIG", 0, "N"),
    ("HOME", 3, "O"),
    ("LONG", 0, "M"),
    ("BANK", 0, "W"),
    ("RARE", 2, "P"),
  ] {
    expect is_barred("{word[..at]}{letter}{word[at + 1..]}")
  }
}
