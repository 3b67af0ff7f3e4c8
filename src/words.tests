import ./headlines
import ./machine { Machine, font, letters_of }

fn set_line(headline: Str) -> List<Slot> {
  var brass = Machine()
  brass.open_line("Ann", headline)
  brass.set("Ann")
  copy brass.line("Ann")
}

test "a real word beats a readable one, which beats anything else" (seed: u8) {
  var rng = random.new(seed)
  line = set_line("MAYOR OPENS BRIDGE")
  expect choose_spare(line, 10, letters_of("AXFQ"), edit rng) == 'F'
  expect choose_spare(line, 10, letters_of("AXE"), edit rng) == 'X'
  expect choose_spare(line, 10, letters_of("A"), edit rng) == 'A'
  expect choose_spare(line, 10, [], edit rng) is none
}

test "the machine makes an everyday word, and not nonsense" (seed: u8) {
  var rng = random.new(seed)
  for (word, at, letter) in [
    ("CUTS", 0, 'P'),
    ("FRIDGE", 3, 'N'),
    ("TAKES", 2, 'X'),
    ("FILES", 3, 'M'),
    ("PARTY", 4, 'S'),
    ("BULL", 3, 'K'),
    ("BANS", 2, 'S'),
    ("BRAVE", 4, 'O'),
    ("SAVES", 2, 'F'),
    ("WEDS", 0, 'F'),
  ] {
    line = set_line(word)
    spare = choose_spare(line, at, letters_of("Z{letter}"), edit rng) else panic("there are spares")
    expect Char(spare) == letter and makes_word(line, at, spare)
  }
}

test "a word with another gap in it isn't real" {
  var line = set_line("MAYOR OPENS BRIDGE")
  line[11].held = none
  expect not makes_word(line, 10, 'F')
  expect makes_word(line, 2, 'J')
}

test "every headline is made of known words, and has several ways to go wrong" {
  line = set_line(headlines.all[each(0..headlines.all.size)])
  var slots_with_jokes = 0
  for at, slot in line {
    expect makes_word(line, at, slot.wanted)
    if font.any(spare => spare != slot.wanted and makes_word(line, at, spare)) {
      slots_with_jokes += 1
    } else {
      expect slot.wanted != 'B'  // It's the letter that's pinched the most.
    }
  }

  expect slots_with_jokes >= 4
}
