// Ann has the only B, and Bob wants it.
pub fn two_lines() -> Machine {
  var machine = Machine()
  machine.open_line("Ann", "MAYOR OPENS BRIDGE")
  machine.open_line("Bob", "BEAR WINS")
  machine.set("Ann")
  machine.set("Bob")
  machine
}

expect font.size == 73 and font.count(letter => letter == 'B') == 1

test "setting takes what the machine has, and leaves gaps for the rest" {
  machine = two_lines()
  expect reading(machine.line("Ann")) == "MAYOR OPENS BRIDGE"
  expect reading(machine.line("Bob")) == "_EAR WINS"
  expect headline(machine.line("Bob")) == "BEAR WINS"
  expect missing(machine.line("Bob")) == letters_of("B")
  expect machine.spares.size == font.size - 16 - 7
}

test "breaking up a line frees its letters" {
  var machine = two_lines()
  machine.close_line("Ann")
  machine.set("Bob")
  expect reading(machine.line("Bob")) == "BEAR WINS"
  machine.close_line("Bob")
  expect machine.spares.sorted() == font
}

test "setting moves a wrong letter to an earlier slot that wants it" {
  var machine = Machine()
  machine.open_line("Ann", "BAT")
  machine.drop("Ann", 2, 'B')
  expect reading(machine.line("Ann")) == "__B"
  machine.set("Ann")
  expect reading(machine.line("Ann")) == "BAT"
}

// Nobody else has either letter, so no pinch could mend this.
test "setting untangles two letters that are in each other's slots" {
  var machine = Machine()
  machine.open_line("Ann", "JAB")
  machine.drop("Ann", 0, 'B')
  machine.drop("Ann", 2, 'J')
  machine.set("Ann")
  expect reading(machine.line("Ann")) == "JAB"
}
