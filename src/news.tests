import ./machine { Worker, letters_of, two_lines }
import ./wording { bridge_and_baker }

test "a player is told when the letter that they need comes back, unless they're off a stool" {
  var room = bridge_and_baker()
  is_on_stool = each(true, false)
  if not is_on_stool { _ = room.stand("Bob", Clock.monotonic()) }
  before = copy room.brass
  expect letter_back(before, room, "Bob") is none
  events = room.leave("Ann", Clock.monotonic())
  messages = of_change(before, room, events, 0, "Bob")
  expect messages.count(message => message is :letter_back(_)) == Int(is_on_stool)
  if is_on_stool { expect messages[1] == :letter_back('B') }
  expect letter_back(room.brass, room, "Bob") is none
}

test "a wrong letter that a pinch pushes out is regained only if it stays in the machine" {
  var brass = two_lines()
  brass.drop("Bob", 0, 'T')
  before = copy brass
  brass.pinch(Worker { name: "Bob", badge: 2 }, "Ann", 10)
  spare = each(letters_of("TF"))
  brass.drop("Ann", 10, spare)
  expect is_regained('T', before, brass) == (spare != 'T')
}

test "a letter that comes back with a line is regained, even if a set has just taken one like it" {
  var brass = two_lines()
  brass.open_line("Cy", "Y")
  before = copy brass
  brass.set("Cy")
  brass.close_line("Ann")
  expect is_regained('Y', before, brass) and not is_regained('T', before, brass)
}
