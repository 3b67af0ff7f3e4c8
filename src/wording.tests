import ./room { Move, room_with }
import ./scenes/replies { Look }

// Ann has set MAYOR OPENS BRIDGE, and Bob has set all of BAKER WINS GOLD CUP but its B.
pub fn bridge_and_baker() -> Room {
  room_with([("Ann", "MAYOR OPENS BRIDGE"), ("Bob", "BAKER WINS GOLD CUP")])
}

// Makes a move, and returns what `reader` is told of it.
fn told(edit room: Room, name: Str, move: Move, reader: Str) -> Text {
  events = room.play(name, move, Clock.monotonic()) catch reason { return refusal(reason) }
  events.map(event => words_of(report(room, event, reader))).join("")
}

fn words_of(report: Report) -> Text {
  match report {
    :words(text) | :line_returned(text) => text
    :nothing | :line_cast => ""
  }
}

expect help.contains("your line is cast as it stands in 6s\n")

test "a victim hears of a pinch but not of the thief, and a bystander hears nothing" {
  var room = bridge_and_baker()
  _ = room.join("Cy", Clock.monotonic())
  (reader, expected) = each(
    (
      "Ann",
      "Clink. Who took your B?\n  Wanted:  MAYOR OPENS BRIDGE\n  Reads:   MAYOR OPENS FRIDGE\nThe machine is out of B. Type: pinch B\n",
    ),
    ("Cy", ""),
  )
  expect told(edit room, "Bob", :pinch('B', none), reader) == expected
}

test "a pull tempts a colleague who could pinch, but not one whose hands are full" {
  var room = bridge_and_baker()
  is_busy = each(false, true)
  if is_busy { _ = room.play("Bob", :pull, Clock.monotonic()) }
  heard = told(edit room, "Ann", :pull, "Bob")
  expect heard.starts_with("Ann hauls on the lever!")
  expect heard.ends_with("That B would suit you. Type: pinch B\n") == not is_busy
}

test "look shows each line as it stands, and a score lasts as long as its player" {
  var room = bridge_and_baker()
  now = Clock.monotonic()
  _ = room.play("Ann", :pull, now)
  _ = room.play("Bob", :pinch('B', none), now)
  expect look(room, "Bob", now)
    .lines()
    .has("  Ann          MAYOR OPENS FRIDGE       0 clean, 0 spoiled, 0 blamed, AT THE LEVER")

  _ = room.tick(now + 6s)
  expect Look(look(room, "Ann", now)).row("Ann").score == "0 clean, 1 spoiled, 0 blamed"
  expect Look(look(room, "Bob", now)).row("Bob").score == "0 clean, 0 spoiled, 1 blamed"
  _ = room.leave("Bob", now)
  _ = room.join("Bob", now)
  expect Look(look(room, "Bob", now)).row("Bob").score == "0 clean, 0 spoiled, 0 blamed"
}

fn watchers(room: Room, now: MonotonicTime) -> List<Text> {
  Look(look(room, "Ann", now)).rows
    .filter(row => row.score.ends_with(", watching"))
    .map(row => copy row.name)
}

test "look marks those who haven't played for a minute, even if they were robbed, but never Pip" {
  var room = bridge_and_baker()
  now = Clock.monotonic()
  _ = room.play("Bob", :pinch('B', none), now + 30s)
  expect watchers(room, now + 59999ms) == []
  expect watchers(room, now + 60s) == ["Ann"]
  expect room.tick(now + 60s) == [:arrived("Pip")]
  expect watchers(room, now + 1h) == ["Ann", "Bob"]

  _ = room.play("Ann", :pull, now + 1h)
  expect watchers(room, now + 1h) == ["Bob"]
  expect look(room, "Ann", now + 2h).contains("0 blamed, AT THE LEVER, watching\n")
}

test "a refused move says what stood in its way" {
  var room = bridge_and_baker()
  _ = room.join("Cy", Clock.monotonic())
  expect told(edit room, "Ann", :pinch('B', none), "Ann").starts_with("Your line isn't short of B.")
  expect told(edit room, "Bob", :pinch('B', "Di"), "Bob") == "You have no colleague called Di.\n"
  expect told(edit room, "Cy", :pull, "Cy").starts_with("There's nothing in your line")
  _ = told(edit room, "Bob", :pinch('B', none), "Bob")
  _ = told(edit room, "Ann", :pinch('B', none), "Ann")
  expect told(edit room, "Bob", :pinch('B', none), "Bob").starts_with("That brass was hot.")
  _ = told(edit room, "Ann", :pull, "Ann")
  expect told(edit room, "Ann", :set, "Ann").starts_with("Too late.")
  _ = room.leave("Ann", Clock.monotonic())
  expect told(edit room, "Bob", :pinch('B', none), "Bob").starts_with("No need to steal: that B")
}

test "look lists the lines, the bench in order and the gallery by name, and only lines watch" {
  var room = Room(1)
  now = Clock.monotonic()
  for name in ["Ann", "Bob", "Cy", "Zoe", "Max", "Flo", "Di"] { _ = room.join(name, now) }
  for name in ["Max", "Di"] { _ = room.stand(name, now) }
  seen = look(room, "Max", now + 1h).lines().map(row => copy row)
  expect watchers(room, now + 1h).sorted() == ["Ann", "Bob", "Cy"]
  expect seen[3..7] == [
    "  Zoe          (bench 1)                0 clean, 0 spoiled, 0 blamed",
    "  Flo          (bench 2)                0 clean, 0 spoiled, 0 blamed",
    "  Di           (gallery)                0 clean, 0 spoiled, 0 blamed",
    "  Max          (gallery)                0 clean, 0 spoiled, 0 blamed",
  ]
  expect seen[8..] == ["You're in the gallery. Type: sit"]
}

test "someone off a stool hears the news without its hints" {
  var room = bridge_and_baker()
  _ = room.stand("Bob", Clock.monotonic())
  expect told(edit room, "Ann", :pull, "Bob")
    == "Ann hauls on the lever! In 6 seconds: MAYOR OPENS BRIDGE\n"
  expect report(room, :left("Cy"), "Bob")
    == :line_returned("Cy clocks out, and tips a line back into the machine.\n")
}

test "the editor's pull tempts a colleague as any other does, and an empty line is told why it goes" {
  room = bridge_and_baker()
  expect words_of(report(room, :editor_pulled("Ann", 6s), "Bob"))
    == "The editor pulls Ann's lever! In 6 seconds: MAYOR OPENS BRIDGE\nThat B would suit you. Type: pinch B\n"
  expect words_of(report(room, :left_stool("Ann", :nothing_to_cast), "Ann"))
    == "Time's up, your line is empty, and someone is waiting for your stool.\nYou're in the gallery. Type: sit\n"
}
