// What each player is sent when the room changes, and when they hear that a letter is back.
import ./apprentice
import ./machine { Letter, Machine }
import ./room { Event, Room, can_be_reported, stamps_in }
import ./wording

// A panel is large, and its colors are up to the reader, so their own task draws it.
pub type Message = text(Text) | panel(number: Int) | letter_back(Letter)

// All that `reader` is told of one change. `before` is the brass as the change found it, and `room`
// is as it left it. A cast among the events has been stamped on the cloth as `latest_panel`.
pub fn of_change(
  before: Machine,
  room: Room,
  events: [Event],
  latest_panel: Int,
  reader: Str,
) -> List<Message> {
  proved require room.has(reader) and reader != apprentice.name
  proved require every event in events { can_be_reported(event, room) }
  proved require stamps_in(events).size <= 1
  claim never panics

  var messages = List<Message>(), after_last_return: Size? = none
  for event in events {
    match take wording.report(room, event, reader) {
      :nothing => {}
      :words(text) => messages.push(:text(text))
      :line_returned(text) => {
        messages.push(:text(text))
        after_last_return = messages.size
      }
      :line_cast => {
        messages.push(:panel(latest_panel))
        after_last_return = messages.size
      }
    }
  }

  // However many lines went back in the machine, this is said once, after the last.
  if after_last_return is some(at) and letter_back(before, room, reader) is some(letter) {
    messages.insert(at, :letter_back(letter))
  }

  messages
}

// The first letter that the reader is short of and the machine has regained, if they're partway
// through a line and free to set it.
fn letter_back(before: Machine, room: Room, reader: Str) -> Letter? {
  line = try room.brass.lines.get(reader)
  if room.is_at_lever(reader) or line.all(slot => slot.held is none) { return none }
  machine.missing(line).first_where(letter => is_regained(letter, before, room.brass))
}

// Whether the machine has more of a letter than it had, or has one from a line that's gone. A `set`
// may have taken another just before.
fn is_regained(letter: Letter, before: Machine, after: Machine) -> Bool {
  count = after.spares.count(spare => spare == letter)
  is_from_a_line = before.lines.any((owner, line) => {
    not after.lines.has(owner) and line.any(slot => slot.held == letter)
  })

  count > before.spares.count(spare => spare == letter) or (count > 0 and is_from_a_line)
}
