// Reads what players type. Case and extra spaces never matter.
import ./batik { Palette }
import ./machine { Letter }
import ./room { Move }

pub const max_name_size = 12
const punctuation = ascii_set("?!.")

pub type Command =
  | move(Move)
  | sit
  | stand
  | look
  | who(Letter)
  | cloth(from: Int?)
  | show_in(Palette)
  | help
  | quit

// Everyone sees a name, so it holds nothing that could pass for a message or move a cursor. It's
// capitalized, so that "ANN" and "ann" are one player.
pub fn parse_name(typed: [u8]) -> Text? {
  name = (try typed.utf8()).trim()
  if not (1 <= name.size <= max_name_size and name[0].is_letter()) { return none }
  if not name.bytes.all(byte => byte.is_letter() or byte.is_digit()) { return none }
  name[..1].upper_ascii() + name[1..].lower_ascii()
}

fn parse_letter(word: Str) -> Letter? {
  if word.size == 1 { Letter.of(word[0].upper_ascii()) } else { none }
}

pub fn parse(typed: [u8]) -> Command? {
  line = (try typed.utf8()).trim().trim_chars(punctuation).lower_ascii()
  match line.words().list() {
    ["set"] => :move(:set)
    ["pinch", letter] => :move(:pinch(try parse_letter(letter), none))
    ["pinch", letter, "from", name] | ["pinch", letter, name] =>
      :move(:pinch(try parse_letter(letter), try parse_name(name)))
    ["pull"] | ["pull", "lever"] | ["cast"] => :move(:pull)
    ["spike"] => :move(:spike)
    ["sit"] => :sit
    ["stand"] => :stand
    [] | ["look"] => :look
    ["who", letter] | ["who", "took", "my", letter] => :who(try parse_letter(letter))
    ["cloth"] => :cloth(none)
    ["cloth", from] => if from.to_int() is some(number) and number >= 1 {
      :cloth(number)
    } else {
      none
    }
    ["plain"] => :show_in(:plain)
    ["color"] | ["colour"] => :show_in(:color)
    ["help"] => :help
    ["quit"] => :quit
    else => none
  }
}

expect parse_name(" aNN2 ") == "Ann2"
expect parse_name("abcdefghijkl") == "Abcdefghijkl"
expect parse_name(each("", "abcdefghijklm", "2ann", "a b", "é", "a\rb")) is none
expect parse("  QUIT ") == :quit
expect parse("Sit") == :sit and parse(" STAND! ") == :stand
expect parse("SPIKE!") == :move(:spike)
expect parse("Who took my B?!") == :who('B')
expect parse("pinch b from ANN") == :move(:pinch('B', "Ann"))

expect parse(
  each("pinch", "pinch b from a-b", "who", "who 7", "who bb", "cloth 0", "cloth -1", "set b")
) is none
