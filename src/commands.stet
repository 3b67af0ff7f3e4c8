// Reads what players type. Case and extra spaces never matter.

pub const max_name_size = 12

pub type Command = quit

// Everyone sees a name, so it holds nothing that could pass for a message or move a cursor. It's
// capitalized, so that "ANN" and "ann" are one player.
pub fn parse_name(typed: [u8]) -> Text? {
  name = (try typed.utf8()).trim()
  if not (1 <= name.size <= max_name_size and name[0].is_letter()) { return none }
  if not name.bytes.all(byte => byte.is_letter() or byte.is_digit()) { return none }
  name[..1].upper_ascii() + name[1..].lower_ascii()
}

pub fn parse(typed: [u8]) -> Command? {
  line = (try typed.utf8()).lower_ascii()
  match line.words().list() {
    ["quit"] => :quit
    else => none
  }
}

expect parse_name(" aNN2 ") == "Ann2"
expect parse_name("abcdefghijkl") == "Abcdefghijkl"
expect parse_name(each("", "abcdefghijklm", "2ann", "a b", "é", "a\rb")) is none
expect parse("  QUIT ") == :quit
