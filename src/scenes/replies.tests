// Reads what the server has sent.
import ../machine { Letter, letters_of }

pub const in_gallery = "You're in the gallery. Type: sit\n"
pub const no_score = "0 clean, 0 spoiled, 0 blamed"
pub const b_is_back = "Your B is back in the machine. Type: set\n"

pub fn on_bench(number: Int) -> Text { "You're No. {number} on the bench, waiting for a stool.\n" }

// The first headline that a reply hands out.
pub fn headline_dealt(heard: Str) -> Text {
  rest_of_line(heard, "hands you a headline: ") else panic("no headline was handed out")
}

fn rest_of_line(heard: Str, marker: Str) -> Text? { (try heard.cut_text(marker).1).cut('\n').0 }

// One player's row in the reply to a `look`.
pub data Row {
  text: Text,
  name: Text,
  shows: Text,  // their line, or else their place
  score: Text,  // with any ", AT THE LEVER" or ", watching"
}

// The reply to a `look`.
pub data Look { rows: List<Row>, spares: Text, own_headline: Text? }

// Any news before or after the `look` is passed over.
pub fn Look.new(heard: Str) -> Look {
  (above, some(below)) = heard.cut_text("In the machine: ") else panic("there was no look")
  rows = above.lines().filter(row => row.starts_with("  ") and row.contains(" blamed"))
  Look {
    rows: rows.map(text => Row {
      text,
      name: text[2..14].trim(),
      shows: text[15..39].trim(),
      score: text[40..],
    }),
    spares: below.cut('\n').0,
    own_headline: rest_of_line(below, "Wanted:  "),
  }
}

pub fn Look.names(self) -> List<Text> { @rows.map(row => copy row.name) }

pub fn Look.row(self, name: Str) -> Row {
  @rows.first_where(row => row.name == name) else panic("{name} isn't shown")
}

pub fn Look.lines(self) -> List<Text> {
  @rows.filter(row => not row.shows.starts_with("(")).map(row => copy row.shows)
}

pub fn Look.letters_in(self, name: Str) -> List<Letter> { letters_of(@row(name).shows) }

// All the brass that's shown, in the lines and in the machine.
pub fn Look.all_letters(self) -> List<Letter> { letters_of(@lines().join("") + @spares).sorted() }

// The first letter that's missing from the reader's own line.
pub fn Look.first_gap(self, reader: Str) -> Char {
  headline = @own_headline else panic("the reader has no headline")
  Char(headline[@row(reader).shows.find('_') else panic("{reader} has no gap")])
}
