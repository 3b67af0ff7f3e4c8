// Reads what the server has sent.

pub fn on_bench(number: Int) -> Text { "You're No. {number} on the bench, waiting for a stool.\n" }

pub const in_gallery = "You're in the gallery. Type: sit\n"

pub const no_score = "0 clean, 0 spoiled, 0 blamed"

pub const b_is_back = "Your B is back in the machine. Type: set\n"

// The first headline that a reply hands out.
pub fn headline_dealt(heard: Str) -> Text {
  rest = heard.cut_text("hands you a headline: ").1 else panic("no headline was handed out")
  rest.cut('\n').0
}

// The rows of people in the reply to a `look`.
pub fn rows_in(seen: Str) -> List<Text> {
  seen.lines().filter(row => row.starts_with("  ") and row.contains(" blamed")).map(row => copy row)
}

// A person's row, in the reply to a `look`.
pub fn row_in(seen: Str, name: Str) -> Text {
  rows_in(seen).first_where(row => row.starts_with("  {name} ")) else panic("{name} isn't shown")
}

// What the owner's line reads, in the reply to a `look`.
pub fn line_in(seen: Str, owner: Str) -> Text {
  row = seen.cut_text("  {owner.pad_end(12)} ").1 else panic("{owner} isn't shown")
  row[..24].trim()
}

// The machine's letters, in the reply to a `look`.
pub fn spares_in(seen: Str) -> Text {
  rest = seen.cut_text("In the machine: ").1 else panic("the machine isn't shown")
  rest.cut('\n').0
}

// The reader's own headline, in the reply to a `look`.
pub fn headline_in(seen: Str) -> Text {
  rest = seen.cut_text("Wanted:  ").1 else panic("the reader has no headline")
  rest.cut('\n').0
}
