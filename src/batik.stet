// Draws a stamp as a panel of cloth: its line repeated above and below a row of medallions, with
// the crackle of a wax resist over the dye. The picture depends on nothing but the stamp and its
// number, so it's the same for every reader.
import random
import unicode/wrapping
import ./cloth { Stamp }
import ./pratfalls

pub type Palette = color | plain

// In a medallion, ? stands for the letters of a word, over and over, and the run of @ for the word.
const medallion_file: [u8] = embed "medallions.txt"

const medallions: List<List<Text>> = medallion_file.utf8_lossy()
  .split_text("\n\n")
  .map(picture => picture.lines().map(row => copy row))

const medallion_height = 7
const medallion_spacing = 17
const medallions_across = 4
const center = "@@@@@@@"
const width = medallion_spacing * medallions_across

// These are numbers in a terminal's 256 colors.
table Dye      | ink: Int | ground: Int {
  indigo       | 111      | 18
  indigo_crack | 153      | 19
  orange       | 18       | 208
  orange_crack | 17       | 172
  pale         | 223      | 61
  pale_crack   | 215      | 60
  band         | 214      | 17
  word         | 231      | 17
  misprint     | 231      | 202
  caption      | 223      | 17
  selvedge     | 214      | 130
}

data Cell { character: u8, dye: Dye }

fn cells(text: Str, dye: Dye) -> List<Cell> { text.bytes.map(character => Cell { character, dye }) }

// The stamp's line, with its wrong letters picked out.
fn line_cells(stamp: Stamp, dye: Dye) -> List<Cell> {
  List.filled_by(stamp.reading.size, at => Cell {
    character: stamp.reading[at],
    dye: if stamp.reading[at] == stamp.headline[at] { dye } else { :misprint },
  })
}

fn band(stamp: Stamp, is_staggered: Bool) -> List<Cell> {
  repeat = cells(" * ", :band) + line_cells(stamp, :band)
  start = if is_staggered { repeat.size / 2 } else { 0 }
  List.filled_by(width, at => repeat[(start + at) % repeat.size])
}

// The words for the medallions: those that went wrong, or all of them in a clean line.
fn featured_words(stamp: Stamp) -> List<List<Cell>> {
  line = line_cells(stamp, :word)
  words = line.split_where(cell => cell.character == ' ').map(word => copy word)
  words.filter(word => stamp.is_clean() or word.any(cell => cell.dye is :misprint))
}

fn print_medallion(edit rows: [List<Cell>], left: Int, picture: [Text], word: [Cell], dye: Dye) {
  var letters_used = 0
  for y, row in picture {
    for x in row.size - row.trim_start().size..row.size {
      var character = row[x]
      if character == '?' {
        character = word[letters_used % word.size].character.lower_ascii()
        letters_used += 1
      }

      rows[y][left + x] = Cell { character, dye }
    }

    if row.find_bytes(center) is some(start) {
      margin = (center.size - word.size) / 2
      for x in 0..center.size {
        rows[y][left + start + x] = word.get(x - margin) else Cell { character: ' ', dye: :word }
      }
    }
  }
}

// Runs one crack from the top to the bottom. It shows on the ground, and only stains a medallion.
fn crack(edit rows: [List<Cell>], edit rng: random.Rng) {
  var x = rng.below(width)
  for edit row in rows {
    step = rng.between(-2, 2)
    x = (x + step).floor_mod(width)
    edit cell = row[x]
    match cell.dye {
      :indigo => cell = Cell { character: ",.:'`"[step + 2], dye: :indigo_crack }
      :orange => cell.dye = :orange_crack
      :pale => cell.dye = :pale_crack
      else => {}
    }
  }
}

fn field(stamp: Stamp) -> List<List<Cell>> {
  var rng = random.new(stamp.seed)
  var rows = List.filled(medallion_height, cells(" ".repeat(width), :indigo))
  pictures = rng.sample(medallions, 2)
  words = featured_words(stamp)
  first_orange = rng.below(2)
  for at in 0..medallions_across {
    dye: Dye = if at % 2 == first_orange { :orange } else { :pale }
    print_medallion(
      edit rows,
      at * medallion_spacing + 1,
      pictures[at % 2],
      words[at % words.size],
      dye,
    )
  }

  for _ in 0..14 { crack(edit rows, edit rng) }
  rows
}

fn caption(stamp: Stamp, number: Int) -> List<List<Cell>> {
  lines: List<Text> = ["No. {number}, cast by {stamp.owner}."]
  (lines + pratfalls.story(stamp))
    .flat_map(line => wrapping.at_spaces(line, F64(width - 2), word => F64(word.size)))
    .map(line => cells(" {line}".pad_end(width), :caption))
}

fn add_row(edit text: Text, row: [Cell], palette: Palette) {
  for at, cell in row {
    if palette is :color and (at == 0 or row[at - 1].dye != cell.dye) {
      text.add("\u{1b}[38;5;{cell.dye.ink};48;5;{cell.dye.ground}m")
    }

    text.push(cell.character)
  }

  text.add(if palette is :color { "\u{1b}[0m\n" } else { "\n" })
}

pub fn panel(stamp: Stamp, number: Int, palette: Palette) -> Text {
  var rows: List<List<Cell>> = [band(stamp, false)]
  rows.append(field(stamp))
  rows.push(band(stamp, true))
  rows.append(caption(stamp, number))
  rows.push(cells("/\\".repeat(width).first_bytes(width), :orange))

  var text = ""
  for y, row in rows {
    selvedge = cells(if y % 2 == 0 { "|:" } else { "|=" }, :selvedge)
    add_row(edit text, selvedge + row + selvedge.reversed(), palette)
  }

  text
}
