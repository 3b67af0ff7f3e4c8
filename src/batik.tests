import ./cloth { Culprit }
import ./headlines
import ./machine

fn fridge(seed: u32) -> Stamp {
  Stamp {
    owner: "Ann",
    headline: "MAYOR OPENS BRIDGE",
    reading: "MAYOR OPENS FRIDGE",
    culprits: [Culprit { name: "Bob", letters: ['B'], has_fled: false }],
    never_set: [],
    seed,
  }
}

fn without_colors(text: Str) -> Text {
  pieces = text.split('\u{1b}').list()
  pieces[0] + pieces[1..].map(piece => piece.cut('m').1 else panic("an unfinished code")).join("")
}

test "a panel repeats the line, and features the word that went wrong" (seed: u32) {
  drawn = panel(fridge(seed), 7, :plain)
  expect drawn.count("MAYOR OPENS FRIDGE") >= 5
  expect drawn.lines()[4].count("FRIDGE") == 4
  expect drawn.contains("No. 7, cast by Ann.") and drawn.contains("Blame Bob, who took the B.")
}

test "color adds indigo and orange, and changes no character" (seed: u32) {
  drawn = panel(fridge(seed), 7, :color)
  expect drawn.contains("48;5;18m") and drawn.contains("48;5;208m")
  expect without_colors(drawn) == panel(fridge(seed), 7, :plain)
}

test "every headline fits the cloth, whether it's clean or all gaps" {
  headline = headlines.all[each(0..headlines.all.size)]
  gaps = headline.words().map(word => "_".repeat(word.size)).join(" ")
  expect headline.words().all(word => word.size <= center.size)
  stamp = Stamp {
    owner: "Abcdefghijkl",
    headline,
    reading: each(headline, gaps),
    culprits: [],
    never_set: machine.letters_of(headline),
    seed: 1,
  }

  expect panel(stamp, 1_000_000, :plain).lines().all(row => row.size == 72 and row.is_ascii())
}

expect medallions.all(picture => picture.size == medallion_height and picture[3].contains(center))

test "a panel blames each thief for their own letters, and the owner for the rest" {
  stamp = Stamp {
    ..fridge(1),
    reading: "_AJOR OVE_S FRINGE",
    culprits: [
      Culprit { name: "Bob", letters: ['Y', 'B'], has_fled: false },
      Culprit { name: "Bob", letters: ['P'], has_fled: true },
      Culprit { name: "Cy", letters: ['D'], has_fled: false },
    ],
    never_set: ['M', 'N'],
  }

  rows = panel(stamp, 7, :plain).lines().map(row => copy row[2..70].trim())
  expect rows.filter(row => row.starts_with("Blame")) == [
    "Blame Bob, who took the Y B.",
    "Blame Bob (since fled), who took the P.",
    "Blame Cy, who took the D.",
    "Blame Ann, who never set the M N.",
  ]
}
