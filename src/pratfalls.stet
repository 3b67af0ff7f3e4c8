// What happens when a line is cast, and whose fault it was.
import ./cloth { Stamp }
import ./machine { spaced }

// In each of these, @ stands for the line's owner.
const triumphs: List<Text> = [
  "Not a drop spilled. The editor looks at @ with deep suspicion.",
  "Perfect. Somewhere, a proofreader wakes up feeling unneeded.",
  "The machine purrs. @ takes a bow, and bangs an elbow.",
  "Flawless. @ is awarded the less chipped of the two mugs.",
  "A clean slug! The office cat very nearly opens an eye.",
]

const mishaps: List<Text> = [
  "SPLURT! Lead squirts across the floor, and @'s boots begin to smoke.",
  "PFFT! A jet of lead silver-plates @'s sandwich. Both boots are smoking.",
  "GLOOP! Lead squirts down @'s apron and solders one boot to the floor.",
  "FSSST! Lead squirts. @ hops to the fire bucket, which is full of tea.",
  "SPANG! Lead squirts off the ceiling. @'s hat is now a helmet.",
  "BLORT! Lead squirts, and @ invents a dance with smoke coming off it.",
  "SPLAT! Lead squirts. The cat leaves by way of @'s head.",
]

// A gap lets all of the lead out at once.
const floods: List<Text> = [
  "KA-SPLOOSH! Lead pours through the gap. @'s boots are now bookends.",
  "WHOOMPH! Lead finds the gap, then the stairs. @ follows, boots ablaze.",
  "GLUG GLUG GLUG! The pot empties through the gap. @ is an inch taller.",
]

fn pratfall(stamp: Stamp) -> Text {
  choices = if stamp.is_clean() {
    triumphs
  } else if stamp.reading.has('_') {
    floods
  } else {
    mishaps
  }

  choices[stamp.seed % choices.size].replace("@", stamp.owner)
}

// The story of a cast, a line at a time.
pub fn story(stamp: Stamp) -> List<Text> {
  var lines: List<Text> = [pratfall(stamp)]
  if not stamp.is_clean() { lines.push("It should have said {stamp.headline}.") }
  for culprit in stamp.culprits {
    note = if culprit.has_fled { " (since fled)" } else { "" }
    lines.push("Blame {culprit.name}{note}, who took the {spaced(culprit.letters)}.")
  }

  if not stamp.never_set.is_empty() {
    lines.push("Blame {stamp.owner}, who never set the {spaced(stamp.never_set)}.")
  }

  lines
}

test "the story names everyone who's to blame" {
  stamp = Stamp {
    owner: "Ann",
    headline: "BRIDGE",
    reading: "FRI__E",
    culprits: [cloth.Culprit { name: "Bob", letters: ['B'], has_fled: true }],
    never_set: ['D', 'G'],
    seed: 0,
  }

  expect story(stamp) == [
    "KA-SPLOOSH! Lead pours through the gap. Ann's boots are now bookends.",
    "It should have said BRIDGE.",
    "Blame Bob (since fled), who took the B.",
    "Blame Ann, who never set the D G.",
  ]
}
