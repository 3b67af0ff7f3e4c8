// The morning's news. The words are short and common, so that one wrong letter often makes another.
import random
import ./machine { Letter, font, letters_of }

// The first player of the morning gets this.
pub const lead_story = "MAYOR OPENS BRIDGE"

pub const all: List<Text> = [
  "MAYOR OPENS BRIDGE",
  "BAKER WINS GOLD CUP",
  "VICAR RINGS NEW BELL",
  "JUDGE FINES BAD DRIVER",
  "KING WAVES FROM BOAT",
  "DUKE WEDS LOCAL BRIDE",
  "BANK CUTS HOME LOANS",
  "BOLD DOG SAVES MAN",
  "POLICE HOLD BANK GANG",
  "FARMER SELLS BEST COW",
  "BAND PLAYS IN THE PARK",
  "NAVY TESTS NEW BOAT",
  "CROWD CHEERS BOLD PLAN",
  "STORM BATTERS COAST",
  "DOCTOR WARMS COLD FEET",
  "COUNCIL BANS WILD PARTY",
  "POET READS NEW BOOK",
  "CHEF BAKES GIANT PIE",
  "TEAM LOSES BIG MATCH",
  "EARL BUYS OLD HOUSE",
  "NURSE FINDS LOST BOY",
  "MILL PAYS BETTER WAGES",
  "TOWN HAILS BRAVE MAYOR",
  "QUEEN TAKES LONG WALK",
  "BULL LEADS THE WAY",
  "LORD SHOWS RARE BIRD",
  "MAJOR KEEPS HIS POST",
  "WIDOW MAKES PRIZE JAM",
  "GUARD LOCKS BACK GATE",
  "ACTOR TAKES FINAL BOW",
  "PILOT LANDS ON BEACH",
  "BUTLER WINS LAST FIGHT",
  "FOX TAKES PRIZE GOOSE",
  "CLERK FILES TAX FORMS",
  "WARM WINDS BRING RAIN",
  "JURY HEARS BEER CASE",
]

// How many letters of a headline can't be had without a fight, if `wanted` are spoken for.
fn shortage(headline: Str, wanted: [Letter]) -> Int {
  needed = letters_of(headline)
  Set.of(needed).keys().sum(letter => {
    left = max(font.count(brass => brass == letter) - wanted.count(other => other == letter), 0)
    max(needed.count(other => other == letter) - left, 0)
  })
}

// The editor looks at a few headlines that aren't in use or recent, and hands out the one that
// comes closest to being two letters short, given those in play. That's enough for a quarrel, and
// not so many that it's a chore.
pub fn choose(in_play: [Text], in_use: [Text], recent: [Text], edit rng: random.Rng) -> Text {
  wanted = in_play.flat_map(headline => letters_of(headline))
  fresh = all.filter(headline => not in_use.has(headline) and not recent.has(headline))
  rng.sample(if fresh.is_empty() { all } else { fresh }, 6).min_by(headline => {
    short = shortage(headline, wanted)
    (short == 0, (short - 2).abs())
  }) else panic("there are headlines")
}
