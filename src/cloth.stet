// The lines that have been cast.
import ./machine { Letter }

pub data Culprit { name: Text, letters: List<Letter>, has_fled: Bool }

// A line as it was cast.
pub data Stamp {
  owner: Text,
  headline: Text,
  reading: Text,  // as long as the headline, with _ for a gap
  culprits: List<Culprit>,
  never_set: List<Letter>,  // the gaps that are the owner's own fault
  seed: u32,                // decides its pratfall and its pattern, once and for all
}

pub fn Stamp.is_clean(self) -> Bool { @reading == @headline }
