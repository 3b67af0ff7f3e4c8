// The bolt of cloth, which has every line that has been cast this morning.
import shared_state { Table, Visitor }
import ./machine { Letter }

pub data Culprit { name: Text, letters: List<Letter>, has_fled: Bool }

// A line as it was cast.
pub data Stamp {
  owner: Text,
  headline: Text,
  reading: Text,  // as long as the headline, with _ for a gap
  culprits: List<Culprit>,
  never_set: List<Letter>,  // the gaps that are the owner's own fault
  seed: u32,                // decides its pratfall and its pattern, once and for all
}

pub fn Stamp.is_clean(self) -> Bool { @reading == @headline }

pub type Cloth {
  stamps: Table<Int, Stamp> = Table(),  // numbered from 1
  pub readonly length: Size = 0,
}
  // Promise: a cast line is never changed or removed.
  claim every method { is_continuation(old self, self) }

pub spec fn is_continuation(before: Cloth, after: Cloth) -> Bool {
  after.length >= before.length
    and every number in 1..=before.length { after.stamps.get(number) == before.stamps.get(number) }
}

pub spec fn Cloth.latest(self) -> Stamp? { @stamps.get(@length) }

pub fn Cloth.new() -> Cloth { Cloth {} }

pub fn Cloth.visit_tables(edit self, edit visitor: Visitor) { @stamps.visit(edit visitor) }

pub fn Cloth.add(edit self, take stamp: Stamp) {
  claim @length == old @length + 1 and @stamps.get(@length) == stamp

  @length += 1
  @stamps.put(@length, stamp)
}

pub fn Cloth.at(self, number: Int) -> read Stamp { @stamps.at(number) }

const stretch_size = 3

// A screenful or two of the cloth.
pub data Stretch { first: Int, stamps: List<Stamp>, cloth_length: Int }

// The stamps that begin at number `from`, or else the latest ones.
pub fn Cloth.stretch(self, from: Int?) -> Stretch {
  require (from else 1) >= 1

  // Promise: each stamp is the one that has its number on the cloth, and none is skipped.
  claim every offset, stamp in result.stamps { @stamps.get(result.first + offset) == stamp }
  claim result.first == (from else max(@length - 2, 1))
  claim result.stamps.size == max(min(@length - result.first + 1, 3), 0)

  first = from else max(@length - stretch_size + 1, 1)
  count = (@length - first + 1).clamp(0, stretch_size)
  Stretch { first, stamps: List.filled_by(count, i => @at(first + i)), cloth_length: @length }
}
