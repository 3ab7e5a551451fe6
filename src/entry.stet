// What the log holds: entries, and the labels that identify them.
import bytes { Bytes }
import crc

pub type Magnitude = Decimal(1)

// The sensor numbers its tremors in the order that it feels them.
pub data Tremor { number: Int, magnitude: Magnitude }

// A position in the log. The first entry is at 1.
pub type Index = Int where it >= 1

// A term has at most one leader, who writes each index once. So an index and a term name one entry.
pub type Term = Int where it >= 0

pub data Entry { index: Index, term: Term, tremor: Tremor }

// A label is stored apart from its entry, so a machine still knows which entry it had when the
// record is unreadable. The checksum ties the label to the record's exact contents.
pub data Label { index: Index, term: Term, checksum: u32 }

pub Tremor is Bytes
pub Entry is Bytes
pub Label is Bytes

pub fn Entry.label(self) -> Label {
  claim result.index == @index and result.term == @term

  Label { index: @index, term: @term, checksum: crc.crc32(0, bytes.encode(self)) }
}

pub Tremor is Shown {
  fn text(self) -> Text { "tremor {@number} (M{@magnitude})" }
}

pub Label is Shown {
  fn text(self) -> Text { "entry {@index} of term {@term}" }
}

test "a label tells apart entries that differ only in their tremor" {
  entry = Entry { index: 2, term: 1, tremor: Tremor { number: 2, magnitude: 3.1 } }
  other = Entry { ..entry, tremor: Tremor { number: 2, magnitude: 3.2 } }
  expect entry.label() != other.label()
  expect "{entry.label()}: {entry.tremor}" == "entry 2 of term 1: tremor 2 (M3.1)"
}
