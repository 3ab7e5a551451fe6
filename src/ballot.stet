// A machine's term and vote. No peer could restore them, so the disk has two copies, which are
// written one after the other. A torn write then always leaves one.
import bytes { Bytes }
import ./block
import ./disk { Disk }
import ./entry { Term }
import ./member { Member }

pub data Ballot { term: Term = 0, vote: Member? = none }

pub Ballot is Bytes

const copies = 2

// A copy that's already right is left alone, since it may be the only good one.
pub fn save(edit disk: Disk, ballot: Ballot) {
  sealed = block.seal(ballot)
  for slot in 0..copies {
    if disk.ballots.get(slot) != sealed { disk.write(:ballot, slot, sealed) }
  }
}

// Returns the newest whole copy, and makes the other one match it.
pub fn load(edit disk: Disk) -> Ballot {
  whole = disk.ballots.filter_map(saved => block.unseal<Ballot>(saved))
  if whole.is_empty() and disk.ballots.size == copies { panic("a tear spoils only one copy") }

  // With no whole copy, the first save never finished.
  ballot = whole.first() else Ballot {}
  save(edit disk, ballot)
  ballot
}
