// A machine's term and vote. No peer could restore them, so the disk has two copies, which are
// written one after the other. A torn write then always leaves one.
import bytes { Bytes }
import ./block
import ./disk { Area, Disk, Percent, PowerCut }
import ./entry { Term }
import ./member { Member }

part proofs/ballot

pub data Ballot { term: Term = 0, vote: Member? = none }

pub Ballot is Bytes

const copies = 2

pub fn is_saved(disk: Disk, ballot: Ballot) -> Bool {
  disk.ballots.get(0) == block.seal(ballot) and disk.ballots.get(1) == block.seal(ballot)
}

pub fn newest(disk: Disk) -> Ballot { copy_in(disk, 0) else copy_in(disk, 1) else Ballot {} }

fn copy_in(disk: Disk, slot: Size) -> Ballot? { block.unseal<Ballot>(try disk.ballots.get(slot)) }

// A copy that's already right is left alone, since it may be the only good one.
pub fn save(edit disk: Disk, ballot: Ballot) {
  claim disk.records == (old disk).records and disk.labels == (old disk).labels
  claim if succeeds { is_saved(disk, ballot) }
  claim if fails { not (old disk).tears.is_empty() }
  claim (old disk).ballots.size <= disk.ballots.size <= max((old disk).ballots.size, copies)

  // If the power fails, either the first copy is already new or the second hasn't been touched.
  claim disk.ballots.get(0) == block.seal(ballot)
    or disk.ballots.get(1) == (old disk).ballots.get(1)
  claim every slot, saved in (old disk).ballots {
    if saved == block.seal(ballot) { disk.ballots.get(slot) == saved }
  }

  sealed = block.seal(ballot)
  for slot in 0..copies {
    if disk.ballots.get(slot) != sealed { disk.write(:ballot, slot, sealed) }
  }
}

// Returns the newest whole copy, and makes the other one match it.
pub fn load(edit disk: Disk) -> Ballot {
  claim disk.records == (old disk).records and disk.labels == (old disk).labels
  claim if fails { not (old disk).tears.is_empty() }
  claim if succeeds { is_saved(disk, result) }
  claim if succeeds and (old disk).ballots.size <= 2 { result == newest(old disk) }

  whole = disk.ballots.filter_map(saved => block.unseal<Ballot>(saved))
  if whole.is_empty() and disk.ballots.size == copies { panic("a tear spoils only one copy") }

  // With no whole copy, the first save never finished.
  ballot = whole.first() else Ballot {}
  save(edit disk, ballot)
  ballot
}
