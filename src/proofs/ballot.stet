// The harm to rule out is a machine that forgets its term or its vote. Nothing here is ever run.
part of ballot

proof fn ballot_reads_back(ballot: Ballot) {
  claim block.unseal<Ballot>(block.seal(ballot)) == ballot
}

// Saves one ballot and then another, and restarts twice. The power may fail in the second save, and
// again in the first restart.
pub fn survives_power_cuts(
  before: Ballot,
  after: Ballot,
  in_save: Map<Area, Percent>,
  in_load: Map<Area, Percent>,
) -> Bool {
  claim succeeds and result

  proof ballot_reads_back(before)
  proof ballot_reads_back(after)
  var disk = Disk.new(), is_finished = true
  save(edit disk, before)
  prove disk.ballots.size == copies

  disk.tears = in_save
  save(edit disk, after) catch PowerCut { .. } {
    if has_false_copy(disk, before, after) { return true }
    is_finished = false
  }

  // The save has left one ballot or the other.
  prove disk.ballots.size == copies
  prove newest(disk) == after or (newest(disk) == before and not is_finished)

  // A claim says nothing about a call that panics, as `load` would with no whole copy.
  if not has_whole_copy(disk) { return false }
  disk.tears = in_load
  _ = load(edit disk) catch PowerCut { .. } {
    if has_false_copy(disk, before, after) { return true }
  }

  // The first restart has lost nothing, even if it was torn.
  prove disk.ballots.size == copies
  prove newest(disk) == after or (newest(disk) == before and not is_finished)

  if not has_whole_copy(disk) { return false }
  disk.tears.clear()
  loaded = load(edit disk)
  loaded == after or (loaded == before and not is_finished)
}

fn has_whole_copy(disk: Disk) -> Bool {
  copy_in(disk, 0) is not none or copy_in(disk, 1) is not none
}

// A torn copy has passed its checksum, which is assumed not to happen.
fn has_false_copy(disk: Disk, before: Ballot, after: Ballot) -> Bool {
  disk.ballots.any(saved => {
    block.unseal<Ballot>(saved) is not none
      and saved != block.seal(before)
      and saved != block.seal(after)
  })
}
