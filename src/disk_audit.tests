// The auditor's account of one disk. It compares the raw bytes with those that it last saw, to find
// out what the machine did and whether it was allowed to.
import ./block { Block, block_size }
import ./cluster { Happening }
import ./disk { Area, Disk, Percent }
import ./entry { Entry, Index, Label }
import ./machine { Machine }
import ./member { Member }

pub type DiskAudit {
  // The entries that the disk holds: each record as it was when its label was finished.
  pub readonly held: List<Block> = [],
  pub readonly waiting_tears: Map<Area, Percent> = Map(),  // Those that have been announced.
  last_seen: Disk = Disk.new(),
  has_leftovers: Bool = false,  // Records of entries that were discarded.
  was_halted: Bool = false,
}

// What recovery has done to a disk in one step.
pub data Work {
  repaired: List<Label> = [],
  discarded: List<Label> = [],
  rebuilt: List<Label> = [],
  recovered: List<Label> = [],
  dropped: List<Index> = [],  // Interrupted writes.
}

pub fn DiskAudit.new() -> DiskAudit { DiskAudit {} }

pub fn decoded(original: Block) -> Entry {
  block.unseal<Entry>(original) else panic("a label was written before its record was whole")
}

pub fn DiskAudit.holds(self, label: Label) -> Bool {
  @held.get(label.index - 1) is some(original) and decoded(original).label() == label
}

// Each tear that's announced strikes the next write to its area, and no other write loses power.
pub fn DiskAudit.check_tears(edit self, member: Member, disk: Disk, news: [Happening]) {
  for happening in news {
    if happening is :torn(who, tear) and who == member {
      expect @waiting_tears.swap_remove(tear.area) == tear.landed
    }
  }

  for area, _ in @waiting_tears { expect disk.blocks(area) == @last_seen.blocks(area) }
  for happening in news {
    if happening is :changed(:tear(who, tear)) and who == member {
      @waiting_tears[tear.area] = tear.landed
    }
  }
}

// Catches up with the disk. If this step was damage, it wasn't the machine that changed any bytes.
pub fn DiskAudit.watch(edit self, machine: Machine, is_damage: Bool) -> Work {
  disk = machine.disk()
  labeled = disk.labels.count(label => label.size == block_size)
  var done = Work {}
  for slot in labeled..@held.size { done.discarded.push(decoded(@held[slot]).label()) }
  if @has_leftovers or not done.discarded.is_empty() {
    @check_leftovers(machine, labeled)
  } else if disk.records.size < @last_seen.records.size {
    done.dropped.push(disk.records.size + 1)
  }

  @held.truncate(labeled)
  if not is_damage { @check_record_writes(disk, edit done) }
  @check_new_entries(disk, labeled)
  if not is_damage { @check_label_writes(disk, edit done) }

  is_halted = machine is :halted(_)
  if @was_halted and is_halted and not is_damage { @check_halted_disk(disk) }
  @was_halted = is_halted
  @last_seen = disk
  done
}

// Rules 4 and 7. What a discard leaves behind is neither an interrupted write nor an entry to take
// back, and is gone before the machine runs again.
fn DiskAudit.check_leftovers(edit self, machine: Machine, labeled: Size) {
  disk = machine.disk()
  expect labeled == disk.labels.size and labeled <= @held.size
  @has_leftovers = disk.records.size > labeled
  expect not @has_leftovers or machine is not :running(_)
}

// Rule 3. A machine only writes over a bad record, and only with the original, though that may be
// torn.
fn DiskAudit.check_record_writes(self, disk: Disk, edit done: Work) {
  for slot, original in @held {
    before = @last_seen.records[slot]
    if disk.records[slot] == before { continue }
    expect before != original
    expect every i, byte in disk.records[slot] { byte == original[i] or byte == before[i] }
    if disk.records[slot] == original { done.repaired.push(decoded(original).label()) }
  }
}

// A label is only finished once its own record is whole.
fn DiskAudit.check_new_entries(edit self, disk: Disk, labeled: Size) {
  for slot in @held.size..labeled {
    expect decoded(disk.records[slot]).index == slot + 1
    @held.push(disk.records[slot])
  }
}

// Rule 8. Any label that's written for a record that was already there is the original, though that
// may be torn. A halted machine can only have had it from a peer, unless the record is intact.
fn DiskAudit.check_label_writes(self, disk: Disk, edit done: Work) {
  for slot in 0..min(@held.size, @last_seen.records.size) {
    before = @last_seen.labels.get(slot)
    if disk.labels[slot] == before { continue }
    label = decoded(@held[slot]).label()
    original = block.seal(label)
    if disk.labels[slot] != original {
      expect every i, byte in disk.labels[slot] { byte == original[i] or byte == before?.get(i) }
    } else if @was_halted and disk.records[slot] != @held[slot] {
      done.recovered.push(label)
    } else {
      done.rebuilt.push(label)
    }
  }
}

// Rule 10. Nothing is erased while a machine stays halted, and its term and vote don't change.
fn DiskAudit.check_halted_disk(self, disk: Disk) {
  expect disk.records == @last_seen.records and disk.ballots == @last_seen.ballots
  expect disk.labels.size == @last_seen.labels.size
}
