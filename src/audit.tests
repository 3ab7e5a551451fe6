// Checks the rules in NOTES.md from outside. It sees all three disks at once and compares their raw
// bytes, so it doesn't depend on what any node believes or reports.
import ./block { Block, block_size }
import ./cluster { Cluster, Happening }
import ./entry { Entry, Index, Label, Term }
import ./member { Member }
import ./play { play, restore_service }

pub type Audit {
  // For each machine, the entries that it holds: each record as it was when its label was finished.
  held: List<List<Block>> = [[], [], []],
  last_seen: List<List<Block>> = [[], [], []],
  journal_size: Size = 0,
  terms_led: Set<Term> = Set(),
}

// What recovery did to one disk in one step.
type Work {
  repaired: List<Label> = [],
  discarded: List<Label> = [],
  dropped: List<Index> = [],  // Interrupted writes.
}

pub fn Audit.new() -> Audit { Audit {} }

fn Audit.holders(self, slot: Int, original: Block) -> List<Member> {
  Member.all.filter(member => @held[Int(member)].get(slot) == original)
}

fn decoded(original: Block) -> Entry {
  block.unseal<Entry>(original) else panic("a label was written before its record was whole")
}

pub fn Audit.watch(edit self, cluster: Cluster) {
  news = cluster.journal[@journal_size..].map(line => line.happening)
  @journal_size = cluster.journal.size
  is_damage = news.any(happening => happening is :changed(:damage(_, _, _, _)))
  for member in Member.all {
    check_report(news, member, @watch_disk(cluster, member, is_damage))
  }

  // A term has one leader.
  for happening in news {
    if happening is :event(_, :elected(term)) {
      expect not @terms_led.has(term)
      @terms_led.add(term)
    }
  }

  // What the sensor was told is safe is on two machines, with the tremor that it handed over.
  for slot, label in cluster.committed {
    tremor = cluster.handed_over[label]
    original = block.seal(Entry { index: slot + 1, term: label.term, tremor })
    expect @holders(slot, original).size >= 2
  }

  // No leader believes in a different history.
  for member in Member.all {
    if cluster.node(member) is some(node) {
      expect node.log.labels[..node.committed()] == cluster.committed[..node.committed()]
    }
  }
}

// A machine reports just what it did to its disk.
fn check_report(news: [Happening], member: Member, done: Work) {
  var reported = Work {}, lost_power = false
  for happening in news {
    match happening {
      :event(who, :repaired(poll, _)) if who == member => reported.repaired.push(poll.label)
      :event(who, :discarded(_, labels)) if who == member => reported.discarded += labels
      :event(who, :interrupted_write(index)) if who == member => reported.dropped.push(index)
      :torn(who, _) if who == member => lost_power = true
      else => {}
    }
  }

  reported.repaired.sort_by(label => label.index)
  if not lost_power {
    expect reported == done
    return
  }

  // The write in which the power failed may have landed, though the machine didn't live to say so.
  expect reported.repaired.all(label => done.repaired.has(label))
  expect reported.discarded.is_empty() or reported.discarded == done.discarded
  expect reported.dropped.is_empty() or reported.dropped == done.dropped
}

fn Audit.watch_disk(edit self, cluster: Cluster, member: Member, is_damage: Bool) -> Work {
  var done = Work {}
  disk = cluster.machine(member).disk()
  at = Int(member)
  labeled = disk.labels.count(label => label.size == block_size)

  // An entry only leaves a disk when neither other machine holds it, damaged or not.
  for slot in labeled..@held[at].size {
    expect @holders(slot, @held[at][slot]) == [member]
    done.discarded.push(decoded(@held[at][slot]).label())
  }

  if done.discarded.is_empty() and disk.records.size < @last_seen[at].size {
    done.dropped.push(disk.records.size + 1)
  }

  @held[at].truncate(labeled)

  // A machine only writes over a bad record, and only with the original, though that may be torn.
  for slot, original in @held[at] {
    if not is_damage and disk.records[slot] != @last_seen[at][slot] {
      before = @last_seen[at][slot]
      expect before != original
      expect every i, byte in disk.records[slot] { byte == original[i] or byte == before[i] }
      if disk.records[slot] == original { done.repaired.push(decoded(original).label()) }
    }
  }

  for slot in @held[at].size..labeled {
    expect decoded(disk.records[slot]).index == slot + 1
    @held[at].push(disk.records[slot])
  }

  @last_seen[at] = disk.records
  done
}

// The indexes of the entries that two machines hold, and none has intact.
fn Audit.lost_indexes(self, cluster: Cluster) -> List<Int> {
  var lost = List<Int>()
  for entries in @held {
    for slot, original in entries {
      holders = @holders(slot, original)
      is_intact = holders.any(member => cluster.machine(member).disk().records[slot] == original)
      if holders.size >= 2 and not is_intact { lost.push_unique(slot + 1) }
    }
  }

  lost.sorted()
}

// With the power and the network back, the cluster has to recover fully or name what stops it.
pub fn Audit.check_recovery(edit self, edit cluster: Cluster) {
  restore_service(edit cluster, seen => @watch(seen))

  // Tears and damaged records never halt a machine. It takes a damaged label too.
  for member in Member.all {
    if cluster.machine(member) is :halted(_, index) {
      expect cluster.journal.any(line => {
        line.happening is :changed(:damage(whose, :label, which, _))
          and whose == member
          and which == index
      })
    }
  }

  // Without a halted machine's answers, the other two may rightly have to wait.
  if cluster.connected().size < 3 { return }

  lost = @lost_indexes(cluster)
  leader = cluster.working_leader() else panic("three connected machines have a leader")
  expect leader.stuck_polls().map(poll => Int(poll.label.index)).sorted() == lost
  expect cluster.is_accepting() == lost.is_empty()
  if not lost.is_empty() { return }

  for at, machine in cluster.machines {
    expect machine.disk().records == @held[at] and @held[at] == @held[0]
    expect machine.disk().labels == @held[at].map(original => block.seal(decoded(original).label()))
  }

  expect cluster.committed.size == @held[0].size

  // It goes on recording, unless a tear that was still waiting cuts the power.
  if cluster.machines.any(machine => machine.disk().tear is not none) { return }
  before = cluster.committed.size
  play(edit cluster, :tremor(1.0), seen => @watch(seen))
  play(edit cluster, :pass(20), seen => @watch(seen))
  expect cluster.committed.size == before + 1
}
