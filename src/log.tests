import ./disk { Area, Damage, Percent, Tear }
import ./samples { sample_entry }

fn label_at(index: Index) -> Label { sample_entry(index).label() }

fn open(edit disk: Disk) -> (Log, List<Event>) {
  var events = List<Event>()
  log = Log.open(edit disk, edit events)
  (log, events)
}

fn log_of(size: Size) -> (Log, Disk) {
  var log = Log {}, disk = Disk.new()
  for index in 1..=size { log.append(edit disk, sample_entry(index)) }
  (log, disk)
}

test "a log reads back after a restart" {
  var (log, disk) = log_of(3)
  expect open(edit disk) == (log, [])
  expect read_entry(disk, label_at(2)) == sample_entry(2)
}

test "a torn record is an interrupted write, and is dropped" {
  var (log, disk) = log_of(2)
  landed = each(0..100)
  disk.set_tear(Tear { area: :record, landed })
  expect log.append(edit disk, sample_entry(3)) fails PowerCut { .. }

  // Under 2% of a block is less than a byte, which leaves no trace.
  expect open(edit disk) == (log, if landed < 2 { [] } else { [:interrupted_write(3)] })
  expect disk == log_of(2).1
}

test "a whole record is kept, however little of its label landed" {
  var (log, disk) = log_of(2)
  disk.set_tear(Tear { area: :label, landed: each(0..100) })
  expect log.append(edit disk, sample_entry(3)) fails PowerCut { .. }
  expect open(edit disk) == (log_of(3).0, [:rebuilt_label(label_at(3))])
  expect disk == log_of(3).1
}

test "a write that died in its label is still interrupted if the record is damaged later" {
  var (log, disk) = log_of(2)
  disk.set_tear(Tear { area: :label, landed: each(0..100) })
  expect log.append(edit disk, sample_entry(3)) fails PowerCut { .. }
  expect disk.damage(:record, 2, :zeroed)
  expect open(edit disk) == (log, [:interrupted_write(3)])
  expect disk == log_of(2).1
}

test "a torn rebuild doesn't make a finished label look unfinished" {
  var (_, disk) = log_of(1)
  expect disk.damage(:label, 0, :zeroed)
  disk.set_tear(Tear { area: :label, landed: each(0..100) })
  expect open(edit disk) fails PowerCut { .. }
  expect disk.damage(:record, 0, :zeroed)
  expect open(edit disk) fails Unidentified { index: 1 }
}

test "damage is never taken for an interrupted write, even in the last entry" (damage: Damage) {
  var (log, disk) = log_of(3)
  index = each(1..=3)
  expect disk.damage(:record, index - 1, damage)
  (opened, events) = open(edit disk)
  expect events == [:damaged_record(label_at(index))]
  expect opened.labels == log.labels and opened.damaged.keys() == [label_at(index)]
}

test "a sound record from another term doesn't pass for the labeled one" {
  var (_, disk) = log_of(2)
  disk.write(:record, 1, block.seal(sample_entry(2, term: 7)))
  expect open(edit disk).1 == [:damaged_record(label_at(2))]
}

test "a damaged label is rebuilt from its record" (damage: Damage) {
  var (log, disk) = log_of(3)
  index = each(1..=3)
  expect disk.damage(:label, index - 1, damage)
  expect open(edit disk) == (log, [:rebuilt_label(label_at(index))])
  expect disk == log_of(3).1
}

test "losing a record and its label erases nothing" (to_record: Damage, to_label: Damage) {
  var (_, disk) = log_of(3)
  index = each(1..=3)
  expect disk.damage(:record, index - 1, to_record) and disk.damage(:label, index - 1, to_label)
  before = copy disk
  expect open(edit disk) fails Unidentified { index }
  expect disk == before
}

test "a scrub reports damage once, and rewrites a bad label from memory" {
  var (log, disk) = log_of(2)
  var events = List<Event>()
  for area in [Area.record, :label] { expect disk.damage(area, 1, :zeroed) }
  for slot in [0, 1, 0, 1] { log.scrub(edit disk, slot, edit events) }
  expect events == [:damaged_record(label_at(2)), :rebuilt_label(label_at(2))]
  expect disk.labels == log_of(2).1.labels
}

test "a machine answers by its labels, so a damaged copy isn't a missing one" {
  var (log, disk) = log_of(2)
  var events = List<Event>()
  expect disk.damage(:record, 1, :zeroed)
  expect log.answer(disk, label_at(1), edit events) == :intact(sample_entry(1))
  expect log.answer(disk, label_at(2), edit events) == :damaged
  expect log.answer(disk, label_at(3), edit events) == :lacks
  expect log.answer(disk, sample_entry(2, term: 7).label(), edit events) == :lacks
}

const repaired = Event.repaired(Poll { label: label_at(2) }, :b)

test "a repair takes only the original, and restores every byte" (damage: Damage) {
  var (_, disk) = log_of(3)
  expect disk.damage(:record, 1, damage)
  var log = open(edit disk).0, events = List<Event>()
  forged = Entry { ..sample_entry(2), tremor: sample_entry(9).tremor }
  for other in [forged, sample_entry(2, term: 7)] {
    log.repair(edit disk, other, repaired, edit events)
  }

  expect events == []
  log.repair(edit disk, sample_entry(2), repaired, edit events)
  expect (log, disk) == log_of(3) and events == [repaired]
}

test "a torn repair leaves the entry damaged, and not missing" {
  var (log, disk) = log_of(1)
  var events = List<Event>()
  expect disk.damage(:record, 0, :zeroed)
  disk.set_tear(Tear { area: :record, landed: each(0..100) })
  expect log.repair(edit disk, sample_entry(1), repaired, edit events) fails PowerCut { .. }
  expect events == [] and open(edit disk).1 == [:damaged_record(label_at(1))]
}

fn lacked_by_peers(label: Label) -> Poll { Poll { label, answers: [:damaged, :lacks, :lacks] } }

test "a discard takes the polled entry and those after it, and no other" {
  var (_, disk) = log_of(3)
  expect disk.damage(:record, 1, :zeroed)
  var log = open(edit disk).0, events = List<Event>()
  log.discard(edit disk, lacked_by_peers(sample_entry(2, term: 7).label()), edit events)
  expect events == []
  poll = lacked_by_peers(label_at(2))
  log.discard(edit disk, poll, edit events)
  expect events == [:discarded(poll, [label_at(2), label_at(3)])]
  expect (log, disk) == log_of(1)
}

test "a discard that loses power before its labels are erased changes nothing" {
  var (log, disk) = log_of(3)
  var events = List<Event>()
  expect disk.damage(:record, 1, :zeroed)
  before = copy disk
  disk.set_tear(Tear { area: :label, landed: each(0..100) })
  expect log.discard(edit disk, lacked_by_peers(label_at(2)), edit events) fails PowerCut { .. }
  expect events == []
  (opened, found) = open(edit disk)
  expect opened.labels == log_of(3).0.labels and found == [:damaged_record(label_at(2))]
  expect disk == before
}

test "a discard that loses power after that is reported once, however many restarts are torn" {
  (area, landed) = each((Area.label, 100), (:record, 0), (:record, 99))
  first = each(1..=3)
  var (log, disk) = log_of(3)
  var events = List<Event>()
  if each(true, false) { expect disk.damage(:record, each(first..=3) - 1, :zeroed) }
  poll = lacked_by_peers(label_at(first))
  discarded = Event.discarded(poll, log.labels[first - 1..])
  disk.set_tear(Tear { area, landed })
  expect log.discard(edit disk, poll, edit events) fails PowerCut { .. }

  for again in [Percent(0), 99, 100].first_items(each(0..=3)) {
    disk.set_tear(Tear { area: :record, landed: again })
    expect Log.open(edit disk, edit events) fails PowerCut { .. }
  }

  for _ in 0..2 {
    expect (Log.open(edit disk, edit events), disk) == log_of(first - 1)
  }

  expect events == [discarded]
}

test "a restart after a discard that erased its records has none to write" {
  var (log, disk) = log_of(2)
  var events = List<Event>()
  disk.set_tear(Tear { area: :record, landed: 100 })
  expect log.discard(edit disk, lacked_by_peers(label_at(2)), edit events) fails PowerCut { .. }
  disk.set_tear(Tear { area: :record, landed: 50 })
  expect open(edit disk) == (log_of(1).0, [])
}

// Damage to some of the first three slots of an area, in any order.
data Hits { area: Area, slots: List<Slot>, damage: Damage }
type Slot = Int where 0 <= it <= 2

fn hit(edit disk: Disk, all_hits: [Hits]) {
  for hits in all_hits {
    for slot in hits.slots { _ = disk.damage(hits.area, slot, hits.damage) }
  }
}

// A machine that came back with any other log would deny an entry that it had acknowledged.
test "whatever damage comes before and after a discard, a restart has the same log or halts" (
  before: List<Hits>,
  after: List<Hits>,
) {
  size = each(2..=3)
  var (log, disk) = log_of(size)
  var events = List<Event>()
  hit(edit disk, before)
  log.discard(edit disk, lacked_by_peers(label_at(size)), edit events)
  log.append(edit disk, sample_entry(size, term: 2))
  hit(edit disk, after)

  // The earlier labels are rebuilt, so that the restart gets as far as the last slot.
  for slot in 0..size - 1 { log.scrub(edit disk, slot, edit events) }
  opened = Log.open(edit disk, edit events) catch Unidentified { .. } { return }
  expect opened.labels == log.labels
}
