// One machine's log. An entry is saved in two writes: its record, and then its label. So a bad
// record whose label was finished was once whole and may have been acknowledged. Any other wasn't,
// unless a discard has erased its label, and then the disk is marked.
import ./block { Block, block_size }
import ./disk { Area, Disk, PowerCut }
import ./entry { Entry, Index, Label }
import ./event { Event }
import ./poll { Answer, Poll, majority_lacks }

// Only the labels are kept in memory. A record is read from the disk, and checked, at each use.
pub type Log {
  pub readonly labels: List<Label> = [],
  pub readonly damaged: Set<Label> = Set(),  // The damage that has been noticed so far.
}
  claim every slot, label in @labels { label.index == slot + 1 }

  // There's just one way for an entry to leave a log.
  claim every method except [discard] { (old @labels).is_prefix_of(@labels) }

// Neither the record nor the label can be read, so the machine can't tell which entry it had.
pub data Unidentified { index: Index }

type Diagnosis = intact(Label) | damaged(Label) | unlabeled(Label) | interrupted | unidentified

fn diagnose(index: Index, record_block: read Block?, label_block: read Block?) -> Diagnosis {
  claim if result is :interrupted { label_block is none }
  claim if result is :intact(label) | :damaged(label) | :unlabeled(label) { label.index == index }

  from_record = if record_block is some(found) { label_of_record(index, found) } else { none }
  written = label_block else {
    return if from_record is some(label) { :unlabeled(label) } else { :interrupted }
  }

  if block.unseal<Label>(written) is some(label) and label.index == index {
    return if from_record == label { :intact(label) } else { :damaged(label) }
  }

  if from_record is some(label) { :unlabeled(label) } else { :unidentified }
}

// The index is compared because a misdirected write leaves a sound block in the wrong slot.
fn label_of_record(index: Index, record_block: Block) -> Label? {
  entry = try block.unseal<Entry>(record_block)
  if entry.index == index { entry.label() } else { none }
}

// The label that's saved in this slot, if it can be read.
pub fn saved_label(disk: Disk, slot: Int) -> Label? {
  label = try block.unseal<Label>(try disk.labels.get(slot))
  if label.index == slot + 1 { label } else { none }
}

// Every label is finished, and any record without one is known to be left from a discard.
spec fn has_no_interrupted_write(disk: Disk) -> Bool {
  (every label in disk.labels { label.size >= block_size })
    and (disk.records.size <= disk.labels.size or disk.is_discarding)
}

// Reads the log when the machine starts, and tidies up after the write that it died in.
pub fn Log.open(edit disk: Disk, edit events: List<Event>) -> Log {
  // Whatever the disk holds, no slot whose label was finished is dropped as an interrupted write.
  claim disk.labels.size >= (old disk).finished(:label)
  claim disk.records.size >= min((old disk).records.size, (old disk).finished(:label))
  claim if succeeds { result.labels.size >= (old disk).finished(:label) }
  claim every event in events[(old events).size..] {
    if event is :interrupted_write(index) { index > (old disk).finished(:label) }
  }

  // Such a slot keeps its record's bytes, and its label if that can be read, even in a power cut.
  claim every slot in 0..(old disk).finished(:label) {
    disk.records.get(slot) == (old disk).records.get(slot)
  }

  claim every slot in 0..(old disk).labels.size {
    if saved_label(old disk, slot) is some(label) {
      disk.labels.get(slot) == (old disk).labels.get(slot)
        and if succeeds { result.labels.get(slot) == label }
    }
  }

  // Any other label is that of an intact record, and is saved again.
  claim if succeeds {
    every slot, label in result.labels {
      saved_label(disk, slot) == label
        and (saved_label(old disk, slot) == label or read_entry(old disk, label) is not none)
    }
  }

  // Just the entries whose records are bad are marked as damaged.
  claim if succeeds {
    every label: Label {
      result.damaged.has(label)
        == (result.labels.has(label) and read_entry(old disk, label) is none)
    }
  }

  // It only halts for a finished slot whose label and record are both unreadable.
  claim if fails Unidentified(halt) {
    halt.index <= (old disk).finished(:label)
      and saved_label(old disk, halt.index - 1) is none
      and every label: Label {
        label.index != halt.index or read_entry(old disk, label) is none
      }
  }

  // So one that can identify every entry does start.
  claim if fails Unidentified(halt) { is_unidentified(old disk, halt.index - 1) }
  claim if fails PowerCut(_) { not (old disk).tears.is_empty() }

  // What a discard left is never taken back or mentioned. That carries over to the next restart,
  // even if this one halts or loses power.
  claim if has_no_interrupted_write(old disk) {
    has_no_interrupted_write(disk)
      and disk.labels.size == (old disk).labels.size
      and (fails or result.labels.size == disk.labels.size)
      and every event in events[(old events).size..] {
        event is :damaged_record(label) | :rebuilt_label(label) and label.index <= disk.labels.size
      }
  }

  // No mark is left to hide a later entry's interrupted write.
  claim if succeeds { not disk.is_discarding }

  if disk.is_discarding { finish_discard(edit disk, disk.labels.size) }

  spec records = disk.records
  finished = disk.finished(:label)
  var labels = List<Label>(), damaged = Set<Label>()
  for slot in 0..max(disk.records.size, disk.labels.size) {
    invariant labels.size == slot and disk.records == records
    invariant disk.tears.is_empty() or not (old disk).tears.is_empty()
    invariant every later in slot..max(disk.labels.size, (old disk).labels.size) {
      disk.labels.get(later) == (old disk).labels.get(later)
    }

    invariant every done, label in labels { saved_label(disk, done) == label }
    invariant every done, label in labels {
      saved_label(old disk, done) == label or read_entry(old disk, label) is not none
    }

    index = slot + 1
    label_block = if slot < finished { disk.labels.get(slot) } else { none }
    match diagnose(index, disk.records.get(slot), label_block) {
      :intact(label) => labels.push(label)
      :damaged(label) => {
        labels.push(label)
        damaged.add(label)
        events.push(:damaged_record(label))
      }
      :unlabeled(label) => {
        proof label_reads_back(label)
        mend(edit disk, :label, slot, block.seal(label), :rebuilt_label(label), edit events)
        labels.push(label)
      }
      :interrupted => {
        if slot < disk.labels.size { disk.truncate(:label, slot) }
        erase(edit disk, :record, slot, :interrupted_write(index), edit events)
        break
      }
      :unidentified => fail Unidentified { index }
    }
  }

  Log { labels, damaged }
}

// Which entry a slot holds, if its label or its record can tell.
pub fn identify(disk: Disk, slot: Int) -> Label? {
  claim if result is some(label) {
    label.index == slot + 1
      and (saved_label(disk, slot) == label or read_entry(disk, label) is not none)
  }

  claim if result is none {
    saved_label(disk, slot) is none
      and every label: Label { label.index != slot + 1 or read_entry(disk, label) is none }
  }

  if saved_label(disk, slot) is some(label) { return label }
  record = try disk.records.get(slot)
  label_of_record(slot + 1, record)
}

// A slot whose label was never finished holds no entry to identify.
pub fn is_unidentified(disk: Disk, slot: Int) -> Bool {
  0 <= slot < disk.finished(:label) and identify(disk, slot) is none
}

pub fn Log.size(self) -> Size { @labels.size }

pub fn Log.last(self) -> Label? { @labels.last() }

// A log holds an entry even when its copy of the record is damaged.
pub fn Log.holds(self, label: Label) -> Bool {
  claim result == @labels.has(label)

  @labels.get(label.index - 1) == label
}

// Whether this log begins with the one that has this last entry, or none if it's empty.
pub fn Log.reaches(self, last: Label?) -> Bool {
  if last is some(label) { @holds(label) } else { true }
}

spec fn keeps_slots_before(was: Disk, now: Disk, end: Int) -> Bool {
  every slot in 0..end {
    now.records.get(slot) == was.records.get(slot) and now.labels.get(slot) == was.labels.get(slot)
  }
}

pub fn Log.append(edit self, edit disk: Disk, entry: Entry) {
  require entry.index == @labels.size + 1
  claim @labels == if succeeds { old @labels + [entry.label()] } else { old @labels }
  claim keeps_slots_before(old disk, disk, (old @labels).size)
  claim if succeeds {
    read_entry(disk, entry.label()) == entry
      and saved_label(disk, (old @labels).size) == entry.label()
  }

  // No byte of the label lands until the record is whole, or a tear could pass for damage.
  claim disk.labels == (old disk).labels or read_entry(disk, entry.label()) == entry

  label = entry.label()
  proof entry_reads_back(entry)
  proof label_reads_back(label)
  disk.write(:record, @labels.size, block.seal(entry))
  disk.write(:label, @labels.size, block.seal(label))  // This has to come second.
  @labels.push(label)
}

// Returns the entry that this label names, or none if the disk has no intact copy of it.
pub fn read_entry(disk: Disk, label: Label) -> Entry? {
  claim if result is some(entry) { entry.label() == label }

  entry = try block.unseal<Entry>(try disk.records.get(label.index - 1))
  if entry.label() == label { entry } else { none }
}

// Reads an entry that the log holds, and remembers whether it's damaged.
pub fn Log.fetch(edit self, disk: Disk, label: Label, edit events: List<Event>) -> Entry? {
  require @holds(label)
  claim result == read_entry(disk, label)
  claim @damaged.has(label) == (result is none)

  entry = read_entry(disk, label)
  if entry is not none {
    _ = @damaged.swap_remove(label)
  } else if not @damaged.has(label) {
    @damaged.add(label)
    events.push(:damaged_record(label))
  }

  entry
}

// Checks one slot of a running machine, which can rewrite a bad label from memory.
pub fn Log.scrub(edit self, edit disk: Disk, slot: Size, edit events: List<Event>) {
  claim @labels == old @labels and disk.records == (old disk).records
  claim every other in 0..(old disk).labels.size {
    other == slot or disk.labels.get(other) == (old disk).labels.get(other)
  }

  claim if succeeds { saved_label(disk, slot) == @labels[slot] }

  label = @labels[slot]
  proof label_reads_back(label)
  _ = @fetch(disk, label, edit events)
  if block.unseal<Label>(disk.labels[slot]) != label {
    mend(edit disk, :label, slot, block.seal(label), :rebuilt_label(label), edit events)
  }
}

// What this machine says when a leader asks about an entry.
pub fn Log.answer(edit self, disk: Disk, label: Label, edit events: List<Event>) -> Answer {
  // No damage to the disk can make a machine deny an entry that it has.
  claim (result is :lacks) == not (old @labels).has(label)
  claim if result is :intact(entry) { entry.label() == label and read_entry(disk, label) == entry }
  claim if result is :damaged { read_entry(disk, label) is none }
  claim result is not :silent

  if not @holds(label) { return :lacks }
  if @fetch(disk, label, edit events) is some(entry) { :intact(entry) } else { :damaged }
}

// Replaces a damaged record with a peer's copy, and adds the report once the record is whole.
pub fn Log.repair(
  edit self,
  edit disk: Disk,
  entry: Entry,
  report: Event,
  edit events: List<Event>,
) {
  // Only a record that matches the saved label is written, and never over an intact copy.
  claim if not (old @labels).has(entry.label()) or read_entry(old disk, entry.label()) is not none {
    succeeds and disk == old disk and events == old events
  }

  // A damaged copy does get repaired, and then reads back.
  claim if succeeds and @labels.has(entry.label()) and read_entry(old disk, entry.label()) is none {
    read_entry(disk, entry.label()) == entry and not @damaged.has(entry.label())
  }

  // It's reported just when the original is back, which may be in a write that loses power.
  claim if @labels.has(entry.label()) and read_entry(old disk, entry.label()) is none {
    if disk.records.get(entry.index - 1) == block.seal(entry) {
      events == old events + [report]
    } else {
      fails and events == old events
    }
  }

  claim @labels == old @labels and disk.labels == (old disk).labels
  claim every slot, record in (old disk).records {
    slot == entry.index - 1 or disk.records.get(slot) == record
  }

  label = entry.label()
  if not @holds(label) or read_entry(disk, label) is not none { return }
  proof entry_reads_back(entry)
  mend(edit disk, :record, label.index - 1, block.seal(entry), report, edit events)
  _ = @damaged.swap_remove(label)
}

// Erases the polled entry and those after it. Entries are only copied in order, so the majority
// that lacks this one lacks the later ones too.
pub fn Log.discard(edit self, edit disk: Disk, poll: Poll, edit events: List<Event>) {
  proved require majority_lacks(poll)
  claim if succeeds and (old @labels).has(poll.label) {
    events.last() is some(:discarded(_, labels))
      and @labels + labels == old @labels
      and labels.first() == poll.label
  }

  claim if fails or not (old @labels).has(poll.label) { @labels == old @labels }
  claim keeps_slots_before(old disk, disk, poll.label.index - 1)
  claim if not (old @labels).has(poll.label) { disk == old disk and events == old events }

  // However far it gets, a label that's still on the disk still has its record.
  claim every slot in 0..disk.labels.size { disk.records.get(slot) == (old disk).records.get(slot) }

  // Wherever the power fails, it leaves nothing that a restart would take for an interrupted write.
  claim if has_no_interrupted_write(old disk) and (old disk).labels.size == (old @labels).size {
    has_no_interrupted_write(disk)
  }

  // One that finishes leaves no trace of the entries, and no mark.
  claim if succeeds and (old @labels).has(poll.label) {
    max(disk.labels.size, disk.records.size) <= @labels.size and not disk.is_discarding
  }

  if not @holds(poll.label) { return }
  size = poll.label.index - 1

  // The labels go first, or a power cut would leave labels whose records look damaged. Once they're
  // gone, the discard has happened.
  disk.set_discarding(true)
  erase(edit disk, :label, size, :discarded(poll, @labels[size..]), edit events)
  finish_discard(edit disk, size)
  @damaged.retain(label => label.index <= size)
  @labels.truncate(size)
}

// Erases the records whose labels a discard has erased, if there are any. The mark is cleared last,
// so that it outlasts them however often the power fails.
fn finish_discard(edit disk: Disk, kept: Size) {
  if disk.records.size > kept { disk.truncate(:record, kept) }
  disk.set_discarding(false)
}

// A write can land even though the power fails in it, and a restart would then find nothing to
// tell. So these two add their report whenever the disk has ended up as they meant it to.
pub fn mend(
  edit disk: Disk,
  area: Area,
  slot: Size,
  whole: Block,
  take report: Event,
  edit events: List<Event>,
) {
  disk.write(area, slot, whole) catch cut {
    if disk.blocks(area).get(slot) == whole { events.push(report) }
    fail cut
  }

  events.push(report)
}

fn erase(edit disk: Disk, area: Area, kept: Size, take report: Event, edit events: List<Event>) {
  disk.truncate(area, kept) catch cut {
    if disk.blocks(area).size == kept { events.push(report) }
    fail cut
  }

  events.push(report)
}

// What's sealed reads back as it was.
pub proof fn entry_reads_back(entry: Entry) {
  claim block.unseal<Entry>(block.seal(entry)) == entry
}

pub proof fn label_reads_back(label: Label) {
  claim block.unseal<Label>(block.seal(label)) == label
}
