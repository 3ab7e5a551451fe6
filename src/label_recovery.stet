// How a halted machine gets its lost labels back. It asks about the entries that are
// `unidentified`, any other machine makes an offer, and `recover_labels` takes what it can without
// guessing.
import ./block
import ./disk { Disk }
import ./entry { Index, Label }
import ./event { Event }
import ./log { Log, identify, is_unidentified, label_reads_back, mend, saved_label }
import ./member { Member }

// The positions of the entries whose labels and records are both unreadable, in order.
pub fn unidentified(disk: Disk) -> List<Index> {
  claim every index: Index { result.has(index) == is_unidentified(disk, index - 1) }

  var indexes = List<Index>()
  for slot in 0..disk.labels.size {
    if is_unidentified(disk, slot) { indexes.push(slot + 1) }
  }

  indexes
}

// A running machine knows all its labels.
pub fn offer_from_log(own: Log, wanted: [Index]) -> List<Label> {
  excerpt(wanted, own.size(), slot => own.labels.get(slot), gaps: [])
}

// A halted machine reads them from its disk, and has listed those that it can't identify in `gaps`.
pub fn offer_from_disk(disk: Disk, gaps: [Index], wanted: [Index]) -> List<Label> {
  excerpt(wanted, disk.records.size, slot => identify(disk, slot), gaps)
}

// An offer has the machine's own labels at the wanted positions, and after each, the first that it
// has before the next of them. The asker can identify its own entry there, so it can tell whether
// they share it. If they don't, they share no later one either.
fn excerpt(
  wanted: [Index],
  size: Size,
  label_in: fn(Size) -> Label?,
  gaps: [Index],
) -> List<Label> {
  claim every label in result {
    any slot in 0..size { label_in(slot) == label }
  }

  claim if wanted.is_sorted() {
    every index in wanted {
      if index <= size and label_in(index - 1) is some(label) { result.has(label) }
    }
  }

  var labels = List<Label>()
  for at, index in wanted {
    if index > size { break }
    if label_in(index - 1) is some(label) { labels.push(label) }

    end = if wanted.get(at + 1) is some(next) { min(next - 1, size) } else { size }
    for slot in skip_gaps(gaps, index)..end {
      if label_in(slot) is some(label) {
        labels.push(label)
        break
      }
    }
  }

  labels
}

// Returns the first slot, from this one on, that isn't a gap. `gaps` has positions, in order, and
// slot 0 is position 1. A machine may have thousands of gaps in a row and be asked every few ticks,
// so going through them one by one would break rule 16. Hence the two binary searches.
fn skip_gaps(gaps: [Index], slot: Size) -> Size {
  position = slot + 1
  ahead = gaps[gaps.partition_point(gap => gap < position)..]

  // In an unbroken run from `position`, the gap at `at` is `position + at`. Once a position has
  // been missed, every later gap is higher than that. So the test holds for just the start of the
  // list.
  run_length = ahead.size.partition_point(at => ahead[at] == position + at)
  slot + run_length
}

test skip_gaps {
  [], 3              => 3
  [1, 2, 3, 5, 6], 0 => 3
  [1, 2, 3, 5, 6], 1 => 3
  [1, 2, 3, 5, 6], 3 => 3
  [1, 2, 3, 5, 6], 4 => 6
  [1, 2, 3, 5, 6], 7 => 7
}

spec fn is_in_order(labels: [Label]) -> Bool {
  every at, label in labels {
    every earlier in labels[..at] { earlier.index < label.index }
  }
}

spec fn shares_entry_after(disk: Disk, offered: [Label], index: Int) -> Bool {
  any later in offered {
    later.index > index and identify(disk, later.index - 1) == later
  }
}

// Only a lost label is written over, and only with one that's offered before a shared entry.
pub spec fn makes_no_guess(was: Disk, now: Disk, offered: [Label], has_power: Bool) -> Bool {
  every slot in 0..now.labels.size {
    now.labels.get(slot) == was.labels.get(slot)
      or (is_unidentified(was, slot) and any label in offered {
        label.index == slot + 1
          and shares_entry_after(was, offered, label.index)
          and (not has_power or saved_label(now, slot) == label)
      })
  }
}

pub spec fn takes_all_it_can(was: Disk, now: Disk, offered: [Label]) -> Bool {
  not is_in_order(offered) or every label in offered {
    if shares_entry_after(was, offered, label.index) { not is_unidentified(now, label.index - 1) }
  }
}

// Takes lost labels from those that a peer has offered, which are all from one log, in order. Two
// logs that share an entry share all those before it, and any label past that would be a guess. The
// comparison is made here, with the disk as it is now, so it doesn't matter how old the offer is.
// Returns how many it took.
pub fn recover_labels(
  edit disk: Disk,
  offered: [Label],
  source: Member,
  edit events: List<Event>,
) -> Size {
  claim disk.records == (old disk).records and disk.ballots == (old disk).ballots
  claim disk.labels.size == (old disk).labels.size
  claim makes_no_guess(old disk, disk, offered, succeeds)
  claim if succeeds { takes_all_it_can(old disk, disk, offered) }

  // What's reported is a lost label from before a shared entry, and is on the disk.
  claim (old events).is_prefix_of(events)
  claim every event in events[(old events).size..] {
    event is :recovered_label(label, _)
      and offered.has(label)
      and shares_entry_after(old disk, offered, label.index)
      and is_unidentified(old disk, label.index - 1)
      and saved_label(disk, label.index - 1) == label
  }

  shared = offered.last_where(label => identify(disk, label.index - 1) == label) else return 0
  var taken = 0
  for at, label in offered {
    invariant every done in offered[..at] {
      done.index >= shared.index or not is_unidentified(disk, done.index - 1)
    }

    slot = label.index - 1
    if label.index < shared.index and is_unidentified(disk, slot) {
      proof label_reads_back(label)
      mend(edit disk, :label, slot, block.seal(label), :recovered_label(label, source), edit events)
      taken += 1
    }
  }

  taken
}

// The harm to rule out is a label that the machine never saved there. `saved` is the log that it
// had, and `theirs` is the peer's, as it was whenever the offer was made.
pub proof fn recovered_label_is_the_original(
  disk: Disk,
  offered: [Label],
  label: Label,
  saved: [Label],
  theirs: [Label],
) {
  require every slot: Int {
    if identify(disk, slot) is some(own) { saved.get(slot) == own }
  }

  require every other in offered { theirs.get(other.index - 1) == other }
  require every slot, own in saved { theirs.get(slot) != own or saved[..slot] == theirs[..slot] }
  require offered.has(label) and shares_entry_after(disk, offered, label.index)
  claim saved.get(label.index - 1) == label
}
