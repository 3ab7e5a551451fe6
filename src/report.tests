import ./disk { Tear }
import ./samples { sample_entry }

const sample = sample_entry(3, term: 2)
const label = sample.label()
const tear = Tear { area: :label, landed: 30 }
const shared_by_peers = Poll { label, answers: [:lacks, :intact(sample), :intact(sample)] }

// What's printed after the tick, and whether a quiet run prints it too. The tests in runs/ have the
// lines for repairs, discards and the entries that block recovery.
fn printed(happening: Happening) -> (Text, Bool) {
  text = journal_line(JournalLine { tick: 12, happening }).strip_prefix("    12  ")
  (text else panic("the tick comes first"), is_printed_when_quiet(happening))
}

test printed {
  :event(:a, :rebuilt_label(label))                 => ("A REBUILDS the label of entry 3 of term 2", true)
  :event(:a, :recovered_label(label, :c))           => ("A RECOVERS the label of entry 3 of term 2 from C", true)
  :event(:b, :damaged_record(label))                => ("B finds entry 3 of term 2 damaged", false)
  :event(:c, :elected(4))                           => ("C leads term 4", false)
  :event(:a, :resigned(shared_by_peers))            => ("A steps down for entry 3 of term 2 (A lacks it, B has it, C has it)", false)
  :handed_over(:a, label, sample.tremor)            => ("A takes tremor 3 (M2.5) as entry 3 of term 2", false)
  :committed(label, sample.tremor)                  => ("tremor 3 (M2.5) is committed as entry 3", false)
  :refused(sample.tremor)                           => ("tremor 3 (M2.5) is refused: no leader can take it", false)
  :kept(sample.tremor)                              => ("tremor 3 (M2.5) is kept: no leader can take it", false)
  :lost(sample.tremor)                              => ("tremor 3 (M2.5) is LOST: the sensor is full", true)
  :torn(:b, tear)                                   => ("* B loses power 30% through a label write", false)
  :changed(:tear(:b, tear))                         => ("* B's next label write will be torn", false)
  :changed(:power_off(:a))                          => ("* A loses power", false)
  :changed(:power_on(:a))                           => ("* A is powered on", false)
  :changed(:isolate(:c))                            => ("* C is cut off from the network", false)
  :changed(:rejoin(:c))                             => ("* C is back on the network", false)
  :changed(:weather(:rough))                        => ("* the network turns rough", false)
  :changed(:damage(:a, :record, 2, :zeroed))        => ("* A's record 2 is zeroed", false)
  :changed(:damage(:b, :label, 1, :flipped_bit(9))) => ("* B's label 1 has a bit flipped", false)
  :changed(:damage(:c, :record, 3, :misdirected))   => ("* C's record 3 is hit by a misdirected write", false)
}
