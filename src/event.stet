// What a machine has to tell whoever is watching. No rule depends on these.
import ./entry { Index, Label, Term }
import ./member { Member }
import ./poll { Poll }

pub type Event =
  | interrupted_write(Index)
  | damaged_record(Label)
  | rebuilt_label(Label)
  | recovered_label(Label, source: Member)
  | elected(Term)
  | repaired(Poll, source: Member)
  | discarded(Poll, labels: List<Label>)
  | stuck(Poll)
  | resigned(Poll)
