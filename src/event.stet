// What a machine has to tell whoever is watching. No rule depends on these.
import ./entry { Index, Label, Term }

pub type Event =
  | interrupted_write(Index)
  | damaged_record(Label)
  | rebuilt_label(Label)
  | elected(Term)
