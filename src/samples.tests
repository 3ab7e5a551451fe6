// Values that several modules' tests use.
import ./entry { Entry, Index, Term, Tremor }

pub fn sample_entry(index: Index, term: Term = 1) -> Entry {
  Entry { index, term, tremor: Tremor { number: index, magnitude: 2.5 } }
}
