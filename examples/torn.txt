# Two machines restart with a bad last record. B's write was interrupted, so B drops it and copies
# the entry again. C's was saved and damaged later, so C keeps its place and has it repaired.
elect A
tremor 3.1
tear B record
tremor 4.7
off C
damage C record 2
on B
on C
