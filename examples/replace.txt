# C loses its last entry and that entry's label, so no peer can bring it back. It gets a new disk.
elect A
tremor 1.0
tremor 2.0
tremor 3.0
off C
damage C record 3
damage C label 3
on C
wait
replace C
on C
wait
elect A
tremor 4.0
