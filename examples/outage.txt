# Run this with --keep 2. A is cut off when it takes the M6.8, and then nobody leads for a while. The
# sensor gives up the weakest tremor that nobody has taken, and B commits the others.
elect A
isolate A
off B
off C
tremor 6.8
off A
tremor 1.0
tremor 3.0
on B
on C
elect B
