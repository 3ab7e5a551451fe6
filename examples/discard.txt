# A saves a tremor that reaches nobody, and its copy is damaged. B lacks it, but C is off and might
# have it, so A has to wait. Once C says that it lacks it too, it's safe to discard.
elect A
tremor 3.1
off B
off C
tremor 4.7
damage A record 2
on B
wait
on C
wait
tremor 2.2
