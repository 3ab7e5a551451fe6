# A and B commit a tremor while C is off, and both their copies are damaged. C lacks it, but that's
# one machine and not a majority. The cluster stops, and names the entry.
elect A
tremor 3.1
off C
tremor 4.7
damage A record 2
damage B record 2
on C
wait
tremor 2.2
