# Two of the three copies of a committed entry are damaged. The third restores them.
elect A
tremor 3.1
tremor 4.7
damage A record 2 flip
damage B record 2 misdirect
wait
tremor 2.2
