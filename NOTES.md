# Notes

## Open questions about the spec
- **Does the rule for discards cover intact entries too?** I took it to cover every entry. So where
  Raft would overwrite a follower's conflicting entry, this waits until two machines have said that
  they lack it. The price is that a follower with such an entry can't take new ones while the
  machine whose answer is needed is away.
- **Is an interrupted write an entry?** I took it not to be. Its label was never finished, so its
  machine never told anyone that it had it, and drops it without asking.
- **What if a machine restarts with both an entry and its label damaged?** It can't tell which
  entry it had, so it halts and names the position. It answers nothing, so it never counts as
  lacking. The other two go on if they can.
- **Should a discard that loses power still be printed?** Today it isn't. If the labels were erased
  and the records weren't, the restart takes back the intact records, to be polled again. At the
  first damaged one, it drops the rest and prints that as one interrupted write. That's safe, since a
  majority lacked them, but it isn't what rule 4 says. Telling the two apart would take a mark on
  the disk.

## Rules that must always hold
1. A tremor that was reported as committed is never erased or replaced.
2. An entry is discarded only when a majority definitely lacks it. A damaged copy never counts as
   lacking, and nor does silence.
3. A repair restores the exact original record.
4. Damage to a saved entry is never mistaken for an interrupted write.
5. If every copy of a committed entry is damaged, the cluster stops and names it.
6. While every entry has an intact copy or can be discarded, a connected cluster recovers and goes
   on recording.

## Other rules that a user would notice
- A tremor is committed once the leader knows that two machines have saved it. One that loses power
  in the meantime may still be committed later.
- The sensor offers each tremor once, to the leader of the latest term, even if that one is cut off.
  It waits up to 200 ticks for a leader who'll take it, and then the tremor is refused. A tremor that
  was refused, dropped or discarded isn't offered again.
- A leader takes no tremors while it knows of damage in its own log, or of a blocked entry.
- Damage is found at a restart, when the entry is read, or by a scrub of one entry per tick. Until
  then the cluster goes on recording.
- An entry with two damaged copies and no intact one blocks recovery, even if the sensor was never
  told that it was committed.
- A damaged or torn label is rebuilt from its record, or from memory if the machine is running. A
  whole record with no label is kept.
- A repair or a drop in which the power fails isn't printed or counted, even if its write landed.
- A machine that's off or halted is listed with the entries whose labels were finished.
- A leader calls a new election when it discards an entry of its own, and steps down if both
  followers have an entry that it lacks.
- A halted machine tries again each time that it's powered on. Nothing restores it.
- A script ends by calming the network and waiting. Machines that it left off or isolated stay so.
  A storm ends by bringing them all back, and ends early if the cluster is blocked for good.
- `flip` always flips the same bit, so a second one undoes the first.
