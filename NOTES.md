# Notes

## Open questions about the spec
- **Should the machines survive a disk that goes back to earlier contents, or damages the saved term,
  vote or discard mark?** Today they assume that it doesn't, and the simulator makes no such fault.
  A slot that went back could get a committed tremor erased. Catching that would take a record of
  each discard, on storage that never goes back.
- **Should a leader step down for a follower whose log is just longer than its own?** Today, if the
  third machine is away, it waits to discard the extra entries, and nothing is committed, despite
  rule 6. Electing the follower would keep them and go on. With `--seed 9`, play `elect B`, `off A`,
  `off C`, `tremor 1`, `off B`, `on A`, `on C`, `wait 30`, `off C`, `on B`.
- **Should a halted machine be restored from its peers?** Today it never is. So two machines that halt
  on different entries stop the cluster for good, despite rule 6, though every entry has two intact
  copies.
- **Should a cluster stop sooner when every copy of an old entry is damaged?** Today it goes on
  committing until a scrub gets there, which can take a tick for each entry in the log.

## Rules that must always hold
1. A tremor that was reported as committed is never erased or replaced, wherever the power fails.
2. An entry is discarded only when a majority definitely lacks it. A damaged copy never counts as
   lacking, and nor does silence.
3. A repair restores the exact original record.
4. Damage to a saved entry is never mistaken for, or reported as, an interrupted write.
5. If every copy of a committed entry is damaged, the cluster stops and names it.
6. While every entry has an intact copy or can be discarded, a connected cluster recovers and goes
   on recording.
7. Each saved entry that leaves a machine's log is reported as discarded, exactly once.

## Other rules that a user would notice
- The rule for discards covers intact entries too. Where Raft would overwrite a follower's
  conflicting entry, this waits until two machines have said that they lack it. So a follower with
  such an entry can't take new ones while the machine whose answer is needed is away.
- An interrupted write isn't an entry. Its machine never told anyone that it had it, and drops it
  without a poll.
- A machine that restarts with both an entry and its label damaged halts, and names the position. It
  answers nothing, so it never counts as lacking. The other two go on if they can.
- A discard has happened once its entries' labels are erased. It's printed at that tick, before any
  line about losing power, and counted even if the machine never comes back. No restart prints or
  counts anything for those entries, or takes one back, even an intact one.
- If the power fails before a discard's labels are erased, the entries stay and are polled again.
- A later entry at a discarded one's position is an ordinary one: dropped if its write was
  interrupted, and repaired if it's damaged.
- A restart erases any records that a discard left behind. That's a record write, and can be torn.
- A tremor is committed once the leader knows that two machines have saved it. One that loses power
  in the meantime may still be committed later.
- The sensor offers each tremor once, to the leader of the latest term, even if that one is cut off.
  It waits up to 200 ticks for a leader who'll take it, and then the tremor is refused. A tremor that
  was refused, dropped or discarded isn't offered again.
- A leader takes no tremors while it knows of damage in its own log, or of a blocked entry.
- Damage is found at a restart, when the entry is read, or by a scrub of one entry per tick. Until
  then the cluster goes on recording.
- An entry with two damaged copies and no intact one blocks recovery, even if the sensor was never
  told that it was committed.
- A damaged or torn label is rebuilt from its record, or from memory if the machine is running. A
  whole record with no label is kept.
- A repair, a drop or a rebuilt label is printed once its write has taken effect, even if the power
  fails in that write. Repairs and drops are counted then too.
- A machine that's off or halted is listed with the entries whose labels were finished.
- A leader calls a new election when it discards an entry of its own, and steps down if both
  followers have an entry that it lacks.
- A halted machine tries again each time that it's powered on. Nothing restores it.
- A script ends by calming the network and waiting. Machines that it left off or isolated stay so.
  A storm ends by bringing them all back, and ends early if the cluster is blocked for good.
- A machine can have a tear waiting for each kind of write, and they outlast restarts. A second one
  for the same kind only changes the percentage.
- `flip` always flips the same bit, so a second one undoes the first.
- `misdirect` leaves the next slot's block, or the first slot's if it hits the last. If that slot
  doesn't hold its own block intact, or there's only one, it leaves zeros.
