# Notes

## Rules that must always hold
1. A tremor that was reported as committed is never erased or replaced, wherever the power fails.
2. An entry is discarded only when a majority definitely lacks it. A damaged copy never counts as
   lacking, and nor does silence. A machine that's refilling a new disk only counts as lacking an
   entry if it has followed a leader who lacks it too.
3. A repair restores the exact original record.
4. Damage to a saved entry is never mistaken for, or reported as, an interrupted write.
5. If every copy of a committed entry is damaged, or went with a disk that was replaced, the cluster
   stops and names it. It stops when it finds that, and no sooner. The ending names each committed
   entry that's intact on no disk exactly once, even if no leader has found it. No `STOPPED` line names
   an entry that's intact on some disk.
6. While every entry has an intact copy or can be discarded, a connected cluster recovers and goes
   on recording. There are two limits. While a machine is away, the other two may wait for its
   answer, and name the entry. And a halted machine stays halted if it can identify no later entry,
   or nobody who has its lost label shares one.
7. Each saved entry that leaves a machine's log is reported as discarded, exactly once, unless it goes
   with a disk that's replaced.
8. A recovered label is exactly the one that the machine had saved there.
9. With all three powered and connected, no machine stays halted if another can supply its label:
   that is, can identify both its own entry at that position and one of the halted machine's later
   entries.
10. A halted machine erases nothing, votes for nobody and answers no poll.
11. No tremor is committed twice, and tremors are committed in the order that they were felt,
    wherever the power fails and whatever is damaged.
12. With `--keep`, each tremor that's felt ends as exactly one of committed, kept and lost. A lost
    one was never in any log.
13. With `--keep`, nothing stays kept unless the ending has a `STOPPED` or `WAITING` line.
14. If the other two machines are running and connected, and both hold every entry intact, a machine
    with a new disk that's on and connected ends with exactly their entries.
15. A machine with a new disk doesn't stand for election or say that it lacks an entry until it holds
    every committed entry. It votes for no candidate and takes no entry until both peers have told it
    their terms.
16. However many entries are blocked or unidentified, each is still repaired, or its label recovered,
    once a machine can supply it. The work that a post at rest does in a tick has a limit, on average,
    that doesn't grow with their number.

## Other rules that a user would notice
These are the ones that neither SPEC.md nor README.md gives.

### Leaders and polls
- Damage is found at a restart, when the entry is read, or by a scrub of one entry per tick. A
  running machine rebuilds a damaged label from memory, even if the record is damaged too.
- A leader takes no tremors while it knows of damage in its own log, or of a blocked entry.
- Rule 2 covers intact entries too. Where Raft would overwrite a follower's conflicting entry, this
  waits until two machines have said that they lack it. So that follower can't take new entries
  while the machine whose answer is needed is away.
- A leader calls a new election when it discards an entry of its own. It steps down if both
  followers have an entry that it lacks, but not for one follower whose log is just longer than its
  own.
- A tremor that two machines saved may still be committed after they have lost power, even if both
  copies have since been damaged.

### Halted machines
- The `HALTS` line names the first entry that the machine can't identify. The ending names that one,
  or if it has been identified, the first that's left. An entry that's lost while the machine is
  halted has to be recovered too, and gets no `HALTS` line.
- What a machine told a leader before it halted still stands.
- It recovers each label that it can, even if another keeps it halted. A whole record with no label
  counts as a later entry. It only rebuilds later labels, or drops an interrupted write, once it can
  run again.
- It asks for a short list of labels every 5 ticks. Asking in vain changes nothing else in the run
  but the length of a `wait`.
- `off` switches it off. `on` restarts it, whether it was off or not, and it prints `HALTS` again if
  it still can't identify an entry.

### New disks
- A machine with a new disk asks both peers about their logs every 5 ticks. A restart before the
  disk is refilled keeps its entries, but needs both answers again.
- It's refilled once it holds every committed entry, and its log is as recent as each peer's was
  when that peer answered. A peer that lacks a committed entry doesn't count, and steps down if it
  leads. Nothing is printed for either.
- Until then it's listed as a follower. What it has copied counts toward a commit, and can supply a
  repair.

### The sensor
- It offers tremors to the leader of the latest term, even if that one is cut off. Without `--keep`,
  it waits up to 200 ticks for a leader who'll take a tremor, and then the tremor is refused.
- With `--keep`, each tick's offer comes after the machines have acted, so a new leader takes the
  kept tremors at the tick after its election. If it loses power or finds damage partway through,
  the rest wait for the next offer.
- A tremor counts as taken from its `takes` line on, even if none of the write lands. A full sensor
  gives up a tremor before it offers any. So if all that it keeps have been taken, the new one is
  lost, however strong it is and even if the leader would take it.
- A tremor that's taken again is a new entry. The old one is polled, discarded or named like any
  other, and what the ending says about it being committed is about that entry alone.

### Scripts
- A machine can have a tear waiting for each kind of write, and they outlast restarts. A second one
  for the same kind only changes the percentage. Erasing records counts as a record write, even at a
  restart, and erasing labels as a label write.
- `flip` always flips the same bit, so a second one undoes the first.
- `misdirect` leaves the next slot's block, or the first slot's if it hits the last. If that slot
  doesn't hold its own block intact, or there's only one, it leaves zeros. A record that it left in
  another slot doesn't count as an intact copy.
- `wait`, and the end of a run, last until any long list of polls or labels has been asked once
  more.

### What's printed
- A repair, a discard, a drop, or a rebuilt or recovered label is printed once its write has taken
  effect, even if the power fails in that write, and before the line about losing power. Repairs,
  discards and drops are counted then too. A recovered label isn't counted as a repair.
- A machine that's off or halted is listed with the entries whose labels were finished.
- The ending's lines about entries that no leader is stuck on come after any `HALTED` lines and
  before the rest, in order of position.
