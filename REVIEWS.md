# Reviews

## 2027-01-07, at 29dd2bb
I found one bug, which is slowness. I found no wrong answer, panic or hang, and no committed entry
was ever discarded.

### What I tried
- About 300,000 random scripts with every command, on both networks, with and without `--keep`. They
  included disks replaced one, two and three at a time, and in the middle of a refill. A checker read
  only the output: commits are in order and never discarded, and a run that exits with 0 has one
  leader, and just the committed entries, undamaged, on each connected machine.
- After 47,000 of those, a further new disk, which then had to supply a repair and lead.
- 6,000 storms, for panics and hangs alone.
- Logs of 10,000 entries. A refill took under 2 s: on a rough network, while tremors went on, and from
  a peer whose every record was damaged.
- Odd scripts: empty, a byte order mark, CRLF, lower case, extreme magnitudes, missing and extra words,
  and a folder or a missing file as the script.

### Bug 1: a stopped post takes minutes to refuse tremors
Input, with 1,000 entries damaged on all three machines, as in test/run.sh, and then 3,000 tremors:

    {
      echo 'elect A'
      seq 1000 | sed 's/.*/tremor 2.0/'
      for m in A B C; do seq 1000 | sed "s/^/damage $m record /"; done
      echo wait
      seq 3000 | sed 's/.*/tremor 2.0/'
    } > script
    tmp/main play --quiet script

**Right answer:** the ending, in seconds. The post has already stopped and named every entry, so
each of those tremors is only refused. Without the last 3,000 lines the run takes 0.8 s, and prints
the same but for the number felt.

**What it did:** it printed nothing for 2 min 49 s, and then the right output. The time goes with the
blocked entries times the tremors. For 10,000 tremors, it's 2 s with 1 such entry, 8 s with 10, and
79 s with 100. With no further tremors, 10,000 blocked entries take 27 s.

### For the owner to decide
NOTES.md or README.md allows each of these, but each could hurt a user. In the scripts, `;` stands
for a new line.

1. **Should a new disk let an entry that was never committed stop the post?** Play `elect A; tremor
   1.0; replace C; isolate A; tremor 2.0; damage A record 2; on C; rejoin A; wait; tremor 3.0`. It ends
   with `STOPPED` for entry 2 and refuses tremor 3, though all three machines are connected and hold
   the one committed entry intact. The reason in NOTES.md is that the old disk may have had entry 2,
   but here that disk was gone before the tremor was felt. With `off C` for `replace C`, the entry is
   discarded and recording goes on. Adding `replace A; on A` before tremor 3 also frees the post,
   but nothing tells the user so.
2. **Should a new disk wait for a peer that's halted for good?** Play `elect A; tremor 1.0; off C;
   damage C record 1; damage C label 1; on C; replace B; on B; tremor 2.0`. A is running with every
   entry intact, but B copies nothing, and nothing is committed until C gets a new disk too. The
   ending says that C "is away", though it's powered and connected. A peer that's off holds things up
   in the same way, even one whose own disk is new and empty.
3. **Should `replace` throw away the last copy of a committed entry without a warning?** This is also
   open in NOTES.md. Play `elect A; off C; tremor 6.8; replace A; replace B; on A; on B; on C`. The M6.8
   is gone, which only the ending says. Nothing can make the post record again, not even three new
   disks.

## 2027-01-07, second review, at 4e9045d
I found two bugs in what the ending says, and one more slow case. I found no panic or hang, and no
committed entry was ever discarded. The code hasn't changed since the first review, so its bug and its
questions are still open. The bugs are numbered on from there, and `;` stands for a new line.

### What I tried
The first review checked the runs that exit with 0, so I looked at those that exit with 1.
- About 244,000 random scripts, with the ending compared with the machines' lines and with the same
  run after a longer wait. Some had faults on the disk of just one machine, and had to recover. In
  100,000 of them, which were heavy in damage, each run that stopped on an entry was run again with
  every machine brought back. All but 8 of those 12,767 stayed stopped.
- Faults at each tick around a repair, and damage or a halt together with two replaced disks.
- The output of 30,000 storms: the totals, the order of commits, each kept tremor's fate, and that one
  only ends early if it's blocked. Also storms of up to 100,000 tremors and 100,000 faults.
- Long logs: a refill and a discard of 100,000 entries on a rough network, 30,000 repairs, two halted
  machines, and a cut-off leader with damage. Each took under 5 s.
- The command line, the largest numbers, negative magnitudes, a full output device, and a storm's
  output as a script.

### Bug 2: the ending says that every copy is damaged, though one is intact
Input, with the default seed:

    elect A; tremor 6.8; wait 5; damage B record 1; wait 15; isolate B; damage A record 1;
    damage C record 1

**Right answer:** `WAITING: entry 1 of term 1 can't be repaired or discarded yet`, with `B hasn't
answered`. B's copy was repaired before B was cut off, so the M6.8 is safe. That's what it prints with
`wait 30` for `wait 15`, which leaves the same copies intact. SPEC.md and rule 5 only call for a stop
when every copy is damaged.

**What it did,** with `--quiet`, and the same after a further `wait 100000`:

        58  B REPAIRS entry 1 of term 1 from A (A has it, B's copy is damaged, C has it)
        61  A is BLOCKED by entry 1 of term 1 (A's copy is damaged, B's copy is damaged, C's copy is damaged)
    ...
    B: cut off, 1 entry, 0 damaged
    C: follower, 1 entry, 1 damaged
    STOPPED: every copy of entry 1 of term 1 is damaged (A's copy is damaged, B's copy is damaged, C's copy is damaged).
      It records tremor 1 (M6.8), which was committed.

Adding `wait; rejoin B` repairs everything. But a user who believes the ending and adds `replace B`
destroys the last good copy. It's the same with `off B`, and then B's line doesn't show `0 damaged`
either. It's rare, since the faults have to come soon after the repair. README.md lists "that an answer
is still true when it's acted on" as only tested, and here it isn't true.

### Bug 3: once two disks are replaced, a committed entry with no good copy can go unnamed
**Right answer,** for both inputs: a `STOPPED` line for the M6.8. Rule 5 says that the cluster names a
committed entry if every copy "is damaged, or went with a disk that was replaced".

1. One entry is gone, and an earlier one has only a damaged copy left:

       elect A; tremor 6.8; off C; tremor 2.0; damage C record 1; replace A; replace B; on A; on B; on C

   **What it did:** the ending names entry 2 (M2.0) alone, however long it waits, so the M6.8 seems to
   have survived. All three machines are running and connected, and C has found the damage. With
   `--quiet`, the only hint is C's `1 damaged`. Without `off C; tremor 2.0`, entry 1 is named.
2. The entry is gone, and a machine that never had it halts on another entry at the same position:

       elect A; isolate A; tremor 1.0; elect B; tremor 6.8; off A; damage A record 1; damage A label 1;
       replace B; replace C; rejoin A; on A; on B; on C

   **What it did:** the ending has `HALTED` for A, two `WAITING` lines for the new disks, and no
   `STOPPED` line. README.md says that there is one whenever "a script throws away the last copy of a
   committed entry". Without `damage A label 1`, there is.

### Bug 4: a machine that has halted on many entries makes a long wait take minutes
Input, in which C's whole disk fails and the other two are healthy:

    {
      echo 'elect A'
      seq 10000 | sed 's/.*/tremor 2.0/'
      echo 'off C'
      for area in record label; do seq 10000 | sed "s/^/damage C $area /"; done
      printf '%s\n' 'on C' 'wait 1000000'
    } > script
    tmp/main play --quiet script

**Right answer:** the ending, in seconds, since nothing changes during the wait. If C loses only its
last entry, as in test/run.sh, the same wait takes 0.9 s.

**What it did:** it took 2 min 15 s, and then printed the right output. With 10,000 more tremors in
place of the wait, it takes 22 s. Unlike in bug 1, no entry is blocked, and the post goes on recording.

### For the owner to decide
4. **Should a tremor be reported as committed after the leader has found every copy damaged?** With
   `--keep 5`, play `elect A; off C; tear B label 100; tremor 6.8; off A; damage A record 1; damage B
   record 1; on A; on B; on C`. B is `BLOCKED` by entry 1 at tick 109, and at 110 `tremor 1 (M6.8) is
   committed`. The sensor then lets go of the only good copy, and the totals say `1 committed, 0 kept,
   0 lost`. NOTES.md allows it, since two machines had saved the entry, and the ending does name it.

## Since those reviews
Bugs 1 to 4 have been fixed. The owner settled all four questions as the program has them, and NOTES.md
and README.md give the rules.
