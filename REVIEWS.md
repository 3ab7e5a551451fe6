# Reviews

## 2027-01-07, at 29dd2bb
I found one bug, which is slowness. I found no wrong answer, panic or hang, and no committed entry
was ever discarded.

### What I tried
- About 300,000 random scripts with every command, on both networks, with and without `--keep`. They
  included disks replaced one, two and three at a time, and in the middle of a refill. A checker read
  only the output: commits are in order and never discarded, and a run that exits with 0 has one
  leader, and just the committed entries, undamaged, on each connected machine.
- After 47,000 of those, a further new disk, which then had to supply a repair and lead.
- 6,000 storms, for panics and hangs alone.
- Logs of 10,000 entries. A refill took under 2 s: on a rough network, while tremors went on, and from
  a peer whose every record was damaged.
- Odd scripts: empty, a byte order mark, CRLF, lower case, extreme magnitudes, missing and extra words,
  and a folder or a missing file as the script.

### Bug 1: a stopped post takes minutes to refuse tremors
Input, with 1,000 entries damaged on all three machines, as in test/run.sh, and then 3,000 tremors:

    {
      echo 'elect A'
      seq 1000 | sed 's/.*/tremor 2.0/'
      for m in A B C; do seq 1000 | sed "s/^/damage $m record /"; done
      echo wait
      seq 3000 | sed 's/.*/tremor 2.0/'
    } > script
    tmp/main play --quiet script

**Right answer:** the ending, in seconds. The post has already stopped and named every entry, so
each of those tremors is only refused. Without the last 3,000 lines the run takes 0.8 s, and prints
the same but for the number felt.

**What it did:** it printed nothing for 2 min 49 s, and then the right output. The time goes with the
blocked entries times the tremors. For 10,000 tremors, it's 2 s with 1 such entry, 8 s with 10, and
79 s with 100. With no further tremors, 10,000 blocked entries take 27 s.

### For the owner to decide
NOTES.md or README.md allows each of these, but each could hurt a user. In the scripts, `;` stands
for a new line.

1. **Should a new disk let an entry that was never committed stop the post?** Play `elect A; tremor
   1.0; replace C; isolate A; tremor 2.0; damage A record 2; on C; rejoin A; wait; tremor 3.0`. It ends
   with `STOPPED` for entry 2 and refuses tremor 3, though all three machines are connected and hold
   the one committed entry intact. The reason in NOTES.md is that the old disk may have had entry 2,
   but here that disk was gone before the tremor was felt. With `off C` for `replace C`, the entry is
   discarded and recording goes on. Adding `replace A; on A` before tremor 3 also frees the post,
   but nothing tells the user so.
2. **Should a new disk wait for a peer that's halted for good?** Play `elect A; tremor 1.0; off C;
   damage C record 1; damage C label 1; on C; replace B; on B; tremor 2.0`. A is running with every
   entry intact, but B copies nothing, and nothing is committed until C gets a new disk too. The
   ending says that C "is away", though it's powered and connected. A peer that's off holds things up
   in the same way, even one whose own disk is new and empty.
3. **Should `replace` throw away the last copy of a committed entry without a warning?** This is also
   open in NOTES.md. Play `elect A; off C; tremor 6.8; replace A; replace B; on A; on B; on C`. The M6.8
   is gone, which only the ending says. Nothing can make the post record again, not even three new
   disks.
