# tremorlog

A remote seismic post records tremors on three machines, A, B and C, which have aging disks and
unreliable power. Each keeps a copy of the same log, so that the others can repair it. This program
simulates that post. You cut the power, damage the disks and disturb the network, and it shows how
the machines recover without erasing anything that might have been safely recorded. It prints each
repair, each safe discard, and whatever blocks recovery.

## The words that it uses
- An **entry** is one tremor at one position in the log. The first position is 1.
- A **record** is the block on a disk that holds an entry. It has a checksum, which shows whether
  it's **intact** or **damaged**.
- A **label** is a second block, which is saved after the record and apart from it. It says which
  entry belongs there, so a machine still knows what it had when the record is damaged.
- The **leader** is the machine that takes tremors from the post's **sensor**, and copies them to
  the other two, which are its **followers**. The machines elect it, as in the Raft algorithm.
- A **term** is a number that goes up with each election. A position can be used again in a later
  term, so an entry is named by both, as in "entry 2 of term 1".
- A **ballot** is a machine's note, on its disk, of the current term and whom it voted for.
- An entry is **committed** once the leader knows that two machines have saved it. From then on it
  must never be erased.
- A **poll** is the leader's question to all three machines about one entry: who has it, who lacks
  it, and whose copy is damaged.
- A machine's **peers** are the other two machines.
- A **tick** is the unit of simulated time.

## Running it
A script says what happens to the post. This one is examples/repair.txt:

    # Two of the three copies of a committed entry are damaged. The third restores them.
    elect A
    tremor 3.1
    tremor 4.7
    damage A record 2 flip
    damage B record 2 misdirect
    wait
    tremor 2.2

Build the program, and play the script:

    stet build
    tmp/main play examples/repair.txt

It prints:

         3  A leads term 1
        20  A takes tremor 1 (M3.1) as entry 1 of term 1
        25  tremor 1 (M3.1) is committed as entry 1
        40  A takes tremor 2 (M4.7) as entry 2 of term 1
        42  tremor 2 (M4.7) is committed as entry 2
        60  * A's record 2 has a bit flipped
        60  * B's record 2 is hit by a misdirected write
        61  A finds entry 2 of term 1 damaged
        62  B finds entry 2 of term 1 damaged
        67  A REPAIRS entry 2 of term 1 from C (A's copy is damaged, B's copy is damaged, C has it)
        69  B REPAIRS entry 2 of term 1 from C (A's copy is damaged, B's copy is damaged, C has it)
       262  A takes tremor 3 (M2.2) as entry 3 of term 1
       265  tremor 3 (M2.2) is committed as entry 3

    Tremors: 3 felt, 3 committed
    Entries: 2 repaired, 0 discarded, 0 interrupted writes dropped
    A: leader, 3 entries, 0 damaged
    B: follower, 3 entries, 0 damaged
    C: follower, 3 entries, 0 damaged
    Nothing blocks recovery.

The first part is the journal. Each line begins with its tick, and a `*` marks something that was
done to the post. The part after the blank line is the ending. It has the totals, the state of each
machine, and whatever blocks recovery.

The brackets hold the answers to a poll as they were given, and a disk may have changed since. An
answer of "has it" comes with the record, so a machine can even be repaired from its own earlier
answer. That happens in this storm, where A's copy is damaged just after A has answered:

    tmp/main storm --seed 356 --tremors 12 --faults 25 --keep 3

Its journal has these two lines:

       187  * A's record 6 has a bit flipped
       187  A REPAIRS entry 6 of term 5 from A (A has it, B's copy is damaged, C hasn't answered)

A storm needs no script. It makes up tremors and faults, on a network that loses packets. At its end
it brings every machine back, and it ends early if an entry has blocked the post for good.

| Option | What it does |
|-|-|
| `--seed N` | Fixes all that's left to chance, such as network delays and a storm's faults. The same seed always gives the same run. The default is 1. |
| `--tremors N` | Sets how many tremors a storm has. The default is 20. |
| `--faults N` | Sets how many times a storm tears a write, damages a disk, or cuts off a machine's power or network. The default is 15. |
| `--keep N` | Has the sensor keep up to N tremors until they're committed. See "Keeping tremors". |
| `--quiet`, `-q` | Prints only the ending, and the journal's lines that have a word in capitals, such as `REPAIRS`. |

The exit code is 0 if nothing blocks recovery. It's 1 if an entry does, a machine is still halted, a
new disk is waiting for a peer, or fewer than two machines are running and connected. It's 2 for a
bad command line or script.

## Scripts
A script has one command on each line, and `#` begins a comment. `play -` reads it from standard
input. examples/ has a repair, a torn write, a discard, a blocked post, an outage and a new disk.

| Command | What it does |
|-|-|
| `tremor 3.2` | Hands a tremor of that magnitude to the leader, and waits 20 ticks. |
| `elect A` | Has A stand for election, and waits 20 ticks. |
| `off A`, `on A` | Cuts or restores A's power. |
| `isolate A`, `rejoin A` | Cuts or restores A's network. |
| `tear A record 50` | Cuts the power 50% (the default) through A's next `record`, `label` or `ballot` write. |
| `damage A record 2 zero` | Damages entry 2's `record` or `label`. It can `zero` the block (the default), `flip` a bit, or `misdirect` another block onto it. |
| `replace A` | Throws A's disk away unread, fits an empty one, and leaves A off. |
| `network rough`, `network calm` | Starts or stops losing, repeating and holding up packets. |
| `wait`, `wait 30` | Waits until nothing more happens, or for that many ticks. |

Faults take no time, so those on neighboring lines strike together. A script ends by calming the
network and waiting. Machines that it left off or isolated stay that way.

## How it recovers
A bad record whose label was never finished is an interrupted write. Its machine never told anyone
that it had that entry, so it `DROPS` it when it restarts. If the record is whole and the label is
bad or missing, the machine `REBUILDS` the label.

A bad record with a finished label is damage. The entry may have been committed, so it keeps its
place, and the leader holds a poll. The first of these rows that fits decides what happens:

| Answers | Outcome |
|-|-|
| Two machines lack it. | It was never committed, so its machine `DISCARDS` it and the entries after it. |
| A machine has it intact. | Each machine with a damaged copy `REPAIRS` it. |
| A machine hasn't answered. | The leader `WAITS`, and keeps asking. |
| None of those is so. | The leader is `BLOCKED`. The post stops and names the entry, even if it was never reported as committed. |

In the last two cases the poll is stuck, and it stays open in case an answer changes.

An answer can cross a copy that the leader has sent, as a repair or as a new entry. So the leader
doesn't stop on a machine's answer unless it asked at least 2 ticks after it last sent that machine
the record. Until then, the machine "hasn't answered".

A leader repeats up to 8 stuck polls every 5 ticks. It repeats a longer list less often, so 1,000
are repeated every 625 ticks. It does so sooner if answers are changing, and at once for a peer that
missed them and is back. New damage doesn't wait for that.

A discard has happened, and is printed, once its entries' labels are erased. If the power fails
before that, the entries stay and are polled again. If it fails afterward, the next restart erases
their records, and says nothing about them.

### Halted machines
A machine that restarts with both a record and its label damaged can't identify that entry, so it
`HALTS`. It takes no part in elections or polls, and keeps asking its peers for the label. The other
two go on if they can.

Two logs that share an entry share all those before it. So any peer, even a halted one, can supply
the label if it can identify both its own entry there and one of the halted machine's later entries.
The halted machine then `RECOVERS` the label. Once it can identify every entry it runs again, and
those entries are ordinary damaged ones. Like a leader, it repeats a list of more than 8 less often,
but at once for a peer that's back.

If it can identify no later entry, or nobody shares one, any label would be a guess. It stays halted
and erases nothing, and the ending has a `HALTED` line. That always happens to a machine that halts
on its last entry, which then needs a new disk.

### Fitting a new disk
`replace` works on a machine that's running, off or halted. The old disk's damage and waiting tears
go with it, and so do any packets on their way to or from that machine. After `on`, the machine
refills its disk from the others, and `wait` waits for that. The old entries aren't counted as
discards, nor the new copies as repairs. Storms don't replace disks. examples/replace.txt brings
back a halted machine in this way.

The machine has forgotten its votes and its entries, and the others may be relying on both. So it's
careful until its disk is refilled:
- It votes for nobody and copies nothing until both peers have told it their terms. If one is off or
  cut off, the run ends with `WAITING: C can't refill its new disk while B is away.` If one is
  halted, cut off or not, that line ends with `while B is halted.`
- It doesn't stand for election, and never says that it lacks an entry. A poll about one of the
  leader's entries shows `C has a new disk`, which counts like a damaged copy.
- It asks the sensor which entry was committed last, and nothing else. It only follows or votes for
  a machine that has that entry, so two new disks can be refilled from the third. A term that only
  the two old disks knew of may then be used again.

A refill can hold up the post in two ways, and another new disk ends each of them:
- **It waits for a peer that stays halted.** Replace the halted machine's disk too, and switch it
  on. For `B can't refill its new disk while C is halted`, that's `replace C` and `on C`.
- **A damaged entry that was never committed stops the post,** since the old disk may have had it.
  The `STOPPED` line has `C has a new disk`, and the next says that the tremor
  `might have been committed`. Replace the disk that has the damaged copy, and switch its machine
  on. That entry is given up.

Either way, first make sure that the machine which keeps its old disk holds every committed entry
intact. `replace` isn't refused for the last copy of a committed entry, and without that copy the
post stops for good.

### What the ending names
The ending names each entry whose poll is stuck, with the answers. The line begins with `STOPPED` if
the leader is blocked, and otherwise with `WAITING`.

It also names each committed entry whose record is intact on no disk, even if no leader has found
it. No entry is named twice. If every copy was thrown away, the line says that
`every copy of entry 1 of term 1 was on a disk that has been replaced`. Otherwise it's:

    STOPPED: no intact copy of entry 1 of term 1 is left.
      It records tremor 1 (M6.8), which was committed.

A whole record is intact, whatever its label's state, even on a machine that's away. An entry that a
machine can't identify counts as a damaged copy.

No `STOPPED` line names an entry that's intact on some disk. A `BLOCKED` line in the journal only
says what the leader was told, and a second `flip`, or a packet that a rough network held up, can
mend a copy after its machine has answered. If that machine is then away, the ending has `WAITING`,
and says that it hasn't answered.

## Keeping tremors
By default the sensor offers each tremor once, so one that's refused, dropped or discarded is in no
log. With `--keep N`, for `play` or `storm`, it has room for N tremors and keeps each one until it's
committed. N is a whole number, at least 1. This script is examples/outage.txt:

    # Run this with --keep 2. A is cut off when it takes the M6.8, and then nobody leads for a while. The
    # sensor gives up the weakest tremor that nobody has taken, and B commits the others.
    elect A
    isolate A
    off B
    off C
    tremor 6.8
    off A
    tremor 1.0
    tremor 3.0
    on B
    on C
    elect B

Play it with room for two tremors:

    tmp/main play examples/outage.txt --keep 2

The post commits the tremor of magnitude 6.8, which it would otherwise have missed:

         3  A leads term 1
        20  * A is cut off from the network
        20  * B loses power
        20  * C loses power
        20  A takes tremor 1 (M6.8) as entry 1 of term 1
        40  * A loses power
        40  tremor 2 (M1.0) is kept: no leader can take it
        60  tremor 2 (M1.0) is LOST: the sensor is full
        60  tremor 3 (M3.0) is kept: no leader can take it
        80  * B is powered on
        80  * C is powered on
        86  B leads term 2
        87  B takes tremor 1 (M6.8) as entry 1 of term 2
        87  B takes tremor 3 (M3.0) as entry 2 of term 2
        94  tremor 1 (M6.8) is committed as entry 1
        94  tremor 3 (M3.0) is committed as entry 2

    Tremors: 3 felt, 2 committed, 0 kept, 1 lost
    Entries: 0 repaired, 0 discarded, 0 interrupted writes dropped
    A: off, 1 entry
    B: leader, 2 entries, 0 damaged
    C: follower, 2 entries, 0 damaged
    Nothing blocks recovery.

- The sensor never waits or refuses, so `tremor` always takes 20 ticks. When it feels a tremor, and
  at every tick, it offers what it keeps to the leader. The leader takes each that its log doesn't
  hold, oldest first. A damaged entry still holds its tremor.
- A full sensor gives up the weakest tremor that no machine has ever taken, which may be the new
  one. Of equally weak ones, the newest goes. That tremor is `LOST`.
- `wait`, and the end of a run, also wait until nothing more can be committed. Tremors only stay
  kept if the ending has a `STOPPED` or `WAITING` line. They're listed after the machines, oldest
  first, as in `Still kept: tremor 1 (M2.0)`. Neither a kept nor a lost tremor changes the exit
  code.
- The sensor isn't a machine. It has no say in a poll, and its copy repairs nothing.

## What's proved and what's tested
The proofs show that each machine, taken alone, follows its part of the rules, whatever it's sent
and whatever has happened to its disk. These are the main things that are proved:
- A machine never says that it lacks an entry just because its copy is damaged.
- A running machine only discards when it has been told that two machines lack the first entry to
  go.
- A repair only writes a record that matches the entry's label, and never writes over an intact one.
- A restart never drops a fully saved entry as an interrupted write.

Nothing is proved of the three machines together. So **it's only tested that a committed tremor is
never erased,** that the post recovers when it can, and that it stops and names the entry when it
can't. What the program prints, its exit code and its speed are only tested too. The tests play
thousands of generated runs, while an independent auditor checks the bytes on all three disks after
every step.

### The proofs in more detail
The numbers are those of the rules in NOTES.md, and whatever isn't listed here is only tested. The
proofs are about one machine with one disk, or about the sensor alone, and cover calls that don't
panic. Where they say that a step has some result, it's only tested that the machine gets to that
step. `stet prove --list-claims` prints the exact claims.

- **Commits (rule 1).** A leader counts an entry as committed only once a peer has said, in this
  term, that its log ends with that entry or a later one of the leader's. A follower only adds an
  entry right after the one that the leader sent as coming before it. Adding one touches no earlier
  entry, even if the write is torn.
- **Elections (rule 1).** A leader has its own vote and a peer's. A vote is saved before it's sent,
  and a torn save leaves the old ballot or the new one. A running machine never goes back a term,
  changes its vote within one, or lets a packet from an earlier term change its log.
- **Discards (rules 2 and 7).** A poll only credits a peer with what that peer has said in this
  term, so silence never counts as lacking. The one exception is an entry from an earlier term that
  the leader lacks. A peer whose log has matched the leader's in this term counts as lacking that
  too. If the disk matches the log when a discard begins, the discard reports just the entries whose
  labels it erased, wherever the power fails, and no restart takes them back or calls them
  interrupted writes.
- **Repairs (rule 3).** A repair changes no other record. It's reported exactly when it leaves the
  record whole, even if the power fails.
- **Restarts (rule 4).** No part of a new entry's label is written until its record is whole. A
  restart that finishes marks just the entries whose records are bad as damaged. A machine only
  halts when a record and its label are both unreadable.
- **Stopping (rules 5 and 6).** A poll's outcome is "blocked" exactly when all three have answered,
  a copy is damaged, none is intact, and no two lack it. Going by the times that it has noted, a
  leader never reports that on an answer that may have crossed a copy. Once a poll has had its short
  wait for answers, one peer's intact copy repairs the leader's, even if the other peer is silent.
- **Halted machines (rules 8 and 10).** A halted machine erases nothing, sends no vote and answers
  no poll. It only takes a label that's offered along with a later entry of its own. That's the
  label that it had saved, provided that logs which share an entry share those before it, and that
  what it can still identify is what it saved.
- **The sensor (rules 11 and 12).** Going by what it's told was taken and committed, it keeps at
  most N tremors, and each that it felt is exactly one of committed, kept and lost. It only gives
  one up when it's full, and that's the weakest that was never taken, and of equals the newest.
- **New disks (rule 15).** While a machine is refilling, it doesn't stand, lead or say that it lacks
  an entry. It takes no entry and grants no new vote until both peers have given their terms. A
  running machine only stops refilling once it holds the entry that the sensor says was committed
  last. That a restart never cuts a refill short is only tested.
- **Long lists (rule 16).** The timer for a list of stuck polls or lost labels is due once it has
  had a turn for each 8 items. That the machines go by that timer is only tested.

With `--keep`, two more rules aren't proved, but are checked whenever a tremor is taken or
committed. A lost tremor is never taken, and none is committed twice or out of order.

### What's assumed
- Damage and tears never produce a matching checksum, which is a CRC-32, except by copying a block
  that was meant for another position. Two entries with the same position and term never share one.
- A block never goes back to what it held before a later write. A machine couldn't tell, and a
  committed tremor could be erased. It's tested that the simulator's faults never do this.
- Damage never changes how many blocks a disk has, and spares the ballot, which can only be torn. A
  disk also has one bit to mark a discard that's under way, and one to mark it as new. Those are
  never torn or damaged.
- No packet to or from a machine outlasts its disk.

## Finding your way in the code
| Where | What's there |
|-|-|
| src/log.stet, src/disk.stet | One machine's log, and the simulated disk under it |
| src/node.stet and its parts | A running machine's elections, copying, polls and refills |
| src/poll.stet | What follows from a poll's answers |
| src/halted.stet, src/label_recovery.stet | A halted machine, and how it gets its labels back |
| src/cluster.stet, src/sensor.stet, src/network.stet | The simulated post |
| src/script.stet, src/storm.stet | The two commands |
| src/report.stet, src/ending.stet | The words of the journal and the ending |
| src/audit.tests, src/disk_audit.tests, src/ledger.tests | The auditor, which is kept independent of the code that it checks |
| src/runs/ | Tests of the whole program, with a file for each subject |
| test/run.sh | Tests of the built program on long logs |

A change has to pass `stet prove --thorough` and `stet test --thorough --scripts`.
