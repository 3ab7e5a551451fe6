# tremorlog

Simulates three machines, A, B and C, that keep a replicated log of tremors on failing disks. It
tears their writes, damages their saved entries and disturbs their network. It prints the repairs,
the safe discards, and any entries that block recovery.

    stet build
    tmp/main play examples/discard.txt --quiet
    tmp/main storm --seed 2 --tremors 50 --faults 40

`play` runs a script, and `storm` makes up tremors and faults from a seed. Without `--quiet`, they
also print each tremor and election, and each fault after a `*`. The first run above prints:

        93  A WAITS to decide on entry 2 of term 1 (A's copy is damaged, B lacks it, C hasn't answered)
       273  A DISCARDS entry 2 of term 1 (A's copy is damaged, B lacks it, C lacks it)

    Tremors: 3 felt, 2 committed
    Entries: 0 repaired, 1 discarded, 0 interrupted writes dropped
    A: leader, 2 entries, 0 damaged
    B: follower, 2 entries, 0 damaged
    C: follower, 2 entries, 0 damaged
    Nothing blocks recovery.

The numbers on the left are ticks. The exit code is 0 if nothing blocks recovery, 1 if an entry
does, a machine is still halted, a new disk is waiting for a peer or there's no majority, and 2 for a
bad command line or script.

## Scripts
A script has one command on each line, and `#` begins a comment. `play -` reads standard input.
examples/ has a repair, a torn write, a discard, a blocked cluster, an outage and a new disk.

| Command | What it does |
|-|-|
| `tremor 3.2` | Hands a tremor of that magnitude to the leader, and waits 20 ticks |
| `elect A` | Has A stand for election, and waits 20 ticks |
| `off A`, `on A` | Cuts or restores A's power |
| `isolate A`, `rejoin A` | Cuts or restores A's network |
| `tear A record 50` | Cuts the power 50% (the default) through A's next `record`, `label` or `ballot` write |
| `damage A record 2 zero` | Damages entry 2's `record` or `label`, by `zero` (the default), `flip` or `misdirect` |
| `replace A` | Throws A's disk away unread, fits an empty one, and leaves A off |
| `network rough`, `network calm` | Starts or stops losing, repeating and holding up packets |
| `wait`, `wait 30` | Waits until nothing more happens, or for that many ticks |

Faults take no time, so those on neighboring lines strike together.

## Fitting a new disk
`replace` works on a machine that's running, off or halted. The old disk's damage and waiting tears go
with it. After `on`, the machine gets its log from the others, and `wait` waits for that. The old
entries aren't counted as discards, nor the new copies as repairs. Storms don't replace disks.

    tmp/main play examples/replace.txt

That brings back a machine that has halted on its last entry. The run ends:

        80  C HALTS: entry 3 and its label are both damaged
       183  * C gets a new disk
       183  * C is powered on
       389  A leads term 2
       406  A takes tremor 4 (M4.0) as entry 4 of term 2
       410  tremor 4 (M4.0) is committed as entry 4

    Tremors: 4 felt, 4 committed
    Entries: 0 repaired, 0 discarded, 0 interrupted writes dropped
    A: leader, 4 entries, 0 damaged
    B: follower, 4 entries, 0 damaged
    C: follower, 4 entries, 0 damaged
    Nothing blocks recovery.

The machine has forgotten its votes and its entries, and the others may be relying on both. So until
its disk is refilled (src/refill.stet):
- It votes for nobody and copies nothing until both peers have told it their terms. If one is off or
  cut off, the run ends with `WAITING: C can't refill its new disk while B is away.` If one is halted,
  cut off or not, that line ends with `while B is halted.`
- It doesn't stand for election, and never says that it lacks an entry. A poll about one of the
  leader's entries shows `C has a new disk`, which counts like a damaged copy.
- It asks the sensor which entry was committed last, and only follows or votes for a machine that has
  it. So two new disks can be refilled from the third.

A refill can hold up the post in two ways, and another new disk ends each of them:
- **It waits for a peer that stays halted.** Replace the halted machine's disk too, and switch it on.
  For `B can't refill its new disk while C is halted`, that's `replace C` and `on C`.
- **A damaged entry that was never committed stops the post,** since the old disk may have had it. The
  `STOPPED` line has `C has a new disk`, and the next says that the tremor `might have been committed`.
  Replace the disk that has the damaged copy, and switch its machine on. That entry is given up.

Either way, first make sure that the machine which keeps its old disk holds every committed entry
intact. `replace` isn't refused for a last copy.

If a script throws away the last copy of a committed entry, the post stops for good, and the ending
has `STOPPED: every copy of entry 1 of term 1 was on a disk that has been replaced.` If a damaged
copy is left, it's named as described below, under "What the ending names".

## Keeping tremors
By default the sensor offers each tremor once, so one that's refused, dropped or discarded is in no
log. With `--keep N`, for `play` or `storm`, it has room for N tremors and keeps each one until it's
committed. N is a whole number, at least 1.

    tmp/main play examples/outage.txt --keep 2

That commits an M6.8 that would otherwise be lost:

         3  A leads term 1
        20  * A is cut off from the network
        20  * B loses power
        20  * C loses power
        20  A takes tremor 1 (M6.8) as entry 1 of term 1
        40  * A loses power
        40  tremor 2 (M1.0) is kept: no leader can take it
        60  tremor 2 (M1.0) is LOST: the sensor is full
        60  tremor 3 (M3.0) is kept: no leader can take it
        80  * B is powered on
        80  * C is powered on
        86  B leads term 2
        87  B takes tremor 1 (M6.8) as entry 1 of term 2
        87  B takes tremor 3 (M3.0) as entry 2 of term 2
        94  tremor 1 (M6.8) is committed as entry 1
        94  tremor 3 (M3.0) is committed as entry 2

    Tremors: 3 felt, 2 committed, 0 kept, 1 lost
    Entries: 0 repaired, 0 discarded, 0 interrupted writes dropped
    A: off, 1 entry
    B: leader, 2 entries, 0 damaged
    C: follower, 2 entries, 0 damaged
    Nothing blocks recovery.

- The sensor never waits or refuses, so `tremor` always takes 20 ticks. When it feels a tremor, and at
  every tick, it offers what it keeps to the leader, even a cut-off one. The leader takes each that
  its log doesn't hold, oldest first. A damaged entry still holds its tremor.
- A full sensor gives up the weakest tremor that no machine has ever taken, which may be the new one.
  Of equally weak ones, the newest goes. The `LOST` line is printed with `--quiet` too.
- `wait`, and the end of a run, also wait until nothing more can be committed. Tremors only stay kept
  if the ending has a `STOPPED` or `WAITING` line. They're listed after the machines, oldest first, as
  in `Still kept: tremor 1 (M2.0)`. Neither a kept nor a lost tremor changes the exit code.
- The sensor isn't a machine. It has no say in a poll, and its copy repairs nothing.

## How it recovers
A machine saves an entry's record, and then a label in a separate area. Each has a CRC-32. A bad
record whose label was never finished is an interrupted write, and is dropped. A bad record with a
label is damage, and keeps its place (src/log.stet). The leader, who's elected as in Raft, asks
everyone about it (src/recovery.stet), and the answers decide (src/poll.stet):

| Answers | Outcome |
|-|-|
| Two lack it | It's discarded, with the entries after it |
| Otherwise, someone has it intact | The damaged copies are repaired |
| Otherwise, someone hasn't answered | The leader waits, and keeps asking |
| Otherwise | The cluster stops, and names the entry |

An answer can cross a copy that the leader has sent, as a repair or as a new entry. So the leader
doesn't stop on a machine's answer unless it asked at least 2 ticks after it last sent that machine the
record. Until then, the machine "hasn't answered".

A leader repeats up to 8 stuck polls at every heartbeat, which is 5 ticks. It repeats more than that
less often, so 1,000 are repeated every 625 ticks (src/reminder.stet). It does so sooner if answers are
changing, and at once for a peer that missed them and is back. New damage doesn't wait for that.

A discard marks the disk, erases the labels and then the records, and clears the mark. It has
happened, and is printed, once the labels are gone. A restart that finds the mark erases any records
that have no labels, and says nothing about them.

A machine that restarts with both a record and its label damaged can't identify that entry, and
halts. It takes no part in elections or polls, and keeps asking the others for the label
(src/halted.stet). Two logs that share an entry share all those before it. So any one machine, even a
halted one, can supply the label if it can identify both its own entry there and one of the halted
machine's later entries. That's printed as `A RECOVERS the label of entry 1 of term 1 from C`. Once
the machine can identify every entry it runs again, and those entries are ordinary damaged ones. Like
a leader, it repeats a list of more than 8 less often, but at once for a peer that's back.

There are two limits to recovery:
- If a halted machine can identify no later entry, or nobody shares one, any label would be a guess.
  It stays halted and erases nothing, and the run ends with `HALTED` and 1. That always happens to a
  machine that halts on its last entry, which then needs a new disk.
- While a machine is away, the other two may wait for its answer, and name the entry.

## What the ending names
Each committed entry whose record is intact on no disk is named exactly once, with its tremor. A whole
record is intact, whatever its label's state, even on a machine that's away. If a leader is stuck on
the entry, its `STOPPED` or `WAITING` line gives the answers. If every copy was thrown away, the line
says so. Otherwise it's:

    STOPPED: no intact copy of entry 1 of term 1 is left.
      It records tremor 1 (M6.8), which was committed.

An entry that a machine can't identify counts as a damaged copy.

No `STOPPED` line names an entry that's intact on some disk. A `BLOCKED` line only says what the leader
was told, and a second `flip`, or a packet that a rough network held up, can mend a copy after its
machine has answered. If that machine is then away, the ending has `WAITING`, and says that it hasn't
answered.

## What's proved and what's tested
No rule is proved of the whole cluster, not even that a committed tremor is never erased. That's only
tested. What's proved is the part of each rule that's listed below, with the rules numbered as in
NOTES.md. The proofs have these limits:
- They're about one machine, whatever packets it's given and whatever its disk holds, or about the
  sensor's backlog alone.
- They're about one disk. A machine that gets a new one loses its log, its term and its vote.
- Where they say that something does happen, such as a commit or a repair, they mean once the machine
  takes that step. That it gets there is only tested.
- They cover calls that don't panic.

**Commits (rule 1).** Proved:
- A leader counts its log as committed up to an entry only if a peer has said, in this term, that
  its own log ends with that entry. When the leader takes in such a report, it does commit the entry.
- A machine that names its last entry tells the truth. A leader only sends its own entries, in order.
  A follower only adds one right after the entry that comes before it in the leader's log.
- Adding an entry touches no earlier one on the disk, even if the write is torn.
- A leader has its own vote and a peer's. A vote is on the disk before it's sent. A running machine
  never goes back a term, changes its vote within one, or lets a packet from an earlier term change
  its log.
- A torn save leaves the old term and vote or the new ones, even if the next restart is torn too.

**Discards (rule 2).** Proved:
- A machine answers "lacks" exactly when it doesn't have the label, whatever has happened to the
  record, and isn't refilling a new disk.
- A poll holds only what the peers have said in this term, however long one is silent. There's one
  exception. If the leader lacks an entry from an earlier term, a peer whose log has matched the
  leader's in this term counts as lacking it too. That includes a peer that's refilling a new disk.
- The verdict is to discard exactly when the poll has two different machines lacking the entry.
- A running machine's log only loses entries when both peers have answered "lacks", or when it's sent
  a poll with that verdict. It then loses just the polled entry and those after it, and no earlier
  one on the disk is touched. Only a leader sends such a poll, and it doesn't alter the answers.

**Repairs (rule 3).** Proved: a repair only writes a record that matches the label's index, term and
checksum. If it finishes, the record reads back. It changes no other record, and never writes over an
intact one. It's reported exactly when it leaves the record whole, even if the power fails.

**Restarts (rule 4).** Proved:
- No byte of a new label is written until its record is whole.
- A slot whose label was finished is never dropped. It keeps its record's bytes, and its label if
  that can be read. Any other label is rebuilt from a record whose checksum and index are right, or
  the machine halts.
- Just the entries whose records are bad are marked as damaged, and a machine only halts when a
  record and its label are both unreadable.

**Discards that lose power (rules 4 and 7).** Proved, of a machine whose disk has one finished label
for each entry in its log, and no records beyond those:
- A discard reports just the entries whose labels it erased, once, wherever the power fails.
- No restart after it takes one of them back, reports anything about them or drops an interrupted
  write, however many of those restarts halt or lose power.
- A discard or a restart that finishes leaves no mark, which could hide a later interrupted write.

**Stopping and recovering (rules 5 and 6).** Proved, of a leader and its polls:
- The verdict is "blocked" exactly when all three have answered, a copy is damaged, none is intact,
  and no majority lacks it. If the leader's own copy is one of the damaged ones, it keeps the entry
  and records the poll as stuck, provided that no answer may have crossed a copy that it sent.
- A leader notes the time whenever it sends a peer a record to save. When it reports a stuck poll, it
  only calls it blocked if, by the times that it has noted, each peer was asked at least 2 ticks after
  that. That the time noted for an answer is really that of its question is only tested.
- A leader counts as blocked exactly when it last reported one of its open polls as blocked.
- Once a poll is two heartbeats old, one peer's intact copy repairs the leader's, even if the other
  peer is silent.

**Long lists (rule 16).** Proved, of the timer that a leader and a halted machine use: a list is due
once there's been a turn for each 8 of its items, and at once if it's marked as urgent. Otherwise it's
only due sooner by a turn for each piece of news. What counts as urgent or as news is only tested. So
is that the machines go by this timer, that `wait` waits for it, and how long a run takes.

**Halted machines (rules 8 to 10).** Proved:
- A machine only offers labels of entries that it has. A running one answers a request in any term,
  and doesn't change its log, its term or its role for it.
- A halted machine only writes a label where it can't identify the entry, and only one that was
  offered along with a later entry that it can identify as its own. A label that it reports is on
  the disk, even if the power fails.
- That label is the one that it had saved there, provided that logs which share an entry share those
  before it, and that what it can still identify is what it saved.
- If the labels are offered in order and the power holds, it takes every such label. A machine that
  can identify every entry doesn't halt.
- A halted machine erases nothing, doesn't change its term or vote, and sends no vote and no answer to
  a poll.

**New disks (rule 15).** Proved:
- A machine starts out refilling exactly when its disk is marked as new, and no restart clears the
  mark, even one that halts or loses power.
- While it's refilling, it doesn't stand, lead or answer "lacks". It takes no entry until both peers
  have given their terms, and only grants a new vote in a term that's later than those.
- A running machine only stops refilling once both peers have given their terms, and it holds the
  entry that the sensor says was committed last.

That the mark stays on the disk until then is only tested. Without the mark, a restart would skip the
rest of the refill.

**The sensor's backlog (rules 11 and 12).** Proved, going by what it's told was taken and committed:
- It keeps at most N tremors, and each that was felt is exactly one of committed, kept and lost.
- It gives one up exactly when a tremor is felt while N are kept. That's the weakest that was never
  taken, and of equals the newest.
- Asked what comes after a tremor, it gives the oldest later one that it keeps.

Two more rules aren't proved, but with `--keep` they're checked whenever a tremor is taken or
committed: a lost tremor is never taken, and none is committed twice or out of order.

**Only tested:**
- That the proved parts add up to the rules for the whole cluster. That includes that an answer is
  still true when it's acted on, that logs which share an entry share those before it, and that a term
  has one leader. (If two disks are replaced at once, a term that only they knew of may be used again.)
- That a leader takes just the kept tremors that its log doesn't hold, that they're committed once and
  in order, that a lost one is on no disk, and that none stays kept without a reason (rule 13).
- That damage is noticed while a machine runs, that polls are opened and answered, that followers are
  repaired, that a blocked cluster takes no tremors, and that recovery finishes or names what stops
  it, with all three machines or any two.
- That a halted machine keeps asking, notices further damage and runs again, and that an offer is in
  order and has a shared later entry whenever there is one. So rule 9 is only tested.
- That a machine with a new disk is told which entry really was committed last, only follows or votes
  for one that has it, and does get refilled (rule 14). Also that no committed entry is discarded
  meanwhile, and that one with no copy left is named.
- That the ending names each committed entry with no intact copy once, and that no `STOPPED` line names
  an intact one.
- That a restart finds the same entries that the machine had before it, whatever was damaged.
- That each drop, and each rebuilt or recovered label, is reported once, even if the power fails in it.
- That a running machine's disk matches its log when a discard begins, and that damage between
  restarts doesn't bring a discarded entry back or have it reported.
- That checksums catch damage, the simulator itself, what the sensor is told, what's printed and the
  exit code.

An auditor (src/audit.tests) compares the raw bytes of all three disks after every packet and tick of
seeded storms and generated runs, and checks each repair, discard, drop, rebuilt or recovered label
and tear against them. When a run is at rest, it works out from the disks which entries have to be
named, which machines may still be halted, what the ending says and the exit code. It does that with
any absent machine left away, and again with it back. With `--keep`, it also follows each tremor in a
plain model of the sensor (src/ledger.tests). While a new disk waits for an absent machine, it checks
the ending and that each committed entry with no intact copy is named, but not which other entries the
two have to name.

**Checked at run time:** that a value fits in its block, that a packet goes to the machine that it's
addressed to and not to its sender, that a restart finds a whole copy of the term and vote, and that
a machine that's listed as halted has an entry to name. With `--keep`, that each tremor that's taken
is a kept one, and that each that's committed is the oldest that's kept, and was taken.

**Assumed, of the disk:**
- Damage and tears never produce a matching CRC-32, except by copying a block that was meant for
  another slot. Two entries with the same index and term never share one.
- A slot never goes back to what it held before a later write. A machine couldn't tell, and a
  committed tremor could be erased. That the simulator's faults never do this is tested.
- Damage never changes the length of an area, and spares the saved term and vote, which can only be
  torn. The marks for a discard and for a new disk are one bit each, and are never torn or damaged.
- No packet to or from a machine outlasts its disk. `replace` loses any that are on their way.
