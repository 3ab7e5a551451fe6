# tremorlog

Simulates three machines, A, B and C, that keep a replicated log of tremors on failing disks. It
tears their writes, damages their saved entries and disturbs their network. It prints the repairs,
the safe discards, and any entries that block recovery.

    stet build
    tmp/main play examples/discard.txt --quiet
    tmp/main storm --seed 2 --tremors 50 --faults 40

`play` runs a script, and `storm` makes up tremors and faults from a seed. Without `--quiet`, they
also print each tremor and election, and each fault after a `*`. The first run above prints:

        93  A WAITS to decide on entry 2 of term 1 (A's copy is damaged, B lacks it, C hasn't answered)
       273  A DISCARDS entry 2 of term 1 (A's copy is damaged, B lacks it, C lacks it)

    Tremors: 3 felt, 2 committed
    Entries: 0 repaired, 1 discarded, 0 interrupted writes dropped
    A: leader, 2 entries, 0 damaged
    B: follower, 2 entries, 0 damaged
    C: follower, 2 entries, 0 damaged
    Nothing blocks recovery.

The numbers on the left are ticks. The exit code is 0 if nothing blocks recovery, 1 if an entry
does, a machine has halted or there's no majority, and 2 for a bad command line or script.

## Scripts
A script has one command on each line, and `#` begins a comment. `play -` reads standard input.
examples/ has a repair, a torn write, a discard and a blocked cluster.

| Command | What it does |
|-|-|
| `tremor 3.2` | Hands a tremor of that magnitude to the leader, and waits 20 ticks |
| `elect A` | Has A stand for election, and waits 20 ticks |
| `off A`, `on A` | Cuts or restores A's power |
| `isolate A`, `rejoin A` | Cuts or restores A's network |
| `tear A record 50` | Cuts the power 50% (the default) through A's next `record`, `label` or `ballot` write |
| `damage A record 2 zero` | Damages entry 2's `record` or `label`, by `zero` (the default), `flip` or `misdirect` |
| `network rough`, `network calm` | Starts or stops losing, repeating and holding up packets |
| `wait`, `wait 30` | Waits until nothing more happens, or for that many ticks |

Faults take no time, so those on neighboring lines strike together.

## How it recovers
A machine saves an entry's record, and then a label in a separate area. Each has a CRC-32. A bad
record whose label was never finished is an interrupted write, and is dropped. A bad record with a
label is damage, and keeps its place (src/log.stet). The leader, who's elected as in Raft, asks
everyone about it (src/recovery.stet), and the answers decide (src/poll.stet):

| Answers | Outcome |
|-|-|
| Two lack it | It's discarded, with the entries after it |
| Otherwise, someone has it intact | The damaged copies are repaired |
| Otherwise, someone hasn't answered | The leader waits, and keeps asking |
| Otherwise | The cluster stops, and names the entry |

## What's proved and what's tested
Proved, of one machine and one poll:
- The verdict is to discard exactly when two different machines are recorded as lacking the entry.
  So it's never that while two are damaged, intact or silent.
- A running machine's log only loses entries on such a poll, and then just the polled entry and
  those after it. Neither that nor an append touches an earlier slot on the disk, even if it's torn.
- A log answers "lacks" exactly when it doesn't have the label, whatever has happened to the record.
- A repair only writes a record that matches the label's index, term and checksum. It changes no
  other record, and never writes over one that reads back as intact.
- A restart never drops a slot whose label was finished, whatever the disk holds.
- The verdict is "blocked" exactly when all three have answered, nobody has an intact copy, and no
  majority lacks it.
- A running machine never goes back a term, changes its vote within one, or lets a packet from an
  earlier term change its log.

Only tested: that these add up to the rules in NOTES.md for the whole cluster. That includes that
answers are recorded faithfully and are still true when they're acted on, that checksums catch
damage, that a restart reads back what was saved, that recovery finishes, and what's printed. An
auditor (src/audit.tests) compares the raw bytes of all three disks after every packet and tick of
seeded storms and generated runs.

Assumed: that damage never produces a matching CRC-32, never changes the length of a disk's area,
and spares the saved term and vote, which can only be torn.
