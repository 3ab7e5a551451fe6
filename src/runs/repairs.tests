// Damaged records and labels are mended, and interrupted writes are dropped.
import server/scenarios
import ./tool { Run, play, storm }

const repair_example: Str = embed "../../examples/repair.txt"
const torn_example: Str = embed "../../examples/torn.txt"

with scenarios

test "one intact copy repairs two damaged ones" {
  run = play(repair_example, "--quiet")
  expect run.exit_code == 0
  expect run.events() == [
    "A REPAIRS entry 2 of term 1 from C (A's copy is damaged, B's copy is damaged, C has it)",
    "B REPAIRS entry 2 of term 1 from C (A's copy is damaged, B's copy is damaged, C has it)",
  ]

  expect run.ending == [
    "Tremors: 3 felt, 3 committed",
    "Entries: 2 repaired, 0 discarded, 0 interrupted writes dropped",
    "A: leader, 3 entries, 0 damaged",
    "B: follower, 3 entries, 0 damaged",
    "C: follower, 3 entries, 0 damaged",
    "Nothing blocks recovery.",
  ]
}

test "two machines repair an entry and go on recording while the third is off" {
  run = play("elect A; tremor 3.1; off C; damage A record 1; wait; tremor 2.2", "--quiet")
  expect run.exit_code == 0
  expect run.events()
    == ["A REPAIRS entry 1 of term 1 from B (A's copy is damaged, B has it, C hasn't answered)"]

  expect run.ending == [
    "Tremors: 2 felt, 2 committed",
    "Entries: 1 repaired, 0 discarded, 0 interrupted writes dropped",
    "A: leader, 2 entries, 0 damaged",
    "B: follower, 2 entries, 0 damaged",
    "C: off, 1 entry",
    "Nothing blocks recovery.",
  ]
}

test "an entry is repaired from a machine that was silent for a long time" {
  script = "elect A; tremor 3.1; off C; tremor 4.7; off B; damage A record 2; on C; wait 3000; on B"
  run = play(script, "--quiet")
  expect run.exit_code == 0
  expect run.events() == [
    "A WAITS to decide on entry 2 of term 1 (A's copy is damaged, B hasn't answered, C lacks it)",
    "A REPAIRS entry 2 of term 1 from B (A's copy is damaged, B has it, C lacks it)",
  ]

  expect run.machines().all(line => line.ends_with("2 entries, 0 damaged"))
}

test "a repair is printed and counted if it lands as the power fails" {
  // Half of the write is enough to mend a flipped bit.
  (damage, percent) = each(("zero", 100), ("flip", 50))
  script = "elect A; tremor 1; tear B record {percent}; damage B record 1 {damage}; wait; on B"
  run = play(script, "--quiet")
  expect run.exit_code == 0
  expect run.events()
    == ["B REPAIRS entry 1 of term 1 from A (A has it, B's copy is damaged, C has it)"]

  expect run.entry_totals() == "Entries: 1 repaired, 0 discarded, 0 interrupted writes dropped"
}

test "a misdirected write damages its record, even after one to the next slot" {
  script = "elect A; tremor 1; tremor 2; damage A record 1 misdirect; damage A record 2 misdirect"
  run = play(script, "--quiet")
  expect run.count("A REPAIRS entry 1 ") == 1 and run.count("A REPAIRS entry 2 ") == 1
}

test "a rebuilt label is printed once, wherever the power fails" {
  (before, after) = each(("", "wait"), ("off B", "on B"))
  faults = "tear B label {each(10, 50, 100)}; damage B label 1 flip"
  run = play("elect A; tremor 1; {before}; {faults}; {after}; on B", "--quiet")
  expect run.exit_code == 0 and run.events() == ["B REBUILDS the label of entry 1 of term 1"]
}

test "an interrupted write is dropped, and later damage is repaired" {
  run = play(torn_example, "--quiet")
  expect run.exit_code == 0
  expect run.events() == [
    "B DROPS an interrupted write at 2, whose label was never finished",
    "C REPAIRS entry 2 of term 1 from A (A has it, B has it, C's copy is damaged)",
  ]

  expect run.entry_totals() == "Entries: 1 repaired, 0 discarded, 1 interrupted write dropped"
}

test "an interrupted write is dropped once, wherever the restart loses power" {
  script = "elect A; tremor 1; tear B record; tremor 2; tear B record {each(50, 100)}; on B; on B"
  run = play(script, "--quiet")
  expect run.exit_code == 0
  expect run.events() == ["B DROPS an interrupted write at 2, whose label was never finished"]
  expect run.entry_totals() == "Entries: 0 repaired, 0 discarded, 1 interrupted write dropped"
}

test "a label that was never finished isn't counted as an entry" {
  run = play("elect A; tremor 1; tear B label {each(0, 50)}; tremor 2", "--quiet")
  expect run.exit_code == 0 and run.journal == []
  expect run.machines()[1] == "B: off, 1 entry"
}

test "a tear still strikes after one is set for another kind of write" {
  run = play("elect A; tremor 1; tear B record; tear B ballot 30; tremor 2; on B; elect C")
  expect run.journal.filter_map(line => line.cut_text("* B loses power ").1)
    == ["50% through a record write", "30% through a ballot write"]
}

test "a label is rebuilt and a record repaired, and then an election goes on past a torn ballot" {
  script = """
    elect A; tremor 1.5; tremor 2.5; damage B label 1 flip
    damage C record 1 misdirect; wait; tear B ballot 30; elect C; on B; tremor 3.5
    """

  expect play(script) == Run {
    exit_code: 0,
    journal: [
      "     3  A leads term 1",
      "    20  A takes tremor 1 (M1.5) as entry 1 of term 1",
      "    25  tremor 1 (M1.5) is committed as entry 1",
      "    40  A takes tremor 2 (M2.5) as entry 2 of term 1",
      "    42  tremor 2 (M2.5) is committed as entry 2",
      "    60  * B's label 1 has a bit flipped",
      "    60  * C's record 1 is hit by a misdirected write",
      "    61  B REBUILDS the label of entry 1 of term 1",
      "    61  C finds entry 1 of term 1 damaged",
      "    65  C REPAIRS entry 1 of term 1 from A (A has it, B has it, C's copy is damaged)",
      "   262  * B's next ballot write will be torn",
      "   263  * B loses power 30% through a ballot write",
      "   266  C leads term 2",
      "   282  * B is powered on",
      "   282  C takes tremor 3 (M3.5) as entry 3 of term 2",
      "   285  tremor 3 (M3.5) is committed as entry 3",
    ],
    ending: [
      "Tremors: 3 felt, 3 committed",
      "Entries: 1 repaired, 0 discarded, 0 interrupted writes dropped",
      "A: follower, 3 entries, 0 damaged",
      "B: follower, 3 entries, 0 damaged",
      "C: leader, 3 entries, 0 damaged",
      "Nothing blocks recovery.",
    ],
  }
}

// That happens at tick 187. A's copy was damaged after it had answered.
test "a machine can be repaired from its own earlier answer" {
  expect storm("--seed 356 --tremors 12 --faults 25 --keep 3 -q") == Run {
    exit_code: 0,
    journal: [
      "    92  B REPAIRS entry 3 of term 1 from A (A has it, B's copy is damaged, C has it)",
      "    96  B REBUILDS the label of entry 4 of term 3",
      "   140  A REPAIRS entry 3 of term 1 from B (A's copy is damaged, B has it, C's copy is damaged)",
      "   144  C REPAIRS entry 3 of term 1 from B (A's copy is damaged, B has it, C's copy is damaged)",
      "   152  A DISCARDS entry 4 of term 1 (A's copy is damaged, B lacks it, C lacks it)",
      "   154  A REPAIRS entry 2 of term 1 from B (A's copy is damaged, B has it, C has it)",
      "   178  C HALTS: entry 5 and its label are both damaged",
      "   183  C RECOVERS the label of entry 5 of term 5 from A",
      "   183  C REBUILDS the label of entry 6 of term 5",
      "   186  B REPAIRS entry 6 of term 5 from A (A has it, B's copy is damaged, C hasn't answered)",
      "   187  A REPAIRS entry 6 of term 5 from A (A has it, B's copy is damaged, C hasn't answered)",
      "   197  C REPAIRS entry 5 of term 5 from A (A has it, B has it, C's copy is damaged)",
      "   235  A REBUILDS the label of entry 8 of term 5",
      "   256  C REBUILDS the label of entry 5 of term 5",
      "   278  C REPAIRS entry 4 of term 3 from B (A hasn't answered, B has it, C's copy is damaged)",
      "   284  C REPAIRS entry 3 of term 1 from A (A has it, B has it, C's copy is damaged)",
      "   287  C REPAIRS entry 8 of term 5 from B (A's copy is damaged, B has it, C's copy is damaged)",
      "   300  tremor 12 (M5.4) is LOST: the sensor is full",
      "   308  B DROPS an interrupted write at 9, whose label was never finished",
      "   324  A REPAIRS entry 8 of term 5 from B (A's copy is damaged, B has it, C has it)",
    ],
    ending: [
      "Tremors: 12 felt, 11 committed, 0 kept, 1 lost",
      "Entries: 11 repaired, 1 discarded, 1 interrupted write dropped",
      "A: follower, 11 entries, 0 damaged",
      "B: follower, 11 entries, 0 damaged",
      "C: leader, 11 entries, 0 damaged",
      "Nothing blocks recovery.",
    ],
  }
}
