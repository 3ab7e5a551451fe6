// Damaged records and labels are mended, and interrupted writes are dropped.
import server/scenarios
import ./tool { play }

const repair_example: Str = embed "../../examples/repair.txt"
const torn_example: Str = embed "../../examples/torn.txt"

with scenarios

test "one intact copy repairs two damaged ones" {
  run = play(repair_example, "--quiet")
  expect run.exit_code == 0
  expect run.events() == [
    "A REPAIRS entry 2 of term 1 from C (A's copy is damaged, B's copy is damaged, C has it)",
    "B REPAIRS entry 2 of term 1 from C (A's copy is damaged, B's copy is damaged, C has it)",
  ]

  expect run.ending == [
    "Tremors: 3 felt, 3 committed",
    "Entries: 2 repaired, 0 discarded, 0 interrupted writes dropped",
    "A: leader, 3 entries, 0 damaged",
    "B: follower, 3 entries, 0 damaged",
    "C: follower, 3 entries, 0 damaged",
    "Nothing blocks recovery.",
  ]
}

test "two machines repair an entry and go on recording while the third is off" {
  run = play("elect A; tremor 3.1; off C; damage A record 1; wait; tremor 2.2", "--quiet")
  expect run.exit_code == 0
  expect run.events()
    == ["A REPAIRS entry 1 of term 1 from B (A's copy is damaged, B has it, C hasn't answered)"]

  expect run.ending == [
    "Tremors: 2 felt, 2 committed",
    "Entries: 1 repaired, 0 discarded, 0 interrupted writes dropped",
    "A: leader, 2 entries, 0 damaged",
    "B: follower, 2 entries, 0 damaged",
    "C: off, 1 entry",
    "Nothing blocks recovery.",
  ]
}

test "an entry is repaired from a machine that was silent for a long time" {
  script = "elect A; tremor 3.1; off C; tremor 4.7; off B; damage A record 2; on C; wait 3000; on B"
  run = play(script, "--quiet")
  expect run.exit_code == 0
  expect run.events() == [
    "A WAITS to decide on entry 2 of term 1 (A's copy is damaged, B hasn't answered, C lacks it)",
    "A REPAIRS entry 2 of term 1 from B (A's copy is damaged, B has it, C lacks it)",
  ]

  expect run.machines().all(line => line.ends_with("2 entries, 0 damaged"))
}

test "a repair is printed and counted if it lands as the power fails" {
  // Half of the write is enough to mend a flipped bit.
  (damage, percent) = each(("zero", 100), ("flip", 50))
  script = "elect A; tremor 1; tear B record {percent}; damage B record 1 {damage}; wait; on B"
  run = play(script, "--quiet")
  expect run.exit_code == 0
  expect run.events()
    == ["B REPAIRS entry 1 of term 1 from A (A has it, B's copy is damaged, C has it)"]

  expect run.entry_totals() == "Entries: 1 repaired, 0 discarded, 0 interrupted writes dropped"
}

test "a misdirected write damages its record, even after one to the next slot" {
  script = "elect A; tremor 1; tremor 2; damage A record 1 misdirect; damage A record 2 misdirect"
  run = play(script, "--quiet")
  expect run.count("A REPAIRS entry 1 ") == 1 and run.count("A REPAIRS entry 2 ") == 1
}

test "a rebuilt label is printed once, wherever the power fails" {
  (before, after) = each(("", "wait"), ("off B", "on B"))
  faults = "tear B label {each(10, 50, 100)}; damage B label 1 flip"
  run = play("elect A; tremor 1; {before}; {faults}; {after}; on B", "--quiet")
  expect run.exit_code == 0 and run.events() == ["B REBUILDS the label of entry 1 of term 1"]
}

test "an interrupted write is dropped, and later damage is repaired" {
  run = play(torn_example, "--quiet")
  expect run.exit_code == 0
  expect run.events() == [
    "B DROPS an interrupted write at 2, whose label was never finished",
    "C REPAIRS entry 2 of term 1 from A (A has it, B has it, C's copy is damaged)",
  ]

  expect run.entry_totals() == "Entries: 1 repaired, 0 discarded, 1 interrupted write dropped"
}

test "an interrupted write is dropped once, wherever the restart loses power" {
  script = "elect A; tremor 1; tear B record; tremor 2; tear B record {each(50, 100)}; on B; on B"
  run = play(script, "--quiet")
  expect run.exit_code == 0
  expect run.events() == ["B DROPS an interrupted write at 2, whose label was never finished"]
  expect run.entry_totals() == "Entries: 0 repaired, 0 discarded, 1 interrupted write dropped"
}

test "a label that was never finished isn't counted as an entry" {
  run = play("elect A; tremor 1; tear B label {each(0, 50)}; tremor 2", "--quiet")
  expect run.exit_code == 0 and run.journal == []
  expect run.machines()[1] == "B: off, 1 entry"
}

test "a tear still strikes after one is set for another kind of write" {
  run = play("elect A; tremor 1; tear B record; tear B ballot 30; tremor 2; on B; elect C")
  expect run.journal.filter_map(line => line.cut_text("* B loses power ").1)
    == ["50% through a record write", "30% through a ballot write"]
}
