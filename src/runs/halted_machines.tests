// A machine that can't identify an entry halts, until a peer supplies the label.
import server/scenarios
import ./tool { Run, lose, play, storm }

const three_tremors = "elect C; tremor 1.1; tremor 2.2; tremor 3.3"

with scenarios

// Every machine has all the committed entries, and those that are on have no damage.
fn Run.expect_whole(self, committed: Int, repaired: Int, discarded: Int) {
  expect @exit_code == 0 and @outcome() == ["Nothing blocks recovery."]
  expect @tremor_totals().ends_with(" felt, {committed} committed")
  expect @entry_totals()
    == "Entries: {repaired} repaired, {discarded} discarded, 0 interrupted writes dropped"
  for line in @machines() {
    expect line.ends_with(", {committed} entries, 0 damaged")
      or line.ends_with(": off, {committed} entries")
  }
}

fn Run.recoveries(self) -> List<Text> {
  @events().filter(line => line.contains("RECOVERS")).sorted()
}

fn without_sources(lines: [Text]) -> List<Text> { lines.map(line => "{line.cut_text(" from ").0}") }

test "two machines that halt on different entries are repaired, and the post goes on" {
  faults = "off A; off B; {lose("A", 1)}; {lose("B", 2)}"
  run = play("{three_tremors}; {faults}; on A; on B; wait; tremor 4.4", "--quiet")
  run.expect_whole(committed: 4, repaired: 2, discarded: 0)
  expect without_sources(run.recoveries())
    == ["A RECOVERS the label of entry 1 of term 1", "B RECOVERS the label of entry 2 of term 1"]
}

test "three halted machines supply each other's labels" {
  faults = "off A; off B; off C; {lose("A", 1)}; {lose("B", 2)}; {lose("C", 3)}"
  run = play("{three_tremors}; tremor 4.4; {faults}; on A; on B; on C", "--quiet")
  run.expect_whole(committed: 4, repaired: 3, discarded: 0)
  expect without_sources(run.recoveries()) == [
    "A RECOVERS the label of entry 1 of term 1",
    "B RECOVERS the label of entry 2 of term 1",
    "C RECOVERS the label of entry 3 of term 1",
  ]
}

test "each recovered label is printed once, wherever the power fails" {
  faults = "off A; off B; {lose("A", 1)}; {lose("A", 2)}; tear A label {each(0, 50, 100)}"
  run = play("{three_tremors}; {faults}; on A; wait; on A", "--quiet")
  run.expect_whole(committed: 3, repaired: 2, discarded: 0)
  expect run.recoveries() == [
    "A RECOVERS the label of entry 1 of term 1 from C",
    "A RECOVERS the label of entry 2 of term 1 from C",
  ]
}

test "a label is recovered though the log ends with an entry that nobody shares" {
  stray = "elect A; tremor 1.1; tremor 2.2; isolate A; tremor 3.3; off A; rejoin A"
  run = play("{stray}; elect C; tremor 4.4; {lose("A", 1)}; on A", "--quiet")
  run.expect_whole(committed: 3, repaired: 1, discarded: 1)
  expect without_sources(run.recoveries()) == ["A RECOVERS the label of entry 1 of term 1"]
}

// A quiet run in which A halts for good, and the others have three entries.
fn halted_for_good(tick: Int, index: Int, felt: Int) -> Run {
  Run {
    exit_code: 1,
    journal: ["{"{tick}".pad_start(6)}  A HALTS: entry {index} and its label are both damaged"],
    ending: [
      "Tremors: {felt} felt, 3 committed",
      "Entries: 0 repaired, 0 discarded, 0 interrupted writes dropped",
      "A: halted, 3 entries",
      "B: follower, 3 entries, 0 damaged",
      "C: leader, 3 entries, 0 damaged",
      "HALTED: A can't identify entry {index}, whose label is damaged too.",
    ],
  }
}

test "a machine that can identify no later entry stays halted" {
  script = "{three_tremors}; off A; {lose("A", 3)}; on A"
  expect play(script, "--quiet") == halted_for_good(tick: 80, index: 3, felt: 3)
}

test "a machine whose later entries nobody shares stays halted" {
  stray = "elect A; tremor 1.1; off B; off C; tremor 2.2; tremor 3.3; off A"
  replacement = "on B; on C; wait 100; elect C; tremor 4.4; tremor 5.5"
  script = "{stray}; {replacement}; {lose("A", 2)}; on A"
  expect play(script, "--quiet") == halted_for_good(tick: 240, index: 2, felt: 5)
}

test "a machine that's cut off stays halted" {
  script = "{three_tremors}; off A; {lose("A", 1)}; isolate A; on A"
  expect play(script, "--quiet") == halted_for_good(tick: 80, index: 1, felt: 3)
}

test "a halted machine and a lost majority are both reported" {
  run = play("elect A; tremor 1; off B; {lose("B", 1)}; on B; isolate C", "--quiet")
  expect run.exit_code == 1 and run.events() == ["B HALTS: entry 1 and its label are both damaged"]
  expect run.outcome() == [
    "HALTED: B can't identify entry 1, whose label is damaged too.",
    "STOPPED: fewer than two machines are running and connected.",
  ]
}

test "a halted machine can be switched off" {
  expect play("{three_tremors}; off A; {lose("A", 1)}; on A; off A", "--quiet") == Run {
    exit_code: 0,
    journal: ["    80  A HALTS: entry 1 and its label are both damaged"],
    ending: [
      "Tremors: 3 felt, 3 committed",
      "Entries: 0 repaired, 0 discarded, 0 interrupted writes dropped",
      "A: off, 3 entries",
      "B: follower, 3 entries, 0 damaged",
      "C: leader, 3 entries, 0 damaged",
      "Nothing blocks recovery.",
    ],
  }
}

test "a storm brings back a halted machine that it switched off" {
  run = storm("--seed 18 --tremors 25 --faults 50")
  for line in [
    "122  C HALTS",
    "1890  * C loses power",
    "1903  * C is powered on",
    "1903  C HALTS",
  ] {
    expect run.count(line) == 1
  }
}
