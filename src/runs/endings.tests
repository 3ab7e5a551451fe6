// The ending names each committed entry that has no intact copy, and gives up on no other.
import server/scenarios
import ./tool { Run, play }

with scenarios

test "several blocked entries are named in order, whichever was found first" {
  var script = "elect A; tremor 1; tremor 2; tremor 3", events = List<Text>()
  answers = "(A's copy is damaged, B's copy is damaged, C's copy is damaged)"
  for index in [2, 3, 1] {
    for member in ["A", "B", "C"] { script.add("; damage {member} record {index}") }
    script.add("; wait")
    events.push("A is BLOCKED by entry {index} of term 1 {answers}")
  }

  run = play(script, "--quiet")
  expect run.exit_code == 1 and run.events() == events
  expect run.outcome() == [1, 2, 3].flat_map(index => [
    "STOPPED: every copy of entry {index} of term 1 is damaged {answers}.",
    "  It records tremor {index} (M{index}.0), which was committed.",
  ])
}

test "a committed entry with no intact copy is named though there's no majority" {
  script = """
    elect A; tremor 6.8; tremor 2.0; off A; off B; damage A record 1
    damage B record 1; damage C record 1; damage A record 2
    damage A label 2; damage B record 2; damage B label 2; on A; on B
    """

  expect play(script, "--quiet") == Run {
    exit_code: 1,
    journal: [
      "    60  A HALTS: entry 2 and its label are both damaged",
      "    60  B HALTS: entry 2 and its label are both damaged",
    ],
    ending: [
      "Tremors: 2 felt, 2 committed",
      "Entries: 0 repaired, 0 discarded, 0 interrupted writes dropped",
      "A: halted, 2 entries",
      "B: halted, 2 entries",
      "C: candidate, 2 entries, 1 damaged",
      "HALTED: A can't identify entry 2, whose label is damaged too.",
      "HALTED: B can't identify entry 2, whose label is damaged too.",
      "STOPPED: no intact copy of entry 1 of term 1 is left.",
      "  It records tremor 1 (M6.8), which was committed.",
      "STOPPED: fewer than two machines are running and connected.",
    ],
  }
}

test "a committed entry with only a damaged copy is named beside one that's gone" {
  script = """
    elect A; tremor 6.8; off C; tremor 2.0; damage C record 1
    replace A; replace B; on A; on B; on C
    """

  expect play(script, "--quiet") == Run {
    exit_code: 1,
    journal: [],
    ending: [
      "Tremors: 2 felt, 2 committed",
      "Entries: 0 repaired, 0 discarded, 0 interrupted writes dropped",
      "A: follower, 0 entries, 0 damaged",
      "B: follower, 0 entries, 0 damaged",
      "C: candidate, 1 entry, 1 damaged",
      "STOPPED: no intact copy of entry 1 of term 1 is left.",
      "  It records tremor 1 (M6.8), which was committed.",
      "STOPPED: every copy of entry 2 of term 1 was on a disk that has been replaced.",
      "  It records tremor 2 (M2.0), which was committed.",
    ],
  }
}

test "an entry that a machine can't identify counts as a damaged copy" {
  script = """
    elect A; isolate A; tremor 1.0; elect B; tremor 6.8; off A; damage A record 1
    damage A label 1; replace B; replace C; rejoin A; on A; on B; on C
    """

  expect play(script, "--quiet") == Run {
    exit_code: 1,
    journal: ["    80  A HALTS: entry 1 and its label are both damaged"],
    ending: [
      "Tremors: 2 felt, 1 committed",
      "Entries: 0 repaired, 0 discarded, 0 interrupted writes dropped",
      "A: halted, 1 entry",
      "B: follower, 0 entries, 0 damaged",
      "C: follower, 0 entries, 0 damaged",
      "HALTED: A can't identify entry 1, whose label is damaged too.",
      "STOPPED: no intact copy of entry 1 of term 2 is left.",
      "  It records tremor 2 (M6.8), which was committed.",
      "WAITING: B can't refill its new disk while A is halted.",
      "WAITING: C can't refill its new disk while A is halted.",
    ],
  }
}

test "a whole record is intact, though its label is damaged and its machine is off" {
  script = "elect A; tremor 6.8; off C; damage C label 1; replace A; replace B; on A; on B"
  expect play(script, "--quiet") == Run {
    exit_code: 1,
    journal: [],
    ending: [
      "Tremors: 1 felt, 1 committed",
      "Entries: 0 repaired, 0 discarded, 0 interrupted writes dropped",
      "A: follower, 0 entries, 0 damaged",
      "B: follower, 0 entries, 0 damaged",
      "C: off, 1 entry",
      "WAITING: A can't refill its new disk while C is away.",
      "WAITING: B can't refill its new disk while C is away.",
    ],
  }
}

test "a copy that a second flip has mended isn't called damaged in the ending" {
  faults = "damage A record 1; damage B record 1 flip; damage C record 1; wait"
  mend = each("off B; damage B record 1 flip", "damage B record 1 flip; isolate B")
  run = play("elect A; tremor 6.8; {faults}; {mend}", "--quiet")
  expect run.exit_code == 1
  expect run.events() == [
    "A is BLOCKED by entry 1 of term 1 (A's copy is damaged, B's copy is damaged, C's copy is damaged)",
  ]

  answers = "(A's copy is damaged, B hasn't answered, C's copy is damaged)"
  expect run.outcome() == [
    "WAITING: entry 1 of term 1 can't be repaired or discarded yet {answers}.",
    "  It records tremor 1 (M6.8), which was committed.",
  ]
}

test "a tremor isn't named if its second copy was thrown away before it was committed" {
  script = "elect A; tremor 1.0; off C; network rough; tremor 6.8; replace B; wait"
  expect play(script, "--quiet --seed 91") == Run {
    exit_code: 1,
    journal: [],
    ending: [
      "Tremors: 2 felt, 1 committed",
      "Entries: 0 repaired, 0 discarded, 0 interrupted writes dropped",
      "A: leader, 2 entries, 0 damaged",
      "B: off, 0 entries",
      "C: off, 1 entry",
      "STOPPED: fewer than two machines are running and connected.",
    ],
  }
}

test "a machine that's off with a mended copy is listed as not having answered" {
  script = """
    elect A; tremor 6.8; damage A record 1; damage B record 1 flip
    damage C record 1; wait; off B; damage B record 1 flip
    """

  expect play(script, "--quiet") == Run {
    exit_code: 1,
    journal: [
      "    45  A is BLOCKED by entry 1 of term 1 (A's copy is damaged, B's copy is damaged, C's copy is damaged)",
    ],
    ending: [
      "Tremors: 1 felt, 1 committed",
      "Entries: 0 repaired, 0 discarded, 0 interrupted writes dropped",
      "A: leader, 1 entry, 1 damaged",
      "B: off, 1 entry",
      "C: follower, 1 entry, 1 damaged",
      "WAITING: entry 1 of term 1 can't be repaired or discarded yet (A's copy is damaged, B hasn't answered, C's copy is damaged).",
      "  It records tremor 1 (M6.8), which was committed.",
    ],
  }
}
