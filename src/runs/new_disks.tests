// A machine that gets a new disk refills it from the others.
import server/scenarios
import ./tool { Run, lose, play }

const replace_example: Str = embed "../../examples/replace.txt"

// The M6.8 is committed on A and C, and then C's copy is thrown away.
const one_copy_left = "elect A; off B; tremor 6.8; replace C"

with scenarios

test "a machine with a new disk is left off, with no entries" {
  expect play("elect A; tremor 1.0; replace C") == Run {
    exit_code: 0,
    journal: [
      "     3  A leads term 1",
      "    20  A takes tremor 1 (M1.0) as entry 1 of term 1",
      "    25  tremor 1 (M1.0) is committed as entry 1",
      "    40  * C gets a new disk",
    ],
    ending: [
      "Tremors: 1 felt, 1 committed",
      "Entries: 0 repaired, 0 discarded, 0 interrupted writes dropped",
      "A: leader, 1 entry, 0 damaged",
      "B: follower, 1 entry, 0 damaged",
      "C: off, 0 entries",
      "Nothing blocks recovery.",
    ],
  }
}

test "damage and waiting tears go with the old disk" {
  script = """
    elect A; tremor 1.0; tremor 2.0; off B; damage B record 1; tear B record
    tear B label; tear B ballot; replace B; on B; wait; elect B
    """

  expect play(script, "--quiet") == Run {
    exit_code: 0,
    journal: [],
    ending: [
      "Tremors: 2 felt, 2 committed",
      "Entries: 0 repaired, 0 discarded, 0 interrupted writes dropped",
      "A: follower, 2 entries, 0 damaged",
      "B: leader, 2 entries, 0 damaged",
      "C: follower, 2 entries, 0 damaged",
      "Nothing blocks recovery.",
    ],
  }
}

test "a machine that was cut off still is, with a new disk" {
  run = play("elect A; tremor 1.0; isolate C; replace C; on C", "--quiet")
  expect run.exit_code == 0 and run.journal == []
  expect run.machines()[2] == "C: cut off, 0 entries, 0 damaged"
}

test "a new disk brings a halted machine back" {
  expect play(replace_example, "--quiet") == Run {
    exit_code: 0,
    journal: ["    80  C HALTS: entry 3 and its label are both damaged"],
    ending: [
      "Tremors: 4 felt, 4 committed",
      "Entries: 0 repaired, 0 discarded, 0 interrupted writes dropped",
      "A: leader, 4 entries, 0 damaged",
      "B: follower, 4 entries, 0 damaged",
      "C: follower, 4 entries, 0 damaged",
      "Nothing blocks recovery.",
    ],
  }
}

test "a refilled disk supplies a repair" {
  refill = "elect A; tremor 6.8; replace C; on C; wait"
  run = play("{refill}; damage A record 1; damage B record 1; wait", "--quiet")
  expect run.exit_code == 0
  expect run.events() == [
    "A REPAIRS entry 1 of term 1 from C (A's copy is damaged, B's copy is damaged, C has it)",
    "B REPAIRS entry 1 of term 1 from C (A's copy is damaged, B's copy is damaged, C has it)",
  ]
}

test "the log outlives all three disks, and a machine with a new one can lead" {
  script = """
    elect A; tremor 1.0; tremor 2.0; replace A; on A; wait; replace B
    on B; wait; replace C; on C; wait; off A; elect C; tremor 3.0
    """

  expect play(script, "--quiet") == Run {
    exit_code: 0,
    journal: [],
    ending: [
      "Tremors: 3 felt, 3 committed",
      "Entries: 0 repaired, 0 discarded, 0 interrupted writes dropped",
      "A: off, 2 entries",
      "B: follower, 3 entries, 0 damaged",
      "C: leader, 3 entries, 0 damaged",
      "Nothing blocks recovery.",
    ],
  }
}

test "two new disks are refilled from the third" {
  run = play("{one_copy_left}; replace B; off A; on A; on B; on C; tremor 1.0", "--quiet")
  expect run.exit_code == 0 and run.journal == []
  expect run.tremor_totals() == "Tremors: 2 felt, 2 committed"
  expect run.machines().all(line => line.ends_with("2 entries, 0 damaged"))
}

test "three new disks start afresh if nothing was committed" {
  run = play("replace A; replace B; replace C; on A; on B; on C; tremor 1.0", "--quiet")
  expect run.exit_code == 0 and run.journal == []
  expect run.tremor_totals() == "Tremors: 1 felt, 1 committed"
}

test "a kept tremor is committed though the leader's disk was replaced" {
  script = """
    elect A; tremor 1.0; tremor 2.0; replace A
    tremor 6.8; wait; on A; wait; elect A; tremor 4.0
    """

  expect play(script, "--quiet --keep 5") == Run {
    exit_code: 0,
    journal: [],
    ending: [
      "Tremors: 4 felt, 4 committed, 0 kept, 0 lost",
      "Entries: 0 repaired, 0 discarded, 0 interrupted writes dropped",
      "A: leader, 4 entries, 0 damaged",
      "B: follower, 4 entries, 0 damaged",
      "C: follower, 4 entries, 0 damaged",
      "Nothing blocks recovery.",
    ],
  }
}

test "a new disk doesn't help to discard a committed entry that's damaged" {
  answers = "(A's copy is damaged, B lacks it, C has a new disk)"
  run = play("{one_copy_left}; damage A record 1; on B; on C", "--quiet")
  expect run.exit_code == 1 and run.events() == ["A is BLOCKED by entry 1 of term 1 {answers}"]
  expect run.outcome() == [
    "STOPPED: every copy of entry 1 of term 1 is damaged {answers}.",
    "  It records tremor 1 (M6.8), which was committed.",
  ]
}

test "a new disk doesn't elect a machine that lacks a committed entry" {
  script = "{one_copy_left}; off A; on B; on C; elect B; elect C; tremor 1.0; wait"
  waiting = play(script, "--quiet")
  expect waiting.exit_code == 1 and waiting.journal == []
  expect waiting.ending == [
    "Tremors: 2 felt, 1 committed",
    "Entries: 0 repaired, 0 discarded, 0 interrupted writes dropped",
    "A: off, 1 entry",
    "B: candidate, 0 entries, 0 damaged",
    "C: follower, 0 entries, 0 damaged",
    "WAITING: C can't refill its new disk while A is away.",
  ]

  run = play("{script}; on A; tremor 2.0", "--quiet")
  expect run.exit_code == 0 and run.journal == []
  expect run.tremor_totals() == "Tremors: 3 felt, 2 committed"
  expect run.machines().all(line => line.ends_with("2 entries, 0 damaged"))
}

test "a tremor stays kept while a new disk waits for a peer" {
  run = play("{one_copy_left}; on C; tremor 1.0; wait", "--keep 1")
  expect run.exit_code == 1
  expect run.outcome()
    == ["Still kept: tremor 2 (M1.0)", "WAITING: C can't refill its new disk while B is away."]
}

test "a new disk that waits for a halted peer says so, whether or not that's cut off" {
  halt = "elect A; tremor 1.0; off C; {lose("C", 1)}; on C"
  script = "{halt}; {each("", "isolate C")}; replace B; on B; tremor 2.0"
  expect play(script, "--quiet") == Run {
    exit_code: 1,
    journal: ["    40  C HALTS: entry 1 and its label are both damaged"],
    ending: [
      "Tremors: 2 felt, 1 committed",
      "Entries: 0 repaired, 0 discarded, 0 interrupted writes dropped",
      "A: leader, 2 entries, 0 damaged",
      "B: follower, 0 entries, 0 damaged",
      "C: halted, 1 entry",
      "HALTED: C can't identify entry 1, whose label is damaged too.",
      "WAITING: B can't refill its new disk while C is halted.",
    ],
  }
}

test "another new disk frees a post that a refill has held up" {
  (trouble, cause, member, totals) = each(
    (
      "off C; {lose("C", 1)}; on C; replace B; on B; tremor 2.0",
      "WAITING: B can't refill its new disk while C is halted.",
      "C",
      "Tremors: 3 felt, 3 committed",
    ),
    (
      "replace C; isolate A; tremor 2.0; damage A record 2; on C; rejoin A",
      "C has a new disk).\n  It records tremor 2 (M2.0), which might have been committed",
      "A",
      "Tremors: 3 felt, 2 committed",
    ),
  )

  script = "elect A; tremor 1.0; {trouble}; wait"
  expect play(script).outcome().join("\n").contains(cause)
  freed = play("{script}; replace {member}; on {member}; tremor 3.0")
  expect freed.exit_code == 0 and freed.tremor_totals() == totals
}

test "the post stops and names a committed entry whose last copy was thrown away" {
  new_disks = "replace A; {each("", "replace B; ")}on A; on B; on C"
  run = play("{one_copy_left}; {new_disks}; tremor 1.0", "--quiet")
  expect run.exit_code == 1 and run.journal == []
  expect run.tremor_totals() == "Tremors: 2 felt, 1 committed"
  expect run.outcome() == [
    "STOPPED: every copy of entry 1 of term 1 was on a disk that has been replaced.",
    "  It records tremor 1 (M6.8), which was committed.",
  ]
}

test "a tremor is refused once a new disk has left a damaged entry blocked" {
  script = "elect A; off B; tremor 6.8; replace C; damage A record 1; on B; on C; wait; tremor 2.0"
  expect play(script, "--quiet") == Run {
    exit_code: 1,
    journal: [
      "    48  A is BLOCKED by entry 1 of term 1 (A's copy is damaged, B lacks it, C has a new disk)",
    ],
    ending: [
      "Tremors: 2 felt, 1 committed",
      "Entries: 0 repaired, 0 discarded, 0 interrupted writes dropped",
      "A: leader, 1 entry, 1 damaged",
      "B: follower, 0 entries, 0 damaged",
      "C: follower, 0 entries, 0 damaged",
      "STOPPED: every copy of entry 1 of term 1 is damaged (A's copy is damaged, B lacks it, C has a new disk).",
      "  It records tremor 1 (M6.8), which was committed.",
    ],
  }
}
