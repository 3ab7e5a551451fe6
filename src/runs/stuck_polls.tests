// A leader that can neither repair nor discard an entry waits for an answer, or stops.
import server/scenarios
import ./tool { Run, play }

const blocked_example: Str = embed "../../examples/blocked.txt"

const waiting_for_b = "(A's copy is damaged, B hasn't answered, C's copy is damaged)"
const all_damaged = "(A's copy is damaged, B's copy is damaged, C's copy is damaged)"

// This ends at tick 45, and B's copy is repaired at tick 58.
const b_needs_repair = "elect A; tremor 6.8; wait 5; damage B record 1"

with scenarios

test "an entry that's waiting for a machine that's off is named" {
  answers = "(A's copy is damaged, B lacks it, C hasn't answered)"
  run = play("elect A; off B; off C; tremor 1; damage A record 1; on B", "--quiet")
  expect run.exit_code == 1 and run.events() == ["A WAITS to decide on entry 1 of term 1 {answers}"]
  expect run.ending[4..] == [
    "C: off, 0 entries",
    "WAITING: entry 1 of term 1 can't be repaired or discarded yet {answers}.",
    "  It records tremor 1 (M1.0), which might have been committed, for all that the leader knows.",
  ]
}

test "a follower's stray entry is named while the machine that could clear it is off" {
  answers = "(A has it, B lacks it, C hasn't answered)"
  stray = "elect A; off B; off C; tremor 1; off A"
  replacement = "on B; on C; elect B; tremor 2; off B; off C"
  run = play("{stray}; {replacement}; on A; on B; wait; tremor 3", "--quiet")
  expect run.exit_code == 1 and run.events() == ["B WAITS to decide on entry 1 of term 1 {answers}"]
  expect run.tremor_totals() == "Tremors: 3 felt, 1 committed"
  expect run.outcome() == [
    "WAITING: entry 1 of term 1 can't be repaired or discarded yet {answers}.",
    "  It records tremor 1 (M1.0), which might have been committed, for all that the leader knows.",
  ]
}

// The other two copies are damaged while B is away.
fn repaired_then_away(wait: Int, leave: Str) -> Text {
  "{b_needs_repair}; wait {wait}; {leave} B; damage A record 1; damage C record 1"
}

test "the leader waits for a machine that was repaired and then went away" {
  expect play(repaired_then_away(30, "isolate"), "--quiet") == Run {
    exit_code: 1,
    journal: [
      "    58  B REPAIRS entry 1 of term 1 from A (A has it, B's copy is damaged, C has it)",
      "   103  A WAITS to decide on entry 1 of term 1 {waiting_for_b}",
    ],
    ending: [
      "Tremors: 1 felt, 1 committed",
      "Entries: 1 repaired, 0 discarded, 0 interrupted writes dropped",
      "A: leader, 1 entry, 1 damaged",
      "B: cut off, 1 entry, 0 damaged",
      "C: follower, 1 entry, 1 damaged",
      "WAITING: entry 1 of term 1 can't be repaired or discarded yet {waiting_for_b}.",
      "  It records tremor 1 (M6.8), which was committed.",
    ],
  }
}

test "the leader waits for a machine that went away just after its repair" {
  leave = each("isolate", "off")
  just_after = play(repaired_then_away(15, leave), "--quiet")
  long_after = play(repaired_then_away(30, leave), "--quiet")
  expect just_after.ending == long_after.ending
  for run in [just_after, long_after] {
    expect run.exit_code == 1
    expect run.events() == [
      "B REPAIRS entry 1 of term 1 from A (A has it, B's copy is damaged, C has it)",
      "A WAITS to decide on entry 1 of term 1 {waiting_for_b}",
    ]
  }
}

test "the cluster stops and names a committed entry with no intact copy" {
  answers = "(A's copy is damaged, B's copy is damaged, C lacks it)"
  run = play(blocked_example, "--quiet")
  expect run.exit_code == 1 and run.events() == ["A is BLOCKED by entry 2 of term 1 {answers}"]
  expect run.tremor_totals() == "Tremors: 3 felt, 2 committed"
  expect run.outcome() == [
    "STOPPED: every copy of entry 2 of term 1 is damaged {answers}.",
    "  It records tremor 2 (M4.7), which was committed.",
  ]
}

test "the post stays stopped if a machine whose copy is damaged answers and goes away" {
  faults = "damage A record 1; damage B record 1; damage C record 1"
  expect play("elect A; tremor 6.8; {faults}; wait; off B", "--quiet") == Run {
    exit_code: 1,
    journal: ["    45  A is BLOCKED by entry 1 of term 1 {all_damaged}"],
    ending: [
      "Tremors: 1 felt, 1 committed",
      "Entries: 0 repaired, 0 discarded, 0 interrupted writes dropped",
      "A: leader, 1 entry, 1 damaged",
      "B: off, 1 entry",
      "C: follower, 1 entry, 1 damaged",
      "STOPPED: every copy of entry 1 of term 1 is damaged {all_damaged}.",
      "  It records tremor 1 (M6.8), which was committed.",
    ],
  }
}

test "the post stops if a machine that was just repaired reports new damage and goes away" {
  faults = "damage A record 1; damage B record 1; damage C record 1"
  run = play("{b_needs_repair}; wait 15; {faults}; wait 10; off B", "--quiet")
  expect run.exit_code == 1
  expect run.events() == [
    "B REPAIRS entry 1 of term 1 from A (A has it, B's copy is damaged, C has it)",
    "A is BLOCKED by entry 1 of term 1 {all_damaged}",
  ]

  expect run.outcome()[0] == "STOPPED: every copy of entry 1 of term 1 is damaged {all_damaged}."
}

test "a machine whose answer may have crossed its repair is listed as not having answered" {
  expect play(repaired_then_away(15, "isolate"), "--quiet") == Run {
    exit_code: 1,
    journal: [
      "    58  B REPAIRS entry 1 of term 1 from A (A has it, B's copy is damaged, C has it)",
      "    88  A WAITS to decide on entry 1 of term 1 (A's copy is damaged, B hasn't answered, C's copy is damaged)",
    ],
    ending: [
      "Tremors: 1 felt, 1 committed",
      "Entries: 1 repaired, 0 discarded, 0 interrupted writes dropped",
      "A: leader, 1 entry, 1 damaged",
      "B: cut off, 1 entry, 0 damaged",
      "C: follower, 1 entry, 1 damaged",
      "WAITING: entry 1 of term 1 can't be repaired or discarded yet (A's copy is damaged, B hasn't answered, C's copy is damaged).",
      "  It records tremor 1 (M6.8), which was committed.",
    ],
  }
}
