// With --keep, the sensor keeps each tremor until it's committed.
import server/scenarios
import ./tool { Run, play }

const outage_example: Str = embed "../../examples/outage.txt"

with scenarios

test "an earthquake in an outage is only committed if the sensor keeps it" {
  offered_once = play(outage_example, "--quiet")
  expect offered_once.exit_code == 0 and offered_once.journal == []
  expect offered_once.tremor_totals() == "Tremors: 3 felt, 0 committed"

  kept = play(outage_example, "--keep 2")
  expect kept.events().has("tremor 1 (M6.8) is committed as entry 1")
  expect kept.tremor_totals() == "Tremors: 3 felt, 2 committed, 0 kept, 1 lost"
}

test "a full sensor gives up the weakest, and of equals the newest" {
  script = """
    off A; off B; off C; tremor 2.0; tremor 1.0; tremor 1.0
    tremor 3.0; tremor 1.0; tremor 0.5; tremor 1.1
    """

  expect play(script, "--keep 3") == Run {
    exit_code: 1,
    journal: [
      "     0  * A loses power",
      "     0  * B loses power",
      "     0  * C loses power",
      "     0  tremor 1 (M2.0) is kept: no leader can take it",
      "    20  tremor 2 (M1.0) is kept: no leader can take it",
      "    40  tremor 3 (M1.0) is kept: no leader can take it",
      "    60  tremor 3 (M1.0) is LOST: the sensor is full",
      "    60  tremor 4 (M3.0) is kept: no leader can take it",
      "    80  tremor 5 (M1.0) is LOST: the sensor is full",
      "   100  tremor 6 (M0.5) is LOST: the sensor is full",
      "   120  tremor 2 (M1.0) is LOST: the sensor is full",
      "   120  tremor 7 (M1.1) is kept: no leader can take it",
    ],
    ending: [
      "Tremors: 7 felt, 0 committed, 3 kept, 4 lost",
      "Entries: 0 repaired, 0 discarded, 0 interrupted writes dropped",
      "A: off, 0 entries",
      "B: off, 0 entries",
      "C: off, 0 entries",
      "Still kept: tremor 1 (M2.0)",
      "Still kept: tremor 4 (M3.0)",
      "Still kept: tremor 7 (M1.1)",
      "STOPPED: fewer than two machines are running and connected.",
    ],
  }
}

test "a tremor that was taken stays, though a stronger one is lost" {
  script = """
    elect A; off B; off C; tremor 1.0; off A; tremor 2.0; tremor 6.0
    tremor 5.0; on A; on B; on C; elect A; wait; tremor 0.5
    """

  expect play(script, "--keep 2 --quiet") == Run {
    exit_code: 0,
    journal: [
      "    60  tremor 2 (M2.0) is LOST: the sensor is full",
      "    80  tremor 4 (M5.0) is LOST: the sensor is full",
    ],
    ending: [
      "Tremors: 5 felt, 3 committed, 0 kept, 2 lost",
      "Entries: 0 repaired, 0 discarded, 0 interrupted writes dropped",
      "A: leader, 3 entries, 0 damaged",
      "B: follower, 3 entries, 0 damaged",
      "C: follower, 3 entries, 0 damaged",
      "Nothing blocks recovery.",
    ],
  }
}

test "a tremor that a cut-off leader took is committed by the next" {
  script = "elect A; tremor 1.1; isolate A; tremor 6.8; elect B; wait; tremor 2.0"
  expect play(script, "--keep 5 --quiet") == Run {
    exit_code: 0,
    journal: [],
    ending: [
      "Tremors: 3 felt, 3 committed, 0 kept, 0 lost",
      "Entries: 0 repaired, 0 discarded, 0 interrupted writes dropped",
      "A: cut off, 2 entries, 0 damaged",
      "B: leader, 3 entries, 0 damaged",
      "C: follower, 3 entries, 0 damaged",
      "Nothing blocks recovery.",
    ],
  }
}

test "a new leader doesn't take a tremor that it already holds" {
  script = """
    elect A; tremor 1.1; off C; tear B label 100
    tremor 2.2; off A; on B; on C; elect B; tremor 3.3
    """

  expect play(script, "--keep 5") == Run {
    exit_code: 0,
    journal: [
      "     3  A leads term 1",
      "    20  A takes tremor 1 (M1.1) as entry 1 of term 1",
      "    25  tremor 1 (M1.1) is committed as entry 1",
      "    40  * C loses power",
      "    40  * B's next label write will be torn",
      "    40  A takes tremor 2 (M2.2) as entry 2 of term 1",
      "    41  * B loses power 100% through a label write",
      "    60  * A loses power",
      "    60  * B is powered on",
      "    60  * C is powered on",
      "    63  B leads term 2",
      "    72  tremor 2 (M2.2) is committed as entry 2",
      "    80  B takes tremor 3 (M3.3) as entry 3 of term 2",
      "    84  tremor 3 (M3.3) is committed as entry 3",
    ],
    ending: [
      "Tremors: 3 felt, 3 committed, 0 kept, 0 lost",
      "Entries: 0 repaired, 0 discarded, 0 interrupted writes dropped",
      "A: off, 2 entries",
      "B: leader, 3 entries, 0 damaged",
      "C: follower, 3 entries, 0 damaged",
      "Nothing blocks recovery.",
    ],
  }
}

test "a tremor whose write was dropped is taken again" {
  script = "elect A; tremor 1.1; tear A record 50; tremor 2.2; on A; elect A; tremor 3.3"
  expect play(script, "--keep 5 --quiet") == Run {
    exit_code: 0,
    journal: ["    60  A DROPS an interrupted write at 2, whose label was never finished"],
    ending: [
      "Tremors: 3 felt, 3 committed, 0 kept, 0 lost",
      "Entries: 0 repaired, 0 discarded, 1 interrupted write dropped",
      "A: leader, 3 entries, 0 damaged",
      "B: follower, 3 entries, 0 damaged",
      "C: follower, 3 entries, 0 damaged",
      "Nothing blocks recovery.",
    ],
  }
}

test "a tremor whose entry was discarded is taken again" {
  script = """
    elect A; tremor 1.1; off B; off C; tremor 2.2
    damage A record 2; wait 60; tremor 3.3; on B; on C; wait
    """

  expect play(script, "--keep 5 --quiet") == Run {
    exit_code: 0,
    journal: [
      "    93  A WAITS to decide on entry 2 of term 1 (A's copy is damaged, B hasn't answered, C hasn't answered)",
      "   147  A WAITS to decide on entry 2 of term 1 (A's copy is damaged, B lacks it, C hasn't answered)",
      "   154  A DISCARDS entry 2 of term 1 (A's copy is damaged, B lacks it, C lacks it)",
    ],
    ending: [
      "Tremors: 3 felt, 3 committed, 0 kept, 0 lost",
      "Entries: 0 repaired, 1 discarded, 0 interrupted writes dropped",
      "A: leader, 3 entries, 0 damaged",
      "B: follower, 3 entries, 0 damaged",
      "C: follower, 3 entries, 0 damaged",
      "Nothing blocks recovery.",
    ],
  }
}

test "the sensor's copy repairs nothing, and a blocked cluster leaves tremors kept" {
  script = """
    elect A; tremor 1.1; off C; tear B label 100; tremor 2.2
    damage A record 2; damage B record 2; on B; on C; wait; tremor 3.3
    """

  expect play(script, "--keep 5 --quiet") == Run {
    exit_code: 1,
    journal: [
      "    67  A is BLOCKED by entry 2 of term 1 (A's copy is damaged, B's copy is damaged, C lacks it)",
    ],
    ending: [
      "Tremors: 3 felt, 2 committed, 1 kept, 0 lost",
      "Entries: 0 repaired, 0 discarded, 0 interrupted writes dropped",
      "A: leader, 2 entries, 1 damaged",
      "B: follower, 2 entries, 1 damaged",
      "C: follower, 1 entry, 0 damaged",
      "Still kept: tremor 3 (M3.3)",
      "STOPPED: every copy of entry 2 of term 1 is damaged (A's copy is damaged, B's copy is damaged, C lacks it).",
      "  It records tremor 2 (M2.2), which was committed.",
    ],
  }
}

test "a tremor that two machines saved is committed, though both copies are damaged" {
  script = """
    elect A; off C; tear B label 100; tremor 6.8; off A
    damage A record 1; damage B record 1; on A; on B; on C
    """

  run = play(script, "--keep 5")
  expect run.tremor_totals() == "Tremors: 1 felt, 1 committed, 0 kept, 0 lost"
  expect run.ending.last() == "  It records tremor 1 (M6.8), which was committed."
}

// The logs grow faster than they're scrubbed, so the scrub is a long time coming back to entry 1.
test "a run doesn't end before it has found damage behind a long backlog" {
  outage = "off A; off B; off C; " + "tremor 2.0; ".repeat(500) + "on A; on B; on C; wait 2"
  damage = "damage A record 1; damage B record 1; damage C record 1"
  run = play("elect A; {"tremor 1.0; ".repeat(100)}{outage}; {damage}", "--keep 500 --quiet")
  expect run.exit_code == 1
  expect run.tremor_totals() == "Tremors: 600 felt, 600 committed, 0 kept, 0 lost"
  expect run.count("STOPPED: every copy of entry 1 of term 1 is damaged") == 1
}
