// An entry that a majority lacks is discarded, and reported once wherever the power fails.
import server/scenarios
import ./tool { Run, play, storm }

const discard_example: Str = embed "../../examples/discard.txt"

// A has saved entry 2, and its peers haven't.
const unsent_entry = "elect A; tremor 1.5; off B; off C; tremor 2.5"

// A finds that entry damaged, and the power fails as it's discarded.
fn torn_discard(tear: Str) -> Text {
  "{unsent_entry}; damage A record 2; tear A {tear}; on B; on C; wait"
}

// A comes back to a leader who has a different entry 2, and the power fails in its first discard.
const torn_return = "off A; on B; on C; elect B; tremor 4.5; tear A record 50; on A; wait; on A"

with scenarios

test "a discard waits for a majority that lacks the entry" {
  run = play(discard_example, "--quiet")
  expect run.exit_code == 0
  expect run.events() == [
    "A WAITS to decide on entry 2 of term 1 (A's copy is damaged, B lacks it, C hasn't answered)",
    "A DISCARDS entry 2 of term 1 (A's copy is damaged, B lacks it, C lacks it)",
  ]

  expect run.tremor_totals() == "Tremors: 3 felt, 2 committed"
  expect run.entry_totals() == "Entries: 0 repaired, 1 discarded, 0 interrupted writes dropped"
}

test "a discard of several entries names the first, and counts them all" {
  (count, later) = each((1, ""), (2, " and the 1 after it"), (4, " and the 3 after it"))
  unsent = "off B; off C; " + "tremor 2; ".repeat(count)
  run = play("elect A; tremor 1; {unsent}damage A record 2; on B; on C; wait; tremor 3", "--quiet")
  expect run.exit_code == 0
  expect run.events()
    == ["A DISCARDS entry 2 of term 1{later} (A's copy is damaged, B lacks it, C lacks it)"]

  expect run.ending[..2] == [
    "Tremors: {count + 2} felt, 2 committed",
    "Entries: 0 repaired, {count} discarded, 0 interrupted writes dropped",
  ]
}

test "a discard that loses power as its labels are erased isn't called a drop" {
  faults = "damage A record 2; tear A label 100"
  script = "{unsent_entry}; tremor 3.5; {faults}; on B; on C; wait; on A"
  expect play(script, "--quiet") == Run {
    exit_code: 0,
    journal: [
      "    94  A DISCARDS entry 2 of term 1 and the 1 after it (A's copy is damaged, B lacks it, C lacks it)",
    ],
    ending: [
      "Tremors: 3 felt, 1 committed",
      "Entries: 0 repaired, 2 discarded, 0 interrupted writes dropped",
      "A: follower, 1 entry, 0 damaged",
      "B: follower, 1 entry, 0 damaged",
      "C: leader, 1 entry, 0 damaged",
      "Nothing blocks recovery.",
    ],
  }
}

test "a discard is printed at its tick, before the line about losing power" {
  expect play("{torn_discard("record 50")}; on A") == Run {
    exit_code: 0,
    journal: [
      "     3  A leads term 1",
      "    20  A takes tremor 1 (M1.5) as entry 1 of term 1",
      "    25  tremor 1 (M1.5) is committed as entry 1",
      "    40  * B loses power",
      "    40  * C loses power",
      "    40  A takes tremor 2 (M2.5) as entry 2 of term 1",
      "    60  * A's record 2 is zeroed",
      "    60  * A's next record write will be torn",
      "    60  * B is powered on",
      "    60  * C is powered on",
      "    61  A finds entry 2 of term 1 damaged",
      "    72  A leads term 2",
      "    74  A DISCARDS entry 2 of term 1 (A's copy is damaged, B lacks it, C lacks it)",
      "    74  * A loses power 50% through a record write",
      "   101  C leads term 3",
      "   262  * A is powered on",
    ],
    ending: [
      "Tremors: 2 felt, 1 committed",
      "Entries: 0 repaired, 1 discarded, 0 interrupted writes dropped",
      "A: follower, 1 entry, 0 damaged",
      "B: follower, 1 entry, 0 damaged",
      "C: leader, 1 entry, 0 damaged",
      "Nothing blocks recovery.",
    ],
  }
}

test "a discard is counted even if its machine never comes back" {
  expect play(torn_discard("record 100"), "--quiet") == Run {
    exit_code: 0,
    journal: ["    74  A DISCARDS entry 2 of term 1 (A's copy is damaged, B lacks it, C lacks it)"],
    ending: [
      "Tremors: 2 felt, 1 committed",
      "Entries: 0 repaired, 1 discarded, 0 interrupted writes dropped",
      "A: off, 1 entry",
      "B: follower, 1 entry, 0 damaged",
      "C: leader, 1 entry, 0 damaged",
      "Nothing blocks recovery.",
    ],
  }
}

test "an entry is polled again if the power fails before its label is erased" {
  expect play("{torn_discard("label 50")}; on A", "--quiet") == Run {
    exit_code: 0,
    journal: ["   274  A DISCARDS entry 2 of term 1 (A's copy is damaged, B lacks it, C lacks it)"],
    ending: [
      "Tremors: 2 felt, 1 committed",
      "Entries: 0 repaired, 1 discarded, 0 interrupted writes dropped",
      "A: follower, 1 entry, 0 damaged",
      "B: follower, 1 entry, 0 damaged",
      "C: leader, 1 entry, 0 damaged",
      "Nothing blocks recovery.",
    ],
  }
}

test "a restart doesn't take back an intact entry that was discarded" {
  expect play("{unsent_entry}; {torn_return}", "--quiet") == Run {
    exit_code: 0,
    journal: ["   110  A DISCARDS entry 2 of term 1 (A has it, B lacks it, C lacks it)"],
    ending: [
      "Tremors: 3 felt, 2 committed",
      "Entries: 0 repaired, 1 discarded, 0 interrupted writes dropped",
      "A: follower, 2 entries, 0 damaged",
      "B: leader, 2 entries, 0 damaged",
      "C: follower, 2 entries, 0 damaged",
      "Nothing blocks recovery.",
    ],
  }
}

test "an entry before a discard that lost power is discarded in its own turn" {
  script = "{unsent_entry}; tremor 3.5; damage A record 3; {torn_return}"
  expect play(script, "--quiet") == Run {
    exit_code: 0,
    journal: [
      "   128  A DISCARDS entry 3 of term 1 (A's copy is damaged, B lacks it, C lacks it)",
      "   338  A DISCARDS entry 2 of term 1 (A has it, B lacks it, C lacks it)",
    ],
    ending: [
      "Tremors: 4 felt, 2 committed",
      "Entries: 0 repaired, 2 discarded, 0 interrupted writes dropped",
      "A: follower, 2 entries, 0 damaged",
      "B: leader, 2 entries, 0 damaged",
      "C: follower, 2 entries, 0 damaged",
      "Nothing blocks recovery.",
    ],
  }
}

test "a later entry in a discarded one's place is dropped or repaired as usual" {
  (later, recovery, counts) = each(
    (
      "tear A record 50; tremor 3.5",
      "   383  A DROPS an interrupted write at 2, whose label was never finished",
      "Entries: 0 repaired, 1 discarded, 1 interrupted write dropped",
    ),
    (
      "tremor 3.5; off A; damage A record 2",
      "   387  A REPAIRS entry 2 of term 3 from B (A's copy is damaged, B has it, C has it)",
      "Entries: 1 repaired, 1 discarded, 0 interrupted writes dropped",
    ),
  )

  script = "{torn_discard("record 50")}; on A; wait; {later}; on A"
  expect play(script, "--quiet") == Run {
    exit_code: 0,
    journal: [
      "    74  A DISCARDS entry 2 of term 1 (A's copy is damaged, B lacks it, C lacks it)",
      recovery,
    ],
    ending: [
      "Tremors: 3 felt, 2 committed",
      counts,
      "A: follower, 2 entries, 0 damaged",
      "B: follower, 2 entries, 0 damaged",
      "C: leader, 2 entries, 0 damaged",
      "Nothing blocks recovery.",
    ],
  }
}

test "a storm tells a discard that lost power from an interrupted write" {
  run = storm("--seed 80 --quiet")
  expect run.count("   161  C DROPS an interrupted write at 9,") == 1
  expect run.count("   315  A DISCARDS entry 16 of term 2 ") == 1
  expect run.count("DROPS") == 1
}

test "misdirected writes don't put a discarded entry in a committed one's place" {
  // A's first slot gets a copy of the entry that A then discards. It isn't repaired for now.
  stray = "{unsent_entry}; off A; damage A record 1 misdirect"
  replacement = "on B; on C; elect B; off C; tremor 3.5; damage B record 1; on A; wait"
  faults = "off A; damage A record 2 misdirect; damage A label 2"
  run = play("{stray}; {replacement}; {faults}; off B; on A; on C; wait; on B", "--quiet")
  expect run.exit_code == 1
  expect run.events() == [
    "A DISCARDS entry 2 of term 1 (A has it, B lacks it, C lacks it)",
    "B WAITS to decide on entry 1 of term 1 (A's copy is damaged, B's copy is damaged, C hasn't answered)",
    "A HALTS: entry 2 and its label are both damaged",
    "B REPAIRS entry 1 of term 1 from C (A hasn't answered, B's copy is damaged, C has it)",
  ]

  expect run.tremor_totals() == "Tremors: 3 felt, 2 committed"
  expect run.machines()[1..].all(line => line.ends_with("2 entries, 0 damaged"))
}

test "a leader steps down for an entry that both followers have, and its own is discarded" {
  script = """
    elect A; isolate A; tremor 6.8; elect B; isolate B; tremor 1.0; off B; rejoin A; elect A
    elect A; elect A; on B; rejoin B; off A; elect B; elect B; on A; wait; tremor 2.0
    """

  expect play(script) == Run {
    exit_code: 0,
    journal: [
      "     3  A leads term 1",
      "    20  * A is cut off from the network",
      "    20  A takes tremor 1 (M6.8) as entry 1 of term 1",
      "    46  B leads term 2",
      "    60  * B is cut off from the network",
      "    60  B takes tremor 2 (M1.0) as entry 1 of term 2",
      "    80  * B loses power",
      "    80  * A is back on the network",
      "   122  A leads term 5",
      "   130  tremor 1 (M6.8) is committed as entry 1",
      "   140  * B is powered on",
      "   140  * B is back on the network",
      "   140  * A loses power",
      "   180  * A is powered on",
      "   195  B leads term 7",
      "   202  B steps down for entry 1 of term 1 (A has it, B lacks it, C has it)",
      "   231  A leads term 8",
      "   241  B DISCARDS entry 1 of term 2 (A lacks it, B has it, C lacks it)",
      "   381  A takes tremor 3 (M2.0) as entry 2 of term 8",
      "   384  tremor 3 (M2.0) is committed as entry 2",
    ],
    ending: [
      "Tremors: 3 felt, 2 committed",
      "Entries: 0 repaired, 1 discarded, 0 interrupted writes dropped",
      "A: leader, 2 entries, 0 damaged",
      "B: follower, 2 entries, 0 damaged",
      "C: follower, 2 entries, 0 damaged",
      "Nothing blocks recovery.",
    ],
  }
}
