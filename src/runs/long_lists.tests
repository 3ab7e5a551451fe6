// A long list of stuck polls or lost labels is repeated less often, which mustn't hold recovery up.
import server/scenarios
import ./tool { Run, play }

const long_log = "elect A" + "; tremor 2.0".repeat(600)

// The commands that flip a bit in each of the first `count` blocks of these machines' areas.
fn flip_all(members: [Str], areas: [Str], count: Int) -> Text {
  var commands = List<Text>()
  for member in members {
    for area in areas {
      for index in 1..=count { commands.push("damage {member} {area} {index} flip") }
    }
  }

  commands.join("; ")
}

with scenarios

test "many entries that wait for a machine are repaired as soon as it's back" {
  faults = "off B; {flip_all(["A", "C"], ["record"], 600)}; wait"
  visit = "wait {each(0, 60, 130, 200, 290)}; on B; wait 30; off B"
  run = play("{long_log}; {faults}; {visit}", "--quiet")
  expect run.exit_code == 0 and run.count("REPAIRS") == 1200
}

test "one of many blocked entries is repaired once a copy of it is mended" {
  (member, index) = each(("A", 1), ("B", 333), ("C", 600))
  faults = flip_all(["A", "B", "C"], ["record"], 600)
  run = play("{long_log}; {faults}; wait; damage {member} record {index} flip", "--quiet")
  expect run.count("REPAIRS entry {index} ") == 2 and run.count("STOPPED") == 599
}

test "new damage doesn't wait its turn behind many blocked entries" {
  faults = flip_all(["A", "B", "C"], ["record"], 599)
  lines = play("{long_log}; {faults}; wait; damage {each("A", "B")} record 600").journal
  [found, repaired] = ["finds entry 600 ", "REPAIRS entry 600 "].map(words => {
    lines.first_where(line => line.contains(words))?.words().first()?.to_int()
      else panic("it's printed")
  }) else panic("there are two")

  expect repaired - found <= 20
}

test "many labels are recovered as soon as a machine that has them is back" {
  faults = "off A; off B; off C; {flip_all(["C"], ["record", "label"], 599)}; on C"
  visit = "wait {each(1, 7, 60, 200, 370)}; on A; wait 30; off A"
  expect play("{long_log}; {faults}; {visit}", "--quiet").count("RECOVERS") == 599
}

test "one of many labels is recovered once a halted peer can supply it" {
  faults = "off A; off B; off C; {flip_all(["B", "C"], ["record", "label"], 599)}; on B; on C; wait"
  index = each(1, 333, 599)
  mend = "wait {each(0, 150, 300)}; damage B record {index} flip"
  run = play("{long_log}; {faults}; {mend}", "--quiet")
  expect run.events().filter(line => line.contains("RECOVERS"))
    == ["C RECOVERS the label of entry {index} of term 1 from B"]
}

test "nine stuck polls, which is one too many for each heartbeat, are repaired once B is back" {
  var script = "elect A" + "; tremor 2.0".repeat(9) + "; off B"
  for member in ["A", "C"] {
    for index in 1..=9 { script.add("; damage {member} record {index}") }
  }

  expect play("{script}; wait; on B; tremor 6.8", "--quiet") == Run {
    exit_code: 0,
    journal: [
      "   233  A WAITS to decide on entry 2 of term 1 (A's copy is damaged, B hasn't answered, C's copy is damaged)",
      "   233  A WAITS to decide on entry 3 of term 1 (A's copy is damaged, B hasn't answered, C's copy is damaged)",
      "   233  A WAITS to decide on entry 4 of term 1 (A's copy is damaged, B hasn't answered, C's copy is damaged)",
      "   238  A WAITS to decide on entry 5 of term 1 (A's copy is damaged, B hasn't answered, C's copy is damaged)",
      "   238  A WAITS to decide on entry 6 of term 1 (A's copy is damaged, B hasn't answered, C's copy is damaged)",
      "   238  A WAITS to decide on entry 7 of term 1 (A's copy is damaged, B hasn't answered, C's copy is damaged)",
      "   238  A WAITS to decide on entry 8 of term 1 (A's copy is damaged, B hasn't answered, C's copy is damaged)",
      "   238  A WAITS to decide on entry 9 of term 1 (A's copy is damaged, B hasn't answered, C's copy is damaged)",
      "   238  A WAITS to decide on entry 1 of term 1 (A's copy is damaged, B hasn't answered, C's copy is damaged)",
      "   420  A REPAIRS entry 2 of term 1 from B (A's copy is damaged, B has it, C's copy is damaged)",
      "   421  A REPAIRS entry 4 of term 1 from B (A's copy is damaged, B has it, C's copy is damaged)",
      "   421  A REPAIRS entry 8 of term 1 from B (A's copy is damaged, B has it, C's copy is damaged)",
      "   422  A REPAIRS entry 9 of term 1 from B (A's copy is damaged, B has it, C's copy is damaged)",
      "   422  C REPAIRS entry 2 of term 1 from B (A's copy is damaged, B has it, C's copy is damaged)",
      "   422  A REPAIRS entry 5 of term 1 from B (A's copy is damaged, B has it, C's copy is damaged)",
      "   422  C REPAIRS entry 4 of term 1 from B (A's copy is damaged, B has it, C's copy is damaged)",
      "   422  C REPAIRS entry 8 of term 1 from B (A's copy is damaged, B has it, C's copy is damaged)",
      "   423  A REPAIRS entry 6 of term 1 from B (A's copy is damaged, B has it, C's copy is damaged)",
      "   423  A REPAIRS entry 1 of term 1 from B (A's copy is damaged, B has it, C's copy is damaged)",
      "   423  A REPAIRS entry 7 of term 1 from B (A's copy is damaged, B has it, C's copy is damaged)",
      "   424  A REPAIRS entry 3 of term 1 from B (A's copy is damaged, B has it, C's copy is damaged)",
      "   424  C REPAIRS entry 9 of term 1 from B (A's copy is damaged, B has it, C's copy is damaged)",
      "   424  C REPAIRS entry 5 of term 1 from B (A's copy is damaged, B has it, C's copy is damaged)",
      "   424  C REPAIRS entry 6 of term 1 from B (A's copy is damaged, B has it, C's copy is damaged)",
      "   425  C REPAIRS entry 3 of term 1 from B (A's copy is damaged, B has it, C's copy is damaged)",
      "   426  C REPAIRS entry 1 of term 1 from B (A's copy is damaged, B has it, C's copy is damaged)",
      "   426  C REPAIRS entry 7 of term 1 from B (A's copy is damaged, B has it, C's copy is damaged)",
    ],
    ending: [
      "Tremors: 10 felt, 10 committed",
      "Entries: 18 repaired, 0 discarded, 0 interrupted writes dropped",
      "A: leader, 10 entries, 0 damaged",
      "B: follower, 10 entries, 0 damaged",
      "C: follower, 10 entries, 0 damaged",
      "Nothing blocks recovery.",
    ],
  }
}
