// These tests run the real main on a simulated machine.
import server/scenarios { CommandResult, run_command }
import ./audit { Audit }

const blocked_example: Str = embed "../examples/blocked.txt"

// Runs the program on a machine of its own.
pub fn run_main(arguments: Str, input: Str = "") -> CommandResult {
  var result = CommandResult {}
  scenarios.run(main, autostart: false, () => { result = run_command(arguments, input: input) })
  result
}

fn with_tool(scene: fn()) { scenarios.run(main, autostart: false, scene) }

test "a seed gives the same storm each time, and another seed gives another" with scenarios {
  with_tool(() => {
    first = run_command("storm --seed 2")
    expect run_command("storm --seed 2") == first
    expect run_command("storm --seed 3").stdout != first.stdout
  })
}

test "a quiet run keeps every repair and discard, and the ending" with scenarios {
  with_tool(() => {
    full = run_command("storm --faults 40").stdout
    quiet = run_command("storm --faults 40 --quiet").stdout
    expect quiet.contains("REPAIRS") and not quiet.contains("* ")
    for word in ["REPAIRS", "DISCARDS", "DROPS", "BLOCKED", "Tremors: "] {
      expect quiet.count(word) == full.count(word)
    }
  })
}

test "a storm prints the ending that its disks call for, and exits accordingly" with scenarios {
  with_tool(() => {
    var exit_codes = Set<u8>()
    for seed in 1..=12 {
      storm = Storm { seed: u64(seed), tremors: 8, faults: 30 }
      var cluster = Cluster(storm.seed), audit = Audit()
      storm.run(edit cluster, seen => audit.watch(seen))
      expected = audit.expected_ending(cluster)
      result = run_command("storm --seed {seed} --tremors {storm.tremors} --faults {storm.faults}")
      expect result.stdout.cut_text("\n\n").1 == expected.lines.join("\n") + "\n"
      expect result.exit_code == expected.exit_code
      exit_codes.add(expected.exit_code)
    }

    expect exit_codes.size == 2
  })
}

test "a storm of nothing recovers, and a negative one is refused" with scenarios {
  with_tool(() => {
    empty = run_command("storm --tremors 0 --faults 0")
    expect empty.exit_code == 0 and empty.stdout.ends_with("Nothing blocks recovery.\n")
    expect run_command("storm --tremors -1").exit_code == 2
  })
}

// Plays a script quietly, and checks the exit code and what recovery did, leaving out the ticks.
// Returns the lines of the ending.
fn expect_play(text: Str, exit_code: u8, recovery: [Str]) -> List<Text> {
  result = run_command("play --quiet -", input: text)
  lines = result.stdout.lines()
  gap = lines.find("") else panic("a blank line comes before the ending")
  expect result.exit_code == exit_code and result.stderr == ""
  expect lines[..gap].map(line => line[8..]) == recovery
  lines[gap + 1..].map(line => "{line}")
}

test "the cluster stops and names a committed entry with no intact copy" with scenarios {
  with_tool(() => {
    answers = "(A's copy is damaged, B's copy is damaged, C lacks it)"
    ending = expect_play(blocked_example, 1, ["A is BLOCKED by entry 2 of term 1 {answers}"])
    expect ending[0] == "Tremors: 3 felt, 2 committed"
    expect ending[5..] == [
      "STOPPED: every copy of entry 2 of term 1 is damaged {answers}.",
      "  It records tremor 2 (M4.7), which was committed.",
    ]
  })
}

test "an entry that's waiting for a machine that's off is named" with scenarios {
  with_tool(() => {
    answers = "(A's copy is damaged, B lacks it, C hasn't answered)"
    text = "elect A\noff B\noff C\ntremor 1\ndamage A record 1\non B"
    ending = expect_play(text, 1, ["A WAITS to decide on entry 1 of term 1 {answers}"])
    expect ending[4..] == [
      "C: off, 0 entries",
      "WAITING: entry 1 of term 1 can't be repaired or discarded yet {answers}.",
      "  It records tremor 1 (M1.0), which might have been committed, for all that the leader knows.",
    ]
  })
}

test "a follower's stray entry is named while the machine that could clear it is off"
    with scenarios {
  with_tool(() => {
    answers = "(A has it, B lacks it, C hasn't answered)"
    stray = "elect A\noff B\noff C\ntremor 1\noff A"
    replacement = "on B\non C\nelect B\ntremor 2\noff B\noff C"
    text = "{stray}\n{replacement}\non A\non B\nwait\ntremor 3"
    ending = expect_play(text, 1, ["B WAITS to decide on entry 1 of term 1 {answers}"])
    expect ending[0] == "Tremors: 3 felt, 1 committed"
    expect ending[5..] == [
      "WAITING: entry 1 of term 1 can't be repaired or discarded yet {answers}.",
      "  It records tremor 1 (M1.0), which might have been committed, for all that the leader knows.",
    ]
  })
}

test "several lost entries are named in order, whichever was found first" with scenarios {
  with_tool(() => {
    var text = "elect A\ntremor 1\ntremor 2\ntremor 3\n", recovery = List<Text>()
    answers = "(A's copy is damaged, B's copy is damaged, C's copy is damaged)"
    for index in [2, 3, 1] {
      for member in ["A", "B", "C"] { text.add("damage {member} record {index}\n") }
      text.add("wait\n")
      recovery.push("A is BLOCKED by entry {index} of term 1 {answers}")
    }

    ending = expect_play(text, 1, recovery.map(line => line[..]))
    expect ending[5..] == [1, 2, 3].flat_map(index => [
      "STOPPED: every copy of entry {index} of term 1 is damaged {answers}.",
      "  It records tremor {index} (M{index}.0), which was committed.",
    ])
  })
}

test "a script that can't be run exits with 2, and says why" with scenarios {
  with_tool(() => {
    (input, message) = each(
      ("tremor 1\noff D", "line 2: expected a machine: A, B or C"),
      ("\ndamage A record 1", "line 2: that machine has no such entry to damage"),
    )

    expect run_command("play -", input: input)
      == CommandResult { exit_code: 2, stderr: "tremorlog: {message}\n" }
    expect run_command("play missing")
      == CommandResult { exit_code: 2, stderr: "tremorlog: \"missing\": no such file or folder\n" }
  })
}

// Plays these commands, and checks all that's printed.
fn expect_output(options: Str, commands: [Str], exit_code: u8, lines: [Str]) {
  expect run_command("play - {options}", input: commands.join("\n"))
    == CommandResult { exit_code, stdout: lines.join("\n") + "\n" }
}

test "the sensor's room has to be a whole number, at least 1" with scenarios {
  with_tool(() => {
    command = each("storm", "play -")
    result = run_command("{command} --keep {each("0", "-1", "1.5", "many", "")}")
    expect result.exit_code == 2 and result.stdout == "" and result.stderr.contains("--keep")
    expect run_command("{command} --keep 1").stdout.contains(" kept, ")
  })
}

test "a new disk has nothing to damage, and needs a machine" with scenarios {
  with_tool(() => {
    (input, message) = each(
      (
        "elect A\ntremor 1.0\nreplace C\ndamage C record 1",
        "line 4: that machine has no such entry to damage",
      ),
      ("tremor 1.0\nreplace D", "line 2: expected a machine: A, B or C"),
      (
        "replace",
        "line 1: expected tremor, elect, off, on, isolate, rejoin, tear, damage, replace, network or wait, with its arguments",
      ),
    )

    expect run_command("play - --quiet", input: input)
      == CommandResult { exit_code: 2, stderr: "tremorlog: {message}\n" }
  })
}

test "a committed entry with only a damaged copy is named beside one that's gone" with scenarios {
  with_tool(() => {
    commands: List<Str> = [
      "elect A", "tremor 6.8", "off C", "tremor 2.0", "damage C record 1", "replace A",
      "replace B", "on A", "on B", "on C",
    ]

    expect_output("--quiet", commands, 1, [
      "",
      "Tremors: 2 felt, 2 committed",
      "Entries: 0 repaired, 0 discarded, 0 interrupted writes dropped",
      "A: follower, 0 entries, 0 damaged",
      "B: follower, 0 entries, 0 damaged",
      "C: candidate, 1 entry, 1 damaged",
      "STOPPED: no intact copy of entry 1 of term 1 is left.",
      "  It records tremor 1 (M6.8), which was committed.",
      "STOPPED: every copy of entry 2 of term 1 was on a disk that has been replaced.",
      "  It records tremor 2 (M2.0), which was committed.",
    ])
  })
}

test "an entry that a machine can't identify counts as a damaged copy" with scenarios {
  with_tool(() => {
    commands: List<Str> = [
      "elect A", "isolate A", "tremor 1.0", "elect B", "tremor 6.8", "off A", "damage A record 1",
      "damage A label 1", "replace B", "replace C", "rejoin A", "on A", "on B", "on C",
    ]

    expect_output("--quiet", commands, 1, [
      "    80  A HALTS: entry 1 and its label are both damaged",
      "",
      "Tremors: 2 felt, 1 committed",
      "Entries: 0 repaired, 0 discarded, 0 interrupted writes dropped",
      "A: halted, 1 entry",
      "B: follower, 0 entries, 0 damaged",
      "C: follower, 0 entries, 0 damaged",
      "HALTED: A can't identify entry 1, whose label is damaged too.",
      "STOPPED: no intact copy of entry 1 of term 2 is left.",
      "  It records tremor 2 (M6.8), which was committed.",
      "WAITING: B can't refill its new disk while A is halted.",
      "WAITING: C can't refill its new disk while A is halted.",
    ])
  })
}

test "a committed entry with no intact copy is named though there's no majority" with scenarios {
  with_tool(() => {
    commands: List<Str> = [
      "elect A", "tremor 6.8", "tremor 2.0", "off A", "off B", "damage A record 1",
      "damage B record 1", "damage C record 1", "damage A record 2", "damage A label 2",
      "damage B record 2", "damage B label 2", "on A", "on B",
    ]

    expect_output("--quiet", commands, 1, [
      "    60  A HALTS: entry 2 and its label are both damaged",
      "    60  B HALTS: entry 2 and its label are both damaged",
      "",
      "Tremors: 2 felt, 2 committed",
      "Entries: 0 repaired, 0 discarded, 0 interrupted writes dropped",
      "A: halted, 2 entries",
      "B: halted, 2 entries",
      "C: candidate, 2 entries, 1 damaged",
      "HALTED: A can't identify entry 2, whose label is damaged too.",
      "HALTED: B can't identify entry 2, whose label is damaged too.",
      "STOPPED: no intact copy of entry 1 of term 1 is left.",
      "  It records tremor 1 (M6.8), which was committed.",
      "STOPPED: fewer than two machines are running and connected.",
    ])
  })
}

test "a whole record is intact, though its label is damaged and its machine is off" with scenarios {
  with_tool(() => {
    commands: List<Str> = [
      "elect A", "tremor 6.8", "off C", "damage C label 1", "replace A", "replace B", "on A",
      "on B",
    ]

    expect_output("--quiet", commands, 1, [
      "",
      "Tremors: 1 felt, 1 committed",
      "Entries: 0 repaired, 0 discarded, 0 interrupted writes dropped",
      "A: follower, 0 entries, 0 damaged",
      "B: follower, 0 entries, 0 damaged",
      "C: off, 1 entry",
      "WAITING: A can't refill its new disk while C is away.",
      "WAITING: B can't refill its new disk while C is away.",
    ])
  })
}

test "a tremor isn't named if its second copy was thrown away before it was committed"
    with scenarios {
  with_tool(() => {
    commands: List<Str> = [
      "elect A", "tremor 1.0", "off C", "network rough", "tremor 6.8", "replace B", "wait",
    ]

    expect_output("--quiet --seed 91", commands, 1, [
      "",
      "Tremors: 2 felt, 1 committed",
      "Entries: 0 repaired, 0 discarded, 0 interrupted writes dropped",
      "A: leader, 2 entries, 0 damaged",
      "B: off, 0 entries",
      "C: off, 1 entry",
      "STOPPED: fewer than two machines are running and connected.",
    ])
  })
}

// B's copy is repaired at tick 58, and then the other two are damaged while B is away.
fn repaired_then_away(wait: Int, leave: Str) -> Text {
  repair = "elect A\ntremor 6.8\nwait 5\ndamage B record 1\nwait {wait}"
  "{repair}\n{leave} B\ndamage A record 1\ndamage C record 1"
}

const waiting_for_b = "(A's copy is damaged, B hasn't answered, C's copy is damaged)"

test "the leader waits for a machine that was repaired and then went away" with scenarios {
  with_tool(() => {
    expect_output("--quiet", [repaired_then_away(30, "isolate")], 1, [
      "    58  B REPAIRS entry 1 of term 1 from A (A has it, B's copy is damaged, C has it)",
      "   103  A WAITS to decide on entry 1 of term 1 {waiting_for_b}",
      "",
      "Tremors: 1 felt, 1 committed",
      "Entries: 1 repaired, 0 discarded, 0 interrupted writes dropped",
      "A: leader, 1 entry, 1 damaged",
      "B: cut off, 1 entry, 0 damaged",
      "C: follower, 1 entry, 1 damaged",
      "WAITING: entry 1 of term 1 can't be repaired or discarded yet {waiting_for_b}.",
      "  It records tremor 1 (M6.8), which was committed.",
    ])
  })
}

test "it ends the same if that machine went away just after its repair" with scenarios {
  with_tool(() => {
    leave = each("isolate", "off")
    recovery: List<Str> = [
      "B REPAIRS entry 1 of term 1 from A (A has it, B's copy is damaged, C has it)",
      "A WAITS to decide on entry 1 of term 1 (A's copy is damaged, B hasn't answered, C's copy is damaged)",
    ]

    expect expect_play(repaired_then_away(15, leave), 1, recovery)
      == expect_play(repaired_then_away(30, leave), 1, recovery)
  })
}

test "a copy that a second flip has mended isn't called damaged in the ending" with scenarios {
  with_tool(() => {
    faults = "damage A record 1\ndamage B record 1 flip\ndamage C record 1\nwait"
    mend = each("off B\ndamage B record 1 flip", "damage B record 1 flip\nisolate B")
    ending = expect_play("elect A\ntremor 6.8\n{faults}\n{mend}", 1, [
      "A is BLOCKED by entry 1 of term 1 (A's copy is damaged, B's copy is damaged, C's copy is damaged)",
    ])

    expect ending[5..] == [
      "WAITING: entry 1 of term 1 can't be repaired or discarded yet {waiting_for_b}.",
      "  It records tremor 1 (M6.8), which was committed.",
    ]
  })
}

test "the post stays stopped if a machine whose copy is damaged answers and goes away"
    with scenarios {
  with_tool(() => {
    commands: List<Str> = [
      "elect A", "tremor 6.8", "damage A record 1", "damage B record 1", "damage C record 1",
      "wait", "off B",
    ]

    answers = "(A's copy is damaged, B's copy is damaged, C's copy is damaged)"
    expect_output("--quiet", commands, 1, [
      "    45  A is BLOCKED by entry 1 of term 1 {answers}",
      "",
      "Tremors: 1 felt, 1 committed",
      "Entries: 0 repaired, 0 discarded, 0 interrupted writes dropped",
      "A: leader, 1 entry, 1 damaged",
      "B: off, 1 entry",
      "C: follower, 1 entry, 1 damaged",
      "STOPPED: every copy of entry 1 of term 1 is damaged {answers}.",
      "  It records tremor 1 (M6.8), which was committed.",
    ])
  })
}

test "so it does if that copy had been repaired just before" with scenarios {
  with_tool(() => {
    repair = "elect A\ntremor 6.8\nwait 5\ndamage B record 1\nwait 15"
    faults = "damage A record 1\ndamage B record 1\ndamage C record 1\nwait 10\noff B"
    answers = "(A's copy is damaged, B's copy is damaged, C's copy is damaged)"
    ending = expect_play("{repair}\n{faults}", 1, [
      "B REPAIRS entry 1 of term 1 from A (A has it, B's copy is damaged, C has it)",
      "A is BLOCKED by entry 1 of term 1 {answers}",
    ])

    expect ending[5] == "STOPPED: every copy of entry 1 of term 1 is damaged {answers}."
  })
}

const long_log = "elect A\n" + "tremor 2.0\n".repeat(600)

// The commands that flip a bit in each of the first `count` blocks of these machines' areas.
fn flip_all(members: [Str], areas: [Str], count: Int) -> Text {
  var text = ""
  for member in members {
    for area in areas {
      for index in 1..=count { text.add("damage {member} {area} {index} flip\n") }
    }
  }

  text
}

test "many entries that wait for a machine are repaired as soon as it's back" with scenarios {
  with_tool(() => {
    faults = "off B\n" + flip_all(["A", "C"], ["record"], 600)
    text = "{long_log}{faults}wait\nwait {each(0, 60, 130, 200, 290)}\non B\nwait 30\noff B"
    result = run_command("play - --quiet", input: text)
    expect result.exit_code == 0 and result.stdout.count("REPAIRS") == 1200
  })
}

test "one of many blocked entries is repaired once a copy of it is mended" with scenarios {
  with_tool(() => {
    (member, index) = each(("A", 1), ("B", 333), ("C", 600))
    faults = flip_all(["A", "B", "C"], ["record"], 600)
    text = "{long_log}{faults}wait\ndamage {member} record {index} flip"
    stdout = run_command("play - --quiet", input: text).stdout
    expect stdout.count("REPAIRS entry {index} ") == 2 and stdout.count("STOPPED") == 599
  })
}

test "new damage doesn't wait its turn behind many blocked entries" with scenarios {
  with_tool(() => {
    faults = flip_all(["A", "B", "C"], ["record"], 599)
    text = "{long_log}{faults}wait\ndamage {each("A", "B")} record 600"
    lines = run_command("play -", input: text).stdout.lines()
    [found, repaired] = ["finds entry 600 ", "REPAIRS entry 600 "].map(words => {
      lines.first_where(line => line.contains(words))?.words().first()?.to_int()
        else panic("it's printed")
    }) else panic("there are two")

    expect repaired - found <= 20
  })
}

test "many labels are recovered as soon as a machine that has them is back" with scenarios {
  with_tool(() => {
    faults = "off A\noff B\noff C\n" + flip_all(["C"], ["record", "label"], 599)
    text = "{long_log}{faults}on C\nwait {each(1, 7, 60, 200, 370)}\non A\nwait 30\noff A"
    expect run_command("play - --quiet", input: text).stdout.count("RECOVERS") == 599
  })
}

test "one of many labels is recovered once a halted peer can supply it" with scenarios {
  with_tool(() => {
    faults = "off A\noff B\noff C\n" + flip_all(["B", "C"], ["record", "label"], 599)
    index = each(1, 333, 599)
    text =
      "{long_log}{faults}on B\non C\nwait\nwait {each(0, 150, 300)}\ndamage B record {index} flip"
    lines = run_command("play - --quiet", input: text).stdout.lines()
    expect lines.filter(line => line.contains("RECOVERS")).map(line => line[8..])
      == ["C RECOVERS the label of entry {index} of term 1 from B"]
  })
}
