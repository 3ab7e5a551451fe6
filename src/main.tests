// These test the command line. The tests in src/runs/ play scripts, and each file has one subject.
import server/scenarios { CommandResult, run_command }
import ./audit { AuditedPost }
import ./runs/tool { Run }

// Runs the program on a simulated machine of its own.
pub fn run_main(arguments: Str, input: Str = "") -> CommandResult {
  var result = CommandResult {}
  scenarios.run(main, autostart: false, () => { result = run_command(arguments, input: input) })
  result
}

with scenarios

test "a seed gives the same storm each time, and another seed gives another" {
  first = tool.storm("--seed 2")
  expect tool.storm("--seed 2") == first
  expect tool.storm("--seed 3").journal != first.journal
}

test "a quiet run keeps every repair and discard, and the ending" {
  full = tool.storm("--faults 40")
  quiet = tool.storm("--faults 40 --quiet")
  expect quiet.count("REPAIRS") > 0 and quiet.count("* ") == 0
  for word in ["REPAIRS", "DISCARDS", "DROPS", "BLOCKED", "Tremors: "] {
    expect quiet.count(word) == full.count(word)
  }
}

test "a storm prints the ending that its disks call for, and exits accordingly" {
  var exit_codes = Set<u8>()
  for seed in 1..=12 {
    storm = Storm { seed: u64(seed), tremors: 8, faults: 30 }
    var post = AuditedPost(storm.seed)
    post.run_storm(storm)
    expected = post.audit.expected_ending(post.cluster)
    run = tool.storm("--seed {seed} --tremors {storm.tremors} --faults {storm.faults}")
    expect run.ending.join("\n") == expected.lines.join("\n")
    expect run.exit_code == expected.exit_code
    exit_codes.add(expected.exit_code)
  }

  expect exit_codes.size == 2
}

test "a storm of nothing recovers, and a negative one is refused" {
  empty = tool.storm("--tremors 0 --faults 0")
  expect empty.exit_code == 0 and empty.outcome() == ["Nothing blocks recovery."]
  expect run_main("storm --tremors -1").exit_code == 2
}

test "the sensor's room has to be a whole number, at least 1" {
  command = each("storm", "play -")
  result = run_main("{command} --keep {each("0", "-1", "1.5", "many", "")}")
  expect result.exit_code == 2 and result.stdout == "" and result.stderr.contains("--keep")
  expect run_main("{command} --keep 1").stdout.contains(" kept, ")
}

test "a script that can't be run exits with 2, and says why" {
  (input, message) = each(
    ("tremor 1\noff D", "line 2: expected a machine: A, B or C"),
    ("\ndamage A record 1", "line 2: that machine has no such entry to damage"),
  )

  expect run_main("play -", input: input)
    == CommandResult { exit_code: 2, stderr: "tremorlog: {message}\n" }
  expect run_main("play missing")
    == CommandResult { exit_code: 2, stderr: "tremorlog: \"missing\": no such file or folder\n" }
}

test "a new disk has nothing to damage, and needs a machine" {
  (input, message) = each(
    (
      "elect A\ntremor 1.0\nreplace C\ndamage C record 1",
      "line 4: that machine has no such entry to damage",
    ),
    ("tremor 1.0\nreplace D", "line 2: expected a machine: A, B or C"),
    (
      "replace",
      "line 1: expected tremor, elect, off, on, isolate, rejoin, tear, damage, replace, network or wait, with its arguments",
    ),
  )

  expect run_main("play - --quiet", input: input)
    == CommandResult { exit_code: 2, stderr: "tremorlog: {message}\n" }
}

test "a script is read from the file that's named" {
  text = "elect A\ntremor 1.5\n"
  scenarios.run(main, autostart: false, files: [("faults.txt", text)], () => {
    from_file = run_command("play faults.txt")
    expect from_file.exit_code == 0 and from_file == run_command("play -", input: text)
  })
}

test "a script may have comments, blank lines, lower case and a magnitude below zero" {
  text = """
    # No majority.
    off a
    isolate b

    tremor -0.5  # This one is refused.
    on A
    elect A
    tremor 4
    """

  expect tool.play(text) == Run {
    exit_code: 0,
    journal: [
      "     0  * A loses power",
      "     0  * B is cut off from the network",
      "   200  tremor 1 (M-0.5) is refused: no leader can take it",
      "   220  * A is powered on",
      "   257  C leads term 8",
      "   258  C takes tremor 2 (M4.0) as entry 1 of term 8",
      "   267  tremor 2 (M4.0) is committed as entry 1",
    ],
    ending: [
      "Tremors: 2 felt, 1 committed",
      "Entries: 0 repaired, 0 discarded, 0 interrupted writes dropped",
      "A: follower, 1 entry, 0 damaged",
      "B: cut off, 0 entries, 0 damaged",
      "C: leader, 1 entry, 0 damaged",
      "Nothing blocks recovery.",
    ],
  }
}
