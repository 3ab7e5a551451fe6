// These tests run the real main on a simulated machine.
import server/scenarios { CommandResult, run_command }
import ./audit { Audit }

// Runs the program on a machine of its own.
pub fn run_main(arguments: Str, input: Str = "") -> CommandResult {
  var result = CommandResult {}
  scenarios.run(main, autostart: false, () => { result = run_command(arguments, input: input) })
  result
}

fn with_tool(scene: fn()) { scenarios.run(main, autostart: false, scene) }

test "a seed gives the same storm each time, and another seed gives another" with scenarios {
  with_tool(() => {
    first = run_command("storm --seed 2")
    expect run_command("storm --seed 2") == first
    expect run_command("storm --seed 3").stdout != first.stdout
  })
}

test "a quiet run keeps every repair and discard, and the ending" with scenarios {
  with_tool(() => {
    full = run_command("storm --faults 40").stdout
    quiet = run_command("storm --faults 40 --quiet").stdout
    expect quiet.contains("REPAIRS") and not quiet.contains("* ")
    for word in ["REPAIRS", "DISCARDS", "DROPS", "BLOCKED", "Tremors: "] {
      expect quiet.count(word) == full.count(word)
    }
  })
}

test "a storm prints the ending that its disks call for, and exits accordingly" with scenarios {
  with_tool(() => {
    var exit_codes = Set<u8>()
    for seed in 1..=12 {
      storm = Storm { seed: u64(seed), tremors: 8, faults: 30 }
      var cluster = Cluster(storm.seed), audit = Audit()
      storm.run(edit cluster, seen => audit.watch(seen))
      expected = audit.expected_ending(cluster)
      result = run_command("storm --seed {seed} --tremors {storm.tremors} --faults {storm.faults}")
      expect result.stdout.cut_text("\n\n").1 == expected.lines.join("\n") + "\n"
      expect result.exit_code == expected.exit_code
      exit_codes.add(expected.exit_code)
    }

    expect exit_codes.size == 2
  })
}

test "a storm of nothing recovers, and a negative one is refused" with scenarios {
  with_tool(() => {
    empty = run_command("storm --tremors 0 --faults 0")
    expect empty.exit_code == 0 and empty.stdout.ends_with("Nothing blocks recovery.\n")
    expect run_command("storm --tremors -1").exit_code == 2
  })
}

test "a script that can't be run exits with 2, and says why" with scenarios {
  with_tool(() => {
    (input, message) = each(
      ("tremor 1\noff D", "line 2: expected a machine: A, B or C"),
      ("\ndamage A record 1", "line 2: that machine has no such entry to damage"),
    )

    expect run_command("play -", input: input)
      == CommandResult { exit_code: 2, stderr: "tremorlog: {message}\n" }
    expect run_command("play missing")
      == CommandResult { exit_code: 2, stderr: "tremorlog: \"missing\": no such file or folder\n" }
  })
}

test "the sensor's room has to be a whole number, at least 1" with scenarios {
  with_tool(() => {
    command = each("storm", "play -")
    result = run_command("{command} --keep {each("0", "-1", "1.5", "many", "")}")
    expect result.exit_code == 2 and result.stdout == "" and result.stderr.contains("--keep")
    expect run_command("{command} --keep 1").stdout.contains(" kept, ")
  })
}

test "a new disk has nothing to damage, and needs a machine" with scenarios {
  with_tool(() => {
    (input, message) = each(
      (
        "elect A\ntremor 1.0\nreplace C\ndamage C record 1",
        "line 4: that machine has no such entry to damage",
      ),
      ("tremor 1.0\nreplace D", "line 2: expected a machine: A, B or C"),
      (
        "replace",
        "line 1: expected tremor, elect, off, on, isolate, rejoin, tear, damage, replace, network or wait, with its arguments",
      ),
    )

    expect run_command("play - --quiet", input: input)
      == CommandResult { exit_code: 2, stderr: "tremorlog: {message}\n" }
  })
}

const long_log = "elect A\n" + "tremor 2.0\n".repeat(600)

// The commands that flip a bit in each of the first `count` blocks of these machines' areas.
fn flip_all(members: [Str], areas: [Str], count: Int) -> Text {
  var text = ""
  for member in members {
    for area in areas {
      for index in 1..=count { text.add("damage {member} {area} {index} flip\n") }
    }
  }

  text
}

test "many entries that wait for a machine are repaired as soon as it's back" with scenarios {
  with_tool(() => {
    faults = "off B\n" + flip_all(["A", "C"], ["record"], 600)
    text = "{long_log}{faults}wait\nwait {each(0, 60, 130, 200, 290)}\non B\nwait 30\noff B"
    result = run_command("play - --quiet", input: text)
    expect result.exit_code == 0 and result.stdout.count("REPAIRS") == 1200
  })
}

test "one of many blocked entries is repaired once a copy of it is mended" with scenarios {
  with_tool(() => {
    (member, index) = each(("A", 1), ("B", 333), ("C", 600))
    faults = flip_all(["A", "B", "C"], ["record"], 600)
    text = "{long_log}{faults}wait\ndamage {member} record {index} flip"
    stdout = run_command("play - --quiet", input: text).stdout
    expect stdout.count("REPAIRS entry {index} ") == 2 and stdout.count("STOPPED") == 599
  })
}

test "new damage doesn't wait its turn behind many blocked entries" with scenarios {
  with_tool(() => {
    faults = flip_all(["A", "B", "C"], ["record"], 599)
    text = "{long_log}{faults}wait\ndamage {each("A", "B")} record 600"
    lines = run_command("play -", input: text).stdout.lines()
    [found, repaired] = ["finds entry 600 ", "REPAIRS entry 600 "].map(words => {
      lines.first_where(line => line.contains(words))?.words().first()?.to_int()
        else panic("it's printed")
    }) else panic("there are two")

    expect repaired - found <= 20
  })
}

test "many labels are recovered as soon as a machine that has them is back" with scenarios {
  with_tool(() => {
    faults = "off A\noff B\noff C\n" + flip_all(["C"], ["record", "label"], 599)
    text = "{long_log}{faults}on C\nwait {each(1, 7, 60, 200, 370)}\non A\nwait 30\noff A"
    expect run_command("play - --quiet", input: text).stdout.count("RECOVERS") == 599
  })
}

test "one of many labels is recovered once a halted peer can supply it" with scenarios {
  with_tool(() => {
    faults = "off A\noff B\noff C\n" + flip_all(["B", "C"], ["record", "label"], 599)
    index = each(1, 333, 599)
    text =
      "{long_log}{faults}on B\non C\nwait\nwait {each(0, 150, 300)}\ndamage B record {index} flip"
    lines = run_command("play - --quiet", input: text).stdout.lines()
    expect lines.filter(line => line.contains("RECOVERS")).map(line => line[8..])
      == ["C RECOVERS the label of entry {index} of term 1 from B"]
  })
}
