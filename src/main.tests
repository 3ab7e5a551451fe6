// These tests run the real main on a simulated machine.
import server/scenarios { run_command }

fn with_tool(scene: fn()) { scenarios.run(main, autostart: false, scene) }

test "a seed gives the same storm each time, and another seed gives another" with scenarios {
  with_tool(() => {
    first = run_command("storm --seed 2")
    expect run_command("storm --seed 2") == first
    expect run_command("storm --seed 3").stdout != first.stdout
  })
}

test "a quiet run keeps every repair and discard, and the ending" with scenarios {
  with_tool(() => {
    full = run_command("storm --faults 40").stdout
    quiet = run_command("storm --faults 40 --quiet").stdout
    expect quiet.contains("REPAIRS") and not quiet.contains("* ")
    for word in ["REPAIRS", "DISCARDS", "DROPS", "BLOCKED", "Tremors: "] {
      expect quiet.count(word) == full.count(word)
    }
  })
}

test "a storm of nothing recovers, and a negative one is refused" with scenarios {
  with_tool(() => {
    empty = run_command("storm --tremors 0 --faults 0")
    expect empty.exit_code == 0 and empty.stdout.ends_with("Nothing blocks recovery.\n")
    expect run_command("storm --tremors -1").exit_code == 2
  })
}
