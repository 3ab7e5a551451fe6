import ./audit { AuditedPost }

const examples = embed "../examples/"

test "the rules hold in each example, on any seed" (seed: u64) {
  for (_, text) in examples {
    var post = AuditedPost(seed)
    run(
      text.utf8() else panic("the examples are text"),
      edit post.cluster,
      seen => post.audit.watch(seen),
    )
    post.check_recovery()
  }
}

test "a script ends on a calm network, and leaves machines away" {
  var cluster = Cluster(1)
  run("network rough\noff A\nisolate B", edit cluster, _ => {})
  expect cluster.network.weather is :calm and cluster.connected() == [:c]
}

test "each command gives its steps, and comments and blank lines give none" {
  commands = parse("""
    # A comment.

    tremor -0.5  # Small tremors have negative magnitudes.
    elect b
    off A
    on A
    isolate C
    rejoin C
    tear A label
    tear A ballot 100
    damage B record 2
    damage B label 3 misdirect
    replace B
    network rough
    wait 7
    wait
    """)

  expect commands[0].line_number == 3
  expect commands.flat_map(command => command.steps) == [
    :tremor(-0.5),
    pause,
    :elect(:b),
    pause,
    :change(:power_off(:a)),
    :change(:power_on(:a)),
    :change(:isolate(:c)),
    :change(:rejoin(:c)),
    :change(:tear(:a, Tear { area: :label, landed: 50 })),
    :change(:tear(:a, Tear { area: :ballot, landed: 100 })),
    :change(:damage(:b, :record, 2, :zeroed)),
    :change(:damage(:b, :label, 3, :misdirected)),
    :change(:replace_disk(:b)),
    :change(:weather(:rough)),
    :pass(7),
    :settle,
  ]
}

fn problem_in(line: Str) -> Problem? {
  _ = parse(line) catch e { return e.problem }
  none
}

test problem_in {
  "quake 3"                   => :bad_command
  "off A B"                   => :bad_command
  "tremor 3.14"               => :bad_magnitude
  "on D"                      => :bad_member
  "replace"                   => :bad_command
  "replace D"                 => :bad_member
  "tear A disk"               => :bad_torn_area
  "tear A record 101"         => :bad_percent
  "damage A ballot 1"         => :bad_damaged_area
  "damage A record 0"         => :bad_index
  "damage A record 1 melt"    => :bad_damage
  "network stormy"            => :bad_weather
  "wait -1"                   => :bad_ticks
  "wait 99999999999999999999" => :bad_ticks
}
