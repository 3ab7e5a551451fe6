fn Cluster.run_for(edit self, ticks: Int) {
  end = @now + ticks
  while @now < end { @step() }
}

// A cluster that A leads, with one tremor on every machine.
fn with_one_tremor(seed: u64) -> Cluster {
  var cluster = Cluster(seed)
  cluster.call_election(:a)
  cluster.run_for(20)
  cluster.offer(3.1)
  cluster.run_for(20)
  cluster
}

fn Cluster.saw(self, happening: Happening) -> Bool {
  @journal.any(line => line.happening == happening)
}

test "a tremor is committed, and reaches every disk" (seed: u64) {
  cluster = with_one_tremor(seed)
  [label] = cluster.sensor.committed else panic("one tremor is committed")
  expect cluster.machines.all(machine => log.read_entry(machine.disk(), label) is not none)
}

test "a tremor is refused until there's a leader" {
  var cluster = Cluster(1)
  cluster.offer(3.1)
  expect cluster.saw(:refused(Tremor { number: 1, magnitude: 3.1 }))
}

test "a torn write cuts the leader's power, and the others go on" (seed: u64) {
  var cluster = with_one_tremor(seed)
  cluster.apply(:tear(:a, Tear { area: :record, landed: 50 }))
  cluster.offer(4.0)
  expect cluster.machine(:a) is :off(_)
  cluster.run_for(500)
  cluster.offer(5.0)
  cluster.apply(:power_on(:a))
  cluster.run_for(100)
  expect cluster.saw(:event(:a, :interrupted_write(2)))
  expect cluster.sensor.committed.map(label => cluster.sensor.handed_over[label].number) == [1, 3]
  expect cluster.node(:a)?.log.labels == cluster.sensor.committed
}

test "a machine that can't identify an entry halts, and keeps its disk" {
  var cluster = with_one_tremor(1)
  cluster.apply(:power_off(:b))
  for area in [Area.record, :label] { cluster.apply(:damage(:b, area, 1, :zeroed)) }
  cluster.apply(:power_on(:b))
  expect cluster.machine(:b) is :halted(halted)
    and halted.unidentified == [1]
    and halted.disk.records.size == 1
}

test "only a saved entry can be damaged" {
  cluster = with_one_tremor(1)
  expect cluster.can_apply(:damage(:b, :record, 1, :zeroed))
  expect not cluster.can_apply(:damage(:b, :record, 2, :zeroed))
}

// What the sensor did and was told, leaving out the labels.
fn Cluster.sensor_story(self) -> List<Text> {
  @journal.filter_map(line => match line.happening {
    :handed_over(member, _, tremor) => "{member} takes {tremor.number}"
    :committed(_, tremor) => "{tremor.number} committed"
    :kept(tremor) => "{tremor.number} kept"
    :lost(tremor) => "{tremor.number} lost"
    else => none
  })
}

// The sensor feels these before there's any leader, and then A stands for election.
fn with_backlog(seed: u64, room: Room, magnitudes: [Magnitude]) -> Cluster {
  var cluster = Cluster(seed, room)
  for magnitude in magnitudes { cluster.offer(magnitude) }
  cluster.call_election(:a)
  cluster
}

test "a new leader takes all that's kept, without waiting for commits" (seed: u64) {
  var cluster = with_backlog(seed, 2, [1.0, 0.5, 2.0])
  cluster.run_for(20)
  expect cluster.sensor_story() == [
    "1 kept", "2 kept", "2 lost", "3 kept", "A takes 1", "A takes 3", "1 committed", "3 committed",
  ]
  expect cluster.sensor.kept_count() == 0
}

test "a leader that loses power takes no more, and the next takes them all" (seed: u64) {
  var cluster = with_backlog(seed, 2, [1.0, 2.0])
  cluster.apply(:tear(:a, Tear { area: :record, landed: 0 }))
  cluster.run_for(10)

  // The first was taken, though none of it landed.
  cluster.offer(3.0)
  cluster.call_election(:b)
  cluster.run_for(20)
  expect cluster.sensor_story()[2..]
    == ["A takes 1", "2 lost", "3 kept", "B takes 1", "B takes 3", "1 committed", "3 committed"]
}

test "a leader doesn't take a tremor again because its entry is damaged" (seed: u64) {
  var cluster = with_backlog(seed, 2, [])
  cluster.run_for(20)
  cluster.apply(:isolate(:a))
  cluster.offer(1.0)
  for area in [Area.record, :label] { cluster.apply(:damage(:a, area, 1, :zeroed)) }
  cluster.offer(2.0)
  cluster.run_for(10)
  expect cluster.sensor_story() == ["A takes 1", "A takes 2"]
}

test "a full sensor loses a new tremor if all the others have been taken" (seed: u64) {
  var cluster = with_backlog(seed, 1, [])
  cluster.run_for(20)
  for magnitude in [Magnitude.units(10), 9.0] { cluster.offer(magnitude) }
  cluster.run_for(20)
  expect cluster.sensor_story() == ["A takes 1", "2 lost", "1 committed"]
}

test "an old leader that lacks a committed tremor takes the next, but can't commit it" (seed: u64) {
  var cluster = with_backlog(seed, 2, [])
  cluster.run_for(20)
  cluster.apply(:isolate(:a))
  cluster.call_election(:b)
  cluster.run_for(20)
  cluster.offer(1.0)
  cluster.run_for(20)
  cluster.apply(:power_off(:b))
  cluster.offer(2.0)
  for change in [Change.rejoin(:a), :power_on(:b)] { cluster.apply(change) }
  cluster.run_for(500)
  expect cluster.sensor_story()[..3] == ["B takes 1", "1 committed", "A takes 2"]
  expect cluster.sensor.committed.map(label => cluster.sensor.handed_over[label].number) == [1, 2]
}
