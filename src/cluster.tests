fn Cluster.run_for(edit self, ticks: Int) {
  end = @now + ticks
  while @now < end { @step() }
}

// A cluster that A leads, with one tremor on every machine.
fn with_one_tremor(seed: u64) -> Cluster {
  var cluster = Cluster(seed)
  cluster.call_election(:a)
  cluster.run_for(20)
  cluster.offer(3.1)
  cluster.run_for(20)
  cluster
}

fn Cluster.saw(self, happening: Happening) -> Bool {
  @journal.any(line => line.happening == happening)
}

test "a tremor is committed, and reaches every disk" (seed: u64) {
  cluster = with_one_tremor(seed)
  [label] = cluster.committed else panic("one tremor is committed")
  expect cluster.machines.all(machine => log.read_entry(machine.disk(), label) is not none)
}

test "a tremor is refused until there's a leader" {
  var cluster = Cluster(1)
  cluster.offer(3.1)
  expect cluster.saw(:refused(Tremor { number: 1, magnitude: 3.1 }))
}

test "a torn write cuts the leader's power, and the others go on" (seed: u64) {
  var cluster = with_one_tremor(seed)
  cluster.apply(:tear(:a, Tear { area: :record, landed: 50 }))
  cluster.offer(4.0)
  expect cluster.machine(:a) is :off(_)
  cluster.run_for(500)
  cluster.offer(5.0)
  cluster.apply(:power_on(:a))
  cluster.run_for(100)
  expect cluster.saw(:event(:a, :interrupted_write(2)))
  expect cluster.committed.map(label => cluster.handed_over[label].number) == [1, 3]
  expect cluster.node(:a)?.log.labels == cluster.committed
}

test "a machine that can't identify an entry halts, and keeps its disk" {
  var cluster = with_one_tremor(1)
  cluster.apply(:power_off(:b))
  for area in [Area.record, :label] { cluster.apply(:damage(:b, area, 1, :zeroed)) }
  cluster.apply(:power_on(:b))
  expect cluster.machine(:b) is :halted(halted)
    and halted.unidentified == [1]
    and halted.disk.records.size == 1
}

test "only a saved entry can be damaged" {
  cluster = with_one_tremor(1)
  expect cluster.can_apply(:damage(:b, :record, 1, :zeroed))
  expect not cluster.can_apply(:damage(:b, :record, 2, :zeroed))
}
