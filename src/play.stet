// The steps that a run is made of. `watch` sees the cluster after everything that happens to it.
import ./cluster { Change, Cluster }
import ./entry { Magnitude }
import ./member { Member }

pub type Step = change(Change) | tremor(Magnitude) | elect(Member) | pass(ticks: Size) | settle

// How long a sensor with no backlog holds a tremor while no leader will take it.
const sensor_patience_ticks = 200

// This is longer than any packet is delayed, and than a poll takes to be reported as stuck.
const quiet_ticks = 100

pub fn play(edit cluster: Cluster, step: Step, watch: fn(Cluster)) {
  match step {
    :change(change) => cluster.apply(change)
    :tremor(magnitude) => {
      if not cluster.sensor.keeps_tremors() { wait_for_leader(edit cluster, watch) }
      cluster.offer(magnitude)
    }
    :elect(member) => cluster.call_election(member)
    :pass(ticks) => pass(edit cluster, ticks, watch)
    :settle => settle(edit cluster, watch)
  }

  watch(cluster)
}

fn wait_for_leader(edit cluster: Cluster, watch: fn(Cluster)) {
  deadline = cluster.now + sensor_patience_ticks
  while not cluster.is_accepting() and cluster.now < deadline { pass(edit cluster, 1, watch) }
}

fn pass(edit cluster: Cluster, ticks: Int, watch: fn(Cluster)) {
  end = cluster.now + ticks
  while cluster.now < end {
    cluster.step()
    watch(cluster)
  }
}

// Waits until every log has been scrubbed, at a slot per tick, and then until nothing more happens.
fn settle(edit cluster: Cluster, watch: fn(Cluster)) {
  // A log may take in all that the sensor keeps before its scrub comes back to the start.
  longest = log_sizes(cluster).max() else 0
  scrubbed_by = cluster.now + longest + cluster.sensor.kept_count()
  pass(edit cluster, longest, watch)
  loop {
    before = (cluster.journal.size, log_sizes(cluster))
    pass(edit cluster, quiet_ticks + cluster.longest_pause(), watch)
    is_quiet = before == (cluster.journal.size, log_sizes(cluster))
    if is_quiet and cluster.now >= scrubbed_by and not expects_progress(cluster) { return }
  }
}

// A majority elects a leader in the end, and one that isn't stuck commits all that's kept.
fn expects_progress(cluster: Cluster) -> Bool {
  leader = cluster.working_leader() else return cluster.can_elect()
  cluster.sensor.kept_count() > 0 and leader.stuck_polls().is_empty()
}

fn log_sizes(cluster: Cluster) -> List<Size> {
  cluster.machines.map(machine => machine.disk().labels.size)
}

// Lets the cluster recover as far as it can. Only on a calm network does quiet mean that it's done.
pub fn calm_down(edit cluster: Cluster, watch: fn(Cluster)) {
  if cluster.network.weather is :rough { play(edit cluster, :change(:weather(:calm)), watch) }
  settle(edit cluster, watch)
}

// Brings back every machine first.
pub fn restore_service(edit cluster: Cluster, watch: fn(Cluster)) {
  for member in cluster.network.isolated.keys() {
    play(edit cluster, :change(:rejoin(member)), watch)
  }

  // A tear that's still waiting for its write can cut the power once more.
  loop {
    for member in Member.all {
      if cluster.machine(member) is :off(_) {
        play(edit cluster, :change(:power_on(member)), watch)
      }
    }

    calm_down(edit cluster, watch)
    if not cluster.machines.any(machine => machine is :off(_)) { return }
  }
}
