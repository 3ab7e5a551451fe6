// The simulated post: three machines, their network, and a sensor that hands tremors to the leader.
// The same seed and the same calls always give the same run.
import random
import ./backlog { Room }
import ./disk { Area, Damage, Disk, PowerCut, Tear }
import ./entry { Index, Label, Magnitude, Tremor }
import ./event { Event }
import ./halted { Halted }
import ./log { Unidentified }
import ./machine { Machine }
import ./member { Member }
import ./network { Network, Weather }
import ./node { Node, max_batch }
import ./sensor { Sensor }

// What can be done to the post from outside. None of it takes any time.
pub type Change =
  | power_off(Member)
  | power_on(Member)
  | isolate(Member)
  | rejoin(Member)
  | tear(Member, Tear)
  | damage(Member, Area, Index, Damage)
  | replace_disk(Member)
  | weather(Weather)

pub type Happening =
  | changed(Change)
  | event(Member, Event)
  | torn(Member, Tear)
  | halted(Member, Index)
  | handed_over(Member, Label, Tremor)
  | committed(Label, Tremor)
  | refused(Tremor)
  | kept(Tremor)
  | lost(Tremor)

pub data JournalLine { tick: Int, happening: Happening }

pub type Cluster {
  pub readonly now: Int = 0,
  pub readonly machines: List<Machine>,
  pub readonly network: Network,
  pub readonly sensor: Sensor,
  pub readonly journal: List<JournalLine> = [],
  rng: random.Rng,
}

pub fn Cluster.new(seed: u64, keep: Room? = none) -> Cluster {
  var rng = random.new(seed)
  network = Network(rng.next())
  machines = Member.all.map(_ => Machine.off(Disk.new()))
  var cluster = Cluster { machines, network, sensor: Sensor(keep), rng }
  for member in Member.all { cluster.start(member) }
  cluster
}

pub fn Cluster.machine(self, member: Member) -> edit Machine { @machines[Int(member)] }

pub fn Cluster.node(self, member: Member) -> read Node? {
  if @machine(member) is :running(node) { node } else { none }
}

// The leader of the latest term that has one. It may be cut off from the others.
pub fn Cluster.leader(self) -> read Node? {
  leaders = Member.all.filter(member => @node(member)?.role == :leader)
  @node(try leaders.max_by(member => @node(member)?.ballot.term else 0))
}

// The machines that are running and on the network.
pub fn Cluster.connected(self) -> List<Member> {
  Member.all.filter(member => @node(member) is not none and not @network.isolated.has(member))
}

// Whether this machine and one that supports it are both connected, which makes a majority.
fn Cluster.has_support(self, member: Member, supports: fn(Node) -> Bool) -> Bool {
  connected = @connected()
  connected.has(member)
    and connected.any(peer => peer != member and @node(peer) is some(node) and supports(node))
}

// The leader that a majority can hear, and would follow.
pub fn Cluster.working_leader(self) -> read Node? {
  leader = try @leader()
  if @has_support(leader.me, peer => peer.would_follow(leader.me)) { leader } else { none }
}

// Whether there are enough machines for an election, allowing for those that have new disks.
pub fn Cluster.can_elect(self) -> Bool {
  Member.all.any(member => {
    node = @node(member) else return false
    not node.is_refilling()
      and @has_support(member, peer => peer.would_back(member, node.log.last()))
  })
}

// Delivers one packet, or if none is due, moves the clock on by a tick.
pub fn Cluster.step(edit self) {
  if @network.arrival(@now) is some(packet) {
    return @drive(packet.to, (edit machine) => machine.receive(packet))
  }

  @now += 1
  for member in Member.all {
    last_committed = @sensor.committed.last()
    @drive(member, (edit machine) => machine.tick(last_committed))
  }

  @offer_backlog()
}

pub fn Cluster.is_accepting(self) -> Bool { @leader()?.accepts_tremors() else false }

pub fn Cluster.is_blocked(self) -> Bool { @leader()?.is_blocked() else false }

// A machine with a long list of questions may let this many ticks pass without repeating it.
pub fn Cluster.longest_pause(self) -> Int {
  @machines.map(machine => machine.longest_pause()).max() else 0
}

// The sensor feels a tremor, and offers it to the leader.
pub fn Cluster.offer(edit self, magnitude: Magnitude) {
  (tremor, given_up) = @sensor.feel(magnitude)
  if given_up is some(weakest) { @note(:lost(weakest)) }
  if @sensor.keeps_tremors() {
    @offer_backlog()
    if @sensor.is_untaken(tremor) { @note(:kept(tremor)) }
  } else if @is_accepting() {
    @hand_over(tremor)
  } else {
    @note(:refused(tremor))
  }
}

// The leader takes each kept tremor that it doesn't hold, unless it loses power or finds damage.
fn Cluster.offer_backlog(edit self) {
  if @sensor.kept_count() == 0 { return }
  leader = (@leader() else return).me
  var taken = 0
  while @next_tremor_for(leader) is some(tremor) {
    // Past one batch, each packet would repeat the last, and draw another list of the peer's
    // damage.
    @hand_over(tremor, sends_now: taken < max_batch)
    taken += 1
  }
}

fn Cluster.next_tremor_for(self, member: Member) -> Tremor? {
  node = try @node(member)
  if node.accepts_tremors() { @sensor.next_after(node.log.last()) } else { none }
}

fn Cluster.hand_over(edit self, tremor: Tremor, sends_now: Bool = true) {
  leader = @leader() else panic("only a leader accepts tremors")
  (member, label) = (leader.me, leader.next_entry(tremor).label())

  // This is noted first, since a write that loses power may still be committed later.
  @sensor.hand_over(tremor, label)
  @note(:handed_over(member, label, tremor))
  @drive_node(member, (edit node) => node.record(tremor, sends_now))
}

pub fn Cluster.call_election(edit self, member: Member) {
  @drive_node(member, (edit node) => node.campaign())
}

// Only a block that has been written can be damaged.
pub fn Cluster.can_apply(self, change: Change) -> Bool {
  :damage(member, area, index, _) = change else return true
  index <= @machine(member).disk().blocks(area).size
}

pub fn Cluster.apply(edit self, change: Change) {
  require @can_apply(change)

  @note(:changed(change))
  match change {
    :power_off(member) => @stop(member)
    :power_on(member) => @start(member)
    :isolate(member) => @network.isolated.add(member)
    :rejoin(member) => _ = @network.isolated.swap_remove(member)
    :tear(member, tear) => @machine(member).disk().set_tear(tear)
    :replace_disk(member) => @replace_disk(member)
    :weather(weather) => @network.weather = weather
    :damage(member, area, index, damage) =>
      _ = @machine(member).disk().damage(area, index - 1, damage)
  }
}

fn Cluster.note(edit self, take happening: Happening) {
  @journal.push(JournalLine { tick: @now, happening })
}

fn Cluster.stop(edit self, member: Member) {
  edit machine = @machine(member)
  machine = :off(replace(edit machine.disk(), Disk.new()))
}

// No packet outlasts the old disk, or a leader could still count a copy that has been thrown away.
fn Cluster.replace_disk(edit self, member: Member) {
  @machine(member) = :off(Disk.replacement())
  @network.flush(member)
}

fn Cluster.start(edit self, member: Member) {
  if @node(member) is not none { return }

  var disk = replace(edit @machine(member).disk(), Disk.new()), events = List<Event>()
  var stopped_by: Happening? = none
  machine = Machine.running(Node.start(member, edit disk, @rng.next(), edit events)) catch e {
    match e {
      PowerCut(cut) => {
        stopped_by = :torn(member, cut.tear)
        Machine.off(disk)
      }
      Unidentified(slot) => {
        stopped_by = :halted(member, slot.index)
        Machine.halted(Halted(member, disk, slot.index))
      }
    }
  }

  for event in take events { @note(:event(member, event)) }
  if stopped_by is some(happening) { @note(happening) }
  @machine(member) = machine
}

// Lets a machine act, and carries away what it sent and what it had to say.
fn Cluster.drive(edit self, member: Member, act: fn(edit Machine) fails PowerCut) {
  edit machine = @machine(member)
  if machine is :off(_) { return }

  var torn: Tear? = none
  act(edit machine) catch cut { torn = cut.tear }

  (packets, events) = machine.take_output()
  newly_committed = machine.committed_after(@sensor.committed.size)
  for packet in packets {
    if @machine(packet.to).listens_to(packet) { @network.send(@now, packet) }
  }

  for event in take events { @note(:event(member, event)) }
  for label in newly_committed { @note(:committed(label, @sensor.acknowledge(label))) }
  if torn is some(tear) {
    @note(:torn(member, tear))
    @stop(member)
  } else if @machine(member).is_ready_to_restart() {
    @start(member)
  }
}

// For what only a running machine can do. Any other does nothing.
fn Cluster.drive_node(edit self, member: Member, act: fn(edit Node) fails PowerCut) {
  @drive(member, (edit machine) => {
    if edit machine is :running(node) { act(edit node) }
  })
}
