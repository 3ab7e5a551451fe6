import ./audit { AuditedPost }
import ./disk { Area, Damage, Percent, Tear }
import ./entry { Index }
import ./network { Weather }

type Ticks = Int where 0 <= it <= 60
type Depth = Int where 0 <= it <= 2

// Damage is aimed near the end of a log, where entries are still being copied and committed.
type Move =
  | tremor
  | pass(Ticks)
  | elect(Member)
  | power_off(Member)
  | power_on(Member)
  | isolate(Member)
  | rejoin(Member)
  | tear(Member, Tear)
  | damage_record(Member, Depth, Damage)
  | damage_label(Member, Depth, Damage)
  | weather(Weather)

fn step_for(move: Move, cluster: Cluster) -> Step {
  match move {
    :tremor => :tremor(2.0)
    :pass(ticks) => :pass(ticks)
    :elect(member) => :elect(member)
    :power_off(member) => :change(:power_off(member))
    :power_on(member) => :change(:power_on(member))
    :isolate(member) => :change(:isolate(member))
    :rejoin(member) => :change(:rejoin(member))
    :tear(member, tear) => :change(:tear(member, tear))
    :weather(weather) => :change(:weather(weather))
    :damage_record(member, depth, damage) | :damage_label(member, depth, damage) => {
      index = cluster.machine(member).disk().labels.size - depth
      if index < 1 { return :pass(0) }
      :change(
        :damage(
          member,
          if move is :damage_label(_, _, _) { :label } else { :record },
          index,
          damage,
        )
      )
    }
  }
}

// Each move is aimed at the post as the one before it left it.
fn AuditedPost.make_moves(edit self, moves: [Move]) {
  for move in moves { @play([step_for(move, @cluster)]) }
}

// A post whose sensor offers each tremor once, and one whose sensor keeps a few.
fn each_post(seed: u64) -> AuditedPost { AuditedPost(seed, each(none, 4)) }

test "the rules hold whatever is done to the post" (seed: u64, moves: List<Move>) {
  var post = each_post(seed)
  post.make_moves([Move.tremor, :tremor, :pass(10)] + moves)
  post.check_recovery()
}

// What happens to a machine while it's off. The damage is to one of its last records, which may
// have no label.
data Outage { damage: (Depth, Damage)?, tear: Tear? }

// The moves above seldom line up a discard with a tear, so this does it every time. A discards as
// the leader, who has found damage, or as a follower whose entries the leader lacks.
test "the rules hold wherever a discard and the restarts after it lose power" (
  seed: u64,
  later_entries: Depth,
  is_leader: Bool,
  outages: List<Outage>,
  moves: List<Move>,
) {
  set_time_limit(120s)
  tear = Tear { area: each(Area.record, :label), landed: each(50, 100) }
  var steps: List<Step> = [:elect(:a), :pass(20), :tremor(1.0), :pass(20)]
  steps += [:change(:power_off(:b)), :change(:power_off(:c))]
  steps += List.filled(1 + later_entries, Step.tremor(2.0))
  steps += [:change(:power_off(:a)), :change(:tear(:a, tear))]
  steps += [:change(:power_on(:b)), :change(:power_on(:c))]
  if is_leader {
    steps += [:change(:damage(:a, :record, 2, :zeroed)), :change(:power_on(:a)), :elect(:a)]
  } else {
    steps += [:elect(:b), :pass(20), :tremor(3.0), :pass(20), :change(:power_on(:a))]
  }

  var post = each_post(seed)
  post.play(steps + [:pass(100)])
  expect post.cluster.machine(:a) is :off(_)

  for outage in outages {
    steps = [:change(:power_off(:a))]
    if outage.damage is some((depth, damage))
        and Index.of(post.cluster.machine(:a).disk().records.size - depth) is some(index) {
      steps.push(:change(:damage(:a, :record, index, damage)))
    }

    if outage.tear is some(next) { steps.push(:change(:tear(:a, next))) }
    post.play(steps + [:change(:power_on(:a))])
  }

  post.make_moves(moves)
  post.check_recovery()
}

// Something is done to the post, and then a machine gets a new disk and is switched on.
data Fitting { before: List<Move>, member: Member, then_wait: Ticks }

fn AuditedPost.fit(edit self, fitting: Fitting) {
  @make_moves(fitting.before.first_items(4))
  @apply([:replace_disk(fitting.member), :power_on(fitting.member)])
  @play([:pass(fitting.then_wait)])
}

// B and C have committed an entry that A lacks, and A has up to two others in its place.
test "the rules hold whichever disks are replaced" (
  seed: u64,
  strays: Depth,
  weather: Weather,
  fittings: List<Fitting>,
  moves: List<Move>,
) {
  set_time_limit(120s)
  var steps: List<Step> = [:elect(:a), :pass(20), :tremor(1.0), :pass(20), :change(:isolate(:a))]
  steps += List.filled(strays, Step.tremor(2.0)) + [:elect(:b), :pass(20), :tremor(3.0), :pass(20)]
  steps += [:change(:rejoin(:a)), :change(:weather(weather))]
  var post = each_post(seed)
  post.play(steps)
  for fitting in fittings { post.fit(fitting) }
  post.make_moves(moves)
  post.check_recovery()
}

test "a whole record with no label is still a copy, when the other disks have been replaced" {
  var steps: List<Step> = [
    :elect(:a),
    :pass(20),
    :change(:tear(:b, Tear { area: :label, landed: 50 })),
  ]
  steps += [:tremor(6.8), :pass(20), :change(:replace_disk(:a)), :change(:replace_disk(:c))]
  var post = AuditedPost(1)
  post.play(steps)
  post.check_recovery()
  expect post.cluster.sensor.committed.size == 2
}

test "what a machine answered still stands after it gets a new disk" {
  var steps: List<Step> = [:elect(:a), :pass(20), :tremor(6.8), :pass(20)]
  steps += Member.all.map(member => Step.change(:damage(member, :record, 1, :zeroed)))
  steps += [:settle, :change(:replace_disk(:c)), :change(:power_on(:c)), :change(:isolate(:c))]
  var post = AuditedPost(1)
  post.play(steps)
  post.check_recovery()
  expect post.cluster.is_blocked()
}

// This is figure 8 of the Raft paper. A and C commit an entry of term 1, though B has one of
// term 2.
test "a committed entry outlives a copy, though another machine's log is more recent" (seed: u64) {
  var steps: List<Step> = [:elect(:a), :pass(20), :change(:isolate(:a)), :tremor(6.8)]
  steps += [:elect(:b), :pass(20), :change(:isolate(:b)), :tremor(1.0), :change(:power_off(:b))]
  steps += [:change(:rejoin(:a)), :elect(:a), :elect(:a), :pass(20)]
  var post = AuditedPost(seed)
  post.play(steps)
  [label] = copy post.cluster.sensor.committed else panic("the M6.8 is committed")
  expect label.term == 1

  steps = [:change(:replace_disk(each(Member.a, :c))), :change(:rejoin(:b)), :change(:power_on(:b))]
  post.play(steps + [:elect(:b), :elect(:b), :pass(each(0, 100))])
  post.check_recovery()
  expect post.cluster.is_accepting()
    and Member.all.all(member => post.cluster.node(member)?.log.labels[0] == label)
}

test "a disk can be replaced at any tick of a commit, and the post goes on" (seed: u64) {
  set_time_limit(120s)
  var post = AuditedPost(seed)
  var steps: List<Step> = [:elect(:a), :pass(20), :change(:power_off(:b)), :tremor(6.8)]
  steps += [:pass(each(0..7)), :change(:replace_disk(each(Member.a, :c)))]
  post.play(steps)
  post.check_recovery()
  expect post.cluster.is_accepting()
}

type Position = Int where 1 <= it <= 5

// Damage to both the record and the label of an entry.
data Loss { member: Member, index: Position, to_record: Damage, to_label: Damage }

// The moves above seldom halt a machine that has later entries, so this does it to any of them, at
// any positions. They share three entries. Then B and C have two more, and A has up to two others.
test "the rules hold whichever entries the machines can't identify" (
  seed: u64,
  strays: Depth,
  losses: List<Loss>,
  tears: List<(Member, Percent)>,
  weather: Weather,
  moves: List<Move>,
) {
  set_time_limit(120s)
  record: List<Step> = [:tremor(1.0), :pass(20)]
  var steps: List<Step> = [Step.elect(:a), :pass(20)] + record + record + record
  steps += [Step.change(:isolate(:a))] + List.filled(strays, Step.tremor(2.0))
  steps += [Step.elect(:b), :pass(20)] + record + record
  steps += Member.all.map(member => Step.change(:power_off(member)))
  var post = each_post(seed)
  post.play(steps)

  steps = [:change(:rejoin(:a)), :change(:weather(weather))]
  for loss in losses {
    if loss.index > post.cluster.machine(loss.member).disk().labels.size { continue }
    steps.push(:change(:damage(loss.member, :record, loss.index, loss.to_record)))
    steps.push(:change(:damage(loss.member, :label, loss.index, loss.to_label)))
  }

  for (member, landed) in tears {
    steps.push(:change(:tear(member, Tear { area: :label, landed })))
  }

  steps += Member.all.map(member => Step.change(:power_on(member)))
  post.play(steps)
  post.make_moves(moves)
  post.check_recovery()
}

type Delay = Int where 0 <= it <= 6
type Need = repair | catch_up | refill

// B is about to be sent a copy of the entry. At each tick from then on, the other two copies start
// to go bad and B leaves, in any order and a few ticks apart.
test "no answer outlives a copy that was on its way" (
  seed: u64,
  weather: Weather,
  delays: [Delay; 3],
  is_switched_off: Bool,
) {
  set_time_limit(120s)
  need = each(Need.all)
  var steps: List<Step> = [:elect(:a), :pass(20)]
  if need is :catch_up { steps.push(:change(:power_off(:b))) }
  steps += [:tremor(6.8), :pass(20), :change(:weather(weather))]
  match need {
    :repair => steps.push(:change(:damage(:b, :record, 1, :zeroed)))
    :catch_up => steps.push(:change(:power_on(:b)))
    :refill => steps += [:change(:replace_disk(:b)), :change(:power_on(:b))]
  }

  steps.push(:pass(each(0..16)))
  faults: List<Change> = [
    :damage(:c, :record, 1, :zeroed),
    :damage(:a, :record, 1, :zeroed),
    if is_switched_off { :power_off(:b) } else { :isolate(:b) },
  ]

  for tick in 0..=6 {
    for at, fault in faults {
      if delays[at] == tick { steps.push(:change(fault)) }
    }

    steps.push(:pass(1))
  }

  var post = AuditedPost(seed)
  post.play(steps)
  post.check_recovery()
}

type Wear = sound | bad_record | bad_label | both_bad
type Fate = stays | restarted | off | cut_off | replaced | replaced_and_off

// The moves above seldom spoil every copy of an entry, so this draws the state of each one. All
// three machines have the first entry, and A has a stray where B and C have the second.
test "the ending names each committed entry that has no intact copy, whoever is left" (
  seed: u64,
  machines: [([Wear; 2], Fate); 3],
) {
  set_time_limit(120s)
  var steps: List<Step> = [:elect(:a), :pass(20), :tremor(1.0), :pass(20), :change(:isolate(:a))]
  steps += [:tremor(2.0), :elect(:b), :pass(20), :tremor(3.0), :pass(20), :change(:rejoin(:a))]
  for member in Member.all {
    (entries, fate) = machines[Int(member)]
    var changes = List<Change>()
    for slot, wear in entries {
      if wear is :bad_record | :both_bad {
        changes.push(:damage(member, :record, slot + 1, :zeroed))
      }

      if wear is :bad_label | :both_bad { changes.push(:damage(member, :label, slot + 1, :zeroed)) }
    }

    match fate {
      :stays => {}
      :restarted => changes += [:power_off(member), :power_on(member)]
      :off => changes.push(:power_off(member))
      :cut_off => changes.push(:isolate(member))
      :replaced => changes += [:replace_disk(member), :power_on(member)]
      :replaced_and_off => changes.push(:replace_disk(member))
    }

    steps += changes.map(change => Step.change(change))
  }

  var post = AuditedPost(seed)
  post.play(steps)
  post.check_recovery()
}

// Each machine's copy of the second entry is intact, damaged or missing. A ends up off. Returns the
// steps, and whether the three machines together can recover.
fn each_mix_of_copies() -> (List<Step>, Bool) {
  (is_on_b, is_on_c) = (each(true, false), each(true, false))
  var steps: List<Step> = [:elect(:a), :tremor(1.0), :pass(20)]
  if not is_on_b { steps.push(:change(:power_off(:b))) }
  if not is_on_c { steps.push(:change(:power_off(:c))) }
  steps += [:tremor(2.0), :pass(20), :change(:power_off(:a))]

  holders = Member.all.filter(member => [true, is_on_b, is_on_c][Int(member)])
  var damaged = 0
  for member in holders {
    if each(true, false) {
      steps.push(:change(:damage(member, :record, 2, :zeroed)))
      damaged += 1
    }
  }

  (steps, holders.size == 1 or damaged < holders.size)
}

test "every mix of copies is repaired, discarded or named" {
  (steps, can_recover) = each_mix_of_copies()
  var post = AuditedPost(1)
  post.play(steps)
  post.check_recovery()
  expect post.cluster.is_accepting() == can_recover
}

test "every mix of copies is repaired, discarded or named, whichever disk is replaced" {
  (steps, _) = each_mix_of_copies()
  var post = AuditedPost(1)
  post.play(steps + [:change(:replace_disk(each(Member.all)))])
  post.check_recovery()
}

test "every mix of copies ends the same, after any one machine has been silent for a long time" {
  set_time_limit(120s)
  (steps, can_recover) = each_mix_of_copies()
  silent = each(Member.all)
  var post = AuditedPost(1)
  post.play(steps + [:change(:power_off(silent))])
  post.apply(silent.peers().map(member => Change.power_on(member)))
  post.play([:pass(3000)])
  post.check_recovery()
  expect post.cluster.is_accepting() == can_recover
}

test "two machines repair each other and go on recording, however the third is away" {
  (away, damaged) = each((Member.c, Member.a), (:c, :b), (:a, :b), (:a, :c))
  leave: List<Step> = match each(0..3) {
    0 => [:change(:power_off(away))]
    1 => [:change(:isolate(away))]
    else => [
      :change(:power_off(away)),
      :change(:damage(away, :record, 1, :zeroed)),
      :change(:damage(away, :label, 1, :zeroed)),
      :change(:power_on(away)),
    ]
  }

  var post = AuditedPost(1)
  post.play([:elect(:a), :tremor(3.1), :pass(20)])
  original = copy post.cluster.machine(damaged).disk().records[0]
  post.play(leave)
  post.play([:change(:damage(damaged, :record, 1, :zeroed)), :settle, :tremor(2.2), :pass(20)])

  expect post.cluster.connected() == away.peers()
  expect post.cluster.machine(damaged).disk().records[0] == original
    and post.cluster.sensor.committed.size == 2
  post.check_recovery()
}

test "a halted machine keeps asking on a rough network, until a peer is back" (seed: u64) {
  var post = AuditedPost(seed)
  var steps: List<Step> = [:elect(:a), :tremor(1.0), :tremor(2.0), :pass(20)]
  steps += Member.all.map(member => Step.change(:power_off(member)))
  steps += [:change(:damage(:a, :record, 1, :zeroed)), :change(:damage(:a, :label, 1, :zeroed))]
  steps += [:change(:weather(:rough)), :change(:power_on(:a)), :pass(500)]
  post.play(steps)
  expect post.cluster.machine(:a) is :halted(_)
  post.play([:change(:power_on(:b)), :settle])
  expect post.cluster.machine(:a) is :running(_)
  post.check_recovery()
}

test "a machine that asks in vain changes nothing else in a run" (seed: u64) {
  journals = [false, true].map(is_cut_off => {
    var post = AuditedPost(seed)
    var steps: List<Step> = [:elect(:b), :tremor(1.0), :pass(20), :change(:power_off(:a))]
    steps += [:change(:damage(:a, :record, 1, :zeroed)), :change(:damage(:a, :label, 1, :zeroed))]
    steps += [:change(if is_cut_off { :isolate(:a) } else { :rejoin(:a) }), :change(:power_on(:a))]
    steps += [:change(:weather(:rough)), :tremor(2.0), :elect(:c), :pass(50), :tremor(3.0), :settle]
    post.play(steps)
    post.cluster.journal.filter(line => line.happening is not :changed(_))
  })

  expect journals[0] == journals[1]
}

// A post with more entries than are asked about at every heartbeat.
const many = 20

fn with_many_entries(seed: u64) -> AuditedPost {
  var post = AuditedPost(seed)
  post.play([Step.elect(:a), :pass(20)] + List.filled(many, Step.tremor(1.0)) + [Step.pass(20)])
  post
}

// B is off, and has the only intact copies of some of them.
test "the rules hold while many entries are stuck" (
  seed: u64,
  is_damaged_on_b: [Bool; many],
  moves: List<Move>,
) {
  set_time_limit(120s)
  var post = with_many_entries(seed)
  var steps: List<Step> = [:change(:power_off(:b))]
  for slot, is_damaged in is_damaged_on_b {
    for member in Member.all.filter(member => member != :b or is_damaged) {
      steps.push(:change(:damage(member, :record, slot + 1, :zeroed)))
    }
  }

  post.play(steps + [:pass(60)])
  post.make_moves(moves)
  post.check_recovery()
}

test "the rules hold while many entries are unidentified" (
  seed: u64,
  is_lost: [[Bool; many]; 3],
  weather: Weather,
  moves: List<Move>,
) {
  set_time_limit(120s)
  var post = with_many_entries(seed)
  var changes: List<Change> = [:weather(weather)]
  for member in Member.all {
    changes.push(:power_off(member))
    for slot, is_gone in is_lost[Int(member)] {
      if not is_gone { continue }
      for area in [Area.record, :label] { changes.push(:damage(member, area, slot + 1, :zeroed)) }
    }
  }

  changes += [:power_on(:a), :power_on(:b)]
  post.apply(changes)
  post.make_moves(moves)
  post.check_recovery()
}

// The backlog is more than a packet holds, and a cut-off leader has taken some of it.
test "the rules hold while a long backlog is committed" (seed: u64, moves: List<Move>) {
  set_time_limit(120s)
  var steps: List<Step> = [:elect(:a), :pass(20), :change(:isolate(:a))]
  steps += List.filled(5, Step.tremor(1.0)) + [:change(:power_off(:a))]
  steps += List.filled(40, Step.tremor(2.0)) + [:elect(:b), :pass(8)]
  var post = AuditedPost(seed, 40)
  post.play(steps)
  post.make_moves(moves)
  post.check_recovery()
}

test "the sensor waits 200 ticks for a leader, and then the tremor is refused" {
  var post = AuditedPost(1)
  steps: List<Step> = [:change(:power_off(:a)), :change(:power_off(:b)), :tremor(1.0)]
  post.play(steps)
  expect post.cluster.journal.last() is some(line)
    and line.tick == 200
    and line.happening is :refused(_)
}
