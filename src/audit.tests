// Checks the rules in NOTES.md from outside. It sees all three disks at once and compares their raw
// bytes, so it doesn't depend on what any node believes or reports.
import ./backlog { Room }
import ./block { Block }
import ./cluster { Change, Cluster, Happening }
import ./disk { Disk }
import ./disk_audit { DiskAudit, Work, decoded }
import ./ending { Ending }
import ./entry { Entry, Index, Label, Term }
import ./ledger { Ledger }
import ./member { Member }
import ./play { Step, calm_down, play, restore_service }
import ./poll { Answer, Poll }
import ./storm { Storm }

pub type Audit {
  machines: List<MachineAudit>,
  may_surprise: Bool = false,  // A held-up packet or a second flip could mend a copy at any time.
  journal_size: Size = 0,
  terms_led: Set<Term> = Set(),
  totals: Totals = Totals {},
  ledger: Ledger?,  // For a sensor that keeps its tremors.
}

type MachineAudit {
  disk: DiskAudit = DiskAudit(),
  thrown_away: Set<Block> = Set(),  // What its old disks held, until it's refilled.
  last_term_present: Term = 0,
}

// The work that the ending counts. Each piece was both done and reported.
type Totals { repaired: Size = 0, discarded: Size = 0, dropped: Size = 0 }

fn Audit.new(keep: Room? = none) -> Audit {
  Audit { machines: Member.all.map(_ => MachineAudit {}), ledger: keep.map(room => Ledger(room)) }
}

fn Audit.machine(self, member: Member) -> edit MachineAudit { @machines[Int(member)] }

fn Audit.held(self, member: Member) -> [Block] { @machine(member).disk.held }

fn Audit.holds(self, member: Member, label: Label) -> Bool { @machine(member).disk.holds(label) }

// Runs after everything that happens to the cluster, and checks the rules that hold at every step.
// `check_at_rest` has those that only hold once it has gone quiet.
pub fn Audit.watch(edit self, cluster: Cluster) {
  news = cluster.journal[@journal_size..].map(line => line.happening)
  @journal_size = cluster.journal.size
  for happening in news {
    if happening is :changed(:replace_disk(member)) { @forget_disk(cluster, member) }
  }

  for member in Member.all {
    @watch_disk(cluster, member, news)
    @watch_refill(cluster, member)
  }

  @note_terms(cluster)
  check_power_cuts(cluster, news)
  @check_reasons_to_stop(cluster, news)
  @check_one_leader_per_term(news)
  @check_committed_copies(cluster)
  check_commit_order(cluster)
  check_one_history(cluster)
  if edit @ledger is some(ledger) {
    ledger.watch(cluster, news, @machines.map(machine => machine.disk.held))
  }
}

// Rule 15. A machine doesn't stand or lead until it's refilled. From then on, its old disks no
// longer count as copies.
fn Audit.watch_refill(edit self, cluster: Cluster, member: Member) {
  if is_refilling(cluster, member) {
    expect (cluster.node(member)?.role else :follower) is :follower
  } else {
    @machine(member).thrown_away.clear()
  }
}

// A new disk starts again from term 0, but what the old one answered still stands.
fn Audit.note_terms(edit self, cluster: Cluster) {
  for member in present(cluster) {
    term = cluster.node(member)?.ballot.term else panic("it's running")
    edit machine = @machine(member)
    machine.last_term_present = max(machine.last_term_present, term)
  }
}

// Any machine that loses power is off.
fn check_power_cuts(cluster: Cluster, news: [Happening]) {
  for happening in news {
    if happening is :changed(:power_off(member)) | :torn(member, _) {
      expect cluster.machine(member) is :off(_)
    }
  }
}

// Rule 5. The post doesn't stop for an entry that's intact somewhere.
fn Audit.check_reasons_to_stop(edit self, cluster: Cluster, news: [Happening]) {
  for happening in news {
    if happening is :changed(:weather(:rough) | :damage(_, :record, _, :flipped_bit(_))) {
      @may_surprise = true
    }

    if happening is :event(member, :stuck(poll)) and cluster.leader()?.me == member {
      expect @may_surprise or poll.answers.has(:silent) or not has_intact_copy(cluster, poll.label)
    }
  }
}

fn Audit.check_one_leader_per_term(edit self, news: [Happening]) {
  for happening in news {
    if happening is :event(_, :elected(term)) {
      expect not @terms_led.has(term)
      @terms_led.add(term)
    }
  }
}

// Rule 1. What the sensor was told is safe is on two machines, with the tremor that it handed over.
// A copy that was thrown away is excused only until that machine is refilled.
fn Audit.check_committed_copies(self, cluster: Cluster) {
  for slot, label in cluster.sensor.committed {
    tremor = cluster.sensor.handed_over[label]
    original = block.seal(Entry { index: slot + 1, term: label.term, tremor })
    expect @machines.count(
      machine => machine.disk.held.get(slot) == original or machine.thrown_away.has(original)
    ) >= 2
  }
}

// Rule 11. No tremor is committed twice, or before one that was felt earlier.
fn check_commit_order(cluster: Cluster) {
  numbers = cluster.sensor.committed.map(label => cluster.sensor.handed_over[label].number)
  expect every at in 1..numbers.size { numbers[at - 1] < numbers[at] }
}

// No leader believes in a different history.
fn check_one_history(cluster: Cluster) {
  for member in Member.all {
    if cluster.node(member) is some(node) {
      expect node.log.labels[..node.committed()] == cluster.sensor.committed[..node.committed()]
    }
  }
}

fn is_refilling(cluster: Cluster, member: Member) -> Bool {
  cluster.machine(member).disk().is_replacement
}

// Nothing of the old disk is left, and nothing is reported about it.
fn Audit.forget_disk(edit self, cluster: Cluster, member: Member) {
  expect cluster.machine(member) is :off(disk) and disk == Disk.replacement()
  edit machine = @machine(member)
  machine.thrown_away.extend(replace(edit machine.disk, DiskAudit()).held)

  // With two disks gone, nobody may know of a term that left no entry on the third.
  if member.peers().any(peer => is_refilling(cluster, peer)) {
    entries = @machines.flat_map(other => other.disk.held.map(original => decoded(original)))
    @terms_led.retain(term => entries.any(entry => entry.term == term))
  }
}

fn Audit.watch_disk(edit self, cluster: Cluster, member: Member, news: [Happening]) {
  is_damage = news.any(happening => happening is :changed(:damage(_, _, _, _)))
  edit disk = @machine(member).disk
  if not is_damage {
    disk.check_tears(member, cluster.machine(member).disk(), news)
  }

  done = disk.watch(cluster.machine(member), is_damage)
  @check_discards(cluster, member, done)
  @check_report(news, member, done)
  @totals.repaired += done.repaired.size
  @totals.discarded += done.discarded.size
  @totals.dropped += done.dropped.size
}

// Rules 1 and 2. An entry only leaves a disk when neither other machine holds it, damaged or not.
fn Audit.check_discards(self, cluster: Cluster, member: Member, done: Work) {
  for label in done.discarded {
    expect not member.peers().any(peer => @holds(peer, label))
    expect not cluster.sensor.committed.has(label)
  }
}

// Rules 4 and 7. A machine reports just what it did to its disk, even if it lost power in doing it.
fn Audit.check_report(self, news: [Happening], member: Member, done: Work) {
  var reported = Work {}, lost_power = false
  for happening in news {
    if happening is :torn(who, _) and who == member { lost_power = true }
    :event(who, event) = happening else continue
    if who != member { continue }

    expect not lost_power
    match event {
      :repaired(poll, _) => reported.repaired.push(poll.label)
      :discarded(_, labels) => reported.discarded += labels
      :rebuilt_label(label) => reported.rebuilt.push(label)
      :recovered_label(label, source) => {
        expect source != member
        reported.recovered.push(label)
      }
      :interrupted_write(index) => reported.dropped.push(index)
      :damaged_record(label) => expect done.discarded.has(label) or @holds(member, label)
      else => {}
    }
  }

  reported.repaired.sort_by(label => label.index)
  expect reported == done
}

// The machines that are running and on the network. This doesn't ask the cluster, which could be
// wrong about it.
fn present(cluster: Cluster) -> List<Member> {
  Member.all.filter(member => {
    cluster.machine(member) is :running(_) and not cluster.network.isolated.has(member)
  })
}

// What this machine would have to say about an entry, going by its disk.
fn Audit.true_answer(self, cluster: Cluster, member: Member, label: Label) -> Answer {
  slot = label.index - 1
  if not @holds(member, label) {
    is_wanted = cluster.leader() is some(leader) and @holds(leader.me, label)
    return if is_wanted and is_refilling(cluster, member) { :unknown } else { :lacks }
  }

  original = @held(member)[slot]
  entry = decoded(original)
  if cluster.machine(member).disk().records[slot] == original { :intact(entry) } else { :damaged }
}

fn Audit.labels_of(self, member: Member) -> List<Label> {
  @held(member).map(original => decoded(original).label())
}

// The entries that the machines that are present can't settle among themselves, in order.
fn Audit.unsettled(self, cluster: Cluster, leader: Member) -> List<Label> {
  members = present(cluster)
  var labels = List<Label>()
  for member in members {
    for label in @labels_of(member) {
      answers = members.map(other => @true_answer(cluster, other, label))
      is_stray = label == @labels_of(member).last() and not @labels_of(leader).has(label)
      if answers.any(answer => answer is :intact(_)) {
        expect not answers.has(:damaged)  // It should have been repaired.
        if not is_stray { continue }
      }

      expect answers.count(answer => answer is :lacks) < 2  // It should have been discarded.
      labels.push_unique(label)
    }
  }

  labels.sorted_by(label => (label.index, label.term))
}

// The entries that a machine can identify, by slot, each as its original record. One that's running
// remembers them all. Any other needs the label or the record, even a record that has no label yet.
fn Audit.identified(self, cluster: Cluster, member: Member) -> List<Block?> {
  held = @held(member)
  machine = cluster.machine(member)
  disk = machine.disk()
  var known = List<Block?>()
  for slot, original in held {
    is_known = machine is :running(_)
      or disk.records[slot] == original
      or disk.labels[slot] == block.seal(decoded(original).label())
    known.push(if is_known { original } else { none })
  }

  if disk.records.get(held.size) is some(last)
      and block.unseal<Entry>(last)?.index == held.size + 1 {
    known.push(last)
  }

  known
}

// The entry in a machine's last HALTS line, or if it can identify that one, the first that it
// can't.
fn Audit.cause_of_halt(self, cluster: Cluster, member: Member) -> Index {
  known = @identified(cluster, member)
  last = cluster.journal.last_where(line => line.happening is :halted(who, _) and who == member)
  some(:halted(_, index)) = last?.happening else panic("{member} halted without a word")
  if known[index - 1] is none { return index }
  1 + (known.find(none) else panic("{member} should be running"))
}

// Rule 9. A machine only stays halted for labels that no machine it can reach is able to supply.
fn Audit.check_halt(self, cluster: Cluster, member: Member) {
  own = @identified(cluster, member)
  for peer in member.peers() {
    if cluster.machine(peer) is :off(_) { continue }
    if cluster.network.isolated.has(member) or cluster.network.isolated.has(peer) { continue }
    theirs = @identified(cluster, peer)
    var shares_later_entry = false
    for slot in reverse 0..min(own.size, theirs.size) {
      if theirs[slot] is none { continue }
      expect own[slot] is not none or not shares_later_entry  // It should have been recovered.
      if own[slot] == theirs[slot] { shares_later_entry = true }
    }
  }
}

// The committed entries that no machine holds. One that a machine can't identify may be any of
// them.
fn Audit.gone(self, cluster: Cluster) -> List<Label> {
  cluster.sensor.committed.filter(label => {
    Member.all.all(member => {
      known = @identified(cluster, member).get(label.index - 1) else return true
      known is some(record) and decoded(record).label() != label
    })
  })
}

// Whether this machine's disk has the entry's record, byte for byte and in its own slot.
fn is_intact_on(cluster: Cluster, member: Member, label: Label) -> Bool {
  tremor = cluster.sensor.handed_over[label]
  original = block.seal(Entry { index: label.index, term: label.term, tremor })
  cluster.machine(member).disk().records.get(label.index - 1) == original
}

fn has_intact_copy(cluster: Cluster, label: Label) -> Bool {
  Member.all.any(member => is_intact_on(cluster, member, label))
}

// Rule 5. What a reader of any ending relies on, whoever leads and however its lines are worded.
fn check_naming(cluster: Cluster, ending: Ending) {
  for line in ending.lines.filter(line => line.starts_with("STOPPED")) {
    for label, _ in cluster.sensor.handed_over {
      expect not (line.contains("{label} ") and has_intact_copy(cluster, label))
    }
  }

  for label in cluster.sensor.committed.filter(label => not has_intact_copy(cluster, label)) {
    [line] = ending.lines.filter(line => line.contains("{label} ")) else {
      panic("{label} has no intact copy, and should be named once")
    }

    expect line.ends_with("It records {cluster.sensor.handed_over[label]}, which was committed.")
    expect ending.exit_code == 1
  }
}

// Whether there's a reason for having no leader, or one that nobody follows.
fn Audit.is_held_up(self, cluster: Cluster) -> Bool {
  members = present(cluster)
  members.size < 2
    or (members.size == 2 and members.any(member => is_refilling(cluster, member)))
    or not @gone(cluster).is_empty()
}

// Rules 6 and 14. Once it's quiet, any two machines that are present have to recover fully or name
// what stops them.
fn Audit.check_at_rest(self, cluster: Cluster) {
  // Tears and damaged records never halt a machine. It takes a damaged label too.
  for member in Member.all {
    if cluster.machine(member) is :halted(_) {
      index = @cause_of_halt(cluster, member)
      expect cluster.journal.any(line => {
        line.happening is :changed(:damage(whose, :label, which, _))
          and whose == member
          and which == index
      })

      @check_halt(cluster, member)
    }
  }

  ending = Ending(cluster)
  check_naming(cluster, ending)
  expect ending == @expected_ending(cluster)

  // Rule 13. Nothing stays kept unless the ending says why.
  expect not ending.lines.any(line => line.starts_with("Still kept"))
    or ending.lines.any(line => line.starts_with("STOPPED") or line.starts_with("WAITING"))

  if @is_held_up(cluster) { return }
  members = present(cluster)
  leader = cluster.working_leader() else panic("two connected machines have a leader")
  unsettled = @unsettled(cluster, leader.me)
  polls = leader.stuck_polls().sorted_by(poll => (poll.label.index, poll.label.term))
  expect polls.map(poll => poll.label) == unsettled

  // A machine that's away may have answered before it left, but only in this leader's term.
  for poll in polls {
    for member in Member.all {
      if members.has(member) {
        expect poll.answer(member) == @true_answer(cluster, member, poll.label)
      } else if @machine(member).last_term_present < leader.ballot.term {
        expect poll.answer(member) is :silent
      }
    }
  }

  expect cluster.is_accepting()
    == polls.all(poll => poll.answer(leader.me) is :lacks and poll.answers.has(:silent))
  if not unsettled.is_empty() { return }

  history = @held(leader.me)
  for member in members {
    disk = cluster.machine(member).disk()
    expect not disk.is_replacement
    expect disk.records == history and @held(member) == history
    expect disk.labels == @labels_of(member).map(label => block.seal(label))
  }

  expect cluster.sensor.committed.size == history.size
}

// How a run that's at rest has to end. Only the roles, and the answers of a machine that's away,
// are taken from the nodes, and the polls while a new disk waits for that machine.
pub fn Audit.expected_ending(self, cluster: Cluster) -> Ending {
  felt = cluster.journal.count(line => line.happening is :handed_over(_, _, _) | :refused(_))
  Totals { repaired, discarded, dropped } = @totals
  writes = dropped.with_noun("interrupted write", "interrupted writes")
  var lines: List<Text> = [
    "Tremors: {felt} felt, {cluster.sensor.committed.size} committed",
    "Entries: {repaired} repaired, {discarded} discarded, {writes} dropped",
  ]

  var causes = List<Text>()
  for member in Member.all {
    lines.push("{member}: {@expected_state(cluster, member)}")
    if cluster.machine(member) is :halted(_) {
      index = @cause_of_halt(cluster, member)
      causes.push("HALTED: {member} can't identify entry {index}, whose label is damaged too.")
    }
  }

  if @ledger is some(ledger) {
    fates =
      "{cluster.sensor.committed.size} committed, {ledger.kept.size} kept, {ledger.lost.size} lost"
    lines[0] = "Tremors: {ledger.felt} felt, {fates}"
    for tremor in ledger.kept { lines.push("Still kept: {tremor}") }
  }

  gone = @gone(cluster)
  polled = (cluster.working_leader()?.stuck_polls() else []).map(poll => poll.label)
  for label in cluster.sensor.committed {
    stakes = "It records {cluster.sensor.handed_over[label]}, which was committed."
    if gone.has(label) {
      causes.push(
        "STOPPED: every copy of {label} was on a disk that has been replaced.\n  {stakes}"
      )
    } else if not has_intact_copy(cluster, label) and not polled.has(label) {
      causes.push("STOPPED: no intact copy of {label} is left.\n  {stakes}")
    }
  }

  members = present(cluster)
  if members.size < 2 {
    causes.push("STOPPED: fewer than two machines are running and connected.")
  } else if @is_held_up(cluster) {
    for member in members.filter(member => is_refilling(cluster, member)) {
      for peer in member.peers().filter(peer => not members.has(peer)) {
        // This has to agree with the peer's own line.
        state = if @expected_state(cluster, peer).starts_with("halted") { "halted" } else { "away" }
        causes.push("WAITING: {member} can't refill its new disk while {peer} is {state}.")
      }
    }

    // The absent machine may have answered before it left, and then the other two have a leader.
    polls = cluster.working_leader()?.stuck_polls() else []
    for poll in polls.sorted_by(poll => (poll.label.index, poll.label.term)) {
      causes.push(@expected_cause(cluster, poll))
    }
  } else {
    leader = cluster.working_leader() else panic("two connected machines have a leader")
    for label in @unsettled(cluster, leader.me) {
      poll = leader.stuck_polls().first_where(poll => poll.label == label)
      causes.push(@expected_cause(cluster, poll else panic("{label} should have been named")))
    }
  }

  if causes.is_empty() { lines.push("Nothing blocks recovery.") }
  Ending { lines: lines + causes, exit_code: if causes.is_empty() { 0 } else { 1 } }
}

fn Audit.expected_state(self, cluster: Cluster, member: Member) -> Text {
  labels = @labels_of(member)
  size = labels.size.with_noun("entry", "entries")
  damaged = labels.count(label => @true_answer(cluster, member, label) is :damaged)
  match cluster.machine(member) {
    :off(_) => "off, {size}"
    :halted(_) => "halted, {size}"
    :running(node) if present(cluster).has(member) => "{node.role.name}, {size}, {damaged} damaged"
    :running(_) => "cut off, {size}, {damaged} damaged"
  }
}

fn Audit.expected_cause(self, cluster: Cluster, take poll: Poll) -> Text {
  for member in Member.all {
    if not present(cluster).has(member) and is_intact_on(cluster, member, poll.label) {
      if poll.answer(member) is not :intact(_) { poll.answer(member) = :silent }
    }
  }

  slot = poll.label.index - 1
  holder = present(cluster).first_where(member => @labels_of(member).has(poll.label))
  tremor = decoded(@held(holder else panic("it's on a disk"))[slot]).tremor
  answers = Member.all.map(member => match poll.answer(member) {
    :intact(_) => "{member} has it"
    :damaged => "{member}'s copy is damaged"
    :lacks => "{member} lacks it"
    :unknown => "{member} has a new disk"
    :silent => "{member} hasn't answered"
  })

  heading = if poll.answers.all(answer => answer is :damaged | :lacks | :unknown) {
    "STOPPED: every copy of {poll.label} is damaged"
  } else {
    "WAITING: {poll.label} can't be repaired or discarded yet"
  }

  status = if cluster.journal.any(line => line.happening == :committed(poll.label, tremor)) {
    "was committed"
  } else {
    "might have been committed, for all that the leader knows"
  }

  "{heading} ({answers.join(", ")}).\n  It records {tremor}, which {status}."
}

// A cluster and the auditor that watches it. Tests do everything to the cluster through this, so
// that the auditor misses no step.
pub data AuditedPost { cluster: Cluster, audit: Audit }

pub fn AuditedPost.new(seed: u64, keep: Room? = none) -> AuditedPost {
  AuditedPost { cluster: Cluster(seed, keep), audit: Audit(keep) }
}

pub fn AuditedPost.play(edit self, steps: [Step]) {
  for step in steps { play(edit @cluster, step, seen => @audit.watch(seen)) }
}

pub fn AuditedPost.apply(edit self, changes: [Change]) {
  @play(changes.map(change => Step.change(change)))
}

pub fn AuditedPost.run_storm(edit self, storm: Storm) {
  storm.run(edit @cluster, seen => @audit.watch(seen))
}

// Checks recovery with the power and the network back. If a machine is away, this first checks how
// the others would do without it. That's done on a copy, so the machine comes back to the same
// mess.
pub fn AuditedPost.check_recovery(edit self) {
  if present(@cluster).size < 3 {
    var left_alone = copy self
    left_alone.check_recovery_in_place()
  }

  restore_service(edit @cluster, seen => @audit.watch(seen))
  expect present(@cluster)
    == Member.all.filter(member => @cluster.machine(member) is not :halted(_))
  @audit.check_at_rest(@cluster)
  @check_next_tremor()
}

// Checks recovery with whichever machines are present, and leaves the others away.
fn AuditedPost.check_recovery_in_place(edit self) {
  calm_down(edit @cluster, seen => @audit.watch(seen))
  @audit.check_at_rest(@cluster)
  @check_next_tremor()
}

// A cluster that has recovered goes on recording, and one that has stopped commits nothing.
fn AuditedPost.check_next_tremor(edit self) {
  if @audit.is_held_up(@cluster) { return }
  leader = (@cluster.working_leader() else panic("two connected machines have a leader")).me

  // A tear that was still waiting would cut the power.
  for member in present(@cluster) {
    if not @audit.machine(member).disk.waiting_tears.is_empty() { return }
  }

  is_recovered = @audit.unsettled(@cluster, leader).is_empty()
  expected = @cluster.sensor.committed.size + if is_recovered { 1 } else { 0 }
  @play([:tremor(1.0), :pass(20)])
  expect @cluster.sensor.committed.size == expected
}
