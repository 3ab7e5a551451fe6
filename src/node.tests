// These tests pass packets between nodes by hand.
import ./disk { PowerCut, Tear }
import ./samples { sample_entry }

// Starts a node whose log has an entry from each of these terms, and which is in the last of them.
fn node_with(me: Member, terms: [Term], damaged: [Int] = []) -> Node {
  var saved = Disk.new(), events = List<Event>()
  var written = Log.open(edit saved, edit events)
  for slot, term in terms { written.append(edit saved, sample_entry(slot + 1, term)) }
  for index in damaged { expect saved.damage(:record, index - 1, :zeroed) }
  ballot.save(edit saved, Ballot { term: terms.last() else 0 })
  Node.start(me, edit saved, 1, edit events)
}

fn Node.restart(edit self) {
  var events = List<Event>()
  self = Node.start(@me, edit @disk, 1, edit events)
}

// Removes and returns what this node has sent to one peer.
fn Node.sent_to(edit self, peer: Member) -> List<Packet> {
  packets = @outbox.filter(packet => packet.to == peer)
  @outbox.retain(packet => packet.to != peer)
  packets
}

fn deliver(edit from: Node, edit to: Node) {
  for packet in from.sent_to(to.me) { to.receive(packet) }
}

fn elect(edit candidate: Node, edit voter: Node) {
  candidate.campaign()
  deliver(edit candidate, edit voter)
  deliver(edit voter, edit candidate)
}

test "a candidate wins with one other vote, unless that voter's log is more recent" {
  (voter_term, wins) = each((1, true), (2, true), (3, false))
  var a = node_with(:a, [1, 2]), b = node_with(:b, [1, voter_term])
  a.campaign()
  elect(edit a, edit b)
  expect (a.role is :leader) == wins
}

test "a damaged entry still counts against a candidate who lacks it" {
  var a = node_with(:a, [1]), b = node_with(:b, [1, 1], damaged: [2])
  elect(edit a, edit b)
  expect a.role is :candidate
}

test "a vote survives a restart, so a term has one leader" {
  var a = node_with(:a, []), b = node_with(:b, []), c = node_with(:c, [])
  elect(edit a, edit b)
  b.restart()
  elect(edit c, edit b)
  expect a.role is :leader and c.role is :candidate and a.ballot.term == c.ballot.term
}

test "a vote that wasn't saved isn't sent" {
  var a = node_with(:a, [1]), b = node_with(:b, [1])
  a.campaign()
  b.disk.set_tear(Tear { area: :ballot, landed: 50 })
  expect deliver(edit a, edit b) fails PowerCut { .. }
  expect b.outbox == []
}

test "a leader steps down when it hears of a later term" {
  var a = node_with(:a, []), b = node_with(:b, [])
  elect(edit a, edit b)
  b.campaign()
  deliver(edit b, edit a)
  expect a.role is :follower
}

// Passes packets both ways until neither has more to say.
fn converse(edit one: Node, edit other: Node) {
  while one.outbox.any(packet => packet.to == other.me)
      or other.outbox.any(packet => packet.to == one.me) {
    deliver(edit one, edit other)
    deliver(edit other, edit one)
  }
}

const tremor = Tremor { number: 7, magnitude: 4.2 }

test "a tremor is committed when one follower has saved it, and not before" {
  var a = node_with(:a, []), b = node_with(:b, [])
  elect(edit a, edit b)
  converse(edit a, edit b)
  label = a.next_entry(tremor).label()
  a.record(tremor)
  deliver(edit a, edit b)
  expect a.committed() == 0
  deliver(edit b, edit a)
  expect a.committed() == 1 and log.read_entry(b.disk, label)?.tremor == tremor
}

test "a follower catches up over several batches, and ignores repeats" {
  var a = node_with(:a, List.filled(3 * max_batch, Term(1))), b = node_with(:b, [1])
  elect(edit a, edit b)
  while b.log.size() < a.log.size() {
    for packet in a.sent_to(:b) {
      for _ in 0..2 { b.receive(packet) }
    }

    deliver(edit b, edit a)
  }

  expect b.log == a.log and b.disk.records == a.disk.records
}

test "a follower's different entry is neither overwritten nor counted as a copy" {
  var a = node_with(:a, [1, 2]), b = node_with(:b, [1, 1])
  before = b.log.labels
  elect(edit a, edit b)
  b.receive(Packet {
    from: :a,
    to: :b,
    term: a.ballot.term,
    message: :append(a.log.labels[0], [sample_entry(2, term: 2), sample_entry(3, term: 2)], true),
  })

  converse(edit a, edit b)
  expect b.log.labels == before and a.committed() == 0
}

test "a leader doesn't send a damaged entry or skip it, and takes no new tremors" {
  var a = node_with(:a, [1, 1, 1], damaged: [2]), b = node_with(:b, [])
  elect(edit a, edit b)
  converse(edit a, edit b)
  expect b.log.size() == 1 and not a.accepts_tremors()
}

// Runs the leader for long enough to finish any poll. `away` is a follower that hears nothing.
fn lead(edit leader: Node, edit one: Node, edit other: Node, away: Member? = none) {
  for _ in 0..2 * wait_before_stuck * heartbeat_ticks {
    leader.tick()
    if away != one.me { converse(edit leader, edit one) }
    if away != other.me { converse(edit leader, edit other) }
    if away is some(member) { _ = leader.sent_to(member) }
  }
}

test "a leader and a follower are both repaired from the one intact copy" {
  var a = node_with(:a, [1, 1], damaged: [1]), b = node_with(:b, [1, 1], damaged: [1, 2])
  var c = node_with(:c, [1])
  elect(edit a, edit b)
  lead(edit a, edit b, edit c)
  whole = node_with(:a, [1, 1]).disk.records
  expect [a, b, c].all(node => node.disk.records == whole) and a.accepts_tremors()
}

test "a leader's damaged entry is discarded when both peers lack it, and not before" {
  var a = node_with(:a, [1, 1, 1], damaged: [2]), b = node_with(:b, [1]), c = node_with(:c, [1])
  elect(edit a, edit b)
  lead(edit a, edit b, edit c, away: :c)
  expect a.log.size() == 3 and not a.accepts_tremors() and not a.is_blocked()
  expect a.stuck_polls().map(poll => poll.answers) == [[:damaged, :lacks, :silent]]
  lead(edit a, edit b, edit c)
  expect a.log.size() == 1 and a.accepts_tremors()
}

test "two damaged copies block recovery, whether the third is damaged or missing" {
  var a = node_with(:a, [1, 1], damaged: [2]), b = node_with(:b, [1, 1], damaged: [2])
  var c = if each(true, false) { node_with(:c, [1, 1], damaged: [2]) } else { node_with(:c, [1]) }
  elect(edit a, edit b)
  lead(edit a, edit b, edit c)
  expect a.is_blocked() and not a.accepts_tremors()
  expect a.stuck_polls().map(poll => poll.label.index) == [2]
  expect a.events.count(event => event is :stuck(_)) == 1
  expect a.log.size() == 2 and b.log.size() == 2
}

test "a follower's stray entry is discarded only when the third machine lacks it too" {
  var a = node_with(:a, [1, 2]), c = node_with(:c, [1])
  var b = if each(true, false) {
    node_with(:b, [1, 1], damaged: [2])
  } else {
    node_with(:b, [1, 1])
  }

  before = b.log.labels
  elect(edit a, edit b)
  lead(edit a, edit b, edit c, away: :c)
  expect b.log.labels == before
  lead(edit a, edit b, edit c)
  expect b.log == a.log and b.disk.records == a.disk.records
}

test "a peer whose log matched the leader's is known to lack any other entry, while it's away" {
  var a = node_with(:a, [1, 2]), b = node_with(:b, [1, 1, 1]), c = node_with(:c, [1])
  elect(edit a, edit c)
  lead(edit a, edit b, edit c, away: :b)
  lead(edit a, edit b, edit c, away: :c)
  expect b.log == a.log
}

// This is figure 8 of the Raft paper, where the leader would overwrite both copies.
test "a leader gives way to an entry that both followers have" {
  var a = node_with(:a, [1, 3]), b = node_with(:b, [1, 2]), c = node_with(:c, [1, 2])
  kept = b.log.labels
  elect(edit a, edit b)
  lead(edit a, edit b, edit c)
  expect a.role is :follower and b.log.labels == kept and c.log.labels == kept
  elect(edit b, edit c)
  lead(edit b, edit a, edit c)
  expect a.log.labels == kept and b.committed() == 2
}

test "an entry that's still on its way isn't discarded on answers that overtook it" {
  var a = node_with(:a, []), b = node_with(:b, []), c = node_with(:c, [])
  elect(edit a, edit b)
  lead(edit a, edit b, edit c)
  label = a.next_entry(tremor).label()
  a.record(tremor)
  delayed = a.sent_to(:b)
  _ = a.sent_to(:c)
  expect a.disk.damage(:record, 0, :zeroed)
  for _ in 0..heartbeat_ticks { a.tick() }

  // B says that it lacks the entry, and then gets it. C's answer makes two who lack it.
  converse(edit a, edit b)
  for packet in delayed { b.receive(packet) }
  deliver(edit b, edit a)
  expect a.committed() == 1
  converse(edit a, edit c)
  expect a.log.holds(label)

  lead(edit a, edit b, edit c)
  expect [a, b, c].all(node => log.read_entry(node.disk, label)?.tremor == tremor)
}

test "a machine that said it lacks an entry refuses it from an earlier term" {
  var a = node_with(:a, []), b = node_with(:b, []), c = node_with(:c, [])
  elect(edit a, edit b)
  lead(edit a, edit b, edit c)
  a.record(tremor)
  delayed = a.sent_to(:b)
  label = a.log.labels[0]
  b.receive(Packet { from: :a, to: :b, term: a.ballot.term + 1, message: :ask(label) })
  expect b.sent_to(:a).map(packet => packet.message) == [:answer(label, :lacks)]
  b.restart()
  for packet in delayed { b.receive(packet) }
  expect b.log.size() == 0
}

test "a leader with a sound log stops for an entry that's damaged on both followers" {
  var a = node_with(:a, [1, 3])
  var b = node_with(:b, [1, 2], damaged: [2]), c = node_with(:c, [1, 2], damaged: [2])
  elect(edit a, edit b)
  lead(edit a, edit b, edit c)
  expect a.stuck_polls().map(poll => poll.answers) == [[:lacks, :damaged, :damaged]]
  expect not a.accepts_tremors()
}

test "a poll is closed if the damage goes away by itself" {
  var a = node_with(:a, [1, 1]), b = node_with(:b, [1]), c = node_with(:c, [1])
  for is_stuck in [true, false] {
    expect a.disk.damage(:record, 1, :flipped_bit(9))
    if a.role is not :leader { elect(edit a, edit b) }
    for _ in 0..2 * wait_before_stuck * heartbeat_ticks { a.tick() }
    expect a.stuck_polls().is_empty() != is_stuck
  }

  lead(edit a, edit b, edit c)
  expect a.committed() == 2
}

// Runs the leader up to its next heartbeat.
fn Node.beat(edit self) {
  for _ in 0..heartbeat_ticks { @tick() }
}

test "what a machine said before its repair is no reason to stop, however late it arrives" {
  var a = node_with(:a, [1]), b = node_with(:b, [1], damaged: [1]), c = node_with(:c, [1])
  elect(edit a, edit b)
  deliver(edit a, edit b)
  var held_up = copy b.outbox
  deliver(edit b, edit a)
  deliver(edit a, edit b)
  held_up += b.outbox
  lead(edit a, edit b, edit c)
  expect b.log.damaged.is_empty()

  expect a.disk.damage(:record, 0, :zeroed) and c.disk.damage(:record, 0, :zeroed)
  lead(edit a, edit b, edit c, away: :b)
  for packet in held_up { a.receive(packet) }
  lead(edit a, edit b, edit c, away: :b)
  expect a.stuck_polls().map(poll => poll.answers) == [[:damaged, :silent, :damaged]]

  // Nor does it take the place of what the machine has said since.
  expect b.disk.damage(:record, 0, :zeroed)
  lead(edit a, edit b, edit c)
  for packet in held_up { a.receive(packet) }
  expect a.is_blocked()
}

test "a machine that lacks an entry is no reason to stop while the entry is on its way" {
  var a = node_with(:a, [1]), b = node_with(:b, []), c = node_with(:c, [1], damaged: [1])
  elect(edit a, edit b)
  deliver(edit a, edit b)
  deliver(edit b, edit a)
  on_its_way = a.sent_to(:b)
  expect a.disk.damage(:record, 0, :zeroed)
  converse(edit a, edit c)
  converse(edit a, edit b)
  for packet in on_its_way { b.receive(packet) }
  expect b.log.size() == 1 and not a.is_blocked()

  a.beat()
  converse(edit a, edit b)
  expect a.log.damaged.is_empty()
}

test "a leader that's elected again trusts nothing from its earlier term" {
  var a = node_with(:a, [1]), b = node_with(:b, [1]), c = node_with(:c, [1])
  elect(edit a, edit b)
  lead(edit a, edit b, edit c)
  expect a.committed() == 1
  elect(edit a, edit b)
  expect a.role is :leader and a.replication.copied.is_empty() and a.committed() == 0
}

fn Node.replace_disk(edit self) {
  @disk = Disk.replacement()
  @restart()
}

// Has a machine with a new disk ask about this peer's log, and hear the answer.
fn consult(edit asker: Node, edit peer: Node, last_committed: Label? = none) {
  for _ in 0..heartbeat_ticks { asker.pursue_refill(last_committed) }
  converse(edit asker, edit peer)
}

test "a new disk is refilled by a leader who thought that it had every entry" {
  var a = node_with(:a, List.filled(2 * max_batch, Term(1)))
  var b = node_with(:b, [1]), c = node_with(:c, [1])
  elect(edit a, edit c)
  lead(edit a, edit b, edit c)
  c.replace_disk()
  consult(edit c, edit a, a.log.last())
  lead(edit a, edit b, edit c)
  expect c.log.size() == 0

  consult(edit c, edit b, a.log.last())
  lead(edit a, edit b, edit c)
  c.pursue_refill(a.log.last())
  expect c.disk.records == a.disk.records and a.role is :leader
  c.restart()
  expect not c.is_refilling()
}

test "a new disk doesn't vote again in a term that the old one voted in" {
  var a = node_with(:a, []), b = node_with(:b, []), c = node_with(:c, [])
  elect(edit a, edit c)
  c.replace_disk()
  b.campaign()
  [request] = b.sent_to(:c) else panic("it asks once")
  c.receive(request)
  consult(edit c, edit b)
  c.receive(request)
  consult(edit c, edit a)
  if each(true, false) { c.restart() }
  consult(edit c, edit b)
  consult(edit c, edit a)
  c.receive(request)
  deliver(edit c, edit b)
  expect a.role is :leader and b.role is :candidate and a.ballot.term == b.ballot.term
}

test "a new disk doesn't stand for election or deny an entry, even after a restart" {
  var c = node_with(:c, [1])
  label = c.log.labels[0]
  c.replace_disk()
  c.restart()
  for _ in 0..2 * max_election_ticks { c.tick() }
  c.campaign()
  c.receive(Packet { from: :a, to: :c, term: 1, message: :ask(label) })
  expect c.outbox.map(packet => packet.message) == [:answer(label, :unknown)]
}

test "a new disk only votes for the peer with the more recent log" {
  var a = node_with(:a, [1, 1]), b = node_with(:b, [1]), c = node_with(:c, [])
  c.replace_disk()
  consult(edit c, edit a)
  consult(edit c, edit b)
  elect(edit b, edit c)
  a.campaign()
  elect(edit a, edit c)
  expect b.role is :candidate and a.role is :leader
}

// This is figure 8 again, after C has lost its copy of the entry that it committed with B.
test "a leader gives way to a committed entry that only one disk still has" {
  var a = node_with(:a, [1, 3]), b = node_with(:b, [1, 2]), c = node_with(:c, [1, 2])
  kept = b.log.labels
  c.replace_disk()
  elect(edit a, edit b)
  lead(edit a, edit b, edit c)
  consult(edit c, edit b, kept[1])
  consult(edit c, edit a, kept[1])
  expect a.role is :follower and b.log.labels == kept and c.log.size() == 0
  elect(edit b, edit c)
  lead(edit b, edit a, edit c)
  expect a.log.labels == kept and c.log.labels == kept
}

test "a follower's damaged stray is discarded once a new disk follows the leader" {
  var a = node_with(:a, [1, 2]), b = node_with(:b, [1, 1], damaged: [2]), c = node_with(:c, [])
  c.replace_disk()
  elect(edit a, edit b)
  lead(edit a, edit b, edit c)
  expect a.stuck_polls().map(poll => poll.answers) == [[:lacks, :damaged, :silent]]
  consult(edit c, edit a, a.log.last())
  consult(edit c, edit b, a.log.last())
  lead(edit a, edit b, edit c)
  expect b.log == a.log
}

test "a new disk doesn't wait for an entry that the leader took after it had answered" {
  var a = node_with(:a, []), b = node_with(:b, []), c = node_with(:c, [])
  elect(edit a, edit b)
  c.replace_disk()
  consult(edit c, edit a)
  a.record(tremor)
  consult(edit c, edit a)
  consult(edit c, edit b)
  c.pursue_refill(none)
  expect not c.is_refilling()
}
