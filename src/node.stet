// The rules that each machine follows. A node has no clock and no network of its own: it's given
// ticks and packets, and leaves what it sends in its outbox. Any call that writes can fail with a
// PowerCut, after which only the disk may be used.
import random
import ./ballot { Ballot }
import ./block
import ./disk { Disk }
import ./entry { Entry, Index, Label, Term, Tremor }
import ./event { Event }
import ./inquiries { Inquiries, Inquiry }
import ./label_recovery
import ./log { Log }
import ./member { Member, majority, member_count }
import ./message { Message, Packet, Standing }
import ./poll { Answer, Poll, majority_lacks }
import ./reminder { Reminder }

part election, replication, recovery, refill, testimony

const heartbeat_ticks = 5

pub type Role = follower | candidate | leader

pub type Node {
  pub readonly me: Member,
  pub disk: Disk,  // The simulator reaches in to tear and damage it.
  pub readonly log: Log,
  pub readonly ballot: Ballot,
  pub readonly role: Role = :follower,
  voters: Set<Member> = Set(),
  replication: Replication = Replication {},  // This and `recovery` are emptied when it's elected.
  recovery: Recovery = Recovery {},
  refill: Refill?,
  timer: Int = 0,  // The ticks until a leader's next heartbeat, or anyone else's next election.
  leader_time: Int = 0,  // A leader counts its ticks. Anyone else repeats what it was last sent.
  scrub_slot: Size = 0,
  rng: random.Rng,
  pub outbox: List<Packet> = [],
  pub events: List<Event> = [],
  heard: ProofOnly<List<Packet>> = proof_only([]),  // Every packet that it has been given.
}
  claim every method except [receive] { @heard == old @heard }

  // A machine that stands or leads has voted for itself, and a leader has a peer's vote too.
  claim @role is :follower or @ballot.vote == @me
  claim if @role is :leader { has_peer_vote(@heard, @ballot.term, @me) }

  // A leader forgets nothing about what it has sent, and one that steps down stays down in its
  // term.
  claim every method {
    if @ballot.term == (old @ballot).term and old @role is not :candidate {
      (@role is :follower or @role == old @role)
        and @replication.highest_sent >= (old @replication).highest_sent
    }
  }

  // A leader only counts a peer's copies when that peer has reported them, in this term.
  claim if @role is :leader {
    every peer, size in @replication.copied {
      peer != @me
        and size <= @log.labels.size
        and has_reported_last(@heard, @ballot.term, peer, @log.labels.get(size - 1))
    }
  }

  // A machine never goes back to an earlier term, or changes its vote within one.
  claim every method {
    @ballot.term >= (old @ballot).term
      and (@ballot.term > (old @ballot).term
        or (old @ballot).vote is none
        or @ballot == old @ballot)
  }

  // A leader's polls hold only what its peers have said in this term. So silence stays silence.
  claim if @role is :leader {
    every _, inquiry in @recovery.inquiries.by_label {
      is_faithful(inquiry.poll, @me, @ballot.term, @heard, @log.labels, @replication.copied)
    }
  }

  // The first entry to leave a log is one that two machines have said they lack.
  claim every method {
    (old @log).labels.is_prefix_of(@log.labels)
      or (@log.labels.is_prefix_of((old @log).labels)
        and is_cleared(@heard, (old @ballot).term, @me, (old @log).labels[@log.labels.size]))
  }

  // A machine that's refilling its disk doesn't stand or lead, and there's one way for that to end.
  claim @refill is none or @role is :follower
  claim every method except [pursue_refill] { (@refill is none) == (old @refill is none) }

  // It only counts a peer as heard once it can cast no new vote in the term that the peer gave.
  claim if @refill is some(refill) {
    every peer, _ in refill.standings { peer != @me and is_past_term_of(@heard, peer, @ballot) }
  }

// Recovers from the disk, and moves it into the node. If that fails, the caller still has the disk.
pub fn Node.start(me: Member, edit disk: Disk, seed: u64, edit events: List<Event>) -> Node {
  claim if succeeds {
    result.role is :follower and ballot.is_saved(result.disk, result.ballot)
  }

  claim if succeeds and (old disk).ballots.size <= 2 { result.ballot == ballot.newest(old disk) }
  claim if succeeds { result.log.labels.size >= (old disk).finished(:label) }
  claim if succeeds { (result.refill is not none) == (old disk).is_replacement }
  claim if succeeds { result.disk.is_replacement == (old disk).is_replacement }
  claim if fails { disk.is_replacement == (old disk).is_replacement }

  saved_ballot = ballot.load(edit disk)
  saved_log = Log.open(edit disk, edit events)
  refill: Refill? = if disk.is_replacement { Refill {} } else { none }
  var node = Node {
    me,
    disk: replace(edit disk, Disk.new()),
    log: saved_log,
    ballot: saved_ballot,
    refill,
    rng: random.new(seed),
  }

  node.delay_election()
  node
}

pub fn Node.tick(edit self) {
  @scrub_next()
  if @role is :leader { @leader_time += 1 }
  @timer -= 1
  if @timer > 0 { return }
  if @role is :leader { @send_heartbeats() } else { @campaign() }
}

pub fn Node.receive(edit self, packet: Packet) {
  require packet.to == @me
  claim @heard == old @heard + [packet]

  // Once a machine has answered in a term, it takes nothing from the leader of an earlier one. That
  // is what makes "I lack it" definite, when the entry may still be on its way.
  claim if packet.term < (old @ballot).term {
    @log.labels == (old @log).labels
      and @disk == old @disk
      and (@outbox == old @outbox or packet.message is :ask_labels(_) | :ask_standing(_))
  }

  // A new disk takes no entry until both peers have given their terms.
  claim if @refill is not none and @log.labels.size > (old @log).labels.size {
    is_past_both_terms(@heard, @me, @ballot) and packet.term == @ballot.term
  }

  // A request for labels is answered in any term, with labels, and changes nothing.
  claim if packet.message is :ask_labels(_) {
    succeeds
      and @log == old @log
      and @disk == old @disk
      and @ballot == old @ballot
      and @role == old @role
      and @outbox.size == (old @outbox).size + 1
      and (old @outbox).is_prefix_of(@outbox)
      and @outbox.last() is some(reply)
      and reply.to == packet.from
      and reply.message is :labels(_)
  }

  @heard = proof_only(@heard + [packet])
  if not @admit(packet) { return }

  match packet.message {
    :ask_vote(last) => @consider_candidate(packet.from, last)
    :vote => @count_vote(packet.from)
    :append(after, entries, wants_all_damage) => if @would_follow(packet.from) {
      @follow()
      @copy_entries(after, entries)
      @send(packet.from, :status(@log.last(), @known_damage(wants_all_damage), @is_refilling()))
    }
    :status(last, damaged, is_refilling) => if @role is :leader {
      @recovery.note_status(packet.from, packet.leader_time)
      @note_last_entry(packet.from, last, is_refilling)
      @note_damage(packet.from, damaged, packet.leader_time)
    }
    :ask(label) => {
      var answer = @log.answer(@disk, label, edit @events)
      if answer is :lacks and @is_refilling() { answer = :unknown }
      @send(packet.from, :answer(label, answer))
    }
    :answer(label, answer) => if @role is :leader {
      @note_answer(packet.from, label, answer, packet.leader_time)
    }
    :ruling(poll) => if @role is not :leader { @carry_out(poll) }
    :ask_labels(wanted) => @send(packet.from, :labels(label_recovery.offer_from_log(@log, wanted)))
    :labels(_) => {}  // It asked for these while it was halted, and no longer needs them.
    :ask_standing(wanted) => @tell_standing(packet.from, wanted)
    :standing(said) => @note_standing(packet.from, packet.term, said)
  }
}

// Catches up with the packet's term and time, and returns whether to act on its message.
fn Node.admit(edit self, packet: Packet) -> Bool {
  // A halted machine is in no term.
  if packet.message is :ask_labels(_) { return true }
  if packet.term > @ballot.term { @join_term(packet.term) }

  // A machine with a new disk doesn't know the term yet, and its peers may be in different ones.
  if packet.message is :ask_standing(_) | :standing(_) { return true }
  if packet.term < @ballot.term { return false }
  if @role is not :leader { @leader_time = packet.leader_time }
  true
}

fn Node.send(edit self, to: Member, take message: Message) {
  proved require @may_say(to, message)

  @outbox.push(Packet { from: @me, to, term: @ballot.term, leader_time: @leader_time, message })
}

fn Node.send_heartbeats(edit self) {
  proved require @role is :leader

  @timer = heartbeat_ticks
  @recovery.begin_heartbeat(@leader_time)
  for peer in @me.peers() { @send_entries(peer) }
  @pursue_polls()
}

// Checks one slot on each tick, so that damage is found even in entries that nobody reads.
fn Node.scrub_next(edit self) {
  if @log.size() == 0 { return }
  slot = if @scrub_slot < @log.size() { @scrub_slot } else { 0 }
  @scrub_slot = slot + 1
  @log.scrub(edit @disk, slot, edit @events)
}
