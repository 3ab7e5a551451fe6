// Repairs and discards. The leader polls everyone about each entry that's damaged anywhere, and
// about each one that a follower has and it doesn't.
part of node

// In heartbeats. A poll that can already be decided waits a little for its last answer, so that the
// report names everyone. One that can't waits longer before it's called stuck.
const wait_for_answers = 2
const wait_before_stuck = 6

// On a calm network, no packet overtakes one that was sent this many ticks before it.
const overtaking_ticks = 2

// How much of its damage a machine lists between reviews. The scrub finds less in a heartbeat.
const latest_damage_count = 8

// What a leader has asked and sent in this term, in order to settle entries.
type Recovery {
  inquiries: Inquiries = Inquiries(),
  copy_sent_at: Map<(Member, Index), Int> = Map(),  // When each peer was last sent each record.
  reminder: Reminder = Reminder(),                  // Says which heartbeats are reviews.
  reviewed_at: Int = 0,
}

// The polls that have been reported as stuck, and are still open.
pub fn Node.stuck_polls(self) -> List<Poll> {
  if @role is :leader { @recovery.inquiries.stuck_polls() } else { [] }
}

// Whether this leader has learned that every copy of some entry is damaged.
pub fn Node.is_blocked(self) -> Bool {
  claim result
    == (@role is :leader and any label: Label {
      @recovery.inquiries.by_label.get(label)?.reported is some(poll) and poll.verdict() is :blocked
    })

  @role is :leader and @recovery.inquiries.has_blocked_poll()
}

// Stuck polls can last for good, and so can the damage behind them. So only some heartbeats are
// reviews, which go over them all. The others only deal with what's new.
fn Recovery.begin_heartbeat(edit self, now: Int) {
  if @reminder.take_turn(@inquiries.stuck_count()) { @reviewed_at = now }
}

fn Recovery.is_reviewing(self) -> Bool { @reminder.turns == 0 }

fn Recovery.note_status(edit self, peer: Member, asked_at: Int) {
  if asked_at == @reviewed_at { @reminder.note_answer(peer) } else { @reminder.note_presence(peer) }
}

// In ticks, the longest run of heartbeats that aren't reviews.
pub fn Node.longest_pause(self) -> Int {
  if @role is not :leader { return 0 }
  heartbeat_ticks * reminder.longest_pause(@recovery.inquiries.stuck_count())
}

// All of it, or else the latest.
fn Node.known_damage(self, wants_all: Bool) -> List<Label> {
  size = @log.damaged.size
  count = if wants_all { size } else { min(size, latest_damage_count) }
  List.filled_by(count, at => @log.damaged.key_at(size - count + at))
}

fn Node.open_poll(edit self, label: Label) {
  proved require @role is :leader

  if @recovery.inquiries.has(label) { return }

  var poll = Poll { label }
  for peer in @me.peers() { poll.answer(peer) = @inferred_answer(peer, label) }

  @recovery.inquiries.open(poll)
  @ask_peers(label)
}

// A peer whose log has matched the leader's in this term lacks any older entry that the leader
// lacks. That holds even if it's now away, since it can only have been sent the leader's entries.
fn Node.inferred_answer(self, peer: Member, label: Label) -> Answer {
  is_stray = label.term < @ballot.term and not @log.holds(label)
  if is_stray and @replication.copied.has(peer) { :lacks } else { :silent }
}

fn Node.ask_peers(edit self, label: Label) {
  for peer in @me.peers() { @send(peer, :ask(label)) }
}

fn Node.note_damage(edit self, peer: Member, damaged: [Label], asked_at: Int) {
  proved require @role is :leader
  proved require every label in damaged { has_reported_damage(@heard, @ballot.term, peer, label) }

  for label in damaged {
    @open_poll(label)
    edit inquiry = @recovery.inquiries.get(label) else panic("it was just opened")
    if inquiry.poll.answer(peer) is :silent { inquiry.note(peer, :damaged, asked_at) }
  }
}

fn Node.note_answer(edit self, peer: Member, label: Label, answer: Answer, asked_at: Int) {
  proved require @role is :leader and has_answered(@heard, @ballot.term, peer, label, answer)

  // A new disk is refilled from the leader's log, so it's no reason to stop for any other entry.
  is_moot = answer is :unknown and not @log.holds(label)
  counted = if is_moot { @inferred_answer(peer, label) } else { answer }
  edit inquiry = @recovery.inquiries.get(label) else return
  if inquiry.poll.answer(peer) != counted { @recovery.reminder.note_news() }
  inquiry.note(peer, counted, asked_at)
  @decide(label)
}

// Whether the leader has sent the peer a copy that may have reached it after it gave its answer.
fn Recovery.is_outdated(self, inquiry: Inquiry, peer: Member) -> Bool {
  sent_at = @copy_sent_at.get((peer, inquiry.poll.label.index)) else return false
  inquiry.poll.answer(peer) is not :intact(_)
    and inquiry.asked_at[Int(peer)] < sent_at + overtaking_ticks
}

// An outdated answer can call for a repair, which does no harm, but it's no reason to stop.
fn Recovery.without_outdated_answers(self, inquiry: Inquiry) -> Poll {
  claim result.label == inquiry.poll.label
  claim every member: Member {
    result.answer(member)
      == if @is_outdated(inquiry, member) { :silent } else { inquiry.poll.answer(member) }
  }

  var poll = copy inquiry.poll
  for member in Member.all {
    if @is_outdated(inquiry, member) { poll.answer(member) = :silent }
  }

  poll
}

// Runs at each heartbeat. Asking again makes up for lost packets, and finds a peer that's back.
fn Node.pursue_polls(edit self) {
  proved require @role is :leader

  is_review = @recovery.is_reviewing()
  inquiries = @recovery.inquiries
  labels = if is_review { inquiries.labels() } else { inquiries.unreported_labels() }
  for label in labels {
    invariant @role is :leader and @ballot == old @ballot and @log.labels == (old @log).labels

    edit inquiry = @recovery.inquiries.get(label) else panic("only its own turn closes a poll")
    inquiry.age += 1
    @decide(label)
    if @role is not :leader { return }
    if @recovery.inquiries.has(label) { @ask_peers(label) }
  }

  for label in @known_damage(wants_all: is_review) { @open_poll(label) }
}

fn Node.decide(edit self, label: Label) {
  proved require @role is :leader
  claim if @role is :leader { @ballot == old @ballot and @log.labels == (old @log).labels }

  // Once a poll is two heartbeats old, one peer's copy repairs the leader's, whoever else is
  // silent.
  claim if succeeds and (old self).is_ripe_for_repair(label) {
    log.read_entry(@disk, label) is not none
  }

  // If the peers' answers leave no intact copy and no majority that lacks it, and none of them may
  // have crossed a copy, the leader stops.
  claim if (old self).is_beyond_repair(label) {
    @log.labels == (old @log).labels
      and @recovery.inquiries.by_label.get(label)?.reported is some(poll)
      and poll.label == label
      and poll.verdict() is :blocked
  }

  own_answer = @log.answer(@disk, label, edit @events)
  edit inquiry = @recovery.inquiries.get(label) else panic("only open polls are decided")
  inquiry.poll.answer(@me) = own_answer
  poll = copy inquiry.poll
  if not poll.is_complete() and inquiry.age < wait_for_answers { return }

  match poll.verdict() {
    :discard if own_answer is not :lacks => @discard_own_entry(poll)
    :discard | :repair(_, _) => @announce(poll)
    :keep if own_answer is :lacks => @resign(poll)
    :keep => {}
    :undecided if own_answer is :intact(_) => {}  // The damage that was reported has gone.
    :undecided | :blocked => return @report_stuck(label)
  }

  // If the ruling is lost, the follower's next status opens the poll again.
  @recovery.inquiries.close(label)
}

fn Node.report_stuck(edit self, label: Label) {
  // The leader never says that it's blocked on an answer that may have crossed a copy.
  claim every event in @events[(old @events).size..] {
    if event is :stuck(said) and said.verdict() is :blocked {
      (old self).was_asked_after_copies(label)
    }
  }

  inquiry = @recovery.inquiries.get(label) else panic("only open polls are stuck")
  poll = @recovery.without_outdated_answers(inquiry)
  if not poll.is_complete() and inquiry.age < wait_before_stuck { return }
  if inquiry.reported == poll { return }

  @events.push(:stuck(poll))
  @recovery.inquiries.mark_stuck(poll)
}

fn Node.announce(edit self, poll: Poll) {
  proved require @may_rule(poll)
  proved require not majority_lacks(poll) or not @log.labels.has(poll.label)
  claim @log.labels == (old @log).labels
  claim if succeeds and poll.verdict() is :repair(_, entry) and @log.labels.has(entry.label()) {
    log.read_entry(@disk, entry.label()) is not none
  }

  for peer in @me.peers() {
    if poll.answer(peer) is :lacks { continue }
    if poll.verdict() is :repair(_, _) {
      @recovery.copy_sent_at[(peer, poll.label.index)] = @leader_time
    }

    @send(peer, :ruling(poll))
  }

  @carry_out(poll)
}

// A ruling holds the answers themselves, so each machine works out the verdict for itself.
fn Node.carry_out(edit self, poll: Poll) {
  // A leader's log never shrinks while it leads.
  proved require if majority_lacks(poll) and @log.labels.has(poll.label) {
    @role is not :leader and is_cleared(@heard, @ballot.term, @me, poll.label)
  }

  // The entries whose labels leave the disk are reported, once, wherever the power fails.
  claim if majority_lacks(poll) and (old @disk).labels.size == (old @log).labels.size {
    erased = (old @log).labels[@disk.labels.size..]
    if erased.is_empty() {
      @events == old @events
    } else {
      @events.size == (old @events).size + 1
        and (old @events).is_prefix_of(@events)
        and @events.last() is some(:discarded(reason, labels))
        and reason == poll
        and labels == erased
    }
  }

  // So is a repair that leaves its record whole.
  claim if poll.verdict() is :repair(source, entry) {
    is_mended = (old self).has_damaged_copy(entry.label())
      and @disk.records.get(entry.index - 1) == block.seal(entry)
    @events == if is_mended { old @events + [Event.repaired(poll, source)] } else { old @events }
  }

  match poll.verdict() {
    :repair(source, entry) => @log.repair(edit @disk, entry, :repaired(poll, source), edit @events)
    :discard => @log.discard(edit @disk, poll, edit @events)
    :keep | :blocked | :undecided => {}
  }
}

fn Node.discard_own_entry(edit self, poll: Poll) {
  proved require @role is :leader and is_cleared(@heard, @ballot.term, @me, poll.label)
  claim @role is not :leader

  // If this leader has sent the entry, a peer that said it lacks it may get it yet, and commit it.
  // Answers in a new term rule that out, so the question is asked again there.
  claim if poll.label.index <= (old @replication).highest_sent { @log.labels == (old @log).labels }

  // Either way the term ends, so that one term never has two entries at the same index.
  claim if succeeds { @role is :candidate and @ballot.term > (old @ballot).term }

  @role = :follower
  if poll.label.index > @replication.highest_sent { @carry_out(poll) }
  @campaign()
}

// Both followers have an entry that this leader lacks, so it's there for good, and one of them has
// to lead. They can elect each other, if this machine stays out of the way.
fn Node.resign(edit self, poll: Poll) {
  @stand_aside()
  @events.push(:resigned(poll))
}
