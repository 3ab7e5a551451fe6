// Copying the leader's entries to the others. Unlike in Raft, this never overwrites an entry: a
// follower only adds to a log that the leader's own begins with.
part of node

pub const max_batch = 32  // The entries in one packet.

// How far a leader has got with copying its log, in this term.
type Replication {
  // For each peer, how many of the leader's entries it holds, once its log is known to match.
  copied: Map<Member, Size> = Map(),
  highest_sent: Size = 0,  // No entry past this index has left the leader in this term.
}

pub fn Node.accepts_tremors(self) -> Bool {
  @role is :leader and @log.damaged.is_empty() and not @is_blocked()
}

pub fn Node.next_entry(self, tremor: Tremor) -> Entry {
  Entry { index: @log.size() + 1, term: @ballot.term, tremor }
}

// Adds a tremor to the leader's log. It isn't safe until `committed` reaches its index. One that
// isn't sent now goes out when a peer has caught up to it, or with a heartbeat.
pub fn Node.record(edit self, tremor: Tremor, sends_now: Bool = true) {
  require @accepts_tremors()

  @log.append(edit @disk, @next_entry(tremor))
  if not sends_now { return }
  for peer in @me.peers() { @send_entries(peer) }
}

// How many entries this leader knows to be on a majority, which is itself and either peer. Raft
// can't count entries from earlier terms. Here, what a majority holds can never be discarded.
pub fn Node.committed(self) -> Size {
  // The last of them is in the leader's log, and a peer has said in this term that it's in its own.
  claim result == 0
    or (@role is :leader and result <= @log.labels.size and any peer: Member {
      peer != @me and has_reported_last(@heard, @ballot.term, peer, @log.labels[result - 1])
    })

  claim if @role is :leader {
    every _, size in @replication.copied { size <= result }
  }

  if @role is :leader { @replication.copied.values().max() else 0 } else { 0 }
}

// Until the peer's log is known to match, this sends no entries and only asks for its status.
fn Node.send_entries(edit self, peer: Member) {
  proved require @role is :leader

  wants_all_damage = @recovery.is_reviewing()
  copied =
    @replication.copied.get(peer) else return @send(peer, :append(none, [], wants_all_damage))

  var entries = List<Entry>()
  for slot in copied..min(copied + max_batch, @log.size()) {
    invariant entries.size == slot - copied and @log.labels == (old @log).labels
    invariant every at, entry in entries {
      @log.labels.get(copied + at) == entry.label() and entry.index == copied + at + 1
    }

    entries.push(@log.fetch(@disk, @log.labels[slot], edit @events) else break)
  }

  if entries.last() is some(entry) {
    @replication.highest_sent = max(@replication.highest_sent, entry.index)
  }

  for at, entry in entries {
    invariant every done in entries[..at] { @has_noted_copy(peer, done.index) }

    @recovery.copy_sent_at[(peer, entry.index)] = @leader_time
  }

  @send(peer, :append(@log.labels[..copied].last(), entries, wants_all_damage))
}

fn Node.copy_entries(edit self, after: Label?, entries: [Entry]) {
  proved require @role is :follower

  // An entry is only added after the one that comes before it in the leader's log.
  claim every slot in (old @log).labels.size..@log.labels.size {
    any at, entry in entries {
      @log.labels[slot] == entry.label()
        and @log.labels.get(slot - 1) == if at == 0 { after } else { entries[at - 1].label() }
    }
  }

  var previous = after
  for entry in entries {
    if @log.last() == previous { @log.append(edit @disk, entry) }
    previous = entry.label()
  }
}

fn Node.note_last_entry(edit self, peer: Member, last: Label?, is_refilling: Bool) {
  proved require @role is :leader
    and peer != @me
    and has_reported_last(@heard, @ballot.term, peer, last)

  // A peer's report of an entry that the leader has does commit it.
  claim if last is some(label) and @log.labels.has(label) { @committed() >= label.index }

  if last is some(label) and not @log.holds(label) { return @open_poll(label) }

  // A report of fewer entries has been overtaken, unless the peer has had a new disk since.
  copied = last?.index else 0
  if @replication.copied.get(peer) is some(known) {
    if known == copied or (known > copied and not is_refilling) { return }
  }

  @replication.copied[peer] = copied
  if copied < @log.size() { @send_entries(peer) }
}
