// Terms for a node's claims, which tie what it believes, says and does to the packets that it was
// given. Nothing here is ever run.
part of node

spec fn has_peer_vote(heard: [Packet], term: Int, me: Member) -> Bool {
  any packet in heard {
    packet.from != me and packet.term == term and packet.message is :vote
  }
}

// The peer has said in this term that its log ends with this entry.
spec fn has_reported_last(heard: [Packet], term: Int, peer: Member, last: Label?) -> Bool {
  any packet in heard {
    packet.from == peer
      and packet.term == term
      and packet.message is :status(said, _, _)
      and said == last
  }
}

spec fn has_reported_damage(heard: [Packet], term: Int, peer: Member, label: Label) -> Bool {
  any packet in heard {
    packet.from == peer
      and packet.term == term
      and packet.message is :status(_, damaged, _)
      and damaged.has(label)
  }
}

spec fn has_answered(
  heard: [Packet],
  term: Int,
  peer: Member,
  label: Label,
  answer: Answer,
) -> Bool {
  any packet in heard {
    packet.from == peer
      and packet.term == term
      and packet.message is :answer(about, said)
      and about == label
      and said == answer
  }
}

spec fn has_given_term(heard: [Packet], peer: Member, term: Int) -> Bool {
  any packet in heard {
    packet.from == peer and packet.term == term and packet.message is :standing(_)
  }
}

// The peer has given its term, and this ballot leaves no vote to cast in that one or any before it.
spec fn is_past_term_of(heard: [Packet], peer: Member, own: Ballot) -> Bool {
  any packet in heard {
    packet.from == peer
      and packet.message is :standing(_)
      and (packet.term < own.term or (packet.term == own.term and own.vote is not none))
  }
}

spec fn is_past_both_terms(heard: [Packet], me: Member, own: Ballot) -> Bool {
  every peer: Member { peer == me or is_past_term_of(heard, peer, own) }
}

// Each peer's place in a leader's poll is empty, or has one of three grounds: the peer's answer,
// its report of damage, or its report of a log that matched the leader's, which lacks this entry.
spec fn is_faithful(
  poll: Poll,
  leader: Member,
  term: Int,
  heard: [Packet],
  labels: [Label],
  copied: Map<Member, Size>,
) -> Bool {
  every peer: Member {
    peer == leader
      or poll.answer(peer) is :silent
      or has_answered(heard, term, peer, poll.label, poll.answer(peer))
      or (poll.answer(peer) is :damaged and has_reported_damage(heard, term, peer, poll.label))
      or (poll.answer(peer) is :lacks
        and copied.has(peer)
        and poll.label.term < term
        and not labels.has(poll.label))
  }
}

// Both peers have said in this term that they lack the entry, or a ruling that's no older than this
// term says that two machines do.
spec fn is_cleared(heard: [Packet], term: Int, me: Member, label: Label) -> Bool {
  (every peer: Member { peer == me or has_answered(heard, term, peer, label, :lacks) })
    or any packet in heard {
      packet.term >= term
        and packet.message is :ruling(poll)
        and poll.label == label
        and majority_lacks(poll)
    }
}

// A ruling has the peers' own words, and the truth about the leader's log.
spec fn Node.may_rule(self, poll: Poll) -> Bool {
  @role is :leader
    and is_faithful(poll, @me, @ballot.term, @heard, @log.labels, @replication.copied)
    and (poll.answer(@me) is :lacks) == not @log.labels.has(poll.label)
}

// A leader sends a run of its own entries, with the label before them, and notes how far it went.
spec fn Node.may_append(self, after: Label?, entries: [Entry]) -> Bool {
  start = after?.index else 0
  @role is :leader and after == @log.labels.get(start - 1) and every at, entry in entries {
    @log.labels.get(start + at) == entry.label() and entry.index <= @replication.highest_sent
  }
}

spec fn Node.has_noted_copy(self, peer: Member, index: Index) -> Bool {
  @recovery.copy_sent_at.get((peer, index)) == @leader_time
}

// What has to be true of a machine when it sends a message.
spec fn Node.may_say(self, to: Member, message: Message) -> Bool {
  match message {
    :ask_vote(last) => last == @log.labels.last() and ballot.is_saved(@disk, @ballot)
    :vote => @ballot.vote == to and ballot.is_saved(@disk, @ballot)
    :append(after, entries, _) => @may_append(after, entries)
      and every entry in entries { @has_noted_copy(to, entry.index) }
    :ask(_) => true
    :status(last, _, _) => last == @log.labels.last()
    :answer(label, answer) => (answer is :lacks) == (not @log.labels.has(label) and @refill is none)
    :ruling(poll) => @may_rule(poll)
      and (poll.verdict() is not :repair(_, _) or @has_noted_copy(to, poll.label.index))
    :ask_labels(_) => false
    :labels(offered) => every label in offered { @log.labels.has(label) }
    :ask_standing(_) => @refill is not none
    :standing(said) => said.last == @log.labels.last()
  }
}

spec fn Node.has_damaged_copy(self, label: Label) -> Bool {
  @log.labels.has(label) and log.read_entry(@disk, label) is none
}

spec fn Node.is_ripe_for_repair(self, label: Label) -> Bool {
  inquiry = @recovery.inquiries.by_label.get(label) else return false
  @has_damaged_copy(label)
    and inquiry.age >= 2
    and (any peer: Member { peer != @me and inquiry.poll.answer(peer) is :intact(_) })
    and every peer: Member {
      if inquiry.poll.answer(peer) is :intact(entry) { entry.label() == label }
    }
}

spec fn Node.is_beyond_repair(self, label: Label) -> Bool {
  inquiry = @recovery.inquiries.by_label.get(label) else return false
  @has_damaged_copy(label)
    and (any peer: Member {
      peer != @me and inquiry.poll.answer(peer) is :damaged | :unknown
    })
    and (every peer: Member {
      peer == @me or inquiry.poll.answer(peer) is :damaged | :lacks | :unknown
    })
    and @was_asked_after_copies(label)
}

// Each answer in this poll was asked for at least two ticks after its machine was last sent a
// record for that position.
spec fn Node.was_asked_after_copies(self, label: Label) -> Bool {
  inquiry = @recovery.inquiries.by_label.get(label) else return false
  every member: Member {
    if @recovery.copy_sent_at.get((member, label.index)) is some(sent_at) {
      inquiry.asked_at[Int(member)] >= sent_at + 2
    }
  }
}
