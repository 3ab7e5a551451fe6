// Choosing a leader, as Raft does. A damaged entry counts by its label, so damage changes no vote.
part of node

const min_election_ticks = 20
const max_election_ticks = 40

// Stands for election in a new term.
pub fn Node.campaign(edit self) {
  if @is_refilling() { return }

  next = Ballot { term: @ballot.term + 1, vote: @me }
  ballot.save(edit @disk, next)
  @ballot = next
  @role = :candidate
  @voters = Set.of([@me])
  @delay_election()
  for peer in @me.peers() { @send(peer, :ask_vote(@log.last())) }
}

fn Node.delay_election(edit self) {
  @timer = @rng.between(min_election_ticks, max_election_ticks)
}

fn Node.follow(edit self) {
  @role = :follower
  @delay_election()
}

// Steps down, for long enough that the other two can hold an election without this machine.
fn Node.stand_aside(edit self) {
  @role = :follower
  @timer = 3 * max_election_ticks
}

fn Node.join_term(edit self, term: Term) {
  require term > @ballot.term
  claim if succeeds { @ballot.term == term and ballot.is_saved(@disk, @ballot) }

  ballot.save(edit @disk, Ballot { term })

  // Anyone else's timer runs on, or a candidate who can't win could hold off those who can.
  if @role is :leader { @delay_election() }
  @role = :follower
  @ballot = Ballot { term }
}

// Orders logs by their last entries.
fn recency(last: Label?) -> (Int, Int) {
  if last is some(label) { (label.term, label.index) } else { (0, 0) }
}

fn Node.consider_candidate(edit self, candidate: Member, last: Label?) {
  // A new disk only votes in a term that's later than the ones that both peers gave.
  claim if @refill is not none and @ballot != old @ballot {
    is_past_both_terms(@heard, @me, old @ballot)
  }

  if @ballot.vote is some(chosen) and chosen != candidate { return }
  if recency(last) < recency(@log.last()) or not @would_back(candidate, last) { return }

  @save_vote(candidate)
  @delay_election()
  @send(candidate, :vote)
}

fn Node.save_vote(edit self, chosen: Member) {
  proved require @ballot.vote is none or @ballot.vote == chosen
  claim if succeeds { @ballot.vote == chosen and ballot.is_saved(@disk, @ballot) }

  next = Ballot { ..@ballot, vote: chosen }
  ballot.save(edit @disk, next)
  @ballot = next
}

fn Node.count_vote(edit self, voter: Member) {
  proved require has_peer_vote(@heard, @ballot.term, @me)

  if @role is not :candidate { return }
  @voters.add(voter)
  if @voters.size < majority { return }

  @role = :leader
  @replication = Replication {}
  @recovery = Recovery {}
  @events.push(:elected(@ballot.term))
  @send_heartbeats()
}
