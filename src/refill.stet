// Refilling a new disk. The machine has forgotten its votes and its entries, and the others may be
// relying on both. So it learns their terms before it helps anyone, only helps one whose log is fit
// to copy, and neither leads nor says that it lacks an entry until it has that log.
part of node

// What a machine has learned since it started. It's dropped once the disk is refilled.
type Refill {
  standings: Map<Member, Standing> = Map(),
  timer: Int = 0,  // The ticks until it asks again.
}

fn Refill.has_heard_from_both(self) -> Bool { @standings.size == member_count - 1 }

// A leader's log can only be copied if it has what the machine has to end up with.
fn Refill.may_copy(self, peer: Member) -> Bool {
  @has_heard_from_both() and @standings.get(peer)?.has_wanted == true
}

// Whether a log that ends like this has all that the old disk may have helped to commit.
fn Refill.is_recent_enough(self, last: Label?) -> Bool {
  @has_heard_from_both()
    and @standings.all((_, peer) => not peer.has_wanted or recency(peer.last) <= recency(last))
}

pub fn Node.is_refilling(self) -> Bool { @refill is not none }

pub fn Node.would_follow(self, leader: Member) -> Bool { @refill?.may_copy(leader) else true }

// Whether a new disk leaves this machine free to vote for a candidate whose log ends like this.
pub fn Node.would_back(self, candidate: Member, last: Label?) -> Bool {
  @would_follow(candidate) and (@refill?.is_recent_enough(last) else true)
}

// Runs at each tick. The sensor says which entry was committed last, since the peers can't always
// tell: their logs may differ, or the only copies may have gone with two old disks.
pub fn Node.pursue_refill(edit self, last_committed: Label?) {
  claim @log == old @log and @ballot == old @ballot
  claim old @refill is not none or identical(self, old self)

  // The refill only ends once both peers have been heard, and the last committed entry is here.
  claim if old @refill is not none and @refill is none {
    is_past_both_terms(@heard, @me, @ballot)
      and if last_committed is some(label) { @log.labels.has(label) }
  }

  claim @refill is none or @disk == old @disk

  edit refill = @refill else return
  has_committed = @log.reaches(last_committed)
  if has_committed and refill.is_recent_enough(@log.last()) {
    @disk.mark_refilled()
    @refill = none
    return @delay_election()
  }

  refill.timer -= 1
  if refill.timer > 0 { return }
  refill.timer = heartbeat_ticks

  // What it has copied is never overwritten, so past the committed entries it needs a log with
  // that.
  wanted = if has_committed { @log.last() } else { last_committed }
  for peer in @me.peers() { @send(peer, :ask_standing(wanted)) }
}

fn Node.tell_standing(edit self, asker: Member, wanted: Label?) {
  has_wanted = @log.reaches(wanted)
  if @role is :leader and not has_wanted { @stand_aside() }
  @send(asker, :standing(Standing { has_wanted, last: @log.last() }))
}

fn Node.note_standing(edit self, peer: Member, term: Term, standing: Standing) {
  proved require peer != @me and term <= @ballot.term and has_given_term(@heard, peer, term)

  earlier = (@refill else return).standings.get(peer)

  // The old disk may have voted in the peer's term, but for nobody else in a later one.
  if earlier is none and term == @ballot.term and @ballot.vote is none { @save_vote(@me) }

  // Entries that the peer has gained since it first answered were never on the old disk.
  var last = standing.last
  if earlier is some(first) and recency(first.last) < recency(last) { last = first.last }
  if edit @refill is some(refill) { refill.standings[peer] = Standing { ..standing, last } }
}
