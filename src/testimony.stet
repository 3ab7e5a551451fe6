// Terms for the claims that tie what a machine believes to the packets that it was given.
part of node

// The peer has said in this term that its log ends with this entry.
spec fn has_reported_last(heard: [Packet], term: Int, peer: Member, last: Label?) -> Bool {
  any packet in heard {
    packet.from == peer
      and packet.term == term
      and packet.message is :status(said, _)
      and said == last
  }
}
