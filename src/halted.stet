// A machine that can't identify some of its entries. It takes no part in elections or polls, and
// only trades labels with the others. Like a node, it's given ticks and packets, and any call that
// writes can fail with a PowerCut.
import ./disk { Disk }
import ./entry { Index, Label }
import ./event { Event }
import ./log
import ./member { Member }
import ./message { Message, Packet }

const ask_ticks = 5

pub type Halted {
  pub readonly me: Member,
  pub disk: Disk,
  pub readonly unidentified: List<Index>,  // In order. The machine can run once there are none.
  halted_on: Index,
  timer: Int = 0,  // The ticks until it asks again.
  scrub_slot: Size = 0,
  pub outbox: List<Packet> = [],
  pub events: List<Event> = [],
}

pub fn Halted.new(me: Member, take disk: Disk, halted_on: Index) -> Halted {
  unidentified = log.unidentified(disk)
  Halted { me, disk, unidentified, halted_on }
}

// The entry to name: the one that it halted on, or if that has been identified, the first that's
// left.
pub fn Halted.cause(self) -> Index {
  require not @unidentified.is_empty()

  if @unidentified.has(@halted_on) { @halted_on } else { @unidentified[0] }
}

pub fn Halted.tick(edit self) {
  claim @disk == old @disk

  @scrub_next()
  @timer -= 1
  if @timer > 0 { return }
  @timer = ask_ticks
  for peer in @me.peers() { @send(peer, :ask_labels(@unidentified)) }
}

pub fn Halted.receive(edit self, packet: Packet) {
  require packet.to == @me

  // It erases nothing, and its term and vote don't change, wherever the power fails.
  claim @disk.records == (old @disk).records and @disk.ballots == (old @disk).ballots
  claim @disk.labels.size == (old @disk).labels.size

  // It gives no vote and answers no poll.
  claim packet.message is :ask_labels(_) or @outbox == old @outbox

  claim if packet.message is :labels(offered) {
    log.makes_no_guess(old @disk, @disk, offered, succeeds)
      and (fails or log.takes_all_it_can(old @disk, @disk, offered))
  } else {
    @disk == old @disk
  }

  match packet.message {
    :ask_labels(wanted) => {
      size = @disk.records.size
      @send(packet.from, :labels(excerpt(wanted, size, slot => log.identify(@disk, slot))))
    }
    :labels(offered) => {
      reported = @events.size
      log.recover_labels(edit @disk, offered, packet.from, edit @events)
      if @events.size > reported { @unidentified = log.unidentified(@disk) }
    }
    else => {}
  }
}

// Its packets are in no term, so they can't disturb one.
fn Halted.send(edit self, to: Member, take message: Message) {
  proved require match message {
    :ask_labels(_) => true
    :labels(offered) => every label in offered { log.identify(@disk, label.index - 1) == label }
    else => false
  }

  @outbox.push(Packet { from: @me, to, term: 0, message })
}

// The disk goes on aging, so this checks one slot on each tick, as a running machine does.
fn Halted.scrub_next(edit self) {
  slot = if @scrub_slot < @disk.labels.size { @scrub_slot } else { 0 }
  @scrub_slot = slot + 1
  if log.is_unidentified(@disk, slot) != @unidentified.has(slot + 1) {
    @unidentified = log.unidentified(@disk)
  }
}

// What any machine sends to a halted one: its own labels at the wanted positions, and after each,
// the first that it has before the next of them. The asker can identify its own entry there, so it
// can tell whether they share it. If they don't, they share no later one either.
pub fn excerpt(wanted: [Index], size: Size, label_in: fn(Size) -> Label?) -> List<Label> {
  claim every label in result {
    any slot in 0..size { label_in(slot) == label }
  }

  claim if wanted.is_sorted() {
    every index in wanted {
      if index <= size and label_in(index - 1) is some(label) { result.has(label) }
    }
  }

  var labels = List<Label>()
  for at, index in wanted {
    if index > size { break }
    if label_in(index - 1) is some(label) { labels.push(label) }

    end = if wanted.get(at + 1) is some(next) { min(next - 1, size) } else { size }
    for slot in index..end {
      if label_in(slot) is some(label) {
        labels.push(label)
        break
      }
    }
  }

  labels
}
