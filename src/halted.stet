// A machine that can't identify some of its entries. It takes no part in elections or polls, and
// only trades labels with the others, by the rules in label_recovery.stet. Like a node, it's given
// ticks and packets, and any call that writes can fail with a PowerCut.
import ./disk { Disk }
import ./entry { Index, Label }
import ./event { Event }
import ./label_recovery
import ./log
import ./member { Member }
import ./message { Message, Packet }
import ./reminder { Reminder }

const ask_ticks = 5

pub type Halted {
  pub readonly me: Member,
  pub disk: Disk,
  pub readonly unidentified: List<Index>,  // In order. The machine can run once there are none.
  halted_on: Index,
  timer: Int = 0,  // The ticks until it asks again.
  reminder: Reminder = Reminder(),
  scrub_slot: Size = 0,
  pub outbox: List<Packet> = [],
  pub events: List<Event> = [],
}

pub fn Halted.new(me: Member, take disk: Disk, halted_on: Index) -> Halted {
  unidentified = label_recovery.unidentified(disk)
  Halted { me, disk, unidentified, halted_on }
}

// The entry to name: the one that it halted on, or if that has been identified, the first that's
// left.
pub fn Halted.cause(self) -> Index {
  require not @unidentified.is_empty()

  if @unidentified.has(@halted_on) { @halted_on } else { @unidentified[0] }
}

pub fn Halted.tick(edit self) {
  claim @disk == old @disk

  @scrub_next()
  @timer -= 1
  if @timer > 0 { return }
  @timer = ask_ticks
  is_due = @reminder.take_turn(@unidentified.size)
  for peer in @me.peers() {
    if is_due {
      @send(peer, :ask_labels(@unidentified))
    } else if @reminder.is_overdue(peer) {
      @send(peer, :ask_labels([]))  // This only finds out whether the peer is back.
    }
  }
}

// In ticks, the longest run of turns in which it doesn't ask for its labels.
pub fn Halted.longest_pause(self) -> Int { ask_ticks * reminder.longest_pause(@unidentified.size) }

pub fn Halted.receive(edit self, packet: Packet) {
  require packet.to == @me

  // It erases nothing, and its term and vote don't change, wherever the power fails.
  claim @disk.records == (old @disk).records and @disk.ballots == (old @disk).ballots
  claim @disk.labels.size == (old @disk).labels.size

  // It gives no vote and answers no poll.
  claim packet.message is :ask_labels(_) or @outbox == old @outbox

  claim if packet.message is :labels(offered) {
    label_recovery.makes_no_guess(old @disk, @disk, offered, succeeds)
      and (fails or label_recovery.takes_all_it_can(old @disk, @disk, offered))
  } else {
    @disk == old @disk
  }

  match packet.message {
    :ask_labels(wanted) => {
      offered = label_recovery.offer_from_disk(@disk, @unidentified, wanted)
      @send(packet.from, :labels(offered))
    }
    :labels(offered) => {
      @reminder.note_presence(packet.from)
      @reminder.note_answer(packet.from)
      recovered = label_recovery.recover_labels(edit @disk, offered, packet.from, edit @events)
      if recovered > 0 { @unidentified = label_recovery.unidentified(@disk) }
      for _ in 0..recovered { @reminder.note_news() }
    }
    else => {}
  }
}

// Its packets are in no term, so they can't disturb one.
fn Halted.send(edit self, to: Member, take message: Message) {
  proved require match message {
    :ask_labels(_) => true
    :labels(offered) => every label in offered { log.identify(@disk, label.index - 1) == label }
    else => false
  }

  @outbox.push(Packet { from: @me, to, term: 0, message })
}

// The disk goes on aging, so this checks one slot on each tick, as a running machine does.
fn Halted.scrub_next(edit self) {
  slot = if @scrub_slot < @disk.labels.size { @scrub_slot } else { 0 }
  @scrub_slot = slot + 1
  if log.is_unidentified(@disk, slot) != @is_listed(slot + 1) {
    @unidentified = label_recovery.unidentified(@disk)
  }
}

// This runs at each tick, and the list may be long, so it's a binary search.
fn Halted.is_listed(self, index: Index) -> Bool {
  @unidentified.get(@unidentified.partition_point(listed => listed < index)) == index
}
