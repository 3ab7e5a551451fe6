// A machine that can't identify some of its entries. It takes no part in elections or polls, and
// only trades labels with the others. Like a node, it's given ticks and packets, and any call that
// writes can fail with a PowerCut.
import ./disk { Disk }
import ./entry { Index, Label }
import ./event { Event }
import ./log
import ./member { Member }
import ./message { Message, Packet }
import ./reminder { Reminder }

const ask_ticks = 5

pub type Halted {
  pub readonly me: Member,
  pub disk: Disk,
  pub readonly unidentified: List<Index>,  // In order. The machine can run once there are none.
  halted_on: Index,
  timer: Int = 0,  // The ticks until it asks again.
  reminder: Reminder = Reminder(),
  scrub_slot: Size = 0,
  pub outbox: List<Packet> = [],
  pub events: List<Event> = [],
}

pub fn Halted.new(me: Member, take disk: Disk, halted_on: Index) -> Halted {
  unidentified = log.unidentified(disk)
  Halted { me, disk, unidentified, halted_on }
}

// The entry to name: the one that it halted on, or if that has been identified, the first that's
// left.
pub fn Halted.cause(self) -> Index {
  require not @unidentified.is_empty()

  if @unidentified.has(@halted_on) { @halted_on } else { @unidentified[0] }
}

pub fn Halted.tick(edit self) {
  claim @disk == old @disk

  @scrub_next()
  @timer -= 1
  if @timer > 0 { return }
  @timer = ask_ticks
  is_due = @reminder.take_turn(@unidentified.size)
  for peer in @me.peers() {
    if is_due {
      @send(peer, :ask_labels(@unidentified))
    } else if @reminder.is_overdue(peer) {
      @send(peer, :ask_labels([]))  // This only finds out whether the peer is back.
    }
  }
}

// In ticks, the longest run of turns in which it doesn't ask for its labels.
pub fn Halted.longest_pause(self) -> Int { ask_ticks * reminder.longest_pause(@unidentified.size) }

pub fn Halted.receive(edit self, packet: Packet) {
  require packet.to == @me

  // It erases nothing, and its term and vote don't change, wherever the power fails.
  claim @disk.records == (old @disk).records and @disk.ballots == (old @disk).ballots
  claim @disk.labels.size == (old @disk).labels.size

  // It gives no vote and answers no poll.
  claim packet.message is :ask_labels(_) or @outbox == old @outbox

  claim if packet.message is :labels(offered) {
    log.makes_no_guess(old @disk, @disk, offered, succeeds)
      and (fails or log.takes_all_it_can(old @disk, @disk, offered))
  } else {
    @disk == old @disk
  }

  match packet.message {
    :ask_labels(wanted) => {
      offered = excerpt(
        wanted,
        @disk.records.size,
        slot => log.identify(@disk, slot),
        slot => @skip_unidentified(slot),
      )

      @send(packet.from, :labels(offered))
    }
    :labels(offered) => {
      @reminder.note_presence(packet.from)
      @reminder.note_answer(packet.from)
      reported = @events.size
      log.recover_labels(edit @disk, offered, packet.from, edit @events)
      if @events.size > reported { @unidentified = log.unidentified(@disk) }
      for _ in reported..@events.size { @reminder.note_news() }
    }
    else => {}
  }
}

// Its packets are in no term, so they can't disturb one.
fn Halted.send(edit self, to: Member, take message: Message) {
  proved require match message {
    :ask_labels(_) => true
    :labels(offered) => every label in offered { log.identify(@disk, label.index - 1) == label }
    else => false
  }

  @outbox.push(Packet { from: @me, to, term: 0, message })
}

// The disk goes on aging, so this checks one slot on each tick, as a running machine does.
fn Halted.scrub_next(edit self) {
  slot = if @scrub_slot < @disk.labels.size { @scrub_slot } else { 0 }
  @scrub_slot = slot + 1
  is_listed = @skip_unidentified(slot) > slot
  if log.is_unidentified(@disk, slot) != is_listed { @unidentified = log.unidentified(@disk) }
}

// The first slot, from this one on, that isn't listed as unidentified.
fn Halted.skip_unidentified(self, slot: Size) -> Size {
  rest = @unidentified[@unidentified.partition_point(index => index <= slot)..]
  slot + rest.size.partition_point(at => rest[at] == slot + at + 1)
}

// What any machine sends to a halted one: its own labels at the wanted positions, and after each,
// the first that it has before the next of them. The asker can identify its own entry there, so it
// can tell whether they share it. If they don't, they share no later one either. `skip` passes over
// the slots, from the given one on, that are already known to have no label.
pub fn excerpt(
  wanted: [Index],
  size: Size,
  label_in: fn(Size) -> Label?,
  skip: fn(Size) -> Size,
) -> List<Label> {
  claim every label in result {
    any slot in 0..size { label_in(slot) == label }
  }

  claim if wanted.is_sorted() {
    every index in wanted {
      if index <= size and label_in(index - 1) is some(label) { result.has(label) }
    }
  }

  var labels = List<Label>()
  for at, index in wanted {
    if index > size { break }
    if label_in(index - 1) is some(label) { labels.push(label) }

    end = if wanted.get(at + 1) is some(next) { min(next - 1, size) } else { size }
    for slot in skip(index)..end {
      if label_in(slot) is some(label) {
        labels.push(label)
        break
      }
    }
  }

  labels
}
