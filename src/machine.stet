// One of the post's machines, with the same calls whether it's running, off or halted.
import ./disk { Disk }
import ./entry { Label }
import ./event { Event }
import ./halted { Halted }
import ./message { Packet }
import ./node { Node }

pub type Machine = running(Node) | off(Disk) | halted(Halted)

pub fn Machine.disk(self) -> edit Disk {
  match edit self {
    :running(node) => node.disk
    :off(disk) => disk
    :halted(halted) => halted.disk
  }
}

pub fn Machine.listens_to(self, packet: Packet) -> Bool {
  match self {
    :running(_) => true
    :off(_) => false
    :halted(_) => packet.message.is_about_labels()
  }
}

pub fn Machine.receive(edit self, packet: Packet) {
  match edit self {
    :running(node) => node.receive(packet)
    :off(_) => {}
    :halted(halted) => halted.receive(packet)
  }
}

pub fn Machine.tick(edit self, last_committed: Label?) {
  match edit self {
    :running(node) => {
      node.pursue_refill(last_committed)
      node.tick()
    }
    :off(_) => {}
    :halted(halted) => halted.tick()
  }
}

// Removes and returns what it has sent, and what it has to say.
pub fn Machine.take_output(edit self) -> (List<Packet>, List<Event>) {
  match edit self {
    :running(node) => (replace(edit node.outbox, []), replace(edit node.events, []))
    :off(_) => ([], [])
    :halted(halted) => (replace(edit halted.outbox, []), replace(edit halted.events, []))
  }
}

// The entries that it knows to be committed, leaving out the first `known`.
pub fn Machine.committed_after(self, known: Size) -> List<Label> {
  :running(node) = self else return []
  committed = node.committed()
  copy node.log.labels[min(known, committed)..committed]
}

// A halted machine starts again once it can identify every entry.
pub fn Machine.is_ready_to_restart(self) -> Bool {
  self is :halted(halted) and halted.unidentified.is_empty()
}

// In ticks, the longest that it may go without repeating a long list of questions.
pub fn Machine.longest_pause(self) -> Int {
  match self {
    :running(node) => node.longest_pause()
    :off(_) => 0
    :halted(halted) => halted.longest_pause()
  }
}
