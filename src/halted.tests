// These tests pass packets between halted machines by hand.
import ./disk { Area, PowerCut, Tear }
import ./entry { Term }
import ./log { Log }
import ./samples { sample_entry }

// A disk with an entry from each of these terms.
fn disk_with(terms: [Term]) -> Disk {
  var saved = Disk.new(), events = List<Event>()
  var written = Log.open(edit saved, edit events)
  for slot, term in terms { written.append(edit saved, sample_entry(slot + 1, term)) }
  saved
}

fn lose(edit disk: Disk, index: Index) {
  for area in [Area.record, :label] { expect disk.damage(area, index - 1, :zeroed) }
}

fn halted_with(me: Member, terms: [Term], lost: [Index]) -> Halted {
  var saved = disk_with(terms)
  for index in lost { lose(edit saved, index) }
  Halted(me, saved, lost.first() else 1)
}

fn reply(edit asker: Halted, edit peer: Halted) -> Packet {
  peer.receive(Packet {
    from: asker.me,
    to: peer.me,
    term: 0,
    message: :ask_labels(asker.unidentified),
  })

  peer.outbox.pop() else panic("every question is answered")
}

fn recovered(index: Index) -> Event { :recovered_label(sample_entry(index).label(), :b) }

fn each_subset(size: Size) -> List<Index> {
  var indexes = List<Index>()
  for index in 1..=size {
    if each(false, true) { indexes.push(index) }
  }

  indexes
}

test "a label is recovered just when the peer can identify it and a later entry that they share" {
  set_time_limit(120s)
  (shared, peer_size) = each((4, 4), (3, 3), (3, 4), (2, 4), (1, 4))
  (own_lost, peer_lost) = (each_subset(4), each_subset(peer_size))
  peer_terms = List.filled(shared, Term(1)) + List.filled(peer_size - shared, Term(2))
  var a = halted_with(:a, [1, 1, 1, 1], own_lost), b = halted_with(:b, peer_terms, peer_lost)
  expected = own_lost.filter(
    index => not peer_lost.has(index)
      and any later in index + 1..=shared { not own_lost.has(later) and not peer_lost.has(later) }
  )

  packet = reply(edit a, edit b)
  for _ in 0..2 { a.receive(packet) }
  expect a.events == expected.map(index => recovered(index))
  expect a.unidentified == own_lost.filter(index => not expected.has(index))
  whole = disk_with([1, 1, 1, 1])
  expect expected.all(index => a.disk.labels[index - 1] == whole.labels[index - 1])
}

test "a later entry is identified by its label or its record, even if it never got a label" {
  var a = halted_with(:a, [1, 1], [1]), b = halted_with(:b, [1, 1], [])
  for disk_of in [Member.a, :b] {
    edit disk = if disk_of is :a { a.disk } else { b.disk }
    match each(0..3) {
      0 => expect disk.damage(:record, 1, :zeroed)
      1 => expect disk.damage(:label, 1, :zeroed)
      else => disk.truncate(:label, 1)
    }
  }

  a.receive(reply(edit a, edit b))
  expect a.events == [recovered(1)]
}

test "a reply that was meant for an earlier log supplies nothing" {
  var a = halted_with(:a, [1, 1, 1], [2]), b = halted_with(:b, [1, 1, 1], [])
  delayed = reply(edit a, edit b)
  a = halted_with(:a, [1, 2, 2], [2])
  before = copy a.disk
  a.receive(delayed)
  expect a.disk == before and a.events == []
}

test "a torn label is reported if enough of it landed" {
  (landed, is_whole) = each((10, false), (50, true))
  var a = halted_with(:a, [1, 1], []), b = halted_with(:b, [1, 1], [])
  for area in [Area.record, :label] { expect a.disk.damage(area, 0, :flipped_bit(100)) }
  a.tick()
  a.disk.set_tear(Tear { area: :label, landed })
  expect a.receive(reply(edit a, edit b)) fails PowerCut { .. }
  expect a.events == if is_whole { [recovered(1)] } else { [] }
}

test "it names the entry that it halted on, and then the first that's left" {
  var a = halted_with(:a, [1, 1, 1, 1], [2, 4]), b = halted_with(:b, [1, 1, 1], [1])
  lose(edit a.disk, 1)
  a.tick()
  expect a.unidentified == [1, 2, 4] and a.cause() == 2
  a.receive(reply(edit a, edit b))
  expect a.unidentified == [1, 4] and a.cause() == 1
}

test "a label that's far past the end of the log is ignored" {
  var a = halted_with(:a, [1, 1], [1])
  before = copy a
  far = Label { index: Int.max_value(), term: 0, checksum: 0 }
  a.receive(Packet { from: :b, to: :a, term: 0, message: :labels([far]) })
  expect a == before
}

test "it gives no vote, answers no poll and obeys no leader" (message: Message) {
  var a = halted_with(:a, [1, 1], [2])
  before = copy a
  a.receive(Packet { from: :b, to: :a, term: 9, message })
  expect a == before or message is :ask_labels(_)
}
