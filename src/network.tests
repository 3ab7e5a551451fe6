// Sends a packet on each of 1,000 ticks, and returns the ticks on which those that arrive were
// sent.
fn arrivals(edit network: Network) -> List<Int> {
  var received = List<Int>()
  for now in 0..=1000 + max_straggler_delay {
    if now < 1000 {
      network.send(now, Packet { from: :a, to: :b, term: now, message: :vote })
    }

    while network.arrival(now) is some(packet) { received.push(packet.term) }
  }

  received
}

test "a calm network delivers each packet once" {
  var network = Network(1)
  received = arrivals(edit network)
  expect received.size == 1000 and Set.of(received).size == 1000
}

test "a rough network loses, repeats and reorders packets" {
  var network = Network(1)
  network.weather = :rough
  received = arrivals(edit network)
  expect 850 < Set.of(received).size < 950 and Set.of(received).size < received.size
  expect not received.is_sorted()
}

test "an isolated machine neither sends nor receives" {
  var network = Network(1)
  network.isolated.add(each(Member.a, :b))
  expect arrivals(edit network) == []
}

test "a flush loses just one machine's packets" {
  var network = Network(1)
  for from in Member.all {
    for to in from.peers() {
      network.send(0, Packet { from, to, term: 1, message: :vote })
    }
  }

  network.flush(:a)
  expect network.in_flight.values().map(packet => "{packet.from}{packet.to}").sorted()
    == ["BC", "CB"]
}
