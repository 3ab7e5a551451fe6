import ./cluster { Change, Cluster }
import ./entry { Index }
import ./message { Message }
import ./play { Step, play }

// Sends a packet on each of 1,000 ticks, and returns the ticks on which those that arrive were
// sent.
fn arrivals(edit network: Network) -> List<Int> {
  var received = List<Int>()
  for now in 0..=1000 + max_straggler_delay {
    if now < 1000 {
      network.send(now, Packet { from: :a, to: :b, term: now, message: :vote })
    }

    while network.arrival(now) is some(packet) { received.push(packet.term) }
  }

  received
}

test "a calm network delivers each packet once" {
  var network = Network(1)
  received = arrivals(edit network)
  expect received.size == 1000 and Set.of(received).size == 1000
}

test "a rough network loses, repeats and reorders packets" {
  var network = Network(1)
  network.weather = :rough
  received = arrivals(edit network)
  expect 850 < Set.of(received).size < 950 and Set.of(received).size < received.size
  expect not received.is_sorted()
}

test "an isolated machine neither sends nor receives" {
  var network = Network(1)
  network.isolated.add(each(Member.a, :b))
  expect arrivals(edit network) == []
}

test "a flush loses just one machine's packets" {
  var network = Network(1)
  for from in Member.all {
    for to in from.peers() {
      network.send(0, Packet { from, to, term: 1, message: :vote })
    }
  }

  network.flush(:a)
  expect network.in_flight.values().map(packet => "{packet.from}{packet.to}").sorted()
    == ["BC", "CB"]
}

// The work that a message makes: one for itself, and one for each item that it lists.
fn weight(message: Message) -> Int {
  1 + match message {
    :append(_, entries, _) => entries.size
    :status(_, labels, _) | :labels(labels) => labels.size
    :ask_labels(wanted) => wanted.size
    :ask_vote(_) | :vote | :ask(_) | :answer(_, _) | :ruling(_) | :ask_standing(_) | :standing(_) =>
      0
  }
}

// The weight of what's sent in a tick, on average.
fn traffic(edit cluster: Cluster, ticks: Size) -> Int {
  var total = 0, counted = cluster.network.sent
  play(edit cluster, :pass(ticks), seen => {
    // A packet is on its way until the next tick at least, so it's enough to look once in each.
    if seen.network.in_flight.first() is some(next) and next.key.0 <= seen.now { return }
    for ((_, number), packet) in seen.network.in_flight.pairs() {
      if number >= counted { total += weight(packet.message) }
    }

    counted = seen.network.sent
  })

  total / ticks
}

const long_log = 300

type Spread = nowhere | everywhere | all_but_last | every_other
type Presence = present | off | cut_off | replaced

fn positions(spread: Spread) -> List<Index> {
  var indexes = List<Index>()
  for index in 1..=long_log {
    is_hit = match spread {
      :nowhere => false
      :everywhere => true
      :all_but_last => index < long_log
      :every_other => index % 2 == 0
    }

    if is_hit { indexes.push(index) }
  }

  indexes
}

// A post that repeated all its troubles at each heartbeat would send hundreds of items a tick here.
test "a post at rest has little to say, however many entries are in trouble" (
  seed: u64,
  weather: Weather,
  machines: [(Spread, Spread, Presence); 3],
) {
  set_time_limit(120s)
  var steps: List<Step> = [:elect(:a), :pass(20)]
  for _ in 0..long_log { steps += [:tremor(2.0), :pass(1)] }
  steps += [:pass(20), :change(:weather(weather))]
  for member in Member.all {
    (bad_records, bad_labels, presence) = machines[Int(member)]
    var changes: List<Change> = [:power_off(member)]
    for index in positions(bad_records) { changes.push(:damage(member, :record, index, :zeroed)) }
    for index in positions(bad_labels) { changes.push(:damage(member, :label, index, :zeroed)) }
    if presence is :replaced { changes.push(:replace_disk(member)) }
    if presence is :cut_off { changes.push(:isolate(member)) }
    if presence is not :off { changes.push(:power_on(member)) }
    steps += changes.map(change => Step.change(change))
  }

  var cluster = Cluster(seed)
  for step in steps + [:settle] {
    play(edit cluster, step, _ => {})
  }

  expect traffic(edit cluster, 2000) <= 40
}
