// The simulated network. Time is counted in ticks.
import random
import sorted { SortedMap }
import ./member { Member }
import ./message { Packet }

// The chances that a packet is lost, arrives twice, or is held up for longer than an election.
pub table Weather | loss: F64 | repeat: F64 | straggle: F64 {
  calm            | 0.0       | 0.0         | 0.0
  rough           | 0.1       | 0.05        | 0.05
}

const max_usual_delay = 3
const max_straggler_delay = 60

pub type Network {
  pub weather: Weather = :calm,
  pub isolated: Set<Member> = Set(),
  in_flight: SortedMap<(Int, Int), Packet> = SortedMap(),  // By when it's due, then as it was sent.
  sent: Int = 0,
  rng: random.Rng,
  label_rng: random.Rng,  // So that a machine that asks in vain changes nothing else in a run.
}

pub fn Network.new(seed: u64) -> Network {
  Network { rng: random.new(seed), label_rng: random.stream(seed, 1) }
}

pub fn Network.send(edit self, now: Int, packet: Packet) {
  if not @can_carry(packet) { return }
  edit rng = if packet.message.is_about_labels() { @label_rng } else { @rng }
  if rng.chance(@weather.loss) { return }

  copies = if rng.chance(@weather.repeat) { 2 } else { 1 }
  for _ in 0..copies {
    max_delay = if rng.chance(@weather.straggle) { max_straggler_delay } else { max_usual_delay }
    _ = @in_flight.put((now + rng.between(1, max_delay), @sent), packet)
    @sent += 1
  }
}

// Returns the next packet that has arrived by now.
pub fn Network.arrival(edit self, now: Int) -> Packet? {
  while @in_flight.first() is some(first) and first.key.0 <= now {
    packet = (try @in_flight.pop_first()).value
    if @can_carry(packet) { return packet }
  }

  none
}

// Loses every packet that's on its way to or from this machine.
pub fn Network.flush(edit self, member: Member) {
  @in_flight.retain((_, packet) => packet.from != member and packet.to != member)
}

fn Network.can_carry(self, packet: Packet) -> Bool {
  not @isolated.has(packet.from) and not @isolated.has(packet.to)
}
