// A run that's made up from a seed: tremors and faults in a random order, on a rough network.
import random
import ./cluster { Change, Cluster }
import ./disk { Area, Damage, Tear }
import ./entry { Magnitude }
import ./member { Member }
import ./play { play, restore_service }

pub data Storm { seed: u64, tremors: Size, faults: Size }

const max_gap_ticks = 15

// Stops early if the cluster is blocked for good. Either way, service is restored at the end.
pub fn Storm.run(self, edit cluster: Cluster, watch: fn(Cluster)) {
  var rng = random.stream(@seed, 1), tremors_left = @tremors
  play(edit cluster, :change(:weather(:rough)), watch)
  for left in reverse 1..=@tremors + @faults {
    if rng.below(left) < tremors_left {
      tremors_left -= 1
      play(edit cluster, :tremor(Magnitude.units(rng.between(5, 65))), watch)
    } else {
      for change in pick_fault(edit rng, cluster) { play(edit cluster, :change(change), watch) }
    }

    play(edit cluster, :pass(rng.between(0, max_gap_ticks)), watch)
    for change in pick_comebacks(edit rng, cluster) { play(edit cluster, :change(change), watch) }

    // An answer may be out of date, so the cluster gets a fair chance before the storm is ended.
    if cluster.is_blocked() {
      restore_service(edit cluster, watch)
      if cluster.is_blocked() { return }
      play(edit cluster, :change(:weather(:rough)), watch)
    }
  }

  restore_service(edit cluster, watch)
}

fn pick_fault(edit rng: random.Rng, cluster: Cluster) -> List<Change> {
  // The leader is picked more often, since it's the one with entries that nobody else has yet.
  anyone = Member.all[rng.below(Member.all.size)]
  member = if rng.chance(0.3) { cluster.leader()?.me else anyone } else { anyone }
  match rng.below(100) {
    0..=11 => [:power_off(member)]
    12..=29 => [:isolate(member)]
    30..=42 => [pick_tear(edit rng, member, :record)]
    43..=48 => [pick_tear(edit rng, member, :label)]
    49..=52 => [pick_tear(edit rng, member, :ballot)]
    53..=57 => pick_damage(edit rng, cluster, [member], :label)
    58..=63 => pick_damage(edit rng, cluster, member.peers(), :record)
    else => pick_damage(edit rng, cluster, [member], :record)
  }
}

fn pick_tear(edit rng: random.Rng, member: Member, area: Area) -> Change {
  :tear(member, Tear { area, landed: 10 * rng.between(0, 10) })
}

// Damages the same slot on each of these machines. Half the time it's the newest that they all
// have.
fn pick_damage(
  edit rng: random.Rng,
  cluster: Cluster,
  members: [Member],
  area: Area,
) -> List<Change> {
  size = members.map(member => cluster.machine(member).disk().labels.size).min() else 0
  if size == 0 { return [] }

  index = if rng.chance(0.5) { size } else { rng.between(1, size) }
  damage: Damage = match rng.below(4) {
    0 => :zeroed
    1 => :misdirected
    else => :flipped_bit(rng.below(1 << 16))
  }

  members.map(member => Change.damage(member, area, index, damage))
}

// Machines get their power and network back, and sooner if the post has stopped recording.
fn pick_comebacks(edit rng: random.Rng, cluster: Cluster) -> List<Change> {
  comeback_chance = if cluster.is_accepting() { 0.2 } else { 0.6 }
  var changes = List<Change>()
  for member in Member.all {
    if cluster.machine(member) is :off(_) and rng.chance(comeback_chance) {
      changes.push(:power_on(member))
    }

    if cluster.network.isolated.has(member) and rng.chance(comeback_chance) {
      changes.push(:rejoin(member))
    }
  }

  changes
}
