// The auditor's own account of a sensor that keeps its tremors. It's a plain model that follows the
// journal and the raw disks, and never looks at the backlog.
import ./backlog { Room }
import ./block { Block }
import ./cluster { Cluster, Happening }
import ./entry { Entry, Tremor }

pub type Ledger {
  room: Room,
  now: Int = 0,
  taken: Set<Tremor> = Set(),
  pub readonly felt: Int = 0,
  pub readonly kept: List<Tremor> = [],
  pub readonly lost: List<Tremor> = [],
}

pub fn Ledger.new(room: Room) -> Ledger { Ledger { room } }

fn tremors_in(records: [Block]) -> List<Tremor> {
  records.filter_map(record => block.unseal<Entry>(record)?.tremor)
}

// `held` has each machine's entries as they were saved, whatever has been damaged since.
pub fn Ledger.watch(edit self, cluster: Cluster, news: [Happening], held: [List<Block>]) {
  is_felt = cluster.sensor.felt > @felt
  is_offer = is_felt or cluster.now > @now
  @now = cluster.now
  if is_felt { @feel(news) } else { expect not news.any(said => said is :kept(_) | :lost(_)) }

  for happening in news {
    // A leader takes the oldest kept tremor that's nowhere in its log.
    if happening is :handed_over(member, label, tremor) {
      earlier = tremors_in(held[Int(member)][..label.index - 1])
      expect is_offer and @kept.first_where(kept => not earlier.has(kept)) == tremor
      @taken.add(tremor)
    }

    if happening is :committed(_, tremor) { expect @kept.remove(0) == tremor }
    expect happening is not :refused(_)
  }

  // It takes them all, unless it's stopped partway.
  if is_offer and cluster.is_accepting() and not news.any(said => said is :torn(_, _)) {
    leader = cluster.leader() else panic("only a leader accepts tremors")
    expect @kept.is_empty() or Set.of(tremors_in(held[Int(leader.me)])).has_all(Set.of(@kept))
  }

  // Only a tremor that was taken is ever on a disk, and so a lost one never is.
  if not news.is_empty() {
    expect not @lost.any(tremor => @taken.has(tremor))
    for machine in cluster.machines {
      expect tremors_in(machine.disk().records).all(tremor => @taken.has(tremor))
    }
  }

  expect @felt == cluster.sensor.committed.size + @kept.size + @lost.size
}

fn Ledger.feel(edit self, news: [Happening]) {
  @felt += 1
  mentioned = news.filter_map(happening => match happening {
    :handed_over(_, _, tremor) | :kept(tremor) | :lost(tremor) => tremor
    else => none
  })

  new = mentioned.first_where(tremor => tremor.number == @felt) else panic("a tremor is announced")
  @kept.push(new)

  var expected = List<Happening>()
  if @kept.size > @room {
    var weakest = new
    for tremor in reverse @kept {
      if not @taken.has(tremor) and tremor.magnitude < weakest.magnitude { weakest = tremor }
    }

    @kept.retain(tremor => tremor != weakest)
    @lost.push(weakest)
    expected.push(:lost(weakest))
    expect news[0] == :lost(weakest)
  }

  is_taken = news.any(happening => happening is :handed_over(_, _, tremor) and tremor == new)
  if @kept.has(new) and not is_taken { expected.push(:kept(new)) }
  expect news.filter(happening => happening is :kept(_) | :lost(_)) == expected
}
