import ./audit { Audit }
import ./backlog { Room }

fn audited(storm: Storm, keep: Room? = none) -> Cluster {
  var cluster = Cluster(storm.seed, keep), audit = Audit(keep)
  storm.run(edit cluster, seen => audit.watch(seen))
  audit.check_recovery(edit cluster)
  cluster
}

type Few = Int where 0 <= it <= 30

test "the rules hold in any storm" (seed: u64, tremors: Few, faults: Few) {
  _ = audited(Storm { seed, tremors, faults })
}

type SmallRoom = Int where 1 <= it <= 8

test "the rules hold in any storm whose tremors are kept" (
  seed: u64,
  tremors: Few,
  faults: Few,
  room: SmallRoom,
) {
  _ = audited(Storm { seed, tremors, faults }, room)
}

test "the rules hold in storms that between them lose, take again and still keep tremors" {
  set_time_limit(120s)
  var seen = Set<Text>()
  for seed in 0..100 {
    cluster = audited(Storm { seed: u64(seed), tremors: 15, faults: 25 }, 3)
    if cluster.tremors_kept() > 0 { seen.add("still kept") }
    taken = cluster.handed_over.values()
    if Set.of(taken).size < taken.size { seen.add("taken again") }
    if cluster.journal.any(line => line.happening is :lost(_)) { seen.add("lost") }
  }

  expect seen.size == 3
}

test "the rules hold in storms that between them reach every kind of event" {
  set_time_limit(120s)
  var seen = Set<Text>()
  for seed in 0..150 {
    for line in audited(Storm { seed: u64(seed), tremors: 15, faults: 25 }).journal {
      seen.add(match line.happening {
        :event(_, :interrupted_write(_)) => "interrupted write"
        :event(_, :rebuilt_label(_)) => "rebuilt label"
        :event(_, :recovered_label(_, _)) => "recovered label"
        :event(_, :repaired(_, _)) => "repair"
        :event(_, :discarded(poll, _)) if poll.answers.has(:damaged) => "damaged entry discarded"
        :event(_, :discarded(_, _)) => "stray entry discarded"
        :event(_, :stuck(poll)) if poll.is_complete() => "blocked"
        :event(_, :stuck(_)) => "waiting"
        :halted(_, _) => "halt"
        else => continue
      })
    }
  }

  expect seen.size == 9
}

test "a rough network never commits a tremor twice or out of order" (seed: u64) {
  cluster = audited(Storm { seed, tremors: 10, faults: 0 })
  numbers = cluster.committed.map(label => cluster.handed_over[label].number)
  expect numbers.is_sorted() and Set.of(numbers).size == numbers.size
}

// Each storm is cut short at several points, where polls and packets may still be under way.
test "any two machines recover from the middle of a storm, or name what stops them" (seed: u64) {
  set_time_limit(120s)
  keep: Room? = each(none, 5)
  var cluster = Cluster(seed, keep), audit = Audit(keep), next_cut = 100
  Storm { seed, tremors: 10, faults: 20 }.run(edit cluster, seen => {
    audit.watch(seen)
    if seen.now >= next_cut {
      next_cut += 150
      var cut_audit = copy audit, cut = copy seen
      away = Member.all[seen.journal.size % Member.all.size]
      play(edit cut, :change(:isolate(away)), later => cut_audit.watch(later))
      for member in away.peers() {
        for change in [Change.rejoin(member), :power_on(member)] {
          play(edit cut, :change(change), later => cut_audit.watch(later))
        }
      }

      cut_audit.check_recovery(edit cut)
    }
  })
}

// Storms don't replace disks, so this does it to a copy of the post at several points of one.
test "the rules hold if a disk is replaced in the middle of a storm" (seed: u64) {
  set_time_limit(120s)
  keep: Room? = each(none, 5)
  var cluster = Cluster(seed, keep), audit = Audit(keep), next_cut = 100
  Storm { seed, tremors: 10, faults: 20 }.run(edit cluster, seen => {
    audit.watch(seen)
    if seen.now >= next_cut {
      next_cut += 250
      var cut_audit = copy audit, cut = copy seen
      member = Member.all[seen.journal.size % Member.all.size]
      for change in [Change.replace_disk(member), :power_on(member)] {
        play(edit cut, :change(change), later => cut_audit.watch(later))
      }

      Storm { seed, tremors: 3, faults: 3 }.run(edit cut, later => cut_audit.watch(later))
      cut_audit.check_recovery(edit cut)
    }
  })
}
