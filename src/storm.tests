import ./audit { AuditedPost }
import ./backlog { Room }

fn audited(storm: Storm, keep: Room? = none) -> Cluster {
  var post = AuditedPost(storm.seed, keep)
  post.run_storm(storm)
  post.check_recovery()
  post.cluster
}

type Few = Int where 0 <= it <= 30

test "the rules hold in any storm" (seed: u64, tremors: Few, faults: Few) {
  _ = audited(Storm { seed, tremors, faults })
}

type SmallRoom = Int where 1 <= it <= 8

test "the rules hold in any storm whose tremors are kept" (
  seed: u64,
  tremors: Few,
  faults: Few,
  room: SmallRoom,
) {
  _ = audited(Storm { seed, tremors, faults }, room)
}

test "the rules hold in storms that between them lose, take again and still keep tremors" {
  set_time_limit(120s)
  var seen = Set<Text>()
  for seed in 0..100 {
    cluster = audited(Storm { seed: u64(seed), tremors: 15, faults: 25 }, 3)
    if cluster.sensor.kept_count() > 0 { seen.add("still kept") }
    taken = cluster.sensor.handed_over.values()
    if Set.of(taken).size < taken.size { seen.add("taken again") }
    if cluster.journal.any(line => line.happening is :lost(_)) { seen.add("lost") }
  }

  expect seen.size == 3
}

test "the rules hold in storms that between them reach every kind of event" {
  set_time_limit(120s)
  var seen = Set<Text>()
  for seed in 0..150 {
    for line in audited(Storm { seed: u64(seed), tremors: 15, faults: 25 }).journal {
      seen.add(match line.happening {
        :event(_, :interrupted_write(_)) => "interrupted write"
        :event(_, :rebuilt_label(_)) => "rebuilt label"
        :event(_, :recovered_label(_, _)) => "recovered label"
        :event(_, :repaired(_, _)) => "repair"
        :event(_, :discarded(poll, _)) if poll.answers.has(:damaged) => "damaged entry discarded"
        :event(_, :discarded(_, _)) => "stray entry discarded"
        :event(_, :stuck(poll)) if poll.verdict() is :blocked => "blocked"
        :event(_, :stuck(_)) => "waiting"
        :halted(_, _) => "halt"
        else => continue
      })
    }
  }

  expect seen.size == 9
}

test "a rough network never commits a tremor twice or out of order" (seed: u64) {
  cluster = audited(Storm { seed, tremors: 10, faults: 0 })
  numbers = cluster.sensor.committed.map(label => cluster.sensor.handed_over[label].number)
  expect numbers.is_sorted() and Set.of(numbers).size == numbers.size
}

// Cuts a storm short at several points, where polls and packets may still be under way. At each,
// `upset` does something to one machine in a copy of the post, which then has to recover.
fn check_interruptions(seed: u64, ticks_apart: Int, upset: fn(edit AuditedPost, Member)) {
  var post = AuditedPost(seed, each(none, 5)), next_cut = 100
  Storm { seed, tremors: 10, faults: 20 }.run(edit post.cluster, seen => {
    post.audit.watch(seen)
    if seen.now >= next_cut {
      next_cut += ticks_apart
      var cut = AuditedPost { cluster: seen, audit: post.audit }
      upset(edit cut, Member.all[seen.journal.size % Member.all.size])
      cut.check_recovery()
    }
  })
}

test "any two machines recover from the middle of a storm, or name what stops them" (seed: u64) {
  set_time_limit(120s)
  check_interruptions(seed, 150, (edit post, away) => {
    post.apply([:isolate(away)])
    for member in away.peers() { post.apply([:rejoin(member), :power_on(member)]) }
  })
}

// Storms themselves don't replace disks.
test "the rules hold if a disk is replaced in the middle of a storm" (seed: u64) {
  set_time_limit(120s)
  check_interruptions(seed, 250, (edit post, member) => {
    post.apply([:replace_disk(member), :power_on(member)])
    post.run_storm(Storm { seed, tremors: 3, faults: 3 })
  })
}
