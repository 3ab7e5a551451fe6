// What's printed when a run is over: the totals, each machine's state, and what blocks recovery.
import ./cluster { Cluster }
import ./disk { Disk }
import ./entry { Label }
import ./log
import ./member { Member, majority }
import ./poll { Poll }
import ./report

pub data Ending { lines: List<Text>, exit_code: u8 }

pub fn Ending.new(cluster: Cluster) -> Ending {
  causes = obstacles(cluster)
  if causes.is_empty() {
    Ending { lines: summary(cluster) + ["Nothing blocks recovery."], exit_code: 0 }
  } else {
    Ending { lines: summary(cluster) + causes, exit_code: 1 }
  }
}

// What keeps the cluster from having recovered, with a line for each cause.
fn obstacles(cluster: Cluster) -> List<Text> {
  entries = entries_to_name(cluster)
  halted_machines(cluster)
    + describe_entries(cluster, entries, trouble => trouble is not :stuck(_))
    + missing_machines(cluster)
    + describe_entries(cluster, entries, trouble => trouble is :stuck(_))
}

fn halted_machines(cluster: Cluster) -> List<Text> {
  Member.all.filter_map(member => {
    :halted(halted) = cluster.machine(member) else return none
    "HALTED: {member} can't identify entry {halted.cause()}, whose label is damaged too."
  })
}

// Either there's no majority, which stops everything, or a new disk may be waiting for the third
// machine.
fn missing_machines(cluster: Cluster) -> List<Text> {
  connected = cluster.connected()
  if connected.size < majority {
    ["STOPPED: fewer than two machines are running and connected."]
  } else {
    connected.filter_map(member => waiting_refill(cluster, member))
  }
}

fn waiting_refill(cluster: Cluster, member: Member) -> Text? {
  if not cluster.machine(member).disk().is_replacement { return none }
  missing = try member.peers().first_where(peer => not cluster.connected().has(peer))
  state = if cluster.machine(missing) is :halted(_) { "halted" } else { "away" }
  "WAITING: {member} can't refill its new disk while {missing} is {state}."
}

// Why the ending names an entry.
type Trouble =
  | stuck(Poll)   // The leader can neither repair nor discard it.
  | only_damaged  // It was committed, and the copies that are left are damaged.
  | thrown_away   // It was committed, and every disk that had it has been replaced.

// Rule 5. Each committed entry that's intact on no disk is named, though there may be no leader to
// have found it, and so is each that the leader is stuck on. An entry has one place in the map, so
// one that's both is named once, with the leader's answers.
fn entries_to_name(cluster: Cluster) -> Map<Label, Trouble> {
  var entries = Map<Label, Trouble>()
  for label in cluster.sensor.committed {
    if Member.all.any(member => is_intact_on(cluster, member, label)) { continue }
    has_copy = cluster.machines.any(machine => may_hold(machine.disk(), label))
    entries[label] = if has_copy { :only_damaged } else { :thrown_away }
  }

  for poll in cluster.working_leader()?.stuck_polls() else [] {
    entries[poll.label] = :stuck(without_disproved_answers(cluster, poll))
  }

  entries
}

fn is_intact_on(cluster: Cluster, member: Member, label: Label) -> Bool {
  log.read_entry(cluster.machine(member).disk(), label) is not none
}

fn may_hold(disk: Disk, label: Label) -> Bool {
  slot = label.index - 1
  log.identify(disk, slot) == label or log.is_unidentified(disk, slot)
}

// A machine's copy can be mended after it has answered, by a second flip or a packet that was long
// held up. If it then goes away the leader never learns of that, but the ending mustn't give up on
// it.
fn without_disproved_answers(cluster: Cluster, take poll: Poll) -> Poll {
  for member in Member.all {
    if poll.answer(member) is not :intact(_) and is_intact_on(cluster, member, poll.label) {
      poll.answer(member) = :silent
    }
  }

  poll
}

// Those of the entries whose trouble is of one kind, in order of position.
fn describe_entries(
  cluster: Cluster,
  entries: Map<Label, Trouble>,
  is_of_kind: fn(Trouble) -> Bool,
) -> List<Text> {
  var labels = entries.keys().filter(label => is_of_kind(entries[label]))
  labels.sort_by(label => (label.index, label.term))
  labels.map(label => "{heading(label, entries[label])}.\n  {stakes(cluster, label)}")
}

fn heading(label: Label, trouble: Trouble) -> Text {
  match trouble {
    :stuck(poll) if poll.verdict() is :blocked =>
      "STOPPED: every copy of {label} is damaged ({report.answers(poll)})"
    :stuck(poll) => "WAITING: {label} can't be repaired or discarded yet ({report.answers(poll)})"
    :only_damaged => "STOPPED: no intact copy of {label} is left"
    :thrown_away => "STOPPED: every copy of {label} was on a disk that has been replaced"
  }
}

// The simulator knows what a damaged entry held, though no machine does.
fn stakes(cluster: Cluster, label: Label) -> Text {
  is_committed = cluster.sensor.committed.get(label.index - 1) == label
  status = if is_committed {
    "was committed"
  } else {
    "might have been committed, for all that the leader knows"
  }

  "It records {cluster.sensor.handed_over[label]}, which {status}."
}

fn summary(cluster: Cluster) -> List<Text> {
  var repairs = 0, discards = 0, interrupted = 0
  for line in cluster.journal {
    match line.happening {
      :event(_, :repaired(_, _)) => repairs += 1
      :event(_, :discarded(_, labels)) => discards += labels.size
      :event(_, :interrupted_write(_)) => interrupted += 1
      else => {}
    }
  }

  var tremors = "Tremors: {cluster.sensor.felt} felt, {cluster.sensor.committed.size} committed"
  var still_kept = List<Text>()
  if cluster.sensor.backlog is some(backlog) {
    tremors.add(", {backlog.size()} kept, {backlog.lost.size} lost")
    still_kept = backlog.tremors().map(tremor => "Still kept: {tremor}")
  }

  totals: List<Text> = [
    tremors,
    "Entries: {repairs} repaired, {discards} discarded, {interrupted.with_noun("interrupted write", "interrupted writes")} dropped",
  ]

  totals + Member.all.map(member => "{member}: {describe_machine(cluster, member)}") + still_kept
}

fn describe_machine(cluster: Cluster, member: Member) -> Text {
  machine = cluster.machine(member)
  size = machine.disk().finished(:label).with_noun("entry", "entries")
  match machine {
    :off(_) => "off, {size}"
    :halted(_) => "halted, {size}"
    :running(node) => {
      state = if cluster.network.isolated.has(member) { "cut off" } else { node.role.name }
      "{state}, {size}, {node.log.damaged.size} damaged"
    }
  }
}
