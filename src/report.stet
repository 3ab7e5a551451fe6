// Puts a run into words: a line for each thing that happened, and then how it ended.
import ./cluster { Change, Cluster, Happening, JournalLine }
import ./disk { Damage, Disk }
import ./entry { Label }
import ./event { Event }
import ./log
import ./member { Member, majority }
import ./poll { Answer, Poll }

// Whether a quiet run prints this.
pub fn is_printed_when_quiet(happening: Happening) -> Bool {
  happening is :lost(_)
    | :halted(_, _)
    | :event(
      _,
      :interrupted_write(_)
        | :rebuilt_label(_)
        | :recovered_label(_, _)
        | :repaired(_, _)
        | :discarded(_, _)
        | :stuck(_),
    )
}

pub fn journal_line(line: JournalLine) -> Text {
  text = match line.happening {
    :changed(change) => "* {describe_change(change)}"
    :torn(member, tear) => "* {member} loses power {tear.landed}% through a {tear.area.name} write"
    :event(member, event) => "{member} {describe_event(event)}"
    :halted(member, index) => "{member} HALTS: entry {index} and its label are both damaged"
    :handed_over(member, label, tremor) => "{member} takes {tremor} as {label}"
    :committed(label, tremor) => "{tremor} is committed as entry {label.index}"
    :refused(tremor) => "{tremor} is refused: no leader can take it"
    :kept(tremor) => "{tremor} is kept: no leader can take it"
    :lost(tremor) => "{tremor} is LOST: the sensor is full"
  }

  "{"{line.tick}".pad_start(6)}  {text}"
}

fn describe_change(change: Change) -> Text {
  match change {
    :power_off(member) => "{member} loses power"
    :power_on(member) => "{member} is powered on"
    :isolate(member) => "{member} is cut off from the network"
    :rejoin(member) => "{member} is back on the network"
    :tear(member, tear) => "{member}'s next {tear.area.name} write will be torn"
    :damage(member, area, index, damage) =>
      "{member}'s {area.name} {index} {describe_damage(damage)}"
    :replace_disk(member) => "{member} gets a new disk"
    :weather(weather) => "the network turns {weather.name}"
  }
}

table describe_damage(damage: Damage) -> Str {
  :flipped_bit(_) => "has a bit flipped"
  :zeroed         => "is zeroed"
  :misdirected    => "is hit by a misdirected write"
}

fn describe_event(event: Event) -> Text {
  match event {
    :elected(term) => "leads term {term}"
    :interrupted_write(index) =>
      "DROPS an interrupted write at {index}, whose label was never finished"
    :damaged_record(label) => "finds {label} damaged"
    :rebuilt_label(label) => "REBUILDS the label of {label}"
    :recovered_label(label, source) => "RECOVERS the label of {label} from {source}"
    :repaired(poll, source) => "REPAIRS {poll.label} from {source} ({answers(poll)})"
    :discarded(poll, labels) => {
      later = if labels.size > 1 { " and the {labels.size - 1} after it" } else { "" }
      "DISCARDS {poll.label}{later} ({answers(poll)})"
    }
    :stuck(poll) if poll.is_complete() => "is BLOCKED by {poll.label} ({answers(poll)})"
    :stuck(poll) => "WAITS to decide on {poll.label} ({answers(poll)})"
    :resigned(poll) => "steps down for {poll.label} ({answers(poll)})"
  }
}

fn answers(poll: Poll) -> Text {
  Member.all.map(member => "{member}{describe_answer(poll.answer(member))}").join(", ")
}

table describe_answer(answer: Answer) -> Str {
  :intact(_) => " has it"
  :damaged   => "'s copy is damaged"
  :lacks     => " lacks it"
  :unknown   => " has a new disk"
  :silent    => " hasn't answered"
}

pub data Ending { lines: List<Text>, exit_code: u8 }

pub fn ending(cluster: Cluster) -> Ending {
  causes = obstacles(cluster)
  if causes.is_empty() {
    Ending { lines: summary(cluster) + ["Nothing blocks recovery."], exit_code: 0 }
  } else {
    Ending { lines: summary(cluster) + causes, exit_code: 1 }
  }
}

// What keeps the cluster from having recovered, with a line for each cause.
fn obstacles(cluster: Cluster) -> List<Text> {
  var lines = List<Text>()
  for member in Member.all {
    if cluster.machine(member) is :halted(halted) {
      index = halted.cause()
      lines.push("HALTED: {member} can't identify entry {index}, whose label is damaged too.")
    }
  }

  stuck = cluster.working_leader()?.stuck_polls() else []
  polls = stuck.map(poll => without_disproved_answers(cluster, poll))
  lines += entries_lost(cluster, named_below: Set.of(polls.map(poll => poll.label)))

  connected = cluster.connected()
  if connected.size < majority {
    return lines + ["STOPPED: fewer than two machines are running and connected."]
  }

  for member in connected {
    missing = member.peers().first_where(peer => not connected.has(peer)) else continue
    if cluster.machine(member).disk().is_replacement {
      state = if cluster.machine(missing) is :halted(_) { "halted" } else { "away" }
      lines.push("WAITING: {member} can't refill its new disk while {missing} is {state}.")
    }
  }

  for poll in polls.sorted_by(poll => (poll.label.index, poll.label.term)) {
    heading = if poll.is_complete() {
      "STOPPED: every copy of {poll.label} is damaged"
    } else {
      "WAITING: {poll.label} can't be repaired or discarded yet"
    }

    lines.push("{heading} ({answers(poll)}).\n  {stakes(cluster, poll.label)}")
  }

  lines
}

fn is_intact_on(cluster: Cluster, member: Member, label: Label) -> Bool {
  log.read_entry(cluster.machine(member).disk(), label) is not none
}

// A machine's copy can be mended after it has answered, by a second flip or a packet that was long
// held up. If it then goes away the leader never learns of that, but the ending mustn't give up on
// it.
fn without_disproved_answers(cluster: Cluster, take poll: Poll) -> Poll {
  for member in Member.all {
    if poll.answer(member) is not :intact(_) and is_intact_on(cluster, member, poll.label) {
      poll.answer(member) = :silent
    }
  }

  poll
}

// Names each committed entry that's intact on no disk. There may be no leader to have found it.
fn entries_lost(cluster: Cluster, named_below: Set<Label>) -> List<Text> {
  cluster.sensor.committed.filter_map(label => {
    is_intact = Member.all.any(member => is_intact_on(cluster, member, label))
    if is_intact or named_below.has(label) { return none }

    heading = if cluster.machines.any(machine => may_hold(machine.disk(), label)) {
      "no intact copy of {label} is left"
    } else {
      "every copy of {label} was on a disk that has been replaced"
    }

    "STOPPED: {heading}.\n  {stakes(cluster, label)}"
  })
}

fn may_hold(disk: Disk, label: Label) -> Bool {
  slot = label.index - 1
  log.identify(disk, slot) == label or log.is_unidentified(disk, slot)
}

// The simulator knows what a damaged entry held, though no machine does.
fn stakes(cluster: Cluster, label: Label) -> Text {
  is_committed = cluster.sensor.committed.get(label.index - 1) == label
  status = if is_committed {
    "was committed"
  } else {
    "might have been committed, for all that the leader knows"
  }

  "It records {cluster.sensor.handed_over[label]}, which {status}."
}

fn summary(cluster: Cluster) -> List<Text> {
  var repairs = 0, discards = 0, interrupted = 0
  for line in cluster.journal {
    match line.happening {
      :event(_, :repaired(_, _)) => repairs += 1
      :event(_, :discarded(_, labels)) => discards += labels.size
      :event(_, :interrupted_write(_)) => interrupted += 1
      else => {}
    }
  }

  var tremors = "Tremors: {cluster.sensor.felt} felt, {cluster.sensor.committed.size} committed"
  var still_kept = List<Text>()
  if cluster.sensor.backlog is some(backlog) {
    tremors.add(", {backlog.size()} kept, {backlog.lost.size} lost")
    still_kept = backlog.tremors().map(tremor => "Still kept: {tremor}")
  }

  totals: List<Text> = [
    tremors,
    "Entries: {repairs} repaired, {discards} discarded, {interrupted.with_noun("interrupted write", "interrupted writes")} dropped",
  ]

  totals + Member.all.map(member => "{member}: {describe_machine(cluster, member)}") + still_kept
}

fn describe_machine(cluster: Cluster, member: Member) -> Text {
  machine = cluster.machine(member)
  size = machine.disk().finished(:label).with_noun("entry", "entries")
  match machine {
    :off(_) => "off, {size}"
    :halted(_) => "halted, {size}"
    :running(node) => {
      state = if cluster.network.isolated.has(member) { "cut off" } else { node.role.name }
      "{state}, {size}, {node.log.damaged.size} damaged"
    }
  }
}
