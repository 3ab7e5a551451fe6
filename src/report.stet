// Puts the journal into words, with a line for each thing that happened.
import ./cluster { Change, Happening, JournalLine }
import ./disk { Damage }
import ./event { Event }
import ./member { Member }
import ./poll { Answer, Poll }

// Whether a quiet run prints this.
pub fn is_printed_when_quiet(happening: Happening) -> Bool {
  happening is :lost(_)
    | :halted(_, _)
    | :event(
      _,
      :interrupted_write(_)
        | :rebuilt_label(_)
        | :recovered_label(_, _)
        | :repaired(_, _)
        | :discarded(_, _)
        | :stuck(_),
    )
}

pub fn journal_line(line: JournalLine) -> Text {
  text = match line.happening {
    :changed(change) => "* {describe_change(change)}"
    :torn(member, tear) => "* {member} loses power {tear.landed}% through a {tear.area.name} write"
    :event(member, event) => "{member} {describe_event(event)}"
    :halted(member, index) => "{member} HALTS: entry {index} and its label are both damaged"
    :handed_over(member, label, tremor) => "{member} takes {tremor} as {label}"
    :committed(label, tremor) => "{tremor} is committed as entry {label.index}"
    :refused(tremor) => "{tremor} is refused: no leader can take it"
    :kept(tremor) => "{tremor} is kept: no leader can take it"
    :lost(tremor) => "{tremor} is LOST: the sensor is full"
  }

  "{"{line.tick}".pad_start(6)}  {text}"
}

fn describe_change(change: Change) -> Text {
  match change {
    :power_off(member) => "{member} loses power"
    :power_on(member) => "{member} is powered on"
    :isolate(member) => "{member} is cut off from the network"
    :rejoin(member) => "{member} is back on the network"
    :tear(member, tear) => "{member}'s next {tear.area.name} write will be torn"
    :damage(member, area, index, damage) =>
      "{member}'s {area.name} {index} {describe_damage(damage)}"
    :replace_disk(member) => "{member} gets a new disk"
    :weather(weather) => "the network turns {weather.name}"
  }
}

table describe_damage(damage: Damage) -> Str {
  :flipped_bit(_) => "has a bit flipped"
  :zeroed         => "is zeroed"
  :misdirected    => "is hit by a misdirected write"
}

fn describe_event(event: Event) -> Text {
  match event {
    :elected(term) => "leads term {term}"
    :interrupted_write(index) =>
      "DROPS an interrupted write at {index}, whose label was never finished"
    :damaged_record(label) => "finds {label} damaged"
    :rebuilt_label(label) => "REBUILDS the label of {label}"
    :recovered_label(label, source) => "RECOVERS the label of {label} from {source}"
    :repaired(poll, source) => "REPAIRS {poll.label} from {source} ({answers(poll)})"
    :discarded(poll, labels) => {
      later = if labels.size > 1 { " and the {labels.size - 1} after it" } else { "" }
      "DISCARDS {poll.label}{later} ({answers(poll)})"
    }
    :stuck(poll) if poll.verdict() is :blocked => "is BLOCKED by {poll.label} ({answers(poll)})"
    :stuck(poll) => "WAITS to decide on {poll.label} ({answers(poll)})"
    :resigned(poll) => "steps down for {poll.label} ({answers(poll)})"
  }
}

pub fn answers(poll: Poll) -> Text {
  Member.all.map(member => "{member}{describe_answer(poll.answer(member))}").join(", ")
}

table describe_answer(answer: Answer) -> Str {
  :intact(_) => " has it"
  :damaged   => "'s copy is damaged"
  :lacks     => " lacks it"
  :unknown   => " has a new disk"
  :silent    => " hasn't answered"
}
