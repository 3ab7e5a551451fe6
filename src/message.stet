// What the machines send each other. Any packet may be lost, delayed, repeated or overtaken.
import ./entry { Entry, Index, Label, Term }
import ./member { Member }
import ./poll { Answer, Poll }

pub data Packet {
  from: Member,
  to: Member,
  term: Term,
  leader_time: Int = 0,  // When the leader sent this packet, or the one that it's a reply to.
  message: Message,
} where from != to

pub type Message =
  | ask_vote(last: Label?)
  | vote
  // With no entries, it's a heartbeat.
  | append(after: Label?, entries: List<Entry>, wants_all_damage: Bool)
  // A follower's reply to `append`. Unless it's asked for all its damage, it lists just the latest.
  | status(last: Label?, damaged: List<Label>, is_refilling: Bool)
  | ask(Label)  // Do you have this entry?
  | answer(Label, Answer)
  | ruling(Poll)                  // Repair or discard, as these answers call for.
  | ask_labels(List<Index>)       // A halted machine can't identify these entries.
  | labels(List<Label>)           // The reply, with part of the sender's log.
  | ask_standing(wanted: Label?)  // A machine with a new disk is looking for a log with this entry.
  | standing(Standing)            // The reply, which also gives the sender's term.

pub data Standing { has_wanted: Bool, last: Label? }

// These are all that a halted machine sends or hears.
pub fn Message.is_about_labels(self) -> Bool { self is :ask_labels(_) | :labels(_) }
