// When to repeat a list of questions that have been asked in vain. A short list is repeated at
// every turn, and a longer one less often, so that the work in a turn doesn't grow with the list.
import ./member { Member }

const items_per_turn = 8

// On a calm network, an answer comes within this many turns.
const turns_to_answer = 2

pub type Reminder {
  pub readonly turns: Size = 0,  // Since the list was last asked.
  news: Size = 0,                // The answers since then that have changed something.
  unanswered: Set<Member> = Set(),
  is_urgent: Bool = true,
}

pub fn Reminder.new() -> Reminder { Reminder {} }

// The most turns in a row that go by without a list of this size being asked.
pub fn longest_pause(size: Size) -> Size { max(size - 1, 0) / items_per_turn }

// Begins a turn, and returns whether to ask the list in it. News brings the next time forward, so
// that a list which is getting somewhere isn't held back.
pub fn Reminder.take_turn(edit self, size: Size) -> Bool {
  // A list is always asked once there's been a turn for each 8 of its items.
  claim if size <= items_per_turn * (old @turns + 1) or old @is_urgent { result }
  claim @turns == if result { 0 } else { old @turns + 1 }

  // It takes news, or a peer that's back, to have it asked any sooner.
  claim if result and not old @is_urgent { size <= items_per_turn * (old @turns + old @news + 1) }

  if not @is_urgent and @turns + @news < longest_pause(size) {
    @turns += 1
    return false
  }

  self = Reminder { unanswered: Set.of(Member.all), is_urgent: false }
  true
}

pub fn Reminder.note_news(edit self) { @news += 1 }

pub fn Reminder.note_answer(edit self, peer: Member) { _ = @unanswered.swap_remove(peer) }

pub fn Reminder.is_overdue(self, peer: Member) -> Bool {
  @turns >= turns_to_answer and @unanswered.has(peer)
}

// A peer that missed the list is asked again as soon as it's back.
pub fn Reminder.note_presence(edit self, peer: Member) {
  if @is_overdue(peer) { @is_urgent = true }
}
