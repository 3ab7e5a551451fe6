// The polls that a leader has open, and which of them it has reported as stuck.
import ./entry { Label }
import ./member { Member, member_count }
import ./poll { Answer, Poll }

pub type Inquiry {
  pub poll: Poll,
  pub age: Int = 0,                     // In heartbeats.
  pub readonly reported: Poll? = none,  // How the poll stood when it was last reported as stuck.

  // When the leader asked for each answer.
  pub readonly asked_at: [Int; member_count] = [0; member_count],
}

// Answers can arrive out of order, and an old one mustn't make the same answer look outdated.
pub fn Inquiry.note(edit self, peer: Member, answer: Answer, asked_at: Int) {
  if @poll.answer(peer) == answer and asked_at < @asked_at[Int(peer)] { return }
  @poll.answer(peer) = answer
  @asked_at[Int(peer)] = asked_at
}

// Thousands of polls can stay stuck for good, and going through them at each tick would break rule
// 16. So the two sets are indexes, which give what a leader keeps asking for without a search.
pub type Inquiries {
  pub readonly by_label: Map<Label, Inquiry> = Map(),
  unreported: Set<Label> = Set(),  // The polls that haven't been reported as stuck.
  blocked: Set<Label> = Set(),     // Those that were last reported as blocked.
}
  claim every label, inquiry in @by_label { inquiry.poll.label == label }

  // The two sets agree with what has been reported.
  claim every label: Label {
    inquiry = @by_label.get(label)
    @unreported.has(label) == (inquiry is some(open) and open.reported is none)
      and @blocked.has(label) == (inquiry?.reported is some(poll) and poll.verdict() is :blocked)
  }

pub fn Inquiries.new() -> Inquiries { Inquiries {} }

pub fn Inquiries.has(self, label: Label) -> Bool { @by_label.has(label) }

pub fn Inquiries.get(self, label: Label) -> edit Inquiry? { @by_label.get(label) }

pub fn Inquiries.labels(self) -> List<Label> { @by_label.keys() }

pub fn Inquiries.unreported_labels(self) -> List<Label> { @unreported.keys() }

pub fn Inquiries.stuck_polls(self) -> List<Poll> {
  @by_label.filter_map((_, inquiry) => inquiry.reported)
}

pub fn Inquiries.stuck_count(self) -> Size { @by_label.size - @unreported.size }

pub fn Inquiries.has_blocked_poll(self) -> Bool { not @blocked.is_empty() }

pub fn Inquiries.open(edit self, poll: Poll) {
  proved require not @has(poll.label)

  @by_label[poll.label] = Inquiry { poll }
  @unreported.add(poll.label)
}

// Records that an open poll has been reported as stuck, with these answers.
pub fn Inquiries.mark_stuck(edit self, reported: Poll) {
  label = reported.label
  @by_label[label].reported = reported
  @unreported.swap_remove(label)
  if reported.verdict() is :blocked { @blocked.add(label) } else { @blocked.swap_remove(label) }
}

pub fn Inquiries.close(edit self, label: Label) {
  @by_label.swap_remove(label)
  @unreported.swap_remove(label)
  @blocked.swap_remove(label)
}
