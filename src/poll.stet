// A leader's question about one entry, the answers so far, and what follows from them.
import ./entry { Entry, Label }
import ./member { Member, majority, member_count }

pub type Answer =
  | intact(Entry)
  | damaged
  | lacks
  | unknown  // It isn't on the machine's new disk, but may have been on the old one.
  | silent

pub data Poll { label: Label, answers: [Answer; member_count] = [Answer.silent; member_count] }

pub type Verdict =
  | discard  // A majority lacks it, so it was never committed.
  | repair(source: Member, entry: Entry)
  | keep       // A majority has it intact, and nobody has reported damage.
  | blocked    // It may have been committed, and every copy is damaged.
  | undecided  // It depends on an answer that hasn't come.

pub fn Poll.answer(self, member: Member) -> edit Answer { @answers[Int(member)] }

pub fn Poll.is_complete(self) -> Bool { not @answers.has(:silent) }

// Two different machines have each said that they don't have the entry.
pub spec fn majority_lacks(poll: Poll) -> Bool {
  any one: Member {
    any other: Member {
      one != other and poll.answer(one) is :lacks and poll.answer(other) is :lacks
    }
  }
}

pub fn Poll.verdict(self) -> Verdict {
  claim (result is :discard) == majority_lacks(self)
  claim if result is :repair(source, entry) { @answer(source) == :intact(entry) }

  // A damaged copy that's worth keeping is repaired whenever anyone has offered an intact one.
  claim (result is :repair(_, _))
    == (not majority_lacks(self)
      and @answers.has(:damaged)
      and @answers.any(answer => answer is :intact(_)))

  // Recovery is only given up when everyone has answered, and nobody has an intact copy.
  claim (result is :blocked)
    == (not majority_lacks(self)
      and @answers.has(:damaged)
      and @answers.all(answer => answer is :damaged | :lacks | :unknown))

  if @answers.count(answer => answer is :lacks) >= majority { return :discard }

  if not @answers.has(:damaged) {
    intact_copies = @answers.count(answer => answer is :intact(_))
    return if intact_copies >= majority { :keep } else { :undecided }
  }

  for member in Member.all {
    if @answer(member) is :intact(entry) { return :repair(member, entry) }
  }

  if @is_complete() { :blocked } else { :undecided }
}

// The harm to rule out. A committed entry is on two machines. Whatever state their copies are in,
// and whether or not they answer, nothing that the third says can have it discarded.
pub proof fn committed_entry_is_never_discarded(poll: Poll, holder: Member, other_holder: Member) {
  require holder != other_holder
  require poll.answer(holder) is not :lacks and poll.answer(other_holder) is not :lacks
  claim poll.verdict() is not :discard
}
