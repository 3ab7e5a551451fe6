// The turns, of the next 12, in which a list of this size is asked.
fn turns_asked(edit reminder: Reminder, size: Size) -> List<Int> {
  var turns = List<Int>()
  for turn in 1..=12 {
    if reminder.take_turn(size) { turns.push(turn) }
  }

  turns
}

test "a short list is asked at every turn, and a long one at first and then less often" {
  (size, times) = each((0, 12), (8, 12), (9, 6), (32, 3), (10_000, 1))
  var reminder = Reminder()
  expect turns_asked(edit reminder, size) == List.filled_by(times, at => 1 + at * 12 / times)
}

test "each piece of news brings a long list forward by a turn" {
  var reminder = Reminder()
  expect reminder.take_turn(80)
  for _ in 0..7 { reminder.note_news() }
  expect turns_asked(edit reminder, 80) == [3]
}

test "a long list is asked again for a peer that's back, and not for one that answered" {
  var reminder = Reminder()
  expect reminder.take_turn(10_000)
  reminder.note_answer(:b)
  reminder.note_presence(:c)  // Its answer may still be on its way.
  expect turns_asked(edit reminder, 10_000) == []
  reminder.note_presence(:b)
  expect turns_asked(edit reminder, 10_000) == []
  reminder.note_presence(:c)
  expect turns_asked(edit reminder, 10_000) == [1]
}
