// The tremors that the sensor keeps until they're committed.
import sorted { SortedMap }
import ./entry { Magnitude, Tremor }

pub type Room = Int where it >= 1

// The tremor with the least rank is the first to be given up: the weakest, and of those the newest.
type Rank = (Magnitude, Int)

fn rank(tremor: Tremor) -> Rank { (tremor.magnitude, -tremor.number) }

pub type Backlog {
  room: Room,
  felt: Size = 0,
  kept: SortedMap<Int, Tremor> = SortedMap(),      // By number.
  untaken: SortedMap<Rank, Tremor> = SortedMap(),  // The kept ones that no machine has ever taken.
  pub readonly lost: List<Tremor> = [],
  taken: ProofOnly<List<Tremor>> = proof_only([]),      // Each that was ever marked as taken.
  committed: ProofOnly<List<Tremor>> = proof_only([]),  // Each that was released, in order.
}
  claim @kept.is_valid() and @untaken.is_valid() and @kept.size <= @room
  claim every method { @room == old @room }

  // The two maps agree.
  claim every entry in @kept.entries() {
    entry.key == entry.value.number
      and 1 <= entry.key <= @felt
      and (@taken.has(entry.value) or @untaken.has((entry.value.magnitude, -entry.key)))
  }

  claim every entry in @untaken.entries() {
    entry.key.0 == entry.value.magnitude
      and entry.key.1 == -entry.value.number
      and @kept.get(entry.value.number) == entry.value
      and not @taken.has(entry.value)
  }

  claim every tremor in @taken { tremor.number <= @felt }

  // Each tremor that was felt is exactly one of committed, kept and lost.
  claim @felt == @committed.size + @kept.size + @lost.size
  claim every number: Int {
    fates = times_in(@committed, number)
      + times_in(@lost, number)
      + if @kept.has(number) { 1 } else { 0 }
    fates == if 1 <= number <= @felt { 1 } else { 0 }
  }

  // No machine ever took a lost one.
  claim every tremor in @lost { not @taken.has(tremor) }

  // They're committed in the order that they were felt, and those that are kept are newer still.
  claim every at in 1..@committed.size { @committed[at - 1].number < @committed[at].number }
  claim every tremor in @committed {
    tremor.number <= @felt and every entry in @kept.entries() { tremor.number < entry.key }
  }

spec fn times_in(tremors: [Tremor], number: Int) -> Int {
  tremors.count(tremor => tremor.number == number)
}

pub fn Backlog.new(room: Room) -> Backlog { Backlog { room } }

pub fn Backlog.size(self) -> Size { @kept.size }

// Oldest first.
pub fn Backlog.tremors(self) -> List<Tremor> { @kept.values() }

// Whether this tremor is kept, and no machine has ever taken it.
pub fn Backlog.is_untaken(self, tremor: Tremor) -> Bool { @untaken.has(rank(tremor)) }

// The oldest kept tremor that was felt after the one with this number.
pub fn Backlog.oldest_after(self, number: Int) -> Tremor? {
  claim if result is some(tremor) {
    tremor.number > number and @kept.get(tremor.number) == tremor
  }

  claim every entry in @kept.entries() {
    entry.key <= number or (result is some(tremor) and tremor.number <= entry.key)
  }

  @kept.iter().greater_than(number).next()?.value
}

// Adds a new tremor. If there's no room, returns the one that's given up, which may be the new one.
pub fn Backlog.keep(edit self, tremor: Tremor) -> Tremor? {
  require tremor.number == @felt + 1
  claim (result is none) == ((old @kept).size < @room)
  claim @lost == if result is some(given_up) { old @lost + [given_up] } else { old @lost }

  // The new one is kept with all the others, but for the one that's given up.
  claim every number: Int {
    @kept.get(number)
      == if number == result?.number {
        none
      } else if number == tremor.number {
        tremor
      } else {
        (old @kept).get(number)
      }
  }

  // That one was never taken. Any other that wasn't is stronger, or as strong and older.
  claim if result is some(given_up) {
    (given_up == tremor or (old @kept).get(given_up.number) == given_up)
      and not @taken.has(given_up)
      and every entry in @kept.entries() {
        @taken.has(entry.value)
          or entry.value.magnitude > given_up.magnitude
          or (entry.value.magnitude == given_up.magnitude and entry.key < given_up.number)
      }
  }

  claim @taken == old @taken

  @felt += 1
  _ = @kept.put(tremor.number, tremor)
  _ = @untaken.put(rank(tremor), tremor)
  if @kept.size <= @room { return none }

  weakest = @untaken.pop_first()?.value else panic("nobody has taken the new one")
  _ = @kept.remove(weakest.number)
  @lost.push(weakest)
  weakest
}

// From now on the tremor may be committed at any time, so it's never given up.
pub fn Backlog.mark_taken(edit self, tremor: Tremor) {
  require @kept.get(tremor.number) == tremor
  claim @taken == old @taken + [tremor] and identical(@kept, old @kept)

  _ = @untaken.remove(rank(tremor))
  @taken = proof_only(@taken + [tremor])
}

// Lets go of a tremor that has been committed. Any but the oldest would be out of order, or a
// repeat.
pub fn Backlog.release(edit self, tremor: Tremor) {
  require @kept.first()?.value == tremor and not @is_untaken(tremor)
  claim every number: Int {
    @kept.get(number) == if number == tremor.number { none } else { (old @kept).get(number) }
  }

  claim @committed == old @committed + [tremor]

  _ = @kept.remove(tremor.number)
  @committed = proof_only(@committed + [tremor])
}
