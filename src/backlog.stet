// The tremors that the sensor keeps until they're committed.
import sorted { SortedMap }
import ./entry { Magnitude, Tremor }

pub type Room = Int where it >= 1

// The tremor with the least rank is the first to be given up: the weakest, and of those the newest.
type Rank = (Magnitude, Int)

fn rank(tremor: Tremor) -> Rank { (tremor.magnitude, -tremor.number) }

pub type Backlog {
  room: Room,
  kept: SortedMap<Int, Tremor> = SortedMap(),      // By number.
  untaken: SortedMap<Rank, Tremor> = SortedMap(),  // The kept ones that no machine has ever taken.
  pub readonly lost: List<Tremor> = [],
}

pub fn Backlog.new(room: Room) -> Backlog { Backlog { room } }

pub fn Backlog.size(self) -> Size { @kept.size }

// Oldest first.
pub fn Backlog.tremors(self) -> List<Tremor> { @kept.values() }

// Whether this tremor is kept, and no machine has ever taken it.
pub fn Backlog.is_untaken(self, tremor: Tremor) -> Bool { @untaken.has(rank(tremor)) }

// The oldest kept tremor that was felt after the one with this number.
pub fn Backlog.oldest_after(self, number: Int) -> Tremor? {
  @kept.iter().greater_than(number).next()?.value
}

// Adds a new tremor. If there's no room, returns the one that's given up, which may be the new one.
pub fn Backlog.keep(edit self, tremor: Tremor) -> Tremor? {
  _ = @kept.put(tremor.number, tremor)
  _ = @untaken.put(rank(tremor), tremor)
  if @kept.size <= @room { return none }

  weakest = @untaken.pop_first()?.value else panic("nobody has taken the new one")
  _ = @kept.remove(weakest.number)
  @lost.push(weakest)
  weakest
}

// From now on the tremor may be committed at any time, so it's never given up.
pub fn Backlog.mark_taken(edit self, tremor: Tremor) {
  require @kept.get(tremor.number) == tremor

  _ = @untaken.remove(rank(tremor))
}

// Lets go of a tremor that has been committed. Any but the oldest would be out of order, or a
// repeat.
pub fn Backlog.release(edit self, tremor: Tremor) {
  require @kept.first()?.value == tremor and not @is_untaken(tremor)

  _ = @kept.remove(tremor.number)
}
