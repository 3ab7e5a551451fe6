// The sensor, which feels tremors and offers them to the leader. It remembers which entry each one
// became, and which of those it has been told are committed.
import ./backlog { Backlog, Room }
import ./entry { Label, Magnitude, Tremor }

pub type Sensor {
  pub readonly felt: Int = 0,
  pub readonly backlog: Backlog?,  // Without one, it offers each tremor once.
  pub readonly handed_over: Map<Label, Tremor> = Map(),
  pub readonly committed: List<Label> = [],  // In order.
}

pub fn Sensor.new(keep: Room?) -> Sensor { Sensor { backlog: keep.map(room => Backlog(room)) } }

pub fn Sensor.keeps_tremors(self) -> Bool { @backlog is not none }

pub fn Sensor.kept_count(self) -> Size { @backlog?.size() else 0 }

// Whether it keeps this tremor, and no machine has ever taken it.
pub fn Sensor.is_untaken(self, tremor: Tremor) -> Bool { @backlog?.is_untaken(tremor) else false }

// Returns the new tremor, and any that's given up for lack of room, which may be the same one.
pub fn Sensor.feel(edit self, magnitude: Magnitude) -> (Tremor, Tremor?) {
  @felt += 1
  tremor = Tremor { number: @felt, magnitude }
  edit backlog = @backlog else return (tremor, none)
  (tremor, backlog.keep(tremor))
}

// The next kept tremor for a leader whose log ends with this entry. Every leader takes the oldest
// first, so a log holds each kept tremor that's older than its last. That one is known by its
// label, since the record may be damaged.
pub fn Sensor.next_after(self, last: Label?) -> Tremor? {
  newest_held = if last is some(label) { @handed_over[label].number } else { 0 }
  (try @backlog).oldest_after(newest_held)
}

// A leader is about to save the tremor as this entry.
pub fn Sensor.hand_over(edit self, tremor: Tremor, label: Label) {
  @handed_over[label] = tremor

  // allow(slow-guard): its check is a lookup in a sorted map.
  if edit @backlog is some(backlog) { backlog.mark_taken(tremor) }
}

// The next entry has been committed. Returns its tremor.
pub fn Sensor.acknowledge(edit self, label: Label) -> Tremor {
  tremor = @handed_over.get(label) else panic("every entry began as a tremor")

  // allow(slow-guard): its check is a lookup in a sorted map.
  if edit @backlog is some(backlog) { backlog.release(tremor) }
  @committed.push(label)
  tremor
}
