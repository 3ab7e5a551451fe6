// So few that they often tie.
type Tenths = Int where -1 <= it <= 2
type SmallRoom = Int where 1 <= it <= 4
type Place = Int where 0 <= it <= 3

type Move = feel(Tenths) | hand_over(Place) | commit

test "a backlog agrees with a plain list" (room: SmallRoom, moves: List<Move>) {
  var backlog = Backlog(room), felt = 0
  var kept = List<Tremor>(), taken = List<Tremor>(), lost = List<Tremor>()
  for move in moves {
    match move {
      :feel(tenths) => {
        felt += 1
        tremor = Tremor { number: felt, magnitude: Magnitude.units(tenths) }
        var given_up: Tremor? = none
        if kept.size == room {
          var weakest = tremor
          for other in reverse kept {
            if not taken.has(other) and other.magnitude < weakest.magnitude { weakest = other }
          }

          given_up = weakest
          lost.push(weakest)
        }

        kept = (kept + [tremor]).filter(other => other != given_up)
        expect backlog.keep(tremor) == given_up
      }
      :hand_over(place) => if kept.get(place) is some(tremor) {
        taken.push(tremor)
        backlog.mark_taken(tremor)
      }
      :commit => if kept.first() is some(oldest) and taken.has(oldest) {
        backlog.release(kept.remove(0))
      }
    }

    expect backlog.tremors() == kept and backlog.size() == kept.size and backlog.lost == lost
    expect (kept + lost).filter(tremor => backlog.is_untaken(tremor))
      == kept.filter(tremor => not taken.has(tremor))
    for number in 0..=felt {
      expect backlog.oldest_after(number) == kept.first_where(tremor => tremor.number > number)
    }
  }
}

test "a tremor that was taken outlasts a stronger one" {
  (weak, strong) = (Tremor { number: 1, magnitude: 0.1 }, Tremor { number: 2, magnitude: 9.0 })
  var backlog = Backlog(1)
  expect backlog.keep(weak) is none
  backlog.mark_taken(weak)
  expect backlog.keep(strong) == strong and backlog.tremors() == [weak]
}
