// What has to be so once any plan is saved, however its days were chosen.
import random
import time
import ../share/days { march }
import ../share/rounds { Terms }
import ./bare_books { cys_plot, put_plot, save_plan }
import ./state { SpecialDay, State }

const today = 10

// Its turns are on any day, so they may be missed, too early, late or on a day that's overbooked.
fn crowded_book(edit rng: random.Rng) -> State {
  var db = State { terms: Terms { min_days: 3, max_days: 3 + rng.below(4), daily_bushes: 6 } }
  for _ in 0..rng.below(12) {
    special = SpecialDay { capacity: rng.below(5), reason: "Short crew" }
    db.special_days.put(march(today + rng.below(14)), special)
  }

  for number in 0..rng.below(30) {
    (picked, plot) = (today - rng.below(8), cys_plot(1 + rng.below(5)))
    turn = if rng.below(6) > 0 { some(today - 2 + rng.below(10)) } else { none }
    put_plot(edit db, number.zero_pad(2), plot, picked, turn)
  }

  db
}

// The bushes that are booked on that day, apart from one plot's.
fn booked(db: State, day: time.Date, except: Str = "") -> Int {
  db.turns.all()
    .to_list()
    .filter(((id, turn)) => id != except and turn.day == day)
    .sum(((_, turn)) => turn.bushes)
}

test "a saved plan overfills no day, and leaves no plot late that has room in its range" (
  seed: Int,
) {
  var rng = random.new(seed), db = crowded_book(edit rng)
  lines = save_plan(edit db, today, left_out: [rng.below(60).zero_pad(2)])
  for line in lines {
    range = db.schedule(line.id, march(today)).range
    if line.move.to is some(day) {
      expect booked(db, day) <= db.capacity_on(day) and line.is_late == (day > range.last)
      if not line.is_late { continue }
    }

    // A plot that has no room couldn't have had a late day either.
    last = if line.is_late { range.last } else { days.after(max(range.last, march(today)), 7) }
    for day in max(range.first, march(today + 1)).through(last) {
      expect booked(db, day, except: line.id) + line.details.bushes > db.capacity_on(day)
    }
  }
}
