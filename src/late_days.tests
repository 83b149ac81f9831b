// What has to be so once any plan is saved, however its days were chosen.
import calls { Seen }
import random
import time
import server/private_rows { Private }
import server/saved_state
import ../share/days { march }
import ../share/rounds { Terms }
import ./access
import ./catch_up
import ./roles { Role }
import ./state { Picking, Plot, SpecialDay, State, Turn }

const today = 10

// Its turns are on any day, so they may be missed, too early, late or on a day that's overbooked.
fn crowded_book(edit rng: random.Rng) -> State {
  var db = State { terms: Terms { min_days: 3, max_days: 3 + rng.below(4), daily_bushes: 6 } }
  for _ in 0..rng.below(12) {
    special = SpecialDay { capacity: rng.below(5), reason: "Short crew" }
    db.special_days.put(march(today + rng.below(14)), special)
  }

  for number in 0..rng.below(30) {
    (id, picked) = (number.zero_pad(2), today - rng.below(8))
    plot = Plot { name: "Plot", farmer: "Cy", phone: "", directions: "", bushes: 1 + rng.below(5) }
    db.plots.put(id, Private(state.no_account, plot))
    db.pickings.put((id, march(picked)), Private(id, Picking { kilos: none, recorded_by: "" }))
    if rng.below(6) > 0 {
      day = march(today - 2 + rng.below(10))
      db.set_turn(id, Turn { day, bushes: plot.bushes, booked_by: "" })
    }
  }

  db
}

// The bushes that are booked on that day, apart from one plot's.
fn booked(db: State, day: time.Date, except: Str = "") -> Int {
  db.turns.all()
    .to_list()
    .filter(((id, turn)) => id != except and turn.day == day)
    .sum(((_, turn)) => turn.bushes)
}

test "a saved plan overfills no day, and leaves no plot late that has room in its range" (
  seed: Int,
) {
  var rng = random.new(seed), db = crowded_book(edit rng)
  var tx = saved_state.fake_tx("clerk", march(today).start_of_day(), Role.clerk.rank())
  left_out: List<Text> = [rng.below(60).zero_pad(2)]
  lines = catch_up.work_out(db, access.author(tx), march(today), left_out)
  moves = Map.of(lines, line => (line.id, line.move))
  catch_up.confirm(edit db, edit tx, left_out, Seen.of(moves))

  for line in lines {
    range = db.schedule(line.id, march(today)).range
    if line.move.to is some(day) {
      expect booked(db, day) <= db.capacity_on(day) and line.is_late == (day > range.last)
      if not line.is_late { continue }
    }

    // A plot that has no room couldn't have had a late day either.
    last = if line.is_late { range.last } else { days.after(max(range.last, march(today)), 7) }
    for day in max(range.first, march(today + 1)).through(last) {
      expect booked(db, day, except: line.id) + line.details.bushes > db.capacity_on(day)
    }
  }
}
