// What a mutation may do to the turns. Only claims use these, and each compares the book with how
// it `was`.
import time { Date }
import ../share/rounds { RoundDays }
import ./facts
import ./rules
import ./state { Plot, State }

// Whether every other plot has just the turns that it had.
pub spec fn leave_other_plots(db: State, was: State, plot_id: Str) -> Bool {
  db.turns.differs_only_at(was.turns, plot_id)
    and db.earlier_turns.differs_only_at(was.earlier_turns, plot_id)
    and every id: Text, day: Date {
      if id != plot_id {
        db.settled_ranges.row((id, day)) == was.settled_ranges.row((id, day))
      }
    }
}

// Whether this plot has just the turns that it had.
pub spec fn leave_plot(db: State, was: State, plot_id: Str) -> Bool {
  db.turns.row(plot_id) == was.turns.row(plot_id)
    and db.earlier_turns.row(plot_id) == was.earlier_turns.row(plot_id)
    and every day: Date {
      db.settled_ranges.row((plot_id, day)) == was.settled_ranges.row((plot_id, day))
    }
}

// Whether each day's load has followed the plot's turn, and nothing else.
pub spec fn move_load(db: State, was: State, plot_id: Str) -> Bool {
  db.loads.has_same_origin(was.loads) and every day: Date {
    db.load_on(day) - held_on(db, plot_id, day) == was.load_on(day) - held_on(was, plot_id, day)
  }
}

// The same for any number of plots' turns.
pub spec fn move_loads(db: State, was: State) -> Bool {
  db.loads.has_same_origin(was.loads) and db.turns.has_same_origin(was.turns) and every day: Date {
    db.turns.sum_change(was.turns, turn => if turn.day == day { turn.bushes } else { 0 })
      == db.load_on(day) - was.load_on(day)
  }
}

// That's all that `State.invariants` asks of the loads.
pub proof fn loads_add_up(db: State, was: State) {
  require move_loads(db, was)

  claim rules.loads_add_up(was, db)
}

// Whether no day has been taken past its capacity, or further past it.
pub spec fn overfill_no_day(db: State, was: State) -> Bool {
  every day: Date {
    db.load_on(day) <= max(was.load_on(day), was.capacity_on(day))
  }
}

spec fn held_on(db: State, plot_id: Str, day: Date) -> Int {
  if db.turns.row(plot_id) is some(turn) and turn.day == day { turn.bushes } else { 0 }
}

// Whether the terms, the special days, the names, the plots and the pickings are as they were.
pub spec fn are_only_to_turns(db: State, was: State) -> Bool {
  State { turns, earlier_turns, settled_ranges, loads, .. } = db
  identical(db, State { ..was, turns, earlier_turns, settled_ranges, loads })
}

// Whether the plot's turns up to `last` have gone, and its later ones are untouched.
pub spec fn cancel_through(db: State, was: State, plot_id: Str, last: Date) -> Bool {
  (turn, earlier) = (was.turns.row(plot_id), was.earlier_turns.row(plot_id))
  db.turns.row(plot_id) == (if turn is some(it) and it.day > last { turn } else { none })
    and db.earlier_turns.row(plot_id)
      == (if earlier is some(day) and day > last { earlier } else { none })
    and every day: Date {
      db.settled_ranges.row((plot_id, day))
        == if day > last { was.settled_ranges.row((plot_id, day)) } else { none }
    }
}

// Whether the day that the plot last reserved has gone, and nothing else has.
pub spec fn cancel_last_reserved(db: State, was: State, plot_id: Str) -> Bool {
  db.turns.row(plot_id) is none and identical(db, State { ..was, turns: db.turns, loads: db.loads })
}

// Whether the plot has no turn left, not even one that removing a picking could bring back.
pub spec fn cancel_all(db: State, plot_id: Str) -> Bool {
  db.turns.row(plot_id) is none
    and db.earlier_turns.row(plot_id) is none
    and every day: Date { db.settled_ranges.row((plot_id, day)) is none }
}

// Whether that's all that has changed in the register.
pub spec fn set_paused(db: State, was: State, plot_id: Str, is_paused: Bool) -> Bool {
  db.plots.differs_only_at(was.plots, plot_id)
    and db.plots.row(plot_id)?.owner == was.plots.row(plot_id)?.owner
    and facts.plot(was, plot_id) is some(plot)
    and facts.plot(db, plot_id) == Plot { ..plot, is_paused }
}

// Whether each turn whose day had come is now settled, by the range that it went by, and no other
// is. One may give way to a later one with the same range, which is owed whenever it would be.
pub spec fn settle_turns(db: State, was: State, plot_id: Str, today: Date) -> Bool {
  every day: Date {
    is_todays = day == today and was.turns.row(plot_id)?.day == today
    before = facts.range_that_settled(was, plot_id, day, today)
    wanted: RoundDays? = if before is none and is_todays { was.terms.min_days } else { before }
    now = facts.range_that_settled(db, plot_id, day, today)
    now == wanted
      or (now is none
        and db.earlier_turns.row(plot_id) is some(later)
        and later > day
        and facts.range_that_settled(db, plot_id, later, today) == wanted)
  }
}

// Whether the plot has that future day for all of its bushes, when its shoots have regrown.
pub spec fn give_day(db: State, was: State, plot_id: Str, today: Date, day: Date) -> Bool {
  turn = db.turns.row(plot_id) else return false
  plot = facts.plot(was, plot_id) else return false
  turn.day == day
    and day > today
    and turn.bushes == plot.bushes
    and not plot.is_paused
    and every picked: Date {
      if was.pickings.row((plot_id, picked)) is not none {
        time.days_between(picked, day) >= was.terms.min_days
      }
    }
}

// Whether each settled turn that the plot has left is one that it had reserved, with the same
// range.
pub spec fn make_up_no_turn(db: State, was: State, plot_id: Str, today: Date) -> Bool {
  (earlier, had) = (db.earlier_turns.row(plot_id), was.earlier_turns.row(plot_id))
  (if earlier is some(day) and earlier != had {
    day <= today and was.turns.row(plot_id)?.day == day
  })
    and every day: Date {
      (range, old_range) =
        (db.settled_ranges.row((plot_id, day)), was.settled_ranges.row((plot_id, day)))
      range == old_range
        or (range is none and earlier != day)
        or (old_range is none and had == day and range == was.terms.min_days)
    }
}

// So a missed turn outlasts a new booking, whatever pickings are recorded or removed later.
pub proof fn missed_turn_is_kept(db: State, was: State, id: Str, picked: Date, today: Date) {
  require settle_turns(db, was, id, today)

  claim every missed: Date {
    if facts.is_owed(was, id, picked, today, missed) {
      any kept: Date {
        kept >= missed and facts.is_owed(db, id, picked, today, kept)
      }
    }
  }
}
