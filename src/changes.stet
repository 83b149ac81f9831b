// What a mutation may do to the turns. Only claims use these, and each compares the book with how
// it `was`.
import time { Date }
import ../share/rounds { RoundDays }
import ./facts
import ./state { Plot, State }

// Whether every other plot has just the turns that it had.
pub spec fn leave_other_plots(db: State, was: State, plot_id: Str) -> Bool {
  db.turns.differs_only_at(was.turns, plot_id)
    and db.earlier_turns.differs_only_at(was.earlier_turns, plot_id)
    and every id: Text, day: Date {
      if id != plot_id {
        db.settled_ranges.row((id, day)) == was.settled_ranges.row((id, day))
      }
    }
}

// Whether the terms, the special days, the names, the plots and the pickings are as they were.
pub spec fn are_only_to_turns(db: State, was: State) -> Bool {
  State { turns, earlier_turns, settled_ranges, loads, .. } = db
  identical(db, State { ..was, turns, earlier_turns, settled_ranges, loads })
}

// Whether the plot's turns up to `last` have gone, and its later ones are untouched.
pub spec fn cancel_through(db: State, was: State, plot_id: Str, last: Date) -> Bool {
  (turn, earlier) = (was.turns.row(plot_id), was.earlier_turns.row(plot_id))
  db.turns.row(plot_id) == (if turn is some(it) and it.day > last { turn } else { none })
    and db.earlier_turns.row(plot_id)
      == (if earlier is some(day) and day > last { earlier } else { none })
    and every day: Date {
      db.settled_ranges.row((plot_id, day))
        == if day > last { was.settled_ranges.row((plot_id, day)) } else { none }
    }
}

// Whether the day that the plot last reserved has gone, and nothing else has.
pub spec fn cancel_last_reserved(db: State, was: State, plot_id: Str) -> Bool {
  db.turns.row(plot_id) is none and identical(db, State { ..was, turns: db.turns, loads: db.loads })
}

// Whether the plot has no turn left, not even one that removing a picking could bring back.
pub spec fn cancel_all(db: State, plot_id: Str) -> Bool {
  db.turns.row(plot_id) is none
    and db.earlier_turns.row(plot_id) is none
    and every day: Date { db.settled_ranges.row((plot_id, day)) is none }
}

// Whether that's all that has changed in the register.
pub spec fn set_paused(db: State, was: State, plot_id: Str, is_paused: Bool) -> Bool {
  db.plots.differs_only_at(was.plots, plot_id)
    and db.plots.row(plot_id)?.owner == was.plots.row(plot_id)?.owner
    and facts.plot(was, plot_id) is some(plot)
    and facts.plot(db, plot_id) == Plot { ..plot, is_paused }
}

// Whether each turn whose day had come is now settled, by the range that it went by, and no other
// is. One may give way to a later one with the same range, which is owed whenever it would be.
pub spec fn settle_turns(db: State, was: State, plot_id: Str, today: Date) -> Bool {
  every day: Date {
    is_todays = day == today and was.turns.row(plot_id)?.day == today
    before = facts.range_that_settled(was, plot_id, day, today)
    wanted: RoundDays? = if before is none and is_todays { was.terms.min_days } else { before }
    now = facts.range_that_settled(db, plot_id, day, today)
    now == wanted
      or (now is none
        and db.earlier_turns.row(plot_id) is some(later)
        and later > day
        and facts.range_that_settled(db, plot_id, later, today) == wanted)
  }
}

// So a missed turn outlasts a new booking, whatever pickings are recorded or removed later.
pub proof fn missed_turn_is_kept(db: State, was: State, id: Str, picked: Date, today: Date) {
  require settle_turns(db, was, id, today)

  claim every missed: Date {
    if facts.is_owed(was, id, picked, today, missed) {
      any kept: Date {
        kept >= missed and facts.is_owed(db, id, picked, today, kept)
      }
    }
  }
}
