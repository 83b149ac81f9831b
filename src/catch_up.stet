// A plan of new days for the plots that have no good turn, which the clerk confirms in one go.
import calls { Seen }
import time { Date }
import server/backend { Now, Tx, User }
import ../share/days
import ./access { Caller }
import ./booking
import ./changes
import ./facts
import ./open_days
import ./places
import ./planner { Line, Move }
import ./rules
import ./state { State, Turn }

// `left_out` has the ids of the plots that are to keep all that they have.
export query plan(user: User, db: State, now: Now, left_out: List<Text>) -> List<Line> {
  claim succeeds == (access.reader(user).role == :clerk)

  work_out(db, access.reader(user), days.in_kenya(now), left_out)
}

// `seen` has each line's days, by plot. Maps are equal in any order, so only those days matter.
export mutation confirm(
  edit db: State,
  edit tx: Tx,
  left_out: List<Text>,
  seen: Seen<Map<Text, Move>>,
) {
  spec date = days.in_kenya(old tx.now)
  claim if succeeds { access.author(old tx).role == :clerk }
  claim changes.are_only_to_turns(db, old db)

  // A plan is saved whole, exactly as it was shown. If this fails partway, the store saves nothing.
  claim if succeeds {
    every id: Text { is_saved(db, old db, id, date, seen.value.get(id)?.to) }
  }

  // No plot loses a turn without being given another.
  claim if succeeds {
    every id: Text {
      changes.leave_plot(db, old db, id) or (db.turns.row(id) is some(turn) and turn.day > date)
    }
  }

  claim if succeeds { changes.overfill_no_day(db, old db) }

  // No leaf is left to turn coarse while the crew has room to pick it in time.
  claim if succeeds {
    every id: Text {
      open_days.wastes_no_day(db, id, date, seen.value.get(id)?.to)
    }
  }

  (caller, today) = (access.author(tx), days.in_kenya(tx.now))
  by_day = work_out(db, caller, today, left_out).sorted_by(line => line.move.to else today)
  moves = Map.of(by_day, line => (line.id, line.move))
  seen.check_unchanged(moves, message: "The plan has changed. Check it again.")
  save(edit db, caller, today, moves)
}

// Whether the new day is the plot's only waiting turn, and is within its capacity. With no new day,
// the plot has all that it had.
spec fn is_saved(db: State, was: State, plot_id: Str, today: Date, new_day: Date?) -> Bool {
  day = new_day else return changes.leave_plot(db, was, plot_id)
  changes.give_day(db, was, plot_id, today, day)
    and changes.make_up_no_turn(db, was, plot_id, today)
    and facts.is_owed_nothing(db, plot_id, today)
    and db.load_on(day) <= was.capacity_on(day)
}

// A plot may be given the day that any other leaves, so they all leave before any is booked.
fn save(edit db: State, caller: Caller, today: Date, moves: Map<Text, Move>) {
  claim changes.are_only_to_turns(db, old db)
  claim if succeeds {
    every id: Text { is_saved(db, old db, id, today, moves.get(id)?.to) }
  }

  claim if succeeds {
    changes.move_loads(db, old db) and rules.loads_add_up(old db, db)
  }

  claim if succeeds { changes.overfill_no_day(db, old db) }
  claim if succeeds {
    every id: Text { open_days.wastes_no_day(db, id, today, moves.get(id)?.to) }
  }

  moved_from = old_days(db, moves)
  leave_future_days(edit db, today, moves)
  book_new_days(edit db, caller, today, moves, moved_from)
  proof changes.loads_add_up(db, old db)
}

// The old day that each plot's screen is to name. A turn that keeps its day also keeps whatever an
// earlier plan or a swap said of it.
fn old_days(db: State, moves: Map<Text, Move>) -> Map<Text, Date?> {
  var found = Map<Text, Date?>()
  for plot_id, move in moves {
    found[plot_id] = if move.from == move.to {
      db.turns.get(plot_id)?.moved_from
    } else {
      move.from
    }
  }

  found
}

// Cancels the future turn of each plot that has a new day.
fn leave_future_days(edit db: State, today: Date, moves: Map<Text, Move>) {
  claim identical(db, State { ..old db, turns: db.turns, loads: db.loads })
  claim every id: Text { has_left(db, old db, id, today, moves.get(id)?.to) }
  claim changes.move_loads(db, old db) and changes.overfill_no_day(db, old db)

  for plot_id, move in moves {
    if move.to is not none and db.future_turn(plot_id, today) is not none { db.clear_turn(plot_id) }
  }
}

spec fn has_left(db: State, was: State, plot_id: Str, today: Date, new_day: Date?) -> Bool {
  had = was.turns.row(plot_id)
  goes = new_day is not none and had is some(turn) and turn.day > today
  db.turns.row(plot_id) == if goes { none } else { had }
}

// `moves` go by their new days, since a late day is only open once the days before it have been
// filled.
fn book_new_days(
  edit db: State,
  caller: Caller,
  today: Date,
  moves: Map<Text, Move>,
  moved_from: Map<Text, Date?>,
) {
  proved require every id: Text {
    if moves.get(id)?.to is not none { has_no_future_turn(db, id, today) }
  }

  claim changes.are_only_to_turns(db, old db)
  claim if succeeds {
    every id: Text {
      is_saved(db, old db, id, today, moves.get(id)?.to)
        and open_days.wastes_no_day(db, id, today, moves.get(id)?.to)
    }
  }

  claim if succeeds {
    changes.move_loads(db, old db) and changes.overfill_no_day(db, old db)
  }

  for plot_id, move in moves {
    invariant changes.are_only_to_turns(db, old db)
    invariant every id: Text {
      if _rest.has(id) {
        changes.leave_plot(db, old db, id)
      } else {
        is_saved(db, old db, id, today, moves.get(id)?.to)
      }
    }

    invariant every id: Text {
      _rest.has(id) or open_days.wastes_no_day(db, id, today, moves.get(id)?.to)
    }

    invariant changes.move_loads(db, old db) and changes.overfill_no_day(db, old db)

    if move.to is some(day) {
      rebook(edit db, caller, plot_id, today, day, moved_from[plot_id])
    }
  }
}

spec fn has_no_future_turn(db: State, plot_id: Str, today: Date) -> Bool {
  if db.turns.row(plot_id) is some(turn) { turn.day <= today }
}

// Gives the plot that day in place of its due turns, by the same test as any booking.
fn rebook(edit db: State, caller: Caller, plot_id: Str, today: Date, day: Date, moved_from: Date?) {
  proved require has_no_future_turn(db, plot_id, today)
  claim changes.are_only_to_turns(db, old db) and changes.leave_other_plots(db, old db, plot_id)
  claim changes.move_load(db, old db, plot_id)
  claim if succeeds { is_saved(db, old db, plot_id, today, day) }
  claim if succeeds { open_days.wastes_no_day(db, plot_id, today, day) }

  plot = access.plot(db, caller, plot_id, :book)
  booking.check_day(db, plot, today, day)
  prove plot.row.bushes <= booking.room_for(db, plot_id, day)
  prove open_days.wastes_no_day(db, plot_id, today, day)
  cancel_due_turns(edit db, plot_id, today)
  db.set_turn(plot_id, Turn { day, bushes: plot.row.bushes, booked_by: caller.id, moved_from })
  prove changes.move_load(db, old db, plot_id)
  prove db.load_on(day) <= (old db).capacity_on(day)
  prove every it: Date {
    open_days.room(db, plot_id, it) == open_days.room(old db, plot_id, it)
  }
}

// Does what cancelling today's turn and then each missed one by hand would. A turn that's picked or
// has lapsed is settled instead, since removing a mistaken picking may bring it back.
fn cancel_due_turns(edit db: State, plot_id: Str, today: Date) {
  proved require has_no_future_turn(db, plot_id, today)
  claim changes.are_only_to_turns(db, old db) and changes.leave_other_plots(db, old db, plot_id)
  claim changes.move_load(db, old db, plot_id)
  claim changes.make_up_no_turn(db, old db, plot_id, today)
  claim facts.is_owed_nothing(db, plot_id, today)

  schedule = db.schedule(plot_id, today)
  if schedule.too_early_turn() == today {
    db.clear_turn(plot_id)
  } else if schedule.due == today {
    db.clear_turns_through(plot_id, today)
  }

  if schedule.owed is some(missed) { db.clear_turns_through(plot_id, missed) }
  db.settle_turn(plot_id, today)
}

pub fn work_out(db: State, caller: Caller, today: Date, left_out: [Text]) -> List<Line> {
  caller.permit(:manage)
  skipped = Set.of(left_out)
  entries = places.in_order(db, access.all_plots(db, caller), today)
  planner.lines(db, entries.filter(it => not skipped.has(it.id)), today)
}
