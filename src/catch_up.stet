// A plan of new days for the plots that have no good turn, which the clerk confirms in one go.
import calls { Seen }
import time { Date }
import server/backend { Now, Tx, User }
import ../share/days
import ./access { Caller }
import ./booking
import ./changes
import ./places
import ./planner { Line, Move }
import ./rules
import ./state { State, Turn }

// `left_out` has the ids of the plots that are to keep all that they have.
export query plan(user: User, db: State, now: Now, left_out: List<Text>) -> List<Line> {
  work_out(db, access.reader(user), days.in_kenya(now), left_out)
}

// `seen` has each line's days, by plot. Maps are equal in any order, so only those days matter.
export mutation confirm(
  edit db: State,
  edit tx: Tx,
  left_out: List<Text>,
  seen: Seen<Map<Text, Move>>,
) {
  (caller, today) = (access.author(tx), days.in_kenya(tx.now))
  moves = Map.of(work_out(db, caller, today, left_out), line => (line.id, line.move))
  seen.check_unchanged(moves, message: "The plan has changed. Check it again.")
  save(edit db, caller, today, moves)
}

// Whether the plot has its new day, within the day's capacity. With none, it has all that it had.
spec fn is_saved(db: State, was: State, plot_id: Str, today: Date, new_day: Date?) -> Bool {
  day = new_day else return changes.leave_plot(db, was, plot_id)
  changes.give_day(db, was, plot_id, today, day)
    and changes.make_up_no_turn(db, was, plot_id, today)
    and db.load_on(day) <= was.capacity_on(day)
}

fn save(edit db: State, caller: Caller, today: Date, moves: Map<Text, Move>) {
  claim changes.are_only_to_turns(db, old db)
  claim if succeeds {
    every id: Text { is_saved(db, old db, id, today, moves.get(id)?.to) }
  }

  claim if succeeds {
    changes.move_loads(db, old db) and rules.loads_add_up(old db, db)
  }

  for plot_id, move in moves {
    invariant changes.are_only_to_turns(db, old db)
    invariant every id: Text {
      is_saved(db, old db, id, today, if _rest.has(id) { none } else { moves.get(id)?.to })
    }

    invariant changes.move_loads(db, old db)

    if move.to is some(day) { rebook(edit db, caller, plot_id, today, day) }
  }

  proof changes.loads_add_up(db, old db)
}

// Cancels all of the plot's waiting turns, and reserves the day by the same test as any booking.
fn rebook(edit db: State, caller: Caller, plot_id: Str, today: Date, day: Date) {
  claim changes.are_only_to_turns(db, old db) and changes.leave_other_plots(db, old db, plot_id)
  claim changes.move_load(db, old db, plot_id)
  claim if succeeds { is_saved(db, old db, plot_id, today, day) }

  plot = access.plot(db, caller, plot_id, :book)
  booking.check_day(db, plot, today, day)
  schedule = db.schedule(plot_id, today)

  // A turn that keeps its day also keeps whatever an earlier plan said of it.
  old_day = schedule.latest_turn()
  moved_from = if old_day == day { db.turns.get(plot_id)?.moved_from } else { old_day }

  if schedule.upcoming is not none or schedule.too_early_turn() is not none {
    db.clear_turn(plot_id)
  } else if schedule.due == today {
    db.clear_turns_through(plot_id, today)
  }

  if schedule.owed is some(missed) { db.clear_turns_through(plot_id, missed) }
  db.settle_turn(plot_id, today)
  db.set_turn(plot_id, Turn { day, bushes: plot.row.bushes, booked_by: caller.id, moved_from })
}

pub fn work_out(db: State, caller: Caller, today: Date, left_out: [Text]) -> List<Line> {
  caller.permit(:manage)
  skipped = Set.of(left_out)
  entries = places.in_order(db, access.all_plots(db, caller), today)
  planner.lines(db, entries.filter(it => not skipped.has(it.id)), today)
}
