// Reserving a day for a plot, and moving or cancelling it.
import calls { Seen }
import time { Date }
import server/backend { Tx }
import ../share/days
import ./access
import ./booking
import ./changes
import ./facts
import ./open_days
import ./state { State, Turn }

// A plot's turns as someone saw them. If the clerk and the farmer both act, whoever comes second is
// told, and doesn't undo the other's change unawares.
pub data Held { plot_id: Text, due: Date?, upcoming: Date? }

const changed_meanwhile = "This plot's turn has just changed. Have a look, and choose again."

pub fn held(db: State, plot_id: Str, today: Date) -> Held {
  schedule = db.schedule(plot_id, today)
  Held { plot_id, due: schedule.due, upcoming: schedule.upcoming }
}

pub fn check_unchanged(db: State, plot_id: Str, today: Date, seen: Seen<Held>) {
  seen.check_unchanged(held(db, plot_id, today), message: changed_meanwhile)
}

// Whether it's the plot's farmer or a clerk, and their screen was up to date.
spec fn may_change(db: State, tx: Tx, seen: Held) -> Bool {
  facts.is_allowed(db, access.author(tx), seen.plot_id, :book)
    and seen == held(db, seen.plot_id, days.in_kenya(tx.now))
}

// If the plot already has a future turn, this moves it.
export mutation reserve(edit db: State, edit tx: Tx, seen: Seen<Held>, day: Date) {
  spec id = seen.value.plot_id
  spec date = days.in_kenya(old tx.now)
  claim succeeds
    == (may_change(old db, old tx, seen.value)
      and open_days.can_have(old db, id, (old db).last_picked(id), date, day))
  claim if succeeds { db.turns.row(id)?.day == day }
  claim changes.are_only_to_turns(db, old db) and changes.leave_other_plots(db, old db, id)
  claim if fails { identical(db, old db) }

  // Reserving never makes the crew forget a turn whose day has come, or owe one that wasn't made.
  claim if succeeds { changes.settle_turns(db, old db, id, date) }

  plot = access.plot(db, access.author(tx), seen.value.plot_id, :book)
  today = days.in_kenya(tx.now)
  check_unchanged(db, plot.id, today, seen)
  booking.check_day(db, plot, today, day)
  db.settle_turn(plot.id, today)
  db.set_turn(plot.id, Turn { day, bushes: plot.row.bushes, booked_by: tx.user_id })
}

// `day` says whether it's the due turn or the upcoming one.
export mutation cancel(edit db: State, edit tx: Tx, seen: Seen<Held>, day: Date) {
  spec id = seen.value.plot_id
  spec date = days.in_kenya(old tx.now)
  claim succeeds
    == (may_change(old db, old tx, seen.value)
      and (seen.value.due == day or seen.value.upcoming == day))
  claim changes.are_only_to_turns(db, old db) and changes.leave_other_plots(db, old db, id)
  claim if fails { identical(db, old db) }
  claim if succeeds {
    was = (old db).schedule(id, date)
    if was.upcoming == day or was.too_early_turn() == day {
      changes.cancel_last_reserved(db, old db, id)
    } else {
      changes.cancel_through(db, old db, id, day)
    }
  }

  // Nobody loses their future day by cancelling one that has come.
  claim if day <= date and old db.turns.row(id) is some(turn) and turn.day > date {
    db.turns.row(id) == turn
  }

  // Nor do they lose a settled turn by cancelling one that's still to come, or is too early. That
  // includes one that's only owed once a mistaken picking has been removed.
  claim if succeeds {
    was = (old db).schedule(id, date)
    if was.upcoming == day or was.too_early_turn() == day {
      every settled: Date {
        facts.range_that_settled(db, id, settled, date)
          == facts.range_that_settled(old db, id, settled, date)
      }
    }
  }

  plot = access.plot(db, access.author(tx), seen.value.plot_id, :book)
  today = days.in_kenya(tx.now)
  check_unchanged(db, plot.id, today, seen)
  schedule = db.schedule(plot.id, today)
  if schedule.due != day and schedule.upcoming != day {
    fail calls.invalid("This plot has no turn on {days.label(day)}.")
  }

  // The due turn stands for any that were missed before it, unless it's too early itself.
  if schedule.upcoming == day or schedule.too_early_turn() == day {
    db.clear_turn(plot.id)
  } else {
    db.clear_turns_through(plot.id, day)
  }
}
