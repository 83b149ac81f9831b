// When each plot was really picked, as the crew leader records it.
import calls { Seen }
import fields
import time { Date }
import server/backend { Tx, User }
import server/private_rows { Private }
import ../share/days
import ./access { OpenPlot }
import ./account
import ./day_keys
import ./day_totals
import ./facts
import ./state { Picking, State }

pub type Kilos = state.Kilos

// A picking is a fact, so it's recorded whether or not the plot had a turn, or the crew had room.
export mutation record(edit db: State, edit tx: Tx, plot_id: Text, day: Date, kilos: Kilos?) {
  claim identical(db, State { ..old db, pickings: db.pickings })
  claim db.pickings.differs_only_at(old db.pickings, (plot_id, day))
  claim succeeds
    == (facts.is_allowed(old db, access.author(old tx), plot_id, :record)
      and day <= days.in_kenya(old tx.now)
      and time.days_between(day, days.in_kenya(old tx.now)) <= 180
      and old db.pickings.row((plot_id, day)) is none)

  claim if succeeds { facts.picking(db, plot_id, day)?.kilos == kilos }

  // Today's total goes by this.
  claim if succeeds {
    due = (old db).schedule(plot_id, days.in_kenya(old tx.now)).due
    facts.picking(db, plot_id, day)?.was_on_turn == (due == day)
  }

  caller = access.author(tx)
  plot = access.plot(db, caller, plot_id, :record)

  // This comes first, or last year's picking on that date would pass for this year's.
  check_is_recent(day, tx.now, field: "day")
  if db.pickings.has((plot.id, day)) {
    fail calls.invalid("This plot's picking on {days.label(day)} has already been recorded.")
  }

  check_has_come(day, tx.now, field: "day")
  was_on_turn = db.schedule(plot.id, days.in_kenya(tx.now)).due == day
  picking = Picking { kilos, recorded_by: caller.id, was_on_turn }
  db.pickings.insert((plot.id, day), Private(plot.id, picking))
  prove facts.picking(db, plot_id, day)?.was_on_turn == was_on_turn
}

pub fn check_has_come(day: Date, now: Moment, field: Str = "") {
  if day > days.in_kenya(now) {
    fail calls.invalid("{days.label(day)} hasn't come yet.", field: field)
  }
}

// An older date is taken for a mistyped year.
const max_days_ago = 180

pub fn check_is_recent(day: Date, now: Moment, field: Str = "") {
  if time.days_between(day, days.in_kenya(now)) > max_days_ago {
    fail calls.invalid(
      "{days.label_with_year(day)} is more than {max_days_ago} days ago. Check the year.",
      field: field,
    )
  }
}

// A picking as someone saw it. Whoever removes it is told if it has since been put right.
pub data Recorded { plot_id: Text, day: Date, kilos: Kilos? }

// Takes back a picking that was recorded by mistake.
export mutation remove(edit db: State, edit tx: Tx, seen: Seen<Recorded>) {
  spec id = seen.value.plot_id
  spec removed = seen.value.day
  spec date = days.in_kenya(old tx.now)
  spec was_saved = old db.pickings.row((id, removed)) is not none
  claim identical(db, State { ..old db, pickings: db.pickings })
  claim if fails { identical(db, old db) }
  claim if succeeds { db.pickings.row((id, removed)) is none }
  claim if succeeds and facts.picking(old db, id, removed) is some(was) {
    was.kilos == seen.value.kilos
  }

  // No other picking changes, except that today's may turn out to have been on its turn.
  claim every key: (Text, Date) {
    if key != (id, removed) and key != (id, date) {
      identical(db.pickings.row(key), old db.pickings.row(key))
    }
  }

  claim if removed != date {
    has_turn_back = succeeds and was_saved and day_totals.would_wait_unpicked(db, id, date)
    match facts.picking(old db, id, date) {
      some(was) => facts.picking(db, id, date)
        == Picking { ..was, was_on_turn: was.was_on_turn or has_turn_back }
      none => facts.picking(db, id, date) is none
    }
  }

  // A picked turn that's brought back counts in today's total.
  claim if succeeds and was_saved and db.pickings.row((id, date)) is not none {
    if day_totals.would_wait_unpicked(db, id, date) {
      day_totals.bushes_today(db, id, date) == facts.plot(db, id)?.bushes
    }
  }

  Recorded { plot_id, day, .. } = seen.value
  plot = access.plot(db, access.author(tx), plot_id, :record)
  stored = db.pickings.get((plot.id, day)) else return
  seen.check_unchanged(Recorded { plot_id, day, kilos: access.picking(plot, stored).kilos })
  if not has_several(db, plot.id) {
    fail calls.invalid("The plot's range runs from this picking. Record the right one first.")
  }

  db.pickings.remove((plot.id, day))
  match_to_turn(edit db, plot, days.in_kenya(tx.now))
}

// Removing a mistake can bring back today's turn after the plot has been picked. That's saved with
// the picking, since pausing the plot would leave no turn to tell it by.
fn match_to_turn(edit db: State, plot: OpenPlot, today: Date) {
  claim identical(db, State { ..old db, pickings: db.pickings })
  claim db.pickings.differs_only_at(old db.pickings, (plot.id, today))
  claim if facts.picking(old db, plot.id, today) is some(was) {
    was_on_turn = was.was_on_turn or day_totals.would_wait_unpicked(old db, plot.id, today)
    facts.picking(db, plot.id, today) == Picking { ..was, was_on_turn }
  } else {
    facts.picking(db, plot.id, today) is none
  }

  stored = db.pickings.get((plot.id, today)) else return
  picked = picked_before(db, plot.id, today) else return
  is_due = db.schedule_after(picked, plot.id, today).due == today
  prove is_due == day_totals.would_wait(db, plot.id, picked, today)
  if not is_due { return }
  picking = Picking { ..access.picking(plot, stored), was_on_turn: true }
  spec marked = picking
  db.pickings.put((plot.id, today), Private(plot.id, picking))
  prove facts.picking(db, plot.id, today) == marked
}

fn picked_before(db: State, plot_id: Str, today: Date) -> Date? {
  claim every day: Date {
    day_totals.is_last_before(db, plot_id, day, today) == (result == day)
  }

  proof day_keys.are_in_order(plot_id, today)
  db.pickings.all().under(plot_id).before((plot_id, today)).reversed().limit(1).keys().first()?.1
}

pub fn has_several(db: State, plot_id: Str) -> Bool { db.pickings.count_under(plot_id) > 1 }

// A picking, as a plot's history shows it. `days_since_previous` is none for the first.
pub data Entry { key day: Date, days_since_previous: Int?, kilos: Kilos?, recorded_by: Text }

pub Entry is fields.Fields

pub type Row = ((Text, Date), Private<Picking>)

// Gives the newest first.
export query history(user: User, db: State, plot_id: Text) -> List<Entry> {
  plot = access.plot(db, access.reader(user), plot_id, :see)
  entries_of(db, plot, rows_of(db, plot.id))
}

// All of the plot's pickings, with the oldest first.
pub fn rows_of(db: State, plot_id: Str) -> List<Row> {
  claim result.strictly_sorted((first, second) => first.0 < second.0)
  claim every (key, stored) in result {
    key.0 == plot_id and identical(db.pickings.row(key), some(stored))
  }

  claim every day: Date {
    if db.pickings.row((plot_id, day)) is some(stored) { result.has(((plot_id, day), stored)) }
  }

  db.pickings.all().under(plot_id).to_list()
}

fn entries_of(db: State, plot: OpenPlot, rows: [Row]) -> List<Entry> {
  var entries = List<Entry>()
  for ((_, day), stored) in rows {
    picking = access.picking(plot, stored)
    entries.push(Entry {
      day,
      days_since_previous: entries.last().map(previous => time.days_between(previous.day, day)),
      kilos: picking.kilos,
      recorded_by: account.name_of(db, picking.recorded_by),
    })
  }

  entries.reversed()
}
