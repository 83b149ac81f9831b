// When each plot was really picked, as the crew leader records it.
import calls
import fields
import time { Date }
import server/backend { Tx, User }
import server/private_rows { Private }
import ../share/days
import ./access { OpenPlot }
import ./account
import ./facts
import ./state { Picking, State }

pub type Kilos = state.Kilos

// A picking is a fact, so it's recorded whether or not the plot had a turn, or the crew had room.
export mutation record(edit db: State, edit tx: Tx, plot_id: Text, day: Date, kilos: Kilos?) {
  claim identical(db, State { ..old db, pickings: db.pickings })
  claim db.pickings.differs_only_at(old db.pickings, (plot_id, day))
  claim succeeds
    == (facts.is_allowed(old db, access.author(old tx), plot_id, :record)
      and day <= days.in_kenya(old tx.now)
      and old db.pickings.row((plot_id, day)) is none)

  claim if succeeds { facts.picking(db, plot_id, day)?.kilos == kilos }

  // Today's total goes by this.
  claim if succeeds {
    due = (old db).schedule(plot_id, days.in_kenya(old tx.now)).due
    facts.picking(db, plot_id, day)?.was_on_turn == (due == day)
  }

  caller = access.author(tx)
  plot = access.plot(db, caller, plot_id, :record)
  if db.pickings.has((plot.id, day)) {
    fail calls.invalid("This plot's picking on {days.label(day)} has already been recorded.")
  }

  check_has_come(day, tx.now, field: "day")
  was_on_turn = db.schedule(plot.id, days.in_kenya(tx.now)).due == day
  picking = Picking { kilos, recorded_by: caller.id, was_on_turn }
  db.pickings.insert((plot.id, day), Private(plot.id, picking))
  prove facts.picking(db, plot_id, day)?.was_on_turn == was_on_turn
}

pub fn check_has_come(day: Date, now: Moment, field: Str = "") {
  if day > days.in_kenya(now) {
    fail calls.invalid("{days.label(day)} hasn't come yet.", field: field)
  }
}

// Takes back a picking that was recorded by mistake.
export mutation remove(edit db: State, edit tx: Tx, plot_id: Text, day: Date) {
  claim identical(db, State { ..old db, pickings: db.pickings })
  claim db.pickings.differs_only_at(old db.pickings, (plot_id, day))
  claim if succeeds { db.pickings.row((plot_id, day)) is none }

  plot = access.plot(db, access.author(tx), plot_id, :record)
  if not db.pickings.has((plot.id, day)) { return }
  if not has_several(db, plot.id) {
    fail calls.invalid("The plot's range runs from this picking. Record the right one first.")
  }

  db.pickings.remove((plot.id, day))
}

pub fn has_several(db: State, plot_id: Str) -> Bool { db.pickings.count_under(plot_id) > 1 }

// A picking, as a plot's history shows it. `days_since_previous` is none for the first.
pub data Entry { key day: Date, days_since_previous: Int?, kilos: Kilos?, recorded_by: Text }

pub Entry is fields.Fields

pub type Row = ((Text, Date), Private<Picking>)

// Gives the newest first.
export query history(user: User, db: State, plot_id: Text) -> List<Entry> {
  plot = access.plot(db, access.reader(user), plot_id, :see)
  entries_of(db, plot, rows_of(db, plot.id))
}

// All of the plot's pickings, with the oldest first.
pub fn rows_of(db: State, plot_id: Str) -> List<Row> {
  claim result.strictly_sorted((first, second) => first.0 < second.0)
  claim every (key, stored) in result {
    key.0 == plot_id and identical(db.pickings.row(key), some(stored))
  }

  claim every day: Date {
    if db.pickings.row((plot_id, day)) is some(stored) { result.has(((plot_id, day), stored)) }
  }

  db.pickings.all().under(plot_id).to_list()
}

fn entries_of(db: State, plot: OpenPlot, rows: [Row]) -> List<Entry> {
  var entries = List<Entry>()
  for ((_, day), stored) in rows {
    picking = access.picking(plot, stored)
    entries.push(Entry {
      day,
      days_since_previous: entries.last().map(previous => time.days_between(previous.day, day)),
      kilos: picking.kilos,
      recorded_by: account.name_of(db, picking.recorded_by),
    })
  }

  entries.reversed()
}
