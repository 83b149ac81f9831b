// Two plots exchange their future days in one change, so that neither has to give its day up first.
import calls { Seen }
import fields
import time { Date }
import server/backend { Now, Tx, User }
import ../share/days
import ./access { Caller, OpenPlot }
import ./booking
import ./plots { Details }
import ./state { State, Turn }

// A plot and its future day.
pub data Side { plot_id: Text, day: Date }

pub data Swap { own: Side, other: Side }

// A line of the list. `details` are the other plot's.
pub data Partner { details: Details, swap: Swap }

pub Partner is fields.Fields

// The plots that this one could swap with. Whether the days have room is left to the swap itself.
export query partners(user: User, db: State, now: Now, plot_id: Text) -> List<Partner> {
  partners_of(db, access.reader(user), days.in_kenya(now), plot_id)
}

pub fn partners_of(db: State, caller: Caller, today: Date, plot_id: Str) -> List<Partner> {
  plot = access.plot(db, caller, plot_id, :manage)
  own = side_of(db, plot.id, today) else return []
  found = access.all_plots(db, caller).filter_map(it => {
    other = try side_of(db, it.id, today)
    if other.day == own.day { return none }
    if not is_in_range(db, own.plot_id, other.day) { return none }
    if not is_in_range(db, other.plot_id, own.day) { return none }
    some(Partner { details: plots.details_of(it), swap: Swap { own, other } })
  })

  // The sort is stable, and the register is in the order that the plots were registered.
  found.sorted_by(it => it.swap.other.day)
}

// `seen` has only the two future days, so that a change to anything else doesn't stop the clerk.
export mutation swap(edit db: State, edit tx: Tx, seen: Seen<Swap>) {
  (caller, today) = (access.author(tx), days.in_kenya(tx.now))
  Swap { own, other } = seen.value
  own_plot = access.plot(db, caller, own.plot_id, :manage)
  other_plot = access.plot(db, caller, other.plot_id, :manage)
  if side_of(db, own.plot_id, today) != own or side_of(db, other.plot_id, today) != other {
    fail calls.invalid("One of these turns has changed. Check it again.")
  }

  if own.day == other.day { fail calls.invalid("These turns are on the same day.") }
  check_takes_over(db, own_plot, other)
  check_takes_over(db, other_plot, own)
  move_turn(edit db, own_plot, from: own.day, to: other.day, clerk_id: caller.id)
  move_turn(edit db, other_plot, from: other.day, to: own.day, clerk_id: caller.id)
}

// Fails with the reason if the plot can't have the day that `leaving` gives up.
fn check_takes_over(db: State, plot: OpenPlot, leaving: Side) {
  range = db.terms.range_after(db.last_picked(plot.id))
  (name, day) = ("{plot.row.farmer}'s {plot.row.name}", days.label(leaving.day))
  reason: Text = match range.timing(leaving.day) {
    _ if plot.row.is_paused => "{name} is paused."
    :too_early => "{day} is too early for {name}. The shoots need until {days.label(range.first)}."
    :late => "{day} is too late for {name}. Its range ends on {days.label(range.last)}."
    _ if db.capacity_on(leaving.day) == 0 => "The crew isn't picking on {day}."
    _ if plot.row.bushes > booking.room_for(db, leaving.plot_id, leaving.day) =>
      "The crew has no room for {name} on {day}, even with the swap."
    :in_range => return
  }

  fail calls.invalid(reason)
}

fn move_turn(edit db: State, plot: OpenPlot, from: Date, to: Date, clerk_id: Str) {
  turn = Turn { day: to, bushes: plot.row.bushes, booked_by: clerk_id, moved_from: from }
  db.set_turn(plot.id, turn)
}

fn side_of(db: State, plot_id: Str, today: Date) -> Side? {
  turn = try db.turns.get(plot_id)
  if turn.day > today { Side { plot_id, day: turn.day } } else { none }
}

fn is_in_range(db: State, plot_id: Str, day: Date) -> Bool {
  db.terms.range_after(db.last_picked(plot_id)).timing(day) is :in_range
}
