// Two plots exchange their future days in one change, so that neither has to give its day up first.
import calls { Seen }
import fields
import time { Date }
import server/backend { Now, Tx, User }
import ../share/days
import ./access { Caller, OpenPlot }
import ./booking
import ./changes
import ./facts
import ./plots { Details }
import ./state { State, Turn }
import ./swap_facts

// A plot and its future day.
pub data Side { plot_id: Text, day: Date }

pub data Swap { own: Side, other: Side }

// A line of the list. `details` are the other plot's.
pub data Partner { details: Details, swap: Swap }

pub Partner is fields.Fields

// The plots that this one could swap with. Whether the days have room is left to the swap itself.
export query partners(user: User, db: State, now: Now, plot_id: Text) -> List<Partner> {
  claim succeeds == facts.is_allowed(db, access.reader(user), plot_id, :manage)
  claim if succeeds {
    swap_facts.is_whole_list(db, days.in_kenya(now), plot_id, result)
  }

  partners_of(db, access.reader(user), days.in_kenya(now), plot_id)
}

pub fn partners_of(db: State, caller: Caller, today: Date, plot_id: Str) -> List<Partner> {
  claim succeeds == facts.is_allowed(db, caller, plot_id, :manage)
  claim if succeeds { swap_facts.is_whole_list(db, today, plot_id, result) }

  plot = access.plot(db, caller, plot_id, :manage)
  own = side_of(db, plot.id, today) else return []
  register = access.all_plots(db, caller)
  var found = List<Partner>()
  for done, candidate in register {
    invariant every it in found { swap_facts.is_true_line(db, today, plot_id, it) }
    invariant every it in register[..done] {
      swap_facts.lists_if_partner(db, today, own, it.id, found)
    }

    if as_partner(db, today, own, candidate) is some(line) { found.push(line) }
  }

  prove every id: Text {
    if db.plots.row(id) is not none { swap_facts.lists_if_partner(db, today, own, id, found) }
  }

  // The sort is stable, and the register is in the order that the plots were registered.
  found.sorted_by(it => it.swap.other.day)
}

fn as_partner(db: State, today: Date, own: Side, plot: OpenPlot) -> Partner? {
  proved require facts.is_saved(db, plot)
  proved require db.turns.row(own.plot_id)?.day == own.day and own.day > today
  claim if result is some(line) { swap_facts.is_true_line(db, today, own.plot_id, line) }
  claim swap_facts.lists_if_partner(
    db,
    today,
    own,
    plot.id,
    if result is some(line) { [line] } else { [] },
  )

  other = try side_of(db, plot.id, today)
  if other.day == own.day { return none }
  if not is_in_range(db, own.plot_id, other.day) { return none }
  if not is_in_range(db, other.plot_id, own.day) { return none }
  Partner { details: plots.details_of(plot), swap: Swap { own, other } }
}

// `seen` has only the two future days, so that a change to anything else doesn't stop the clerk.
export mutation swap(edit db: State, edit tx: Tx, seen: Seen<Swap>) {
  spec first = seen.value.own
  spec second = seen.value.other
  claim succeeds
    == (access.author(old tx).role == :clerk
      and swap_facts.are_partners(old db, days.in_kenya(old tx.now), seen.value)
      and swap_facts.fits_in_place_of(old db, first.plot_id, second)
      and swap_facts.fits_in_place_of(old db, second.plot_id, first))

  // Both turns are swapped, or neither is.
  claim if fails { identical(db, old db) }
  claim if succeeds {
    swap_facts.has_moved(db, old db, first, second.day, old tx.user_id)
      and swap_facts.has_moved(db, old db, second, first.day, old tx.user_id)
  }

  claim every id: Text {
    if id != first.plot_id and id != second.plot_id { changes.leave_plot(db, old db, id) }
  }

  // Nobody loses a turn that's missed or due today, and nothing else in the book changes.
  claim identical(db, State { ..old db, turns: db.turns, loads: db.loads })
  claim every id: Text {
    if old db.turns.row(id) is some(turn) and turn.day <= days.in_kenya(old tx.now) {
      db.turns.row(id) == turn
    }
  }

  // Nobody is moved onto a day that the crew can't finish.
  claim changes.overfill_no_day(db, old db)
  claim if succeeds {
    every day in [first.day, second.day] { db.load_on(day) <= db.capacity_on(day) }
  }

  (caller, today) = (access.author(tx), days.in_kenya(tx.now))
  Swap { own, other } = seen.value
  own_plot = access.plot(db, caller, own.plot_id, :manage)
  other_plot = access.plot(db, caller, other.plot_id, :manage)
  if side_of(db, own.plot_id, today) != own or side_of(db, other.plot_id, today) != other {
    fail calls.invalid("One of these turns has changed. Check it again.")
  }

  if own.day == other.day { fail calls.invalid("These turns are on the same day.") }
  check_takes_over(db, own_plot, other)
  check_takes_over(db, other_plot, own)
  move_turn(edit db, own_plot, from: own.day, to: other.day, clerk_id: caller.id)
  move_turn(edit db, other_plot, from: other.day, to: own.day, clerk_id: caller.id)
  proof changes.loads_add_up(db, old db)
}

// Fails with the reason if the plot can't have the day that `leaving` gives up.
fn check_takes_over(db: State, plot: OpenPlot, leaving: Side) {
  proved require facts.is_saved(db, plot)
  claim succeeds
    == (swap_facts.is_in_range(db, plot.id, leaving.day)
      and swap_facts.fits_in_place_of(db, plot.id, leaving))

  range = db.terms.range_after(db.last_picked(plot.id))
  (name, day) = ("{plot.row.farmer}'s {plot.row.name}", days.label(leaving.day))
  reason: Text = match range.timing(leaving.day) {
    _ if plot.row.is_paused => "{name} is paused."
    :too_early => "{day} is too early for {name}. The shoots need until {days.label(range.first)}."
    :late => "{day} is too late for {name}. Its range ends on {days.label(range.last)}."
    _ if db.capacity_on(leaving.day) == 0 => "The crew isn't picking on {day}."
    _ if plot.row.bushes > booking.room_for(db, leaving.plot_id, leaving.day) =>
      "The crew has no room for {name} on {day}, even with the swap."
    :in_range => return
  }

  fail calls.invalid(reason)
}

fn move_turn(edit db: State, plot: OpenPlot, from: Date, to: Date, clerk_id: Str) {
  proved require facts.is_saved(db, plot)
  claim swap_facts.has_moved(db, old db, Side { plot_id: plot.id, day: from }, to, clerk_id)
  claim identical(db, State { ..old db, turns: db.turns, loads: db.loads })
  claim changes.leave_other_plots(db, old db, plot.id) and changes.move_load(db, old db, plot.id)

  turn = Turn { day: to, bushes: plot.row.bushes, booked_by: clerk_id, moved_from: from }
  db.set_turn(plot.id, turn)
}

fn side_of(db: State, plot_id: Str, today: Date) -> Side? {
  turn = try db.future_turn(plot_id, today)
  Side { plot_id, day: turn.day }
}

fn is_in_range(db: State, plot_id: Str, day: Date) -> Bool {
  claim result == swap_facts.is_in_range(db, plot_id, day)

  db.terms.range_after(db.last_picked(plot_id)).timing(day) is :in_range
}
