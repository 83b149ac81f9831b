// Proves that a farmer's replies depend on other plots only through each day's room, and whether
// it's overbooked. Each proof makes one call on two books that differ in anything else. Nothing
// calls this code. Add any new export that reads the book.
part privacy_lemmas

import calls { Edit, Seen }
import time { Date }
import server/backend { Now, Tx, User }
import ../share/days
import ../share/rounds { Terms }
import ../share/schedule { Schedule }
import ./access { Action, Caller, OpenPlot }
import ./account
import ./booking
import ./catch_up
import ./crew
import ./day_totals
import ./facts
import ./open_days
import ./overbooking
import ./pickings { Kilos, Recorded }
import ./planner { Move }
import ./plots { Details }
import ./special_days { Capacity, Reason, Setting }
import ./standing { PlotPage }
import ./state { State, no_account }
import ./swaps { Swap }
import ./terms
import ./turns { Held }

// All that a farmer may learn from. Other plots may be added, removed, edited, picked and booked.
pub spec fn look_alike(a: State, b: State, farmer: Str, today: Date) -> Bool {
  identical(a.terms, b.terms)
    and identical(a.special_days, b.special_days)
    and identical(a.names, b.names)
    and (every id: Text {
      if a.plots.row(id)?.owner == farmer or b.plots.row(id)?.owner == farmer {
        has_same_rows(a, b, id) and has_same_room(a, b, id, today)
      }
    })
    and every day: Date {
      (day_totals.excess(a, today, day) > 0) == (day_totals.excess(b, today, day) > 0)
    }
}

spec fn has_same_rows(a: State, b: State, id: Str) -> Bool {
  identical(a.plots.row(id), b.plots.row(id))
    and identical(a.turns.row(id), b.turns.row(id))
    and a.earlier_turns.row(id) == b.earlier_turns.row(id)
    and (every day: Date {
      identical(a.pickings.row((id, day)), b.pickings.row((id, day)))
    })
    and (every day: Date {
      a.settled_ranges.row((id, day)) == b.settled_ranges.row((id, day))
    })
}

// A day that has no room doesn't say by how much.
spec fn has_same_room(a: State, b: State, id: Str, today: Date) -> Bool {
  every day: Date {
    if day > today {
      max(0, open_days.room(a, id, day)) == max(0, open_days.room(b, id, day))
    }
  }
}

type Outcome<T, E> = replied(T) | refused(E)

fn outcome<T, E>(call: fn() -> T fails E) -> Outcome<T, E> {
  :replied(call() catch refusal { return :refused(refusal) })
}

spec fn is_hidden_from(caller: Caller, a: State, b: State, now: Moment) -> Bool {
  caller.role == :farmer
    and caller.id != no_account
    and look_alike(a, b, caller.id, days.in_kenya(now))
}

pub fn plot_screen(a: State, b: State, user: User, now: Now, id: Text) -> ProofOnly<Bool>
    fails nothing {
  proved require is_hidden_from(access.reader(user), a, b, now)
  claim result

  from_a = outcome(() => standing.of_plot(user, a, now, id))
  from_b = outcome(() => standing.of_plot(user, b, now, id))
  proof {
    if from_a is :replied(x) and from_b is :replied(y) {
      same_page(a, b, access.reader(user), days.in_kenya(now), x, y)
    }
  }

  proof_only(identical(from_a, from_b))
}

pub fn own_plots(a: State, b: State, user: User, now: Now) -> ProofOnly<Bool> {
  proved require is_hidden_from(access.reader(user), a, b, now)
  claim succeeds and result

  (x, y) = (standing.mine(user, a, now), standing.mine(user, b, now))
  proof same_members_sorted(
    x.map(it => it.plot.id),
    y.map(it => it.plot.id),
    (first, second) => first < second,
  )
  prove every i in 0..x.size { identical(x[i], y[i]) } by {
    same_page(a, b, access.reader(user), days.in_kenya(now), x[i], y[i])
  }

  proof_only(identical(x, y))
}

pub fn history(a: State, b: State, user: User, now: Now, id: Text) -> ProofOnly<Bool>
    fails nothing {
  proved require is_hidden_from(access.reader(user), a, b, now)
  claim result

  (x, y) = (pickings.rows_of(a, id), pickings.rows_of(b, id))
  proof {
    if facts.is_farmed_by(a, user.id, id) {
      same_members_sorted(x, y, (first, second) => first.0 < second.0)
    }
  }

  from_a = outcome(() => pickings.history(user, a, id))
  from_b = outcome(() => pickings.history(user, b, id))
  proof_only(identical(from_a, from_b))
}

pub fn account_and_terms(a: State, b: State, user: User, now: Now) -> ProofOnly<Bool> {
  proved require is_hidden_from(access.reader(user), a, b, now)
  claim succeeds and result

  x = (account.me(user, a), terms.current(user, a))
  y = (account.me(user, b), terms.current(user, b))
  proof_only(identical(x, y))
}

pub fn reserving(
  edit a: State,
  edit b: State,
  edit tx: Tx,
  seen: Seen<Held>,
  day: Date,
) -> ProofOnly<Bool> fails nothing {
  proved require is_hidden_from(access.author(tx), a, b, tx.now)
  claim result

  (caller, today, id) = (access.author(tx), days.in_kenya(tx.now), seen.value.plot_id)
  proof same_choices(a, b, caller, today, id)
  proof {
    if access.plot(a, caller, id, :book) returns x and access.plot(b, caller, id, :book) returns y {
      prove identical(x, y)
      same_refusal(a, b, caller.id, today, x, day)
    }
  }

  from_a = outcome(() => turns.reserve(edit a, edit tx, seen, day))
  from_b = outcome(() => turns.reserve(edit b, edit tx, seen, day))
  proof_only(identical(from_a, from_b))
}

pub fn cancelling(
  edit a: State,
  edit b: State,
  edit tx: Tx,
  seen: Seen<Held>,
  day: Date,
) -> ProofOnly<Bool> fails nothing {
  proved require is_hidden_from(access.author(tx), a, b, tx.now)
  claim result

  proof same_choices(a, b, access.author(tx), days.in_kenya(tx.now), seen.value.plot_id)
  from_a = outcome(() => turns.cancel(edit a, edit tx, seen, day))
  from_b = outcome(() => turns.cancel(edit b, edit tx, seen, day))
  proof_only(identical(from_a, from_b))
}

// The exports that aren't for farmers. Those in src/people.stet take `Staff`, so they never run.
pub type OtherCall =
  | register_of_plots
  | sheet(Date?)
  | outlook
  | coming_special_days
  | add_special_day(Date, Capacity, Reason)
  | remove_special_day(Seen<Setting>)
  | update_terms(Edit<Terms>)
  | register(Details, Date)
  | update_plot(Text, Edit<Details>)
  | pause(Seen<Held>)
  | resume(Text)
  | record_picking(Text, Date, Kilos?)
  | remove_picking(Seen<Recorded>)
  | plan(List<Text>)
  | confirm_plan(List<Text>, Seen<Map<Text, Move>>)
  | swap_partners(Text)
  | swap(Seen<Swap>)

spec fn action_of(call: OtherCall) -> Action {
  match call {
    :register_of_plots | :sheet(_) | :outlook => :see
    :record_picking(_, _, _) | :remove_picking(_) => :record
    else => :manage
  }
}

fn send(edit db: State, edit tx: Tx, user: User, now: Now, call: OtherCall) {
  claim if access.reader(user).role == :farmer and access.author(old tx).role == :farmer {
    fails calls.CallError(refusal) and identical(refusal, access.forbidden(action_of(call)))
  } by {
    cases call
  }

  // Today isn't added up first, since the wait would tell them how many plots there are.
  claim if access.reader(user).role == :farmer and access.author(old tx).role == :farmer {
    overbooking.excess_on never called
  }

  claim tx.role == old tx.role

  match call {
    :register_of_plots => _ = standing.all(user, db, now)
    :sheet(day) => _ = crew.sheet(user, db, now, day)
    :outlook => _ = crew.outlook(user, db, now)
    :coming_special_days => _ = special_days.coming(user, db, now)
    :add_special_day(day, capacity, reason) =>
      special_days.add(edit db, edit tx, day, capacity, reason)
    :remove_special_day(seen) => special_days.remove(edit db, edit tx, seen)
    :update_terms(change) => _ = terms.update(edit db, edit tx, change)
    :register(details, picked) => _ = plots.register(edit db, edit tx, details, picked)
    :update_plot(id, change) => _ = plots.update(edit db, edit tx, id, change)
    :pause(seen) => plots.pause(edit db, edit tx, seen)
    :resume(id) => plots.resume(edit db, edit tx, id)
    :record_picking(id, day, kilos) => pickings.record(edit db, edit tx, id, day, kilos)
    :remove_picking(seen) => pickings.remove(edit db, edit tx, seen)
    :plan(left_out) => _ = catch_up.plan(user, db, now, left_out)
    :confirm_plan(left_out, seen) => catch_up.confirm(edit db, edit tx, left_out, seen)
    :swap_partners(id) => _ = swaps.partners(user, db, now, id)
    :swap(seen) => swaps.swap(edit db, edit tx, seen)
  }
}

// A farmer is refused each of those in the same words, whatever the book holds.
pub fn others(
  edit a: State,
  edit b: State,
  edit tx: Tx,
  user: User,
  now: Now,
  call: OtherCall,
) -> ProofOnly<Bool> fails nothing {
  proved require access.reader(user).role == :farmer and access.author(tx).role == :farmer
  claim result

  from_a = outcome(() => send(edit a, edit tx, user, now, call))
  from_b = outcome(() => send(edit b, edit tx, user, now, call))
  proof_only(from_a is :refused(_) and identical(from_a, from_b))
}
