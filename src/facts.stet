// What the saved rows say about a plot, in the words of the rules. Only claims use these. They're
// written apart from the code that works out the same things, so that a slip there can't change
// them too.
import time { Date }
import server/private_rows { Private }
import ../share/rounds { RoundDays }
import ../share/schedule { Schedule }
import ./access { Action, Caller, OpenPlot }
import ./account
import ./day_totals
import ./open_days
import ./plots { Details }
import ./standing { DayOff, PlotPage, Summary }
import ./state { Picking, Plot, State, no_account }
import ./turns { Held }

spec fn inside<T: Copy>(stored: Private<T>) -> T? {
  stored.read(private_rows.read_as(stored.owner))
}

pub spec fn plot(db: State, plot_id: Str) -> Plot? { inside(try db.plots.row(plot_id)) }

pub spec fn picking(db: State, plot_id: Str, day: Date) -> Picking? {
  inside(try db.pickings.row((plot_id, day)))
}

pub spec fn is_saved(db: State, opened: OpenPlot) -> Bool {
  db.plots.row(opened.id)?.owner == opened.owner and plot(db, opened.id) == opened.row
}

// The table of who may do what, for a plot that exists.
pub spec fn is_allowed(db: State, caller: Caller, plot_id: Str, action: Action) -> Bool {
  stored = db.plots.row(plot_id) else return false
  is_own = stored.owner == caller.id and caller.id != no_account
  match action {
    :see => caller.role != :farmer or is_own
    :book => caller.role == :clerk or is_own
    :record => caller.role != :farmer
    :manage => caller.role == :clerk
  }
}

// Whether what a screen is sent about a plot is all true of the book.
pub spec fn is_true_of(db: State, today: Date, shown: Summary) -> Bool {
  schedule = shown.schedule
  schedule.today == today
    and runs_from_last_picking(db, shown.id, schedule)
    and has_turns_as_saved(db, shown.id, schedule)
    and day_totals.is_flagged_rightly(db, shown)
    and (shown.status is :paused or shown.status == schedule.status(shown.overbooked.size > 0))
    and has_details_as_saved(db, shown.id, shown.details)
}

// The same for all that's on a plot's own screen.
pub spec fn is_right_page(db: State, caller: Caller, today: Date, page: PlotPage) -> Bool {
  Summary { id, schedule, .. } = page.plot
  is_true_of(db, today, page.plot)
    and are_days_off(db, schedule, page.days_off)
    and open_days.are_offered(db, page)
    and page.held == Held { plot_id: id, due: schedule.due, upcoming: schedule.upcoming }
    and page.moved_from
      == (if schedule.upcoming is none { none } else { db.turns.row(id)?.moved_from })
    and page.may_book == is_allowed(db, caller, id, :book)
    and page.may_record == is_allowed(db, caller, id, :record)
    and page.may_manage == is_allowed(db, caller, id, :manage)
    and if db.turns.row(id) is some(turn) and turn.day > today and turn.booked_by != caller.id {
      page.booked_by == account.name_of(db, turn.booked_by)
    } else {
      page.booked_by is none
    }
}

// Whether these are just the days, today or later, on which the plot has a turn waiting and the
// crew isn't working, each with its reason.
pub spec fn are_days_off(db: State, schedule: Schedule, shown: [DayOff]) -> Bool {
  Schedule { today, due, upcoming, .. } = schedule
  var off = List<DayOff>()
  if due == today and db.capacity_on(today) == 0 {
    off = off + [DayOff { day: today, reason: db.special_days.row(today)?.reason }]
  }

  if upcoming is some(day) and db.capacity_on(day) == 0 {
    off = off + [DayOff { day, reason: db.special_days.row(day)?.reason }]
  }

  shown == off
}

pub spec fn has_details_as_saved(db: State, plot_id: Str, details: Details) -> Bool {
  owner = db.plots.row(plot_id)?.owner else return false
  Plot { name, farmer, phone, directions, bushes, .. } = plot(db, plot_id) else return false
  account_id = if owner == no_account { none } else { some(owner) }
  details == Details { name, farmer, phone, directions, bushes, account_id }
}

// Whether these are the plots that the account farms, in the order of their ids.
pub spec fn are_farmed_by(db: State, account_id: Str, ids: [Text]) -> Bool {
  ids.strictly_sorted((first, second) => first < second)
    and every id: Text { ids.has(id) == is_farmed_by(db, account_id, id) }
}

pub spec fn is_farmed_by(db: State, account_id: Str, plot_id: Str) -> Bool {
  db.plots.row(plot_id)?.owner == account_id
}

pub spec fn runs_from_last_picking(db: State, plot_id: Str, schedule: Schedule) -> Bool {
  is_last_picking(db, plot_id, schedule.last_picked)
    and time.days_between(schedule.last_picked, schedule.range.first) == db.terms.min_days
    and time.days_between(schedule.last_picked, schedule.range.last) == db.terms.max_days
}

pub spec fn is_last_picking(db: State, plot_id: Str, day: Date) -> Bool {
  db.pickings.row((plot_id, day)) is not none and every other: Date {
    if db.pickings.row((plot_id, other)) is not none { other <= day }
  }
}

// This takes the schedule's word for today and for the last picking.
pub spec fn has_turns_as_saved(db: State, plot_id: Str, schedule: Schedule) -> Bool {
  Schedule { today, last_picked, owed, unsettled, due, upcoming, .. } = schedule
  reserved = db.turns.row(plot_id)?.day
  is_future = reserved is some(day) and day > today
  is_waiting_today = reserved == today and today > last_picked
  is_latest_owed(db, plot_id, last_picked, today, owed)
    and upcoming == (if is_future { reserved } else { none })
    and unsettled == (if is_future or is_waiting_today { reserved } else { none })
    and due == (if is_waiting_today { reserved } else { owed })
}

// A missed turn that wasn't too early isn't forgotten, however long ago it was, and no other is
// owed. A plot that has several is listed by the latest.
pub spec fn is_latest_owed(
  db: State,
  plot_id: Str,
  picked: Date,
  today: Date,
  owed: Date?,
) -> Bool {
  (if owed is some(latest) { is_owed(db, plot_id, picked, today, latest) }) and every day: Date {
    if is_owed(db, plot_id, picked, today, day) { owed is some(latest) and latest >= day }
  }
}

pub spec fn is_owed_nothing(db: State, plot_id: Str, today: Date) -> Bool {
  every picked: Date, day: Date {
    if is_last_picking(db, plot_id, picked) { not is_owed(db, plot_id, picked, today, day) }
  }
}

// Whether the crew owes the plot's turn on `day`, if it was last picked on `picked`.
pub spec fn is_owed(db: State, plot_id: Str, picked: Date, today: Date, day: Date) -> Bool {
  range_that_settled(db, plot_id, day, today) is some(min_days)
    and time.days_between(picked, day) >= min_days
}

// The days to regrow that the plot's turn on that day goes by, or none if it has no settled one.
pub spec fn range_that_settled(db: State, plot_id: Str, day: Date, today: Date) -> RoundDays? {
  if db.settled_ranges.row((plot_id, day)) is some(min_days) { return min_days }
  has_passed = db.turns.row(plot_id)?.day == day and day < today
  if has_passed or db.earlier_turns.row(plot_id) == day { db.terms.min_days } else { none }
}
