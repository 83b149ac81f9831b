// Which days the rules let a plot have. Only claims use these, so they're written apart from
// src/booking.stet. `id` is the plot's, and `picked` is the day of its last picking.
import time { Date }
import ../share/schedule { Schedule }
import ./booking { Verdict }
import ./facts
import ./standing { Offer, PlotPage }
import ./state { State }

pub spec fn can_have(db: State, id: Str, picked: Date, today: Date, day: Date) -> Bool {
  is_open(db, id, picked, today, day) or is_open_late(db, id, picked, today, day)
}

pub spec fn is_open(db: State, id: Str, picked: Date, today: Date, day: Date) -> Bool {
  is_in_rounds(db, id) and db.capacity_on(day) > 0 and fits_in_range(db, id, picked, today, day)
}

// The late days are the seven after the range ends, or after today if that's later.
pub spec fn is_open_late(db: State, id: Str, picked: Date, today: Date, day: Date) -> Bool {
  days_past_range = time.days_between(picked, day) - db.terms.max_days
  is_in_rounds(db, id)
    and not has_room_in_range(db, id, picked, today)
    and 1 <= min(days_past_range, time.days_between(today, day)) <= 7
    and db.capacity_on(day) > 0
    and fits(db, id, day)
}

spec fn is_in_rounds(db: State, id: Str) -> Bool { facts.plot(db, id)?.is_paused == false }

pub spec fn has_room_in_range(db: State, id: Str, picked: Date, today: Date) -> Bool {
  any day: Date { fits_in_range(db, id, picked, today, day) }
}

// Whether the plot's new day, if it has one, is only late because its range has no room for it.
pub spec fn wastes_no_day(db: State, id: Str, today: Date, new_day: Date?) -> Bool {
  day = new_day else return true
  every picked: Date {
    if facts.is_last_picking(db, id, picked)
        and time.days_between(picked, day) > db.terms.max_days {
      not has_room_in_range(db, id, picked, today)
    }
  }
}

// Whether it's a future day in the plot's range that has room for it.
pub spec fn fits_in_range(db: State, id: Str, picked: Date, today: Date, day: Date) -> Bool {
  day.is_after(today)
    and db.terms.min_days <= time.days_between(picked, day) <= db.terms.max_days
    and fits(db, id, day)
}

// Whether the day would be within its capacity if the plot's turn were moved to it.
spec fn fits(db: State, id: Str, day: Date) -> Bool {
  facts.plot(db, id) is some(plot) and plot.bushes <= room(db, id, day)
}

// What's left of the day's capacity after the other plots' turns.
pub spec fn room(db: State, id: Str, day: Date) -> Int {
  held = if db.turns.row(id) is some(turn) and turn.day == day { turn.bushes } else { 0 }
  db.capacity_on(day) - (db.loads.row(day) else 0) + held
}

// Whether the plot's calendar has each day that it can reserve, and marks no other as open.
pub spec fn are_offered(db: State, page: PlotPage) -> Bool {
  Schedule { today, last_picked, .. } = page.plot.schedule
  are_right(db, page.plot.id, last_picked, today, page.offers)
    and is_calendar(db, page.plot.id, last_picked, today, page.offers)
}

pub spec fn are_right(db: State, id: Str, picked: Date, today: Date, offers: [Offer]) -> Bool {
  are_true = every it in offers {
    (it.verdict == :open) == is_open(db, id, picked, today, it.day)
      and (it.verdict == :open_late) == is_open_late(db, id, picked, today, it.day)
      and it.room == max(0, room(db, id, it.day))
  }

  are_true and every day: Date {
    if can_have(db, id, picked, today, day) {
      any it in offers { it.day == day }
    }
  }
}

// Whether the calendar has each day from the plot's first to its last, and says what's so of each.
pub spec fn is_calendar(db: State, id: Str, picked: Date, today: Date, offers: [Offer]) -> Bool {
  first = max(db.terms.min_days, time.days_between(picked, today) + 1)
  offers.size == max(0, days_to_last(db, id, picked, today) - first + 1) and every i, it in offers {
    time.days_between(picked, it.day) == first + i
      and it.verdict == verdict(db, id, picked, today, it.day)
      and it.room == max(0, room(db, id, it.day))
      and it.note == db.special_days.row(it.day)?.reason
  }
}

// How many days after the picking the calendar ends.
pub spec fn days_to_last(db: State, id: Str, picked: Date, today: Date) -> Int {
  if has_room_in_range(db, id, picked, today) { return db.terms.max_days }
  max(db.terms.max_days, time.days_between(picked, today)) + 7
}

// This adds the reason that's given for a day that isn't open.
pub spec fn verdict(db: State, id: Str, picked: Date, today: Date, day: Date) -> Verdict {
  growth = time.days_between(picked, day)
  if not is_in_rounds(db, id) { return :paused }
  if not day.is_after(today) { return :past }
  if growth < db.terms.min_days { return :too_early }
  if growth > days_to_last(db, id, picked, today) { return :too_late }
  if db.capacity_on(day) == 0 { return :resting }
  if not fits(db, id, day) { return :full }
  if growth > db.terms.max_days { :open_late } else { :open }
}
