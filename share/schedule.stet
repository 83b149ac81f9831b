// Where one plot stands today: its range, and the turns that are still to be picked.
import time { Date }
import ./rounds { Range, Terms }

// `due` is a turn whose day has come without a picking, and `upcoming` is the one future turn.
pub data Schedule { today: Date, last_picked: Date, range: Range, due: Date?, upcoming: Date? }

// `turn` is the day that the plot last reserved. `earlier_turn` is one whose day had already come
// by then. Pickings never change either, so it's here that a turn is found to be complete.
pub fn work_out(
  terms: Terms,
  today: Date,
  last_picked: Date,
  turn: Date?,
  earlier_turn: Date?,
) -> Schedule {
  // A picking never takes away a future turn, or adds one.
  claim result.upcoming == if turn is some(day) and day.is_after(today) { turn } else { none }

  // A turn that's still to be picked is flagged exactly when it comes before the shoots have
  // regrown.
  claim if turn is some(day) and not day.is_before(today) and day.is_after(last_picked) {
    (result.too_early_turn() == day) == (time.days_between(last_picked, day) < terms.min_days)
  }

  // The crew is never sent to shoots that haven't regrown without a flag.
  claim if result.due is some(day) and time.days_between(last_picked, day) < terms.min_days {
    result.too_early_turn() == day
  }

  // A good turn that the crew has missed isn't forgotten, however long ago it was.
  claim if turn is some(day)
      and not day.is_after(today)
      and time.days_between(last_picked, day) >= terms.min_days {
    result.due == day
  }

  range = terms.range_after(last_picked)
  var schedule = Schedule { today, last_picked, range, due: none, upcoming: none }

  // The crew still owes a turn unless the plot has been picked since, or it came too early to pick.
  if earlier_turn is some(day) and not day.is_before(range.first) { schedule.due = day }
  if turn is some(day) {
    if day.is_after(today) {
      schedule.upcoming = day
    } else if not day.is_before(range.first) or (day == today and day.is_after(last_picked)) {
      schedule.due = day
    }
  }

  schedule
}

pub fn Schedule.latest_turn(self) -> Date? {
  if @upcoming is none { @due } else { @upcoming }
}

// The upcoming turn, or else today's.
pub fn Schedule.next_turn(self) -> Date? {
  if @upcoming is none and @due == @today { @due } else { @upcoming }
}

// The turn that falls before the shoots have regrown, if there is one.
pub fn Schedule.too_early_turn(self) -> Date? {
  day = try @next_turn()
  if @range.timing(day) is :too_early { day } else { none }
}

// The most pressing thing to say about a plot. The cases go from most pressing to least.
pub type Status =
  | too_early
  | overbooked
  | missed
  | overdue
  | unbooked
  | due_today
  | booked_late
  | booked
  | paused

// `is_overbooked` says that the day of `next_turn` now holds more than the crew can pick.
pub fn Schedule.status(self, is_overbooked: Bool) -> Status {
  // No other news ever hides the flag.
  claim (result == :too_early) == (@too_early_turn() is not none)

  if @too_early_turn() is not none { return :too_early }
  if is_overbooked { return :overbooked }
  if @due is some(day) {
    return if day == @today { :due_today } else { :missed }
  }

  if @upcoming is some(day) {
    return if @range.timing(day) is :late { :booked_late } else { :booked }
  }

  if @range.timing(@today) is :late { :overdue } else { :unbooked }
}
