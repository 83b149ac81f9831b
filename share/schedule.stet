// Where one plot stands today: its range, and the turns that are still to be picked.
import time { Date }
import ./days
import ./rounds { Range, RoundDays, Terms }

// A turn is settled once its day has passed, or has come and the plot has reserved another beside
// it. `min_days` is how long shoots took to regrow by the range at that moment.
pub data SettledTurn { day: Date, min_days: RoundDays }

pub data Schedule {
  today: Date,
  last_picked: Date,
  range: Range,
  owed: Date?,       // the latest settled turn that the crew still owes
  unsettled: Date?,  // a turn that's still waiting, today or later, and goes by the current range
  due: Date?,        // the latest of those two whose day has come
  upcoming: Date?,   // the one future turn
}

// `turn` is the day that the plot last reserved. Once that has passed, it's among `settled` too.
// Pickings never change either, so it's here that a turn is found to be complete.
pub fn work_out(
  terms: Terms,
  today: Date,
  last_picked: Date,
  turn: Date?,
  settled: [SettledTurn],
) -> Schedule {
  // A picking never takes away a future turn, or adds one.
  claim result.upcoming == if turn is some(day) and day.is_after(today) { turn } else { none }

  // A turn that's still to be picked is flagged exactly when it comes before the shoots have
  // regrown.
  claim if turn is some(day) and not day.is_before(today) and day.is_after(last_picked) {
    (result.too_early_turn() == day) == (time.days_between(last_picked, day) < terms.min_days)
  }

  // The crew is never sent to shoots that haven't regrown without being told so.
  claim if result.due is some(day) and time.days_between(last_picked, today) < terms.min_days {
    result.too_early_turn() == day or result.not_ready_until() == result.range.first
  }

  // Nobody is told that a plot isn't ready unless the crew owes it a turn, and it isn't.
  claim (result.not_ready_until() is not none)
    == (result.owed is not none and time.days_between(last_picked, today) < terms.min_days)

  // A missed turn that wasn't too early isn't forgotten, however long ago it was, and no other is
  // owed. Neither depends on `terms`.
  claim every it in settled {
    if time.days_between(last_picked, it.day) >= it.min_days {
      result.owed is some(day) and day >= it.day
    }
  }

  claim if result.owed is some(day) {
    any it in settled {
      it.day == day and time.days_between(last_picked, day) >= it.min_days
    }
  }

  claim result.due == if turn == today and today.is_after(last_picked) { turn } else { result.owed }

  // The crew still owes a turn unless the plot has been picked since, or it came too early to pick.
  owed = settled
    .filter(it => time.days_between(last_picked, it.day) >= it.min_days)
    .map(it => it.day)
    .max()

  range = terms.range_after(last_picked)
  var schedule = Schedule {
    today,
    last_picked,
    range,
    owed,
    unsettled: none,
    due: owed,
    upcoming: none,
  }

  day = turn else return schedule
  if day.is_after(today) {
    (schedule.unsettled, schedule.upcoming) = (day, day)
  } else if day == today and day.is_after(last_picked) {
    (schedule.unsettled, schedule.due) = (day, day)
  }

  schedule
}

pub fn Schedule.latest_turn(self) -> Date? {
  if @upcoming is none { @due } else { @upcoming }
}

// The days, from today on, on which the plot has a turn waiting. A missed turn isn't among them.
pub fn Schedule.waiting_days(self) -> List<Date> {
  var found = List<Date>()
  if @due == @today { found.push(@today) }
  if @upcoming is some(day) { found.push(day) }
  found
}

// The unsettled turn, if it falls before the shoots have regrown.
pub fn Schedule.too_early_turn(self) -> Date? {
  day = try @unsettled
  if @range.timing(day) is :too_early { day } else { none }
}

// The day when the shoots will have regrown, if the crew owes a turn and they haven't yet.
pub fn Schedule.not_ready_until(self) -> Date? {
  if @owed is not none and @range.timing(@today) is :too_early { @range.first } else { none }
}

// A plot with no turn needs attention this long before its range, while its first day can be
// reserved.
const days_of_notice = 2

pub fn Schedule.is_time_to_book(self) -> Bool { days.after(@today, days_of_notice) >= @range.first }

// The most pressing thing to say about a plot. The cases go from most pressing to least.
pub type Status =
  | too_early
  | overbooked
  | missed
  | overdue
  | unbooked
  | due_today
  | booked_late
  | booked
  | paused

// `is_overbooked` says that a day on which it has a turn waiting now holds more than the crew can
// pick.
pub fn Schedule.status(self, is_overbooked: Bool) -> Status {
  // No other news ever hides the flag.
  claim (result == :too_early) == (@too_early_turn() is not none)

  // A farmer's notice names these turns.
  claim if result is :missed | :due_today { @due is not none }
  claim if result is :booked | :booked_late { @upcoming is not none }

  if @too_early_turn() is not none { return :too_early }
  if is_overbooked { return :overbooked }
  if @due is some(day) {
    return if day == @today { :due_today } else { :missed }
  }

  if @upcoming is some(day) {
    return if @range.timing(day) is :late { :booked_late } else { :booked }
  }

  if @range.timing(@today) is :late { :overdue } else { :unbooked }
}
