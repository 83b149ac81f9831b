// Where one plot stands today: its range, and the turns that are still to be picked.
import time { Date }
import ./rounds { Range, Terms }

// `due` is a turn whose day has come without a picking, and `upcoming` is the one future turn.
pub data Schedule { today: Date, last_picked: Date, range: Range, due: Date?, upcoming: Date? }

// `turn` is the day that the plot last reserved. `earlier_turn` is one whose day had already come
// by then. Pickings never change either, so it's here that a turn is found to be complete.
pub fn work_out(
  terms: Terms,
  today: Date,
  last_picked: Date,
  turn: Date?,
  earlier_turn: Date?,
) -> Schedule {
  range = terms.range_after(last_picked)
  var schedule = Schedule { today, last_picked, range, due: none, upcoming: none }

  // The crew still owes a turn unless the plot has been picked since, or it came too early to pick.
  if earlier_turn is some(day) and day >= range.first { schedule.due = day }
  if turn is some(day) {
    if day > today {
      schedule.upcoming = day
    } else if day >= range.first or (day == today and day > last_picked) {
      schedule.due = day
    }
  }

  schedule
}

// The turn that falls before the shoots have regrown, if there is one.
pub fn Schedule.too_early_turn(self) -> Date? {
  day = try (if @upcoming is none { @due } else { @upcoming })
  if @range.timing(day) is :too_early { day } else { none }
}

pub fn Schedule.days_since_picking(self) -> Int { time.days_between(@last_picked, @today) }
