// The cooperative's terms, and the range of days that they give a plot after each picking.
import json { Json }
import time { Date }
import ./days { Weekday }

pub type RoundDays = Int where 1 <= it <= 90, "Enter a number of days from 1 to 90."
pub type Bushes = Int where 1 <= it <= 1_000_000, "Enter a number from 1 to 1,000,000."
pub type RestDays = List<Weekday> where it.size < 7, "The crew has to work on at least one day."

// What the clerk sets. Shoots have regrown `min_days` after a picking, and are coarse once
// `max_days` have passed.
pub data Terms {
  min_days: RoundDays = 7,
  max_days: RoundDays = 14,
  daily_bushes: Bushes = 6_000,
  rest_days: RestDays = [],
} where min_days <= max_days, "Shoots can't turn coarse before they've regrown."

// Everyone may read all of the terms, and the clerk may set all of them.
pub Terms is Json

pub fn Terms.usual_capacity(self, day: Date) -> Int {
  if @rest_days.has(days.weekday(day)) { 0 } else { @daily_bushes }
}

// The days on which a plot is fit to pick, including both ends.
pub data Range { first: Date, last: Date }

pub fn Terms.range_after(self, picked: Date) -> Range {
  claim time.days_between(picked, result.first) == @min_days
  claim time.days_between(picked, result.last) == @max_days

  Range { first: days.after(picked, @min_days), last: days.after(picked, @max_days) }
}

pub type Timing = too_early | in_range | late

// Unlike `<`, `is_before` and `is_after` tell a proof how the days between two dates add up.
pub fn Range.timing(self, day: Date) -> Timing {
  if day.is_before(@first) { :too_early } else if day.is_after(@last) { :late } else { :in_range }
}
