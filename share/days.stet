// Calendar days, as the cooperative counts and names them.
import time { Date }

// Kenya keeps East Africa Time all year round.
const ahead_of_utc = 3h

pub fn in_kenya(now: Moment) -> Date { time.date(now + ahead_of_utc) }

pub const end_of_calendar = Date { year: 9999, month: 12, day: 31 }

pub fn after(day: Date, count: Int) -> Date {
  day.plus_days(count) else panic("the calendar runs from the year 0 to 9999")
}

pub table Weekday | title: Str {
  monday          | "Monday"
  tuesday         | "Tuesday"
  wednesday       | "Wednesday"
  thursday        | "Thursday"
  friday          | "Friday"
  saturday        | "Saturday"
  sunday          | "Sunday"
}

pub fn weekday(day: Date) -> Weekday { Weekday.all[day.weekday() - 1] }

pub fn Weekday.short_title(self) -> Str { @title.first_bytes(3) }

pub fn short_month(day: Date) -> Str { time.month_names[day.month - 1].first_bytes(3) }

// As in "Mon 1 Mar". The server's refusals and the page both use this, so that they agree.
pub fn label(day: Date) -> Text { "{weekday(day).short_title()} {day.day} {short_month(day)}" }

// As in "Mon 1 Mar 2027".
pub fn label_with_year(day: Date) -> Text { "{label(day)} {day.year}" }

// As in "Monday 1 March".
pub fn long_label(day: Date) -> Text {
  "{weekday(day).title} {day.day} {time.month_names[day.month - 1]}"
}
