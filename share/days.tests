// A day in March 2027. A scene starts on the 1st, a Monday, and 0 is the last day of February.
pub fn march(day: Int) -> Date { after(Date { year: 2027, month: 3, day: 1 }, day - 1) }

test "a new day begins at midnight in Kenya, which is 21:00 UTC" {
  nine_at_night = march(1).start_of_day() + 21h
  expect in_kenya(nine_at_night - 1ms) == march(1)
  expect in_kenya(nine_at_night) == march(2)
}

test "a day is named by its weekday, its number and its month" {
  expect label(march(1)) == "Mon 1 Mar"
  expect label(march(0)) == "Sun 28 Feb"
  expect long_label(march(306)) == "Friday 31 December"
}
