// A plot's status, as a badge and in sentences.
import time { Date }
import ../../share/days
import ../../share/schedule { Schedule, Status }
import ../../src/standing { DayOff, PlotPage }
import ./words

pub table status_title(status: Status) -> Str {
  :too_early   => "Too early"
  :overbooked  => "Day overbooked"
  :missed      => "Crew is behind"
  :overdue     => "Turning coarse"
  :unbooked    => "Needs a day"
  :due_today   => "Due today"
  :booked_late => "Booked late"
  :booked      => "Booked"
  :paused      => "Paused"
}

table tone(status: Status) -> Literal {
  :too_early or :overdue                 => "danger"
  :overbooked or :missed or :booked_late => "warning"
  :due_today or :booked                  => "success"
  :unbooked or :paused                   => "neutral"
}

pub view StatusBadge(status: Status) {
  <span class="badge {tone(status)}">{status_title(status)}</span>
}

pub view StatusNotice(page: PlotPage) {
  live notice = notice_of(page)

  <div class="notice tone-{tone(page.plot.status)}" role="status">
    <strong>{@notice.headline}</strong>
    for i, line in @notice.lines key i { <p>{line}</p> }
  </div>
}

// `flagged` is the headline's day, if that's too early, overbooked or a day off.
data Notice { headline: Text, lines: List<Text>, flagged: Date? = none }

// All that a farmer is told, in the order that she reads it.
fn notice_of(page: PlotPage) -> Notice {
  schedule = page.plot.schedule
  var notice = opening(page)

  // If both of the plot's days are overbooked, the opening only named the first.
  if page.plot.status is :overbooked and page.plot.overbooked.get(1) is some(day) {
    match day_off(page, day) {
      some(off) => notice.lines += day_off_lines(off)
      none => notice.lines[notice.lines.size - 1] += " {days.label(day)} is overbooked too."
    }
  }

  // A flag mustn't hide a turn that the crew owes on another day.
  if notice.flagged is some(flagged) and schedule.owed is some(day) and day != flagged {
    notice.lines.push("{waiting(schedule.today, day)}.")
    if day_off(page, day) is some(off) { notice.lines += day_off_lines(off) }
  }

  if schedule.not_ready_until() is some(day) {
    notice.lines.push("The crew owes this plot a turn, but it's not ready until {days.label(day)}.")
  }

  notice
}

// The headline that the plot's status calls for, and the lines that explain it.
fn opening(page: PlotPage) -> Notice {
  schedule = page.plot.schedule
  last_day = days.label(schedule.range.last)
  match page.plot.status {
    :too_early => too_early(schedule, day_of(schedule.too_early_turn()))
    :overbooked => {
      day = page.plot.overbooked[0]
      if day_off(page, day) is some(off) { closed(off) } else { overbooked(day) }
    }
    :missed | :due_today => Notice {
      headline: waiting(schedule.today, day_of(schedule.due)),
      lines: [while_due(schedule)],
    }
    :overdue => Notice {
      headline: "The leaf is turning coarse",
      lines: ["It should have been picked by {last_day}, and no day is reserved."],
    }
    :unbooked => Notice {
      headline: "No day is reserved yet",
      lines: ["The plot should be picked by {last_day}."],
    }
    :booked | :booked_late =>
      booked(schedule, day_of(schedule.upcoming), is_late: page.plot.status is :booked_late)
    :paused => Notice {
      headline: "This plot is paused",
      lines: ["It's out of the rounds until the clerk resumes it."],
    }
  }
}

fn day_of(turn: Date?) -> Date {
  turn else panic("a plot has the turn that its status is about")
}

fn too_early(schedule: Schedule, day: Date) -> Notice {
  (picked, ready) = (days.label(schedule.last_picked), days.label(schedule.range.first))
  Notice {
    headline: "{days.long_label(day)} is now too early",
    lines: ["The plot was picked on {picked}, so its shoots need until {ready}."],
    flagged: day,
  }
}

fn closed(off: DayOff) -> Notice {
  Notice {
    headline: not_working(off),
    lines: reason(off) + ["The turn isn't cancelled, but don't expect the crew that day."],
    flagged: off.day,
  }
}

fn overbooked(day: Date) -> Notice {
  Notice {
    headline: "The crew is overbooked on {days.long_label(day)}",
    lines: [
      "More bushes are booked than it can pick. The turn stands, but another day would be safer.",
    ],
    flagged: day,
  }
}

fn booked(schedule: Schedule, day: Date, is_late: Bool) -> Notice {
  growth = words.growth_by(schedule, day)
  detail: Text = if is_late {
    "That's {growth}, so some of the leaf may be coarse."
  } else {
    "That's {words.from_today(schedule.today, day)}, {growth}."
  }

  Notice { headline: "The crew comes on {days.long_label(day)}", lines: [detail] }
}

fn waiting(today: Date, day: Date) -> Text {
  if day == today {
    "The plot's turn is today"
  } else {
    "The turn on {days.long_label(day)} is still waiting"
  }
}

fn while_due(schedule: Schedule) -> Text {
  in_case: Text = match schedule.upcoming {
    some(day) => "{days.label(day)} is reserved as well."
    none => "Another day can be reserved as well."
  }

  "It stays on the crew's sheet until it's picked. {in_case}"
}

fn day_off(page: PlotPage, day: Date) -> DayOff? { page.days_off.first_where(it => it.day == day) }

// For a day off that isn't the headline's.
fn day_off_lines(off: DayOff) -> List<Text> { ["{not_working(off)}."] + reason(off) }

fn not_working(off: DayOff) -> Text { "The crew isn't working on {days.long_label(off.day)}" }

fn reason(off: DayOff) -> List<Text> {
  if off.reason is some(text) { [text] } else { [] }
}
