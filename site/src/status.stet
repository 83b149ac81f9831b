// A plot's status, as a badge and in sentences.
import time { Date }
import ../../share/days
import ../../share/schedule { Schedule, Status }
import ../../src/standing { DayOff, PlotPage }
import ./words

pub table status_title(status: Status) -> Str {
  :too_early   => "Too early"
  :overbooked  => "Day overbooked"
  :missed      => "Crew is behind"
  :overdue     => "Turning coarse"
  :unbooked    => "Needs a day"
  :due_today   => "Due today"
  :booked_late => "Booked late"
  :booked      => "Booked"
  :paused      => "Paused"
}

table tone(status: Status) -> Literal {
  :too_early or :overdue                 => "danger"
  :overbooked or :missed or :booked_late => "warning"
  :due_today or :booked                  => "success"
  :unbooked or :paused                   => "neutral"
}

pub view StatusBadge(status: Status) {
  <span class="badge {tone(status)}">{status_title(status)}</span>
}

pub view StatusNotice(page: PlotPage) {
  live notice = explain(page)

  <div class="notice tone-{tone(page.plot.status)}" role="status">
    <strong>{@notice.headline}</strong>
    for i, line in @notice.lines + other_turn(page) key i { <p>{line}</p> }
    if page.plot.schedule.not_ready_until() is some(day) {
      <p>"The crew owes this plot a turn, but it's not ready until {days.label(day)}."</p>
    }
  </div>
}

data Notice { headline: Text, lines: List<Text> }

fn explain(page: PlotPage) -> Notice {
  schedule = page.plot.schedule
  Schedule { today, last_picked, range, due, .. } = schedule
  turn = schedule.unsettled else today
  (turn_name, last_day) = (days.long_label(turn), days.label(range.last))
  (headline, detail): (Text, Text) = match page.plot.status {
    :too_early => (
      "{turn_name} is now too early",
      "The plot was picked on {days.label(last_picked)}, so its shoots need until {days.label(range.first)}.",
    )
    :overbooked => return explain_overbooked(page)
    :missed | :due_today => (waiting(today, due else today), while_due(schedule))
    :overdue => (
      "The leaf is turning coarse",
      "It should have been picked by {last_day}, and no day is reserved.",
    )
    :paused => ("This plot is paused", "It's out of the rounds until the clerk resumes it.")
    :unbooked => ("No day is reserved yet", "The plot should be picked by {last_day}.")
    :booked_late => (
      "The crew comes on {turn_name}",
      "That's {words.growth_by(schedule, turn)}, so some of the leaf may be coarse.",
    )
    :booked => (
      "The crew comes on {turn_name}",
      "That's {words.from_today(today, turn)}, {words.growth_by(schedule, turn)}.",
    )
  }

  Notice { headline, lines: [detail] }
}

fn explain_overbooked(page: PlotPage) -> Notice {
  (first, second) = (page.plot.overbooked[0], page.plot.overbooked.get(1))
  also: Text = if second is some(day) and day_off(page, day) is none {
    " {days.label(day)} is overbooked too."
  } else {
    ""
  }

  var notice = match day_off(page, first) {
    some(off) => Notice {
      headline: not_working(first),
      lines: reason(off) + ["The turn isn't cancelled, but don't expect the crew that day.{also}"],
    }
    none => Notice {
      headline: "The crew is overbooked on {days.long_label(first)}",
      lines: [
        "More bushes are booked than it can pick. The turn stands, but another day would be safer.{also}",
      ],
    }
  }

  if second is some(day) { notice.lines += if_day_off(page, day) }
  notice
}

// A flag takes the headline, so this tells of a turn that the crew owes on some other day.
fn other_turn(page: PlotPage) -> List<Text> {
  schedule = page.plot.schedule
  flagged = match page.plot.status {
    :too_early => schedule.unsettled
    :overbooked => page.plot.overbooked.first()
    else => return []
  }

  owed = schedule.owed else return []
  if flagged == owed { return [] }
  ["{waiting(schedule.today, owed)}."] + if_day_off(page, owed)
}

fn waiting(today: Date, day: Date) -> Text {
  if day == today {
    "The plot's turn is today"
  } else {
    "The turn on {days.long_label(day)} is still waiting"
  }
}

fn day_off(page: PlotPage, day: Date) -> DayOff? { page.days_off.first_where(it => it.day == day) }

// The lines for a day that isn't the headline's. There are none if the crew is working on it.
fn if_day_off(page: PlotPage, day: Date) -> List<Text> {
  off = day_off(page, day) else return []
  ["{not_working(day)}."] + reason(off)
}

fn not_working(day: Date) -> Text { "The crew isn't working on {days.long_label(day)}" }

fn reason(off: DayOff) -> List<Text> {
  if off.reason is some(text) { [text] } else { [] }
}

fn while_due(schedule: Schedule) -> Text {
  in_case: Text = match schedule.upcoming {
    some(day) => "{days.label(day)} is reserved as well."
    none => "Another day can be reserved as well."
  }

  "It stays on the crew's sheet until it's picked. {in_case}"
}
