// A plot's status, as a badge and in sentences.
import ../../share/days
import ../../share/schedule { Schedule, Status }
import ../../src/standing { Summary }
import ./words

pub table status_title(status: Status) -> Str {
  :too_early   => "Too early"
  :overbooked  => "Day overbooked"
  :missed      => "Crew is behind"
  :overdue     => "Turning coarse"
  :unbooked    => "Needs a day"
  :due_today   => "Due today"
  :booked_late => "Booked late"
  :booked      => "Booked"
  :paused      => "Paused"
}

table tone(status: Status) -> Literal {
  :too_early or :overdue                 => "danger"
  :overbooked or :missed or :booked_late => "warning"
  :due_today or :booked                  => "success"
  :unbooked or :paused                   => "neutral"
}

pub view StatusBadge(status: Status) {
  <span class="badge {tone(status)}">{status_title(status)}</span>
}

pub view StatusNotice(plot: Summary) {
  live notice = explain(plot)

  <div class="notice tone-{tone(plot.status)}" role="status">
    <strong>{@notice.headline}</strong>
    <p>{@notice.detail}</p>
    if plot.schedule.not_ready_until() is some(day) {
      <p>"The crew owes this plot a turn, but it's not ready until {days.label(day)}."</p>
    }
  </div>
}

pub data Notice { headline: Text, detail: Text }

pub fn explain(plot: Summary) -> Notice {
  schedule = plot.schedule
  Schedule { today, last_picked, range, due, .. } = schedule
  turn = schedule.unsettled else today
  (turn_name, last_day) = (days.long_label(turn), days.label(range.last))
  (headline, detail): (Text, Text) = match plot.status {
    :too_early => (
      "{turn_name} is now too early",
      "The plot was picked on {days.label(last_picked)}, so its shoots need until {days.label(range.first)}.",
    )
    :overbooked => {
      also = plot.overbooked.get(1).map(day => " {days.label(day)} is overbooked too.") else ""
      (
        "The crew is overbooked on {days.long_label(plot.overbooked[0])}",
        "More bushes are booked than it can pick. The turn stands, but another day would be safer.{also}",
      )
    }
    :missed =>
      ("The turn on {days.long_label(due else today)} is still waiting", while_due(schedule))
    :due_today => ("The plot's turn is today", while_due(schedule))
    :overdue => (
      "The leaf is turning coarse",
      "It should have been picked by {last_day}, and no day is reserved.",
    )
    :paused => ("This plot is paused", "It's out of the rounds until the clerk resumes it.")
    :unbooked => ("No day is reserved yet", "The plot should be picked by {last_day}.")
    :booked_late => (
      "The crew comes on {turn_name}",
      "That's {words.growth_by(schedule, turn)}, so some of the leaf may be coarse.",
    )
    :booked => (
      "The crew comes on {turn_name}",
      "That's {words.from_today(today, turn)}, {words.growth_by(schedule, turn)}.",
    )
  }

  Notice { headline, detail }
}

fn while_due(schedule: Schedule) -> Text {
  in_case: Text = match schedule.upcoming {
    some(day) => "{days.label(day)} is reserved as well."
    none => "Another day can be reserved as well."
  }

  "It stays on the crew's sheet until it's picked. {in_case}"
}
