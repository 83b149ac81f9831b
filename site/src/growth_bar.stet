// A drawing of one round: the shoots regrow, are ready, and turn coarse. Today and the plot's turn
// are marked on it.
import time { Date }
import ../../share/days
import ../../share/schedule { Schedule }

// The bar goes on for this many days past the last thing that it marks.
const margin = 2

pub view GrowthBar(schedule: Schedule) {
  live turn = schedule.latest_turn()
  live end = max(schedule.range.last, max(schedule.today, @turn else schedule.today))
  live scale = Scale { start: schedule.last_picked, end: days.after(@end, margin) }
  live ready_from = @scale.percent_before(schedule.range.first)
  live coarse_from = @scale.percent_before(days.after(schedule.range.last, 1))

  <figure class="growth">
    <div class="growth-bar" aria-hidden="true">
      <span class="band regrowing" style.width="{@ready_from}%"></span>
      <span class="band ready" style.width="{@coarse_from - @ready_from}%"></span>
      <span class="band coarse"></span>
      <span class="mark today" style.left="{@scale.percent_at(schedule.today)}%">"Today"</span>
      if @turn is some(day) {
        <span class="mark turn" style.left="{@scale.percent_at(day)}%">"Turn"</span>
      }
    </div>
    <dl>
      <div class="regrowing"><dt>"Last picked"</dt><dd>{days.label(schedule.last_picked)}</dd></div>
      <div class="ready"><dt>"Ready from"</dt><dd>{days.label(schedule.range.first)}</dd></div>
      <div class="coarse"><dt>"Coarse after"</dt><dd>{days.label(schedule.range.last)}</dd></div>
    </dl>
  </figure>
}

// Each day from `start` to `end` gets an equal share of the bar.
data Scale { start: Date, end: Date }

fn Scale.percent_before(self, day: Date) -> F64 {
  100.0 * F64(time.days_between(@start, day)) / F64(time.days_between(@start, @end) + 1)
}

// The middle of that day's share.
fn Scale.percent_at(self, day: Date) -> F64 {
  (@percent_before(day) + @percent_before(days.after(day, 1))) / 2.0
}
