// The clerk's first screen: how full the coming days are, and which plots need a call.
import icons { Icon }
import ../../share/days
import ../../share/schedule { Status }
import ../../src/account
import ../../src/crew
import ../../src/standing { Summary }
import ./layout { Shell }
import ./outlook { Outlook }
import ./plot_line { PlotLine }
import ./status { StatusBadge }

view OfficeScreen() at "/office" in Shell {
  live me = await Server.account.me()
  live all = await Server.standing.all()
  live loads = await Server.crew.outlook()
  live pressing =
    @all.filter(needs_attention).sorted_by(plot => (Int(plot.status), plot.schedule.last_picked))

  <title>"The office"</title>
  <header>
    <hgroup>
      <h1>"The office"</h1>
      if @all.first() is some(plot) { <p>{days.long_label(plot.schedule.today)}</p> }
    </hgroup>
    if @me.may_manage and not @all.is_empty() {
      <a class="button" href="/office/catch-up">"Catch up"</a>
    }
  </header>
  if @all.is_empty() {
    <FirstSteps/>
  } else {
    <dl class="stats">
      <Count
        label="Due today"
        count={@all.count(plot => plot.schedule.due == plot.schedule.today)}
      />
      <Count label="Too early" count={count_of(@all, :too_early)} is_bad={true}/>
      <Count label="Crew is behind" count={@all.count(is_missed)} is_bad={true}/>
      <Count label="Turning coarse" count={@all.count(is_turning_coarse)} is_bad={true}/>
    </dl>
    <Outlook loads={@loads}/>
    <section aria-label="Needs attention">
      <h2>"Needs attention"</h2>
      if @pressing.is_empty() {
        <p class="muted">"Every plot that's ready has a good turn."</p>
      }
      <ul class="list">
        for plot in @pressing {
          <PlotLine plot={plot} note={reason(plot)}><StatusBadge status={plot.status}/></PlotLine>
        }
      </ul>
    </section>
  }
}

fn needs_attention(plot: Summary) -> Bool {
  match plot.status {
    :too_early | :overbooked | :missed | :overdue => true
    :unbooked => plot.schedule.is_time_to_book()
    :due_today | :booked_late | :booked | :paused => false
  }
}

fn is_missed(plot: Summary) -> Bool { plot.schedule.due is some(day) and day < plot.schedule.today }

// This ignores the plot's turn, or a late day would hide it.
fn is_turning_coarse(plot: Summary) -> Bool {
  plot.status is not :paused and plot.schedule.range.timing(plot.schedule.today) is :late
}

fn count_of(plots: [Summary], status: Status) -> Int { plots.count(plot => plot.status == status) }

fn reason(plot: Summary) -> Text {
  schedule = plot.schedule
  turn = schedule.unsettled.map(days.label) else ""
  not_ready =
    schedule.not_ready_until().map(day => ". It's not ready until {days.label(day)}") else ""
  match plot.status {
    :too_early => "Booked for {turn}, but not ready until {days.label(schedule.range.first)}"
    :overbooked => {
      booked = plot.overbooked.map(days.label).join(" and ")
      verb = if plot.overbooked.size == 1 { "has" } else { "have" }
      "Booked for {booked}, which {verb} more than the crew can pick{not_ready}"
    }
    :missed => "Was due {schedule.due.map(days.label) else ""}{not_ready}"
    :overdue => "Should have been picked by {days.label(schedule.range.last)}"
    :unbooked if schedule.today < schedule.range.first => "Ready from {days.label(schedule.range.first)}. Should be picked by {days.label(schedule.range.last)}"
    else => "Should be picked by {days.label(schedule.range.last)}"
  }
}

view Count(label: Str, count: Int, is_bad: Bool = false) {
  <div>
    <dt>{label}</dt>
    <dd class.danger={is_bad and count > 0}>{count.with_noun("plot", "plots")}</dd>
  </div>
}

view FirstSteps() {
  <div class="card stack">
    <h2><Icon name={icons.sprout}/>"Start the book"</h2>
    <ol>
      <li><a href="/settings">"Set the round and the crew's capacity."</a></li>
      <li><a href="/people">"Invite the crew leader and the farmers."</a></li>
      <li><a href="/plots">"Register each plot, with the day that it was last picked."</a></li>
    </ol>
  </div>
}
