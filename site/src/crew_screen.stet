// The crew leader's sheet for one day: what's to be picked, and what has been.
import icons { Icon }
import time { Date }
import ../../share/days
import ../../src/crew { Picked, Sheet }
import ../../src/standing { Summary }
import ./layout { Shell }
import ./outlook { Outlook }
import ./picking_dialog { PickingDialog, RemovePickingButton }
import ./plot_line { PlotLine }
import ./status { StatusBadge }
import ./words

view CrewScreen(day: Date? = none) at "/crew" in Shell {
  live sheet = await Server.crew.sheet(day)
  live loads = await Server.crew.outlook()
  var recording: Summary? = none

  <title>"The crew's sheet"</title>
  <header>
    <hgroup>
      <h1>{days.long_label(@sheet.day)}</h1>
      <p>"Crew's sheet · {words.from_today(@sheet.today, @sheet.day)}"</p>
    </hgroup>
    <DayLinks day={@sheet.day} today={@sheet.today}/>
  </header>
  <Totals sheet={@sheet}/>
  if not @sheet.behind.is_empty() {
    <section aria-label="Behind">
      <h2>"Behind"</h2>
      <ul class="list">
        for plot in @sheet.behind {
          <Stop plot={plot} sheet={@sheet} on.record={@recording = plot}/>
        }
      </ul>
    </section>
  }
  <section aria-label="To pick">
    <h2>"To pick"</h2>
    if @sheet.to_pick.is_empty() { <p class="muted">"No turns are waiting on this day."</p> }
    <ul class="list">
      for plot in @sheet.to_pick {
        <Stop plot={plot} sheet={@sheet} on.record={@recording = plot}/>
      }
    </ul>
  </section>
  if @sheet.day <= @sheet.today { <PickedList picked={@sheet.picked} day={@sheet.day}/> }
  <Outlook loads={@loads}/>
  if @recording is some(plot) {
    <Recording plot={plot} day={@sheet.day} on.close={@recording = none}/>
  }
}

// The plot may change while its form is open, or leave the sheet, so it's followed by itself.
view Recording(plot: Summary, day: Date, on.close) {
  live latest = Server.standing.of_plot(plot.id)

  <PickingDialog plot={@latest?.plot else plot} day={day} on.close={on.close()}/>
}

view DayLinks(day: Date, today: Date) {
  <nav class="row" aria-label="Days">
    if day.plus_days(-1) is some(before) {
      <a class="button icon" href="/crew?day={before}" aria-label="Day before">
        <Icon name={icons.chevron_left}/>
      </a>
    }
    <a class="button" href="/crew" aria-current={if day == today { "date" }}>
      "Today"
    </a>
    if day.plus_days(1) is some(after) {
      <a class="button icon" href="/crew?day={after}" aria-label="Day after">
        <Icon name={icons.chevron_right}/>
      </a>
    }
  </nav>
}

view Totals(sheet: Sheet) {
  live to_pick = sheet.to_pick.sum(plot => plot.details.bushes)
  live behind = sheet.behind.sum(plot => plot.details.bushes)
  live weights = sheet.picked.filter_map(picked => picked.kilos)

  <dl class="stats">
    <div>
      <dt>"Bushes to pick"</dt>
      <dd>{@to_pick.with_commas()}</dd>
      if @behind > 0 {
        <dd class="warning">"and {@behind.with_commas()} behind"</dd>
      }
    </div>
    if sheet.day <= sheet.today {
      <div>
        <dt>"Picked"</dt>
        <dd>{sheet.picked.sum(picked => picked.plot.details.bushes).with_commas()}</dd>
        if not @weights.is_empty() { <dd>"{words.total_weight(@weights)} weighed"</dd> }
      </div>
    }
    if sheet.day >= sheet.today {
      <div>
        <dt>"Capacity"</dt>
        <dd>{sheet.capacity.with_commas()}</dd>
        if sheet.excess > 0 {
          <dd class="danger">"Overbooked by {sheet.excess.with_commas()}"</dd>
        }
        if sheet.note is some(note) { <dd>{note}</dd> }
      </div>
    }
  </dl>
}

view Stop(plot: Summary, sheet: Sheet, on.record) {
  live is_too_early = plot.schedule.too_early_turn() == sheet.day
  live is_not_ready = sheet.day <= sheet.today and plot.schedule.not_ready_until() is not none

  <PlotLine plot={plot} note={stop_note(plot, sheet.day)} shows_directions={true}>
    if @is_too_early {
      <StatusBadge status={:too_early}/>
    } else if @is_not_ready {
      <span class="badge warning">"Not ready"</span>
    }
    if sheet.day <= sheet.today {
      <button
        class.primary={not @is_too_early and not @is_not_ready}
        aria-label="Record {words.plot_of_farmer(plot.details)}"
        on.click={on.record()}
      >
        "Record"
      </button>
    }
  </PlotLine>
}

fn stop_note(plot: Summary, day: Date) -> Text {
  schedule = plot.schedule
  growth = time.days_between(schedule.last_picked, day).with_noun("day's", "days'")
  var parts: List<Text> = ["{growth} growth"]
  if day <= schedule.today {
    if schedule.due is some(due) and due != day { parts.push("was due {days.label(due)}") }
    if schedule.not_ready_until() is some(ready) {
      parts.push("not ready until {days.label(ready)}")
    }

    if schedule.upcoming is some(next) { parts.push("also booked for {days.label(next)}") }
  }

  parts.join(", ")
}

view PickedList(picked: List<Picked>, day: Date) {
  <section aria-label="Picked">
    <h2>"Picked"</h2>
    <ul class="list">
      for entry in picked key entry.plot.id {
        <PlotLine plot={entry.plot} note={entry.kilos.map(words.weight) else ""}>
          if entry.may_remove {
            <RemovePickingButton
              plot={entry.plot}
              day={day}
              kilos={entry.kilos}
              class="ghost"
              aria-label="Remove {words.plot_of_farmer(entry.plot.details)}"
            />
          }
        </PlotLine>
      }
    </ul>
    <p class="muted">
      "To record a plot that had no turn, find it in " <a href="/plots">"the register"</a> "."
    </p>
  </section>
}
