// Where a plot stands, and the days that can be reserved for it.
import calls
import time { Date }
import widgets/dialog
import widgets/toasts
import ../../share/days
import ../../src/booking { Verdict }
import ../../src/standing { Offer, PlotPage }
import ../../src/turns
import ./growth_bar { GrowthBar }
import ./status { StatusNotice }
import ./words

pub view TurnPanel(page: PlotPage) {
  live name = page.plot.details.name
  live schedule = page.plot.schedule
  live is_paused = page.plot.status is :paused
  live decision = calls.deciding_on(page.held)

  fn reserve(day: Date) {
    verb = if @schedule.upcoming is none { "Reserve" } else { "Move" }
    question = reserve_question(@name, @schedule.upcoming, day)
    detail = "That's {words.growth_by(@schedule, day)}."
    if not await dialog.confirm(question, detail: detail, accept: verb, decline: "Back") { return }
    await Server.turns.reserve(@decision.seen, day)
    toasts.show("{days.label(day)} is reserved for {@name}.", kind: :success)
  }

  fn cancel(day: Date) {
    is_sure = await dialog.confirm(
      "Cancel {@name}'s turn on {days.long_label(day)}?",
      detail: "The crew won't come for it.",
      accept: "Cancel the turn",
      decline: "Keep it",
      is_destructive: true,
    )

    if is_sure { await Server.turns.cancel(@decision.seen, day) }
  }

  <div class="turn-panel">
    <div class="stack">
      <StatusNotice page={page}/>
      if page.moved_from is some(day) {
        <p class="alert moved">"The clerk moved this turn from {days.label(day)}."</p>
      }
      if not @is_paused { <GrowthBar schedule={@schedule}/> }
    </div>
    if page.may_book and not @is_paused {
      <div class="stack">
        <DayPicker page={page} on.pick={await reserve(value)}/>
        <div class="row turn-actions">
          for day in [@schedule.due, @schedule.upcoming].filter_map(turn => turn) key day {
            <button class="small" on.click={await cancel(day)}>"Cancel {days.label(day)}"</button>
          }
          if page.booked_by is some(booker) { <small class="muted">"Reserved by {booker}"</small> }
        </div>
      </div>
    }
  </div>
}

fn reserve_question(plot_name: Str, upcoming: Date?, day: Date) -> Text {
  match upcoming {
    some(held) => "Move {plot_name} from {days.label(held)} to {days.label(day)}?"
    none => "Reserve {days.long_label(day)} for {plot_name}?"
  }
}

view DayPicker(page: PlotPage, on.pick: Date) {
  live upcoming = page.plot.schedule.upcoming
  live bushes = page.plot.details.bushes

  <div class="day-picker">
    <h3>
      if @upcoming is none { "Reserve a day" } else { "Move to another day" }
    </h3>
    if not page.offers.any(offer => offer.verdict is :open | :open_late) {
      <p class="muted">
        "None of these days has room for {words.bush_count(@bushes)}. The clerk can add to the crew's capacity, or register the plot in parts."
      </p>
    } else if page.offers.any(offer => offer.verdict is :open_late) {
      <p class="muted">"No day in the plot's range is left, so later ones are open."</p>
    } else {
      <p class="muted">"Each day shows how many bushes the crew has room for."</p>
    }
    <ul class="days">
      for offer in page.offers {
        <li>
          <DayButton
            offer={offer}
            is_held={@upcoming == offer.day}
            on.click={await on.pick(offer.day)}
          />
        </li>
      }
    </ul>
    for offer in page.offers {
      if offer.note is some(note) {
        <small class="muted">"{days.label(offer.day)}: {note}"</small>
      }
    }
  </div>
}

view DayButton(offer: Offer, is_held: Bool, ...button) {
  live state = if is_held { "Reserved" } else { verdict_title(offer.verdict) }
  live is_open = offer.verdict is :open | :open_late

  <button
    class="plain day day-{offer.verdict.name}"
    class.day-held={is_held}
    aria-label="{days.label(offer.day)}, {@state}"
    disabled={is_held or not @is_open}
    ...
  >
    <span class="day-name">{days.weekday(offer.day).short_title()}</span>
    <span class="day-date">"{offer.day.day} {days.short_month(offer.day)}"</span>
    <span class="day-state">{@state}</span>
    if not is_held and offer.verdict is not :resting {
      <small>"{offer.room.with_commas()} left"</small>
    }
  </button>
}

table verdict_title(verdict: Verdict) -> Str {
  :open                                       => "Open"
  :open_late                                  => "Late"
  :full                                       => "No room"
  :resting                                    => "Day off"
  :paused or :past or :too_early or :too_late => "Closed"
}
