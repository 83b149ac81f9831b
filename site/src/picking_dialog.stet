// Recording a picking, and removing one that was a mistake.
import calls
import time { Date }
import widgets/dialog
import widgets/toasts
import ../../share/days
import ../../share/schedule { Schedule }
import ../../src/pickings { Kilos, Recorded }
import ../../src/standing { Summary }
import ./layout { Field }

// `day` is the one that the form starts with.
pub view PickingDialog(plot: Summary, day: Date, on.close) {
  var chosen: Date? = day

  fn record(kilos: Kilos?) {
    picked = @chosen else return
    await Server.pickings.record(plot.id, picked, kilos)
    toasts.show("{plot.details.name} was picked on {days.label(picked)}.", kind: :success)
    await on.close()
  }

  <dialog.Dialog aria-label="Record a picking" on.close={on.close()}>
    <form data-never-store="" on.submit={await record(form)}>
      <hgroup>
        <h2>"Record a picking"</h2>
        <p>"{plot.details.name} · {plot.details.farmer}"</p>
      </hgroup>
      <div class="field-pair">
        <Field
          label="Picked on"
          name="day"
          type="date"
          max="{plot.schedule.today}"
          value={edit @chosen}
          required
        />
        <Field
          label="Kilos, if weighed"
          name="kilos"
          inputmode="decimal"
          autocomplete="off"
          autofocus
        />
      </div>
      if @chosen is some(picked) and warning(plot.schedule, picked) is some(text) {
        <p class="alert warning" role="status">{text}</p>
      }
      <footer>
        <button type="button" on.click={on.close()}>"Back"</button>
        <button class="primary">"Record"</button>
      </footer>
    </form>
  </dialog.Dialog>
}

// What the crew leader may not expect of a picking on that day. None of it is a reason to refuse.
fn warning(schedule: Schedule, picked: Date) -> Text? {
  if picked < schedule.last_picked {
    return "A later picking is recorded, on {days.label(schedule.last_picked)}, so the range won't change."
  }

  turn = try schedule.unsettled
  min_days = time.days_between(schedule.last_picked, schedule.range.first)
  if not (0 < time.days_between(picked, turn) < min_days) { return none }
  "This makes the turn on {days.label(turn)} too early. It will be flagged for the farmer to move."
}

pub view RemovePickingButton(plot: Summary, day: Date, kilos: Kilos?, ...button) {
  live decision = calls.deciding_on(Recorded { plot_id: plot.id, day, kilos })

  fn remove() {
    is_sure = await dialog.confirm(
      "Remove {plot.details.name}'s picking on {days.label(day)}?",
      detail: "Do this only if it was recorded by mistake.",
      accept: "Remove",
      decline: "Keep it",
      is_destructive: true,
    )

    if is_sure { await Server.pickings.remove(@decision.seen) }
  }

  <button on.click={await remove()} ...>"Remove"</button>
}
