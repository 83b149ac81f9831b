// Where the clerk sets the range of days and the crew's capacity.
import calls
import editing { Draft }
import widgets/toasts
import ../../share/days { Weekday }
import ../../share/rounds { Terms }
import ../../src/special_days { Setting }
import ../../src/terms
import ./layout { Field, Shell }
import ./words

view SettingsScreen() at "/settings" in Shell {
  live current = await Server.terms.current()
  live coming = await Server.special_days.coming()

  <title>"Settings"</title>
  <header>
    <hgroup>
      <h1>"Settings"</h1>
      <p>"A change here never moves a turn. Any that no longer fit are flagged."</p>
    </hgroup>
  </header>
  <div class="columns settings">
    <TermsForm current={@current}/>
    <SpecialDays coming={@coming}/>
  </div>
}

view TermsForm(current: Terms) {
  var draft = Draft.of(current)

  <form
    class="card"
    edits={edit @draft}
    key={1}
    on.submit={
      await Server.terms.update(form)
      toasts.show("The settings have been saved.", kind: :success)
    }
  >
    <hgroup>
      <h2>"The round"</h2>
      <p>"Each plot can be booked between these two, counted from its last picking."</p>
    </hgroup>
    <div class="field-pair">
      <Field label="Days to regrow" inputmode="numeric" value={edit @draft.min_days} required/>
      <Field label="Days until coarse" inputmode="numeric" value={edit @draft.max_days} required/>
    </div>
    <h2>"The crew"</h2>
    <Field label="Bushes a day" inputmode="numeric" value={edit @draft.daily_bushes} required/>
    <fieldset class="rest-days">
      <legend>"Rest days"</legend>
      for weekday in Weekday.all {
        <label>
          <input type="checkbox" value={weekday} checked={edit @draft.rest_days}/>
          {weekday.title}
        </label>
      }
    </fieldset>
    <footer><button class="primary">"Save"</button></footer>
  </form>
}

view SpecialDays(coming: List<special_days.Listed>) {
  <div class="card stack">
    <hgroup>
      <h2>"Special days"</h2>
      <p>"For a holiday, a short crew or extra hands. Enter 0 bushes to close a day."</p>
    </hgroup>
    if coming.is_empty() {
      <p class="muted">"No special days are coming up."</p>
    } else {
      <ul class="list special-days">
        for special in coming { <SpecialDayRow special={special}/> }
      </ul>
    }
    <form
      on.submit={
        await Server.special_days.add(form)
        form.reset()
      }
    >
      <div class="field-pair">
        <Field label="Date" name="day" type="date" required/>
        <Field label="Bushes that day" name="capacity" inputmode="numeric" required/>
      </div>
      <Field label="Reason" name="reason" required autocomplete="off"/>
      <footer><button>"Add"</button></footer>
    </form>
  </div>
}

view SpecialDayRow(special: special_days.Listed) {
  live decision = calls.deciding_on(Setting {
    day: special.day,
    capacity: special.capacity,
    reason: special.reason,
  })

  live capacity: Text = if special.capacity == 0 {
    "No picking"
  } else {
    words.bush_count(special.capacity)
  }

  <li>
    <div>
      <strong>{days.label_with_year(special.day)}</strong>
      <small>"{@capacity} · {special.reason}"</small>
    </div>
    if special.excess > 0 {
      <span class="badge warning">"{special.excess.with_commas()} too many booked"</span>
    }
    <button
      class="ghost small"
      aria-label="Remove {days.label(special.day)}"
      on.click={await Server.special_days.remove(@decision.seen)}
    >
      "Remove"
    </button>
  </li>
}
