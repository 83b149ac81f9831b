// Where the clerk sets the range of days and the crew's capacity.
import editing { Draft }
import widgets/toasts
import ../../share/days { Weekday }
import ../../share/rounds { Terms }
import ../../src/terms
import ./layout { Field, Shell }

view SettingsScreen() at "/settings" in Shell {
  live current = await Server.terms.current()

  <title>"Settings"</title>
  <header>
    <hgroup>
      <h1>"Settings"</h1>
      <p>"A change here never moves a turn. Any that no longer fit are flagged."</p>
    </hgroup>
  </header>
  <TermsForm current={@current}/>
}

view TermsForm(current: Terms) {
  var draft = Draft.of(current)

  <form
    class="card"
    edits={edit @draft}
    key={1}
    on.submit={
      await Server.terms.update(form)
      toasts.show("The settings have been saved.", kind: :success)
    }
  >
    <hgroup>
      <h2>"The round"</h2>
      <p>"Each plot can be booked between these two, counted from its last picking."</p>
    </hgroup>
    <div class="field-pair">
      <Field
        label="Regrown after (days)"
        inputmode="numeric"
        value={edit @draft.min_days}
        required
      />
      <Field label="Coarse after (days)" inputmode="numeric" value={edit @draft.max_days} required/>
    </div>
    <h2>"The crew"</h2>
    <Field label="Bushes a day" inputmode="numeric" value={edit @draft.daily_bushes} required/>
    <fieldset class="rest-days">
      <legend>"Rest days"</legend>
      for weekday in Weekday.all {
        <label>
          <input type="checkbox" value={weekday} checked={edit @draft.rest_days}/>
          {weekday.title}
        </label>
      }
    </fieldset>
    <footer><button class="primary">"Save"</button></footer>
  </form>
}
