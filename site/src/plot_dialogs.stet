// The clerk's forms, which register a plot and edit one.
import editing { Draft }
import router
import text_search
import widgets/combobox { Option }
import widgets/dialog
import ../../src/people
import ../../src/plots { Details }
import ./layout { Field }

pub view NewPlotDialog(on.close) {
  var draft = Draft<Details>.blank()

  <dialog.Dialog aria-label="Register a plot" on.close={on.close()}>
    <form
      edits={edit @draft}
      key={1}
      on.submit={
        id = await Server.plots.register(form)
        router.push("/plots/{id}")
      }
    >
      <h2>"Register a plot"</h2>
      <PlotFields draft={edit @draft}/>
      <Field label="Last picked on" name="last_picked" type="date" required/>
      <footer>
        <button type="button" on.click={on.close()}>"Back"</button>
        <button class="primary">"Register"</button>
      </footer>
    </form>
  </dialog.Dialog>
}

pub view EditPlotDialog(id: Text, details: Details, on.close) {
  var draft = Draft.of(details)

  <dialog.Dialog aria-label="Edit the plot" on.close={on.close()}>
    <form
      edits={edit @draft}
      key={id}
      on.submit={
        await Server.plots.update(id, form)
        on.close()
      }
    >
      <h2>"Edit the plot"</h2>
      <PlotFields draft={edit @draft}/>
      <footer>
        <button type="button" on.click={on.close()}>"Back"</button>
        <button class="primary">"Save"</button>
      </footer>
    </form>
  </dialog.Dialog>
}

view PlotFields(edit draft: Draft<Details>) {
  <div class="field-pair">
    <Field label="Plot's name" value={edit @draft.name} required autocomplete="off"/>
    <Field label="Bushes" inputmode="numeric" value={edit @draft.bushes} required/>
    <Field label="Farmer" value={edit @draft.farmer} required autocomplete="off"/>
    <Field label="Phone" type="tel" value={edit @draft.phone} autocomplete="off"/>
  </div>
  <AccountField account_id={edit @draft.account_id}/>
  <Field label="Directions for the crew" value={edit @draft.directions} autocomplete="off"/>
}

// People choose their own names, so each is shown with the address that they've confirmed.
view AccountField(edit account_id: Draft<Text?>) {
  var search = ""
  live everyone = Server.people.list()
  live options =
    (@everyone else []).map(it => Option { value: it.id, label: "{it.name} ({it.email})" })
  live matching = @options.filter(option => text_search.contains(option.label, @search))

  <div>
    <label>
      "Farmer's account"
      <combobox.SelectField
        value={edit @account_id}
        options={@matching}
        saved={@options.first_where(option => @account_id.value() == option.value)}
        no_options="Nobody by that name has an account."
        on.search={@search = value}
      />
    </label>
    <small class="muted">"Leave this blank if you'll reserve days for them."</small>
  </div>
}
