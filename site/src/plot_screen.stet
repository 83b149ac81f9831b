// One plot's page of the book: its turn, its pickings and its entry in the register.
import calls
import icons { Icon }
import extra/data_table { column }
import widgets/dialog
import ../../share/days
import ../../src/pickings { Entry }
import ../../src/plots
import ../../src/standing { PlotPage, Summary }
import ./farmer_line { FarmerLine }
import ./layout { Shell }
import ./picking_dialog { PickingDialog, RemovePickingButton }
import ./plot_dialogs { EditPlotDialog }
import ./swap_dialog { SwapDialog }
import ./turn_panel { TurnPanel }
import ./words

view PlotScreen(id: Text) at "/plots/{id}" in Shell {
  live page = await Server.standing.of_plot(id)
  live history = await Server.pickings.history(id)
  live details = @page.plot.details
  var is_recording = false
  var is_editing = false
  var is_swapping = false

  <title>{@details.name}</title>
  if not @page.may_record {
    <a class="back" href="/"><Icon name={icons.arrow_left}/>"My plots"</a>
  }
  <header>
    <hgroup>
      <h1>{@details.name}</h1>
      <p><FarmerLine details={@details}/></p>
      if not @details.directions.is_blank() { <p>{@details.directions}</p> }
    </hgroup>
    <div class="row">
      if @page.may_manage {
        <button on.click={@is_editing = true}>"Edit"</button>
        <PauseButton page={@page}/>
        if @page.plot.schedule.upcoming is not none {
          <button on.click={@is_swapping = true}>"Swap days"</button>
        }
      }
      if @page.may_record {
        <button class="primary" on.click={@is_recording = true}>"Record a picking"</button>
      }
    </div>
  </header>
  <div class="card"><TurnPanel page={@page}/></div>
  <section>
    <h2>"Pickings"</h2>
    <History
      plot={@page.plot}
      entries={@history}
      may_remove={@page.may_record and @history.size > 1}
    />
  </section>
  if @is_editing {
    <EditPlotDialog id={id} details={@details} on.close={@is_editing = false}/>
  }
  if @is_swapping {
    <SwapDialog plot={@page.plot} on.close={@is_swapping = false}/>
  }
  if @is_recording {
    <PickingDialog
      plot={@page.plot}
      day={@page.plot.schedule.today}
      on.close={@is_recording = false}
    />
  }
}

view PauseButton(page: PlotPage) {
  live decision = calls.deciding_on(page.held)

  fn pause() {
    cancelled = [page.held.due, page.held.upcoming].filter_map(turn => turn.map(days.label))
    detail: Text = if cancelled.is_empty() {
      "It can't be booked until you resume it."
    } else {
      "This cancels {cancelled.join(" and ")}, and it can't be booked until you resume it."
    }

    question = "Pause {page.plot.details.name}?"
    if await dialog.confirm(question, detail: detail, accept: "Pause the plot", decline: "Back") {
      await Server.plots.pause(@decision.seen)
    }
  }

  if page.plot.status is :paused {
    <button on.click={await Server.plots.resume(page.plot.id)}>"Resume"</button>
  } else {
    <button on.click={await pause()}>"Pause"</button>
  }
}

view History(plot: Summary, entries: List<Entry>, may_remove: Bool) {
  live columns = [
    column("day", "Picked on"),
    column("days_since_previous", "Round"),
    column("kilos", "Green leaf"),
    column("recorded_by", "Recorded by", cell_class: "wrap"),
    data_table.actions_column("Corrections", width: 110),
  ]
  live shown_columns = @columns.filter(it => may_remove or not it.is_actions)
  live table =
    data_table.table(entries, entry => "{entry.day}", @shown_columns, default_sort: "-day")

  <data_table.Table table={@table} label="Pickings">
    view cell(entry, field) {
      match field {
        "day" => "{days.label_with_year(entry.day)}"
        "days_since_previous" => "{entry.days_since_previous?.with_noun("day", "days") else "–"}"
        "kilos" => "{entry.kilos.map(words.weight) else "–"}"
        "actions" => <RemovePickingButton
          plot={plot}
          day={entry.day}
          kilos={entry.kilos}
          class="ghost small"
          aria-label="Remove the picking on {days.label(entry.day)}"
        />
        else => "{entry.recorded_by}"
      }
    }
  </data_table.Table>
  if @table.page_count > 1 { <data_table.Footer table={@table}/> }
}
