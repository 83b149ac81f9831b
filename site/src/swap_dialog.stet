// The clerk's list of plots that one plot could swap days with.
import calls { Seen }
import extra/data_table { column }
import widgets/dialog
import widgets/toasts
import ../../share/days
import ../../src/standing { Summary }
import ../../src/swaps { Partner }
import ./farmer_line { FarmerLine }
import ./words

// `chosen` is a copy, so it keeps the days that she chose while the list follows other people's
// changes.
pub view SwapDialog(plot: Summary, on.close) {
  live partners = Server.swaps.partners(plot.id)
  var chosen: Partner? = none

  <dialog.Dialog class="swap-dialog" aria-label="Swap days" on.close={on.close()}>
    <hgroup>
      <h2>"Swap days"</h2>
      if plot.schedule.upcoming is some(day) {
        <p>"{plot.details.name} has {days.label(day)}."</p>
      }
    </hgroup>
    if @partners is some(lines) {
      <Partners lines={lines} on.choose={@chosen = value}/>
    } else if @partners.failure is some(error) {
      <p class="alert danger" role="alert">{error.message}</p>
    }
    <footer><button on.click={on.close()}>"Close"</button></footer>
  </dialog.Dialog>
  if @chosen is some(line) {
    <Question name={plot.details.name} line={line} on.back={@chosen = none} on.swap={on.close()}/>
  }
}

// dialog.confirm won't do, since it drops its question if the chosen line leaves the list.
view Question(name: Str, line: Partner, on.back, on.swap) {
  live own_day = days.label(line.swap.own.day)
  live other_day = days.label(line.swap.other.day)

  fn confirm() {
    // allow(unchecked-edit): no refresh changes her choice, so it's what she has read.
    await Server.swaps.swap(Seen.of(line.swap))
    toasts.show("{name} and {line.details.name} have swapped days.", kind: :success)
    await on.swap()
  }

  <dialog.AlertDialog aria-label="Confirm the swap" on.close={on.back()}>
    <form on.submit={await confirm()}>
      <hgroup>
        <h2>"Swap days with {words.farmers_plot(line.details)}?"</h2>
        <p>"{name} moves to {@other_day}, and {line.details.name} to {@own_day}."</p>
      </hgroup>
      <footer>
        <button type="button" on.click={on.back()}>"Back"</button>
        <button class="primary">"Swap"</button>
      </footer>
    </form>
  </dialog.AlertDialog>
}

view Partners(lines: List<Partner>, on.choose: Partner) {
  live columns = [
    column("plot", "Plot", cell_class: "wrap", has_data: false),
    column("farmer", "Farmer", cell_class: "wrap", has_data: false),
    column("day", "Day", has_data: false),
    data_table.actions_column("Choice", width: 110),
  ]
  live table = data_table.table(lines, line => line.swap.other.plot_id, @columns)

  <data_table.Table table={@table} label="Plots to swap with" empty="No plot to swap with.">
    view cell(line, field) {
      match field {
        "plot" => <strong>{line.details.name}</strong>
        "farmer" => <FarmerLine details={line.details}/>
        "day" => "{days.label(line.swap.other.day)}"
        else => <button
          class="small"
          aria-label="Choose {words.farmers_plot(line.details)}"
          on.click={on.choose(line)}
        >
          "Choose"
        </button>
      }
    }
  </data_table.Table>
  if @table.page_count > 1 { <data_table.Footer table={@table}/> }
}
