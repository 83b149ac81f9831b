// Every plot, for the clerk and the crew leader.
import fields
import icons { Icon }
import time { Date }
import extra/data_table { DataTable, FilterOption, Query, column }
import ../../share/days
import ../../share/schedule { Status }
import ../../src/account
import ../../src/standing { Summary }
import ./layout { Shell }
import ./plot_dialogs { NewPlotDialog }
import ./status { StatusBadge, status_title }
import ./words

data Row {
  id: Text,
  name: Text,
  farmer: Text,
  bushes: Int,
  last_picked: Date,
  turn: Date?,
  status: Status,
}

Row is fields.Fields

fn to_row(plot: Summary) -> Row {
  Row {
    id: plot.id,
    name: plot.details.name,
    farmer: plot.details.farmer,
    bushes: plot.details.bushes,
    last_picked: plot.schedule.last_picked,
    turn: plot.schedule.latest_turn(),
    status: plot.status,
  }
}

// The search is kept in the address, so that it's still there on coming back from a plot.
view RegisterScreen(
  edit search: Text = "",
  edit filter: Text = "",
  edit sort: Text = "",
  edit page: Int = 1,
  edit page_size: Int = 25,
) at "/plots" in Shell {
  live me = await Server.account.me()
  live all = await Server.standing.all()
  live bushes = @all.sum(plot => plot.details.bushes)
  var is_adding = false

  <title>"Plots"</title>
  <header>
    <hgroup>
      <h1>"Plots"</h1>
      <p>"{@all.size.with_noun("plot", "plots")}, with {words.bush_count(@bushes)}"</p>
    </hgroup>
    if @me.may_manage {
      <button class="primary" on.click={@is_adding = true}>
        <Icon name={icons.plus}/>"Register a plot"
      </button>
    }
  </header>
  <PlotTable
    rows={@all.map(to_row)}
    query={Query {
      search: @search,
      filter: @filter,
      sort: @sort,
      page: @page,
      page_size: @page_size,
    }}
    on.query={(@search, @filter, @sort, @page, @page_size) = value.parts()}
  />
  if @is_adding { <NewPlotDialog on.close={@is_adding = false}/> }
}

view PlotTable(rows: List<Row>, query: Query, on.query: Query) {
  live statuses = Status.all.map(it => FilterOption { value: it.name, label: status_title(it) })
  live columns = [
    column("name", "Plot", cell_class: "wrap"),
    column("farmer", "Farmer", cell_class: "wrap"),
    column("bushes", "Bushes"),
    column("last_picked", "Last picked"),
    column("turn", "Turn"),
    column("status", "Status", options: @statuses, cell_class: "card-top"),
  ]
  live table = data_table.table(
    rows,
    row => row.id,
    @columns,
    query,
    default_sort: "farmer",
    on.query: on.query(value),
  )

  <DataTable table={@table} label="Plots" empty="No plots have been registered yet.">
    view cell(row, field) {
      match field {
        "name" => <a class="row-link" href="/plots/{row.id}">{row.name}</a>
        "bushes" => "{row.bushes.with_commas()}"
        "last_picked" => "{days.label(row.last_picked)}"
        "turn" => "{row.turn.map(days.label) else "–"}"
        "status" => <StatusBadge status={row.status}/>
        else => "{@table.cell_text(row, field)}"
      }
    }
  </DataTable>
}
