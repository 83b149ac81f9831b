// Every plot, for the clerk and the crew leader.
import extra/data_table { DataTable, column }
import ../../src/plots
import ./layout { Shell }

view RegisterScreen() at "/plots" in Shell {
  live listed = await Server.plots.list()
  live columns = [column("name", "Plot"), column("farmer", "Farmer"), column("bushes", "Bushes")]
  live table = data_table.table(@listed, plot => plot.id, @columns, default_sort: "farmer")

  <title>"Plots"</title>
  <h1>"Plots"</h1>
  <DataTable table={@table} label="Plots" empty="No plots have been registered yet.">
    view cell(plot, field) {
      match field {
        "bushes" => "{plot.bushes.with_commas()}"
        else => "{@table.cell_text(plot, field)}"
      }
    }
  </DataTable>
}
