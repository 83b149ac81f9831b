import ../../src/standing { Summary }
import ./farmer_line { FarmerLine }

// A plot in a list, with whom to call about it. `note` says why it's listed, and `children` are its
// badges and buttons.
pub view PlotLine(plot: Summary, note: Str, shows_directions: Bool = false, children: view()) {
  live details = plot.details

  <li class="plot-line">
    <div class="about">
      <a class="plot-name" href="/plots/{plot.id}">{@details.name}</a>
      <small><FarmerLine details={@details}/></small>
      if shows_directions and not @details.directions.is_blank() {
        <small>{@details.directions}</small>
      }
      if not note.is_empty() { <small class="note">{note}</small> }
    </div>
    <span class="row">children()</span>
  </li>
}
