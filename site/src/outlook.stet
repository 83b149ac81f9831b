// A chart of the coming days. Each column is the crew's capacity, filled as far as it's booked, and
// opens that day's sheet.
import ../../share/days
import ../../src/crew { DayLoad }

pub view Outlook(loads: List<DayLoad>) {
  live tallest = max(1, loads.map(load => max(load.booked, load.capacity)).max() else 0)

  <section aria-label="The next two weeks">
    <hgroup>
      <h2>"The next two weeks"</h2>
      <p>"Bushes booked, against what the crew can pick"</p>
    </hgroup>
    <ol class="outlook">
      for load in loads { <li><DayColumn load={load} tallest={@tallest}/></li> }
    </ol>
  </section>
}

view DayColumn(load: DayLoad, tallest: Int) {
  live booked = load.booked.with_commas()
  live is_over = load.booked > load.capacity

  <a
    class="load"
    class.over={@is_over}
    href="/crew?day={load.day}"
    aria-label="{days.label(load.day)}: {@booked} of {load.capacity.with_commas()} booked"
  >
    <span class="amount">
      if load.capacity == 0 and not @is_over { "Off" } else { "{@booked}" }
    </span>
    <span class="column">
      <span class="capacity" style.height="{100 * load.capacity / tallest}%"></span>
      <span class="booked" style.height="{(100 * load.booked).ceil_div(tallest)}%"></span>
    </span>
    <span class="date">
      <small>{days.weekday(load.day).short_title()}</small>
      "{load.day.day}"
    </span>
  </a>
}
