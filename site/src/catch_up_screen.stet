// The clerk's plan for catching up, which she can trim before she confirms it.
import calls { Seen }
import extra/data_table { column }
import widgets/dialog
import ../../share/days
import ../../src/catch_up
import ../../src/places { Why }
import ../../src/planner { Line }
import ./farmer_line { FarmerLine }
import ./layout { Shell }
import ./status { status_title }
import ./words

view CatchUpScreen() at "/office/catch-up" in Shell {
  live opened = await Server.catch_up.plan([])

  <title>"Catch up"</title>
  <Plan first={@opened}/>
}

type Stage = proposed | changed(Text) | saved

// The lines are a copy, so that they only change when the clerk acts, and stay once they're saved.
view Plan(first: List<Line>) {
  var lines = first
  var left_out: List<Line> = []
  var stage = Stage.proposed
  live with_day = @lines.count(line => line.move.to is not none)

  action set_left_out(line: Line, is_left_out: Bool) {
    queue if running

    var wanted = @left_out.filter(it => it.id != line.id)
    if is_left_out { wanted.push(line) }
    @lines = await Server.catch_up.plan(wanted.map(it => it.id))
    (@left_out, @stage) = (wanted, :proposed)
  }

  action confirm() {
    skip if running

    // Without this, a double press on the office's "Catch up" could confirm a plan unread.
    question = "Reserve these days for {@with_day.with_noun("plot", "plots")}?"
    detail = "Each new day replaces all of its plot's waiting turns."
    if not await dialog.confirm(question, detail: detail, accept: "Confirm", decline: "Back") {
      return
    }

    ids = @left_out.map(it => it.id)

    // allow(unchecked-edit): no refresh changes the lines, so they're what she has read.
    seen = Seen.of(Map.of(@lines, line => (line.id, line.move)))
    await Server.catch_up.confirm(ids, seen) catch refusal {
      if refusal.code != "changed_elsewhere" { fail refusal }
      @lines = await Server.catch_up.plan(ids)
      @stage = :changed(refusal.message)
      return
    }

    @stage = :saved
  }

  <header>
    <hgroup>
      <h1>"Catch up"</h1>
      if not @lines.is_empty() { <p>{totals(@with_day, @lines.size - @with_day)}</p> }
    </hgroup>
    if @with_day > 0 and @stage is not :saved {
      <button
        class="primary"
        disabled={set_left_out.running}
        aria-busy={confirm.running}
        on.click={confirm()}
      >
        "Confirm the plan"
      </button>
    }
  </header>
  match @stage {
    :proposed => {}
    :changed(message) => <p class="alert warning" role="alert">{message}</p>
    :saved => <p class="alert success" role="status">
      "The plan is saved. Call the farmers before you leave this screen."
    </p>
  }
  if @lines.is_empty() {
    <p class="muted">"Nothing to catch up."</p>
  } else {
    <Lines
      lines={@lines}
      is_saved={@stage is :saved}
      is_disabled={confirm.running}
      on.leave_out={set_left_out(value, true)}
    />
  }
  if not @left_out.is_empty() {
    <section aria-label="Left out">
      <h2>"Left out"</h2>
      <ul class="list">
        for line in @left_out {
          <li>
            <div>
              <strong>{line.details.name}</strong>
              <small><FarmerLine details={line.details}/></small>
            </div>
            if @stage is not :saved {
              <button
                class="small"
                aria-label="Put back {words.plot_of_farmer(line.details)}"
                disabled={confirm.running}
                on.click={set_left_out(line, false)}
              >
                "Put back"
              </button>
            }
          </li>
        }
      </ul>
    </section>
  }
}

fn totals(with_day: Int, without: Int) -> Text {
  given = "{with_day.with_noun("plot", "plots")} with a new day"
  if without == 0 { given } else { "{given}, and {without.with_commas()} with no room" }
}

fn why_title(why: Why) -> Str {
  match why {
    :missed => status_title(:missed)
    :too_early => status_title(:too_early)
    :no_place => status_title(:overbooked)
    :no_turn => status_title(:unbooked)
    :gives_way => "Gives way"
  }
}

// The order is part of the plan, so no column sorts. A plot's name isn't a link, since leaving the
// screen would lose the list.
view Lines(lines: List<Line>, is_saved: Bool, is_disabled: Bool, on.leave_out: Line) {
  live columns = [
    column("plot", "Plot", cell_class: "wrap", has_data: false),
    column("farmer", "Farmer", cell_class: "wrap", has_data: false),
    column("why", "Why", has_data: false),
    column("from", "Old day", has_data: false),
    column("to", "New day", has_data: false),
    data_table.actions_column("Changes", width: 120),
  ]
  live shown_columns = @columns.filter(it => not (is_saved and it.is_actions))
  live table = data_table.table(lines, line => line.id, @shown_columns)

  <data_table.Table table={@table} label="The plan">
    view cell(line, field) {
      match field {
        "plot" => <strong>{line.details.name}</strong>
        "farmer" => <FarmerLine details={line.details}/>
        "why" => "{why_title(line.why)}"
        "from" => "{line.move.from.map(days.label) else "–"}"
        "to" => <NewDay line={line}/>
        else => <button
          class="ghost small"
          aria-label="Leave out {words.plot_of_farmer(line.details)}"
          disabled={is_disabled}
          on.click={on.leave_out(line)}
        >
          "Leave out"
        </button>
      }
    }
  </data_table.Table>
  if @table.page_count > 1 { <data_table.Footer table={@table}/> }
}

view NewDay(line: Line) {
  if line.move.to is some(day) {
    <strong>{days.label(day)}</strong>
    if line.is_late { " " <span class="badge warning">"Late"</span> }
  } else {
    <span class="badge danger">"No room"</span>
  }
}
