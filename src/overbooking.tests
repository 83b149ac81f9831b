// What everyone is told when today has more turns than the crew can pick.
import test_tabs { css }
import server/scenarios { TestClient }
import ../share/days { march }
import ../share/rounds { Bushes, Terms }
import ./helpers {
  Cooperative, cancel, cooperative, edit_plot, notice, page_of, pass_days, reserve, set_terms,
}
import ./main { play }
import ./plots { Details }

with scenarios, test_tabs

// It's Wednesday 3 March, Hill's day, and the capacity has been cut to 700. Bo's Ridge has 400
// bushes and a turn on `ridge_day`. Returns Ridge's id too.
fn cut_to_700(ridge_day: Int = 3) -> (Cooperative, Text) {
  coop = cooperative()
  details = Details { ..page_of(coop.bo, coop.brook).plot.details, name: "Ridge", bushes: 400 }
  ridge = coop.clerk.send(Server.plots.register(details, march(-4)))
  reserve(coop.ann, coop.hill, 3)
  reserve(coop.bo, ridge, ridge_day)
  pass_days(2)
  set_terms(coop.clerk, Terms { daily_bushes: 700 })
  (coop, ridge)
}

fn sheet_warning(coop: Cooperative) -> Text {
  coop.leader.open_tab("/crew").texts(css(".stats .danger")).join("")
}

fn office_flags(coop: Cooperative) -> List<Text> {
  lines = coop.clerk.open_tab("/office").texts(css(".plot-line :is(.plot-name, .note)")).chunks(2)
  lines.map(it => it.join(": ")).filter(line => line.contains("more than the crew can pick"))
}

fn plot_notice(farmer: TestClient, plot_id: Str) -> List<Text> {
  notice(farmer.open_tab("/plots/{plot_id}"))
}

const overbooked_today = "The crew is overbooked on Wednesday 3 March"
const office_note = "Booked for Wed 3 Mar, which has more than the crew can pick"

test "today stays overbooked when a plot reserves another day, until a turn is cancelled" {
  play(() => {
    (coop, ridge) = cut_to_700()
    reserve(coop.ann, coop.hill, 5)
    expect sheet_warning(coop) == "Overbooked by 300"
    expect office_flags(coop) == ["Hill: {office_note}", "Ridge: {office_note}"]
    expect plot_notice(coop.ann, coop.hill)[0] == overbooked_today
    expect coop.bo.open_tab("/my-plots").texts(css(".notice strong"))
      == ["No day is reserved yet", overbooked_today]

    cancel(coop.ann, coop.hill, 3)
    expect sheet_warning(coop) == "" and office_flags(coop).is_empty()
    expect plot_notice(coop.bo, ridge)[0] == "The plot's turn is today"
    expect plot_notice(coop.ann, coop.hill)[0] == "The crew comes on Friday 5 March"
  })
}

test "a turn that's been picked today still counts, while another is waiting" {
  play(() => {
    (coop, ridge) = cut_to_700()
    coop.pick(coop.hill, march(3))
    if each(false, true) { reserve(coop.ann, coop.hill, 10) }
    expect sheet_warning(coop) == "Overbooked by 300"
    expect office_flags(coop) == ["Ridge: {office_note}"]
    expect plot_notice(coop.bo, ridge)[0] == overbooked_today
    expect plot_notice(coop.ann, coop.hill)[0] != overbooked_today

    coop.pick(ridge, march(3))
    expect sheet_warning(coop) == "" and office_flags(coop).is_empty()
  })
}

test "an earlier day's turn that's picked today doesn't count" {
  play(() => {
    (coop, ridge) = cut_to_700(ridge_day: 4)
    pass_days(1)
    coop.pick(coop.hill, march(4))
    expect sheet_warning(coop) == "" and office_flags(coop).is_empty()
    expect plot_notice(coop.bo, ridge)[0] == "The plot's turn is today"
  })
}

test "a plot is told of both its days if both are overbooked, with today first" {
  play(() => {
    (coop, _) = cut_to_700()
    reserve(coop.ann, coop.hill, 5)
    set_terms(coop.clerk, Terms { daily_bushes: 599 })
    expect plot_notice(coop.ann, coop.hill)[0] == overbooked_today
    expect plot_notice(coop.ann, coop.hill)[1].ends_with("safer. Fri 5 Mar is overbooked too.")
    expect office_flags(coop)[0]
      == "Hill: Booked for Wed 3 Mar and Fri 5 Mar, which have more than the crew can pick"
    expect coop.leader.open_tab("/crew?day=2027-03-05").is_visible("Overbooked by 1")
  })
}

test "a plot counts with the bushes that it has now, even if it's paused after its picking" {
  play(() => {
    (coop, ridge) = cut_to_700()
    coop.pick(coop.hill, march(3))
    coop.pause(coop.hill)
    (bushes, warning): (Bushes, Text) = each((301, "Overbooked by 1"), (300, ""))
    edit_plot(coop.clerk, coop.hill, it => Details { ..it, bushes })
    expect sheet_warning(coop) == warning
    expect (plot_notice(coop.bo, ridge)[0] == overbooked_today) == (bushes == 301)
  })
}

test "a farmer isn't told that the capacity was cut when a recount overbooked the day" {
  play(() => {
    coop = cooperative()
    reserve(coop.ann, coop.hill, 3)
    pass_days(2)
    edit_plot(coop.clerk, coop.hill, it => Details { ..it, bushes: 1_001 })
    expect plot_notice(coop.ann, coop.hill) == [
      overbooked_today,
      "More bushes are booked than it can pick. The turn stands, but another day would be safer.",
    ]
  })
}

test "a turn that's too early counts if it's picked, even once its plot reserves again" {
  play(() => {
    (coop, _) = cut_to_700()
    coop.pick(coop.hill, march(1))
    expect plot_notice(coop.ann, coop.hill)[0] == "Wednesday 3 March is now too early"
    expect sheet_warning(coop) == "Overbooked by 300"
    coop.pick(coop.hill, march(3))
    reserve(coop.ann, coop.hill, 10)
    expect sheet_warning(coop) == "Overbooked by 300"
  })
}

test "a turn that has lapsed doesn't count, even if its plot is picked, until it's brought back" {
  play(() => {
    (coop, _) = cut_to_700()
    coop.pick(coop.hill, march(1))
    reserve(coop.ann, coop.hill, 10)
    expect sheet_warning(coop) == ""
    coop.pick(coop.hill, march(3))
    expect sheet_warning(coop) == ""
    coop.remove_picking(coop.hill, march(1))
    expect sheet_warning(coop) == "Overbooked by 300"
  })
}

test "a picked turn still counts if its date was put right, and the plot is then paused" {
  play(() => {
    (coop, ridge) = cut_to_700()
    reserve(coop.ann, coop.hill, 10)
    coop.pick(coop.hill, march(2))
    coop.pick(coop.hill, march(3))
    coop.remove_picking(coop.hill, march(2))
    expect sheet_warning(coop) == "Overbooked by 300"
    coop.pause(coop.hill)
    expect sheet_warning(coop) == "Overbooked by 300"
    expect plot_notice(coop.bo, ridge)[0] == overbooked_today
  })
}

test "a picked turn that's brought back counts with all its bushes, and a pause keeps them" {
  play(() => {
    (coop, ridge) = cut_to_700()
    set_terms(coop.clerk, Terms { daily_bushes: 900 })
    reserve(coop.ann, coop.hill, 10)
    coop.pick(coop.hill, march(2))
    coop.pick(coop.hill, march(3))
    expect sheet_warning(coop) == ""
    coop.remove_picking(coop.hill, march(2))
    coop.pause(coop.hill)
    expect sheet_warning(coop) == "Overbooked by 100"
    expect office_flags(coop) == ["Ridge: {office_note}"]
    expect plot_notice(coop.bo, ridge)[0] == overbooked_today
  })
}

test "the list of special days gives today the same excess as the sheet does" {
  play(() => {
    (coop, ridge) = cut_to_700()
    coop.add_special_day(3, 650, "Short crew")
    reserve(coop.ann, coop.hill, 5)
    badge = css(".special-days .badge")
    expect coop.clerk.open_tab("/settings").texts(badge) == ["350 too many booked"]
    coop.pick(coop.hill, march(3))
    coop.pick(ridge, march(3))
    expect coop.clerk.open_tab("/settings").count(badge) == 0
  })
}
