// What a plot's screen says once a plan has changed its day.
import test_tabs { css }
import server/scenarios { TestClient, kill, start }
import ../share/days { march }
import ../share/rounds { Terms }
import ./catch_up { after_rain, confirm_now, with_hill_in_the_way }
import ./helpers { cancel, cooperative, edit_plot, page_of, pass_days, reserve, set_terms }
import ./main { play }
import ./plots { Details }

with scenarios, test_tabs

fn told(reader: TestClient, plot_id: Str) -> List<Text> {
  reader.open_tab("/plots/{plot_id}").texts(css(".moved"))
}

test "a farmer is told of the move after a restart, until she moves the turn herself" {
  play(() => {
    (coop, _) = after_rain()
    confirm_now(coop)
    kill()
    start([])
    tab = coop.ann.open_tab("/")
    expect tab.is_visible("The crew comes on Sunday 7 March")
    expect tab.is_visible("The clerk moved this turn from Wed 3 Mar.")
    tab.click("Mon 8 Mar, Open")
    tab.click("Move")
    expect tab.is_visible("The crew comes on Monday 8 March") and tab.count(css(".moved")) == 0
  })
}

test "a plot that had no turn isn't told of a move" {
  play(() => {
    coop = cooperative()
    vale = coop.add_plot("Vale", 300, picked: -4)
    confirm_now(coop)
    expect page_of(coop.clerk, vale).plot.schedule.upcoming == march(3)
    expect told(coop.clerk, vale).is_empty()
  })
}

test "a farmer whose turn gave way learns nothing of the other plot" {
  play(() => {
    coop = with_hill_in_the_way()
    confirm_now(coop)
    tab = coop.ann.open_tab("/")
    expect tab.texts(css(".moved")) == ["The clerk moved this turn from Mon 8 Mar."]
    expect not tab.received_text().contains("Brook")
    expect not tab.received_text().contains(coop.brook)
  })
}

test "the note outlasts a recount, and goes when the day comes or the turn is cancelled" {
  play(() => {
    (coop, _) = after_rain()
    confirm_now(coop)
    edit_plot(coop.clerk, coop.hill, it => Details { ..it, bushes: 650 })
    pass_days(1)
    expect told(coop.bo, coop.brook).is_empty()
    expect told(coop.ann, coop.hill) == ["The clerk moved this turn from Wed 3 Mar."]

    cancel(coop.ann, coop.hill, 7)
    reserve(coop.ann, coop.hill, 7)
    expect told(coop.ann, coop.hill).is_empty()
  })
}

test "a plot that's given the day that it had isn't told of a move" {
  play(() => {
    coop = cooperative()
    set_terms(coop.clerk, Terms { daily_bushes: 1_300 })
    reserve(coop.clerk, coop.add_plot("Ridge", 700, picked: -5), 8)
    reserve(coop.ann, coop.hill, 8)
    _ = coop.add_plot("Vale", 300, picked: -6)
    pass_days(6)
    coop.add_special_day(8, 900, "Short crew")

    // Ridge gives way to Vale, which leaves room for Hill too.
    lines = coop.clerk.send(Server.catch_up.plan([]))
    expect lines.map(line => (line.details.name[..], line.move.to else march(0)))
      == [("Ridge", march(9)), ("Vale", march(8)), ("Hill", march(8))]
    confirm_now(coop)
    expect told(coop.ann, coop.hill).is_empty()
  })
}
