// The clerk's first screen.
import test_tabs { BrowserTab, css }
import server/scenarios { wait }
import ../share/days { march }
import ../share/rounds { Terms }
import ./account { signed_in }
import ./helpers { Cooperative, cooperative, page_of, pass_days, reserve, set_terms }
import ./main { play }
import ./plots

with scenarios, test_tabs

fn listed(tab: BrowserTab) -> List<Text> {
  tab.texts(css(".plot-line :is(.plot-name, .note)")).chunks(2).map(it => it.join(": "))
}

// Brook has a turn, so that it isn't listed.
fn with_hill_unbooked() -> Cooperative {
  coop = cooperative()
  reserve(coop.bo, coop.brook, 8)
  coop
}

test "a new clerk is shown how to start" {
  play(() => {
    tab = signed_in("clerk").open_tab("/")
    expect tab.address() == "/office" and tab.is_visible("Start the book")
  })
}

test "the office counts and lists the plots that need a call, most pressing first" {
  play(() => {
    coop = cooperative()
    reserve(coop.ann, coop.hill, 9)
    reserve(coop.bo, coop.brook, 2)
    reserve(coop.clerk, coop.add_plot("Due", 10, picked: -5), 4)
    reserve(coop.clerk, coop.add_plot("Also due", 10, picked: -5), 4)
    reserve(coop.clerk, coop.add_plot("Fine", 10, picked: -1), 8)
    reserve(coop.clerk, coop.add_plot("Holiday", 10, picked: -1), 10)
    for (name, picked) in [
      ("Growing", -2), ("Ready", -3), ("Young", 0), ("Coarse", -11), ("Coarser", -20),
    ] {
      _ = coop.add_plot("{name}", 10, picked)
    }

    pass_days(3)
    coop.pick(coop.hill, march(3))
    coop.add_special_day(10, 0, "Holiday")
    tab = coop.clerk.open_tab("/office")
    expect tab.texts(css(".stats dd")) == ["2 plots", "1 plot", "1 plot", "2 plots"]
    expect listed(tab) == [
      "Hill: Booked for Tue 9 Mar, but not ready until Wed 10 Mar",
      "Holiday: Booked for Wed 10 Mar, which has more than the crew can pick",
      "Brook: Was due Tue 2 Mar",
      "Coarser: Should have been picked by Mon 22 Feb",
      "Coarse: Should have been picked by Wed 3 Mar",
      "Ready: Should be picked by Thu 11 Mar",
      "Growing: Ready from Fri 5 Mar. Should be picked by Fri 12 Mar",
    ]
  })
}

test "every plot that's past its range is counted as turning coarse, unless it's paused" {
  play(() => {
    coop = cooperative()
    reserve(coop.ann, coop.hill, 3)
    _ = coop.add_plot("On its last day", 10, picked: -1)
    pruned = coop.add_plot("Pruned", 10, picked: -20)
    coop.pause(pruned)
    pass_days(12)
    tab = coop.clerk.open_tab("/office")
    expect tab.texts(css(".stats dd")) == ["0 plots", "0 plots", "1 plot", "2 plots"]

    reserve(coop.bo, coop.brook, 14)
    pass_days(1)
    tab.reload()
    expect tab.texts(css(".stats dd")) == ["1 plot", "0 plots", "1 plot", "3 plots"]
  })
}

test "a plot that's booked late is counted as turning coarse, but needs no attention" {
  play(() => {
    coop = cooperative()
    reserve(coop.ann, coop.hill, 10)
    pass_days(8)
    reserve(coop.bo, coop.brook, 11)
    expect coop.clerk.open_tab("/plots").texts(css("tbody :is(.row-link, .badge)"))
      == ["Hill", "Booked", "Brook", "Booked late"]

    tab = coop.clerk.open_tab("/office")
    expect tab.texts(css(".stats > :last-child > *")) == ["Turning coarse", "1 plot"]
    expect listed(tab).is_empty() and tab.is_visible("Every plot that's ready has a good turn.")
  })
}

test "a plot with no turn is listed from two days before its range, until it has one" {
  play(() => {
    coop = with_hill_unbooked()
    ridge = coop.add_plot("Ridge", 400, picked: -3)
    hill_line = "Hill: Ready from Wed 3 Mar. Should be picked by Wed 10 Mar"
    ridge_line = "Ridge: Ready from Thu 4 Mar. Should be picked by Thu 11 Mar"
    tab = coop.clerk.open_tab("/office")
    expect listed(tab) == [hill_line]
    expect tab.texts(css(".plot-line .badge")) == ["Needs a day"]
    expect tab.texts(css(".stats dd")) == ["0 plots", "0 plots", "0 plots", "0 plots"]

    pass_days(1)
    tab.reload()
    expect listed(tab) == [hill_line, ridge_line]

    pass_days(1)
    tab.reload()
    expect listed(tab) == ["Hill: Should be picked by Wed 10 Mar", ridge_line]
    reserve(coop.clerk, ridge, 4)
    wait(1s)
    expect listed(tab) == ["Hill: Should be picked by Wed 10 Mar"]
  })
}

test "a plot with a range of one day is listed while that day can be reserved" {
  play(() => {
    coop = with_hill_unbooked()
    set_terms(coop.clerk, Terms { min_days: 7, max_days: 7, daily_bushes: 1_000 })
    expect listed(coop.clerk.open_tab("/office"))
      == ["Hill: Ready from Wed 3 Mar. Should be picked by Wed 3 Mar"]
    reserve(coop.clerk, coop.hill, 3)
    expect page_of(coop.ann, coop.hill).plot.status == :booked
  })
}

test "a paused plot isn't listed, booked or on the sheet until it's resumed" {
  play(() => {
    coop = with_hill_unbooked()
    coop.pause(coop.hill)
    expect listed(coop.clerk.open_tab("/office")).is_empty()
    expect reserve(coop.clerk, coop.hill, 3) fails e
      and e.message == "This plot is paused. Ask the clerk to resume it."
    expect listed(coop.leader.open_tab("/crew?day=2027-03-03")).is_empty()

    coop.clerk.send(Server.plots.resume(coop.hill))
    expect listed(coop.clerk.open_tab("/office"))
      == ["Hill: Ready from Wed 3 Mar. Should be picked by Wed 10 Mar"]
    reserve(coop.clerk, coop.hill, 3)
    expect listed(coop.leader.open_tab("/crew?day=2027-03-03")) == ["Hill: 7 days' growth"]
  })
}

test "the chart shows each day's bookings against its capacity, to scale" {
  play(() => {
    coop = cooperative()
    set_terms(coop.clerk, Terms { daily_bushes: 2_000, rest_days: [:friday] })
    reserve(coop.ann, coop.hill, 3)
    reserve(coop.bo, coop.brook, 3)
    reserve(coop.clerk, coop.add_plot("Ridge", 1_000, picked: -5), 4)
    coop.add_special_day(4, 500, "Short crew")

    tab = coop.clerk.open_tab("/office")
    expect tab.count(css(".load")) == 14
    expect tab.texts(css(".amount"))[..5] == ["0", "1,100", "1,000", "Off", "0"]
    expect tab.texts(css(".over .amount")) == ["1,000"]
    heights = [(2, "booked"), (2, "capacity"), (3, "booked"), (3, "capacity")].map(
      ((nth, part)) => {
        tab.attribute(css(".outlook li:nth-child({nth}) .{part}"), "style") else ""
      }
    )
    expect heights == ["height: 55%;", "height: 100%;", "height: 50%;", "height: 25%;"]

    tab.click("Wed 3 Mar: 1,100 of 2,000 booked")
    expect tab.texts(css(".plot-name")) == ["Brook", "Hill"]
  })
}
