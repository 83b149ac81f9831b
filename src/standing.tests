import server/private_rows { Private }
import server/scenarios
import ../share/days { march }
import ../share/rounds { Terms }
import ./crew
import ./helpers { Cooperative, cancel, cooperative, page_of, pass_days, reserve, set_terms }
import ./main { play }
import ./state { Plot }

fn hill_status(coop: Cooperative) -> Status { page_of(coop.ann, coop.hill).plot.status }

test "a late picking flags the next turn, until the farmer moves it" with scenarios {
  play(() => {
    coop = cooperative()
    expect hill_status(coop) == :unbooked
    reserve(coop.ann, coop.hill, 3)
    expect hill_status(coop) == :booked
    pass_days(2)
    expect hill_status(coop) == :due_today
    reserve(coop.ann, coop.hill, 10)
    pass_days(1)
    expect hill_status(coop) == :missed

    coop.pick(coop.hill, march(4))
    flagged = page_of(coop.ann, coop.hill)
    expect flagged.plot.status == :too_early and flagged.held.upcoming == march(10)
    expect flagged.offers.map(offer => offer.day) == march(11).through(march(18))
    reserve(coop.ann, coop.hill, 11)
    expect hill_status(coop) == :booked
  })
}

test "removing a mistaken picking brings back the turn that it completed" with scenarios {
  play(() => {
    coop = cooperative()
    reserve(coop.ann, coop.hill, 3)
    pass_days(2)
    coop.pick(coop.hill, march(3))
    expect hill_status(coop) == :unbooked
    reserve(coop.ann, coop.hill, 12)
    coop.remove_picking(coop.hill, march(3))
    expect page_of(coop.ann, coop.hill).held
      == Held { plot_id: coop.hill, due: march(3), upcoming: march(12) }
  })
}

test "a plot's due turn and its upcoming one are cancelled separately" with scenarios {
  play(() => {
    coop = cooperative()
    reserve(coop.ann, coop.hill, 3)
    pass_days(3)
    reserve(coop.ann, coop.hill, 9)
    (cancelled, kept) = each((3, 9), (9, 3))
    expect cancel(coop.ann, coop.hill, 5) fails e
      and e.message == "This plot has no turn on Fri 5 Mar."
    cancel(coop.ann, coop.hill, cancelled)
    left = page_of(coop.ann, coop.hill).held
    expect [left.due, left.upcoming].filter_map(day => day) == [march(kept)]
  })
}

test "new terms flag a turn that no longer fits them, and never move it" with scenarios {
  play(() => {
    coop = cooperative()
    reserve(coop.ann, coop.hill, 5)
    cases: List<(Terms, Status)> = [
      (Terms { min_days: 10 }, :too_early),
      (Terms { max_days: 8 }, :booked_late),
      (Terms { daily_bushes: 599 }, :overbooked),
      (Terms { rest_days: [:friday] }, :overbooked),
      (Terms { min_days: 9, max_days: 9, daily_bushes: 600 }, :booked),
    ]

    for (terms, status) in cases {
      set_terms(coop.clerk, terms)
      expect hill_status(coop) == status and page_of(coop.ann, coop.hill).held.upcoming == march(5)
    }
  })
}

test "a plot whose range has gone is offered the coming week" with scenarios {
  play(() => {
    coop = cooperative()
    pass_days(9)
    expect hill_status(coop) == :unbooked
    pass_days(1)
    overdue = page_of(coop.ann, coop.hill)
    expect overdue.plot.status == :overdue
    expect overdue.offers.map(offer => offer.day) == march(12).through(march(18))
    expect overdue.offers.all(offer => offer.verdict == :open_late)
  })
}

test "a farmer is refused the register and the sheet before any plot is looked at" {
  // This plot has no picking, so working out how it stands would panic.
  var db = State {}
  db.plots.put("hill", Private("ann", Plot {
    name: "Hill",
    farmer: "Ann",
    phone: "",
    directions: "",
    bushes: 400,
  }))

  (bo, now) = (backend.fake_user("bo"), march(1).start_of_day())
  expect all(bo, db, now) fails _
  expect crew.sheet(bo, db, now, none) fails _
}
