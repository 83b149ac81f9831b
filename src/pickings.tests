import server/scenarios { move_clock }
import ../share/days { march }
import ../share/rounds { Range }
import ./helpers { Cooperative, cooperative, page_of, unweighed }
import ./main { play }

fn hill_range(coop: Cooperative) -> Range { page_of(coop.ann, coop.hill).plot.schedule.range }

test "the range runs from the latest picking, in whatever order they're recorded" with scenarios {
  play(() => {
    coop = cooperative()
    expect hill_range(coop) == Range { first: march(3), last: march(10) }
    coop.pick(coop.hill, march(1))
    coop.pick(coop.hill, march(-1))
    expect hill_range(coop) == Range { first: march(8), last: march(15) }

    history = coop.ann.send(Server.pickings.history(coop.hill))
    expect history.map(entry => (entry.day, entry.days_since_previous))
      == [(march(1), some(2)), (march(-1), some(3)), (march(-4), none)]
    expect history.map(entry => entry.recorded_by) == ["Leader", "Leader", "Clerk"]
  })
}

test "removing a picking brings back the range, but a plot keeps its only one" with scenarios {
  play(() => {
    coop = cooperative()
    coop.pick(coop.hill, march(1))
    coop.remove_picking(coop.hill, march(1))
    expect hill_range(coop).first == march(3)
    expect coop.remove_picking(coop.hill, march(-4)) fails e
      and e.message == "The plot's range runs from this picking. Record the right one first."
  })
}

test "a picking isn't recorded twice, or before its day has begun in Kenya" with scenarios {
  play(() => {
    coop = cooperative()
    coop.pick(coop.hill, march(1))
    expect coop.pick(coop.hill, march(1)) fails e
      and e.message == "This plot's picking on Mon 1 Mar has already been recorded."

    move_clock(11h + 59m)
    expect coop.pick(coop.hill, march(2)) fails e and e.message == "Tue 2 Mar hasn't come yet."
    move_clock(1m)
    coop.pick(coop.hill, march(2))
  })
}

test "a farmer can't change their own pickings, or read another's" with scenarios {
  play(() => {
    coop = cooperative()
    coop.pick(coop.hill, march(0))
    for call in [
      Server.pickings.record(coop.hill, march(1), none),
      Server.pickings.remove(unweighed(coop.hill, march(0))),
    ] {
      expect coop.ann.send(call) fails e
        and e.message == "Only the crew leader or the clerk can record a picking."
    }

    expect coop.bo.send(Server.pickings.history(coop.hill)) fails e and e.kind is :not_found
  })
}
