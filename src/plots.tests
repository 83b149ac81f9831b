import test_tabs { css }
import server/scenarios
import ../share/days { march }
import ./account { joined, signed_in }
import ./main { play }
import ./people { invited }

test "only the clerk registers a plot, and a farmer can't read the register" with scenarios {
  play(() => {
    (clerk, (leader, _), ann) = (signed_in("clerk"), invited("leader", :crew_leader), joined("ann"))
    registering =
      Server.plots.register(Details { name: "Hill", farmer: "Ann", bushes: 400 }, march(0))
    for outsider in [copy leader, copy ann] {
      expect outsider.send(registering) fails e and e.message == "Only the clerk can do that."
    }

    _ = clerk.send(registering)
    expect leader.send(Server.plots.list()).map(plot => plot.name) == ["Hill"]
    expect ann.send(Server.plots.list()) fails e and e.kind is :forbidden
  })
}

test "a plot isn't registered twice, or to an account that doesn't exist" with scenarios {
  play(() => {
    clerk = signed_in("clerk")
    hill = Details { name: "Hill", farmer: "Ann", bushes: 400 }
    _ = clerk.send(Server.plots.register(hill, march(0)))
    expect clerk.send(Server.plots.register(Details { ..hill, name: " hill" }, march(0))) fails e
      and e.message == "Ann already has a plot by that name."
    expect clerk.send(
      Server.plots.register(Details { ..hill, account_id: "nobody" }, march(0))
    ) fails e and e.message == "That account no longer exists."
    _ = clerk.send(Server.plots.register(Details { ..hill, farmer: "Bo" }, march(0)))
  })
}

test "the register lists each plot, by its farmer" with scenarios, test_tabs {
  play(() => {
    clerk = signed_in("clerk")
    _ = clerk.send(
      Server.plots.register(Details { name: "Brook", farmer: "Bo", bushes: 1200 }, march(0))
    )
    _ = clerk.send(
      Server.plots.register(Details { name: "Hill", farmer: "Ann", bushes: 400 }, march(0))
    )
    tab = clerk.open_tab("/plots")
    expect tab.texts(css("tbody td")) == ["Hill", "Ann", "400", "Brook", "Bo", "1,200"]
  })
}
