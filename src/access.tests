import calls { Edit, Seen }
import server/access_test { Customer }
import server/scenarios { TestClient, anonymous }
import server/two_worlds
import ../share/days { march }
import ../share/rounds { Terms }
import ./account { joined, signed_in }
import ./catch_up
import ./helpers { cancel, cooperative, page_of, pass_days, reserve, set_terms }
import ./main { play }
import ./people { invited }
import ./pickings
import ./plots { Details }
import ./swaps { Side, Swap }
import ./turns { Held }

// This fails if a farmer can see or change what's another's, or if anyone can use what's above
// their role. It finds each export by itself.
test "each route keeps farmers apart" with scenarios {
  set_time_limit(5m)
  access_test.run(play, set_up_users, [
    :shared("/_calls/account/join"),
    :shared("/_calls/reset/*"),
    :shared("/_calls/terms/current"),
    // These show how much room others have left in a day. The tests below check that that's all.
    :shared_reply("/_calls/standing/mine"),
    :shared_reply("/_calls/standing/of_plot"),
    :shared_table("loads"),  // Every farmer's turn adds to its day's.
  ])
}

// This plays a scene twice, changing only a secret, and fails if any route then sends an outsider
// something different.
test "only a clerk can tell what someone's email address is" with scenarios {
  set_time_limit(5m)
  two_worlds.run(play, worlds => {
    coop = cooperative()
    try_turn_of(coop.hill, [coop.bo, coop.leader, anonymous()])
    _ = worlds.secretly_either(
      owner: coop.clerk,
      outsiders: [coop.bo, coop.leader, anonymous()],
      () => coop.clerk.post_call(Server.people.invite("Amy", "amelia@example.com", :farmer)),
      () => coop.clerk.post_call(Server.people.invite("Amy", "amy@example.com", :farmer)),
    )
  })
}

test "a farmer can't tell when another's plot was picked, or what it gave" with scenarios {
  set_time_limit(5m)
  two_worlds.run(play, worlds => {
    coop = cooperative()
    reserve(coop.bo, coop.brook, 5)
    reserve(coop.ann, coop.hill, 4)
    _ = worlds.secretly_either(
      owner: coop.leader,
      outsiders: [coop.bo, anonymous()],
      () => coop.leader.post_call(Server.pickings.record(coop.hill, march(0), 80.0)),
      () => coop.leader.post_call(Server.pickings.record(coop.hill, march(1), 95.5)),
    )
    try_turn_of(coop.hill, [coop.bo, anonymous()])
  })
}

test "a farmer can't tell that another has a plot" with scenarios {
  set_time_limit(5m)
  two_worlds.run(play, worlds => {
    coop = cooperative()
    ridge = Details {
      ..page_of(coop.ann, coop.hill).plot.details,
      name: "Ridge",
      phone: "0712 345",
    }

    _ = worlds.secretly(
      owner: coop.clerk,
      outsiders: [coop.bo, anonymous()],
      () => coop.clerk.post_call(Server.plots.register(ridge, march(0))),
    )
    try_turn_of(coop.hill, [coop.bo, anonymous()])
  })
}

// Unlike src/privacy.stet, this finds any new export by itself.
test "a farmer with a turn today can tell if it's overbooked, but not by how much" with scenarios {
  set_time_limit(5m)
  two_worlds.run(play, worlds => {
    coop = cooperative()
    set_terms(coop.clerk, Terms { daily_bushes: 1_100 })
    reserve(coop.bo, coop.brook, 4)
    reserve(coop.ann, coop.hill, 4)
    pass_days(3)
    hill = page_of(coop.ann, coop.hill).plot.details
    (some_bushes, more) = (Details { ..hill, bushes: 700 }, Details { ..hill, bushes: 900 })
    _ = worlds.secretly_either(
      owner: coop.clerk,
      outsiders: [coop.bo, anonymous()],
      () => coop.clerk.post_call(Server.plots.update(coop.hill, Edit.of(hill, some_bushes))),
      () => coop.clerk.post_call(Server.plots.update(coop.hill, Edit.of(hill, more))),
    )
    expect page_of(coop.bo, coop.brook).plot.status == :overbooked
    try_turn_of(coop.hill, [coop.bo, anonymous()])
  })
}

// two_worlds can't make up a Seen, so the outsiders send these calls in the scene.
fn try_turn_of(plot_id: Str, outsiders: [TestClient]) {
  seen = Seen.of(Held { plot_id, due: none, upcoming: march(4) })
  side = Side { plot_id, day: march(4) }
  for outsider in outsiders {
    _ = outsider.post_call(Server.turns.reserve(seen, march(6)))
    _ = outsider.post_call(Server.turns.cancel(seen, march(4)))
    _ = outsider.post_call(Server.catch_up.confirm([], Seen.of(Map())))
    _ = outsider.post_call(Server.swaps.swap(Seen.of(Swap { own: side, other: side })))
  }
}

// What a crew leader may use comes after `except`, so that a route that's added later is refused.
const only_for_clerks = """
  /_calls/catch_up/* /_calls/people/* /_calls/plots/* /_calls/special_days/* /_calls/swaps/*
  /_calls/terms/* /_calls/turns/* except /_calls/terms/current
  """

// This is called for each of two farmers, on one server.
fn set_up_users(name: Str) -> Customer {
  ((farmer, farmer_id), signed_out, clerk) =
    (invited(name), joined("old-{name}"), signed_in("clerk"))
  expect signed_out.post("/_calls/sign_out", "").status() == 204
  ((leader, _), (leaver, leaver_id)) =
    (invited("leader-{name}", :crew_leader), invited("left-{name}", :clerk))
  details = Details { name: "Hill of {name}", farmer: name, bushes: 400, account_id: farmer_id }
  plot_id = clerk.send(Server.plots.register(details, march(-4)))
  leader.send(Server.pickings.record(plot_id, march(-3), 61.5))
  reserve(farmer, plot_id, 5)
  cancel(farmer, plot_id, 5)
  reserve(farmer, plot_id, 5)
  Customer {
    people: [farmer],
    staff: [copy clerk, copy leader],  // They may see every plot.
    staff_only: [
      "/_calls/crew/*", "/_calls/people/*", "/_calls/pickings/record", "/_calls/pickings/remove",
      "/_calls/standing/all", "/_calls/plots/*", "/_calls/special_days/*", "/_calls/terms/update",
      "/_calls/catch_up/*", "/_calls/swaps/*",
    ],
    refused: [(signed_out, "/_calls/account/me"), (leader, only_for_clerks)],
    leavers: [(leaver, clerk.new_call(Server.people.set_disabled(leaver_id, true)))],
  }
}
