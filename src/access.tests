import calls { Seen }
import server/access_test { Customer }
import server/scenarios { anonymous }
import server/two_worlds
import ../share/days { march }
import ./account { joined, signed_in }
import ./main { play }
import ./people { invited }
import ./pickings
import ./plots { Details }
import ./turns { Held }

// This fails if a farmer can see or change what's another's, or if anyone can use what's above
// their role. It finds each export by itself.
test "each route keeps farmers apart" with scenarios {
  set_time_limit(5m)
  access_test.run(play, set_up_users, [
    :shared("/_calls/account/join"),
    :shared("/_calls/reset/*"),
    :shared("/_calls/terms/current"),
    :shared_table("loads"),  // Every farmer's turn adds to its day's.
  ])
}

// This plays a scene twice, changing only a secret, and fails if any route then sends an outsider
// something different.
test "only a clerk can tell what someone's email address is" with scenarios {
  set_time_limit(5m)
  two_worlds.run(play, worlds => {
    (clerk, (bo, _), (leader, _)) =
      (signed_in("clerk"), invited("bo"), invited("leader", :crew_leader))
    _ = worlds.secretly_either(
      owner: clerk,
      outsiders: [bo, leader, anonymous()],
      () => clerk.post_call(Server.people.invite("Ann", "ann@example.com", :farmer)),
      () => clerk.post_call(Server.people.invite("Ann", "amy@example.com", :farmer)),
    )
  })
}

// What a crew leader may use comes after `except`, so that a route that's added later is refused.
const only_for_clerks = """
  /_calls/people/* /_calls/plots/* /_calls/terms/* /_calls/turns/*
  except /_calls/plots/list /_calls/terms/current
  """

// This is called for each of two farmers, on one server.
fn set_up_users(name: Str) -> Customer {
  ((farmer, farmer_id), signed_out, clerk) =
    (invited(name), joined("old-{name}"), signed_in("clerk"))
  expect signed_out.post("/_calls/sign_out", "").status() == 204
  ((leader, _), (leaver, leaver_id)) =
    (invited("leader-{name}", :crew_leader), invited("left-{name}", :clerk))
  details = Details { name: "Hill of {name}", farmer: name, bushes: 400, account_id: farmer_id }
  plot_id = clerk.send(Server.plots.register(details, march(-4)))
  leader.send(Server.pickings.record(plot_id, march(-3), 61.5))
  nothing_held = Seen.of(Held { plot_id, due: none, upcoming: none })
  farmer.send(Server.turns.reserve(nothing_held, march(5)))
  Customer {
    people: [farmer],
    staff: [copy clerk, copy leader],  // They may see every plot.
    staff_only: [
      "/_calls/people/*", "/_calls/pickings/record", "/_calls/pickings/remove",
      "/_calls/plots/list", "/_calls/plots/register", "/_calls/terms/update",
    ],
    refused: [(signed_out, "/_calls/account/me"), (leader, only_for_clerks)],
    leavers: [(leaver, clerk.new_call(Server.people.set_disabled(leaver_id, true)))],
  }
}
