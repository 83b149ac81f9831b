// Swapping two plots' days. The numbered cases are the owner's.
import server/scenarios { anonymous }
import ../share/days { march }
import ./helpers { Cooperative, cooperative, pass_days, reserve }
import ./main { play }

with scenarios

// Hill has the first of those days, and Ridge the second. Ridge has Hill's size and range, and no
// account. This also returns its id.
pub fn hill_and_ridge(hill_day: Int, ridge_day: Int) -> (Cooperative, Text) {
  coop = cooperative()
  ridge = coop.add_plot("Ridge", 600, picked: -4)
  reserve(coop.ann, coop.hill, hill_day)
  reserve(coop.clerk, ridge, ridge_day)
  (coop, ridge)
}

// Each line is as in "Ridge 5", with a day in March.
fn listed(coop: Cooperative, plot_id: Str) -> List<Text> {
  lines = coop.clerk.send(Server.swaps.partners(plot_id))
  lines.map(it => "{it.details.name} {it.swap.other.day.day}")
}

test "case 2: a plot is listed if each day is inside the other's range" {
  play(() => {
    (coop, _) = hill_and_ridge(3, 5)
    reserve(coop.bo, coop.brook, 8)
    expect listed(coop, coop.hill) == ["Ridge 5", "Brook 8"]
    if each(true, false) {
      reserve(coop.ann, coop.hill, 9)
    } else {
      reserve(coop.bo, coop.brook, 2)
    }

    expect listed(coop, coop.hill) == ["Ridge 5"]
  })
}

test "plots on one day are listed in the order that they were registered" {
  play(() => {
    (coop, _) = hill_and_ridge(3, 5)
    (vale, acre) = (coop.add_plot("Vale", 100, picked: -4), coop.add_plot("Acre", 200, picked: -5))
    reserve(coop.clerk, acre, 5)
    reserve(coop.clerk, vale, 5)
    expect listed(coop, coop.hill) == ["Ridge 5", "Vale 5", "Acre 5"]
  })
}

test "case 3: a plot on the same day isn't listed, and nor is one with no future turn" {
  play(() => {
    coop = cooperative()
    vale = coop.add_plot("Vale", 400, picked: -4)
    reserve(coop.ann, coop.hill, 3)
    reserve(coop.clerk, vale, 3)
    expect listed(coop, coop.hill).is_empty() and listed(coop, coop.brook).is_empty()

    reserve(coop.clerk, vale, 4)
    expect listed(coop, vale) == ["Hill 3"]
    pass_days(2)
    expect listed(coop, vale).is_empty() and listed(coop, coop.hill).is_empty()
  })
}

test "only a clerk sees the list" {
  play(() => {
    (coop, _) = hill_and_ridge(3, 5)
    expect anonymous().send(Server.swaps.partners(coop.hill)) fails e and e.kind is :signed_out
    for outsider in [coop.ann, coop.bo, coop.leader] {
      expect outsider.send(Server.swaps.partners(coop.hill)) fails e
        and e.message == "Only the clerk can do that."
    }
  })
}
