import random
import test_tabs { css }
import server/scenarios { wait }
import ../share/days { march }
import ../share/rounds { Terms }
import ./account { joined, signed_in }
import ./bare_books { clerk_on, put_plot }
import ./helpers { cooperative, edit_plot, page_of, pass_days, reserve, seen_turns, set_terms }
import ./main { play }
import ./people { invited }
import ./standing

test "only the clerk registers a plot, and a farmer can't read the register" with scenarios {
  play(() => {
    (clerk, (leader, _), ann) = (signed_in("clerk"), invited("leader", :crew_leader), joined("ann"))
    registering =
      Server.plots.register(Details { name: "Hill", farmer: "Ann", bushes: 400 }, march(0))
    for outsider in [copy leader, copy ann] {
      expect outsider.send(registering) fails e and e.message == "Only the clerk can do that."
    }

    _ = clerk.send(registering)
    expect leader.send(Server.standing.all()).map(plot => plot.details.name) == ["Hill"]
    expect ann.send(Server.standing.all()) fails e and e.kind is :forbidden
  })
}

test "a plot isn't registered twice, or to an account that doesn't exist" with scenarios {
  play(() => {
    clerk = signed_in("clerk")
    hill = Details { name: "Hill", farmer: "Ann", bushes: 400 }
    _ = clerk.send(Server.plots.register(hill, march(0)))
    expect clerk.send(Server.plots.register(Details { ..hill, name: " hill" }, march(0))) fails e
      and e.message == "Ann already has a plot by that name."
    expect clerk.send(
      Server.plots.register(Details { ..hill, account_id: "nobody" }, march(0))
    ) fails e and e.message == "That account no longer exists."
    _ = clerk.send(Server.plots.register(Details { ..hill, farmer: "Bo" }, march(0)))
  })
}

test "a plot isn't registered twice under names that read the same" with scenarios {
  play(() => {
    clerk = signed_in("clerk")
    hill = Details { name: "Upper Hill", farmer: "Ann Ng'ang'a", bushes: 400 }
    _ = clerk.send(Server.plots.register(hill, march(0)))
    again =
      each(Details { ..hill, name: "Upper  Hill" }, Details { ..hill, farmer: "Ann Ng’ang’a" })
    expect clerk.send(Server.plots.register(again, march(0))) fails e
      and e.message.ends_with("already has a plot by that name.")
  })
}

test "a plot isn't registered twice, or renamed to another, by an apostrophe's shape"
    with scenarios {
  play(() => {
    coop = cooperative()
    hill = Details { name: "Hill", farmer: "Ng'ang'a", bushes: 400 }
    _ = coop.clerk.send(Server.plots.register(hill, march(0)))
    farmer: FarmerName = each("Ng`ang`a", "Ng´ang´a", "Ngʻangʻa")
    refusal = "{farmer} already has a plot by that name."
    expect coop.clerk.send(Server.plots.register(Details { ..hill, farmer }, march(0))) fails e
      and e.message == refusal

    anns = page_of(coop.clerk, coop.hill).plot.details
    renaming = Server.plots.update(coop.hill, Edit.of(anns, Details { ..anns, farmer }))
    expect coop.clerk.send(renaming) fails e and e.message == refusal
    _ = coop.clerk.send(Server.plots.register(Details { ..hill, farmer: "Nganga" }, march(0)))

    // It's still shown as it was typed.
    ridge = Details { name: "Ridge", farmer, bushes: 400 }
    id = coop.clerk.send(Server.plots.register(ridge, march(0)))
    expect page_of(coop.clerk, id).plot.details == ridge
  })
}

// The name as another keyboard, or a paste from an address book, might give it.
fn retyped(name: Str, edit rng: random.Rng) -> Text {
  var typed = ""
  for char in " {name} ".chars {
    ways: List<Text> = match char {
      ' ' => [" ", "  ", "\t", "\u{a0}", " \u{200b} "]
      '\'' => ["'", "’", "‘", "ʼ", "`", "´", "ʻ"]
      else => ["{char}", unicode.upper("{char}"), unicode.nfd("{char}"), "{char}\u{200e}"]
    }

    typed.add(ways[rng.below(ways.size)])
  }

  typed
}

test "names are the same exactly when they read the same, however they're typed" (seed: Int) {
  var rng = random.new(seed)
  names: [Str] = ["ann ng'ang'a", "ann nganga", "wanjirũ", "wanjiru", "plot 1 2", "plot 12"]
  for first in names {
    for second in names {
      (one, other) = (retyped(first, edit rng), retyped(second, edit rng))
      expect is_same_name(one, other) == (first == second)
    }
  }
}

// Which of a few names a plot and its farmer have, however they're typed.
type Naming = (Int, Int)

fn named(naming: Naming, edit rng: random.Rng) -> Details {
  (names, farmers): ([Str], [Str]) =
    (["ng'eno's hill", "ngenos hill"], ["ng'ang'a", "nganga", "bo"])
  Details {
    name: retyped(names[naming.0], edit rng),
    farmer: retyped(farmers[naming.1], edit rng),
    bushes: 1 + rng.below(500),
  }
}

// The book may begin with such pairs, as an earlier release could have left it.
test "a plot is refused exactly when it would newly have another's name and farmer" (seed: Int) {
  var rng = random.new(seed), db = State {}, namings = Map<Text, Naming>()
  var tx = clerk_on(1)
  for _ in 0..3 {
    id = tx.new_id()
    naming = (rng.below(2), rng.below(2))
    put_plot(edit db, id, named(naming, edit rng), picked: 0)
    namings[id] = naming
  }

  for _ in 0..12 {
    naming = (rng.below(2), rng.below(3))
    (details, is_taken) = (named(naming, edit rng), namings.values().has(naming))
    if rng.below(4) == 0 {
      id = register(edit db, edit tx, details, march(0)) catch _ {
        expect is_taken
        continue
      }

      expect not is_taken
      namings[id] = naming
    } else {
      id = copy namings.keys()[rng.below(namings.size)]
      saved = details_of(access.plot(db, access.author(tx), id, :see))
      is_refused = update(edit db, edit tx, id, Edit.of(saved, details)) fails _
      expect is_refused == (is_taken and namings[id] != naming)
      if not is_refused { namings[id] = naming }
    }
  }
}

test "two plots that are already saved under one name can each be edited and paused" {
  var db = State {}, tx = clerk_on(1)
  twins: List<FarmerName> = ["Ng'ang'a", "Ng`ang`a"]
  for id in twins {
    put_plot(edit db, id, Details { name: "Hill", farmer: id, bushes: 400 }, picked: 0)
  }

  for id in twins {
    saved = Details { name: "Hill", farmer: id, bushes: 400 }
    edited = Details { ..saved, phone: "0712 345678", directions: "Uphill", bushes: 450 }
    expect update(edit db, edit tx, id, Edit.of(saved, edited)) == edited
    pause(edit db, edit tx, Seen.of(turns.held(db, id, march(1))))
    expect access.plot(db, access.author(tx), id, :see).row.is_paused
  }
}

test "a plot with a turn can only grow as far as its day has room" with scenarios {
  play(() => {
    coop = cooperative()
    set_terms(coop.clerk, Terms { daily_bushes: 1_200 })
    reserve(coop.ann, coop.hill, 4)
    reserve(coop.bo, coop.brook, 4)
    hill = page_of(coop.clerk, coop.hill).plot.details
    (full, too_big) = (Details { ..hill, bushes: 700 }, Details { ..hill, bushes: 701 })
    expect coop.clerk.send(Server.plots.update(coop.hill, Edit.of(hill, too_big))) fails e
      and e.message == "That many won't fit on Thu 4 Mar. Move or cancel the plot's turn first."
    _ = coop.clerk.send(Server.plots.update(coop.hill, Edit.of(hill, full)))
    expect page_of(coop.bo, coop.brook).offers.first_where(it => it.day == march(4))?.room == 500

    // It can always shrink, even on a day that stays overbooked.
    set_terms(coop.clerk, Terms { daily_bushes: 100 })
    _ = coop.clerk.send(Server.plots.update(coop.hill, Edit.of(full, hill)))
  })
}

test "a plot can be recounted on the day of its turn, however full that is" with scenarios {
  play(() => {
    coop = cooperative()
    reserve(coop.ann, coop.hill, 3)
    pass_days(2)
    hill = page_of(coop.clerk, coop.hill).plot.details
    recounted = Details { ..hill, bushes: 1_001 }
    expect coop.clerk.send(Server.plots.update(coop.hill, Edit.of(hill, recounted))) == recounted
  })
}

test "pausing a plot also cancels a turn that the crew has missed" with scenarios {
  play(() => {
    coop = cooperative()
    reserve(coop.ann, coop.hill, 3)
    pass_days(3)
    reserve(coop.ann, coop.hill, 9)
    coop.pause(coop.hill)
    expect page_of(coop.ann, coop.hill).held
      == Held { plot_id: coop.hill, due: none, upcoming: none }
  })
}

test "a plot that changes hands takes its turn and its pickings along" with scenarios {
  play(() => {
    coop = cooperative()
    reserve(coop.ann, coop.hill, 4)
    hill = page_of(coop.clerk, coop.hill).plot.details
    sold = Details { ..hill, account_id: page_of(coop.bo, coop.brook).plot.details.account_id }
    selling = Server.plots.update(coop.hill, Edit.of(hill, sold))
    expect coop.ann.send(selling) fails e and e.message == "Only the clerk can do that."
    _ = coop.clerk.send(selling)

    expect coop.ann.send(Server.standing.mine()).is_empty()
    expect coop.ann.send(Server.pickings.history(coop.hill)) fails e and e.kind is :not_found
    expect coop.bo.send(Server.pickings.history(coop.hill)).size == 1
    expect page_of(coop.bo, coop.hill).held.upcoming == march(4)
  })
}

test "an invitation isn't withdrawn while a plot has its account" with scenarios {
  play(() => {
    clerk = signed_in("clerk")
    clerk.send(Server.people.invite("Cy", "cy@example.com", :farmer))
    cy = clerk.send(Server.people.list()).first_where(it => it.is_invited) else panic("invited")
    ridge = Details { name: "Ridge", farmer: "Cy", bushes: 400, account_id: cy.id }
    _ = clerk.send(Server.plots.register(ridge, march(0)))
    expect clerk.send(Server.people.withdraw(cy.id)) fails e
      and e.message == "A plot has this account as its farmer's. Edit the plot first."
  })
}

// ## Through the page

test "the register lists each plot, by its farmer" with scenarios, test_tabs {
  play(() => {
    coop = cooperative()
    reserve(coop.bo, coop.brook, 4)
    tab = coop.leader.open_tab("/plots")
    expect tab.is_visible("2 plots, with 1,100 bushes") and not tab.is_visible("Register a plot")
    expect tab.texts(css("tbody td")).chunks(6).map(cells => cells.join(" | ")) == [
      "Hill | Ann | 600 | Wed 24 Feb | – | Needs a day",
      "Brook | Bo | 500 | Mon 22 Feb | Thu 4 Mar | Booked",
    ]

    tab.type("Search", "brook")
    wait(1s)
    tab.click("Brook")
    tab.back()
    expect tab.texts(css(".row-link")) == ["Brook"]
  })
}

test "the clerk registers a plot to a farmer's account, and edits it" with scenarios, test_tabs {
  play(() => {
    (cy, tab) = (joined("cy"), signed_in("clerk").open_tab("/plots"))
    expect tab.is_visible("No plots have been registered yet.")
    tab.click("Register a plot")
    tab.type("Plot's name", "Ridge")
    tab.type("Bushes", "1200")
    tab.type("Farmer", "Cy Koech")
    tab.type("Farmer's account", "cy@")
    tab.press("down")
    tab.press("enter")
    tab.type("Last picked on", "2027-03-02")
    tab.click("Register")
    expect tab.is_visible("Tue 2 Mar hasn't come yet.")
    tab.type("Last picked on", "2027-02-27")
    tab.click("Register")
    expect tab.texts(css(".growth dd")) == ["Sat 27 Feb", "Sat 6 Mar", "Sat 13 Mar"]

    tab.click("Edit")
    expect tab.value("Farmer's account") == "cy (cy@example.com)"
    tab.type("Phone", "0712 345 678")
    tab.click("Save")
    expect tab.attribute("0712 345 678", "href") == "tel:0712345678"
    expect cy.send(Server.standing.mine()).map(page => page.plot.details.bushes) == [1_200]

    tab.click("Edit")
    tab.type("Farmer's account", "")
    tab.click("Save")
    expect cy.send(Server.standing.mine()).is_empty()
  })
}

test "pausing a plot frees its day, and it can't be booked until it's resumed"
    with scenarios, test_tabs {
  play(() => {
    coop = cooperative()
    reserve(coop.ann, coop.hill, 4)
    pausing = Server.plots.pause(seen_turns(coop.ann, coop.hill))
    expect coop.ann.send(pausing) fails e and e.message == "Only the clerk can do that."

    tab = coop.clerk.open_tab("/plots/{coop.hill}")
    tab.click("Pause")
    expect tab.is_visible("This cancels Thu 4 Mar, and it can't be booked until you resume it.")
    tab.click("Pause the plot")
    expect tab.is_visible("This plot is paused") and tab.count(css(".day")) == 0
    reserve(coop.bo, coop.brook, 4)

    edit_plot(coop.clerk, coop.hill, it => Details { ..it, bushes: 9 })
    expect reserve(coop.ann, coop.hill, 5) fails e
      and e.message == "This plot is paused. Ask the clerk to resume it."
    wait(1s)
    tab.click("Resume")
    reserve(coop.ann, coop.hill, 5)
  })
}
