import tasks
import server/scenarios { anonymous, kill, start }
import ../share/days { march }
import ../share/rounds { Terms }
import ./helpers { cooperative, pass_days, set_terms }
import ./main { play }

// The call that a page would make if it showed the plot with this upcoming turn, and none due.
fn reserving(plot_id: Str, day: Int, from: Int? = none) -> calls.ExportCall<()> {
  Server.turns.reserve(Seen.of(Held { plot_id, due: none, upcoming: from.map(march) }), march(day))
}

test "a farmer can reserve either end of the range, and nothing outside it" with scenarios {
  play(() => {
    coop = cooperative()
    expect coop.ann.send(reserving(coop.hill, 2)) fails e
      and e.message == "Tue 2 Mar is too early. The shoots need until Wed 3 Mar."
    expect coop.ann.send(reserving(coop.hill, 11)) fails e
      and e.message == "Thu 11 Mar is too late. Choose a day up to Wed 10 Mar."
    expect coop.bo.send(reserving(coop.brook, 1)) fails e
      and e.message == "Turns are reserved from tomorrow on, so Mon 1 Mar can't be."
    coop.ann.send(reserving(coop.hill, 3))
    coop.ann.send(reserving(coop.hill, 10, from: 3))
  })
}

test "a day can be filled to the last bush, and no further" with scenarios {
  play(() => {
    coop = cooperative()
    coop.ann.send(reserving(coop.hill, 4))
    set_terms(coop.clerk, Terms { daily_bushes: 1_099 })
    for booker in [copy coop.bo, copy coop.clerk] {
      expect booker.send(reserving(coop.brook, 4)) fails e
        and e.message
          == "The crew no longer has room for this plot on Thu 4 Mar. Choose another day."
    }

    set_terms(coop.clerk, Terms { daily_bushes: 1_100 })
    coop.bo.send(reserving(coop.brook, 4))
  })
}

test "moving or cancelling a turn frees its day, and a refused move keeps it" with scenarios {
  play(() => {
    coop = cooperative()
    coop.ann.send(reserving(coop.hill, 4))
    coop.bo.send(reserving(coop.brook, 5))
    expect coop.ann.send(reserving(coop.hill, 5, from: 4)) fails e and e.kind is :invalid
    expect coop.bo.send(reserving(coop.brook, 4, from: 5)) fails e and e.kind is :invalid

    coop.ann.send(reserving(coop.hill, 6, from: 4))
    coop.bo.send(reserving(coop.brook, 4, from: 5))
    seen = Seen.of(Held { plot_id: coop.hill, due: none, upcoming: march(6) })
    coop.ann.send(Server.turns.cancel(seen, march(6)))
    coop.bo.send(reserving(coop.brook, 6, from: 4))
  })
}

test "only the plot's farmer or the clerk can move or cancel its turn" with scenarios {
  play(() => {
    coop = cooperative()
    coop.ann.send(reserving(coop.hill, 4))
    seen = Seen.of(Held { plot_id: coop.hill, due: none, upcoming: march(4) })
    for call in [reserving(coop.hill, 5, from: 4), Server.turns.cancel(seen, march(4))] {
      expect anonymous().send(call) fails e and e.kind is :signed_out
      expect coop.bo.send(call) fails e and e.kind is :not_found
      expect coop.leader.send(call) fails e
        and e.message == "Only the plot's farmer or the clerk can change its turn."
    }

    coop.clerk.send(reserving(coop.hill, 5, from: 4))
    expect coop.ann.send(reserving(coop.hill, 6, from: 4)) fails e
      and e.message == changed_meanwhile
  })
}

test "days past the range are offered only once none inside it is left" with scenarios {
  play(() => {
    coop = cooperative()
    pass_days(6)
    expect coop.bo.send(reserving(coop.brook, 9)) fails e and e.message.contains("too late")

    // The 8th is the last day of Brook's range.
    coop.ann.send(reserving(coop.hill, 8))
    expect coop.bo.send(reserving(coop.brook, 16)) fails e
      and e.message == "Tue 16 Mar is too late. Choose a day up to Mon 15 Mar."
    coop.bo.send(reserving(coop.brook, 15))
  })
}

test "a rest day and the ends of the calendar are refused in words" with scenarios {
  play(() => {
    coop = cooperative()
    set_terms(coop.clerk, Terms { rest_days: [:sunday] })
    expect coop.ann.send(reserving(coop.hill, 7)) fails e
      and e.message == "The crew isn't picking on Sun 7 Mar."
    seen = Seen.of(Held { plot_id: coop.hill, due: none, upcoming: none })
    for day in [Date { year: 0, month: 1, day: 1 }, Date { year: 9999, month: 12, day: 31 }] {
      expect coop.ann.send(Server.turns.reserve(seen, day)) fails e and e.kind is :invalid
    }
  })
}

test "when two farmers want the last room at once, exactly one gets it" with scenarios {
  set_time_limit(2m)
  play(() => {
    coop = cooperative()
    simulate(only: [], () => {
      (ann, bo) = tasks.all(
        () => coop.ann.post_call(reserving(coop.hill, 4)),
        () => coop.bo.post_call(reserving(coop.brook, 4)),
      )
      expect [ann, bo].count(reply => reply.status() == 200) == 1
    })
  })
}

test "a turn outlasts a restart, and isn't made again if its call is repeated" with scenarios {
  play(() => {
    coop = cooperative()
    same_call = coop.ann.with_header("idempotency-key", "k1")
    same_call.send(reserving(coop.hill, 4))
    coop.clerk.send(reserving(coop.hill, 5, from: 4))
    kill()
    start([])
    same_call.send(reserving(coop.hill, 4))
    expect coop.bo.send(reserving(coop.brook, 5)) fails e
      and e.message.contains("no longer has room")
    coop.bo.send(reserving(coop.brook, 4))
  })
}
