// The range of days and the crew's capacity, which the clerk sets.
import calls { Edit }
import time { Date }
import server/backend { Tx, User }
import ../share/days
import ../share/rounds { Terms }
import ./access
import ./facts
import ./state { State }

export query current(_user: User, db: State) -> Terms { db.terms }

// Turns that no longer fit the terms are flagged, and never moved. Settled ones keep their range.
// allow(mass-assignment): the clerk sets every one of the terms.
export mutation update(edit db: State, edit tx: Tx, change: Edit<Terms>) -> Terms {
  claim identical(db, State { ..old db, terms: db.terms, settled_ranges: db.settled_ranges })
  claim if succeeds { db.terms == change.over(old db.terms) }

  // Changing the range never adds a settled turn to what the crew owes, or takes one away.
  claim every id: Text, day: Date {
    today = days.in_kenya(tx.now)
    if db.plots.row(id) is not none {
      facts.range_that_settled(db, id, day, today)
        == facts.range_that_settled(old db, id, day, today)
    }
  }

  access.author(tx).permit(:manage)
  db.set_terms(change.over(db.terms), days.in_kenya(tx.now))
  db.terms
}
