// A plan of new days for the plots that have no good turn, which the clerk confirms in one go.
import time { Date }
import server/backend { Now, User }
import ../share/days
import ./access { Caller }
import ./places
import ./planner { Line }
import ./state { State }

// `left_out` has the ids of the plots that are to keep all that they have.
export query plan(user: User, db: State, now: Now, left_out: List<Text>) -> List<Line> {
  work_out(db, access.reader(user), days.in_kenya(now), left_out)
}

fn work_out(db: State, caller: Caller, today: Date, left_out: [Text]) -> List<Line> {
  caller.permit(:manage)
  skipped = Set.of(left_out)
  entries = places.in_order(db, access.all_plots(db, caller), today)
  planner.lines(db, entries.filter(it => not skipped.has(it.id)), today)
}
