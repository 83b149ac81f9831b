// Dates on which the crew picks more or less than usual, such as a holiday.
import calls { Seen }
import time { Date }
import server/backend { Now, Tx, User }
import ../share/days
import ./access
import ./day_totals
import ./overbooking
import ./state { SpecialDay, State }

pub type Capacity = state.Capacity
pub type Reason = state.Reason

pub data Listed { key day: Date, capacity: Int, reason: Text, excess: Int }

export query coming(user: User, db: State, now: Now) -> List<Listed> {
  claim succeeds == (access.reader(user).role == :clerk)
  claim if succeeds {
    every it in result {
      it.excess == day_totals.excess(db, days.in_kenya(now), it.day)
    }
  }

  access.reader(user).permit(:manage)
  today = days.in_kenya(now)
  db.special_days.all().from(today).to_list().map(((day, special)) => Listed {
    day,
    capacity: special.capacity,
    reason: special.reason,
    excess: overbooking.excess_on(db, today, day),
  })
}

// The day's turns stay, even if they no longer fit. They're then flagged as overbooked.
export mutation add(edit db: State, edit tx: Tx, day: Date, capacity: Capacity, reason: Reason) {
  claim identical(db, State { ..old db, special_days: db.special_days })
  claim db.special_days.differs_only_at(old db.special_days, day)
  claim succeeds
    == (access.author(old tx).role == :clerk
      and day >= days.in_kenya(old tx.now)
      and old db.special_days.row(day) is none)
  claim if succeeds { db.capacity_on(day) == capacity }

  access.author(tx).permit(:manage)
  if day < days.in_kenya(tx.now) {
    fail calls.invalid("{days.label(day)} has already passed.", field: "day")
  }

  if db.special_days.has(day) {
    fail calls.invalid("That's already a special day. Remove it first.", field: "day")
  }

  db.special_days.insert(day, SpecialDay { capacity, reason })
}

// A special day as a clerk saw it. They're told if it has since been set afresh.
pub data Setting { day: Date, capacity: Int, reason: Text }

export mutation remove(edit db: State, edit tx: Tx, seen: Seen<Setting>) {
  spec shown = seen.value
  claim identical(db, State { ..old db, special_days: db.special_days })
  claim db.special_days.differs_only_at(old db.special_days, shown.day)
  claim succeeds
    == (access.author(old tx).role == :clerk
      and if old db.special_days.row(shown.day) is some(was) {
        was.capacity == shown.capacity and was.reason == shown.reason
      })

  claim if succeeds { db.special_days.row(shown.day) is none }

  access.author(tx).permit(:manage)
  day = seen.value.day
  SpecialDay { capacity, reason } = db.special_days.get(day) else return
  seen.check_unchanged(Setting { day, capacity, reason })
  db.special_days.remove(day)
}
