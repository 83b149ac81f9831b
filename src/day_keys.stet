// What a proof needs in order to follow a walk that starts or ends at one of a plot's days.
import time { Date }
import server/store

spec fn key_at(plot_id: Str, day: Date) -> store.Prefix<(Text, Date)> { (plot_id, day) }

// A plot's keys are in the order of their days.
pub proof fn are_in_order(plot_id: Str, limit: Date) {
  claim every day: Date {
    key_at(plot_id, limit).follows((plot_id, day)) == (day < limit)
      and key_at(plot_id, limit).covers((plot_id, day)) == (day == limit)
  } by {
    compare(plot_id, limit, day)
  }
}

proof fn compare(plot_id: Str, limit: Date, day: Date) {
  claim key_at(plot_id, limit).follows((plot_id, day)) == (day < limit)
  claim key_at(plot_id, limit).covers((plot_id, day)) == (day == limit)

  // A date is saved as a number.
  prove (day < limit) == (day.stand_in() < limit.stand_in())
}
