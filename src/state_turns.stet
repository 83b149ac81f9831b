// Saves, settles and cancels turns. A turn is settled once its day has passed, or has come and the
// plot has reserved another. The crew may still owe it, by the range at that moment, so it's kept.
// It moves through three tables:
//
// 1. `set_turn` puts it in `turns`, which has one row for each plot. It stays there until the plot
//    reserves again, even once its day has passed. `loads` adds up just these rows.
// 2. When the plot reserves again, `settle_turn` moves a turn whose day has come to
//    `earlier_turns`. That has one row for each plot too, since of the turns that one range has
//    settled, the last is owed whenever an earlier one is. If the server's clock has been put back,
//    that may not be so, and the turn that it replaces then goes to `settled_ranges`.
// 3. When the days to regrow change, `set_terms` copies each settled turn in those two tables to
//    `settled_ranges`, with the old number of days. From then on it goes by that row, which
//    outlasts the other. A settled turn with no such row goes by the current range.
//
// Cancelling a settled turn takes it out of all three. A picking changes none of them.
part of state

pub fn State.set_turn(edit self, plot_id: Str, turn: Turn) {
  @clear_turn(plot_id)
  @loads.put(turn.day, @load_on(turn.day) + turn.bushes)
  @turns.put(plot_id, turn)
}

// Call this before `set_turn` replaces a turn whose day may have come.
pub fn State.settle_turn(edit self, plot_id: Str, today: Date) {
  turn = @turns.get(plot_id) else return
  if turn.day > today { return }

  // It only stands for the turn that it replaces if it's later, and goes by the same range.
  if @earlier_turns.get(plot_id) is some(day) and not @settled_ranges.has((plot_id, day)) {
    is_covered = day <= turn.day and not @settled_ranges.has((plot_id, turn.day))
    if not is_covered { @settled_ranges.put((plot_id, day), @terms.min_days) }
  }

  @earlier_turns.put(plot_id, turn.day)
}

pub fn State.set_terms(edit self, terms: Terms, today: Date) {
  if terms.min_days != @terms.min_days {
    ids = @plots.all().keys()
    for done, plot_id in ids {
      invariant identical(self, State { ..old self, settled_ranges: @settled_ranges })
      invariant every id: Text, day: Date {
        @settled_ranges.row((id, day))
          == if ids[..done].has(id) {
            facts.range_that_settled(old self, id, day, today)
          } else {
            old @settled_ranges.row((id, day))
          }
      }

      @keep_range(plot_id, today)
    }
  }

  @terms = terms
}

fn State.keep_range(edit self, plot_id: Str, today: Date) {
  claim identical(self, State { ..old self, settled_ranges: @settled_ranges })
  claim every id: Text, day: Date {
    @settled_ranges.row((id, day))
      == if id == plot_id {
        facts.range_that_settled(old self, id, day, today)
      } else {
        old @settled_ranges.row((id, day))
      }
  }

  for day in @settled_by_current_range(plot_id, today) {
    @settled_ranges.put((plot_id, day), @terms.min_days)
  }
}

pub fn State.clear_turn(edit self, plot_id: Str) {
  turn = @turns.get(plot_id) else return
  @loads.put(turn.day, @load_on(turn.day) - turn.bushes)
  @turns.remove(plot_id)
}

// Cancels the plot's turns up to that day, including those that a mistaken picking could be hiding.
pub fn State.clear_turns_through(edit self, plot_id: Str, last: Date) {
  claim changes.cancel_through(self, old self, plot_id, last)
  claim changes.are_only_to_turns(self, old self)
  claim changes.leave_other_plots(self, old self, plot_id)
  claim changes.move_load(self, old self, plot_id)

  if @turns.get(plot_id) is some(turn) and turn.day <= last { @clear_turn(plot_id) }
  if @earlier_turns.get(plot_id) is some(day) and day <= last { @earlier_turns.remove(plot_id) }
  @clear_ranges_through(plot_id, last)
}

fn State.clear_ranges_through(edit self, plot_id: Str, last: Date) {
  claim identical(self, State { ..old self, settled_ranges: @settled_ranges })
  claim every id: Text, day: Date {
    @settled_ranges.row((id, day))
      == if id == plot_id and day <= last { none } else { old @settled_ranges.row((id, day)) }
  }

  proof day_keys.are_in_order(plot_id, last)
  keys = @settled_ranges.all().under(plot_id).through((plot_id, last)).keys()
  for done, key in keys {
    invariant every it: (Text, Date) {
      @settled_ranges.row(it)
        == if keys[..done].has(it) { none } else { old @settled_ranges.row(it) }
    }

    @settled_ranges.remove(key)
  }
}
