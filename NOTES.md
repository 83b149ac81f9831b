# Notes

README.md says what a *turn* is, and when one is *settled* or *owed*.

## Rules that must always hold
Who may see and do what:

| | Farmer | Crew leader | Clerk |
|-|-|-|-|
| See a plot, its turn and its pickings | Their own | All | All |
| Reserve, move or cancel a turn | Their own | Their own | All |
| Record a picking, or remove a mistaken one | No | Yes | Yes |
| Register a plot, edit it or pause it | No | No | Yes |
| Set the range of days and the crew's capacity | No | No | Yes |
| See a plan to catch up, or confirm one | No | No | Yes |
| See which plots can swap days, or swap them | No | No | Yes |
| See accounts, invite people and give roles | No | No | Yes |

- A farmer learns nothing about another's plots, apart from how much room each day has left, and whether it's overbooked. A screen's speed may hint at the number of plots.
- A plot's range always runs from its last actual picking, and never from a day that was only reserved.
- No booking, plan or swap gives a plot a day before its shoots have regrown, and the crew is never sent to such shoots without being told so.
- A future day never ends up past its capacity by gaining a turn, whether in a booking, a move, a plan or a swap, or by more bushes being added to one of its plots. So a day that's already overbooked refuses even a swap that would make it no worse.
- Each plot holds at most one future turn, and a paused plot never gains one.
- Recording a picking, editing a plot, and changing the range or the capacity never move or cancel a turn. Nor does a new range add a settled turn to what the crew owes, or take one away.
- A turn that's too early by the current range is flagged until it's moved, cancelled, picked or settled.
- While a turn is waiting on a day, the crew's sheet, the office and its farmer agree on whether that day is overbooked, unless "Too early" is shown instead, or the farmer is told that the crew isn't working on it.
- Today's booked bushes are those of today's turns that are still waiting or were picked today, including a picked one that's brought back by removing a mistake. Each has the bushes that its plot has now. Reserving another day takes nothing off, and nor does pausing a plot that's been picked. Cancelled turns, earlier days' turns and pickings with no turn don't count, and nor does a turn while it has lapsed, even if its plot is picked.
- Whatever else a farmer's notice says, it names today's turn if the crew is due, and otherwise the turn that the crew is behind with. It names both just when it flags today's and the plot has no later one.
- A move, a swap or a plan is saved whole or not at all, so one that's refused leaves each plot with the turn that it had. A swap changes no other plot's turn. A plan is saved exactly as it was shown, and looking at one changes nothing.
- A plan never loses a plot its turn without giving it another, and a good turn only moves to a later day inside its range. Once it's saved, no plot that it marked "Late" or "No room" has room on a future day in its range.
- No picking is recorded for a day that hasn't come, for one more than 180 days ago, or twice for one plot on one day. No saved one is lost for its age.

## Other rules that a user would notice

### Days and turns
- A day is a day in Kenya (UTC+3), wherever the phone or the server is.
- A turn is one whole plot on one day. A plot that's bigger than the crew's day has to be registered in parts.
- An open day that's past a plot's range is marked as late.
- The clerk can give the crew weekly rest days, and give any date a capacity of its own, which overrides a rest day. That special day's reason is shown to the farmers whose calendars have it.
- A turn whose day has come is no longer the plot's one future turn, so the farmer may reserve a day beside it. If the crew then comes late, that day is flagged as too early.
- A plot with several turns waiting whose days have come is listed once, by the latest.
- A turn that's flagged keeps its room in the crew's day until it's moved or cancelled, or lapses.
- A settled turn *lapses* if it's too early by the range that settled it. Recording or removing a picking can complete it, make it lapse or bring it back, by that same range. If an older release didn't save that range, it's the one that the book had when it was opened.
- If the server's clock is put back, a settled turn stays settled, and pausing its plot cancels it.
- If the crew owes a turn but by the current range the plot isn't ready today, the crew's sheet and the farmer's screen say until when. So does the office's list, if it has that plot.

### Flags and notices
- A day that's overbooked is flagged to the clerk, the crew leader and its farmers, and the sheet and the list of special days give the excess. Today is only overbooked while one of its turns is waiting.
- "Too early" comes before any other flag. Otherwise a notice names today if it's overbooked, and then the plot's future day if that is.
- For a turn, today or later, on a day whose capacity is 0, the notice says "The crew isn't working on Wednesday 3 March", with any reason, in place of the words about overbooking. If that turn is too early, it says that instead. Badges and totals count the day as overbooked.
- After a flag, a notice names a turn that's owed on another day, as in "The plot's turn is today." or "The turn on Wednesday 3 March is still waiting.", and says if the crew isn't working today. That the plot isn't ready comes last.
- The office lists a plot that has no turn, and isn't paused, from two days before its range begins. Until the range begins, its line also says when it will be ready.
- The office's "Turning coarse" counts every plot that's past its range and isn't paused, whatever its turn. The badge of that name is only for a plot with no turn.

### Pickings
- A picking is recorded as it happened, even if the plot had no turn, it was too early, or the crew picked more than its capacity. It may have the weight of its green leaf, which the plot's farmer can see.
- A picking on or after a turn's day completes that turn. An earlier one leaves it in place.
- A date that's more than 180 days ago is refused beside its field, with its year, even if the plot already has a picking on it. The form keeps what was typed.
- The last picking is the one with the latest date, in whatever order they were recorded. Removing it brings back the range and the turn as they were. A picking can be removed at any age, unless it's the plot's only one.
- Removing a picking or a special day is refused if someone has changed it since it was shown.

### Plots
- A plot can't be given both the name and the farmer's name of another. Case, extra spaces, unseen marks and the shape of an apostrophe (' ’ ‘ ʼ ʻ ´ or a backtick) don't make a name different, though it's shown as typed. If a book has two such plots, either can be paused or edited.
- A plot that's given to another account takes its turn and its pickings along, and its new farmer may see who reserved that turn. An invitation can't be withdrawn while a plot names its account.
- A plot can be paused, as after pruning, and resumed. It's never deleted.
- A tap on a farmer's phone number calls it. Anything else in that field, such as two numbers or more than 15 digits, is only shown.
- Whatever people type wraps, on every screen and form, even if it has no spaces. Only the signed-in person's name in the header is shortened instead, and their account's screen has all of it.

### Catching up
- The order throughout is oldest last picking, then more bushes, then first registered.
- A waiting turn, today or later, is *good* if it isn't flagged as too early and has a place. On each day, picked turns have their places first. The rest that aren't too early are taken in order, and each has a place if it still fits.
- The plan takes every plot that isn't paused and has no good turn, if it has a turn that's missed, too early or without a place, or if it has no account and is under "Needs attention".
- Those plots are first taken in order, as if the lines above had been saved, so a turn that's further down still takes its room. Each gets the first of these that there is:
  1. The earliest open day in its range.
  2. The earliest future day in its range on which moving one good turn would make room. That turn moves to the earliest later day that's open in its own range, before the plot leaves its old day. If several could, the last in order gives way. A turn never gives way if this plan gave it its day, or if its plot is due today, behind or left out.
  3. Its earliest late day, marked "Late".
  4. "No room". It keeps all that it has.
- The lines marked "Late" or "No room" are then gone through again, in order, as if all the lines had been saved, until nothing changes. Each takes the earliest day in its range that's now open. Failing that, one with "No room" takes its earliest late day, if one is now open. No more turns give way in this, the lines keep their order, and the clerk sees only the final plan.
- Turns are judged good once, before any line. So when a turn gives way, a plot that then fits keeps its line, and may be given the day that it had.
- A line has the plot, its farmer, phone and bushes, why it's there, its old day and its new one. With several turns, the old day and the reason are the latest's. A turn that gives way has its own line, above the plot that it makes room for. An empty plan says "Nothing to catch up."
- A plot that's left out keeps all that it has, and can be put back. Either way, the other days are worked out again.
- Confirming is as if the clerk had cancelled all of the waiting turns of each plot with a new day, and then reserved those days.
- A plan on the screen doesn't follow other people's changes. If its plots, their old days or their new days would now be different, confirming saves nothing, and she sees the new plan with "The plan has changed. Check it again." No other change stops her, not even one to the order of the lines.
- Where a plan or a swap changed a plot's day, its screen says "The clerk moved this turn from Wed 3 Mar." for as long as that's its future turn. A plan that gives it the same day again leaves those words.

### Swapping days
- A clerk has "Swap days" on the screen of a plot with a future turn. Its list goes by day, then first registered, and a line has the plot, its farmer, phone, bushes and day. An empty list says "No plot to swap with."
- Once she has chosen a plot and confirmed, both turns are shown as reserved by her.
- She's told why a swap is refused. If either plot's future day has changed since she chose, or has come, that's "One of these turns has changed. Check it again."
