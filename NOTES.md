# Notes

## Open questions
None.

## Rules that must always hold
Who may see and do what:

| | Farmer | Crew leader | Clerk |
|-|-|-|-|
| See a plot, its turn and its pickings | Their own | All | All |
| Reserve, move or cancel a turn | Their own | Their own | All |
| Record a picking, or remove a mistaken one | No | Yes | Yes |
| Register a plot, edit it or pause it | No | No | Yes |
| Set the range of days and the crew's capacity | No | No | Yes |
| See a plan to catch up, or confirm one | No | No | Yes |
| See which plots can swap days, or swap them | No | No | Yes |
| See accounts, invite people and give roles | No | No | Yes |

- A plot's range always runs from its last actual picking, and never from a day that was only reserved.
- Nobody can reserve a day before the shoots have regrown.
- A new booking never takes a day past the crew's capacity. Nor does moving a turn, swapping two, or adding bushes to a plot that has a future one.
- Each plot holds at most one future turn.
- A paused plot never gains a turn.
- Only a plot's farmer or the clerk can reserve, move or cancel its turn. Recording a picking never does, and nor does editing a plot, or a change to the range or the capacity.
- A turn that's too early by the current range is flagged until it is moved, cancelled, picked or settled. It's settled once its day has passed, or once its day has come and the plot reserves another beside it.
- Changing the range never adds a settled turn to what the crew owes, or takes one away.
- The crew is never sent to shoots that haven't regrown without being told so.
- While a turn is waiting on a day, the crew's sheet, the office and its farmer agree on whether that day is overbooked, unless "Too early" is shown instead, or the farmer is told that the crew isn't working on it.
- A farmer's notice never leaves out that the crew is due at her plot today, or is behind with it.
- A picked turn that's brought back by removing a mistake counts in today's total.
- A move that's refused leaves the plot with the turn that it had.
- A plan is saved whole, exactly as it was shown, or not at all. Looking at one changes nothing.
- A plan never loses a plot its turn without giving it another, and a good turn only moves to a later day inside its range.
- A plan never takes a day past its capacity, or gives a day before the shoots have regrown.
- Once a plan is saved, no plot that it marked "Late" or "No room" has room on a future day in its range.
- Both turns are swapped, or neither is. A swap changes no other plot's turn.
- No picking is recorded for a day that hasn't come, or twice for one plot on one day.
- No picking is newly saved with a date more than 180 days before today, and no saved one is lost for its age.
- A farmer learns nothing about another's plots, apart from how much room each day has left, and whether it's overbooked. A screen's speed may hint at the number of plots.

## Other rules that a user would notice
- A day is a day in Kenya (UTC+3), wherever the phone or the server is.
- If the server's clock is put back, a settled turn stays settled, and pausing its plot still cancels it.
- Turns are reserved from tomorrow on, so nothing is added to the crew's day once it has begun.
- If every day in a plot's range has gone or is full, it's offered the seven days after its range ends (or after today, if that's later), marked as late. Those are never offered while a day in the range has room for it.
- A turn whose day has come is no longer the plot's "one future turn". It stays on the crew's sheet until the plot is picked or the turn is cancelled, and the farmer may reserve one future day beside it. If the crew then comes late, that day is flagged as too early.
- The clerk may lower the capacity below what's already booked, and no turn is dropped. The day is flagged to the clerk, the crew leader and its farmers, and takes no more bookings.
- Only the clerk registers a plot. Anyone can create an account, but it can reserve nothing until the clerk gives it a plot.
- Both ends of the range count: with 7 to 14 days, a plot picked on the 1st can be booked from the 8th to the 15th.
- Until the clerk changes them, the range is 7 to 14 days, and the crew picks 6,000 bushes on every day of the week.
- A turn is one whole plot on one day. A plot that's bigger than the crew's day has to be registered in parts.
- The clerk can give the crew weekly rest days, and give any date a capacity of its own, which overrides a rest day.
- A special day's reason is shown to the farmers whose calendars have that day. If its capacity is 0, it's also in the notice of each plot with a turn on it.
- A picking on or after a turn's day completes that turn. An earlier one leaves it in place.
- A picking is recorded as it happened, even if the plot had no turn, it was too early, or the crew picked more than its capacity.
- A date that's more than 180 days ago is refused beside its field, with its year, even if the plot already has a picking on it. The form keeps what was typed.
- The last picking is the one with the latest date, in whatever order they were recorded. Removing it brings back the range and the turn as they were. A plot's only picking can't be removed.
- A turn that's flagged keeps its room in the crew's day until it's moved or cancelled, or lapses.
- A settled turn goes by the range that was in force when it was settled. If it was too early by that range, it lapses, and the crew isn't shown as behind with it. Recording or removing a picking can still complete it, make it lapse or bring it back, by that same range.
- If the crew owes a turn but by the current range the plot isn't ready today, the turn stays. The crew's sheet and the farmer's screen say that it's not ready, and until when. So does the office's list, if it has that plot.
- A turn that was already settled in a book from before this rule goes by the range that the book had when it was opened.
- A plot with several turns waiting whose days have come is listed once, by the latest. Cancelling that one cancels them all, unless it's flagged as too early.
- Today's booked bushes are those of today's turns that are still waiting or were picked today, each with the bushes that its plot has now. Reserving another day takes nothing off, and nor does pausing a plot that's been picked. Cancelled turns, earlier days' turns and pickings with no turn don't count. Nor does a turn that has lapsed, even if its plot is then picked, unless the picking that made it lapse is removed.
- While that's over today's capacity and any of those turns is waiting, the sheet and the list of special days give the excess, and each waiting plot is flagged as overbooked. Its notice names today, and then its future day if that's overbooked too. "Too early" comes first.
- For a turn, today or later, on a day whose capacity is 0, the notice says "The crew isn't working on Wednesday 3 March", with that day's reason if it has one, in place of the words about overbooking. If that turn is too early, it says that instead. The turn stays, and badges and totals still count the day as overbooked.
- A notice that flags a later day also says "The plot's turn is today." or "The turn on Wednesday 3 March is still waiting.", if that's so. If today's turn is on a day when the crew isn't working, it says that too.
- A notice for a plot that's due today doesn't also name a missed turn, unless it flags today's and the plot has no later one.
- The office lists a plot that has no turn, and isn't paused, from two days before its range begins. Until the range begins, its line also says when it will be ready.
- The office's "Turning coarse" counts every plot that's past its range and isn't paused, whatever its turn. The badge of that name is only for a plot with no turn.
- A picking may have the weight of its green leaf, which the plot's farmer can see.
- Removing a picking or a special day is refused if someone has changed it since it was shown.
- Whatever people type wraps, on every screen and form, even if it has no spaces. Only the signed-in person's name in the header is shortened instead, and their account's screen has all of it.
- A tap on a farmer's phone number calls it. Anything else in that field, such as two numbers or more than 15 digits, is only shown.
- A plot can't be given both the name and the farmer's name of another. Case, extra spaces, unseen marks and the shape of an apostrophe (' ’ ‘ ʼ ʻ ´ or a backtick) don't make a name different, though it's shown as typed. If two such plots are already saved, both stay, and either can be paused or edited.
- A plot that's given to another account takes its turn and its pickings along, and its new farmer may see who reserved that turn. An invitation can't be withdrawn while a plot names its account.
- A farmer needn't have an account. The clerk then reserves for them.
- Pausing a plot, as after pruning, cancels its turns, and it can't be booked until it's resumed. Plots are never deleted.

### Catching up
- The order throughout is oldest last picking, then more bushes, then first registered.
- A waiting turn, today or later, is *good* if it isn't flagged as too early and has a place. On each day, picked turns have their places first. The rest that aren't too early are taken in order, and each has a place if it still fits.
- The plan takes every plot that isn't paused and has no good turn, if it has a turn that's missed, too early or without a place, or if it has no account and is under "Needs attention".
- Those plots are first taken in order, as if the lines above had been saved, so a turn that's further down still takes its room. Each gets the first of these that there is:
  1. The earliest open day in its range.
  2. The earliest future day in its range on which moving one good turn would make room. That turn moves to the earliest later day that's open in its own range, before the plot leaves its old day. If several could, the last in order gives way. A turn never gives way if this plan gave it its day, or if its plot is due today, behind or left out.
  3. Its earliest late day, marked "Late".
  4. "No room". It keeps all that it has.
- The lines marked "Late" or "No room" are then gone through again, in order, as if all the lines had been saved, until nothing changes. Each takes the earliest day in its range that's now open. Failing that, one with "No room" takes its earliest late day, if one is now open. No more turns give way in this, the lines keep their order, and the clerk sees only the final plan.
- Turns are judged good once, before any line. So when a turn gives way, a plot that then fits keeps its line, and may be given the day that it had.
- A line has the plot, its farmer, phone and bushes, why it's there, its old day and its new one. With several turns, the old day and the reason are the latest's. A turn that gives way has its own line, above the plot that it makes room for. An empty plan says "Nothing to catch up."
- The clerk can leave out any line's plot, and put it back. It keeps all that it has, and the other days are worked out again.
- Confirming is as if the clerk had cancelled all of the waiting turns of each plot with a new day, and then reserved those days. The lines then stay on her screen until she leaves it.
- A plan on the screen doesn't follow other people's changes. If its plots, their old days or their new days would now be different, confirming saves nothing, and she sees the new plan with "The plan has changed. Check it again." No other change stops her, not even one to the order of the lines.
- Where a plan changed a plot's day, its screen says "The clerk moved this turn from Wed 3 Mar." for as long as that's its future turn. It says nothing of any other plot.

### Swapping days
- A clerk has "Swap days" on the screen of a plot with a future turn. It lists the other plots whose future turn is on a different day, where each plot's day is inside the other's range. They go by day, then first registered. A line has the plot, its farmer, phone, bushes and day. An empty list says "No plot to swap with."
- Once she has chosen one and confirmed, each plot has the other's day, as reserved by her. Each plot's screen names its own old day, as it does after a plan. A turn that's missed or due today stays.
- Each plot may use the room that the other leaves, so two full days can be swapped. The list doesn't go by room, so a plot is listed even if one of the two wouldn't fit. That swap is refused.
- A swap is refused unless both days end up within their capacity, even on a day that's already overbooked.
- If either plot's future day has changed since she chose, or has come, the swap is refused with "One of these turns has changed. Check it again." Any other change only stops it if a day is now outside its new plot's range, or has no room for it.
- Whenever a swap is refused, she's told why, and both plots keep their days.
