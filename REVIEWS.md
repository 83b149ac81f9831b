# Reviews

## 9 January 2027, after "Swap two plots' days"
Two small bugs, and none in booking, catching up or swapping. The examples start as the ticket's cases do, on Monday 1 March 2027, with 7 to 14 days and 1,000 bushes a day.

### Bugs
1. **Two phone numbers become one link that calls neither.**
   - Input: give a plot the phone `0712345678 0722111222`, and open its screen. `0712 345678 - 0722 111222` and `0712345678 (0722111222)` do the same.
   - Right: plain text with no link. NOTES.md says that anything but one number, "such as two numbers, is only shown".
   - Seen: a link to `tel:07123456780722111222`, in a scene and in Chromium. With a slash or a comma between the numbers there's no link, as there shouldn't be.
2. **A plot can be registered twice if its apostrophe is typed another way.**
   - Input: register Hill for `Ng'ang'a`, and then Hill for ``Ng`ang`a``, with the backtick that people type for an apostrophe. `Ng´ang´a` (U+00B4) and `Ngʻangʻa` (U+02BB) do the same.
   - Right: "… already has a plot by that name.", as for `Ng’ang’a`. NOTES.md says that "the shape of an apostrophe" doesn't make a name different.
   - Seen: the built server registered all four. The first two then each reserved a day, so one piece of land held two future turns.

### For the owner to decide
Each of these follows README.md or NOTES.md, and each could hurt someone.
- **Two full days can't always be swapped, and the list doesn't say which.** Hill (600) and Vale (400) fill the 3rd, and Brook (500) and Spur (500) fill the 8th. Hill's list offers Brook and Spur, though it fits in place of neither. The clerk only learns that when she confirms, perhaps after phoning the farmers: "The crew has no room for Ann's Hill on Mon 8 Mar, even with the swap." Should the list mark such plots?
- **An even swap is refused on an overbooked day.** Hill (600) has the 3rd, Ridge (600) and Vale (400) have the 5th, and the capacity is then cut to 900. Swapping Hill and Ridge would change neither day's total, and is refused. This is the open question in NOTES.md.
- **A reload loses the list of farmers to call after a plan.** Confirm a plan and reload. The screen says "Nothing to catch up.", and the office no longer lists those plots. Nobody is sent a message, so a farmer with no account hears of the new day only if the clerk remembers them. Should the last plan be kept?
- **A plan passes over a plot whose farmer has an account but can't sign in.** Disable Ann, and give Brook to an invitation that nobody accepts. On the 12th the office lists both as "Turning coarse", while "Catch up" says "Nothing to catch up." Should those count as having no account?
- **An old picking that's removed by mistake can't be put back.** Record one with its weight, and remove it 181 days later. The question gives no year and no warning, and recording it again is refused as "more than 180 days ago".

### What was tried
- **Scenes:** swapping four times in one tab, a swap and a plan whose replies are lost for two minutes and that are then sent again, a restart under a saved plan, leaving out the only line on a plan's last page, and a picking form left open overnight. Also odd weights, capacities, dates in the address and searches, an account that's typed but not chosen, inviting an address that's in use, joining while invited, and random steps as the clerk.
- **Chromium:** the swap's screens at 360 and 1,200 pixels, a double tap on "Choose" where "Swap" appears under the finger, a double tap on a special day's "Remove", and a swap sent from another site. None did harm.
- **The built server:** a stranger, a plot swapped with itself, the years 0 and 9999, 16 of the same swap at once, an old swap repeated after a kill, two clerks demoting each other at once, and a second server on the same data. With its log cut in half, it starts with what's left and prints a warning.
- **Size:** 5,000 plots and a range of up to 90 days. The slowest plan took 0.2 s, confirming 4,972 lines took 0.06 s, and Chromium drew the office's 2,508 lines in under a second.
