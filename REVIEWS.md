# Reviews

## 9 January 2027, after "Swap two plots' days"
Two small bugs, and none in booking, catching up or swapping. The examples start as the ticket's cases do, on Monday 1 March 2027, with 7 to 14 days and 1,000 bushes a day.

### Bugs
1. **Two phone numbers become one link that calls neither.**
   - Input: give a plot the phone `0712345678 0722111222`, and open its screen. `0712 345678 - 0722 111222` and `0712345678 (0722111222)` do the same.
   - Right: plain text with no link. NOTES.md says that anything but one number, "such as two numbers, is only shown".
   - Seen: a link to `tel:07123456780722111222`, in a scene and in Chromium. With a slash or a comma between the numbers there's no link, as there shouldn't be.
2. **A plot can be registered twice if its apostrophe is typed another way.**
   - Input: register Hill for `Ng'ang'a`, and then Hill for ``Ng`ang`a``, with the backtick that people type for an apostrophe. `Ng´ang´a` (U+00B4) and `Ngʻangʻa` (U+02BB) do the same.
   - Right: "… already has a plot by that name.", as for `Ng’ang’a`. NOTES.md says that "the shape of an apostrophe" doesn't make a name different.
   - Seen: the built server registered all four. The first two then each reserved a day, so one piece of land held two future turns.

### For the owner to decide
Each of these follows README.md or NOTES.md, and each could hurt someone.
- **Two full days can't always be swapped, and the list doesn't say which.** Hill (600) and Vale (400) fill the 3rd, and Brook (500) and Spur (500) fill the 8th. Hill's list offers Brook and Spur, though it fits in place of neither. The clerk only learns that when she confirms, perhaps after phoning the farmers: "The crew has no room for Ann's Hill on Mon 8 Mar, even with the swap." Should the list mark such plots?
- **An even swap is refused on an overbooked day.** Hill (600) has the 3rd, Ridge (600) and Vale (400) have the 5th, and the capacity is then cut to 900. Swapping Hill and Ridge would change neither day's total, and is refused. This is the open question in NOTES.md.
- **A reload loses the list of farmers to call after a plan.** Confirm a plan and reload. The screen says "Nothing to catch up.", and the office no longer lists those plots. Nobody is sent a message, so a farmer with no account hears of the new day only if the clerk remembers them. Should the last plan be kept?
- **A plan passes over a plot whose farmer has an account but can't sign in.** Disable Ann, and give Brook to an invitation that nobody accepts. On the 12th the office lists both as "Turning coarse", while "Catch up" says "Nothing to catch up." Should those count as having no account?
- **An old picking that's removed by mistake can't be put back.** Record one with its weight, and remove it 181 days later. The question gives no year and no warning, and recording it again is refused as "more than 180 days ago".

### What was tried
- **Scenes:** swapping four times in one tab, a swap and a plan whose replies are lost for two minutes and that are then sent again, a restart under a saved plan, leaving out the only line on a plan's last page, and a picking form left open overnight. Also odd weights, capacities, dates in the address and searches, an account that's typed but not chosen, inviting an address that's in use, joining while invited, and random steps as the clerk.
- **Chromium:** the swap's screens at 360 and 1,200 pixels, a double tap on "Choose" where "Swap" appears under the finger, a double tap on a special day's "Remove", and a swap sent from another site. None did harm.
- **The built server:** a stranger, a plot swapped with itself, the years 0 and 9999, 16 of the same swap at once, an old swap repeated after a kill, two clerks demoting each other at once, and a second server on the same data. With its log cut in half, it starts with what's left and prints a warning.
- **Size:** 5,000 plots and a range of up to 90 days. The slowest plan took 0.2 s, confirming 4,972 lines took 0.06 s, and Chromium drew the office's 2,508 lines in under a second.

## 9 January 2027, a second review
This looked where the first didn't. It found two more small bugs, both on the page, and neither loses or spoils any data. The code hasn't changed, so all of the above still stands. The examples start as those do.

### Bugs
1. **A farmer who's given a role while on their first screen is left with an empty page.**
   - Input: Kip has a farmer's account, as anyone who joins does, and has `/` open. The clerk makes him crew leader.
   - Right: the crew's sheet, which is where a crew leader starts, or else the screen that he had.
   - Seen: his screen empties within seconds, leaving only the header and the menu, with no message. A tap on "Plucking Rounds" leaves it empty. So too when Ann is made a clerk, and her plots vanish from the screen. A reload or a link in the menu gets them out. Seen in a scene, and in Chromium on the built server.
2. **A map link in the directions breaks a plot's screen on a phone.**
   - Input: give a plot the directions `https://www.google.com/maps/place/Kericho/@-0.3689,35.2863,17z/data=!3m1!4b1!4m6!3m5!1s0x182a6bb04b5e2c1f:0x5d1b7c2a9e8f3d40`, and open its screen on a phone that's 360 pixels wide.
   - Right: the link wraps, as it does on the crew's sheet. It's within the 200 characters allowed, and README.md says that most people here use phones.
   - Seen: in Chromium, the page becomes 1,014 pixels wide, and the bottom menu is out of sight. "Record a picking" opens with its left side off the screen, which cuts off the plot's name and the date. The link up to `17z` also puts the menu out of sight, though a short `maps.app.goo.gl` one is fine.
   - Likewise, a plot that's named by its title number, `KERICHO/KAPSUSER/4521`, runs into the "Pickings" button on "My plots".

### For the owner to decide
Each of these follows README.md or NOTES.md, and each could hurt someone.
- **A plan can make a plot late while it empties a day in that plot's range.** Brook reserves the 5th and is missed. Hill reserves the 8th, and is picked on the 6th. On the 7th, the plan gives Brook the 9th, marked "Late", and moves Hill to the 13th. The 8th, which is the last day of Brook's range, then has nothing booked, and a second plan says "Nothing to catch up." NOTES.md says that "a turn that's further down still takes its room", and a turn that a late picking has made too early will usually be further down. Should the turns that a plan moves give up their room first?
- **A farmer whose day has been closed is told "The turn stands".** Hill reserves Sunday the 7th, and the clerk makes Sunday a rest day. Ann reads "The crew is overbooked on Sunday 7 March. More bushes are booked than it can pick. The turn stands, but another day would be safer." Her calendar says "Reserved" there, and nothing says that the crew isn't working. If the clerk closes today for "Lorry broke down", today's farmers get those same words and never see the reason, since a calendar starts tomorrow. Should a closed day have its own notice?
- **News of a later day hides that the crew comes today.** On the 3rd, Hill is due and Ann also reserves the 9th. The clerk cuts the 9th to 500 bushes. Ann's notice is now only about the 9th, and the one sign of today's turn is the button "Cancel Wed 3 Mar". Should the notice always name a turn that's due?
- **Cancelling today's turn also cancels a missed one, and the question doesn't say so.** Hill is missed on the 3rd, and reserves the 6th. On the 6th, Ann is only asked "Cancel Hill's turn on Saturday 6 March?", and afterwards the crew owes her nothing. Had she cancelled on the 5th, it would still owe her the 3rd. Should the question name both days?
- **A plot's first picking can't be given a weight.** The clerk registers Ridge as picked today, and the crew leader then records 84.5 kg for it. That's refused as "already been recorded", and a plot's only picking has no "Remove". Should a weight be allowed there?

### What was tried
- **Accounts:** a change of role under an open screen, an invitation that expires, is sent again, is disabled and is withdrawn, and an address with capitals and a space. Also a session that ends under a saved plan, another person signing in over an open form, and restarts whose ADMIN_EMAIL is disabled, a farmer's or new.
- **Scenes:** Back and Forward to an old plan, rows that shift under an open question or menu, a move that's confirmed after midnight, reserving while offline, taking a plot's account away, and removing and recording today's picking again on an overbooked day. Also searches by date, status and accented name, and weights in four browser languages.
- **Chromium:** the clerk's main screens and a farmer's at 320 pixels, the sheet as it prints, markup in a name, signing in with the scripts blocked, double taps on a day and on "Leave out", and the settings changed by someone else during an edit and a reload.
- **The built server:** a book that the first release saved, opened by this one, and DATA_THERE with no data. With 2,000 accounts, 2,000 plots and 82,000 pickings, it restarted in 0.3 s and held 58 MB, and the clerk could find and choose the last account.
- **Not tried:** a backup and its restore, since this copy of Stet can't build out/backup. Nor a real phone, or any browser but Chromium.
