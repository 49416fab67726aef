# Reviews
Each says what was found at the time. Both bugs have since been fixed, and so have the phone's staircase, the one-tap undo and the missing year.

## 2027-01-08, of cd8a04d
This looked where the review below didn't. **It found two bugs, and neither is likely in an ordinary week.** "The Spring Fair" is the one in src/scene.tests, and times are in UTC.

### Bugs
1. **If the server's clock runs ahead and is put right, a called fair's reminders never go.**
   - **Input:** Ann calls the Spring Fair wet on Monday just after 09:00. A minute later the server's clock jumps a week ahead, and ten seconds later it's put right. In a scene, that's `move_clock(168h); wait(10s); move_clock(0s - 168h)`. Nobody cancels anything.
   - **Right answer:** the usual six "Cancel soon" emails, from Tuesday at 12:00 to Thursday at 10:00, which the same scene sends without the jump. None had gone, and NOTES.md says that each goes within five minutes of falling due. It allows for a clock that's set back, and gives no exception for reminders.
   - **What happened:** nobody got any, with or without a restart, and by Thursday afternoon Lost was $1,050. The log warns that the clock was set back, and says nothing of reminders.
2. **An old screen can confirm a cost in a currency that it never showed.**
   - **Input:** before the call, Bo's list shows the Marquee at $600, and his phone loses its signal. Ann changes the currency to pounds. Bo presses "Mark confirmed", and the signal comes back. A request that's five seconds late does it too. It was seen in a scene, and in Chromium with the built server.
   - **Right answer:** a refusal, since the cost has changed since he saw it. He gets one if Ann changes it to $601 instead, and so does a call that was quoted in dollars. README.md accepts a tick only if "the arrangement is as they saw it", and NOTES.md has a new currency undo every confirmation.
   - **What happened:** the tick was saved with no message, and the Marquee shows as confirmed at £600.

### What else was tried
- **The built server in Chromium:** a newcomer going from the link to a list; dates typed key by key, including impossible ones, the hours when clocks change, and while others save; double clicks; a dialog whose row moves as its deadline passes; eight more tabs; a tick during an outage; the print layout; and a fair started in India.
- **Large pages:** a home screen of 100 fairs, and 500 steps on different days. With the browser slowed four times, that outlook took five seconds of work to open, and a tick on its list took under two.
- **Accounts:** inviting a taken address, staff acting on an admin's invitation, joining when invited or already a member, a reset link for a disabled account, someone else signing in on an open screen, and a request from another site.
- **Bad mail among good:** 3 and 30 addresses that the relay kept refusing, in four ways, for twelve minutes. Another fair's lists still went within a second.
- **The data:** a file that was cut in half, changed by a bit or missing, and a second server on the same folder. Each stopped the start, and said why.
- **Scenes:** a clock set back an hour, a tab hidden for 60 hours, a fair that opens before its steps, a limit of zero, and odd ways of typing a cost.
- **Not tried: backups.** `stet deploy docker`, which writes out/backup, doesn't run on the machine that this review had.

### For the owner to decide
Each of these was seen, and none breaks a written rule.

1. **With a mail setting missing, the server still starts and takes a call, and no email goes.** With no SITE_URL, the call was accepted as usual, and only the log said so. The list went once the setting was added.
2. **Two people with the same name and part look the same on the crew,** where the organizer chooses who to hand over to or take off. Nobody can change their name, and the first admin is always "Admin".
3. **On a phone, a long staircase opens at its oldest days.** With steps every two days from 40 days ago, "Now" and every step to come were off to the right, until it was scrolled.

## 2027-01-08, of 85edeca
**No bug was found.** "The Spring Fair" is the one in src/scene.tests, and times are in UTC.

### What was tried
- **The built server, with a relay on the same machine:** control characters, line breaks and emoji in titles and messages; odd and unknown time zones; charges and years at and past their limits; a stranger, an admin, and another fair's arrangement; stale edits; and kills and restarts.
- **The largest fair,** with 100 people and 500 arrangements, and every time moved by 16 callers at once. Each of the 995 reminders that were owed arrived once, within 61 seconds, and a restart repeated none.
- **The last release's data,** which opens. Once a time has moved, that release refuses the data, and leaves it whole.
- **The page, in scenes:** a form left open across a move, a tick, a correction, the call and someone's removal; lost, late and repeated requests; a double click; the hours when clocks change; English and German ways of writing amounts; tables of several pages; and pictures on a phone and a desktop.
- **Reminders:** moves seconds before a deadline, an undo after the server was down, new owners and organizers, and disabled accounts. For the other emails, an outage and one full mailbox.
- **The claims:** five mistakes were planted in a scratch copy, and `stet prove` passed with all of them in. They undid confirmations when someone is taken off the crew, reversed the account's lines, took the first reminder's record for the second's, misaddressed "Your list has changed", and made the link to join guessable. The tests weren't run on that copy.

### For the owner to decide
Each of these was seen, and follows from NOTES.md, so none counts as a bug. The most harmful come first.

1. **One tap on "Undo" can turn $0 into $900.** Cy cancels the stage in time, presses Undo on Thursday at 13:00, and marks it again. He isn't asked first, the charge is now $900, and the record that he canceled in time is gone. "Correct charge" can put the amount right. The two buttons are side by side.
2. **A wrong year doesn't show once it's saved.** Cy moves the stage to March 5, 2028. The form warns that it's after the fair opens, but his list then says just "Free to cancel until Sun, Mar 5". Nobody is reminded that week, and on the day of the fair the $900 is still "to save".
3. **Nothing says who moved a time, or what it was.** On Thursday at 13:00 the stage's $900 is lost. Cy moves it to next week and marks it as canceled, so it's "Saved", and Ann gets no email. Before the call, such a move takes a wet call from $1,050 to $150.
4. **A late call gets no reminders.** If Ann calls on Thursday at 10:01, nobody gets "Cancel soon" for the stage at 12:00. The call's own email is the only warning, and after an outage of the relay that took ten minutes more to go.
5. **A disabled organizer blocks the call, and the crew is told "Ann will make the call."** A disabled owner's 24-hour reminder goes to nobody, even if the arrangement is then given to someone else.
6. **A reminder can arrive many more times than the "twice" in NOTES.md.** A relay that kept taking it without answering got eight copies in three minutes.
7. **Anyone on the crew can flood the organizer.** Twenty moves in 40 seconds, each to under two hours away, sent Ann twenty emails. Only the 5,000 changes a day limit that.
8. **An account that has made 5,000 changes in a day can't make the call, or mark anything as canceled,** even just before a deadline.
9. **A former organizer who has left can rejoin** with the link that they kept, and see the whole plan.
