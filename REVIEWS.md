# Reviews

## 2027-01-08, of 85edeca
**No bug was found.** "The Spring Fair" is the one in src/scene.tests, and times are in UTC.

### What was tried
- **The built server, with a relay on the same machine:** control characters, line breaks and emoji in titles and messages; odd and unknown time zones; charges and years at and past their limits; a stranger, an admin, and another fair's arrangement; stale edits; and kills and restarts.
- **The largest fair,** with 100 people and 500 arrangements, and every time moved by 16 callers at once. Each of the 995 reminders that were owed arrived once, within 61 seconds, and a restart repeated none.
- **The last release's data,** which opens. Once a time has moved, that release refuses the data, and leaves it whole.
- **The page, in scenes:** a form left open across a move, a tick, a correction, the call and someone's removal; lost, late and repeated requests; a double click; the hours when clocks change; English and German ways of writing amounts; tables of several pages; and pictures on a phone and a desktop.
- **Reminders:** moves seconds before a deadline, an undo after the server was down, new owners and organizers, and disabled accounts. For the other emails, an outage and one full mailbox.
- **The claims:** five mistakes were planted in a scratch copy, and `stet prove` passed with all of them in. They undid confirmations when someone is taken off the crew, reversed the account's lines, took the first reminder's record for the second's, misaddressed "Your list has changed", and made the link to join guessable. The tests weren't run on that copy.

### For the owner to decide
Each of these was seen, and follows from NOTES.md, so none counts as a bug. The most harmful come first.

1. **One tap on "Undo" can turn $0 into $900.** Cy cancels the stage in time, presses Undo on Thursday at 13:00, and marks it again. He isn't asked first, the charge is now $900, and the record that he canceled in time is gone. "Correct charge" can put the amount right. The two buttons are side by side.
2. **A wrong year doesn't show once it's saved.** Cy moves the stage to March 5, 2028. The form warns that it's after the fair opens, but his list then says just "Free to cancel until Sun, Mar 5". Nobody is reminded that week, and on the day of the fair the $900 is still "to save".
3. **Nothing says who moved a time, or what it was.** On Thursday at 13:00 the stage's $900 is lost. Cy moves it to next week and marks it as canceled, so it's "Saved", and Ann gets no email. Before the call, such a move takes a wet call from $1,050 to $150.
4. **A late call gets no reminders.** If Ann calls on Thursday at 10:01, nobody gets "Cancel soon" for the stage at 12:00. The call's own email is the only warning, and after an outage of the relay that took ten minutes more to go.
5. **A disabled organizer blocks the call, and the crew is told "Ann will make the call."** A disabled owner's 24-hour reminder goes to nobody, even if the arrangement is then given to someone else.
6. **A reminder can arrive many more times than the "twice" in NOTES.md.** A relay that kept taking it without answering got eight copies in three minutes.
7. **Anyone on the crew can flood the organizer.** Twenty moves in 40 seconds, each to under two hours away, sent Ann twenty emails. Only the 5,000 changes a day limit that.
8. **An account that has made 5,000 changes in a day can't make the call, or mark anything as canceled,** even just before a deadline.
9. **A former organizer who has left can rejoin** with the link that they kept, and see the whole plan.
