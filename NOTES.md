# Notes

## Rules that always hold
### Who may see and do what
- A visitor sees nothing but the sign-in form. Anyone may create an account, and anyone with one may start a fair, as its organizer.
- Only a fair's crew can see anything of it, and they see all of its arrangements and lists. Running the site, as an admin or staff, shows nobody's fair.
- Joining a crew takes its link, which only the organizer is shown. Nobody is put on a crew by someone else.
- Anyone on the crew may add an arrangement. Only the person who looks after it, or the organizer, changes it, ticks it off or corrects its charge.
- Only the organizer makes the call, changes the fair, gives an arrangement to someone else, or takes someone else off the crew.

### The call
- A call is made once, and can't be changed or backdated.
- Its cost is the sum of the unneeded arrangements whose last free time had passed at the call, and its bill adds up to that. No later cancellation, charge or new time changes either, and the fair's currency is fixed from then on.
- Waiting never makes a call cheaper, and the staircase shows what a call would really cost, by the times as they stand now.
- Nobody makes a call or confirms an arrangement at a cost, or in a currency, that they weren't shown. A confirmation that's refused for its currency names both.
- After the call, nobody can confirm an arrangement from the losing plan, even from an old screen. Nothing joins or leaves that plan, and its costs stay as they were.

### The lists
- Every arrangement is on the list of exactly one person, who is on the crew.
- Outside the losing plan, whatever shows as confirmed has the name, cost and currency that it was confirmed with. An edit never makes a tick, and in the losing plan it never changes one.
- After the call, nobody is given something to do by someone else without an email being owed to them, and a restart doesn't lose that email.
- A last free time is written with its year just if it's more than 180 days of 24 hours from the fair's opening, on the page and in emails.

### Canceling
- Nothing that the fair needs, or may still need, is marked as canceled.
- A charge is from zero to its arrangement's cost, and only what's canceled has one.
- While something is canceled, who canceled it, when, and its last free time don't change.
- The page never undoes a cancellation without asking first.
- Saved, Still to save and Lost are never negative, and add up to the cost of the whole losing plan. Lost always equals its explanation.
- A called fair can't be deleted while anything in its losing plan costs something, can still be canceled free, and isn't marked as canceled. The refusal gives their number and total cost.

### Reminding
- Nobody is reminded of something that's canceled or no longer free to cancel, or of a time that has been replaced.
- Neither a restart nor a wrong clock loses a reminder that's still owed. Once the clock is put right, with no restart or edit, what's due and still in time goes within five minutes, and the rest goes as usual.
- A reminder that's recorded as gone, or as dropped for a tick or a disabled account, isn't sent again, whatever happens to the clock, the server, the account or who holds which role. Only a change of time starts an arrangement's reminders afresh.
- Undoing a tick doesn't bring back a reminder that fell due while it was canceled. A later one still goes.

### The saved data
The server doesn't start on rows from an upgrade that break one of these.

- The organizer, and anyone who looks after an arrangement, is on the fair's crew.
- Each fair has its own link to join, and no crew, link, arrangement or reminder outlives its fair.
- Every arrangement that's canceled, or whose time has moved since the call, is from the losing plan.

## Other rules
### Times and money
- At the very moment of its last free time, an arrangement is still free to cancel. The server's clock decides, and the time that's left is counted from the start of the current minute.
- Times are typed and shown in the device's time zone. Emails use the zone that the fair was started in, or UTC if that's unknown, and name it.
- A last free time may be in the past, or after the fair opens. The form points that out, and accepts it.
- A fair has one currency. Changing it converts no cost, and undoes all of the fair's confirmations, which Settings warns of.
- A fair has up to 100 people and 500 arrangements. A cost is from 0 to 10,000,000, and a year from 2000 to 2099. One person organizes up to 100 fairs, counting old ones until they're deleted.

### The call and the staircase
- Each call has its own staircase, since only one plan will lose, and the higher one is the most that waiting can cost. Both count whole costs, so a deposit is an arrangement of its own.
- The organizer's limit on losses is only advice, and never stops or makes a call. The weather can be called even after the fair has opened.
- Before the call, a cost that's already lost can be edited or removed, so that mistakes can be put right. The call then looks that much cheaper, and nothing records it.
- After the call, the winning plan can still be added to and edited, which redraws the other call's line. In the losing plan, only names, contacts, last free times and who looks after an arrangement can be edited.
- After the call, the staircase is as of the call, and marks the steps that were "(before the call)". Its steps follow any new times, so it can differ from the bill, and the outlook says so.
- A staircase that's too wide for the screen opens at "Now", or "Called", with as much of what follows as fits, and its amounts stay in view. It keeps to that through edits and new widths until the reader scrolls or touches it.
- The drawing folds three or more days on which nothing happens into one column. The limit's dashed line is labeled in the legend, and both are left out if the limit is above the top.

### Ticks and charges
- Before the call, what both plans need is to confirm, and the rest is on hold. Either can be confirmed early. That doesn't change what a call costs, and if its plan loses, it's to cancel.
- Outside the losing plan, any change to a name or a cost undoes a confirmation, whoever makes it, and even if it's only a capital letter. The form warns first, but one that hasn't yet heard of the tick can't, and is still saved.
- Marking something canceled records who did it, when, and a charge: nothing up to and including its last free time, and its whole cost after that. The charge can be corrected. Edits and someone's leaving keep the record, and an undo discards it.
- Any tick can be undone, and only a cancellation's undo asks first. The question shows the record and the charge as they were when Undo was pressed, and warns that marking it again late is charged the whole cost.
- A tick, a correction or an undo is refused if the arrangement, or its record, has changed since the person saw it.
- What was canceled before records were kept has no name or time, even once it's corrected. Until then, its charge is its cost if it's on the call's bill, and otherwise nothing.
- A losing arrangement's time can move later or earlier, any number of times, even once it has passed. Everything but the call's cost and bill goes by the new time. While it's canceled, a new time is refused, and the refusal points to "Correct charge".

### The ledger
- Saved is the cost of what's canceled, less its charges. Still to save is the cost of what isn't canceled and is still free to cancel. Lost is the rest, and is pointed out when it's above the limit, but not at it. They go by the server's clock, or by the time of the call if that's later.
- Lost is explained as the cost of the call, plus what's lost off its bill ("Lost since the call"), less what's saved on it ("Refunded"), less what's on it and is still to save because its time has moved ("Free to cancel again").
- Those parts' lines go largest first, then in the order that they were added, and none is for zero. A part with no lines is left out, but the cost of the call is always shown.

### Emailed lists
- The call's email goes to whoever is on the crew at that moment, and leaves out what they've already ticked off.
- After the call, "Your list has changed" goes just to someone for whom another person's act makes new work: giving them something that's still to do, adding it for them, or undoing its tick, by hand or by an edit.
- That email goes at once, laid out like the call's, with the list as it stands then, even if nothing is left. Changes share one only while it's waiting to go.
- If either email fails or is refused, it's tried again until three days after the call, or after the latest change that it's for. That goes by the server's clock, right or wrong. Neither goes to someone who has left by then.

### Reminders
- After the call, a losing arrangement that costs something and isn't canceled gets two reminders, headed "Cancel soon". One is due 24 hours before its last free time, to whoever looks after it, and the other two hours before, to them and the organizer.
- One that fell due before the call is skipped, unless its time has moved since. While the server's clock is before the call's time, none is skipped for that, so one that had been skipped may go.
- Each change of time starts both reminders afresh, even a change back to an earlier value. One that's already due goes at once, unless the new time has passed.
- A reminder goes within five minutes of falling due. One that's held up is tried about every minute until the last free time, and so is one for a fair that an earlier release called.
- Who gets a reminder, and whether it's needed, are decided when it's sent. A person's reminders for one fair that are ready together share an email, which names each arrangement once. Nobody gets the two-hour one again by changing roles.
- A reminder can arrive many times. A relay that takes it and never answers gets a copy at each try, and there's another if the server is killed before it has recorded the answer.

### The crew
- Someone who still looks after an arrangement can't leave. If the organizer takes them off the crew, the organizer gets their arrangements, and the link to join is replaced.
- The organizer can hand over to anyone on the crew whose account isn't disabled, and has to before leaving.
- The link to join outlasts someone's leaving, and a handover. Whoever left can come back until the organizer replaces it.
- A disabled account keeps its arrangements, can be given more, and gets no email. The crew isn't told. If it's the organizer's, nobody can make the call until staff enable it again.
