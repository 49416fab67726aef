# Notes

## Rules that always hold
Who may see and do what:

- A visitor sees nothing but the sign-in form. Anyone may create an account.
- Anyone with an account may start a fair, and is then its organizer.
- Only a fair's crew can see anything of it. Running the site, as an admin or staff, shows nobody's fair.
- Joining a crew takes its link, which only the organizer is shown. Nobody is put on a crew by someone else.
- Everyone on the crew sees all of the fair's arrangements and lists, and may add arrangements.
- An arrangement is only changed by the person who looks after it, or by the organizer.
- Only the organizer changes the fair itself, or takes someone else off its crew.

The call:

- Only the organizer makes the call.
- A call is made once. It can't be changed or backdated.
- The cost of a call is the sum of the unneeded arrangements whose free cancellation time has passed, by the times as they stand at the call.
- The cost of a call stays as it was when the call was made, and its bill adds up to it. No cancellation, charge or new time changes either, even a time that moves from before the call to after it, or back.
- Waiting never makes a call cheaper, and the staircase shows what a call would really cost, by the times as they stand now.
- The organizer is never held to a cost that they weren't shown.
- After the call, nobody can confirm an arrangement from the losing plan, even from an old screen.
- After the call, nothing joins or leaves the losing plan, and its costs stay as they were.
- Nothing that the fair needs, or may still need, is marked as canceled.
- Every arrangement is on the list of exactly one person, who is on the crew.

The lists:

- A last free time that's written out without its year is within 180 days of the fair's opening.
- After the call, nobody is given something to do by someone else without an email being owed to them, and a restart doesn't lose that email.
- Nobody confirms a cost, or a currency, other than the one that they were shown.
- Outside the losing plan, whatever shows as confirmed has the name and cost that it had when it was confirmed.
- An edit never makes a tick, and in the losing plan it never changes one.
- A called fair can't be deleted while canceling something could still save money.

Canceling:

- A charge is from zero to its arrangement's cost, and only what's canceled has one.
- Who canceled something, and when, stay as they were recorded for as long as it's canceled.
- The page never undoes a cancellation without asking first.
- The last free time of something canceled never changes while it's canceled.
- Saved, Still to save and Lost are never negative, and add up to the cost of the whole losing plan. Lost always equals its explanation.
- Nobody is reminded of something that's canceled or no longer free to cancel.
- A reminder that's recorded as gone isn't repeated, even after a restart. Only a change of time starts an arrangement's reminders afresh.
- A reminder that's still owed isn't lost because the server's clock was wrong for a while.
- A new time's reminder isn't skipped for having been due before the call.
- Nobody is sent a reminder for a time that has been replaced, and a restart doesn't lose the reminders for the new one.
- Undoing a tick doesn't bring back a reminder that fell due while it was canceled. A later one still goes.

The saved data. The server doesn't start on rows from an upgrade that break one of these:

- The organizer, and anyone who looks after an arrangement, is on the fair's crew.
- Each fair has its own link to join, and no crew, link, arrangement or reminder outlives its fair.
- Every arrangement that's canceled, or whose time has moved since the call, is from the losing plan.

## Other rules
- Only one plan will lose, so the two aren't added together. Each call has its own staircase, and the higher one is the most that waiting can cost.
- A call and the staircase count whole costs, whatever a supplier may refund. A deposit is an arrangement of its own.
- Something can be confirmed before the call. That doesn't change what a call costs, and if its plan loses, it goes on the list to cancel.
- Before the call, a cost that's already lost can be edited or removed, so that mistakes can be put right. The call then looks that much cheaper, and nothing records it.
- After the call, the staircase stays as of the call, and says so. Its steps follow any new times, and it then says that too. So it can differ from the bill where it's marked "Called". A step whose time is before the call is marked "(before the call)", and no other is marked.
- A call saves neither its cost nor its staircase. So edits to the winning plan redraw the other call's line, and an upgrade that rewrote costs or times would change the bill. An arrangement whose time moves keeps the one that it had at the call, for the bill.
- At the very moment of its last free time, an arrangement is still free to cancel. The server's clock decides.
- Times are typed and shown in the device's time zone. Emails use the zone that the fair was started in, and name it.
- A last free time is written with its year just if it's more than 180 days of 24 hours before or after the fair opens, on the page and in emails. The drawing's day labels have no year, and nor has the time of a call or a cancellation.
- The time that's left is counted from the start of the current minute.
- A last free time may be in the past, or after the fair opens. The form points that out, and accepts it.
- The weather can still be called after the fair has opened.
- The organizer's limit on losses is only advice. It never stops or makes a call.
- After the call, the winning plan can still be added to and edited. In the losing plan, only names, contacts, last free times and who looks after an arrangement can be edited.
- A losing arrangement's time can move later or earlier, any number of times, even once it has passed. The lists, the account, the charge for marking it canceled and a refused delete go by the new time. While it's canceled, a new time is refused, and the refusal points to "Correct charge".
- Marking something confirmed or canceled only records it, and can be undone. The app never contacts a supplier.
- Marking something canceled records who did it, when, and a charge: nothing up to and including its last free time, and its whole cost after that. Edits and someone's leaving keep that record. Undoing the tick discards it, and marking again starts afresh.
- The question before an undo shows the record and the charge as they were when Undo was pressed, and warns that marking it again after its last free time is charged the whole cost. Accepting is refused if the arrangement or its record is no longer as it was then. Undoing a confirmation takes one tap.
- Whoever looks after a canceled arrangement, or the organizer, can correct its charge. That changes nothing else, and sends no email. A correction or an undo is refused if the arrangement, or its record, has changed since they saw it.
- What was canceled before records were kept has no name or time, even once it's corrected. Until then, its charge is its cost if it's on the call's bill, and otherwise nothing.
- After the call, the outlook has the losing plan's account, by the server's clock. Saved is the cost of what's canceled, less its charges. Still to save is the cost of what isn't canceled and is still free to cancel. Lost is the rest, and is pointed out when it's above the limit, but not at it.
- Lost is explained as the cost of the call, plus what's lost off its bill ("Lost since the call"), less what's saved on it ("Refunded"), less what's on it and is still to save because its time has moved ("Free to cancel again"). Their lines go largest first, then in the order that they were added, and none is for zero. A part with no lines is left out, but the cost of the call is always shown.
- If the server's clock is set back to before the call, the account is as of the call.
- Any change to the name or cost of a confirmed arrangement undoes its confirmation, whoever makes it, and even if it's only a capital letter. Other edits keep the tick. The form warns first, but one that hasn't yet heard of the tick can't, and is still saved.
- The call's email goes to whoever is on the crew at that moment, and leaves out what they've already ticked off.
- After the call, "Your list has changed" goes to anyone for whom another person's act makes new work: giving them something that's still to do, adding it for them, or undoing its tick, by hand or by an edit. Nothing else sends it, not even a new name, cost or time for what's already to do.
- That email goes at once, laid out like the call's, with the list as it stands then, even if nothing is left. Changes share one only while it's waiting to go.
- If either email fails or is refused, it's tried again until three days after the call, or after the latest change that it's for. That goes by the server's clock, right or wrong. Neither goes to someone who has left by then, or whose account is disabled.
- After the call, a losing arrangement that costs something and isn't canceled gets two reminders, headed "Cancel soon". One is due 24 hours before its last free time, to whoever looks after it, and the other two hours before, to them and the organizer. Any that fell due before the call are skipped, unless its time has moved since, or the server's clock is now before the call.
- Each change of time starts both reminders afresh, even a change back to an earlier value. One that's already due goes at once, unless the new time has passed.
- A reminder goes within five minutes. A person's reminders for one fair that are ready together share an email, which names each arrangement once.
- A reminder that's held up is tried about every minute, until the last free time. That includes one that fell due after an earlier release's call, before there were reminders.
- Once a wrong clock is put right, what's still owed goes as usual, with no restart or edit, and what's already due goes within five minutes, unless its last free time has passed. One that went, or was dropped for a tick or a disabled account, while the clock was wrong isn't sent again.
- A reminder can arrive more than once. A relay that takes it and never answers gets a copy at each try, and there's another if the server is killed before it has recorded the answer.
- Who gets a reminder, and whether it's needed, are decided when it's sent. One that has gone, or was dropped for a tick or a disabled account, isn't sent again for a new owner, a new organizer or an account that's enabled again. Nobody gets the two-hour one twice by changing roles.
- A delete is refused while anything in the losing plan costs something, can still be canceled free, and isn't marked as canceled. The refusal gives their number and total cost. Any other fair can be deleted, and its lists go with it.
- Only the organizer gives an arrangement to someone else.
- Someone who still looks after an arrangement can't leave. If the organizer takes them off the crew, the organizer gets their arrangements, and the link to join is replaced.
- The organizer can hand over to anyone on the crew whose account isn't disabled, and has to before leaving.
- The link to join outlasts someone's leaving, and a handover. Whoever left can come back until the organizer replaces it.
- A disabled account keeps its arrangements, can be given more, and gets no email. The crew isn't told. If it's the organizer's, nobody can make the call until staff enable it again.
- A fair has one currency. Changing it doesn't convert any cost, and undoes all of the fair's confirmations, which Settings warns of. After the call it can't be changed.
- A confirmation from a screen that showed another currency is refused, and names both. No other change to the fair's settings refuses one.
- A fair has up to 100 people and 500 arrangements. A cost is from 0 to 10,000,000, and a year from 2000 to 2099.
- One person organizes up to 100 fairs, counting old ones until they're deleted. An account makes up to 5,000 changes in a day, and the call counts as one. Nothing limits the number of accounts.
- A staircase that's too wide for the screen opens at "Now", or "Called", with as much of what follows as fits, and its amounts stay in view. It keeps to that through edits and new widths until the reader scrolls or touches it, and is then left alone.
- The staircase folds three or more days on which nothing happens into one column.
- The limit's dashed line is labeled in the legend, where no line can cross it. Both are left out if the limit is above the top of the drawing.
