# Notes

## Open questions
The brief leaves these open. Each says what the app does today.

- **Is a new currency a new cost?** The app says so, or "$320, confirmed" would turn into "€320, confirmed". Changing a fair's currency undoes all of its confirmations, and Settings warns of that. The alternative is to keep them, as for a slip that's being put right.
- **What if a free cancellation runs out after the call, before anyone has canceled?** The cost of the call stays as it was when the call was made. The list warns that the free time has ended.
- **Are there deposits or part refunds?** No. A late cancellation loses the whole cost. A deposit can be entered as an arrangement of its own.

## Rules that always hold
Who may see and do what:

- A visitor sees nothing but the sign-in form. Anyone may create an account.
- Anyone with an account may start a fair, and is then its organizer.
- Only a fair's crew can see anything of it. Running the site, as an admin or staff, shows nobody's fair.
- Joining a crew takes its link, which only the organizer is shown. Nobody is put on a crew by someone else.
- Everyone on the crew sees all of the fair's arrangements and lists, and may add arrangements.
- An arrangement is only changed by the person who looks after it, or by the organizer.
- Only the organizer changes the fair itself, or takes someone else off its crew.

The call:

- Only the organizer makes the call.
- A call is made once. It can't be changed or backdated.
- The cost of a call is the sum of the unneeded arrangements whose free cancellation time has passed.
- The cost of a call stays as it was when the call was made, and its bill adds up to it.
- Waiting never makes a call cheaper, and the staircase shows what a call would really cost.
- The organizer is never held to a cost that they weren't shown.
- After the call, nobody can confirm an arrangement from the losing plan, even from an old screen.
- After the call, nothing joins or leaves the losing plan, and its costs and times stay as they were.
- Nothing that the fair needs, or may still need, is marked as canceled.
- Every arrangement is on the list of exactly one person, who is on the crew.

The lists:

- After the call, nobody is given something to do by someone else without an email being owed to them, and a restart doesn't lose that email.
- Outside the losing plan, whatever shows as confirmed has the name and cost that it had when it was confirmed.
- An edit never makes a tick, and in the losing plan it never changes one.
- A called fair can't be deleted while canceling something could still save money.

The saved data. The server doesn't start on rows from an upgrade that break one of these:

- The organizer, and anyone who looks after an arrangement, is on the fair's crew.
- Each fair has its own link to join, and no crew, link or arrangement outlives its fair.
- Every canceled arrangement is from the losing plan.

## Other rules
- Only one plan will lose, so the two aren't added together. Each call has its own staircase, and the higher one is the most that waiting can cost.
- Something can be confirmed before the call. That doesn't change what a call costs, and if its plan loses, it goes on the list to cancel.
- Before the call, a cost that's already lost can be edited or removed, so that mistakes can be put right. The call then looks that much cheaper, and nothing records it.
- After the call, the staircase stays as of the call, and says so. A step that had passed by then is marked "(before the call)", and no other is marked.
- A call saves neither its cost nor its staircase. So edits to the winning plan redraw the other call's line, and an upgrade that rewrote costs or times would change the bill.
- At the very moment of its last free time, an arrangement is still free to cancel. The server's clock decides.
- Times are typed and shown in the device's time zone. Emails use the zone that the fair was started in, and name it.
- A last free time is shown without its year. The time that's left is counted from the start of the current minute.
- A last free time may be in the past, or after the fair opens. The form points that out, and accepts it.
- The weather can still be called after the fair has opened.
- The organizer's limit on losses is only advice. It never stops or makes a call.
- After the call, the winning plan can still be added to and edited. In the losing plan, only names, contacts and who looks after an arrangement can be edited.
- Marking something confirmed or canceled only records it, and can be undone. The app never contacts a supplier.
- Any change to the name or cost of a confirmed arrangement undoes its confirmation, whoever makes it, and even if it's only a capital letter. Other edits keep the tick. The form warns first, but one that hasn't yet heard of the tick can't, and is still saved.
- The call's email goes to whoever is on the crew at that moment, and leaves out what they've already ticked off.
- After the call, "Your list has changed" goes to anyone for whom another person's act makes new work: giving them something that's still to do, adding it for them, or undoing its tick, by hand or by an edit. Nothing else sends it, not even a new name or cost for what's already to do.
- That email goes at once, laid out like the call's, with the list as it stands then, even if nothing is left. Changes share one only while it's waiting to go.
- If either email fails or is refused, it's tried again until three days after the call, or after the latest change that it's for. Neither goes to someone who has left by then, or whose account is disabled.
- A delete is refused while anything in the losing plan costs something, can still be canceled free, and isn't marked as canceled. The refusal gives their number and total cost. Any other fair can be deleted, and its lists go with it.
- Only the organizer gives an arrangement to someone else.
- Someone who still looks after an arrangement can't leave. If the organizer takes them off the crew, the organizer gets their arrangements, and the link to join is replaced.
- The organizer can hand over to anyone on the crew whose account isn't disabled, and has to before leaving.
- The link to join outlasts someone's leaving, and a handover. Whoever left can come back until the organizer replaces it.
- A disabled account keeps its arrangements, can be given more, and gets no email. The crew isn't told. If it's the organizer's, nobody can make the call until staff enable it again.
- A fair has one currency. Changing it doesn't convert any cost, and after the call it can't be changed.
- A fair has up to 100 people and 500 arrangements. A cost is from 0 to 10,000,000, and a year from 2000 to 2099.
- One person organizes up to 100 fairs, counting old ones until they're deleted. An account makes up to 5,000 changes in a day, and the call counts as one. Nothing limits the number of accounts.
- The staircase folds three or more days on which nothing happens into one column.
- The limit's dashed line is labeled in the legend, where no line can cross it. Both are left out if the limit is above the top of the drawing.
