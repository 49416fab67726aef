# The Rain Plan

A web app for the people who run an outdoor fair. Each enters their part's arrangements for dry weather, wet weather or both, with a cost and a last time to cancel free. A staircase shows how long the organizer can put off choosing, and what waiting will cost. When the organizer calls the weather, each person gets a list of what to confirm and what to cancel, on the page and by email. They're emailed again if someone else adds to it, and reminded before a free cancellation runs out. If a supplier's deadline moves, it can be changed after the call too. Each cancellation records the supplier's charge, and the outlook keeps an account of what's saved and what's really lost.

    stet run --watch    # serves it at http://127.0.0.1:8081, and prints the mail that it would send
    stet prove
    stet test --scripts

It needs no settings. Create an account with the code that's printed, plan a fair, and send your crew the link from its Crew screen. Those commands need Node 22.15 or later, and the tests also need Chromium and Python 3.

## What's proved
The proofs are about the server, and not the page or the emails. Each is about requests that finish, and trusts Stet's store and its sign-in. Where one says that a request is accepted, it's still refused if the account has made its 5,000 changes that day, or the server is out of memory. That goes for the weather call too.

For every change to the saved data, including any kind that's added later (src/rules.stet and src/fixed_cost.stet):
- Only the organizer makes the call, or changes the fair. A call can't be changed or backdated.
- After the call, nobody confirms an arrangement from the losing plan. Nothing joins that plan, leaves it, or has its cost changed, unless the whole fair is deleted.
- The cost of a call and its currency stay the same, even if last free times move afterward.
- Only an arrangement from the losing plan can be marked as canceled.
- Marking something canceled records who did it, the server's time, and a charge of nothing up to and including its last free time, or its whole cost after that. Who and when stay the same for as long as it's canceled.
- The last free time of something canceled never changes while it's canceled.
- The call, and each new time in the losing plan, is saved with a note to look for reminders at once. A new time also clears the record of which reminders that arrangement has had. Nothing else clears it, short of deleting the fair.
- Each note of when to look for reminders records the time by the clock that set it. Looking again when the clock goes back is only tested.
- Outside the losing plan, nothing stays confirmed through a change to its name, its cost or the fair's currency.
- After the call, a change that gives someone else something to do queues an email. That the queue then holds it is checked on every such change, and who it goes to is only tested.
- A called fair isn't deleted while anything in its losing plan costs something, can still be canceled free, and isn't marked as canceled.
- An arrangement is only changed by the person who looks after it or by the organizer.
- Nobody is put on a crew by someone else, and only the organizer takes someone else off.
- Nobody who organizes 100 fairs starts another, or is handed one.

Of the saved rows, after any change (src/invariants.stet):
- The organizer, and anyone who looks after an arrangement, is on the fair's crew.
- Each fair has one link to join. Its link and its arrangements are private to that fair, and no other.
- A deleted fair leaves no crew, link, arrangement or reminder record behind.
- Every arrangement that's canceled, or whose time has moved since the call, is from the losing plan.

For what the outlook sends to the page (src/outlook.stet and src/costs.stet):
- Each call's quote is the sum of the unneeded arrangements whose free cancellation time has passed, out of all of that fair's arrangements and no others. Waiting never lowers it, though an edit can. Once a call is made, its cost goes by that moment, and by the times as they were then.
- The bill lists just those arrangements, less any that cost nothing, and its lines add up to the quote.
- The staircase has one step at each time that a call gets dearer, in order, and no others. Each step has the real cost of both calls, by the times as they are now.
- The time to call by is exactly the last one at which both calls are within the organizer's limit.
- At the very moment of a last free time, its step hasn't passed, and nor has a time to call by that falls there.

For the account (src/ledger.stet):
- Saved, Still to save and Lost are never negative, and add up to the cost of the whole losing plan. Lost is the cost of the call, plus the lines of "Lost since the call", less those of "Refunded" and "Free to cancel again".
- Saved is the cost of what's canceled, less its charges. "Refunded" is the part of that which is on the call's bill.
- Still to save is the cost of what isn't canceled and is still free to cancel. "Free to cancel again" is the part of that which is on the bill. If the server's clock is set back to before the call, both go by the time of the call.
- Something that was canceled before charges were recorded is charged its cost if it's on the call's bill, and otherwise nothing.
- Lost is flagged just when it's above the limit.

For reminders (src/reminders.stet):
- What's picked for someone's email is never canceled or past its last free time, and has no arrangement twice.
- Otherwise, a losing arrangement that costs something is picked for whoever looks after it from 24 hours before its last free time, and for them and the organizer from two hours before. Nothing else is picked.
- A reminder is skipped if it fell due before the call, the time hasn't moved since, and the server's clock isn't before the call. It's also skipped if it, or that person's two-hour one, has been dealt with already. Recording which have been, and looking that up, are only tested.

For the call and the lists (src/call.stet, src/lists.stet, src/arrangements.stet and src/fairs.stet):
- The organizer's first call is accepted if the cost that they saw is its real cost at that moment, in the fair's currency, and every other call is refused.
- Each member of the crew has one list, and each arrangement is listed exactly once, for the person who looks after it.
- Before the call, an arrangement is to confirm if both plans need it, and otherwise on hold. Afterward, it's to confirm if it's needed, and otherwise to cancel.
- Ticking one off is accepted just if it's by that person or the organizer, the arrangement is as they saw it, and the tick fits: "canceled" if its plan has lost, and "confirmed" if not. A confirmation also needs the fair's currency to be the one that they saw.
- What's confirmed has the cost and the currency that came with the request. That the page sends the ones that it showed is only tested.
- An edit undoes a confirmation just if it changes the name or cost of something outside the losing plan. It changes a tick in no other way.
- An edit keeps a cancellation's record, and undoing the tick discards it.
- A new last free time, with no other change, is accepted from an up-to-date form just if it's by that person or the organizer and the arrangement isn't canceled. It saves that time.
- A corrected charge is accepted just if it's by that person or the organizer, the arrangement is canceled and as they saw it, and the charge is from zero to its cost. It saves that charge, and changes nothing else about any fair.
- A delete is accepted just if it's by the organizer, the fair's settings are as they saw them, and no call has left anything that canceling could still save.

For who sees what (src/access.stet, src/crew.stet and src/privacy.stet):
- The server only reads an arrangement for someone on its fair's crew. The code that checks the rules or a link may read any, so it's only tested that it shows none.
- The six queries for a fair, its crew, arrangements, outlook, account and lists answer its crew. Anyone else who is signed in gets one fixed refusal, whether or not the fair exists.
- Joining takes the current link, which works unless the crew is full. The crew's query shows it only to the organizer. It isn't proved that a link can't be guessed, or that a way of joining that's added later would ask for one.

## What's checked at run time
- A server that starts on rows from an upgrade or another release tests them for the points on saved rows above, and doesn't start if one is false. It's proved that this test misses nothing. It can't tell whether an upgrade changed a call or a cost, since it sees only the new rows.
- That the queue holds an email about new work, once it's been added. The proof that one is waiting rests on this check.
- That only what's canceled has a charge, and that it's no more than the cost. A row can't be made or read otherwise, and the account's proof rests on that.
- That a reminder is still true, and its time hasn't been replaced, at the last moment before the mail relay accepts it.
- Only staff can set someone else's name. That's checked on every change.

## What's only tested
- Everything on the page, including the drawing and where it's scrolled to, the question before an undo, and which quote it sends with a call. The tests read back figures and lines that were worked out by hand.
- That a last free time has its year just when it's far from the fair, on the page and in emails.
- The emails: that they're sent, and how soon, that nothing else sends one, who gets which list, its wording, and trying again when the mail relay fails.
- Reminders: that they go on time, share an email, skip disabled accounts, reach fairs that an earlier release called, and aren't repeated by a restart or brought back by an undo. That a new time's reminders go, and that an email for the old time isn't counted as one of them. A plain model checks them and the account over random weeks.
- That a wrong clock neither loses nor repeats a reminder. Another model checks that, with clocks that are ahead or behind, restarts and a relay that's down.
- Which arrangements the account's lines name, that they go largest first, and that none is for zero. The name and charge that a list shows for a cancellation too.
- That adding, editing and removing arrangements, and changing a fair or its crew, accept a valid request and save what was asked for. The limits of 500 arrangements and of 5,000 changes a day too.
- The number and the total that a refused delete gives, and the wording of every refusal but an outsider's.
- That taking someone off the crew keeps their ticks and charges. Only the step that gives their arrangements to the organizer is proved to.
- That an old link stops working when it's replaced, or when someone is taken off the crew.
- The names, the counts and the order of rows in a reply, and whether a list shows a row as lost, as free to cancel or as theirs to change.
- That no other reply tells an outsider what's been arranged, and that only staff can tell what someone's email address is.
- Accounts, people acting at once, lost replies, crashes and restarts.

## Reading the code
NOTES.md has the rules and the open questions. Start at src/state.stet, which has the saved data, and then read rules, invariants, access and costs beside it. Only proofs use saved_rows, fixed_cost, list_proofs, ledger_proofs and privacy. The account is in ledger, since account is about signing in. Most other files in src/ export what the screens in site/src/ call. Most tests start from the fair in src/scene.tests.

The page uses Stet's look, data tables, dialogs, menus, toasts and tooltips. It leaves out tabs, since each of a fair's sections has its own address and so is a link, and the combobox, since its two choices are short enough for a select. It leaves out relative_time, since the time that's left has to go by the server's clock. The question before an undo is a dialog and not `dialog.confirm`, whose question vanishes if someone else undoes the tick first. Stet has no part for charts, so the staircase is drawn by hand. The account, like the bill, is a sum in a fixed order, and so isn't a data table.

Admins and staff only manage accounts, and can't see a fair unless they're on its crew. Any admin can demote or disable another.

## Putting it online
Stet's pages are experimental, and `stet doc KNOWN.pages` lists their known bugs.

For a hosting service, run `stet release --verify --target x86_64-linux-gnu` and then `stet deploy docker`, which adds a Dockerfile and out/backup. Ship everything in out/, and give it these settings. `stet doc DEPLOY BACKUPS` has the rest. An earlier release may refuse this one's data, since it doesn't know of moved times or of when a reminder's alarm was set, so take a backup first.
- HOST=0.0.0.0 serves other machines, and PORT is 8080 by default. HOSTS lists the names that people call it by, separated by commas, such as notes.example.com or a router's nas.lan or nas.fritz.box. The server refuses any other, apart from an address or a local name such as localhost.
- STET_BEHIND_PROXY=https says that a proxy in front of it handles TLS. With no proxy, as on a local network, set it to `none`. Passwords and cookies then travel unencrypted.
- DATA is the folder that it saves in, which has to be on a disk that lasts. After the first start, set DATA_THERE=1, so that it won't start empty if that disk is missing. Back it up with `out/backup --from FOLDER --to NEW_FOLDER`, and never with cp.
- ADMIN_EMAIL and ADMIN_PASSWORD add an admin. Use an address that's yours, since its mail can reset the password. If no admin can sign in, a new address adds another.
- STET_MEMORY is the most memory that it may use. Near that, nobody can save anything, even a call. One account's fairs can take about 60 MB, so if strangers make many accounts, set `anyone_may_join` to false in share/joining.stet.
- SMTP is the mail relay's HOST:PORT, and SMTP_LOGIN is user:password@HOST if it needs a login. MAIL_FROM is the sender's address, and SITE_URL is where a mail's links lead.
