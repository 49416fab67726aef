# The Rain Plan

The Rain Plan is a web app for the people who run an outdoor fair. It shows how long the organizer can put off choosing between a dry plan and a wet one, and what waiting will cost.

Each person on the crew enters their arrangements as needed for dry weather, wet weather or both, with a cost and a last time to cancel free. The app draws a staircase of what each choice would waste as those times pass. When the organizer calls the weather, everyone gets a list of what to confirm and what to cancel, on the page and by email. The app then reminds them before a free cancellation runs out, and adds up what's been saved and what's really lost.

## Try it
You need Stet, and Node 22.15 or later. Start the server from this folder. It needs no settings, saves in data/, and prints each email instead of sending it.

    stet run --watch

1. Open http://127.0.0.1:8081 and press **Create an account**. Enter any email address, a name and a long password, and press **Join**. The terminal prints a code under "Your code to join". Enter it, and press **Join** again.
2. Press **Plan a fair**. Name it Summer Fair, have it open on June 2, 2035 at 10:00 AM, and press **Start planning**.
3. Go to **Arrangements**, and use **Add an arrangement** for each of these. The van's time has passed on purpose, and the form will point that out.

   | What is it? | Needed for | Cost | Free to cancel until |
   |-|-|-|-|
   | Ice cream van | Dry only | 150 | January 5, 2026, 12:00 PM |
   | Marquee | Wet only | 600 | May 29, 2035, 5:00 PM |
   | Outdoor stage | Dry only | 900 | May 31, 2035, 12:00 PM |

4. Go to **Outlook**. It says "The cost next goes up after Tue, May 29, 5:00 PM". A dry call now costs $0, and a wet call costs $150, since it's too late to cancel the van. The staircase shows that a dry call goes up to $600 after May 29, and a wet call to $1,050 after May 31.
5. Press **Call it wet**, and then **Call it wet for $150**. The page says "It's the wet plan", and the terminal prints the email with your list.
6. Go to **My list**, which has these rows.

       To cancel
         Outdoor stage   $900 · Free to cancel until Thu, May 31, 12:00 PM
         Ice cream van   $150 · Free cancellation ended Mon, Jan 5, 2026, 12:00 PM
       To confirm
         Marquee         $600 · Free to cancel until Tue, May 29, 5:00 PM

7. Press **Mark canceled** beside the stage, and go back to **Outlook**. Saved is $900, Still to save is $0, and Lost is $150.

Those are the words that a browser in US English shows. For a real fair, send each person the link on the **Crew** screen, so that they can enter their own arrangements. Marking something only records it, since the app never contacts a supplier.

## What's proved
These six things are proved of the server, for every input.

- **The costs are right.** Each call's quote is the sum of the fair's unneeded arrangements whose last free time has passed. The staircase has a step just where a call gets dearer, with the real cost of both calls.
- **Only the organizer makes the call, and it's final.** Their first call is accepted just if the cost and the currency that come with it are the real ones at that moment. Nothing changes that cost afterward.
- **After the call, nobody can confirm an arrangement from the losing plan,** even from an old screen. Only that plan's arrangements can be marked as canceled.
- **Every arrangement is on exactly one list,** that of the person who looks after it. After the call, it's to confirm if it's needed, and otherwise to cancel.
- **The money adds up.** Saved, Still to save and Lost are never negative, and together they're the cost of the whole losing plan.
- **A fair's queries answer only its crew.** Anyone else who is signed in and asks for the fair, or its crew, arrangements, outlook, ledger or lists, gets one fixed refusal, whether or not it exists.

The proofs don't cover the page or the emails. They're about requests that finish, and they trust Stet's store and its sign-in. A request that they say is accepted, even the call, is still refused if the server is out of memory or the account has made its 5,000 changes that day.

Some finer points are proved too, and the claims in these files in src/ give them exactly.

- rules.stet covers every change to the saved data, including any kind that's added later. It says who may change what, that the losing plan is closed, when a confirmation can't stand, what a cancellation records, and when a called fair can't be deleted.
- invariants.stet says that the organizer and everyone who looks after an arrangement are on the crew, and that a deleted fair leaves no rows behind.
- lists.stet, arrangements.stet, fairs.stet and crew.stet say just when a tick, a corrected charge, a new last free time, a delete or a link to join is accepted.
- outlook.stet and ledger.stet say that the bill adds up to the quote, that the time to call by is exact, and that Lost equals its explanation.
- reminders.stet says which arrangements are picked for someone's reminder, given the record of those that have been dealt with. Keeping that record and looking it up are only tested.

## What's checked as it runs
- A change that gives someone else new work after the call is only saved if an email for them is waiting. That's checked on every such change.
- Only what's canceled has a charge, and it's no more than the cost. That's checked whenever a row is made or read, and the proof that the money adds up rests on it.
- A reminder is checked again at the last moment before the mail relay accepts it, and is dropped if it's no longer true.
- Only staff can set someone else's name.
- The server doesn't start on rows from an upgrade or another release that break invariants.stet. It can't tell whether an upgrade changed a call or a cost.

## What's only tested
- Everything on the page is only tested. That includes the drawing, the question before an undo, and whether the page sends the cost and the currency that it showed. The tests compare it with figures that were worked out by hand, and one follows the example above.
- So are the emails: who gets which, what they say, when they go, and what happens when the relay fails, the server restarts or its clock is wrong. Plain models check the reminders and the ledger over random weeks.
- So is whether adding, editing or removing an arrangement, or changing a fair or its crew, accepts a valid request and saves what was asked for. That includes the limits of 500 arrangements and 5,000 changes a day.
- So are the names, counts and order in a reply, which arrangements the ledger's lines name, and the wording and figures of a refusal.
- So is the rest of privacy: that an old link stops working, that no other reply tells an outsider what's been arranged, and that only staff see an email address. Nothing proves that a link can't be guessed.
- So are accounts, people acting at once, lost replies and crashes.

These commands run the proofs and the tests. The tests also need Chromium and Python 3.

    stet prove
    stet test --scripts

## Reading the code
SPEC.md is the owner's brief, NOTES.md has the rest of the rules, and AGENTS.md says how to make a change. The server is in src/, the page is in site/src/, and both use share/.

Start at src/state.stet, which has the saved data, and then read rules, invariants, access and costs beside it. Most other files in src/ export what the screens call. A list is emailed by list_mail. For a reminder, alarms says when to look, reminders says what's owed, and reminder_mail sends it. Only proofs use saved_rows, fixed_cost, list_proofs, ledger_proofs and privacy. What the page titles "The losing plan's account" is the ledger in the code, where an account is always for signing in.

The page uses Stet's look, data tables, dialogs, menus, toasts and tooltips. It leaves out tabs, since each of a fair's sections has its own address and so is a link, and the combobox, since its two choices are short enough for a select. It leaves out relative_time, since the time that's left has to go by the server's clock. The question before an undo is a dialog and not `dialog.confirm`, whose question vanishes if someone else undoes the tick first. Stet has no part for charts, so the staircase is drawn by hand. The ledger, like the bill, is a sum in a fixed order, and so isn't a data table.

## Putting it online
Stet's pages are experimental, and `stet doc KNOWN.pages` lists their known bugs.

For a hosting service, run `stet release --verify --target x86_64-linux-gnu` and then `stet deploy docker`, which adds a Dockerfile and out/backup. Ship everything in out/, and give it the settings below. `stet doc DEPLOY BACKUPS` has the rest. Take a backup before an upgrade, since an earlier release may refuse a later one's data.

- SMTP is the mail relay's HOST:PORT, and SMTP_LOGIN is user:password@HOST if it needs a login. MAIL_FROM is the sender's address, and SITE_URL is where a mail's links lead. **If SMTP, MAIL_FROM or SITE_URL is missing, the server still starts, but it sends nothing and lets nobody create an account.** It names the missing setting only in its log, so read that after the first start.
- HOST=0.0.0.0 serves other machines, and PORT is 8080 by default. HOSTS lists the names that people call it by, separated by commas, such as notes.example.com or a router's nas.lan or nas.fritz.box. The server refuses any other, apart from an address or a local name such as localhost.
- STET_BEHIND_PROXY=https says that a proxy in front of it handles TLS. With no proxy, as on a local network, set it to `none`. Passwords and cookies then travel unencrypted.
- DATA is the folder that it saves in, which has to be on a disk that lasts. After the first start, set DATA_THERE=1, so that it won't start empty if that disk is missing. Back it up with `out/backup --from FOLDER --to NEW_FOLDER`, and never with cp.
- ADMIN_EMAIL and ADMIN_PASSWORD add an admin. Use an address that's yours, since its mail can reset the password. If no admin can sign in, a new address adds another. Admins and staff only manage accounts, and any admin can demote or disable another.
- STET_MEMORY is the most memory that it may use. Near that, nobody can save anything, even a call. One account's fairs can take about 60 MB, and nothing limits the number of accounts. So if strangers make many, set `anyone_may_join` to false in share/joining.stet.
