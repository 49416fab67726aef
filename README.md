# The Rain Plan

A web app for the people who run an outdoor fair. Each enters their part's arrangements for dry weather, wet weather or both, with a cost and a last time to cancel free. A staircase shows how long the organizer can put off choosing, and what waiting will cost. When the organizer calls the weather, each person gets a list of what to confirm and what to cancel, on the page and by email.

    stet run --watch    # serves it at http://127.0.0.1:8081, and prints the mail that it would send
    stet prove
    stet test --scripts

It needs no settings. Create an account with the code that's printed, plan a fair, and send your crew the link from its Crew screen. Those commands need Node 22.15 or later, and the tests also need Chromium and Python 3.

## What's proved
For every mutation, including any that's added later (src/rules.stet):
- Only the organizer makes the call, or changes the fair. A call can't be changed or backdated.
- After the call, nobody confirms an arrangement from the losing plan. Nothing joins that plan, leaves it, or has its cost or time changed, unless the whole fair is deleted.
- Only an arrangement from the losing plan can be marked as canceled.
- An arrangement is only changed by the person who looks after it or by the organizer, and is only given to someone on the crew.
- Nobody is put on a crew by someone else, and only the organizer takes someone else off.

For the functions that work out costs and lists (src/costs.stet and src/lists.stet):
- The cost of a call is the sum of the unneeded arrangements whose free cancellation time has passed. Waiting never lowers it.
- Each step of the staircase has the real cost of both calls, and neither cost changes between steps.
- The time to call by is exactly the last one at which both calls are within the organizer's limit.
- After the call, each of a person's arrangements is on their list: to confirm if it's needed, and otherwise to cancel.

Handing those functions the right rows and time, and showing their answers, is only tested.

Arrangements are private rows. A query can only open one with a `Viewer`, and it's proved that only someone on the fair's crew gets that (src/access.stet).

## What's only tested
- Everything on the page, including the drawing, and the emails. The tests read back figures and lines that were worked out by hand.
- A call is refused if its cost has changed since the organizer saw it.
- Joining takes the current link, and no reply tells an outsider what's been arranged.
- Old screens, people acting at once, lost replies, crashes and restarts.
- The organizer, and anyone who looks after an arrangement, stays on the crew. The server also checks this on every change.

## Reading the code
NOTES.md has the rules and the open questions. Start at src/state.stet, which has the saved data, and then read rules, access and costs beside it. The other files in src/ export what the screens in site/src/ call. Most tests start from the fair in src/scene.tests.

The page uses Stet's look, data tables, dialogs, menus, toasts and tooltips. It leaves out tabs, since each of a fair's sections has its own address and so is a link, and the combobox, since its two choices are short enough for a select. It leaves out relative_time, since the time that's left has to go by the server's clock. Stet has no part for charts, so the staircase is drawn by hand.

Admins and staff only manage accounts, and can't see a fair unless they're on its crew. Any admin can demote or disable another.

## Putting it online
Stet's pages are experimental, and `stet doc KNOWN.pages` lists their known bugs.

For a hosting service, run `stet release --verify --target x86_64-linux-gnu` and then `stet deploy docker`, which adds a Dockerfile and out/backup. Ship everything in out/, and give it these settings. `stet doc DEPLOY BACKUPS` has the rest.
- HOST=0.0.0.0 serves other machines, and PORT is 8080 by default. HOSTS lists the names that people call it by, separated by commas, such as notes.example.com or a router's nas.lan or nas.fritz.box. The server refuses any other, apart from an address or a local name such as localhost.
- STET_BEHIND_PROXY=https says that a proxy in front of it handles TLS. With no proxy, as on a local network, set it to `none`. Passwords and cookies then travel unencrypted.
- DATA is the folder that it saves in, which has to be on a disk that lasts. After the first start, set DATA_THERE=1, so that it won't start empty if that disk is missing. Back it up with `out/backup --from FOLDER --to NEW_FOLDER`, and never with cp.
- ADMIN_EMAIL and ADMIN_PASSWORD add an admin. Use an address that's yours, since its mail can reset the password. If no admin can sign in, a new address adds another.
- SMTP is the mail relay's HOST:PORT, and SMTP_LOGIN is user:password@HOST if it needs a login. MAIL_FROM is the sender's address, and SITE_URL is where a mail's links lead.
