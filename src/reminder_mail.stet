// The email that says "Cancel soon". A fair's alarm queues a job for each person who has a reminder
// ready, and the job works out what to say as it's sent.
import json { Json }
import logging
import server/backend { Tx }
import server/jobs
import server/mail
import ./access { Viewer }
import ./arrangements { Listed }
import ./mail_settings { Mailer }
import ./mail_words { entry_for, one_line, zone_of }
import ./mailboxes
import ./reminders { Reminder }
import ./state { database, State }

data Nudge { fair_id: Text, person_id: Text }

Nudge is Json { is_saved = true }

data Nudges {}

Nudges is jobs.Queue {
  name = "reminder-mail"
  Value = Nudge
}

// A person has one job at a time for a fair, or two could send the same reminder.
pub fn queue_for(edit tx: Tx, fair_id: Str, person_id: Str) {
  tray = mailboxes.tray(fair_id, person_id)
  if Nudges {}.count_for(tx, tray) == 0 {
    Nudges {}.add(edit tx, tray, Nudge { fair_id, person_id })
  }
}

// Runs until the server stops.
pub fn send_queued() {
  (mailer, site_url) = (mail_settings.mailer(), mail_settings.site_url()) catch e {
    logging.warn("nobody will be reminded to cancel, since mail can't be sent: {e}")
    return
  }

  // One person's full mailbox mustn't delay another's reminder. A job needn't be given up, since it
  // has nothing to send once the last free time has passed.
  options = jobs.Options { waits: jobs.doubling(1s, 1m), give_up: :not_ever, max_concurrent: 8 }
  Nudges {}.run(
    database,
    :exact,
    job => send(mailer, site_url, job.value),
    settle,
    options: options,
  )
}

// Returns the reminders that it has dealt with, whether or not they were needed.
fn send(mailer: Mailer, site_url: Href, nudge: Nudge) -> List<Reminder> {
  draft = draft_for(database.state(), nudge, Clock.now()) else return []
  if draft.rows.is_empty() { return draft.covers }
  :open(address) = mailboxes.of(nudge.person_id) else return draft.covers
  text = body(draft.viewer, draft.rows, site_url)
  message = mailboxes.message(mailer, address, "Cancel soon", text)

  // A relay that hangs would otherwise hold a reminder up for ten minutes.
  options = mail.Options { final_reply_timeout: 3m }

  // A relay can be slow to take an email. One that has gone stale by then is dropped and redrafted.
  jobs.require_sent(
    mail.try_send_smtp_if(
      mailer.relay,
      "",
      message,
      options: options,
      () => is_still_true(draft, nudge),
    )
  )
  draft.covers
}

fn is_still_true(draft: Draft, nudge: Nudge) -> Bool {
  latest = draft_for(database.state(), nudge, Clock.now()) else return false
  mailboxes.of(nudge.person_id) is :open(_) and draft.rows.all(row => latest.rows.has(row))
}

data Draft { viewer: Viewer, rows: List<Listed>, covers: List<Reminder> }

fn draft_for(db: State, nudge: Nudge, now: Moment) -> Draft? {
  viewer = try access.viewer_by_id(db, nudge.person_id, nudge.fair_id)
  covers = reminders.ready(db, viewer, now).filter(it => it.person_id == viewer.id)
  Draft { rows: reminders.to_name(db, viewer, now), covers, viewer }
}

fn settle(edit db: State, edit _tx: Tx, nudge: Nudge, covered: List<Reminder>) {
  viewer = access.organizer_as_viewer(db, nudge.fair_id) else return

  // A time may have moved while the email was on its way, and the new one's reminders are still
  // owed.
  current = Set.of(access.arrangements(db, viewer).map(((id, saved)) => (id, saved.moves)))
  for reminder in covered.filter(it => current.has((it.id, it.moves))) {
    invariant every key: (Text, Text, Text) {
      if (old db).settled_reminders.row(key) is some(was) { db.settled_reminders.row(key) == was }
    }

    key: (Text, Text, Text) = (nudge.fair_id, reminder.id, reminder.kind.name)
    if not db.settled_reminders.has(key) { db.settled_reminders.put(key, nudge.person_id) }
  }
}

fn body(viewer: Viewer, rows: [Listed], site_url: Href) -> Text {
  (fair, local_zone) = (viewer.fair, zone_of(viewer.fair))
  var text = "Time is running out to cancel what {one_line(fair.details.name)} no longer needs.\n\nTo cancel:\n"
  for row in rows {
    text.add(entry_for(fair, local_zone, row, :canceled))
    text.add("  Looked after by {one_line(row.owner)}\n")
  }

  // The organizer gets to other people's lists from the outlook.
  link: Href = if rows.all(row => row.item.details.owner_id == viewer.id) {
    "{site_url}/fairs/{viewer.fair_id}/list"
  } else {
    "{site_url}/fairs/{viewer.fair_id}"
  }

  text.add("\nTick them off at {link}\n")
  text
}
