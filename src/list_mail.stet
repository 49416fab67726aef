// The email that brings each person their list: when the call is made, and as "Your list has
// changed" if someone else adds to it. It's queued in the same change as its cause, so a crash
// can't lose it.
import error
import json { Json }
import logging
import server/backend { Tx }
import server/jobs
import server/mail
import ./access { Viewer }
import ./arrangements { Listed }
import ./lists { Checklist }
import ./mail_settings { Mailer }
import ./mail_words { entry_for, one_line, zone_of }
import ./mailboxes
import ./state { Arrangement, database, Fair, State, Status, WeatherCall }

const keep_trying_for = 72h

data Letter { fair_id: Text, person_id: Text, is_about_change: Bool = false }

Letter is Json { is_saved = true }

data Letters {}

Letters is jobs.Queue {
  name = "call-mail"  // Waiting letters are saved under this name, so it has to stay.
  Value = Letter
}

pub fn queue_for_crew(db: State, edit tx: Tx, viewer: Viewer) {
  for (person_id, _) in access.crew(db, viewer) {
    Letters {}.add(edit tx, viewer.fair_id, Letter { fair_id: viewer.fair_id, person_id })
  }
}

// Call this when the viewer saves an arrangement. `was` is none if it's new.
pub fn queue_if_new_work(edit tx: Tx, viewer: Viewer, was: Arrangement?, saved: Arrangement) {
  (fair, person_id) = (viewer.fair, saved.details.owner_id)
  if fair.call is none or person_id == viewer.id or is_done(fair, saved) { return }
  if was is some(earlier) and earlier.details.owner_id == person_id and not is_done(fair, earlier) {
    return
  }

  queue_change(edit tx, viewer.fair_id, person_id)
}

// This replaces any that's waiting, so they can't pile up while mail is down. It can't rely on that
// one instead, which may have read the list already.
fn queue_change(edit tx: Tx, fair_id: Str, person_id: Str) {
  owner = mailboxes.tray(fair_id, person_id)
  Letters {}.remove_for(edit tx, owner)
  Letters {}.add(edit tx, owner, Letter { fair_id, person_id, is_about_change: true })

  // A proof can't see inside the queue, so the proof of `State.rules` rests on this test.
  if not is_change_waiting(tx, fair_id, person_id) {
    panic("a letter that's just been added is waiting")
  }
}

fn is_done(fair: Fair, saved: Arrangement) -> Bool {
  saved.status == if fair.has_lost(saved.details.terms.need) { :canceled } else { :confirmed }
}

// Whether an email is waiting to tell this person that their list has changed.
pub fn is_change_waiting(tx: Tx, fair_id: Str, person_id: Str) -> Bool {
  Letters {}.count_for(tx, mailboxes.tray(fair_id, person_id)) > 0
}

// Runs until the server stops.
pub fn send_queued() {
  (mailer, site_url) = (mail_settings.mailer(), mail_settings.site_url()) catch e {
    logging.warn("no crew will be emailed its lists, since mail can't be sent: {e}")
    return
  }

  // A relay may word a full mailbox or a sending limit as final, so a refusal is tried again too.
  options = jobs.Options { give_up: :not_ever }
  Letters {}.run_calls(database, :one_peer, options: options, job => {
    send(mailer, site_url, job.value) catch e {
      fail if Clock.now() - job.added_at > keep_trying_for { jobs.give_up(e) } else { e }
    }
  })
}

// If this fails, it's called again later. By then the person may have left, and gets nothing.
fn send(mailer: Mailer, site_url: Href, letter: Letter) {
  Letter { fair_id, person_id, .. } = letter
  address = match mailboxes.of(person_id) {
    :open(found) => found
    :closed => return
    :bad_address => fail jobs.give_up(error.other("bad address"))
  }

  link: Href = "{site_url}/fairs/{fair_id}/list"
  (subject, text) = letter_for(database.state(), letter, link, Clock.now()) else return
  with mail.Transport = mailer.relay {
    jobs.require_sent(mail.try_send("", mailboxes.message(mailer, address, subject, text)))
  }
}

// Returns the subject and the text.
fn letter_for(db: State, letter: Letter, link: Href, now: Moment) -> (Text, Text)? {
  viewer = try access.viewer_by_id(db, letter.person_id, letter.fair_id)
  call = try viewer.fair.call
  checklists = lists.checklists(db, viewer, now)
  list = try checklists.first_where(it => it.person.is_me)
  subject: Text = if letter.is_about_change {
    "Your list has changed"
  } else {
    "It's the {call.weather.name} plan"
  }

  (subject, body(viewer.fair, call, list, link))
}

fn body(fair: Fair, call: WeatherCall, list: Checklist, link: Href) -> Text {
  var text = "{one_line(fair.details.name)} is going ahead with the {call.weather.name} plan.\n\n"
  if not call.message.is_blank() { text.add("The organizer says: {call.message.trim()}\n\n") }
  text.add("To cancel:\n{lines(fair, list.to_cancel, :canceled)}\n")
  text.add("To confirm:\n{lines(fair, list.to_confirm, :confirmed)}\n")
  text.add("Tick them off at {link}\n")
  text
}

// An entry for each row that hasn't reached `goal`.
fn lines(fair: Fair, rows: [Listed], goal: Status) -> Text {
  local_zone = zone_of(fair)
  var text = ""
  for row in rows {
    if row.item.status != goal { text.add(entry_for(fair, local_zone, row, goal)) }
  }

  if text.is_empty() { "Nothing.\n" } else { text }
}
