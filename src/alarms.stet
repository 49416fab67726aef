// Each called fair has an alarm, which rings when one of its reminders falls due.
import tasks
import server/backend { Tx }
import server/jobs
import server/rules
import ./access
import ./reminder_mail
import ./reminders
import ./state { Alarm, database, State }

// Runs until the server stops.
pub fn ring_when_due() {
  jobs.when_due(database, db => db.alarms.times(it => it.rings), ring)
}

fn ring(edit db: State, edit tx: Tx, fair_id: Str) {
  viewer = access.organizer_as_viewer(db, fair_id) else panic("an alarm doesn't outlive its fair")
  ready = reminders.ready(db, viewer, tx.now)
  for reminder in ready {
    reminder_mail.queue_for(edit tx, fair_id, reminder.person_id)
  }

  // It keeps ringing until they're settled, since one that's held up may become someone else's.
  at: Moment? = if ready.is_empty() {
    reminders.next_due_time(db, viewer, tx.now)
  } else {
    tx.now + 1m
  }

  db.alarms.put(fair_id, Alarm { at, set_at: tx.now })
}

// ## Alarms that can't be trusted

// A fair that an earlier release called has no alarm, or one that doesn't say when it was set, and
// so may have been set by a wrong clock. Run this at each start.
pub fn reset_missing_or_undated() {
  database.change(rules.no_caller(), (db, tx) => {
    for id in db.fairs.all().keys() {
      if db.fairs.get(id)?.call is not none and db.alarms.get(id)?.set_at is none {
        db.alarms.put(id, Alarm.at_once(tx.now))
      }
    }
  })
}

// An alarm that was set while the clock was ahead has passed over reminders that are still to come.
// Runs until the server stops.
pub fn reset_when_clock_goes_back() {
  loop {
    if not set_after(database.state(), Clock.now()).is_empty() {
      database.change(rules.no_caller(), (db, tx) => {
        for id in set_after(db, tx.now) {
          if not db.fairs.has(id) { panic("an alarm doesn't outlive its fair") }
          db.alarms.put(id, Alarm.at_once(tx.now))
        }
      })
    }

    if tasks.sleep(10s) != :woke { return }
  }
}

// The fairs whose alarms were set later than `now`.
fn set_after(db: State, now: Moment) -> List<Text> {
  db.alarms.all_by(it => it.set_at).after(now).keys()
}
