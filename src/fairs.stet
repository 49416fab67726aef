// Starting, finding, changing and deleting fairs.
import calls { Edit, Seen }
import server/backend { Now, Tx, User }
import ../share/amounts
import ../share/values { Line }
import ./access { Viewer }
import ./account
import ./crew
import ./saved_rows
import ./state { Member, State }

const max_fairs = 100

pub type Details = state.FairDetails
pub type WeatherCall = state.WeatherCall

pub data Fair {
  key id: Text,
  details: Details,
  call: WeatherCall?,
  organizer: Text,
  is_organizer: Bool,
}

fn shown(db: State, viewer: Viewer) -> Fair {
  Fair {
    id: viewer.fair_id,
    details: viewer.fair.details,
    call: viewer.fair.call,
    organizer: account.name_of(db, viewer.fair.organizer_id),
    is_organizer: viewer.is_organizer(),
  }
}

// The soonest comes first, and those that opened over a day ago come last.
export query mine(user: User, db: State, now: Now) -> List<Fair> {
  fairs = access.viewers(db, user).map(viewer => shown(db, viewer))
  fairs.sorted_by(fair => (fair.details.opens + 24h < now, fair.details.opens))
}

export query one(user: User, db: State, fair_id: Text) -> Fair {
  shown(db, access.viewer(db, user, fair_id))
}

export mutation start(
  user: User,
  edit db: State,
  edit tx: Tx,
  zone: Line,
  details: Details,
) -> Text {
  check_has_room(db, user.id)
  id = tx.new_id()
  db.fairs.insert(id, state.Fair { details, organizer_id: user.id, zone })
  db.crew.insert((id, user.id), Member { part: "Running the fair" })
  crew.renew_join_code(edit db, edit tx, id)
  id
}

// Refuses if this person can't organize another fair.
pub fn check_has_room(db: State, person_id: Str) {
  if db.fairs.count_by(it => it.organizer, person_id) >= max_fairs {
    fail calls.invalid(
      "One person can organize up to {max_fairs} fairs. Deleting an old one makes room."
    )
  }
}

export mutation update(
  user: User,
  edit db: State,
  fair_id: Text,
  change: Edit<Details>,
) -> Details {
  viewer = access.organizer(db, user, fair_id, "change the fair")
  fair = viewer.fair
  details = change.over(fair.details)
  if details.currency != fair.details.currency {
    if fair.call is not none {
      fail calls.invalid("The weather has been called, so the currency can't be changed.")
    }

    // Nothing is converted, so every cost is a new one.
    access.undo_confirmations(edit db.arrangements, viewer)
  }

  db.fairs.put(fair_id, state.Fair { ..fair, details })
  details
}

export mutation delete(
  user: User,
  edit db: State,
  edit tx: Tx,
  fair_id: Text,
  seen: Seen<Details>,
) {
  // The rules would hold if every delete were refused, so this says exactly which are accepted.
  claim succeeds
    == ((old db).fairs.row(fair_id) is some(fair)
      and fair.organizer_id == user.id
      and (old db).crew.has((fair_id, user.id))
      and fair.details == seen.value
      and every (_, saved) in saved_rows.arrangements(old db, fair_id) {
        terms = saved.details.terms
        not fair.has_lost(terms.need)
          or terms.cost == 0
          or terms.free_until < old tx.now
          or saved.status == :canceled
      })

  viewer = access.organizer(db, user, fair_id, "delete the fair")
  check_nothing_to_save(db, viewer, tx.now)
  seen.check_unchanged(viewer.fair.details)

  // The proof of `State.rules` needs these steps.
  proof saved_rows.none_is_missed(db, fair_id)
  prove saved_rows.none_can_be_saved(db, fair_id, tx.now)

  _ = db.arrangements.remove_range(:under(fair_id))
  _ = db.crew.remove_range(:under(fair_id))
  _ = db.settled_reminders.remove_range(:under(fair_id))
  db.alarms.remove(fair_id)
  db.join_codes.remove(fair_id)
  db.fairs.remove(fair_id)
}

fn check_nothing_to_save(db: State, viewer: Viewer, now: Moment) {
  savable = access.arrangements(db, viewer)
    .filter(((_, saved)) => saved.status != :canceled)
    .map(((_, saved)) => saved.details.terms)
    .filter(terms => viewer.fair.has_lost(terms.need) and terms.cost > 0 and terms.is_free_at(now))
  if savable.is_empty() { return }

  count = savable.size.with_noun("arrangement", "arrangements")
  total = amounts.in_english(savable.sum(terms => terms.cost.units), viewer.fair.details.currency)
  fail calls.invalid(
    "This fair can't be deleted yet. Canceling {count} in time would still save {total}."
  )
}
