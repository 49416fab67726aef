// What each person has to confirm and cancel, and ticking those off.
import calls { Seen }
import server/backend { Now, User }
import server/private_rows { Private }
import ../share/weather { Weather }
import ./access
import ./arrangements { Arrangement, Listed, Status }
import ./crew { Person }
import ./state { State }

// `on_hold` has what depends on a call that hasn't been made.
pub data Checklist {
  person: Person,
  to_confirm: List<Listed>,
  to_cancel: List<Listed>,
  on_hold: List<Listed>,
}

type Task = confirm | cancel | hold

fn task_for(row: Listed, called: Weather?) -> Task {
  need = row.item.details.terms.need
  if called is some(weather) {
    if need.is_needed_in(weather) { :confirm } else { :cancel }
  } else {
    if need is :both { :confirm } else { :hold }
  }
}

// Whether this person has to do that with the arrangement. It's written without the code's helpers.
spec fn is_due(
  details: arrangements.Details,
  person_id: Str,
  called: Weather?,
  task: Task,
) -> Bool {
  details.owner_id == person_id and match (details.terms.need, called) {
    (:both, _) | (:dry, some(:dry)) | (:wet, some(:wet)) => task == :confirm
    (:dry, some(:wet)) | (:wet, some(:dry)) => task == :cancel
    (_, none) => task == :hold
  }
}

pub fn checklist(person: Person, rows: [Listed], called: Weather?) -> Checklist {
  // Each part has just this person's rows of its kind, in their order, with none repeated.
  claim result.person == person
  claim result.to_confirm
    == rows.filter(row => is_due(row.item.details, person.id, called, :confirm))
  claim result.to_cancel == rows.filter(row => is_due(row.item.details, person.id, called, :cancel))
  claim result.on_hold == rows.filter(row => is_due(row.item.details, person.id, called, :hold))

  // Nobody is told to cancel what the fair needs, or to confirm what it doesn't.
  claim every row in result.to_cancel {
    called is some(weather) and not row.item.details.terms.need.is_needed_in(weather)
  }

  claim every row in result.to_confirm {
    if called is some(weather) { row.item.details.terms.need.is_needed_in(weather) }
  }

  // After the call, nothing of theirs is left off.
  claim every row in rows {
    if called is not none and row.item.details.owner_id == person.id {
      result.to_confirm.has(row) or result.to_cancel.has(row)
    }
  }

  theirs = rows.filter(row => row.item.details.owner_id == person.id)
  prove every task: Task {
    theirs.filter(row => task_for(row, called) == task)
      == rows.filter(row => is_due(row.item.details, person.id, called, task))
  } by {
    two_filters_are_one(rows, person.id, called, task)
  }

  Checklist {
    person,
    to_confirm: theirs.filter(row => task_for(row, called) == :confirm),
    to_cancel: theirs.filter(row => task_for(row, called) == :cancel),
    on_hold: theirs.filter(row => task_for(row, called) == :hold),
  }
}

proof fn two_filters_are_one(rows: [Listed], person_id: Str, called: Weather?, task: Task) {
  claim rows
      .filter(row => row.item.details.owner_id == person_id)
      .filter(row => task_for(row, called) == task)
    == rows.filter(row => is_due(row.item.details, person_id, called, task))

  if rows.size > 0 {
    two_filters_are_one(rows[..rows.size - 1], person_id, called, task)
  }
}

pub fn checklists(db: State, viewer: access.Viewer, now: Moment) -> List<Checklist> {
  rows = arrangements.listed(db, viewer, now)
  crew.people(db, viewer).map(person => checklist(person, rows, viewer.fair.call?.weather))
}

export query all(user: User, db: State, now: Now, fair_id: Text) -> List<Checklist> {
  checklists(db, access.viewer(db, user, fair_id), now)
}

// Records that an arrangement has been confirmed or canceled, or with `:held` takes that back.
export mutation mark(
  user: User,
  edit db: State,
  fair_id: Text,
  seen: Seen<Arrangement>,
  status: Status,
) {
  (viewer, id) = (access.viewer(db, user, fair_id), seen.value.id)
  saved = access.arrangement_to_change(db, viewer, id)
  check_fits_call(viewer.fair, saved.details, status)
  seen.check_unchanged(arrangements.shown(id, saved))
  db.arrangements.put((fair_id, id), Private(fair_id, state.Arrangement { ..saved, status }))
}

fn check_fits_call(fair: state.Fair, details: arrangements.Details, status: Status) {
  // The rules would hold if everything were refused, so this says exactly what's accepted.
  claim succeeds == (status == :held or (status == :canceled) == fair.has_lost(details.terms.need))

  has_lost = fair.has_lost(details.terms.need)
  if status is :confirmed and has_lost {
    fail calls.invalid(
      "The weather has been called, and the {details.terms.need.name} plan is off. “{details.title}” can't be confirmed, and needs canceling."
    )
  }

  if status is :canceled and not has_lost {
    fail calls.invalid("“{details.title}” can't be canceled, since no call has gone against it.")
  }
}
