// What each person has to confirm and cancel, and ticking those off.
part list_proofs

import calls { Seen }
import server/backend { Now, Tx, User }
import server/private_rows { Private }
import ../share/amounts
import ../share/values { Currency, Money }
import ../share/weather { Weather }
import ./access { Viewer }
import ./arrangements { Arrangement, Listed, Status }
import ./costs { Terms }
import ./crew { Person }
import ./invariants
import ./list_mail
import ./reminders
import ./saved_rows
import ./state { Cancellation, Marking, State }

// `on_hold` has what depends on a call that hasn't been made.
pub data Checklist {
  person: Person,
  to_confirm: List<Listed>,
  to_cancel: List<Listed>,
  on_hold: List<Listed>,
}

type Task = confirm | cancel | hold

fn task_for(row: Listed, called: Weather?) -> Task {
  need = row.item.details.terms.need
  if called is some(weather) {
    if need.is_needed_in(weather) { :confirm } else { :cancel }
  } else {
    if need is :both { :confirm } else { :hold }
  }
}

// Whether this person has to do that with the arrangement. It's written without the code's helpers.
spec fn is_due(
  details: arrangements.Details,
  person_id: Str,
  called: Weather?,
  task: Task,
) -> Bool {
  details.owner_id == person_id and match (details.terms.need, called) {
    (:both, _) | (:dry, some(:dry)) | (:wet, some(:wet)) => task == :confirm
    (:dry, some(:wet)) | (:wet, some(:dry)) => task == :cancel
    (_, none) => task == :hold
  }
}

pub fn checklist(person: Person, rows: [Listed], called: Weather?) -> Checklist {
  // Each part has just this person's rows of its kind, in their order, with none repeated.
  claim result.person == person
  claim result.to_confirm
    == rows.filter(row => is_due(row.item.details, person.id, called, :confirm))
  claim result.to_cancel == rows.filter(row => is_due(row.item.details, person.id, called, :cancel))
  claim result.on_hold == rows.filter(row => is_due(row.item.details, person.id, called, :hold))

  // Nobody is told to cancel what the fair needs, or to confirm what it doesn't.
  claim every row in result.to_cancel {
    called is some(weather) and not row.item.details.terms.need.is_needed_in(weather)
  }

  claim every row in result.to_confirm {
    if called is some(weather) { row.item.details.terms.need.is_needed_in(weather) }
  }

  // After the call, nothing of theirs is left off.
  claim every row in rows {
    if called is not none and row.item.details.owner_id == person.id {
      result.to_confirm.has(row) or result.to_cancel.has(row)
    }
  }

  theirs = rows.filter(row => row.item.details.owner_id == person.id)
  prove every task: Task {
    theirs.filter(row => task_for(row, called) == task)
      == rows.filter(row => is_due(row.item.details, person.id, called, task))
  } by {
    two_filters_are_one(rows, person.id, called, task)
  }

  Checklist {
    person,
    to_confirm: theirs.filter(row => task_for(row, called) == :confirm),
    to_cancel: theirs.filter(row => task_for(row, called) == :cancel),
    on_hold: theirs.filter(row => task_for(row, called) == :hold),
  }
}

spec fn Checklist.section(self, task: Task) -> [Listed] {
  match task {
    :confirm => @to_confirm
    :cancel => @to_cancel
    :hold => @on_hold
  }
}

// Whether each of its parts has just the saved arrangements that belong there, once each.
spec fn Checklist.is_right(self, db: State, fair_id: Text) -> Bool {
  called = db.fairs.row(fair_id)?.call?.weather
  every item: Arrangement {
    every task: Task {
      @section(task).count(row => row.item == item)
        == if item.is_saved(db, fair_id) and is_due(item.details, @person.id, called, task) {
          1
        } else {
          0
        }
    }
  }
}

// Whether each member of the crew has one list, nobody else has any, and each list is right.
spec fn are_right(lists: [Checklist], db: State, fair_id: Text) -> Bool {
  one_each = every id: Text {
    lists.count(list => list.person.id == id) == if db.crew.has((fair_id, id)) { 1 } else { 0 }
  }

  one_each and every list in lists { list.is_right(db, fair_id) }
}

spec fn Checklist.times_listed(self, item: Arrangement) -> Int {
  (@to_confirm + @to_cancel + @on_hold).count(row => row.item == item)
}

// No arrangement is forgotten, or left to two people. Saved rows are always valid (state.stet).
pub proof fn each_arrangement_is_listed_once(
  lists: [Checklist],
  db: State,
  fair_id: Text,
  item: Arrangement,
) {
  require invariants.is_valid(db) and are_right(lists, db, fair_id) and item.is_saved(db, fair_id)
  claim lists.sum(list => list.times_listed(item)) == 1

  owner_id = item.details.owner_id
  prove db.crew.has((fair_id, owner_id))
  prove every list in lists {
    list.times_listed(item) == if list.person.id == owner_id { 1 } else { 0 }
  } by {
    only_its_owner_lists_it(list, db, fair_id, item)
  }

  prove lists.sum(list => list.times_listed(item))
    == lists.count(list => list.person.id == owner_id)
}

pub fn checklists(db: State, viewer: Viewer, now: Moment) -> List<Checklist> {
  proved require db.fairs.row(viewer.fair_id) == viewer.fair
  claim are_right(result, db, viewer.fair_id)
  claim every list in result { list.person.is_me == (list.person.id == viewer.id) }

  rows = arrangements.listed(db, viewer, now)
  called = viewer.fair.call?.weather
  lists = crew.people(db, viewer).map(person => checklist(person, rows, called))
  prove every list in lists { list.is_right(db, viewer.fair_id) } by {
    right_rows_make_a_right_list(list, rows, db, viewer.fair_id, called)
  }

  lists
}

export query all(user: User, db: State, now: Now, fair_id: Text) -> List<Checklist> {
  claim succeeds == (db.fairs.has(fair_id) and db.crew.has((fair_id, user.id)))
  claim if succeeds { are_right(result, db, fair_id) }
  claim if succeeds {
    every list in result { list.person.is_me == (list.person.id == user.id) }
  }

  checklists(db, access.viewer(db, user, fair_id), now)
}

// An arrangement as a list showed it. Its cost is only a number without the fair's currency.
pub data Priced { item: Arrangement, currency: Currency }

// Records that an arrangement has been confirmed or canceled, or with `:held` takes that back.
export mutation mark(
  user: User,
  edit db: State,
  edit tx: Tx,
  fair_id: Text,
  seen: Seen<Priced>,
  status: Status,
) {
  spec item = seen.value.item
  spec is_allowed = (old db).fairs.row(fair_id) is some(fair)
    and (old db).crew.has((fair_id, user.id))
    and (user.id == item.details.owner_id or user.id == fair.organizer_id)
    and (status == :held or (status == :canceled) == fair.has_lost(item.details.terms.need))
    and (status != :confirmed or fair.details.currency == seen.value.currency)
  claim succeeds == (is_allowed and item.is_saved(old db, fair_id))

  // Nobody confirms a cost, or a currency, other than the one that they were shown.
  claim if succeeds and status == :confirmed {
    db.fairs.row(fair_id)?.details.currency == seen.value.currency
      and db.arrangements.row((fair_id, item.id)) is some(stored)
      and saved_rows.opened(stored).details.terms.cost == item.details.terms.cost
  }

  // Only a new cancellation gets a new record, and only an undo discards one.
  claim if succeeds {
    terms = item.details.terms
    cancellation: Cancellation? = match (item.status, status) {
      (:canceled, :canceled) => item.cancellation
      (_, :canceled) => Cancellation {
        charge: if old tx.now <= terms.free_until { 0 } else { terms.cost },
        marked: Marking { person_id: user.id, at: old tx.now },
      }
      else => none
    }

    Arrangement { ..item, status, cancellation }.is_saved(db, fair_id)
  }

  (viewer, shown) = (access.viewer(db, user, fair_id), seen.value)
  saved = access.arrangement_to_change(db, viewer, shown.item.id)
  check_fits_call(viewer.fair, saved.details, status)
  match status {
    :confirmed => confirm(edit db, viewer, saved, shown)
    :canceled => cancel(edit db, viewer, saved, shown.item, tx.now)
    :held => undo(edit db, edit tx, viewer, saved, shown.item)
  }
}

fn confirm(edit db: State, viewer: Viewer, saved: state.Arrangement, seen: Priced) {
  currency = viewer.fair.details.currency
  Seen.of(seen.currency).check_unchanged(
    currency,
    message: "The fair's currency has changed from {seen.currency.code} to {currency.code}, so “{saved.details.title}” wasn't confirmed. Check its cost, and confirm it again.",
  )
  check_is_as_seen(saved, seen.item)
  if saved.status is :confirmed { return }

  confirmed = state.Arrangement { ..saved, status: :confirmed, cancellation: none }
  db.arrangements.put((viewer.fair_id, seen.item.id), Private(viewer.fair_id, confirmed))
}

fn cancel(
  edit db: State,
  viewer: Viewer,
  saved: state.Arrangement,
  seen: Arrangement,
  now: Moment,
) {
  check_is_as_seen(saved, seen)
  if saved.status is :canceled { return }

  cancellation = canceling(saved.details.terms, viewer.id, now)
  canceled = state.Arrangement { ..saved, status: :canceled, cancellation }
  db.arrangements.put((viewer.fair_id, seen.id), Private(viewer.fair_id, canceled))
}

fn undo(edit db: State, edit tx: Tx, viewer: Viewer, saved: state.Arrangement, seen: Arrangement) {
  // The page asks before it undoes a cancellation.
  message: Text? = if seen.status is :canceled {
    "“{saved.details.title}” has changed since you were asked, so nothing was undone."
  } else {
    none
  }

  check_is_as_seen(saved, seen, message: message)
  if saved.status is :held { return }
  if saved.status is :canceled { reminders.drop_missed(edit db, viewer, seen, tx.now) }

  undone = state.Arrangement { ..saved, status: :held, cancellation: none }
  db.arrangements.put((viewer.fair_id, seen.id), Private(viewer.fair_id, undone))
  list_mail.queue_if_new_work(edit tx, viewer, saved, undone)
}

// With no `message`, a refusal has the usual words.
fn check_is_as_seen(saved: state.Arrangement, seen: Arrangement, message: Str? = none) {
  Seen.of(seen).check_unchanged(arrangements.shown(seen.id, saved), message: message)
}

fn canceling(terms: Terms, person_id: Str, at: Moment) -> Cancellation {
  Cancellation {
    charge: if terms.is_free_at(at) { 0 } else { terms.cost },
    marked: Marking { person_id, at },
  }
}

fn check_fits_call(fair: state.Fair, details: arrangements.Details, status: Status) {
  // The rules would hold if everything were refused, so this says exactly what's accepted.
  claim succeeds == (status == :held or (status == :canceled) == fair.has_lost(details.terms.need))

  has_lost = fair.has_lost(details.terms.need)
  if status is :confirmed and has_lost {
    fail calls.invalid(
      "The weather has been called, and the {details.terms.need.name} plan is off. “{details.title}” can't be confirmed, and needs canceling."
    )
  }

  if status is :canceled and not has_lost {
    fail calls.invalid("“{details.title}” can't be canceled, since no call has gone against it.")
  }
}

// Suppliers give part refunds, and people tick late.
export mutation correct_charge(
  user: User,
  edit db: State,
  fair_id: Text,
  seen: Seen<Arrangement>,
  charge: Money,
) {
  spec item = seen.value
  spec is_allowed = (old db).fairs.row(fair_id) is some(fair)
    and (old db).crew.has((fair_id, user.id))
    and (user.id == item.details.owner_id or user.id == fair.organizer_id)
    and item.status == :canceled
    and 0 <= charge.units <= item.details.terms.cost.units
  claim succeeds == (is_allowed and item.is_saved(old db, fair_id))
  claim if succeeds {
    cancellation = Cancellation { charge, marked: item.cancellation?.marked }
    Arrangement { ..item, cancellation }.is_saved(db, fair_id)
  }

  // Nothing else changes, so neither does the cost of the call or its bill.
  claim db.arrangements.differs_only_at((old db).arrangements, (fair_id, item.id))
  claim identical(db, State { ..old db, arrangements: db.arrangements })

  (viewer, id) = (access.viewer(db, user, fair_id), seen.value.id)
  saved = access.arrangement_to_change(db, viewer, id)
  seen.check_unchanged(arrangements.shown(id, saved))
  if saved.status != :canceled {
    fail calls.invalid("“{saved.details.title}” isn't marked as canceled, so it has no charge.")
  }

  if charge < 0 or charge > saved.details.terms.cost {
    most = amounts.in_english(saved.details.terms.cost.units, viewer.fair.details.currency)
    fail calls.invalid("Enter a charge from zero to {most}.", field: "charge")
  }

  cancellation = Cancellation { charge, marked: saved.cancellation?.marked }
  db.arrangements.put((fair_id, id), Private(fair_id, state.Arrangement { ..saved, cancellation }))
}
