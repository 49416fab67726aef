// The rules that `State.rules` holds every change to. Each compares the State before a change with
// the State after it, and `user_id` is whoever made the change. `now` is its time.
import server/private_rows { Private }
import server/saved_state { Tx }
import ./costs { Terms }
import ./list_mail
import ./saved_rows
import ./state { Arrangement, Marking, State, Status }

fn opened(stored: Private<Arrangement>?) -> Arrangement? {
  row = try stored
  row.read(private_rows.read_as(row.owner))
}

fn rows_of(db: State, fair_id: Str) -> List<Private<Arrangement>> {
  db.arrangements.all().under(fair_id).values()
}

// The row's terms, if it's from the losing plan.
fn losing_terms(db: State, fair_id: Str, row: Private<Arrangement>?) -> Terms? {
  terms = (try opened(row)).details.terms
  if (try db.fairs.get(fair_id)).has_lost(terms.need) { terms } else { none }
}

fn becomes(status: Status, old_row: Private<Arrangement>?, new_row: Private<Arrangement>?) -> Bool {
  opened(new_row)?.status == status and opened(old_row)?.status != status
}

// ## Who may change what

fn is_organizer(db: State, fair_id: Str, user_id: Str) -> Bool {
  db.fairs.get(fair_id)?.organizer_id == user_id
}

// A fair that's being started has no organizer yet, so it goes by the one that it ends up with.
fn is_by_organizer(before: State, after: State, fair_id: Str, user_id: Str) -> Bool {
  if before.fairs.has(fair_id) {
    is_organizer(before, fair_id, user_id)
  } else {
    is_organizer(after, fair_id, user_id)
  }
}

pub fn only_organizer_changes_fair(before: State, after: State, user_id: Str) -> Bool {
  after.fairs.all_changes(before.fairs, (id, _, _) => is_by_organizer(before, after, id, user_id))
    and after.join_codes.all_changes(before.join_codes, (id, _, _) => {
      is_by_organizer(before, after, id, user_id)
    })
}

// Anyone may create an account, and all the fairs share the server's memory.
pub fn organizers_stay_within_quota(before: State, after: State) -> Bool {
  after.fairs.all_new_values(
    before.fairs,
    fair => fair.organizer_id,
    person_id => { after.fairs.count_by(it => it.organizer, person_id) <= 100 },
  )
}

pub fn people_join_by_themselves(before: State, after: State, user_id: Str) -> Bool {
  after.crew.all_changes(before.crew, ((fair_id, person_id), _, member) => {
    person_id == user_id or (member is none and is_organizer(before, fair_id, user_id))
  })
}

pub fn only_owner_or_organizer_changes_arrangement(
  before: State,
  after: State,
  user_id: Str,
) -> Bool {
  after.arrangements.all_changes(before.arrangements, ((fair_id, _), old_row, new_row) => {
    was_theirs = old_row is none or opened(old_row)?.details.owner_id == user_id
    is_theirs = new_row is none or opened(new_row)?.details.owner_id == user_id
    (was_theirs and is_theirs) or is_organizer(before, fair_id, user_id)
  })
}

// ## The call and its cost

pub fn call_is_final(before: State, after: State, now: Moment) -> Bool {
  after.fairs.all_changes(before.fairs, (_, old_fair, new_fair) => {
    fair = new_fair else return true
    if old_fair?.call is some(made) {
      fair.call == made and old_fair?.details.currency == fair.details.currency
    } else {
      fair.call is none or fair.call?.at == now
    }
  })
}

fn billed_terms(db: State, fair_id: Str, row: Private<Arrangement>?) -> Terms? {
  if losing_terms(db, fair_id, row) is none { none } else { opened(row)?.billed_terms() }
}

// This is what keeps the cost of a call from changing once it's made.
pub fn losing_plan_is_closed(before: State, after: State) -> Bool {
  after.arrangements.all_changes(before.arrangements, ((fair_id, _), old_row, new_row) => {
    billed_terms(after, fair_id, old_row) == billed_terms(after, fair_id, new_row)
  })
}

// ## Confirming

pub fn losers_are_not_confirmed(before: State, after: State) -> Bool {
  after.arrangements.all_changes(before.arrangements, ((fair_id, _), old_row, new_row) => {
    not becomes(:confirmed, old_row, new_row) or losing_terms(after, fair_id, new_row) is none
  })
}

pub fn confirmed_rows_keep_name_and_cost(before: State, after: State) -> Bool {
  after.arrangements.all_changes(before.arrangements, ((fair_id, _), old_row, new_row) => {
    (some(was), some(saved)) = (opened(old_row), opened(new_row)) else return true
    stays_confirmed = was.status == :confirmed and saved.status == :confirmed
    is_same = was.details.title == saved.details.title
      and was.details.terms.cost == saved.details.terms.cost
    not stays_confirmed or is_same or losing_terms(after, fair_id, new_row) is not none
  })
}

// The currency is part of a cost. It's fixed at the call, so there's no losing plan to leave out.
pub fn confirmed_rows_keep_currency(before: State, after: State) -> Bool {
  after.fairs.all_changes(before.fairs, (id, old_fair, new_fair) => {
    (some(was), some(fair)) = (old_fair, new_fair) else return true
    was.details.currency == fair.details.currency
      or rows_of(after, id).all(row => opened(row)?.status != :confirmed)
  })
}

// ## Canceling

pub fn only_losers_are_canceled(before: State, after: State) -> Bool {
  after.arrangements.all_changes(before.arrangements, ((fair_id, _), old_row, new_row) => {
    not becomes(:canceled, old_row, new_row) or losing_terms(after, fair_id, new_row) is not none
  })
}

pub fn cancellations_are_recorded(before: State, after: State, user_id: Str, now: Moment) -> Bool {
  after.arrangements.all_changes(before.arrangements, (_, old_row, new_row) => {
    saved = opened(new_row) else return true
    if saved.status != :canceled { return true }
    if opened(old_row) is some(was) and was.status == :canceled {
      return saved.cancellation?.marked == was.cancellation?.marked
    }

    (terms, record) = (saved.details.terms, saved.cancellation else return false)
    record.marked == Marking { person_id: user_id, at: now }
      and record.charge == if terms.free_until < now { terms.cost } else { 0 }
  })
}

pub fn canceled_rows_keep_their_time(before: State, after: State) -> Bool {
  after.arrangements.all_changes(before.arrangements, (_, old_row, new_row) => {
    (some(was), some(saved)) = (opened(old_row), opened(new_row)) else return true
    was.status != :canceled or was.details.terms.free_until == saved.details.terms.free_until
  })
}

pub fn fairs_outlast_their_savings(before: State, after: State, now: Moment) -> Bool {
  after.fairs.all_changes(before.fairs, (id, _, fair) => {
    fair is not none or has_nothing_to_save(before, id, now)
  })
}

fn has_nothing_to_save(db: State, fair_id: Str, now: Moment) -> Bool {
  claim result == saved_rows.none_can_be_saved(db, fair_id, now)

  rows_of(db, fair_id).all(row => {
    terms = losing_terms(db, fair_id, row) else return true
    terms.cost == 0 or terms.free_until < now or opened(row)?.status == :canceled
  })
}

// ## Emailing a list

// Who still has to confirm or cancel this row, once the call is made.
fn left_to(db: State, fair_id: Str, row: Private<Arrangement>?) -> Text? {
  saved = try opened(row)
  goal: Status = if losing_terms(db, fair_id, row) is none { :confirmed } else { :canceled }
  if saved.status == goal { none } else { saved.details.owner_id }
}

pub fn new_work_is_owed_an_email(before: State, after: State, tx: Tx) -> Bool {
  after.arrangements.all_changes(before.arrangements, ((fair_id, _), old_row, new_row) => {
    if before.fairs.get(fair_id)?.call is none { return true }
    person_id = left_to(after, fair_id, new_row) else return true
    person_id == tx.user_id
      or left_to(before, fair_id, old_row) == person_id
      or list_mail.is_change_waiting(tx, fair_id, person_id)
  })
}

// ## Alarms and reminders

pub fn calls_set_alarms(before: State, after: State, now: Moment) -> Bool {
  after.fairs.all_changes(before.fairs, (id, old_fair, new_fair) => {
    old_fair?.call is not none or new_fair?.call is none or after.alarms.get(id)?.at == now
  })
}

// This is how an alarm that was set by a wrong clock is found again.
pub fn alarms_are_dated(before: State, after: State, now: Moment) -> Bool {
  after.alarms.all_changes(before.alarms, (_, _, alarm) => alarm is none or alarm?.set_at == now)
}

// Whether this is a losing arrangement whose last free time has changed.
fn is_move(
  db: State,
  fair_id: Str,
  old_row: Private<Arrangement>?,
  new_row: Private<Arrangement>?,
) -> Bool {
  was = losing_terms(db, fair_id, old_row) else return false
  terms = losing_terms(db, fair_id, new_row) else return false
  was.free_until != terms.free_until
}

pub fn moves_restart_reminders(before: State, after: State, now: Moment) -> Bool {
  after.arrangements.all_changes(before.arrangements, ((fair_id, id), old_row, new_row) => {
    saved = opened(new_row) else return true
    earlier = opened(old_row)?.moves
    if not is_move(after, fair_id, old_row, new_row) { return saved.moves == earlier }
    saved.moves?.count == (earlier?.count else 0) + 1
      and after.alarms.get(fair_id)?.at == now
      and after.settled_reminders.count_under((fair_id, id)) == 0
  })
}

pub fn reminders_stay_settled(before: State, after: State) -> Bool {
  after.settled_reminders.all_changes(
    before.settled_reminders,
    ((fair_id, id, _), old_row, new_row) => {
      old_row is none
        or old_row == new_row
        or not after.fairs.has(fair_id)
        or is_move(
          after,
          fair_id,
          before.arrangements.get((fair_id, id)),
          after.arrangements.get((fair_id, id)),
        )
    },
  )
}
