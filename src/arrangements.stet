// What the crew has arranged for each plan.
import calls { Edit, Seen }
import server/backend { Now, Tx, User }
import server/private_rows { Private }
import ../share/values { Amount, When }
import ../share/weather { Need }
import ./access { Viewer }
import ./account
import ./costs { Terms }
import ./list_mail
import ./reminders
import ./saved_rows
import ./state { State }

const max_arrangements = 500

pub type Details = state.ArrangementDetails
pub type Status = state.Status
pub type Cancellation = state.Cancellation
pub type Moves = state.Moves

// An arrangement as someone saw it. A mutation that acts on one refuses if it has changed since.
pub data Arrangement {
  key id: Text,
  details: Details,
  status: Status,
  cancellation: Cancellation? = none,
  moves: Moves? = none,
}

// An arrangement, with the rest of what's shown for it. It has a `charge` just if it's canceled.
pub data Listed {
  item: Arrangement,
  owner: Text,
  has_lost: Bool,
  is_free_to_cancel: Bool,
  may_change: Bool,
  charge: Amount? = none,
  canceled_by: Text? = none,
}

pub fn shown(id: Str, saved: state.Arrangement) -> Arrangement {
  Arrangement {
    id,
    details: saved.details,
    status: saved.status,
    cancellation: saved.cancellation,
    moves: saved.moves,
  }
}

// Whether the fair has this arrangement, with these details, this status and these records.
pub spec fn Arrangement.is_saved(self, db: State, fair_id: Text) -> Bool {
  stored = db.arrangements.row((fair_id, @id)) else return false
  saved = saved_rows.opened(stored)
  saved.details == @details
    and saved.status == @status
    and saved.cancellation == @cancellation
    and saved.moves == @moves
}

// The one whose free cancellation ends soonest comes first.
pub fn listed(db: State, viewer: Viewer, now: Moment) -> List<Listed> {
  claim result.all_distinct(row => row.item.id)
  claim every row in result { row.item.is_saved(db, viewer.fair_id) }
  claim every item: Arrangement {
    if item.is_saved(db, viewer.fair_id) {
      any row in result { row.item == item }
    }
  }

  claim every row in result {
    row.is_free_to_cancel == (now <= row.item.details.terms.free_until)
  }

  rows = access.arrangements(db, viewer).map(((id, saved)) => Listed {
    item: shown(id, saved),
    owner: account.name_of(db, saved.details.owner_id),
    has_lost: viewer.fair.has_lost(saved.details.terms.need),
    is_free_to_cancel: saved.details.terms.is_free_at(now),
    may_change: viewer.may_act_for(saved.details.owner_id),
    charge: if viewer.fair.call is some(call) { saved.charge(call) } else { none },
    canceled_by: (saved.cancellation?.marked).map(it => account.name_of(db, it.person_id)),
  })

  rows.sorted_by(row => row.item.details.terms.free_until)
}

export query list(user: User, db: State, now: Now, fair_id: Text) -> List<Listed> {
  listed(db, access.viewer(db, user, fair_id), now)
}

export mutation add(user: User, edit db: State, edit tx: Tx, fair_id: Text, details: Details) {
  viewer = access.viewer(db, user, fair_id)
  access.check_may_assign(db, viewer, details.owner_id)
  check_plan_is_open(viewer.fair, details.terms.need)
  if db.arrangements.count_under(fair_id) >= max_arrangements {
    fail calls.invalid("A fair can have up to {max_arrangements} arrangements.")
  }

  added = state.Arrangement { details }
  db.arrangements.insert((fair_id, tx.new_id()), Private(fair_id, added))
  list_mail.queue_if_new_work(edit tx, viewer, none, added)
}

export mutation update(
  user: User,
  edit db: State,
  edit tx: Tx,
  fair_id: Text,
  id: Text,
  change: Edit<Details>,
) -> Details {
  // The rules would hold if every new time were refused, so this says exactly which are accepted.
  spec fair = (old db).fairs.row(fair_id)
  claim if (old db).arrangements.row((fair_id, id)) is some(stored) {
    was = saved_rows.opened(stored)
    every free_until: When {
      moved = Details { ..was.details, terms: Terms { ..was.details.terms, free_until } }
      if identical(change, Edit.of(was.details, moved)) and moved != was.details {
        succeeds
            == (fair is not none
              and (old db).crew.has((fair_id, user.id))
              and (old db).crew.has((fair_id, was.details.owner_id))
              and (user.id == was.details.owner_id or user.id == fair?.organizer_id)
              and was.status != :canceled)
          and if succeeds { result == moved }
      }
    }
  }

  // An edit saves the details that it returns. It never makes a tick, and only undoes a
  // confirmation that's outside the losing plan and was for another name or cost. It keeps the
  // record of a cancellation.
  claim if succeeds {
    was = saved_rows.opened((old db).arrangements.row((fair_id, id)) else never)
    is_undone = was.status == :confirmed
      and db.fairs.row(fair_id)?.has_lost(result.terms.need) == false
      and (result.title != was.details.title or result.terms.cost != was.details.terms.cost)
    status: Status = if is_undone { :held } else { was.status }
    moves = saved_rows.opened(db.arrangements.row((fair_id, id)) else never).moves
    Arrangement { id, details: result, status, cancellation: was.cancellation, moves }.is_saved(
      db, fair_id,
    )
  }

  viewer = access.viewer(db, user, fair_id)
  saved = access.arrangement_to_change(db, viewer, id)
  details = change.over(saved.details)
  access.check_may_assign(db, viewer, details.owner_id)
  check_may_change_terms(viewer.fair, saved, details.terms)

  is_move = viewer.fair.has_lost(details.terms.need)
    and details.terms.free_until != saved.details.terms.free_until
  edited = state.Arrangement {
    ..saved,
    details,
    status: status_after_edit(viewer.fair, saved, details),
    moves: if is_move { one_more_move(saved) } else { saved.moves },
  }

  db.arrangements.put((fair_id, id), Private(fair_id, edited))
  if is_move { reminders.start_afresh(edit db, fair_id, id, tx.now) }
  list_mail.queue_if_new_work(edit tx, viewer, saved, edited)
  details
}

fn check_may_change_terms(fair: state.Fair, saved: state.Arrangement, terms: Terms) {
  was = saved.details.terms
  if terms.need != was.need or terms.cost != was.cost {
    check_plan_is_open(fair, was.need)
    check_plan_is_open(fair, terms.need)
  }

  if terms.free_until != was.free_until and saved.status is :canceled {
    fail calls.invalid(
      "“{saved.details.title}” is marked as canceled, so its last free time can't be changed. To change what the supplier charged, use “Correct charge” on its list."
    )
  }
}

fn one_more_move(saved: state.Arrangement) -> Moves {
  Moves {
    count: (saved.moves?.count else 0) + 1,
    free_until_at_call: saved.billed_terms().free_until,
  }
}

// What was confirmed with the supplier was that thing, at that price.
fn status_after_edit(fair: state.Fair, saved: state.Arrangement, details: Details) -> Status {
  if saved.status != :confirmed or fair.has_lost(details.terms.need) { return saved.status }
  is_same = details.title == saved.details.title and details.terms.cost == saved.details.terms.cost
  if is_same { :confirmed } else { :held }
}

export mutation remove(user: User, edit db: State, fair_id: Text, seen: Seen<Arrangement>) {
  (viewer, id) = (access.viewer(db, user, fair_id), seen.value.id)
  saved = access.arrangement_to_change(db, viewer, id)
  check_plan_is_open(viewer.fair, saved.details.terms.need)
  seen.check_unchanged(shown(id, saved))
  db.arrangements.remove((fair_id, id))
}

fn check_plan_is_open(fair: state.Fair, need: Need) {
  if fair.has_lost(need) {
    fail calls.invalid(
      "The weather has been called, and the {need.name} plan is closed. Nothing can join it or leave it, and its costs stay as they were."
    )
  }
}
