// What the saved rows must be like, whoever saved them. Each invariant has a spec function, which
// states it for proofs, and a function that `State.invariants` calls to test the rows that changed.
import server/private_rows
import ./state { State }

pub spec fn is_valid(db: State) -> Bool {
  organizers_are_on_crew(db)
    and owners_are_on_crew(db)
    and crews_have_fairs(db)
    and codes_match_fairs(db)
    and canceled_rows_have_lost(db)
    and moved_rows_have_lost(db)
    and reminders_have_fairs(db)
}

pub proof fn new_state_is_valid() { claim is_valid(State {}) }

// A server that starts on another release's data tests it as one change that adds every row.
spec fn is_start(before: State, after: State) -> Bool {
  before.fairs.is_new()
    and after.fairs.has_same_origin(before.fairs)
    and before.join_codes.is_new()
    and after.join_codes.has_same_origin(before.join_codes)
    and before.crew.is_new()
    and after.crew.has_same_origin(before.crew)
    and before.arrangements.is_new()
    and after.arrangements.has_same_origin(before.arrangements)
    and before.alarms.is_new()
    and after.alarms.has_same_origin(before.alarms)
    and before.settled_reminders.is_new()
    and after.settled_reminders.has_same_origin(before.settled_reminders)
}

// ## A fair's organizer is on its crew

spec fn organizers_are_on_crew(db: State) -> Bool {
  every id: Text {
    if db.fairs.row(id) is some(fair) { db.crew.row((id, fair.organizer_id)) is not none }
  }
}

pub fn keeps_organizers_on_crew(before: State, after: State) -> Bool {
  claim if result and is_start(before, after) { organizers_are_on_crew(after) }

  after.fairs.all_changes(before.fairs, (id, old_fair, new_fair) => {
    fair = new_fair else return true
    old_fair?.organizer_id == fair.organizer_id or after.crew.has((id, fair.organizer_id))
  })
    and after.crew.all_changes(before.crew, ((fair_id, person_id), _, member) => {
      member is not none or after.fairs.get(fair_id)?.organizer_id != person_id
    })
}

// ## An arrangement belongs to its fair, and to someone on that crew

spec fn owners_are_on_crew(db: State) -> Bool {
  every key: (Text, Text) {
    if db.arrangements.row(key) is some(stored) {
      stored.read(private_rows.read_as(key.0)) is some(saved)
        and db.crew.row((key.0, saved.details.owner_id)) is not none
    }
  }
}

pub fn keeps_owners_on_crew(before: State, after: State) -> Bool {
  claim if result and is_start(before, after) { owners_are_on_crew(after) }

  after.arrangements.all_changes(before.arrangements, ((fair_id, _), old_row, new_row) => {
    (stored, reader) = (new_row else return true, private_rows.read_as(fair_id))
    owner_id = stored.read(reader)?.details.owner_id else return false
    old_row?.read(reader)?.details.owner_id == owner_id or after.crew.has((fair_id, owner_id))
  })
    and after.crew.all_changes(before.crew, ((fair_id, person_id), _, member) => {
      member is not none or not after.looks_after_any(fair_id, person_id)
    })
}

// ## A crew's fair exists

spec fn crews_have_fairs(db: State) -> Bool {
  every key: (Text, Text) {
    if db.crew.row(key) is not none { db.fairs.row(key.0) is not none }
  }
}

pub fn keeps_crews_with_fairs(before: State, after: State) -> Bool {
  claim if result and is_start(before, after) { crews_have_fairs(after) }

  after.crew.all_changes(before.crew, ((fair_id, _), _, member) => {
    member is none or after.fairs.has(fair_id)
  })
    and after.fairs.all_changes(before.fairs, (id, _, fair) => {
      fair is not none or after.crew.count_under(id) == 0
    })
}

// ## Each fair has its own link to join, and there are no others

spec fn codes_match_fairs(db: State) -> Bool {
  every id: Text {
    if db.fairs.row(id) is none {
      db.join_codes.row(id) is none
    } else {
      db.join_codes.row(id)?.owner == id
    }
  }
}

pub fn keeps_codes_with_fairs(before: State, after: State) -> Bool {
  claim if result and is_start(before, after) { codes_match_fairs(after) }

  after.join_codes.all_changes(before.join_codes, (id, _, _) => has_right_code(after, id))
    and after.fairs.all_changes(before.fairs, (id, old_fair, new_fair) => {
      (old_fair is not none and new_fair is not none) or has_right_code(after, id)
    })
}

fn has_right_code(db: State, fair_id: Str) -> Bool {
  owner = db.join_codes.get(fair_id)?.owner
  if db.fairs.has(fair_id) { owner == fair_id } else { owner is none }
}

// ## A canceled arrangement is from the losing plan

spec fn canceled_rows_have_lost(db: State) -> Bool {
  every key: (Text, Text) {
    if db.arrangements.row(key)?.read(private_rows.read_as(key.0)) is some(saved)
        and saved.status == :canceled
        and db.fairs.row(key.0) is some(fair) {
      fair.has_lost(saved.details.terms.need)
    }
  }
}

// A change to the fair can't break this, since `rules.call_is_final` keeps its call.
pub fn keeps_canceled_rows_lost(before: State, after: State) -> Bool {
  claim if result and is_start(before, after) { canceled_rows_have_lost(after) }

  after.arrangements.all_changes(before.arrangements, ((fair_id, _), old_row, new_row) => {
    (fair, reader) = (after.fairs.get(fair_id) else return true, private_rows.read_as(fair_id))
    saved = new_row?.read(reader) else return true
    if saved.status != :canceled or fair.has_lost(saved.details.terms.need) { return true }

    // A proof starts from any rows at all, so it needs this exception. No saved row can meet it.
    old_row?.read(reader) is some(was)
      and was.status == :canceled
      and not fair.has_lost(was.details.terms.need)
  })
}

// ## A moved time is from the losing plan

// So a call is billed by the times that its quote went by.
spec fn moved_rows_have_lost(db: State) -> Bool {
  every key: (Text, Text) {
    if db.arrangements.row(key)?.read(private_rows.read_as(key.0)) is some(saved)
        and saved.moves is not none
        and db.fairs.row(key.0) is some(fair) {
      fair.has_lost(saved.details.terms.need)
    }
  }
}

pub fn keeps_moved_rows_lost(before: State, after: State) -> Bool {
  claim if result and is_start(before, after) { moved_rows_have_lost(after) }

  after.arrangements.all_changes(before.arrangements, ((fair_id, _), old_row, new_row) => {
    (fair, reader) = (after.fairs.get(fair_id) else return true, private_rows.read_as(fair_id))
    saved = new_row?.read(reader) else return true
    if saved.moves is none or fair.has_lost(saved.details.terms.need) { return true }

    // As above, only a proof can meet this exception.
    old_row?.read(reader) is some(was)
      and was.moves is not none
      and not fair.has_lost(was.details.terms.need)
  })
}

// ## An alarm's or a reminder's fair exists

spec fn reminders_have_fairs(db: State) -> Bool {
  alarms_have_fairs = every id: Text {
    if db.alarms.row(id) is not none { db.fairs.row(id) is not none }
  }

  alarms_have_fairs and every key: (Text, Text, Text) {
    if db.settled_reminders.row(key) is not none { db.fairs.row(key.0) is not none }
  }
}

pub fn keeps_reminders_with_fairs(before: State, after: State) -> Bool {
  claim if result and is_start(before, after) { reminders_have_fairs(after) }

  after.alarms.all_changes(before.alarms, (id, _, alarm) => alarm is none or after.fairs.has(id))
    and after.settled_reminders.all_changes(before.settled_reminders, (key, _, person_id) => {
      person_id is none or after.fairs.has(key.0)
    })
    and after.fairs.all_changes(before.fairs, (id, _, fair) => {
      fair is not none
        or (not after.alarms.has(id) and after.settled_reminders.count_under(id) == 0)
    })
}
