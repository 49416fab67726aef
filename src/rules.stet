// The rules that `State.rules` holds every change to. Each compares the State before a change with
// the State after it, and `user_id` is whoever made the change.
import ./state { State }

fn is_organizer(db: State, fair_id: Str, user_id: Str) -> Bool {
  db.fairs.get(fair_id)?.organizer_id == user_id
}

// A fair that's being started has no organizer yet, so it goes by the one that it ends up with.
fn is_by_organizer(before: State, after: State, fair_id: Str, user_id: Str) -> Bool {
  if before.fairs.has(fair_id) {
    is_organizer(before, fair_id, user_id)
  } else {
    is_organizer(after, fair_id, user_id)
  }
}

pub fn only_organizer_changes_fair(before: State, after: State, user_id: Str) -> Bool {
  after.fairs.all_changes(before.fairs, (id, _, _) => is_by_organizer(before, after, id, user_id))
    and after.join_codes.all_changes(before.join_codes, (id, _, _) => {
      is_by_organizer(before, after, id, user_id)
    })
}

pub fn people_join_by_themselves(before: State, after: State, user_id: Str) -> Bool {
  after.crew.all_changes(before.crew, ((fair_id, person_id), _, member) => {
    person_id == user_id or (member is none and is_organizer(before, fair_id, user_id))
  })
}
