// Who may see and do what. Queries and mutations get their rows from these functions, and don't
// test the user themselves.
import calls
import sha256
import server/backend { User }
import server/private_rows { Private, Reader }
import ./account
import ./costs { Terms }
import ./saved_rows
import ./state { Arrangement, Fair, Member, State }

// Someone on a fair's crew. Only this file can make one, so a query can't skip the test.
pub check Viewer {
  pub readonly id: Text,
  pub readonly fair_id: Text,
  pub readonly fair: Fair,
  reader: Reader,
}

// This takes anyone's id, so main.stet limits it to `viewer` and to the jobs behind the emails.
pub fn viewer_by_id(db: State, id: Str, fair_id: Str) -> Viewer? {
  claim (result is not none) == (db.fairs.has(fair_id) and db.crew.has((fair_id, id)))
  claim if result is some(found) { found.id == id and found.reader.owner == fair_id }
  claim if result is some(found) {
    found.fair_id == fair_id and identical(db.fairs.row(fair_id), some(found.fair))
  }

  fair = try db.fairs.get(fair_id)
  if not db.crew.has((fair_id, id)) { return none }
  Viewer { id, fair_id, fair, reader: private_rows.read_as(fair_id) }
}

// For a job that works on a whole fair. It's none if the fair has been deleted. It calls
// `viewer_by_id`, so the same limit applies.
pub fn organizer_as_viewer(db: State, fair_id: Str) -> Viewer? {
  fair = try db.fairs.get(fair_id)
  viewer_by_id(db, fair.organizer_id, fair_id) else panic("an organizer is on the crew")
}

pub const no_such_fair = "That fair has been deleted, or you aren't on its crew."

// A stranger gets the same answer whether or not the fair exists.
pub fn viewer(db: State, user: User, fair_id: Str) -> Viewer {
  claim if succeeds { db.crew.has((result.reader.owner, user.id)) }

  viewer_by_id(db, user.id, fair_id) else fail calls.not_found(no_such_fair)
}

pub fn Viewer.is_organizer(self) -> Bool { @id == @fair.organizer_id }

// `deed` finishes the sentence "Only the organizer can …".
pub fn organizer(db: State, user: User, fair_id: Str, deed: Str) -> Viewer {
  found = viewer(db, user, fair_id)
  if not found.is_organizer() { fail calls.forbidden("Only the organizer can {deed}.") }
  found
}

// The user, as each of their fairs knows them.
pub fn viewers(db: State, user: User) -> List<Viewer> {
  db.crew.all_with_key(it => it.person, user.id).keys().map(key => viewer(db, user, key.0))
}

// ## The crew

// Each member comes with their account's id.
pub fn crew(db: State, viewer: Viewer) -> List<(Text, Member)> {
  claim result.all_distinct(it => it.0)
  claim every it in result { db.crew.has((viewer.fair_id, it.0)) }
  claim every id: Text {
    if db.crew.has((viewer.fair_id, id)) {
      any it in result { it.0 == id }
    }
  }

  db.crew.all().under(viewer.fair_id).to_list().map(((key, member)) => (key.1, member))
}

// The secret part of the link to join, which only the organizer gets.
pub fn join_code(db: State, viewer: Viewer) -> Text? {
  claim if result is not none { viewer.id == viewer.fair.organizer_id }

  if not viewer.is_organizer() { return none }
  stored = try db.join_codes.get(viewer.fair_id)
  stored.read(viewer.reader)
}

pub spec fn is_current_link(db: State, fair_id: Text, code: Text) -> Bool {
  db.fairs.has(fair_id) and db.join_codes.row(fair_id)?.read(private_rows.read_as(fair_id)) == code
}

// The fair that a link is to, for someone who may not be on its crew yet.
pub fn linked_fair(db: State, fair_id: Str, code: Str) -> Fair {
  if db.join_codes.get(fair_id) is some(stored)
      and stored.read(private_rows.read_as(fair_id)) is some(right_code)
      and sha256.constant_time_eq(right_code, code)
      and db.fairs.get(fair_id) is some(fair) {
    return fair
  }

  fail calls.not_found("This link doesn't work any more. Ask the organizer for a new one.")
}

// ## Arrangements

// All of the fair's arrangements, each with its id.
pub fn arrangements(db: State, viewer: Viewer) -> List<(Text, Arrangement)> {
  claim result == saved_rows.arrangements(db, viewer.fair_id)

  rows = db.arrangements.all().under(viewer.fair_id).to_list()
  proof saved_rows.are_all_found(rows, db, viewer.fair_id)
  rows.map(((key, stored)) => (key.1, viewer.open(stored)))
}

pub fn plan(db: State, viewer: Viewer) -> List<Terms> {
  claim result == saved_rows.plan(db, viewer.fair_id)

  arrangements(db, viewer).map(((_, saved)) => saved.details.terms)
}

fn Viewer.open(self, stored: Private<Arrangement>) -> Arrangement {
  stored.read(@reader) else panic("an arrangement belongs to the fair in its key")
}

pub fn Viewer.may_act_for(self, owner_id: Str) -> Bool { owner_id == @id or @is_organizer() }

pub fn arrangement_to_change(db: State, viewer: Viewer, id: Str) -> Arrangement {
  stored = db.arrangements.get((viewer.fair_id, id))
    else fail calls.not_found("That arrangement has been removed.")
  saved = viewer.open(stored)
  if not viewer.may_act_for(saved.details.owner_id) {
    owner = account.name_of(db, saved.details.owner_id)
    fail calls.forbidden("Only {owner} or the organizer can change that.")
  }

  saved
}

pub fn check_may_assign(db: State, viewer: Viewer, owner_id: Str) {
  if not viewer.may_act_for(owner_id) {
    fail calls.forbidden("Only the organizer can give an arrangement to someone else.")
  }

  check_is_on_crew(db, viewer, owner_id)
}

pub fn check_is_on_crew(db: State, viewer: Viewer, person_id: Str) {
  if not db.crew.has((viewer.fair_id, person_id)) {
    fail calls.invalid("That person isn't on the crew.")
  }
}

// Gives the viewer all that someone else looks after.
pub fn take_over(edit table: state.Arrangements, viewer: Viewer, person_id: Str) {
  claim if succeeds { only_owners_differ(old table, table, viewer) }
  claim if succeeds {
    every key: (Text, Text) {
      identical(table.row(key), (old table).row(key))
        or (key.0 == viewer.fair_id
          and table.row(key)?.read(private_rows.read_as(key.0))?.details.owner_id == viewer.id)
    }
  }

  claim if succeeds and person_id != viewer.id {
    every key: (Text, Text) { key.0 != viewer.fair_id or owner_of(table, key) != person_id }
  }

  keys = table.keys_in(:under(viewer.fair_id))
  for done, key in keys {
    invariant only_owners_differ(old table, table, viewer)
    invariant person_id == viewer.id or every i in 0..done { owner_of(table, keys[i]) != person_id }

    saved = viewer.open(table.get(key) else continue)
    if saved.details.owner_id != person_id { continue }
    table.put(key, Private(viewer.fair_id, saved.given_to(viewer.id)))
  }
}

spec fn only_owners_differ(
  before: state.Arrangements,
  after: state.Arrangements,
  viewer: Viewer,
) -> Bool {
  every key: (Text, Text) {
    identical(after.row(key), before.row(key))
      or (key.0 == viewer.fair_id
        and before.row(key) is some(old_row)
        and old_row.read(viewer.reader) is some(was)
        and after.row(key) is some(new_row)
        and identical(new_row, Private(viewer.fair_id, with_owner(was, viewer.id))))
  }
}

// This doesn't call `given_to`, so that the claim would notice if that lost a tick.
spec fn with_owner(was: Arrangement, owner_id: Text) -> Arrangement {
  Arrangement { ..was, details: state.ArrangementDetails { ..was.details, owner_id } }
}

spec fn owner_of(table: state.Arrangements, key: (Text, Text)) -> Text? {
  stored = try table.row(key)
  stored.read(private_rows.read_as(stored.owner))?.details.owner_id
}

// Takes back all of the fair's confirmations.
pub fn undo_confirmations(edit table: state.Arrangements, viewer: Viewer) {
  claim if succeeds { only_confirmations_differ(old table, table, viewer) }
  claim if succeeds {
    every key: (Text, Text) { key.0 != viewer.fair_id or not is_confirmed(table, key) }
  }

  keys = table.keys_in(:under(viewer.fair_id))
  for done, key in keys {
    invariant only_confirmations_differ(old table, table, viewer)
    invariant every i in 0..done { not is_confirmed(table, keys[i]) }

    saved = viewer.open(table.get(key) else continue)
    if saved.status != :confirmed { continue }
    table.put(key, Private(viewer.fair_id, Arrangement { ..saved, status: :held }))
  }
}

spec fn only_confirmations_differ(
  before: state.Arrangements,
  after: state.Arrangements,
  viewer: Viewer,
) -> Bool {
  every key: (Text, Text) {
    identical(after.row(key), before.row(key))
      or (key.0 == viewer.fair_id
        and before.row(key)?.read(viewer.reader) is some(was)
        and was.status == :confirmed
        and after.row(key) is some(new_row)
        and identical(new_row, Private(viewer.fair_id, Arrangement { ..was, status: :held })))
  }
}

spec fn is_confirmed(table: state.Arrangements, key: (Text, Text)) -> Bool {
  table.row(key) is some(stored) and saved_rows.opened(stored).status == :confirmed
}
